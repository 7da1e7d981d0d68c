import ./samples

fn Store.topics(self, module: Str, data: Str) -> List<Text> {
  topics = @topics_for(samples.app(), Place { module, data })
  topics.map(topic => "{topic.data_type}/{topic.purpose}")
}

test "data calls for a disclosure only outside the phone" {
  expect samples.store().topics("maps", "position") == ["Precise Location/App Functionality"]
  expect samples.store().topics("gps", "position").is_empty()
}

test "data and purposes may each fall under several of the store's terms" {
  var store = samples.store()
  store.data_types["Coarse Location"] = ["position"]
  store.purposes["Analytics"].push("running_the_app")
  expect store.topics("maps", "position") == [
    "Precise Location/Analytics",
    "Precise Location/App Functionality",
    "Coarse Location/Analytics",
    "Coarse Location/App Functionality",
  ]
}

test "data has to be either covered or exempt" {
  var store = samples.store()
  store.validate(samples.app())
  store.exempt_data.push("crashes")
  expect store.validate(samples.app()) fails Invalid {
    message: "data 'crashes' is both covered and exempt",
  }

  store.data_types.swap_remove("Crash Data")
  store.validate(samples.app())
  expect store.topics("crash_desk", "crashes").is_empty()
  store.exempt_data.clear()
  expect store.validate(samples.app()) fails Invalid {
    message: "data 'crashes' is neither covered nor exempt",
  }
}

test "so does a purpose" {
  var store = samples.store()
  store.purposes.swap_remove("Analytics")
  expect store.validate(samples.app()) fails Invalid {
    message: "purpose 'statistics' is neither covered nor exempt",
  }

  store.exempt_purposes.push("statistics")
  store.validate(samples.app())
  expect store.topics("metrics", "taps").is_empty()
}

test "a misspelled name is given as the reason, and not the right one that's then missing" {
  var store = samples.store()
  store.data_types["Precise Location"] = ["postion"]
  expect store.validate(samples.app()) fails Invalid { message: "data 'postion' isn't in the app" }
}
