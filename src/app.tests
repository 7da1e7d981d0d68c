import ./samples

// Says what's wrong with the example once `before` is replaced by `after`.
fn refusal(before: Str, after: Str) -> Text {
  json.decode_strict<App>(samples.app_json.replace(before, after)).validate() catch e {
    return "{e}"
  }

  "accepted"
}

test "the example is valid" {
  app = samples.app()
  app.validate()
  expect app.is_identifier("email") and not app.is_identifier("taps")
  expect app.is_service("maps") and not app.is_service("gps")
}

test "a misspelled name is refused" {
  expect refusal(`["login"]`, `["logon"]`) == "feature 'accounts' has unknown module 'logon'"
  expect refusal(`"to": "maps"`, `"to": "map"`) == "module 'gps' sends to unknown module 'map'"
  expect refusal(`["camera_frames"]`, `["x"]`) == "module 'scanner' names unknown data 'x'"
  expect refusal(`["crashes"]`, `["x"]`) == "module 'shell' names unknown data 'x'"
  expect refusal(`["orders", "position"]`, `["x"]`) == "module 'banners' names unknown data 'x'"
  expect refusal(`"makes": "interests"`, `"makes": "x"`)
    == "module 'banners' names unknown data 'x'"
}

test "every module on the phone can be turned on, and a feature may bring a service" {
  expect refusal(`["scanner"]`, `[]`) == "module 'scanner' is in no feature, and isn't always on"
  expect refusal(`["scanner"]`, `["scanner", "maps"]`) == "accepted"
  expect refusal(`["scanner"]`, `["maps"]`)
    == "module 'scanner' is in no feature, and isn't always on"
}

test "only the phone collects, and only services have purposes" {
  expect refusal(`["statistics"]`, `[]`) == "module 'metrics' runs outside, so it needs a purpose"
  expect refusal(`["statistics"]`, `["statistics"], "collects": ["taps"]`)
    == "module 'metrics' runs outside, so it can't collect: say which module sends it that data"
  expect refusal(`["camera_frames"]`, `[], "purposes": ["fun"]`)
    == "module 'scanner' runs on the phone, so it can't have purposes"
}

test "a send has to make sense" {
  expect refusal(`"to": "maps"`, `"to": "gps"`) == "module 'gps' sends to itself"
  expect refusal("daily totals", " ") == "module 'events' has to name the step that removes a link"
  expect refusal(`"to": "ad_network"`, `"to": "ad_network", "unlinked_by": "hashing"`)
    == "module 'banners' can't unlink a message that holds the identifier 'ad_id'"
}

test "an identifier can't be unlinked, wherever it is in the message" {
  var app = samples.app()
  var send = Send { data: ["taps", "orders"], to: "metrics", unlinked_by: "hashing" }
  send.data.insert(each(0..=2), "email")
  app.modules["events"].sends.insert(each(0..=2), send)
  expect app.validate() fails Invalid {
    message: "module 'events' can't unlink a message that holds the identifier 'email'",
  }
}

test "a misspelled name is refused at the end of a list too" {
  expect refusal(`["taps", "crashes"]`, `["taps", "x"]`) == "module 'shell' names unknown data 'x'"
  expect refusal(`["ad_id", "interests"]`, `["ad_id", "x"]`)
    == "module 'banners' names unknown data 'x'"
  expect refusal(`["basket", "gps"]`, `["basket", "x"]`)
    == "feature 'delivery' has unknown module 'x'"
}

test "a second module of the same name doesn't replace the first" {
  expect json.decode_strict<App>(
    samples.app_json.replace(`"scanner": {`, `"gps": {`)
  ) fails json.Error { .. }
}

test "a module can't vouch for its own data, and nor can a circle of them" {
  expect refusal(`["orders", "position"]`, `["interests"]`)
    == "module 'banners' combines 'interests', which it can never hold"
  var app = samples.app()
  app.modules["maps"].sends.push(Send { data: ["taps"], to: "backend" })
  app.modules["backend"].sends.push(Send { data: ["taps"], to: "maps" })
  expect app.validate() fails Invalid {
    message: "module 'backend' sends 'taps', which it can never hold",
  }

  // Data is held even if it's unlinked, and comes by a service that only some brands have.
  app.modules["metrics"].sends.push(Send { data: ["taps"], to: "maps", unlinked_by: "totals" })
  app.validate()
}

test "a service has to get some data, even if it's always on, but a phone module needn't" {
  expect refusal(`"to": "crash_desk"`, `"to": "backend"`)
    == "service 'crash_desk' can never hold data: say which module sends it some"
  expect refusal(`["camera_frames"]`, "[]") == "accepted"
}
