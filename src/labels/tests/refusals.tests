// Slips that every command refuses, and which of them is named if there are several.
import privacy { Combination, Send }
import server/scenarios
import ../main { on_machine, refused }
import ./inputs { Inputs, backend_sending, commands, example, session, tracking }
import /src/samples

const unstated_party: Str =
  "app: service 'network' has to say third_party, since the store asks about sharing or tracking"

fn expect_refusal(given: Inputs, message: Str) {
  for command in commands { expect given.run(command) == refused(message) }
}

test "a feature can't bring an unknown service, nor a brand list a phone module" with scenarios {
  on_machine(() => {
    var given = example(samples.brand(["accounts"]))
    given.app.features["store_finder"].push("map")
    expect_refusal(given, "app: feature 'store_finder' has unknown module 'map'")

    given = example(samples.brand(["store_finder"], ["gps"]))
    for feature in ["store_finder", "delivery"] { given.app.features[feature].push("maps") }
    expect_refusal(given, "brand: unknown service 'gps'")
  })
}

test "data that a module can never hold is refused, even if the brand lacks the module"
    with scenarios {
  on_machine(() => {
    var sending = session().with_features(["accounts"]), combining = copy sending
    sending.app.modules["gps"].collects = ["session"]
    expect_refusal(sending, "app: module 'gps' sends 'position', which it can never hold")
    combining.app.modules["gps"].combines.push(Combination { data: ["account_id", "position"] })
    expect_refusal(combining, "app: module 'gps' combines 'account_id', which it can never hold")
  })
}

test "a store can't name what the app lacks, though a type may cover nothing" with scenarios {
  on_machine(() => {
    var given = session().with_features(["accounts"])
    given.store.data_types["Precise Location"] = ["postion"]
    expect_refusal(given, "store: data 'postion' isn't in the app")

    given.store = samples.session_store()
    given.store.exempt_purposes = ["rnu"]
    expect_refusal(given, "store: purpose 'rnu' isn't one that any service has")

    given = session()
    given.store.data_types["Health"] = []
    given.store.purposes["Research"] = []
    for command in commands { expect given.run(command) == session().run(command) }
  })
}

test "a tracking purpose has to be in the store's own words" with scenarios {
  on_machine(() => {
    for given in [tracking().asking(true, ["ads"]), tracking().asking(false, ["Ads", "ads"])] {
      expect_refusal(given, "store: tracking purpose 'ads' isn't one of the store's purposes")
    }
  })
}

test "if the store asks, every service has to say third_party, even one that the brand lacks"
    with scenarios {
  on_machine(() => {
    var given = tracking().with_features(["accounts"]).with_services([])
    given.app.modules["network"].third_party = none
    for asked in [given, given.asking(true, []), given.asking(false, ["Ads"])] {
      expect_refusal(asked, unstated_party)
    }

    expect given.asking(false, []).with_features(["finder"]).run("label").exit_code == 0
  })
}

test "a phone module can't say third_party, whatever the store asks" with scenarios {
  on_machine(() => {
    var given = tracking().with_features(["accounts"]).with_services([])
    for third_party in [false, true] {
      given.app.modules["gps"].third_party = third_party
      for asked in [given, given.asking(false, [])] {
        expect_refusal(asked, "app: module 'gps' runs on the phone, so it can't say third_party")
      }
    }
  })
}

test "a service that can never hold data is refused, even if the brand lacks it" with scenarios {
  on_machine(() => {
    var given = example(samples.bakery())
    forgotten: List<List<Send>> = [[], [Send { data: [], to: "ad_network" }]]
    for sends in forgotten {
      given.app.modules["banners"].sends = sends
      expect_refusal(
        given,
        "app: service 'ad_network' can never hold data: say which module sends it some",
      )
    }
  })
}

test "a service that gets nothing in just this brand is fine" with scenarios {
  on_machine(() => {
    given = example(samples.bakery()).with_services(["maps", "ad_network"])
    expect given.run("check").exit_code == 0
  })
}

test "any other slip in the app or the store is named before a service with no data"
    with scenarios {
  on_machine(() => {
    var given = backend_sending([]).with_features(["accounts"]).with_services([])
    given.app.modules["network"].third_party = none
    expect_refusal(given, unstated_party)
    given.store.exempt_data = []
    expect_refusal(given, "store: data 'account_id' is neither covered nor exempt")
    given.app.modules["network"].sends.push(Send { data: ["position"], to: "backend" })
    expect_refusal(given, "app: module 'network' sends 'position', which it can never hold")
  })
}

test "of two services with no data, just the first in the app is named" with scenarios {
  on_machine(() => {
    var given = example(samples.bakery())
    given.app.modules["gps"].sends.retain(send => send.to != "maps")
    given.app.modules["banners"].sends = []
    expect_refusal(given, "app: service 'maps' can never hold data: say which module sends it some")
  })
}
