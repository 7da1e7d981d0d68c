// Sharing and tracking: when a label has them, and what `drops` says to stop them.
import privacy { Module, Send }
import server/scenarios { CommandResult }
import ../main { on_machine }
import ./inputs { Inputs, tracking }

// The position gets to the network by way of a service of our own.
fn with_relay() -> Inputs {
  var given = tracking()
  given.app.modules["backend"].sends[0].to = "relay"
  given.app.modules["relay"] = Module {
    runs: :outside,
    third_party: false,
    purposes: ["run"],
    sends: [Send { data: ["position"], to: "network" }],
  }

  given.with_services(["backend", "relay", "network"])
}

// The position is always collected, and also goes straight to a broker.
fn with_broker() -> Inputs {
  var given = tracking()
  given.app.modules["gps"].always_on = true
  given.app.modules["gps"].sends.push(Send { data: ["position"], to: "broker" })
  given.app.modules["broker"] = Module { runs: :outside, third_party: true, purposes: ["ads"] }
  given.with_services(["network", "broker"])
}

// The label's lines for Location, which is all that it has, since nothing is used to track.
fn untracked_location(given: Inputs) -> List<Text> {
  expect given.printed("label").headings() == ["Location"]
  given.location()
}

test "label says what's shared and what's used to track, and why" with scenarios {
  on_machine(() => {
    expect tracking().run("label") == CommandResult {
      stdout: """
        B (S)
          Location
            Ads, linked, shared, tracking
              path: gps collects position; gps sends position to backend
              link: login collects account_id; login sends account_id to backend; backend joins account_id to position
              shared: gps collects position; gps sends position to backend; backend sends position to network
              tracking: gps collects position; gps sends position to backend; backend sends position to network
              tracking link: login collects account_id; login sends account_id to backend; backend joins account_id to position; backend sends position to network
            Functionality, linked
              path: gps collects position; gps sends position to backend
              link: login collects account_id; login sends account_id to backend; backend joins account_id to position
          Used to track: Location

        """,
    }
  })
}

test "data that's linked in one service and shared with another isn't tracking" with scenarios {
  on_machine(() => {
    var given = tracking()
    given.app.modules["backend"].sends[0].unlinked_by = "noise"
    expect untracked_location(given) == ["Ads, linked, shared", "Functionality, linked"]
  })
}

test "a third party counts only if the brand has it, and only for its own purposes" with scenarios {
  on_machine(() => {
    var given = tracking()
    expect untracked_location(given.with_services([])) == ["Ads, linked", "Functionality, linked"]
    given.app.modules["network"].purposes = ["run"]
    expect untracked_location(given) == ["Ads, linked", "Functionality, linked, shared"]
  })
}

test "data is shared through a relay, unless the brand lacks that" with scenarios {
  on_machine(() => {
    expect with_relay().location() == ["Ads, linked, shared, tracking", "Functionality, linked"]
    expect untracked_location(with_relay().with_services(["network"]))
      == ["Ads, linked", "Functionality, linked"]
  })
}

test "sharing and tracking each name their own nearest third party" with scenarios {
  on_machine(() => {
    label = with_broker().printed("label")
    expect label.under("Location").under("Ads, linked, shared, tracking").lines == [
      "path: gps collects position; gps sends position to backend",
      "link: login collects account_id; login sends account_id to backend; backend joins account_id to position",
      "shared: gps collects position; gps sends position to broker",
      "tracking: gps collects position; gps sends position to backend; backend sends position to network",
      "tracking link: login collects account_id; login sends account_id to backend; backend joins account_id to position; backend sends position to network",
    ]
  })
}

test "a tracking link names the third party's identifier, and not the disclosure's data"
    with scenarios {
  on_machine(() => {
    var given = tracking()
    given.store.exempt_data = []
    given.store.data_types["Location"].extend(["account_id", "home"])
    given.app.data["home"] = :identifier
    given.app.modules["backend"].combines[0].makes = "home"
    given.app.modules["backend"].sends[0].data = ["home"]
    location = given.printed("label").under("Location")
    expect location.under("Ads, linked, shared, tracking").lines
      .has("tracking link: home is an identifier")
    expect not location.lines.any(line => line.trim() == "link: home is an identifier")
  })
}

test "label speaks only of what the store asks" with scenarios {
  on_machine(() => {
    only_tracking = tracking().asking(false, ["Ads"])
    expect only_tracking.location() == ["Ads, linked, tracking", "Functionality, linked"]
    expect not only_tracking.printed("label").lines.any(line => line.contains("shar"))
    only_sharing = tracking().asking(true, [])
    expect only_sharing.location() == ["Ads, linked, shared", "Functionality, linked"]
    expect not only_sharing.printed("label").lines.any(line => line.contains("track"))
  })
}

test "drops says how to stop sharing and tracking" with scenarios {
  on_machine(() => {
    expect tracking().run("drops") == CommandResult {
      stdout: """
        B (S)
          Location for Ads
            to drop it, remove finder
            to unlink it, remove accounts
            to stop sharing, remove finder or service network
            to stop tracking, remove accounts or finder or service network
          Location for Functionality
            to drop it, remove finder
            to unlink it, remove accounts

        """,
    }
  })
}

test "a service of our own is named if the data has to pass through it" with scenarios {
  on_machine(() => {
    expect with_relay()
      .printed("drops")
      .under("Location for Ads").lines
      .has("to stop sharing, remove finder or service relay or service network")
  })
}

test "drops says so if no one removal is enough" with scenarios {
  on_machine(() => {
    var given = with_broker()
    expect given.printed("drops").under("Location for Ads").lines == [
      "it stays even with no features",
      "to unlink it, remove accounts",
      "no one removal stops sharing",
      "to stop tracking, remove accounts or service network",
    ]
    for name in ["login", "network"] { given.app.modules[name].always_on = true }
    expect given.printed("drops").under("Location for Ads").lines == [
      "it stays even with no features",
      "no one removal stops sharing",
      "no one removal stops tracking",
    ]
  })
}

test "drops speaks only of what the store asks, and trace of neither" with scenarios {
  on_machine(() => {
    both = tracking().printed("drops").lines
    expect tracking().asking(false, ["Ads"]).printed("drops").lines
      == both.filter(line => not line.contains("sharing"))
    expect tracking().asking(true, []).printed("drops").lines
      == both.filter(line => not line.contains("tracking"))
    expect tracking().printed("trace") == tracking().asking(false, []).printed("trace")
  })
}
