// What links data to a person: a message at its receiver, a message at its sender, and a
// combination.
import privacy { Combination, Declaration, Kind, Module, Send }
import server/scenarios { CommandResult }
import ../main { on_machine }
import ./inputs { Inputs, backend_sending, session, tracking }

// A message at its receiver.

test "a position that's sent with a linked session number is linked" with scenarios {
  on_machine(() => {
    expect session().run("label") == CommandResult {
      stdout: """
        Test (S)
          User ID
            Functionality, linked
              path: login collects account_id; login sends account_id to backend
              link: account_id is an identifier
          Location
            Functionality, linked
              path: gps collects position; gps sends position to backend
              link: login collects account_id; login sends account_id with session to backend; backend joins session to position, sent together by gps

        """,
    }

    expect session()
      .printed("trace").lines
      .has("position: held outside by backend; linked in backend")
    expect session().printed("drops").under("Location for Functionality").lines
      == ["to drop it, remove finder", "to unlink it, remove accounts"]
  })
}

test "a client who declares that position as not linked fails the check" with scenarios {
  on_machine(() => {
    var given = session()
    given.brand.declared["S"] = [
      Declaration { data_type: "User ID", purpose: "Functionality", linked: true },
      Declaration { data_type: "Location", purpose: "Functionality", linked: false },
    ]
    expect given.printed("check", exit_code: 1).headings()
      == ["missing link: Location for Functionality"]
  })
}

test "an unlinked message joins nothing, and nor do separate ones" with scenarios {
  on_machine(() => {
    var given = session()
    given.app.modules["gps"].sends[0].unlinked_by = "noise"
    expect given.location() == ["Functionality, not linked"]
    given.app.modules["gps"].sends = [
      Send { data: ["session"], to: "backend" },
      Send { data: ["position"], to: "backend" },
    ]
    expect given.location() == ["Functionality, not linked"]
  })
}

test "a message joins only what its sender holds for this brand" with scenarios {
  on_machine(() => {
    var given = session()
    given.app.modules["gps"].collects = ["position"]
    given.app.features["visits"] = ["counter"]
    given.app.modules["counter"] = Module {
      runs: :phone,
      collects: ["session"],
      sends: [Send { data: ["session"], to: "gps" }],
    }

    expect given.location() == ["Functionality, not linked"]
    given.brand.features.push("visits")
    expect given.location() == ["Functionality, linked"]
    expect given.printed("drops").under("Location for Functionality").lines
      == ["to drop it, remove finder", "to unlink it, remove accounts or visits"]
  })
}

test "a disabled module's message doesn't join what others send" with scenarios {
  on_machine(() => {
    var given = session()
    given.app.modules["weather"] = Module {
      runs: :phone,
      always_on: true,
      collects: ["position"],
      sends: [Send { data: ["position"], to: "backend" }],
    }

    expect given.with_features(["accounts"]).location() == ["Functionality, not linked"]
    expect given.location() == ["Functionality, linked"]
    expect given.printed("drops").under("Location for Functionality").lines
      == ["it stays even with no features", "to unlink it, remove accounts or finder"]
  })
}

// A message at its sender.

// Where `trace` says that the position is linked.
fn position_links(given: Inputs) -> Text? {
  fates = given.printed("trace")
  line = try fates.lines.first_where(line => line.starts_with("position: "))
  line.cut_text("; ").1
}

test "a service that sends a position with an account has linked it" with scenarios {
  on_machine(() => {
    given = backend_sending([Send { data: ["account_id", "position"], to: "network" }])
    expect given.passes_check()
    expect given.printed("label").under("Location").under("Functionality, linked").lines == [
      "path: gps collects position; gps sends position to backend",
      "link: login collects account_id; login sends account_id to backend; backend joins account_id to position, sent together to network",
    ]
    expect position_links(given) == "linked in backend, network"
  })
}

// A mailer of our own gets the account with the position, and the network gets the position alone.
fn with_mailer() -> Inputs {
  var given = backend_sending([
    Send { data: ["account_id", "position"], to: "mailer" },
    Send { data: ["position"], to: "network" },
  ])
  given.app.modules["mailer"] = Module { runs: :outside, third_party: false, purposes: ["run"] }
  given.with_services(["network", "mailer"])
}

test "a service's message links what it sends to others, unless its receiver is off"
    with scenarios {
  on_machine(() => {
    given = with_mailer()
    expect given.location() == ["Ads, linked, shared, tracking", "Functionality, linked"]
    expect given.passes_check()
    expect given.printed("drops")
      .under("Location for Ads").lines
      .has("to stop tracking, remove accounts or finder or service network or service mailer")

    mailer_off = given.with_services(["network"])
    expect mailer_off.location() == ["Ads, not linked, shared", "Functionality, not linked"]
    expect position_links(mailer_off) == "never linked"
  })
}

test "a phone module's message isn't joined at its sender" with scenarios {
  on_machine(() => {
    var given = with_mailer()
    sends = given.app.modules["backend"].sends
    given.app.modules["backend"] = Module { runs: :phone, always_on: true, sends }
    expect given.location() == ["Ads, not linked, shared", "Functionality, linked"]
    expect position_links(given) == "linked in mailer"
  })
}

test "a service joins by plain data that's linked there, unless the message is unlinked"
    with scenarios {
  on_machine(() => {
    var given = backend_sending([Send { data: ["session", "position"], to: "network" }])
    given.store.exempt_data.push("session")
    given.app.data["session"] = :plain
    given.app.modules["login"].collects.push("session")
    given.app.modules["login"].sends[0].data.push("session")
    expect given.printed("label").under("Location").under("Functionality, linked").lines == [
      "path: gps collects position; gps sends position to backend",
      "link: login collects account_id; login sends account_id with session to backend; backend joins session to position, sent together to network",
    ]

    var noisy = copy given
    noisy.app.modules["backend"].sends[0].unlinked_by = "noise"
    expect position_links(noisy) == "never linked"

    // The session is now linked only at the receiver.
    given.app.modules["login"].sends = [
      Send { data: ["account_id", "session"], to: "network" },
      Send { data: ["session"], to: "backend" },
    ]
    expect position_links(given) == "linked in network"
  })
}

// A combination.

test "data that's sent apart to one company is linked only if that combines it" with scenarios {
  on_machine(() => {
    var given = tracking()
    given.app.modules["backend"].combines = []
    given.app.modules["login"].sends.push(Send { data: ["account_id"], to: "network" })
    expect given.location() == ["Ads, not linked, shared", "Functionality, not linked"]
    given.app.modules["network"].combines = [Combination { data: ["account_id", "position"] }]
    expect given.location() == ["Ads, linked, shared, tracking", "Functionality, not linked"]
  })
}

test "data that arrives unlinked is linked again if it's combined" with scenarios {
  on_machine(() => {
    var given = tracking()
    given.app.modules["gps"].sends[0].unlinked_by = "noise"
    expect given.printed("label").under("Location").under("Functionality, linked").lines == [
      "path: gps collects position; gps sends position to backend, unlinked by noise",
      "link: login collects account_id; login sends account_id to backend; backend joins account_id to position",
    ]
  })
}

// The brand has the finder alone, and the backend makes a fingerprint from the position.
fn with_fingerprint(kind: Kind) -> Inputs {
  var given = session().with_features(["finder"])
  given.app.data["fingerprint"] = kind
  given.app.modules["backend"].combines = [Combination { data: ["position"], makes: "fingerprint" }]
  given.store.exempt_data.push("fingerprint")
  given
}

test "what an identifier is made from is linked, and what plain data is made from isn't"
    with scenarios {
  on_machine(() => {
    expect with_fingerprint(:identifier).printed("label").lines == [
      "Location",
      "  Functionality, linked",
      "    path: gps collects position; gps sends position to backend",
      "    link: gps collects position; gps sends position to backend; backend makes fingerprint from position; backend joins fingerprint to position",
    ]
    expect with_fingerprint(:identifier).printed("trace").lines == [
      "session: held outside by backend; linked in backend",
      "position: held outside by backend; linked in backend",
      "fingerprint: held outside by backend; linked in backend",
    ]
    expect with_fingerprint(:plain).printed("trace").lines == [
      "session: held outside by backend; never linked",
      "position: held outside by backend; never linked",
      "fingerprint: held outside by backend; never linked",
    ]
  })
}
