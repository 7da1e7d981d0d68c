// What `label` and `trace` say of where data gets to.
import privacy { Send }
import server/scenarios { CommandResult }
import ../main { on_machine }
import ./inputs { example }
import /src/samples

test "a type with two purposes has one heading" with scenarios {
  on_machine(() => {
    expect example(samples.pharmacy()).printed("label").under("Purchase History").lines == [
      "Analytics, not linked",
      "  path: basket collects orders; basket sends orders to events; events sends orders to metrics, unlinked by daily totals",
      "App Functionality, linked",
      "  path: basket collects orders; basket sends orders to backend",
      "  link: login collects account_id; login sends account_id to backend; backend joins account_id to orders",
    ]
  })
}

test "trace also covers data that stays on the phone" with scenarios {
  on_machine(() => {
    expect example(samples.brand(["accounts", "shop", "coupons"])).run("trace") == CommandResult {
      stdout: """
        Test (App Store)
          taps: stays on the phone; linked in events
          crashes: held outside by crash_desk; never linked
          account_id: held outside by backend; linked in login, backend, events
          email: held outside by backend; linked in login, backend
          orders: held outside by backend; linked in backend, events
          camera_frames: stays on the phone; never linked

        """,
    }
  })
}

test "trace names every service, even one that gets the data from another" with scenarios {
  on_machine(() => {
    var given = example(samples.bakery())
    given.app.modules["maps"].sends.push(Send { data: ["position"], to: "backend" })
    expect given.printed("trace").lines.has("position: held outside by maps, backend; never linked")
  })
}

test "made data is disclosed as its own type, and not as what it's made from" with scenarios {
  on_machine(() => {
    given = example(samples.brand(["ads", "store_finder"], ["ad_network"]))
    label = given.printed("label")
    expect label.headings() == ["Device ID", "Advertising Data", "Crash Data"]
    for data_type in ["Device ID", "Advertising Data"] {
      expect label.under(data_type).headings() == ["Third-Party Advertising, linked"]
    }

    expect given.printed("trace").lines.has("position: stays on the phone; never linked")
  })
}
