// These tests run the real main on a simulated machine. They're about its files, its exit codes and
// several brands at once. The files in tests/ each have the tests of one rule or command.
import server/scenarios { CommandResult, run_command, write_file }
import ../samples
import ./tests/inputs { commands }

// Give each test just one machine, since `stet test --thorough` missed damaged files on a second.
pub fn on_machine(scene: fn()) { scenarios.run(main, autostart: false, scene) }

// The same, on a machine that has the files in examples/.
fn with_examples(scene: fn()) {
  files = [
    ("app", samples.app_json),
    ("store", samples.store_json),
    ("bakery", samples.bakery_json),
    ("pharmacy", samples.pharmacy_json),
  ]
  scenarios.run(main, autostart: false, files: files.map(x => (x.0, x.1.bytes)), scene)
}

pub fn refused(message: Str) -> CommandResult {
  CommandResult { exit_code: 2, stderr: "labels: {message}\n" }
}

test "label prints each brand's disclosures with their paths" with scenarios {
  with_examples(() => {
    write_file("ads", `{"name": "A", "features": ["ads", "shop"], "services": ["ad_network"]}`)
    expect run_command("label app store bakery ads") == CommandResult {
      stdout: """
        Piekarnia Żuraw (App Store)
          Precise Location
            App Functionality, not linked
              path: gps collects position; gps sends position to maps
          Crash Data
            App Functionality, not linked
              path: shell collects crashes; shell sends crashes to crash_desk

        A (App Store)
          Device ID
            Third-Party Advertising, linked
              path: banners collects ad_id; banners sends ad_id to ad_network
              link: ad_id is an identifier
          Purchase History
            App Functionality, not linked
              path: basket collects orders; basket sends orders to backend
          Advertising Data
            Third-Party Advertising, linked
              path: basket collects orders; basket sends orders to banners; banners makes interests from orders; banners sends interests to ad_network
              link: banners collects ad_id; banners sends ad_id with interests to ad_network
          Crash Data
            App Functionality, not linked
              path: shell collects crashes; shell sends crashes to crash_desk

        """,
    }
  })
}

test "check exits with 1 if any brand has a finding" with scenarios {
  with_examples(() => {
    expect run_command("check app store bakery") == CommandResult {
      stdout: "Piekarnia Żuraw (App Store)\n  The declarations match the label.\n",
    }

    expect run_command("check app store pharmacy bakery") == CommandResult {
      exit_code: 1,
      stdout: """
        Apteka Pod Lipą (App Store)
          missing: Purchase History for Analytics
            path: basket collects orders; basket sends orders to events; events sends orders to metrics, unlinked by daily totals
          missing link: Product Interaction for Analytics
            path: shell collects taps; shell sends taps to events; events sends taps to metrics
            link: login collects account_id; login sends account_id to events; events joins account_id to taps; events sends taps to metrics
          needless: Photos or Videos for App Functionality

        Piekarnia Żuraw (App Store)
          The declarations match the label.

        """,
    }
  })
}

test "a finding fails the check wherever its brand comes" with scenarios {
  with_examples(() => {
    expect run_command("check app store bakery pharmacy").exit_code == 1
    expect run_command("check app store bakery pharmacy bakery").exit_code == 1
  })
}

test "a bad file is named, and nothing is printed for the good ones" with scenarios {
  with_examples(() => {
    expect run_command("label app store bakery x") == refused("x: no such file or folder")
    write_file("x", samples.bakery_json.replace("coupons", "coupon"))
    expect run_command("label app store bakery x") == refused("x: unknown feature 'coupon'")
    write_file("x", samples.store_json.replace(`["crashes"]`, "[]"))
    expect run_command("label app x bakery")
      == refused("x: data 'crashes' is neither covered nor exempt")
    write_file("x", samples.app_json.replace(`"to": "maps"`, `"to": "map"`))
    expect run_command("label x store bakery")
      == refused("x: module 'gps' sends to unknown module 'map'")
    write_file("x", samples.app_json.replace(`"sends"`, `"send"`))
    expect run_command("label x store bakery")
      == refused("x: modules.shell.send: line 18: send isn't allowed here. Did you mean sends?")
    expect run_command("label app store").exit_code == 2
  })
}

test "every command stops at a bad brand, whose words can't forge a line" with scenarios {
  with_examples(() => {
    write_file("x", `{"name": "X", "features": ["shop"], "services": ["maps", "a\nb"]}`)
    for command in commands {
      expect run_command("{command} app store bakery x pharmacy")
        == refused(`x: unknown service 'a\x0ab'`)
    }
  })
}

test "a field that could hide a disclosure can't be left out, misspelled or given twice"
    with scenarios {
  with_examples(() => {
    write_file("x", `{"name": "X", "features": []}`)
    expect run_command("check app store x") == refused("x: services: is needed")
    write_file("x", `{"name": "X", "services": []}`)
    expect run_command("check app store x") == refused("x: features: is needed")
    write_file("x", samples.bakery_json.replace(`, "linked": false`, ""))
    expect run_command("check app store x") == refused("x: declared.App Store[0].linked: is needed")
    write_file("x", samples.bakery_json.replace("declared", "declard"))
    expect run_command("check app store x")
      == refused("x: declard: line 5: declard isn't allowed here. Did you mean declared?")
    write_file("x", samples.app_json.replace(`"maps": {"runs": "outside",`, `"maps": {`))
    expect run_command("check x store bakery") == refused("x: modules.maps.runs: is needed")
    write_file("x", samples.app_json.replace(`"gps": {`, `"gps": {"sends": [],`))
    expect run_command("check x store bakery") == refused("x: modules.gps.sends: appears twice")
  })
}

test "a third_party that's null is the same as none" with scenarios {
  on_machine(() => {
    app = samples.tracking_app_json
    write_file("app", app)
    write_file("store", samples.tracking_store_json)
    write_file("brand", samples.tracking_brand_json)
    without = run_command("label app store brand")
    expect without.exit_code == 0

    write_file("app", app.replace(`"gps": {`, `"gps": {"third_party": null,`))
    expect run_command("label app store brand") == without
    write_file("app", app.replace(`"third_party": true`, `"third_party": null`))
    expect run_command("label app store brand") == refused(
      "app: service 'network' has to say third_party, since the store asks about sharing or tracking"
    )
  })
}

fn write_empty_app_and_store() {
  write_file("app", `{"data": {}, "modules": {}}`)
  write_file("store", `{"name": "App Store", "data_types": {}, "purposes": {}}`)
}

test "an empty label says so, and a name can't forge a line" with scenarios {
  on_machine(() => {
    write_empty_app_and_store()
    write_file("odd", `{"name": "A\nB", "features": [], "services": []}`)
    expect run_command("label app store odd")
      == CommandResult { stdout: "A\u{fffd}B (App Store)\n  Nothing to disclose.\n" }
  })
}

test "drops and trace say so when there's nothing" with scenarios {
  on_machine(() => {
    write_empty_app_and_store()
    write_file("x", `{"name": "X", "features": [], "services": []}`)
    expect run_command("drops app store x")
      == CommandResult { stdout: "X (App Store)\n  Nothing to disclose.\n" }
    expect run_command("trace app store x")
      == CommandResult { stdout: "X (App Store)\n  Nothing is collected.\n" }
  })
}
