// These tests run the real main on a simulated machine.
import json
import privacy { Combination, Declaration, Kind, Mark, Module, Send }
import server/scenarios { CommandResult, run_command, write_file }
import ../samples

// Give each test just one machine, since `stet test --thorough` missed damaged files on a second.
pub fn on_machine(scene: fn()) { scenarios.run(main, autostart: false, scene) }

fn with_examples(scene: fn()) {
  files = [
    ("app", samples.app_json),
    ("store", samples.store_json),
    ("bakery", samples.bakery_json),
    ("pharmacy", samples.pharmacy_json),
  ]
  scenarios.run(main, autostart: false, files: files.map(x => (x.0, x.1.bytes)), scene)
}

pub fn refused(message: Str) -> CommandResult {
  CommandResult { exit_code: 2, stderr: "labels: {message}\n" }
}

test "label prints each brand's disclosures with their paths" with scenarios {
  with_examples(() => {
    write_file("ads", `{"name": "A", "features": ["ads", "shop"], "services": ["ad_network"]}`)
    expect run_command("label app store bakery ads") == CommandResult {
      stdout: """
        Piekarnia Żuraw (App Store)
          Precise Location
            App Functionality, not linked
              path: gps collects position; gps sends position to maps
          Crash Data
            App Functionality, not linked
              path: shell collects crashes; shell sends crashes to crash_desk

        A (App Store)
          Device ID
            Third-Party Advertising, linked
              path: banners collects ad_id; banners sends ad_id to ad_network
              link: ad_id is an identifier
          Purchase History
            App Functionality, not linked
              path: basket collects orders; basket sends orders to backend
          Advertising Data
            Third-Party Advertising, linked
              path: basket collects orders; basket sends orders to banners; banners makes interests from orders; banners sends interests to ad_network
              link: banners collects ad_id; banners sends ad_id with interests to ad_network
          Crash Data
            App Functionality, not linked
              path: shell collects crashes; shell sends crashes to crash_desk

        """,
    }
  })
}

test "a type with two purposes has one heading" with scenarios {
  with_examples(() => {
    expect run_command("label app store pharmacy").stdout.contains("""
        Purchase History
          Analytics, not linked
            path: basket collects orders; basket sends orders to events; events sends orders to metrics, unlinked by daily totals
          App Functionality, linked
            path: basket collects orders; basket sends orders to backend
            link: login collects account_id; login sends account_id to backend; backend joins account_id to orders
      """)
  })
}

test "an empty label says so, and a name can't forge a line" with scenarios {
  with_examples(() => {
    write_file("app", `{"data": {}, "modules": {}}`)
    write_file("store", `{"name": "App Store", "data_types": {}, "purposes": {}}`)
    write_file("odd", `{"name": "A\nB", "features": [], "services": []}`)
    expect run_command("label app store odd")
      == CommandResult { stdout: "A\u{fffd}B (App Store)\n  Nothing to disclose.\n" }
  })
}

test "a bad file is named, and nothing is printed for the good ones" with scenarios {
  with_examples(() => {
    expect run_command("label app store bakery x") == refused("x: no such file or folder")
    write_file("x", samples.bakery_json.replace("coupons", "coupon"))
    expect run_command("label app store bakery x") == refused("x: unknown feature 'coupon'")
    write_file("x", samples.store_json.replace(`["crashes"]`, "[]"))
    expect run_command("label app x bakery")
      == refused("x: data 'crashes' is neither covered nor exempt")
    write_file("x", samples.app_json.replace(`"to": "maps"`, `"to": "map"`))
    expect run_command("label x store bakery")
      == refused("x: module 'gps' sends to unknown module 'map'")
    write_file("x", samples.app_json.replace(`"sends"`, `"send"`))
    expect run_command("label x store bakery")
      == refused("x: modules.shell.send: line 18: send isn't allowed here. Did you mean sends?")
    expect run_command("label app store").exit_code == 2
  })
}

test "check exits with 1 if any brand has a finding" with scenarios {
  with_examples(() => {
    expect run_command("check app store bakery") == CommandResult {
      stdout: "Piekarnia Żuraw (App Store)\n  The declarations match the label.\n",
    }

    expect run_command("check app store pharmacy bakery") == CommandResult {
      exit_code: 1,
      stdout: """
        Apteka Pod Lipą (App Store)
          missing: Purchase History for Analytics
            path: basket collects orders; basket sends orders to events; events sends orders to metrics, unlinked by daily totals
          missing link: Product Interaction for Analytics
            path: shell collects taps; shell sends taps to events; events sends taps to metrics
            link: login collects account_id; login sends account_id to events; events joins account_id to taps; events sends taps to metrics
          needless: Photos or Videos for App Functionality

        Piekarnia Żuraw (App Store)
          The declarations match the label.

        """,
    }
  })
}

test "check words a needless link and a repeat" with scenarios {
  with_examples(() => {
    crashes = `{"data_type": "Crash Data", "purpose": "App Functionality", "linked": true}`
    write_file("x", samples.bakery_json.replace(`"App Store": [`, `"App Store": [` + crashes + ","))
    expect run_command("check app store x").stdout.lines()[1..] == [
      "  needless link: Crash Data for App Functionality",
      "  repeated: Crash Data for App Functionality",
    ]
  })
}

test "trace also covers data that stays on the phone" with scenarios {
  with_examples(() => {
    write_file("x", `{"name": "X", "features": ["accounts", "shop", "coupons"], "services": []}`)
    expect run_command("trace app store x") == CommandResult {
      stdout: """
        X (App Store)
          taps: stays on the phone; linked in events
          crashes: held outside by crash_desk; never linked
          account_id: held outside by backend; linked in login, backend, events
          email: held outside by backend; linked in login, backend
          orders: held outside by backend; linked in backend, events
          camera_frames: stays on the phone; never linked

        """,
    }
  })
}

test "a finding fails the check wherever its brand comes" with scenarios {
  with_examples(() => {
    expect run_command("check app store bakery pharmacy").exit_code == 1
    expect run_command("check app store bakery pharmacy bakery").exit_code == 1
  })
}

test "one finding of any kind is enough to fail the check" with scenarios {
  crashes = `{"data_type": "Crash Data", "purpose": "App Functionality", "linked": false}`
  device = `{"data_type": "Device ID", "purpose": "Third-Party Advertising", "linked": true}`
  cases: List<(List<Text>, Str)> = [
    ([device], "missing"),
    ([device.replace("true", "false"), crashes], "missing link"),
    ([device, crashes, crashes.replace("Crash Data", "User ID")], "needless"),
    ([device, crashes.replace("false", "true")], "needless link"),
    ([device, crashes, crashes], "repeated"),
  ]
  with_examples(() => {
    brand = `{"name": "X", "features": ["ads"], "services": ["ad_network"], "declared": `
    for (declared, problem) in cases {
      write_file("x", brand + `{"App Store": [` + declared.join(", ") + `]}}`)
      checked = run_command("check app store x")
      findings = checked.stdout.lines()[1..].filter(line => not line.starts_with("    "))
      expect findings.map(line => line.trim().cut(':').0) == [problem]
      expect checked.exit_code == 1
    }
  })
}

test "every command stops at a bad brand, whose words can't forge a line" with scenarios {
  with_examples(() => {
    write_file("x", `{"name": "X", "features": ["shop"], "services": ["maps", "a\nb"]}`)
    for command in ["label", "check", "drops", "trace"] {
      expect run_command("{command} app store bakery x pharmacy")
        == refused(`x: unknown service 'a\x0ab'`)
    }
  })
}

test "a field that could hide a disclosure can't be left out, misspelled or given twice"
    with scenarios {
  with_examples(() => {
    write_file("x", `{"name": "X", "features": []}`)
    expect run_command("check app store x") == refused("x: services: is needed")
    write_file("x", `{"name": "X", "services": []}`)
    expect run_command("check app store x") == refused("x: features: is needed")
    write_file("x", samples.bakery_json.replace(`, "linked": false`, ""))
    expect run_command("check app store x") == refused("x: declared.App Store[0].linked: is needed")
    write_file("x", samples.bakery_json.replace("declared", "declard"))
    expect run_command("check app store x")
      == refused("x: declard: line 5: declard isn't allowed here. Did you mean declared?")
    write_file("x", samples.app_json.replace(`"maps": {"runs": "outside",`, `"maps": {`))
    expect run_command("check x store bakery") == refused("x: modules.maps.runs: is needed")
    write_file("x", samples.app_json.replace(`"gps": {`, `"gps": {"sends": [],`))
    expect run_command("check x store bakery") == refused("x: modules.gps.sends: appears twice")
  })
}

test "trace names every service, even one that gets the data from another" with scenarios {
  with_examples(() => {
    onward = `"maps": {"sends": [{"data": ["position"], "to": "backend"}],`
    write_file("app", samples.app_json.replace(`"maps": {`, onward))
    expect run_command("trace app store bakery").stdout
      .lines()
      .has("  position: held outside by maps, backend; never linked")
  })
}

test "drops and trace say so when there's nothing" with scenarios {
  with_examples(() => {
    write_file("app", `{"data": {}, "modules": {}}`)
    write_file("store", `{"name": "App Store", "data_types": {}, "purposes": {}}`)
    write_file("x", `{"name": "X", "features": [], "services": []}`)
    expect run_command("drops app store x")
      == CommandResult { stdout: "X (App Store)\n  Nothing to disclose.\n" }
    expect run_command("trace app store x")
      == CommandResult { stdout: "X (App Store)\n  Nothing is collected.\n" }
  })
}

fn run_on(command: Str, app: App, store: Store, brand: Brand) -> CommandResult {
  write_file("app", json.encode(app))
  write_file("store", json.encode(store))
  write_file("brand", json.encode(brand))
  run_command("{command} app store brand")
}

fn store_asking(asks_sharing: Bool, tracking_purposes: List<Text>) -> Store {
  Store { ..samples.tracking_store(), asks_sharing, tracking_purposes }
}

fn brand_b(services: List<Text> = ["network"]) -> Brand {
  Brand { name: "B", features: ["accounts", "finder"], services }
}

// What a command prints for the tracking app, or for one like it.
fn answered(
  command: Str,
  app: App = samples.tracking_app(),
  store: Store = samples.tracking_store(),
  brand: Brand = brand_b(),
) -> Text {
  done = run_on(command, app, store, brand)
  expect done.exit_code == 0
  done.stdout
}

fn location(
  purpose: Text,
  linked: Bool = true,
  shared: Bool = false,
  tracking: Bool = false,
) -> Declaration {
  Declaration { data_type: "Location", purpose, linked, shared, tracking }
}

fn checked_with(
  declared: List<Declaration>,
  store: Store = samples.tracking_store(),
) -> CommandResult {
  var brand = brand_b()
  brand.declared["S"] = declared
  run_on("check", samples.tracking_app(), store, brand)
}

test "a client passes with the right marks, which are false if they're left out" with scenarios {
  with_examples(() => {
    expect answered("check", brand: samples.tracking_brand())
      == "B (S)\n  The declarations match the label.\n"
  })
}

test "a wrong mark is a finding, and a missing one shows just its own evidence" with scenarios {
  with_examples(() => {
    ads = location("Ads", linked: false)
    expect checked_with([ads, location("Functionality", shared: true, tracking: true)])
      == CommandResult {
        exit_code: 1,
        stdout: """
          B (S)
            missing link: Location for Ads
              path: gps collects position; gps sends position to backend
              link: login collects account_id; login sends account_id to backend; backend joins account_id to position
            missing sharing: Location for Ads
              shared: gps collects position; gps sends position to backend; backend sends position to network
            missing tracking: Location for Ads
              tracking: gps collects position; gps sends position to backend; backend sends position to network
              tracking link: login collects account_id; login sends account_id to backend; backend joins account_id to position; backend sends position to network
            needless sharing: Location for Functionality
            needless tracking: Location for Functionality

          """,
      }
  })
}

test "a missing disclosure is one finding, with all of its evidence" with scenarios {
  with_examples(() => {
    evidence = answered("label").lines()[3..8].map(line => "    {line.trim()}\n").join("")
    expect checked_with([location("Functionality")])
      == CommandResult { exit_code: 1, stdout: "B (S)\n  missing: Location for Ads\n{evidence}" }
  })
}

test "each wrong mark is listed once, after the link and before the repeat" with scenarios {
  with_examples(() => {
    ads = location("Ads", shared: true, tracking: true)
    wrong = location("Functionality", linked: false, shared: true, tracking: true)
    stray = location("Research", shared: true, tracking: true)
    checked =
      checked_with([stray, ads, location("Ads"), wrong, location("Functionality"), wrong, ads])
    expect checked.stdout.lines()[1..].filter(line => not line.starts_with("    ")) == [
      "  missing sharing: Location for Ads",
      "  missing tracking: Location for Ads",
      "  repeated: Location for Ads",
      "  missing link: Location for Functionality",
      "  needless sharing: Location for Functionality",
      "  needless tracking: Location for Functionality",
      "  repeated: Location for Functionality",
      "  needless: Location for Research",
    ]
  })
}

test "one wrong mark fails the check, just if the store asks about it" with scenarios {
  ads = location("Ads", shared: true, tracking: true)
  cases: List<(List<Declaration>, Mark)> = [
    ([location("Ads", tracking: true), location("Functionality")], :shared),
    ([ads, location("Functionality", shared: true)], :shared),
    ([location("Ads", tracking: true), location("Functionality", shared: true)], :shared),
    ([location("Ads", shared: true), location("Functionality")], :tracking),
    ([ads, location("Functionality", tracking: true)], :tracking),
  ]
  with_examples(() => {
    for (declared, wrong) in cases {
      sharing = checked_with(declared, store_asking(true, [])).exit_code
      tracking = checked_with(declared, store_asking(false, ["Ads"])).exit_code
      expect sharing == if wrong is :shared { 1 } else { 0 }
      expect tracking == if wrong is :tracking { 1 } else { 0 }
      expect checked_with(declared, store_asking(false, [])).exit_code == 0
    }
  })
}
