// What `check` finds in a client's declarations, and how it words that.
import privacy { Declaration, Mark }
import server/scenarios { CommandResult }
import ../main { on_machine }
import ./inputs { Inputs, example, tracking }
import /src/samples

fn Inputs.declaring(self, declared: List<Declaration>) -> Inputs {
  var given = copy self
  given.brand.declared[@store.name] = declared
  given
}

fn location(
  purpose: Text,
  linked: Bool = true,
  shared: Bool = false,
  tracking: Bool = false,
) -> Declaration {
  Declaration { data_type: "Location", purpose, linked, shared, tracking }
}

fn crashes(linked: Bool = false) -> Declaration {
  Declaration { data_type: "Crash Data", purpose: "App Functionality", linked }
}

test "check words a needless link and a repeat" with scenarios {
  on_machine(() => {
    var given = example(samples.bakery())
    given.brand.declared["App Store"].insert(0, crashes(linked: true))
    expect given.printed("check", exit_code: 1).lines == [
      "needless link: Crash Data for App Functionality",
      "repeated: Crash Data for App Functionality",
    ]
  })
}

test "a declaration has to be spelled as the store spells it" with scenarios {
  on_machine(() => {
    var given = example(samples.bakery())
    given.brand.declared["App Store"][1] = Declaration { ..crashes(), data_type: "crash data" }
    expect given.printed("check", exit_code: 1).lines == [
      "missing: Crash Data for App Functionality",
      "  path: shell collects crashes; shell sends crashes to crash_desk",
      "needless: crash data for App Functionality",
    ]
  })
}

test "one finding of any kind is enough to fail the check" with scenarios {
  device = Declaration { data_type: "Device ID", purpose: "Third-Party Advertising", linked: true }
  cases: List<(List<Declaration>, Str)> = [
    ([device], "missing"),
    ([Declaration { ..device, linked: false }, crashes()], "missing link"),
    ([device, crashes(), Declaration { ..crashes(), data_type: "User ID" }], "needless"),
    ([device, crashes(linked: true)], "needless link"),
    ([device, crashes(), crashes()], "repeated"),
  ]
  on_machine(() => {
    for (declared, problem) in cases {
      given = example(samples.brand(["ads"], ["ad_network"])).declaring(declared)
      findings = given.printed("check", exit_code: 1).headings()
      expect findings.map(line => line.cut(':').0) == [problem]
    }
  })
}

test "a client passes with the right marks, which are false if they're left out" with scenarios {
  on_machine(() => { expect tracking().passes_check() })
}

test "a wrong mark is a finding, and a missing one shows just its own evidence" with scenarios {
  on_machine(() => {
    given = tracking().declaring([
      location("Ads", linked: false),
      location("Functionality", shared: true, tracking: true),
    ])
    expect given.run("check") == CommandResult {
      exit_code: 1,
      stdout: """
        B (S)
          missing link: Location for Ads
            path: gps collects position; gps sends position to backend
            link: login collects account_id; login sends account_id to backend; backend joins account_id to position
          missing sharing: Location for Ads
            shared: gps collects position; gps sends position to backend; backend sends position to network
          missing tracking: Location for Ads
            tracking: gps collects position; gps sends position to backend; backend sends position to network
            tracking link: login collects account_id; login sends account_id to backend; backend joins account_id to position; backend sends position to network
          needless sharing: Location for Functionality
          needless tracking: Location for Functionality

        """,
    }
  })
}

test "a missing disclosure is one finding, with all of its evidence" with scenarios {
  on_machine(() => {
    evidence = tracking().printed("label").under("Location").under("Ads, linked, shared, tracking")
    checked = tracking().declaring([location("Functionality")]).printed("check", exit_code: 1)
    expect checked.headings() == ["missing: Location for Ads"]
    expect checked.under("missing: Location for Ads") == evidence
  })
}

test "each wrong mark is listed once, after the link and before the repeat" with scenarios {
  on_machine(() => {
    ads = location("Ads", shared: true, tracking: true)
    wrong = location("Functionality", linked: false, shared: true, tracking: true)
    stray = location("Research", shared: true, tracking: true)
    given = tracking()
      .declaring([stray, ads, location("Ads"), wrong, location("Functionality"), wrong, ads])
    expect given.printed("check", exit_code: 1).headings() == [
      "missing sharing: Location for Ads",
      "missing tracking: Location for Ads",
      "repeated: Location for Ads",
      "missing link: Location for Functionality",
      "needless sharing: Location for Functionality",
      "needless tracking: Location for Functionality",
      "repeated: Location for Functionality",
      "needless: Location for Research",
    ]
  })
}

test "one wrong mark fails the check, just if the store asks about it" with scenarios {
  ads = location("Ads", shared: true, tracking: true)
  cases: List<(List<Declaration>, Mark)> = [
    ([location("Ads", tracking: true), location("Functionality")], :shared),
    ([ads, location("Functionality", shared: true)], :shared),
    ([location("Ads", tracking: true), location("Functionality", shared: true)], :shared),
    ([location("Ads", shared: true), location("Functionality")], :tracking),
    ([ads, location("Functionality", tracking: true)], :tracking),
  ]
  on_machine(() => {
    for (declared, wrong) in cases {
      given = tracking().declaring(declared)
      expect given.asking(true, []).run("check").exit_code == if wrong is :shared { 1 } else { 0 }
      expect given.asking(false, ["Ads"]).run("check").exit_code
        == if wrong is :tracking { 1 } else { 0 }
      expect given.asking(false, []).run("check").exit_code == 0
    }
  })
}
