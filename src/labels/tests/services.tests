// Services that a feature brings.
import privacy { Module, Send }
import server/scenarios
import ../main { on_machine }
import ./inputs { Inputs, commands, example, tracking }
import /src/samples

// Both of the example's features that have gps now bring maps.
fn Inputs.bringing_maps(self) -> Inputs {
  var given = copy self
  for feature in ["store_finder", "delivery"] { given.app.features[feature].push("maps") }
  given
}

fn expect_same_answers(given: Inputs, other: Inputs) {
  for command in commands { expect given.run(command) == other.run(command) }
}

test "a brand has the service that its feature brings" with scenarios {
  on_machine(() => {
    before = example(samples.pharmacy())
    after = before.bringing_maps()
    expect after.printed("label").under("Precise Location").headings()
      == ["App Functionality, not linked"]
    added: List<Text> = [
      "missing: Precise Location for App Functionality",
      "  path: gps collects position; gps sends position to maps",
    ]
    expect after.printed("check", exit_code: 1).lines
      == added + before.printed("check", exit_code: 1).lines
    expect after.printed("drops").under("Precise Location for App Functionality").lines
      == ["to drop it, remove delivery"]
    expect after.printed("trace").lines.has("position: held outside by maps; never linked")
  })
}

test "a brand may list a service that its feature brings, or leave it out" with scenarios {
  on_machine(() => {
    before = example(samples.bakery())
    expect before.passes_check()
    expect_same_answers(before.bringing_maps(), before)
    expect_same_answers(before.bringing_maps().with_services([]), before)
  })
}

test "a service counts once, however many reasons it has to be on" with scenarios {
  on_machine(() => {
    both = example(samples.brand(["store_finder", "delivery"])).bringing_maps()
    expect both.run("label").stdout.count("Precise Location") == 1
    expect both.run("trace").stdout.count("maps") == 1
    drops = both.printed("drops")
    expect drops.headings().first() == "Precise Location for App Functionality"
    expect drops.under("Precise Location for App Functionality").lines
      == ["to drop it, remove store_finder and delivery together"]

    var more = both.with_services(["maps"])
    more.app.modules["maps"].always_on = true
    more.app.features["delivery"].push("maps")
    expect_same_answers(more, both)
  })
}

test "a feature that the brand lacks brings nothing, but the brand may list its service"
    with scenarios {
  on_machine(() => {
    before = example(samples.pharmacy())
    var given = copy before
    given.app.features["store_finder"].push("maps")
    expect_same_answers(given, before)
    expect given.printed("trace").lines.has("position: stays on the phone; never linked")
    expect_same_answers(given.with_services(["metrics", "maps"]), before.bringing_maps())
  })
}

test "third parties that a feature brings make a disclosure shared and tracking" with scenarios {
  on_machine(() => {
    var given = tracking().with_services([])
    given.app.modules["backend"].sends.push(Send { data: ["position"], to: "broker" })
    given.app.modules["broker"] = Module { runs: :outside, third_party: true, purposes: ["ads"] }
    given.app.features["finder"] = ["gps", "network", "broker"]
    expect given.location() == ["Ads, linked, shared, tracking", "Functionality, linked"]
    expect given.passes_check()
  })
}
