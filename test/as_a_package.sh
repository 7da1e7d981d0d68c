#!/bin/sh
# Adds the library to a new project, as a user would, and asks it each question from there.
set -eu

library=$(cd "$(dirname "$0")/.." && pwd)
scratch=$(mktemp -d)
trap 'rm -rf "$scratch"' EXIT

cd "$scratch"
stet new user tool empty
cd user
stet add "$library" agency/privacy

cat > src/main.stet <<'END'
import agency/privacy { App, Brand, Combination, Declaration, Kind, Labeler, Module, Send, Store }

fn main() {
  var app = App { data: Map.of_pairs([("id", Kind.identifier), ("place", :plain)]), modules: Map() }
  app.features["finder"] = ["gps"]
  app.modules["maps"] = Module { runs: :outside, third_party: true, purposes: ["ads"] }
  app.modules["gps"] = Module {
    runs: :phone,
    collects: ["id", "place"],
    combines: [Combination { data: ["id", "place"] }],
    sends: [Send { data: ["place"], to: "maps" }],
  }

  store = Store {
    name: "Store",
    data_types: Map.of_pairs([("Location", ["place"])]),
    purposes: Map.of_pairs([("Ads", ["ads"])]),
    exempt_data: ["id"],
    asks_sharing: true,
    tracking_purposes: ["Ads"],
  }

  var brand = Brand { name: "Bakery", features: ["finder"], services: ["maps"] }
  brand.declared["Store"] = [Declaration { data_type: "Location", purpose: "Ads", linked: false }]

  labeler = Labeler(app, store)
  for topic, disclosure in labeler.label(brand) {
    Console.print("{topic.data_type} {topic.purpose} {disclosure.is_linked()}")
    if disclosure.shared is some(shared) { Console.print("shared with {shared.place.module}") }
    if disclosure.tracking is some(tracking) {
      Console.print("tracked by {tracking.link.spread.start.data}")
    }
  }

  for finding in labeler.check(brand).findings { Console.print("{finding.problem}") }
  for removal in labeler.removals(brand) {
    if removal.drop is :any_of(features) { Console.print(features.join(" ")) }
    if removal.stop_tracking is some(stop) { Console.print("stop {stop.services.join(" ")}") }
  }

  Console.print(labeler.fates(brand)["place"].services.join(" "))
}
END

# That program catches nothing, so stet warns of any failure of ours that a log can't show.
stet check > checked 2>&1 || { cat checked; exit 1; }
if grep warning: checked; then exit 1; fi

stet run > answers
diff - answers <<'END'
Location Ads true
shared with maps
tracked by id
missing_link
missing_sharing
missing_tracking
finder
stop maps
maps
END

# A caller who doesn't catch a refusal is still told its reason.
cat > src/main.stet <<'END'
import agency/privacy { App, Kind, Labeler, Store }

fn main() {
  app = App { data: Map.of_pairs([("place", Kind.plain)]), modules: Map() }
  _ = Labeler(app, Store { name: "Store", data_types: Map(), purposes: Map() })
}
END

if stet run 2> refusal; then exit 1; fi
cat refusal
grep -q "data 'place' is neither covered nor exempt" refusal

# Each question that's offered about a brand gets an answer, or a refusal that can be caught, even if
# its feature is misspelled.
stet doc agency/privacy.Brand | grep -o 'fn Brand\.[a-z_]*' > offered
diff - offered <<'END'
fn Brand.validate
fn Brand.enabled_modules
END

cat > src/main.stet <<'END'
import agency/privacy { App, Brand, Labeler, Store }

fn main() {
  app = App { data: Map(), modules: Map() }
  brand = Brand { name: "B", features: ["nope"], services: [] }
  labeler = Labeler(app, Store { name: "Store", data_types: Map(), purposes: Map() })
  Console.print("{brand.enabled_modules(app).size} modules")
  brand.validate(app) catch e { Console.print("validate: {e}") }
  _ = labeler.label(brand) catch e { Console.print("label: {e}") }
  _ = labeler.check(brand) catch e { Console.print("check: {e}") }
  _ = labeler.removals(brand) catch e { Console.print("removals: {e}") }
  _ = labeler.fates(brand) catch e { Console.print("fates: {e}") }
}
END

stet run > answers
diff - answers <<'END'
0 modules
validate: unknown feature 'nope'
label: unknown feature 'nope'
check: unknown feature 'nope'
removals: unknown feature 'nope'
fates: unknown feature 'nope'
END
