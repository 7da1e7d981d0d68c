import json
import ./src/samples

fn labeler() -> Labeler { Labeler(samples.app(), samples.store()) }

test "a refusal says whether the app or the store is at fault" {
  var app = samples.app()
  app.data["steps"] = :plain
  expect Labeler(app, samples.store()) fails :bad_store(_)
  app.features["fitness"] = ["pedometer"]
  expect Labeler(app, samples.store()) fails :bad_app(_)
}

test "a misspelled feature gets no answer" {
  brand = samples.brand(["acounts"])
  expect labeler().label(brand) fails Invalid { .. }
  expect labeler().check(brand) fails Invalid { .. }
  expect labeler().fates(brand) fails Invalid { .. }
  expect labeler().removals(brand) fails Invalid { .. }
}

test "only what was declared to this store counts" {
  bakery = json.decode_strict<Brand>(samples.bakery_json)
  expect labeler().check(bakery).findings.is_empty()
  other = Labeler(samples.app(), Store { ..samples.store(), name: "Google Play" })
  expect other.check(bakery).findings.map(finding => finding.problem) == [:missing, :missing]
}
