import json
import ./src/model
import ./src/samples

fn labeler() -> Labeler { Labeler(samples.app(), samples.store()) }

test "a refusal says whether the app or the store is at fault" {
  var app = samples.app()
  app.data["steps"] = :plain
  expect Labeler(app, samples.store()) fails :bad_store(_)
  app.features["fitness"] = ["pedometer"]
  expect Labeler(app, samples.store()) fails :bad_app(_)
}

test "a misspelled feature gets no answer" {
  brand = samples.brand(["acounts"])
  expect labeler().label(brand) fails Invalid { .. }
  expect labeler().check(brand) fails Invalid { .. }
  expect labeler().fates(brand) fails Invalid { .. }
  expect labeler().removals(brand) fails Invalid { .. }
}

test "only what was declared to this store counts" {
  bakery = json.decode_strict<Brand>(samples.bakery_json)
  expect labeler().check(bakery).findings.is_empty()
  other = Labeler(samples.app(), Store { ..samples.store(), name: "Google Play" })
  expect other.check(bakery).findings.map(finding => finding.problem) == [:missing, :missing]
}

fn refusal(world: model.World) -> Text? {
  _ = Labeler(world.app, world.store) catch e { return "{e}" }
  none
}

test "an app is refused just if the model finds a slip, and the reason names one" (seed: u64) {
  world = model.world_with_edited_app(seed)
  slips = world.app_slips()
  match refusal(world) {
    none => expect slips.is_empty()
    some(reason) => expect slips.any(
      ((name, data)) => reason.starts_with("in the app, module '{name}' ")
        and reason.contains(" '{data}', ")
    )
  }
}

test "the edited apps often have a slip, and often don't" {
  worlds = List.filled_by(200, seed => model.world_with_edited_app(u64(seed)))
  expect 50 <= worlds.count(world => world.app_slips().is_empty()) <= 150
}
