import ./src/model
import ./src/samples

fn labeler() -> Labeler { Labeler(samples.app(), samples.store()) }

test "a refusal says whether the app or the store is at fault" {
  var app = samples.app()
  app.data["steps"] = :plain
  expect Labeler(app, samples.store()) fails :bad_store(_)
  app.features["fitness"] = ["pedometer"]
  expect Labeler(app, samples.store()) fails :bad_app(_)
}

test "a misspelled feature gets no answer" {
  brand = samples.brand(["acounts"])
  expect labeler().label(brand) fails Invalid { .. }
  expect labeler().check(brand) fails Invalid { .. }
  expect labeler().fates(brand) fails Invalid { .. }
  expect labeler().removals(brand) fails Invalid { .. }
}

test "only what was declared to this store counts" {
  bakery = samples.bakery()
  expect labeler().check(bakery).findings.is_empty()
  other = Labeler(samples.app(), Store { ..samples.store(), name: "Google Play" })
  expect other.check(bakery).findings.map(finding => finding.problem) == [:missing, :missing]
}

fn refusal(world: model.World) -> Text? {
  _ = Labeler(world.app, world.store) catch e { return "{e}" }
  none
}

test "an app is refused just if the model finds a slip, and the reason names one" (seed: u64) {
  for world in [model.world_with_edited_app(seed), model.world_with_forgotten_sends(seed)] {
    slips = world.app_slips()
    empty = world.empty_services()
    match refusal(world) {
      none => expect slips.is_empty() and empty.is_empty()
      some(reason) if slips.is_empty() => expect empty.any(
        name => reason.starts_with("in the app, service '{name}' can never hold data")
      )
      some(reason) => expect slips.any(
        ((name, data)) => reason.starts_with("in the app, module '{name}' ")
          and reason.contains(" '{data}', ")
      )
    }
  }
}

test "forgotten sends often leave a service with no data and no other slip, and often leave none" {
  worlds = List
    .filled_by(200, seed => model.world_with_forgotten_sends(u64(seed)))
    .filter(world => world.app_slips().is_empty())
  expect worlds.count(world => world.empty_services().is_empty()) >= 50
  expect worlds.count(world => not world.empty_services().is_empty()) >= 50
}

test "the edited apps often have a slip, and often don't" {
  worlds = List.filled_by(200, seed => model.world_with_edited_app(u64(seed)))
  expect 50 <= worlds.count(world => world.app_slips().is_empty()) <= 150
}

test "a store is refused just if it names what the app lacks, in any of its lists" (
  seed: u64,
  is_exempt: Bool,
) {
  world = model.random_world(seed)
  expect refusal(world) is none
  purposes = world.app.modules.values().flat_map(module => module.purposes)

  // A name of the other kind is no better than an unknown one. Names that the app has are only
  // added as covered, since they can't be exempt too.
  names: List<Text> = ["a", "p", "q", "x"]
  for name in names {
    var with_data = copy world, with_purpose = copy world
    if is_exempt and not world.app.data.has(name) {
      with_data.store.exempt_data.push(name)
    } else {
      with_data.store.data_types["AB"].push(name)
    }

    if is_exempt and not purposes.has(name) {
      with_purpose.store.exempt_purposes.push(name)
    } else {
      with_purpose.store.purposes["PQ"].push(name)
    }

    expect refusal(with_data)
      == if world.app.data.has(name) {
        none
      } else {
        "in the store, data '{name}' isn't in the app"
      }

    expect refusal(with_purpose)
      == if purposes.has(name) {
        none
      } else {
        "in the store, purpose '{name}' isn't one that any service has"
      }
  }
}

test "listing the services that its features bring changes no label, finding or fate" (seed: u64) {
  world = model.bringing_world(seed)
  listing = world.with_services_listed().brand
  answers = Labeler(world.app, world.store)
  expect answers.label(world.brand).entry_list() == answers.label(listing).entry_list()
  expect answers.check(world.brand) == answers.check(listing)
  expect answers.fates(world.brand).entry_list() == answers.fates(listing).entry_list()
}
