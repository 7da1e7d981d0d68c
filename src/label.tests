import ./app { App, Module, Send }
import ./brand { Brand }
import ./model { World }
import ./samples
import ./trace { trace_of }

// Unlike a Labeler, this doesn't check the app, so a test can edit it freely.
pub fn label_of(app: App, brand: Brand, store: Store = samples.store()) -> Label {
  derive(trace_of(app, brand), store)
}

fn lines(label: Label) -> List<Text> {
  label.map((topic, disclosure) => "{topic.data_type}/{topic.purpose}/{disclosure.is_linked()}")
}

test "data that stays on the phone isn't disclosed" {
  expect lines(label_of(samples.app(), samples.brand(["coupons", "store_finder", "ads"])))
    == ["Crash Data/App Functionality/false"]
}

test "a label follows the store's order" {
  expect lines(label_of(samples.app(), samples.brand(["accounts", "shop"], ["metrics"]))) == [
    "Email Address/App Functionality/true",
    "User ID/App Functionality/true",
    "Purchase History/Analytics/false",
    "Purchase History/App Functionality/true",
    "Product Interaction/Analytics/true",
    "Crash Data/App Functionality/false",
  ]
}

test "a topic that arises both unlinked and linked is listed once, with the linked path" {
  var app = samples.app()
  app.modules["basket"].sends.insert(0, Send { data: ["orders"], to: "crash_desk" })
  label = label_of(app, samples.brand(["accounts", "shop"]))
  expect lines(label).filter(line => line.starts_with("Purchase"))
    == ["Purchase History/App Functionality/true"]
  disclosure = label[Topic { data_type: "Purchase History", purpose: "App Functionality" }]
  expect disclosure.path.hops.map(hop => hop.to.module) == ["backend"]
}

fn derived(world: World) -> Label { label_of(world.app, world.brand, world.store) }

test "a label agrees with the model" (seed: u64) {
  for world in model.worlds(seed) {
    world.app.validate()
    world.store.validate(world.app)
    expect derived(world).map((topic, disclosure) => (topic, disclosure.is_linked()))
      == world.label().into_list()
  }
}

test "each path is a shortest one to the service that it names" (seed: u64) {
  for world in model.worlds(seed) {
    distances = world.distances()
    for _, disclosure in derived(world) {
      expect disclosure.path.hops.size
        == distances[(disclosure.place.module, disclosure.place.data)]
    }
  }
}

test "of two services that call for the same disclosure, the nearer is named" {
  var app = samples.app()
  app.modules["maps"].sends.push(Send { data: ["position"], to: "backend" })
  topic = Topic { data_type: "Precise Location", purpose: "App Functionality" }
  expect label_of(app, samples.brand(["store_finder"], ["maps"]))[topic].place.module == "maps"
}

test "no nearer service calls for the same disclosure, with the same link" (seed: u64) {
  for world in model.worlds(seed) {
    distances = world.distances()
    state = world.state()
    for topic, disclosure in derived(world) {
      purposes = world.store.purposes[topic.purpose]
      for (name, data), is_linked in state {
        if is_linked == disclosure.is_linked()
            and world.store.data_types[topic.data_type].has(data)
            and world.app.modules[name].purposes.any(purpose => purposes.has(purpose)) {
          expect disclosure.path.hops.size <= distances[(name, data)]
        }
      }
    }
  }
}

test "emptying the disabled modules changes neither the label nor its paths" (seed: u64) {
  world = model.random_world(seed)
  var emptied = copy world
  for name, _ in world.app.modules {
    if not world.is_on(name) { emptied.app.modules[name] = Module { runs: :phone } }
  }

  expect derived(emptied) == derived(world)
}

test "the random apps have both linked and unlinked disclosures, often" {
  labels = List.filled_by(200, seed => model.random_world(u64(seed)).label().values())
  expect labels.count(label => label.has(true) and label.has(false)) >= 20
}

// The place that a mark names, and the length of its path.
fn Disclosure.source_of(self, mark: Mark) -> (Place, Int)? {
  match mark {
    :shared => @shared.map(shared => (shared.place, shared.path.hops.size))
    :tracking => @tracking.map(tracking => (tracking.place, tracking.path.hops.size))
  }
}

test "marks agree with the model, and take a shortest path to the nearest third party" (seed: u64) {
  for world in model.worlds(seed) {
    distances = world.distances()
    for topic, disclosure in derived(world) {
      for mark in Mark.all {
        marking = world.marking(topic, mark)
        expect disclosure.has(mark) == not marking.is_empty()
        if disclosure.source_of(mark) is some((place, steps)) {
          expect marking.has((place.module, place.data))
          expect marking.map(other => distances[other]).min() == steps
        }
      }
    }
  }
}

test "the random apps often have marks from a place other than the disclosure's" {
  worlds = List.filled_by(200, seed => u64(seed)).flat_map(seed => model.worlds(seed))
  all = worlds.flat_map(world => derived(world).values())
  expect all.count(one => one.shared is some(shared) and shared.place != one.place) >= 20
  expect all.count(one => one.tracking is some(tracking) and tracking.place != one.place) >= 20
  expect all.count(
    one => one.shared is some(shared)
      and one.tracking is some(tracking)
      and shared.place != tracking.place
  ) >= 20
}

test "a store's questions change nothing on a label but its marks" (seed: u64) {
  world = model.random_world(seed)
  store = Store { ..world.store, asks_sharing: false, tracking_purposes: [] }
  expect derived(World { ..world, store }).into_list() == derived(world)
    .map((topic, disclosure) => (topic, Disclosure { ..disclosure, shared: none, tracking: none }))
}
