// Small random apps, and a slow model of their labels that calls none of the real code.
import random
import ./app { App, Combination, Kind, Module, Send }
import ./brand { Brand }
import ./definitions { Mark, Store, Topic }

pub data World { app: App, store: Store, brand: Brand }

const all_data: List<Text> = ["id", "a", "b", "c"]
const plain_data: List<Text> = ["a", "b", "c"]
const phone_modules: List<Text> = ["m1", "m2", "m3", "m4", "m5"]
const services: List<Text> = ["s1", "s2", "s3"]
const features: List<Text> = ["f1", "f2", "f3", "f4"]

fn some_of(edit rng: random.Rng, names: [Text], percent: Int) -> List<Text> {
  names.filter(_ => rng.below(100) < percent)
}

fn one_of(edit rng: random.Rng, names: [Text]) -> Text { names[rng.below(names.size)] }

fn random_module(edit rng: random.Rng, name: Text) -> Module {
  var module = Module { runs: :phone, always_on: rng.below(8) == 0 }
  if services.has(name) {
    module.runs = :outside
    module.purposes = [one_of(edit rng, ["p", "q", "r"]), one_of(edit rng, ["p", "q", "r"])]
  } else {
    module.collects = some_of(edit rng, plain_data, 50) + some_of(edit rng, ["id"], 30)
  }

  for _ in 0..rng.below(2) {
    var combination = Combination { data: some_of(edit rng, all_data, 50) }
    if rng.below(3) == 0 { combination.makes = one_of(edit rng, all_data) }
    module.combines.push(combination)
  }

  for _ in 0..2 + rng.below(3) {
    // Services are listed twice, so that more data leaves the phone.
    to = one_of(edit rng, (phone_modules + services + services).filter(other => other != name))
    module.sends.push(
      if rng.below(4) == 0 {
        Send { data: some_of(edit rng, plain_data, 50), to, unlinked_by: "totals" }
      } else {
        Send { data: some_of(edit rng, all_data, 40), to }
      }
    )
  }

  module
}

// This nearly always has slips. Each kind of world goes on drawing from the same `rng`, since a new
// one with the same seed would repeat the draft's choices.
fn draft_world(edit rng: random.Rng) -> World {
  var app = App { data: Map.of(plain_data, name => (name, Kind.plain)), modules: Map() }
  app.data["id"] = :identifier
  for name in phone_modules + services { app.modules[name] = random_module(edit rng, name) }
  for feature in features { app.features[feature] = some_of(edit rng, phone_modules, 15) }
  for name in phone_modules { app.features[one_of(edit rng, features)].push(name) }

  var store = Store {
    name: "Store",
    data_types: Map.of_pairs([("I", ["id"]), ("A", ["a"]), ("AB", ["a", "b"])]),
    purposes: Map.of_pairs([("P", ["p"]), ("PQ", ["p", "q"])]),
    exempt_data: ["c"],
    exempt_purposes: ["r"],
  }

  brand = Brand {
    name: "Brand",
    features: some_of(edit rng, features, 80),
    services: some_of(edit rng, services, 85),
  }

  for name in services { app.modules[name].third_party = rng.below(3) > 0 }
  store.asks_sharing = rng.below(4) > 0
  store.tracking_purposes = some_of(edit rng, store.purposes.keys(), 50)
  World { app, store, brand }
}

// Sends some data to each service that has none, and takes out the names that have no effect.
fn World.without_slips(self) -> World {
  var world = copy self
  for service in @empty_services() {
    world.app.modules["m1"].collects.push_unique("c")
    world.app.modules["m1"].sends.push(Send { data: ["c"], to: service, unlinked_by: "totals" })
  }

  held = world.state_with_everything_on()
  for name, _ in @app.modules {
    edit module = world.app.modules[name]
    for edit send in module.sends { send.data.retain(data => held.has((name, data))) }
    for edit combination in module.combines {
      combination.data.retain(data => held.has((name, data)))
    }
  }

  used = services.flat_map(name => @app.modules[name].purposes)
  for term, _ in @store.purposes {
    world.store.purposes[term].retain(purpose => used.has(purpose))
  }

  world.store.exempt_purposes.retain(purpose => used.has(purpose))
  world
}

pub fn random_world(seed: u64) -> World {
  var rng = random.new(seed)
  draft_world(edit rng).without_slips()
}

// A world in which "a" is mostly made from "b", and "b" from "c", and in which features share their
// modules. `random_world` seldom has both, and it takes both to test a joint drop of made data.
pub fn layered_world(seed: u64) -> World {
  var rng = random.new(seed), world = draft_world(edit rng)
  for name in phone_modules + services {
    edit module = world.app.modules[name]
    module.collects.retain(data => data != "a" and data != "b")
    if rng.below(3) > 0 {
      module.combines.push(Combination { data: ["b"], makes: "a" })
    }

    if rng.below(3) > 0 {
      module.combines.push(Combination { data: ["c"], makes: "b" })
    }
  }

  for name in phone_modules { world.app.features[one_of(edit rng, features)].push(name) }
  world.without_slips()
}

// A world of third parties, one of which gets only unlinked messages. `random_world` seldom has a
// disclosure that's shared with one service, and tracking in another that's further off.
pub fn third_party_world(seed: u64) -> World {
  var rng = random.new(seed), world = draft_world(edit rng)
  world.store.asks_sharing = true
  world.store.tracking_purposes.push("PQ")
  for name in phone_modules + services {
    edit module = world.app.modules[name]
    if services.has(name) { module.third_party = true }
    for edit send in module.sends {
      if send.to != "s1" { continue }
      send.data.retain(data => data != "id")
      send.unlinked_by = "totals"
    }
  }

  world.without_slips()
}

// A world whose features bring services, which the brand may or may not list too.
pub fn bringing_world(seed: u64) -> World {
  var rng = random.new(seed)
  var world = if rng.below(2) == 0 {
    third_party_world(rng.next())
  } else {
    layered_world(rng.next())
  }

  for feature in features {
    world.app.features[feature].append(some_of(edit rng, services, 40))
  }

  world.brand.services = some_of(edit rng, services, 25)
  world
}

// A world in which data leaves the phone even with no features, and a feature may bring a service.
// The store exempts s2, which is the main way to s3, so a disclosure often depends on both.
pub fn always_on_world(seed: u64) -> World {
  var rng = random.new(seed), world = draft_world(edit rng)
  for name in phone_modules {
    edit module = world.app.modules[name]
    module.always_on = rng.below(2) == 0
    module.sends.retain(send => send.to != "s3")
  }

  world.app.modules["s2"].sends.push(Send { data: all_data, to: "s3" })
  world.app.modules["s2"].purposes = ["r"]
  world.app.features["f1"].append(some_of(edit rng, services, 15))
  world.without_slips()
}

// The same world, once the brand has put what its features bring at the end of its own services.
pub fn World.with_services_listed(self) -> World {
  brought =
    @brand.features.flat_map(feature => @app.features[feature].filter(name => services.has(name)))
  World { ..self, brand: Brand { ..@brand, services: @brand.services + brought } }
}

// The same world, once the brand has taken these off its features.
pub fn World.without_features(self, removed: [Text]) -> World {
  var world = copy self
  world.brand.features.retain(feature => not removed.has(feature))
  world
}

pub fn World.without_service(self, removed: Text) -> World {
  var world = copy self
  world.brand.services.retain(service => service != removed)
  world
}

// A world with one edit to its app, which may or may not make a slip.
pub fn world_with_edited_app(seed: u64) -> World {
  var rng = random.new(seed)
  var world = if rng.below(2) == 0 { random_world(rng.next()) } else { layered_world(rng.next()) }
  data = one_of(edit rng, plain_data)
  edit module = world.app.modules[one_of(edit rng, phone_modules + services)]
  match rng.below(4) {
    0 => module.collects.clear()
    1 => module.sends.clear()
    2 => module.sends[rng.below(module.sends.size)].data.push(data)
    else => module.combines.push(Combination { data: [data] })
  }

  world
}

// A world in which most messages to one service are forgotten or emptied. That service passes
// nothing on, since otherwise its own steps would give the slip away.
pub fn world_with_forgotten_sends(seed: u64) -> World {
  var rng = random.new(seed), draft = draft_world(edit rng)
  service = one_of(edit rng, services)
  draft.app.modules[service].sends.clear()
  draft.app.modules[service].combines.clear()
  var world = draft.without_slips()
  for name in phone_modules + services {
    edit sends = world.app.modules[name].sends
    sends.retain(send => send.to != service or rng.below(2) == 0)
    for edit send in sends {
      if send.to == service and rng.below(2) == 0 { send.data.clear() }
    }
  }

  world
}

// One world of each kind.
pub fn worlds(seed: u64) -> List<World> {
  [
    random_world(seed),
    layered_world(seed),
    third_party_world(seed),
    bringing_world(seed),
    always_on_world(seed),
  ]
}

pub fn World.is_on(self, name: Text) -> Bool {
  @app.modules[name].always_on
    or @brand.services.has(name)
    or @brand.features.any(feature => @app.features[feature].has(name))
}

// Says, for each module and the data that it holds, whether that's linked.
type State = Map<(Text, Text), Bool>

fn World.give(self, edit state: State, module: Text, data: Text, is_linked: Bool) {
  edit linked = state.get_or_insert((module, data), @app.data[data] is :identifier)
  linked = linked or is_linked
}

// Runs every enabled module once.
fn World.round(self, edit state: State) {
  for name, module in @app.modules {
    if not @is_on(name) { continue }
    for data in module.collects { @give(edit state, name, data, false) }
    for combination in module.combines {
      present = combination.data.filter(data => state.has((name, data)))
      is_linked = present.any(data => state[(name, data)])
        or (combination.makes is some(made) and @app.data[made] is :identifier)
      for data in present {
        @give(edit state, name, data, is_linked)
        if combination.makes is some(made) { @give(edit state, name, made, is_linked) }
      }
    }

    for send in module.sends.filter(send => @is_on(send.to)) {
      present = send.data.filter(data => state.has((name, data)))
      if module.runs is :outside
          and send.unlinked_by is none
          and present.any(data => state[(name, data)]) {
        for data in present { @give(edit state, name, data, true) }
      }

      is_linked = send.unlinked_by is none
        and present.any(data => state[(name, data)] or state.get((send.to, data)) == true)
      for data in present { @give(edit state, send.to, data, is_linked) }
    }
  }
}

// Runs the modules until nothing changes.
pub fn World.state(self) -> State {
  var state = State()
  loop {
    before = copy state
    @round(edit state)
    if state == before { break }
  }

  state
}

fn World.state_with_everything_on(self) -> State {
  World { ..self, brand: Brand { name: "All", features, services } }.state()
}

// Lists each module and the data that it sends or combines, but that no brand would give it.
pub fn World.app_slips(self) -> List<(Text, Text)> {
  held = @state_with_everything_on()
  var slips = List<(Text, Text)>()
  for name, module in @app.modules {
    listed = module.sends.flat_map(send => send.data)
      + module.combines.flat_map(combination => combination.data)
    slips.append(listed.filter(data => not held.has((name, data))).map(data => (name, data)))
  }

  slips
}

// Lists the services that no brand would give any data.
pub fn World.empty_services(self) -> List<Text> {
  held = @state_with_everything_on()
  services.filter(service => not all_data.any(data => held.has((service, data))))
}

// Says whether each topic on the label is linked.
pub fn World.label(self) -> Map<Topic, Bool> {
  state = @state()
  var label = Map<Topic, Bool>()
  for data_type, data_names in @store.data_types {
    for purpose, purpose_names in @store.purposes {
      for (name, data), is_linked in state {
        if data_names.has(data) and @app.modules[name].purposes.any(p => purpose_names.has(p)) {
          edit linked = label.get_or_insert(Topic { data_type, purpose }, false)
          linked = linked or is_linked
        }
      }
    }
  }

  label
}

// Lists each third party, and the data that it holds, that gives the topic this mark.
pub fn World.marking(self, topic: Topic, mark: Mark) -> List<(Text, Text)> {
  var found = List<(Text, Text)>()
  for (name, data), is_linked in @state() {
    module = @app.modules[name]
    is_called_for = @store.data_types[topic.data_type].has(data)
      and module.purposes.any(purpose => @store.purposes[topic.purpose].has(purpose))
    counts = match mark {
      :shared => @store.asks_sharing
      :tracking => is_linked and @store.tracking_purposes.has(topic.purpose)
    }

    if module.third_party == true and is_called_for and counts { found.push((name, data)) }
  }

  found
}

pub fn World.marks(self, topic: Topic, mark: Mark) -> Bool { not @marking(topic, mark).is_empty() }

// Says, for each module and the data that it holds, how few steps can bring it there.
pub fn World.distances(self) -> Map<(Text, Text), Int> {
  var distances = Map<(Text, Text), Int>(), places = List<(Text, Text)>(), steps = 0
  for name, module in @app.modules { places.append(module.collects.map(data => (name, data))) }
  while not places.is_empty() {
    var next = List<(Text, Text)>()
    for (name, data) in places {
      if not @is_on(name) or distances.has((name, data)) { continue }
      distances[(name, data)] = steps
      for send in @app.modules[name].sends {
        if send.data.has(data) { next.push((send.to, data)) }
      }

      for combination in @app.modules[name].combines {
        if combination.data.has(data) and combination.makes is some(made) {
          next.push((name, made))
        }
      }
    }

    places = next
    steps += 1
  }

  distances
}
