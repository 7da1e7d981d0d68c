import ./advice { Drop, Stop }
import ./app { Combination, Send }
import ./definitions { Mark }
import ./model { World }
import ../privacy { Labeler }
import ./samples

fn removal_of(features: List<Text>, services: List<Text>, data_type: Str) -> Removal {
  found = removals(samples.app(), samples.store(), samples.brand(features, services))
  found.first_where(removal => removal.topic.data_type == data_type) else panic("it's on the label")
}

test "each feature that a disclosure depends on is named, once" {
  expect removal_of(["ads", "shop", "coupons", "ads"], ["ad_network"], "Advertising Data").drop
    == :any_of(["ads", "shop"])
}

test "a module stays on while another feature needs it" {
  expect removal_of(["store_finder", "shop", "delivery"], ["maps"], "Precise Location").drop
    == :all_of(["store_finder", "delivery"])
}

test "a disclosure may be unavoidable, though its link isn't" {
  removal = removal_of(["accounts", "shop"], ["metrics"], "Product Interaction")
  expect removal.drop == :unavoidable and removal.unlinking == ["accounts"]
}

test "a joint drop follows data that's made in several steps" {
  var app = samples.app(), part: Text = "position"
  for step in 1..each(1, 2, 3, 20) {
    made = "places{step}"
    app.data[made] = :plain
    app.modules["gps"].combines.push(Combination { data: ["taps", part], makes: made })
    part = made
  }

  app.modules["gps"].combines.push(Combination { data: [part], makes: "interests" })
  app.modules["gps"].sends.push(Send { data: ["interests"], to: "ad_network" })
  brand = samples.brand(["store_finder", "coupons", "delivery", "store_finder"], ["ad_network"])
  expect removals(app, samples.store(), brand).map(each => (each.topic.data_type, each.drop)) == [
    ("Purchase History", :any_of(["delivery"])),
    ("Advertising Data", :all_of(["store_finder", "delivery"])),
    ("Crash Data", :unavoidable),
  ]
}

fn World.label_without(self, removed: [Text]) -> Map<Topic, Bool> {
  @without_features(removed).label()
}

fn World.drops_together(self, topic: Topic, named: [Text]) -> Bool {
  not @label_without(named).has(topic)
    and named.all(spared => @label_without(named.filter(feature => feature != spared)).has(topic))
}

test "the advice agrees with the model's label of each smaller brand" (seed: u64) {
  for world in model.worlds(seed) { expect_true_advice(world) }
}

test "the layered apps often need a joint drop of data that's made in two steps" {
  worlds = List.filled_by(100, seed => model.layered_world(u64(seed)))
  found = worlds.flat_map(world => removals(world.app, world.store, world.brand))
  topic = Topic { data_type: "A", purpose: "PQ" }
  expect found.count(removal => removal.topic == topic and removal.drop is :all_of(_)) >= 20
}

fn expect_true_advice(world: World) {
  features = world.brand.features
  label = world.label()
  found = Labeler(world.app, world.store).removals(world.brand)
  expect found.map(removal => removal.topic) == label.keys()
  for removal in found {
    topic = removal.topic
    dropping = features.filter(feature => not world.label_without([feature]).has(topic))
    expect removal.unlinking == features.filter(
      feature => label[topic] and world.label_without([feature]).get(topic) == false
    )
    expect removal.dropping_services == world.dropping_services(topic)
    match removal.drop {
      :any_of(named) => expect named == dropping and not named.is_empty()
      :unavoidable => expect dropping.is_empty() and world.label_without(features).has(topic)
      :all_of(named) => expect dropping.is_empty() and world.drops_together(topic, named)
    }
  }
}

fn World.dropping_services(self, topic: Topic) -> List<Text> {
  if not @label_without(@brand.features).has(topic) { return [] }
  @brand.services.filter(service => not @without_service(service).label().has(topic))
}

test "where no features drop a topic, the random apps often have none, one and several services that do" {
  worlds = List.filled_by(200, seed => model.always_on_world(u64(seed)))
  found = worlds.flat_map(world => removals(world.app, world.store, world.brand))
  counts = found.filter(each => each.drop is :unavoidable).map(each => each.dropping_services.size)
  for count in 0..=2 { expect counts.count(other => other == count) >= 20 }
}

fn World.stop(self, topic: Topic, mark: Mark) -> Stop? {
  if not @marks(topic, mark) { return none }
  Stop {
    features: @brand.features.filter(name => not @without_features([name]).marks(topic, mark)),
    services: @brand.services.filter(name => not @without_service(name).marks(topic, mark)),
  }
}

test "the advice to stop agrees with the model's marks for each smaller brand" (seed: u64) {
  for world in model.worlds(seed) {
    for removal in Labeler(world.app, world.store).removals(world.brand) {
      expect removal.stop_sharing == world.stop(removal.topic, :shared)
      expect removal.stop_tracking == world.stop(removal.topic, :tracking)
    }
  }
}

fn stop_tracking(app: App, features: List<Text>, services: List<Text>) -> Stop? {
  removals(app, samples.tracking_store(), samples.brand(features, services))[0].stop_tracking
}

test "removals are named once in the brand's order, and never a service that's always on" {
  var app = samples.tracking_app()
  features: List<Text> = ["finder", "accounts", "finder"]
  services: List<Text> = ["network", "backend", "network"]
  expect stop_tracking(app, features, services)
    == Stop { features: ["finder", "accounts"], services: ["network"] }
  app.modules["backend"].always_on = false
  expect stop_tracking(app, features, services)
    == Stop { features: ["finder", "accounts"], services: ["network", "backend"] }
}

test "a feature and a service of the same name are removed apart" {
  var app = samples.tracking_app()
  app.features["network"] = []
  app.features["backend"] = ["gps"]
  expect stop_tracking(app, ["network", "backend", "accounts"], ["backend", "network"])
    == Stop { features: ["backend", "accounts"], services: ["network"] }
}

// The advice on taps, which every brand collects, when these features bring metrics.
fn drop_of_taps(bringing: [Text], brand: Brand) -> Drop? {
  var app = samples.app()
  for feature in bringing { app.features[feature].push("metrics") }
  found = removals(app, samples.store(), brand)
  found.first_where(removal => removal.topic.data_type == "Product Interaction")?.drop
}

test "a service goes with the last feature that brings it, unless the brand lists it" {
  features: List<Text> = ["shop", "coupons", "ads"]
  expect drop_of_taps(["coupons"], samples.brand(features)) == :any_of(["coupons"])
  expect drop_of_taps(["coupons", "ads"], samples.brand(features)) == :all_of(["coupons", "ads"])
  expect drop_of_taps(["coupons"], samples.brand(features, ["metrics"])) == :unavoidable
}

test "a service that's brought is never named, but its feature is if that turns it off" {
  var app = samples.tracking_app()
  app.features["ads"] = ["network"]
  features: List<Text> = ["accounts", "finder", "ads"]
  expect stop_tracking(app, features, []) == Stop { features, services: [] }
  expect stop_tracking(app, features, ["network"])
    == Stop { features: ["accounts", "finder"], services: [] }
  expect stop_tracking(app, ["accounts", "finder"], ["network"])
    == Stop { features: ["accounts", "finder"], services: ["network"] }
}

test "of two sets that would do, a joint drop names the one for a brand that lists the service" {
  var app = samples.app()
  for feature in ["coupons", "accounts"] { app.features[feature].push("maps") }
  brand = samples.brand(["store_finder", "delivery", "coupons", "accounts"])
  expect removals(app, samples.store(), brand)[1] == Removal {
    topic: Topic { data_type: "Precise Location", purpose: "App Functionality" },
    drop: :all_of(["store_finder", "delivery"]),
    unlinking: [],
  }
}

test "a joint drop is as if the brand listed what's brought, wherever that advice is right" (
  seed: u64,
) {
  world = model.bringing_world(seed)
  found = removals(world.app, world.store, world.brand)
  for at, listed in removals(world.app, world.store, world.with_services_listed().brand) {
    if found[at].drop is :any_of(_) { continue }
    if listed.drop is :all_of(named) and world.drops_together(listed.topic, named) {
      expect found[at].drop == listed.drop
    }
  }
}
