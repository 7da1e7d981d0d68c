import ./model { World }
import ./samples

fn removal_of(features: List<Text>, services: List<Text>, data_type: Str) -> Removal {
  found = removals(samples.app(), samples.store(), samples.brand(features, services))
  found.first_where(removal => removal.topic.data_type == data_type) else panic("it's on the label")
}

test "each feature that a disclosure depends on is named, once" {
  expect removal_of(["ads", "shop", "coupons", "ads"], ["ad_network"], "Advertising Data").drop
    == :any_of(["ads", "shop"])
}

test "a module stays on while another feature needs it" {
  expect removal_of(["store_finder", "shop", "delivery"], ["maps"], "Precise Location").drop
    == :all_of(["store_finder", "delivery"])
}

test "a disclosure may be unavoidable, though its link isn't" {
  removal = removal_of(["accounts", "shop"], ["metrics"], "Product Interaction")
  expect removal.drop == :unavoidable and removal.unlinking == ["accounts"]
}

fn World.label_without(self, removed: [Text]) -> Map<Topic, Bool> {
  features = @brand.features.filter(feature => not removed.has(feature))
  World { ..self, brand: Brand { ..@brand, features } }.label()
}

test "the advice agrees with the model's label of each smaller brand" (seed: u64) {
  world = model.random_world(seed)
  features = world.brand.features
  label = world.label()
  found = removals(world.app, world.store, world.brand)
  expect found.map(removal => removal.topic) == label.keys()
  for removal in found {
    topic = removal.topic
    dropping = features.filter(feature => not world.label_without([feature]).has(topic))
    expect removal.unlinking == features.filter(
      feature => label[topic] and world.label_without([feature]).get(topic) == false
    )
    match removal.drop {
      :any_of(named) => expect named == dropping and not named.is_empty()
      :unavoidable => expect dropping.is_empty() and world.label_without(features).has(topic)
      :all_of(named) => {
        expect dropping.is_empty() and not world.label_without(named).has(topic)
        for spared in named {
          expect world.label_without(named.filter(feature => feature != spared)).has(topic)
        }
      }
    }
  }
}
