import ./samples

fn enabled(features: List<Text>, services: List<Text>) -> List<Text> {
  Brand { name: "b", features, services }.enabled_modules(samples.app()).keys()
}

test "a brand has the modules that are always on, and those that it chose" {
  expect enabled([], []) == ["shell", "events", "backend", "crash_desk"]
  expect enabled(["store_finder", "delivery"], ["maps"])
    == ["shell", "events", "basket", "gps", "backend", "crash_desk", "maps"]
}

test "a brand can only name the app's features and services" {
  app = samples.app()
  Brand { name: "b", features: ["shop"], services: ["maps"] }.validate(app)
  expect Brand { name: "b", features: ["shops"], services: [] }.validate(app) fails Invalid {
    message: "unknown feature 'shops'",
  }

  expect Brand { name: "b", features: [], services: ["gps"] }.validate(app) fails Invalid {
    message: "unknown service 'gps'",
  }
}
