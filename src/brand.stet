// One client's version of the app, and the modules that it turns on.
import json { Json }
import ./app { App, Invalid, invalid }
import ./audit { Declaration }

// Neither list has a default, since a brand that forgot one would get too short a label.
pub data Brand {
  name: Text,
  features: List<Text>,
  services: List<Text>,
  declared: Map<Text, List<Declaration>> = Map(),  // What the client told each store, by its name.
}

pub Brand is Json

pub spec fn Brand.is_valid(self, app: App) -> Bool {
  @has_known_features(app) and every name in @services {
    app.modules.get(name) is some(module) and module.runs is :outside
  }
}

internal spec fn Brand.has_known_features(self, app: App) -> Bool {
  every feature in @features { app.features.has(feature) }
}

pub fn Brand.validate(self, app: App) fails Invalid {
  claim never panics
  claim succeeds == @is_valid(app)

  for feature in @features {
    if not app.features.has(feature) { fail invalid("unknown feature '{feature}'") }
  }

  for service in @services {
    if not app.is_service(service) { fail invalid("unknown service '{service}'") }
  }
}

pub spec fn Brand.enables(self, app: App, name: Text) -> Bool {
  app.modules.get(name) is some(module)
    and (module.always_on or @services.has(name) or any_turns_on(app, @features, name))
}

pub spec fn any_turns_on(app: App, features: [Text], name: Text) -> Bool {
  any feature in features { app.features.get(feature) is some(names) and names.has(name) }
}

pub fn Brand.enabled_modules(self, app: App) -> Set<Text> {
  claim never panics
  claim every name: Text { result.has(name) == @enables(app, name) }

  // They're in the app's order, so no answer can depend on why a module is on.
  claim result.keys() == app.modules.keys().filter(name => @enables(app, name))

  var chosen = Set.of(@services)
  for at, feature in @features {
    invariant every name: Text {
      chosen.has(name) == (@services.has(name) or any_turns_on(app, @features[..at], name))
    }

    if app.features.get(feature) is some(names) { chosen.extend(names) }
  }

  var enabled = Set<Text>()
  for name, module in app.modules {
    if module.always_on or chosen.has(name) { enabled.add(name) }
  }

  enabled
}

// The services that the brand has only because its features bring them.
internal fn Brand.brought_services(self, app: App) -> List<Text> {
  proved require @has_known_features(app)

  listed = Set.of(@services)
  var brought = Set<Text>()
  for feature in @features {
    for name in app.features[feature] {
      if app.is_service(name) and not app.modules[name].always_on and not listed.has(name) {
        brought.add(name)
      }
    }
  }

  brought.into_list()
}

// The edits that `drops` tries.

internal fn Brand.with_features(self, features: [Text]) -> Brand { @edited(features, @services) }

internal fn Brand.with_more_services(self, services: [Text]) -> Brand {
  @edited(@features, @services + services)
}

internal fn Brand.without_feature(self, removed: Text) -> Brand {
  @edited(@features.filter(feature => feature != removed), @services)
}

internal fn Brand.without_service(self, removed: Text) -> Brand {
  @edited(@features, @services.filter(service => service != removed))
}

// This leaves out the declarations, which `drops` doesn't read and would copy for every try.
fn Brand.edited(self, take features: List<Text>, take services: List<Text>) -> Brand {
  Brand { name: @name, features, services }
}
