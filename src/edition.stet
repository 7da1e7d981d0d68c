// What a version of the app has to disclose, worded by paths alone, with no search. The claims on
// labels and on removals both use these terms, so they speak of the same thing. None of it runs.
part proofs/edition

import ./app { App }
import ./brand { Brand }
import ./definitions { Mark, Store, Topic }
import ./hops { Hop, Place, is_described }
import ./reach { Route }
import ./trace { Trace, every_real_path_is_followed, is_real_path }

// The app, with some features and services chosen.
pub spec data Edition { app: App, features: List<Text>, services: List<Text> }

pub spec fn Edition.of(app: App, brand: Brand) -> Edition {
  Edition { app, features: brand.features, services: brand.services }
}

// The app with every feature and service on.
pub spec fn Edition.whole(app: App) -> Edition {
  Edition {
    app,
    features: app.features.keys(),
    services: app.modules.keys()
      .filter(name => app.modules.get(name) is some(module) and module.runs is :outside),
  }
}

pub spec fn Edition.without(self, removed: [Text]) -> Edition {
  Edition { ..self, features: @features.filter(feature => not removed.has(feature)) }
}

pub spec fn Edition.without_service(self, removed: Text) -> Edition {
  Edition { ..self, services: @services.filter(service => service != removed) }
}

pub spec fn Edition.is_on(self, name: Text) -> Bool {
  @app.modules.get(name) is some(module)
    and (module.always_on or @services.has(name) or any feature in @features {
      @app.features.get(feature) is some(names) and names.has(name)
    })
}

pub spec fn Edition.collects(self, place: Place) -> Bool {
  @is_on(place.module)
    and @app.modules.get(place.module) is some(module)
    and module.collects.has(place.data)
}

pub spec fn Edition.moves(self, hop: Hop) -> Bool {
  is_described(@app, hop)
    and hop.how is :sent | :sent_unlinked(_) | :made
    and @is_on(hop.from.module)
    and @is_on(hop.to.module)
}

pub spec fn Edition.has_path(self, path: Route, end: Place) -> Bool {
  @collects(path.start) and path.leads_to(end) and every hop in path.hops { @moves(hop) }
}

pub spec fn Edition.holds(self, place: Place) -> Bool {
  opaque
  any path: Route { @has_path(path, place) }
}

// A link passes only between data that's really there, which for a message means at its sender too.
// A join at the sender counts only if the message arrives.
pub spec fn Edition.passes_link(self, hop: Hop) -> Bool {
  is_described(@app, hop)
    and hop.how is not :sent_unlinked(_)
    and @holds(hop.to)
    and @holds(Place { module: hop.source(), data: hop.from.data })
    and @holds(Place { module: hop.source(), data: hop.to.data })
    and if hop.how is :sent_together_to(receiver) {
      @holds(Place { module: receiver, data: hop.to.data })
    }
}

pub spec fn Edition.has_link(self, spread: Route, end: Place) -> Bool {
  @app.data.get(spread.start.data) is some(:identifier)
    and @holds(spread.start)
    and spread.leads_to(end)
    and every hop in spread.hops { @passes_link(hop) }
}

pub spec fn Edition.is_linked(self, place: Place) -> Bool {
  opaque
  any spread: Route { @has_link(spread, place) }
}

pub spec fn Edition.discloses(self, store: Store, topic: Topic) -> Bool {
  opaque
  any place: Place { @holds(place) and store.calls_for(@app, place, topic) }
}

pub spec fn Edition.discloses_linked(self, store: Store, topic: Topic) -> Bool {
  opaque
  any place: Place { @is_linked(place) and store.calls_for(@app, place, topic) }
}

pub spec fn Edition.marks(self, store: Store, topic: Topic, mark: Mark) -> Bool {
  opaque
  any place: Place {
    store.calls_for_mark(@app, place, topic, mark) and match mark {
      :shared => @holds(place)
      :tracking => @is_linked(place)
    }
  }
}

pub spec fn Edition.is_traced_by(self, traced: Trace) -> Bool {
  identical(traced.app, @app) and every name: Text { traced.enabled.has(name) == @is_on(name) }
}
