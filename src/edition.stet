// What a version of the app has to disclose, worded by paths alone, with no search. The claims on
// labels and on removals both use these terms, so they speak of the same thing. None of it runs.
import ./app { App }
import ./brand { Brand }
import ./definitions { Mark, Store, Topic }
import ./hops { Hop, Place, is_described }
import ./proved
import ./reach { Route }
import ./trace { Trace, is_real_path }

// The app, with some features and services chosen.
pub spec data Edition { app: App, features: List<Text>, services: List<Text> }

pub spec fn Edition.of(app: App, brand: Brand) -> Edition {
  Edition { app, features: brand.features, services: brand.services }
}

// The app with every feature and service on.
pub spec fn Edition.whole(app: App) -> Edition {
  Edition {
    app,
    features: app.features.keys(),
    services: app.modules.keys()
      .filter(name => app.modules.get(name) is some(module) and module.runs is :outside),
  }
}

pub spec fn Edition.without(self, removed: [Text]) -> Edition {
  Edition { ..self, features: @features.filter(feature => not removed.has(feature)) }
}

pub spec fn Edition.without_service(self, removed: Text) -> Edition {
  Edition { ..self, services: @services.filter(service => service != removed) }
}

pub spec fn Edition.is_on(self, name: Text) -> Bool {
  @app.modules.get(name) is some(module)
    and (module.always_on or @services.has(name) or any feature in @features {
      @app.features.get(feature) is some(names) and names.has(name)
    })
}

pub spec fn Edition.collects(self, place: Place) -> Bool {
  @is_on(place.module)
    and @app.modules.get(place.module) is some(module)
    and module.collects.has(place.data)
}

pub spec fn Edition.moves(self, hop: Hop) -> Bool {
  is_described(@app, hop)
    and hop.how is :sent | :sent_unlinked(_) | :made
    and @is_on(hop.from.module)
    and @is_on(hop.to.module)
}

pub spec fn Edition.has_path(self, path: Route, end: Place) -> Bool {
  @collects(path.start) and path.leads_to(end) and every hop in path.hops { @moves(hop) }
}

pub spec fn Edition.holds(self, place: Place) -> Bool {
  opaque
  any path: Route { @has_path(path, place) }
}

// A link passes only between data that's really there, which for a message means at its sender too.
// A join at the sender counts only if the message arrives.
pub spec fn Edition.passes_link(self, hop: Hop) -> Bool {
  is_described(@app, hop)
    and hop.how is not :sent_unlinked(_)
    and @holds(hop.to)
    and @holds(Place { module: hop.source(), data: hop.from.data })
    and @holds(Place { module: hop.source(), data: hop.to.data })
    and if hop.how is :sent_together_to(receiver) {
      @holds(Place { module: receiver, data: hop.to.data })
    }
}

pub spec fn Edition.has_link(self, spread: Route, end: Place) -> Bool {
  @app.data.get(spread.start.data) is some(:identifier)
    and @holds(spread.start)
    and spread.leads_to(end)
    and every hop in spread.hops { @passes_link(hop) }
}

pub spec fn Edition.is_linked(self, place: Place) -> Bool {
  opaque
  any spread: Route { @has_link(spread, place) }
}

pub spec fn Edition.discloses(self, store: Store, topic: Topic) -> Bool {
  opaque
  any place: Place { @holds(place) and store.calls_for(@app, place, topic) }
}

pub spec fn Edition.discloses_linked(self, store: Store, topic: Topic) -> Bool {
  opaque
  any place: Place { @is_linked(place) and store.calls_for(@app, place, topic) }
}

pub spec fn Edition.marks(self, store: Store, topic: Topic, mark: Mark) -> Bool {
  opaque
  any place: Place {
    store.calls_for_mark(@app, place, topic, mark) and match mark {
      :shared => @holds(place)
      :tracking => @is_linked(place)
    }
  }
}

pub spec fn Edition.is_traced_by(self, traced: Trace) -> Bool {
  identical(traced.app, @app) and every name: Text { traced.enabled.has(name) == @is_on(name) }
}

// An edition's paths are those through the modules that it turns on, and so end in one of them.
pub proof fn holding_goes_by_what_is_on(edition: Edition, app: App, enabled: Set<Text>) {
  require identical(edition.app, app)
  require every name: Text { enabled.has(name) == edition.is_on(name) }

  claim every place: Place {
    edition.holds(place) == any path: Route { is_real_path(app, enabled, path, place) }
  } by {
    // The two have the same paths.
    prove every path: Route {
      is_real_path(app, enabled, path, place) == edition.has_path(path, place)
    }
  }

  claim every place: Place {
    if edition.holds(place) { enabled.has(place.module) }
  }
}

// The search finds just what the paths say.
pub proof fn a_trace_is_exact(edition: Edition, traced: Trace) {
  require edition.is_traced_by(traced)

  claim every place: Place { traced.holds(place) == edition.holds(place) }
  claim every place: Place { traced.is_linked(place) == edition.is_linked(place) }

  prove every place: Place { traced.holds(place) == edition.holds(place) } by {
    holds_agrees(edition, traced, place)
  }

  prove every place: Place { traced.is_linked(place) == edition.is_linked(place) } by {
    is_linked_agrees(edition, traced, place)
  }
}

proof fn holds_agrees(edition: Edition, traced: Trace, place: Place) {
  require edition.is_traced_by(traced)

  claim traced.holds(place) == edition.holds(place)

  if traced.holds(place) { prove edition.has_path(traced.path_to(place), place) }
  prove every path: Route {
    if edition.has_path(path, place) { traced.holds(place) }
  } by {
    proved.every_real_path_is_followed(traced, path, place)
  }
}

proof fn is_linked_agrees(edition: Edition, traced: Trace, place: Place) {
  require edition.is_traced_by(traced)
  require every other: Place { traced.holds(other) == edition.holds(other) }

  claim traced.is_linked(place) == edition.is_linked(place)

  if traced.link_to(place) is some(link) {
    proved.every_real_path_is_followed(traced, link.identifier, link.spread.start)
    prove edition.has_link(link.spread, place)
  }

  prove every spread: Route {
    if edition.has_link(spread, place) { traced.is_linked(place) }
  } by {
    prove every count in 0..=spread.hops.size { traced.is_linked(spread.place_after(count)) }
  }
}

// Turning modules on never takes a disclosure, a link or a mark away.
pub proof fn more_modules_disclose_more(small: Edition, large: Edition, store: Store) {
  require identical(small.app, large.app)
  require every name: Text {
    if small.is_on(name) { large.is_on(name) }
  }

  claim every topic: Topic {
    if small.discloses(store, topic) { large.discloses(store, topic) }
  }

  claim every topic: Topic {
    if small.discloses_linked(store, topic) { large.discloses_linked(store, topic) }
  }

  claim every topic: Topic {
    every mark: Mark {
      if small.marks(store, topic, mark) { large.marks(store, topic, mark) }
    }
  }

  prove every place: Place {
    if small.holds(place) { large.holds(place) }
  } by {
    // A path in the small edition is also one in the large.
    prove every path: Route {
      if small.has_path(path, place) { large.has_path(path, place) }
    }
  }

  prove every place: Place {
    if small.is_linked(place) { large.is_linked(place) }
  } by {
    // So is a chain from an identifier.
    prove every spread: Route {
      if small.has_link(spread, place) { large.has_link(spread, place) }
    }
  }
}
