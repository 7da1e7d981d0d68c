// Why a search finds just what an edition's paths say, and why more modules never disclose less.
part of edition

// An edition's paths are those through the modules that it turns on, and so end in one of them.
pub proof fn holding_goes_by_what_is_on(edition: Edition, app: App, enabled: Set<Text>) {
  require identical(edition.app, app)
  require every name: Text { enabled.has(name) == edition.is_on(name) }

  claim every place: Place {
    edition.holds(place) == any path: Route { is_real_path(app, enabled, path, place) }
  } by {
    // The two have the same paths.
    prove every path: Route {
      is_real_path(app, enabled, path, place) == edition.has_path(path, place)
    }
  }

  claim every place: Place {
    if edition.holds(place) { enabled.has(place.module) }
  }
}

// The search finds just what the paths say.
pub proof fn a_trace_is_exact(edition: Edition, traced: Trace) {
  require edition.is_traced_by(traced)

  claim every place: Place { traced.holds(place) == edition.holds(place) }
  claim every place: Place { traced.is_linked(place) == edition.is_linked(place) }

  holding_goes_by_what_is_on(edition, traced.app, traced.enabled)
  prove every place: Place { traced.holds(place) == edition.holds(place) } by {
    if traced.holds(place) {
      prove is_real_path(traced.app, traced.enabled, traced.path_to(place), place)
    }

    prove every path: Route {
      if is_real_path(traced.app, traced.enabled, path, place) { traced.holds(place) }
    } by {
      every_real_path_is_followed(traced, path, place)
    }
  }

  prove every place: Place { traced.is_linked(place) == edition.is_linked(place) } by {
    is_linked_agrees(edition, traced, place)
  }
}

proof fn is_linked_agrees(edition: Edition, traced: Trace, place: Place) {
  require edition.is_traced_by(traced)
  require every other: Place { traced.holds(other) == edition.holds(other) }

  claim traced.is_linked(place) == edition.is_linked(place)

  if traced.link_to(place) is some(link) {
    every_real_path_is_followed(traced, link.identifier, link.spread.start)
    prove edition.has_link(link.spread, place)
  }

  prove every spread: Route {
    if edition.has_link(spread, place) { traced.is_linked(place) }
  } by {
    prove every count in 0..=spread.hops.size { traced.is_linked(spread.place_after(count)) }
  }
}

// Turning modules on never takes a disclosure, a link or a mark away.
pub proof fn more_modules_disclose_more(small: Edition, large: Edition, store: Store) {
  require identical(small.app, large.app)
  require every name: Text {
    if small.is_on(name) { large.is_on(name) }
  }

  claim every topic: Topic {
    if small.discloses(store, topic) { large.discloses(store, topic) }
  }

  claim every topic: Topic {
    if small.discloses_linked(store, topic) { large.discloses_linked(store, topic) }
  }

  claim every topic: Topic {
    every mark: Mark {
      if small.marks(store, topic, mark) { large.marks(store, topic, mark) }
    }
  }

  prove every place: Place {
    if small.holds(place) { large.holds(place) }
  } by {
    // A path in the small edition is also one in the large.
    prove every path: Route {
      if small.has_path(path, place) { large.has_path(path, place) }
    }
  }

  prove every place: Place {
    if small.is_linked(place) { large.is_linked(place) }
  } by {
    // So is a chain from an identifier.
    prove every spread: Route {
      if small.has_link(spread, place) { large.has_link(spread, place) }
    }
  }
}
