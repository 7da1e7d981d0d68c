// Why the advice on dropping is right. Most of it rests on more modules never meaning fewer
// disclosures.
part of cut_search

// The feature turns on none of this app's modules, as can happen once it's cut down.
spec fn is_idle(app: App, feature: Text) -> Bool {
  app.features.get(feature) is some(names) and every name in names { not app.modules.has(name) }
}

proof fn keeping_more_discloses_more(
  edition: Edition,
  store: Store,
  topic: Topic,
  kept: [Text],
  feature: Text,
) {
  claim every other: Text {
    if Edition { ..edition, features: kept + [other] }.discloses(store, topic) {
      Edition { ..edition, features: kept + [feature] + [other] }.discloses(store, topic)
    }
  } by {
    // One more feature can only turn modules on.
    more_modules_disclose_more(
      Edition { ..edition, features: kept + [other] },
      Edition { ..edition, features: kept + [feature] + [other] },
      store,
    )
  }
}

proof fn the_rest_drop_together(
  edition: Edition,
  store: Store,
  topic: Topic,
  kept: [Text],
  removed: [Text],
) {
  require not Edition { ..edition, features: kept }.discloses(store, topic)
  require every feature in kept { edition.features.has(feature) and not removed.has(feature) }
  require every feature in removed {
    edition.features.has(feature)
      and Edition { ..edition, features: kept + [feature] }.discloses(store, topic)
  }

  require every feature in edition.features {
    kept.has(feature) or removed.has(feature) or is_idle(edition.app, feature)
  }

  claim drop_together(edition, store, topic, removed)

  more_modules_disclose_more(edition.without(removed), Edition { ..edition, features: kept }, store)
  prove every spared in removed {
    edition.without(all_but(removed, spared)).discloses(store, topic)
  } by {
    more_modules_disclose_more(
      Edition { ..edition, features: kept + [spared] },
      edition.without(all_but(removed, spared)),
      store,
    )
  }
}

// If no one feature drops a topic that's on the label, it takes at least two.
proof fn together_means_several(edition: Edition, store: Store, topic: Topic, named: [Text]) {
  require edition.discloses(store, topic) and drop_together(edition, store, topic, named)
  require every feature: Text { not drops(edition, store, topic, feature) }

  claim named.size > 1

  // Removing nothing would leave the topic on the label.
  if named.is_empty() {
    more_modules_disclose_more(edition, edition.without(named), store)
  }

  // And a set of one would be a feature that's enough by itself.
  prove if named.size == 1 {
    named == [named[0]] and drops(edition, store, topic, named[0])
  }
}

// What's found in the cut-down app is true of the whole one.
proof fn a_drop_carries_over(
  edition: Edition,
  traced: Trace,
  cut: App,
  store: Store,
  topic: Topic,
  drop: Drop,
) {
  spec small = Edition { ..edition, app: cut }

  require edition.is_traced_by(traced) and edition.discloses(store, topic)
  require every feature: Text { not drops(edition, store, topic, feature) }
  require keeps_the_topic(cut, traced, store, topic)

  claim if is_unavoidable(small, store, topic) { is_unavoidable(edition, store, topic) }
  claim if drop is :all_of(named) and drop_together(small, store, topic, named) {
    named.size > 1 and drop_together(edition, store, topic, named)
  }

  if drop is :all_of(named) and drop_together(small, store, topic, named) {
    prove every spared in named {
      edition.without(all_but(named, spared)).discloses(store, topic)
    } by {
      prove is_within(edition.without(all_but(named, spared)), traced)
    }

    together_means_several(edition, store, topic, named)
  }
}

proof fn a_path_outlasts_other_services(
  edition: Edition,
  traced: Trace,
  path: Route,
  end: Place,
  service: Text,
) {
  require edition.is_traced_by(traced) and is_real_path(traced.app, traced.enabled, path, end)
  require path.start.module != service and every hop in path.hops { hop.to.module != service }

  claim edition.without_service(service).holds(end)

  prove every hop in path.hops { hop.from.module != service }
  prove edition.without_service(service).has_path(path, end)
}
