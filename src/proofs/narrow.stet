// Why a cut-down app has the same paths to the needed data as the whole one.
part of narrow

spec fn is_cut(cut: App, traced: Trace, needed: Set<Text>) -> Bool {
  identical(cut.features, traced.app.features)
    and has_its_ingredients(needed, traced.app)
    and (every place: Place {
      if traced.holds(place) and needed.has(place.data) { cut.modules.has(place.module) }
    })
    and every name, kept in cut.modules {
      traced.app.modules.get(name) is some(module) and is_cut_module(kept, module, needed)
    }
}

proof fn a_cut_keeps_the_topic(
  cut: App,
  traced: Trace,
  needed: Set<Text>,
  store: Store,
  topic: Topic,
) {
  require is_cut(cut, traced, needed)
  require store.data_types.get(topic.data_type) is some(wanted)
    and every data in wanted { needed.has(data) }

  claim keeps_the_topic(cut, traced, store, topic)

  // The two apps hold the same data in each place that calls for the topic.
  prove every edition: Edition {
    if is_within(edition, traced) {
      every place: Place {
        (Edition { ..edition, app: cut }.holds(place) and store.calls_for(cut, place, topic))
          == (edition.holds(place) and store.calls_for(edition.app, place, topic))
      }
    }
  } by {
    small = Edition { ..edition, app: cut }
    prove every place: Place {
      if needed.has(place.data) {
        small.holds(place) == edition.holds(place)
          and if small.holds(place) { cut.modules.has(place.module) }
      }
    } by {
      prove every path: Route { small.has_path(path, place) == edition.has_path(path, place) } by {
        a_cut_keeps_the_path(cut, traced, needed, edition, path, place)
      }
    }
  }
}

proof fn a_cut_keeps_the_path(
  cut: App,
  traced: Trace,
  needed: Set<Text>,
  edition: Edition,
  path: Route,
  end: Place,
) {
  spec small = Edition { ..edition, app: cut }

  require is_cut(cut, traced, needed) and is_within(edition, traced) and needed.has(end.data)

  claim small.has_path(path, end) == edition.has_path(path, end)

  prove every hop in path.hops {
    if needed.has(hop.to.data) {
      (if small.moves(hop) { edition.moves(hop) })
        and if edition.moves(hop) {
          needed.has(hop.from.data) and if traced.holds(hop.from) { small.moves(hop) }
        }
    }
  } by {
    a_cut_keeps_the_hop(cut, traced, needed, edition, hop)
  }

  if small.has_path(path, end) or edition.has_path(path, end) {
    all_of_the_path_is_needed(needed, path, end)
    prove edition.has_path(path, end)
    prove is_real_path(traced.app, traced.enabled, path, end)
    every_real_path_is_followed(traced, path, end)
    prove small.has_path(path, end)
  }
}

proof fn all_of_the_path_is_needed(needed: Set<Text>, path: Route, end: Place) {
  require path.leads_to(end) and needed.has(end.data)
  require every hop in path.hops {
    if needed.has(hop.to.data) { needed.has(hop.from.data) }
  }

  claim needed.has(path.start.data) and every hop in path.hops { needed.has(hop.to.data) }

  prove every left in 0..=path.hops.size {
    needed.has(path.place_after(path.hops.size - left).data)
  }
}

proof fn a_cut_keeps_the_hop(
  cut: App,
  traced: Trace,
  needed: Set<Text>,
  edition: Edition,
  hop: Hop,
) {
  spec small = Edition { ..edition, app: cut }

  require is_cut(cut, traced, needed) and is_within(edition, traced) and needed.has(hop.to.data)

  claim if small.moves(hop) { edition.moves(hop) }
  claim if edition.moves(hop) { needed.has(hop.from.data) }
  claim if edition.moves(hop) and traced.holds(hop.from) { small.moves(hop) }

  a_move_sends_or_makes(cut, hop)
  a_move_sends_or_makes(traced.app, hop)
  prove if edition.moves(hop) and traced.holds(hop.from) { traced.holds(hop.to) }
}

proof fn a_move_sends_or_makes(app: App, hop: Hop) {
  claim if app.modules.get(hop.from.module) is some(module) {
    is_same_data = hop.from.data == hop.to.data
    match hop.how {
      :sent =>
        is_described(app, hop) == (is_same_data and sends(module, hop.to.data, hop.to.module, none))
      :sent_unlinked(step) =>
        is_described(app, hop) == (is_same_data and sends(module, hop.to.data, hop.to.module, step))
      :made => is_described(app, hop)
        == (hop.from.module == hop.to.module and makes(module, hop.to.data, hop.from.data))
      :joined | :sent_with | :sent_together(_) | :sent_together_to(_) => true
    }
  }
}
