// The rules for paths and links, worded on the developers' own description, so that they don't rest
// on how it's cut into hops.
part of trace

pub proof fn disabled_modules_hold_nothing(traced: Trace, place: Place) {
  require not traced.enabled.has(place.module)

  claim not traced.holds(place) and not traced.is_linked(place)
}

pub proof fn every_real_path_is_followed(traced: Trace, path: Route, end: Place) {
  require is_real_path(traced.app, traced.enabled, path, end)

  claim traced.holds(end)
  claim traced.holds(path.start) and every hop in path.hops { traced.holds(hop.from) }

  a_search_walks_the_path(traced.held, traced.app, traced.enabled, path, end)
}

// This speaks of the search alone, since `holdings` needs it before there's a trace.
proof fn a_search_walks_the_path(
  held: Reach,
  app: App,
  enabled: Set<Text>,
  path: Route,
  end: Place,
) {
  require is_real_path(app, enabled, path, end) and held.has(path.start)
  require every hop: Hop {
    if held.has(hop.from) and is_real_move(app, enabled, hop) { held.has(hop.to) }
  }

  claim held.has(end) and every hop in path.hops { held.has(hop.from) }

  prove every count in 0..=path.hops.size { held.has(path.place_after(count)) }
}

pub proof fn identifiers_are_linked(traced: Trace, place: Place) {
  require traced.holds(place) and traced.app.data.get(place.data) is some(:identifier)

  claim traced.is_linked(place)
}

// What a module sends arrives. Unless a declared step removes the link, it arrives linked if it, or
// anything else in the message, was linked.
pub proof fn links_survive_a_send(
  traced: Trace,
  module: Text,
  send: Send,
  data: Text,
  other: Text,
) {
  require traced.app.modules.get(module) is some(sender) and sender.sends.has(send)
  require traced.enabled.has(send.to)
  require send.data.has(data) and send.data.has(other)
  require traced.holds(Place { module, data })

  claim traced.holds(Place { module: send.to, data })
  claim if send.unlinked_by is none and traced.is_linked(Place { module, data: other }) {
    traced.is_linked(Place { module: send.to, data })
  }

  from = Place { module, data }
  to = Place { module: send.to, data }
  if send.unlinked_by is some(step) {
    prove is_described(traced.app, Hop { from, to, how: :sent_unlinked(step) })
  } else {
    prove is_described(traced.app, Hop { from, to, how: :sent })
    prove data == other
      or is_described(traced.app, Hop { from: Place { module, data: other }, to, how: :sent_with })
  }
}

// If any of a message is linked at its receiver, however that came about, all of it is. The message
// has only what its sender holds.
pub proof fn a_message_is_joined_at_its_receiver(
  traced: Trace,
  module: Text,
  send: Send,
  data: Text,
  other: Text,
) {
  require traced.app.modules.get(module) is some(sender) and sender.sends.has(send)
  require send.data.has(data) and send.data.has(other) and send.unlinked_by is none
  require traced.holds(Place { module, data }) and traced.holds(Place { module, data: other })
  require traced.is_linked(Place { module: send.to, data: other })

  claim traced.is_linked(Place { module: send.to, data })

  links_survive_a_send(traced, module, send, data, other)
  prove data == other or is_described(traced.app, Hop {
    from: Place { module: send.to, data: other },
    to: Place { module: send.to, data },
    how: :sent_together(module),
  })
}

// A service knows whose data it's sending if anything else in that message is linked there.
pub proof fn a_message_is_joined_at_the_service_that_sends_it(
  traced: Trace,
  module: Text,
  send: Send,
  data: Text,
  other: Text,
) {
  require traced.app.modules.get(module) is some(sender)
    and sender.runs is :outside
    and sender.sends.has(send)
  require traced.enabled.has(send.to)
  require send.data.has(data) and send.data.has(other) and send.unlinked_by is none
  require traced.holds(Place { module, data }) and traced.is_linked(Place { module, data: other })

  claim traced.is_linked(Place { module, data })

  links_survive_a_send(traced, module, send, data, other)
  prove data == other or is_described(traced.app, Hop {
    from: Place { module, data: other },
    to: Place { module, data },
    how: :sent_together_to(send.to),
  })
}

// If one part of a combination is linked, so are its other parts and what it makes.
pub proof fn links_survive_a_combination(
  traced: Trace,
  module: Text,
  combination: Combination,
  data: Text,
  other: Text,
) {
  require traced.app.modules.get(module) is some(combiner) and combiner.combines.has(combination)
  require combination.data.has(other) and traced.is_linked(Place { module, data: other })
  require combination.makes == data
    or (combination.data.has(data) and traced.holds(Place { module, data }))

  claim traced.is_linked(Place { module, data })

  from = Place { module, data: other }
  to = Place { module, data }
  prove if combination.makes == data {
    is_described(traced.app, Hop { from, to, how: :made })
  } else {
    data == other or is_described(traced.app, Hop { from, to, how: :joined })
  }
}

// Each part that a module holds is linked there if it goes to make an identifier.
pub proof fn an_identifier_links_its_parts(
  traced: Trace,
  module: Text,
  combination: Combination,
  made: Text,
  part: Text,
) {
  require traced.app.modules.get(module) is some(combiner) and combiner.combines.has(combination)
  require combination.makes == made and traced.app.data.get(made) is some(:identifier)
  require combination.data.has(part) and traced.holds(Place { module, data: part })

  claim traced.is_linked(Place { module, data: part })

  from = Place { module, data: made }
  to = Place { module, data: part }
  prove is_described(traced.app, Hop { from: to, to: from, how: :made })
  prove made == part or is_described(traced.app, Hop { from, to, how: :joined })
}
