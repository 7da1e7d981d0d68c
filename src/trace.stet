// Follows data through a brand's enabled modules: first where it gets to, and then where it's
// linked to a person.
part proofs/trace

import ./app { App, Combination, Send }
import ./hops { Hop, Place, is_described, removes_link }
import ./inboxes { inboxes_of }
import ./reach { Reach, Route, search }

pub type Trace {
  pub readonly app: read App,
  pub readonly enabled: Set<Text>,
  held: Reach,
  linked: Reach,
}
  // Data is held wherever it's collected or moved to, and nowhere else.
  claim every place: Place {
    if is_collected(@app, @enabled, place) { @held.has(place) }
  }
  claim every hop: Hop {
    if @held.has(hop.from) and is_real_move(@app, @enabled, hop) { @held.has(hop.to) }
  }
  claim every place, arrival in @held.arrivals {
    if arrival is some(hop) {
      is_real_move(@app, @enabled, hop)
    } else {
      is_collected(@app, @enabled, place)
    }
  }

  // It's linked wherever it's an identifier or a link is passed to it, and nowhere else.
  claim every place: Place {
    if @held.has(place) and @app.is_identifier(place.data) { @linked.has(place) }
  }
  claim every hop: Hop {
    if @linked.has(hop.from) and is_described(@app, hop) and can_link(@held, hop) {
      @linked.has(hop.to)
    }
  }
  claim every place, arrival in @linked.arrivals {
    if arrival is some(hop) {
      is_described(@app, hop) and can_link(@held, hop)
    } else {
      @held.has(place) and @app.is_identifier(place.data)
    }
  }

// Why data is linked: how an identifier got to some place, and how its link spread from there.
pub data Link { identifier: Route, spread: Route }

pub fn trace(app: App, take enabled: Set<Text>) -> Trace {
  claim identical(result.app, app) and identical(result.enabled, old enabled)

  held = holdings(app, enabled)
  identifiers = held.arrivals.keys().filter(place => app.is_identifier(place.data))
  inboxes = inboxes_of(app, enabled)
  linked = search(app, :moves_and_joins(inboxes), identifiers, hop => can_link(held, hop))
  Trace { app, enabled, held, linked }
}

// Finds where data gets to, without looking for links.
pub fn holdings(app: App, enabled: Set<Text>) -> Reach {
  claim every place: Place {
    result.has(place) == any path: Route { is_real_path(app, enabled, path, place) }
  } by {
    if result.has(place) {
      prove is_real_path(app, enabled, result.route_to(place), place)
    }

    prove every path: Route {
      if is_real_path(app, enabled, path, place) { result.has(place) }
    } by {
      a_search_walks_the_path(result, app, enabled, path, place)
    }
  }

  search(app, :moves, collected(app, enabled), hop => can_move(enabled, hop))
}

fn collected(app: App, enabled: Set<Text>) -> List<Place> {
  claim every place: Place { result.has(place) == is_collected(app, enabled, place) }

  enabled.keys().flat_map(name => collected_by(app, name))
}

fn collected_by(app: App, name: Text) -> List<Place> {
  claim every place: Place {
    result.has(place)
      == (place.module == name
        and app.modules.get(name) is some(module)
        and module.collects.has(place.data))
  }

  module = app.modules.get(name) else return []
  module.collects.map(data => Place { module: name, data })
}

fn can_move(enabled: Set<Text>, hop: Hop) -> Bool {
  enabled.has(hop.from.module) and enabled.has(hop.to.module)
}

// A link only passes between data that's really there. In a message, that means at the sender: the
// receiver may have got the same kind of data from someone else. And a message that doesn't arrive,
// since its receiver is off, joins nothing at its sender.
fn can_link(held: Reach, hop: Hop) -> Bool {
  not removes_link(hop.how)
    and held.has(hop.to)
    and held.has(Place { module: hop.source(), data: hop.from.data })
    and held.has(Place { module: hop.source(), data: hop.to.data })
    and (hop.how is not :sent_together_to(receiver)
      or held.has(Place { module: receiver, data: hop.to.data }))
}

// Lists every place that holds data, those with the shortest paths first.
pub fn Trace.places(self) -> List<Place> {
  claim every place: Place { result.has(place) == @holds(place) }

  @held.arrivals.keys()
}

pub fn Trace.holds(self, place: Place) -> Bool { @held.has(place) }

pub fn Trace.is_linked(self, place: Place) -> Bool { @linked.has(place) }

// Returns a shortest path from where the data, or what it's made from, was collected.
pub fn Trace.path_to(self, place: Place) -> Route {
  require @holds(place)

  claim is_real_path(@app, @enabled, result, place)

  @held.route_to(place)
}

pub fn Trace.link_to(self, place: Place) -> Link? {
  claim (result is not none) == @is_linked(place)
  claim if result is some(link) { @is_real_link(link, place) }

  if not @is_linked(place) { return none }
  spread = @linked.route_to(place)
  Link { identifier: @path_to(spread.start), spread }
}

pub spec fn is_collected(app: App, enabled: Set<Text>, place: Place) -> Bool {
  enabled.has(place.module)
    and app.modules.get(place.module) is some(module)
    and module.collects.has(place.data)
}

pub spec fn is_real_move(app: App, enabled: Set<Text>, hop: Hop) -> Bool {
  is_described(app, hop)
    and hop.how is :sent | :sent_unlinked(_) | :made
    and enabled.has(hop.from.module)
    and enabled.has(hop.to.module)
}

// An enabled module collects the data, and described steps of enabled modules bring it to `end`.
pub spec fn is_real_path(app: App, enabled: Set<Text>, path: Route, end: Place) -> Bool {
  is_collected(app, enabled, path.start)
    and path.leads_to(end)
    and every hop in path.hops { is_real_move(app, enabled, hop) }
}

// An identifier has a real path, and described steps that don't unlink pass its link on to `end`.
pub spec fn Trace.is_real_link(self, link: Link, end: Place) -> Bool {
  @app.data.get(link.spread.start.data) is some(:identifier)
    and is_real_path(@app, @enabled, link.identifier, link.spread.start)
    and link.spread.leads_to(end)
    and every hop in link.spread.hops {
      is_described(@app, hop)
        and hop.how is not :sent_unlinked(_)
        and @holds(hop.to)
        and @holds(Place { module: hop.source(), data: hop.from.data })
        and @holds(Place { module: hop.source(), data: hop.to.data })
        and if hop.how is :sent_together_to(receiver) {
          @holds(Place { module: receiver, data: hop.to.data })
        }
    }
}
