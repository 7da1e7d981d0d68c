// A breadth-first search along hops, which remembers how it got to each place.
import ./app { App }
import ./hops { Hop, Place, hops_from, is_described, is_known, moves_data, moves_from }
import ./inboxes { Inboxes }

pub data Route { start: Place, hops: List<Hop> }

// Each hop begins where the one before it ended, and the last one arrives at `end`.
pub spec fn Route.leads_to(self, end: Place) -> Bool {
  @place_after(@hops.size) == end and every i, hop in @hops { hop.from == @place_after(i) }
}

pub spec fn Route.place_after(self, hop_count: Int) -> Place {
  if 0 < hop_count <= @hops.size { @hops[hop_count - 1].to } else { @start }
}

// Has the hop by which each place was first reached, or none for a start.
pub type Reach { pub readonly arrivals: Map<Place, Hop?> }
  // Following the hops backward always ends at a start.
  claim every place, arrival in @arrivals {
    if arrival is some(hop) {
      hop.to == place
        and @arrivals.has(hop.from)
        and rank(@arrivals, hop.from) < rank(@arrivals, place)
    }
  }

spec fn rank(arrivals: Map<Place, Hop?>, place: Place) -> Int { arrivals.position(place) else 0 }

pub fn Reach.has(self, place: Place) -> Bool { @arrivals.has(place) }

// The hops that a search looks at. Data has far fewer moves than joins, so a search for it skips
// those.
pub type Trail = moves | moves_and_joins(Inboxes)

pub spec fn Trail.has(self, app: App, hop: Hop) -> Bool {
  match self {
    :moves => is_described(app, hop) and moves_data(hop.how)
    :moves_and_joins(inboxes) => is_known(app, inboxes, hop)
  }
}

// If several hops go to one place, the first is the one that a route names.
fn Trail.hops_from(self, app: App, from: Place) -> List<Hop> {
  claim every hop: Hop { result.has(hop) == (hop.from == from and @has(app, hop)) }

  match self {
    :moves => moves_from(app, from)
    :moves_and_joins(inboxes) => hops_from(app, inboxes, from)
  }
}

// Finds every place that can be reached from `starts` by hops that are open, and no others.
pub fn search(app: App, trail: Trail, starts: [Place], is_open: pure fn(Hop) -> Bool) -> Reach {
  claim every start in starts { result.has(start) }
  claim every hop: Hop {
    if result.has(hop.from) and trail.has(app, hop) and is_open(hop) { result.has(hop.to) }
  }

  claim every place, arrival in result.arrivals {
    if arrival is some(hop) { trail.has(app, hop) and is_open(hop) } else { starts.has(place) }
  }

  var arrivals = Map<Place, Hop?>()
  for start in starts { arrivals[start] = none }

  // The map keeps its order, so it's also the queue.
  var done = 0
  while done < arrivals.size {
    invariant every hop: Hop {
      if arrivals.has(hop.from)
          and rank(arrivals, hop.from) < done
          and trail.has(app, hop)
          and is_open(hop) {
        arrivals.has(hop.to)
      }
    }

    spec before = arrivals
    next = trail.hops_from(app, arrivals.key_at(done))
    for at, hop in next {
      invariant every place, _ in before { arrivals.position(place) == before.position(place) }
      invariant every place, _ in arrivals { before.has(place) or rank(arrivals, place) > done }
      invariant every taken in next[..at] {
        if is_open(taken) { arrivals.has(taken.to) }
      }

      if not arrivals.has(hop.to) and is_open(hop) { arrivals[hop.to] = hop }
    }

    done += 1
  }

  Reach { arrivals }
}

// Returns a shortest route from a start to `end`.
pub fn Reach.route_to(self, end: Place) -> Route {
  require @has(end)

  claim terminates
  claim never panics
  claim result.leads_to(end)
  claim @arrivals.get(result.start) is some(none)
  claim every hop in result.hops {
    @arrivals.get(hop.to) is some(some(arrival)) and arrival == hop
  }

  var start = end, hops = List<Hop>()
  while @arrivals[start] is some(hop) {
    decreases rank(@arrivals, start)
    invariant hops.size + rank(@arrivals, start) <= rank(@arrivals, end)
    invariant every i, taken in hops {
      taken.to == if i == 0 { end } else { hops[i - 1].from }
    }

    invariant start == if hops.is_empty() { end } else { hops[hops.size - 1].from }
    invariant every taken in hops {
      @arrivals.get(taken.to) is some(some(arrival)) and arrival == taken
    }

    hops.push(hop)
    start = hop.from
  }

  Route { start, hops: hops.reversed() }
}
