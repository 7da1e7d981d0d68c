// Sums up a trace for each kind of data, including what stays on the phone and so isn't on a label.
import ./hops { Place }
import ./trace { Trace }

pub data Fate {
  // The outside services that hold it. If none do, it stays on the phone.
  services: List<Text> = [],
  linked_in: List<Text> = [],  // The modules and services in which it's linked to a person.
}

// Each kind of data is listed with just the services that hold it, and just the places where it's
// linked.
spec fn sums_up(by_data: Map<Text, Fate>, traced: Trace) -> Bool {
  every place: Place { lists_if(traced.holds(place), by_data, traced, place) }
}

spec fn lists_if(is_held: Bool, by_data: Map<Text, Fate>, traced: Trace, place: Place) -> Bool {
  is_outside = traced.app.modules.get(place.module) is some(module) and module.runs is :outside
  fate = by_data.get(place.data) else return not is_held
  fate.services.has(place.module) == (is_held and is_outside)
    and fate.linked_in.has(place.module) == (is_held and traced.is_linked(place))
}

// Has an entry for each kind of data that an enabled module holds.
pub fn fates(traced: Trace) -> Map<Text, Fate> {
  claim sums_up(result, traced)
  claim every data, _ in result {
    any place: Place { traced.holds(place) and place.data == data }
  }

  var by_data = Map<Text, Fate>()
  places = traced.places()
  for at, place in places {
    invariant every other: Place { lists_if(places[..at].has(other), by_data, traced, other) }

    edit fate = by_data.get_or_insert(place.data, Fate {})
    if traced.app.is_service(place.module) { fate.services.push(place.module) }
    if traced.is_linked(place) { fate.linked_in.push(place.module) }
  }

  by_data
}
