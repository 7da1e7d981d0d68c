// Sums up a trace for each kind of data, including what stays on the phone and so isn't on a label.
import ./trace { Trace }

pub data Fate {
  // The outside services that hold it. If none do, it stays on the phone.
  services: List<Text> = [],
  linked_in: List<Text> = [],  // The modules and services in which it's linked to a person.
}

// Has an entry for each kind of data that an enabled module holds.
pub fn fates(traced: Trace) -> Map<Text, Fate> {
  var by_data = Map<Text, Fate>()
  for place in traced.places() {
    edit fate = by_data.get_or_insert(place.data, Fate {})
    if traced.app.is_service(place.module) { fate.services.push(place.module) }
    if traced.is_linked(place) { fate.linked_in.push(place.module) }
  }

  by_data
}
