// Derives a brand's privacy label from its trace.
import ./definitions { Mark, Store, Topic }
import ./hops { Place }
import ./marks { earns_mark, marked }
import ./reach { Route }
import ./trace { Link, Trace, is_real_path }

// As a map, a label can't list a data type and purpose twice.
pub type Label = Map<Topic, Disclosure>

// `path` brings the data to `place`, in an outside service. `link` says why it's linked there.
pub data Disclosure {
  place: Place,
  path: Route,
  link: Link?,
  shared: Sharing? = none,  // This and `tracking` are none if the store doesn't ask.
  tracking: Tracking? = none,
}

// In these, `place` is in a third party, which needn't be the disclosure's own service.
pub data Sharing { place: Place, path: Route }
pub data Tracking { place: Place, path: Route, link: Link }

pub fn Disclosure.is_linked(self) -> Bool { @link is not none }

pub fn Disclosure.has(self, mark: Mark) -> Bool {
  match mark {
    :shared => @shared is not none
    :tracking => @tracking is not none
  }
}

// Each mark names a third party that calls for it, and its evidence is real.
spec fn Disclosure.has_real_marks(self, traced: Trace, store: Store, topic: Topic) -> Bool {
  (if @shared is some(Sharing { place, path }) {
    earns_mark(traced, store, place, topic, :shared)
      and is_real_path(traced.app, traced.enabled, path, place)
  })
    and if @tracking is some(Tracking { place, path, link }) {
      earns_mark(traced, store, place, topic, :tracking)
        and is_real_path(traced.app, traced.enabled, path, place)
        and traced.is_real_link(link, place)
    }
}

// The label is in the order of the store's definitions.
pub fn derive(traced: Trace, store: Store) -> Label {
  // Every disclosure is called for, and its evidence is real.
  claim every topic, disclosure in result {
    store.calls_for(traced.app, disclosure.place, topic)
      and is_real_path(traced.app, traced.enabled, disclosure.path, disclosure.place)
      and (disclosure.link is not none) == traced.is_linked(disclosure.place)
      and if disclosure.link is some(link) { traced.is_real_link(link, disclosure.place) }
  }

  // Nothing is left off, and nothing that's linked is passed off as unlinked.
  claim every place: Place {
    every topic: Topic {
      if traced.holds(place) and store.calls_for(traced.app, place, topic) {
        result.get(topic) is some(disclosure)
          and (disclosure.is_linked() or not traced.is_linked(place))
      }
    }
  }

  // The same goes for sharing and tracking.
  claim every topic, disclosure in result { disclosure.has_real_marks(traced, store, topic) }
  claim every place: Place {
    every topic: Topic {
      every mark: Mark {
        if earns_mark(traced, store, place, topic, mark) {
          result.get(topic) is some(disclosure) and disclosure.has(mark)
        }
      }
    }
  }

  places = grounds(traced, store)
  shared = marked(traced, store, :shared)
  tracking = marked(traced, store, :tracking)
  topics = places.keys().sorted_by(topic => store.rank(topic))
  var label = Label()
  for at, topic in topics {
    invariant every done in topics[..at] { label.has(done) }
    invariant every listed, disclosure in label {
      places.get(listed) == disclosure.place
        and disclosure.is_linked() == traced.is_linked(disclosure.place)
        and disclosure.has(:shared) == shared.has(listed)
        and disclosure.has(:tracking) == tracking.has(listed)
    }

    place = places[topic]
    label[topic] = Disclosure {
      place,
      path: traced.path_to(place),
      link: traced.link_to(place),
      shared: shared.get(topic).map(other => sharing_at(traced, other)),
      tracking: tracking.get(topic).map(other => tracking_at(traced, other)),
    }
  }

  label
}

fn sharing_at(traced: Trace, place: Place) -> Sharing {
  proved require traced.holds(place)

  Sharing { place, path: traced.path_to(place) }
}

fn tracking_at(traced: Trace, place: Place) -> Tracking {
  proved require traced.is_linked(place)

  link = traced.link_to(place) else panic("data is linked where it's used to track")
  Tracking { place, path: traced.path_to(place), link }
}

// Picks a place that calls for each topic: a linked one if there is one, and then the nearest.
pub fn grounds(traced: Trace, store: Store) -> Map<Topic, Place> {
  claim every topic, place in result {
    traced.holds(place) and store.calls_for(traced.app, place, topic)
  }

  claim every place: Place {
    every topic: Topic {
      if traced.holds(place) and store.calls_for(traced.app, place, topic) {
        stands_for(traced, result, topic, place)
      }
    }
  }

  var chosen = Map<Topic, Place>()
  places = traced.places()
  for at, place in places {
    invariant every done in places[..at] {
      every topic: Topic {
        if store.calls_for(traced.app, done, topic) { stands_for(traced, chosen, topic, done) }
      }
    }

    spec before = chosen
    topics = store.topics_for(traced.app, place)
    for index, topic in topics {
      invariant every done in topics[..index] { stands_for(traced, chosen, done, place) }
      invariant every kept, other in before { stands_for(traced, chosen, kept, other) }

      if not stands_for(traced, chosen, topic, place) { chosen[topic] = place }
    }
  }

  chosen
}

// Whether what's been chosen for the topic discloses at least as much as `place` would.
fn stands_for(traced: Trace, chosen: Map<Topic, Place>, topic: Topic, place: Place) -> Bool {
  chosen.get(topic) is some(other) and (traced.is_linked(other) or not traced.is_linked(place))
}
