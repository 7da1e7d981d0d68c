// Derives a brand's privacy label from its trace.
import ./definitions { Store, Topic }
import ./hops { Place }
import ./reach { Route }
import ./trace { Link, Trace, is_real_path }

// As a map, a label can't list a data type and purpose twice.
pub type Label = Map<Topic, Disclosure>

// `path` brings the data to `place`, in an outside service. `link` says why it's linked there.
pub data Disclosure { place: Place, path: Route, link: Link? }

pub fn Disclosure.is_linked(self) -> Bool { @link is not none }

// The label is in the order of the store's definitions.
pub fn derive(traced: Trace, store: Store) -> Label {
  // Every disclosure is called for, and its evidence is real.
  claim every topic, disclosure in result {
    store.calls_for(traced.app, disclosure.place, topic)
      and is_real_path(traced.app, traced.enabled, disclosure.path, disclosure.place)
      and (disclosure.link is not none) == traced.is_linked(disclosure.place)
      and if disclosure.link is some(link) { traced.is_real_link(link, disclosure.place) }
  }

  // Nothing is left off, and nothing that's linked is passed off as unlinked.
  claim every place: Place {
    every topic: Topic {
      if traced.holds(place) and store.calls_for(traced.app, place, topic) {
        result.get(topic) is some(disclosure)
          and (disclosure.is_linked() or not traced.is_linked(place))
      }
    }
  }

  places = grounds(traced, store)
  topics = places.keys().sorted_by(topic => store.rank(topic))
  var label = Label()
  for at, topic in topics {
    invariant every done in topics[..at] { label.has(done) }
    invariant every listed, disclosure in label {
      places.get(listed) == disclosure.place
        and disclosure.is_linked() == traced.is_linked(disclosure.place)
    }

    place = places[topic]
    label[topic] = Disclosure { place, path: traced.path_to(place), link: traced.link_to(place) }
  }

  label
}

// Picks a place that calls for each topic: a linked one if there is one, and then the nearest.
pub fn grounds(traced: Trace, store: Store) -> Map<Topic, Place> {
  claim every topic, place in result {
    traced.holds(place) and store.calls_for(traced.app, place, topic)
  }

  claim every place: Place {
    every topic: Topic {
      if traced.holds(place) and store.calls_for(traced.app, place, topic) {
        stands_for(traced, result, topic, place)
      }
    }
  }

  var chosen = Map<Topic, Place>()
  places = traced.places()
  for at, place in places {
    invariant every done in places[..at] {
      every topic: Topic {
        if store.calls_for(traced.app, done, topic) { stands_for(traced, chosen, topic, done) }
      }
    }

    spec before = chosen
    topics = store.topics_for(traced.app, place)
    for index, topic in topics {
      invariant every done in topics[..index] { stands_for(traced, chosen, done, place) }
      invariant every kept, other in before { stands_for(traced, chosen, kept, other) }

      if not stands_for(traced, chosen, topic, place) { chosen[topic] = place }
    }
  }

  chosen
}

// Whether what's been chosen for the topic discloses at least as much as `place` would.
fn stands_for(traced: Trace, chosen: Map<Topic, Place>, topic: Topic, place: Place) -> Bool {
  chosen.get(topic) is some(other) and (traced.is_linked(other) or not traced.is_linked(place))
}
