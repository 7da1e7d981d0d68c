// Finds the third parties that make a disclosure shared, or tracking.
import ./definitions { Mark, Store, Topic }
import ./hops { Place }
import ./trace { Trace }

pub spec fn earns_mark(
  traced: Trace,
  store: Store,
  place: Place,
  topic: Topic,
  mark: Mark,
) -> Bool {
  store.calls_for_mark(traced.app, place, topic, mark)
    and traced.holds(place)
    and if mark is :tracking { traced.is_linked(place) }
}

// Has each topic that gets this mark, with the nearest place that earns it.
pub fn marked(traced: Trace, store: Store, mark: Mark) -> Map<Topic, Place> {
  claim every topic, place in result { earns_mark(traced, store, place, topic, mark) }
  claim every place: Place {
    every topic: Topic {
      if earns_mark(traced, store, place, topic, mark) { result.has(topic) }
    }
  }

  var nearest = Map<Topic, Place>()
  if not store.asks(mark) { return nearest }
  places = traced.places()
  for at, place in places {
    invariant every done in places[..at] {
      every topic: Topic {
        if earns_mark(traced, store, done, topic, mark) { nearest.has(topic) }
      }
    }

    spec before = nearest
    topics = marked_at(traced, store, place, mark)
    for index, topic in topics {
      invariant every done in topics[..index] { nearest.has(done) }
      invariant every kept, _ in before { nearest.has(kept) }

      if not nearest.has(topic) { nearest[topic] = place }
    }
  }

  nearest
}

fn marked_at(traced: Trace, store: Store, place: Place, mark: Mark) -> List<Topic> {
  proved require traced.holds(place) and store.asks(mark)

  claim every topic: Topic {
    result.has(topic) == earns_mark(traced, store, place, topic, mark)
  }

  if not traced.app.is_third_party(place.module) { return [] }
  match mark {
    :shared => store.topics_for(traced.app, place)
    :tracking if traced.is_linked(place) => store.topics_for(traced.app, place)
      .filter(topic => store.tracking_purposes.has(topic.purpose))
    :tracking => []
  }
}
