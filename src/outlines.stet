// Finds what removing just one feature or service would do. Each smaller brand is traced once, and
// the outline of its label then answers for every topic.
import ./advice { Stop }
import ./app { App }
import ./brand { Brand }
import ./definitions { Mark, Store, Topic }
import ./edition { Edition, a_trace_is_exact }
import ./label { grounds }
import ./marks { marked }
import ./trace { Trace, trace }

// A label without its evidence. `topics` says whether each one is linked.
pub data Outline { topics: Map<Topic, Bool>, shared: Set<Topic>, tracking: Set<Topic> }

fn Outline.marks(self, topic: Topic, mark: Mark) -> Bool {
  match mark {
    :shared => @shared.has(topic)
    :tracking => @tracking.has(topic)
  }
}

fn Outline.has_marks(self) -> Bool { not @shared.is_empty() or not @tracking.is_empty() }

spec fn is_outline_of(outlined: Outline, edition: Edition, store: Store) -> Bool {
  are_topics_of(outlined.topics, edition, store) and every topic: Topic {
    every mark: Mark {
      outlined.marks(topic, mark) == edition.marks(store, topic, mark)
    }
  }
}

spec fn are_topics_of(topics: Map<Topic, Bool>, edition: Edition, store: Store) -> Bool {
  every topic: Topic {
    topics.has(topic) == edition.discloses(store, topic)
      and (topics.get(topic) == true) == edition.discloses_linked(store, topic)
  }
}

fn outline(traced: Trace, store: Store) -> Outline {
  claim every edition: Edition {
    if edition.is_traced_by(traced) { is_outline_of(result, edition, store) }
  }

  Outline {
    topics: topics_of(traced, store),
    shared: marked_topics(traced, store, :shared),
    tracking: marked_topics(traced, store, :tracking),
  }
}

fn topics_of(traced: Trace, store: Store) -> Map<Topic, Bool> {
  claim every edition: Edition {
    if edition.is_traced_by(traced) { are_topics_of(result, edition, store) }
  } by {
    a_trace_is_exact(edition, traced)
  }

  Map.of_pairs(grounds(traced, store).map((topic, place) => (topic, traced.is_linked(place))))
}

fn marked_topics(traced: Trace, store: Store, mark: Mark) -> Set<Topic> {
  claim every edition: Edition {
    if edition.is_traced_by(traced) {
      every topic: Topic { result.has(topic) == edition.marks(store, topic, mark) }
    }
  } by {
    a_trace_is_exact(edition, traced)
  }

  Set.of(marked(traced, store, mark).keys())
}

// A brand's outline, and what's left of it after each single removal, in the brand's order.
pub data Outlines {
  whole: Outline,
  without_feature: Map<Text, Outline>,
  without_service: Map<Text, Outline>,  // This is left empty if there are no marks to stop.
}

pub spec fn are_outlines_of(outlines: Outlines, edition: Edition, store: Store) -> Bool {
  is_outline_of(outlines.whole, edition, store)
    and (every feature: Text {
      outlines.without_feature.has(feature) == edition.features.has(feature)
    })
    and (every feature, smaller in outlines.without_feature {
      is_outline_of(smaller, edition.without([feature]), store)
    })
    and (every service: Text {
      outlines.without_service.has(service)
        == (outlines.whole.has_marks() and edition.services.has(service))
    })
    and every service, smaller in outlines.without_service {
      is_outline_of(smaller, edition.without_service(service), store)
    }
}

pub fn outlines_of(traced: Trace, store: Store, brand: Brand) -> Outlines {
  spec edition = Edition.of(traced.app, brand)

  proved require edition.is_traced_by(traced)

  claim are_outlines_of(result, edition, store)

  whole = outline(traced, store)
  services: [Text] = if whole.has_marks() { brand.services } else { [] }
  Outlines {
    whole,
    without_feature: outlines_without(traced.app, store, brand, :feature, brand.features),
    without_service: outlines_without(traced.app, store, brand, :service, services),
  }
}

// The two kinds of entry that a brand can remove.
type Entry = feature | service

spec fn edition_without(edition: Edition, entry: Entry, name: Text) -> Edition {
  match entry {
    :feature => edition.without([name])
    :service => edition.without_service(name)
  }
}

// Tries removing each of these alone, and just once if the brand repeats it.
fn outlines_without(
  app: App,
  store: Store,
  brand: Brand,
  entry: Entry,
  names: [Text],
) -> Map<Text, Outline> {
  claim every name: Text { result.has(name) == names.has(name) }
  claim every name, smaller in result {
    is_outline_of(smaller, edition_without(Edition.of(app, brand), entry, name), store)
  }

  var outlines = Map<Text, Outline>()
  for name in names {
    if not outlines.has(name) {
      outlines[name] = outline_without(app, store, brand, entry, name)
    }
  }

  outlines
}

fn outline_without(app: App, store: Store, brand: Brand, entry: Entry, name: Text) -> Outline {
  claim is_outline_of(result, edition_without(Edition.of(app, brand), entry, name), store)

  smaller = match entry {
    :feature => brand.without_feature(name)
    :service => brand.without_service(name)
  }

  outline(trace(app, smaller.enabled_modules(app)), store)
}

// The features whose removal alone would drop a topic, and those that would only end its link.
pub data SingleFeatures { dropping: List<Text>, unlinking: List<Text> }

pub fn single_features(outlines: Outlines, topic: Topic) -> SingleFeatures {
  proved require outlines.whole.topics.has(topic)

  claim every name: Text {
    result.dropping.has(name)
      == (outlines.without_feature.get(name) is some(smaller) and not smaller.topics.has(topic))
  }

  claim every name: Text {
    result.unlinking.has(name)
      == (outlines.whole.topics[topic]
        and outlines.without_feature.get(name) is some(smaller)
        and smaller.topics.get(topic) == false)
  }

  is_linked = outlines.whole.topics[topic]
  var dropping = List<Text>(), unlinking = List<Text>()
  for feature, smaller in outlines.without_feature {
    match smaller.topics.get(topic) {
      none => dropping.push(feature)
      some(stays_linked) => if is_linked and not stays_linked { unlinking.push(feature) }
    }
  }

  SingleFeatures { dropping, unlinking }
}

pub fn stop_for(outlines: Outlines, topic: Topic, mark: Mark) -> Stop? {
  if not outlines.whole.marks(topic, mark) { return none }
  Stop {
    features: stopping(outlines.without_feature, topic, mark),
    services: stopping(outlines.without_service, topic, mark),
  }
}

fn stopping(without: Map<Text, Outline>, topic: Topic, mark: Mark) -> List<Text> {
  claim every name: Text {
    result.has(name) == (without.get(name) is some(smaller) and not smaller.marks(topic, mark))
  }

  without.keys().filter(name => not without[name].marks(topic, mark))
}
