// Names the features whose removal would drop a disclosure, by tracing the brand without them.
part proofs/removal

import ./app { App }
import ./brand { Brand }
import ./definitions { Store, Topic }
import ./edition { Edition, a_trace_is_exact, more_modules_disclose_more }
import ./label { grounds }
import ./narrow { is_within, narrowed }
import ./trace { Trace, trace }

pub data Removal {
  topic: Topic,
  drop: Drop,
  unlinking: List<Text>,  // Removing any one of these keeps the disclosure, but ends its link.
}

pub type Drop =
  | any_of(List<Text>)  // Removing any one of these features is enough.
  | all_of(List<Text>)  // No one feature is. These are together, and none of them can be spared.
  | unavoidable         // It's there even with no features.

// Whether removing this feature alone takes the topic off the label.
spec fn drops(edition: Edition, store: Store, topic: Topic, feature: Text) -> Bool {
  edition.features.has(feature) and not edition.without([feature]).discloses(store, topic)
}

spec fn unlinks(edition: Edition, store: Store, topic: Topic, feature: Text) -> Bool {
  edition.features.has(feature)
    and edition.discloses_linked(store, topic)
    and edition.without([feature]).discloses(store, topic)
    and not edition.without([feature]).discloses_linked(store, topic)
}

// Whether removing all of these takes the topic off the label, and sparing any one of them doesn't.
spec fn drop_together(edition: Edition, store: Store, topic: Topic, named: [Text]) -> Bool {
  not edition.without(named).discloses(store, topic) and every spared in named {
    edition.features.has(spared) and edition.without(all_but(named, spared)).discloses(store, topic)
  }
}

spec fn all_but(features: [Text], spared: Text) -> [Text] {
  features.filter(feature => feature != spared)
}

spec fn is_unavoidable(edition: Edition, store: Store, topic: Topic) -> Bool {
  edition.without(edition.features).discloses(store, topic)
}

// What it says is so, and it leaves out no feature that would be enough by itself.
pub spec fn is_right(removal: Removal, edition: Edition, store: Store) -> Bool {
  opaque
  (every feature: Text {
    removal.unlinking.has(feature) == unlinks(edition, store, removal.topic, feature)
  })
    and (every feature: Text {
      (removal.drop is :any_of(named) and named.has(feature))
        == drops(edition, store, removal.topic, feature)
    })
    and match removal.drop {
      :any_of(named) => named.size > 0
      :all_of(named) => named.size > 1 and drop_together(edition, store, removal.topic, named)
      :unavoidable => is_unavoidable(edition, store, removal.topic)
    }
}

// Says whether each topic on a label is linked.
type Outline = Map<Topic, Bool>

spec fn is_outline_of(outlined: Outline, edition: Edition, store: Store) -> Bool {
  every topic: Topic {
    outlined.has(topic) == edition.discloses(store, topic)
      and (outlined.get(topic) == true) == edition.discloses_linked(store, topic)
  }
}

fn outline(traced: Trace, store: Store) -> Outline {
  claim every edition: Edition {
    if edition.is_traced_by(traced) { is_outline_of(result, edition, store) }
  } by {
    a_trace_is_exact(edition, traced)
  }

  Map.of_pairs(grounds(traced, store).map((topic, place) => (topic, traced.is_linked(place))))
}

// Outlines the label that the brand would have with just these features.
fn outline_with(app: App, store: Store, brand: Brand, features: [Text]) -> Outline {
  claim is_outline_of(result, Edition { app, features, services: brand.services }, store)

  smaller = Brand { name: brand.name, features, services: brand.services }
  outline(trace(app, smaller.enabled_modules(app)), store)
}

fn outline_without(app: App, store: Store, brand: Brand, feature: Text) -> Outline {
  claim is_outline_of(result, Edition.of(app, brand).without([feature]), store)

  outline_with(app, store, brand, brand.features.filter(other => other != feature))
}

// Has an entry for each disclosure, in the label's order.
pub fn removals(app: App, store: Store, brand: Brand) -> List<Removal> {
  spec edition = Edition.of(app, brand)

  claim every topic: Topic {
    result.any(removal => removal.topic == topic) == edition.discloses(store, topic)
  }

  claim result.all_distinct(removal => removal.topic)
  claim every removal in result { is_right(removal, edition, store) }

  traced = trace(app, brand.enabled_modules(app))
  prove edition.is_traced_by(traced)
  whole = outline(traced, store)
  var without = Map<Text, Outline>()
  for at, feature in brand.features {
    invariant every other: Text { without.has(other) == brand.features[..at].has(other) }
    invariant every other, smaller in without {
      is_outline_of(smaller, edition.without([other]), store)
    }

    if not without.has(feature) {
      without[feature] = outline_without(app, store, brand, feature)
    }
  }

  topics = whole.keys().sorted_by(topic => store.rank(topic))
  proof permutation_distinct(whole.keys(), topics, topic => topic)
  prove every topic: Topic { topics.has(topic) == edition.discloses(store, topic) }
  topics.map(topic => removal_for(traced, store, brand, without, topic, whole[topic]))
}

// `without` has the outline that's left when each feature is removed by itself.
fn removal_for(
  traced: Trace,
  store: Store,
  brand: Brand,
  without: Map<Text, Outline>,
  topic: Topic,
  is_linked: Bool,
) -> Removal {
  spec edition = Edition.of(traced.app, brand)

  proved require edition.is_traced_by(traced) and edition.discloses(store, topic)
  proved require is_linked == edition.discloses_linked(store, topic)
  proved require every feature: Text { without.has(feature) == brand.features.has(feature) }
  proved require every feature, smaller in without {
    is_outline_of(smaller, edition.without([feature]), store)
  }

  claim result.topic == topic and is_right(result, edition, store)

  var dropping = List<Text>(), unlinking = List<Text>()
  for feature, smaller in without {
    invariant every other: Text {
      dropping.has(other) == (not _rest.has(other) and drops(edition, store, topic, other))
    }

    invariant every other: Text {
      unlinking.has(other) == (not _rest.has(other) and unlinks(edition, store, topic, other))
    }

    match smaller.get(topic) {
      none => dropping.push(feature)
      some(stays_linked) => if is_linked and not stays_linked { unlinking.push(feature) }
    }
  }

  if not dropping.is_empty() { return Removal { topic, drop: :any_of(dropping), unlinking } }
  cut = narrowed(traced, store, topic)
  drop = joint_drop(cut, store, brand, topic)
  proof a_drop_carries_over(edition, traced, cut, store, topic, drop)
  Removal { topic, drop, unlinking }
}

// Starts with no features, and puts back each one that doesn't bring the topic back. More features
// never mean fewer disclosures, so one that's refused early would still be refused at the end.
fn joint_drop(app: App, store: Store, brand: Brand, topic: Topic) -> Drop {
  spec edition = Edition.of(app, brand)

  claim match result {
    :any_of(_) => false
    :all_of(named) => drop_together(edition, store, topic, named)
    :unavoidable => is_unavoidable(edition, store, topic)
  }

  var kept = List<Text>(), removed = List<Text>()
  proof more_modules_disclose_more(
    Edition { ..edition, features: kept },
    edition.without(edition.features),
    store,
  )
  if outline_with(app, store, brand, kept).has(topic) { return :unavoidable }
  features = Set.of(brand.features).keys()
  for at, feature in features {
    invariant not Edition { ..edition, features: kept }.discloses(store, topic)
    invariant every other in kept { features[..at].has(other) and not removed.has(other) }
    invariant every other in removed { features[..at].has(other) }
    invariant every other in removed {
      Edition { ..edition, features: kept + [other] }.discloses(store, topic)
    }

    invariant every done in features[..at] {
      kept.has(done) or removed.has(done) or is_idle(app, done)
    }

    if not app.features[feature].any(name => app.modules.has(name)) { continue }
    proof keeping_more_discloses_more(edition, store, topic, kept, feature)
    spec before = kept
    kept.push(feature)
    if outline_with(app, store, brand, kept).has(topic) {
      kept.truncate(kept.size - 1)

      // The feature is the one that brought the topic back.
      prove kept == before
        and Edition { ..edition, features: kept + [feature] }.discloses(store, topic)
      removed.push(feature)
    }
  }

  proof the_rest_drop_together(edition, store, topic, kept, removed)
  :all_of(removed)
}
