// Names the features and services whose removal would drop a disclosure, or stop its sharing or
// tracking, by tracing the brand without them.
part proofs/removal

import ./advice {
  Drop, Removal, Stop, all_but, drop_together, drops, is_right, is_unavoidable, service_drops,
  unlinks,
}
import ./app { App }
import ./brand { Brand }
import ./definitions { Mark, Store, Topic }
import ./edition {
  Edition, a_trace_is_exact, holding_goes_by_what_is_on, more_modules_disclose_more,
}
import ./hops { Place }
import ./label { grounds }
import ./marks { marked }
import ./narrow { is_within, keeps_the_topic, narrowed }
import ./reach { Route }
import ./trace { Trace, holdings, is_real_path, trace }

// A label without its evidence. `topics` says whether each one is linked.
data Outline { topics: Map<Topic, Bool>, shared: Set<Topic>, tracking: Set<Topic> }

fn Outline.marks(self, topic: Topic, mark: Mark) -> Bool {
  match mark {
    :shared => @shared.has(topic)
    :tracking => @tracking.has(topic)
  }
}

fn Outline.has_marks(self) -> Bool { not @shared.is_empty() or not @tracking.is_empty() }

spec fn are_topics_of(topics: Map<Topic, Bool>, edition: Edition, store: Store) -> Bool {
  every topic: Topic {
    topics.has(topic) == edition.discloses(store, topic)
      and (topics.get(topic) == true) == edition.discloses_linked(store, topic)
  }
}

spec fn is_outline_of(outlined: Outline, edition: Edition, store: Store) -> Bool {
  are_topics_of(outlined.topics, edition, store) and every topic: Topic {
    every mark: Mark {
      outlined.marks(topic, mark) == edition.marks(store, topic, mark)
    }
  }
}

fn topics_of(traced: Trace, store: Store) -> Map<Topic, Bool> {
  claim every edition: Edition {
    if edition.is_traced_by(traced) { are_topics_of(result, edition, store) }
  } by {
    a_trace_is_exact(edition, traced)
  }

  Map.of_pairs(grounds(traced, store).map((topic, place) => (topic, traced.is_linked(place))))
}

fn marked_topics(traced: Trace, store: Store, mark: Mark) -> Set<Topic> {
  claim every edition: Edition {
    if edition.is_traced_by(traced) {
      every topic: Topic { result.has(topic) == edition.marks(store, topic, mark) }
    }
  } by {
    a_trace_is_exact(edition, traced)
  }

  Set.of(marked(traced, store, mark).keys())
}

fn outline(traced: Trace, store: Store) -> Outline {
  claim every edition: Edition {
    if edition.is_traced_by(traced) { is_outline_of(result, edition, store) }
  }

  Outline {
    topics: topics_of(traced, store),
    shared: marked_topics(traced, store, :shared),
    tracking: marked_topics(traced, store, :tracking),
  }
}

// Whether the brand's label has the topic. That doesn't depend on links, which are most of the cost
// of a trace.
fn discloses(app: App, store: Store, brand: Brand, topic: Topic) -> Bool {
  spec edition = Edition.of(app, brand)

  claim result == edition.discloses(store, topic)

  enabled = brand.enabled_modules(app)
  proof holding_goes_by_what_is_on(edition, app, enabled)
  calling = calling_places(app, store, enabled, topic)

  // A joint drop can keep most of the app on if it leaves these services off, so this saves a lot.
  if calling.is_empty() { return false }
  held = holdings(app, enabled)
  calling.any(place => held.has(place))
}

fn calling_places(app: App, store: Store, enabled: Set<Text>, topic: Topic) -> List<Place> {
  claim every place: Place {
    result.has(place) == (enabled.has(place.module) and store.calls_for(app, place, topic))
  }

  enabled.keys().flat_map(name => store.places_for(app, name, topic))
}

// The two kinds of entry that a brand can remove.
type Entry = feature | service

spec fn edition_without(edition: Edition, entry: Entry, name: Text) -> Edition {
  match entry {
    :feature => edition.without([name])
    :service => edition.without_service(name)
  }
}

fn outline_without(app: App, store: Store, brand: Brand, entry: Entry, name: Text) -> Outline {
  claim is_outline_of(result, edition_without(Edition.of(app, brand), entry, name), store)

  smaller = match entry {
    :feature => brand.without_feature(name)
    :service => brand.without_service(name)
  }

  outline(trace(app, smaller.enabled_modules(app)), store)
}

// Tries removing each of these alone, and just once if the brand repeats it.
fn outlines_without(
  app: App,
  store: Store,
  brand: Brand,
  entry: Entry,
  names: [Text],
) -> Map<Text, Outline> {
  claim every name: Text { result.has(name) == names.has(name) }
  claim every name, smaller in result {
    is_outline_of(smaller, edition_without(Edition.of(app, brand), entry, name), store)
  }

  var outlines = Map<Text, Outline>()
  for at, name in names {
    invariant every other: Text { outlines.has(other) == names[..at].has(other) }

    if not outlines.has(name) {
      outlines[name] = outline_without(app, store, brand, entry, name)
    }
  }

  outlines
}

// A brand's outline, and what's left of it after each single removal, in the brand's order.
data Outlines {
  whole: Outline,
  without_feature: Map<Text, Outline>,
  without_service: Map<Text, Outline>,  // This is left empty if there are no marks to stop.
}

spec fn are_outlines_of(outlines: Outlines, edition: Edition, store: Store) -> Bool {
  is_outline_of(outlines.whole, edition, store)
    and (every feature: Text {
      outlines.without_feature.has(feature) == edition.features.has(feature)
    })
    and (every feature, smaller in outlines.without_feature {
      is_outline_of(smaller, edition.without([feature]), store)
    })
    and (every service: Text {
      outlines.without_service.has(service)
        == (outlines.whole.has_marks() and edition.services.has(service))
    })
    and every service, smaller in outlines.without_service {
      is_outline_of(smaller, edition.without_service(service), store)
    }
}

fn outlines_of(traced: Trace, store: Store, brand: Brand) -> Outlines {
  spec edition = Edition.of(traced.app, brand)

  proved require edition.is_traced_by(traced)

  claim are_outlines_of(result, edition, store)

  whole = outline(traced, store)
  services: [Text] = if whole.has_marks() { brand.services } else { [] }
  Outlines {
    whole,
    without_feature: outlines_without(traced.app, store, brand, :feature, brand.features),
    without_service: outlines_without(traced.app, store, brand, :service, services),
  }
}

// Has an entry for each disclosure, in the label's order.
pub fn removals(app: App, store: Store, brand: Brand) -> List<Removal> {
  spec edition = Edition.of(app, brand)

  proved require brand.has_known_features(app)

  claim every topic: Topic {
    result.any(removal => removal.topic == topic) == edition.discloses(store, topic)
  }

  claim result.all_distinct(removal => removal.topic)
  claim every removal in result { is_right(removal, edition, store) }

  traced = trace(app, brand.enabled_modules(app))
  prove edition.is_traced_by(traced)
  outlines = outlines_of(traced, store, brand)
  whole = outlines.whole.topics
  topics = whole.keys().sorted_by(topic => store.rank(topic))
  proof permutation_distinct(whole.keys(), topics, topic => topic)
  prove every topic: Topic { topics.has(topic) == edition.discloses(store, topic) }
  topics.map(topic => removal_for(traced, store, brand, outlines, topic))
}

fn removal_for(
  traced: Trace,
  store: Store,
  brand: Brand,
  outlines: Outlines,
  topic: Topic,
) -> Removal {
  spec edition = Edition.of(traced.app, brand)

  proved require edition.is_traced_by(traced) and edition.discloses(store, topic)
  proved require are_outlines_of(outlines, edition, store) and brand.has_known_features(traced.app)

  claim result.topic == topic and is_right(result, edition, store)

  is_linked = outlines.whole.topics[topic]
  var dropping = List<Text>(), unlinking = List<Text>()
  for feature, smaller in outlines.without_feature {
    invariant every other: Text {
      dropping.has(other) == (not _rest.has(other) and drops(edition, store, topic, other))
    }

    invariant every other: Text {
      unlinking.has(other) == (not _rest.has(other) and unlinks(edition, store, topic, other))
    }

    // The feature drops the topic just if the outline without it lacks that.
    prove edition.features.has(feature)
      and is_outline_of(smaller, edition.without([feature]), store)
    prove drops(edition, store, topic, feature) == not smaller.topics.has(topic)
    match smaller.topics.get(topic) {
      none => dropping.push(feature)
      some(stays_linked) => if is_linked and not stays_linked { unlinking.push(feature) }
    }
  }

  stop_sharing = stop_for(outlines, topic, :shared)
  stop_tracking = stop_for(outlines, topic, :tracking)
  if not dropping.is_empty() {
    return Removal { topic, drop: :any_of(dropping), unlinking, stop_sharing, stop_tracking }
  }

  cut = narrowed(traced, store, topic)
  drop = joint_drop(cut, store, brand, topic, joint_drop_if_listed(cut, store, brand, topic))
  proof a_drop_carries_over(edition, traced, cut, store, topic, drop)
  dropping_services: List<Text> = if drop is :unavoidable {
    services_dropping(traced, cut, store, brand, topic)
  } else {
    []
  }

  Removal { topic, drop, unlinking, stop_sharing, stop_tracking, dropping_services }
}

// Such a service is on every path to the topic, so only those on one path need to be tried.
fn services_dropping(
  traced: Trace,
  cut: App,
  store: Store,
  brand: Brand,
  topic: Topic,
) -> List<Text> {
  spec edition = Edition.of(traced.app, brand)

  proved require edition.is_traced_by(traced) and edition.discloses(store, topic)
  proved require keeps_the_topic(cut, traced, store, topic)

  claim every service: Text {
    result.has(service) == service_drops(edition, store, topic, service)
  }

  proof a_trace_is_exact(edition, traced)
  calling = calling_places(traced.app, store, traced.enabled, topic)
  end = calling.first_where(place => traced.holds(place)) else panic("the topic is on the label")
  path = traced.path_to(end)
  passed = modules_on(path)
  var dropping = List<Text>()
  for at, service in brand.services {
    invariant every other: Text {
      dropping.has(other)
        == (brand.services[..at].has(other) and service_drops(edition, store, topic, other))
    }

    if not passed.has(service) {
      proof a_path_outlasts_other_services(edition, traced, path, end, service)
      continue
    }

    prove is_within(edition.without_service(service), traced)
    if not discloses(cut, store, brand.without_service(service), topic) {
      dropping.push_unique(service)
    }
  }

  dropping
}

fn modules_on(path: Route) -> Set<Text> {
  Set.of(path.hops.map(hop => hop.to.module) + [path.start.module])
}

fn stop_for(outlines: Outlines, topic: Topic, mark: Mark) -> Stop? {
  if not outlines.whole.marks(topic, mark) { return none }
  Stop {
    features: stopping(outlines.without_feature, topic, mark),
    services: stopping(outlines.without_service, topic, mark),
  }
}

fn stopping(without: Map<Text, Outline>, topic: Topic, mark: Mark) -> List<Text> {
  claim every name: Text {
    result.has(name) == (without.get(name) is some(smaller) and not smaller.marks(topic, mark))
  }

  without.keys().filter(name => not without[name].marks(topic, mark))
}

// The features that a joint drop would name if the brand listed the services that they bring, or
// none if there's nothing to list. Some may be needless, since a listed service outlasts them.
fn joint_drop_if_listed(app: App, store: Store, brand: Brand, topic: Topic) -> Set<Text> {
  proved require brand.has_known_features(app)

  brought = brand.brought_services(app)
  if brought.is_empty() { return Set() }
  listing = brand.with_more_services(brought)
  :all_of(named) = joint_drop(app, store, listing, topic, Set()) else return Set()
  Set.of(named)
}

// Starts with no features, and puts back each one that doesn't bring the topic back. More features
// never mean fewer disclosures, so one that's refused early would still be refused at the end.
// Those in `preferred` are tried last, so that they're the ones named if several sets would do.
fn joint_drop(app: App, store: Store, brand: Brand, topic: Topic, preferred: Set<Text>) -> Drop {
  spec edition = Edition.of(app, brand)

  proved require brand.has_known_features(app)

  claim match result {
    :any_of(_) => false
    :all_of(named) => drop_together(edition, store, topic, named)
    :unavoidable => is_unavoidable(edition, store, topic)
  }

  // This follows the data once for each feature of each topic, so it can't afford to look for
  // links.
  claim trace never called

  var kept = List<Text>(), removed = List<Text>()

  // Keeping no features is the same as removing them all.
  proof more_modules_disclose_more(
    Edition { ..edition, features: kept },
    edition.without(edition.features),
    store,
  )
  if discloses(app, store, brand.with_features(kept), topic) { return :unavoidable }
  features = Set.of(brand.features.sorted_by(feature => preferred.has(feature))).keys()
  for at, feature in features {
    invariant not Edition { ..edition, features: kept }.discloses(store, topic)
    invariant every other in kept { features[..at].has(other) and not removed.has(other) }

    // This is why none of them can be spared.
    invariant every other in removed {
      Edition { ..edition, features: kept + [other] }.discloses(store, topic)
    }

    invariant every done in features[..at] {
      kept.has(done) or removed.has(done) or is_idle(app, done)
    }

    if not app.features[feature].any(name => app.modules.has(name)) { continue }
    proof keeping_more_discloses_more(edition, store, topic, kept, feature)
    spec before = kept
    kept.push(feature)
    if discloses(app, store, brand.with_features(kept), topic) {
      kept.truncate(kept.size - 1)

      // The feature is the one that brought the topic back.
      prove kept == before
        and Edition { ..edition, features: kept + [feature] }.discloses(store, topic)
      removed.push(feature)
    }
  }

  proof the_rest_drop_together(edition, store, topic, kept, removed)
  :all_of(removed)
}
