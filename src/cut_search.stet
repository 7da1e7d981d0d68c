// Finds what would drop a topic when no one feature does: several features together, or else one
// service. That takes a search for each try at each topic, so it's done in narrow.stet's cut-down
// app, and follows only the data and not its links.
part proofs/cut_search

import ./advice { Drop, all_but, drop_together, drops, is_unavoidable, service_drops }
import ./app { App }
import ./brand { Brand }
import ./definitions { Store, Topic }
import ./edition {
  Edition, a_trace_is_exact, holding_goes_by_what_is_on, more_modules_disclose_more,
}
import ./hops { Place }
import ./narrow { is_within, keeps_the_topic }
import ./reach { Route }
import ./trace { Trace, holdings, is_real_path, trace }

// Names features that drop the topic together, or says that it stays even with none.
pub fn features_dropping(
  traced: Trace,
  cut: App,
  store: Store,
  brand: Brand,
  topic: Topic,
) -> Drop {
  spec edition = Edition.of(traced.app, brand)

  proved require edition.is_traced_by(traced) and edition.discloses(store, topic)
  proved require keeps_the_topic(cut, traced, store, topic) and brand.has_known_features(cut)
  proved require every feature: Text { not drops(edition, store, topic, feature) }

  claim match result {
    :any_of(_) => false
    :all_of(named) => named.size > 1 and drop_together(edition, store, topic, named)
    :unavoidable => is_unavoidable(edition, store, topic)
  }

  drop = joint_drop(cut, store, brand, topic, joint_drop_if_listed(cut, store, brand, topic))
  proof a_drop_carries_over(edition, traced, cut, store, topic, drop)
  drop
}

// The features that a joint drop would name if the brand listed the services that they bring, or
// none if there's nothing to list. Some may be needless, since a listed service outlasts them.
//
// This second search only chooses among sets that would all do. Without it, moving a service from a
// brand's list into its features would leave the label the same, but could change the advice from
// the features that supply the data to those that happen to bring the service.
fn joint_drop_if_listed(app: App, store: Store, brand: Brand, topic: Topic) -> Set<Text> {
  proved require brand.has_known_features(app)

  brought = brand.brought_services(app)
  if brought.is_empty() { return Set() }
  listing = brand.with_more_services(brought)
  :all_of(named) = joint_drop(app, store, listing, topic, Set()) else return Set()
  Set.of(named)
}

// Starts with no features, and puts back each one that doesn't bring the topic back. More features
// never mean fewer disclosures, so one that's refused early would still be refused at the end.
// Those in `preferred` are tried last, so that they're the ones named if several sets would do.
fn joint_drop(app: App, store: Store, brand: Brand, topic: Topic, preferred: Set<Text>) -> Drop {
  spec edition = Edition.of(app, brand)

  proved require brand.has_known_features(app)

  claim match result {
    :any_of(_) => false
    :all_of(named) => drop_together(edition, store, topic, named)
    :unavoidable => is_unavoidable(edition, store, topic)
  }

  // This follows the data once for each feature of each topic, so it can't afford to look for
  // links.
  claim trace never called

  var kept = List<Text>(), removed = List<Text>()

  // Keeping no features is the same as removing them all.
  proof more_modules_disclose_more(
    Edition { ..edition, features: kept },
    edition.without(edition.features),
    store,
  )
  if discloses(app, store, brand.with_features(kept), topic) { return :unavoidable }
  features = Set.of(brand.features.sorted_by(feature => preferred.has(feature))).keys()
  for at, feature in features {
    invariant not Edition { ..edition, features: kept }.discloses(store, topic)
    invariant every other in kept { features[..at].has(other) and not removed.has(other) }

    // This is why none of them can be spared.
    invariant every other in removed {
      Edition { ..edition, features: kept + [other] }.discloses(store, topic)
    }

    invariant every done in features[..at] {
      kept.has(done) or removed.has(done) or is_idle(app, done)
    }

    if not app.features[feature].any(name => app.modules.has(name)) { continue }
    proof keeping_more_discloses_more(edition, store, topic, kept, feature)
    spec before = kept
    kept.push(feature)
    if discloses(app, store, brand.with_features(kept), topic) {
      kept.truncate(kept.size - 1)

      // The feature is the one that brought the topic back.
      prove kept == before
        and Edition { ..edition, features: kept + [feature] }.discloses(store, topic)
      removed.push(feature)
    }
  }

  proof the_rest_drop_together(edition, store, topic, kept, removed)
  :all_of(removed)
}

// Lists the brand's services whose removal alone would drop the topic. Such a service is on every
// path to it, so only those on one path need to be tried.
pub fn services_dropping(
  traced: Trace,
  cut: App,
  store: Store,
  brand: Brand,
  topic: Topic,
) -> List<Text> {
  spec edition = Edition.of(traced.app, brand)

  proved require edition.is_traced_by(traced) and edition.discloses(store, topic)
  proved require keeps_the_topic(cut, traced, store, topic)

  claim every service: Text {
    result.has(service) == service_drops(edition, store, topic, service)
  }

  proof a_trace_is_exact(edition, traced)
  calling = calling_places(traced.app, store, traced.enabled, topic)
  end = calling.first_where(place => traced.holds(place)) else panic("the topic is on the label")
  path = traced.path_to(end)
  passed = modules_on(path)
  var dropping = List<Text>()
  for at, service in brand.services {
    invariant every other: Text {
      dropping.has(other)
        == (brand.services[..at].has(other) and service_drops(edition, store, topic, other))
    }

    if not passed.has(service) {
      proof a_path_outlasts_other_services(edition, traced, path, end, service)
      continue
    }

    prove is_within(edition.without_service(service), traced)
    if not discloses(cut, store, brand.without_service(service), topic) {
      dropping.push_unique(service)
    }
  }

  dropping
}

fn modules_on(path: Route) -> Set<Text> {
  Set.of(path.hops.map(hop => hop.to.module) + [path.start.module])
}

// Whether the brand's label has the topic. That doesn't depend on links, which are most of the cost
// of a trace.
fn discloses(app: App, store: Store, brand: Brand, topic: Topic) -> Bool {
  spec edition = Edition.of(app, brand)

  claim result == edition.discloses(store, topic)

  enabled = brand.enabled_modules(app)
  proof holding_goes_by_what_is_on(edition, app, enabled)
  calling = calling_places(app, store, enabled, topic)

  // A joint drop can keep most of the app on if it leaves these services off, so this saves a lot.
  if calling.is_empty() { return false }
  held = holdings(app, enabled)
  calling.any(place => held.has(place))
}

fn calling_places(app: App, store: Store, enabled: Set<Text>, topic: Topic) -> List<Place> {
  claim every place: Place {
    result.has(place) == (enabled.has(place.module) and store.calls_for(app, place, topic))
  }

  enabled.keys().flat_map(name => store.places_for(app, name, topic))
}
