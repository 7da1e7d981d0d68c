// Puts together the advice on each of a brand's disclosures. advice.stet says what's right,
// outlines.stet tries single removals, and cut_search.stet takes over if no one feature is enough.
import ./advice { Removal, is_right }
import ./app { App }
import ./brand { Brand }
import ./cut_search { features_dropping, services_dropping }
import ./definitions { Store, Topic }
import ./edition { Edition }
import ./narrow { narrowed }
import ./outlines {
  Outlines, SingleFeatures, are_outlines_of, outlines_of, single_features, stop_for,
}
import ./trace { Trace, trace }

// Has an entry for each disclosure, in the label's order.
pub fn removals(app: App, store: Store, brand: Brand) -> List<Removal> {
  spec edition = Edition.of(app, brand)

  proved require brand.has_known_features(app)

  claim every topic: Topic {
    result.any(removal => removal.topic == topic) == edition.discloses(store, topic)
  }

  claim result.all_distinct(removal => removal.topic)
  claim every removal in result { is_right(removal, edition, store) }

  traced = trace(app, brand.enabled_modules(app))
  prove edition.is_traced_by(traced)
  outlines = outlines_of(traced, store, brand)
  whole = outlines.whole.topics
  topics = whole.keys().sorted_by(topic => store.rank(topic))
  proof permutation_distinct(whole.keys(), topics, topic => topic)
  prove every topic: Topic { topics.has(topic) == edition.discloses(store, topic) }
  topics.map(topic => removal_for(traced, store, brand, outlines, topic))
}

fn removal_for(
  traced: Trace,
  store: Store,
  brand: Brand,
  outlines: Outlines,
  topic: Topic,
) -> Removal {
  spec edition = Edition.of(traced.app, brand)

  proved require edition.is_traced_by(traced) and edition.discloses(store, topic)
  proved require are_outlines_of(outlines, edition, store) and brand.has_known_features(traced.app)

  claim result.topic == topic and is_right(result, edition, store)

  SingleFeatures { dropping, unlinking } = single_features(outlines, topic)
  stop_sharing = stop_for(outlines, topic, :shared)
  stop_tracking = stop_for(outlines, topic, :tracking)
  if not dropping.is_empty() {
    return Removal { topic, drop: :any_of(dropping), unlinking, stop_sharing, stop_tracking }
  }

  cut = narrowed(traced, store, topic)
  drop = features_dropping(traced, cut, store, brand, topic)
  dropping_services: List<Text> = if drop is :unavoidable {
    services_dropping(traced, cut, store, brand, topic)
  } else {
    []
  }

  Removal { topic, drop, unlinking, stop_sharing, stop_tracking, dropping_services }
}
