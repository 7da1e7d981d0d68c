// Names the features whose removal would drop a disclosure, by tracing the brand without them.
import ./app { App }
import ./brand { Brand }
import ./definitions { Store, Topic }
import ./label { grounds }
import ./trace { trace }

pub data Removal {
  topic: Topic,
  drop: Drop,
  unlinking: List<Text>,  // Removing any one of these keeps the disclosure, but ends its link.
}

pub type Drop =
  | any_of(List<Text>)  // Removing any one of these features is enough.
  | all_of(List<Text>)  // No one feature is. These are together, and none of them can be spared.
  | unavoidable         // It's there even with no features.

// Says whether each topic on a label is linked.
type Outline = Map<Topic, Bool>

// Outlines the brand's label for any choice of its features. Many topics ask about the same choice,
// so the answers are kept.
type Variants {
  app: read App,
  store: read Store,
  brand: read Brand,
  known: Map<List<Text>, Outline>,
}

// Says whether the topic is linked with just these features, or returns none if it's dropped.
fn Variants.linkage(edit self, features: List<Text>, topic: Topic) -> Bool? {
  if not @known.has(features) {
    @known[features] = outline(@app, @store, Brand { ..@brand, features })
  }

  @known[features].get(topic)
}

fn outline(app: App, store: Store, brand: Brand) -> Outline {
  traced = trace(app, brand.enabled_modules(app))
  Map.of_pairs(grounds(traced, store).map((topic, place) => (topic, traced.is_linked(place))))
}

// Has an entry for each disclosure, in the label's order.
pub fn removals(app: App, store: Store, brand: Brand) -> List<Removal> {
  features = Set.of(brand.features).keys()
  var variants = Variants { app, store, brand, known: Map() }
  var found = List<Removal>()
  for topic, is_linked in outline(app, store, brand) {
    var dropping = List<Text>(), unlinking = List<Text>()
    for feature in features {
      match variants.linkage(features.filter(other => other != feature), topic) {
        none => dropping.push(feature)
        some(stays_linked) => if is_linked and not stays_linked { unlinking.push(feature) }
      }
    }

    drop: Drop = if dropping.is_empty() {
      variants.joint_drop(features, topic)
    } else {
      :any_of(dropping)
    }

    found.push(Removal { topic, drop, unlinking })
  }

  found.sorted_by(removal => store.rank(removal.topic))
}

// Starts with no features, and puts back each one that doesn't bring the topic back. More features
// never mean fewer disclosures, so one that's refused early would still be refused at the end.
fn Variants.joint_drop(edit self, features: [Text], topic: Topic) -> Drop {
  if @linkage([], topic) is not none { return :unavoidable }
  var kept = List<Text>(), removed = List<Text>()
  for feature in features {
    if @linkage(copy kept + [feature], topic) is none {
      kept.push(feature)
    } else {
      removed.push(feature)
    }
  }

  :all_of(removed)
}
