// Names the features whose removal would drop a disclosure, by tracing the brand without them.
import graph
import ./app { App, Module, Send }
import ./brand { Brand }
import ./definitions { Store, Topic }
import ./label { grounds }
import ./trace { Trace, trace }

pub data Removal {
  topic: Topic,
  drop: Drop,
  unlinking: List<Text>,  // Removing any one of these keeps the disclosure, but ends its link.
}

pub type Drop =
  | any_of(List<Text>)  // Removing any one of these features is enough.
  | all_of(List<Text>)  // No one feature is. These are together, and none of them can be spared.
  | unavoidable         // It's there even with no features.

// Says whether each topic on a label is linked.
type Outline = Map<Topic, Bool>

fn outline(traced: Trace, store: Store) -> Outline {
  Map.of_pairs(grounds(traced, store).map((topic, place) => (topic, traced.is_linked(place))))
}

// Outlines the label that the brand would have with just these features.
fn outline_with(app: App, store: Store, brand: Brand, features: [Text]) -> Outline {
  smaller = Brand { name: brand.name, features, services: brand.services }
  outline(trace(app, smaller.enabled_modules(app)), store)
}

// Has an entry for each disclosure, in the label's order.
pub fn removals(app: App, store: Store, brand: Brand) -> List<Removal> {
  features = Set.of(brand.features).keys()
  traced = trace(app, brand.enabled_modules(app))
  whole = outline(traced, store)
  without = features.map(feature => {
    (feature, outline_with(app, store, brand, features.filter(other => other != feature)))
  })

  whole.keys().sorted_by(topic => store.rank(topic)).map(topic => {
    var dropping = List<Text>(), unlinking = List<Text>()
    for (feature, smaller) in without {
      match smaller.get(topic) {
        none => dropping.push(feature)
        some(stays_linked) => if whole[topic] and not stays_linked { unlinking.push(feature) }
      }
    }

    if not dropping.is_empty() { return Removal { topic, drop: :any_of(dropping), unlinking } }
    narrow = narrowed(traced, store.data_types[topic.data_type])
    Removal { topic, drop: joint_drop(narrow, store, brand, topic), unlinking }
  })
}

// Starts with no features, and puts back each one that doesn't bring the topic back. More features
// never mean fewer disclosures, so one that's refused early would still be refused at the end.
fn joint_drop(app: App, store: Store, brand: Brand, topic: Topic) -> Drop {
  var kept = List<Text>(), removed = List<Text>()
  if outline_with(app, store, brand, kept).has(topic) { return :unavoidable }
  for feature in Set.of(brand.features) {
    if not app.features[feature].any(name => app.modules.has(name)) { continue }
    kept.push(feature)
    if outline_with(app, store, brand, kept).has(topic) {
      kept.truncate(kept.size - 1)
      removed.push(feature)
    }
  }

  :all_of(removed)
}

// Cuts the app down to what moves the wanted data and whatever that's made from, since a joint drop
// takes many traces. The wanted data gets to the same places as before, but its links may be lost.
fn narrowed(traced: Trace, wanted: [Text]) -> App {
  app = traced.app
  needed = graph.reachable(wanted, made => ingredients(app, made))
  var modules = Map<Text, Module>()
  for place in traced.places() {
    if needed.has(place.data) and not modules.has(place.module) {
      modules[place.module] = narrowed_module(app.modules[place.module], needed)
    }
  }

  App { data: app.data, modules, features: app.features }
}

fn ingredients(app: App, made: Text) -> List<Text> {
  var found = List<Text>()
  for _, module in app.modules {
    for combination in module.combines {
      if combination.makes == made { found.extend(combination.data) }
    }
  }

  found
}

fn narrowed_module(module: Module, needed: Set<Text>) -> Module {
  Module {
    ..module,
    collects: module.collects.filter(data => needed.has(data)),
    combines: module.combines.filter(each => each.makes is some(made) and needed.has(made)),
    sends: module.sends.filter_map(send => {
      data = send.data.filter(name => needed.has(name))
      if data.is_empty() { none } else { Send { data, to: send.to, unlinked_by: send.unlinked_by } }
    }),
  }
}
