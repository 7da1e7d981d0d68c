// A store's disclosure definitions, which put the app's data and purposes in the store's words.
import json { Json }
import ./app { App, Invalid, invalid }
import ./hops { Place }

pub data Store {
  name: Text,
  data_types: Map<Text, List<Text>>,  // The app's data that each of the store's types covers.
  purposes: Map<Text, List<Text>>,    // The app's purposes that each of the store's covers.
  exempt_data: List<Text> = [],
  exempt_purposes: List<Text> = [],
  asks_sharing: Bool = false,
  tracking_purposes: List<Text> = [],  // These are the store's own purposes, and not the app's.
}

pub Store is Json

// One line of a label, in the store's words.
pub data Topic { data_type: Text, purpose: Text }

// What a store may ask of a disclosure, beyond whether it's linked.
pub type Mark = shared | tracking

pub fn Store.asks(self, mark: Mark) -> Bool {
  match mark {
    :shared => @asks_sharing
    :tracking => not @tracking_purposes.is_empty()
  }
}

pub spec fn Store.is_answered_by(self, app: App) -> Bool {
  if @asks_sharing or @tracking_purposes.size > 0 { app.states_every_party() }
}

// Everything has to be either covered or exempt, so that nothing is left off a label by oversight.
// And the store can name only what the app has, since a misspelled name would lose its line.
pub spec fn Store.is_valid(self, app: App) -> Bool {
  (every data, _ in app.data { is_accounted_for(data, @data_types, @exempt_data) })
    and every _, module in app.modules {
      every purpose in module.purposes { is_accounted_for(purpose, @purposes, @exempt_purposes) }
    }
    and (every data: Text {
      if is_named(data, @data_types, @exempt_data) { app.data.has(data) }
    })
    and every purpose: Text {
      if is_named(purpose, @purposes, @exempt_purposes) { is_a_services_purpose(app, purpose) }
    }
    and every purpose in @tracking_purposes { @purposes.has(purpose) }
}

spec fn is_named(name: Text, terms: Map<Text, List<Text>>, exempt: [Text]) -> Bool {
  exempt.has(name) or any _, names in terms { names.has(name) }
}

spec fn is_a_services_purpose(app: App, purpose: Text) -> Bool {
  any _, module in app.modules { module.runs is :outside and module.purposes.has(purpose) }
}

spec fn is_accounted_for(name: Text, terms: Map<Text, List<Text>>, exempt: [Text]) -> Bool {
  exempt.has(name) != any term, _ in terms { covers(terms, term, name) }
}

pub fn Store.validate(self, app: App) fails Invalid {
  claim succeeds == @is_valid(app)

  // These come first, so that a misspelled name is the reason, and not the gap that it leaves.
  if named(@data_types, @exempt_data).first_where(data => not app.data.has(data)) is some(data) {
    fail invalid("data '{data}' isn't in the app")
  }

  used = services_purposes(app)
  if named(@purposes, @exempt_purposes).first_where(purpose => not used.has(purpose))
      is some(purpose) {
    fail invalid("purpose '{purpose}' isn't one that any service has")
  }

  if @tracking_purposes.first_where(purpose => not @purposes.has(purpose)) is some(purpose) {
    fail invalid("tracking purpose '{purpose}' isn't one of the store's purposes")
  }

  for data, _ in app.data { validate_cover("data", data, @data_types, @exempt_data) }
  for _, module in app.modules {
    for purpose in module.purposes {
      validate_cover("purpose", purpose, @purposes, @exempt_purposes)
    }
  }
}

fn named(terms: Map<Text, List<Text>>, exempt: [Text]) -> List<Text> {
  claim every name: Text { result.has(name) == is_named(name, terms, exempt) }

  var found = copy exempt
  for _, names in terms { found.extend(names) }
  found
}

fn services_purposes(app: App) -> Set<Text> {
  claim every purpose: Text { result.has(purpose) == is_a_services_purpose(app, purpose) }

  var found = Set<Text>()
  for _, module in app.modules {
    if module.runs is :outside { found.extend(module.purposes) }
  }

  found
}

fn validate_cover(kind: Str, name: Text, terms: Map<Text, List<Text>>, exempt: [Text]) {
  claim succeeds == is_accounted_for(name, terms, exempt)

  is_covered = not covering(terms, name).is_empty()
  if is_covered and exempt.has(name) { fail invalid("{kind} '{name}' is both covered and exempt") }
  if not is_covered and not exempt.has(name) {
    fail invalid("{kind} '{name}' is neither covered nor exempt")
  }
}

// Whether the store wants this topic disclosed if data gets to this place.
pub spec fn Store.calls_for(self, app: App, place: Place, topic: Topic) -> Bool {
  app.modules.get(place.module) is some(module)
    and module.runs is :outside
    and covers(@data_types, topic.data_type, place.data)
    and any purpose in module.purposes { covers(@purposes, topic.purpose, purpose) }
}

// Whether the store wants this topic marked if data gets to this place. For tracking, the data also
// has to be linked there.
pub spec fn Store.calls_for_mark(self, app: App, place: Place, topic: Topic, mark: Mark) -> Bool {
  @calls_for(app, place, topic)
    and app.modules.get(place.module) is some(module)
    and module.third_party == true
    and match mark {
      :shared => @asks_sharing
      :tracking => @tracking_purposes.has(topic.purpose)
    }
}

spec fn covers(terms: Map<Text, List<Text>>, term: Text, name: Text) -> Bool {
  terms.get(term) is some(names) and names.has(name)
}

// The list may repeat a topic.
internal fn Store.topics_for(self, app: App, place: Place) -> List<Topic> {
  claim every topic: Topic { result.has(topic) == @calls_for(app, place, topic) }

  module = app.modules.get(place.module) else return []
  if module.runs is :phone { return [] }
  purposes = module.purposes.flat_map(purpose => covering(@purposes, purpose))
  covering(@data_types, place.data).flat_map(data_type => paired(data_type, purposes))
}

// Lists the places in one module that call for the topic.
internal fn Store.places_for(self, app: App, name: Text, topic: Topic) -> List<Place> {
  claim every place: Place {
    result.has(place) == (place.module == name and @calls_for(app, place, topic))
  }

  module = app.modules.get(name) else return []
  if module.runs is :phone { return [] }
  purposes = @purposes.get(topic.purpose) else return []
  if not module.purposes.any(purpose => purposes.has(purpose)) { return [] }
  covered = @data_types.get(topic.data_type) else return []
  covered.map(data => Place { module: name, data })
}

fn paired(data_type: Text, purposes: [Text]) -> List<Topic> {
  claim every topic: Topic {
    result.has(topic) == (topic.data_type == data_type and purposes.has(topic.purpose))
  }

  purposes.map(purpose => Topic { data_type, purpose })
}

fn covering(terms: Map<Text, List<Text>>, name: Text) -> List<Text> {
  claim every term: Text { result.has(term) == covers(terms, term, name) }

  var found = List<Text>()
  for term, names in terms {
    if names.has(name) { found.push(term) }
  }

  found
}

// A key that sorts the store's own topics as its definitions list them.
internal fn Store.rank(self, topic: Topic) -> (Int, Int) {
  proved require @data_types.has(topic.data_type) and @purposes.has(topic.purpose)

  data_type = @data_types.position(topic.data_type) else panic("the type is one of the store's")
  purpose = @purposes.position(topic.purpose) else panic("the purpose is one of the store's")
  (data_type, purpose)
}
