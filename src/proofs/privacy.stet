// What a client can count on, where that takes more than one of Labeler's answers to say.
part of privacy

// A client who takes the advice isn't left with the disclosure, whatever else they also remove.
pub proof fn taking_the_advice_works(
  labeler: Labeler,
  brand: Brand,
  removal: Removal,
  smaller: Brand,
) {
  require labeler.removals(brand) returns advised and advised.has(removal)
  require every feature in smaller.features { brand.features.has(feature) }
  require every service in smaller.services { brand.services.has(service) }
  require match removal.drop {
    :any_of(named) => any feature in named { not smaller.features.has(feature) }
    :all_of(named) => every feature in named { not smaller.features.has(feature) }
    :unavoidable => false
  }

  claim not labeler.label(smaller).has(removal.topic)

  before = Edition.of(labeler.app, brand)
  after = Edition.of(labeler.app, smaller)
  prove is_right(removal, before, labeler.store)
  match removal.drop {
    :any_of(named) => if named.first_where(feature => not smaller.features.has(feature))
        is some(gone) {
      more_modules_disclose_more(after, before.without([gone]), labeler.store)
    }
    :all_of(named) => more_modules_disclose_more(after, before.without(named), labeler.store)
    :unavoidable => {}
  }

  prove not after.discloses(labeler.store, removal.topic)
}

// The same goes for one who removes a service that the advice names.
pub proof fn removing_a_named_service_works(
  labeler: Labeler,
  brand: Brand,
  removal: Removal,
  gone: Text,
  smaller: Brand,
) {
  require labeler.removals(brand) returns advised and advised.has(removal)
  require every feature in smaller.features { brand.features.has(feature) }
  require every service in smaller.services { brand.services.has(service) }
  require removal.dropping_services.has(gone) and not smaller.services.has(gone)

  claim not labeler.label(smaller).has(removal.topic)

  before = Edition.of(labeler.app, brand)
  after = Edition.of(labeler.app, smaller)
  prove is_right(removal, before, labeler.store)
  prove not before.without_service(gone).discloses(labeler.store, removal.topic)
  more_modules_disclose_more(after, before.without_service(gone), labeler.store)
}

// Nor are they left sharing or tracking, if they take the advice to stop that.
pub proof fn taking_the_advice_to_stop_works(
  labeler: Labeler,
  brand: Brand,
  removal: Removal,
  mark: Mark,
  stop: Stop,
  smaller: Brand,
) {
  require labeler.removals(brand) returns advised and advised.has(removal)
  require match mark {
    :shared => removal.stop_sharing == stop
    :tracking => removal.stop_tracking == stop
  }

  require every feature in smaller.features { brand.features.has(feature) }
  require every service in smaller.services { brand.services.has(service) }
  require (any feature in stop.features { not smaller.features.has(feature) })
    or any service in stop.services { not smaller.services.has(service) }

  claim not (labeler.label(smaller).get(removal.topic) is some(disclosure) and disclosure.has(mark))

  before = Edition.of(labeler.app, brand)
  after = Edition.of(labeler.app, smaller)

  // The one removal stops it, and the smaller brand has no module that could bring it back.
  prove is_right_stop(stop, before, labeler.store, removal.topic, mark)
  if stop.features.first_where(feature => not smaller.features.has(feature)) is some(gone) {
    prove not before.without([gone]).marks(labeler.store, removal.topic, mark)
    more_modules_disclose_more(after, before.without([gone]), labeler.store)
  } else if stop.services.first_where(service => not smaller.services.has(service)) is some(gone) {
    // This takes it off the brand's list alone, so one that a feature brings is never named.
    prove not before.without_service(gone).marks(labeler.store, removal.topic, mark)
    more_modules_disclose_more(after, before.without_service(gone), labeler.store)
  }
}

// A client who passes the check hasn't kept quiet about data that gets to another company, or
// that's tied to a person there for a tracking purpose.
pub proof fn passing_hides_no_third_party(
  labeler: Labeler,
  brand: Brand,
  place: Place,
  topic: Topic,
) {
  spec edition = Edition.of(labeler.app, brand)
  spec store = labeler.store

  require labeler.check(brand) returns checked and checked.findings.is_empty()
  require labeler.app.modules.get(place.module) is some(service) and service.third_party == true
  require edition.holds(place) and store.calls_for(labeler.app, place, topic)

  claim any declaration in brand.declared.get(store.name) else [] {
    declaration.data_type == topic.data_type
      and declaration.purpose == topic.purpose
      and (if store.asks_sharing { declaration.shared })
      and if store.tracking_purposes.has(topic.purpose) and edition.is_linked(place) {
        declaration.tracking
      }
  }

  prove edition.discloses(store, topic)
  prove if store.asks_sharing { edition.marks(store, topic, :shared) }
  prove if store.tracking_purposes.has(topic.purpose) and edition.is_linked(place) {
    edition.marks(store, topic, :tracking)
  }
}

// It makes no difference whether a brand lists a service that one of its features brings, or where
// in the list it goes. That covers the evidence and the order too.
pub proof fn listing_what_is_brought_changes_nothing(labeler: Labeler, brand: Brand, other: Brand) {
  require brand.is_valid(labeler.app)
  require identical(other, Brand { ..brand, services: other.services })
  require every name: Text {
    brand.services.has(name) == other.services.has(name)
      or (labeler.app.is_service(name) and any_turns_on(labeler.app, brand.features, name))
  }

  claim other.is_valid(labeler.app)
  claim identical(labeler.label(brand), labeler.label(other))
  claim identical(labeler.check(brand), labeler.check(other))
  claim identical(labeler.fates(brand), labeler.fates(other))

  maps_go_by_entries()
  filter_same(
    labeler.app.modules.keys(),
    name => brand.enables(labeler.app, name),
    name => other.enables(labeler.app, name),
  )
  prove identical(brand.enabled_modules(labeler.app), other.enabled_modules(labeler.app))
}

// A service that nothing turns on gets no data, so no disclosure ends there or passes through it.
pub proof fn an_unchosen_service_contributes_nothing(labeler: Labeler, brand: Brand, name: Text) {
  require brand.is_valid(labeler.app)
  require labeler.app.modules.get(name) is some(service) and not service.always_on
  require not brand.services.has(name)
  require every feature in brand.features { not labeler.app.features[feature].has(name) }

  claim every data: Text { not labeler.trace(brand).holds(Place { module: name, data }) }
  claim every data: Text {
    if labeler.fates(brand).get(data) is some(found) {
      not found.services.has(name) and not found.linked_in.has(name)
    }
  } by {
    prove not labeler.trace(brand).holds(Place { module: name, data })
  }

  claim every _, disclosure in labeler.label(brand) {
    disclosure.place.module != name
      and every hop in disclosure.path.hops { hop.from.module != name }
  }
}
