// The library's entry point. A Labeler answers for any brand of one app, in one store's words.
pub module

import ./src/advice { is_right, is_right_stop }
import ./src/app
import ./src/audit { findings, is_true, says_exactly }
import ./src/brand { any_turns_on }
import ./src/definitions
import ./src/edition { Edition, a_trace_is_exact, more_modules_disclose_more }
import ./src/fate { fates }
import ./src/hops
import ./src/label { derive }
import ./src/marks { earns_mark }
import ./src/proved
import ./src/reach
import ./src/refusal { validate_together }
import ./src/removal { removals }
import ./src/trace as tracing { Trace, is_real_path, trace }

// What a caller describes, and a mistake in it.
pub type App = app.App
pub type Kind = app.Kind
pub type Module = app.Module
pub type Location = app.Location
pub type Combination = app.Combination
pub type Send = app.Send
pub type Store = definitions.Store
pub type Mark = definitions.Mark
pub type Brand = brand.Brand
pub type Declaration = audit.Declaration
pub type Invalid = app.Invalid
pub type Refusal = refusal.Refusal

// What a caller gets back.
pub type Label = label.Label
pub type Topic = definitions.Topic
pub type Disclosure = label.Disclosure
pub type Sharing = label.Sharing
pub type Tracking = label.Tracking
pub type Link = tracing.Link
pub type Route = reach.Route
pub type Hop = hops.Hop
pub type How = hops.How
pub type Place = hops.Place
pub type Finding = audit.Finding
pub type Problem = audit.Problem
pub type Removal = advice.Removal
pub type Drop = advice.Drop
pub type Stop = advice.Stop
pub type Fate = fate.Fate

pub type Labeler { pub readonly app: App, pub readonly store: Store }
  claim @app.is_valid() and @store.is_valid(@app) and @store.is_answered_by(@app)

pub fn Labeler.new(take app: App, take store: Store) -> Labeler fails Refusal {
  claim never panics
  claim succeeds
    == ((old app).is_valid()
      and (old store).is_valid(old app)
      and (old store).is_answered_by(old app))
  claim if succeeds {
    identical(result.app, old app) and identical(result.store, old store)
  }

  validate_together(app, store)
  Labeler { app, store }
}

// This, like each method below, fails if the brand names a feature or a service that the app lacks.
fn Labeler.trace(self, brand: Brand) -> Trace {
  claim succeeds == brand.is_valid(@app)
  claim if succeeds { Edition.of(@app, brand).is_traced_by(result) }

  brand.validate(@app)
  trace(@app, brand.enabled_modules(@app))
}

pub fn Labeler.fates(self, brand: Brand) -> Map<Text, Fate> fails Invalid {
  claim never panics
  claim succeeds == brand.is_valid(@app)
  claim if succeeds { identical(result, fates(@trace(brand))) }

  fates(@trace(brand))
}

pub fn Labeler.label(self, brand: Brand) -> Label fails Invalid {
  spec enabled = brand.enabled_modules(@app)
  spec edition = Edition.of(@app, brand)

  claim never panics
  claim succeeds == brand.is_valid(@app)

  // Every disclosure has a real path through the brand's modules.
  claim if succeeds {
    every topic, disclosure in result {
      is_real_path(@app, enabled, disclosure.path, disclosure.place)
        and @store.calls_for(@app, disclosure.place, topic)
    }
  }

  // Every real path that the store asks about has a disclosure.
  claim if succeeds {
    every path: Route {
      every place: Place {
        every topic: Topic {
          if is_real_path(@app, enabled, path, place) and @store.calls_for(@app, place, topic) {
            result.has(topic)
          }
        }
      }
    }
  }

  // A topic is listed just if a path calls for it, and is linked just if a chain from an identifier
  // does.
  claim if succeeds {
    every topic: Topic {
      result.has(topic) == edition.discloses(@store, topic)
        and (result.get(topic) is some(disclosure) and disclosure.link is not none)
          == edition.discloses_linked(@store, topic)
    }
  }

  // It's shared just if a path to a third party calls for that, and tracking just if a chain does.
  claim if succeeds {
    every topic: Topic {
      every mark: Mark {
        (result.get(topic) is some(disclosure) and disclosure.has(mark))
          == edition.marks(@store, topic, mark)
      }
    }
  }

  // So what `derive` claims about links and marks holds here too.
  claim if succeeds { identical(result, derive(trace(@app, enabled), @store)) }

  traced = @trace(brand)
  proof a_trace_is_exact(edition, traced)
  prove every path: Route {
    every place: Place {
      if is_real_path(@app, enabled, path, place) { traced.holds(place) }
    }
  } by {
    if is_real_path(@app, enabled, path, place) {
      // The search follows the path a hop at a time.
      proved.every_real_path_is_followed(traced, path, place)
    }
  }

  // The paths call for a mark just if some place in the trace earns it.
  prove every topic: Topic {
    every mark: Mark {
      edition.marks(@store, topic, mark)
        == any place: Place { earns_mark(traced, @store, place, topic, mark) }
    }
  }

  derive(traced, @store)
}

// The label is here too, since it has the evidence for what's missing.
pub data Audit { label: Label, findings: List<Finding> }

// A brand with no entry for this store has declared nothing.
pub fn Labeler.check(self, brand: Brand) -> Audit fails Invalid {
  spec declared = brand.declared.get(@store.name) else []

  claim never panics
  claim succeeds == brand.is_valid(@app)
  claim if succeeds { identical(result.label, @label(brand)) }
  claim if succeeds {
    result.findings.is_empty() == says_exactly(result.label, @store, declared)
  }

  claim if succeeds {
    result.findings.all_distinct(finding => finding) and every finding: Finding {
      result.findings.has(finding) == is_true(result.label, @store, declared, finding)
    }
  }

  label = @label(brand)
  Audit { findings: findings(label, @store, brand.declared.get(@store.name) else []), label }
}

pub fn Labeler.removals(self, brand: Brand) -> List<Removal> fails Invalid {
  spec edition = Edition.of(@app, brand)

  claim never panics
  claim succeeds == brand.is_valid(@app)
  claim if succeeds {
    every topic: Topic {
      result.any(removal => removal.topic == topic) == edition.discloses(@store, topic)
    }
  }

  claim if succeeds {
    result.all_distinct(removal => removal.topic)
      and every removal in result { is_right(removal, edition, @store) }
  }

  brand.validate(@app)
  removals(@app, @store, brand)
}

// A client who takes the advice isn't left with the disclosure, whatever else they also remove.
pub proof fn taking_the_advice_works(
  labeler: Labeler,
  brand: Brand,
  removal: Removal,
  smaller: Brand,
) {
  require labeler.removals(brand) returns advised and advised.has(removal)
  require every feature in smaller.features { brand.features.has(feature) }
  require every service in smaller.services { brand.services.has(service) }
  require match removal.drop {
    :any_of(named) => any feature in named { not smaller.features.has(feature) }
    :all_of(named) => every feature in named { not smaller.features.has(feature) }
    :unavoidable => false
  }

  claim not labeler.label(smaller).has(removal.topic)

  before = Edition.of(labeler.app, brand)
  after = Edition.of(labeler.app, smaller)
  prove is_right(removal, before, labeler.store)
  match removal.drop {
    :any_of(named) => if named.first_where(feature => not smaller.features.has(feature))
        is some(gone) {
      more_modules_disclose_more(after, before.without([gone]), labeler.store)
    }
    :all_of(named) => more_modules_disclose_more(after, before.without(named), labeler.store)
    :unavoidable => {}
  }

  prove not after.discloses(labeler.store, removal.topic)
}

// The same goes for one who removes a service that the advice names.
pub proof fn removing_a_named_service_works(
  labeler: Labeler,
  brand: Brand,
  removal: Removal,
  gone: Text,
  smaller: Brand,
) {
  require labeler.removals(brand) returns advised and advised.has(removal)
  require every feature in smaller.features { brand.features.has(feature) }
  require every service in smaller.services { brand.services.has(service) }
  require removal.dropping_services.has(gone) and not smaller.services.has(gone)

  claim not labeler.label(smaller).has(removal.topic)

  before = Edition.of(labeler.app, brand)
  after = Edition.of(labeler.app, smaller)
  prove is_right(removal, before, labeler.store)
  prove not before.without_service(gone).discloses(labeler.store, removal.topic)
  more_modules_disclose_more(after, before.without_service(gone), labeler.store)
}

// Nor are they left sharing or tracking, if they take the advice to stop that.
pub proof fn taking_the_advice_to_stop_works(
  labeler: Labeler,
  brand: Brand,
  removal: Removal,
  mark: Mark,
  stop: Stop,
  smaller: Brand,
) {
  require labeler.removals(brand) returns advised and advised.has(removal)
  require match mark {
    :shared => removal.stop_sharing == stop
    :tracking => removal.stop_tracking == stop
  }

  require every feature in smaller.features { brand.features.has(feature) }
  require every service in smaller.services { brand.services.has(service) }
  require (any feature in stop.features { not smaller.features.has(feature) })
    or any service in stop.services { not smaller.services.has(service) }

  claim not (labeler.label(smaller).get(removal.topic) is some(disclosure) and disclosure.has(mark))

  before = Edition.of(labeler.app, brand)
  after = Edition.of(labeler.app, smaller)

  // The one removal stops it, and the smaller brand has no module that could bring it back.
  prove is_right_stop(stop, before, labeler.store, removal.topic, mark)
  if stop.features.first_where(feature => not smaller.features.has(feature)) is some(gone) {
    prove not before.without([gone]).marks(labeler.store, removal.topic, mark)
    more_modules_disclose_more(after, before.without([gone]), labeler.store)
  } else if stop.services.first_where(service => not smaller.services.has(service)) is some(gone) {
    // This takes it off the brand's list alone, so one that a feature brings is never named.
    prove not before.without_service(gone).marks(labeler.store, removal.topic, mark)
    more_modules_disclose_more(after, before.without_service(gone), labeler.store)
  }
}

// A client who passes the check hasn't kept quiet about data that gets to another company, or
// that's tied to a person there for a tracking purpose.
pub proof fn passing_hides_no_third_party(
  labeler: Labeler,
  brand: Brand,
  place: Place,
  topic: Topic,
) {
  spec edition = Edition.of(labeler.app, brand)
  spec store = labeler.store

  require labeler.check(brand) returns checked and checked.findings.is_empty()
  require labeler.app.modules.get(place.module) is some(service) and service.third_party == true
  require edition.holds(place) and store.calls_for(labeler.app, place, topic)

  claim any declaration in brand.declared.get(store.name) else [] {
    declaration.data_type == topic.data_type
      and declaration.purpose == topic.purpose
      and (if store.asks_sharing { declaration.shared })
      and if store.tracking_purposes.has(topic.purpose) and edition.is_linked(place) {
        declaration.tracking
      }
  }

  prove edition.discloses(store, topic)
  prove if store.asks_sharing { edition.marks(store, topic, :shared) }
  prove if store.tracking_purposes.has(topic.purpose) and edition.is_linked(place) {
    edition.marks(store, topic, :tracking)
  }
}

// It makes no difference whether a brand lists a service that one of its features brings, or where
// in the list it goes. That covers the evidence and the order too.
pub proof fn listing_what_is_brought_changes_nothing(labeler: Labeler, brand: Brand, other: Brand) {
  require brand.is_valid(labeler.app)
  require identical(other, Brand { ..brand, services: other.services })
  require every name: Text {
    brand.services.has(name) == other.services.has(name)
      or (labeler.app.is_service(name) and any_turns_on(labeler.app, brand.features, name))
  }

  claim other.is_valid(labeler.app)
  claim identical(labeler.label(brand), labeler.label(other))
  claim identical(labeler.check(brand), labeler.check(other))
  claim identical(labeler.fates(brand), labeler.fates(other))

  maps_go_by_entries()
  filter_same(
    labeler.app.modules.keys(),
    name => brand.enables(labeler.app, name),
    name => other.enables(labeler.app, name),
  )
  prove identical(brand.enabled_modules(labeler.app), other.enabled_modules(labeler.app))
}

// A service that nothing turns on gets no data, so no disclosure ends there or passes through it.
pub proof fn an_unchosen_service_contributes_nothing(labeler: Labeler, brand: Brand, name: Text) {
  require brand.is_valid(labeler.app)
  require labeler.app.modules.get(name) is some(service) and not service.always_on
  require not brand.services.has(name)
  require every feature in brand.features { not labeler.app.features[feature].has(name) }

  claim every data: Text { not labeler.trace(brand).holds(Place { module: name, data }) }
  claim every data: Text {
    if labeler.fates(brand).get(data) is some(found) {
      not found.services.has(name) and not found.linked_in.has(name)
    }
  } by {
    prove not labeler.trace(brand).holds(Place { module: name, data })
  }

  claim every _, disclosure in labeler.label(brand) {
    disclosure.place.module != name
      and every hop in disclosure.path.hops { hop.from.module != name }
  }
}
