// The library's entry point. A Labeler answers for any brand of one app, in one store's words.
pub module

part src/proofs/privacy

import ./src/advice { is_right, is_right_stop }
import ./src/app
import ./src/audit { findings, is_true, says_exactly }
import ./src/brand { any_turns_on }
import ./src/definitions
import ./src/edition { Edition, a_trace_is_exact, more_modules_disclose_more }
import ./src/fate { fates }
import ./src/hops
import ./src/label { derive }
import ./src/marks { earns_mark }
import ./src/reach
import ./src/refusal { validate_together }
import ./src/removal { removals }
import ./src/trace as tracing { Trace, is_real_path, trace }

// What a caller describes, and a mistake in it.
pub type App = app.App
pub type Kind = app.Kind
pub type Module = app.Module
pub type Location = app.Location
pub type Combination = app.Combination
pub type Send = app.Send
pub type Store = definitions.Store
pub type Mark = definitions.Mark
pub type Brand = brand.Brand
pub type Declaration = audit.Declaration
pub type Invalid = app.Invalid
pub type Refusal = refusal.Refusal

// What a caller gets back.
pub type Label = label.Label
pub type Topic = definitions.Topic
pub type Disclosure = label.Disclosure
pub type Sharing = label.Sharing
pub type Tracking = label.Tracking
pub type Link = tracing.Link
pub type Route = reach.Route
pub type Hop = hops.Hop
pub type How = hops.How
pub type Place = hops.Place
pub type Finding = audit.Finding
pub type Problem = audit.Problem
pub type Removal = advice.Removal
pub type Drop = advice.Drop
pub type Stop = advice.Stop
pub type Fate = fate.Fate

pub type Labeler { pub readonly app: App, pub readonly store: Store }
  claim @app.is_valid() and @store.is_valid(@app) and @store.is_answered_by(@app)

pub fn Labeler.new(take app: App, take store: Store) -> Labeler fails Refusal {
  claim never panics
  claim succeeds
    == ((old app).is_valid()
      and (old store).is_valid(old app)
      and (old store).is_answered_by(old app))
  claim if succeeds {
    identical(result.app, old app) and identical(result.store, old store)
  }

  validate_together(app, store)
  Labeler { app, store }
}

// This, like each method below, fails if the brand names a feature or a service that the app lacks.
fn Labeler.trace(self, brand: Brand) -> Trace {
  claim succeeds == brand.is_valid(@app)
  claim if succeeds { Edition.of(@app, brand).is_traced_by(result) }

  brand.validate(@app)
  trace(@app, brand.enabled_modules(@app))
}

pub fn Labeler.fates(self, brand: Brand) -> Map<Text, Fate> fails Invalid {
  claim never panics
  claim succeeds == brand.is_valid(@app)
  claim if succeeds { identical(result, fates(@trace(brand))) }

  fates(@trace(brand))
}

pub fn Labeler.label(self, brand: Brand) -> Label fails Invalid {
  spec enabled = brand.enabled_modules(@app)
  spec edition = Edition.of(@app, brand)

  claim never panics
  claim succeeds == brand.is_valid(@app)

  // Every disclosure has a real path through the brand's modules.
  claim if succeeds {
    every topic, disclosure in result {
      is_real_path(@app, enabled, disclosure.path, disclosure.place)
        and @store.calls_for(@app, disclosure.place, topic)
    }
  }

  // A topic is listed just if a path calls for it, and is linked just if a chain from an identifier
  // does.
  claim if succeeds {
    every topic: Topic {
      result.has(topic) == edition.discloses(@store, topic)
        and (result.get(topic) is some(disclosure) and disclosure.link is not none)
          == edition.discloses_linked(@store, topic)
    }
  }

  // It's shared just if a path to a third party calls for that, and tracking just if a chain does.
  claim if succeeds {
    every topic: Topic {
      every mark: Mark {
        (result.get(topic) is some(disclosure) and disclosure.has(mark))
          == edition.marks(@store, topic, mark)
      }
    }
  }

  // So what `derive` claims about links and marks holds here too.
  claim if succeeds { identical(result, derive(trace(@app, enabled), @store)) }

  traced = @trace(brand)
  proof a_trace_is_exact(edition, traced)

  // The paths call for a mark just if some place in the trace earns it.
  prove every topic: Topic {
    every mark: Mark {
      edition.marks(@store, topic, mark)
        == any place: Place { earns_mark(traced, @store, place, topic, mark) }
    }
  }

  derive(traced, @store)
}

// The label is here too, since it has the evidence for what's missing.
pub data Audit { label: Label, findings: List<Finding> }

// A brand with no entry for this store has declared nothing.
pub fn Labeler.check(self, brand: Brand) -> Audit fails Invalid {
  spec declared = brand.declared.get(@store.name) else []

  claim never panics
  claim succeeds == brand.is_valid(@app)
  claim if succeeds { identical(result.label, @label(brand)) }
  claim if succeeds {
    result.findings.is_empty() == says_exactly(result.label, @store, declared)
  }

  claim if succeeds {
    result.findings.all_distinct(finding => finding) and every finding: Finding {
      result.findings.has(finding) == is_true(result.label, @store, declared, finding)
    }
  }

  label = @label(brand)
  Audit { findings: findings(label, @store, brand.declared.get(@store.name) else []), label }
}

pub fn Labeler.removals(self, brand: Brand) -> List<Removal> fails Invalid {
  spec edition = Edition.of(@app, brand)

  claim never panics
  claim succeeds == brand.is_valid(@app)
  claim if succeeds {
    every topic: Topic {
      result.any(removal => removal.topic == topic) == edition.discloses(@store, topic)
    }
  }

  claim if succeeds {
    result.all_distinct(removal => removal.topic)
      and every removal in result { is_right(removal, edition, @store) }
  }

  brand.validate(@app)
  removals(@app, @store, brand)
}
