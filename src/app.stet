// The developers' description of the app: its data, its modules and its features.
import json { Json }
import ./edition { Edition, holding_goes_by_what_is_on }
import ./hops { Place }
import ./reach { Reach }
import ./trace { holdings }

pub data App {
  data: Map<Text, Kind>,
  modules: Map<Text, Module>,
  features: Map<Text, List<Text>> = Map(),  // The modules and services that each one turns on.
}

// An identifier says by itself who a person is, as an account's number or a device's id does.
pub type Kind = identifier | plain

// A part of the app, or an outside service that it talks to.
pub data Module {
  runs: Location,
  always_on: Bool = false,
  purposes: List<Text> = [],  // What an outside service uses all of its data for.
  third_party: Bool? = none,  // Whether a service is another company, using the data for itself.
  collects: List<Text> = [],
  combines: List<Combination> = [],
  sends: List<Send> = [],
}

pub type Location = phone | outside

// Joins whichever of this data the module holds, and may make new data from it. If that's an
// identifier, it's joined to its parts.
pub data Combination { data: List<Text>, makes: Text? = none }

// One message, with whichever of this data the module holds. If any of it is linked at the sender
// or the receiver, all of it is linked at the receiver. If the sender is a service, and any of it
// is linked there, all of it is linked there too.
pub data Send {
  data: List<Text>,
  to: Text,
  unlinked_by: Text? = none,  // Names the step that removes any link, such as "daily totals".
}

pub App is Json

// A mistake in a description, in words for whoever wrote it.
pub data Invalid { message: Text }

pub Invalid is Shown {
  fn text(self) -> Text { @message }
}

pub fn invalid(take message: Text) -> Invalid { Invalid { message } }

pub fn App.is_identifier(self, name: Str) -> Bool { @data.get(name) is some(:identifier) }

pub fn App.is_service(self, name: Str) -> Bool {
  @modules.get(name) is some(module) and module.runs is :outside
}

pub fn App.is_third_party(self, name: Str) -> Bool {
  @modules.get(name) is some(module) and module.third_party == true
}

pub spec fn App.states_every_party(self) -> Bool {
  every _, module in @modules { module.runs is :phone or module.third_party is not none }
}

pub spec fn App.is_valid(self) -> Bool { has_valid_steps(self) and @feeds_every_service() }

pub spec fn has_valid_steps(app: App) -> Bool { app.is_well_formed() and app.is_supplied() }

// With every feature and service on, each module holds all that it sends or combines.
spec fn App.is_supplied(self) -> Bool {
  every name, module in @modules {
    (every send in module.sends { @supplies(name, send.data) })
      and every combination in module.combines { @supplies(name, combination.data) }
  }
}

spec fn App.supplies(self, module: Text, names: [Text]) -> Bool {
  every data in names { Edition.whole(self).holds(Place { module, data }) }
}

// With every feature and service on, each service holds some data.
spec fn App.feeds_every_service(self) -> Bool {
  every name, module in @modules {
    module.runs is :phone
      or any data: Text { Edition.whole(self).holds(Place { module: name, data }) }
  }
}

spec fn App.is_well_formed(self) -> Bool {
  (every _, names in @features {
    every name in names { @modules.has(name) }
  })
    and every name, module in @modules {
      (module.runs is :outside or module.always_on or @is_in_a_feature(name))
        and @is_valid_module(name, module)
    }
}

spec fn App.is_in_a_feature(self, name: Text) -> Bool {
  any _, names in @features { names.has(name) }
}

spec fn App.is_valid_module(self, name: Str, module: Module) -> Bool {
  module.purposes.is_empty() == (module.runs is :phone)
    and (module.collects.is_empty() or module.runs is :phone)
    and (module.third_party is none or module.runs is :outside)
    and @knows_all(module.collects)
    and (every combination in module.combines {
      @knows_all(combination.data) and if combination.makes is some(made) { @data.has(made) }
    })
    and every send in module.sends { @is_valid_send(name, send) }
}

spec fn App.is_valid_send(self, sender: Str, send: Send) -> Bool {
  @knows_all(send.data)
    and @modules.has(send.to)
    and send.to != sender
    and if send.unlinked_by is some(step) {
      not step.is_blank() and every sent in send.data { @data.get(sent) is some(:plain) }
    }
}

spec fn App.knows_all(self, names: [Text]) -> Bool {
  every name in names { @data.has(name) }
}

// Refuses a description in which a slip, such as a misspelled name, could hide a disclosure.
pub fn App.validate(self) fails Invalid {
  claim succeeds == @is_valid()

  validate_services(self, validate_steps(self))
}

// These two halves of `validate` aren't methods, so that the library's callers aren't offered them.
// The first returns where data gets to with every feature and service on.
pub fn validate_steps(app: App) -> Reach fails Invalid {
  claim succeeds == has_valid_steps(app)
  claim if succeeds { is_whole_reach(result, app) }

  app.validate_form()
  everything = Set.of(app.modules.keys())
  spec whole = Edition.whole(app)
  prove every name: Text { everything.has(name) == whole.is_on(name) }
  proof holding_goes_by_what_is_on(whole, app, everything)
  held = holdings(app, everything)
  app.validate_supply(held)
  held
}

pub fn validate_services(app: App, held: Reach) fails Invalid {
  proved require has_valid_steps(app) and is_whole_reach(held, app)

  claim succeeds == app.is_valid()

  holders = Set.of(held.arrivals.map((place, _) => place.module))
  for name, module in app.modules {
    if module.runs is :outside and not holders.has(name) {
      fail invalid("service '{name}' can never hold data: say which module sends it some")
    }
  }
}

// Only a store that asks about sharing or tracking needs this.
pub fn App.validate_parties(self) fails Invalid {
  claim succeeds == @states_every_party()

  for name, module in @modules {
    if module.runs is :outside and module.third_party is none {
      fail invalid(
        "service '{name}' has to say third_party, since the store asks about sharing or tracking"
      )
    }
  }
}

spec fn is_whole_reach(held: Reach, app: App) -> Bool {
  every place: Place { held.has(place) == Edition.whole(app).holds(place) }
}

fn App.validate_supply(self, held: Reach) fails Invalid {
  proved require is_whole_reach(held, self)

  claim succeeds == @is_supplied()

  for name, module in @modules {
    for combination in module.combines { validate_held(held, name, "combines", combination.data) }
    for send in module.sends { validate_held(held, name, "sends", send.data) }
  }
}

fn validate_held(held: Reach, module: Text, verb: Str, names: [Text]) {
  claim succeeds == every data in names { held.has(Place { module, data }) }

  for data in names {
    if not held.has(Place { module, data }) {
      fail invalid("module '{module}' {verb} '{data}', which it can never hold")
    }
  }
}

fn App.validate_form(self) fails Invalid {
  claim succeeds == @is_well_formed()

  var in_features = Set<Text>()
  for feature, names in @features {
    invariant every name in in_features { @modules.has(name) and @is_in_a_feature(name) }
    invariant every done, listed in @features {
      _rest.has(done) or every name in listed { in_features.has(name) }
    }

    spec before = in_features
    for at, name in names {
      invariant every other: Text {
        in_features.has(other) == (before.has(other) or names[..at].has(other))
      }

      if not @modules.has(name) {
        fail invalid("feature '{feature}' has unknown module '{name}'")
      }

      in_features.add(name)
    }
  }

  for name, module in @modules {
    if module.runs is :phone and not module.always_on and not in_features.has(name) {
      fail invalid("module '{name}' is in no feature, and isn't always on")
    }

    @validate_module(name, module) catch e { fail invalid("module '{name}' {e.message}") }
  }
}

fn App.validate_module(self, name: Str, module: Module) {
  claim succeeds == @is_valid_module(name, module)

  match module.runs {
    :phone => {
      if not module.purposes.is_empty() {
        fail invalid("runs on the phone, so it can't have purposes")
      }

      if module.third_party is not none {
        fail invalid("runs on the phone, so it can't say third_party")
      }
    }
    :outside => {
      if module.purposes.is_empty() { fail invalid("runs outside, so it needs a purpose") }
      if not module.collects.is_empty() {
        fail invalid("runs outside, so it can't collect: say which module sends it that data")
      }
    }
  }

  @validate_names(module.collects)
  for combination in module.combines {
    @validate_names(combination.data)
    if combination.makes is some(made) { @validate_names([made]) }
  }

  for send in module.sends {
    @validate_names(send.data)
    if not @modules.has(send.to) { fail invalid("sends to unknown module '{send.to}'") }
    if send.to == name { fail invalid("sends to itself") }
    step = send.unlinked_by else continue
    if step.is_blank() { fail invalid("has to name the step that removes a link") }
    if send.data.first_where(sent => @is_identifier(sent)) is some(identifier) {
      fail invalid("can't unlink a message that holds the identifier '{identifier}'")
    }
  }
}

fn App.validate_names(self, names: [Text]) {
  claim succeeds == @knows_all(names)

  for name in names {
    if not @data.has(name) { fail invalid("names unknown data '{name}'") }
  }
}
