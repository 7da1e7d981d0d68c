// The developers' description of the app: its data, its modules and its features. The rules
// that it has to keep are at the end, and app_checks.stet checks them.
part app_checks

import json { Json }
import ./edition { Edition, holding_goes_by_what_is_on }
import ./hops { Place }
import ./reach { Reach }
import ./trace { holdings }

pub data App {
  data: Map<Text, Kind>,
  modules: Map<Text, Module>,
  features: Map<Text, List<Text>> = Map(),  // The modules and services that each one turns on.
}

// An identifier says by itself who a person is, as an account's number or a device's id does.
pub type Kind = identifier | plain

// A part of the app, or an outside service that it talks to.
pub data Module {
  runs: Location,
  always_on: Bool = false,
  purposes: List<Text> = [],  // What an outside service uses all of its data for.
  third_party: Bool? = none,  // Whether a service is another company, using the data for itself.
  collects: List<Text> = [],
  combines: List<Combination> = [],
  sends: List<Send> = [],
}

pub type Location = phone | outside

// Joins whichever of this data the module holds, and may make new data from it. If that's an
// identifier, it's joined to its parts.
pub data Combination { data: List<Text>, makes: Text? = none }

// One message, with whichever of this data the module holds. If any of it is linked at the sender
// or the receiver, all of it is linked at the receiver. If the sender is a service, and any of it
// is linked there, all of it is linked there too.
pub data Send {
  data: List<Text>,
  to: Text,
  unlinked_by: Text? = none,  // Names the step that removes any link, such as "daily totals".
}

pub App is Json

// A mistake in a description, in words for whoever wrote it.
pub data Invalid { message: Text }

pub Invalid is Shown {
  fn text(self) -> Text { @message }
}

pub fn invalid(take message: Text) -> Invalid { Invalid { message } }

pub fn App.is_identifier(self, name: Str) -> Bool { @data.get(name) is some(:identifier) }

pub fn App.is_service(self, name: Str) -> Bool {
  @modules.get(name) is some(module) and module.runs is :outside
}

pub fn App.is_third_party(self, name: Str) -> Bool {
  @modules.get(name) is some(module) and module.third_party == true
}

// The rules for an app, in the order that app_checks.stet tries them.
pub spec fn App.is_valid(self) -> Bool {
  @is_well_formed() and @is_supplied() and @has_no_empty_service()
}

spec fn App.is_well_formed(self) -> Bool {
  (every _, names in @features {
    every name in names { @modules.has(name) }
  })
    and every name, module in @modules {
      (module.runs is :outside or module.always_on or @is_in_a_feature(name))
        and @is_valid_module(name, module)
    }
}

spec fn App.is_in_a_feature(self, name: Text) -> Bool {
  any _, names in @features { names.has(name) }
}

spec fn App.is_valid_module(self, name: Str, module: Module) -> Bool {
  suits_its_location(module)
    and @knows_all(module.collects)
    and (every combination in module.combines {
      @knows_all(combination.data) and if combination.makes is some(made) { @data.has(made) }
    })
    and every send in module.sends { @is_valid_send(name, send) }
}

spec fn suits_its_location(module: Module) -> Bool {
  module.purposes.is_empty() == (module.runs is :phone)
    and (module.collects.is_empty() or module.runs is :phone)
    and (module.third_party is none or module.runs is :outside)
}

spec fn App.knows_all(self, names: [Text]) -> Bool {
  every name in names { @data.has(name) }
}

spec fn App.is_valid_send(self, sender: Str, send: Send) -> Bool {
  @knows_all(send.data)
    and @modules.has(send.to)
    and send.to != sender
    and if send.unlinked_by is some(step) {
      not step.is_blank() and every sent in send.data { @data.get(sent) is some(:plain) }
    }
}

// With every feature and service on, each module holds all that it sends or combines.
spec fn App.is_supplied(self) -> Bool {
  every name, module in @modules {
    (every send in module.sends { @supplies(name, send.data) })
      and every combination in module.combines { @supplies(name, combination.data) }
  }
}

spec fn App.supplies(self, module: Text, names: [Text]) -> Bool {
  every data in names { Edition.whole(self).holds(Place { module, data }) }
}

// With every feature and service on, each service holds some data.
spec fn App.has_no_empty_service(self) -> Bool {
  every name, module in @modules {
    module.runs is :phone
      or any data: Text { Edition.whole(self).holds(Place { module: name, data }) }
  }
}

// A store that asks about sharing or tracking needs this too.
pub spec fn App.states_every_party(self) -> Bool {
  every _, module in @modules { module.runs is :phone or module.third_party is not none }
}
