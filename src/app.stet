// The developers' description of the app: its data, its modules and its features.
import json { Json }

pub data App {
  data: Map<Text, Kind>,
  modules: Map<Text, Module>,
  features: Map<Text, List<Text>> = Map(),  // The modules that each feature turns on.
}

// An identifier says by itself who a person is, as an account's number or a device's id does.
pub type Kind = identifier | plain

// A part of the app, or an outside service that it talks to.
pub data Module {
  runs: Location,
  always_on: Bool = false,
  purposes: List<Text> = [],  // What an outside service uses all of its data for.
  collects: List<Text> = [],
  combines: List<Combination> = [],
  sends: List<Send> = [],
}

pub type Location = phone | outside

// Joins whichever of this data the module holds, and may make new data from it.
pub data Combination { data: List<Text>, makes: Text? = none }

// One message, with whichever of this data the module holds. What travels together is joined.
pub data Send {
  data: List<Text>,
  to: Text,
  unlinked_by: Text? = none,  // Names the step that removes any link, such as "daily totals".
}

pub App is Json

// A mistake in a description, in words for whoever wrote it.
pub data Invalid { message: Text }

pub Invalid is Shown {
  fn text(self) -> Text { @message }
}

pub fn invalid(take message: Text) -> Invalid { Invalid { message } }

pub fn App.is_identifier(self, name: Str) -> Bool { @data.get(name) is some(:identifier) }

pub fn App.is_service(self, name: Str) -> Bool {
  @modules.get(name) is some(module) and module.runs is :outside
}

// Refuses a description in which a slip, such as a misspelled name, could hide a disclosure.
pub fn App.validate(self) {
  var in_features = Set<Text>()
  for feature, names in @features {
    for name in names {
      if not @modules.has(name) {
        fail invalid("feature '{feature}' has unknown module '{name}'")
      }

      if @is_service(name) {
        fail invalid("feature '{feature}' has the service '{name}', which only a brand can turn on")
      }

      in_features.add(name)
    }
  }

  for name, module in @modules {
    if module.runs is :phone and not module.always_on and not in_features.has(name) {
      fail invalid("module '{name}' is in no feature, and isn't always on")
    }

    @validate_module(name, module) catch e { fail invalid("module '{name}' {e.message}") }
  }
}

fn App.validate_module(self, name: Str, module: Module) {
  match module.runs {
    :phone => if not module.purposes.is_empty() {
      fail invalid("runs on the phone, so it can't have purposes")
    }
    :outside => {
      if module.purposes.is_empty() { fail invalid("runs outside, so it needs a purpose") }
      if not module.collects.is_empty() {
        fail invalid("runs outside, so it can't collect: say which module sends it that data")
      }
    }
  }

  @validate_names(module.collects)
  for combination in module.combines {
    @validate_names(combination.data)
    if combination.makes is some(made) { @validate_names([made]) }
  }

  for send in module.sends {
    @validate_names(send.data)
    if not @modules.has(send.to) { fail invalid("sends to unknown module '{send.to}'") }
    if send.to == name { fail invalid("sends to itself") }
    step = send.unlinked_by else continue
    if step.is_blank() { fail invalid("has to name the step that removes a link") }
    if send.data.first_where(sent => @is_identifier(sent)) is some(identifier) {
      fail invalid("can't unlink a message that holds the identifier '{identifier}'")
    }
  }
}

fn App.validate_names(self, names: [Text]) {
  for name in names {
    if not @data.has(name) { fail invalid("names unknown data '{name}'") }
  }
}
