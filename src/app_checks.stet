// Looks for slips in an app. Each check refuses just what one of app.stet's rules does, and they're
// written in the order that they run, so the first slip here is the one that's named.
part of app

// Refuses a description in which a slip, such as a misspelled name, could hide a disclosure.
pub fn App.validate(self) fails Invalid {
  claim succeeds == @is_valid()

  @validate_form()
  held = @whole_reach()
  @validate_supply(held)
  @validate_no_empty_service(held)
}

// This finds the slips that show without following any data.
internal fn App.validate_form(self) fails Invalid {
  claim succeeds == @is_well_formed()

  var in_features = Set<Text>()
  for feature, names in @features {
    invariant every name in in_features { @modules.has(name) and @is_in_a_feature(name) }
    invariant every done, listed in @features {
      _rest.has(done) or every name in listed { in_features.has(name) }
    }

    spec before = in_features
    for at, name in names {
      invariant every other: Text {
        in_features.has(other) == (before.has(other) or names[..at].has(other))
      }

      if not @modules.has(name) {
        fail invalid("feature '{feature}' has unknown module '{name}'")
      }

      in_features.add(name)
    }
  }

  for name, module in @modules {
    if module.runs is :phone and not module.always_on and not in_features.has(name) {
      fail invalid("module '{name}' is in no feature, and isn't always on")
    }

    @validate_module(name, module) catch e { fail invalid("module '{name}' {e.message}") }
  }
}

fn App.validate_module(self, name: Str, module: Module) {
  claim succeeds == @is_valid_module(name, module)

  validate_location(module)
  @validate_data_names(module.collects)
  for combination in module.combines {
    @validate_data_names(combination.data)
    if combination.makes is some(made) { @validate_data_names([made]) }
  }

  for send in module.sends { @validate_send(name, send) }
}

fn validate_location(module: Module) {
  claim succeeds == suits_its_location(module)

  match module.runs {
    :phone => {
      if not module.purposes.is_empty() {
        fail invalid("runs on the phone, so it can't have purposes")
      }

      if module.third_party is not none {
        fail invalid("runs on the phone, so it can't say third_party")
      }
    }
    :outside => {
      if module.purposes.is_empty() { fail invalid("runs outside, so it needs a purpose") }
      if not module.collects.is_empty() {
        fail invalid("runs outside, so it can't collect: say which module sends it that data")
      }
    }
  }
}

fn App.validate_data_names(self, names: [Text]) {
  claim succeeds == @knows_all(names)

  for name in names {
    if not @data.has(name) { fail invalid("names unknown data '{name}'") }
  }
}

fn App.validate_send(self, sender: Str, send: Send) {
  claim succeeds == @is_valid_send(sender, send)

  @validate_data_names(send.data)
  if not @modules.has(send.to) { fail invalid("sends to unknown module '{send.to}'") }
  if send.to == sender { fail invalid("sends to itself") }
  step = send.unlinked_by else return
  if step.is_blank() { fail invalid("has to name the step that removes a link") }
  if send.data.first_where(sent => @is_identifier(sent)) is some(identifier) {
    fail invalid("can't unlink a message that holds the identifier '{identifier}'")
  }
}

// Finds where data gets to with every feature and service on. The next two checks share this.
internal fn App.whole_reach(self) -> Reach {
  proved require @is_well_formed()

  claim is_whole_reach(result, self)

  everything = Set.of(@modules.keys())
  spec whole = Edition.whole(self)
  prove every name: Text { everything.has(name) == whole.is_on(name) }
  proof holding_goes_by_what_is_on(whole, self, everything)
  holdings(self, everything)
}

spec fn is_whole_reach(held: Reach, app: App) -> Bool {
  every place: Place { held.has(place) == Edition.whole(app).holds(place) }
}

internal fn App.validate_supply(self, held: Reach) fails Invalid {
  proved require is_whole_reach(held, self)

  claim succeeds == @is_supplied()

  for name, module in @modules {
    for combination in module.combines { validate_held(held, name, "combines", combination.data) }
    for send in module.sends { validate_held(held, name, "sends", send.data) }
  }
}

fn validate_held(held: Reach, module: Text, verb: Str, names: [Text]) {
  claim succeeds == every data in names { held.has(Place { module, data }) }

  for data in names {
    if not held.has(Place { module, data }) {
      fail invalid("module '{module}' {verb} '{data}', which it can never hold")
    }
  }
}

internal fn App.validate_no_empty_service(self, held: Reach) fails Invalid {
  proved require is_whole_reach(held, self)

  claim succeeds == @has_no_empty_service()

  holders = Set.of(held.arrivals.map((place, _) => place.module))
  for name, module in @modules {
    if module.runs is :outside and not holders.has(name) {
      fail invalid("service '{name}' can never hold data: say which module sends it some")
    }
  }
}

// `validate` leaves this out, since only a store that asks about sharing or tracking needs it.
pub fn App.validate_parties(self) fails Invalid {
  claim succeeds == @states_every_party()

  for name, module in @modules {
    if module.runs is :outside and module.third_party is none {
      fail invalid(
        "service '{name}' has to say third_party, since the store asks about sharing or tracking"
      )
    }
  }
}
