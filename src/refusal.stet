// Checks an app and a store together, and decides which slip is named if there are several.
import ./app { App, Invalid }
import ./definitions { Store }

pub type Refusal = bad_app(Invalid) | bad_store(Invalid)

pub Refusal is Shown {
  fn text(self) -> Text {
    match self {
      :bad_app(e) => "in the app, {e.message}"
      :bad_store(e) => "in the store, {e.message}"
    }
  }
}

pub fn validate_together(app: App, store: Store) fails Refusal {
  claim succeeds == (app.is_valid() and store.is_valid(app) and store.is_answered_by(app))

  app.validate_form() catch e { fail Refusal.bad_app(e) }
  held = app.whole_reach()
  app.validate_supply(held) catch e { fail Refusal.bad_app(e) }
  store.validate(app) catch e { fail Refusal.bad_store(e) }
  if store.asks(:shared) or store.asks(:tracking) {
    app.validate_parties() catch e { fail Refusal.bad_app(e) }
  }

  // This comes last, so that any other slip is the one that's named.
  app.validate_no_empty_service(held) catch e { fail Refusal.bad_app(e) }
}
