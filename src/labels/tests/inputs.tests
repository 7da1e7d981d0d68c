// The inputs that the command's tests start from, and the one way that they run a command on them.
import json
import privacy { App, Brand, Send, Store }
import server/scenarios { CommandResult, run_command, write_file }
import /src/samples

pub const commands: List<Text> = ["label", "check", "drops", "trace"]

pub data Inputs { app: App, store: Store, brand: Brand }

// The app and the store in examples/.
pub fn example(brand: Brand) -> Inputs {
  Inputs { app: samples.app(), store: samples.store(), brand }
}

// The files in examples/tracking.
pub fn tracking() -> Inputs {
  Inputs {
    app: samples.tracking_app(),
    store: samples.tracking_store(),
    brand: samples.tracking_brand(),
  }
}

// The same, if the backend combines nothing and sends just these messages.
pub fn backend_sending(sends: List<Send>) -> Inputs {
  var given = tracking()
  given.app.modules["backend"].combines = []
  given.app.modules["backend"].sends = sends
  given
}

// The backend gets an account with a session's number, and that number with a position.
pub fn session() -> Inputs {
  Inputs {
    app: samples.session_app(),
    store: samples.session_store(),
    brand: samples.brand(["accounts", "finder"]),
  }
}

pub fn Inputs.with_features(self, features: List<Text>) -> Inputs {
  Inputs { ..self, brand: Brand { ..@brand, features } }
}

pub fn Inputs.with_services(self, services: List<Text>) -> Inputs {
  Inputs { ..self, brand: Brand { ..@brand, services } }
}

pub fn Inputs.asking(self, sharing: Bool, tracking_purposes: List<Text>) -> Inputs {
  Inputs { ..self, store: Store { ..@store, asks_sharing: sharing, tracking_purposes } }
}

// Call this inside `on_machine`.
pub fn Inputs.run(self, command: Str) -> CommandResult {
  write_file("app", json.encode(@app))
  write_file("store", json.encode(@store))
  write_file("brand", json.encode(@brand))
  run_command("{command} app store brand")
}
