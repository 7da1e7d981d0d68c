// The inputs that the command's tests start from, and the one way that they run a command on them.
import json
import privacy { App, Brand, Send, Store }
import server/scenarios { CommandResult, run_command, write_file }
import ./output { Output }
import /src/samples

pub const commands: List<Text> = ["label", "check", "drops", "trace"]

pub data Inputs { app: App, store: Store, brand: Brand }

// The app and the store in examples/.
pub fn example(brand: Brand) -> Inputs {
  Inputs { app: samples.app(), store: samples.store(), brand }
}

// The files in examples/tracking.
pub fn tracking() -> Inputs {
  Inputs {
    app: samples.tracking_app(),
    store: samples.tracking_store(),
    brand: samples.tracking_brand(),
  }
}

// The same, if the backend combines nothing and sends just these messages.
pub fn backend_sending(sends: List<Send>) -> Inputs {
  var given = tracking()
  given.app.modules["backend"].combines = []
  given.app.modules["backend"].sends = sends
  given
}

// The backend gets an account with a session's number, and that number with a position.
pub fn session() -> Inputs {
  Inputs {
    app: samples.session_app(),
    store: samples.session_store(),
    brand: samples.brand(["accounts", "finder"]),
  }
}

pub fn Inputs.with_features(self, features: List<Text>) -> Inputs {
  Inputs { ..self, brand: Brand { ..@brand, features } }
}

pub fn Inputs.with_services(self, services: List<Text>) -> Inputs {
  Inputs { ..self, brand: Brand { ..@brand, services } }
}

pub fn Inputs.asking(self, sharing: Bool, tracking_purposes: List<Text>) -> Inputs {
  Inputs { ..self, store: Store { ..@store, asks_sharing: sharing, tracking_purposes } }
}

// Call this inside `on_machine`.
pub fn Inputs.run(self, command: Str) -> CommandResult {
  write_file("app", json.encode(@app))
  write_file("store", json.encode(@store))
  write_file("brand", json.encode(@brand))
  run_command("{command} app store brand")
}

// What the command prints under the brand's name, which has to be all that it prints.
pub fn Inputs.printed(self, command: Str, exit_code: Int = 0) -> Output {
  done = @run(command)
  expect done.exit_code == exit_code and done.stderr.is_empty()
  whole = Output { lines: done.stdout.lines().map(line => copy line) }
  title: Text = "{@brand.name} ({@store.name})"
  expect whole.headings() == [title]
  whole.under(title)
}

// The label's lines for Location, without their evidence.
pub fn Inputs.location(self) -> List<Text> { @printed("label").under("Location").headings() }

pub fn Inputs.passes_check(self) -> Bool {
  @run("check") == CommandResult {
    stdout: "{@brand.name} ({@store.name})\n  The declarations match the label.\n",
  }
}
