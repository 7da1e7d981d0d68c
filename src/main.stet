// labels COMMAND APP STORE BRAND...
//
// Reads the descriptions, asks the library about each brand, and prints the answers.
import cli
import io
import json { Json }
import printf
import system
import ./app { App }
import ./brand { Brand }
import ./definitions { Store }
import ./privacy { Labeler }
import ./report

// Derives the privacy label for each brand of an app.
type Command =
  | label(Files)  // print each label, with the path behind each disclosure

data Files { app: cli.File, store: cli.File, brands: Brands }

type Brands = List<cli.File> where it.size > 0, "name at least one brand's file"

Command is cli.Cli
Files is cli.Cli { app as "APP", store as "STORE", brands as "BRAND" }

fn Command.files(self) -> read Files {
  match self {
    :label(files) => files
  }
}

data BadInput { message: Text }

fn bad_input(file: cli.File, reason: Str) -> BadInput {
  BadInput { message: "{file.text()}: {reason}" }
}

// An unknown field is refused, since a misspelled "sends" would otherwise hide a disclosure.
fn load<T: Json + Owned>(file: cli.File) -> T {
  contents = io.read(file.path()) catch e { fail BadInput { message: "{e.unquoted()}" } }
  json.decode_strict<T>(contents) catch e {
    fail bad_input(file, if e.path.is_empty() { "{e.reason}" } else { "{e.path}: {e.reason}" })
  }
}

fn load_labeler(files: Files) -> Labeler {
  app = load<App>(files.app)
  store = load<Store>(files.store)
  Labeler(app, store) catch refusal {
    match refusal {
      :bad_app(e) => fail bad_input(files.app, e.message)
      :bad_store(e) => fail bad_input(files.store, e.message)
    }
  }
}

fn answer(command: Command, labeler: Labeler, brand: Brand) -> List<Text> {
  match command {
    :label(_) => report.label_lines(labeler.label(brand))
  }
}

// Nothing is printed until every file has been accepted.
fn run(command: Command) -> Text {
  labeler = load_labeler(command.files())
  var output = ""
  for file in command.files().brands {
    brand = load<Brand>(file)
    lines = answer(command, labeler, brand) catch e { fail bad_input(file, e.message) }
    if not output.is_empty() { output.add("\n") }
    for line in ["{brand.name} ({labeler.store.name})"] + report.indented(lines) {
      output.add("{printf.replace_control_chars(line)}\n")
    }
  }

  output
}

fn main() -> u8 {
  command = cli.read<Command>("labels") catch e { return cli.report(e) }
  output = run(command) catch e {
    return io.report(2, "labels: {system.unquoted_line(e.message)}")
  }

  io.write_stdout(output) catch e { return io.report(3, "labels: output was lost: {e}") }
  0
}
