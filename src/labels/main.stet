// labels COMMAND APP STORE BRAND...
//
// Reads the descriptions, asks the library about each brand, and prints the answers.
import cli
import io
import json { Json }
import printf
import privacy { App, Brand, Labeler, Store }
import system
import ./report

// Derives the privacy label for each brand of an app.
type Command =
  | label(Files)  // print each label, with the path behind each disclosure
  // compare what each client declared with its label, and exit with 1 if they differ
  | check(Files)
  | drops(Files)  // name what to remove to drop each disclosure, or stop its sharing or tracking
  | trace(Files)  // say whether each kind of data leaves the phone, and where it's linked

data Files { app: cli.File, store: cli.File, brands: Brands }

type Brands = List<cli.File> where it.size > 0, "name at least one brand's file"

Command is cli.Cli
Files is cli.Cli { app as "APP", store as "STORE", brands as "BRAND" }

fn Command.files(self) -> read Files {
  match self {
    :label(files) | :check(files) | :drops(files) | :trace(files) => files
  }
}

data BadInput { message: Text }

fn bad_input(file: cli.File, reason: Str) -> BadInput {
  BadInput { message: "{file.text()}: {reason}" }
}

// An unknown field is refused, since a misspelled "sends" would otherwise hide a disclosure.
fn load<T: Json + Owned>(file: cli.File) -> T {
  contents = io.read(file.path()) catch e { fail BadInput { message: "{e.unquoted()}" } }
  json.decode_strict<T>(contents) catch e {
    fail bad_input(file, if e.path.is_empty() { "{e.reason}" } else { "{e.path}: {e.reason}" })
  }
}

fn load_labeler(files: Files) -> Labeler {
  app = load<App>(files.app)
  store = load<Store>(files.store)
  Labeler(app, store) catch refusal {
    match refusal {
      :bad_app(e) => fail bad_input(files.app, e.message)
      :bad_store(e) => fail bad_input(files.store, e.message)
    }
  }
}

data Answer { lines: List<Text>, has_findings: Bool = false }

fn answer(command: Command, labeler: Labeler, brand: Brand) -> Answer {
  match command {
    :label(_) => Answer { lines: report.label_lines(labeler.label(brand)) }
    :check(_) => {
      audit = labeler.check(brand)
      Answer { lines: report.audit_lines(audit), has_findings: not audit.findings.is_empty() }
    }
    :drops(_) => Answer { lines: report.removal_lines(labeler.removals(brand)) }
    :trace(_) => Answer { lines: report.fate_lines(labeler.fates(brand)) }
  }
}

// Nothing is printed until every file has been accepted.
fn answer_all(command: Command) -> Answer {
  labeler = load_labeler(command.files())
  var all = Answer { lines: [] }
  for file in command.files().brands {
    brand = load<Brand>(file)
    one = answer(command, labeler, brand) catch e { fail bad_input(file, e.message) }
    if not all.lines.is_empty() { all.lines.push("") }
    all.lines.push("{brand.name} ({labeler.store.name})")
    all.lines.append(report.indented(one.lines))
    if one.has_findings { all.has_findings = true }
  }

  all
}

fn main() -> u8 {
  command = cli.read<Command>("labels") catch e { return cli.report(e) }
  all = answer_all(command) catch e {
    return io.report(2, "labels: {system.unquoted_line(e.message)}")
  }

  // Names come from clients' files, so they mustn't be able to forge a line.
  output = all.lines.map(line => "{printf.replace_control_chars(line)}\n").join("")
  io.write_stdout(output) catch e { return io.report(3, "labels: output was lost: {e}") }
  if all.has_findings { 1 } else { 0 }
}
