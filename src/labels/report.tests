// The proofs end at the library's answers. These tests read the printed lines back, to see that
// they say the same.
import privacy { Labeler }
import ../model

const tracked_heading: Str = "Used to track: "

// Gives the words that follow each topic on a printed label.
fn read_label(lines: [Text]) -> List<(Topic, Text)> {
  if lines == ["Nothing to disclose."] { return [] }
  var topics = List<(Topic, Text)>(), data_type: Text = ""
  for line in lines.filter(line => not line.starts_with("    ")) {
    if line.starts_with(tracked_heading) { continue }
    match line.trim().cut_text(", ") {
      (heading, none) => data_type = heading
      (purpose, some(words)) => topics.push((Topic { data_type, purpose }, words))
    }
  }

  topics
}

fn read_names(words: Str, separator: Str) -> List<Text> {
  words.split_text(separator).map(name => copy name)
}

fn read_drop(line: Str) -> Drop {
  if line == "  it stays even with no features" { return :unavoidable }
  names = line.strip_prefix("  to drop it, remove ") else panic("the line is advice")
  together = names.strip_suffix(" together") else return :any_of(read_names(names, " or "))
  :all_of(read_names(together, " and "))
}

fn read_stop(line: Str, activity: Str) -> Stop? {
  if line == "  no one removal stops {activity}" { return Stop { features: [], services: [] } }
  names = read_names(try line.strip_prefix("  to stop {activity}, remove "), " or ")
  count = names.find_where(name => name.starts_with("service ")) else names.size
  Stop {
    features: names[..count],
    services: names[count..].map(name => copy name.trim_prefix("service ")),
  }
}

fn read_removals(lines: [Text]) -> List<Removal> {
  var removals = List<Removal>()
  for at, line in lines {
    if line.cut_text(" for ") is (data_type, some(purpose)) {
      topic = Topic { data_type, purpose }
      removals.push(Removal { topic, drop: read_drop(lines[at + 1]), unlinking: [] })
    } else if line.strip_prefix("  to drop it, remove service ") is some(names) {
      expect lines[at - 1] == "  it stays even with no features"
      removals[removals.size - 1].dropping_services = read_names(names, " or service ")
    } else if line.strip_prefix("  to unlink it, remove ") is some(names) {
      removals[removals.size - 1].unlinking = read_names(names, " or ")
    } else if read_stop(line, "sharing") is some(stop) {
      removals[removals.size - 1].stop_sharing = stop
    } else if read_stop(line, "tracking") is some(stop) {
      removals[removals.size - 1].stop_tracking = stop
    }
  }

  removals
}

test "a printed label has the model's topics, links and marks" (seed: u64) {
  for world in model.worlds(seed) {
    label = Labeler(world.app, world.store).label(world.brand)
    expect read_label(label_lines(label)) == world.label().map((topic, is_linked) => {
      var words: List<Text> = [if is_linked { "linked" } else { "not linked" }]
      if world.marks(topic, :shared) { words.push("shared") }
      if world.marks(topic, :tracking) { words.push("tracking") }
      (topic, words.join(", "))
    })
  }
}

test "a printed label ends with the types that are used to track, if any are" (seed: u64) {
  for world in model.worlds(seed) {
    lines = label_lines(Labeler(world.app, world.store).label(world.brand))
    tracked = world.store.data_types.keys().filter(
      data_type => world.store.purposes.any(
        (purpose, _) => world.marks(Topic { data_type, purpose }, :tracking)
      )
    )
    expect lines.count(line => line.starts_with(tracked_heading)) == min(tracked.size, 1)
    if not tracked.is_empty() { expect lines.last() == tracked_heading + tracked.join(", ") }
  }
}

test "printed advice leaves nothing out" (seed: u64) {
  for world in model.worlds(seed) {
    removals = Labeler(world.app, world.store).removals(world.brand)
    expect read_removals(removal_lines(removals)) == removals
  }
}
