// Words the library's answers for people, as lines of text.
import privacy {
  Audit, Disclosure, Drop, Fate, Finding, Hop, Label, Link, Problem, Removal, Route, Stop, Topic,
}

pub fn label_lines(label: Label) -> List<Text> {
  if label.is_empty() { return ["Nothing to disclose."] }
  var lines = List<Text>()
  for data_type, topics in label.keys().group_by(topic => topic.data_type) {
    lines.push(data_type)
    for topic in topics {
      disclosure = label[topic]
      lines.push("  {topic.purpose}, {summary(disclosure)}")
      lines.append(indented(indented(evidence(disclosure))))
    }
  }

  tracking = label.keys().filter(topic => label[topic].has(:tracking))
  if not tracking.is_empty() {
    data_types = Set.of(tracking.map(topic => topic.data_type))
    lines.push("Used to track: {data_types.keys().join(", ")}")
  }

  lines
}

pub fn audit_lines(checked: Audit) -> List<Text> {
  if checked.findings.is_empty() { return ["The declarations match the label."] }
  var lines = List<Text>()
  for finding in checked.findings {
    lines.push("{heading(finding.problem)}: {title(finding.topic)}")
    lines.append(indented(evidence_for(finding, checked.label)))
  }

  lines
}

fn evidence_for(finding: Finding, label: Label) -> List<Text> {
  match finding.problem {
    :missing => evidence(label[finding.topic])
    :missing_link => path_and_link(label[finding.topic])
    :missing_sharing => sharing_evidence(label[finding.topic])
    :missing_tracking => tracking_evidence(label[finding.topic])
    :needless | :needless_link | :needless_sharing | :needless_tracking | :repeated => []
  }
}

table heading(problem: Problem) -> Str {
  :missing           => "missing"
  :missing_link      => "missing link"
  :needless          => "needless"
  :needless_link     => "needless link"
  :missing_sharing   => "missing sharing"
  :needless_sharing  => "needless sharing"
  :missing_tracking  => "missing tracking"
  :needless_tracking => "needless tracking"
  :repeated          => "repeated"
}

pub fn removal_lines(removals: [Removal]) -> List<Text> {
  if removals.is_empty() { return ["Nothing to disclose."] }
  var lines = List<Text>()
  for removal in removals {
    lines.push(title(removal.topic))
    lines.push("  {advice(removal.drop)}")
    if not removal.dropping_services.is_empty() {
      lines.push("  to drop it, remove {as_services(removal.dropping_services).join(" or ")}")
    }

    if not removal.unlinking.is_empty() {
      lines.push("  to unlink it, remove {removal.unlinking.join(" or ")}")
    }

    if removal.stop_sharing is some(stop) { lines.push("  {advice_to_stop("sharing", stop)}") }
    if removal.stop_tracking is some(stop) { lines.push("  {advice_to_stop("tracking", stop)}") }
  }

  lines
}

fn advice(drop: Drop) -> Text {
  match drop {
    :any_of(features) => "to drop it, remove {features.join(" or ")}"
    :all_of(features) => "to drop it, remove {features.join(" and ")} together"
    :unavoidable => "it stays even with no features"
  }
}

fn advice_to_stop(activity: Str, stop: Stop) -> Text {
  names = stop.features + as_services(stop.services)
  if names.is_empty() { return "no one removal stops {activity}" }
  "to stop {activity}, remove {names.join(" or ")}"
}

fn as_services(names: [Text]) -> List<Text> { names.map(name => "service {name}") }

pub fn fate_lines(fates: Map<Text, Fate>) -> List<Text> {
  if fates.is_empty() { return ["Nothing is collected."] }
  fates.map(
    (data, Fate { services, linked_in }) => "{data}: {travel(services)}; {links(linked_in)}"
  )
}

fn travel(services: [Text]) -> Text {
  if services.is_empty() { "stays on the phone" } else { "held outside by {services.join(", ")}" }
}

fn links(modules: [Text]) -> Text {
  if modules.is_empty() { "never linked" } else { "linked in {modules.join(", ")}" }
}

fn title(topic: Topic) -> Text { "{topic.data_type} for {topic.purpose}" }

pub fn indented(lines: [Text]) -> List<Text> { lines.map(line => "  {line}") }

fn summary(disclosure: Disclosure) -> Text {
  var words: Text = if disclosure.is_linked() { "linked" } else { "not linked" }
  if disclosure.has(:shared) { words.add(", shared") }
  if disclosure.has(:tracking) { words.add(", tracking") }
  words
}

fn evidence(disclosure: Disclosure) -> List<Text> {
  path_and_link(disclosure) + sharing_evidence(disclosure) + tracking_evidence(disclosure)
}

fn path_and_link(disclosure: Disclosure) -> List<Text> {
  var lines: List<Text> = ["path: {story(disclosure.path)}"]
  if disclosure.link is some(link) { lines.push("link: {link_story(link)}") }
  lines
}

fn sharing_evidence(disclosure: Disclosure) -> List<Text> {
  shared = disclosure.shared else return []
  ["shared: {story(shared.path)}"]
}

fn tracking_evidence(disclosure: Disclosure) -> List<Text> {
  tracking = disclosure.tracking else return []
  ["tracking: {story(tracking.path)}", "tracking link: {link_story(tracking.link)}"]
}

fn link_story(link: Link) -> Text {
  if link.spread.hops.is_empty() { return "{link.spread.start.data} is an identifier" }
  story(Route { ..link.identifier, hops: link.identifier.hops + link.spread.hops })
}

fn story(route: Route) -> Text {
  var story = "{route.start.module} collects {route.start.data}"
  for hop in route.hops { story.add("; {step(hop)}") }
  story
}

fn step(hop: Hop) -> Text {
  Hop { from, to, how } = hop
  match how {
    :sent => "{from.module} sends {from.data} to {to.module}"
    :sent_unlinked(by) => "{from.module} sends {from.data} to {to.module}, unlinked by {by}"
    :sent_with => "{from.module} sends {from.data} with {to.data} to {to.module}"
    :made => "{from.module} makes {to.data} from {from.data}"
    :joined => "{from.module} joins {from.data} to {to.data}"
    :sent_together(by) => "{from.module} joins {from.data} to {to.data}, sent together by {by}"
    :sent_together_to(receiver) =>
      "{from.module} joins {from.data} to {to.data}, sent together to {receiver}"
  }
}
