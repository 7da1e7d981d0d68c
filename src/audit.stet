// Compares what a client has declared to a store with the label that the app calls for.
part proofs/audit

import json { Json }
import ./definitions { Mark, Store, Topic }
import ./label { Disclosure, Label }

pub data Declaration {
  data_type: Text,
  purpose: Text,
  linked: Bool,
  shared: Bool = false,
  tracking: Bool = false,
}

pub Declaration is Json

pub fn Declaration.topic(self) -> Topic { Topic { data_type: @data_type, purpose: @purpose } }

fn Declaration.has(self, mark: Mark) -> Bool {
  match mark {
    :shared => @shared
    :tracking => @tracking
  }
}

pub data Finding { topic: Topic, problem: Problem }

pub type Problem =
  | missing
  | missing_link
  | needless
  | needless_link
  | missing_sharing
  | needless_sharing
  | missing_tracking
  | needless_tracking
  | repeated

// Lists each finding once: those on the label first, and then the rest as they were declared.
pub fn findings(label: Label, store: Store, declared: [Declaration]) -> List<Finding> {
  claim every finding: Finding {
    result.has(finding) == is_true(label, store, declared, finding)
  }

  claim result.all_distinct(finding => finding)

  // A client passes by saying just what the label says, and in no other way.
  claim result.is_empty() == says_exactly(label, store, declared) by {
    exact_means_no_finding(label, store, declared)
    prove if not result.is_empty() { is_true(label, store, declared, result[0]) }
  }

  by_topic = grouped(declared)
  topics = label.keys() + by_topic.keys().filter(topic => not label.has(topic))
  var found = List<Finding>()
  prove topics.all_distinct(topic => topic)
  for at, topic in topics {
    invariant found.all_distinct(finding => finding)
    invariant every finding: Finding {
      found.has(finding)
        == (topics[..at].has(finding.topic) and is_true(label, store, declared, finding))
    }

    problems = problems_with(label, store, topic, by_topic.get(topic) else [])
    prove every problem: Problem {
      problems.has(problem) == is_true(label, store, declared, Finding { topic, problem })
    }

    found.append(problems.map(problem => Finding { topic, problem }))
  }

  found
}

// The group has the declarations of this topic, and no others.
spec fn is_group_of(group: [Declaration], declared: [Declaration], topic: Topic) -> Bool {
  opaque
  group.size == times_declared(declared, topic) and every each: Declaration {
    group.has(each) == (declared.has(each) and is_about(each, topic))
  }
}

fn grouped(declared: [Declaration]) -> Map<Topic, List<Declaration>> {
  claim every topic: Topic { is_group_of(result.get(topic) else [], declared, topic) }
  claim every _, group in result { group.size > 0 }

  declared.group_by(declaration => declaration.topic())
}

// `declared` has only the declarations of this topic.
fn problems_with(
  label: Label,
  store: Store,
  topic: Topic,
  declared: [Declaration],
) -> List<Problem> {
  proved require label.has(topic) or declared.size > 0

  claim result.all_distinct(problem => problem)
  claim every all: List<Declaration> {
    if is_group_of(declared, all, topic) {
      every problem: Problem {
        result.has(problem) == is_true(label, store, all, Finding { topic, problem })
      }
    }
  }

  var problems = List<Problem>()
  if label.get(topic) is some(disclosure) {
    if declared.is_empty() { problems.push(:missing) }
    if declared.any(declaration => declaration.linked != disclosure.is_linked()) {
      problems.push(if disclosure.is_linked() { :missing_link } else { :needless_link })
    }

    if misstates(declared, store, disclosure, :shared) {
      problems.push(if disclosure.has(:shared) { :missing_sharing } else { :needless_sharing })
    }

    if misstates(declared, store, disclosure, :tracking) {
      problems.push(if disclosure.has(:tracking) { :missing_tracking } else { :needless_tracking })
    }
  } else {
    problems.push(:needless)
  }

  if declared.size > 1 { problems.push(:repeated) }
  problems
}

// An answer to a question that the store doesn't ask can't be wrong.
fn misstates(declared: [Declaration], store: Store, disclosure: Disclosure, mark: Mark) -> Bool {
  store.asks(mark) and declared.any(declaration => declaration.has(mark) != disclosure.has(mark))
}

pub spec fn is_true(label: Label, store: Store, declared: [Declaration], finding: Finding) -> Bool {
  topic = finding.topic
  times = times_declared(declared, topic)
  match finding.problem {
    :missing => label.has(topic) and times == 0
    :needless => not label.has(topic) and times > 0
    :repeated => times > 1
    :missing_link => label.get(topic) is some(disclosure)
      and disclosure.link is not none
      and declares(declared, topic, false)
    :needless_link => label.get(topic) is some(disclosure)
      and disclosure.link is none
      and declares(declared, topic, true)
    :missing_sharing => answers_wrongly(label, store, declared, topic, :shared, false)
    :needless_sharing => answers_wrongly(label, store, declared, topic, :shared, true)
    :missing_tracking => answers_wrongly(label, store, declared, topic, :tracking, false)
    :needless_tracking => answers_wrongly(label, store, declared, topic, :tracking, true)
  }
}

// Each line of the label is declared once, with the right link and the right answer to each of the
// store's questions, and nothing else is declared.
pub spec fn says_exactly(label: Label, store: Store, declared: [Declaration]) -> Bool {
  (every topic, disclosure in label { declares(declared, topic, disclosure.link is not none) })
    and every declaration in declared {
      topic = Topic { data_type: declaration.data_type, purpose: declaration.purpose }
      label.get(topic) is some(disclosure)
        and declaration.linked == (disclosure.link is not none)
        and (if store.asks_sharing { declaration.shared == (disclosure.shared is not none) })
        and (if store.tracking_purposes.size > 0 {
          declaration.tracking == (disclosure.tracking is not none)
        })
        and times_declared(declared, topic) == 1
    }
}

spec fn times_declared(declared: [Declaration], topic: Topic) -> Int {
  declared.count(each => is_about(each, topic))
}

spec fn declares(declared: [Declaration], topic: Topic, linked: Bool) -> Bool {
  any each in declared { is_about(each, topic) and each.linked == linked }
}

// The store asks about the mark, and a declaration gives this answer where the label has the other.
spec fn answers_wrongly(
  label: Label,
  store: Store,
  declared: [Declaration],
  topic: Topic,
  mark: Mark,
  answer: Bool,
) -> Bool {
  store.asks(mark)
    and label.get(topic) is some(disclosure)
    and disclosure.has(mark) != answer
    and any each in declared { is_about(each, topic) and each.has(mark) == answer }
}

spec fn is_about(declaration: Declaration, topic: Topic) -> Bool {
  declaration.data_type == topic.data_type and declaration.purpose == topic.purpose
}
