// Compares what a client has declared to a store with the label that the app calls for.
import json { Json }
import ./definitions { Topic }
import ./label { Label }

pub data Declaration { data_type: Text, purpose: Text, linked: Bool }

pub Declaration is Json

pub fn Declaration.topic(self) -> Topic { Topic { data_type: @data_type, purpose: @purpose } }

pub data Finding { topic: Topic, problem: Problem }

pub type Problem = missing | missing_link | needless | needless_link | repeated

// Lists each finding once: those on the label first, and then the rest as they were declared.
pub fn findings(label: Label, declared: [Declaration]) -> List<Finding> {
  claim every finding: Finding { result.has(finding) == is_true(label, declared, finding) }
  claim result.all_distinct(finding => finding)

  // A client passes by saying just what the label says, and in no other way.
  claim result.is_empty() == says_exactly(label, declared) by {
    exact_means_no_finding(label, declared)
    prove if not result.is_empty() { is_true(label, declared, result[0]) }
  }

  by_topic = declared.group_by(declaration => declaration.topic())
  topics = label.keys() + by_topic.keys().filter(topic => not label.has(topic))
  var found = List<Finding>()
  prove topics.all_distinct(topic => topic)
  for at, topic in topics {
    invariant found.all_distinct(finding => finding)
    invariant every finding: Finding {
      found.has(finding) == (topics[..at].has(finding.topic) and is_true(label, declared, finding))
    }

    prove (by_topic.get(topic) else []).size == times_declared(declared, topic)
    problems = problems_with(label, topic, by_topic.get(topic) else [])
    prove every problem: Problem {
      problems.has(problem) == is_true(label, declared, Finding { topic, problem })
    }

    found.append(problems.map(problem => Finding { topic, problem }))
  }

  found
}

// `declared` has only the declarations of this topic.
fn problems_with(label: Label, topic: Topic, declared: [Declaration]) -> List<Problem> {
  claim result.all_distinct(problem => problem)

  var problems = List<Problem>()
  if label.get(topic) is some(disclosure) {
    if declared.is_empty() { problems.push(:missing) }
    if declared.any(declaration => declaration.linked != disclosure.is_linked()) {
      problems.push(if disclosure.is_linked() { :missing_link } else { :needless_link })
    }
  } else {
    problems.push(:needless)
  }

  if declared.size > 1 { problems.push(:repeated) }
  problems
}

pub spec fn is_true(label: Label, declared: [Declaration], finding: Finding) -> Bool {
  topic = finding.topic
  times = times_declared(declared, topic)
  match finding.problem {
    :missing => label.has(topic) and times == 0
    :needless => not label.has(topic) and times > 0
    :repeated => times > 1
    :missing_link => label.get(topic) is some(disclosure)
      and disclosure.link is not none
      and declares(declared, topic, false)
    :needless_link => label.get(topic) is some(disclosure)
      and disclosure.link is none
      and declares(declared, topic, true)
  }
}

// Each line of the label is declared once, with the right link, and nothing else is declared.
pub spec fn says_exactly(label: Label, declared: [Declaration]) -> Bool {
  (every topic, disclosure in label { declares(declared, topic, disclosure.link is not none) })
    and every declaration in declared {
      topic = Topic { data_type: declaration.data_type, purpose: declaration.purpose }
      label.get(topic) is some(disclosure)
        and declaration.linked == (disclosure.link is not none)
        and times_declared(declared, topic) == 1
    }
}

spec fn times_declared(declared: [Declaration], topic: Topic) -> Int {
  declared.count(each => each.data_type == topic.data_type and each.purpose == topic.purpose)
}

spec fn declares(declared: [Declaration], topic: Topic, linked: Bool) -> Bool {
  declared.has(Declaration { data_type: topic.data_type, purpose: topic.purpose, linked })
}

proof fn exact_means_no_finding(label: Label, declared: [Declaration]) {
  claim says_exactly(label, declared)
    == every finding: Finding { not is_true(label, declared, finding) }

  if every finding: Finding { not is_true(label, declared, finding) } {
    prove every topic: Topic {
      not is_true(label, declared, Finding { topic, problem: :missing })
        and not is_true(label, declared, Finding { topic, problem: :missing_link })
        and not is_true(label, declared, Finding { topic, problem: :needless })
        and not is_true(label, declared, Finding { topic, problem: :needless_link })
        and not is_true(label, declared, Finding { topic, problem: :repeated })
    }
  }
}
