import ./label { label_of }
import ./samples

// The label has linked taps for analytics, among others.
fn problems(declared: [Declaration]) -> List<Text> {
  label = label_of(samples.app(), samples.brand(["accounts"], ["metrics"]))
  found = findings(label, samples.store(), declared)
  found.map(finding => "{finding.problem} {finding.topic.data_type}")
}

fn correct() -> List<Declaration> {
  [
    Declaration { data_type: "Product Interaction", purpose: "Analytics", linked: true },
    Declaration { data_type: "Crash Data", purpose: "App Functionality", linked: false },
    Declaration { data_type: "User ID", purpose: "App Functionality", linked: true },
    Declaration { data_type: "Email Address", purpose: "App Functionality", linked: true },
  ]
}

test "the right declarations pass, in any order" {
  expect problems(correct()).is_empty() and problems(correct().reversed()).is_empty()
}

test "declaring nothing leaves the whole label missing" {
  expect problems([]) == [
    "missing Email Address",
    "missing User ID",
    "missing Product Interaction",
    "missing Crash Data",
  ]
}

test "the wrong purpose is both missing and needless" {
  var declared = correct()
  declared[1].purpose = "Analytics"
  expect problems(declared) == ["missing Crash Data", "needless Crash Data"]
}

test "a link can be missing or needless" {
  var declared = correct()
  declared[0].linked = false
  declared[1].linked = true
  expect problems(declared) == ["missing_link Product Interaction", "needless_link Crash Data"]
}

test "a right declaration doesn't excuse a wrong one beside it" {
  expect problems(correct() + [Declaration { ..correct()[0], linked: false }])
    == ["missing_link Product Interaction", "repeated Product Interaction"]
}

test "a type that the store doesn't have is needless" {
  stray = Declaration { data_type: "Shoe Size", purpose: "Analytics", linked: false }
  expect problems(correct() + [stray, stray]) == ["needless Shoe Size", "repeated Shoe Size"]
}

test "a mistake that's made three times is one finding" {
  wrong = Declaration { ..correct()[0], linked: false }
  expect problems([wrong] + correct()[1..] + [wrong, wrong])
    == ["missing_link Product Interaction", "repeated Product Interaction"]
}
