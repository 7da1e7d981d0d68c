import ./app { App, Send }
import ./samples
import ./trace { trace }

fn label_of(app: App, features: List<Text>, services: List<Text>) -> Label {
  derive(trace(app, samples.brand(features, services).enabled_modules(app)), samples.store())
}

fn lines(label: Label) -> List<Text> {
  label.map((topic, disclosure) => "{topic.data_type}/{topic.purpose}/{disclosure.is_linked()}")
}

test "data that stays on the phone isn't disclosed" {
  expect lines(label_of(samples.app(), ["coupons", "store_finder", "ads"], []))
    == ["Crash Data/App Functionality/false"]
}

test "a label follows the store's order" {
  expect lines(label_of(samples.app(), ["accounts", "shop"], ["metrics"])) == [
    "Email Address/App Functionality/true",
    "User ID/App Functionality/true",
    "Purchase History/Analytics/false",
    "Purchase History/App Functionality/true",
    "Product Interaction/Analytics/true",
    "Crash Data/App Functionality/false",
  ]
}

test "a topic that arises both unlinked and linked is listed once, with the linked path" {
  var app = samples.app()
  app.modules["basket"].sends.insert(0, Send { data: ["orders"], to: "crash_desk" })
  label = label_of(app, ["accounts", "shop"], [])
  expect lines(label).filter(line => line.starts_with("Purchase"))
    == ["Purchase History/App Functionality/true"]
  disclosure = label[Topic { data_type: "Purchase History", purpose: "App Functionality" }]
  expect disclosure.path.hops.map(hop => hop.to.module) == ["backend"]
}
