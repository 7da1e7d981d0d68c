import ./inboxes { inboxes_of }
import ./samples

// Every hop from one place, with all of the app on.
fn all_hops(app: App, module: Str, data: Str) -> List<Hop> {
  hops_from(app, inboxes_of(app, Set.of(app.modules.keys())), Place { module, data })
}

fn targets(module: Str, data: Str) -> List<Text> {
  hops = all_hops(samples.app(), module, data)
  hops.map(hop => "{hop.how} {hop.to.module}.{hop.to.data}")
}

test "a message moves its data, and joins it to the rest of the message" {
  expect targets("login", "account_id")
    == ["sent_with backend.email", "sent backend.account_id", "sent events.account_id"]
}

test "a combination joins its data, and may make more" {
  expect targets("banners", "orders") == ["joined banners.position", "made banners.interests"]
}

test "a send that unlinks names its step" {
  hops = all_hops(samples.app(), "events", "orders")
  expect hops.map(hop => hop.how) == [:sent_unlinked("daily totals"), :joined, :joined]
}

test "data that a module doesn't pass on goes nowhere" {
  expect targets("scanner", "camera_frames").is_empty()
}

test "sends come first, then combinations, then joins at the receiver and at the sender" {
  var app = samples.session_app()
  app.modules["backend"].sends = [Send { data: ["session", "position"], to: "gps" }]
  app.modules["backend"].combines = [Combination { data: ["session", "position"] }]
  expect all_hops(app, "backend", "position").map(hop => hop.how)
    == [:sent_with, :sent, :joined, :sent_together("gps"), :sent_together_to("gps")]
}
