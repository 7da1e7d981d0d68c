import ./samples

fn targets(module: Str, data: Str) -> List<Text> {
  hops = hops_from(samples.app(), Place { module, data })
  hops.map(hop => "{hop.how} {hop.to.module}.{hop.to.data}")
}

test "a message moves its data, and joins it to the rest of the message" {
  expect targets("login", "account_id")
    == ["sent_with backend.email", "sent backend.account_id", "sent events.account_id"]
}

test "a combination joins its data, and may make more" {
  expect targets("banners", "orders") == ["joined banners.position", "made banners.interests"]
}

test "a send that unlinks names its step" {
  hops = hops_from(samples.app(), Place { module: "events", data: "orders" })
  expect hops.map(hop => hop.how) == [:sent_unlinked("daily totals"), :joined, :joined]
}

test "data that a module doesn't pass on goes nowhere" {
  expect targets("scanner", "camera_frames").is_empty()
}
