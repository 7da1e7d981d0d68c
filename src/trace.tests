import ./app { Module }
import ./brand { Brand }
import ./model
import ./samples

pub fn trace_of(app: App, brand: Brand) -> Trace { trace(app, brand.enabled_modules(app)) }

fn state(app: App, features: List<Text>, module: Str, data: Str) -> Str {
  traced = trace_of(app, samples.brand(features, ["metrics", "ad_network"]))
  place = Place { module, data }
  if traced.is_linked(place) {
    "linked"
  } else if traced.holds(place) {
    "unlinked"
  } else {
    "absent"
  }
}

test "data doesn't pass through a disabled module" {
  app = samples.app()
  expect state(app, ["store_finder"], "ad_network", "interests") == "absent"
  expect state(app, ["store_finder"], "maps", "position") == "absent"
  expect state(app, ["ads"], "ad_network", "interests") == "absent"
}

test "data that's joined to an identifier stays linked downstream" {
  app = samples.app()
  expect state(app, [], "metrics", "taps") == "unlinked"
  expect state(app, ["accounts"], "metrics", "taps") == "linked"
  expect state(app, ["accounts"], "shell", "taps") == "unlinked"
}

test "a message links what's in it, and a service can join two messages" {
  app = samples.app()
  expect state(app, ["ads", "shop"], "banners", "interests") == "unlinked"
  expect state(app, ["ads", "shop"], "ad_network", "interests") == "linked"
  expect state(app, ["shop"], "backend", "orders") == "unlinked"
  expect state(app, ["shop", "accounts"], "backend", "orders") == "linked"
}

test "a declared step removes a link, until the data is joined again" {
  var app = samples.app()
  expect state(app, ["shop", "accounts"], "events", "orders") == "linked"
  expect state(app, ["shop", "accounts"], "metrics", "orders") == "unlinked"
  app.modules["metrics"].combines.push(Combination { data: ["taps", "orders"] })
  expect state(app, ["shop", "accounts"], "metrics", "orders") == "linked"
}

test "a message doesn't link data that its sender lacks" {
  var app = samples.app()
  app.modules["login"].sends.push(Send { data: ["email", "crashes"], to: "crash_desk" })
  expect state(app, ["accounts"], "crash_desk", "email") == "linked"
  expect state(app, ["accounts"], "crash_desk", "crashes") == "unlinked"
}

test "data that's made from linked data is linked, and an identifier can be made" {
  var app = samples.app()
  app.modules["events"].combines.push(Combination { data: ["taps"], makes: "interests" })
  app.modules["shell"].combines.push(Combination { data: ["crashes"], makes: "ad_id" })
  expect state(app, [], "events", "interests") == "unlinked"
  expect state(app, ["accounts"], "events", "interests") == "linked"
  expect state(app, [], "shell", "ad_id") == "linked"
}

test "a link that arises at the receiver spreads to the rest of a message, but not to its sender" {
  var app = samples.app()
  app.modules["shell"].sends.push(Send { data: ["taps", "crashes"], to: "backend" })
  app.modules["backend"].combines.push(Combination { data: ["account_id", "taps"] })
  expect state(app, ["accounts"], "backend", "taps") == "linked"
  expect state(app, ["accounts"], "backend", "crashes") == "linked"
  expect state(app, ["accounts"], "shell", "crashes") == "unlinked"
  expect state(app, [], "backend", "crashes") == "unlinked"
}

test "a message is joined on the phone too, and the link names its sender" {
  var app = samples.app()
  app.modules["shell"].sends.push(Send { data: ["taps", "crashes"], to: "events" })
  app.modules["events"].sends.push(Send { data: ["crashes"], to: "crash_desk" })
  traced = trace_of(app, samples.brand(["accounts"]))
  link = traced.link_to(Place { module: "crash_desk", data: "crashes" }) else panic("it's linked")
  expect link.spread.hops.map(hop => hop.how) == [:joined, :sent_together("shell"), :sent]
}

test "a join at a sender names the receiver, unless another step there joins the same data" {
  var app = samples.session_app()
  app.modules["mailer"] = Module { runs: :outside, always_on: true, purposes: ["run"] }
  app.modules["backend"].sends.push(Send { data: ["session", "position"], to: "mailer" })
  expect last_step_to_position(app) == :sent_together("gps")
  app.modules["gps"].sends[0].data = ["position"]
  expect last_step_to_position(app) == :sent_together_to("mailer")
  app.modules["backend"].combines.push(Combination { data: ["session", "position"] })
  expect last_step_to_position(app) == :joined
}

fn last_step_to_position(app: App) -> hops.How? {
  traced = trace_of(app, samples.brand(["accounts", "finder"]))
  link = try traced.link_to(Place { module: "backend", data: "position" })
  link.spread.hops.last()?.how
}

test "a message doesn't pass on the link of data that its sender lacks" {
  var app = samples.app()
  app.modules["shell"].sends.push(Send { data: ["orders", "crashes"], to: "backend" })
  expect state(app, ["accounts", "shop"], "backend", "orders") == "linked"
  expect state(app, ["accounts", "shop"], "backend", "crashes") == "unlinked"
}

test "making an identifier links its parts, whether or not it's also in their group" {
  var app = samples.app()
  app.modules["crash_desk"].combines.push(Combination { data: ["crashes"], makes: "ad_id" })
  expect state(app, [], "crash_desk", "ad_id") == "linked"
  expect state(app, [], "crash_desk", "crashes") == "linked"
  expect state(app, [], "shell", "crashes") == "unlinked"
  app.modules["crash_desk"].combines[0].data.push("ad_id")
  expect state(app, [], "crash_desk", "crashes") == "linked"
}

test "plain data that's made, and is linked some other way, doesn't link its parts" {
  var app = samples.app()
  app.modules["banners"].combines.push(Combination { data: ["ad_id", "interests"] })
  expect state(app, ["ads", "shop"], "banners", "interests") == "linked"
  expect state(app, ["ads", "shop"], "banners", "orders") == "unlinked"
}

test "a link is explained from where its identifier was collected" {
  app = samples.app()
  traced = trace_of(app, samples.brand(["accounts"], ["metrics"]))
  link = traced.link_to(Place { module: "metrics", data: "taps" }) else panic("it's linked")
  expect link.identifier.start == Place { module: "login", data: "account_id" }
  expect (link.identifier.hops + link.spread.hops).map(hop => hop.how) == [:sent, :joined, :sent]
}

test "the random apps often have a link that comes by a join at a message's receiver" {
  worlds = List.filled_by(200, seed => model.random_world(u64(seed)))
  expect worlds.count(world => {
    traced = trace_of(world.app, world.brand)
    traced.linked.arrivals.any(
      (_, arrival) => arrival is some(hop) and hop.how is :sent_together(_)
    )
  }) >= 20
}

test "the random apps often have a link that comes by a join at a message's sender" {
  worlds = List.filled_by(200, seed => model.random_world(u64(seed)))
  expect worlds.count(world => {
    traced = trace_of(world.app, world.brand)
    traced.linked.arrivals.any(
      (_, arrival) => arrival is some(hop) and hop.how is :sent_together_to(_)
    )
  }) >= 20
}

test "data is held and linked just where the model says, on the phone too" (seed: u64) {
  for world in model.worlds(seed) {
    traced = trace_of(world.app, world.brand)
    expect Map.of(traced.places(), place => ((place.module, place.data), traced.is_linked(place)))
      == world.state()
  }
}
