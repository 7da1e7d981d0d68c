import ./app { Module, Send }

fn at(module: Str) -> Place { Place { module, data: "d" } }

// Each edge is a send between two modules, whose names are single letters.
fn app_of(edges: [Str]) -> App {
  var app = App { data: Map(), modules: Map() }
  for edge in edges {
    edit module = app.modules.get_or_insert(edge[..1], Module { runs: :phone })
    module.sends.push(Send { data: ["d"], to: edge[1..] })
  }

  app
}

test "a route is a shortest one, even among cycles" {
  app = app_of(["ab", "ba", "bc", "cd", "db", "ad", "de", "fa"])
  reach = search(app, :moves, [at("a")], _ => true)
  expect reach.arrivals.keys().map(place => place.module) == ["a", "b", "d", "c", "e"]
  expect reach.route_to(at("e")).hops.map(hop => hop.to.module) == ["d", "e"]
  expect reach.route_to(at("a")) == Route { start: at("a"), hops: [] }
}

test "a search goes around a hop that isn't open" {
  app = app_of(["ab", "bz", "ac", "cd", "dz"])
  reach = search(app, :moves, [at("a")], hop => hop.to.module != "b")
  expect not reach.has(at("b"))
  expect reach.route_to(at("z")).hops.map(hop => hop.to.module) == ["c", "d", "z"]
}
