// Cuts an app down to what matters for one topic. cut_search.stet follows that topic's data many
// times, both for a joint drop and for `services_dropping`, and this makes each time cheap.
part proofs/narrow

import graph
import ./app { App, Combination, Module, Send }
import ./definitions { Store, Topic }
import ./edition { Edition }
import ./hops { Hop, Place, is_described }
import ./reach { Route }
import ./trace { Trace, every_real_path_is_followed, is_real_path }

// Keeps what moves the topic's data and whatever that's made from. That data gets to the same
// places as before, but its links may be lost.
pub fn narrowed(traced: Trace, store: Store, topic: Topic) -> App {
  proved require store.data_types.has(topic.data_type)
  proved require every name in traced.enabled { traced.app.modules.has(name) }

  claim keeps_the_topic(result, traced, store, topic)
  claim identical(result.features, traced.app.features)

  app = traced.app
  needed = with_ingredients(app, store.data_types[topic.data_type])
  var modules = Map<Text, Module>()
  places = traced.places()
  for at, place in places {
    invariant every done in places[..at] {
      if needed.has(done.data) { modules.has(done.module) }
    }

    invariant every name, cut in modules {
      app.modules.get(name) is some(module) and is_cut_module(cut, module, needed)
    }

    if needed.has(place.data) and not modules.has(place.module) {
      modules[place.module] = narrowed_module(app.modules[place.module], needed)
    }
  }

  cut = App { data: app.data, modules, features: app.features }
  proof a_cut_keeps_the_topic(cut, traced, needed, store, topic)
  cut
}

fn with_ingredients(app: App, wanted: [Text]) -> Set<Text> {
  claim every data in wanted { result.has(data) }
  claim has_its_ingredients(result, app)

  parts = ingredients(app)
  graph.reachable(wanted, made => parts.get(made) else [])
}

// Lists what each kind of data is directly made from, in any module.
fn ingredients(app: App) -> Map<Text, List<Text>> {
  claim every _, module in app.modules { lists_parts(result, module.combines) }

  var parts = Map<Text, List<Text>>()
  for _, module in app.modules {
    spec before = parts
    for at, combination in module.combines {
      invariant lists_parts(parts, module.combines[..at])
      invariant every made, listed in before {
        parts.get(made) is some(now) and every part in listed { now.has(part) }
      }

      if combination.makes is some(made) { parts.get_or_insert(made, []).extend(combination.data) }
    }
  }

  parts
}

spec fn lists_parts(parts: Map<Text, List<Text>>, combines: [Combination]) -> Bool {
  every combination in combines {
    if combination.makes is some(made) {
      parts.get(made) is some(listed) and every part in combination.data { listed.has(part) }
    }
  }
}

fn narrowed_module(module: Module, needed: Set<Text>) -> Module {
  claim is_cut_module(result, module, needed)

  Module {
    ..module,
    collects: module.collects.filter(data => needed.has(data)),
    combines: module.combines.filter(each => each.makes is some(made) and needed.has(made)),
    sends: module.sends.filter_map(send => {
      data = send.data.filter(name => needed.has(name))
      if data.is_empty() { none } else { Send { data, to: send.to, unlinked_by: send.unlinked_by } }
    }),
  }
}

pub spec fn keeps_the_topic(cut: App, traced: Trace, store: Store, topic: Topic) -> Bool {
  every edition: Edition {
    if is_within(edition, traced) {
      Edition { ..edition, app: cut }.discloses(store, topic) == edition.discloses(store, topic)
    }
  }
}

// The edition has the traced app, and turns on no more of it.
pub spec fn is_within(edition: Edition, traced: Trace) -> Bool {
  identical(edition.app, traced.app) and every name: Text {
    if edition.is_on(name) { traced.enabled.has(name) }
  }
}

spec fn sends(module: Module, data: Text, to: Text, step: Text?) -> Bool {
  any send in module.sends {
    send.to == to and send.unlinked_by == step and send.data.has(data)
  }
}

spec fn makes(module: Module, made: Text, part: Text) -> Bool {
  any combination in module.combines { combination.makes == made and combination.data.has(part) }
}

spec fn has_its_ingredients(needed: Set<Text>, app: App) -> Bool {
  every _, module in app.modules {
    every made in needed {
      every part: Text {
        if makes(module, made, part) { needed.has(part) }
      }
    }
  }
}

// The two modules do the same with the needed data.
spec fn is_cut_module(cut: Module, module: Module, needed: Set<Text>) -> Bool {
  opaque
  cut.runs == module.runs
    and cut.always_on == module.always_on
    and cut.purposes == module.purposes
    and every data in needed {
      cut.collects.has(data) == module.collects.has(data)
        and (every to: Text {
          every step: Text? { sends(cut, data, to, step) == sends(module, data, to, step) }
        })
        and every part: Text { makes(cut, data, part) == makes(module, data, part) }
    }
}
