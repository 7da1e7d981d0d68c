// The single steps by which data, or a link to a person, gets from one place to the next.
import ./app { App, Combination, Send }

// One kind of data, in one module.
pub data Place { module: Text, data: Text }

pub data Hop { from: Place, to: Place, how: How }

pub type How =
  | sent
  | sent_unlinked(Text)  // This holds the name of the step that removes the link.
  | made
  | joined
  | sent_with  // The two kinds of data are in one message, and `to` is at its receiver.
  | sent_together(Text)  // They're joined where they arrive in one message. This holds its sender.
  | sent_together_to(Text)  // They're joined in a service that sends both. This holds the receiver.

pub table moves_data(how: How) -> Bool {
  :sent or :sent_unlinked(_) or :made                                => true
  :joined or :sent_with or :sent_together(_) or :sent_together_to(_) => false
}

pub table passes_link(how: How) -> Bool {
  :sent or :made or :joined or :sent_with or :sent_together(_) or :sent_together_to(_) => true
  :sent_unlinked(_) => false
}

// The module whose send or combination this hop is part of.
pub fn Hop.source(self) -> Str {
  if @how is :sent_together(sender) { sender } else { @from.module }
}

// Whether the developers described this hop, whichever modules are enabled.
pub spec fn is_described(app: App, hop: Hop) -> Bool {
  app.modules.get(hop.source()) is some(module)
    and ((any send in module.sends { is_in_send(send, hop) })
      or (module.runs is :outside and any send in module.sends { is_joined_at_sender(send, hop) })
      or (any combination in module.combines { is_in_combination(app, combination, hop) }))
}

pub spec fn is_in_send(send: Send, hop: Hop) -> Bool {
  is_same_data = hop.from.data == hop.to.data
  hop.to.module == send.to and send.data.has(hop.from.data) and match hop.how {
    :sent => is_same_data and send.unlinked_by is none
    :sent_unlinked(step) => is_same_data and send.unlinked_by == step
    :sent_with => not is_same_data and send.data.has(hop.to.data) and send.unlinked_by is none
    :sent_together(_) => not is_same_data
      and send.data.has(hop.to.data)
      and send.unlinked_by is none
      and hop.from.module == send.to
    :made | :joined | :sent_together_to(_) => false
  }
}

spec fn is_joined_at_sender(send: Send, hop: Hop) -> Bool {
  hop.how == :sent_together_to(send.to)
    and send.unlinked_by is none
    and hop.to.module == hop.from.module
    and hop.to.data != hop.from.data
    and send.data.has(hop.from.data)
    and send.data.has(hop.to.data)
}

spec fn is_in_combination(app: App, combination: Combination, hop: Hop) -> Bool {
  is_made_identifier =
    combination.makes == hop.from.data and app.data.get(hop.from.data) is some(:identifier)
  hop.to.module == hop.from.module and match hop.how {
    :made => is_making(combination, hop)
    :joined => (combination.data.has(hop.from.data) or is_made_identifier)
      and hop.from.data != hop.to.data
      and combination.data.has(hop.to.data)
    :sent | :sent_unlinked(_) | :sent_with | :sent_together(_) | :sent_together_to(_) => false
  }
}

spec fn is_making(combination: Combination, hop: Hop) -> Bool {
  hop.how is :made
    and hop.to.module == hop.from.module
    and combination.data.has(hop.from.data)
    and combination.makes == hop.to.data
}

// Lists the hops that move data on from one place.
pub fn moves_from(app: App, from: Place) -> List<Hop> {
  claim every hop: Hop {
    result.has(hop) == (hop.from == from and is_described(app, hop) and moves_data(hop.how))
  }

  module = app.modules.get(from.module) else return []
  module.sends.flat_map(send => send_moves(send, from))
    + module.combines.flat_map(combination => combination_moves(combination, from))
}

// Lists the hops from one place, apart from the joins in its inbox and those of
// `sender_joins_from`.
pub fn hops_from(app: App, from: Place) -> List<Hop> {
  claim every hop: Hop {
    result.has(hop)
      == (hop.from == from
        and is_described(app, hop)
        and hop.how is not :sent_together(_) | :sent_together_to(_))
  }

  module = app.modules.get(from.module) else return []
  module.sends.flat_map(send => send_hops(send, from))
    + module.combines.flat_map(combination => combination_hops(app, combination, from))
}

// Lists the hops from one place in a service to the rest of each message that its data goes out in.
pub fn sender_joins_from(app: App, from: Place) -> List<Hop> {
  claim every hop: Hop {
    result.has(hop)
      == (hop.from == from and is_described(app, hop) and hop.how is :sent_together_to(_))
  }

  module = app.modules.get(from.module) else return []
  if module.runs is :phone { return [] }
  module.sends.flat_map(send => sender_joins(send, from))
}

fn sender_joins(send: Send, from: Place) -> List<Hop> {
  claim every hop: Hop {
    result.has(hop) == (hop.from == from and is_joined_at_sender(send, hop))
  }

  if send.unlinked_by is not none or not send.data.has(from.data) { return [] }
  hops_to_others(from, from.module, send.data, :sent_together_to(send.to))
}

fn send_moves(send: Send, from: Place) -> List<Hop> {
  claim every hop: Hop {
    result.has(hop) == (hop.from == from and is_in_send(send, hop) and moves_data(hop.how))
  }

  if not send.data.has(from.data) { return [] }
  how: How = if send.unlinked_by is some(step) { :sent_unlinked(step) } else { :sent }
  [Hop { from, to: Place { module: send.to, data: from.data }, how }]
}

fn send_hops(send: Send, from: Place) -> List<Hop> {
  claim every hop: Hop {
    result.has(hop)
      == (hop.from == from and is_in_send(send, hop) and hop.how is not :sent_together(_))
  }

  moves = send_moves(send, from)
  if moves.is_empty() or send.unlinked_by is not none { return moves }
  hops_to_others(from, send.to, send.data, :sent_with) + moves
}

fn combination_moves(combination: Combination, from: Place) -> List<Hop> {
  claim every hop: Hop {
    result.has(hop) == (hop.from == from and is_making(combination, hop))
  }

  made = combination.makes else return []
  if not combination.data.has(from.data) { return [] }
  [Hop { from, to: Place { module: from.module, data: made }, how: :made }]
}

fn combination_hops(app: App, combination: Combination, from: Place) -> List<Hop> {
  claim every hop: Hop {
    result.has(hop) == (hop.from == from and is_in_combination(app, combination, hop))
  }

  is_made_identifier = combination.makes == from.data and app.is_identifier(from.data)
  if not combination.data.has(from.data) and not is_made_identifier { return [] }
  hops_to_others(from, from.module, combination.data, :joined)
    + combination_moves(combination, from)
}

pub fn hops_to_others(from: Place, module: Text, group: [Text], how: How) -> List<Hop> {
  claim every hop: Hop {
    result.has(hop)
      == (hop.from == from
        and hop.how == how
        and hop.to.module == module
        and group.has(hop.to.data)
        and hop.to.data != from.data)
  }

  others = group.filter(data => data != from.data)
  others.map(data => Hop { from, to: Place { module, data }, how })
}
