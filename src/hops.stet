// The single steps by which data, or a link to a person, gets from one place to the next.
import ./app { App, Combination, Module, Send }
import ./inboxes { Inboxes, is_in_an_inbox, receiver_joins_from }

// One kind of data, in one module.
pub data Place { module: Text, data: Text }

pub data Hop { from: Place, to: Place, how: How }

// A message with no `unlinked_by` passes a link from one kind of its data to another in three ways.
// Say that it has a session and a position:
//
// - `sent_with` crosses with the message. The session is linked in the sender, so the position is
//   linked in the receiver.
// - `sent_together` stays in the receiver. The session is linked there, however that came
//   about, so the position is too.
// - `sent_together_to` stays in the sender, and only if that's a service. The session is linked
//   there, so the position is too.
//
// A route takes the fewest hops, so it prefers `sent_with` to a send and a join that end in the
// same place. Between the same two places it prefers `joined`, then `sent_together`, and then
// `sent_together_to`.
pub type How =
  | sent
  | sent_unlinked(Text)  // This holds the name of the step that removes the link.
  | made
  | joined  // The two kinds of data are in one combination.
  | sent_with
  | sent_together(Text)     // This holds the message's sender.
  | sent_together_to(Text)  // This holds the message's receiver.

pub table moves_data(how: How) -> Bool {
  :sent or :sent_unlinked(_) or :made                                => true
  :joined or :sent_with or :sent_together(_) or :sent_together_to(_) => false
}

pub table removes_link(how: How) -> Bool {
  :sent_unlinked(_) => true
  :sent or :made or :joined or :sent_with or :sent_together(_) or :sent_together_to(_) => false
}

// The module whose send or combination this hop is part of.
pub fn Hop.source(self) -> Str {
  if @how is :sent_together(sender) { sender } else { @from.module }
}

// Whether the developers described this hop, whichever modules are enabled.
pub spec fn is_described(app: App, hop: Hop) -> Bool {
  app.modules.get(hop.source()) is some(module)
    and ((any send in module.sends { is_in_send(module, send, hop) })
      or (any combination in module.combines { is_in_combination(app, combination, hop) }))
}

spec fn is_in_send(sender: Module, send: Send, hop: Hop) -> Bool {
  is_crossing(send, hop)
    or is_joined_at_receiver(send, hop)
    or (sender.runs is :outside and is_joined_at_sender(send, hop))
}

// The hop goes with the message, from its sender to its receiver.
spec fn is_crossing(send: Send, hop: Hop) -> Bool {
  is_same_data = hop.from.data == hop.to.data
  hop.to.module == send.to and send.data.has(hop.from.data) and match hop.how {
    :sent => is_same_data and send.unlinked_by is none
    :sent_unlinked(step) => is_same_data and send.unlinked_by == step
    :sent_with => ties_together(send, hop)
    :made | :joined | :sent_together(_) | :sent_together_to(_) => false
  }
}

pub spec fn is_joined_at_receiver(send: Send, hop: Hop) -> Bool {
  hop.how is :sent_together(_)
    and hop.from.module == send.to
    and hop.to.module == send.to
    and ties_together(send, hop)
}

spec fn is_joined_at_sender(send: Send, hop: Hop) -> Bool {
  hop.how == :sent_together_to(send.to)
    and hop.to.module == hop.from.module
    and ties_together(send, hop)
}

// The hop is between two kinds of data that are both in the message, which keeps its links.
spec fn ties_together(send: Send, hop: Hop) -> Bool {
  send.unlinked_by is none
    and hop.to.data != hop.from.data
    and send.data.has(hop.from.data)
    and send.data.has(hop.to.data)
}

spec fn is_in_combination(app: App, combination: Combination, hop: Hop) -> Bool {
  is_made_identifier =
    combination.makes == hop.from.data and app.data.get(hop.from.data) is some(:identifier)
  hop.to.module == hop.from.module and match hop.how {
    :made => is_making(combination, hop)
    :joined => (combination.data.has(hop.from.data) or is_made_identifier)
      and hop.from.data != hop.to.data
      and combination.data.has(hop.to.data)
    :sent | :sent_unlinked(_) | :sent_with | :sent_together(_) | :sent_together_to(_) => false
  }
}

spec fn is_making(combination: Combination, hop: Hop) -> Bool {
  hop.how is :made
    and hop.to.module == hop.from.module
    and combination.data.has(hop.from.data)
    and combination.makes == hop.to.data
}

// Lists the hops that move data on from one place.
pub fn moves_from(app: App, from: Place) -> List<Hop> {
  claim every hop: Hop {
    result.has(hop) == (hop.from == from and is_described(app, hop) and moves_data(hop.how))
  }

  module = app.modules.get(from.module) else return []
  module.sends.flat_map(send => send_moves(send, from))
    + module.combines.flat_map(combination => combination_moves(combination, from))
}

// Lists every hop from one place, in the order that a route prefers them. A join at a receiver is
// described in another module, so those are the ones in `inboxes`.
pub fn hops_from(app: App, inboxes: Inboxes, from: Place) -> List<Hop> {
  claim every hop: Hop {
    result.has(hop) == (hop.from == from and is_known(app, inboxes, hop))
  }

  receiver_joins = receiver_joins_from(inboxes, from)
  module = app.modules.get(from.module) else return receiver_joins
  module.sends.flat_map(send => crossings(send, from))
    + module.combines.flat_map(combination => combination_hops(app, combination, from))
    + receiver_joins
    + sender_joins_from(module, from)
}

pub spec fn is_known(app: App, inboxes: Inboxes, hop: Hop) -> Bool {
  if hop.how is :sent_together(_) { is_in_an_inbox(inboxes, hop) } else { is_described(app, hop) }
}

// Lists the hops from one place in a service to the rest of each message that its data goes out in.
fn sender_joins_from(sender: Module, from: Place) -> List<Hop> {
  claim every hop: Hop {
    result.has(hop)
      == (hop.from == from
        and sender.runs is :outside
        and any send in sender.sends { is_joined_at_sender(send, hop) })
  }

  if sender.runs is :phone { return [] }
  sender.sends.flat_map(send => sender_joins(send, from))
}

fn sender_joins(send: Send, from: Place) -> List<Hop> {
  claim every hop: Hop {
    result.has(hop) == (hop.from == from and is_joined_at_sender(send, hop))
  }

  if send.unlinked_by is not none or not send.data.has(from.data) { return [] }
  hops_to_others(from, from.module, send.data, :sent_together_to(send.to))
}

fn send_moves(send: Send, from: Place) -> List<Hop> {
  claim every hop: Hop {
    result.has(hop) == (hop.from == from and is_crossing(send, hop) and moves_data(hop.how))
  }

  if not send.data.has(from.data) { return [] }
  how: How = if send.unlinked_by is some(step) { :sent_unlinked(step) } else { :sent }
  [Hop { from, to: Place { module: send.to, data: from.data }, how }]
}

fn crossings(send: Send, from: Place) -> List<Hop> {
  claim every hop: Hop {
    result.has(hop) == (hop.from == from and is_crossing(send, hop))
  }

  moves = send_moves(send, from)
  if moves.is_empty() or send.unlinked_by is not none { return moves }
  hops_to_others(from, send.to, send.data, :sent_with) + moves
}

fn combination_moves(combination: Combination, from: Place) -> List<Hop> {
  claim every hop: Hop {
    result.has(hop) == (hop.from == from and is_making(combination, hop))
  }

  made = combination.makes else return []
  if not combination.data.has(from.data) { return [] }
  [Hop { from, to: Place { module: from.module, data: made }, how: :made }]
}

fn combination_hops(app: App, combination: Combination, from: Place) -> List<Hop> {
  claim every hop: Hop {
    result.has(hop) == (hop.from == from and is_in_combination(app, combination, hop))
  }

  is_made_identifier = combination.makes == from.data and app.is_identifier(from.data)
  if not combination.data.has(from.data) and not is_made_identifier { return [] }
  hops_to_others(from, from.module, combination.data, :joined)
    + combination_moves(combination, from)
}

pub fn hops_to_others(from: Place, module: Text, group: [Text], how: How) -> List<Hop> {
  claim every hop: Hop {
    result.has(hop)
      == (hop.from == from
        and hop.how == how
        and hop.to.module == module
        and group.has(hop.to.data)
        and hop.to.data != from.data)
  }

  others = group.filter(data => data != from.data)
  others.map(data => Hop { from, to: Place { module, data }, how })
}
