// Sorts messages by receiver. A message is described at its sender, so without this, finding what's
// joined in one module would mean reading the whole app.
import ./app { App }
import ./hops { Hop, Place, hops_to_others, is_described, is_joined_at_receiver }

pub type Inboxes = Map<Text, List<Message>>

pub data Message { sender: Text, data: List<Text> }

pub spec fn is_in_an_inbox(inboxes: Inboxes, hop: Hop) -> Bool {
  inboxes.get(hop.from.module) is some(messages)
    and any message in messages { is_in_message(message, hop) }
}

spec fn is_in_message(message: Message, hop: Hop) -> Bool {
  hop.how == :sent_together(message.sender)
    and hop.to.module == hop.from.module
    and hop.to.data != hop.from.data
    and message.data.has(hop.from.data)
    and message.data.has(hop.to.data)
}

// Has just the messages that can join something.
pub fn inboxes_of(app: App, senders: Set<Text>) -> Inboxes {
  claim every hop: Hop {
    is_in_an_inbox(result, hop)
      == (hop.how is :sent_together(sender) and senders.has(sender) and is_described(app, hop))
  }

  var inboxes = Inboxes()
  for sender in senders {
    invariant every hop: Hop {
      is_in_an_inbox(inboxes, hop)
        == (hop.how is :sent_together(done)
          and senders.has(done)
          and not _rest.has(done)
          and is_described(app, hop))
    }

    spec before = inboxes
    module = app.modules.get(sender) else continue
    for at, send in module.sends {
      invariant every hop: Hop {
        is_in_an_inbox(inboxes, hop)
          == (is_in_an_inbox(before, hop)
            or (hop.how == :sent_together(sender)
              and any done in module.sends[..at] { is_joined_at_receiver(done, hop) }))
      }

      if send.unlinked_by is none and send.data.size > 1 {
        inboxes.get_or_insert(send.to, []).push(Message { sender, data: send.data })
      }
    }
  }

  inboxes
}

// Lists the hops from one place to the rest of each message that its data comes in.
pub fn receiver_joins_from(inboxes: Inboxes, from: Place) -> List<Hop> {
  claim every hop: Hop {
    result.has(hop) == (hop.from == from and is_in_an_inbox(inboxes, hop))
  }

  messages = inboxes.get(from.module) else return []
  messages.flat_map(message => message_hops(message, from))
}

fn message_hops(message: Message, from: Place) -> List<Hop> {
  claim every hop: Hop {
    result.has(hop) == (hop.from == from and is_in_message(message, hop))
  }

  if not message.data.has(from.data) { return [] }
  hops_to_others(from, from.module, message.data, :sent_together(message.sender))
}
