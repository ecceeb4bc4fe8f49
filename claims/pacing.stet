// Rule 12 of NOTES.md. None of this is built into a program.
//
// Twins run two real Inboxes, of which only one may have a limit, and give both the same payloads.
// The claims hold after any calls of the methods, in any order.

part proofs/pacing

import ../inbox { Inbox, Limit, Place }
import ../message { Number, Order, SentOrder }

pub type Twins {
  limited: Inbox,
  unlimited: Inbox,

  // What the limited kitchen's latest call has handed over.
  this_call: List<Order> = [],

  // What the other has handed over and it hasn't yet, in order.
  owed: List<Order> = [],
}
  // Nothing is lost: once a call stops short of the limit, no order is owed.
  claim @this_call.size == @limited.limit or @owed.is_empty()

  // The rest say why the rule stays true.
  claim @unlimited.limit is none, @limited.call_may_stop_at(@this_call.size)
  claim trails(@limited, @unlimited, @owed)

// Nothing is added, repeated or out of turn: each order that's handed over is the next that's owed.
fn cross_off(edit owed: List<Order>, handed: [Order]) {
  proved require handed.is_prefix_of(owed)

  owed = copy owed[handed.size..]
}

// The two are alike, except that `limited` has yet to hand over these orders.
spec fn trails(limited: Inbox, unlimited: Inbox, orders: [Order]) -> Bool {
  limited.waiting_starts_with(orders)
    and orders.size >= limited.leftovers.size
    and unlimited.place.service == limited.place.service
    and unlimited.place.number == limited.place.number + orders.size - limited.leftovers.size
    and every number: Number {
      number <= unlimited.place.number or limited.held.get(number) == unlimited.held.get(number)
    }
}

pub fn Twins.new(place: Place, limit: Limit?) -> Twins {
  Twins { limited: Inbox.new(place, limit), unlimited: Inbox.new(place, none) }
}

// A call of each kitchen's `push` is this, and then `give` for each payload in its chunk.
pub fn Twins.begin_call(edit self) {
  @owed.append(@unlimited.take_waiting())
  prove @owed == old @owed
  @this_call = @limited.take_waiting()
  proof next_orders_are_owed(old @limited, old @unlimited, old @owed, @this_call)
  cross_off(edit @owed, @this_call)
}

pub fn Twins.give(edit self, payload: [u8]) {
  // The rule's exception. An order that's confirmed while it waits was handed over by another
  // kitchen.
  if message.order_in(payload) is some(sent) and sent.order.service == @limited.place.service {
    @owed = @owed.filter(order => not is_confirmed(order, sent))
  }

  var fresh = List<Order>()
  @unlimited.hear(payload, edit fresh)
  @owed.extend(fresh)

  earlier_count = @this_call.size
  @limited.hear(payload, edit @this_call)
  prove is_settled(@limited, @unlimited, @owed, @this_call[earlier_count..]) by {
    if message.order_in(payload) is some(heard)
        and heard.order.service >= old @limited.place.service {
      hearing_keeps_step(old self, heard, @limited, @this_call, @unlimited, fresh, @owed)
    }
  }

  cross_off(edit @owed, @this_call[earlier_count..])
  proof owed_orders_are_waiting(@limited, @unlimited, @owed)
}

fn is_confirmed(order: Order, sent: SentOrder) -> Bool {
  order.service == sent.order.service and order.number <= sent.confirmed
}
