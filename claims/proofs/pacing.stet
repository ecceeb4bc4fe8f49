part of pacing

proof fn owed_orders_are_waiting(limited: Inbox, unlimited: Inbox, owed: [Order]) {
  require trails(limited, unlimited, owed)
  claim owed.size == 0 or limited.has_waiting()
}

proof fn next_orders_are_owed(limited: Inbox, unlimited: Inbox, owed: [Order], orders: [Order]) {
  require unlimited.limit is none,
    trails(limited, unlimited, owed),
    limited.waiting_starts_with(orders)
  claim orders.is_prefix_of(owed)
  claim if limited.waiting_is_exactly(orders) { orders == owed }

  if orders.size > owed.size { prove unlimited.held.has(orders[owed.size].number) }
  if limited.leftovers.size <= orders.size < owed.size {
    prove limited.held.has(owed[orders.size].number)
  }
}

// The orders that were handed over were the next that were owed, and the rest still are.
spec fn is_settled(limited: Inbox, unlimited: Inbox, owed: [Order], handed: [Order]) -> Bool {
  handed.is_prefix_of(owed) and trails(limited, unlimited, owed[handed.size..])
}

// These are the orders after number `start`, as an inbox has them once it has heard one more.
spec fn is_run(orders: [Order], start: Int, inbox: Inbox, heard: Order) -> Bool {
  every at, order in orders {
    order.service == heard.service
      and order.number == start + 1 + at
      and inbox.contents_with(heard, order.number) == order.contents
  }
}

proof fn hearing_keeps_step(
  before: Twins,
  heard: SentOrder,
  limited: Inbox,
  call: [Order],
  unlimited: Inbox,
  fresh: [Order],
  owed: [Order],
) {
  require heard.order.service >= before.limited.place.service, unlimited.limit is none
  require limited.is_after_hearing(heard, before.limited, before.this_call, call)
  require limited.limit == before.limited.limit, limited.call_may_stop_at(call.size)
  require unlimited.is_after_hearing(heard, before.unlimited, [], fresh)
  require owed
    == if heard.order.service == before.limited.place.service {
      before.owed.filter(order => not is_confirmed(order, heard)) + fresh
    } else {
      before.owed + fresh
    }

  claim is_settled(limited, unlimited, owed, call[before.this_call.size..])

  spec order = heard.order
  spec kept = owed[..owed.size - fresh.size]
  spec count = limited.leftovers.size
  spec start = max(before.limited.reached(order.service), heard.confirmed)
  spec end = max(before.unlimited.reached(order.service), heard.confirmed)
  spec handed = call[before.this_call.size..]

  // What's owed is the leftovers, then the orders from `start` to `end`, and then the fresh ones.
  prove kept.size == count + end - start
      and kept[..count] == limited.leftovers.items()
      and is_run(kept[count..], start, before.limited, order) by {
    if order.service == before.limited.place.service {
      skipping_leaves_a_run(before, heard, kept)
    } else {
      next_orders_are_owed(before.limited, before.unlimited, before.owed, limited.leftovers.items())
    }
  }

  prove is_run(owed[count..], start, before.limited, order)

  // What's handed over is the start of that same run, and never gets ahead of the other kitchen.
  prove is_run(handed, start, before.limited, order)
  prove limited.place.number <= unlimited.place.number by {
    if limited.place.number > unlimited.place.number {
      prove unlimited.held.has(handed[unlimited.place.number - start].number)
    }
  }
}

proof fn skipping_leaves_a_run(twins: Twins, heard: SentOrder, kept: [Order]) {
  require heard.order.service == twins.limited.place.service
  require kept == twins.owed.filter(order => not is_confirmed(order, heard))

  spec count = twins.limited.leftovers.size
  spec start = max(twins.limited.place.number, heard.confirmed)
  spec end = max(twins.unlimited.place.number, heard.confirmed)
  claim kept.size == count + end - start, kept[..count] == twins.limited.leftovers.items()
  claim is_run(kept[count..], start, twins.limited, heard.order)

  spec cut = twins.owed.size - (end - start)
  spec (earlier, skipped, later) = (twins.owed[..count], twins.owed[count..cut], twins.owed[cut..])
  prove twins.owed == earlier + skipped + later
  filter_all(earlier, order => not is_confirmed(order, heard))
  filter_none(skipped, order => not is_confirmed(order, heard))
  filter_all(later, order => not is_confirmed(order, heard))
  filter_join(earlier, skipped, order => not is_confirmed(order, heard))
  filter_join(earlier + skipped, later, order => not is_confirmed(order, heard))
  prove kept == earlier + later
}
