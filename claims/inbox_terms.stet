// The terms that claims about an Inbox use. None of this is built into a program.

part of inbox

pub spec fn Inbox.holds(self, wanted: Int) -> Bool {
  any number, _ in @held { number == wanted }
}

// Of the orders that were held earlier, just those after this place still are, and no others.
pub spec fn keeps_only_later(
  held: Map<Number, Contents>,
  earlier: Map<Number, Contents>,
  place: Place,
) -> Bool {
  every number: Number {
    held.get(number) == if number > place.number { earlier.get(number) } else { none }
  }
}

// An order is waiting if its turn has come and it hasn't been handed over. The leftovers wait
// first, and then the held orders that follow the place without a gap.
pub spec fn Inbox.has_waiting(self) -> Bool {
  not @leftovers.is_empty() or @holds(@place.number + 1)
}

// These are the first of the waiting orders, in their turns. More may be waiting.
pub spec fn Inbox.waiting_starts_with(self, orders: [Order]) -> Bool {
  every at, order in orders {
    if at < @leftovers.size {
      order == @leftovers.items()[at]
    } else {
      order.service == @place.service
        and order.number == @place.number + 1 + at - @leftovers.size
        and @held.get(order.number) == order.contents
    }
  }
}

// These are all of the waiting orders, in their turns.
pub spec fn Inbox.waiting_is_exactly(self, orders: [Order]) -> Bool {
  @waiting_starts_with(orders)
    and orders.size >= @leftovers.size
    and not @holds(@place.number + 1 + orders.size - @leftovers.size)
}

// A call that has handed over this many kept to the limit, and stopped short only for want of more.
pub spec fn Inbox.call_may_stop_at(self, count: Int) -> Bool {
  if @limit is some(most) {
    count == most or (count < most and not @has_waiting())
  } else {
    not @has_waiting()
  }
}

// How far it has got in a service, which counts as 0 in any but its own.
pub spec fn Inbox.reached(self, service: u32) -> Int {
  if service == @place.service { @place.number } else { 0 }
}

// What it has for a number, given this order too. A repeat replaces nothing.
pub spec fn Inbox.contents_with(self, order: Order, number: Number) -> Contents? {
  if order.service == @place.service and @held.has(number) { return @held.get(number) }
  if number == order.number { order.contents } else { none }
}

// It was `earlier` until it heard this order, which took the call's list from `before` to `after`.
pub spec fn Inbox.is_after_hearing(
  self,
  heard: SentOrder,
  earlier: Inbox,
  before: [Order],
  after: [Order],
) -> Bool {
  start = max(earlier.reached(heard.order.service), heard.confirmed)
  @place.service == heard.order.service
    and @owes_answer
    and (not @holds(@place.number + 1) or (@limit is some(most) and after.size >= most))
    and call_grew_in_turn(earlier, heard.order, start, @place.number, before, after)
    and (if @place.service == earlier.place.service {
      identical(@leftovers, earlier.leftovers)
    } else {
      earlier.waiting_is_exactly(@leftovers.items())
    })
    and every number: Number {
      @held.get(number)
        == if number > @place.number { earlier.contents_with(heard.order, number) } else { none }
    }
}

// The call's list has grown by the orders after `start` and up to `end`, each as it was heard.
pub spec fn call_grew_in_turn(
  inbox: Inbox,
  heard: Order,
  start: Int,
  end: Int,
  before: [Order],
  after: [Order],
) -> Bool {
  start <= end
    and after.size == before.size + end - start
    and after[..before.size] == before
    and every at in before.size..after.size {
      after[at].service == heard.service
        and after[at].number == start + 1 + at - before.size
        and inbox.contents_with(heard, after[at].number) == after[at].contents
    }
}
