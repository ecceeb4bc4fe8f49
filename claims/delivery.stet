// Rules 8 to 10 of NOTES.md, for one service from its start. None of this is built into a program.
//
// A Service runs the real Outbox and Inbox, and keeps a record of what they did. Its methods are
// the things that can happen, and its claims hold after any of them, in any order. A frame that's
// lost or damaged is one that's never given to an end, and any frame can be given to either, at any
// time and any number of times.

part proofs/delivery

import ../inbox { Inbox, Limit, Place }
import ../message { Order }
import ../outbox { Outbox, Report, Wait }

pub type Service {
  outbox: Outbox,
  inbox: Inbox,
  has_kept_place: Bool = true,

  // The orders as they were given, the payloads that either end has sent, and this service's orders
  // as its kitchens handed them over.
  accepted: List<Order> = [],
  sent: List<List<u8>> = [],
  handed: List<Order> = [],

  // What the kitchen's latest call has handed over, of any service.
  this_call: List<Order> = [],

  // The furthest that any kitchen's place has got.
  served: Size = 0,
}
  // Rule 8.
  claim if @has_kept_place { @handed.is_prefix_of(@accepted) }

  // Rule 9, however kitchens have been restarted.
  claim @outbox.confirmed <= @served <= @sent_count() <= @accepted.size
  claim every at in 0..@served { @handed.has(@accepted[at]) }

  // The rest say why those stay true.
  claim @accepted.size == @outbox.confirmed + @outbox.unconfirmed.size
  claim @accepted[@outbox.confirmed..] == @outbox.unconfirmed.items()
  claim every payload in @sent { @is_true(payload) }
  claim @inbox.reached(@outbox.service) <= @served
  claim if @inbox.place.service == @outbox.service {
    every number, contents in @inbox.held {
      @has_sent(Order { service: @outbox.service, number, contents })
    }
  }
  claim if @has_kept_place {
    (@handed + of_service(@inbox.leftovers.items(), @outbox.service)).is_prefix_of(@accepted)
      and @handed.size >= @served
      and (@inbox.place.service > @outbox.service
        or @handed.size == @inbox.reached(@outbox.service) == @served)
  }

spec fn of_service(orders: [Order], service: u32) -> [Order] {
  orders.filter(order => order.service == service)
}

spec fn Service.sent_count(self) -> Int { @outbox.confirmed + @outbox.ticks_left.size }

spec fn Service.has_sent(self, order: Order) -> Bool {
  1 <= order.number <= min(@sent_count(), @accepted.size) and @accepted[order.number - 1] == order
}

// If it's a message of this service, what it says is so.
spec fn Service.is_true(self, payload: [u8]) -> Bool {
  (if message.order_in(payload) is some(sent) and sent.order.service == @outbox.service {
    @has_sent(sent.order) and sent.confirmed <= @outbox.confirmed
  } else {
    true
  })
    and (if message.answer_in(payload) is some(answer) and answer.service == @outbox.service {
      answer.handed <= @served
    } else {
      true
    })
}

// Rule 6's exception: it reads as a message of this service, but neither end sent it.
pub spec fn Service.is_forged(self, payload: [u8]) -> Bool {
  (message.order_in(payload)?.order.service == @outbox.service
      or message.answer_in(payload)?.service == @outbox.service)
    and not @sent.any(each => each == payload)
}

// The kitchen may be in any state, so long as it hasn't met this service.
pub fn Service.new(service: u32, wait: Wait, take inbox: Inbox) -> Service {
  require inbox.place.service != service or (inbox.place.number == 0 and inbox.held.is_empty())
  require inbox.leftovers.all(order => order.service != service)

  Service { outbox: Outbox.new(service, wait), inbox }
}

pub fn Service.accept(edit self, contents: [u8]) {
  number = @outbox.accept(contents) catch _ { return }
  @accepted.push(Order { service: @outbox.service, number, contents: copy contents })
}

pub fn Service.tick(edit self) { _ = @outbox.tick() }

pub fn Service.send_orders(edit self) -> List<List<u8>> {
  claim identical(self, Service { ..old self, outbox: @outbox, sent: old @sent + result })
  claim @outbox.service == old @outbox.service, @outbox.confirmed == old @outbox.confirmed
  claim every payload in result {
    message.order_in(payload) is some(sent)
      and sent.order.service == @outbox.service
      and sent.confirmed == @outbox.confirmed
  }

  claim if (old self).ticks_to_wait() > 0 {
    @ticks_to_wait() == (old self).ticks_to_wait()
  } else if not @outbox.unconfirmed.is_empty() {
    result.size > 0 and message.order_in(result[0])?.order.number == @outbox.confirmed + 1
  }

  payloads = @outbox.take_due()
  proof outbox.due_orders_are_unconfirmed(old @outbox, payloads, @outbox.ticks_left.size)
  proof outbox.oldest_is_sent_first(old @outbox, payloads, @outbox.ticks_left.size)
  @sent.extend(payloads)
  payloads
}

pub fn Service.send_answer(edit self) -> List<List<u8>> {
  payloads = @inbox.take_due()
  @sent.extend(payloads)
  payloads
}

// A call of the kitchen's `push` is this, and then `give_kitchen` for each payload in its chunk.
pub fn Service.begin_call(edit self) {
  claim @differs_only_in_kitchen(old self)
  claim @inbox.place.service == old @inbox.place.service, @inbox.call_may_stop_at(@this_call.size)
  claim @inbox.leftovers.size == max(old @inbox.leftovers.size - @this_call.size, 0)
  claim @inbox.place.number
    == old @inbox.place.number + max(@this_call.size - old @inbox.leftovers.size, 0)

  @this_call = @inbox.take_waiting()
  proof own_orders_follow_leftovers(old @inbox, @this_call, @outbox.service)
  record(@this_call, @inbox.place, @outbox.service, @accepted, edit @handed, edit @served)
}

pub fn Service.give_kitchen(edit self, payload: [u8]) {
  proved require not @is_forged(payload)
  claim @differs_only_in_kitchen(old self)
  claim if message.order_in(payload) is some(sent)
      and sent.order.service == @outbox.service >= old @inbox.place.service {
    @inbox.place.service == @outbox.service
      and @inbox.owes_answer
      and @inbox.place.number >= max((old @inbox).reached(@outbox.service), sent.confirmed)
      and (sent.order.number != sent.confirmed + 1
        or not (old @this_call).is_empty()
        or @inbox.place.number >= sent.order.number)
  }

  claim @inbox.place.service != old @inbox.place.service
    or @inbox.leftovers.size == old @inbox.leftovers.size

  earlier_count = @this_call.size
  @inbox.hear(payload, edit @this_call)
  orders = @this_call[earlier_count..]
  prove of_service(orders, @outbox.service)
    == if @inbox.place.service == @outbox.service { orders } else { [] }
  proof waiting_orders_were_accepted_next(old self, @inbox.leftovers.items())
  record(orders, @inbox.place, @outbox.service, @accepted, edit @handed, edit @served)
}

// Adds to a service's record the orders that a kitchen handed over on its way to this place. It
// isn't a method, since a Service's claims only hold again once it has returned.
fn record(
  orders: [Order],
  place: Place,
  service: u32,
  accepted: [Order],
  edit handed: List<Order>,
  edit served: Size,
) {
  spec own = of_service(orders, service)
  spec start = place.number - own.size
  proved require served <= accepted.size, every at in 0..served { handed.has(accepted[at]) }
  proved require if place.service == service {
    0 <= start <= served and place.number <= accepted.size and own == accepted[start..place.number]
  }

  claim handed == old handed + own
  claim served == if place.service == service { max(old served, place.number) } else { old served }
  claim every at in 0..served { handed.has(accepted[at]) }

  handed.extend(orders.filter(order => order.service == service))
  if place.service == service { served = max(served, place.number) }
}

// Only the kitchen, and the record of what it did, have changed since then.
pub spec fn Service.differs_only_in_kitchen(self, earlier: Service) -> Bool {
  identical(self, Service {
    ..earlier,
    inbox: @inbox,
    handed: @handed,
    this_call: @this_call,
    served: @served,
  })
}

pub fn Service.give_dining_room(edit self, payload: [u8]) {
  proved require not @is_forged(payload)

  var reports = List<Report>()
  @outbox.hear(payload, edit reports)
}

// The place may be any that a kitchen has reached, or the one that stands for none.
pub fn Service.restart_kitchen(edit self, place: Place, limit: Limit?) {
  require place.service != @outbox.service or place.number <= @served

  if place != @inbox.place { @has_kept_place = false }
  @inbox = Inbox.new(place, limit)
}

// Rule 10. Whatever has happened, clean rounds end with every order handed over and confirmed. A
// kitchen that has heard a higher service is left out, since then this dining room isn't running.
pub fn Service.catch_up(edit self) {
  require @inbox.place.service <= @outbox.service
  claim terminates
  claim @accepted == old @accepted, @outbox.confirmed == @accepted.size
  claim every order in @accepted { @handed.has(order) }

  while not @outbox.unconfirmed.is_empty() {
    decreases (@outbox.unconfirmed.size, Int(@is_behind()), @inbox.leftovers.size, @ticks_to_wait())

    @run_clean_round()
  }
}

// Either the oldest order is confirmed, or the kitchen is no longer behind, or it has fewer
// leftovers, or that order is a tick nearer to being sent again.
fn Service.run_clean_round(edit self) {
  require @inbox.place.service <= @outbox.service, not @outbox.unconfirmed.is_empty()
  claim @accepted == old @accepted, @inbox.place.service <= @outbox.service
  claim @outbox.confirmed > old @outbox.confirmed
    or (@outbox.confirmed == old @outbox.confirmed
      and ((old self).is_behind() or not @is_behind())
      and (@is_behind() != (old self).is_behind()
        or @inbox.leftovers.size < old @inbox.leftovers.size
        or (@inbox.leftovers.is_empty() and @ticks_to_wait() < (old self).ticks_to_wait())))

  orders = @send_orders()
  @begin_call()
  spec leftover_count = @inbox.leftovers.size
  spec was_ready = not (old self).is_behind() and old @inbox.leftovers.size == 0
  for at, payload in orders {
    invariant @inbox.place.service <= @outbox.service
    invariant (old self).is_behind() or not @is_behind()
    invariant @is_behind() != (old self).is_behind() or @inbox.leftovers.size == leftover_count
    invariant if at == 0 and was_ready {
      @this_call.is_empty() or @inbox.place.number > @outbox.confirmed
    }

    invariant if at > 0 and (old self).ticks_to_wait() == 0 {
      @inbox.owes_answer
        and not @is_behind()
        and (not was_ready or @inbox.place.number > @outbox.confirmed)
    }

    @give_kitchen(payload)
  }

  if @send_answer().first() is some(payload) { @give_dining_room(payload) }
  @tick()
}

// A kitchen that's behind may use up a call's limit on orders from before those that are
// unconfirmed.
spec fn Service.is_behind(self) -> Bool {
  @inbox.place.service != @outbox.service or @inbox.place.number < @outbox.confirmed
}

// The ticks until the oldest unconfirmed order may be sent.
spec fn Service.ticks_to_wait(self) -> Int { @outbox.ticks_left.first() else 0 }
