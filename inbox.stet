// The kitchen's rules: which orders to hand over, and what to answer. It knows nothing of lines.
// The terms that its claims use are defined in claims/inbox_terms.stet.

part claims/inbox_terms

import ./message { Answer, Contents, Number, Order, SentOrder, window_size }

// A service, and the last of its numbers that was handed over, which is 0 before the first.
pub data Place { service: u32, number: Number }

// The most orders that one call hands over.
pub type Limit = Int where it >= 1

pub type Inbox {
  pub readonly place: Place,
  pub readonly limit: Limit?,

  // The orders that came early or are waiting on the limit, by number.
  pub readonly held: Map<Number, Contents> = Map(),

  // The orders of earlier services that are still waiting on the limit, in their turns.
  pub readonly leftovers: Deque<Order> = Deque(),
  pub readonly owes_answer: Bool = false,
}
  // At most 64 orders are held, and only a limit keeps one waiting once its turn has come.
  claim every number, _ in @held { @place.number < number <= @place.number + 64 }
  claim @limit is not none or every number, _ in @held { @place.number + 1 < number }
  claim @limit is not none or @leftovers.is_empty()
  claim every order in @leftovers.items() { order.service < @place.service }

pub fn Inbox.new(place: Place, limit: Limit?) -> Inbox { Inbox { place, limit } }

// Begins a call's list of orders, with those that the limit kept from the calls before.
pub fn Inbox.take_waiting(edit self) -> List<Order> {
  claim @limit == old @limit, @place.service == old @place.service, @call_may_stop_at(result.size)
  claim @owes_answer == (old @owes_answer or result.size > 0)
  claim (old self).waiting_starts_with(result)
  claim @leftovers.items() == (old @leftovers).items()[min(result.size, old @leftovers.size)..]
  claim @place.number == old @place.number + max(result.size - old @leftovers.size, 0)
  claim keeps_only_later(@held, old @held, @place)

  var handed = List<Order>()
  if @limit is none { return handed }
  while has_room(handed, @limit) and @leftovers.pop_front() is some(order) { handed.push(order) }
  hand_over(edit @place, edit @held, @limit, edit handed)
  if not handed.is_empty() { @owes_answer = true }
  handed
}

// Takes in a frame's payload, and adds the orders whose turn has come to `handed`. That's the whole
// call's list, since the limit is on its size. It began with `take_waiting`, so it has no room for
// an order to get ahead of a leftover.
pub fn Inbox.hear(edit self, payload: [u8], edit handed: List<Order>) {
  claim @limit == old @limit
  claim if (old self).call_may_stop_at(old handed.size) { @call_may_stop_at(handed.size) }
  claim if message.order_in(payload) is some(heard) and heard.order.service >= old @place.service {
    @is_after_hearing(heard, old self, old handed, handed)
  } else {
    identical(self, Inbox { ..old self, owes_answer: @owes_answer })
      and @owes_answer == (old @owes_answer or message.order_in(payload) is not none)
      and handed == old handed
  }

  sent = message.order_in(payload) else return
  SentOrder { order, confirmed } = take sent

  // Even a lower service is answered, which tells its dining room that it's shut out.
  @owes_answer = true
  if order.service < @place.service { return }
  if order.service > @place.service { @begin_service(order.service) }

  // Only a kitchen that has lost its place can be behind what's confirmed.
  if confirmed > @place.number {
    @place.number = confirmed
    @held.retain((number, _) => number > confirmed)
  }

  if order.number > @place.number and not @held.has(order.number) {
    @held.put(order.number, take order.contents)
  }

  hand_over(edit @place, edit @held, @limit, edit handed)
}

// Returns the payloads to send now: one answer if an order was heard or handed over since the last.
pub fn Inbox.take_due(edit self) -> List<List<u8>> {
  claim result.size == Int(old @owes_answer), not @owes_answer
  claim every payload in result { payload.size == message.answer_size }
  claim @place == old @place, @limit == old @limit, identical(@held, old @held)
  claim every payload in result {
    message.answer_in(payload) is some(answer)
      and answer.service == @place.service
      and answer.handed == @place.number
      and every number: Number { answer.holds(number) == @held.has(number) }
  }

  if not @owes_answer { return [] }
  @owes_answer = false

  var held: u64 = 0
  for number, _ in @held {
    invariant every k in 0..64 {
      has_bit(held, k)
        == (Number.of(@place.number + 1 + k) is some(each)
          and @held.has(each)
          and not _rest.has(each))
    }

    held |= 1 << (number - @place.number - 1)
  }

  [Answer { service: @place.service, handed: @place.number, held }.payload()]
}

// Keeps the orders whose turn has come, which a kitchen without a limit would have handed over.
fn Inbox.begin_service(edit self, service: u32) {
  require service > @place.service
  claim (old self).waiting_is_exactly(@leftovers.items())
  claim (old self).has_waiting() or @leftovers.is_empty()
  claim @place == Place { service, number: 0 }, @held.is_empty(), @limit == old @limit

  while take_next(edit @place, edit @held) is some(order) {
    invariant (old self).waiting_starts_with(@leftovers.items()),
      @leftovers.size >= old @leftovers.size
    invariant @place.service == old @place.service
    invariant @place.number == old @place.number + @leftovers.size - old @leftovers.size
    invariant keeps_only_later(@held, old @held, @place)

    @leftovers.push_back(order)
  }

  @held.clear()
  @place = Place { service, number: 0 }
}

fn hand_over(
  edit place: Place,
  edit held: Map<Number, Contents>,
  limit: Limit?,
  edit handed: List<Order>,
) {
  proved require every number, _ in held { number > place.number }
  claim place.service == old place.service, handed.size >= old handed.size
  claim place.number == old place.number + handed.size - old handed.size
  claim if limit is some(most) { handed.size <= max(most, old handed.size) }
  claim if has_room(handed, limit) {
    every number, _ in held { number > place.number + 1 }
  }

  claim handed[..old handed.size] == old handed
  claim every at in old handed.size..handed.size {
    handed[at].service == place.service
      and handed[at].number == old place.number + 1 + at - old handed.size
      and (old held).get(handed[at].number) == handed[at].contents
  }

  claim keeps_only_later(held, old held, place)

  while has_room(handed, limit) and take_next(edit place, edit held) is some(order) {
    handed.push(order)
  }
}

fn has_room(handed: [Order], limit: Limit?) -> Bool {
  not (limit is some(most) and handed.size >= most)
}

// The place moves on only here or past confirmed orders, so no answer confirms one that's held.
fn take_next(edit place: Place, edit held: Map<Number, Contents>) -> Order? {
  number = try Number.of(place.number + 1)
  contents = try held.swap_remove(number)
  place.number = number
  Order { service: place.service, number, contents }
}
