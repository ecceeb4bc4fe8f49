// The kitchen's rules: which orders to hand over, and what to answer. It knows nothing of lines.

import ./message { Answer, Contents, Number, Order, SentOrder, window_size }

// A service, and the last of its numbers that was handed over, which is 0 before the first.
pub data Place { service: u32, number: Number }

// The most orders that one call hands over.
pub type Limit = Int where it >= 1

pub type Inbox {
  pub readonly place: Place,
  pub readonly limit: Limit?,

  // The orders that came early or are waiting on the limit, by number.
  pub readonly held: Map<Number, Contents> = Map(),
  pub readonly owes_answer: Bool = false,
}
  // At most 64 orders wait, and only a limit keeps one waiting once its turn has come.
  claim every number, _ in @held { @place.number < number <= @place.number + 64 }
  claim @limit is not none or every number, _ in @held { @place.number + 1 < number }

// How far it has got in a service, which counts as 0 in any but its own.
pub spec fn Inbox.reached(self, service: u32) -> Int {
  if service == @place.service { @place.number } else { 0 }
}

// What it has for a number, given this order too.
pub spec fn Inbox.contents_with(self, order: Order, number: Number) -> Contents? {
  if number == order.number { return order.contents }
  if order.service == @place.service { @held.get(number) } else { none }
}

// It holds an order whose turn has come.
pub spec fn Inbox.has_waiting(self) -> Bool {
  any number, _ in @held { number == @place.number + 1 }
}

// A call that has handed over this many kept to the limit, and stopped short only for want of more.
pub spec fn Inbox.is_full_count(self, count: Int) -> Bool {
  if @limit is some(most) {
    count == most or (count < most and not @has_waiting())
  } else {
    not @has_waiting()
  }
}

pub fn Inbox.new(place: Place, limit: Limit?) -> Inbox { Inbox { place, limit } }

// Begins a call's list of orders, with those that the limit kept from the calls before.
pub fn Inbox.take_waiting(edit self) -> List<Order> {
  claim @limit == old @limit, @place.service == old @place.service, @is_full_count(result.size)
  claim @owes_answer == (old @owes_answer or result.size > 0)
  claim @place.number == old @place.number + result.size
  claim every at, order in result {
    order.service == @place.service
      and order.number == old @place.number + 1 + at
      and (old @held).get(order.number) == order.contents
  }

  claim every number: Number {
    @held.get(number) == if number > @place.number { (old @held).get(number) } else { none }
  }

  var handed = List<Order>()
  if @limit is none { return handed }
  hand_over(edit @place, edit @held, @limit, edit handed)
  if not handed.is_empty() { @owes_answer = true }
  handed
}

// Takes in a frame's payload, and adds the orders whose turn has come to `handed`. That's the whole
// call's list, since the limit is on its size.
pub fn Inbox.hear(edit self, payload: [u8], edit handed: List<Order>) {
  claim @limit == old @limit
  claim if (old self).is_full_count(old handed.size) { @is_full_count(handed.size) }
  claim if message.order_in(payload) is some(heard) and heard.order.service >= old @place.service {
    start = max((old self).reached(heard.order.service), heard.confirmed)
    @place.service == heard.order.service
      and @owes_answer
      and (not @has_waiting() or (@limit is some(most) and handed.size >= most))
      and is_handed_on(old self, heard.order, start, @place.number, old handed, handed)
      and every number: Number {
        @held.get(number)
          == if number > @place.number {
            (old self).contents_with(heard.order, number)
          } else {
            none
          }
      }
  } else {
    identical(self, old self) and handed == old handed
  }

  sent = message.order_in(payload) else return
  SentOrder { order, confirmed } = take sent
  if order.service < @place.service { return }
  if order.service > @place.service {
    self = Inbox.new(Place { service: order.service, number: 0 }, @limit)
  }

  // Only a kitchen that has lost its place can be behind what's confirmed.
  if confirmed > @place.number {
    @place.number = confirmed
    @held.retain((number, _) => number > confirmed)
  }

  @owes_answer = true
  if order.number > @place.number { @held.put(order.number, take order.contents) }
  hand_over(edit @place, edit @held, @limit, edit handed)
}

// The place moves only here or past confirmed orders, so no answer confirms one that's waiting.
fn hand_over(
  edit place: Place,
  edit held: Map<Number, Contents>,
  limit: Limit?,
  edit handed: List<Order>,
) {
  while not (limit is some(most) and handed.size >= most)
      and Number.of(place.number + 1) is some(number)
      and held.swap_remove(number) is some(contents) {
    handed.push(Order { service: place.service, number, contents })
    place.number = number
  }
}

// The list has grown by the orders after `start` and up to `end`, each as it was heard.
pub spec fn is_handed_on(
  inbox: Inbox,
  heard: Order,
  start: Int,
  end: Int,
  before: [Order],
  after: [Order],
) -> Bool {
  start <= end
    and after.size == before.size + end - start
    and after[..before.size] == before
    and every at in before.size..after.size {
      after[at].service == heard.service
        and after[at].number == start + 1 + at - before.size
        and inbox.contents_with(heard, after[at].number) == after[at].contents
    }
}

// Returns the payloads to send now: one answer if an order was heard or handed over since the last.
pub fn Inbox.take_due(edit self) -> List<List<u8>> {
  claim result.size == Int(old @owes_answer), not @owes_answer
  claim every payload in result { payload.size == message.answer_size }
  claim @place == old @place, @limit == old @limit, identical(@held, old @held)
  claim every payload in result {
    message.answer_in(payload) is some(answer)
      and answer.service == @place.service
      and answer.handed == @place.number
      and every number: Number { answer.holds(number) == @held.has(number) }
  }

  if not @owes_answer { return [] }
  @owes_answer = false

  var held: u64 = 0
  for number, _ in @held {
    invariant every k in 0..64 {
      has_bit(held, k)
        == (Number.of(@place.number + 1 + k) is some(each)
          and @held.has(each)
          and not _rest.has(each))
    }

    held |= 1 << (number - @place.number - 1)
  }

  [Answer { service: @place.service, handed: @place.number, held }.payload()]
}
