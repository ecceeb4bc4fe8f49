// Both ends through generated mishaps, beside plain versions written from README.md and NOTES.md.

import random
import ./bits { bits_of, harmed, line_of, scattered_harms }
import ./frames { line_with, payloads_in, payloads_on }
import ./linecode { DiningRoom, Kitchen, Limit, Order, Place, Receiver, Report }
import ./message { Answer, Number, SentOrder }
import ./orders { answers_on }

type PlainRoom {
  service: u32,
  wait: Int,
  accepted: List<Order> = [],
  confirmed: Number = 0,
  now: Int = 0,
  sent_at: Map<Int, Int> = Map(),
  said_held: List<Int> = [],
  silent_ticks: Int = 0,
  last_answered: u32? = none,
}

fn PlainRoom.send(edit self) -> List<SentOrder> {
  due = @accepted[@confirmed..].first_items(64).filter(order => {
    sent_at = @sent_at.get(order.number) else return true
    @now - sent_at >= @wait and not (@said_held.has(order.number) and order.number > @confirmed + 1)
  })

  for order in due { @sent_at[order.number] = @now }
  due.map(order => SentOrder { order, confirmed: @confirmed })
}

fn PlainRoom.tick(edit self) -> Report? {
  @now += 1
  @silent_ticks = if @confirmed < @accepted.size { @silent_ticks + 1 } else { 0 }
  if @silent_ticks == max(20, 2 * @wait) { :line_down } else { none }
}

fn PlainRoom.hear(edit self, answer: Answer) -> List<Report> {
  is_unsent = answer.handed > 0 and not @sent_at.has(answer.handed)
  if answer.service < @service or (answer.service == @service and is_unsent) { return [] }

  var reports: List<Report> = if @silent_ticks >= max(20, 2 * @wait) { [:line_up] } else { [] }
  @silent_ticks = 0
  is_news = replace(edit @last_answered, answer.service) != answer.service
  if answer.service > @service {
    if is_news { reports.push(:shut_out(answer.service)) }
    return reports
  }

  for number in @confirmed + 1..=answer.handed { reports.push(:confirmed(number)) }
  @confirmed = max(@confirmed, answer.handed)
  @said_held.clear()
  for bit in 0..64 {
    if (answer.held >> bit) & 1 == 1 { @said_held.push(answer.handed + 1 + bit) }
  }

  reports
}

// It never forgets an order of its service.
type PlainKitchen {
  place: Place,
  limit: Limit? = none,
  heard: List<Order> = [],
  earlier: List<Order> = [],
  owes_answer: Bool = false,
}

fn PlainKitchen.push(edit self, chunk: [SentOrder]) -> List<Order> {
  var handed = List<Order>()
  @hand_over(edit handed)
  for sent in chunk {
    @hear(sent)
    @hand_over(edit handed)
  }

  handed
}

fn PlainKitchen.hear(edit self, sent: SentOrder) {
  @owes_answer = true
  service = sent.order.service
  if service < @place.service { return }
  if service > @place.service {
    while @next() is some(order) { @earlier.push(order) }
    @place = Place { service, number: 0 }
    @heard.clear()
  }

  @heard.push(sent.order)
  @place.number = max(@place.number, sent.confirmed)
}

fn PlainKitchen.hand_over(edit self, edit handed: List<Order>) {
  @earlier.sort_by(order => (order.service, order.number))
  while handed.size != @limit {
    order = if @earlier.is_empty() { @next() else return } else { @earlier.remove(0) }
    handed.push(order)
    @owes_answer = true
  }
}

fn PlainKitchen.next(edit self) -> Order? {
  order = try @heard.first_where(each => each.number == @place.number + 1)
  @place.number += 1
  order
}

fn PlainKitchen.send(edit self) -> List<Answer> {
  if not replace(edit @owes_answer, false) { return [] }
  var held: u64 = 0
  for order in @heard {
    if order.number > @place.number { held |= 1 << (order.number - @place.number - 1) }
  }

  [Answer { service: @place.service, handed: @place.number, held }]
}

type Evening {
  room: DiningRoom,
  plain_room: PlainRoom,
  kitchen: Kitchen = Kitchen.new(),
  plain_kitchen: PlainKitchen = PlainKitchen { place: Place { service: 0, number: 0 } },

  // The plain kitchen's. It lasts as long as the kitchen, since the last bit of one line can stand
  // in for a lost first bit of the next.
  receiver: Receiver = Receiver.new(),

  // All that either end has sent, every place that a kitchen reached, and all that it handed over.
  lines: List<List<u8>> = [],
  places: List<Place> = [],
  handed: List<Order> = [],
}

fn Evening.accept(edit self, take contents: List<u8>) {
  number = @plain_room.accepted.size + 1
  expect @room.accept(contents) == number
  @plain_room.accepted.push(Order { service: @plain_room.service, number, contents })
}

fn Evening.to_kitchen(edit self, line: [u8]) {
  heard = payloads_in(@receiver.push(line)).filter_map(payload => message.order_in(payload))
  expected = @plain_kitchen.push(heard)
  expect @kitchen.push(line) == expected and @kitchen.place() == @plain_kitchen.place
  @handed.append(expected)
  @places.push(@kitchen.place())
}

fn Evening.to_room(edit self, line: [u8]) {
  heard = payloads_on(line).filter_map(payload => message.answer_in(payload))
  var expected = List<Report>()
  for answer in heard { expected.append(@plain_room.hear(answer)) }
  expect @room.push(line) == expected
  expect @room.unconfirmed() == Deque.of(copy @plain_room.accepted[@plain_room.confirmed..])

  // Rule 9.
  for report in expected {
    if report is :confirmed(number) { expect @handed.has(@plain_room.accepted[number - 1]) }
  }
}

fn Evening.round(edit self, edit rng: random.Rng, harm_count: Size, loses_answer: Bool) {
  orders = @room.flush()
  expect payloads_on(orders) == @plain_room.send().map(sent => sent.payload())
  @to_kitchen(line_of(harmed(bits_of(orders), scattered_harms(edit rng, harm_count))))

  answers = @kitchen.flush()
  expect answers_on(answers) == @plain_kitchen.send()
  if not loses_answer { @to_room(answers) }
  expect @room.tick() == @plain_room.tick()
  for line in [orders, answers] {
    if not line.is_empty() { @lines.push(line) }
  }
}

fn Evening.restart_kitchen(edit self, place: Place?, limit: Limit?) {
  @kitchen = Kitchen.new(place, limit)
  @receiver = Receiver.new()
  @plain_kitchen = PlainKitchen { place: place else Place { service: 0, number: 0 }, limit }
}

// Rule 8, for the running service.
fn Evening.has_handed_in_order(self) -> Bool {
  @plain_room.accepted.first_items(@handed_now().size) == @handed_now()
}

fn Evening.handed_now(self) -> List<Order> {
  @handed.filter(order => order.service == @plain_room.service)
}

type ShortWait = Int where 1 <= it <= 4

const limits: List<Limit> = [1, 2, 3, 10, 63, 64]

test "both ends agree with plain ones through any mishaps, and then catch up" (
  seed: Int,
  short_wait: ShortWait,
  keeps_place: Bool,
) {
  var rng = random.new(seed)
  wait = short_wait + if rng.chance(0.25) { 9 } else { 0 }
  limit: Limit? = if each(false, true) { rng.choice(limits) } else { none }
  var evening = Evening {
    room: DiningRoom.new(0, wait),
    plain_room: PlainRoom { service: 0, wait },
  }

  evening.restart_kitchen(none, limit)
  for _ in 0..60 {
    match rng.below(if limit is none { 22 } else { 25 }) {
      0..=3 => for _ in 0..rng.below(4) { evening.accept(rng.bytes(rng.below(4))) }
      4 => for _ in 0..70 { evening.accept(rng.bytes(1)) }
      5..=10 => evening.round(edit rng, rng.below(4), loses_answer: rng.chance(0.3))
      11 => for _ in 0..12 { expect evening.room.tick() == evening.plain_room.tick() }
      12..=16 => if rng.choice(evening.lines) is some(line) {
        // Part of an old line comes again, to either end.
        repeat = line_with(payloads_on(line).filter(_ => rng.chance(0.7)))
        if rng.chance(0.5) { evening.to_kitchen(repeat) } else { evening.to_room(repeat) }
      }
      17 | 18 => {
        older: Place? = if rng.chance(0.3) { none } else { rng.choice(evening.places) }
        evening.restart_kitchen(if keeps_place { evening.kitchen.place() } else { older }, limit)
      }
      20 | 21 => {
        service = evening.plain_room.service + u32(1 + rng.below(2))
        answer = Answer { service, handed: rng.below(4), held: u64(rng.below(256)) }
        evening.to_room(line_with([answer.payload()]))
      }
      22..=24 => evening.to_kitchen(rng.bytes(rng.below(3)))
      else => {
        service = evening.plain_room.service + 1
        evening.room = DiningRoom.new(service, wait)
        evening.plain_room = PlainRoom { service, wait }
      }
    }

    if keeps_place { expect evening.has_handed_in_order() }
  }

  // Rule 10. Once the waits have run out, a window takes at most two sends, and a limit adds no
  // more rounds than it takes to hand the orders over.
  left = evening.room.unconfirmed().size
  extra_rounds = if limit is some(most) { left.ceil_div(most) } else { 0 }
  for _ in 0..(wait + 2) * (left / 64 + 2) + extra_rounds {
    evening.round(edit rng, harm_count: 0, loses_answer: false)
  }

  expect evening.room.unconfirmed().is_empty()
  if keeps_place { expect evening.handed_now() == evening.plain_room.accepted }
}
