// A dining room and a kitchen together, a round at a time.

import random
import ./code { word_size }
import ./message { Number }
import ./orders {
  Hit, answers_on, confirming, damaged, dish, dish_line, dishes, numbers, numbers_on, order,
  room_with,
}

type Restaurant {
  room: DiningRoom,
  kitchen: Kitchen = Kitchen.new(),
  chunk_size: Int = 1 << 20,
  to_kitchen: Channel = Channel {},
  from_kitchen: Channel = Channel {},
}

// What carries a line one way. By default it's clean, and all of the line arrives at once.
type Channel {
  is_dead: Bool = false,
  coupling: Coupling? = none,
  bytes_per_round: Size? = none,

  // What hasn't left yet.
  queue: List<u8> = [],

  // What has left, with an item for each round that it takes to arrive.
  on_its_way: List<List<u8>> = [],
}

fn Channel.worn(seed: Int) -> Channel {
  options = CouplingOptions { noise: 0.2, wobble: 0.4, slip_chance: 0.0001, seed }
  Channel { coupling: Coupling.new(options) }
}

fn Channel.late(rounds: Size) -> Channel { Channel { on_its_way: List.filled(rounds, []) } }

// Takes a round's outgoing line, and returns what arrives in that round.
fn Channel.carry(edit self, line: [u8]) -> List<u8> {
  @queue.extend(line)
  var leaving = copy @queue.first_items(@bytes_per_round else @queue.size)
  @queue.remove_range(0, leaving.size)
  if edit @coupling is some(coupling) { leaving = coupling.carry(leaving) }

  // A dead line reads as zeros, even when nothing is sent.
  if @is_dead { leaving = List.filled(max(leaving.size, 40), 0) }
  @on_its_way.push(leaving)
  @on_its_way.remove(0)
}

// What happened in a round. By default, nothing did.
data Round {
  sent: List<Number> = [],
  handed: List<Order> = [],
  answer_count: Int = 0,
  reports: List<Report> = [],
}

// Orders go to the kitchen, its answer comes back, and a tick passes.
fn Restaurant.round(edit self, hit: Hit? = none) -> Round {
  var round = Round {}
  var line: List<u8> = if @to_kitchen.queue.is_empty() { @room.flush() } else { [] }
  round.sent = numbers_on(line)
  if hit is some(target) { line = damaged(line, target) }
  heard = @to_kitchen.carry(line)
  if heard.is_empty() { round.handed = @kitchen.push([]) }
  for chunk in heard.chunks(@chunk_size) { round.handed.append(@kitchen.push(chunk)) }

  answers: List<u8> = if @from_kitchen.queue.is_empty() { @kitchen.flush() } else { [] }
  round.answer_count = answers_on(answers).size
  returned = @from_kitchen.carry(answers)
  for chunk in returned.chunks(@chunk_size) { round.reports.append(@room.push(chunk)) }
  if @room.tick() is some(report) { round.reports.push(report) }
  round
}

fn Restaurant.rounds_until_confirmed(edit self) -> List<Round> {
  var rounds = List<Round>()
  while not @room.unconfirmed().is_empty() { rounds.push(@round()) }
  rounds
}

// A round in which the kitchen answers, and what it hands over is confirmed.
fn serving(sent: [Number], handed: [Order]) -> Round {
  reports = handed.map(each => Report.confirmed(each.number))
  Round { sent: copy sent, handed: copy handed, answer_count: 1, reports }
}

// Round 1 with three orders, of which the second is damaged.
fn after_losing_the_second(wait: Int) -> Restaurant {
  var restaurant = Restaurant { room: room_with(dishes(1, 3), wait) }

  // These are the first bit of its contents, one in the middle and the last.
  expect restaurant.round(Hit { order: 2, bit: each(0, 17, 29) }) == serving([1, 2, 3], [dish(1)])
  expect restaurant.room.unconfirmed() == Deque.of(dishes(2, 3))
  restaurant
}

// Clean, damaged, worn and slow lines.

test "on clean lines, orders are handed over and confirmed at once, and then all is quiet" {
  orders = [order(7, 1, "soup"), order(7, 2, ""), order(7, 3, "soup")]
  var restaurant = Restaurant { room: room_with(orders), chunk_size: each(1 << 20, 1) }
  expect restaurant.round() == serving([1, 2, 3], orders)
  for _ in 0..30 { expect restaurant.round() == Round {} }
}

test "a damaged order is sent again after the wait, and one that's held isn't" {
  wait = each(3, 1)
  var restaurant = after_losing_the_second(wait)
  for _ in 1..wait { expect restaurant.round() == Round {} }
  expect restaurant.round() == serving([2], dishes(2, 3))
}

test "a full window of the largest orders waits for its first" {
  orders = dishes(1, 100, size: 4096)
  var restaurant = Restaurant { room: room_with(orders) }
  expect restaurant.room.accept("x".repeat(4097)) fails OrderTooLarge { size: 4097 }

  expect restaurant.round(Hit { order: 1, bit: 4096 * word_size / 2 })
    == serving(numbers(1, 64), [])
  for _ in 2..=3 { expect restaurant.round() == Round {} }
  expect restaurant.round() == serving([1], orders[..64])
  expect restaurant.round() == serving(numbers(65, 100), orders[64..])
}

test "5,000 orders cross worn couplings once each, in order" {
  set_time_limit(120s)
  var rng = random.new(1)
  orders = numbers(1, 5000)
    .map(number => Order { service: 7, number, contents: rng.bytes(20 + rng.below(131)) })
  var restaurant = Restaurant {
    room: room_with(orders),
    to_kitchen: Channel.worn(seed: 1),
    from_kitchen: Channel.worn(seed: 2),
  }

  rounds = restaurant.rounds_until_confirmed()
  expect rounds.flat_map(round => round.handed) == orders
  expect rounds.flat_map(round => round.reports).filter(report => report is :confirmed(_))
    == confirming(1, 5000)

  // The answers are too short to reach the part of a turn where bits go wrong, but they do slip.
  down = try restaurant.to_kitchen.coupling
  back = try restaurant.from_kitchen.coupling
  expect down.wrong_bits > 0 and down.slips > 0 and back.slips > 0
}

test "a slow line carries each order once, if it's taken only when the last one has all left" {
  orders = dishes(1, 1000, size: 100)
  var restaurant = Restaurant {
    room: room_with(orders),
    to_kitchen: Channel { bytes_per_round: 1000 },
  }

  rounds = restaurant.rounds_until_confirmed()
  expect rounds.size == 172
  expect rounds.flat_map(round => round.sent) == numbers(1, 1000)
  expect rounds.flat_map(round => round.handed) == orders
  expect rounds.flat_map(round => round.reports) == confirming(1, 1000)
}

// A line that goes down.

test "a dead return line is reported once, and the order goes on being sent" {
  var restaurant = Restaurant {
    room: room_with([dish(1)]),
    from_kitchen: Channel { is_dead: true },
  }

  for number in 1..25 {
    var expected = if number % 3 == 1 { serving([1], []) } else { Round {} }
    if number == 1 { expected.handed.push(dish(1)) }
    if number == 20 { expected.reports.push(:line_down) }
    expect restaurant.round() == expected
  }

  restaurant.from_kitchen.is_dead = false
  expect restaurant.round()
    == Round { sent: [1], answer_count: 1, reports: [:line_up, :confirmed(1)] }
}

test "a dead line is down after 20 ticks or twice the wait, whichever is more" {
  (wait, down_round) = each((1, 20), (10, 20), (11, 22), (30, 60))
  var restaurant = Restaurant { room: room_with([dish(1)], wait) }
  restaurant.from_kitchen.is_dead = true
  for number in 1..=100 {
    expect restaurant.round().reports == if number == down_round { [:line_down] } else { [] }
  }
}

test "twice the longest waits doesn't overflow" {
  var restaurant = Restaurant { room: room_with([dish(1)], wait: each(1 << 62, Int.max_value())) }
  restaurant.from_kitchen.is_dead = true
  for _ in 1..=1000 { expect restaurant.round().reports == [] }
}

test "with a long wait, one lost frame isn't a line down" {
  var restaurant = Restaurant { room: room_with([dish(1)], wait: 30) }
  expect restaurant.round(Hit { order: 1 }) == Round { sent: [1] }
  for _ in 2..=30 { expect restaurant.round() == Round {} }
  expect restaurant.round() == serving([1], [dish(1)])
}

test "with a long wait, a slow answer isn't a line down" {
  var restaurant = Restaurant {
    room: room_with([dish(1)], wait: 30),
    from_kitchen: Channel.late(rounds: 25),
  }

  for _ in 1..=25 { expect restaurant.round().reports == [] }
  expect restaurant.round().reports == [:confirmed(1)]
}

test "a line that answers within the wait isn't reported down for losing one frame" (seed: Int) {
  var rng = random.new(seed)
  wait = 1 + rng.below(100)
  var restaurant = Restaurant {
    room: room_with([dish(1)], wait),
    from_kitchen: Channel.late(rounds: each(rng.below(wait), wait - 1)),
  }

  // Either the order is lost, or its answer is.
  loses_order = each(true, false)
  restaurant.from_kitchen.is_dead = not loses_order
  var reports = restaurant.round(if loses_order { Hit { order: 1 } } else { none }).reports
  restaurant.from_kitchen.is_dead = false
  for _ in 0..3 * wait { reports.append(restaurant.round().reports) }
  expect reports == [:confirmed(1)]
}

// The kitchen's limit.

test "orders over the limit come from the following calls, and one answer confirms them all" {
  var room = room_with(dishes(1, 5)), kitchen = Kitchen.new(limit: 2)
  expect kitchen.push(room.flush()) == dishes(1, 2)
  for expected in [dishes(3, 4), [dish(5)], []] { expect kitchen.push([]) == expected }
  answers = kitchen.flush()
  expect answers_on(answers).size == 1 and room.push(answers) == confirming(1, 5)
}

test "a call may hand over just as many orders as the limit" {
  var room = room_with(dishes(1, 3)), kitchen = Kitchen.new(limit: 3)
  expect kitchen.push(room.flush()) == dishes(1, 3)
  expect room.push(kitchen.flush()) == confirming(1, 3)
}

test "the limit applies to the orders that a resent one frees" {
  var room = room_with(dishes(1, 4)), kitchen = Kitchen.new(limit: 2)
  expect kitchen.push(damaged(room.flush(), Hit { order: 1, part: :header })) == []
  answers = kitchen.flush()
  expect answers_on(answers).size == 1 and room.push(answers) == []

  for _ in 0..3 { _ = room.tick() }
  line = room.flush()
  expect numbers_on(line) == [1]
  expect kitchen.push(line) == dishes(1, 2)
  expect kitchen.push([]) == dishes(3, 4)
  expect room.push(kitchen.flush()) == confirming(1, 4)
}

test "a waiting order comes from a call with a new order, a repeat or noise" {
  var room = room_with(dishes(1, 3)), kitchen = Kitchen.new(limit: 1)
  expect kitchen.push(room.flush()) == [dish(1)]
  expect room.accept(dish(4).contents) == 4
  line = room.flush()
  expect kitchen.push(line) == [dish(2)]
  expect kitchen.push(line) == [dish(3)]
  expect kitchen.push(List.filled(100, 0)) == [dish(4)]
  expect kitchen.push([]) == []
}

test "a limit delays nothing when the line comes a byte at a time" {
  var room = room_with(dishes(1, 3)), limited = Kitchen.new(limit: 1), unlimited = Kitchen.new()
  for byte in room.flush() { expect limited.push([byte]) == unlimited.push([byte]) }
  expect limited.place() == Place { service: 7, number: 3 }
}

test "the limit is for the whole call, even with a full window of the largest orders" {
  orders = dishes(1, 64, size: 4096)
  var room = room_with(orders), limited = Kitchen.new(limit: 10), unlimited = Kitchen.new()
  line = room.flush()
  expect limited.push(line) == orders[..10]
  for ten in orders[10..].chunks(10) { expect limited.push([]) == ten }
  expect limited.push([]) == []
  expect unlimited.push(line) == orders
}

test "a kitchen can have both a place and a limit" {
  var room = room_with(dishes(1, 4))
  var kitchen = Kitchen.new(Place { service: 7, number: 2 }, limit: 1)
  expect kitchen.push(room.flush()) == [dish(3)]
  expect kitchen.push([]) == [dish(4)]
  expect kitchen.place() == Place { service: 7, number: 4 }
}

// Restarting the kitchen.

test "an order that only the last kitchen held is sent again, with a place or without" {
  var restaurant = after_losing_the_second(3)
  expect restaurant.kitchen.place() == Place { service: 7, number: 1 }
  restaurant.kitchen = Kitchen.new(each(some(restaurant.kitchen.place()), none))
  for _ in 2..=3 { expect restaurant.round() == Round {} }
  expect restaurant.round() == serving([2], [dish(2)])
  expect restaurant.round() == serving([3], [dish(3)])
}

test "an order that's waiting on the limit isn't confirmed, so a restart doesn't lose it" {
  var restaurant = Restaurant { room: room_with(dishes(1, 4)), kitchen: Kitchen.new(limit: 2) }
  expect restaurant.round() == serving([1, 2, 3, 4], dishes(1, 2))
  restaurant.kitchen = Kitchen.new(restaurant.kitchen.place(), limit: 2)
  for _ in 2..=3 { expect restaurant.round() == Round {} }
  expect restaurant.round() == serving([3], [dish(3)])
  expect restaurant.round() == serving([4], [dish(4)])
}

// Restarting the dining room.

test "a new service isn't misled by its own echo, or by recordings of the last one" {
  var room = room_with(dishes(1, 2)), kitchen = Kitchen.new()
  old_orders = room.flush()
  expect kitchen.push(old_orders).size == 2
  old_answers = kitchen.flush()
  expect room.push(old_answers) == [:confirmed(1), :confirmed(2)]

  room = room_with([dish(1, service: 8)])
  line = room.flush()
  expect room.push(line) == [] and room.push(old_answers) == []
  expect kitchen.push(line) == [dish(1, service: 8)]
  expect kitchen.push(old_orders) == []
  expect kitchen.place() == Place { service: 8, number: 1 }
}

test "a service number that's used again has orders confirmed that are never handed over" {
  var room = room_with(dishes(1, 4)), kitchen = Kitchen.new(Place { service: 7, number: 3 })
  expect kitchen.push(room.flush()) == [dish(4)]
  expect room.push(kitchen.flush()) == confirming(1, 4)
}

test "an earlier service's waiting orders come first, though the place moves on at once" {
  var room = room_with([dish(1, service: 8)]), kitchen = Kitchen.new(limit: 1)
  expect kitchen.push(dish_line(numbers(1, 5)) + room.flush()) == [dish(1)]
  expect kitchen.place() == Place { service: 8, number: 0 }
  answers = kitchen.flush()
  expect answers_on(answers).map(answer => answer.service) == [8] and room.push(answers) == []

  for expected in dishes(2, 5) + [dish(1, service: 8)] { expect kitchen.push([]) == [expected] }

  expect kitchen.push([]) == []
  expect room.push(kitchen.flush()) == [:confirmed(1)]
}

test "the line stays up while a new service waits behind a full window of the last one" {
  orders = dishes(1, 64)
  var restaurant = Restaurant {
    room: room_with([dish(1, service: 8)]),
    kitchen: Kitchen.new(limit: 1),
  }

  expect restaurant.kitchen.push(dish_line(numbers(1, 64))) == orders[..1]
  for expected in orders[1..] {
    round = restaurant.round()
    expect round.handed == [expected] and round.answer_count == 1 and round.reports == []
  }

  expect restaurant.round() == serving([1], [dish(1, service: 8)])
}

// Being shut out.

test "a dining room is told once that it's shut out, and again if it was served in between" {
  place = Place { service: 9, number: 1 }
  var restaurant = Restaurant { room: room_with([dish(1)]), kitchen: Kitchen.new(place) }
  for number in 1..=50 {
    var expected = if number % 3 == 1 { serving([1], []) } else { Round {} }
    if number == 1 { expected.reports.push(:shut_out(9)) }
    expect restaurant.round() == expected and restaurant.kitchen.place() == place
  }

  restaurant.kitchen = Kitchen.new()
  expect restaurant.round() == Round {}
  expect restaurant.round() == serving([1], [dish(1)])

  restaurant.kitchen = Kitchen.new(place)
  _ = restaurant.room.accept("duck")
  expect restaurant.round() == Round { sent: [2], answer_count: 1, reports: [:shut_out(9)] }
}

test "an answer for the highest service brings the line up, and then shuts the dining room out" {
  var restaurant = Restaurant {
    room: room_with([dish(1)]),
    kitchen: Kitchen.new(Place { service: 0xffff_ffff, number: 1 }),
  }

  for number in 1..=99 {
    restaurant.from_kitchen.is_dead = number < 25
    expected: List<Report> = match number {
      20 => [:line_down]
      25 => [:line_up, :shut_out(0xffff_ffff)]
      else => []
    }

    expect restaurant.round().reports == expected
  }
}

test "clean lines are never reported down, and a dining room that isn't served is told why" (
  seed: Int,
  limit: Limit?,
) {
  var rng = random.new(seed)
  services: List<u32> = [0, 1, 7, 0xffff_fffe, 0xffff_ffff]
  service = services[rng.below(services.size)]
  place = Place { service: services[rng.below(services.size)], number: rng.below(4) }
  var restaurant = Restaurant {
    room: room_with(dishes(1, 3, service)),
    kitchen: Kitchen.new(place, limit),
  }

  var reports = List<Report>()
  for _ in 0..50 { reports.append(restaurant.round().reports) }
  expect reports
    == if place.service > service { [:shut_out(place.service)] } else { confirming(1, 3) }
}
