// A dining room and a kitchen together, a round at a time.

import ./frames { answers_on, numbers_on, order }
import ./message { Number }

type Restaurant {
  room: DiningRoom = DiningRoom.new(7),
  kitchen: Kitchen = Kitchen.new(),
  chunk_size: Int = 1 << 20,
}

// What happened in a round. By default, nothing did.
data Round {
  sent: List<Number> = [],
  handed: List<Order> = [],
  answer_count: Int = 0,
  reports: List<Report> = [],
}

fn Restaurant.take_orders(edit self, orders: [Str]) {
  for contents in orders { _ = @room.accept(contents) }
}

fn Restaurant.round(edit self) -> Round {
  var round = Round {}
  line = @room.flush()
  round.sent = numbers_on(line)
  for chunk in line.chunks(@chunk_size) { round.handed.append(@kitchen.push(chunk)) }

  answers = @kitchen.flush()
  round.answer_count = answers_on(answers).size
  for chunk in answers.chunks(@chunk_size) { round.reports.append(@room.push(chunk)) }
  round
}

// A round in which the kitchen answers, and what it hands over is confirmed.
fn serving(sent: [Number], handed: [Order]) -> Round {
  reports = handed.map(each => Report.confirmed(each.number))
  Round { sent: copy sent, handed: copy handed, answer_count: 1, reports }
}

test "on clean lines, orders are handed over and confirmed at once, and then all is quiet" {
  var restaurant = Restaurant { chunk_size: each(1 << 20, 1) }
  restaurant.take_orders(["soup", "", "soup"])
  expect restaurant.round()
    == serving([1, 2, 3], [order(7, 1, "soup"), order(7, 2, ""), order(7, 3, "soup")])
  for _ in 0..30 { expect restaurant.round() == Round {} }
}

test "a new service isn't misled by its own echo, or by recordings of the last one" {
  var room = DiningRoom.new(7), kitchen = Kitchen.new()
  for contents in ["soup", "tea"] { _ = room.accept(contents) }
  old_orders = room.flush()
  expect kitchen.push(old_orders).size == 2
  old_answers = kitchen.flush()
  expect room.push(old_answers) == [:confirmed(1), :confirmed(2)]

  room = DiningRoom.new(8)
  _ = room.accept("duck")
  line = room.flush()
  expect room.push(line) == [] and room.push(old_answers) == []
  expect kitchen.push(line) == [order(8, 1, "duck")]
  expect kitchen.push(old_orders) == []
  expect kitchen.place() == Place { service: 8, number: 1 }
}
