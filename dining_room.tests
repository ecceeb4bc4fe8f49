import ./frames { line_with }
import ./message { Answer }
import ./orders { dish, dishes, numbers, numbers_on, order, room_with }

fn answer_line(handed: Number, held: u64 = 0, service: u32 = 7) -> List<u8> {
  line_with([Answer { service, handed, held }.payload()])
}

// Passes 50 ticks, and returns which of them reported the line down.
fn DiningRoom.ticks_that_report(edit self) -> List<Int> {
  var reporting = List<Int>()
  for count in 1..=50 {
    if @tick() == :line_down { reporting.push(count) }
  }

  reporting
}

test "an order that's too large is refused, and uses no number" {
  var room = DiningRoom.new(7)
  expect room.accept("soup") == 1
  expect room.accept(List.filled(4097, 0)) fails OrderTooLarge { size: 4097 }
  expect "{OrderTooLarge { size: 4097 }}" == "an order of 4097 bytes is over the limit of 4096"
  expect room.accept("") == 2
  expect room.unconfirmed() == Deque.of([order(7, 1, "soup"), order(7, 2, "")])
}

test "only the 64 numbers from the oldest unconfirmed one are sent" {
  var room = room_with(dishes(1, 70))
  expect numbers_on(room.flush()) == numbers(1, 64)
  expect room.flush() == []
  expect room.push(answer_line(2)) == [:confirmed(1), :confirmed(2)]
  expect numbers_on(room.flush()) == [65, 66]
}

test "a repeated or an old answer confirms nothing twice" {
  var room = room_with(dishes(1, 3))
  _ = room.flush()
  expect room.push(answer_line(2) + answer_line(2) + answer_line(1))
    == [:confirmed(1), :confirmed(2)]
  expect room.push(answer_line(3)) == [:confirmed(3)]
}

test "an answer that confirms an order never sent is ignored, though the order was accepted" {
  var room = room_with([dish(1)])
  expect room.push(answer_line(1)) == []
  _ = room.flush()
  _ = room.accept("tea")
  expect room.push(answer_line(each(2, 3, 1 << 56))) == []
  expect room.unconfirmed().size == 2
}

test "each order's wait runs from when it was last sent, and not from when it was accepted" {
  var room = room_with([dish(1)], wait: 2), sent = List<List<Number>>()
  for _ in 0..5 { _ = room.tick() }
  for round in 0..5 {
    if round == 1 { _ = room.accept("tea") }
    sent.push(numbers_on(room.flush()))
    _ = room.tick()
  }

  expect sent == [[1], [2], [1], [2], [1]]
}

test "the oldest order is sent again even if the latest answer says that it's held" {
  var room = room_with(dishes(1, 4), wait: 1)
  _ = room.flush()

  // The second answer is an old one, from when the kitchen held 2 and 3.
  expect room.push(answer_line(1) + answer_line(0, held: 0b110)) == [:confirmed(1)]
  _ = room.tick()
  expect numbers_on(room.flush()) == [2, 4]
}

test "the longest wait doesn't overflow" {
  var room = room_with([dish(1)], wait: Int.max_value())
  _ = room.tick()
  expect numbers_on(room.flush()) == [1]
  _ = room.tick()
  expect room.flush() == []
}

test "the line is down 20 ticks after the latest answer, and only ticks spent waiting count" {
  var room = DiningRoom.new(7)
  expect room.ticks_that_report() == []
  _ = room.accept("tea")
  _ = room.flush()
  for _ in 0..19 { expect room.tick() is none }
  expect room.push(answer_line(0)) == []
  for _ in 0..2 {
    expect room.ticks_that_report() == [20]
    expect room.push(answer_line(0) + answer_line(0)) == [:line_up]
  }
}

test "a stray doesn't bring the line up, or keep an order from being sent again" {
  var room = room_with(dishes(1, 2))
  echo = room.flush()
  expect room.ticks_that_report() == [20]

  good = Answer { service: 7, handed: 0, held: 0b10 }.payload()
  stray = each(
    echo,
    answer_line(0, held: 0b10, service: 6),
    answer_line(3),
    line_with([copy good[..20], good + [0], []]),
  )
  expect room.push(stray) == []
  expect numbers_on(room.flush()) == [1, 2]
}

test "an answer for a higher service brings the line up, but confirms and holds back nothing" {
  var room = room_with(dishes(1, 3))
  _ = room.flush()
  expect room.push(answer_line(0, held: 0b100)) == []
  expect room.ticks_that_report() == [20]

  expect room.push(answer_line(each(0, 1, 3, 4, 1 << 56), held: 0b10, service: 8))
    == [:line_up, :shut_out(8)]
  expect room.unconfirmed().size == 3 and numbers_on(room.flush()) == [1, 2]
  expect room.ticks_that_report() == [20]
}

test "being shut out is reported again only after an answer for this service or another higher one" {
  var room = DiningRoom.new(7)
  nine = answer_line(1, service: 9)
  expect room.push(nine + nine) == [:shut_out(9)]

  // The first two are strays.
  expect room.push(answer_line(0, service: 6) + answer_line(1) + nine) == []
  expect room.push(answer_line(1, service: 8) + nine) == [:shut_out(8), :shut_out(9)]
  expect room.push(answer_line(0) + nine) == [:shut_out(9)]
}

test "being shut out isn't reported again when the line comes back up" {
  var room = room_with([dish(1)])
  _ = room.flush()
  nine = answer_line(0, service: 9)
  expect room.push(nine) == [:shut_out(9)]
  for _ in 1..20 { expect room.tick() is none }
  expect room.tick() == :line_down
  expect room.push(nine) == [:line_up]
}
