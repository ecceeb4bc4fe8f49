import ./frames { line_with, numbers, numbers_on, order }
import ./message { Answer }

fn answer(handed: Number, held: u64 = 0, service: u32 = 7) -> List<u8> {
  line_with([Answer { service, handed, held }.payload()])
}

fn DiningRoom.take_orders(edit self, count: Size) {
  for _ in 0..count { _ = @accept("tea") }
}

test "an order that's too large is refused, and uses no number" {
  var room = DiningRoom.new(7)
  expect room.accept("soup") == 1
  expect room.accept(List.filled(4097, 0)) fails OrderTooLarge { size: 4097 }
  expect "{OrderTooLarge { size: 4097 }}" == "an order of 4097 bytes is over the limit of 4096"
  expect room.accept("") == 2
  expect room.unconfirmed() == Deque.of([order(7, 1, "soup"), order(7, 2, "")])
}

test "only the 64 numbers from the oldest unconfirmed one are sent" {
  var room = DiningRoom.new(7)
  room.take_orders(70)
  expect numbers_on(room.flush()) == numbers(1, 64)
  expect room.flush() == []
  expect room.push(answer(2)) == [:confirmed(1), :confirmed(2)]
  expect numbers_on(room.flush()) == [65, 66]
}

test "a repeated or an old answer confirms nothing twice" {
  var room = DiningRoom.new(7)
  room.take_orders(3)
  _ = room.flush()
  expect room.push(answer(2) + answer(2) + answer(1)) == [:confirmed(1), :confirmed(2)]
  expect room.push(answer(3)) == [:confirmed(3)]
}

test "an answer that confirms an order never sent is ignored, though the order was accepted" {
  var room = DiningRoom.new(7)
  room.take_orders(1)
  expect room.push(answer(1)) == []
  _ = room.flush()
  room.take_orders(1)
  expect room.push(answer(each(2, 3, 1 << 56))) == []
  expect room.unconfirmed().size == 2
}

test "each order's wait runs from when it was last sent, and not from when it was accepted" {
  var room = DiningRoom.new(7, wait: 2), sent = List<List<Number>>()
  room.take_orders(1)
  for _ in 0..5 { _ = room.tick() }
  for round in 0..5 {
    if round == 1 { room.take_orders(1) }
    sent.push(numbers_on(room.flush()))
    _ = room.tick()
  }

  expect sent == [[1], [2], [1], [2], [1]]
}

test "the oldest order is sent again even if the latest answer says that it's held" {
  var room = DiningRoom.new(7, wait: 1)
  room.take_orders(4)
  _ = room.flush()

  // The second answer is an old one, from when the kitchen held 2 and 3.
  expect room.push(answer(1) + answer(0, held: 0b110)) == [:confirmed(1)]
  _ = room.tick()
  expect numbers_on(room.flush()) == [2, 4]
}

test "the longest wait doesn't overflow" {
  var room = DiningRoom.new(7, wait: Int.max_value())
  room.take_orders(1)
  _ = room.tick()
  expect numbers_on(room.flush()) == [1]
  _ = room.tick()
  expect room.flush() == []
}

// Passes 50 ticks, and returns which of them reported the line down.
fn DiningRoom.ticks_that_report(edit self) -> List<Int> {
  var reporting = List<Int>()
  for count in 1..=50 {
    if @tick() == :line_down { reporting.push(count) }
  }

  reporting
}

test "the line is down 20 ticks after the latest answer, and only ticks spent waiting count" {
  var room = DiningRoom.new(7)
  expect room.ticks_that_report() == []
  room.take_orders(1)
  _ = room.flush()
  for _ in 0..19 { expect room.tick() is none }
  expect room.push(answer(0)) == []
  for _ in 0..2 {
    expect room.ticks_that_report() == [20]
    expect room.push(answer(0) + answer(0)) == [:line_up]
  }
}

test "a stray doesn't bring the line up, or keep an order from being sent again" {
  var room = DiningRoom.new(7)
  room.take_orders(2)
  echo = room.flush()
  expect room.ticks_that_report() == [20]

  good = Answer { service: 7, handed: 0, held: 0b10 }.payload()
  stray = each(
    echo,
    answer(0, held: 0b10, service: 6),
    answer(3),
    line_with([copy good[..20], good + [0], []]),
  )
  expect room.push(stray) == []
  expect numbers_on(room.flush()) == [1, 2]
}

test "an answer for a higher service brings the line up, but confirms and holds back nothing" {
  var room = DiningRoom.new(7)
  room.take_orders(3)
  _ = room.flush()
  expect room.push(answer(0, held: 0b100)) == []
  expect room.ticks_that_report() == [20]

  expect room.push(answer(each(0, 1, 3, 4, 1 << 56), held: 0b10, service: 8))
    == [:line_up, :shut_out(8)]
  expect room.unconfirmed().size == 3 and numbers_on(room.flush()) == [1, 2]
  expect room.ticks_that_report() == [20]
}

test "being shut out is reported again only after an answer for this service or another higher one" {
  var room = DiningRoom.new(7)
  nine = answer(1, service: 9)
  expect room.push(nine + nine) == [:shut_out(9)]
  expect room.push(answer(0, service: 6) + answer(1) + nine) == []  // The first two are strays.
  expect room.push(answer(1, service: 8) + nine) == [:shut_out(8), :shut_out(9)]
  expect room.push(answer(0) + nine) == [:shut_out(9)]
}

test "being shut out isn't reported again when the line comes back up" {
  var room = DiningRoom.new(7)
  room.take_orders(1)
  _ = room.flush()
  nine = answer(0, service: 9)
  expect room.push(nine) == [:shut_out(9)]
  for _ in 1..20 { expect room.tick() is none }
  expect room.tick() == :line_down
  expect room.push(nine) == [:line_up]
}
