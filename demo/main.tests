import system { FakeLog, FakeStdout }

test "the kitchen prints each order once and in turn, though some had to be resent" {
  var stdout = FakeStdout.new()
  with Console = edit stdout, Log = FakeLog.new() { expect main() == 0 }

  output = stdout.out.utf8_lossy()
  tickets = output.lines().filter(line => line.contains(", table "))
  expect tickets.size == order_count
  for at, ticket in tickets { expect ticket.contains("order {at + 1},") }
  for number in 1..=order_count { expect output.count("(confirmed: {number})") == 1 }
  expect output.contains("(dropped: ") and not output.contains("after 0 resends")
}

// These are README.md's figures.
test "an order of 100 bytes suits the worn line, and one of 1,000 holds up the rest" {
  (size, round_count, shows_line_down) = each((100, 4, false), (1000, 67, true))
  var restaurant = Restaurant { dining_room: DiningRoom.new(7) }, stdout = FakeStdout.new()
  _ = restaurant.dining_room.accept("a".repeat(size))
  for _ in 0..5 { _ = restaurant.dining_room.accept("soup") }
  with Console = edit stdout {
    while not restaurant.dining_room.unconfirmed().is_empty() { restaurant.run_round() }
  }

  expect restaurant.round == round_count
  expect stdout.out.contains("(the line is down)") == shows_line_down
}
