import system { FakeLog, FakeStdout }

test "the kitchen prints each order once and in turn, though some had to be resent" {
  var stdout = FakeStdout.new()
  with Console = edit stdout, Log = FakeLog.new() { expect main() == 0 }

  output = stdout.out.utf8_lossy()
  tickets = output.lines().filter(line => line.contains(", table "))
  expect tickets.size == order_count
  for at, ticket in tickets { expect ticket.contains("order {at + 1},") }
  for number in 1..=order_count { expect output.count("(confirmed: {number})") == 1 }
  expect output.contains("(dropped: ") and not output.contains("after 0 resends")
}
