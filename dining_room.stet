// The dining room's end of both lines. Its rules are in outbox.stet.

import ./link { Link }
import ./message { Number, Order, answer_size }
import ./outbox { OrderTooLarge, Outbox, Report, Wait }
import ./reader

// Keeps each order, and sends it again from time to time, until a kitchen has confirmed it.
pub type DiningRoom { link: Link, outbox: Outbox }

// Each restart needs a higher service number, or the kitchen will take new orders for old ones. An
// unconfirmed order is sent again after `wait` ticks.
pub fn DiningRoom.new(service: u32, wait: Wait = 3) -> DiningRoom {
  DiningRoom { link: Link.new(answer_size), outbox: Outbox.new(service, wait) }
}

// Takes an order of up to 4,096 bytes, and returns its number.
pub fn DiningRoom.accept(edit self, contents: [u8]) -> Number fails OrderTooLarge {
  @outbox.accept(contents)
}

// Returns the outgoing line, which is empty if no order is due. Call it only once the last one has
// all left, or orders that are still in your queue are sent again, and clog a slow line.
pub fn DiningRoom.flush(edit self) -> List<u8> { @link.send(@outbox.take_due()) }

// Reads the next part of the kitchen's line, and returns what it showed, in order.
pub fn DiningRoom.push(edit self, line: [u8]) -> List<Report> {
  claim never panics except [reader.line_is_too_long]
  claim terminates

  var reports = List<Report>()
  @link.receive(line, payload => @outbox.hear(payload, edit reports))
  reports
}

// Tells it that a tick has passed, as it reads no clock. Returns :line_down once an order has been
// unconfirmed, with no answer, for 20 ticks in a row or twice the wait, whichever is more.
pub fn DiningRoom.tick(edit self) -> Report? { @outbox.tick() }

// Lists the orders that aren't confirmed, oldest first, without copying them.
pub fn DiningRoom.unconfirmed(self) -> read Deque<Order> { @outbox.unconfirmed }
