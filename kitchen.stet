// The kitchen's end of both lines. Its rules are in inbox.stet.

import ./inbox { Inbox, Limit, Place }
import ./link { Link }
import ./message { Order, max_order_size, order_header_size }
import ./reader

// Hands over a dining room's orders once each and in order, and answers on the return line.
pub type Kitchen { link: Link, inbox: Inbox }

// Give it the place that the last kitchen reached. With an older place, or none, it skips the
// orders that are already confirmed, and may repeat the others. No call of `push` hands over more
// than `limit` orders. Those of an earlier service that the last kitchen left waiting are lost.
pub fn Kitchen.new(place: Place? = none, limit: Limit? = none) -> Kitchen {
  claim result.inbox.limit == limit

  // No service is lower than 0, so its beginning is as good as no place.
  inbox = Inbox.new(place else Place { service: 0, number: 0 }, limit)
  Kitchen { link: Link.new(order_header_size + max_order_size), inbox }
}

// Reads the next part of the dining room's line, and hands over the orders whose turn has come, up
// to the limit. The rest come from the following calls, even if their lines are empty.
pub fn Kitchen.push(edit self, line: [u8]) -> List<Order> {
  claim never panics except [reader.line_is_too_long]
  claim terminates

  // Rule 11, and that nothing is kept back from a call with room for it.
  claim @inbox.limit == old @inbox.limit
  claim if @inbox.limit is some(most) { result.size <= most }
  claim result.size == @inbox.limit or not @inbox.has_waiting()

  var handed = @inbox.take_waiting()
  @link.receive(line, payload => {
    invariant @inbox.limit == old @inbox.limit, @inbox.call_may_stop_at(handed.size)

    @inbox.hear(payload, edit handed)
  })

  handed
}

// Returns the outgoing line, which is empty unless an order was heard or handed over since the last
// call. It lets the dining room forget what was handed over, so deal with those orders and save the
// place first. Call it only once the last one has all left.
pub fn Kitchen.flush(edit self) -> List<u8> { @link.send(@inbox.take_due()) }

pub fn Kitchen.place(self) -> Place { @inbox.place }
