// The dining room's rules: which orders to send, and what to report. It knows nothing of lines.

import ./message { Number, Order, SentOrder, max_order_size, window_size }

pub type Report = confirmed(Number)
pub data OrderTooLarge { size: Size }

OrderTooLarge is Shown {
  fn text(self) -> Text {
    "an order of {@size} bytes is over the limit of {max_order_size}"
  }
}

pub type Outbox {
  service: u32,
  confirmed: Number = 0,

  // The orders after those that are confirmed, oldest first.
  pub readonly unconfirmed: Deque<Order> = Deque(),

  // How many of them have been sent.
  sent_count: Size = 0,
}

pub fn Outbox.new(service: u32) -> Outbox { Outbox { service } }

pub fn Outbox.accept(edit self, contents: [u8]) -> Number fails OrderTooLarge {
  if contents.size > max_order_size { fail OrderTooLarge { size: contents.size } }
  number = Number.of(@confirmed + @unconfirmed.size + 1) else panic("a service has 2^56 orders")
  @unconfirmed.push_back(Order { service: @service, number, contents: copy contents })
  number
}

// Returns the payloads to send now, and counts them as sent.
pub fn Outbox.take_due(edit self) -> List<List<u8>> {
  var payloads = List<List<u8>>()
  for at in @sent_count..min(@unconfirmed.size, window_size) {
    payloads.push(SentOrder { order: @unconfirmed[at], confirmed: @confirmed }.payload())
    @sent_count += 1
  }

  payloads
}

// Takes in a frame's payload, and adds to `reports` what it shows.
pub fn Outbox.hear(edit self, payload: [u8], edit reports: List<Report>) {
  answer = message.answer_in(payload) else return
  if answer.service != @service or answer.handed > @confirmed + @sent_count { return }

  while @confirmed < answer.handed {
    @unconfirmed.pop_front()
    @sent_count -= 1
    @confirmed += 1
    reports.push(:confirmed(@confirmed))
  }
}
