// The dining room's rules: which orders to send, and what to report. It knows nothing of lines.

import ./message { Answer, Number, Order, SentOrder, max_order_size, window_size }

// The line is down after this many ticks with an order unconfirmed and no answer.
const max_silence = 20

// How many ticks pass before an order is sent again.
pub type Wait = Int where it >= 1

pub type Report = confirmed(Number) | line_down | line_up
pub data OrderTooLarge { size: Size }

OrderTooLarge is Shown {
  fn text(self) -> Text {
    "an order of {@size} bytes is over the limit of {max_order_size}"
  }
}

pub type Outbox {
  service: u32,
  wait: Wait,
  confirmed: Number = 0,

  // The orders after those that are confirmed, oldest first.
  pub readonly unconfirmed: Deque<Order> = Deque(),

  // For each of them that has been sent, the ticks until it may be sent again.
  ticks_left: List<Int> = [],
  latest_answer: Answer? = none,

  // The ticks spent waiting since the latest answer, which stop once the line is down.
  silence: Int where 0 <= it <= max_silence = 0,
}

pub fn Outbox.new(service: u32, wait: Wait) -> Outbox { Outbox { service, wait } }

pub fn Outbox.accept(edit self, contents: [u8]) -> Number fails OrderTooLarge {
  if contents.size > max_order_size { fail OrderTooLarge { size: contents.size } }
  number = Number.of(@confirmed + @unconfirmed.size + 1) else panic("a service has 2^56 orders")
  @unconfirmed.push_back(Order { service: @service, number, contents: copy contents })
  number
}

// Returns the payloads to send now, and counts them as sent.
pub fn Outbox.take_due(edit self) -> List<List<u8>> {
  var payloads = List<List<u8>>()
  for at in 0..min(@unconfirmed.size, window_size) {
    if not @is_due(at) { continue }
    payloads.push(SentOrder { order: @unconfirmed[at], confirmed: @confirmed }.payload())
    if at < @ticks_left.size { @ticks_left[at] = @wait } else { @ticks_left.push(@wait) }
  }

  payloads
}

// The oldest is sent again whatever the answer says, since the kitchen that held it may be gone.
fn Outbox.is_due(self, at: Size) -> Bool {
  ticks_left = @ticks_left.get(at) else return true
  is_held = @latest_answer is some(answer) and answer.holds(@unconfirmed[at].number)
  ticks_left == 0 and (at == 0 or not is_held)
}

pub fn Outbox.tick(edit self) -> Report? {
  for edit ticks in @ticks_left {
    if ticks > 0 { ticks -= 1 }
  }

  if @unconfirmed.is_empty() or @silence == max_silence { return none }
  @silence += 1
  if @silence == max_silence { :line_down } else { none }
}

// Takes in a frame's payload, and adds to `reports` what it shows.
pub fn Outbox.hear(edit self, payload: [u8], edit reports: List<Report>) {
  answer = message.answer_in(payload) else return
  if answer.service != @service or answer.handed > @confirmed + @ticks_left.size { return }

  if @silence == max_silence { reports.push(:line_up) }
  @silence = 0
  @latest_answer = answer
  while @confirmed < answer.handed {
    @unconfirmed.pop_front()
    @ticks_left.remove(0)
    @confirmed += 1
    reports.push(:confirmed(@confirmed))
  }
}
