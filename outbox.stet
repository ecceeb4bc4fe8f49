// The dining room's rules: which orders to send, and what to report. It knows nothing of lines.
// The terms that its claims use are defined in claims/outbox_terms.stet.

part claims/outbox_terms, proofs/outbox

import ./message { Answer, Number, Order, SentOrder, max_order_size, window_size }

// How many ticks pass before an order is sent again.
pub type Wait = Int where it >= 1

// The line is down after this many ticks with an order unconfirmed and no answer, which leaves time
// for an order to be sent again and answered. Twice the longest wait only fits in a u64.
fn max_silence(wait: Wait) -> u64 {
  claim result == max(20, 2 * wait)

  max(20, 2 * u64(wait))
}

// `:shut_out` has the higher service that the kitchen is serving in place of this one.
pub type Report = confirmed(Number) | line_down | line_up | shut_out(u32)

pub data OrderTooLarge { size: Size }

OrderTooLarge is Shown {
  fn text(self) -> Text {
    "an order of {@size} bytes is over the limit of {max_order_size}"
  }
}

pub type Outbox {
  pub readonly service: u32,
  pub readonly wait: Wait,
  pub readonly confirmed: Number = 0,

  // The orders after those that are confirmed, oldest first.
  pub readonly unconfirmed: Deque<Order> = Deque(),

  // For each of them that has been sent, the ticks until it may be sent again.
  pub readonly ticks_left: List<Int> = [],
  pub readonly latest_answer: Answer? = none,

  // The service of the last answer that was heard, if that was a higher one.
  shut_out_by: u32? = none,

  // The ticks spent waiting since the latest answer, which stop once the line is down.
  silence: u64 = 0,
}
  claim every at, order in @unconfirmed.items() {
    order.service == @service and order.number == @confirmed + 1 + at
  }

  claim @ticks_left.size <= min(@unconfirmed.size, 64)
  claim every ticks in @ticks_left { 0 <= ticks <= @wait }
  claim @silence <= max_silence(@wait)

fn Outbox.is_line_down(self) -> Bool { @silence == max_silence(@wait) }

pub fn Outbox.new(service: u32, wait: Wait) -> Outbox { Outbox { service, wait } }

pub fn Outbox.accept(edit self, contents: [u8]) -> Number fails OrderTooLarge {
  claim fails == (contents.size > 4096)
  claim if fails { identical(self, old self) }
  claim identical(self, Outbox { ..old self, unconfirmed: @unconfirmed })
  claim if succeeds {
    result == @confirmed + @unconfirmed.size
      and @unconfirmed.items()
        == (old @unconfirmed).items()
          + [Order { service: @service, number: result, contents: copy contents }]
  }

  if contents.size > max_order_size { fail OrderTooLarge { size: contents.size } }
  number = Number.of(@confirmed + @unconfirmed.size + 1) else panic("a service has 2^56 orders")
  @unconfirmed.push_back(Order { service: @service, number, contents: copy contents })
  number
}

// Returns the payloads to send now, and counts them as sent.
pub fn Outbox.take_due(edit self) -> List<List<u8>> {
  spec window = min(old @unconfirmed.size, 64)
  claim (old self).are_due(result, window)
  claim every payload in result { payload.size <= message.order_header_size + max_order_size }
  claim identical(self, Outbox { ..old self, ticks_left: @ticks_left }), @ticks_left.size == window
  claim every at in 0..window {
    @ticks_left[at] == if (old self).should_send(at) { @wait } else { (old @ticks_left)[at] }
  }

  var payloads = List<List<u8>>()
  for at in 0..min(@unconfirmed.size, window_size) {
    // Sending one order doesn't change whether a later one is due.
    invariant (old self).are_due(payloads, at)
    invariant @ticks_left.size == max(at, old @ticks_left.size)
    invariant every each, ticks in @ticks_left {
      ticks
        == if each < at and (old self).should_send(each) { @wait } else { (old @ticks_left)[each] }
    }

    if not @is_due(at) { continue }
    payloads.push(SentOrder { order: @unconfirmed[at], confirmed: @confirmed }.payload())
    if at < @ticks_left.size { @ticks_left[at] = @wait } else { @ticks_left.push(@wait) }
  }

  payloads
}

// The oldest is sent again whatever the answer says, since the kitchen that held it may be gone.
fn Outbox.is_due(self, at: Size) -> Bool {
  ticks_left = @ticks_left.get(at) else return true
  is_held = @latest_answer is some(answer) and answer.holds(@unconfirmed[at].number)
  ticks_left == 0 and (at == 0 or not is_held)
}

pub fn Outbox.tick(edit self) -> Report? {
  claim identical(self, Outbox { ..old self, ticks_left: @ticks_left, silence: @silence })
  claim @ticks_left.size == old @ticks_left.size
  claim every at, ticks in @ticks_left { ticks == max((old @ticks_left)[at] - 1, 0) }
  claim @silence
    == if @unconfirmed.is_empty() {
      old @silence
    } else {
      min(old @silence + 1, max_silence(@wait))
    }

  claim result
    == if old @silence < @silence == max_silence(@wait) { some(Report.line_down) } else { none }

  for edit ticks in @ticks_left {
    if ticks > 0 { ticks -= 1 }
  }

  if @unconfirmed.is_empty() or @is_line_down() { return none }
  @silence += 1
  if @is_line_down() { :line_down } else { none }
}

// Takes in a frame's payload, and adds to `reports` what it shows.
pub fn Outbox.hear(edit self, payload: [u8], edit reports: List<Report>) {
  spec own = (old self).own_answer_in(payload)
  spec higher = (old self).higher_service_in(payload)
  spec line_up = (old self).line_up_if_down()

  // Rule 13. An answer for another service never confirms an order.
  claim if message.answer_in(payload)?.service != old @service {
    identical(@unconfirmed, old @unconfirmed)
      and every report in reports[old reports.size..] { report is not :confirmed(_) }
  }

  // An answer for its own service brings the line up, and confirms what was handed over.
  claim if own is some(answer) {
    @is_after_confirming(answer, old self)
      and @silence == 0
      and reports == old reports + line_up + confirmations(old @confirmed, @confirmed)
  }

  // One for a higher service brings the line up, and shuts it out.
  claim if higher is some(service) {
    identical(self, Outbox { ..old self, shut_out_by: service, silence: 0 })
      and reports == old reports + line_up + (old self).shut_out_if_new(service)
  }

  // Anything else is a stray.
  claim if own is none and higher is none { identical(self, old self) and reports == old reports }

  answer = message.answer_in(payload) else return
  if @is_stray(answer) { return }
  @bring_line_up(edit reports)
  if answer.service > @service {
    @shut_out(answer.service, edit reports)
  } else {
    @confirm(answer, edit reports)
  }
}

// It's for a lower service, or it confirms an order that was never sent.
fn Outbox.is_stray(self, answer: Answer) -> Bool {
  answer.service < @service
    or (answer.service == @service and answer.handed > @confirmed + @ticks_left.size)
}

fn Outbox.bring_line_up(edit self, edit reports: List<Report>) {
  if @is_line_down() { reports.push(:line_up) }
  @silence = 0
}

fn Outbox.shut_out(edit self, service: u32, edit reports: List<Report>) {
  if @shut_out_by != service { reports.push(:shut_out(service)) }
  @shut_out_by = service
}

fn Outbox.confirm(edit self, answer: Answer, edit reports: List<Report>) {
  proved require answer.handed <= @confirmed + @ticks_left.size
  claim @is_after_confirming(answer, old self), @silence == old @silence
  claim reports == old reports + confirmations(old @confirmed, @confirmed)

  @shut_out_by = none
  @latest_answer = answer
  while @confirmed < answer.handed {
    @unconfirmed.pop_front()
    @ticks_left.remove(0)
    @confirmed += 1
    reports.push(:confirmed(@confirmed))
  }
}
