// The terms that claims about an Outbox use. None of this is built into a program.

part of outbox

// The rules on sending in README.md and NOTES.md, for the unconfirmed order at this position.
pub spec fn Outbox.should_send(self, at: Int) -> Bool {
  require at >= 0

  if at >= @ticks_left.size { return true }
  is_held = @latest_answer is some(answer) and has_bit(answer.held, @confirmed + at - answer.handed)
  @ticks_left[at] == 0 and not (is_held and at > 0)
}

// These are the payloads for just those of the first `count` orders that should be sent, in order.
pub spec fn Outbox.are_due(self, payloads: [List<u8>], count: Int) -> Bool {
  require count <= @unconfirmed.size

  if count <= 0 { return payloads.size == 0 }
  if not @should_send(count - 1) { return @are_due(payloads, count - 1) }
  payloads.last() is some(last)
    and message.order_in(last) is some(sent)
    and sent.order == @unconfirmed[count - 1]
    and sent.confirmed == @confirmed
    and @are_due(payloads[..payloads.size - 1], count - 1)
}

// The payload's answer, if that's for this service and confirms only orders that were sent.
pub spec fn Outbox.own_answer_in(self, payload: [u8]) -> Answer? {
  answer = message.answer_in(payload) else return none
  is_own = answer.service == @service and answer.handed <= @confirmed + @ticks_left.size
  if is_own { answer } else { none }
}

// The service of the payload's answer, if that's higher than this one.
pub spec fn Outbox.higher_service_in(self, payload: [u8]) -> u32? {
  answer = message.answer_in(payload) else return none
  if answer.service > @service { answer.service } else { none }
}

// It was `earlier` until this answer, and has forgotten just the orders that it newly confirms.
pub spec fn Outbox.is_after_confirming(self, answer: Answer, earlier: Outbox) -> Bool {
  count = @confirmed - earlier.confirmed
  @confirmed == max(earlier.confirmed, answer.handed)
    and @latest_answer == answer
    and @shut_out_by is none
    and 0 <= count <= earlier.ticks_left.size
    and @service == earlier.service
    and @wait == earlier.wait
    and @unconfirmed.items() == earlier.unconfirmed.items()[count..]
    and @ticks_left == earlier.ticks_left[count..]
}

pub spec fn Outbox.line_up_if_down(self) -> [Report] {
  if @silence == max_silence(@wait) { [:line_up] } else { [] }
}

pub spec fn Outbox.shut_out_if_new(self, service: u32) -> [Report] {
  if @shut_out_by == service { [] } else { [Report.shut_out(service)] }
}

// A report for each number after `from` and up to `to`, in order.
pub spec fn confirmations(from: Number, to: Number) -> [Report] {
  if to > from { confirmations(from, to - 1) + [Report.confirmed(to)] } else { [] }
}
