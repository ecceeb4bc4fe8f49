// Helpers that put messages on a line, and show which ones are on it, by plain frames.

import ./encoder { Encoder }
import ./message { Answer, Number, Order }
import ./receiver { Arrival, Receiver }

pub fn line_with(payloads: [List<u8>]) -> List<u8> {
  var encoder = Encoder.new()
  for payload in payloads { encoder.put_frame(payload) }
  encoder.flush()
}

pub fn payloads_on(line: [u8]) -> List<List<u8>> {
  var receiver = Receiver.new()
  payloads_in(receiver.push(line))
}

pub fn payloads_in(arrivals: [Arrival]) -> List<List<u8>> {
  arrivals.filter_map(arrival => if arrival is :frame(payload) { payload } else { none })
}

pub fn numbers_on(line: [u8]) -> List<Number> {
  payloads_on(line)
    .map(payload => message.order_in(payload)?.order.number else panic("not an order"))
}

pub fn answers_on(line: [u8]) -> List<Answer> {
  payloads_on(line).map(payload => message.answer_in(payload) else panic("not an answer"))
}

pub fn order(service: u32, number: Number, contents: Str) -> Order {
  Order { service, number, contents: copy contents.bytes }
}

pub fn numbers(first: Number, last: Number) -> List<Number> {
  List.filled_by(last + 1 - first, at => Number(first + at))
}
