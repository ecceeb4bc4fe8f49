// Helpers that put plain frames on a line, and show which ones are on it.

import ./encoder { Encoder }
import ./receiver { Arrival, Receiver }

pub fn line_with(payloads: [List<u8>]) -> List<u8> {
  var encoder = Encoder.new()
  for payload in payloads { encoder.put_frame(payload) }
  encoder.flush()
}

pub fn payloads_on(line: [u8]) -> List<List<u8>> {
  var receiver = Receiver.new()
  payloads_in(receiver.push(line))
}

pub fn payloads_in(arrivals: [Arrival]) -> List<List<u8>> {
  arrivals.filter_map(arrival => if arrival is :frame(payload) { payload } else { none })
}
