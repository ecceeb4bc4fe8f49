// Times the package on 64 MB, and fails if anything doesn't arrive as it was sent.

import linecode { Coupling, Decoder, Encoder, Receiver }
import random
import ./timing { timed }

const data_size = 64_000_000
const chunk_size = 65_536

fn show_rate<T>(name: Str, size: Int, work: fn() -> T) -> T {
  (outcome, time) = timed(work)
  seconds = time.float_seconds()
  rate = (F64(size) / 1e6 / seconds).to_fixed(0)
  Console.print("{name.pad_end(32)}{seconds.to_fixed(2)} s {rate.pad_start(6)} MB/s")
  outcome
}

fn round_trip_bytes(bytes: [u8]) {
  line = show_rate("encode bytes", bytes.size, () => {
    var encoder = Encoder.new()
    encoder.put_bytes(bytes)
    encoder.flush()
  })

  decoded = show_rate("decode bytes", bytes.size, () => {
    var decoder = Decoder.new(), out = List<u8>()
    decoder.push(line, event => match event {
      :bytes(run) => out.extend(run)
      :control(_) => {}
      :fault(fault) => panic("{fault} on a clean line")
    })

    out
  })

  if decoded != bytes { panic("the bytes changed") }
}

fn framed(bytes: [u8], frame_size: Int) -> List<u8> {
  var encoder = Encoder.new()
  for payload in bytes.chunks(frame_size) { encoder.put_frame(payload) }
  encoder.flush()
}

fn unframed(line: [u8]) -> List<u8> {
  var receiver = Receiver.new(), out = List<u8>()
  for chunk in line.chunks(chunk_size) {
    for arrival in receiver.push(chunk) {
      if arrival is :frame(payload) { out.extend(payload) }
    }
  }

  out
}

fn round_trip_frames(bytes: [u8], frame_size: Int) {
  line = show_rate("send frames of {frame_size}", bytes.size, () => framed(bytes, frame_size))
  received = show_rate("receive frames of {frame_size}", bytes.size, () => unframed(line))
  if received != bytes { panic("the frames changed") }
}

fn main() {
  var rng = random.new(1)
  bytes = rng.bytes(data_size)
  round_trip_bytes(bytes)
  for frame_size in [32, 1024, data_size] { round_trip_frames(bytes, frame_size) }

  // Noise is slow for the receiver, as it has to look at nearly every bit.
  if not show_rate("receive noise", bytes.size, () => unframed(bytes)).is_empty() {
    panic("noise made a frame")
  }

  sample = bytes[..data_size / 8]
  line = framed(sample, 1024)
  carried = show_rate("cross the coupling", sample.size, () => {
    var coupling = Coupling.new()
    coupling.carry(line)
  })

  if unframed(carried) != sample { panic("the coupling lost a frame") }
}
