// Times tiny and unusual calls, which tuning for long lines can make slower.

import linecode { Coupling, CouplingOptions, Decoder, Encoder, Receiver }
import random
import ./timing { timed }

fn show_mean(name: Str, count: Int, work: fn() -> Int) {
  (answer, time) = timed(() => {
    var sum = 0
    for _ in 0..count { sum += work() }
    sum
  })

  nanoseconds = time.float_seconds() * 1e9 / F64(count)
  Console.print("{name.pad_end(44)}{nanoseconds.to_fixed(0).pad_start(9)} ns  ({answer})")
}

fn count_events(line: [u8], chunk_size: Int) -> Int {
  var decoder = Decoder.new(), count = 0
  for chunk in line.chunks(chunk_size) {
    decoder.push(chunk, event => {
      count += if event is :bytes(run) { run.size } else { 1 }
    })
  }

  count
}

fn count_arrivals(line: [u8], chunk_size: Int) -> Int {
  var receiver = Receiver.new(), count = 0
  for chunk in line.chunks(chunk_size) { count += receiver.push(chunk).size }
  count
}

fn time_sending(bytes: [u8]) {
  show_mean("a new encoder, a frame and a new receiver", 500_000, () => {
    var encoder = Encoder.new()
    encoder.put_frame("tea")
    count_arrivals(encoder.flush(), 100)
  })

  var encoder = Encoder.new()
  show_mean("a frame of 3 bytes, flushed", 500_000, () => {
    encoder.put_frame("tea")
    encoder.flush().size
  })

  show_mean("one byte, taken", 500_000, () => {
    encoder.put_bytes("a")
    encoder.take_whole_bytes().size
  })

  show_mean("10 KB put a byte at a time", 200, () => {
    for chunk in bytes.chunks(1) { encoder.put_bytes(chunk) }
    encoder.flush().size
  })

  show_mean("10,000 alignment words", 200, () => {
    for _ in 0..10_000 { encoder.put_control(:align) }
    encoder.flush().size
  })
}

fn main() {
  var rng = random.new(1), encoder = Encoder.new()
  bytes = rng.bytes(10_000)
  time_sending(bytes)

  for payload in bytes.chunks(50) { encoder.put_frame(payload) }
  line = encoder.flush()
  for chunk_size in [1, 4, 16, 100] {
    show_mean("15 KB decoded in chunks of {chunk_size}", 100, () => count_events(line, chunk_size))
    show_mean(
      "15 KB received in chunks of {chunk_size}",
      100,
      () => count_arrivals(line, chunk_size),
    )
  }

  opening = line[..5]
  for (name, rest) in [
    ("noise", bytes),
    ("zeros", List.filled(10_000, u8(0))),
    ("idling", List.filled(10_000, u8(0x55))),
  ] {
    odd_line = concat([opening, rest])
    show_mean("10 KB of {name} decoded", 100, () => count_events(odd_line, 4096))
    show_mean("10 KB of {name} received", 100, () => count_arrivals(odd_line, 4096))
  }

  for (name, options) in [
    ("new", CouplingOptions {}),
    ("worn", CouplingOptions { noise: 0.2, slip_chance: 1e-4 }),
  ] {
    for size in [1, 1000, 4096] {
      var coupling = Coupling.new(options)
      show_mean(
        "{size} bytes across a {name} coupling",
        400_000 / size,
        () => coupling.carry(line[..size]).size,
      )
    }
  }
}
