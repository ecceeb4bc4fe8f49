// Times ten rounds of a busy restaurant's traffic, and fails if anything arrives that wasn't sent.
// The answers go to standard output, so that two builds can be compared, and the times to the log.

import crc
import linecode { Coupling, Decoder, Encoder, Receiver }
import random
import ./timing { timed }

const round_count = 10
const order_count = 500_000
const orders_per_flush = 32
const line_chunk_size = 4096
const flip_chance = 1e-4
const slip_chance = 1e-5
const bulk_size = 64_000_000
const bulk_chunk_size = 65_536
const carried_size = 1_000_000

const words: List<Text> = [
  "table", "7:", "2 x", "onion soup,", "oysters,", "sea bass,", "duck,", "no nuts", "Risotto",
]

data Order { text: Text, idle_count: Int }

data Tally {
  frames: Int = 0,
  bytes: Int = 0,
  dropped: Int = 0,
  faults: Int = 0,
  last_fault: Int = 0,
}

fn make_order(edit rng: random.Rng) -> Order {
  size = rng.between(20, 200)
  var text = ""
  while text.size < size { text.add("{words[rng.below(words.size)]} ") }
  Order { text: copy text[..size], idle_count: rng.between(0, 40) }
}

fn send(orders: [Order], edit line: List<u8>) {
  var encoder = Encoder.new()
  line.clear()
  for batch in orders.chunks(orders_per_flush) {
    for order in batch {
      encoder.put_frame(order.text)
      for _ in 0..order.idle_count { encoder.put_control(:idle) }
    }

    line.extend(encoder.flush())
  }
}

fn receive(line: [u8]) -> Tally {
  var receiver = Receiver.new(), tally = Tally {}
  for chunk in line.chunks(line_chunk_size) {
    for arrival in receiver.push(chunk) {
      match arrival {
        :frame(payload) => {
          tally.frames += 1
          tally.bytes += payload.size
        }
        :dropped(_) => tally.dropped += 1
        :fault(fault) => {
          tally.faults += 1
          tally.last_fault = fault.at_bit
        }
      }
    }
  }

  tally
}

// Returns the number of bits before the next event of this chance.
fn gap(edit rng: random.Rng, chance: F64) -> Int {
  1 + (-(1.0 - rng.float()).ln() / chance).to_int_clamped(0, 1 << 40)
}

fn wear(line: [u8], edit rng: random.Rng) -> List<u8> {
  var worn = List<u8>(), bits = u32(0), size = 0
  worn.reserve(line.size + 1000)
  var next_flip = gap(edit rng, flip_chance), next_slip = gap(edit rng, slip_chance)
  for at, byte in line {
    bits = (bits <<% 8) | u32(byte)
    size += 8
    if next_flip / 8 <= at {
      bits ^= u32(1) << (next_flip & 7)
      next_flip += gap(edit rng, flip_chance)
    }

    // The clock misses the byte's last bit, or reads it twice.
    if next_slip / 8 <= at {
      (bits, size) = if rng.chance(0.5) {
        (bits >> 1, size - 1)
      } else {
        ((bits <<% 1) | (bits & 1), size + 1)
      }

      next_slip += gap(edit rng, slip_chance)
    }

    while size >= 8 {
      size -= 8
      worn.push(u8.wrap(bits >> size))
    }
  }

  worn
}

fn round_trip(bytes: [u8]) {
  var encoder = Encoder.new(), decoder = Decoder.new(), checked = 0
  for chunk in bytes.chunks(bulk_chunk_size) {
    encoder.put_bytes(chunk)
    decoder.push(encoder.flush(), event => match event {
      :bytes(run) => {
        if run != bytes[checked..checked + run.size] { panic("the bytes changed") }
        checked += run.size
      }
      :control(_) => {}
      :fault(fault) => panic("{fault} on a clean line")
    })
  }

  if checked != bytes.size { panic("some bytes were lost") }
}

fn carry(line: [u8]) -> F64 {
  var coupling = Coupling.new()
  if coupling.carry(line) != line { panic("a new coupling damaged the line") }
  coupling.weakest_level
}

fn add_time<T>(edit times: Map<Text, Duration>, name: Str, work: fn() -> T) -> T {
  (outcome, time) = timed(work)
  times.get_or_insert(name, 0s) += time
  outcome
}

fn main() {
  var rng = random.new(1), line = List<u8>(), times = Map<Text, Duration>()
  orders = List.filled_by(order_count, _ => make_order(edit rng))
  bulk = rng.bytes(bulk_size)
  send(orders, edit line)
  worn = wear(line, edit rng)

  for round in 1..=round_count {
    add_time(edit times, "send the orders", () => send(orders, edit line))
    clean_tally = add_time(edit times, "receive them clean", () => receive(line))
    worn_tally = add_time(edit times, "receive them worn", () => receive(worn))
    add_time(edit times, "encode and decode bytes", () => round_trip(bulk))
    weakest = add_time(edit times, "cross the coupling", () => carry(line[..carried_size]))
    if clean_tally.frames != order_count { panic("a clean line lost an order") }
    if round == round_count {
      Console.print("{line.size} bytes of line, whose CRC is {crc.crc32(0, line).hex(8)}")
      Console.print("clean: {clean_tally}\nworn: {worn_tally}\nweakest level: {weakest}")
    }
  }

  times["in all"] = times.values().sum()
  for name, time in times { Log.line("{name}: {time.ms()} ms") }
}
