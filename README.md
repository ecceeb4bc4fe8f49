# linecode
A line code for a link that can't carry a steady level, such as the rotary transformer between a revolving dining room and its kitchen. Each byte goes as a ten-bit word, chosen to keep ones and zeros in balance. The package has both ends of the line, frames with a checksum, and a simulated transformer to try them on.

Add it to a project with `stet add PATH/TO/THIS/FOLDER kitchen/linecode`, and then:

```stet
import kitchen/linecode { Coupling, Encoder, Receiver }

fn main() {
  var dining_room = Encoder.new(), coupling = Coupling.new(), kitchen = Receiver.new()
  dining_room.put_frame("table 7: 2 x onion soup")
  line = coupling.carry(dining_room.flush())

  for arrival in kitchen.push(line) {
    match arrival {
      :frame(order) => Console.print(order.utf8_lossy())
      :dropped(damage) => Log.line("dropped: {damage}")
      :fault(fault) => Log.line("{fault}")
    }
  }
}
```

For a whole dinner on a worn transformer, run `stet build demo/main.stet -o tmp/demo && tmp/demo`.

| Type | What it does |
|-|-|
| `Encoder` | `put_frame`, `put_bytes` and `put_control` add to the line. `flush` returns it, padded with idle words to a whole byte. `take_whole_bytes` returns it without padding. |
| `Receiver` | `push` takes the line in chunks of any size, and returns good frames, dropped frames and faults. `finish` says whether the line ended inside a frame. `Receiver.new(max_size: n)` limits a payload, which may otherwise be up to 2^32 - 1 bytes. |
| `Decoder` | The layer below, for your own framing. `push` calls you with each run of bytes, control and fault. |
| `Coupling` | `carry` takes a line across a transformer, whose sag, wobble, noise and clock slips are set by `CouplingOptions`. It counts the errors that it makes. A long line may use all cores, which doesn't change the result. |

Keep one `Encoder` and one `Receiver` or `Decoder` for each line. Nothing is resent for you.
- If a `Coupling`'s clock can slip, put an idle word after the last frame before you flush. Otherwise the frame's last bits may wait there until more is sent.
- `max_size` doesn't limit the list that `push` returns. A dead line gives a fault for every word, and the list can take about 50 times the chunk's memory, so push a long line in parts.

## The code
The tables are made at build time, by trying all 1,024 words. It isn't IBM's 8b/10b, and can't talk to it. A word is usable if it keeps the running disparity (ones less zeros, starting from -1) within ±3, has at most two equal bits at either end, and has no run of five. That gives 160 bytes a balanced word, and 96 a pair: a word with six ones, sent when the disparity is -1, and its complement. Bits go highest first.

| Control | Word | |
|-|-|-|
| `:idle` | `0101010101` | Fills the time between frames |
| `:start` | `0010111011` or its complement | Begins a frame |
| `:end` | `0011111001` or its complement | Ends a frame |
| `:align` | `0010111110` or its complement | Shows the receiver where words begin |

Only `:end` and `:align` have a run of five, so no bytes can imitate them, even when they're read out of step.

A frame is `:align :align :start`, the payload's size, the payload, a CRC-32 of those two, and `:end`. The size and the CRC take four bytes each, lowest first. The CRC guards against noise, and not against someone who can write to the line.

## What's proved
The numbers are those of the rules in NOTES.md. The claims are about the real `Encoder`, `Decoder` and `Receiver`, with their vector code and fast paths, for any calls and any chunks.

Sending (encoder.stet and proved.stet):
- An encoder gives out exactly the words for all that was put, in order, and `flush` holds nothing back.
- In the bytes that it gives out, the running disparity stays within ±3 at every bit (2), there are never more than five equal bits in a row (3), and an alignment word appears just where one was put, even across a boundary between words (4).
- The same goes for `:end`. So bytes that are read out of step after a slip can't close a frame, whatever they spell (6).

Receiving (arriving.stet):
- On a clean line, a decoder reports just what was put, as far as the last whole word. From a flushed line of frames and idle words, a receiver returns every frame in order and nothing else, if none is over its `max_size` (1).
- On any line, from the first alignment word on, each illegal word is reported as one, and a byte or control is reported only where its word is. No word is passed over unless a slip is reported (5).
- On any line, a payload is returned only if its whole frame is there, with the right size and checksum, and is within `max_size` (6). A frame's size, payload and checksum no longer agree if any one of their bytes is changed (frame.stet).
- A frame within `max_size` whose words crossed unharmed is returned by the `push` that brings its last bit, whatever came before it (7).
- On any line, a decoder and a receiver report exactly what plain ones would, faults and dropped frames included. The plain ones, in reading.stet and assembly.stet, go a bit and a word at a time.

Crashes and hangs:
- Nothing on the line can crash or hang `Receiver.push` or `Decoder.push`, until the line reaches 2^63 bits. Putting and flushing can't crash or hang an encoder, given payloads under 2^32 bytes.
- Every index and sum in the package is safe, apart from `Coupling`'s counts of wrong bits and slips. The gate refuses a new one that isn't proved, unless it only counts.

## Where the proofs stop
- They can't see a call of the function that you give to `Decoder.push`. They follow each event as far as `tell` in decoder.stet, whose two lines call your function and note the event. They're made for a function that does nothing, so a panic or a hang in yours isn't covered.
- The claims read the line with `word_for` and `symbol_for`, as the code does. Those two are proved to undo each other, but only a test says that the words are the ones in "The code" above.
- Three tables are checked by the build, which tries every entry, and the proofs rely on that: the one behind `symbol_for`, the decoder's vector tables, and the corrections for the fast CRC.
- They take the compiler and std on trust, including std's claims about its CRC and the vector instructions that the compiler picks. They assume that memory doesn't run out. Without a `max_size`, a peer can make a receiver hold 4 GB.
- The encoder's proofs assume that the lookup which `pack` is given for a block of words (packer.stet) returns.
- Rule 6 is about what's on the line. Damage that leaves a whole frame with the right size and checksum gets through. Nothing is proved about how rare that is, or that it takes more than one error.

## What's only tested
- One bit that's flipped, lost or added in a frame never gives a wrong payload. The frame arrives as sent or is reported as dropped. The tests use short payloads.
- A decoder's events reach your function, and a frame's checksum is the one that zlib gives.
- All that `Coupling` computes. It's checked against its formulas for sag, wobble and noise, and gives exactly the answers of a plain version that works out every bit.
- test/load.sh checks the answers of optimized builds, with AVX-512 and without. The other tests run vector code a lane at a time.

## What's checked at run time
Each of these panics: a payload of 2^32 bytes or more given to `put_frame`, a line that reaches 2^63 bits, an overflow of one of `Coupling`'s two counts, and its noise generator reaching a state of all zeros.

## Speed
Both ends work on 64 words at a time in vectors, and are fastest with AVX-512. They use one core. Flush after several frames and push chunks of a few KB to get the most from them.

`stet build bench/load.stet -o tmp/load && tmp/load` times ten rounds of a busy restaurant. On the four-core machine that it was tuned on:

| Milliseconds a round | AVX-512 | AVX2 |
|-|-:|-:|
| Sending 500,000 orders, which make 89 MB of line | 45 | 95 |
| Receiving them clean | 30 | 75 |
| Receiving them with one bit in 10,000 flipped, and clock slips | 43 | 90 |
| Encoding and decoding 64 MB of plain bytes | 19 | 95 |
| Carrying 1 MB of line across a new coupling | 11 | 13 |

The receiver reads pure noise at 150 MB a second. A dead line takes about three times as long, and one that slips at every word about eight. The coupling takes 35 ms for that megabyte on one core, and 85 ms if it's noisy enough to make errors, can slip, or is given under a kilobyte at a time.

bench/main.stet times 64 MB in single calls, and bench/odd.stet times tiny and unusual ones.
