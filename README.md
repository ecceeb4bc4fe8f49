# linecode
A line code for a link that can't carry a steady level, such as the rotary transformer between a revolving dining room and its kitchen. Each byte goes as a ten-bit word, chosen to keep ones and zeros in balance. The package has both ends of the line, frames with a checksum, and a simulated transformer to try them on.

Add it to a project with `stet add PATH/TO/THIS/FOLDER kitchen/linecode`, and then:

```stet
import kitchen/linecode { Coupling, Encoder, Receiver }

fn main() {
  var dining_room = Encoder.new(), coupling = Coupling.new(), kitchen = Receiver.new()
  dining_room.put_frame("table 7: 2 x onion soup")
  line = coupling.carry(dining_room.flush())

  for arrival in kitchen.push(line) {
    match arrival {
      :frame(order) => Console.print(order.utf8_lossy())
      :dropped(damage) => Log.line("dropped: {damage}")
      :fault(fault) => Log.line("{fault}")
    }
  }
}
```

For a whole dinner on a worn transformer, run `stet build demo/main.stet -o tmp/demo && tmp/demo`.

| Type | What it does |
|-|-|
| `Encoder` | `put_frame`, `put_bytes` and `put_control` add to the line. `flush` returns it, padded with idle words to a whole byte. `take_whole_bytes` returns it without padding. |
| `Receiver` | `push` takes the line in chunks of any size, and returns good frames, dropped frames and faults. `finish` says whether the line ended inside a frame. `Receiver.new(max_size: n)` limits a payload, which may otherwise be up to 2^32 - 1 bytes. |
| `Decoder` | The layer below, for your own framing. `push` calls you with each run of bytes, control and fault. |
| `Coupling` | `carry` takes a line across a transformer, whose sag, wobble, noise and clock slips are set by `CouplingOptions`. It counts the errors that it makes. A long line may use all cores, which doesn't change the result. |

Keep one `Encoder` and one `Receiver` or `Decoder` for each line. Nothing is resent for you.

## The code
The tables are made at build time, by trying all 1,024 words. It isn't IBM's 8b/10b, and can't talk to it. A word is usable if it keeps the running disparity (ones less zeros, starting from -1) within ±3, has at most two equal bits at either end, and has no run of five. That gives 160 bytes a balanced word, and 96 a pair: a word with six ones, sent when the disparity is -1, and its complement. Bits go highest first.

| Control | Word | |
|-|-|-|
| `:idle` | `0101010101` | Fills the time between frames |
| `:start` | `0010111011` or its complement | Begins a frame |
| `:end` | `1101110100` or its complement | Ends a frame |
| `:align` | `0010111110` or its complement | The only word with a run of five. It shows the receiver where words begin |

A frame is `:align :align :start`, the payload's size, the payload, a CRC-32 of those two, and `:end`. The size and the CRC take four bytes each, lowest first. The CRC guards against noise, and not against someone who can write to the line.

## What's proved
For any sequence of bytes and controls, each sent as the word that the tables give it (proved.stet):
- Every word reads back as the byte or control that it was sent for, and a word that's never sent reads as nothing.
- The running disparity stays within ±3 at every bit.
- There are never more than five equal bits in a row.
- An alignment word appears only where one was sent, even across a boundary between words.

And for a frame (frame.stet):
- A frame that passes the size and checksum test fails it if any one byte is changed. The receiver accepts most frames by a faster form of that test, which is only tested against it.

## What's only tested
The proofs are about the tables and that one test, and not about the loops that use them.
- `Encoder` and `Decoder` are compared with plain versions, on clean lines, damaged lines and noise, cut into chunks of many sizes. That covers packing the bits, tracking the disparity, finding word boundaries and reporting faults. Their vector code has smaller tables that are made from the proved ones, and those are tried on every byte and all 1,024 words.
- `Receiver` delivers every frame on a clean line, and delivers an intact frame whatever came before it. A bit that's flipped, lost or added anywhere in a sample frame is noticed, and costs no other frame. It's also compared with a plain receiver on damaged traffic.
- `Coupling` is checked against its formulas for sag, wobble and noise, and gives exactly the answers of a plain version that works out every bit.
- test/load.sh checks the answers of optimized builds, with AVX-512 and without.
- Indexes and sums that the compiler couldn't prove safe are checked at run time.

## Speed
Both ends work on 64 words at a time in vectors, and are fastest with AVX-512. They use one core. Flush after several frames and push chunks of a few KB to get the most from them.

`stet build bench/load.stet -o tmp/load && tmp/load` times ten rounds of a busy restaurant. On the four-core machine that it was tuned on:

| Milliseconds a round | AVX-512 | AVX2 |
|-|-:|-:|
| Sending 500,000 orders, which make 89 MB of line | 45 | 95 |
| Receiving them clean | 30 | 75 |
| Receiving them with one bit in 10,000 flipped, and clock slips | 43 | 90 |
| Encoding and decoding 64 MB of plain bytes | 19 | 95 |
| Carrying 1 MB of line across a new coupling | 11 | 13 |

The receiver reads pure noise at 150 MB a second. The coupling takes 35 ms for that megabyte on one core, and 85 ms if it's noisy enough to make errors, can slip, or is given under a kilobyte at a time.

bench/main.stet times 64 MB in single calls, and bench/odd.stet times tiny and unusual ones.
