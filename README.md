# linecode
A line code for a link that can't carry a steady level, such as the rotary transformer between a revolving dining room and its kitchen. Each byte goes as a ten-bit word, chosen to keep ones and zeros in balance. The package has both ends of the line, frames with a checksum, a dining room and a kitchen that get every order through once and in order, and a simulated transformer to try them on.

Add it to a project with `stet add PATH/TO/THIS/FOLDER kitchen/linecode`, and then:

```stet
import kitchen/linecode { Coupling, DiningRoom, Kitchen }

fn main() {
  var dining_room = DiningRoom.new(service: 1), kitchen = Kitchen.new()
  var to_kitchen = Coupling.new(), from_kitchen = Coupling.new()
  _ = dining_room.accept("table 7: 2 x onion soup")

  while not dining_room.unconfirmed().is_empty() {
    // Flush only once the last line has all left. Here it has, since `carry` takes all of it.
    for order in kitchen.push(to_kitchen.carry(dining_room.flush())) {
      Console.print("{order.number}: {order.contents.utf8_lossy()}")
    }

    // A real kitchen saves kitchen.place() here, before it answers.
    for report in dining_room.push(from_kitchen.carry(kitchen.flush())) { Log.line("{report}") }
    if dining_room.tick() is some(report) { Log.line("{report}") }
  }
}
```

**Take an end's outgoing line only once the last one has all left.** If you queue bytes for a slow line, call `flush` only when that queue is empty, and go on calling `push` and `tick` meanwhile. An end can't see your queue, and an order counts as sent when `flush` returns it. So if you flush sooner, orders that are still queued are sent again, and even a clean line clogs with repeats. At 1,000 bytes a tick, 1,000 orders of 100 bytes take 172 ticks by this rule. With a flush at every tick, only 502 had come after 100,000 ticks, and 255 MB was queued.

For a whole dinner on worn transformers, run `stet build demo/main.stet -o tmp/demo && tmp/demo`.

## Orders, over two lines
| Call | What it does |
|-|-|
| `DiningRoom.new(service, wait: 3)` | The service number is from 0 to 2^32 - 1. An unconfirmed order is sent again after `wait` ticks, which is 1 or more. |
| `accept(contents)` | Takes an order of up to 4,096 bytes and returns its number, or fails with `OrderTooLarge`. **On a line as worn as the demo's, keep to 100 bytes.** A larger order holds up the rest and can show as a line down, as measured below. |
| `flush()` | Returns the outgoing line, with the orders that are due among the 64 from the oldest unconfirmed one. |
| `push(line)` | Takes the kitchen's line in any chunks, and returns `:line_up`, `:confirmed(number)` and `:shut_out(service)` reports. |
| `tick()` | Says that a tick has passed. Returns `:line_down` once an order has been unconfirmed, with no answer, for 20 ticks in a row or twice the wait, whichever is more. |
| `unconfirmed()` | Lists the unconfirmed orders, oldest first, without copying them. |
| `Kitchen.new(place, limit)` | Goes on from a `Place`. The limit is the most orders that one `push` hands over, and is 1 or more. Either may be left out, as in `Kitchen.new(limit: 2)`. |
| `push(line)` | Takes the dining room's line in any chunks, and hands over each `Order` whose turn has come, up to the limit, with its `service`, `number` and `contents`. |
| `flush()` | Returns the outgoing line, which has one answer, for the kitchen's own service, if an order of any service was heard or handed over since the last call. |
| `place()` | Returns the `service` and the last `number` handed over, for you to save. A kitchen with no place begins at service 0, number 0. |

An outgoing line is empty if there's nothing to send. Otherwise it ends with idle words, so a slipping coupling holds none of its last frame back. The dining room never gives up, so it keeps every order in memory until that's confirmed. NOTES.md has all the rules.

### Large orders on a worn line
An order crosses whole, so one wrong bit means sending all of it again, and the orders after it wait. Once the kitchen holds those, only the large one is sent, and a damaged frame gets no answer. So the line can be reported down though short frames would cross.

These are the rounds that it took to confirm one order, and then five of "soup", across the demo's couplings. Each size had 1,000 runs, with random contents, different seeds and the default wait.

| The first order's bytes | Median rounds | Most rounds | Runs with a line down |
|-:|-:|-:|-:|
| 100 | 4 | 28 | 1 |
| 200 | 7 | 40 | 19 |
| 500 | 19 | 205 | 421 |
| 1,000 | 217 | 2,392 | 940 |

With the demo's own seeds and a first order that was all "a", 100 bytes took 4 rounds, 1,000 took 67 and 2,000 took 12,052. With 4,096, nothing came in 100,000.

### A few orders at a time
A kitchen with a limit still reads all of each chunk. It holds the orders that are over the limit, and hands them over first in the following calls, whatever their chunks are. A call hands over fewer than the limit only if no other order's turn has come, so call `push([])` until it returns nothing to get them all. A waiting order isn't confirmed, and isn't counted in `place()`, so its dining room, if that's still running, sends it again after the kitchen restarts.

A limit changes only when you get orders. A running kitchen hands over just what one without a limit would, in the same order, except that it may skip orders that it learns another kitchen has handed over. Up to 64 orders of each service can wait, and they stay in memory until you take them.

### Restarts
- Give a restarted dining room a higher service number. The kitchen's place and answers then move to the new service at once. It discards the orders whose turn hadn't come, and hands over those that were waiting on its limit before any of the new service. So the old service's unconfirmed orders may or may not be handed over. If you use a number again, new orders are taken for repeats, and can be confirmed without being handed over.
- A kitchen made from the latest place repeats nothing, and loses nothing of that place's service. Save the place together with the orders that `push` returned, and before you call `flush`, whose answer lets the dining room forget them.
- **Restarting a kitchen loses an earlier service's waiting orders,** since nobody is left to resend them. Before you stop one that has a limit, call `push([])` until it returns nothing.
- **A kitchen made from an older place, or none, skips the orders that are already confirmed, and may repeat the others.** It learns what's confirmed from the frames that it hears. So an old frame that reaches it late can also make it repeat an order that has been confirmed since, or one from an earlier service.

### When a dining room is shut out
A kitchen takes no more orders of a service once it has heard a higher one. It still answers them, and the dining room reports `:shut_out(service)` with the kitchen's service. It doesn't repeat that until it has heard an answer for its own service or a different higher one. Such an answer shows that the line is up, but confirms nothing, and the dining room goes on sending.

If a newer dining room has taken over, just stop the old one. Otherwise, stop whatever sent the higher service, and recover in one of two ways:
- **Restart the dining room** with a service above the one reported, and not equal to it. Give it the orders that the old one's `unconfirmed()` lists. Any of those that the kitchen heard before the higher service may be handed over twice.
- **Replace the kitchen,** which is the only way back from service 2^32 - 1, since there's none above it. Call `push([])` until it returns nothing, and wait until no frame of the higher service is left on the line, as one would shut the dining room out again. Then discard the saved place, and make a kitchen with no place. The dining room needs no restart, and its next resend is served. Like any kitchen with no place, this one may repeat an unconfirmed order.

### The frames
Each order and each answer is the payload of one ordinary frame. Numbers go lowest byte first.

| Bytes | An order | An answer |
|-|-|-|
| 0 | `0xf5` | `0xf6` |
| 1 to 4 | The service | The service |
| 5 to 12 | How many orders had been confirmed when this frame was sent | The last number handed over |
| 13 to 20 | The order's number, which is 1 to 64 more than that | What's held. Bit k, from the lowest, stands for that number + 1 + k |
| From 21 | The contents, 0 to 4,096 bytes | Nothing |

Anything else is malformed and is ignored, as is an order's number, or a last number, over 2^56.

## Plain frames and words, over one line
| Type | What it does |
|-|-|
| `Encoder` | `put_frame`, `put_bytes` and `put_control` add to the line. `flush` returns it, padded with idle words to a whole byte. `take_whole_bytes` returns it without padding. |
| `Receiver` | `push` takes the line in chunks of any size, and returns good frames, dropped frames and faults. `finish` says whether the line ended inside a frame. `Receiver.new(max_size: n)` limits a payload, which may otherwise be up to 2^32 - 1 bytes. |
| `Decoder` | The layer below, for your own framing. `push` calls you with each run of bytes, control and fault. |
| `Coupling` | `carry` takes a line across a transformer, whose sag, wobble, noise and clock slips are set by `CouplingOptions`. It counts the errors that it makes. A long line may use all cores, which doesn't change the result. |

Keep one `Encoder` and one `Receiver` or `Decoder` for each line. These resend nothing.
- If a `Coupling`'s clock can slip, put an idle word after the last frame before you flush. Otherwise the frame's last bits may wait there until more is sent.
- `max_size` doesn't limit the list that `push` returns. A dead line gives a fault for every word, and the list can take about 50 times the chunk's memory, so push a long line in parts.

## The code
The tables are made at build time, by trying all 1,024 words. It isn't IBM's 8b/10b, and can't talk to it. A word is usable if it keeps the running disparity (ones less zeros, starting from -1) within ±3, has at most two equal bits at either end, and has no run of five. That gives 160 bytes a balanced word, and 96 a pair: a word with six ones, sent when the disparity is -1, and its complement. Bits go highest first.

| Control | Word | |
|-|-|-|
| `:idle` | `0101010101` | Fills the time between frames |
| `:start` | `0010111011` or its complement | Begins a frame |
| `:end` | `0011111001` or its complement | Ends a frame |
| `:align` | `0010111110` or its complement | Shows the receiver where words begin |

Only `:end` and `:align` have a run of five, so no bytes can imitate them, even when they're read out of step.

A frame is `:align :align :start`, the payload's size, the payload, a CRC-32 of those two, and `:end`. The size and the CRC take four bytes each, lowest first. The CRC guards against noise, and not against someone who can write to the line.

## What's proved
A number in parentheses is that of a rule in NOTES.md. The claims on sending and receiving are about the real `Encoder`, `Decoder` and `Receiver`, with their vector code and fast paths, for any calls and any chunks.

Sending (encoder.stet and proved.stet):
- An encoder gives out exactly the words for all that was put, in order, and `flush` holds nothing back.
- In the bytes that it gives out, the running disparity stays within ±3 at every bit (2), there are never more than five equal bits in a row (3), and an alignment word appears just where one was put, even across a boundary between words (4).
- An `:end` word also appears only where one was put. So bytes that are read out of step after a slip can't close a frame, whatever they spell (6).

Receiving (arriving.stet):
- On a clean line, a decoder reports just what was put, as far as the last whole word. From a flushed line of frames, each followed by any number of idle words, a receiver returns every frame in order and nothing else, if none is over its `max_size` (1).
- On any line, from the first alignment word on, each illegal word is reported as one, and a byte or control is reported only where its word is. No word is passed over unless a slip is reported (5).
- On any line, a payload is returned only if its whole frame is there, with the right size and checksum, and is within `max_size` (6). A frame's size, payload and checksum no longer agree if any one of their bytes is changed (frame.stet).
- A frame within `max_size` whose words crossed unharmed is returned by the `push` that brings its last bit, whatever came before it (7).
- On any line, a decoder and a receiver report exactly what plain ones would, faults and dropped frames included. The plain ones, in reading.stet and assembly.stet, go a bit and a word at a time.

Orders (delivery.stet). These claims are about the code that decides what each end sends, hands over and reports, in outbox.stet and inbox.stet. That `DiningRoom` and `Kitchen` use that code rightly is only tested. The claims cover any calls in any order, with any frame lost, repeated, late or echoed, any frames of other services, and any limit or none:
- A kitchen that's only ever restarted from its latest place hands over a service's orders as they were given, in order, with none twice and none skipped (8). Once it hears a higher service, those whose turn hadn't come never do.
- An order is confirmed only after a kitchen has handed it over, even if kitchens are restarted from older places or none (9).
- Whatever has happened, once both lines stay clean, rounds like those in the example at the top end with every accepted order handed over and confirmed, unless the kitchen has heard a higher service (10).
- An answer for another service never confirms an order (13).
- That code follows NOTES.md on which orders are accepted, sent, held and handed over, what an answer says, and when a confirmation, a line down, a line up or being shut out is reported.

The limit (kitchen.stet). These claims are about `Kitchen.push` itself, for any chunk:
- It hands over no more orders than the limit that the kitchen was made with, counting all services together (11).
- If it hands over fewer, or there's no limit, the kitchen is left with no order, of any service, whose turn has come.

A limit against none (pacing.stet). These claims are about inbox.stet, for any payloads in any calls. That `Kitchen` gives it just the payloads that are on the line is only tested:
- From the same place, a kitchen with a limit hands over just what one without a limit does, in the same order, and has caught up whenever a call stops short of the limit. The one exception is a waiting order that it skips because a frame of its current service says that it's confirmed (12).

Crashes and hangs:
- Nothing on the line can crash or hang the `push` of a `Receiver`, a `Decoder`, a `DiningRoom` or a `Kitchen`, until the line reaches 2^63 bits. Putting and flushing can't crash or hang an encoder, given payloads under 2^32 bytes.
- No index in the package is out of range and no sum overflows, apart from `Coupling`'s counts of wrong bits and slips.

## Where the proofs stop
- They can't see a call of the function that you give to `Decoder.push`. They follow each event as far as `tell` in decoder.stet, whose two lines call your function and note the event. They're made for a function that does nothing, so a panic or a hang in yours isn't covered.
- The claims read the line with `word_for` and `symbol_for`, as the code does. Those two are proved to undo each other, but only a test says that the words are the ones in "The code" above.
- Three tables are checked by the build, which tries every entry, and the proofs rely on that: the one behind `symbol_for`, the decoder's vector tables, and the corrections for the fast CRC.
- They take the compiler and std on trust, including std's claims about its CRC and the vector instructions that the compiler picks. They assume that memory doesn't run out. Without a `max_size`, a peer can make a receiver hold 4 GB.
- The encoder's proofs assume that the lookup which `pack` is given for a block of words (packer.stet) returns.
- Rule 6 is about what's on the line. Damage that leaves a whole frame with the right size and checksum gets through. Nothing is proved about how rare that is, or that it takes more than one error.
- Rules 8 to 10 assume that each message of the service which arrives is one that an end sent, so rule 6's exception is theirs too. They also assume that no service number is used twice, and that a kitchen's place is one that a kitchen reached.
- Rule 10 promises nothing while a line still makes errors. An order has to cross whole, so on a worn line a large one may never arrive, and it holds up all those after it.

## What's only tested
- That a `DiningRoom` and a `Kitchen` start from the service, wait and place that you give them, and pass every order, answer and report between you, the proved code and the line. That includes reading the rest of a chunk once the limit is reached, and sending the idle words that push a last frame through. Both ends are tested against plain versions, through generated damage, repeats and restarts, and across worn couplings.
- That a slow line doesn't clog if you flush only once the last line has left, which is tested at one speed. The figures for large orders are measurements, and a test repeats two of them.
- That a message's bytes are those in "The frames" above, and that a malformed one is ignored. It's proved that each message reads back as it was written, and never as the other kind.
- That noise doesn't make either end's memory grow. test/orders.sh gives each 16 MB of it in one chunk.
- One bit that's flipped, lost or added in a frame never gives a wrong payload. The frame arrives as sent or is reported as dropped. The tests use short payloads.
- A decoder's events reach your function, and a frame's checksum is the one that zlib gives.
- All that `Coupling` computes. It's checked against its formulas for sag, wobble and noise, and gives exactly the answers of a plain version that works out every bit.
- test/load.sh checks the answers of optimized builds, with AVX-512 and without. The other tests run vector code a lane at a time.

## What's checked at run time
Each of these panics: a payload of 2^32 bytes or more given to `put_frame`, a line that reaches 2^63 bits, a dining room's `wait` or a kitchen's `limit` of less than 1, a service that passes 2^56 orders, an overflow of one of `Coupling`'s two counts, and its noise generator reaching a state of all zeros.

## Speed
An encoder and a receiver work on 64 words at a time in vectors, and are fastest with AVX-512. They use one core. Flush after several frames and push chunks of a few KB to get the most from them.

`stet build bench/load.stet -o tmp/load && tmp/load` times ten rounds of a busy restaurant. On the four-core machine that it was tuned on:

| Milliseconds a round | AVX-512 | AVX2 |
|-|-:|-:|
| Sending 500,000 orders, which make 89 MB of line | 45 | 95 |
| Receiving them clean | 30 | 75 |
| Receiving them with one bit in 10,000 flipped, and clock slips | 43 | 90 |
| Encoding and decoding 64 MB of plain bytes | 19 | 95 |
| Carrying 1 MB of line across a new coupling | 11 | 13 |

The receiver reads pure noise at 150 MB a second. A dead line takes about three times as long, and one that slips at every word about eight. The coupling takes 35 ms for that megabyte on one core, and 85 ms if it's noisy enough to make errors, can slip, or is given under a kilobyte at a time.

A dining room and a kitchen get a million 100-byte orders through clean lines in about half a second, or a second with a limit of 3, which bench/orders.stet times. bench/main.stet times 64 MB in single calls, and bench/odd.stet times tiny and unusual ones.
