# linecode
This package gets orders from a revolving dining room to its kitchen, across a transformer that can't carry a steady level. It sends each byte as a ten-bit word, chosen to keep ones and zeros in balance. It also checks each order and sends again what's lost, so that the kitchen gets every order once and in turn.

It reads no clock and does no input or output. Your programs carry its bytes, and a simulated transformer is included to try them on.

## Getting an order to the kitchen
The program at one end has a `DiningRoom`, and the one at the other has a `Kitchen`. A *line* is the stream of bytes that goes one way between them. Each end's `flush` returns the bytes for you to send, and its `push` takes those that have arrived, in chunks of any size.

- An *order* is the bytes that you give to the dining room, which numbers its orders from 1. The kitchen *hands over* an order by returning it from `push`, and its answer then *confirms* that order to the dining room.
- A *service* is one run of the dining room, from when it starts until it stops. You choose its number, which has to be higher each time.
- A *tick* is the dining room's unit of time. You choose how long it is, by calling `tick` at a steady rate.
- The kitchen's *place* is its service and the last number that it has handed over. You save it, so that a restarted kitchen can go on from there.

Add the package to a project with `stet add PATH/TO/THIS/FOLDER kitchen/linecode`. Put this in src/main.stet, and run it with `stet run`. It has both ends in one program, with a simulated transformer, called a `Coupling`, on each line.

```stet
import kitchen/linecode { Coupling, DiningRoom, Kitchen }

fn main() {
  var dining_room = DiningRoom.new(service: 1), kitchen = Kitchen.new()
  var to_kitchen = Coupling.new(), from_kitchen = Coupling.new()
  _ = dining_room.accept("2 x onion soup")

  while not dining_room.unconfirmed().is_empty() {
    for order in kitchen.push(to_kitchen.carry(dining_room.flush())) {
      Console.print("Kitchen: order {order.number} is {order.contents.utf8_lossy()}")
    }

    // A real kitchen saves its orders and kitchen.place() here, before it answers.
    for report in dining_room.push(from_kitchen.carry(kitchen.flush())) {
      Console.print("Dining room: {report}")
    }

    if dining_room.tick() is some(report) { Console.print("Dining room: {report}") }
  }
}
```

It prints:

```text
Kitchen: order 1 is 2 x onion soup
Dining room: confirmed(1)
```

**Call an end's `flush` only once all that it last returned has left.** In the example it always has, since `carry` takes all of it. If you queue bytes for a slow line, flush only when that queue is empty, and go on calling `push` and `tick` meanwhile. An end can't see your queue, and an order counts as sent when `flush` returns it. So if you flush sooner, orders that are still queued are sent again, and even a clean line clogs with repeats.

For a whole dinner on worn transformers, run `stet build demo/main.stet -o tmp/demo && tmp/demo` in this folder.

## Where to read on
- To rely on the package, read [what's proved](#whats-proved), [where the proofs stop](#where-the-proofs-stop) and [what's only tested](#whats-only-tested).
- To run a real restaurant, read about [the dining room and the kitchen](#the-dining-room-and-the-kitchen), and above all [restarts](#restarts).
- To send something other than orders, read about [plain frames and words](#plain-frames-and-words).
- To change the package, see [INTERNALS.md](INTERNALS.md), which has a map of its files, the format of the line and the benchmarks. NOTES.md has the rules that must always hold, and the finer ones that this page leaves out.

## The dining room and the kitchen
| Dining room | What it does |
|-|-|
| `DiningRoom.new(service, wait: 3)` | The service number is from 0 to 2^32 - 1. An unconfirmed order is due again `wait` ticks after it was last sent. |
| `accept(contents)` | Takes an order of 0 to 4,096 bytes and returns its number, or fails with `OrderTooLarge`. See [large orders](#large-orders-on-a-worn-line). |
| `flush()` | Returns the outgoing line, with the orders that are due among the 64 from the oldest unconfirmed one. |
| `push(line)` | Reads the kitchen's line, and returns `:line_up`, `:confirmed(number)` and `:shut_out(service)` reports. |
| `tick()` | Returns `:line_down`, once, when an order has been unconfirmed, with no answer, for 20 ticks in a row or twice the wait, whichever is more. |
| `unconfirmed()` | Lists the unconfirmed orders, oldest first, without copying them. The dining room never gives up, so these stay in memory until they're confirmed. |

| Kitchen | What it does |
|-|-|
| `Kitchen.new(place, limit)` | Goes on from a `Place`, or else from service 0, number 0. The limit is the most orders that one `push` hands over. Either may be left out, as in `Kitchen.new(limit: 2)`. |
| `push(line)` | Reads the dining room's line, and hands over each `Order` whose turn has come, with its `service`, `number` and `contents`. It holds early orders, and drops repeats. |
| `flush()` | Returns the outgoing line. That has one answer, for the kitchen's own service, if since the last call any order of any service was heard, even a repeat, or handed over. |
| `place()` | Returns the place, as a `service` and a `number`. |

An outgoing line is empty if there's nothing to send. Otherwise it ends with idle words, so a slipping coupling holds none of its last frame back.

### A few orders at a time
A kitchen with a limit still reads all of each chunk. The orders that are over the limit wait, and come first from the following calls, whatever their chunks are. Up to 64 orders of each service can wait, and they stay in memory until you take them. A call hands over fewer than the limit only if no other order's turn has come. So to *drain* a kitchen, call `push([])` until it returns nothing.

A waiting order isn't confirmed, and isn't counted in `place()`. So its dining room, if that's still running, sends it again after the kitchen restarts.

### Restarts
When a restarted dining room's higher service is heard, the kitchen's place and answers move to it at once. The kitchen discards the orders whose turn hadn't come. It hands over those that were waiting on its limit, lowest service first, before any of the new service.
- So the old service's unconfirmed orders may or may not be handed over.
- **If you use a service number again,** new orders are taken for repeats, and can be confirmed without being handed over.

A kitchen made from the latest place repeats nothing, and loses nothing of that place's service.
- Save the place together with the orders that `push` returned, and before you call `flush`, whose answer lets the dining room forget them.
- **Restarting a kitchen loses an earlier service's waiting orders,** since nobody is left to resend them. Drain one that has a limit before you stop it.
- **A kitchen made from an older place, or none, skips the orders that are already confirmed, and may repeat the others.** It learns what's confirmed from the frames that it hears. So an old frame that reaches it late can also make it repeat an order that has been confirmed since, or one from an earlier service.

### When a dining room is shut out
A kitchen takes no more orders of a service once it has heard a higher one. It still answers them, and the dining room reports `:shut_out(service)` with the kitchen's service. It doesn't repeat that until it has heard an answer for its own service or a different higher one. An answer for a higher service shows that the line is up, but confirms nothing, and the dining room goes on sending as before.

If a newer dining room has taken over, just stop the old one. Otherwise, stop whatever sent the higher service, and recover in one of two ways:
- **Restart the dining room** with a service above the one reported, and not equal to it. Give it the orders that the old one's `unconfirmed()` lists. Any of those that the kitchen heard before the higher service may be handed over twice.
- **Replace the kitchen,** which is the only way back from service 2^32 - 1, since there's none above it. Drain it, and wait until no frame of the higher service is left on the line, as one would shut the dining room out again. Then discard the saved place, and make a kitchen with no place, which may repeat orders as described above. The dining room needs no restart, and its next resend is served.

### Large orders on a worn line
**On a line as worn as the demo's, keep orders to 100 bytes.** An order crosses whole, so one wrong bit means sending all of it again. A large one may never arrive, and it holds up all those after it. Once the kitchen holds those, only the large one is sent, and a damaged frame gets no answer. So the line can be reported down though short frames would cross.

The table shows how many rounds of the example's loop it took to confirm one order, and then five of "soup", across the demo's couplings. Each size had 1,000 runs, with random contents, different seeds and the default wait.

| The first order's bytes | Median rounds | Most rounds | Runs with a line down |
|-:|-:|-:|-:|
| 100 | 4 | 28 | 1 |
| 200 | 7 | 40 | 19 |
| 500 | 19 | 205 | 421 |
| 1,000 | 217 | 2,392 | 940 |

With the demo's own seeds and a first order that was all "a", 100 bytes took 4 rounds, 1,000 took 67 and 2,000 took 12,052. With 4,096, nothing came in 100,000.

## Plain frames and words
Orders travel in *frames*, each of which carries a payload with its size and a checksum. You can use frames directly over one line, or the words below them, but then nothing is resent. Keep one `Encoder` and one `Receiver` or `Decoder` for each line.

| Type | What it does |
|-|-|
| `Encoder` | `put_frame`, `put_bytes` and `put_control` add to the line. `flush` returns it, padded with idle words to a whole byte. `take_whole_bytes` returns it without padding. |
| `Receiver` | `push` takes the line in chunks of any size, and returns good frames, dropped frames and every fault. `finish` says whether the line ended inside a frame. |
| `Decoder` | It's for your own framing. `push` calls you with each run of bytes, control and fault. |
| `Coupling` | `carry` takes a line across a transformer, whose sag, wobble, noise and clock slips are set by `CouplingOptions`. It counts the errors that it makes. A long line may use all cores, which doesn't change the result. |

- If a `Coupling`'s clock can slip, put an idle word after the last frame before you flush. Otherwise up to seven of the frame's bits may wait there until more is sent.
- A payload may be up to 2^32 - 1 bytes, so a peer can make a receiver hold 4 GB. Limit that with `Receiver.new(max_size: n)`.
- `max_size` doesn't limit the list that `push` returns. A dead line gives a fault for every word, and the list can take about 50 times the chunk's memory, so push a long line in parts.
- The code isn't IBM's 8b/10b, and can't talk to it.
- The checksum guards against noise, and not against someone who can write to the line.

If you do your own framing, there are two more things to know:
- **A decoder gives nothing, not even a fault, until an alignment word crosses intact.** So put one regularly, with `put_control(:align)`.
- **A line with every bit inverted can give a decoder wrong bytes and no fault.** That's what comes from a transformer that's wired backwards, where "tea" arrives as "+:>".

## Speed
An encoder and a receiver work on 64 words at a time in vectors, and are fastest with AVX-512. They use one core. Flush after several frames and push chunks of a few KB to get the most from them.

On the machine that it was tuned on, the receiver reads pure noise at 150 MB a second. A dead line takes about three times as long, and one that slips at every word about eight. The coupling takes 35 ms for a megabyte of line on one core, and 85 ms if it's noisy enough to make errors, can slip, or is given under a kilobyte at a time.

On a slow line that carries 1,000 bytes a tick, 1,000 orders of 100 bytes take 172 ticks if you keep the rule on flushing. With a flush at every tick, only 502 had come after 100,000 ticks, and 255 MB was queued.

## What's proved
A number in parentheses is that of a rule in NOTES.md, and proved.stet says where each rule is claimed. The claims on sending and receiving are about the real `Encoder`, `Decoder` and `Receiver`, with their vector code and fast paths, for any calls and any chunks.

### Sending
- An encoder gives out exactly the words for all that was put, in order, and `flush` holds nothing back.
- In the bytes that it gives out, the *running disparity* (ones less zeros, starting from -1) stays within ±3 at every bit (2), there are never more than five equal bits in a row (3), and an alignment word appears just where one was put, even across a boundary between words (4).
- An `:end` word also appears only where one was put. So bytes that are read out of step after a slip can't close a frame, whatever they spell (6).

### Receiving
- On a clean line, a decoder reports just what was put, as far as the last whole word. From a flushed line of frames, each followed by any number of idle words, a receiver returns every frame in order and nothing else, if none is over its `max_size` (1).
- On any line, from the first alignment word on, each illegal word is reported as one, and a byte or control is reported only where its word is. No word is passed over unless a slip is reported (5).
- On any line, a payload is returned only if its whole frame is there, with the right size and checksum, and is within `max_size` (6). A frame's size, payload and checksum no longer agree if any one of their bytes is changed.
- A frame within `max_size` whose words crossed unharmed is returned by the `push` that brings its last bit, whatever came before it (7).
- On any line, a decoder and a receiver report exactly what plain ones would, faults and dropped frames included. The plain ones go a bit and a word at a time.

### Orders
These claims are about the code that decides what each end sends, hands over and reports, in outbox.stet and inbox.stet. That `DiningRoom` and `Kitchen` use that code rightly is only tested. The claims cover any calls in any order, with any frame lost, repeated, late or echoed, any frames of other services, and any limit or none:
- A kitchen that's only ever restarted from its latest place hands over a service's orders as they were given, in order, with none twice and none skipped (8). Once it hears a higher service, those whose turn hadn't come never do.
- An order is confirmed only after a kitchen has handed it over, even if kitchens are restarted from older places or none (9).
- Whatever has happened, once both lines stay clean, rounds like those in the example at the top end with every accepted order handed over and confirmed, unless the kitchen has heard a higher service (10).
- An answer for another service never confirms an order (13).
- That code follows this page and NOTES.md on which orders are accepted, sent, held and handed over, what an answer says, and when a confirmation, a line down, a line up or being shut out is reported.

### The kitchen's limit
These claims are about `Kitchen.push` itself, for any chunk:
- It hands over no more orders than the limit that the kitchen was made with, counting all services together (11).
- If it hands over fewer, or there's no limit, the kitchen is left with no order, of any service, whose turn has come.

This claim is about inbox.stet, for any payloads in any calls. That `Kitchen` gives that code just the payloads that are on the line is only tested:
- A limit changes only when you get orders. From the same place, a running kitchen with a limit hands over just what one without a limit does, in the same order, and has caught up whenever a call stops short of the limit. The one exception is a waiting order that it skips because a frame of its current service says that it's confirmed, which means that another kitchen has handed it over (12).

### Crashes and hangs
- Nothing on the line can crash or hang the `push` of a `Receiver`, a `Decoder`, a `DiningRoom` or a `Kitchen`, until the line reaches 2^63 bits. Putting and flushing can't crash or hang an encoder, given payloads under 2^32 bytes.
- No index in the package is out of range and no sum overflows, apart from `Coupling`'s counts of wrong bits and slips.

## Where the proofs stop
- They can't see a call of the function that you give to `Decoder.push`. They follow each event as far as `tell` in decoder.stet, whose two lines call your function and note the event. They're made for a function that does nothing, so a panic or a hang in yours isn't covered.
- The claims read the line with `word_for` and `symbol_for`, as the code does. Those two are proved to undo each other, but only a test says that the words are the ones in [INTERNALS.md](INTERNALS.md#words).
- Three tables are checked by the build, which tries every entry, and the proofs rely on that: the one behind `symbol_for`, the decoder's vector tables, and the corrections for the fast CRC.
- They take the compiler and std on trust, including std's claims about its CRC and the vector instructions that the compiler picks. They assume that memory doesn't run out.
- The encoder's proofs assume that the lookup which `pack` is given for a block of words (packer.stet) returns.
- Rule 6 is about what's on the line. Damage that leaves a whole frame with the right size and checksum gets through. Nothing is proved about how rare that is, or that it takes more than one error.
- Rules 8 to 10 assume that each message of the service which arrives is one that an end sent, so rule 6's exception is theirs too. They also assume that no service number is used twice, and that a kitchen's place is one that a kitchen reached.
- Rule 10 promises nothing while a line still makes errors.

## What's only tested
- That a `DiningRoom` and a `Kitchen` start from the service, wait and place that you give them, and pass every order, answer and report between you, the proved code and the line. That includes reading the rest of a chunk once the limit is reached, and sending the idle words that push a last frame through. Both ends are tested against plain versions, through generated damage, repeats and restarts, and across worn couplings.
- That a slow line doesn't clog if you keep the rule on flushing, which is tested at one speed. The figures for large orders are measurements, and a test repeats two of them.
- That a message's bytes are those in [INTERNALS.md](INTERNALS.md#messages), and that anything else is ignored as malformed, as is an order's number, or a last number, over 2^56. It's proved that each message reads back as it was written, and never as the other kind.
- That noise doesn't make either end's memory grow. test/orders.sh gives each 16 MB of it in one chunk.
- One bit that's flipped, lost or added in a frame never gives a wrong payload. The frame arrives as sent or is reported as dropped. The tests use short payloads.
- A decoder's events reach your function, and a frame's checksum is the one that zlib gives.
- All that `Coupling` computes. It's checked against its formulas for sag, wobble and noise, and gives exactly the answers of a plain version that works out every bit.
- test/load.sh checks the answers of optimized builds, with AVX-512 and without. The other tests run vector code a lane at a time.

## What's checked at run time
Each of these panics: a payload of 2^32 bytes or more given to `put_frame`, a line that reaches 2^63 bits, a dining room's `wait` or a kitchen's `limit` of less than 1, a service that passes 2^56 orders, an overflow of one of `Coupling`'s two counts, and its noise generator reaching a state of all zeros.
