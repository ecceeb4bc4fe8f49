# Internals
This page is for someone who changes the package. README.md says how to use it, and what's proved.

## The files
| Job | Files |
|-|-|
| What a program imports | linecode.stet |
| The two ends | dining_room.stet and kitchen.stet, whose rules are in outbox.stet and inbox.stet, and whose lines are in link.stet |
| The format | code.stet, frame.stet and message.stet |
| Sending | encoder.stet, over line.stet and packer.stet |
| Receiving | receiver.stet and decoder.stet, over reader.stet, batch.stet, scanner.stet, alignment.stet and halves.stet |
| Vector helpers for both | marks.stet, rows.stet and span.stet |
| The simulated transformer | coupling.stet, over sag.stet and noise.stet |
| Proofs only | proved.stet is their index. claims/ has the rules, and the terms and plain versions that state them. Each proofs/ folder has lemmas for the files beside it |
| Tests | x.tests tests x.stet, and mishaps.tests tests both ends against plain ones. bits.tests, frames.tests and orders.tests have shared helpers. The scripts in test/ run bench/ and README.md's example |

## The format
### Words
The tables are made at build time, by trying all 1,024 words. A word is usable if it keeps the running disparity (ones less zeros, starting from -1) within ±3, has at most two equal bits at either end, and has no run of five. That gives 160 bytes a balanced word, and 96 a pair: a word with six ones, sent when the disparity is -1, and its complement. Bits go highest first.

| Control | Word | |
|-|-|-|
| `:idle` | `0101010101` | Fills the time between frames |
| `:start` | `0010111011` or its complement | Begins a frame |
| `:end` | `0011111001` or its complement | Ends a frame |
| `:align` | `0010111110` or its complement | Shows the receiver where words begin |

Only `:end` and `:align` have a run of five, so no bytes can imitate them, even when they're read out of step.

### Frames
A frame is `:align :align :start`, the payload's size, the payload, a CRC-32 of those two, and `:end`. The size and the CRC take four bytes each. Here and below, numbers go lowest byte first.

### Messages
Each order and each answer is the payload of one frame.

| Bytes | An order | An answer |
|-|-|-|
| 0 | `0xf5` | `0xf6` |
| 1 to 4 | The service | The service |
| 5 to 12 | How many orders had been confirmed when this frame was sent | The last number handed over |
| 13 to 20 | The order's number, which is 1 to 64 more than that | What's held. Bit k, from the lowest, stands for that number + 1 + k |
| From 21 | The contents, 0 to 4,096 bytes | Nothing |

## Benchmarks
`stet build bench/load.stet -o tmp/load && tmp/load` times ten rounds of a busy restaurant. On the four-core machine that it was tuned on:

| Milliseconds a round | AVX-512 | AVX2 |
|-|-:|-:|
| Sending 500,000 orders, which make 89 MB of line | 45 | 95 |
| Receiving them clean | 30 | 75 |
| Receiving them with one bit in 10,000 flipped, and clock slips | 43 | 90 |
| Encoding and decoding 64 MB of plain bytes | 19 | 95 |
| Carrying 1 MB of line across a new coupling | 11 | 13 |

A dining room and a kitchen get a million 100-byte orders through clean lines in about half a second, or a second with a limit of 3, which bench/orders.stet times. bench/main.stet times 64 MB in single calls, and bench/odd.stet times tiny and unusual ones.
