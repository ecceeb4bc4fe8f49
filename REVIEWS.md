# Reviews
Each describes the package as it was at that commit. The owner has since settled gaps 1, 2, 3, 8 and 14.

## 2027-01-06, at 1ea66c7
**No bug was found.** I called the package from a separate program, in an optimized build, and tried:
- 5,000 random services, with 1.2 million orders and limits of 1 to 5 or none. Lines were cut, spliced, flipped, repeated and echoed, some orders held recorded lines, and kitchens were restarted from their latest place with other limits. Every order came once and in order, none was confirmed early, and no call went over its limit or stopped short.
- Every single flipped, lost or added bit in about 20,000 frames, with payloads of 0 to 9 bytes and one of 4,117. Each frame arrived as sent or was reported as dropped, and the next one arrived.
- A payload of 2^32 - 1 bytes, which arrived intact, and a limit or a wait of 0 or -1, which panicked as README.md says.
- 1,680 pairs of a line and a coupling, with extreme options among them. One call and calls of 100 bytes gave the same bits and counts.
- 600 repeating 4 MB lines, of which the slowest took 0.65 s through a kitchen and a decoder, and 200,000 orders of 4,096 bytes, which took 2.6 s with a limit of 1.
- README.md's example, in a new project.

### For the owner to decide
Each of these follows the rules as they're written, but could hurt a user. The worst is first.

1. **A limit can lose orders that crossed intact.** Service 7 sends five orders, and the restarted dining room, service 8, sends one. Given both lines in one chunk, a kitchen with no limit hands over all six. With a limit of 1 it hands over only the first of each service, however many empty calls follow, and says nothing of the other four. They were never confirmed, but the dining room that would resend them is gone. The last ticket says that the rest "come from the following calls", and the one before it that a higher service discards what's held. Should orders whose turn had come be kept? This is the first open question in NOTES.md.
2. **One large order on a worn line can hold up all the rest.** I sent one order and then five of "soup" across the demo's couplings. If the first had 100 bytes, all six were confirmed in 4 rounds. With 1,000 bytes it took 130 rounds, and with 2,000 it took 26,086. With 4,096, nothing was handed over in 100,000 rounds. The only sign is `:line_down`, though short frames get through. Rule 10 promises delivery only on clean lines. Should a large order go in parts, or README.md give a size that suits a worn line?
3. **One order with too high a service number shuts out the real dining room.** A kitchen heard one order of service 2^32 - 1, and was restarted from its place. It then handed over nothing of service 7 in 1,000 rounds, and the dining room reported `:line_down` on clean lines. A dining room that's restarted with a lower number, as when its clock is set back, sees the same. Should it be told why?
4. **A kitchen with no place can repeat a confirmed order.** "soup" was handed over and confirmed, and the kitchen was restarted with no place. Given the same line again, it handed over "soup" again. README.md warns of this.
5. **Using a service number again confirms orders that are never handed over.** After three orders of service 7, a new dining room with the same number sent four. All four were confirmed, and only the fourth was handed over. The last ticket settled this as the caller's mistake.
6. **A limit can double the traffic on a clean line.** With a limit of 1 and one call a round, the 200,000 orders took 2.06 GB of line, against 1.03 GB with a limit of 64. The oldest unconfirmed order is sent again even if the kitchen holds it. Calling `push([])` until it returns nothing, before `flush`, would leave none waiting.
7. **A plain receiver's `max_size` doesn't bound its memory.** With a `max_size` of 100, one chunk of 16 MB of dead line gave 12.8 million faults, and the program took 400 MB. README.md warns of this, and an earlier ticket settled it.

## 2027-01-06, a second review, at dea8056
**No bug was found.** I called the package from a separate project, and tried what the first review didn't:
- A model of all but `Coupling`, written in Python with its own tables and zlib's CRC. It agreed exactly on 12 million calls, over 2,000 plain lines and 2,000 pairs of ends. They had sizes around each block and buffer, damaged and inverted bits, malformed messages, older places, places up to 2^56, and waits and limits up to 2^63 - 1.
- Those same calls in a release, and in plain, `--no-avx512`, `--min` and `--dev` builds. I didn't run JavaScript, Wasm or another processor.
- 16 MB and 64 MB, put with no flush between calls, and received as one frame, in parts from one byte to the whole. The time grew with the size and no faster. The slowest was 64 MB received a byte at a time, in 12 s.
- 21 MB lines across four kinds of coupling, of which the slowest took 5 s, and 16 couplings at once, which gave the same answers as one at a time.
- Saving the largest `Place` and an order as JSON, and reading them back.

### For the owner to decide
These also follow the rules as they're written. The worst is first.

8. **A slow line clogs with repeats, even if it's clean.** An order counts as sent when `flush` returns it, so it's sent again while it's still queued for the line. I gave 1,000 orders of 100 bytes to a line that carries 1,000 bytes a tick, and flushed at every tick, as README.md's example does. After 100,000 ticks only 502 were handed over, 255 MB was queued, and the line was never reported down. It all took 1,004 ticks with a wait of 10, and 172 if I flushed only when the queue was empty. Should README.md say to do that?
9. **One flipped bit can cost a `Decoder` all the rest of a line.** I sent 1 MB by `put_bytes`. With any of the first ten bits flipped, the decoder gave no bytes and no fault, since that's the only alignment word. In 10,000 random bytes, 124 of 10,000 later flips each caused over 100 faults. A flip of bit 74 left 5,602 bytes and 4,362 faults. NOTES.md has both rules. Should README.md tell those who do their own framing to put `:align` regularly, and to look at `is_aligned`?
10. **A transformer that's wired backwards can give a `Decoder` wrong bytes and no fault.** With every bit inverted, "tea" arrived as "+:>". Of a million random bytes, 624,458 were wrong, with just three faults. A frame is dropped, as it should be. Should README.md warn of this?
11. **Giving a restarted dining room its unconfirmed orders can cook a dish twice.** "soup" was handed over, and the answer was lost. Service 8 accepted what `unconfirmed()` listed, and "soup" was handed over again. README.md warns that such orders may have been handed over, but the dining room has no way to learn which.
12. **Two flipped bits can pass for a good plain frame, if it's long.** The payload was "B", 145,211 of "a" and "D", from a new encoder. With bits 89 and 1,452,202 flipped, counting from 0, it arrived with no fault, beginning with `0xba` and ending with `0xed`. That's rule 6's exception. No two changed bytes cancel in the CRC at a shorter distance, so orders are safe from this.
13. **Anyone who can write to the return line can lose an order.** One made-up answer confirmed "soup", which no kitchen had heard. README.md says that the CRC doesn't guard against this.
14. **With a long wait, one lost frame is reported as a line down.** With a wait of 30 and otherwise clean lines, the line was down from round 20 to round 31, though nothing had been sent since the loss.
