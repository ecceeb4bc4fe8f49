# Notes

## Open questions
- The spec doesn't say what happens to an order whose frame is damaged. The package reports the loss and doesn't resend, since the coupling runs one way. The demo resends until the kitchen has its ticket.
- The spec doesn't say whether the two ends may run different versions of the package. The line carries no version, so both have to use the same words. A receiver whose `:end` differs from the sender's reports every frame as dropped.
- The spec gives no largest order, so a receiver that has no `max_size` takes up to 4 GB. A small default would protect a kitchen that forgets to set one, but would drop large frames that arrive now.

## Rules that must always hold
1. On a clean line, every byte and control word arrives as I sent it, however the line is cut into chunks.
2. Whatever I send, the line stays balanced: the running disparity never leaves -3 to +3.
3. Whatever I send, the line never has more than five equal bits in a row.
4. Nothing that I send imitates the alignment word, even across a boundary between words.
5. An illegal word is reported, and is never given to me as data.
6. The kitchen never gets a damaged order as if it were good, unless several errors happen to leave a frame with the right size and checksum.
7. Damage doesn't spread: a frame that crosses intact arrives, whatever came before it.

## Other rules
- A new encoder opens its line with an alignment word, which a decoder reports like any other control.
- A decoder skips what comes before its first alignment word, and reports nothing about it.
- An alignment word moves the word boundary at once, and is reported as a slip if it does. Until one comes, a decoder that has slipped may give wrong bytes. Only frames are safe from that.
- A word that leans the wrong way is reported and isn't delivered, unless it's an alignment word.
- A fault, or any control but `:end`, inside a frame drops the frame.
- A count of `:dropped` isn't a count of lost frames. One frame may be reported twice, and damage to an idle line may be reported as `:outside_frame`.
- Sending a payload of 2^32 bytes or more as one frame is the caller's mistake, and panics.
- A decoder, a receiver or a coupling panics once its line reaches 2^63 bits, which takes 290 years at a gigabit a second.
- After a clock slip, the coupling holds back up to seven bits until more are sent, so idle after the last frame.
