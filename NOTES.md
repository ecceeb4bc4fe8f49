# Notes

## Rules that must always hold
1. On a clean line, every byte and control word arrives as I sent it, however the line is cut into chunks.
2. Whatever I send, the line stays balanced: the running disparity never leaves -3 to +3.
3. Whatever I send, the line never has more than five equal bits in a row.
4. Nothing that I send imitates the alignment word, even across a boundary between words.
5. An illegal word is reported, and is never given to me as data.
6. The kitchen never gets a damaged order as if it were good, unless several errors happen to leave a frame with the right size and checksum.
7. Damage doesn't spread: a frame that crosses intact arrives, whatever came before it.
8. Whatever is lost, damaged or repeated on either line, a kitchen that keeps its place hands over a service's orders as I gave them, in order, with none twice and none skipped. Rule 6's exception applies.
9. An order is confirmed only after a kitchen has handed it over.
10. Once both lines are clean, every order that the running dining room accepted is handed over and confirmed.
11. No call hands over more orders than the kitchen's limit, counting all services together.
12. A limit changes only when I get orders. Given the same chunks, and then empty ones, a running kitchen hands over just what one without a limit would, in the same order. It may still skip orders that it learns another kitchen has handed over.
13. An answer for another service never confirms an order.

## Other rules
- A new encoder opens its line with an alignment word, which a decoder reports like any other control.
- A decoder skips what comes before its first alignment word, and reports nothing about it.
- An alignment word moves the word boundary at once, and is reported as a slip if it does. Until one comes, a decoder that has slipped may give wrong bytes. Only frames are safe from that.
- A word that leans the wrong way is reported and isn't delivered, unless it's an alignment word.
- A fault, or any control but `:end`, inside a frame drops the frame.
- A count of `:dropped` isn't a count of lost frames. One frame may be reported twice, and damage to an idle line may be reported as `:outside_frame`.
- Sending a payload of 2^32 bytes or more as one frame is the caller's mistake, and panics.
- A decoder, a receiver or a coupling panics once its line reaches 2^63 bits, which takes 290 years at a gigabit a second.
- After a clock slip, the coupling holds back up to seven bits until more are sent, so idle after the last plain frame. A dining room and a kitchen do that themselves.
- Plain frames aren't resent, and a plain receiver takes up to 4 GB by default and reports every fault.
- The line carries no version, so both ends have to run the same one.

## Rules of the dining room and the kitchen
- A dining room accepts orders of 0 to 4,096 bytes and numbers them from 1. A refused one uses no number.
- Each order goes in its own frame, lowest number first, and only the 64 numbers from the oldest unconfirmed one are sent. An order counts as sent when the outgoing line is taken.
- An order's turn has come once those before it are handed over. The kitchen hands it over at once, unless the call has reached the kitchen's limit. It holds the others and drops repeats.
- A call hands over the orders that were waiting on the limit first, and then reads all of its chunk. It hands over fewer than the limit only if no other order's turn has come.
- An order that's waiting on the limit is held, like an early one. Neither the kitchen's place nor its answer counts it as handed over.
- After it hears or hands over any order of any service, even a repeat, the kitchen's next outgoing line has one answer, for its own service. An order of a lower service changes nothing else.
- Each number is reported as confirmed once, in order.
- An unconfirmed order is sent again once the wait (3 ticks by default) has passed since it was last sent, unless the latest answer says that the kitchen holds it and an older one is unconfirmed. The dining room never gives up.
- That latest answer is the last one heard for the dining room's own service, even if it's an old one repeated. It never takes a confirmation back.
- After 20 ticks in a row or twice the wait, whichever is more, with an order unconfirmed and no answer, the line is reported down, once, by the last of those ticks. It's reported up at the next answer, before anything else that it shows. An answer for a higher service counts, and a stray doesn't.
- A dining room that hears an answer for a higher service reports that it's shut out, with that service's number, even if no order is unconfirmed. It doesn't repeat that until it has heard an answer for its own service or a different higher one. Such an answer doesn't change which orders are sent, or when.
- On hearing a higher service, the kitchen discards the orders whose turn hadn't come, and its place and answers move to that service at once. It hands over the others within its limit, lowest service first, then lowest number, before any of the new service.
- A kitchen made from its latest place repeats nothing, and loses only an earlier service's waiting orders. One made from an older place, or none, skips the orders that had been confirmed when the frame that it hears was sent, and may repeat the others.
- Each end ignores strays: its own frames, malformed ones, answers for a lower service, and answers for its own service that confirm an order never sent. So none of those lets `:shut_out` be repeated.
- Neither end reports faults or dropped frames, and noise doesn't make its memory grow.
