# Notes

## Rules that must always hold
1. On a clean line, every byte and control word arrives as I sent it, however the line is cut into chunks.
2. Whatever I send, the line stays balanced: the running disparity never leaves -3 to +3.
3. Whatever I send, the line never has more than five equal bits in a row.
4. Nothing that I send imitates the alignment word, even across a boundary between words.
5. An illegal word is reported, and is never given to me as data.
6. The kitchen never gets a damaged order as if it were good, unless several errors happen to leave a frame with the right size and checksum.
7. Damage doesn't spread: a frame that crosses intact arrives, whatever came before it.
8. Whatever is lost, damaged or repeated on either line, a kitchen that keeps its place hands over a service's orders as I gave them, in order, with none twice and none skipped. Rule 6's exception applies.
9. An order is confirmed only after a kitchen has handed it over.
10. Once both lines are clean, every order that the running dining room accepted is handed over and confirmed.
11. No call hands over more orders than the kitchen's limit, counting all services together.
12. A limit changes only when I get orders. Given the same chunks, and then empty ones, a running kitchen hands over just what one without a limit would, in the same order. It may still skip orders that it learns another kitchen has handed over.
13. An answer for another service never confirms an order.

## Other rules of plain words and frames
- The line carries no version, so both ends have to run the same one.
- A new encoder opens its line with an alignment word, which a decoder reports like any other control.
- An alignment word moves the word boundary at once, and is reported as a slip if it does. Until one comes, a decoder that has slipped may give wrong bytes. Only frames are safe from that.
- A word that leans the wrong way is reported and isn't delivered, unless it's an alignment word.
- A fault, or any control but `:end`, inside a frame drops the frame.
- A count of `:dropped` isn't a count of lost frames. One frame may be reported twice, and damage to an idle line may be reported as `:outside_frame`.

## Other rules of the dining room and the kitchen
- A refused order uses no number. A dining room sends the orders that are due lowest number first, and reports each as confirmed once, in order.
- An order isn't sent again while the latest answer says that the kitchen holds it and an older one is unconfirmed. The latest answer is the last one heard for the dining room's own service, even if it's an old one repeated. It never takes a confirmation back.
- An answer shows an order that's waiting on the limit as held, like an early one.
- A line that was down is reported up at the next answer, before anything else that the answer shows.
- An answer for a higher service shuts a dining room out even if no order is unconfirmed.
- Each end ignores strays: its own frames, malformed ones, answers for a lower service, and answers for its own service that confirm an order never sent. So a stray doesn't keep or bring the line up, or let `:shut_out` be repeated.
- Neither end reports faults or dropped frames.
