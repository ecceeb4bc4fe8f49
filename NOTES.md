# Notes

## Open questions
- The spec doesn't say what happens to an order whose frame is damaged. The package reports the loss and doesn't resend, since the coupling runs one way.

## Rules that must always hold
1. On a clean line, every byte and control word arrives as I sent it, however the line is cut into chunks.
2. Whatever I send, the line stays balanced: the running disparity never leaves -3 to +3.
3. Whatever I send, the line never has more than five equal bits in a row.
4. Nothing that I send imitates the alignment word, even across a boundary between words.
5. An illegal word is reported, and is never given to me as data.
6. The kitchen never gets a damaged order as if it were good, short of a 32-bit checksum matching by chance.
7. Damage doesn't spread: a frame that crosses intact arrives, whatever came before it.
