# Notes

## Open questions
None.

## Rules that must always hold
Rules 1 to 4 hold of the chances that I first gave, however a table is rounded, stored, saved and read back, and however often it's shrunk.

1. Decoded shares add up exactly to their total.
2. A possible outcome never becomes impossible, and an impossible one never gains a share.
3. A likelier outcome never gets fewer shares than a less likely one in the same table.
4. Every watched rate stays in its band.
5. A table gets the smallest usable total that meets the loss limit. If none does, lossy rounding takes the smallest usable one whose loss is within 1e-12 bits of the least.
   - A total's shares are its best placing: the one that loses least of those that keep rules 2 and 4. The total is unusable if it has no such placing, or if the best one breaks rule 3.
   - There's one exception. If the largest total's best placing breaks rule 3, it takes the move of one share that loses least, of those that keep rules 2 to 4, and is only unusable if there's none.
6. I get back the shares that I stored: each arrangement has one index, and each index has one arrangement. Watching rates changes neither, and nor does adding only totals above the largest.
7. Bad probabilities, an index that stands for nothing and damaged bytes are refused. A refused table is refused when I give it, and no refusal changes anything.
8. Saved rows load only under the same outcomes, totals, rates and lines.
9. Shrinking leaves my list unchanged. In the new list each row keeps its number, never takes more bits than before, and loses no more than the limit, measured from its stored shares.

## Other rules
- If equally likely outcomes can't have equal shares, rounding gives the earlier ones one more, where the bands allow it.
- Any probability above zero is possible, however small. Negative zero is zero.
- Totals may be offered in any order, and one that's repeated counts once.
- A table with more possible outcomes than the largest total has shares is refused as `:too_many_possible`, with rates too.
- Of two rates that clash, the later in the list is at fault, and the refusal names the other too.
- A rate may have all of the outcomes, and is then always in its top band.
- The band of a `Table` that a caller built goes by the sum of its shares, whatever its `total` says. With no shares at all, it's 0.
