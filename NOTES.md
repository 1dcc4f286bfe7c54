# Notes

## Open questions
None.

## Rules that must always hold
1. Decoded shares add up exactly to their total.
2. A possible outcome never becomes impossible, and an impossible one never gains a share.
3. A likelier outcome never gets fewer shares than a less likely one in the same table.
4. However a table is rounded, stored, saved and read back, every watched rate is in the band of the chances that I gave.
5. A table gets the smallest usable total that meets the loss limit, and no other placing of that total's shares that keeps rules 2 and 4 loses less. A total is unusable if it has no such placing, or if the best one breaks rule 3. There's one exception: if the largest total's best placing breaks rule 3, it takes the move of one share that loses least, of those that keep rules 2 to 4, and is only unusable if there's none.
6. I get back the shares that I stored: each arrangement has one index, and each index has one arrangement. Rates change neither.
7. Bad probabilities, an index that stands for nothing and damaged bytes are refused. A refused table is refused when I give it, and no refusal changes anything.
8. Saved rows load only under the same outcomes, totals, rates and lines.
9. A codec with no rates gives the answers and saved bytes that it gave before there were rates, except that lossy rounding follows rule 13.
10. Rules 1 to 4 hold of the chances that I first gave, however often a row is shrunk.
11. A shrunk row keeps its number, never takes more bits than before, and loses no more than the limit, measured from its stored shares.
12. The list that I shrink is left unchanged, also when the limit is refused.
13. When no total meets the limit, lossy rounding takes the smallest usable one whose loss is within 1e-12 bits of the least.
14. My indexes keep their meaning when I add only totals above the largest.

## Other rules
- If equally likely outcomes can't have equal shares, the earlier ones get one more, where the bands allow it. That goes for the share that moves under rule 5 too. Shrinking never splits a tie: it skips the total, and doesn't look for a second best.
- Any probability above zero is possible, however small. Negative zero is zero.
- A loss below 1e-12 bits counts as none, so that float error doesn't stop an exact fit from meeting a limit of 0. That goes for shrinking too.
- A refusal as too lossy gives the very least loss, which can be up to 1e-12 bits under what lossy rounding's shares lose.
- Totals may be offered in any order, and one that's repeated counts once.
- A table with more possible outcomes than the largest total has shares is refused as `:too_many_possible`, with rates too.
- Of two rates that clash, the later in the list is at fault, and the refusal names the other too.
- A rate may have all of the outcomes, and is then always in its top band.
- The band of a `Table` that a caller built goes by the sum of its shares, whatever its `total` says. With no shares at all, it's 0.
