# Notes

## Open questions
- **How is loss measured?** The spec doesn't say. Here it's the Kullback-Leibler divergence of the shares from the probabilities, in bits.
- **What if no offered total meets the loss limit?** The table is refused, so that nothing is lost silently. A caller who would rather keep it calls `round_lossy`.
- **Must probabilities add up to 1?** Here they needn't. They're taken in proportion to their sum, so counts and rounded percentages work, but a table with a mistyped number isn't noticed.

## Rules that must always hold
1. Decoded shares add up exactly to their total.
2. A possible outcome never becomes impossible, and an impossible one never gains a share.
3. A likelier outcome never gets fewer shares than a less likely one in the same table.
4. A table gets the smallest offered total that meets the loss limit, and no other placing of that total's shares loses less.
5. I get back the shares that I stored: each arrangement has one index, and each index has one arrangement.
6. Bad probabilities, an index that stands for nothing and damaged bytes are refused, and change nothing.

## Other rules
- If equally likely outcomes can't have equal shares, the earlier ones get one more.
- Any probability above zero is possible, however small. Negative zero is zero.
- A loss below 1e-12 bits counts as none, so that float error doesn't stop an exact fit from meeting a limit of 0.
- Totals may be offered in any order, and one that's repeated counts once.
