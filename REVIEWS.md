# Reviews

## 2027-01-08, at b2d33ad
I found one bug, which is about time. I found no wrong answer, lost data or panic.

### Bug: with one low alarm line and many totals, a million rows take minutes
**Input.** Offer every total from 1 to 1,024, and watch one outcome at 0.1%, as for spam complaints.

```stet
totals = List.filled_by(1024, i => i + 1)
var rows = Rows.new(Codec.new(8, totals, 0.01, rates: [Rate { outcomes: [7], lines: [0.001] }]))
for i in 0..1_000_000 {
  rows.push([F64(9000 + i % 1000), 350.0, 60.0, 40.0, 25.0, 12.0, 8.0, F64(1 + i % 9)])
}

archive = rows.shrunk(0.05)
```

**Right answer.** Seconds. The tickets for rates and for shrinking each ask for a million in "seconds at most". README.md warns of many totals with many rates, but this is one rate. For 8 outcomes and these very totals, it gives 4 µs for a `push` with two rates, and "up to 22 µs" to shrink a row.

**What it did.** In an optimized build, the pushes took 77 s and `shrunk` took 101 s. With only the totals 1,001 to 1,024 they took 0.14 s and 0.16 s, and every row ended with the same shares. The totals 16, 64, 256 and 1,024 are fast with such a line too.

### For the owner to decide
README.md or NOTES.md names each of these gaps. Unless it says otherwise, the totals are 16, 64, 256 and 1,024, and the codec's limit is 0.01 bits.
- **A table can be refused though good shares exist.** With the README's two rates, the counts 9705, 97, 98, 100 fail with `:no_usable_total`, even from `round_lossy`. Yet 997, 8, 8, 11 keeps every rule, and loses 0.0007 bits. That table is on the hard-bounce line, so a caller that skips refused tables loses an alarm.
- **Shrinking twice loses more, and nothing records that a list was shrunk.** At 0.05 bits, 230, 25, 0, 1 becomes 57, 6, 0, 1, and then 14, 1, 0, 1, which is 0.082 bits from where it began. An archive job that's rerun on its own output would do that without warning.
- **A tie can keep a row at full size.** 510, 510, 4, 0 stays even at a limit of infinity, though 127, 127, 2, 0 would lose 0.002 bits. This is the open question in NOTES.md.
- **A limit of 0 isn't quite lossless at very large totals.** With the totals 16 and 4,194,304, the shares 2097153, 2097151 shrink at 0 to 8, 8.

### What I tried
- 159,000 tables on 4,200 codecs, and 215,000 shrinkings of a row, against a separate model with exact bands. They had up to 33 outcomes, nested rates, ties, near ties, and chances from 5e-324 to 1.7e308. Each list was added to and shrunk three times, with saves and loads between. Shares, losses, indexes, `bit_size`, `reaching` and all three ways to read agreed. Float error picked another total 11 times: once where the loss was right on the limit, and ten times where two totals lost the same in `round_lossy`.
- 4,500 setups of up to about 2,000 outcomes or totals of 4 million. Their rows came back from saved bytes, and tables built from whole shares met a limit of 0. Absurdly large setups were refused at once.
- 120,000 tables, half of them the worst kind, at about the strictest limit that allows queueing. None panicked or differed from `round_lossy`.
- One saved list cut short at every byte, with each bit flipped, doubled, and loaded under other codecs. All were refused.
- Six programs that import the package, including the README's three, each with an empty cache. All were proved, and one was released.

### What's called proved
In a scratch copy I made three slips together, and all 759 claims were still proved. The committed code has none of them.
- `band` and `reaching` look up the rate at the wrong position.
- With one rate, every total is found unusable. `round_lossy` then refuses 3, 1 while `pack` accepts it, which README.md called impossible.
- `shrunk` skips every total, so that no row gets smaller.

## 2027-01-08, second review, at 52098bc
I found no new bug. The code hasn't changed since the review above, so its bug is still open.

### For the owner to decide
README.md names each of these gaps, and the review above didn't list them.
- **Offering one more total can change what stored indexes mean, without warning.** With the totals 16, 64, 256 and 1,024, the counts 95, 3, 2, 0 pack as 48806, which is 61, 2, 1, 0. Offer 32 as well, and 48806 unpacks as 41, 14, 6, 3. Adding 4,096, above the others, left it alone. Saved rows refuse another codec, but a database column of indexes can't.
- **Many totals can be slow with no rates too.** This is with 8 outcomes and every total from 1 to 1,024. Refusing a table as too lossy, at 0.0001 bits, took 120 µs. At 0.01 bits, pushing 9000 and seven chances of 2.3e-308, which is about the smallest normal float, took 470 µs, or 8 minutes for a million at that pace. With 1e-9 in their place it took 23 µs, for the same shares. With the totals 16, 64, 256 and 1,024 and chances of 1e-9, it took 0.08 µs.
- **A list's own copy of the codec costs time, and README.md only mentions the memory.** With 24 outcomes and totals of up to 1,048,576, `shrunk` took half a second on a list of one row, or of 1,000, and 5.5 s on a million. So shrinking many short lists is far slower than shrinking one long one. With totals of up to 4,096, one row took 1.5 ms.

### What I tried
- `pack`, `push` and saved rows against `round`, on 5.5 million tables, with limits on a table's very loss and from 1e-15 to 3e-5 either side. They had up to 150 outcomes, or totals on both sides of 2^20, and sums at the edges of what the vector code takes. Half ran without AVX-512. None differed.
- The same 39,600 tables in four builds: with AVX-512, without it, for development and for JavaScript. Their saved bytes, before and after shrinking, had the same hash.
- 9,000 tables through a Python host, under random trees of rates on up to 70 outcomes, with lines on the value, beside it, and next to 0 and 1. Scaling the chances, reordering the rates, adding an impossible outcome and offering each total alone all gave the answers that they should. Bands matched exact fractions, and no move of one share that kept the bands lost less, before or after shrinking.
- 185,000 setups: every total to 4,200 for up to 32 outcomes, every total to 300 for up to 200, totals around each doubling of 65,535, and a million outcomes. None panicked, and extreme shares came back from indexes and saved bytes. Building four of about the largest codecs stayed under 1 GiB.
- 200 million rows, which saved as 4.9 GB. All loaded and read back right.
- The time of `push` and `shrunk` on 960 mixes of totals, outcomes, limits, rates and kinds of table.
- An importing program that nests visits, stops one early, copies a list with queued rows, and shrinks one list in eight tasks. Its answers were right, and `stet prove` and `stet prove deps` passed there. So did `stet release` on the package, without its scripts.
