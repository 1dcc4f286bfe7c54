# Reviews

## 2027-01-08, at b2d33ad
I found one bug, which is about time. I found no wrong answer, lost data or panic.

### Bug: with one low alarm line and many totals, a million rows take minutes
**Input.** Offer every total from 1 to 1,024, and watch one outcome at 0.1%, as for spam complaints.

```stet
totals = List.filled_by(1024, i => i + 1)
var rows = Rows.new(Codec.new(8, totals, 0.01, rates: [Rate { outcomes: [7], lines: [0.001] }]))
for i in 0..1_000_000 {
  rows.push([F64(9000 + i % 1000), 350.0, 60.0, 40.0, 25.0, 12.0, 8.0, F64(1 + i % 9)])
}

archive = rows.shrunk(0.05)
```

**Right answer.** Seconds. The tickets for rates and for shrinking each ask for a million in "seconds at most". README.md warns of many totals with many rates, but this is one rate. For 8 outcomes and these very totals, it gives 4 µs for a `push` with two rates, and "up to 22 µs" to shrink a row.

**What it did.** In an optimized build, the pushes took 77 s and `shrunk` took 101 s. With only the totals 1,001 to 1,024 they took 0.14 s and 0.16 s, and every row ended with the same shares. The totals 16, 64, 256 and 1,024 are fast with such a line too.

### For the owner to decide
README.md or NOTES.md names each of these gaps. Unless it says otherwise, the totals are 16, 64, 256 and 1,024, and the codec's limit is 0.01 bits.
- **A table can be refused though good shares exist.** With the README's two rates, the counts 9705, 97, 98, 100 fail with `:no_usable_total`, even from `round_lossy`. Yet 997, 8, 8, 11 keeps every rule, and loses 0.0007 bits. That table is on the hard-bounce line, so a caller that skips refused tables loses an alarm.
- **Shrinking twice loses more, and nothing records that a list was shrunk.** At 0.05 bits, 230, 25, 0, 1 becomes 57, 6, 0, 1, and then 14, 1, 0, 1, which is 0.082 bits from where it began. An archive job that's rerun on its own output would do that without warning.
- **A tie can keep a row at full size.** 510, 510, 4, 0 stays even at a limit of infinity, though 127, 127, 2, 0 would lose 0.002 bits. This is the open question in NOTES.md.
- **A limit of 0 isn't quite lossless at very large totals.** With the totals 16 and 4,194,304, the shares 2097153, 2097151 shrink at 0 to 8, 8.

### What I tried
- 159,000 tables on 4,200 codecs, and 215,000 shrinkings of a row, against a separate model with exact bands. They had up to 33 outcomes, nested rates, ties, near ties, and chances from 5e-324 to 1.7e308. Each list was added to and shrunk three times, with saves and loads between. Shares, losses, indexes, `bit_size`, `reaching` and all three ways to read agreed. Float error picked another total 11 times: once where the loss was right on the limit, and ten times where two totals lost the same in `round_lossy`.
- 4,500 setups of up to about 2,000 outcomes or totals of 4 million. Their rows came back from saved bytes, and tables built from whole shares met a limit of 0. Absurdly large setups were refused at once.
- 120,000 tables, half of them the worst kind, at about the strictest limit that allows queueing. None panicked or differed from `round_lossy`.
- One saved list cut short at every byte, with each bit flipped, doubled, and loaded under other codecs. All were refused.
- Six programs that import the package, including the README's three, each with an empty cache. All were proved, and one was released.

### What's called proved
In a scratch copy I made three slips together, and all 759 claims were still proved. The committed code has none of them.
- `band` and `reaching` look up the rate at the wrong position.
- With one rate, every total is found unusable. `round_lossy` then refuses 3, 1 while `pack` accepts it, which README.md called impossible.
- `shrunk` skips every total, so that no row gets smaller.
