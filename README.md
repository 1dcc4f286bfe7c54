# fewbits
fewbits is a Stet package that stores small probability tables in few bits. It was made for an email deliverability team, which keeps millions of tables that give the chances of delivery, delay and each kind of bounce. A table of eight such outcomes takes 512 bits as floats, and about 56 here.

The package rounds each table to whole-number *shares* of a *total*, as when 75% and 25% become 12 and 4 of 16. You offer some totals and say how much information a table may lose, and it picks the smallest total that meets your limit. It then numbers those shares among all the possible arrangements, and keeps only that number, which is the table's *index*.

It makes three promises about the shares that you read back.
- They add up exactly to an offered total.
- A possible outcome has a share, however rare it is, and an impossible one has none.
- A likelier outcome never has fewer shares than a less likely one in the same table.

## Getting started
Make a program, and add the package to it. Here DIR is this folder.

```sh
stet new example tool empty
cd example
stet add DIR scope/fewbits
```

**After `stet add`, your program's first proof takes minutes,** since it proves much of the package again. That was about two minutes on four cores. Later proofs reuse the work, and `stet run` doesn't wait for it.

Put this in src/main.stet.

```stet
import scope/fewbits { Codec, Rows }

fn main() {
  // Delivered, delayed, soft bounce and hard bounce. A table may lose up to 0.01 bits.
  codec = Codec.new(outcomes: 4, totals: [16, 64, 256], max_loss: 0.01)

  // One table as one number.
  index = codec.pack([0.9, 0.0999, 0.0, 0.0001])
  unpacked = codec.unpack(index)
  Console.print("{index} is {unpacked.shares} of {unpacked.total}")

  // Many tables, packed end to end, and then saved and loaded.
  var rows = Rows.new(codec)
  rows.push([0.75, 0.25, 0.0, 0.0])
  rows.push([9120.0, 610.0, 255.0, 15.0])  // Counts work too.
  loaded = Rows.from_bytes(codec, rows.to_bytes())
  loaded.each((row, found) => Console.print("{row}: {found.chances()}"))
}
```

Then `stet run` prints this.

```text
2877904 is [230, 25, 0, 1] of 256
0: [0.75, 0.25, 0, 0]
1: [0.90625, 0.0625, 0.02734375, 0.00390625]
```

For a longer example, run `stet run demo/main.stet` in this folder.

## Calls
| Call | What it does |
|-|-|
| `Codec.new(outcomes, totals, max_loss)` | Precomputes the counts for tables of one size. Make one and keep it. It can also take `rates` to watch. |
| `codec.round(chances)` | Returns the shares, total and loss for the smallest usable total that meets the limit. If none does, it fails with `:too_lossy` and the least loss of any usable total. |
| `codec.round_lossy(chances)` | The same, but if no total meets the limit it uses the smallest usable one whose loss is within 1e-12 bits of the least. |
| `codec.pack(chances)`, `pack_shares(shares)` | Returns a table's index, as a `big.Nat`. Its `to_u64()` or `bytes()` suits a database column. |
| `codec.unpack(index)` | Returns the `Table`, which has `total`, `shares` and `chances()`. |
| `codec.index_count()` | Says how many indexes there are. |
| `codec.band(rate, table)` | Says how many of its lines a watched rate reaches in an unpacked table. |
| `rows.push(chances)`, `push_shares(shares)` | Adds a row, in the bits that its own total needs. Rows can't be changed or removed. |
| `rows.get(row)` | Unpacks one row. |
| `rows.each(visit)`, `each_of(wanted, visit)` | Unpacks all the rows, or a list of them. On many rows that's much faster than `get`. |
| `rows.reaching(rate, band)` | Returns the numbers, rising, of the rows where a watched rate is in that band or a higher one. |
| `rows.shrunk(max_loss)` | Returns a new list, with each row at the smallest total that will do within that further loss. |
| `rows.size()`, `bit_size()` | Count the rows, and their bits. |
| `rows.to_bytes()`, `Rows.from_bytes(codec, bytes)` | Save and load, with a checksum. saving.stet describes the format. |

A total is *usable* for a table if it has a share for each possible outcome, and can keep any [watched rates](#watching-rates) too. A loss below 1e-12 bits counts as none, so that an exact fit meets a limit of 0.

An index doesn't say which outcomes and totals made it, so keep those with your indexes. Saved rows record them, and refuse another codec. See [Offering more totals](#offering-more-totals) before you change them.

## Choosing totals
Loss is the Kullback-Leibler divergence of the shares from the probabilities, in bits. A very rare outcome takes a whole share, which costs about 1.44 / total bits. So a limit of 0.01 needs a total of about 150 for each such outcome.

An index can be of any width, and those of up to 64 bits are fastest. The counts take under a megabyte for 8 outcomes at a total of 1,024. `Codec.new` refuses a codec that could take over 1 GiB with its rates, unless you raise its `max_memory`. Building one can briefly take more. Both [very large totals](#very-large-totals) and [many totals](#many-totals) cost time.

## Offering more totals
If tables are refused, offer a larger total. **Adding only totals above the largest leaves every index's meaning alone.** With four outcomes and the totals 16, 64, 256 and 1,024, the index 48806 is 61, 2, 1, 0, and it still is with 4,096 offered too.

**Adding a smaller total can silently change what stored indexes mean.** With 32 in place of that 4,096, the same index unpacks as 41, 14, 6, 3, and nothing can tell that it's wrong. To make such a change, unpack each index with the old codec, and give its shares to the new one's `pack_shares`.

Saved rows refuse any other totals, even larger ones. Load them with the old codec, and copy them to a new list with `push_shares`.

## Watching rates
The loss limit alone can let a bounce rate of 1.9% read back as 2%, or one of 2% as 1.6%. Give the codec the rates that you act on, and rounding keeps each on the right side of its alarm lines.

```stet
import scope/fewbits { Codec, Rate, Rows }

fn main() {
  bounces = Rate { outcomes: [2, 3], lines: [0.02, 0.05] }
  hard_bounces = Rate { outcomes: [3], lines: [0.01] }
  codec = Codec.new(4, [16, 64, 256, 1024], max_loss: 0.01, rates: [bounces, hard_bounces])

  var rows = Rows.new(codec)
  rows.push([95.0, 3.0, 2.0, 0.0])         // 2% bounce. This is stored as 60, 2, 2, 0.
  rows.push([9000.0, 801.0, 98.0, 101.0])  // 1.99%
  rows.push([900.0, 50.0, 40.0, 10.0])     // 5%

  throttled = rows.reaching(rate: 0, band: 1)  // Rows 0 and 2, which are in bands 1 and 2.
  rows.each_of(throttled, (row, found) => Console.print("{row}: band {codec.band(0, found)}"))
}
```

- A rate's value is its outcomes' part of the table's sum. It reaches a line if it's at or above it, or short by at most 1e-12 of the line. Its *band* is the number of lines that it reaches.
- A rate goes by its position in `rates`, from 0. Two rates may share an outcome only if one's outcomes are a smaller part of the other's. `Codec.new` fails with `:bad_rate(position, fault)` for a rate that it can't watch.
- For each total, rounding takes the placing that loses least among those that give shares to exactly the possible outcomes and keep every band. A total is *unusable* if there's no such placing, or if that one gives a likelier outcome fewer shares than a less likely one. A table with no usable total is refused with `:no_usable_total`, even by `round_lossy`. Offering a larger total usually helps. One above the largest leaves every stored index's meaning alone, but [any other can silently change it](#offering-more-totals).
- **Only the largest total settles for a second best.** If its best placing is out of order, one share moves from one outcome to another. Of the moves that leave the possible outcomes, every band and the order right, it takes the one that loses least. Between equally likely outcomes, the earlier ends with more, where the bands allow. The loss limit then applies as usual. With the codec above, the best placing for 9705, 97, 98, 100 is 994, 10, 9, 11, and it's stored as 995, 9, 9, 11.
- **No more than one share moves, and none at a smaller total.** Otherwise the total stays unusable, even if another of its placings would keep every rule. So a table can still get a larger total than it strictly needs, or be refused. With the totals 64 and 256, and only the last outcome watched, at 0.02, the counts 9398, 201, 201, 200 are refused, since 240, 5, 5, 6 would need two moves.
- `pack_shares` and `push_shares` store their shares as they are. Rates don't change what an index means, and add no bits to a row beyond its total's.
- Saved rows record their rates and lines, and load only under a codec that watches the same ones, in any order. Rows that were saved with no rates don't load with them.

## Shrinking old rows
`rows.shrunk(max_loss)` makes a smaller list from the stored rows alone, with the same codec and row numbers. The old list is unchanged. Each row moves to the smallest offered total that will do, with the shares that lose least. The spec's three promises and every watched band still hold of the chances that you first gave.

```stet
import scope/fewbits { Codec, Rows }

fn main() {
  var rows = Rows.new(Codec.new(4, [16, 64, 256, 1024], max_loss: 0.01))
  rows.push([0.9, 0.0999, 0.0, 0.0001])  // This is stored as 230, 25, 0, 1.

  archive = rows.shrunk(max_loss: 0.01)
  archive.each((_, found) => Console.print("{found.shares}"))  // [57, 6, 0, 1]
}
```

**The limit doesn't bound the loss from the chances that you first gave.** It's measured from a row's stored shares to its new ones. Above, 57, 6, 0, 1 loses 0.0093 bits from the stored shares, but 0.022 from the chances, which is more than both limits together. Shrinking that again at 0.05 gives 14, 1, 0, 1, which loses 0.046 bits from 57, 6, 0, 1, and 0.103 from the chances.

**A row stays exactly as it is** if it already has the smallest total, or if each smaller total is rejected for one of these reasons. No row is ever refused.
- The total has fewer shares than the row has possible outcomes.
- Its best shares lose more than the limit. Here too, a loss below 1e-12 bits counts as none.
- Watched rates make it unusable, as described above.
- Its best shares would split a tie. **Outcomes with equal stored shares stay equal,** since the row no longer says which of them was likelier. That goes for rows from `push_shares` too.

Shrinking never looks for a second best. So 30, 30, 4, 0 stays even at a limit of infinity, because its best shares of 16 are 8, 7, 1, 0. It doesn't try 7, 7, 2, 0.

A limit that's negative or isn't a number fails with `BadLimit`. Any other is allowed, from 0 to infinity. Rows that you add afterward have the codec's own limit.

## Size and speed
These figures are for made-up delivery tables, with a limit of 0.01 bits. Times are for each table, on one core of a shared server with AVX-512, and varied by up to a factor of two between runs.

### Storing and reading
bench/main.stet stores and reads five million tables of each size.

| Outcomes | Totals | Bits as floats | Bits packed | `push` | `each` | `each_of`, at random | `get`, at random |
|-:|-|-:|-:|-:|-:|-:|-:|
| 4 | 16 to 1,024 | 256 | 24 | 18 ns | 9 ns | 16 ns | 45 ns |
| 8 | 16 to 1,024 | 512 | 56 | 30 ns | 12 ns | 21 ns | 100 ns |
| 24 | 64 to 4,096 | 1,536 | 166 | 95 ns | 65 ns | 90 ns | 440 ns |

In memory, these rows take 1.25 bits more each, to find a row by its number.

`push` is fastest when no table can be too lossy, which is when there are no rates and the limit is over log2(T / (T - outcomes + 1)) for the largest total T. After the first 256 rows it then queues tables, and rounds sixteen together. A queued row reads and saves like any other, but it's rounded again each time, so don't call `bit_size` after every `push`.

bench/nightly.stet times a whole night's work on six million tables: storing, saving, loading and looking up. With the arguments `1000 3`, it reports about 1.2 seconds.

### With watched rates
bench/watched.stet stores a million tables of each size, and watches the two rates in the example above. Each pair is without rates, and then with them. Times are the best of four runs.

| Outcomes | Totals | Bits packed | `push` | Tables in a wrong band | Tables refused | `reaching` |
|-:|-|-:|-:|-:|-:|-:|
| 4 | 16 to 1,024 | 21.9, 22.2 | 37, 190 ns | 6.8%, none | 0, 0 | 20 ns |
| 8 | 16 to 1,024 | 50.5, 51.0 | 54, 200 ns | 7.6%, none | 0, 22 | 29 ns |
| 24 | 64 to 4,096 | 151.3, 151.6 | 150, 400 ns | 1.7%, none | 0, 32 | 110 ns |

The time grows with the rates and with the totals offered. With 46 nested rates on 24 outcomes, a `push` took 4 µs.

### Shrinking
bench/shrinking.stet shrinks those same tables at 0.05 bits. Again each pair is without rates and then with them, and times are the best of four runs.

| Outcomes | Totals | Bits before | Bits after | Saved | `shrunk` |
|-:|-|-:|-:|-:|-:|
| 4 | 16 to 1,024 | 21.9, 22.2 | 16.6, 19.9 | 24%, 11% | 240, 240 ns |
| 8 | 16 to 1,024 | 50.5, 51.0 | 37.7, 42.0 | 25%, 18% | 470, 380 ns |
| 24 | 64 to 4,096 | 151.3, 151.6 | 111.3, 113.1 | 26%, 25% | 1.5, 1.6 µs |

The time grows with the totals offered, the rates and the outcomes. With 8 outcomes and every total from 1 to 1,024, a row took up to 8 µs, depending on the limit, and 15 µs with 14 rates. With three totals, one of 100 outcomes took up to 40 µs, and one of 500 up to 430 µs, mostly to unpack and pack it.

### Many totals
The time to round a table can grow in proportion to how many totals are offered, though most are skipped without placing their shares. These times are for each table, from bench/many_totals.stet, with 8 outcomes and every total from 1 to 1,024. Unless a row says otherwise, the counts are like 9000, 350, 60, 40, 25, 12, 8, 1 and the limit is 0.01 bits.

| Tables | `push` | `shrunk` at 0.05 |
|-|-:|-:|
| The last outcome is watched at 0.1%, or the others at 99.9% | 1.5 µs | 0.5 µs |
| The same at 0.1%, but refused, since the totals stop at 1,000 | 1.5 µs | |
| No rates, and refused as too lossy at 0.0001 bits | 9 µs | |
| No rates, and 9000 with seven chances of 2.3e-308 | 4 µs | 1 µs |

With those totals, pushing a made-up delivery table took 3 µs with two rates, and 12 µs with 14. Two kinds of table are slower:
- One with no rare outcomes took about 25 µs at a limit of 0.000005 bits or less, where many totals lose nearly the same.
- A total that has room for the bands is only found unusable by placing its shares, which takes about 0.2 µs. So a table that's out of order at most totals took 190 µs. That was 9900, 0, 0, 0, 0, 48, 49, 0.1, with the last two outcomes watched at 0.5%.

### Very large totals
**Each list of rows holds its own copy of the codec, which costs both memory and time.** With 24 outcomes and a total of 1,048,576, shrinking a list of just one row took about half a second. So keep a few long lists, and not many short ones.

## What's proved
The compiler proves these statements for every input, apart from the gaps that they name. Their claims are on the calls themselves, and in laws.stet and proved.stet for several calls together. meaning.stet defines the claims' words.

**The three promises** at the top of this page hold for any chances that are accepted. That covers the shares from `round` and `round_lossy`, from `pack` and then `unpack`, and from a row that `push` added, after any further pushes, saves, loads and shrinking. `pack` and `push` try fast vector code first. Its answer is checked on every call, and if the check fails they use `round`'s own code.

**Watched rates.**
- All of those shares keep every watched rate in the band of the chances that you gave. The bands are checked on every call, as is the order of any shares that had to change for a band. A total that fails counts as unusable.
- A codec watches the very outcomes and lines that it was given. A band counts exactly the lines that the rate's value reaches.
- `reaching` returns exactly the rows that are in the band or higher, rising. So it finds a pushed row exactly when its chances reached that band, after any further pushes, saves, loads and shrinking.
- `band` and `reaching` refuse exactly a rate that they don't find, a band that doesn't exist, or a table of another size.
- Two jobs behind these rules are only tested: finding the rate at the position that you ask for, and the float arithmetic that compares its value with a line.

**Indexes.** `unpack` accepts exactly the numbers below `index_count()`. `pack_shares` accepts exactly the shares that have the right size and an offered total. Each undoes the other. An index unpacks to the same table under a codec that has the same outcomes and adds only totals above the largest.

**Rows.**
- `push_shares` accepts what `pack_shares` does, and those very shares are read back, unless you shrink them.
- A refused table changes nothing. An accepted one adds one row, and the earlier rows keep their shares. Up to 15 of the last rows may still be queued for rounding, and for those only the three promises are proved.
- `get` finds exactly the rows that exist, and every table that's read adds up to its total.
- `each` and `each_of` go through the rows asked for, in order and each with its own table. The last step, of calling your visitor, is only tested. `each_of` itself fails with `MissingRow` exactly when a row doesn't exist, and then visits none. Your visitor's own failures pass through, even a `MissingRow`.
- Saved rows always load under the same outcomes, totals and list of rates, and are the rows that were saved, with the same exception for queued ones.
- `from_bytes` accepts exactly the bytes that have the codec's header, a good checksum, a table in every row and nothing left over.

**The next two lists don't prove that you get the smallest total that would do.** Nor do they prove that any row shrinks, or that a codec with rates accepts any chances. It's only tested that loss is measured correctly, that the shares chosen for a total lose least, and that rates only make a total unusable when they should. To save time, the package also *skips* a total when an estimate says that it would lose too much. Those estimates are only tested, apart from the one that is used to find the least loss. shortcuts.stet lists them.

**Shrinking.**
- `shrunk` refuses exactly a limit that's negative or isn't a number. The new list has the same codec and as many rows. The old one can't change, since the call only reads it.
- Each row keeps its number and never takes more bits than before. It either keeps its very shares, or has them rounded to a smaller total.
- A row that moves loses no more than the limit, measured from its stored shares, and its equal shares stay equal. Both are checked on every call, and a total that fails isn't used.
- Each total below the one that a row ends with has too few shares, loses too much, splits a tie, was found unusable or was skipped.

**What's accepted.**
- `round_lossy` accepts exactly the *well-formed* tables. Those have the right size, only finite chances that aren't negative, and at least one possible outcome but no more than the largest total. With rates, it also has to find a usable total.
- `round` accepts exactly the well-formed tables for which a total that it finds usable meets the limit, and picks such a total. Each smaller total has too few shares, loses too much, was found unusable or was skipped.
- If no total meets the limit, `round` reports the least loss of those that it finds usable, and `round_lossy` picks the smallest of them that's within 1e-12 bits of that. That includes the totals that they skip as too lossy along the way.
- Both report the loss of the very shares that they return.
- `pack` and `push` accept all that `round` does, and only well-formed tables. It's only tested that they refuse one that's too lossy or has no usable total.
- `Codec.new` refuses every bad setup, and a good one only as too large. That leaves out whether two rates overlap, which is only tested.

**No panics or endless loops.** `round`, `round_lossy`, `pack`, `pack_shares`, `unpack`, `band`, `reaching` and `from_bytes` always end, and never panic. That includes forged bytes with a good checksum, and `get`, `each` and `each_of` on rows that were just loaded. On any other rows those three, the pushes, `shrunk`, `bit_size` and `to_bytes` always end too, and could only panic if a queued table turned out to be too lossy. None of this covers your visitor, or running out of memory.

## What's checked at run time
`Codec.new` checks the lookup tables that it builds to search its counts, that each count fits the space for it, and that its logarithms rise as they should. It would panic if a check failed. The proofs cover every codec that it returns.

## What's only tested
Most of these depend on logarithms, which the prover can't follow.
- The loss is measured correctly, no other placing loses less, and no estimate skips a total that meets the limit. These are compared with brute force, to within about 1e-12 bits.
- With rates, no other placing that keeps the bands loses less than a total's best, the largest total makes the best move if it needs one, a tie goes to the earlier outcome, and a total is only found unusable if it is. These are compared with brute force too. Bands are compared with exact arithmetic, and test/watched.sh checks those of three million tables.
- A shrunk row's shares lose least, and no estimate skips a total that would do. Shrinking is compared with brute force, and test/shrinking.sh checks the promises, bands and loss of six million shrunk rows.
- Rates are refused as overlapping exactly when they do. The same rates have the same saved record in whatever order they're listed.
- `pack` and `push` give the very total and shares that `round` gives, and refuse what it refuses. So it's also only tested that a stored table meets the loss limit, and that a queued row has the same shares once it's packed or saved. The rounders are compared on generated tables, ties and close calls, and by test/millions.sh. test/nightly.sh compares the saved bytes with those from before there was any vector code.
- A queued table never turns out to be too lossy. The tests push the worst tables at the strictest limit that allows queueing.
- The vector code answers nearly all ordinary tables itself, and no way to round takes time that grows faster than the number of offered totals. test/many_totals.sh checks that the jobs in the table under [Many totals](#many-totals) take at most 20 µs a table, and tries chances of every size.
- The checksum catches damage, and another codec's rows have another header.
- `Codec.new` doesn't panic, and accepts setups of ordinary sizes. A codec's measured size is within `max_memory`. The values of `bit_size` and `chances()` are right.
- A program can import the package and prove itself. That's slow/importing.sh, which has to be run by hand from this folder.

## Where things are
fewbits.stet has the codec and its rounding calls, and the other files beside it are its parts, each with one job that its first line gives. core/ has the private modules that place shares, count arrangements and pack bits.

The tests that only make public calls are in tests/, by subject. A test that needs private names is beside the file that it tests. The scripts in test/ run the programs in bench/ on millions of tables. To check a change, run `stet prove --thorough` and `stet test --thorough --scripts`. If you changed a claim or the code under it, run slow/importing.sh too, since an importer's proof can fail where the package's own passes.
