// Times a deliverability team's nightly job and the next day's lookups. Its arguments are the
// thousands of wide tables, of which a night has 1000, and how many times to repeat the work. There
// are five narrow tables for each wide one.

import fewbits { Codec, Rows, Table }
import random
import ./arguments
import ./made_up
import ./stopwatch { Stopwatch }

const lookups_in_a_list = 1000

fn main() {
  counts = arguments.counts(["the thousands of wide tables", "the number of repeats"])
  (thousands, repeats) = (counts[0], counts[1])
  narrow = measure(8, [16, 64, 256, 1024], 5000 * thousands, repeats)
  wide = measure(24, [64, 256, 1024, 4096], 1000 * thousands, repeats)
  Console.print("all of it takes {(1000.0 * (narrow + wide)).to_fixed(0)} ms")
}

// Returns the seconds that one night takes, from each part's best time.
fn measure(outcomes: Int, totals: [Int], count: Int, repeats: Int) -> F64 {
  var rng = random.new(outcomes), times = Times {}
  chances = made_up.tables(edit rng, outcomes, count)
  for _ in 0..repeats {
    codec = times.of("setup", 1, () => Codec.new(outcomes, totals, 0.01))
    rows = store(codec, chances, edit times)
    look_up(rows, edit rng, edit times)
    fill_column(codec, chances, edit times)
  }

  Console.print("{count} tables of {outcomes} outcomes")
  times.report()
}

fn store(codec: Codec, chances: [F64], edit times: Times) -> Rows {
  outcomes = codec.outcomes()
  count = chances.size / outcomes
  bytes = {
    var rows = Rows.new(codec)
    times.of("push", count, () => {
      for row in 0..count { rows.push(chances.chunk(row, outcomes)) }
    })

    times.of("to_bytes", count, () => rows.to_bytes())
  }

  Console.print("saved {bytes.size} bytes, with the checksum {bytes.load_le32(bytes.size - 4)}")
  times.of("from_bytes", count, () => Rows.from_bytes(codec, bytes))
}

fn look_up(rows: Rows, edit rng: random.Rng, edit times: Times) {
  count = rows.size()
  var tally = Tally {}
  times.of("each", count, () => rows.each((_, found) => tally.add(found)))
  times.of("get", count / 2, () => {
    for _ in 0..count / 2 {
      tally.add(rows.get(rng.below(count)) else panic("a row is missing"))
    }
  })

  times.of("each_of", count / 2, () => {
    for _ in 0..count / 2 / lookups_in_a_list {
      wanted = List.filled_by(lookups_in_a_list, _ => rng.below(count))
      rows.each_of(wanted, (_, found) => tally.add(found))
    }
  })

  Console.print("read {tally}")
}

// Packs one table in five to its own index, as for a database column, and unpacks it.
fn fill_column(codec: Codec, chances: [F64], edit times: Times) {
  outcomes = codec.outcomes()
  count = chances.size / outcomes / 5
  var tally = Tally {}
  times.of("pack+unpack", count, () => {
    for i in 0..count {
      tally.add(codec.unpack(codec.pack(chances.chunk(5 * i, outcomes))))
    }
  })

  Console.print("unpacked {tally}")
}

data Tally { total: Int = 0, delivered: Int = 0, delayed: Int = 0, last_bounce: Int = 0 }

fn Tally.add(edit self, found: Table) {
  @total += found.total
  @delivered += found.shares[0]
  @delayed += found.shares[1]
  @last_bounce += found.shares[found.shares.size - 1]
}

// Each part's number of calls, and its time.
type Times { parts: Map<Text, (Int, Stopwatch)> = Map() }

fn Times.of<T, E>(edit self, name: Str, calls: Int, job: fn() -> T fails E) -> T fails E {
  @parts.get_or_insert(name, (calls, Stopwatch.new())).1.time(job)
}

// Logs each part, and returns their sum.
fn Times.report(self) -> F64 {
  var sum = 0.0
  for name, (calls, watch) in @parts {
    (ms, ns) = ((1e3 * watch.seconds).to_fixed(1), watch.nanos_each(calls).to_fixed(1))
    Console.print("  {name.pad_end(12)} {ms.pad_start(7)} ms {ns.pad_start(10)} ns each")
    sum += watch.seconds
  }

  sum
}
