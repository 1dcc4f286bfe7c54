// Times some hard kinds of table when every total from 1 to 1,024 is offered, and fails if a
// million would take over 20 seconds. Its one argument is the number of tables for each job.

import fewbits { Codec, Rate, Rows }

const most_micros = 20.0

// A job is done in runs of this many tables. Its time is that of the best, since the machine may be
// busy, and a short run can finish without being interrupted.
const run_size = 500

// Fewer pushes than this might all be queued, and none rounded.
const queue_size = 16

type BadArgument {}
type TooSlow {}

BadArgument is Shown {
  fn text(self) -> Text {
    "expected one argument, the number of tables, of at least {run_size}"
  }
}

TooSlow is Shown {
  fn text(self) -> Text { "a job took over {most_micros} µs a table" }
}

fn main() {
  [argument] = Env.args() else fail BadArgument {}
  count = argument.to_int() else fail BadArgument {}
  if count < run_size { fail BadArgument {} }

  complaints = Rate { outcomes: [7], lines: [0.001] }
  others = Rate { outcomes: [0, 1, 2, 3, 4, 5, 6], lines: [0.999] }
  runs = count / run_size
  counts = List.filled_by(run_size, i => {
    [F64(9000 + i % 1000), 350.0, 60.0, 40.0, 25.0, 12.0, 8.0, F64(1 + i % 9)]
  })

  times = [
    measure("a line at 0.1%", codec_for(1024, 0.01, [complaints]), counts, runs),
    measure("a line at 99.9%", codec_for(1024, 0.01, [others]), counts, runs),
    measure("no usable total", codec_for(1000, 0.01, [complaints]), counts, runs),
    measure("too lossy", codec_for(1024, 0.0001, []), counts, runs),
    measure(
      "tiny chances",
      codec_for(1024, 0.01, []),
      List.filled(counts.size, lopsided(2.3e-308)),
      runs,
    ),
    measure_sizes("with no rates", codec_for(1024, 0.01, []), counts[0]),
    measure_sizes("at a tight limit", codec_for(1024, 0.0001, []), counts[0]),
    measure_sizes("with a line", codec_for(1024, 0.01, [complaints]), counts[0]),
  ]
  if times.any(time => time > most_micros) { fail TooSlow {} }
}

fn lopsided(rare: F64) -> [F64; 8] { [9000.0, rare, rare, rare, rare, rare, rare, rare] }

fn codec_for(largest: Int, limit: F64, rates: [Rate]) -> Codec {
  Codec.new(8, List.filled_by(largest, i => i + 1), limit, rates: rates)
}

// Adds the tables and shrinks those that were accepted. It returns the longer of the two times.
fn measure(title: Str, codec: Codec, tables: [[F64; 8]], runs: Int) -> F64 {
  var rows = Rows.new(codec), bits = 0
  pushing = micros_each(tables.size, runs, () => {
    rows = Rows.new(codec)
    for chances in tables {
      rows.push(chances) catch :no_usable_total | :too_lossy(_) {}
    }
  })

  shrinking = micros_each(tables.size, runs, () => { bits = rows.shrunk(0.05).bit_size() })
  Console.print("{title}: {rows.size()} of {tables.size} added, in {pushing.to_fixed(1)} µs each")
  if rows.size() > 0 {
    Console.print("  shrunk to {bits} bits, in {shrinking.to_fixed(1)} µs each")
  }

  max(pushing, shrinking)
}

// A processor is far slower on the tiniest floats, and that only shows in real time. So this
// returns the longest that a table takes when it, or just its rare chances, are of any size.
fn measure_sizes(title: Str, codec: Codec, counts: [F64]) -> F64 {
  var tables = List<List<F64>>()
  for exponent in -1074..=1000 by 6 {
    size = F64(1).ldexp(exponent)
    tables.push(lopsided(size)[..])
    tables.push(counts.map(count => count * size))
  }

  // A table's runs are far apart, so that one busy moment can't slow them all.
  var times = List.filled(tables.size, F64.infinity()), rows = Rows.new(codec)
  for _ in 0..10 {
    for i, chances in tables {
      start = Clock.monotonic()
      for _ in 0..queue_size {
        rows.push(chances) catch :no_usable_total | :too_lossy(_) {}
      }

      times[i] = min(times[i], micros_since(start) / F64(queue_size))
    }
  }

  longest = times.max() else panic("there are tables")
  Console.print("chances of any size, {title}: at most {longest.to_fixed(1)} µs each")
  longest
}

fn micros_each<E>(count: Int, runs: Int, job: fn() fails E) -> F64 fails E {
  var best = F64.infinity()
  for _ in 0..runs {
    start = Clock.monotonic()
    job()
    best = min(best, micros_since(start))
  }

  best / F64(count)
}

fn micros_since(start: MonotonicTime) -> F64 { (Clock.monotonic() - start).float_seconds() * 1e6 }
