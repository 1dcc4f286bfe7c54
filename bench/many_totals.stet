// Times some hard kinds of table when every total from 1 to 1,024 is offered, and fails if a
// million would take over 20 seconds. Its one argument is the number of tables for each job.

import fewbits { Codec, Rate, Rows }
import ./arguments
import ./stopwatch { Stopwatch }

const most_micros = 20.0

// A job is done in runs of this many tables. Its time is that of the best, since the machine may be
// busy, and a short run can finish without being interrupted.
const run_size = 500

// Fewer pushes than this might all be queued, and none rounded.
const queue_size = 16

type TooSlow {}

TooSlow is Shown {
  fn text(self) -> Text { "a job took over {most_micros} µs a table" }
}

fn main() {
  count = arguments.table_count(least: run_size)
  complaints = Rate { outcomes: [7], lines: [0.001] }
  others = Rate { outcomes: [0, 1, 2, 3, 4, 5, 6], lines: [0.999] }
  runs = count / run_size
  counts = List.filled_by(run_size, i => {
    [F64(9000 + i % 1000), 350.0, 60.0, 40.0, 25.0, 12.0, 8.0, F64(1 + i % 9)]
  })

  times = [
    measure("a line at 0.1%", codec_for(1024, 0.01, [complaints]), counts, runs),
    measure("a line at 99.9%", codec_for(1024, 0.01, [others]), counts, runs),
    measure("no usable total", codec_for(1000, 0.01, [complaints]), counts, runs),
    measure("too lossy", codec_for(1024, 0.0001, []), counts, runs),
    measure(
      "tiny chances",
      codec_for(1024, 0.01, []),
      List.filled(counts.size, lopsided(2.3e-308)),
      runs,
    ),
    measure_sizes("with no rates", codec_for(1024, 0.01, []), counts[0]),
    measure_sizes("at a tight limit", codec_for(1024, 0.0001, []), counts[0]),
    measure_sizes("with a line", codec_for(1024, 0.01, [complaints]), counts[0]),
  ]
  if times.any(time => time > most_micros) { fail TooSlow {} }
}

fn lopsided(rare: F64) -> [F64; 8] { [9000.0, rare, rare, rare, rare, rare, rare, rare] }

fn codec_for(largest: Int, limit: F64, rates: [Rate]) -> Codec {
  Codec.new(8, List.filled_by(largest, i => i + 1), limit, rates: rates)
}

// Adds the tables and shrinks those that were accepted. It returns the longer of the two times.
fn measure(title: Str, codec: Codec, tables: [[F64; 8]], runs: Int) -> F64 {
  var rows = Rows.new(codec), bits = 0, pushes = Stopwatch.new(), shrinks = Stopwatch.new()
  for _ in 0..runs {
    pushes.time(() => {
      rows = Rows.new(codec)
      for chances in tables {
        rows.push(chances) catch :no_usable_total | :too_lossy(_) {}
      }
    })
  }

  for _ in 0..runs { bits = shrinks.time(() => rows.shrunk(0.05).bit_size()) }

  (pushing, shrinking) = (pushes.micros_each(tables.size), shrinks.micros_each(tables.size))
  Console.print("{title}: {rows.size()} of {tables.size} added, in {pushing.to_fixed(1)} µs each")
  if rows.size() > 0 {
    Console.print("  shrunk to {bits} bits, in {shrinking.to_fixed(1)} µs each")
  }

  max(pushing, shrinking)
}

// A processor is far slower on the tiniest floats, and that only shows in real time. So this
// returns the longest that a table takes when it, or just its rare chances, are of any size.
fn measure_sizes(title: Str, codec: Codec, counts: [F64]) -> F64 {
  var tables = List<List<F64>>()
  for exponent in -1074..=1000 by 6 {
    size = F64(1).ldexp(exponent)
    tables.push(lopsided(size)[..])
    tables.push(counts.map(count => count * size))
  }

  // A table's runs are far apart, so that one busy moment can't slow them all.
  var watches = List.filled(tables.size, Stopwatch.new()), rows = Rows.new(codec)
  for _ in 0..10 {
    for i, chances in tables {
      watches[i].time(() => {
        for _ in 0..queue_size {
          rows.push(chances) catch :no_usable_total | :too_lossy(_) {}
        }
      })
    }
  }

  longest = watches.map(watch => watch.micros_each(queue_size)).max() else panic("there are tables")
  Console.print("chances of any size, {title}: at most {longest.to_fixed(1)} µs each")
  longest
}
