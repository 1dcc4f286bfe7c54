// Times the package on made-up delivery tables, and checks every one of them against the spec's
// promises and the exact rounder. Its one argument is the number of tables of each size.

import fewbits { Codec, Rows, Table }
import random
import ./arguments
import ./checks { keeps_promises }
import ./made_up
import ./stopwatch { Stopwatch }

type BrokenPromise { outcomes: Int, row: Int }

BrokenPromise is Shown {
  fn text(self) -> Text {
    "row {@row} of the tables of {@outcomes} outcomes breaks a promise"
  }
}

fn main() {
  count = arguments.table_count()
  measure(Codec.new(4, [16, 64, 256, 1024], 0.01), count)
  measure(Codec.new(8, [16, 64, 256, 1024], 0.01), count)
  measure(Codec.new(24, [64, 256, 1024, 4096], 0.01), count)
}

fn measure(codec: Codec, count: Int) {
  outcomes = codec.outcomes()
  var rng = random.new(1), rows = Rows.new(codec)
  chances = made_up.weight_tables(edit rng, outcomes, count)
  picks = List.filled_by(count, _ => rng.below(count))

  Console.print("{count} tables of {outcomes} outcomes")
  print_time("push", count, () => {
    for row in 0..count { rows.push(chances.chunk(row, outcomes)) }
  })

  bytes = rows.to_bytes()
  print_time("from_bytes", count, () => { rows = Rows.from_bytes(codec, bytes) })

  // The sum is printed, so that the compiler can't drop the work.
  var delivered = 0
  print_time("each", count, () => rows.each((_, unpacked) => { delivered += unpacked.shares[0] }))
  print_time("each_of", count, () => rows.each_of(picks, (_, unpacked) => {
    delivered += unpacked.shares[0]
  }))

  print_time("get", count, () => {
    for row in picks {
      delivered += (rows.get(row) else panic("a row is missing")).shares[0]
    }
  })

  rows.each((row, unpacked) => {
    original = chances.chunk(row, outcomes)
    is_right = keeps_promises(original, unpacked)
      and unpacked.shares == codec.round(original).shares
      and codec.unpack(codec.pack(original)) == unpacked
    if not is_right { fail BrokenPromise { outcomes, row } }
  })

  bits = 8.0 * F64(bytes.size) / F64(count)
  Console.print(
    "  {bits.to_fixed(1)} bits a table, {delivered} shares delivered, every promise kept"
  )
}

fn print_time<E>(name: Str, count: Int, job: fn() fails E) fails E {
  var watch = Stopwatch.new()
  watch.time(job)
  Console.print(
    "  {name.pad_end(10)} {watch.nanos_each(count).to_fixed(1).pad_start(7)} ns a table"
  )
}
