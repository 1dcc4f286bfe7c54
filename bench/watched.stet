// Measures what watching rates costs in bits and time, and checks that no alarm is raised or lost.
// Its one argument is the number of tables of each size.

import fewbits { Codec, Rate, Rows }
import random
import ./arguments
import ./made_up
import ./stopwatch { Stopwatch }

type WrongBands { count: Int }

WrongBands is Shown {
  fn text(self) -> Text { "{@count} tables have a watched rate in the wrong band" }
}

fn main() {
  count = arguments.table_count()
  compare(4, [16, 64, 256, 1024], count)
  compare(8, [16, 64, 256, 1024], count)
  compare(24, [64, 256, 1024, 4096], count)
}

fn compare(outcomes: Int, totals: [Int], count: Int) {
  rates = made_up.bounce_rates(outcomes)
  var rng = random.new(outcomes)
  chances = made_up.tables(edit rng, outcomes, count)

  Console.print("{count} tables of {outcomes} outcomes, without rates and then with them")
  _ = store(Codec.new(outcomes, totals, 0.01), chances, rates)
  (rows, wrong) = store(Codec.new(outcomes, totals, 0.01, rates: rates), chances, rates)
  if wrong > 0 { fail WrongBands { count: wrong } }

  var watch = Stopwatch.new()
  alarms = watch.time(() => rows.reaching(rate: 0, band: 1))
  time = watch.nanos_each(count).to_fixed(0)
  Console.print("  {alarms.size} rows reach 2%, found in {time} ns a row")
}

// Returns the rows as they're loaded again, and how many have a rate in the wrong band.
fn store(codec: Codec, chances: [F64], rates: [Rate]) -> (Rows, Int) {
  outcomes = codec.outcomes()
  count = chances.size / outcomes
  var rows = Rows.new(codec), accepted = List.filled(count, -1), watch = Stopwatch.new()
  watch.time(() => {
    for i in 0..count {
      rows.push(chances.chunk(i, outcomes)) catch :no_usable_total | :too_lossy(_) { continue }
      accepted[rows.size() - 1] = i
    }
  })

  time = watch.nanos_each(count).to_fixed(0)
  loaded = Rows.from_bytes(codec, rows.to_bytes())
  var wrong = 0
  loaded.each((row, unpacked) => {
    (given, stored) = (chances.chunk(accepted[row], outcomes), unpacked.chances())
    if rates.any(rate => band(rate, given) != band(rate, stored)) { wrong += 1 }
  })

  bits = (F64(loaded.bit_size()) / F64(loaded.size())).to_fixed(2)
  Console.print(
    "  {bits} bits and {time} ns a table, {count - loaded.size()} refused, {wrong} in a wrong band"
  )
  (loaded, wrong)
}

fn band(rate: Rate, weights: [F64]) -> Int {
  value = rate.outcomes.sum(outcome => weights[outcome]) / weights.sum()
  rate.lines.count(line => line - value <= 1e-12 * line)
}
