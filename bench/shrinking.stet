// Measures what shrinking saves and how long it takes, and checks every shrunk row against the
// chances that were first given. Its one argument is the number of tables of each size.

import fewbits { Codec, Rate, Rows }
import random
import ./arguments
import ./checks { keeps_promises }
import ./made_up
import ./stopwatch { Stopwatch }

const extra_loss = 0.05

type WrongRow { row: Int }

WrongRow is Shown {
  fn text(self) -> Text {
    "row {@row} broke a promise, changed its band or lost too much"
  }
}

fn main() {
  count = arguments.table_count()
  compare(4, [16, 64, 256, 1024], count)
  compare(8, [16, 64, 256, 1024], count)
  compare(24, [64, 256, 1024, 4096], count)
}

fn compare(outcomes: Int, totals: [Int], count: Int) {
  var rng = random.new(outcomes)
  chances = made_up.tables(edit rng, outcomes, count)

  Console.print("{count} tables of {outcomes} outcomes, without rates and then with them")
  measure(outcomes, totals, [], chances)
  measure(outcomes, totals, made_up.bounce_rates(outcomes), chances)
}

fn measure(outcomes: Int, totals: [Int], rates: [Rate], chances: [F64]) {
  codec = Codec.new(outcomes, totals, 0.01, rates: rates)
  var rows = Rows.new(codec), accepted = List<F64>()
  for given in chances.chunks(outcomes) {
    rows.push(given) catch :no_usable_total | :too_lossy(_) { continue }
    accepted.extend(given)
  }

  var watch = Stopwatch.new()
  smaller = watch.time(() => rows.shrunk(extra_loss))
  time = watch.nanos_each(rows.size())
  Console.print("  {bits_each(rows)} to {bits_each(smaller)} bits, in {time.to_fixed(0)} ns a row")

  loaded = Rows.from_bytes(codec, smaller.to_bytes())
  rows.each((row, stored) => {
    found = loaded.get(row) else fail WrongRow { row }
    is_right = keeps_promises(accepted.chunk(row, outcomes), found)
      and loss(stored.chances(), found.chances()) <= extra_loss
    if not is_right { fail WrongRow { row } }
    for rate in 0..rates.size {
      if codec.band(rate, found) != codec.band(rate, stored) { fail WrongRow { row } }
    }
  })
}

fn loss(before: [F64], after: [F64]) -> F64 {
  var bits = 0.0
  for i, chance in before {
    if chance > 0.0 { bits += chance * (chance / after[i]).log2() }
  }

  bits
}

fn bits_each(rows: Rows) -> Text { (F64(rows.bit_size()) / F64(rows.size())).to_fixed(2) }
