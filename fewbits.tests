import bytes
import random
import ./core/plain
import ./core/samples
import ./tests/helpers { answer }

test "a bad setup is refused" {
  expect Codec.new(each(0, -1), [8], 0.1) fails :no_outcomes
  expect Codec.new(3, [], 0.1) fails :no_totals
  expect Codec.new(3, [8, 0], 0.1) fails :bad_total(0)
  expect Codec.new(3, [8, 1 << 32], 0.1) fails :bad_total(4_294_967_296)
  expect Codec.new(3, [8], each(-0.1, F64.nan())) fails :bad_loss_limit
  expect Codec.new(3, [4_000_000_000], 0.1) fails :counts_too_large
  expect Codec.new(Int.max_value(), [8], 0.1) fails :counts_too_large
  expect Codec.new(3, [1000], 0.1, max_memory: each(1000, Int.min_value())) fails :counts_too_large
}

expect Codec.new(3, [64, 8, 64, 16], 0.1).totals == [8, 16, 64]
expect Codec.new(8, [1024], 0.1, max_memory: 1_000_000).outcomes() == 8

// The first takes 4.4 MB, and the second 1.3 MB.
test "many outcomes and many totals count toward max_memory" {
  (outcomes, totals, max_memory) =
    each((3000, List.filled(1, 8), 2_000_000), (2, List.filled_by(20_000, i => i + 1), 1_000_000))
  expect Codec.new(outcomes, totals, 0.1, max_memory) fails :counts_too_large
}

test "no codec takes more than max_memory, and none is refused far below it" (seed: Int) {
  var rng = random.new(seed)
  outcome_bits = rng.below(10)
  outcomes = 1 + rng.below(1 << outcome_bits)
  largest = 1 + rng.below(1 << rng.below(15 - outcome_bits))
  totals = List.filled_by(rng.below(2) * rng.below(largest), i => i + 1) + [largest]
  expect_memory_is_limited(outcomes, totals)
}

test "the room that the allocator adds to each list counts toward max_memory" {
  (outcomes, total) = each((1, 15_520), (1, 1_000_000), (3000, 64), (1000, 200))
  expect_memory_is_limited(outcomes, [total])
}

test "rates and their lines count toward max_memory, but repeats don't" (seed: Int) {
  var rng = random.new(seed)
  outcomes = 1 + rng.below(1 << rng.below(7))
  (is_chain, lines, repeats) = (rng.below(2) == 0, 1 + rng.below(1 << rng.below(9)), rng.below(300))
  rates = List.filled_by(1 + rng.below(outcomes), last => Rate {
    outcomes: List.filled_by(last + 1 + repeats, i => if is_chain { min(i, last) } else { last }),
    lines: List.filled_by(lines + repeats, i => 1.0 / F64(2 + i % lines)),
  })

  expect_memory_is_limited(outcomes, [1], rates)
}

fn expect_memory_is_limited(outcomes: Int, totals: [Int], rates: [Rate] = []) {
  size = bytes.memory_size(Codec.new(outcomes, totals, 0.1, rates: rates))
    else panic("it can be measured")
  expect Codec.new(
    outcomes,
    totals,
    0.1,
    max_memory: size - 1,
    rates: rates,
  ) fails :counts_too_large
  expect Codec.new(outcomes, totals, 0.1, max_memory: 8 * size, rates: rates).outcomes() == outcomes
}

test "a bad table is refused" {
  codec = Codec.new(3, [2], 1.0)
  expect codec.round([]) fails :wrong_size(0)
  expect codec.round([0.5, 0.5]) fails :wrong_size(2)
  expect codec.round([0.5, each(-1e-300, F64.nan(), F64.infinity()), 0.0]) fails :bad_chance(1)
  expect codec.round([0.0, -0.0, 0.0]) fails :nothing_possible
  expect codec.round([0.9, 0.1, 1e-30]) fails :too_many_possible
  expect codec.round_lossy([0.9, 0.1, 1e-30]) fails :too_many_possible
}

test "an exact fit meets a limit of 0, even if a larger total doesn't" {
  codec = Codec.new(3, [8, 10, 16], 0.0)
  expect codec.round([0.7, 0.2, 0.1]) == Rounded { total: 10, shares: [7, 2, 1], loss: 0.0 }
  expect codec.round([700.0, 200.0, 100.0]).shares == [7, 2, 1]
}

test "a table that misses the limit is only rounded on request" {
  codec = Codec.new(2, [2, 3, 4], 1e-6)
  expect codec.round([0.66, 0.34]) fails :too_lossy(_)

  closest = codec.round_lossy([0.66, 0.34])
  expect closest.total == 3 and closest.shares == [2, 1]
  expect closest.loss.is_near(0.000144, 1e-6)
}

test "lossy rounding spends no bits on a total that loses the same" {
  rounded = Codec.new(4, [16, 32, 64], 0.001).round_lossy([3.0, 66.0, 42.0, 21.0])
  expect rounded.shares == [1, 16, 10, 5] and rounded.loss.is_near(0.001965, 1e-6)
  expect Codec.new(2, [128, 512], 0.0).round_lossy([25.0, 1.0]).shares == [123, 5]
  expect Codec.new(2, [16, 64, 256, 1024], 1e-6).round_lossy([2.0, 99.0]).shares == [5, 251]
}

test "lossy shares are never a multiple of a smaller offered total's" (seed: Int) {
  var rng = random.new(seed)
  codec = Codec.new(2 + rng.below(3), List.filled_by(60, i => i + 1), 0.0)
  for _ in 0..10 {
    shares =
      codec.round_lossy(List.filled_by(codec.outcomes(), _ => F64(1 + rng.below(200)))).shares
    for factor in u32(2)..=60 { expect shares.any(share => share % factor != 0) }
  }
}

test "the total is the smallest at which any arrangement meets the limit" (seed: Int) {
  var rng = random.new(seed)
  limit = (-7.0 * rng.float()).exp()
  codec = Codec.new(1 + rng.below(4), [1, 2, 3, 5, 8, 9, 14], limit)
  chances = samples.skewed(edit rng, codec.outcomes())
  losses = codec.totals.map(total => plain.least_loss(chances, total))

  rounded = codec.round_lossy(chances)
  expect plain.keeps_promises(chances, rounded.total, rounded.shares)
  expect rounded.loss.is_near(plain.loss(chances, rounded.shares), 2e-12)
  if losses.find_where(loss => loss <= limit) is some(level) {
    expect codec.round(chances) == rounded
    expect rounded.total == codec.totals[level] and rounded.loss.is_near(losses[level], 2e-12)
  } else {
    expect codec.round(chances) fails :too_lossy(_)
    expect losses.all(loss => rounded.loss <= loss + 2e-12)
  }
}

test "among many totals, the answer is that from placing every one" (seed: Int) {
  var rng = random.new(seed)
  (outcomes, largest) = (1 + rng.below(10), 10 + rng.below(400))
  chances = samples.any_kind(edit rng, outcomes, u32(largest))
  rates = copy samples.rates_for(edit rng, chances).first_items(rng.below(3))
  limit = if rng.below(4) == 0 { 0.0 } else { (-14.0 * rng.float()).exp() }
  codec = Codec.new(outcomes, List.filled_by(largest, i => i + 1), limit, rates: rates)
  usable = codec.place_every_total(chances)
  least = usable.map(each => each.loss).min() else {
    expect codec.round_lossy(chances) fails :no_usable_total
    return
  }

  most = if least <= limit { limit } else { least + 1e-12 }
  expect codec.round_lossy(chances) == usable.first_where(each => each.loss <= most)
  if least > limit {
    expect answer(() => codec.pack(chances)) == :refused(:too_lossy(least))
    expect answer(() => codec.pack_shares(codec.round(chances).shares))
      == :refused(:too_lossy(least))
  }
}

// Returns the shares of each usable total, and skips none.
fn Codec.place_every_total(self, chances: [F64]) -> List<Rounded> {
  require chances.size == @outcomes()
  require chances.all(rounding.is_weight), chances.any(chance => chance > 0.0)

  source = Distribution.of(chances)
  var usable = List<Rounded>(), shares = @blank_shares()
  for total in @totals.filter(total => total >= source.possible_outcomes) {
    if @watchlist.place(
      @rounder,
      source,
      total,
      edit shares,
      may_reorder: total == @totals.last(),
    ) {
      usable.push(Rounded { total, shares, loss: @rounder.loss(source, total, shares) })
    }
  }

  usable
}

test "a limit that equals a total's loss is met by it, and one bit less isn't" (seed: Int) {
  var rng = random.new(seed)
  outcomes = 2 + rng.below(10)
  total = outcomes + rng.below(100)
  chances = if rng.below(2) == 0 {
    samples.skewed(edit rng, outcomes)
  } else {
    samples.awkward(edit rng, outcomes)
  }

  loss = Codec.new(outcomes, [total], F64.infinity()).round(chances).loss
  expect Codec.new(outcomes, [total, 200], loss).round(chances).total == total
  if loss > 0.0 {
    expect Codec.new(outcomes, [total], loss.nextafter(0.0)).round(chances) fails :too_lossy(_)
  }
}

// Stored indexes depend on this order, so it can never change.
test "the indexes, worked by hand" {
  codec = Codec.new(3, [1, 2], 0.0)
  tables: List<List<u32>> = [
    [0, 0, 1],
    [0, 1, 0],
    [1, 0, 0],
    [0, 0, 2],
    [0, 1, 1],
    [1, 0, 1],
    [0, 2, 0],
    [1, 1, 0],
    [2, 0, 0],
  ]
  expect codec.index_count() == Nat.from_u64(9)
  for index, shares in tables {
    expect codec.pack_shares(shares) == Nat.from_u64(u64(index))
    expect codec.unpack(Nat.from_u64(u64(index))) == Table { total: u32(shares.sum()), shares }
  }

  expect codec.unpack(Nat.from_u64(9)) fails BadIndex {}
  expect codec.unpack(Nat.from_limbs([0, 1])) fails BadIndex {}
}

test "an index keeps its meaning when a larger total is offered, but not a smaller one" {
  totals: List<Int> = [16, 64, 256, 1024]
  usual = Codec.new(4, totals, 0.01)
  (above, between) = (Codec.new(4, totals + [4096], 0.01), Codec.new(4, totals + [32], 0.01))
  for codec in [usual, above] {
    expect codec.unpack(Nat.from_u64(48_806)).shares == [61, 2, 1, 0]
    expect codec.unpack(Nat.from_u64(182_918_507)).shares == [1024, 0, 0, 0]
  }

  expect between.unpack(Nat.from_u64(48_806)).shares == [41, 14, 6, 3]

  var rows = Rows.new(usual)
  rows.push_shares([61, 2, 1, 0])
  for codec in [above, between] {
    expect Rows.from_bytes(codec, rows.to_bytes()) fails :other_codec
  }
}

test "shares have to fit the codec" {
  codec = Codec.new(2, [4], 0.0)
  expect codec.pack_shares([4]) fails :wrong_size(1)
  expect codec.pack_shares([2, 1]) fails :total_not_offered
  expect codec.pack_shares([u32.max_value(), 5]) fails :total_not_offered
}

expect Table { total: 8, shares: [6, 0, 2] }.chances() == [0.75, 0.0, 0.25]

test "an unpacked table is the rounded one, and keeps the promises" (seed: Int) {
  var rng = random.new(seed)
  codec = Codec.new(1 + rng.below(30), [4, 32, 100, 300], 0.2)
  for chances in [
    samples.skewed(edit rng, codec.outcomes()),
    samples.awkward(edit rng, codec.outcomes()),
  ] {
    unpacked = codec.unpack(codec.pack(chances))
    expect unpacked.shares == codec.round(chances).shares
    expect plain.keeps_promises(chances, unpacked.total, unpacked.shares)
  }
}

test "any floats are either refused or keep the promises" (chances: [F64; 3]) {
  codec = Codec.new(3, [2, 7, 50], 0.1)
  if chances.any(chance => chance < 0.0 or not chance.is_finite()) {
    expect codec.pack(chances) fails :bad_chance(_)
  } else if chances.all(chance => chance == 0.0) {
    expect codec.pack(chances) fails :nothing_possible
  } else {
    unpacked = codec.unpack(codec.pack(chances))
    expect plain.keeps_promises(chances, unpacked.total, unpacked.shares)
  }
}

test "pack gives the index of what round gives, or refuses as it does" (seed: Int) {
  var rng = random.new(seed)
  limit = if rng.below(8) == 0 { 0.0 } else { (-8.0 * rng.float()).exp() }
  codec = Codec.new(1 + rng.below(30), [4, 9, 32, 33, 100, 300], limit)
  for _ in 0..20 {
    chances = samples.any_kind(edit rng, codec.outcomes(), codec.totals[rng.below(6)])
    expect answer(() => codec.pack(chances))
      == answer(() => codec.pack_shares(codec.round(chances).shares))
  }
}

// With 34 outcomes, each of these totals' ranks fits in one word, but not all of their indexes do.
test "each total's first and last index, at the edges of a word and of the stack" {
  (outcomes, totals) = each((34, [31, 32, 33, 34]), (32, [1, 5, 64, 65]), (120, [1, 2, 150, 160]))
  codec = Codec.new(outcomes, totals, 0.0)
  var index = Nat.zero()
  for total in codec.totals {
    first = List.filled_by(outcomes, i => if i == outcomes - 1 { total } else { 0 })
    expect codec.pack_shares(first) == index
      and codec.unpack(index) == Table { total, shares: first }

    index = index.add(plain.binomial(total + outcomes - 1, outcomes - 1))
    last = index.checked_sub(Nat.from_u64(1)) else panic("a total has an arrangement")
    expect codec.pack_shares(first.reversed()) == last
    expect codec.unpack(last) == Table { total, shares: first.reversed() }
  }

  expect codec.index_count() == index
  expect codec.unpack(index) fails BadIndex {}
}
