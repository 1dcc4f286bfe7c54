import big { Nat }
import fewbits { Codec, Rounded, Rows }
import random
import ../core/plain
import ../core/samples
import ./helpers { answer }

test "a bad table is refused" {
  codec = Codec.new(3, [2], 1.0)
  expect codec.round([]) fails :wrong_size(0)
  expect codec.round([0.5, 0.5]) fails :wrong_size(2)
  expect codec.round([0.5, each(-1e-300, F64.nan(), F64.infinity()), 0.0]) fails :bad_chance(1)
  expect codec.round([0.0, -0.0, 0.0]) fails :nothing_possible
  expect codec.round([0.9, 0.1, 1e-30]) fails :too_many_possible
  expect codec.round_lossy([0.9, 0.1, 1e-30]) fails :too_many_possible
}

test "an exact fit meets a limit of 0, even if a larger total doesn't" {
  codec = Codec.new(3, [8, 10, 16], 0.0)
  expect codec.round([0.7, 0.2, 0.1]) == Rounded { total: 10, shares: [7, 2, 1], loss: 0.0 }
  expect codec.round([700.0, 200.0, 100.0]).shares == [7, 2, 1]
}

// Up to eight totals are tried in turn, and more by binary search.
test "eight totals and nine give the same shares" {
  (smallest, index) = each((8, 412_954), (4, 412_989))
  codec = Codec.new(4, [smallest, 8, 16, 32, 64, 128, 256, 512, 1024], 0.01)
  counts = [9120.0, 610.0, 255.0, 15.0]
  expect codec.round(counts).shares == [116, 8, 3, 1]
  expect codec.pack(counts) == Nat.from_u64(u64(index))

  var rows = Rows.new(codec)
  rows.push(counts)
  expect rows.shrunk(0.05).get(0)?.shares == [28, 2, 1, 1]
}

test "a table that misses the limit is only rounded on request" {
  codec = Codec.new(2, [2, 3, 4], 1e-6)
  expect codec.round([0.66, 0.34]) fails :too_lossy(_)

  closest = codec.round_lossy([0.66, 0.34])
  expect closest.total == 3 and closest.shares == [2, 1]
  expect closest.loss.is_near(0.000144, 1e-6)
}

test "lossy rounding spends no bits on a total that loses the same" {
  rounded = Codec.new(4, [16, 32, 64], 0.001).round_lossy([3.0, 66.0, 42.0, 21.0])
  expect rounded.shares == [1, 16, 10, 5] and rounded.loss.is_near(0.001965, 1e-6)
  expect Codec.new(2, [128, 512], 0.0).round_lossy([25.0, 1.0]).shares == [123, 5]
  expect Codec.new(2, [16, 64, 256, 1024], 1e-6).round_lossy([2.0, 99.0]).shares == [5, 251]
}

test "lossy shares are never a multiple of a smaller offered total's" (seed: Int) {
  var rng = random.new(seed)
  codec = Codec.new(2 + rng.below(3), List.filled_by(60, i => i + 1), 0.0)
  for _ in 0..10 {
    shares =
      codec.round_lossy(List.filled_by(codec.outcomes(), _ => F64(1 + rng.below(200)))).shares
    for factor in u32(2)..=60 { expect shares.any(share => share % factor != 0) }
  }
}

test "the total is the smallest at which any arrangement meets the limit" (seed: Int) {
  var rng = random.new(seed)
  limit = (-7.0 * rng.float()).exp()
  codec = Codec.new(1 + rng.below(4), [1, 2, 3, 5, 8, 9, 14], limit)
  chances = samples.skewed(edit rng, codec.outcomes())
  losses = codec.totals.map(total => plain.least_loss(chances, total))

  rounded = codec.round_lossy(chances)
  expect plain.keeps_promises(chances, rounded.total, rounded.shares)
  expect rounded.loss.is_near(plain.loss(chances, rounded.shares), 2e-12)
  if losses.find_where(loss => loss <= limit) is some(level) {
    expect codec.round(chances) == rounded
    expect rounded.total == codec.totals[level] and rounded.loss.is_near(losses[level], 2e-12)
  } else {
    expect codec.round(chances) fails :too_lossy(_)
    expect losses.all(loss => rounded.loss <= loss + 2e-12)
  }
}

test "a limit that equals a total's loss is met by it, and one bit less isn't" (seed: Int) {
  var rng = random.new(seed)
  outcomes = 2 + rng.below(10)
  total = outcomes + rng.below(100)
  chances = if rng.below(2) == 0 {
    samples.skewed(edit rng, outcomes)
  } else {
    samples.awkward(edit rng, outcomes)
  }

  loss = Codec.new(outcomes, [total], F64.infinity()).round(chances).loss
  expect Codec.new(outcomes, [total, 200], loss).round(chances).total == total
  if loss > 0.0 {
    expect Codec.new(outcomes, [total], loss.nextafter(0.0)).round(chances) fails :too_lossy(_)
  }
}

test "an unpacked table is the rounded one, and keeps the promises" (seed: Int) {
  var rng = random.new(seed)
  codec = Codec.new(1 + rng.below(30), [4, 32, 100, 300], 0.2)
  for chances in [
    samples.skewed(edit rng, codec.outcomes()),
    samples.awkward(edit rng, codec.outcomes()),
  ] {
    unpacked = codec.unpack(codec.pack(chances))
    expect unpacked.shares == codec.round(chances).shares
    expect plain.keeps_promises(chances, unpacked.total, unpacked.shares)
  }
}

test "any floats are either refused or keep the promises" (chances: [F64; 3]) {
  codec = Codec.new(3, [2, 7, 50], 0.1)
  if chances.any(chance => chance < 0.0 or not chance.is_finite()) {
    expect codec.pack(chances) fails :bad_chance(_)
  } else if chances.all(chance => chance == 0.0) {
    expect codec.pack(chances) fails :nothing_possible
  } else {
    unpacked = codec.unpack(codec.pack(chances))
    expect plain.keeps_promises(chances, unpacked.total, unpacked.shares)
  }
}

test "pack gives the index of what round gives, or refuses as it does" (seed: Int) {
  var rng = random.new(seed)
  limit = if rng.below(8) == 0 { 0.0 } else { (-8.0 * rng.float()).exp() }
  codec = Codec.new(1 + rng.below(30), [4, 9, 32, 33, 100, 300], limit)
  for _ in 0..20 {
    chances = samples.any_kind(edit rng, codec.outcomes(), codec.totals[rng.below(6)])
    expect answer(() => codec.pack(chances))
      == answer(() => codec.pack_shares(codec.round(chances).shares))
  }
}
