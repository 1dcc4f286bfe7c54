import big { Nat }
import fewbits { Codec, Rows }

fn message<T, E: Shown>(call: fn() -> T fails E) -> Text? {
  _ = call() catch problem { return "{problem}" }
  none
}

test "a refusal says what was wrong" {
  codec = Codec.new(4, [16, 64, 256, 1024], 0.01)
  rows = Rows.new(codec)
  expect message(() => codec.round([1.0, 2.0])) == "the codec isn't for tables of 2 outcomes"
  expect message(() => codec.round([1.0, -1.0, 0.0, 0.0]))
    == "the chance of outcome 1 is negative or isn't finite"
  expect message(() => codec.unpack(Nat.from_u64(182_918_508))) == "no table has that index"
  expect message(() => rows.shrunk(-1.0)) == "the loss limit is negative or isn't a number"
  expect message(() => rows.reaching(rate: 0, band: 0)) == "there's no rate 0"
  expect message(() => Rows.from_bytes(codec, [1, 2, 3])) == "these bytes aren't saved rows"
}
