#!/bin/sh
# Adds the package to a new program, and proves and runs that. An importer proves much of the package
# again, without proofs/found/, and its closures have to keep the package's claims.
set -e
package=$(pwd)
folder=$(mktemp -d)
trap 'rm -rf "$folder"' EXIT
stet new "$folder/user" tool empty
cd "$folder/user"
stet add "$package" scope/fewbits
rm -f src/*.tests
cat > src/main.stet <<'END'
import scope/fewbits { Codec, Rate, Rows }

fn main() {
  codec = Codec.new(outcomes: 4, totals: [16, 64, 256], max_loss: 0.01)
  var rows = Rows.new(codec)
  rows.push([0.75, 0.25, 0.0, 0.0])
  rows.push_shares(codec.unpack(codec.pack([3.0, 1.0, 0.0, 0.0])).shares)
  loaded = Rows.from_bytes(codec, rows.to_bytes())
  loaded.each((_, found) => rows.each_of([1], (_, other) => Console.print("{found == other}")))

  bounces = Rate { outcomes: [2, 3], lines: [0.02, 0.05] }
  watching = Codec.new(outcomes: 4, totals: [16, 64, 256], max_loss: 0.01, rates: [bounces])
  var watched = Rows.new(watching)
  watched.push([95.0, 3.0, 2.0, 0.0])
  alarms = watched.reaching(rate: 0, band: 1)
  watched.each_of(alarms, (_, found) => Console.print("{watching.band(0, found)}"))
  watched.shrunk(max_loss: 1.0).each((_, found) => Console.print("{found.shares}"))
}
END
stet prove
test "$(stet run src/main.stet)" = "true
true
1
[60, 2, 2, 0]"
