#!/bin/sh
# Adds the package to a new program, and proves and runs that. An importer proves much of the package
# again, without proofs/found/, and its closures have to keep the package's claims.
set -e
package=$(pwd)
folder=$(mktemp -d)
trap 'rm -rf "$folder"' EXIT
stet new "$folder/user" tool empty
cd "$folder/user"
stet add "$package" scope/fewbits
rm -f src/*.tests
cat > src/main.stet <<'END'
import scope/fewbits { Codec, Rows }

fn main() {
  codec = Codec.new(outcomes: 4, totals: [16, 64, 256], max_loss: 0.01)
  var rows = Rows.new(codec)
  rows.push([0.75, 0.25, 0.0, 0.0])
  rows.push_shares(codec.unpack(codec.pack([3.0, 1.0, 0.0, 0.0])).shares)
  loaded = Rows.from_bytes(codec, rows.to_bytes())
  loaded.each((_, found) => rows.each_of([1], (_, other) => Console.print("{found == other}")))
}
END
stet prove
test "$(stet run src/main.stet)" = "true
true"
