#!/bin/sh
# Runs a fifth of the nightly job in optimized code. nightly.expected has the saved bytes' checksums
# and the sums of the shares, as the package gave them before it had any vector code.
set -e
folder=$(mktemp -d)
trap 'rm -r "$folder"' EXIT
stet build bench/nightly.stet -o "$folder/nightly"
"$folder/nightly" 200 1 > "$folder/output"
grep -E '^(saved|read|unpacked) ' "$folder/output" | diff test/nightly.expected -
