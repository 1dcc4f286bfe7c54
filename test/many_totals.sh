#!/bin/sh
# Checks that a million tables take at most 20 seconds with every total offered, in optimized code.
set -e
folder=$(mktemp -d)
trap 'rm -r "$folder"' EXIT
stet build bench/many_totals.stet -o "$folder/many_totals"
"$folder/many_totals" 1000000
