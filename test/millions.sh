#!/bin/sh
# Packs, saves, loads and checks two million tables of each size, in optimized code.
set -e
folder=$(mktemp -d)
trap 'rm -r "$folder"' EXIT
stet build bench/main.stet -o "$folder/bench"
"$folder/bench" 2000000
