#!/bin/sh
# Stores a million tables of each size with watched rates, in optimized code, and checks every band.
set -e
folder=$(mktemp -d)
trap 'rm -r "$folder"' EXIT
stet build bench/watched.stet -o "$folder/watched"
"$folder/watched" 1000000
