#!/bin/sh
# Shrinks a million rows of each size, in optimized code, and checks every one.
set -e
folder=$(mktemp -d)
trap 'rm -r "$folder"' EXIT
stet build bench/shrinking.stet -o "$folder/shrinking"
"$folder/shrinking" 1000000
