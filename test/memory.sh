#!/bin/sh
# Checks that handing back large values takes room for them once, whatever their size and however
# many stay.
set -eu

folder=$(mktemp -d)
trap 'rm -rf "$folder"' EXIT
stet build support/memory.stet -o "$folder/memory"

for size in 200 1024 16384; do
  for percent_kept in 0 20 50 90; do
    "$folder/memory" $size $percent_kept whole
    "$folder/memory" $size $percent_kept within
  done
done
