#!/bin/sh
# Checks how much memory it takes to hand back large values.
set -eu

folder=$(mktemp -d)
trap 'rm -rf "$folder"' EXIT
stet build test/memory/main.stet -o "$folder/memory"

"$folder/memory" whole
"$folder/memory" within
