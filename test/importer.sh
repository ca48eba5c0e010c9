#!/bin/sh
# Uses the package from another project, as README.md says to. Its examples have to print what their
# comments say, and an importer with no claims of its own mustn't have to prove any of ours.
set -eu

package=$PWD
folder=$(mktemp -d)
trap 'rm -rf "$folder"' EXIT

stet new "$folder/importer" tool empty
cd "$folder/importer"
stet add "$package" local/rangegc
rm -f src/main.tests

expect_no_proofs() {
  stet prove > "$folder/verdict" 2>&1 || { cat "$folder/verdict"; exit 1; }
  if grep '^Proved.*claim' "$folder/verdict"; then
    echo "$1 has to prove the package's claims. Is there a proved require on a pub function?"
    exit 1
  fi
}

# Runs the example with this number, counting from 1, which has to print these lines.
expect_example() {
  number=$1
  shift
  awk -v wanted="$number" '/^```/ { is_code = ($0 == "```stet" && ++seen == wanted); next } is_code' \
    "$package/README.md" > src/main.stet
  output=$(stet run src/main.stet)
  if [ "$output" != "$(printf '%s\n' "$@")" ]; then
    echo "README.md's example $number printed: $output"
    exit 1
  fi
  expect_no_proofs "README.md's example $number"
}

expect_example 1 1 3
expect_example 2 "[10, 100]" "Q2 holds it by [200]" \
  "archived 10: January's rent" "archived 100: first total"
expect_example 3 "archived 10: January's rent" "archived 90: first total" "[20, 100, 110]"

# The demo also reads objects and ranges.
sed 's|^import rangegc|import local/rangegc|' "$package/demo/main.stet" > src/main.stet
expect_no_proofs "The demo"
