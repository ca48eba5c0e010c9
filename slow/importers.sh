#!/bin/sh
# Proves, releases and runs programs that import the package and rely on its claims, with several
# types of key. An importer has to find each proof again, and may miss one that only just passes
# here, so this uses no cache, and takes about 20 minutes. Run it from the package's folder.
set -eu

package=$PWD
folder=$(mktemp -d)
trap 'rm -rf "$folder"' EXIT

stet new "$folder/importer" tool empty > /dev/null
cd "$folder/importer"
stet add "$package" local/rangegc > /dev/null

# Takes a title and what the program has to print, and reads the program from standard input.
expect_release() {
  echo "$1"
  cat > src/main.stet
  rm -rf proofs out
  { stet check --fix && stet prove --fresh && stet release; } > "$folder/verdict" 2>&1 \
    || { cat "$folder/verdict"; exit 1; }
  output=$(out/main)
  if [ "$output" != "$2" ]; then
    echo "It printed: $output"
    exit 1
  fi
}

# Takes a type of key, and one such key.
expect_safe() {
  expect_release "A claim about why_kept, with keys of $1" true <<END
import local/rangegc { Collector, Reference, RootNotOpen }
import time { Date }

type Id = $1

fn is_safe(model: Collector<Id, Int>, key: Id) -> Bool fails RootNotOpen {
  claim if succeeds { result == model.reaches(key) }

  model.why_kept(key) is not none
}

fn main() {
  var model = Collector<Id, Int>.new()
  key: Id = $2
  model.add_root("Q1", [Reference<Id>.to(key)])
  Console.print("{is_safe(model, key)}")
}
END
}

expect_tidy_paths() {
  expect_release "A claim about collect, with keys of List<Text>" 1 <<END
import local/rangegc { Collector, Reference }

type Account = List<Text>

fn tidy(edit model: Collector<Account, Int>) {
  claim every key: Account { model.has(key) == ((old model).has(key) and (old model).reaches(key)) }

  model.collect()
}

fn main() {
  var model = Collector<Account, Int>.new()
  model.put(["assets", "cash"], 1)
  model.put(["costs", "rent"], 2)
  model.add_root("Q1", [Reference<Account>.to(["assets", "cash"])])
  tidy(edit model)
  Console.print("{model.count()}")
}
END
}

# Takes a type of key, and the key that has the number n.
expect_every_claim() {
  sed -e 's|^import rangegc|import local/rangegc|' -e "s|^type Id = .*|type Id = $1|" \
    -e "s|^fn id(.*|fn id(n: Int) -> Id { $2 }|" "$package/slow/claims.stet" \
    | expect_release "A claim about each call, with keys of $1" true
}

expect_safe 'Date' 'Date.from_day_number(20_089)'
expect_safe '(Text, Date)' '("rent", Date.from_day_number(20_089))'
expect_safe 'Int where 1 <= it <= 366' '90'
expect_tidy_paths
expect_every_claim 'Date' 'Date.from_day_number(20_089 + n)'
expect_every_claim '(Text, Date)' '("rent", Date.from_day_number(20_089 + n))'
expect_every_claim 'Int where 1 <= it <= 366' 'n'
expect_every_claim 'List<Text>' '["costs", "{n}"]'
expect_every_claim '(List<Text>, Date)' '(["costs", "rent"], Date.from_day_number(20_089 + n))'
expect_every_claim 'List<Date>' '[Date.from_day_number(20_089 + n)]'
