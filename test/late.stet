// Checks that late entries don't slow down short reads, however many there are, wherever they fall
// and in whatever order they come. Each case is timed against the same objects, once collected.

import random
import rangegc { Collector, Reference }
import /support/checks { Mistake, best_of_both, timed }
import /support/shapes { text_key }

// The first entries have the even numbers below this, and late ones have odd numbers.
const number_limit = 1_000_000

const turns = 30
const max_slowdown = 3

type Arrangement = shuffled | ascending | descending

// Returns the numbers of some late entries, from start up to end.
fn late_numbers(edit rng: random.Rng, count: Int, start: Int, end: Int) -> List<Int> {
  var numbers = List.filled_by(count, _ => (start + rng.below(end - start)) | 1)
  match Arrangement.all[rng.below(Arrangement.all.size)] {
    :shuffled => {}
    :ascending => numbers.sort()
    :descending => numbers.sort_by(number => -number)
  }

  numbers
}

// Returns how many keys the reads give.
fn read<K: Key + Ordered + Copy + Owned>(model: Collector<K, Int>, ranges: [Reference<K>]) -> Int {
  ranges.sum(range => model.held_by(range).count())
}

fn time_to_read<K: Key + Ordered + Copy + Owned>(
  model: Collector<K, Int>,
  ranges: [Reference<K>],
  expected: Int,
) -> Duration {
  (count, elapsed) = timed(() => read(model, ranges))
  if count != expected {
    fail Mistake { problem: "a collection that frees nothing changed a read" }
  }

  elapsed
}

// Returns whether every case passed.
fn try_cases<K: Key + Ordered + Copy + Owned>(kind: Str, key: fn(Int) -> K) -> Bool {
  var rng = random.new(1), model = Collector<K, Int>.new(), has_passed = true
  for number in 0..number_limit by 2 { model.put(key(number), 0) }
  model.add_root("all", [Reference.between(key(0), key(number_limit))])

  // The late entries and the reads are all in one stretch of the keys, which is the worst case.
  for width in [number_limit, 200_000, 50_000] {
    for count in [1, 100, 1000, 1001 + rng.below(2000), 1001 + rng.below(2000)] {
      start = rng.below(number_limit - width + 1)
      for number in late_numbers(edit rng, count, start, start + width) {
        model.put(key(number), 0)
      }

      var collected = copy model
      collected.collect()
      ranges = List.filled_by(2000, _ => {
        low = start + rng.below(width - 8)
        Reference.between(key(low), key(low + 8))
      })

      expected = read(collected, ranges)
      (best_late, best_collected) = best_of_both(
        turns,
        () => time_to_read(model, ranges, expected),
        () => time_to_read(collected, ranges, expected),
      )

      Console.print(
        "{kind}, {count} more in {width}: {best_late}, and {best_collected} once collected"
      )
      if best_late > best_collected * max_slowdown { has_passed = false }
    }
  }

  has_passed
}

fn main() -> u8 {
  results = [try_cases("Ints", number => number), try_cases("Texts", text_key)]

  if results.has(false) { 1 } else { 0 }
}
