// Collectors of a million objects, in the shapes that more than one script uses. Each object's
// value is the number of its key, and a shape that needs one root calls it "report".

import random
import rangegc { Collector, Reference }

pub const million = 1_000_000

// Random ranges only hold keys whose numbers are below this.
pub const range_limit = 900_000

pub fn numbers(start: Int, end: Int) -> List<Int> { List.filled_by(end - start, n => start + n) }

// Returns 0 to a million in a random order, which scatters the objects' memory as real use does.
pub fn shuffled(edit rng: random.Rng) -> List<Int> {
  var all = numbers(0, million)
  rng.shuffle(edit all)
  all
}

pub fn random_range(edit rng: random.Rng, limit: Int) -> Reference<Int> {
  (a, b) = (rng.below(limit), rng.below(limit))
  Reference.between(min(a, b), max(a, b))
}

pub fn text_key(n: Int) -> Text { "entry/{n.zero_pad(7)}" }

// Returns a collector with no roots, in which each key has these references.
pub fn filled<E>(
  edit rng: random.Rng,
  references: fn(Int) -> List<Reference<Int>> fails E,
) -> Collector<Int, Int> {
  var collector = Collector<Int, Int>.new()
  for key in shuffled(edit rng) { collector.put(key, key, references(key)) }
  collector
}

// Every object holds a long random range, and the report holds all that those can.
pub fn overlapping_ranges<K: Key + Ordered + Copy + Owned>(
  edit rng: random.Rng,
  key: fn(Int) -> K,
) -> Collector<K, Int> {
  var collector = Collector<K, Int>.new()
  for n in shuffled(edit rng) {
    range = random_range(edit rng, range_limit)
    collector.put(key(n), n, [Reference.between(key(range.low), key(range.high))])
  }

  collector.add_root("report", [Reference.between(key(0), key(range_limit - 1))])
  collector
}

// A root of each of these names holds a long random range, and the objects hold nothing.
pub fn overlapping_roots(edit rng: random.Rng, names: [Text]) -> Collector<Int, Int> {
  var collector = filled(edit rng, _ => [])
  for name in names {
    collector.add_root(name, [random_range(edit rng, range_limit)])
  }

  collector
}

// Each range adds just one object to those that are already covered.
pub fn growing_ranges(edit rng: random.Rng) -> Collector<Int, Int> {
  var collector = filled(edit rng, key => [Reference.between(0, key + 1)])
  collector.add_root("report", [Reference.to(0)])
  collector
}

// Each key holds the next one in a random order, which is returned too. No search can start until
// the one before it has ended, and none is near the last.
pub fn random_chain(edit rng: random.Rng) -> (Collector<Int, Int>, List<Int>) {
  order = shuffled(edit rng)
  var next = List.filled(million, order[0])
  for i in 1..million { next[order[i - 1]] = order[i] }
  var collector = filled(edit rng, key => [Reference.to(next[key])])
  collector.add_root("report", [Reference.to(order[0])])
  (collector, order)
}
