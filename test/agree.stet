// Compares the collector with a plain version, on stores that are large enough for it to use
// several cores, which it never does in `stet test`.

import random
import rangegc { Collected, Collector, Object, Reason, Reference, Summary }
import sorted { SortedMap }
import /support/checks { Mistake }

const key_limit = 300_000

// Ranges are up to max_width keys wide, and stay in the first `spanned` keys of each region. One
// object in `rarity` has references.
data Shape { name: Text, region: Int, spanned: Int, max_width: Int, rarity: Int }

const shapes: List<Shape> = [
  Shape { name: "long spans", region: 10_000, spanned: 9000, max_width: 3000, rarity: 2 },
  Shape { name: "many spans", region: 2000, spanned: 1500, max_width: 400, rarity: 10 },
  Shape { name: "short ranges", region: 50, spanned: 40, max_width: 8, rarity: 2 },
]

type Objects<K: Key + Ordered + Copy + Owned> = SortedMap<K, Object<K, Int>>

// Moves each object that's named to a new map, which then has the survivors.
fn plain_collect<K: Key + Ordered + Copy + Owned>(
  take unreached: Objects<K>,
  roots: [Reference<K>],
) -> Objects<K> {
  var survivors = Objects<K>.new(), pending = copy roots
  while pending.pop() is some(reference) {
    named =
      unreached.iter().at_least(reference.low).at_most(reference.high).map((key, _) => copy key)
    for key in named {
      object = unreached.remove(key) else panic("the key was just found")
      pending.extend(object.references)
      _ = survivors.put(key, object)
    }
  }

  survivors
}

fn freed_between<K: Key + Ordered + Copy + Owned>(
  before: Objects<K>,
  after: Objects<K>,
) -> List<(K, Object<K, Int>)> {
  before.iter()
    .filter_map((gone, object) => if after.has(gone) { none } else { (copy gone, copy object) })
}

// Whether the root holds the chain's first object, each holds the next, and the last holds the key.
fn is_real<K: Key + Ordered + Copy + Owned>(
  reason: Reason<K>,
  objects: Objects<K>,
  roots: [Reference<K>],
  key: K,
) -> Bool {
  var references = roots
  for link in reason.chain {
    if not references.any(reference => reference.contains(link)) { return false }
    object = objects.get(link) else return false
    references = object.references
  }

  references.any(reference => reference.contains(key))
}

// Checks a collection within a span, which is as if a root held each object outside it.
fn agrees_within<K: Key + Ordered + Copy + Owned>(
  take collector: Collector<K, Int>,
  before: Objects<K>,
  roots: [Reference<K>],
  span: Reference<K>,
) -> Bool {
  outside =
    before.iter().filter_map((key, _) => if span.contains(key) { none } else { Reference.to(key) })
  after = plain_collect(before, outside + roots)
  freed = freed_between(before, after)
  summary = Summary { kept: after.size, freed: freed.size, scanned: after.size }
  collector.collect_within(span) == Collected { summary, objects: freed }
    and collector.count() == after.size
    and after.iter().all((key, object) => collector.get(key) == object)
}

fn random_references<K: Key + Ordered + Copy + Owned>(
  edit rng: random.Rng,
  shape: Shape,
  count: Int,
  key: fn(Int) -> K,
) -> List<Reference<K>> {
  List.filled_by(count, _ => {
    low = rng.below(key_limit)
    room = max(shape.spanned - low % shape.region, 0)
    width = if rng.below(2) == 0 { 0 } else { min(rng.below(shape.max_width), room) }
    Reference.between(key(low), key(low + width))
  })
}

fn compare<K: Key + Ordered + Copy + Owned>(shape: Shape, key: fn(Int) -> K) {
  var rng = random.new(1), collector = Collector<K, Int>.new(), plain = Objects<K>.new()
  for steps in [200_000, 30_000, 10, 30_000] {
    for value in 0..steps {
      chosen = key(rng.below(key_limit))
      count = if rng.below(shape.rarity) > 0 {
        0
      } else if rng.below(1000) > 0 {
        rng.below(4)
      } else {
        50
      }

      references = random_references(edit rng, shape, count, key)
      is_same = match rng.below(20) {
        0 => collector.remove(chosen) == plain.remove(chosen)
        1 => {
          if edit collector.get(chosen) is some(object) { object.references = references }
          if edit plain.get(chosen) is some(object) { object.references = references }
          collector.has(chosen) == plain.has(chosen)
        }
        else => collector.put(chosen, value, references)
          == plain.put(chosen, Object { value, references })
      }

      if not is_same {
        fail Mistake { problem: "{shape.name}: a step's answer differs" }
      }
    }

    everything = Reference.between(key(0), key(key_limit))
    if collector.held_by(everything).list() != plain.pairs().list() {
      fail Mistake { problem: "{shape.name}: the objects differ before a collection" }
    }

    roots = random_references(edit rng, shape, 2000, key)
    collector.add_root("report", roots)
    before = copy plain
    plain = plain_collect(plain, roots)
    freed = freed_between(before, plain)
    expected = Summary { kept: plain.size, freed: freed.size, scanned: plain.size }
    if collector.would_free() != freed.map(pair => pair.0) {
      fail Mistake { problem: "{shape.name}: what would go differs" }
    }

    for number in 0..key_limit by key_limit / 7 {
      asked = key(number)
      is_right = if collector.why_kept(asked) is some(reason) {
        is_real(reason, plain, roots, asked)
      } else {
        not plain.has(asked)
      }

      if not is_right { fail Mistake { problem: "{shape.name}: a reason is wrong" } }
    }

    // Both bounds are inside a region, so that references cross them.
    span = Reference.between(key(61_020), key(201_020))
    if not agrees_within(copy collector, before, roots, span) {
      fail Mistake { problem: "{shape.name}: a collection within a span differs" }
    }

    var other = copy collector
    if other.collect_and_return() != Collected { summary: expected, objects: freed }
        or other.held_by(everything).list() != plain.pairs().list() {
      fail Mistake { problem: "{shape.name}: what's handed back differs" }
    }

    if collector.collect() != expected
        or collector.held_by(everything).list() != plain.pairs().list() {
      fail Mistake { problem: "{shape.name}: a collection differs" }
    }

    collector.remove_root("report")
    Console.print("{shape.name}: kept {expected.kept}, freed {expected.freed}")
  }
}

fn main() {
  for shape in shapes {
    compare(shape, number => number)
    compare(shape, number => (Text("account {(number / 100).zero_pad(4)}"), number % 100))
  }
}
