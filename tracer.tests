import random
import ./store { Store }
import ./sweep { Sweep }

type Objects = Store<Int, Object<Int, ()>>

fn add(edit store: Objects, key: Int, take references: List<Reference<Int>> = []) {
  store.put(key, Object { value: (), references })
}

fn trace_from(
  store: Objects,
  roots: [Reference<Int>],
  edit guesses: List<Guesses>,
  within: Reference<Int>? = none,
) -> Trace {
  named = Map.of_pairs([(Text("report"), copy roots)])
  live: ProofOnly<List<Bool>> = proof_only(store.values.map(_ => true))
  store.with_view(view => trace(view, Roots.all(named), within, edit guesses, live))
}

// Returns the keys that the roots reach, in order, and checks that each was scanned once.
fn traced_keys(store: Objects, roots: [Reference<Int>]) -> List<Int> {
  var guesses = List<Guesses>()
  traced_keys_by(store, roots, edit guesses)
}

fn traced_keys_by(
  store: Objects,
  roots: [Reference<Int>],
  edit guesses: List<Guesses>,
  within: Reference<Int>? = none,
) -> List<Int> {
  Trace { reached, scanned, references, .. } = trace_from(store, roots, edit guesses, within)
  keys = reached.slots().map(slot => Int(store.keys.at(slot)))
  expect scanned == keys.size
  expect references == roots.size + reached.slots().sum(slot => store.values[slot].references.size)
  keys.sorted()
}

// Enough for three blocks, with a gap after each key.
const test_keys: List<Int> = List.filled_by(3 * 64 + 10, position => position * 2)

// The bounds fall on, just before and just after the keys at the blocks' edges.
const edge_bounds: List<Int> = [-1, 0, 126, 127, 128, 254, 255, 256, 382, 383, 384, 402, 403]

fn store_of_test_keys() -> Objects {
  var store = Objects.new(128)
  for key in test_keys { add(edit store, key) }
  store.sort()
  expect store.order.blocks.map(block => block.slots.size) == [64, 64, 74]
  store
}

test "any two ranges at the edges of blocks cover exactly their keys" {
  var ranges = List<Reference<Int>>()
  for at, low in edge_bounds {
    for high in edge_bounds[at..] { ranges.push(Reference.between(low, high)) }
  }

  store = store_of_test_keys()
  for first in ranges {
    for second in ranges {
      expect traced_keys(store, [first, second])
        == test_keys.filter(key => first.contains(key) or second.contains(key))
    }
  }
}

test "a span at the edges of blocks leaves out exactly its keys" {
  store = store_of_test_keys()
  var guesses = List<Guesses>()
  for at, low in edge_bounds {
    for high in edge_bounds[at..] {
      expect traced_keys_by(store, [], edit guesses, Reference.between(low, high))
        == test_keys.filter(key => key < low or key > high)
    }
  }
}

test "a range that starts in a covered block, outside the longest covered range, is followed past it" {
  roots = [Reference.between(200, 402), Reference.between(0, 126), Reference.between(50, 130)]
  expect traced_keys(store_of_test_keys(), roots)
    == test_keys.filter(key => key <= 130 or key >= 200)
}

// The pass in slot order takes this many objects in several stretches.
test "a pass in slot order scans each object once, whatever the length of its list" {
  var store = Objects.new()
  for key in 0..first_stretch + 200 {
    count = if key % 500 == 7 { 2 * max_list + 1 } else { key % 3 }
    add(edit store, key, List.filled(count, Reference.to(key / 2)))
  }

  store.sort()
  last = first_stretch + 150
  expect traced_keys(store, [Reference.between(0, last)]) == List.filled_by(last + 1, key => key)
}

// Walks every reference in full.
fn plain_trace(store: Objects, roots: [Reference<Int>]) -> List<Int> {
  var keys = Set<Int>(), pending = copy roots
  while pending.pop() is some(reference) {
    for key in reference.low..=reference.high {
      if store.get(key) is some(object) and keys.add(key) { pending.extend(object.references) }
    }
  }

  keys.into_list().sorted()
}

const key_limit = 1000

// Ranges stay in the first part of each hundred keys, so that the covered ranges don't all join.
fn random_reference(edit rng: random.Rng, max_width: Int) -> Reference<Int> {
  low = rng.below(key_limit)
  room = max(80 - low % 100, 0)
  Reference.between(low, low + min(rng.below(max_width), room))
}

// With small blocks, a few hundred objects are enough to take the paths that a million do.
test "it agrees with a plain trace while the store changes" (seed: u64) {
  var rng = random.new(seed), store = Objects.new(4 + rng.below(13))
  max_width = 1 + rng.below(60)
  rarity = 1 + rng.below(12)
  var guesses = List<Guesses>()
  for _ in 0..3 {
    for _ in 0..rng.below(500) {
      count = if rng.below(rarity) > 0 { 0 } else if rng.below(40) > 0 { rng.below(4) } else { 40 }
      references = List.filled_by(count, _ => random_reference(edit rng, max_width))
      add(edit store, rng.below(key_limit), references)
    }

    // Some slots may still be unsorted.
    roots = List.filled_by(rng.below(30), _ => random_reference(edit rng, max_width))
    expect traced_keys_by(store, roots, edit guesses) == plain_trace(store, roots)

    // Within a span, it's as if a root held the keys on either side.
    (a, b) = (rng.below(key_limit), rng.below(key_limit))
    span = Reference.between(min(a, b), max(a, b))
    outside = [Reference.between(-1, span.low - 1), Reference.between(span.high + 1, key_limit)]
    expect traced_keys_by(store, roots, edit guesses, span) == plain_trace(store, roots + outside)

    // The guesses stay behind when their objects move, so that some are wrong.
    store.sort()
    store.sweep(Sweep.new(trace_from(store, roots, edit guesses).reached), () => {})
  }
}

// Finding the covered ranges takes about 16 steps for each reference. If it's done too often, that
// grows with the store, to hundreds. Steps are counted and not timed, so any machine gives the
// same.
const max_range_steps = 32

// Stores objects in a random order, and traces from key 0.
fn expect_few_range_steps<E>(size: Size, kept: Int, reference: fn(Int) -> Reference<Int> fails E) {
  var rng = random.new(1), keys = List.filled_by(size, key => key), store = Objects.new()
  rng.shuffle(edit keys)
  for key in keys { add(edit store, key, [reference(key)]) }
  store.sort()

  var guesses = List<Guesses>()
  Trace { scanned, references, range_steps, .. } =
    trace_from(store, [Reference.to(0)], edit guesses)
  expect scanned == kept
  expect 0 < range_steps <= max_range_steps * references
}

test "the covered ranges are found seldom when each of a million ranges is one longer than the last" {
  set_time_limit(10m)
  expect_few_range_steps(1_000_000, 1_000_000, key => Reference.between(0, key + 1))
}

test "the covered ranges are found seldom when ranges advance three keys at a time" {
  set_time_limit(120s)
  expect_few_range_steps(200_000, 200_000, key => Reference.between(key - 1000, key / 3 * 3 + 3))
}

test "the covered ranges are found seldom when thousands of short ones never join" {
  expect_few_range_steps(9000, 5999, key => Reference.between(key / 3 * 3 + 3, key / 3 * 3 + 4))
}
