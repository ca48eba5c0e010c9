// Collects a million objects in several shapes, checks each result and prints how long it took.

import random
import rangegc { Collector, Reference, Summary }
import /support/checks { Mistake, in_time }

const million = 1_000_000

// Returns 0 to a million in a random order, which scatters the objects' memory as real use does.
fn shuffled(edit rng: random.Rng) -> List<Int> {
  var numbers = List.filled_by(million, n => n)
  rng.shuffle(edit numbers)
  numbers
}

fn filled<E>(
  edit rng: random.Rng,
  references: fn(Int) -> List<Reference<Int>> fails E,
) -> Collector<Int, Int> {
  var collector = Collector<Int, Int>.new()
  for key in shuffled(edit rng) { collector.put(key, key, references(key)) }
  collector
}

fn random_range(edit rng: random.Rng, limit: Int) -> Reference<Int> {
  (a, b) = (rng.below(limit), rng.below(limit))
  Reference.between(min(a, b), max(a, b))
}

fn check<K: Key + Ordered + Copy + Owned>(
  shape: Str,
  take collector: Collector<K, Int>,
  kept: Int,
) {
  summary = in_time(shape, () => collector.collect())
  if summary != Summary { kept, freed: million - kept, scanned: kept } {
    fail Mistake {
      problem: "{shape}: kept {summary.kept} and scanned {summary.scanned}, not {kept}",
    }
  }
}

fn overlapping_ranges(edit rng: random.Rng) {
  ranges = List.filled_by(million, _ => random_range(edit rng, 900_000))
  var collector = filled(edit rng, key => [ranges[key]])
  collector.add_root("report", [Reference.between(0, 899_999)])
  check("every object holds a long random range", collector, 900_000)
}

fn overlapping_roots(edit rng: random.Rng) {
  var collector = filled(edit rng, _ => [])
  for n in 1..million {
    collector.add_root("report {n}", [random_range(edit rng, 900_000)])
  }

  collector.add_root("report", [Reference.between(0, 899_999)])
  check("a million roots hold long random ranges", collector, 900_000)
}

// Each range adds just one object to a span that's already covered.
fn growing_ranges(edit rng: random.Rng) {
  var collector = filled(edit rng, key => [Reference.between(0, key + 1)])
  collector.add_root("report", [Reference.to(0)])
  check("every range is one longer than the last", collector, million)
}

// Ranges overlap inside each of a hundred spans, with uncovered objects between the spans.
fn separate_spans(edit rng: random.Rng) {
  ranges = List.filled_by(million, _ => {
    start = rng.below(100) * 10_000
    range = random_range(edit rng, 9000)
    Reference.between(start + range.low, start + range.high)
  })

  var collector = filled(edit rng, key => [ranges[key]])
  for start in 0..million by 10_000 {
    collector.add_root("report {start}", [Reference.between(start, start + 8999)])
  }

  check("every object holds a random part of one of 100 spans", collector, 900_000)
}

// The covered spans never merge, and there are half a million of them.
fn scattered_keys(edit rng: random.Rng) {
  var collector = filled(edit rng, _ => [])
  collector.add_root("report", shuffled(edit rng).map(key => Reference.to(key / 2 * 2)))
  check("a root holds every other key, in a random order", collector, million / 2)
}

// No search can start until the one before it has ended.
fn random_chain(edit rng: random.Rng) {
  order = shuffled(edit rng)
  var next = List.filled(million, order[0])
  for i in 1..million { next[order[i - 1]] = order[i] }
  var collector = filled(edit rng, key => [Reference.to(next[key])])
  collector.add_root("report", [Reference.to(order[0])])
  check("one chain of single keys, in a random order", collector, million)
}

fn text_key(n: Int) -> Text { "entry/{n.zero_pad(7)}" }

fn overlapping_text_ranges(edit rng: random.Rng) {
  var collector = Collector<Text, Int>.new()
  for n in shuffled(edit rng) {
    range = random_range(edit rng, 900_000)
    collector.put(text_key(n), n, [Reference.between(text_key(range.low), text_key(range.high))])
  }

  collector.add_root("report", [Reference.between(text_key(0), text_key(899_999))])
  check("every object holds a long random range of text keys", collector, 900_000)
}

// Each range adds a few objects, of which only the last leads any further. So the work comes in
// hundreds of thousands of small rounds, and none of them can afford to look at the whole store.
fn sliding_ranges(edit rng: random.Rng) {
  var collector = filled(edit rng, key => [Reference.between(key - 1000, key / 3 * 3 + 3)])
  collector.add_root("report", [Reference.to(0)])
  check("ranges of a thousand keys advance three keys at a time", collector, million)
}

fn main() {
  var rng = random.new(1)
  overlapping_ranges(edit rng)
  overlapping_roots(edit rng)
  growing_ranges(edit rng)
  separate_spans(edit rng)
  scattered_keys(edit rng)
  random_chain(edit rng)
  overlapping_text_ranges(edit rng)
  sliding_ranges(edit rng)
}
