// Collects a million objects in several shapes, checks each result and prints how long it took.

import random
import rangegc { Collector, Reference, Summary }
import /support/checks { Mistake, in_time }
import /support/shapes { filled, million, random_range, range_limit, shuffled, text_key }

fn check<K: Key + Ordered + Copy + Owned>(
  shape: Str,
  take collector: Collector<K, Int>,
  kept: Int,
) {
  summary = in_time(shape, () => collector.collect())
  if summary != Summary { kept, freed: million - kept, scanned: kept } {
    fail Mistake {
      problem: "{shape}: kept {summary.kept} and scanned {summary.scanned}, not {kept}",
    }
  }
}

fn overlapping_ranges(edit rng: random.Rng) {
  collector = shapes.overlapping_ranges(edit rng, n => n)
  check("every object holds a long random range", collector, range_limit)
}

fn overlapping_roots(edit rng: random.Rng) {
  var collector = shapes.overlapping_roots(edit rng, List.filled_by(million - 1, n => "report {n}"))
  collector.add_root("report", [Reference.between(0, range_limit - 1)])
  check("a million roots hold long random ranges", collector, range_limit)
}

fn growing_ranges(edit rng: random.Rng) {
  check("every range is one longer than the last", shapes.growing_ranges(edit rng), million)
}

// Ranges overlap inside each of a hundred spans, with uncovered objects between the spans.
fn separate_spans(edit rng: random.Rng) {
  ranges = List.filled_by(million, _ => {
    start = rng.below(100) * 10_000
    range = random_range(edit rng, 9000)
    Reference.between(start + range.low, start + range.high)
  })

  var collector = filled(edit rng, key => [ranges[key]])
  for start in 0..million by 10_000 {
    collector.add_root("report {start}", [Reference.between(start, start + 8999)])
  }

  check("every object holds a random part of one of 100 spans", collector, 900_000)
}

// The covered spans never merge, and there are half a million of them.
fn scattered_keys(edit rng: random.Rng) {
  var collector = filled(edit rng, _ => [])
  collector.add_root("report", shuffled(edit rng).map(key => Reference.to(key / 2 * 2)))
  check("a root holds every other key, in a random order", collector, million / 2)
}

fn random_chain(edit rng: random.Rng) {
  (collector, _) = shapes.random_chain(edit rng)
  check("one chain of single keys, in a random order", collector, million)
}

fn overlapping_text_ranges(edit rng: random.Rng) {
  collector = shapes.overlapping_ranges(edit rng, text_key)
  check("every object holds a long random range of text keys", collector, range_limit)
}

// Each range adds a few objects, of which only the last leads any further. So the work comes in
// hundreds of thousands of small rounds, and none of them can afford to look at the whole store.
fn sliding_ranges(edit rng: random.Rng) {
  var collector = filled(edit rng, key => [Reference.between(key - 1000, key / 3 * 3 + 3)])
  collector.add_root("report", [Reference.to(0)])
  check("ranges of a thousand keys advance three keys at a time", collector, million)
}

fn main() {
  var rng = random.new(1)
  overlapping_ranges(edit rng)
  overlapping_roots(edit rng)
  growing_ranges(edit rng)
  separate_spans(edit rng)
  scattered_keys(edit rng)
  random_chain(edit rng)
  overlapping_text_ranges(edit rng)
  sliding_ranges(edit rng)
}
