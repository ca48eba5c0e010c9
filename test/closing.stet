// Asks what closing some reports would free and why a key stays, and then closes them and takes the
// objects back, among a million objects. It also collects within spans. It checks each answer and
// prints how long it took.

import random
import rangegc { Collector, Reason, Reference, Summary }
import /support/checks { Mistake, check, in_time }
import /support/shapes { filled, million, numbers, range_limit, shuffled, text_key }

// Closing the roots has to free those from `kept` on.
fn close<K: Key + Ordered + Copy + Owned>(
  take collector: Collector<K, Int>,
  closing: [Text],
  kept: Int,
  key: fn(Int) -> K,
) {
  freed = numbers(kept, million)
  check(
    "would_free, closing {closing.size}",
    freed.map(n => key(n)),
    () => collector.would_free(closing),
  )
  for name in closing { collector.remove_root(name) }

  collected = in_time("collect_and_return", () => collector.collect_and_return())
  if collected.summary != Summary { kept, freed: freed.size, scanned: kept }
      or collected.objects.map(pair => pair.1.value) != freed
      or collected.objects.any(pair => pair.0 != key(pair.1.value)) {
    fail Mistake { problem: "collect_and_return: the answer is wrong" }
  }
}

// Collects a copy within the keys from low to high, which has to free those from `first_freed` on.
fn collect_within<K: Key + Ordered + Copy + Owned>(
  original: Collector<K, Int>,
  low: Int,
  high: Int,
  first_freed: Int,
  key: fn(Int) -> K,
) {
  var collector = copy original
  call = "collect_within {low} to {high}"
  collected = in_time(call, () => collector.collect_within(Reference.between(key(low), key(high))))
  freed = numbers(first_freed, high + 1)
  kept = million - freed.size
  if collected.summary != Summary { kept, freed: freed.size, scanned: kept }
      or collected.objects.map(pair => pair.1.value) != freed
      or collected.objects.any(pair => pair.0 != key(pair.1.value)) {
    fail Mistake { problem: "{call}: the answer is wrong" }
  }
}

fn two_periods(edit rng: random.Rng) {
  Console.print("# every object holds its own half, up to itself")
  var collector = filled(edit rng, key => [Reference.between(key / 500_000 * 500_000, key)])
  collector.add_root("early", [Reference.to(99_999)])
  collect_within(collector, 0, 499_999, 100_000, n => n)
}

fn growing_ranges(edit rng: random.Rng) {
  Console.print("# every range is one longer than the last")
  collector = shapes.growing_ranges(edit rng)
  check("would_free", List<Int>(), () => collector.would_free())
  reason: Reason<Int>? = Reason { root: "report", chain: numbers(0, million - 1) }
  check("why_kept, by a chain of 999,999", reason, () => collector.why_kept(million - 1))
  collect_within(collector, 1, million - 1, million, n => n)
  close(collector, ["report"], 0, n => n)
}

fn random_chain(edit rng: random.Rng) {
  Console.print("# one chain of single keys, in a random order")
  (collector, order) = shapes.random_chain(edit rng)
  check("would_free", List<Int>(), () => collector.would_free())
  reason: Reason<Int>? = Reason { root: "report", chain: order[..million - 1] }
  check("why_kept, by a chain of 999,999", reason, () => collector.why_kept(order[million - 1]))
  collect_within(collector, 1, million - 1, million, n => n)
  close(collector, ["report"], 0, n => n)
}

fn overlapping_ranges<K: Key + Ordered + Copy + Owned>(
  edit rng: random.Rng,
  kind: Str,
  key: fn(Int) -> K,
) {
  Console.print("# every object holds a long random range of {kind} keys")
  collector = shapes.overlapping_ranges(edit rng, key)
  check("would_free", numbers(range_limit, million).map(n => key(n)), () => collector.would_free())

  // To find no reason, it has to follow every reference.
  check<Reason<K>?>("why_kept, with no reason", none, () => collector.why_kept(key(range_limit)))
  collect_within(collector, range_limit, range_limit, range_limit, key)
  collect_within(collector, 10, million - 10, range_limit, key)
  close(collector, ["report"], 0, key)
}

fn overlapping_roots(edit rng: random.Rng) {
  Console.print("# a million roots hold long random ranges")
  names = shuffled(edit rng).map(n => "the report with the number {n}")
  var collector = shapes.overlapping_roots(edit rng, names)
  collector.add_root("wide", [Reference.between(0, range_limit - 1), Reference.to(-1)])
  collector.add_root("narrow", [Reference.between(0, 99)])
  check("would_free", numbers(range_limit, million), () => collector.would_free())
  reason: Reason<Int>? = Reason { root: "wide", chain: [] }
  check("why_kept, by the last root", reason, () => collector.why_kept(-1))
  check<Reason<Int>?>("why_kept, with no reason", none, () => collector.why_kept(range_limit))
  collect_within(collector, 450_000, 949_999, range_limit, n => n)
  close(collector, names + ["wide"], 100, n => n)
}

fn main() {
  var rng = random.new(1)
  growing_ranges(edit rng)
  random_chain(edit rng)
  overlapping_ranges(edit rng, "Int", n => n)
  overlapping_ranges(edit rng, "Text", text_key)
  overlapping_roots(edit rng)
  two_periods(edit rng)
}
