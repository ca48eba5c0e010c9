// Collecting and handing back within one span of keys.

import rangegc { Collected, Object, Reference, Summary }
import ./helpers { Model, two_quarters }

// Returns the keys that are freed, and how many objects are kept.
fn collect_between(edit model: Model, low: Int, high: Int) -> (List<Int>, Int) {
  Collected { summary, objects } = model.collect_within(Reference.between(low, high))
  expect summary == Summary { kept: model.count(), freed: objects.size, scanned: model.count() }
  (objects.map(pair => pair.0), summary.kept)
}

test "an entry outside the span stays until a later collection" {
  var model = two_quarters()
  model.put(60, "a new entry")
  expect collect_between(edit model, 1, 55) == ([50], 7)
  expect model.get(60)?.value == "a new entry"
  expect model.would_free() == [60] and model.why_kept(60) is none
  expect model.collect().freed == 1 and not model.has(60)
}

test "each freed key comes back with its object, and only once" {
  var model = two_quarters()
  model.remove_root("Q1")
  collected = model.collect_within(Reference.between(10, 100))
  expect collected.summary == Summary { kept: 4, freed: 3, scanned: 4 }
  expect collected.objects == [
    (10, Object { value: "entry 10", references: [] }),
    (50, Object { value: "entry 50", references: [] }),
    (100, Object { value: "first total", references: [Reference.between(1, 25)] }),
  ]
  expect collect_between(edit model, 10, 100) == ([], 4)
}

test "a span can be a single key" {
  var model = two_quarters()
  model.remove_root("Q1")
  expect collect_between(edit model, 50, 100) == ([50, 100], 5)
  expect model.has(10)
  collected = model.collect_within(Reference.to(10))
  expect collected.objects.map(pair => pair.0) == [10] and collected.summary.kept == 4
}

test "a span frees nothing that a report needs, even a late entry" {
  var model = two_quarters()
  expect collect_between(edit model, 20, 40) == ([], 7)
  expect collect_between(edit model, 51, 99) == ([], 7)
  model.put(45, "a late entry")
  expect collect_between(edit model, 41, 55) == ([50], 7)
}

test "a span of every key gives what handing back does" {
  var model = two_quarters()
  model.remove_root("Q1")
  var other = copy model
  collected = model.collect_within(Reference.between(Int.min_value(), Int.max_value()))
  expect collected.objects.map(pair => pair.0) == [10, 50, 100]
  expect collected.summary == Summary { kept: 4, freed: 3, scanned: 4 }
  expect collected == other.collect_and_return()
}

test "objects that only hold each other are freed inside the span, and stay outside it" {
  var model = Model.new()
  expect collect_between(edit model, 1, 5) == ([], 0)
  for (key, held) in [(1, 2), (2, 1), (8, 9), (9, 8)] { model.put(key, "", [Reference.to(held)]) }
  expect collect_between(edit model, 1, 5) == ([1, 2], 2)
  expect model.get(8)?.references == [Reference.to(9)]
  expect model.get(9)?.references == [Reference.to(8)]
}

test "a new total outside the span keeps its entries, until a report holds it" {
  var model = Model.new()
  for key in [1, 2, 3] { model.put(key, "entry {key}") }
  model.put(4, "subtotal", [Reference.between(1, 2)])
  model.put(100, "new total", [Reference.to(4)])
  expect collect_between(edit model, 1, 50) == ([3], 4)

  model.add_root("new", [Reference.to(100)])
  expect model.would_free().is_empty() and model.has(1) and model.has(2) and model.has(4)
}

test "a closed report's entries stay while its total is stored outside the span" {
  var model = two_quarters()
  model.remove_root("Q1")
  expect collect_between(edit model, 1, 55) == ([50], 6)
  expect model.would_free() == [10, 100]
  model.remove(100)
  expect collect_between(edit model, 1, 55) == ([10], 4)
}

test "a cycle inside the span stays while an object outside holds it" {
  var model = Model.new()
  for (key, held) in [(1, 2), (2, 1), (9, 1)] { model.put(key, "", [Reference.to(held)]) }
  expect collect_between(edit model, 1, 5) == ([], 3)
  model.remove(9)
  expect collect_between(edit model, 1, 5) == ([1, 2], 0)
}

test "objects that hold each other across a bound both stay" {
  var model = Model.new()
  for (key, held) in [(1, 2), (2, 1)] { model.put(key, "", [Reference.to(held)]) }
  expect collect_between(edit model, 1, 1) == ([], 2)
  expect collect_between(edit model, 2, 2) == ([], 2)
  expect collect_between(edit model, 1, 2) == ([1, 2], 0)
}

// Only a store of thousands leaves any keys unsorted.
test "keys that were only just put in a large store are on the right side of each bound" {
  var model = Model.new()
  for key in 0..10_000 { model.put(key * 2, "") }
  for key in [17, 11, 15, 9] { model.put(key, "") }
  model.put(7001, "", [Reference.to(12)])
  expect collect_between(edit model, 11, 15) == ([11, 14, 15], 10_002)
}
