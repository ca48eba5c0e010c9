// Asking what closing some reports would free.

import rangegc { Collector, Reference, RootNotOpen, Summary }

type Model = Collector<Int, Text>

// Two reports, whose totals share the entry at 20. Nothing holds the one at 50.
fn two_quarters() -> Model {
  var model = Model.new()
  for key in [10, 20, 30, 40, 50] { model.put(key, "entry {key}") }
  model.put(100, "first total", [Reference.between(1, 25)])
  model.put(200, "second total", [Reference.between(15, 45)])
  model.add_root("Q1", [Reference.to(100)])
  model.add_root("Q2", [Reference.to(200)])
  model
}

test "what would go includes what nothing holds already, and asking changes nothing" {
  var model = two_quarters()
  expect model.would_free() == [50]
  expect model.would_free(["Q1"]) == [10, 50, 100]
  expect model.would_free(["Q1", "Q2", "Q1"]) == [10, 20, 30, 40, 50, 100, 200]
  expect model.count() == 7
  expect model.collect() == Summary { kept: 6, freed: 1, scanned: 6 }
}

test "a question fails with the first listed name that isn't open" {
  var model = two_quarters()
  expect model.would_free(["Q1", "q2", "Q3"]) fails RootNotOpen { name: "q2" }
  model.remove_root("Q1")
  expect model.would_free(["Q1"]) fails RootNotOpen { name: "Q1" }
}

test "an empty collector has nothing that would go" {
  var model = Model.new()
  expect model.would_free().is_empty()
  expect model.would_free([""]) fails RootNotOpen { name: "" }
}

test "the answers follow each removal and edit" {
  var model = Model.new()
  for (key, held) in [(1, 2), (2, 1), (5, 6), (6, 7)] { model.put(key, "", [Reference.to(held)]) }
  model.put(7, "")
  model.add_root("", [Reference.to(5)])
  expect model.would_free() == [1, 2]

  model.remove(6)
  expect model.would_free() == [1, 2, 7]

  if edit model.get(5) is some(object) { object.references.push(Reference.between(2, 7)) }
  expect model.would_free().is_empty()
}
