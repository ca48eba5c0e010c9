// Asking what closing some reports would free and why a key would stay, and getting it back.

import rangegc { Object, Reason, Reference, RootNotOpen, Summary }
import ./helpers { Model, two_quarters }

test "what would go includes what nothing holds already, and asking changes nothing" {
  var model = two_quarters()
  expect model.would_free() == [50]
  expect model.would_free(["Q1"]) == [10, 50, 100]
  expect model.would_free(["Q1", "Q2", "Q1"]) == [10, 20, 30, 40, 50, 100, 200]
  expect model.count() == 7
  expect model.collect() == Summary { kept: 6, freed: 1, scanned: 6 }
}

test "a question fails with the first listed name that isn't open" {
  var model = two_quarters()
  expect model.would_free(["Q1", "q2", "Q3"]) fails RootNotOpen { name: "q2" }
  expect model.why_kept(20, ["Q1", "q2", "Q3"]) fails RootNotOpen { name: "q2" }
  model.remove_root("Q1")
  expect model.would_free(["Q1"]) fails RootNotOpen { name: "Q1" }
  expect model.why_kept(20, ["Q1"]) fails RootNotOpen { name: "Q1" }
}

test "a question's failure names the root" {
  var message = ""
  _ = Model.new().would_free(["Q3"]) catch e { message = "{e}" }
  expect message == `no root named "Q3" is open`
}

test "an empty collector has nothing that would go or stay" {
  var model = Model.new()
  expect model.would_free().is_empty() and model.why_kept(1) is none
  expect model.would_free([""]) fails RootNotOpen { name: "" }
}

test "the answers follow each removal and edit" {
  var model = Model.new()
  for (key, held) in [(1, 2), (2, 1), (5, 6), (6, 7)] { model.put(key, "", [Reference.to(held)]) }
  model.put(7, "")
  model.add_root("", [Reference.to(5)])
  expect model.would_free() == [1, 2]
  expect model.why_kept(1) is none and model.why_kept(2) is none
  expect model.why_kept(7) == Reason { root: "", chain: [5, 6] }

  model.remove(6)
  expect model.would_free() == [1, 2, 7]
  expect model.why_kept(6) == Reason { root: "", chain: [5] }

  if edit model.get(5) is some(object) { object.references.push(Reference.between(2, 7)) }
  expect model.would_free().is_empty()
  expect model.why_kept(1) == Reason { root: "", chain: [5, 2] }
}

test "putting a key again replaces what it holds" {
  var model = Model.new()
  for key in [10, 20, 30] { model.put(key, "") }
  model.put(100, "", [Reference.between(1, 25)])
  model.add_root("Q1", [Reference.to(100)])
  expect model.would_free() == [30]

  model.put(100, "", [Reference.between(20, 30)])
  expect model.would_free() == [10]
  expect model.why_kept(30) == Reason { root: "Q1", chain: [100] }
  expect model.collect() == Summary { kept: 3, freed: 1, scanned: 3 }
}

test "a key stays because of a report that isn't listed" {
  model = two_quarters()
  expect model.why_kept(20) == Reason { root: "Q1", chain: [100] }
  expect model.why_kept(20, ["Q1"]) == Reason { root: "Q2", chain: [200] }
  expect model.why_kept(10, ["Q1"]) is none
  expect model.why_kept(100) == Reason { root: "Q1", chain: [] }
  expect model.why_kept(50) is none
}

test "a key with no object has the answer that it will have once it's put" {
  var model = two_quarters()
  expect model.why_kept(46) is none
  expect model.why_kept(45) == Reason { root: "Q2", chain: [200] }
  model.put(45, "a late entry")
  expect model.why_kept(45) == Reason { root: "Q2", chain: [200] }
  model.collect()
  expect model.has(45)
}

test "the shortest chain wins, then the first name, and then the first lesser key" {
  var model = Model.new()
  model.put(9, "")
  for (key, held) in [(8, 9), (7, 9), (2, 7), (1, 8)] { model.put(key, "", [Reference.to(held)]) }
  model.add_root("b", [Reference.between(1, 2)])
  model.add_root("a", [Reference.to(2), Reference.to(1)])
  expect model.why_kept(9) == Reason { root: "a", chain: [1, 8] }
  model.add_root("B", [Reference.to(2)])
  expect model.why_kept(9) == Reason { root: "B", chain: [2, 7] }
  model.add_root("z", [Reference.to(8)])
  expect model.why_kept(9) == Reason { root: "z", chain: [8] }
}

// In UTF-16, the last two would be the other way round.
test "names sort by their code points" {
  names: List<Text> = ["", "Q10", "Q2", "Z", "a", "a\u{0}", "ab", "é", "～", "😀"]
  var model = Model.new()
  for name in names.reversed() { model.add_root(name, [Reference.to(1)]) }
  for at, name in names { expect model.why_kept(1, names[..at])?.root == name }
}

// Only a store of thousands leaves any keys unsorted.
test "the answers include keys that were only just put in a large store" {
  var model = Model.new()
  for key in 0..10_000 { model.put(key * 2, "") }
  for key in [7001, 13, 11, 1] { model.put(key, "", [Reference.to(7001)]) }
  model.add_root("low", [Reference.between(10, 20)])
  model.add_root("even", List.filled_by(9999, n => Reference.to(n * 2 + 2)))
  expect model.would_free() == [0, 1]
  expect model.would_free(["low"]) == [0, 1, 11, 13, 7001]
  expect model.why_kept(7001) == Reason { root: "low", chain: [11] }
}

test "what's handed back can be put back" {
  var model = two_quarters()
  model.remove_root("Q1")
  collected = model.collect_and_return()
  expect collected.summary == Summary { kept: 4, freed: 3, scanned: 4 }
  expect collected.objects == [
    (10, Object { value: "entry 10", references: [] }),
    (50, Object { value: "entry 50", references: [] }),
    (100, Object { value: "first total", references: [Reference.between(1, 25)] }),
  ]
  expect model.collect_and_return().objects.is_empty()

  for (key, object) in collected.objects { model.put(key, object.value, object.references) }
  model.add_root("Q1", [Reference.to(100)])
  expect model.would_free() == [50]
}
