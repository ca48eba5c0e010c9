// What a collection of the whole model keeps and frees.

import rangegc { Collector, Reference, Summary }
import ./helpers { keys_of, with_keys }

test "an empty collector has nothing to collect" {
  var collector = with_keys([])
  collector.add_root("report", [Reference.between(0, 9)])
  expect collector.collect() == Summary { kept: 0, freed: 0, scanned: 0 }
}

test "with no roots, everything is freed" {
  var collector = with_keys([1, 2, 3])
  expect collector.collect() == Summary { kept: 0, freed: 3, scanned: 0 }
}

test "a root keeps its keys and its ranges, with both bounds" {
  var collector = with_keys([1, 2, 3, 4, 5, 6, 7, 8])
  collector.add_root("report", [Reference.between(2, 4), Reference.to(7)])
  expect collector.collect() == Summary { kept: 4, freed: 4, scanned: 4 }
  expect keys_of(collector) == [2, 3, 4, 7]
}

test "a reference to a missing key or an empty gap doesn't keep its neighbors" {
  var collector = with_keys([10, 20])
  collector.add_root("report", [Reference.to(9), Reference.between(11, 19), Reference.to(21)])
  expect collector.collect().kept == 0
}

test "an object inside a range keeps what it refers to" {
  var collector = with_keys([1, 2, 3, 50, 52])
  collector.put(51, 0, [Reference.to(100)])
  collector.put(100, 0, [Reference.between(1, 2)])
  collector.add_root("report", [Reference.between(50, 59)])
  collector.collect()
  expect keys_of(collector) == [1, 2, 50, 51, 52, 100]
}

test "objects that only hold each other, or themselves, are freed" {
  var collector = with_keys([])
  collector.put(1, 0, [Reference.to(2)])
  collector.put(2, 0, [Reference.between(0, 9)])
  collector.add_root("report", [Reference.to(1)])
  expect collector.collect() == Summary { kept: 2, freed: 0, scanned: 2 }
  collector.remove_root("report")
  expect collector.collect() == Summary { kept: 0, freed: 2, scanned: 0 }
}

test "an entry that's inserted into a live range is protected" {
  var collector = with_keys([])
  collector.put(100, 0, [Reference.between(10, 20)])
  collector.add_root("report", [Reference.to(100), Reference.between(30, 40)])
  collector.collect()
  for key in [9, 15, 21, 35, 50] { collector.put(key, 0) }
  collector.put(20, 0, [Reference.to(50)])
  collector.collect()
  expect keys_of(collector) == [15, 20, 35, 50, 100]
}

test "an object stays until the last root that holds it is removed" {
  var collector = with_keys([1, 2, 3])
  collector.add_root("first", [Reference.between(1, 2)])
  collector.add_root("second", [Reference.between(2, 3)])
  collector.remove_root("first")
  collector.collect()
  expect keys_of(collector) == [2, 3]
  collector.remove_root("second")
  collector.collect()
  expect keys_of(collector) == []
}

test "an object is scanned once, however many ranges hold it" {
  var collector = with_keys([])
  for key in 0..300 {
    collector.put(key, 0, [Reference.between(0, key + 1), Reference.to(key)])
  }

  collector.add_root("report", [Reference.to(0), Reference.between(100, 200)])
  expect collector.collect() == Summary { kept: 300, freed: 0, scanned: 300 }
}

test "the least and the greatest key can be bounds" {
  var collector = with_keys([Int.min_value(), -1, 0, Int.max_value()])
  collector.add_root("report", [
    Reference.to(Int.min_value()),
    Reference.between(0, Int.max_value()),
  ])
  collector.collect()
  expect keys_of(collector) == [Int.min_value(), 0, Int.max_value()]
}

test "keys can be tuples with texts in them" {
  var collector = Collector<(Text, Int), Int>.new()
  for account in ["rent", "sales", "wages"] {
    for day in 1..=3 { collector.put((account, day), 0) }
  }

  collector.add_root("report", [Reference.between(("sales", 2), ("sales", 31))])
  expect collector.collect().kept == 2
  expect collector.has(("sales", 2)) and collector.has(("sales", 3))
}

test "keys can be lists of texts, in which a list comes before those that it starts" {
  var collector = Collector<List<Text>, Int>.new()
  keys: List<List<Text>> = [
    ["costs"],
    ["assets", "stock"],
    ["assets", "cash", "petty"],
    ["assets", "cash"],
    ["assets"],
    [],
  ]
  for key in keys { collector.put(key, 0) }
  collector.add_root("report", [Reference<List<Text>>.between(["assets"], ["assets", "cash"])])

  collected = collector.collect_and_return()
  expect collected.summary.kept == 2
  expect collected.objects.map(pair => pair.0)
    == [[], ["assets", "cash", "petty"], ["assets", "stock"], ["costs"]]
}
