// Opening and closing reports, in one collector and in several.

import rangegc { Collector, Reference, Summary }

type Model = Collector<Int, Int>

fn with_keys(keys: [Int]) -> Model {
  var model = Model.new()
  for key in keys { model.put(key, 0) }
  model
}

fn keys_of(model: Model) -> List<Int> {
  model.held_by(Reference.between(Int.min_value(), Int.max_value())).map(pair => pair.0)
}

test "closing another collector's report closes none here" {
  var first = with_keys([]), second = with_keys([100])
  first_quarter = first.add_root([Reference.between(1, 90)])
  _ = second.add_root([Reference.between(91, 181)])
  expect not second.remove_root(first_quarter)
  expect second.collect() == Summary { kept: 1, freed: 0, scanned: 1 }
  expect first.remove_root(first_quarter)
}

test "closing a report whose opening was undone closes no later one" {
  var model = with_keys([15, 100])
  saved = model
  first_quarter = model.add_root([Reference.between(1, 90)])
  model = copy saved
  _ = model.add_root([Reference.between(91, 181)])
  expect not model.remove_root(first_quarter)
  model.collect()
  expect keys_of(model) == [100]
}
