// The collectors that several files of tests start from.

import rangegc { Collector, Reference }

pub fn with_keys(keys: [Int]) -> Collector<Int, Int> {
  var collector = Collector<Int, Int>.new()
  for key in keys { collector.put(key, 0) }
  collector
}

pub fn keys_of<V: Owned>(collector: Collector<Int, V>) -> List<Int> {
  keys_between(collector, Int.min_value(), Int.max_value())
}

pub fn keys_between<V: Owned>(collector: Collector<Int, V>, low: Int, high: Int) -> List<Int> {
  collector.held_by(Reference.between(low, high)).map(pair => pair.0)
}

pub type Model = Collector<Int, Text>

// Two reports, whose totals share the entry at 20. Nothing holds the one at 50.
pub fn two_quarters() -> Model {
  var model = Model.new()
  for key in [10, 20, 30, 40, 50] { model.put(key, "entry {key}") }
  model.put(100, "first total", [Reference.between(1, 25)])
  model.put(200, "second total", [Reference.between(15, 45)])
  model.add_root("Q1", [Reference.to(100)])
  model.add_root("Q2", [Reference.to(200)])
  model
}
