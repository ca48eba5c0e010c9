// Opening and closing reports, in one collector and in several.

import rangegc { Collector, Reference, Root, Summary }

type Model = Collector<Int, Int>

fn with_keys(keys: [Int]) -> Model {
  var model = Model.new()
  for key in keys { model.put(key, 0) }
  model
}

fn keys_of(model: Model) -> List<Int> {
  model.held_by(Reference.between(Int.min_value(), Int.max_value())).map(pair => pair.0)
}

test "closing another collector's report closes none here" {
  var first = with_keys([]), second = with_keys([100])
  first_quarter = first.add_root([Reference.between(1, 90)])
  _ = second.add_root([Reference.between(91, 181)])
  expect not second.remove_root(first_quarter)
  expect second.collect() == Summary { kept: 1, freed: 0, scanned: 1 }
  expect first.remove_root(first_quarter)
}

test "closing a report whose opening was undone closes no later one" {
  var model = with_keys([15, 100])
  saved = model
  first_quarter = model.add_root([Reference.between(1, 90)])
  model = copy saved
  _ = model.add_root([Reference.between(91, 181)])
  expect not model.remove_root(first_quarter)
  model.collect()
  expect keys_of(model) == [100]
}

// With so few of each, steps often name the same one.
type Which = Int where 0 <= it < 3
type SmallKey = Int where 0 <= it < 4

const small_keys: List<Int> = [0, 1, 2, 3]

type Step = open(Which, SmallKey) | close(Which, u8) | copy_over(Which, Which) | start_again(Which)

// A collector, and the key that each report which should be open in it holds.
data Tracked { model: Model = with_keys(small_keys), reports: Map<Int, Int> = Map() }

// It collects a copy, so that later reports still have entries to hold.
fn Tracked.survivors(self) -> List<Int> {
  var model = copy @model
  model.collect()
  keys_of(model)
}

test "each collector keeps just what its own open reports hold" (steps: List<Step>) {
  var all = List.filled(3, Tracked {}), roots = List<Root>()
  for step in steps {
    match step {
      :open(which, key) => {
        all[which].reports[roots.size] = key
        roots.push(all[which].model.add_root([Reference<Int>.to(key)]))
      }
      :close(which, pick) => if not roots.is_empty() {
        report = pick % roots.size
        was_open = all[which].reports.swap_remove(report) is not none
        expect all[which].model.remove_root(roots[report]) == was_open
      }
      :copy_over(source, target) => all[target] = copy all[source]
      :start_again(which) => all[which] = Tracked {}
    }

    for tracked in all {
      expect tracked.survivors() == small_keys.filter(key => tracked.reports.values().has(key))
    }
  }
}
