// Opening and closing reports, in one collector and in several.

import rangegc { Collector, Reference, RootAlreadyOpen, Summary }
import ./helpers { keys_of, with_keys }

test "closing another collector's report closes none here" {
  var first = with_keys([]), second = with_keys([100])
  first.add_root("first quarter", [Reference.between(1, 90)])
  second.add_root("second quarter", [Reference.between(91, 181)])
  expect not second.remove_root("first quarter")
  expect second.collect() == Summary { kept: 1, freed: 0, scanned: 1 }
  expect first.remove_root("first quarter")
}

test "closing a report whose opening was undone closes no later one" {
  var model = with_keys([15, 100])
  saved = model
  model.add_root("first quarter", [Reference.between(1, 90)])
  model = copy saved
  model.add_root("second quarter", [Reference.between(91, 181)])
  expect not model.remove_root("first quarter")
  model.collect()
  expect keys_of(model) == [100]
}

test "opening a name that's open fails, and leaves its report as it was" {
  var model = with_keys([15, 100]), message = ""
  model.add_root("sales", [Reference.between(1, 90)])
  second_range = Reference.between(91, 181)
  model.add_root("sales", [second_range]) catch e { message = "{e}" }
  expect message == `a root named "sales" is already open`
  model.collect()
  expect keys_of(model) == [15]
  expect model.remove_root("sales")
  expect not model.remove_root("sales")
}

test "a closed name can be used again, and then means the new root" {
  var model = with_keys([15, 100])
  model.add_root("sales", [Reference.between(1, 90)])
  expect model.remove_root("sales") and model.has(15)
  model.add_root("sales", [Reference.between(91, 181)])
  model.collect()
  expect keys_of(model) == [100]
  expect model.remove_root("sales") and model.collect().freed == 1
}

test "names are compared exactly, may be empty, and have nothing to do with keys" {
  var model = Collector<Text, Int>.new()
  for key in ["a", "b", "c"] { model.put(key, 0) }
  model.add_root("a", [Reference<Text>.to("b")])
  model.add_root("A", [Reference<Text>.to("c")])
  model.add_root("", [])
  model.collect()
  expect model.has("b") and model.has("c") and not model.has("a")
  expect not model.remove_root("a ")
  expect model.remove_root("") and model.remove_root("A")
  model.collect()
  expect model.has("b") and not model.has("c")
}

test "a copy starts with the same open roots, and each is closed separately" {
  var model = with_keys([1, 2])
  model.add_root("one", [Reference.to(1)])
  model.add_root("two", [Reference.to(2)])
  var saved = copy model
  expect model.remove_root("one") and saved.remove_root("two")
  model.collect()
  saved.collect()
  expect keys_of(model) == [2] and keys_of(saved) == [1]
}

// With so few of each, steps often name the same one.
type Which = Int where 0 <= it < 3
type SmallKey = Int where 0 <= it < 4
type Name = Int where 0 <= it < 4

const small_keys: List<Int> = [0, 1, 2, 3]
const names: List<Text> = ["sales", "Sales", "sales ", ""]

type Step =
  | open(Which, Name, SmallKey)
  | close(Which, Name)
  | copy_over(Which, Which)
  | start_again(Which)

// A collector, and the key that each report which should be open in it holds.
data Tracked { model: Collector<Int, Int> = with_keys(small_keys), reports: Map<Name, Int> = Map() }

fn Tracked.open(edit self, name: Name, key: Int) {
  if @reports.has(name) {
    expect @model.add_root(names[name], [Reference.to(key)]) fails RootAlreadyOpen { .. }
  } else {
    @model.add_root(names[name], [Reference.to(key)])
    @reports[name] = key
  }
}

fn Tracked.close(edit self, name: Name) {
  expect @model.remove_root(names[name]) == (@reports.swap_remove(name) is not none)
}

// It collects a copy, so that later reports still have entries to hold.
fn Tracked.survivors(self) -> List<Int> {
  var model = copy @model
  model.collect()
  keys_of(model)
}

test "each collector keeps just what its own open reports hold" (steps: List<Step>) {
  var all = List.filled(3, Tracked {})
  for step in steps {
    match step {
      :open(which, name, key) => all[which].open(name, key)
      :close(which, name) => all[which].close(name)
      :copy_over(source, target) => all[target] = copy all[source]
      :start_again(which) => all[which] = Tracked {}
    }

    for tracked in all {
      expect tracked.survivors() == small_keys.filter(key => tracked.reports.values().has(key))
    }
  }
}
