// Opens a million roots, and checks that they hold what they should, and that opening and closing
// another takes no longer among them than in a new collector.

import rangegc { Collector, Reference, Summary }
import /support/checks { Mistake, best_of_both, time_of }

type Model = Collector<Int, Int>

const million = 1_000_000

const turns = 100
const max_slowdown = 3

// A turn uses few enough names that the cache holds them, however many other roots are open.
const names_per_turn = 500

fn open(edit model: Model, n: Int) {
  model.add_root("report {n}", [Reference.between(n, n + 1000)])
}

fn close(edit model: Model, n: Int) {
  if not model.remove_root("report {n}") { fail Mistake { problem: "report {n} wasn't open" } }
}

fn time_to_reopen(edit model: Model) -> Duration {
  time_of(() => {
    for n in 0..names_per_turn { close(edit model, n) }
    for n in 0..names_per_turn { open(edit model, n) }
  })
}

fn compare_with_few_roots(edit many: Model) {
  var few = Model.new()
  for n in 0..names_per_turn { open(edit few, n) }
  (best_many, best_few) =
    best_of_both(turns, () => time_to_reopen(edit many), () => time_to_reopen(edit few))

  times = "reopening {names_per_turn} roots took {best_many} among a million, and {best_few} alone"
  Console.print(times)
  if best_many > best_few * max_slowdown { fail Mistake { problem: times } }
}

fn collect(edit model: Model, kept: Int, freed: Int) {
  summary = model.collect()
  if summary != Summary { kept, freed, scanned: kept } {
    fail Mistake { problem: "expected to keep {kept} and free {freed}, but got {summary}" }
  }
}

fn main() {
  var model = Model.new()
  for key in 0..million { model.put(key, key) }
  for n in 0..million { open(edit model, n) }
  collect(edit model, million, 0)
  compare_with_few_roots(edit model)

  for n in 1..million { close(edit model, n) }
  collect(edit model, 1001, 998_999)
  if model.held_by(Reference.between(0, 1000)).count() != 1001 {
    fail Mistake { problem: "the survivors aren't those of report 0" }
  }
}
