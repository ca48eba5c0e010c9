// Checks that a collection's time depends on what the collector holds now, and not on its past. It
// puts the same objects in a used collector and a new one, and times both.

import rangegc { Collector, Reference }
import /support/checks { best_of_both, time_of }

type Model = Collector<Int, Int>

const million = 1_000_000

const turns = 100
const max_slowdown = 3

// A tiny collection takes about as long as reading the clock.
const clock_noise = 1us

// What a collector has been through. Each of these leaves it empty.
type Past = turnover | many_collected | many_removed | many_roots

fn used_model(past: Past) -> Model {
  var model = Model.new()
  match past {
    // This is enough to use every label.
    :turnover => {
      for _ in 0..12_000 {
        for key in 0..2000 { model.put(key, 0) }
        model.collect()
      }
    }
    :many_collected => {
      for key in 0..million { model.put(key, 0) }
    }
    :many_removed => {
      for key in 0..million { model.put(key, 0) }
      for key in 0..million { model.remove(key) }
    }
    :many_roots => {
      for key in 0..million { model.add_root("report {key}", [Reference.to(key)]) }
      for key in 0..million { model.remove_root("report {key}") }
    }
  }

  model.collect()
  model
}

// In each of these, the object with key 0 leads to all the others.
type Shape = single_keys | growing_ranges | sliding_ranges | whole_store

fn Shape.reference(self, key: Int, size: Int) -> Reference<Int> {
  match self {
    :single_keys => Reference.to(key + 1)
    :growing_ranges => Reference.between(0, key + 1)
    :sliding_ranges => Reference.between(key, key + 3)
    :whole_store => Reference.between(0, size)
  }
}

// Fills an empty collector, and opens a report that holds its objects.
fn fill(edit model: Model, shape: Shape, size: Int) {
  for key in 0..size { model.put(key, 0, [shape.reference(key, size)]) }
  model.add_root("report", [Reference.to(0)])
}

fn time_to_collect(edit model: Model) -> Duration {
  time_of(() => { model.collect() })
}

// Returns the times of the used collector and of a new one, and leaves the used one empty again.
fn compare(edit used: Model, shape: Shape, size: Int) -> (Duration, Duration) {
  var fresh = Model.new()
  fill(edit used, shape, size)
  fill(edit fresh, shape, size)
  times = best_of_both(turns, () => time_to_collect(edit used), () => time_to_collect(edit fresh))
  used.remove_root("report")
  used.collect()
  times
}

fn main() -> u8 {
  var code: u8 = 0
  for past in Past.all {
    var model = used_model(past)
    for size in [10, 100, 1000, 10_000] {
      for shape in Shape.all {
        (used, fresh) = compare(edit model, shape, size)
        if used > fresh * max_slowdown + clock_noise {
          Log.line("{past}, then {size} objects with {shape}: {used}, and {fresh} when new")
          code = 1
        }
      }
    }
  }

  code
}
