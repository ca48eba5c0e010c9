// Checks that `why_kept` only pays for the objects that are nearer to a root than its key is, with
// or without late entries. Each model is a tree of totals over a million entries.

import random
import rangegc { Collector, Reason, Reference }
import /support/checks { Mistake, best_of, timed }

type Model = Collector<Int, Int>

// The first entries have the even keys below this, and late ones have odd keys. Totals come after.
const key_limit = 2_000_000

const turns = 5

// At most one object in 200 is a total, so a question has to be this much quicker than a search of
// the whole model.
const min_speedup = 20

// A question that a root answers takes about as long as reading the clock.
const clock_noise = 1us

// Returns the key of the total on a level that holds an entry. The levels' widths are how many keys
// each of their totals covers, from the root's level down.
fn total_of(entry: Int, level: Int, widths: [Int]) -> Int {
  (level + 1) * key_limit + entry / widths[level]
}

// Returns a reference to what stands on a level for the entries from first to last.
fn holding(first: Int, last: Int, level: Int, widths: [Int]) -> Reference<Int> {
  if level == widths.size { return Reference.between(first, last) }
  Reference.between(total_of(first, level, widths), total_of(last, level, widths))
}

fn new_model(widths: [Int]) -> Model {
  var model = Model.new()
  for key in 0..key_limit by 2 { model.put(key, 0) }
  for level, width in widths {
    for first in 0..key_limit by width {
      below = holding(first, first + width - 1, level + 1, widths)
      model.put(total_of(first, level, widths), 0, [below])
    }
  }

  model.add_root("report", [holding(0, key_limit - 1, 0, widths)])
  model.collect()
  model
}

fn time_to_ask(model: Model, key: Int, expected: Reason<Int>?) -> Duration {
  best_of(turns, () => {
    (reason, elapsed) = timed(() => model.why_kept(key))
    if reason != expected { fail Mistake { problem: "the reason for {key} is wrong" } }
    elapsed
  })
}

// Returns the time of the slowest of some questions about entries.
fn slowest_question(edit rng: random.Rng, model: Model, widths: [Int]) -> Duration {
  var slowest = 0s
  for key in [0, key_limit - 1] + List.filled_by(20, _ => rng.below(key_limit)) {
    chain = List.filled_by(widths.size, level => total_of(key, level, widths))
    slowest = max(slowest, time_to_ask(model, key, Reason { root: "report", chain }))
  }

  slowest
}

fn main() -> u8 {
  var rng = random.new(1), code: u8 = 0
  shapes: List<List<Int>> = [[], [200_000], [2000], [40_000, 1000], [500_000, 20_000, 500]]
  for widths in shapes {
    var model = new_model(widths)
    whole_search = time_to_ask(model, -1, none)
    on_time = slowest_question(edit rng, model, widths)
    limit = if widths.is_empty() { on_time * 3 + clock_noise } else { whole_search / min_speedup }
    for late in [0, 1, 1 + rng.below(1000), 1 + rng.below(5000)] {
      for _ in 0..late { model.put(rng.below(key_limit) | 1, 0) }
      slowest = slowest_question(edit rng, model, widths)
      Console.print("totals of {widths}, {late} more late: {slowest}, and the limit is {limit}")
      if slowest > limit { code = 1 }
    }
  }

  code
}
