// Checks that a collection's time depends on what the collector holds now, and not on its past.

import rangegc { Collector, Reference }

type Model = Collector<Int, Int>

// A busy machine only ever adds time, so each collector is judged by its best of many turns.
const turns = 200
const max_slowdown = 3

data TooSlow { used: Duration, fresh: Duration }

TooSlow is Shown {
  fn text(self) -> Text {
    "a collection takes {@used}, and {@fresh} in a new collector"
  }
}

// Returns an empty collector that has had 20 million objects, and never more than 2,000 at once.
fn after_turnover() -> Model {
  var model = Model.new()
  for _ in 0..10_000 {
    for key in 0..2000 { model.put(key, 0) }
    model.collect()
  }

  model
}

fn fill(edit model: Model) {
  for key in 0..1000 { model.put(key, 0, [Reference.between(0, key + 1)]) }
  _ = model.add_root([Reference.to(0)])
}

fn time_to_collect(edit model: Model) -> Duration {
  start = Clock.monotonic()
  model.collect()
  Clock.monotonic() - start
}

fn main() {
  var used = after_turnover(), fresh = Model.new()
  fill(edit used)
  fill(edit fresh)
  var best_used = 1h, best_fresh = 1h
  for _ in 0..turns {
    best_used = min(best_used, time_to_collect(edit used))
    best_fresh = min(best_fresh, time_to_collect(edit fresh))
  }

  if best_used > best_fresh * max_slowdown { fail TooSlow { used: best_used, fresh: best_fresh } }
}
