// How the scripts time their work, and say what's wrong.

// No call needs more than a few seconds. Walking every range in full would take many minutes.
const time_limit = 10s

pub data Mistake { problem: Text }

pub Mistake is Shown {
  fn text(self) -> Text { @problem }
}

// Returns the work's answer, and how long it took.
pub fn timed<R: Owned, E>(work: fn() -> R fails E) -> (R, Duration) {
  start = Clock.monotonic()
  answer = work()
  (answer, Clock.monotonic() - start)
}

pub fn time_of<E>(work: fn() fails E) -> Duration { timed(work).1 }

// Prints how long the work took, and returns its answer. It fails if that's over the limit.
pub fn in_time<R: Owned, E>(title: Str, work: fn() -> R fails E) -> R {
  (answer, elapsed) = timed(work)
  Console.print("{title}: {elapsed.ms()} ms")
  if elapsed > time_limit {
    fail Mistake { problem: "{title}: took more than {time_limit}" }
  }

  answer
}

// The same, for work that has to give this answer.
pub fn check<R: Owned + Equal, E>(title: Str, expected: R, work: fn() -> R fails E) {
  if in_time(title, work) != expected { fail Mistake { problem: "{title}: the answer is wrong" } }
}

// Returns the least time that a turn gives. A busy machine only ever adds time, so that's the one
// to judge by.
pub fn best_of<E>(turns: Int, turn: fn() -> Duration fails E) -> Duration {
  var best = turn()
  for _ in 1..turns { best = min(best, turn()) }
  best
}

// The same, for two times that will be compared. They take turns, so that a busy spell slows both.
pub fn best_of_both<E>(
  turns: Int,
  first: fn() -> Duration fails E,
  second: fn() -> Duration fails E,
) -> (Duration, Duration) {
  var best = (first(), second())
  for _ in 1..turns { best = (min(best.0, first()), min(best.1, second())) }
  best
}
