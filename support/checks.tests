import system { FakeStdout }

// Returns the next of some times that turns give.
fn next_time(edit times: List<Duration>) -> Duration { times.remove(0) }

test "the best of several turns is the least, alone or beside another" {
  var times: List<Duration> = [3s, 1s, 2s]
  expect best_of(3, () => next_time(edit times)) == 1s

  var first: List<Duration> = [3s, 1s], second: List<Duration> = [4s, 5s]
  expect best_of_both(2, () => next_time(edit first), () => next_time(edit second)) == (1s, 4s)
}

test "a check fails on a wrong answer" with Console = FakeStdout.new() {
  check("sum", 4, () => 2 + 2)
  expect check("sum", 5, () => 2 + 2) fails Mistake { problem: "sum: the answer is wrong" }
}
