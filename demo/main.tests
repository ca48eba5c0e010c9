import system { FakeLog, FakeStdout }

test "the late entry is counted, and closing the report frees everything" {
  var stdout = FakeStdout.new()
  code = with Console = edit stdout, Log = FakeLog.new() { main() }
  expect code == 0
  expect stdout.out.utf8_lossy().lines() == [
    "With the report open: kept 3, freed 1",
    "The quarter's total is 350",
    "After a late entry: kept 4, freed 0",
    "The quarter's total is 400",
    "With the report closed: kept 0, freed 4",
  ]
}
