test "a search ends at the size when everything is covered" {
  size = each(0, 1, 63, 64, 65, 128, 200)
  var coverage = Coverage.new(size)
  coverage.cover(0, size)
  for start in 0..=size { expect coverage.first_uncovered(start) == size }
}

test "a single gap is found from anywhere before it" {
  gap = each(0, 63, 64, 127, 128, 299)
  var coverage = Coverage.new(300)
  for position in 0..300 {
    if position != gap { coverage.cover(position, position + 1) }
  }

  for start in 0..=300 {
    expect coverage.first_uncovered(start) == if start <= gap { gap } else { 300 }
  }
}

const model_size = 500

type Position = Int where 0 <= it <= model_size

test "it agrees with a list of flags" (steps: List<(Position, Position, Position)>) {
  var coverage = Coverage.new(model_size), flags = List.filled(model_size, false)
  for (a, b, start) in steps {
    coverage.cover(min(a, b), max(a, b))
    flags[min(a, b)..max(a, b)].fill(true)
    covered_run = flags[start..].find(false) else { model_size - start }
    expect coverage.first_uncovered(start) == start + covered_run
    limit = max(start, a)
    uncovered_run = flags[start..limit].find(true) else { limit - start }
    expect coverage.first_covered(start, limit) == start + uncovered_run
  }

  for position, flag in flags {
    expect (coverage.first_uncovered(position) > position) == flag
  }
}

test "repeated searches shorten the way over many covered words to one link" {
  var coverage = Coverage.new(1024 * word_size)
  coverage.cover(0, coverage.size)
  for _ in 0..10 { _ = coverage.first_open_word(0) }
  expect coverage.skip_to[0] == 1024
}
