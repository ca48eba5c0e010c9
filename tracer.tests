// Three whole blocks and a part of one, with a gap after each key.
const test_keys: List<Int> = List.filled_by(3 * block_size + 10, position => position * 2)

// The bounds fall on, just before and just after the keys at the blocks' edges.
const edge_bounds: List<Int> = [-1, 0, 126, 127, 128, 254, 255, 256, 382, 383, 384, 402, 403]

test "any two ranges at the edges of blocks cover exactly their keys" {
  var ranges = List<Reference<Int>>()
  for at, low in edge_bounds {
    for high in edge_bounds[at..] { ranges.push(Reference.between(low, high)) }
  }

  no_references = List<Reference<Int>>()
  references = List.filled(test_keys.size, no_references[..])
  for first in ranges {
    for second in ranges {
      var tracer = Tracer.new(test_keys, references)
      tracer.trace([first, second])
      expect test_keys.all(key => {
        tracer.coverage.is_covered(key / 2) == (first.contains(key) or second.contains(key))
      })
    }
  }
}

test "a range that starts in a covered block, outside the longest span, is followed past it" {
  no_references = List<Reference<Int>>()
  references = List.filled(test_keys.size, no_references[..])
  var tracer = Tracer.new(test_keys, references)
  tracer.trace([Reference.between(200, 402), Reference.between(0, 126), Reference.between(50, 130)])
  expect test_keys.all(key => tracer.coverage.is_covered(key / 2) == (key <= 130 or key >= 200))
}
