// The marking half of a collection. It numbers the objects in key order, so that a range of keys
// becomes a span of positions, and follows references until nothing more is reached.

import ./coverage { Coverage }
import ./rangegc { Reference }

pub type Tracer<K: Key + Ordered + Copy + Owned> {
  keys: [K],
  // The references of the object at each position.
  references: [[Reference<K>]],
  coverage: Coverage,
  // The references of the objects that are covered and not yet scanned. It's a list and not the
  // call stack, since a chain of objects can be as long as the store.
  pending: List<[Reference<K>]>,
  pub readonly scanned: Int,
}

// The keys have to be in ascending order.
pub fn Tracer.new(keys: [K], references: [[Reference<K>]]) -> Tracer<K> {
  require keys.size == references.size

  Tracer { keys, references, coverage: Coverage.new(keys.size), pending: [], scanned: 0 }
}

// Covers everything that these references hold, directly or through other objects.
pub fn Tracer.trace(edit self, roots: [Reference<K>]) {
  for reference in roots { @follow(reference) }
  while @pending.pop() is some(references) {
    @scanned += 1
    for reference in references { @follow(reference) }
  }
}

pub fn Tracer.into_coverage(take self) -> Coverage { @coverage }

// Covers the parts of a range that are still uncovered. Only the low bound is searched for, since
// each comparison with the high bound either covers an object or ends the loop.
fn Tracer.follow(edit self, reference: Reference<K>) {
  var position = @coverage.first_uncovered(@keys.partition_point(key => key < reference.low))
  while position < @keys.size and @keys[position] <= reference.high {
    @coverage.cover(position)
    @pending.push(@references[position])
    position = @coverage.first_uncovered(position + 1)
  }
}
