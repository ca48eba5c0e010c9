// The marking half of a collection. It numbers the objects in key order, so that a range of keys
// becomes a span of positions, and follows references until nothing more is reached.

import ./coverage { Coverage, block_size }
import ./rangegc { Reference }

// How many objects ahead of the scan their references are fetched into the cache.
const prefetch_distance = 16

// This is right for keys of eight bytes. With any other size, only the speed changes.
const keys_per_cache_line = 8

// The positions from start up to, but not including, end.
data Span { start: Size, end: Size }

pub type Tracer<K: Key + Ordered + Copy + Owned> {
  keys: [K],
  // The last key of each whole block. There are few enough of these to stay in the cache.
  block_ends: List<K>,
  // The references of the object at each position.
  references: [[Reference<K>]],
  coverage: Coverage,
  // The longest span that's known to be covered. When ranges overlap heavily, most of them start
  // inside it, and need no search at all.
  longest: Span,
  // The references of the objects that are covered and not yet scanned. It's a queue and not the
  // call stack, since a chain of objects can be as long as the store.
  pending: Deque<[Reference<K>]>,
  pub readonly scanned: Int,
}

// The keys have to be in ascending order.
pub fn Tracer.new(keys: [K], references: [[Reference<K>]]) -> Tracer<K> {
  require keys.size == references.size

  Tracer {
    keys,
    block_ends: List.filled_by(keys.size / block_size, block => keys[(block + 1) * block_size - 1]),
    references,
    coverage: Coverage.new(keys.size),
    longest: Span { start: 0, end: 0 },
    pending: Deque(),
    scanned: 0,
  }
}

// Covers everything that these references hold, directly or through other objects.
pub fn Tracer.trace(edit self, roots: [Reference<K>]) {
  for reference in roots { @follow(reference) }
  while @pending.pop_front() is some(references) {
    if @pending.get(prefetch_distance) is some(later) { later.prefetch(0) }
    @scanned += 1
    for reference in references { @follow(reference) }
  }
}

pub fn Tracer.into_coverage(take self) -> Coverage { @coverage }

// Covers the parts of a range that are still uncovered. Only the low bound is searched for, since
// each comparison with the high bound either covers an object or ends the loop.
fn Tracer.follow(edit self, reference: Reference<K>) {
  known = @covered_span_at(reference.low)
  var position = @coverage.first_uncovered(known.end)
  while position < @keys.size and @keys[position] <= reference.high {
    @coverage.cover(position)
    @pending.push_back(@references[position])
    position = @coverage.first_uncovered(position + 1)
  }

  if position - known.start > @longest.end - @longest.start {
    @longest = Span { start: known.start, end: position }
  }
}

// Returns a covered span, which may be empty, such that the first position whose key is at least
// low is inside it or at its end. The search for uncovered objects can then begin at that end.
fn Tracer.covered_span_at(self, low: K) -> Span {
  if @longest.start < @longest.end and @keys[@longest.start] <= low <= @keys[@longest.end - 1] {
    return @longest
  }

  block = @block_ends.partition_point(key => key < low)
  start = block * block_size
  if @coverage.is_block_covered(block) { return Span { start, end: start + block_size } }

  // Fetching the block at once costs one wait for memory, where its search would wait several
  // times.
  keys = @keys[start..].first_items(block_size)
  for offset in 0..block_size by keys_per_cache_line { keys.prefetch(offset) }
  position = start + keys.partition_point(key => key < low)
  Span { start: position, end: position }
}
