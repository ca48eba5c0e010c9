// The marking half of a collection. It follows references, a batch at a time, until nothing more is
// reached. A range of keys becomes a span of places, and only its uncovered parts are visited.

import parallel
import ./coverage { Coverage }
import ./marks { Marks }
import ./order { Span }
import ./rangegc { Object, Reference }
import ./scanner { Findings, scan }
import ./store { Store }

// A batch learns nothing from itself, so the first ones, which have the most to learn, are small.
const first_batch = 256
const max_batch = 32_768

// A batch is shared among the cores in about this many parts, unless they'd be too small.
const parts_per_batch = 16
const min_part = 64

// A longer list of references is cut into pieces, so that it can span parts and batches.
const max_list = 16

// How many objects ahead in the queue are fetched into the cache.
const prefetch_distance = 16

pub type Tracer<K: Key + Ordered + Copy + Owned, V: Owned> {
  store: read Store<K, Object<K, V>>,
  coverage: Coverage,
  // The objects that have been scanned, or are in the queue. None is marked twice.
  reached: Marks,
  // It's a queue and not the call stack, since a chain of objects can be as long as the store.
  queue: Deque<Int> = Deque(),
  // The references that are waiting to be followed. The other cores are given these and never the
  // objects, since a value such as an open file has to stay on its thread.
  batch: List<[Reference<K>]> = [],
  batch_limit: Int = first_batch,
  scanned: Int = 0,
}

// Returns the slots that the roots reach, and how many objects were scanned. Every slot has to have
// been sorted.
pub fn trace<K: Key + Ordered + Copy + Owned, V: Owned>(
  store: Store<K, Object<K, V>>,
  roots: [[Reference<K>]],
) -> (Marks, Int) {
  require store.order.unsorted.is_empty()

  // Vacant places start out covered, so that spans can join across blocks.
  block_size = store.order.block_size
  var coverage = Coverage.new(store.order.size())
  for number, block in store.order.blocks {
    coverage.cover(number * block_size + block.slots.size, (number + 1) * block_size)
  }

  var tracer = Tracer { store, coverage, reached: Marks.new(store.values.size) }
  for references in roots { tracer.add_to_batch(references) }
  tracer.scan_queue()
  (take tracer.reached, tracer.scanned)
}

// Goes on until the queue and the batch are both empty.
fn Tracer.scan_queue(edit self) {
  objects = @store.values[..]
  while not @queue.is_empty() or not @batch.is_empty() {
    while @queue.pop_front() is some(slot) {
      if @queue.get(prefetch_distance) is some(later) { objects.prefetch(later) }
      @scanned += 1
      @add_to_batch(objects[slot].references)
    }

    @follow_batch()
  }
}

fn Tracer.add_to_batch(edit self, references: [Reference<K>]) {
  from references

  for piece in references.chunks(max_list) {
    @batch.push(piece)
    if @batch.size >= @batch_limit {
      @follow_batch()
      @batch_limit = min(@batch_limit * 2, max_batch)
    }
  }
}

fn Tracer.follow_batch(edit self) {
  keys = @store.keys
  order = @store.order
  part_size = max(@batch.size.ceil_div(parts_per_batch), min_part)
  all_findings = parallel.filled_by(@batch.size.ceil_div(part_size), part => {
    scan(keys, order, @reached, @batch.chunk_up_to(part, part_size))
  })

  @batch.clear()
  for findings in all_findings { @apply(findings) }
}

fn Tracer.apply(edit self, findings: Findings) {
  for slot in findings.slots { @reach(slot) }
  for span in findings.spans { @cover(span) }
}

// Covers the parts of a span that are still uncovered.
fn Tracer.cover(edit self, span: Span) {
  var start = @coverage.first_uncovered(span.start)
  while start < span.end {
    // Each block ends with a vacant place, so an uncovered part is all in one block.
    end = @coverage.first_covered(start, span.end)
    @coverage.cover(start, end)
    (slots, _) = @store.order.first_run(Span { start, end })
    for slot in slots { @reach(slot) }
    start = @coverage.first_uncovered(end)
  }
}

fn Tracer.reach(edit self, slot: Int) {
  if @reached.has(slot) { return }
  @reached.add(slot)
  @queue.push_back(slot)
}
