// The marking half of a collection. It follows references, a batch at a time, until nothing more is
// reached. A range of keys becomes a span of places, and only its uncovered parts are visited.

import parallel
import ./coverage { Coverage }
import ./marks { Marks, word_size }
import ./order { Order, Span }
import ./rangegc { Object, Reference }
import ./scanner { Findings, Guesses, Task, guesses_per_object, scan }
import ./spans { Spans }
import ./store { Store }

// A batch learns nothing from itself, so the first ones, which have the most to learn, are small.
const first_batch = 256
const max_batch = 65_536

// A batch is shared among the cores in about this many parts, unless they'd be too small.
const parts_per_batch = 16
const min_part = 64

// A longer list of references is cut into pieces, so that it can span parts and batches.
const max_list = 16

// How many objects ahead in the queue are fetched into the cache.
const prefetch_distance = 16

// When a range covers many objects, one in this many is scanned at once. Where ranges overlap
// heavily, those cover nearly all that the others would, so the others need no search.
const sample_spacing = 128

// A pass over every slot is worth it if it scans one object in this many. It takes the slots in
// stretches, each of which is a batch, and starts at a word of the marks.
const pass_fraction = 8
const first_stretch = 16_384

pub type Tracer<K: Key + Ordered + Copy + Owned, V: Owned> {
  store: read Store<K, Object<K, V>>,
  coverage: Coverage,
  spans: Spans<K> = Spans.none_yet(),
  // Whether the coverage has grown since the spans were found, and how many lists of references
  // have been followed since then.
  has_grown: Bool = false,
  followed: Int = 0,
  // The objects that have been scanned, or are in the queue. None is marked twice.
  reached: Marks,
  // It's a queue and not the call stack, since a chain of objects can be as long as the store.
  queue: Deque<Int> = Deque(),
  // Runs of slots that are covered, and wait until the queue is empty.
  backlog: List<[Int]> = [],
  // The references that are waiting to be followed. The other cores are given these and never the
  // objects, since a value such as an open file has to stay on its thread.
  batch: List<Task<K>> = [],
  batch_limit: Int = first_batch,
  // The guesses for the object in each slot, and then one more that the roots share.
  guesses: List<Guesses>,
  // These are counted where the work is done, and not from the marks, so that any repeat shows.
  scanned: Int = 0,
  references: Int = 0,
}

// The slots that the roots reach, how many objects were scanned, and how many references were
// followed, including the roots'.
pub data Trace { reached: Marks, scanned: Int, references: Int }

// Every slot has to have been sorted. The guesses are for each slot's object, and are first made as
// many as those.
pub fn trace<K: Key + Ordered + Copy + Owned, V: Owned>(
  store: Store<K, Object<K, V>>,
  roots: [[Reference<K>]],
  edit guesses: List<Guesses>,
) -> Trace {
  require store.order.unsorted.is_empty()

  // Vacant places start out covered, so that spans can join across blocks.
  block_size = store.order.block_size
  var coverage = Coverage.new(store.order.size())
  for number, block in store.order.blocks {
    coverage.cover(number * block_size + block.slots.size, (number + 1) * block_size)
  }

  size = store.values.size
  guesses.grow_to(size + 1, [0; guesses_per_object])
  var tracer = Tracer { store, coverage, reached: Marks.new(size), guesses: guesses.take() }
  for references in roots { tracer.add_to_batch(references, size) }
  tracer.scan_queue()
  while not tracer.backlog.is_empty() {
    tracer.scan_backlog()
    tracer.scan_queue()
  }

  guesses = take tracer.guesses
  guesses.truncate(size)
  Trace { reached: take tracer.reached, scanned: tracer.scanned, references: tracer.references }
}

// Goes on until the queue and the batch are both empty.
fn Tracer.scan_queue(edit self) {
  objects = @store.values[..]
  while not @queue.is_empty() or not @batch.is_empty() {
    while @queue.pop_front() is some(slot) {
      if @queue.get(prefetch_distance) is some(later) { objects.prefetch(later) }
      @scanned += 1
      @add_to_batch(objects[slot].references, slot)
    }

    @follow_batch()
  }
}

fn Tracer.scan_backlog(edit self) {
  backlog = @backlog.take()
  if backlog.sum(run => run.size) * pass_fraction >= @reached.size {
    @scan_in_slot_order()
    return
  }

  for run in backlog {
    for slot in run { @reach(slot) }
  }
}

// Scans every covered object that hasn't been reached, which reads memory nearly in sequence.
fn Tracer.scan_in_slot_order(edit self) {
  var waiting = @reached.complement()
  var start = @coverage.first_uncovered(0)
  while start < @store.order.size() {
    (slots, end) = uncovered_run(@store.order, @coverage, Span { start, end: @store.order.size() })
    for slot in slots { waiting.remove(slot) }
    start = @coverage.first_uncovered(end)
  }

  @reached.add_all(waiting)
  objects = @store.values[..]
  var tasks = List.filled(min(objects.size, max_batch), Task<K> { references: [], holder: 0 })
  var first = 0, stretch = first_stretch
  while first < objects.size {
    end = min(first + stretch, objects.size)
    var long_lists = List<Int>()
    (count, scanned) = gather(objects, waiting, first, end, edit tasks, edit long_lists)
    @scanned += scanned
    @follow(tasks[..count])
    for slot in long_lists { @add_to_batch(objects[slot].references, slot) }
    (first, stretch) = (end, min(stretch * 2, max_batch))
  }
}

// Makes a task of each waiting object from first up to end that has references, unless its list is
// long. Returns how many tasks there are, and how many objects it scanned. Whether an object has
// references is hard to predict, so there's no branch on that.
fn gather<K: Key + Ordered + Copy + Owned, V: Owned>(
  objects: [Object<K, V>],
  waiting: Marks,
  first: Int,
  end: Int,
  edit tasks: [Task<K>],
  edit long_lists: List<Int>,
) -> (Int, Int) {
  from objects

  var count = 0, scanned = 0
  for base in first..end by word_size {
    var word = waiting.words[base / word_size]
    for offset, object in objects[base..min(base + word_size, end)] {
      scanned += Int(word & 1)
      size = object.references.size * Int(word & 1)
      word >>= 1
      if size > max_list {
        long_lists.push(base + offset)
        continue
      }

      tasks[count] = Task { references: object.references, holder: base + offset }
      count += Int(size > 0)
    }
  }

  (count, scanned)
}

fn Tracer.add_to_batch(edit self, references: [Reference<K>], holder: Int) {
  from references

  for piece in references.chunks(max_list) {
    @batch.push(Task { references: piece, holder })
    if @batch.size >= @batch_limit {
      @follow_batch()
      @batch_limit = min(@batch_limit * 2, max_batch)
    }
  }
}

fn Tracer.follow_batch(edit self) {
  var batch = @batch.take()
  @follow(batch)
  batch.clear()
  @batch = batch
}

fn Tracer.follow(edit self, batch: [Task<K>]) {
  keys = @store.keys
  order = @store.order
  @followed += batch.size
  if @has_grown and @followed >= @spans.cost {
    @spans = Spans.of(edit @coverage, keys, order)
    (@has_grown, @followed) = (false, 0)
  }

  if batch.size <= min_part {
    @apply(scan(keys, order, @spans, @reached, @guesses, batch))
    return
  }

  part_size = max(batch.size.ceil_div(parts_per_batch), min_part)
  all_findings = parallel.filled_by(batch.size.ceil_div(part_size), part => {
    scan(keys, order, @spans, @reached, @guesses, batch.chunk_up_to(part, part_size))
  })

  for findings in all_findings { @apply(findings) }
}

fn Tracer.apply(edit self, findings: Findings) {
  @references += findings.references
  for slot in findings.slots { @reach(slot) }
  for span in findings.spans { @cover(span) }
  for better in findings.corrections { @guesses[better.holder][better.guess] = better.label }
}

// Covers the parts of a span that are still uncovered.
fn Tracer.cover(edit self, span: Span) {
  var start = @coverage.first_uncovered(span.start)
  while start < span.end {
    (slots, end) = uncovered_run(@store.order, @coverage, Span { start, end: span.end })
    @coverage.cover(start, end)
    @has_grown = true
    for at in 0..slots.size by sample_spacing { @reach(slots[at]) }
    if slots.size > 1 { @backlog.push(slots) }
    start = @coverage.first_uncovered(end)
  }
}

// Returns the uncovered slots at the start of a span, and the place after them. Each block ends
// with a vacant place, so they're all in one block.
fn uncovered_run<K: Key + Ordered + Copy + Owned>(
  order: Order<K>,
  coverage: Coverage,
  span: Span,
) -> ([Int], Int) {
  from order

  end = coverage.first_covered(span.start, span.end)
  order.first_run(Span { start: span.start, end })
}

fn Tracer.reach(edit self, slot: Int) {
  if @reached.has(slot) { return }
  @reached.add(slot)
  @queue.push_back(slot)
}
