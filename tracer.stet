// The marking half of a collection. It follows references, a batch at a time, until nothing more is
// reached. A range of keys becomes the places between its bounds, and only the uncovered ones are
// visited.

part proofs/tracer

import parallel
import ./coverage { Coverage }
import ./keys { Keys }
import ./marks { Marks, bit_in, marked_in, word_size }
import ./order { Order, Places }
import ./rangegc { Object, Reference, names }
import ./roots { Roots }
import ./scanner {
  Findings, Guesses, Task, any_has, any_names, guesses_per_object, references_in, scan,
}
import ./covered_ranges { CoveredRanges }
import ./store { View }

// A batch learns nothing from itself, so the first ones, which have the most to learn, are small.
const first_batch = 256
const max_batch = 65_536

// A batch is shared among the cores in about this many parts, unless they'd be too small.
const parts_per_batch = 16
const min_part = 64

// A longer list of references is cut into pieces, so that it can be shared among parts and batches.
const max_list = 16

// How many objects ahead in the queue are fetched into the cache.
const prefetch_distance = 16

// When a range covers many objects, one in this many is scanned at once. Where ranges overlap
// heavily, those cover nearly all that the others would, so the others need no search.
const sample_spacing = 128

// A pass over every slot is worth it if it scans one object in this many. It takes the slots in
// stretches, each of which is a batch, and starts at a word of the marks.
const pass_fraction = 8
const first_stretch = 16_384

pub type Tracer<K: Key + Ordered + Copy + Owned, V: Owned> {
  store: View<K, Object<K, V>>,
  coverage: Coverage,
  covered_ranges: CoveredRanges<K> = CoveredRanges.none_yet(),
  // Whether the coverage has grown since the covered ranges were found, and how many lists of
  // references have been followed since then.
  has_grown: Bool = false,
  followed: Int = 0,
  // The objects that have been scanned, or are in the queue. None is marked twice.
  reached: Marks,
  // It's a queue and not the call stack, since a chain of objects can be as long as the store.
  queue: Deque<Int> = Deque(),
  // Runs of slots that are covered, and wait until the queue is empty.
  backlog: List<[Int]> = [],
  // The references that are waiting to be followed. The other cores are given these and never the
  // objects, since a value such as an open file has to stay on its thread.
  batch: List<Task<K>> = [],
  batch_limit: Int = first_batch,
  // The guesses for the object in each slot, and then one more that the roots share.
  guesses: List<Guesses>,
  // These are counted as the work is done, and not from the marks, so work that's queued twice
  // shows.
  scanned: Int = 0,
  references: Int = 0,
  range_steps: Int = 0,
  // Some slots that have all that their objects name. The tracer never strays outside them.
  live: ProofOnly<List<Bool>>,
}
  claim @store.order.is_laid_out(@store.values.size)
  claim @coverage.size == @store.order.blocks.size * @store.order.block_size
  claim @reached.size == @store.values.size and is_self_contained(@store, @live)
  claim every slot, stored in @store.keys.list {
    is_covered = @coverage.has(@store.order.place_of(slot))
    (is_covered or not @covered_ranges.hold(stored.key))
      and (@live[slot] or not (is_covered or @reached.flags[slot] or any_names(@batch, stored.key)))
  }
  claim every slot in @queue.items() { @live.get(slot) == true }
  claim every run in @backlog {
    every slot in run { @live.get(slot) == true }
  }

// The slots that the roots reach, how many objects were scanned, how many references were followed,
// including the roots', and how many steps it took to find the covered ranges each time, in all.
pub data Trace { reached: Marks, scanned: Int, references: Int, range_steps: Int }

// It starts from the roots that aren't listed, and from every object outside the span, if any.
// The guesses are for each slot's object, and are first made as many as those.
internal fn trace<K: Key + Ordered + Copy + Owned, V: Owned>(
  store: View<K, Object<K, V>>,
  roots: Roots<K>,
  within: Reference<K>?,
  edit guesses: List<Guesses>,
  live: ProofOnly<List<Bool>>,
) -> Trace {
  proved require is_self_contained(store, live) and have_rooted(store, live, roots)
  proved require have_outside(store, live, within)

  // It reaches all that the roots and the reached objects name, and all that's outside the span. It
  // stays inside the live slots, which can be any that have all of those.
  claim is_self_contained(store, result.reached.flags)
  claim have_rooted(store, result.reached.flags, roots)
  claim have_outside(store, result.reached.flags, within)
  claim every slot, flag in result.reached.flags { live[slot] or not flag }

  // It scans as many objects as it reaches, and follows as many references as those and the roots
  // have, so nothing is queued twice.
  claim result.scanned == result.reached.flags.count(flag => flag)
  claim result.references
    == open_references(roots, roots.open.size)
      + references_of(store.values, result.reached.flags, store.values.size)

  proof store.order.lays_out(store.keys.list)
  size = store.values.size
  guesses.grow_to(size + 1, [0; guesses_per_object])
  var tracer = Tracer {
    store,
    coverage: store.order.new_coverage(),
    reached: Marks.new(size),
    guesses: guesses.take(),
    live,
  }

  spec start = tracer
  proof none_have_no_references(store.values, tracer.reached.flags, size)
  if within is some(span) { tracer.cover_outside(span) }
  spec covered = tracer
  for at in 0..roots.open.size {
    invariant tracer.has_done(start, 0, open_references(roots, at))
    invariant tracer.follows(covered) and tracer.is_on_track()
    invariant every earlier, root in roots.open.values()[..at] {
      roots.leaves_out(earlier) or tracer.has_promised(root)
    }

    if not roots.is_listed(at) { tracer.add_to_batch(roots.open.value_at(at), size) }
  }

  tracer.scan_queue()
  while not tracer.backlog.is_empty() {
    invariant tracer.has_done(start, 0, open_references(roots, roots.open.size))
    invariant tracer.follows(covered) and tracer.is_on_track() and tracer.is_idle()
    invariant every at, root in roots.open.values() {
      roots.leaves_out(at) or tracer.has_promised(root)
    }

    tracer.scan_backlog()
    tracer.scan_queue()
  }

  prove every slot in 0..size { tracer.is_promised(slot) == tracer.reached.flags[slot] }
  prove every slot in 0..size { tracer.is_scanned(slot) == tracer.reached.flags[slot] }
  guesses = take tracer.guesses
  guesses.truncate(size)
  Trace {
    reached: take tracer.reached,
    scanned: tracer.scanned,
    references: tracer.references,
    range_steps: tracer.range_steps,
  }
}

// Covers the places before and after a span of keys, as if a root held those two ranges.
fn Tracer.cover_outside(edit self, span: Reference<K>) {
  proved require have_outside(@store, @live, span)
  claim @has_done(old self, 0, 0)
  claim @only_finds(old self)
  claim every slot, stored in @store.keys.list { @is_covered(slot) or span.contains(stored.key) }

  inside = @store.order.places_between(@store.keys, span.low, span.high)
  @cover(Places { start: 0, end: inside.start })
  @cover(Places { start: inside.end, end: @coverage.size })
}

// Goes on until the queue and the batch are both empty.
fn Tracer.scan_queue(edit self) {
  proved require @is_on_track()
  claim @has_done(old self, 0, 0)
  claim @follows(old self) and @is_on_track() and @is_idle()

  while not @queue.is_empty() or not @batch.is_empty() {
    invariant @follows(old self) and @is_on_track()

    while not @queue.is_empty() { @scan_next() }

    @follow_batch()
  }
}

inline fn Tracer.scan_next(edit self) {
  proved require @is_on_track()
  claim @has_done(old self, 0, 0)
  claim @follows(old self) and @is_on_track()

  slot = @queue.pop_front() else return
  objects = @store.values[..]
  if @queue.get(prefetch_distance) is some(later) { objects.prefetch(later) }
  @scanned += 1
  prove every other: Int {
    other == slot or @queue.items().has(other) == (old @queue).items().has(other)
  }

  @add_to_batch(objects[slot].references, slot)
}

fn Tracer.scan_backlog(edit self) {
  proved require @is_on_track()
  claim @has_done(old self, 0, 0)
  claim @follows(old self) and @is_on_track()

  backlog = @backlog.take()
  if backlog.sum(run => run.size) * pass_fraction >= @reached.size {
    @scan_in_slot_order()
    return
  }

  spec start = self
  for at, run in backlog {
    invariant @has_done(old self, 0, 0)
    invariant @only_finds(start) and @follows(start)
    invariant every earlier in backlog[..at] {
      every slot in earlier { @reached.flags[slot] }
    }

    @reach_all(run)
  }
}

// Scans every covered object that hasn't been reached, which reads memory nearly in sequence.
fn Tracer.scan_in_slot_order(edit self) {
  proved require @has_followed_scanned()
  claim @has_done(old self, 0, 0)
  claim @follows(old self) and @is_on_track()

  waiting = @covered_but_not_reached()
  @reached.add_all(waiting)
  proof totals_add_up(
    @store.values,
    (old @reached).flags,
    waiting.flags,
    @reached.flags,
    @reached.size,
  )
  objects = @store.values[..]
  var tasks = List.filled(min(objects.size, max_batch), Task<K> { references: [], holder: 0 })
  var first = 0, stretch = first_stretch
  spec start = self
  while first < objects.size {
    invariant @has_done(
      start,
      marked_in(waiting.flags, 0, first),
      references_of(objects, waiting.flags, first),
    )
    invariant 0 <= first
      and (first == objects.size or first % word_size == 0)
      and stretch > 0
      and stretch % word_size == 0
    invariant @only_finds(start) and @follows(start)
    invariant every slot in 0..min(first, objects.size) {
      not waiting.flags[slot] or @has_promised(objects[slot].references)
    }

    end = min(first + stretch, objects.size)
    @scan_stretch(waiting, first, end, edit tasks)
    (first, stretch) = (end, min(stretch * 2, max_batch))
  }
}

fn Tracer.covered_but_not_reached(edit self) -> Marks {
  claim @coverage.flags == old @coverage.flags and result.size == @reached.size
  claim every slot, flag in result.flags {
    flag == (@is_covered(slot) and not @reached.flags[slot])
  }

  order = @store.order
  var waiting = @reached.complement()
  var start = @coverage.first_uncovered(0)
  while start < order.size() {
    invariant every slot, flag in waiting.flags {
      flag == (not @reached.flags[slot] and (@is_covered(slot) or order.place_of(slot) >= start))
    }

    (slots, end) = uncovered_run(order, @coverage, Places { start, end: order.size() })
    spec before = waiting.flags
    for at, slot in slots {
      invariant every other, flag in waiting.flags {
        flag == (before[other] and not slots[..at].has(other))
      }

      waiting.remove(slot)
    }

    start = @coverage.first_uncovered(end)
  }

  waiting
}

// Scans the waiting objects from first up to end. The tasks are only scratch space.
fn Tracer.scan_stretch(edit self, waiting: Marks, first: Int, end: Int, edit tasks: [Task<K>]) {
  from self
  proved require 0 <= first <= end <= waiting.size
    and first % word_size == 0
    and waiting.size == @reached.size
  proved require every slot, flag in waiting.flags { @live[slot] or not flag }
  claim @has_done(
    old self,
    marked_in(waiting.flags, first, end),
    references_of(@store.values, waiting.flags, end)
      - references_of(@store.values, waiting.flags, first),
  )
  claim @only_finds(old self) and @follows(old self)
  claim every slot in first..end {
    not waiting.flags[slot] or @has_promised(@store.values[slot].references)
  }

  objects = @store.values[..]
  var long_lists = List<Int>()
  (count, scanned) = gather(objects, waiting, first, end, edit tasks, edit long_lists)
  @scanned += scanned
  @follow(tasks[..count])
  spec start = self
  for at, slot in long_lists {
    invariant @has_done(start, 0, references_at(objects, long_lists[..at]))
    invariant @only_finds(start) and @follows(start)
    invariant every earlier in long_lists[..at] { @has_promised(objects[earlier].references) }

    @add_to_batch(objects[slot].references, slot)
  }
}

// Makes a task of each waiting object from first up to end that has references, unless its list is
// long. Returns how many tasks there are, and how many objects it scanned. Whether an object has
// references is hard to predict, so there's no branch on that.
fn gather<K: Key + Ordered + Copy + Owned, V: Owned>(
  objects: [Object<K, V>],
  waiting: Marks,
  first: Int,
  end: Int,
  edit tasks: [Task<K>],
  edit long_lists: List<Int>,
) -> (Int, Int) {
  from objects
  proved require 0 <= first <= end <= waiting.size
    and first % word_size == 0
    and waiting.size == objects.size
  proved require long_lists.is_empty()
  claim 0 <= result.0 <= tasks.size
    and are_counted(objects, waiting.flags, first, end, tasks[..result.0], long_lists, result.1)
    and are_gathered(objects, waiting.flags, first, end, tasks[..result.0], long_lists)

  var count = 0, scanned = 0
  for base in first..end by word_size {
    word = waiting.word_from(base)
    for offset, object in objects[base..min(base + word_size, end)] {
      invariant 0 <= count <= tasks.size
        and are_counted(
          objects,
          waiting.flags,
          first,
          base + offset,
          tasks[..count],
          long_lists,
          scanned,
        )
        and are_gathered(objects, waiting.flags, first, base + offset, tasks[..count], long_lists)

      is_waiting = bit_in(word, offset)
      scanned += is_waiting
      size = object.references.size * is_waiting
      if size > max_list {
        long_lists.push(base + offset)
        continue
      }

      tasks[count] = Task { references: object.references, holder: base + offset }
      count += Int(size > 0)
    }
  }

  (count, scanned)
}

fn Tracer.add_to_batch(edit self, references: [Reference<K>], holder: Int) {
  from references
  proved require has_named(@store, @live, references)
  claim @has_done(old self, 0, references.size)
  claim @only_finds(old self) and @follows(old self) and @has_promised(references)

  for start in 0..references.size by max_list {
    @add_task(Task { references: references[start..].first_items(max_list), holder })
  }
}

inline fn Tracer.add_task(edit self, task: Task<K>) {
  from task
  proved require has_named(@store, @live, task.references)
  claim @has_done(old self, 0, task.references.size)
  claim @only_finds(old self) and @follows(old self) and @has_promised(task.references)

  @batch.push(task)

  if @batch.size >= @batch_limit {
    @follow_batch()
    @batch_limit = min(@batch_limit * 2, max_batch)
  }
}

fn Tracer.follow_batch(edit self) {
  claim @has_done(old self, 0, 0)
  claim @only_finds(old self) and @follows(old self) and @batch.is_empty()

  var batch = @batch.take()
  @follow(batch)
  batch.clear()
  @batch = batch
}

fn Tracer.follow(edit self, batch: [Task<K>]) {
  proved require every slot, stored in @store.keys.list {
    @live[slot] or not any_names(batch, stored.key)
  }

  claim @has_done(old self, 0, references_in(batch))
  claim @only_finds(old self)
  claim every slot, stored in @store.keys.list {
    @is_held(slot) or not any_names(batch, stored.key)
  }

  keys = @store.keys
  order = @store.order
  @followed += batch.size
  if @has_grown and @followed >= @covered_ranges.cost {
    @covered_ranges = CoveredRanges.of(edit @coverage, keys, order)
    @range_steps += @covered_ranges.steps
    (@has_grown, @followed) = (false, 0)
  }

  if batch.size <= min_part {
    @apply(scan(keys, order, @covered_ranges, @reached, @guesses, batch))
    return
  }

  all_findings = scan_in_parts(keys, order, @covered_ranges, @reached, @guesses, batch)
  spec start = self
  for at, findings in all_findings {
    invariant @has_done(start, 0, all_findings[..at].sum(each => each.references))
    invariant every earlier in all_findings[..at] { @holds_all(earlier) }

    @apply(findings)
  }
}

// Shares a batch among the cores.
inline fn scan_in_parts<K: Key + Ordered + Copy + Owned>(
  keys: Keys<K>,
  order: Order<K>,
  covered: CoveredRanges<K>,
  reached: Marks,
  guesses: [Guesses],
  batch: [Task<K>],
) -> List<Findings> {
  proved require order.is_valid(keys.list) and order.unsorted.is_empty()
  claim result.sum(findings => findings.references) == references_in(batch)
  claim every findings in result {
    every slot, stored in keys.list {
      not findings.has(order, slot) or any_names(batch, stored.key)
    }
  }

  claim every slot, stored in keys.list {
    reached.flags.get(slot) == true
      or covered.hold(stored.key)
      or not any_names(batch, stored.key)
      or any findings in result { findings.has(order, slot) }
  }

  part_size = max(batch.size.ceil_div(parts_per_batch), min_part)
  all_findings = parallel.filled_by(batch.size.ceil_div(part_size), part => {
    scan(keys, order, covered, reached, guesses, part_of(batch, part, part_size))
  })

  prove every part, findings in all_findings {
    findings.is_right(keys.list, order, covered, reached, nth_part(batch, part, part_size))
  }

  proof parts_have_the_same(batch, part_size, all_findings)
  proof parts_name_the_same(batch, part_size, all_findings.size)
  all_findings
}

inline fn part_of<K: Key + Ordered + Copy + Owned>(
  batch: [Task<K>],
  part: Int,
  part_size: Size,
) -> [Task<K>] {
  from batch
  claim identical(result, nth_part(batch, part, part_size))

  batch.chunk_up_to(part, part_size)
}

fn Tracer.apply(edit self, findings: Findings) {
  proved require every slot in 0..@reached.size {
    @live[slot] or not findings.has(@store.order, slot)
  }

  claim @has_done(old self, 0, findings.references)
  claim @only_finds(old self) and @holds_all(findings)

  @references += findings.references
  @reach_all(findings.slots)
  spec start = self
  for at, places in findings.places {
    invariant @only_finds(start)
    invariant every slot in 0..@reached.size {
      @is_covered(slot) or not any_has(findings.places[..at], @store.order.place_of(slot))
    }

    @cover(places)
  }

  for better in findings.corrections { @guesses[better.holder][better.guess] = better.label }
}

// Covers those of the places that are still uncovered.
fn Tracer.cover(edit self, places: Places) {
  proved require every slot in 0..@reached.size {
    @live[slot] or not places.has(@store.order.place_of(slot))
  }

  claim @has_done(old self, 0, 0)
  claim @only_finds(old self)
  claim every slot in 0..@reached.size {
    @is_covered(slot) or not places.has(@store.order.place_of(slot))
  }

  var start = @coverage.first_uncovered(places.start)
  while start < places.end {
    invariant @only_finds(old self) and places.start <= start
    invariant every place in places.start..start { @coverage.has(place) }

    (slots, end) = uncovered_run(@store.order, @coverage, Places { start, end: places.end })
    @cover_run(slots, Places { start, end })
    start = @coverage.first_uncovered(end)
  }
}

// Covers some places in one block. A sample of their slots is reached now, and the others later.
inline fn Tracer.cover_run(edit self, slots: [Int], places: Places) {
  from slots
  proved require @store.order.is_run(slots, places.start, places.end)
  proved require every slot in slots { @live.get(slot) == true }
  claim @has_done(old self, 0, 0)
  claim @only_finds(old self)
  claim every place in 0..@coverage.size {
    @coverage.flags[place] == ((old @coverage).flags[place] or places.has(place))
  }

  @coverage.cover(places.start, places.end)
  @has_grown = true
  if slots.size > 1 { @backlog.push(slots) }
  spec start = self
  for at in 0..slots.size by sample_spacing {
    invariant @has_done(old self, 0, 0)
    invariant @only_finds(start) and (at == 0 or slots.is_empty() or @reached.flags[slots[0]])

    @reach(slots[at])
  }
}

// Returns the uncovered slots at the start of some places, and the place after them. Each block
// ends with a vacant place, so they're all in one block.
fn uncovered_run<K: Key + Ordered + Copy + Owned>(
  order: Order<K>,
  coverage: Coverage,
  places: Places,
) -> ([Int], Int) {
  from order
  proved require order.has_places()
  claim places.start <= result.1 <= places.end and order.is_run(result.0, places.start, result.1)
  claim every place in places.start..result.1 { not coverage.has(place) }

  end = coverage.first_covered(places.start, places.end)
  order.first_run(Places { start: places.start, end })
}

inline fn Tracer.reach_all(edit self, slots: [Int]) {
  proved require every slot in slots { not (0 <= slot < @reached.size) or @live[slot] }
  claim @has_done(old self, 0, 0)
  claim @only_finds(old self) and every slot in slots { @reached.flags.get(slot) == true }

  for at, slot in slots {
    invariant @only_finds(old self)
      and every earlier in slots[..at] { @reached.flags.get(earlier) == true }

    @reach(slot)
  }
}

fn Tracer.reach(edit self, slot: Int) {
  proved require not (0 <= slot < @reached.size) or @live[slot]
  claim @has_done(old self, 0, 0)
  claim @only_finds(old self) and @reached.flags.get(slot) == true

  if @reached.has(slot) { return }
  @reached.add(slot)
  @queue.push_back(slot)
  proof one_more_adds_its_own(@store.values, (old @reached).flags, slot, @reached.size)
}

// Whether these slots include every one that their own objects name.
pub spec fn is_self_contained<K: Key + Ordered + Copy + Owned, V: Owned>(
  store: View<K, Object<K, V>>,
  slots: [Bool],
) -> Bool {
  slots.size == store.values.size and every holder, object in store.values {
    not slots[holder] or has_named(store, slots, object.references)
  }
}

// Whether these slots include every one whose key the references name.
pub spec fn has_named<K: Key + Ordered + Copy + Owned, V: Owned>(
  store: View<K, Object<K, V>>,
  slots: [Bool],
  references: [Reference<K>],
) -> Bool {
  every slot, stored in store.keys.list {
    slots.get(slot) == true or not names(references, stored.key)
  }
}

// Whether they include every one that a root names, unless that root is listed.
pub spec fn have_rooted<K: Key + Ordered + Copy + Owned, V: Owned>(
  store: View<K, Object<K, V>>,
  slots: [Bool],
  roots: Roots<K>,
) -> Bool {
  every at, references in roots.open.values() {
    roots.leaves_out(at) or has_named(store, slots, references)
  }
}

// Whether they include every one whose key is outside the span, if there is one.
pub spec fn have_outside<K: Key + Ordered + Copy + Owned, V: Owned>(
  store: View<K, Object<K, V>>,
  slots: [Bool],
  within: Reference<K>?,
) -> Bool {
  span = within else return true
  every slot, stored in store.keys.list { slots.get(slot) == true or span.contains(stored.key) }
}

// How many references the roots before this end have, unless they're listed.
pub spec fn open_references<K: Key + Ordered + Copy + Owned>(roots: Roots<K>, end: Int) -> Int {
  decreases end

  if end <= 0 { return 0 }
  own = if not roots.leaves_out(end - 1) and roots.open.values().get(end - 1) is some(references) {
    references.size
  } else {
    0
  }

  open_references(roots, end - 1) + own
}

// How many references the marked objects before this end have.
pub spec fn references_of<K: Key + Ordered + Copy + Owned, V: Owned>(
  objects: [Object<K, V>],
  marked: [Bool],
  end: Int,
) -> Int {
  decreases end

  if end <= 0 { return 0 }
  own = if marked.get(end - 1) == true and objects.get(end - 1) is some(object) {
    object.references.size
  } else {
    0
  }

  references_of(objects, marked, end - 1) + own
}
