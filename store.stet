// A map that can be read in key order. The values stay in the order that they arrived, which is
// roughly that of the memory that they own, so a pass over all of them reads memory in sequence.

import parallel
import ./keys { Keys }
import ./order { BlockSize, Order, Renumbering, Span, default_block_size, max_batch }
import ./sweep { Sweep }

// How many values ahead of a range read are fetched into the cache.
const read_ahead = 32

// Removing one slot from the order takes about as long as renumbering this many blocks.
const blocks_per_removal = 8

// This many removals are never worth starting another core for.
const few_removals = 16

pub type Store<K: Key + Ordered + Copy + Owned, V: Owned> {
  pub readonly keys: Keys<K>,
  // The value of the key in each slot.
  pub readonly values: List<V>,
  pub readonly order: Order<K>,
  // The most values that it has had since it last gave memory back.
  peak: Size,
}
  claim @values.size == @keys.size and @order.is_valid(@keys.list)

// Tests pass a small block size.
pub fn Store.new(block_size: BlockSize = default_block_size) -> Store<K, V> {
  claim result.values.is_empty()

  Store { keys: Keys.new(), values: [], order: Order.new(block_size), peak: 0 }
}

pub fn Store.get(self, key: K) -> edit V? {
  slot = try @keys.slot_of(key)
  @values[slot]
}

// Stores a value, and returns the one that it replaces, if any.
pub fn Store.put(edit self, take key: K, take value: V) -> ignorable V? {
  if @keys.find_or_add(key) is some(slot) { return replace(edit @values[slot], value) }

  @values.push(value)
  proof @order.lacks_only_the_new(old @keys.list, @keys.list)
  @order.add(@keys, @values.size - 1)
  none
}

pub fn Store.remove(edit self, key: K) -> ignorable V? {
  slot = try @keys.slot_of(key)
  @order.swap_remove(@keys, slot)
  @keys.swap_remove(slot)
  value = @values.swap_remove(slot)
  @release_spare_memory(@values.size + 1)
  value
}

// Gives every slot a place in the order.
pub fn Store.sort(edit self) {
  claim @order.unsorted.is_empty()
    and identical(@keys, old @keys)
    and identical(@values, old @values)

  @order.sort(@keys)
}

// Carries out a sweep, and calls `meanwhile` once. In a large sweep, that's while another core
// removes the keys.
pub fn Store.sweep(edit self, sweep: Sweep, meanwhile: nonblocking fn()) {
  require sweep.kept.size == @values.size
  claim sweep.turns(old @keys.list, @keys.list) and sweep.turns(old @values, @values)

  earlier_size = @values.size
  if sweep.freed.size <= few_removals + @order.blocks.size / blocks_per_removal {
    meanwhile()
    for at, slot in sweep.removals {
      invariant sweep.has_begun(at, old @keys.list, @keys.list) and @order.is_valid(@keys.list)

      proof sweep.one_removal(at)
      @order.swap_remove(@keys, slot)
      @keys.swap_remove(slot)
    }
  } else {
    @sort()
    proof sweep.origins_are_kept()
    spec renumbering = Renumbering {
      before: @keys.list,
      after: sweep.origins.map(origin => @keys.list[origin]),
      new_slots: range_list(0, @keys.size).map(slot => sweep.destination(slot)),
    }

    prove every slot in 0..sweep.size { renumbering.new_slots[sweep.origins[slot]] == slot }
    @order.renumber(slot => sweep.new_slot(slot), proof_only(renumbering))
    edit keys = @keys
    _ = parallel.both_complete(meanwhile, () => { remove_keys(edit keys, sweep) })
    prove identical(keys.list, renumbering.after)
  }

  sweep.apply(edit @values)
  @release_spare_memory(earlier_size)
}

fn remove_keys<K: Key + Ordered + Copy + Owned>(edit keys: Keys<K>, sweep: Sweep) {
  proved require keys.size == sweep.kept.size
  claim sweep.turns(old keys.list, keys.list)

  for at, slot in sweep.removals {
    invariant sweep.has_begun(at, old keys.list, keys.list)

    proof sweep.one_removal(at)
    keys.swap_remove(slot)
  }
}

pub fn Store.value_in(self, slot: Int) -> edit V { @values[slot] }

fn Store.release_spare_memory(edit self, earlier_size: Size) {
  claim identical(@values, old @values) and identical(@keys.list, old @keys.list)

  @peak = max(@peak, earlier_size)
  if @values.size >= @peak / 4 { return }

  @keys.shrink_to_fit()
  @values.shrink_to_fit()
  @peak = @values.size
}

// An iterator over the keys in a range, and their values, in key order. It has to own nothing, or
// a caller couldn't use one twice without writing `copy`.
pub type Pairs<K: Key + Ordered + Copy + Owned, V: Owned> {
  // The slots that come next.
  run: [Int],
  values: [V],
  store: read Store<K, V>,
  // The places that are left after the run.
  rest: Span,
  // The range's unsorted slots that are left, by their indexes among those. The one with the least
  // key is last. The others aren't sorted until they're needed, in case the caller stops early.
  late: [u16; max_batch] = [0; max_batch],
  late_count: Int = 0,
  is_late_sorted: Bool = false,
  // The place that the least of those belongs before, or else the end of the range. It's none when
  // one has just been taken.
  pause: Int? = none,
}

// Returns an iterator over the keys from low to high, including both.
pub fn Store.between(self, low: K, high: K) -> Pairs<K, V> {
  from self

  var pairs = Pairs {
    run: [],
    values: @values,
    store: self,
    rest: @order.span_of(@keys, low, high),
  }

  var count = 0
  for at, slot in @order.unsorted {
    key = @keys.at(slot)
    pairs.late[count] = u16(at)
    count += Int((low <= key) & (key <= high))
  }

  pairs.late_count = count
  if count > 0 {
    var least = 0
    for at in 1..count {
      if @late_key(pairs.late[at]) < @late_key(pairs.late[least]) { least = at }
    }

    pairs.late.swap(least, count - 1)
  }

  pairs.pause = pairs.find_pause()
  pairs
}

fn Store.late_key(self, at: u16) -> read K { @keys.at(@order.unsorted[at]) }

pub Pairs<K, V> is Iterator {
  inline fn next(edit self) -> (read K, read V)? {
    if @run.is_empty() and not @start_run() { return none }

    slot = @run[0]
    if @run.size > read_ahead { @values.prefetch(@run[read_ahead]) }
    @run = @run[1..]
    (@store.keys.at(slot), @values[slot])
  }
}

// Returns false if there are no slots left.
fn Pairs.start_run(edit self) -> Bool {
  store = @store
  if @pause is none and not @is_late_sorted {
    @late[..@late_count].sort_with((a, b) => store.late_key(b) < store.late_key(a))
    @is_late_sorted = true
  }

  pause = @pause else @find_pause()
  @pause = pause
  while @rest.start < pause {
    (run, end) = store.order.first_run(Span { start: @rest.start, end: pause })
    @rest.start = end
    if not run.is_empty() {
      for slot in run.first_items(read_ahead) { @values.prefetch(slot) }
      @run = run
      return true
    }
  }

  if @late_count == 0 { return false }
  @late_count -= 1
  at = Int(@late[@late_count])
  @run = store.order.unsorted[at..at + 1]
  @pause = none
  true
}

fn Pairs.find_pause(self) -> Int {
  if @late_count == 0 { return @rest.end }
  key = @store.late_key(@late[@late_count - 1])
  @store.order.span_of(@store.keys, key, key).start
}
