// A map that can be read in key order. The values stay in the order that they arrived, which is
// roughly that of the memory that they own, so a pass over all of them reads memory in sequence.

part proofs/pairs

import parallel
import ./keys { Keys, Stored, are_ascending, are_strictly_sorted, can_be_sorted, is_transitive }
import ./order { BlockSize, Order, Renumbering, Places, default_block_size, max_unsorted }
import ./sweep { Sweep }

// How many values ahead of a range read are fetched into the cache.
const read_ahead = 32

// Removing one slot from the order takes about as long as renumbering this many blocks.
const blocks_per_removal = 8

// This many removals are never worth starting another core for.
const few_removals = 16

pub type Store<K: Key + Ordered + Copy + Owned, V: Owned> {
  pub readonly keys: Keys<K>,
  // The value of the key in each slot.
  pub readonly values: List<V>,
  pub readonly order: Order<K>,
  // The most values that it has had since it last gave memory back.
  peak: Size,
}
  claim @values.size == @keys.size and @order.is_valid(@keys.list)

// Tests pass a small block size.
pub fn Store.new(block_size: BlockSize = default_block_size) -> Store<K, V> {
  claim result.values.is_empty()

  Store { keys: Keys.new(), values: [], order: Order.new(block_size), peak: 0 }
}

pub fn Store.get(self, key: K) -> edit V? {
  slot = try @keys.slot_of(key)
  @values[slot]
}

// Stores a value, and returns the one that it replaces, if any.
pub fn Store.put(edit self, take key: K, take value: V) -> ignorable V? {
  if @keys.find_or_add(key) is some(slot) { return replace(edit @values[slot], value) }

  @values.push(value)
  proof @order.lacks_only_the_new(old @keys.list, @keys.list)
  @order.add(@keys, @values.size - 1)
  none
}

pub fn Store.remove(edit self, key: K) -> ignorable V? {
  slot = try @keys.slot_of(key)
  @order.swap_remove(@keys, slot)
  @keys.swap_remove(slot)
  value = @values.swap_remove(slot)
  @release_spare_memory(@values.size + 1)
  value
}

// Gives every slot a place in the order.
pub fn Store.sort(edit self) {
  claim @order.unsorted.is_empty()
    and identical(@keys, old @keys)
    and identical(@values, old @values)

  @order.sort(@keys)
}

// What a store has, with every slot in its place in the order.
pub type View<K: Key + Ordered + Copy + Owned, V: Owned> {
  pub readonly keys: read Keys<K>,
  pub readonly values: [V],
  pub readonly order: read Order<K>,
}
  claim @values.size == @keys.size and @order.is_valid(@keys.list) and @order.unsorted.is_empty()

// Calls a function with a view of the store. A reader can't sort the store's own order, so if any
// slots are unsorted, it sorts a copy.
pub inline fn Store.with_view<K, V, R: Owned>(self, use: fn(View<K, V>) -> R) -> R {
  if @order.unsorted.is_empty() {
    return use(View { keys: @keys, values: @values, order: @order })
  }

  var order = copy @order
  order.sort(@keys)
  use(View { keys: @keys, values: @values, order })
}

// Carries out a sweep, and calls `meanwhile` once. In a large sweep, that's while another core
// removes the keys.
pub fn Store.sweep(edit self, sweep: Sweep, meanwhile: nonblocking fn()) {
  require sweep.kept.size == @values.size
  claim sweep.turns(old @keys.list, @keys.list) and sweep.turns(old @values, @values)

  sweep_keys(edit @keys, edit @order, sweep, meanwhile)
  sweep.apply(edit @values)
  @release_spare_memory(sweep.kept.size)
}

// Carries out a sweep, and returns the keys and values that it takes out, in key order.
pub fn Store.take_out(edit self, sweep: Sweep) -> List<(K, V)> {
  require sweep.kept.size == @values.size
  claim sweep.turns(old @keys.list, @keys.list) and sweep.turns(old @values, @values)
  claim result.size == sweep.freed.size
  claim are_pairs_of(result, old @keys.list, old @values, sweep.kept.flags)
  claim every j in 0..result.size {
    every i in 0..j { result[i].0 < result[j].0 }
  }

  proof sweep.removals_are_freed()
  var pairs = sweep.take_out(@keys, edit @values)
  prove pairs.all_distinct(pair => pair.0)
  prove are_pairs_of(pairs, old @keys.list, old @values, sweep.kept.flags)
  sweep_keys(edit @keys, edit @order, sweep, () => {})
  @release_spare_memory(sweep.kept.size)
  proof can_be_sorted(pairs)
  pairs.sort_by(pair => pair.0)
  proof are_strictly_sorted(pairs)
  pairs
}

// Whether these are the keys and values of just the slots that aren't kept.
pub spec fn are_pairs_of<K: Key + Ordered + Copy + Owned, V: Owned>(
  pairs: [(K, V)],
  keys: [Stored<K>],
  values: [V],
  kept: [Bool],
) -> Bool {
  keys.size == kept.size
    and values.size == kept.size
    and (every slot, flag in kept {
      flag or any pair in pairs { pair.0 == keys[slot].key }
    })
    and every pair in pairs {
      any slot, flag in kept {
        not flag and pair.0 == keys[slot].key and identical(pair.1, values[slot])
      }
    }
}

fn sweep_keys<K: Key + Ordered + Copy + Owned>(
  edit keys: Keys<K>,
  edit order: Order<K>,
  sweep: Sweep,
  meanwhile: nonblocking fn(),
) {
  proved require keys.size == sweep.kept.size and order.is_valid(keys.list)
  claim sweep.turns(old keys.list, keys.list) and order.is_valid(keys.list)

  if sweep.freed.size <= few_removals + order.blocks.size / blocks_per_removal {
    meanwhile()
    for at, slot in sweep.removals {
      invariant sweep.has_begun(at, old keys.list, keys.list) and order.is_valid(keys.list)

      proof sweep.one_removal(at)
      order.swap_remove(keys, slot)
      keys.swap_remove(slot)
    }
  } else {
    order.sort(keys)
    spec renumbering = Renumbering {
      before: keys.list,
      after: sweep.origins.map(origin => keys.list[origin]),
      new_slots: range_list(0, keys.size).map(slot => sweep.destination(slot)),
    }

    order.renumber(slot => sweep.new_slot(slot), proof_only(renumbering))
    _ = parallel.both_complete(meanwhile, () => { remove_keys(edit keys, sweep) })
  }
}

fn remove_keys<K: Key + Ordered + Copy + Owned>(edit keys: Keys<K>, sweep: Sweep) {
  proved require keys.size == sweep.kept.size
  claim sweep.turns(old keys.list, keys.list)

  for at, slot in sweep.removals {
    invariant sweep.has_begun(at, old keys.list, keys.list)

    proof sweep.one_removal(at)
    keys.swap_remove(slot)
  }
}

pub fn Store.value_in(self, slot: Int) -> edit V { @values[slot] }

fn Store.release_spare_memory(edit self, earlier_size: Size) {
  claim identical(@values, old @values) and identical(@keys.list, old @keys.list)

  @peak = max(@peak, earlier_size)
  if @values.size >= @peak / 4 { return }

  @keys.shrink_to_fit()
  @values.shrink_to_fit()
  @peak = @values.size
}

// An iterator over the keys in a range, and their values, in key order. It has to own nothing, or
// a caller couldn't use one twice without writing `copy`.
pub type Pairs<K: Key + Ordered + Copy + Owned, V: Owned> {
  // The slots that come next.
  run: [Int],
  values: [V],
  store: read Store<K, V>,
  // The places that are left after the run.
  rest: Places,
  // The range's unsorted slots that are left, by their indexes among those. The one with the least
  // key is last. The others aren't sorted until they're needed, in case the caller stops early.
  late: [u16; max_unsorted] = [0; max_unsorted],
  late_count: Int = 0,
  is_late_sorted: Bool = false,
  // The place that the least of those belongs before, or else the end of the range. It's none when
  // one has just been taken.
  pause: Int? = none,
}
  claim identical(@values, @store.values[..])
    and @rest.start >= 0
    and 0 <= @late_count <= max_unsorted
  claim @store.can_merge(@late[..@late_count], @rest.end)
  claim if @is_late_sorted { @store.are_descending(@late[..@late_count]) }
  claim if @pause is some(pause) { @store.is_pause(@late[..@late_count], @rest.end, pause) }
  claim @store.comes_first(@run, @rest, @late[..@late_count])

// Returns an iterator over the keys from low to high, including both.
pub fn Store.between(self, low: K, high: K) -> Pairs<K, V> {
  from self
  claim every key: K {
    identical(result.left_at(key), if low <= key <= high { @get(key) } else { none })
  }

  var pairs = Pairs {
    run: [],
    values: @values,
    store: self,
    rest: @order.places_between(@keys, low, high),
  }

  pairs.late_count = @find_late(low, high, edit pairs.late)
  proof @range_can_merge(pairs.late[..pairs.late_count], pairs.rest, low, high)
  @move_least_last(edit pairs.late[..pairs.late_count])
  pairs.pause = @find_pause(pairs.late[..pairs.late_count], pairs.rest.end)
  prove every slot, stored in @keys.list { pairs.has_left(slot) == (low <= stored.key <= high) }
  pairs
}

// Writes the indexes of the unsorted slots whose keys are in the range, and returns their number.
inline fn Store.find_late(self, low: K, high: K, edit late: [u16; max_unsorted]) -> Int {
  claim 0 <= result <= max_unsorted and @are_late(late[..result])
  claim every slot, stored in @keys.list {
    @is_late(late[..result], slot) == (@order.unsorted.has(slot) and low <= stored.key <= high)
  }

  @order.groups.find(@keys, @order.unsorted, low, high, edit late)
}

inline fn Store.move_least_last(self, edit late: [u16]) {
  proved require @are_late(late)
  claim @are_late(late) and @ends_with_least(late)
  claim every slot: Int { @is_late(late, slot) == @is_late(old late, slot) }

  if late.is_empty() { return }
  var least = 0
  for at in 1..late.size {
    invariant 0 <= least < at and every index in late[..at] { not @is_less(index, late[least]) }

    if @is_late_less(late[at], late[least]) { least = at }
  }

  late.swap(least, late.size - 1)
}

fn Store.sort_late(self, edit late: [u16]) {
  proved require @are_late(late)
  claim @are_late(late) and @are_descending(late)
  claim every slot: Int { @is_late(late, slot) == @is_late(old late, slot) }

  proof @late_keys_are_an_order(late)
  prove is_strict_weak_order(late, (a, b) => @is_late_less(b, a))
  late.sort_with((a, b) => @is_late_less(b, a))
  prove @are_late(late) and late.sorted((a, b) => @is_late_less(b, a))
}

fn Store.is_late_less(self, first: u16, second: u16) -> Bool {
  require first < @order.unsorted.size and second < @order.unsorted.size
  claim result == @is_less(first, second)

  @keys.is_less(@order.unsorted[first], @order.unsorted[second])
}

// Returns the place that the last of these belongs before, or else the end.
fn Store.find_pause(self, late: [u16], end: Int) -> Int {
  proved require @are_late(late) and @ends_with_least(late)
  claim @is_pause(late, end, result)

  if late.is_empty() { return end }
  key = @keys.at(@order.unsorted[late[late.size - 1]])
  @order.places_between(@keys, key, key).start
}

pub Pairs<K, V> is Iterator {
  inline fn next(edit self) -> (read K, read V)? {
    // It takes out the least key that's left, along with its value, and leaves all the others.
    claim if result is some((key, value)) {
      identical((old self).left_at(key), some(value))
        and every other: K {
          if other <= key {
            @left_at(other) is none
          } else {
            identical(@left_at(other), (old self).left_at(other))
          }
        }
        and every other: K { other >= key or (old self).left_at(other) is none }
    } else {
      every key: K { (old self).left_at(key) is none and @left_at(key) is none }
    }

    if @run.is_empty() and not @start_run() { return none }

    slot = @take_from_run()
    (@store.keys.at(slot), @values[slot])
  }
}

inline fn Pairs.take_from_run(edit self) -> Int {
  claim identical(@store, old @store)
    and 0 <= result < @store.keys.size
    and (old self).has_left(result)
  claim every slot, stored in @store.keys.list {
    @has_left(slot) == ((old self).has_left(slot) and slot != result)
      and (not @has_left(slot) or @store.keys.list[result].key < stored.key)
  }

  slot = @run[0]
  if @run.size > read_ahead { @values.prefetch(@run[read_ahead]) }
  @run = @run[1..]
  slot
}

// Returns false if there are no slots left.
fn Pairs.start_run(edit self) -> Bool {
  proved require @run.is_empty()
  claim identical(@store, old @store)
  claim every slot in 0..@store.keys.size {
    @has_left(slot) == (old self).has_left(slot) and (result or not @has_left(slot))
  }

  store = @store
  proof store.order.lays_out(store.keys.list)
  pause = @next_pause()
  while @rest.start < pause {
    invariant @run.is_empty() and @rest.start >= 0 and @rest.end == old @rest.end

    (run, end) = store.order.first_run(Places { start: @rest.start, end: pause })
    proof store.run_comes_first(run, @rest, end, @late[..@late_count], pause)
    @rest.start = end
    if not run.is_empty() {
      for slot in run.first_items(read_ahead) { @values.prefetch(slot) }
      @run = run
      return true
    }
  }

  if @late_count == 0 { return false }
  proof store.least_comes_first(@rest, @late[..@late_count], pause)
  @late_count -= 1
  at = Int(@late[@late_count])
  @run = store.order.unsorted[at..at + 1]
  @pause = none
  true
}

inline fn Pairs.next_pause(edit self) -> Int {
  claim @pause == result and identical(@store, old @store)
  claim every slot: Int { @has_left(slot) == (old self).has_left(slot) }

  if @pause is some(pause) { return pause }
  if not @is_late_sorted {
    @store.sort_late(edit @late[..@late_count])
    @is_late_sorted = true
  }

  pause = @store.find_pause(@late[..@late_count], @rest.end)
  @pause = pause
  pause
}

// The value that it will give for a key, or none if it won't give that key.
pub spec fn Pairs.left_at(self, key: K) -> V? {
  slot = try @store.keys.list.find_where(stored => stored.key == key)
  if @has_left(slot) { @store.values[slot] } else { none }
}

spec fn Pairs.has_left(self, slot: Int) -> Bool {
  @run.has(slot)
    or @rest.has(@store.order.place_of(slot))
    or @store.is_late(@late[..@late_count], slot)
}
