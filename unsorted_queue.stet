// The unsorted slots in a range, which it gives out in key order. It owns no memory, so that an
// iterator can hold one.

import ./keys { Keys, Stored }
import ./order { Order, max_unsorted }

pub type UnsortedQueue<K: Key + Ordered + Copy + Owned> {
  pub readonly keys: read Keys<K>,
  // All of the order's unsorted slots.
  unsorted: [Int],
  // The slots that are left, by their indexes among those. An index is a quarter of the size of a
  // slot, and every read has to fill this array.
  indexes: [u16; max_unsorted] = [0; max_unsorted],
  pub readonly size: Int = 0,
  // The indexes from here on are those of the least keys, with the very least last. At first that's
  // just one. The others aren't sorted until they're needed, in case the caller stops early.
  sorted_from: Int = 0,
}
  claim 0 <= @sorted_from <= @size <= max_unsorted
  claim are_indexes(@indexes[..@size], @unsorted, @keys.list)
  claim end_in_order(@indexes[..@size], @sorted_from, @unsorted, @keys.list)

// Returns a queue of the unsorted slots whose keys are from low to high, including both.
internal inline fn UnsortedQueue.between(
  keys: Keys<K>,
  order: Order<K>,
  low: K,
  high: K,
) -> UnsortedQueue<K> {
  from keys, order
  proved require order.is_valid(keys.list)
  claim identical(result.keys, keys)
  claim every slot, stored in keys.list {
    result.has(slot) == (order.unsorted.has(slot) and low <= stored.key <= high)
  }

  var queue = UnsortedQueue { keys, unsorted: order.unsorted }
  queue.size = order.groups.find(keys, order.unsorted, low, high, edit queue.indexes)
  move_least_last(edit queue.indexes[..queue.size], order.unsorted, keys)
  queue.sorted_from = max(queue.size - 1, 0)
  queue
}

// Returns the slot that has the least key, or none if the queue is empty.
pub inline fn UnsortedQueue.least(edit self) -> Int? {
  claim identical(@keys, old @keys) and @size == old @size
  claim every slot: Int { @has(slot) == (old self).has(slot) }
  claim if result is some(slot) { @size > 0 and @is_least(slot) } else { @size == 0 }

  if @size == 0 { return none }
  @find_least()
  @unsorted[@indexes[@size - 1]]
}

// Takes that slot out, and returns it as a run of one.
pub inline fn UnsortedQueue.pop(edit self) -> [Int] {
  require @size > 0
  claim identical(@keys, old @keys) and result.size == 1 and (old self).is_least(result[0])
  claim every slot: Int { @has(slot) == ((old self).has(slot) and slot != result[0]) }

  @find_least()
  @size -= 1
  at = Int(@indexes[@size])
  @unsorted[at..at + 1]
}

// Sorts the indexes, unless the last is known to be that of the least key.
inline fn UnsortedQueue.find_least(edit self) {
  proved require @size > 0
  claim identical(@keys, old @keys) and @size == old @size and @sorted_from < @size
  claim every slot: Int { @has(slot) == (old self).has(slot) }

  if @sorted_from < @size { return }
  sort_least_last(edit @indexes[..@size], @unsorted, @keys)
  @sorted_from = 0
}

inline fn move_least_last<K: Key + Ordered + Copy + Owned>(
  edit indexes: [u16],
  unsorted: [Int],
  keys: Keys<K>,
) {
  proved require are_indexes(indexes, unsorted, keys.list)
  claim are_indexes(indexes, unsorted, keys.list)
  claim end_in_order(indexes, max(indexes.size - 1, 0), unsorted, keys.list)
  claim every slot: Int {
    lists(indexes, unsorted, slot) == lists(old indexes, unsorted, slot)
  }

  if indexes.is_empty() { return }
  var least = 0, least_key: read K = keys.at(unsorted[indexes[0]])
  for at in 1..indexes.size {
    invariant 0 <= least < at and least_key == keys.list[unsorted[indexes[least]]].key
    invariant every index in indexes[..at] { least_key <= keys.list[unsorted[index]].key }

    key = keys.at(unsorted[indexes[at]])
    if key < least_key { (least, least_key) = (at, key) }
  }

  indexes.swap(least, indexes.size - 1)
}

fn sort_least_last<K: Key + Ordered + Copy + Owned>(
  edit indexes: [u16],
  unsorted: [Int],
  keys: Keys<K>,
) {
  proved require are_indexes(indexes, unsorted, keys.list)
  claim are_indexes(indexes, unsorted, keys.list) and end_in_order(indexes, 0, unsorted, keys.list)
  claim every slot: Int {
    lists(indexes, unsorted, slot) == lists(old indexes, unsorted, slot)
  }

  proof keys_are_an_order(indexes, unsorted, keys.list)
  prove is_strict_weak_order(indexes, (a, b) => has_lesser_key(b, a, unsorted, keys))
  indexes.sort_with((a, b) => has_lesser_key(b, a, unsorted, keys))
  proof reordered_are_the_same(old indexes, indexes, unsorted, keys.list)
  prove indexes.sorted((a, b) => has_lesser_key(b, a, unsorted, keys))
}

// Whether the slot at one index has a lesser key than the slot at another.
fn has_lesser_key<K: Key + Ordered + Copy + Owned>(
  first: u16,
  second: u16,
  unsorted: [Int],
  keys: Keys<K>,
) -> Bool {
  require first < unsorted.size and second < unsorted.size
  require 0 <= unsorted[first] < keys.size and 0 <= unsorted[second] < keys.size
  claim result == (keys.list[unsorted[first]].key < keys.list[unsorted[second]].key)

  keys.is_less(unsorted[first], unsorted[second])
}

// Whether the slot is still in the queue.
pub spec fn UnsortedQueue.has(self, slot: Int) -> Bool { lists(@indexes[..@size], @unsorted, slot) }

// Whether it's in the queue, and no other there has a lesser key.
pub spec fn UnsortedQueue.is_least(self, slot: Int) -> Bool {
  0 <= slot < @keys.size
    and @has(slot)
    and every other, stored in @keys.list { not @has(other) or @keys.list[slot].key <= stored.key }
}

spec fn lists(indexes: [u16], unsorted: [Int], slot: Int) -> Bool {
  any index in indexes { unsorted.get(index) == slot }
}

// Whether each index is that of a slot that has a key, and no index or slot is repeated.
spec fn are_indexes<K: Key + Ordered + Copy + Owned>(
  indexes: [u16],
  unsorted: [Int],
  keys: [Stored<K>],
) -> Bool {
  indexes.all_distinct(index => index)
    and (every index in indexes { index < unsorted.size })
    and unsorted.all_distinct(slot => slot)
    and every slot in unsorted { 0 <= slot < keys.size }
}

// Whether each index from start on has a key that's no greater than those of the ones before it.
spec fn end_in_order<K: Key + Ordered + Copy + Owned>(
  indexes: [u16],
  start: Int,
  unsorted: [Int],
  keys: [Stored<K>],
) -> Bool {
  require 0 <= start, are_indexes(indexes, unsorted, keys)

  every j in start..indexes.size {
    every i in 0..j {
      keys[unsorted[indexes[j]]].key <= keys[unsorted[indexes[i]]].key
    }
  }
}

proof fn keys_are_an_order<K: Key + Ordered + Copy + Owned>(
  indexes: [u16],
  unsorted: [Int],
  keys: [Stored<K>],
) {
  require are_indexes(indexes, unsorted, keys)
  claim is_strict_weak_order(indexes, (a, b) => keys[unsorted[b]].key < keys[unsorted[a]].key)
}

proof fn reordered_are_the_same<K: Key + Ordered + Copy + Owned>(
  before: [u16],
  after: [u16],
  unsorted: [Int],
  keys: [Stored<K>],
) {
  require are_indexes(before, unsorted, keys), is_permutation(after, before)
  claim are_indexes(after, unsorted, keys)
  claim every slot: Int {
    lists(after, unsorted, slot) == lists(before, unsorted, slot)
  }
}
