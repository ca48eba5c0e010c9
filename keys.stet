// Numbers the stored keys from 0, with no gaps, and finds a key's number by its hash. That number
// is its *slot*. Slots are given out in the order that keys arrive, and say nothing about key
// order.

// A Set has room for fewer than 2^32 keys, and a collector is limited only by memory.
const default_table_size = 1 << 31

type TableSize = Int where 1 <= it <= default_table_size

// A proof's list can hold texts of any length. In this record, a key keeps the limits of real ones.
pub data Stored<K> { key: K }

pub type Keys<K: Key + Ordered + Copy + Owned> {
  first: Set<K>,
  // These are used only while the first is full. All but the last are full too, and none is empty.
  overflow: List<Set<K>>,
  table_size: TableSize,
  pub readonly size: Size,
  // The key in each slot, which is all that other modules' proofs know about the tables.
  pub readonly list: ProofOnly<List<Stored<K>>>,
}
  claim @list.size == @size and are_distinct(@list)
  claim tables_hold(@first, @overflow, @table_size, @list)

// Tests pass a small table size.
pub fn Keys.new(table_size: TableSize = default_table_size) -> Keys<K> {
  claim result.size == 0

  Keys { first: Set(), overflow: [], table_size, size: 0, list: proof_only([]) }
}

pub inline fn Keys.at(self, slot: Int) -> read K {
  claim 0 <= slot < @size and result == @list[slot].key

  if slot < @first.size { return @first.key_at(slot) }
  @overflow_at(slot)
}

fn Keys.overflow_at(self, slot: Int) -> read K {
  proved require slot >= @first.size
  claim slot < @size and result == @list[slot].key

  @overflow[slot / @table_size - 1].key_at(slot % @table_size)
}

// Whether the key in one slot is less than the key in another.
pub fn Keys.is_less(self, first: Int, second: Int) -> Bool {
  require 0 <= first < @size and 0 <= second < @size
  claim result == (@list[first].key < @list[second].key)

  // A sort is only proved to work if its comparison returns.
  claim never panics

  @at(first) < @at(second)
}

internal fn Keys.in_key_order(self, take slots: List<Int>) -> List<Int> {
  proved require slots.all_distinct(slot => slot) and every slot in slots { 0 <= slot < @size }
  claim are_ascending(@list, result)
  claim every slot: Int { result.has(slot) == (old slots).has(slot) }

  if slots.size < 2 { return slots }

  // Sorting by `@at(slot)` can't be proved for a key that has a `where`, such as a date, since a
  // sort's key function has to be known to return. Comparing with `is_less` is up to 3 times
  // slower.
  var pairs = List<(read K, Int)>()
  pairs.reserve_exact(slots.size)
  for at, slot in slots {
    invariant pairs.size == at
      and every earlier, pair in pairs { pair.1 == slots[earlier] and pair.0 == @list[pair.1].key }

    pairs.push((@at(slot), slot))
  }

  prove pairs.all_distinct(pair => pair.0)
  proof can_be_sorted(pairs)
  pairs.sort_by(pair => pair.0)
  prove every pair in pairs { 0 <= pair.1 < @size and pair.0 == @list[pair.1].key }
  proof are_strictly_sorted(pairs)
  pairs.map(pair => pair.1)
}

pub fn Keys.slot_of(self, key: K) -> Int? {
  claim is_slot_of(@list, key, result)

  if @first.position(key) is some(slot) { return slot }
  for number, table in @overflow {
    invariant every slot in 0..min((number + 1) * @table_size, @size) { @list[slot].key != key }

    if table.position(key) is some(at) { return (number + 1) * @table_size + at }
  }

  none
}

// Returns the key's slot if it has one. Otherwise it gives the key the next slot, and returns none.
pub fn Keys.find_or_add(edit self, take key: K) -> Int? {
  claim is_slot_of(old @list, old key, result)
  claim identical(
    @list,
    if result is none { old @list + [Stored { key: old key }] } else { old @list },
  )

  if @slot_of(key) is some(slot) { return slot }
  @list = proof_only(@list + [Stored { key }])
  if @size < @table_size {
    @first.put(key)
  } else {
    if @size % @table_size == 0 { @overflow.push(Set()) }
    @overflow[@overflow.size - 1].put(key)
  }

  @size += 1
  none
}

// Removes the key in a slot, and moves the last key into that slot.
pub fn Keys.swap_remove(edit self, slot: Int) {
  claim 0 <= slot < old @size and identical(@list, swap_removed(old @list, slot))

  key = copy @at(slot)
  spec after = swap_removed(@list, slot)
  spec last_start = @overflow.size * @table_size
  proof unfold tables_hold(@first, @overflow, @table_size, @list)
  home = slot / @table_size
  spec start = home * @table_size
  prove start <= slot < start + @table_size and 0 <= home <= @overflow.size
  if home < @overflow.size {
    prove start + @table_size <= last_start
    last = copy @at(@size - 1)
    remove_at(edit @overflow[@overflow.size - 1], last, proof_only(@size - 1 - last_start))
    edit table = if home == 0 { @first } else { @overflow[home - 1] }

    // A Set fills the gap with its own last key, so the last key of all has to join it first.
    table.put(last)
    remove_at(edit table, key, proof_only(slot - start))
    prove table_holds(table, after, start, @table_size)
  } else {
    edit table = @last_table()
    remove_at(edit table, key, proof_only(slot - start))
  }

  prove every number in 0..@overflow.size {
    table_holds(@overflow[number], after, (number + 1) * @table_size, @table_size)
  }

  if @overflow.last() is some(table) and table.is_empty() { @overflow.pop() }
  @size -= 1
  @list = proof_only(after)
}

inline fn remove_at<K: Key + Ordered + Copy + Owned>(
  edit table: Set<K>,
  key: K,
  at: ProofOnly<Int>,
) {
  proved require 0 <= at < table.size and table.key_at(at) == key
  claim table.size == old table.size - 1
  claim every other in 0..table.size {
    table.key_at(other) == (old table).key_at(if other == at { table.size } else { other })
  }

  table.swap_remove(key)
}

pub fn Keys.shrink_to_fit(edit self) {
  claim identical(@list, old @list)

  @last_table().shrink_to_fit()
}

fn Keys.last_table(self) -> edit Set<K> {
  if @overflow.is_empty() { @first } else { @overflow[@overflow.size - 1] }
}

// The keys after one is removed, and the last has taken its slot.
pub spec fn swap_removed<K: Key + Ordered + Copy + Owned>(
  keys: [Stored<K>],
  slot: Int,
) -> [Stored<K>] {
  require 0 <= slot < keys.size

  keys.with_item_at(slot, keys[keys.size - 1])[..keys.size - 1]
}

spec fn are_distinct<K: Key + Ordered + Copy + Owned>(keys: [Stored<K>]) -> Bool {
  every j in 0..keys.size {
    every i in 0..j { keys[i].key != keys[j].key }
  }
}

// Whether each of these slots has a key, which is greater than those of the slots before it.
pub spec fn are_ascending<K: Key + Ordered + Copy + Owned>(
  keys: [Stored<K>],
  slots: [Int],
) -> Bool {
  (every slot in slots { 0 <= slot < keys.size }) and every j in 0..slots.size {
    every i in 0..j { keys[slots[i]].key < keys[slots[j]].key }
  }
}

// The prover knows this, but with keys that are lists, it seldom finds where to use it.
pub proof fn is_transitive<K: Exact + Ordered>(a: K, b: K, c: K) {
  claim if a <= b <= c { a <= c and (a < c) == (a < b or b < c) }
}

// Keys have the kind of order that a sort needs.
pub proof fn can_be_sorted<K: Exact + Ordered, V: Exact>(pairs: [(K, V)]) {
  claim is_strict_weak_order(pairs, (a, b) => a.0 < b.0)
}

// Sorted keys ascend if none is repeated.
pub proof fn are_strictly_sorted<K: Exact + Ordered, V: Exact>(pairs: [(K, V)]) {
  require pairs.sorted((a, b) => a.0 < b.0), pairs.all_distinct(pair => pair.0)
  claim every j in 0..pairs.size {
    every i in 0..j { pairs[i].0 < pairs[j].0 }
  }
}

// Among ascending slots, those whose keys are less than any one key come first.
pub proof fn lesser_come_first<K: Key + Ordered + Copy + Owned>(
  keys: [Stored<K>],
  slots: [Int],
  key: K,
) {
  require are_ascending(keys, slots)
  claim every j in 0..slots.size {
    every i in 0..j { keys[slots[i]].key < key or key < keys[slots[j]].key }
  }
}

// Whether this is the key's slot, or is none and the key has no slot.
pub spec fn is_slot_of<K: Key + Ordered + Copy + Owned>(
  keys: [Stored<K>],
  key: K,
  slot: Int?,
) -> Bool {
  if slot is some(at) {
    0 <= at < keys.size and keys[at].key == key
  } else {
    every stored in keys { stored.key != key }
  }
}

// Whether the tables have these keys between them, in order.
spec fn tables_hold<K: Key + Ordered + Copy + Owned>(
  first: Set<K>,
  overflow: [Set<K>],
  table_size: TableSize,
  keys: [Stored<K>],
) -> Bool {
  opaque
  (overflow.size == 0 or overflow.size * table_size < keys.size)
    and keys.size <= (overflow.size + 1) * table_size
    and table_holds(first, keys, 0, table_size)
    and every number in 0..overflow.size {
      table_holds(overflow[number], keys, (number + 1) * table_size, table_size)
    }
}

spec fn table_holds<K: Key + Ordered + Copy + Owned>(
  table: Set<K>,
  keys: [Stored<K>],
  start: Int,
  table_size: Int,
) -> Bool {
  start >= 0
    and table.size == min(keys.size - start, table_size)
    and every at in 0..table.size { table.key_at(at) == keys[start + at].key }
}
