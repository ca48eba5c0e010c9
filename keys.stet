// Numbers the stored keys from 0, with no gaps, and finds a key's number by its hash. That number
// is its *slot*. Slots are given out in the order that keys arrive, and say nothing about key
// order.

// A Set has room for fewer than 2^32 keys, and a collector is limited only by memory.
const default_table_size = 1 << 31

type TableSize = Int where 1 <= it <= default_table_size

pub type Keys<K: Key + Ordered + Copy + Owned> {
  first: Set<K>,
  // These are used only while the first is full. All but the last are full too, and none is empty.
  overflow: List<Set<K>>,
  table_size: TableSize,
  pub readonly size: Size,
}

// Tests pass a small table size.
pub fn Keys.new(table_size: TableSize = default_table_size) -> Keys<K> {
  Keys { first: Set(), overflow: [], table_size, size: 0 }
}

pub inline fn Keys.at(self, slot: Int) -> read K {
  if slot < @first.size { return @first.key_at(slot) }
  @overflow_at(slot)
}

fn Keys.overflow_at(self, slot: Int) -> read K {
  @overflow[slot / @table_size - 1].key_at(slot % @table_size)
}

pub fn Keys.slot_of(self, key: K) -> Int? {
  if @first.position(key) is some(slot) { return slot }
  for number, table in @overflow {
    if table.position(key) is some(at) { return (number + 1) * @table_size + at }
  }

  none
}

// Returns the key's slot if it has one. Otherwise it gives the key the next slot, and returns none.
pub fn Keys.find_or_add(edit self, take key: K) -> Int? {
  if @slot_of(key) is some(slot) { return slot }
  if @size < @table_size {
    @first.put(key)
  } else {
    if @size % @table_size == 0 { @overflow.push(Set()) }
    @overflow[@overflow.size - 1].put(key)
  }

  @size += 1
  none
}

// Removes the key in a slot, and moves the last key into that slot.
pub fn Keys.swap_remove(edit self, slot: Int) {
  key = copy @at(slot)
  last_table = @overflow.size
  if slot / @table_size < last_table {
    // A Set fills the gap with its own last key, so the last key of all has to join it first.
    last = copy @at(@size - 1)
    @table(last_table).swap_remove(last)
    @table(slot / @table_size).put(last)
  }

  @table(slot / @table_size).swap_remove(key)
  if last_table > 0 and @overflow[last_table - 1].is_empty() { @overflow.pop() }
  @size -= 1
}

pub fn Keys.shrink_to_fit(edit self) { @table(@overflow.size).shrink_to_fit() }

fn Keys.table(self, number: Int) -> edit Set<K> {
  if number == 0 { @first } else { @overflow[number - 1] }
}

pub spec fn Keys.is_valid(self) -> Bool {
  @first.size == min(@size, @table_size)
    and @overflow.size == max(@size - 1, 0) / @table_size
    and (every number in 0..@overflow.size {
      @overflow[number].size == min(@size - (number + 1) * @table_size, @table_size)
    })
    and every slot in 0..@size { @slot_of(@at(slot)) == slot }
}
