// Inserts a batch of slots into the order's blocks. The searches all run first, so that their waits
// for memory overlap.

import ./keys { Keys, Stored, are_ascending }
import ./order { Block, default_block_size }
import ./search { Search, run_searches }

// A slot, and where it belongs in a block that has none of the batch yet.
data Arrival { block: Int, offset: Int, slot: Int }

fn Arrival.rank(self) -> Int { @block * default_block_size + @offset }

// Inserts those of the slots whose homes are among these blocks.
internal fn insert_all<K: Key + Ordered + Copy + Owned>(
  keys: Keys<K>,
  edit blocks: [Block],
  first_block: Int,
  slots: [Int],
  homes: [Int],
) {
  // A pass of a parallel loop can't prove a `require` about its own chunk.
  spec is_ready = can_take_in(keys.list, old blocks, slots)
  proved require 0 <= first_block <= Size.max_items() and homes.size == slots.size
  proved require slots.all_distinct(slot => slot) and every slot in slots { 0 <= slot < keys.size }
  claim if is_ready {
    every at, block in blocks {
      has_taken_in(keys.list, (old blocks)[at].slots, block.slots, first_block + at, slots, homes)
    }
  }

  mine = indexes_between(homes, first_block, first_block + blocks.size)
  var searches = mine.map(at => {
    Search.new(keys.at(slots[at]), homes[at], blocks[homes[at] - first_block].slots)
  })

  run_searches(keys, edit searches)
  var arrivals = List.filled_by(mine.size, at => {
    Arrival { block: searches[at].block, offset: searches[at].offset, slot: slots[mine[at]] }
  })

  prove every at in 0..arrivals.size {
    if is_ready { arrivals[at].is_right(keys.list, blocks, first_block) }
  }

  prove every arrival in arrivals { is_bound_for(arrival.block, arrival.slot, slots, homes) }
  prove every at, home in homes {
    not (first_block <= home < first_block + blocks.size) or arrives(arrivals, home, slots[at])
  }

  sort_arrivals(keys, edit arrivals)
  insert_arrivals(keys, edit blocks, first_block, arrivals)
}

// Returns the indexes of the numbers from start up to end. Which those are is hard to predict, so
// there's no branch on it.
inline fn indexes_between(numbers: [Int], start: Int, end: Int) -> List<Int> {
  claim every at in result { 0 <= at < numbers.size and start <= numbers[at] < end }
  claim every at, number in numbers { not (start <= number < end) or result.has(at) }
  claim result.all_distinct(at => at)

  var indexes = List.filled(numbers.size + 1, 0), count = 0
  for at, number in numbers {
    indexes[count] = at
    count += Int((number >= start) & (number < end))
  }

  indexes.truncate(count)
  indexes
}

fn sort_arrivals<K: Key + Ordered + Copy + Owned>(keys: Keys<K>, edit arrivals: [Arrival]) {
  spec are_small = every arrival in old arrivals { arrival.is_small(keys.size) }
  proved require arrivals.all_distinct(arrival => arrival.slot)
  claim every arrival in arrivals { (old arrivals).has(arrival) }
  claim every arrival in old arrivals { arrivals.has(arrival) }
  claim if are_small { are_in_turn(arrivals, keys.list) }

  prove if are_small {
    is_strict_weak_order(arrivals, (a, b) => a.goes_first(b, keys))
  } by {
    ranks_are_an_order(arrivals, keys.list)
    prove every a in arrivals {
      every b in arrivals { a.goes_first(b, keys) == a.ranks_before(b, keys.list) }
    }
  }

  arrivals.sort_with((a, b) => a.goes_first(b, keys))
  prove if are_small {
    every arrival in arrivals { arrival.is_small(keys.size) }
  }

  prove if are_small { arrivals.sorted((a, b) => a.goes_first(b, keys)) }
  prove every j in 0..arrivals.size {
    every i in 0..j {
      if are_small { arrivals[i].ranks_before(arrivals[j], keys.list) }
    }
  } by {
    prove not arrivals[j].goes_first(arrivals[i], keys)
    arrivals[i].never_ties(arrivals[j], keys)
  }
}

fn Arrival.goes_first<K: Key + Ordered + Copy + Owned>(
  self,
  other: Arrival,
  keys: Keys<K>,
) -> Bool {
  claim if @is_small(keys.size) and other.is_small(keys.size) {
    result == @ranks_before(other, keys.list)
  }

  (first, second) = (@rank(), other.rank())
  if first != second { first < second } else { keys.is_less(@slot, other.slot) }
}

spec fn Arrival.is_small(self, slots: Int) -> Bool {
  0 <= @slot < slots and 0 <= @block <= 2 * Size.max_items() and 0 <= @offset < default_block_size
}

fn insert_arrivals<K: Key + Ordered + Copy + Owned>(
  keys: Keys<K>,
  edit blocks: [Block],
  first_block: Int,
  arrivals: [Arrival],
) {
  spec is_ready = (every block in old blocks { are_ascending(keys.list, block.slots) })
    and (every arrival in arrivals { arrival.is_right(keys.list, old blocks, first_block) })
    and are_in_turn(arrivals, keys.list)
  claim if is_ready {
    every number, block in blocks {
      has_received(
        keys.list,
        (old blocks)[number].slots,
        block.slots,
        first_block + number,
        arrivals,
      )
    }
  }

  // Each offset is from before the insertions, so it's moved along by the earlier ones in its
  // block.
  var earlier = 0
  for at, arrival in arrivals {
    invariant if is_ready {
      every number, block in blocks {
        has_received(
          keys.list,
          (old blocks)[number].slots,
          block.slots,
          first_block + number,
          arrivals[..at],
        )
      }
    }

    invariant if is_ready {
      every index in at..arrivals.size {
        later = arrivals[index]
        moved = if at > 0 and arrivals[at - 1].block == later.block { earlier + 1 } else { 0 }
        goes_at(
          keys.list,
          blocks[later.block - first_block].slots,
          later.slot,
          later.offset + moved,
        )
      }
    }

    earlier = if at > 0 and arrivals[at - 1].block == arrival.block { earlier + 1 } else { 0 }
    prove every index in at + 1..arrivals.size {
      if is_ready { arrival.is_before(arrivals[index], keys.list) }
    } by {
      arrival.keeps_key_order(arrivals[index], keys.list, old blocks, first_block)
    }

    prove if is_ready and at > 0 { arrivals[at - 1].block <= arrival.block }
    edit slots = blocks[arrival.block - first_block].slots
    insert_at(edit slots, arrival.offset + earlier, arrival.slot, keys.list)
  }
}

inline fn insert_at<K: Key + Ordered + Copy + Owned>(
  edit slots: List<Int>,
  offset: Int,
  slot: Int,
  keys: ProofOnly<List<Stored<K>>>,
) {
  spec fits = are_ascending(keys, old slots) and goes_at(keys, old slots, slot, offset)
  claim slots.size == old slots.size + 1 and (not fits or are_ascending(keys, slots))
  claim every other: Int {
    slots.has(other) == (other == slot or (old slots).has(other))
  }

  claim every other in 0..keys.size {
    every at in 0..slots.size {
      if fits and keys[slot].key < keys[other].key and goes_at(keys, old slots, other, at) {
        goes_at(keys, slots, other, at + 1)
      }
    }
  }

  slots.insert(offset, slot)
}

// Whether the blocks are in order, aren't too long, and have none of the slots.
spec fn can_take_in<K: Key + Ordered + Copy + Owned>(
  keys: [Stored<K>],
  blocks: [Block],
  slots: [Int],
) -> Bool {
  every block in blocks {
    are_ascending(keys, block.slots)
      and block.slots.size < default_block_size
      and every slot in slots { not block.slots.has(slot) }
  }
}

// Whether a block has gained just those of the slots whose home it is, and is still in order.
pub spec fn has_taken_in<K: Key + Ordered + Copy + Owned>(
  keys: [Stored<K>],
  before: [Int],
  after: [Int],
  block: Int,
  slots: [Int],
  homes: [Int],
) -> Bool {
  are_ascending(keys, after)
    and (after.size == before.size or after.size > before.size and homes.has(block))
    and every slot: Int {
      after.has(slot) == (before.has(slot) or is_bound_for(block, slot, slots, homes))
    }
}

pub spec fn is_bound_for(block: Int, slot: Int, slots: [Int], homes: [Int]) -> Bool {
  any at in 0..min(slots.size, homes.size) { slots[at] == slot and homes[at] == block }
}

// The same, for arrivals.
spec fn has_received<K: Key + Ordered + Copy + Owned>(
  keys: [Stored<K>],
  before: [Int],
  after: [Int],
  block: Int,
  arrivals: [Arrival],
) -> Bool {
  are_ascending(keys, after)
    and (after.size == before.size
      or after.size > before.size and any arrival in arrivals { arrival.block == block })
    and every slot: Int {
      after.has(slot) == (before.has(slot) or arrives(arrivals, block, slot))
    }
}

spec fn arrives(arrivals: [Arrival], block: Int, slot: Int) -> Bool {
  any arrival in arrivals { arrival.block == block and arrival.slot == slot }
}

// Whether the slot's key is greater than those before the offset, and less than the others.
spec fn goes_at<K: Key + Ordered + Copy + Owned>(
  keys: [Stored<K>],
  slots: [Int],
  slot: Int,
  offset: Int,
) -> Bool {
  opaque
  0 <= slot < keys.size and 0 <= offset <= slots.size and every at, other in slots {
    0 <= other < keys.size
      and if at < offset {
        keys[other].key < keys[slot].key
      } else {
        keys[slot].key < keys[other].key
      }
  }
}

spec fn Arrival.is_right<K: Key + Ordered + Copy + Owned>(
  self,
  keys: [Stored<K>],
  blocks: [Block],
  first_block: Int,
) -> Bool {
  0 <= @block - first_block < blocks.size
    and 0 <= @slot < keys.size
    and 0 <= @offset < default_block_size
    and goes_at(keys, blocks[@block - first_block].slots, @slot, @offset)
}

spec fn are_in_turn<K: Key + Ordered + Copy + Owned>(
  arrivals: [Arrival],
  keys: [Stored<K>],
) -> Bool {
  every j in 0..arrivals.size {
    every i in 0..j { arrivals[i].ranks_before(arrivals[j], keys) }
  }
}

spec fn Arrival.ranks_before<K: Key + Ordered + Copy + Owned>(
  self,
  other: Arrival,
  keys: [Stored<K>],
) -> Bool {
  opaque
  first = @block * default_block_size + @offset
  second = other.block * default_block_size + other.offset
  0 <= @slot < keys.size
    and 0 <= other.slot < keys.size
    and (first < second or first == second and keys[@slot].key < keys[other.slot].key)
}

spec fn Arrival.is_before<K: Key + Ordered + Copy + Owned>(
  self,
  other: Arrival,
  keys: [Stored<K>],
) -> Bool {
  0 <= @slot < keys.size
    and 0 <= other.slot < keys.size
    and (@block < other.block or @block == other.block and keys[@slot].key < keys[other.slot].key)
}

proof fn ranks_are_an_order<K: Key + Ordered + Copy + Owned>(
  arrivals: [Arrival],
  keys: [Stored<K>],
) {
  require every arrival in arrivals { arrival.is_small(keys.size) }
  claim is_strict_weak_order(arrivals, (a, b) => a.ranks_before(b, keys))
}

proof fn Arrival.never_ties<K: Key + Ordered + Copy + Owned>(self, other: Arrival, keys: Keys<K>) {
  require @is_small(keys.size), other.is_small(keys.size), @slot != other.slot
  claim @ranks_before(other, keys.list) or other.ranks_before(self, keys.list)
}

// Within a block, the order of the ranks is that of the keys.
proof fn Arrival.keeps_key_order<K: Key + Ordered + Copy + Owned>(
  self,
  other: Arrival,
  keys: [Stored<K>],
  blocks: [Block],
  first_block: Int,
) {
  require @is_right(keys, blocks, first_block),
    other.is_right(keys, blocks, first_block),
    @ranks_before(other, keys)
  claim @is_before(other, keys)

  if @block == other.block and @offset < other.offset {
    slots = blocks[@block - first_block].slots
    prove @offset < slots.size and keys[@slot].key < keys[slots[@offset]].key < keys[other.slot].key
  }
}
