// Lemmas about the edits that keep the slots in order.

part of order

// Once each block has taken in the unsorted slots that belong there, the blocks have every slot.
proof fn all_taken_in<K: Key + Ordered + Copy + Owned>(
  order: Order<K>,
  blocks: [Block],
  keys: [Stored<K>],
  homes: [Int],
) {
  require order.has_all_but(keys, -1),
    are_sized(order.blocks, order.block_size),
    order.are_homes(keys, homes)
  require blocks.size == order.blocks.size
  require every number, block in blocks {
    has_taken_in(keys, order.blocks[number].slots, block.slots, number, order.unsorted, homes)
  }

  claim are_in_order(blocks, order.fences, keys)
  claim every slot in 0..keys.size { is_in(blocks, slot) }
  claim every number, block in blocks {
    (block.slots.size < order.block_size or homes.has(number))
      and (blocks.size == 1 or block.slots.size > 0)
  }
}

spec fn cut_point(size: Int, count: Int, piece: Int) -> Int {
  opaque
  if count == 0 { 0 } else { size * piece / count }
}

proof fn cuts_are_even(size: Int, count: Int, block_size: Int) {
  require 4 <= block_size <= size, count == size / (block_size / 2)
  claim 2 <= count <= size
  claim every piece in 0..count {
    0 < cut_point(size, count, piece + 1) - cut_point(size, count, piece) < block_size
  }
}

proof fn cuts_rise(size: Int, count: Int, first: Int, second: Int) {
  require 0 <= first <= second <= count, 0 < count <= size
  claim 0 <= cut_point(size, count, first) <= cut_point(size, count, second) <= size
}

// Each index before a cut is in one of the pieces before it.
proof fn cuts_cover(size: Int, count: Int, end: Int, at: Int) {
  require 0 <= end <= count, 0 < count, 0 <= at < cut_point(size, count, end)
  claim any piece in 0..end {
    cut_point(size, count, piece) <= at < cut_point(size, count, piece + 1)
  }

  decreases end

  if end > 0 and at < cut_point(size, count, end - 1) { cuts_cover(size, count, end - 1, at) }
}

proof fn pieces_are_in_order<K: Key + Ordered + Copy + Owned>(
  slots: [Int],
  pieces: [Block],
  fences: [K],
  keys: [Stored<K>],
) {
  spec count = pieces.size

  require are_ascending(keys, slots), 0 < count <= slots.size, fences.size == count - 1
  require every at, piece in pieces {
    (start, end) = (cut_point(slots.size, count, at), cut_point(slots.size, count, at + 1))
    0 <= start < end <= slots.size
      and piece.slots == slots[start..end]
      and (at == 0 or fences[at - 1] == keys[slots[start]].key)
  }

  claim are_in_order(pieces, fences, keys)
  claim every slot: Int { is_in(pieces, slot) == slots.has(slot) }
  claim every fence in fences {
    any slot in slots { keys[slot].key == fence }
  }

  prove every at in 0..slots.size { is_in(pieces, slots[at]) } by {
    cuts_cover(slots.size, count, count, at)
  }

  prove every j in 0..fences.size {
    every i in 0..j { fences[i] <= fences[j] }
  } by {
    cuts_rise(slots.size, count, i + 1, j + 1)
  }
}

// Pieces that are in order can take the place of a block that has the same slots.
proof fn pieces_fit_in<K: Key + Ordered + Copy + Owned>(
  order: Order<K>,
  block: Int,
  pieces: [Block],
  fences: [K],
  keys: [Stored<K>],
) {
  spec blocks = order.blocks[..block] + pieces + order.blocks[block + 1..]

  require 0 <= block < order.blocks.size,
    are_in_order(order.blocks, order.fences, keys),
    are_in_order(pieces, fences, keys)
  require every slot: Int { is_in(pieces, slot) == order.blocks[block].slots.has(slot) }
  require every fence in fences { is_between(order.fences, block, fence) }

  claim are_in_order(blocks, order.fences[..block] + fences + order.fences[block..], keys)
  claim every slot: Int { is_in(blocks, slot) == is_in(order.blocks, slot) }

  prove every piece in pieces {
    every slot in piece.slots { is_between(order.fences, block, keys[slot].key) }
  } by {
    prove is_in(pieces, slot)
  }
}

proof fn removed_in_order<K: Key + Ordered + Copy + Owned>(
  blocks: [Block],
  fences: [K],
  keys: [Stored<K>],
  block: Int,
  offset: Int,
) {
  require are_in_order(blocks, fences, keys),
    0 <= block < blocks.size,
    0 <= offset < blocks[block].slots.size

  spec slot = blocks[block].slots[offset]
  claim every number, each in blocks {
    every at, other in each.slots { other != slot or number == block and at == offset }
  }
}

// The last slot can take the number of one that has been taken out.
proof fn renamed_in_order<K: Key + Ordered + Copy + Owned>(
  blocks: [Block],
  fences: [K],
  keys: [Stored<K>],
  block: Int,
  offset: Int,
  slot: Int,
) {
  require are_in_order(blocks, fences, keys),
    0 <= block < blocks.size,
    0 <= offset < blocks[block].slots.size
  require blocks[block].slots[offset] == keys.size - 1,
    0 <= slot < keys.size - 1,
    not is_in(blocks, slot)
  claim every number, each in blocks {
    every at, other in each.slots {
      new = if number == block and at == offset { slot } else { other }
      0 <= new < keys.size - 1 and swap_removed(keys, slot)[new].key == keys[other].key
    }
  }
}

proof fn renumbered_in_order<K: Key + Ordered + Copy + Owned>(
  before: [Block],
  after: [Block],
  fences: [K],
  renumbering: Renumbering<K>,
) {
  require renumbering.is_valid(),
    are_in_order(before, fences, renumbering.before),
    after.size == before.size
  require every slot in 0..renumbering.before.size { is_in(before, slot) }
  require every number, block in after { renumbering.turns(before[number].slots, block.slots) }
  claim are_in_order(after, fences, renumbering.after)
  claim every slot in 0..renumbering.after.size { is_in(after, slot) }
}

// Whether these blocks and fences can stand for an order's first few.
spec fn are_merged<K: Key + Ordered + Copy + Owned>(
  order: Order<K>,
  count: Int,
  blocks: [Block],
  fences: [K],
  keys: [Stored<K>],
) -> Bool {
  opaque
  0 < count <= order.blocks.size
    and are_in_order(blocks, fences, keys)
    and are_sized(blocks, order.block_size)
    and (every slot: Int { is_in(blocks, slot) == is_in(order.blocks[..count], slot) })
    and every fence in fences { order.fences[..min(count - 1, order.fences.size)].has(fence) }
}

proof fn is_before_fence<K: Key + Ordered + Copy + Owned>(
  order: Order<K>,
  next: Int,
  blocks: [Block],
  fences: [K],
  keys: [Stored<K>],
) {
  require are_in_order(order.blocks, order.fences, keys),
    0 < next < order.blocks.size,
    are_merged(order, next, blocks, fences, keys)
  claim every fence in fences { fence <= order.fences[next - 1] }
  claim every block in blocks {
    every slot in block.slots {
      0 <= slot < keys.size and keys[slot].key < order.fences[next - 1]
    }
  }

  prove every block in blocks {
    every slot in block.slots { is_in(order.blocks[..next], slot) }
  }

  // Keys that are lists inside lists need this step.
  prove every number, block in order.blocks[..next] {
    every slot in block.slots { keys[slot].key < order.fences[next - 1] }
  } by {
    is_transitive(keys[slot].key, order.fences[number], order.fences[next - 1])
  }
}

// The next block's slots can join the last block's.
proof fn joined_in_order<K: Key + Ordered + Copy + Owned>(
  order: Order<K>,
  next: Int,
  blocks: [Block],
  fences: [K],
  after: [Block],
  keys: [Stored<K>],
) {
  require are_in_order(order.blocks, order.fences, keys),
    0 < next < order.blocks.size,
    are_merged(order, next, blocks, fences, keys)
  require after.size == blocks.size,
    every number, block in after {
      block.slots.size < order.block_size
        and block.slots
          == if number == blocks.size - 1 {
            blocks[number].slots + order.blocks[next].slots
          } else {
            blocks[number].slots
          }
    }

  claim are_merged(order, next + 1, after, fences, keys)

  is_before_fence(order, next, blocks, fences, keys)
  (last, joining) = (blocks[blocks.size - 1].slots, order.blocks[next].slots)
  fence = order.fences[next - 1]
  prove every slot in joining { is_between(fences, fences.size, keys[slot].key) } by {
    if fences.size > 0 {
      is_transitive(fences[fences.size - 1], fence, keys[slot].key)
    }
  }

  prove every slot in last {
    every other in joining { keys[slot].key < keys[other].key }
  } by {
    is_transitive(keys[slot].key, fence, keys[other].key)
  }

  prove are_ascending(keys, last + joining)
  prove are_in_order(after, fences, keys)
}

// Or they can follow it, as a block of their own.
proof fn followed_in_order<K: Key + Ordered + Copy + Owned>(
  order: Order<K>,
  next: Int,
  blocks: [Block],
  fences: [K],
  after: [Block],
  fences_after: [K],
  keys: [Stored<K>],
) {
  require are_in_order(order.blocks, order.fences, keys),
    0 < next < order.blocks.size,
    are_merged(order, next, blocks, fences, keys)
  require fences_after == fences + [order.fences[next - 1]]
  require after.size == blocks.size + 1,
    every number, block in after {
      0 < block.slots.size < order.block_size
        and block.slots
          == if number == blocks.size { order.blocks[next].slots } else { blocks[number].slots }
    }

  claim are_merged(order, next + 1, after, fences_after, keys)

  is_before_fence(order, next, blocks, fences, keys)
}

// A valid order has every slot but that of a new key.
pub proof fn Order.lacks_only_the_new(self, keys: [Stored<K>], more: [Stored<K>]) {
  require @is_valid(keys), more.size == keys.size + 1, keys.is_prefix_of(more)
  claim @has_all_but(more, keys.size) and @has_room()
}
