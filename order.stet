// Keeps the slots in the order of their keys. A search in a large store is mostly waiting for
// memory, so new slots are sorted in batches, whose searches wait together and share the cores.

import ./keys { Keys }

const default_block_size = 512

// A range read has to look at each unsorted key, so a batch stays small beside the store.
const min_batch = 16
const max_batch = 1024

// Fewer searches than this aren't worth handing to another core.
const searches_per_part = 128

// How many searches take turns, and so how many waits for memory overlap.
const search_group = 32

type BlockSize = Int where 4 <= it <= default_block_size

pub data Block { slots: List<Int> }

// A *place* is a block's index times the block size, plus an offset in that block. So places are in
// key order, and those after a block's last slot are vacant.
pub type Order<K: Key + Ordered + Copy + Owned> {
  // There's always a block, and none is empty unless it's the only one.
  pub readonly blocks: List<Block>,
  // A fence is greater than every key in its own block, and no greater than any in the next.
  fences: List<K>,
  // The slots that aren't in a block yet.
  pub readonly unsorted: List<Int>,
  pub readonly block_size: BlockSize,
}

// Tests pass a small block size.
pub fn Order.new(block_size: BlockSize = default_block_size) -> Order<K> {
  Order { blocks: [Block { slots: [] }], fences: [], unsorted: [], block_size }
}

// A binary search in a block, for the first slot whose key is at least this one. When it ends, that
// slot is at the offset.
pub data Search<K> { key: read K, block: Int, offset: Int = 0, left: Int = 0 }

pub fn Order.block_of(self, key: K) -> Int { @fences.partition_point(fence => not (key < fence)) }

// Runs the searches to their ends. The blocks are numbered from first_block.
pub fn run_searches<K: Key + Ordered + Copy + Owned>(
  keys: Keys<K>,
  blocks: [Block],
  first_block: Int,
  edit searches: [Search<K>],
) {
  for start in 0..searches.size by search_group {
    edit group = searches[start..min(start + search_group, searches.size)]
    var longest = 0
    for edit search in group {
      slots = blocks[search.block - first_block].slots[..]
      search.left = slots.size
      slots.prefetch(slots.size / 2)
      longest = max(longest, slots.size)
    }

    while longest > 0 {
      longest >>= 1
      for edit search in group {
        if search.left == 0 { continue }
        slots = blocks[search.block - first_block].slots[..]
        half = search.left >> 1
        is_before = keys.at(slots[search.offset + half]) < search.key
        search.offset += Int(is_before) * (search.left - half)
        search.left = half
        slots.prefetch(search.offset + (half >> 1))
      }
    }
  }
}

// Adds a slot, whose key has to be in the keys already.
pub fn Order.add(edit self, keys: Keys<K>, slot: Int) {
  @unsorted.push(slot)
  if @unsorted.size >= @blocks.size.clamp(min_batch, max_batch) { @sort(keys) }
}

// Moves each unsorted slot to its place in a block.
pub fn Order.sort(edit self, keys: Keys<K>) {
  if @unsorted.is_empty() { return }

  parts = max(@unsorted.size / searches_per_part, 1)
  var homes = List.filled(@unsorted.size, 0)
  homes.parallel_chunks(homes.size.ceil_div(parts), (start, edit chunk) => {
    for at, edit home in chunk { home = @block_of(keys.at(@unsorted[start + at])) }
  })

  unsorted = @unsorted[..]
  @blocks.parallel_chunks(@blocks.size.ceil_div(parts), (first_block, edit blocks) => {
    insert_all(keys, edit blocks, first_block, unsorted, homes)
  })

  @unsorted.clear()
  homes.retain(block => @blocks[block].slots.size >= @block_size)
  homes.sort()
  homes.dedup()
  for block in reverse homes { @split(keys, block) }
}

// Inserts those of the slots whose homes are among these blocks.
fn insert_all<K: Key + Ordered + Copy + Owned>(
  keys: Keys<K>,
  edit blocks: [Block],
  first_block: Int,
  slots: [Int],
  homes: [Int],
) {
  var mine = List.filled(slots.size + 1, 0), count = 0
  for at, home in homes {
    mine[count] = at
    count += Int((home >= first_block) & (home < first_block + blocks.size))
  }

  var searches = mine[..count].map(at => Search { key: keys.at(slots[at]), block: homes[at] })
  run_searches(keys, blocks, first_block, edit searches)

  var arrivals = List.filled_by(count, at => {
    Arrival { block: searches[at].block, offset: searches[at].offset, slot: slots[mine[at]] }
  })

  arrivals.sort_with((a, b) => {
    (first, second) = (a.rank(), b.rank())
    if first != second { first < second } else { keys.at(a.slot) < keys.at(b.slot) }
  })

  // Each offset is from before the insertions, so it's moved along by the earlier ones in its
  // block.
  var earlier = 0
  for at, arrival in arrivals {
    earlier = if at > 0 and arrivals[at - 1].block == arrival.block { earlier + 1 } else { 0 }
    blocks[arrival.block - first_block].slots.insert(arrival.offset + earlier, arrival.slot)
  }
}

data Arrival { block: Int, offset: Int, slot: Int }

fn Arrival.rank(self) -> Int { @block * default_block_size + @offset }

// Replaces a full block with several that are at least half full.
fn Order.split(edit self, keys: Keys<K>, block: Int) {
  slots = @blocks[block].slots.take()
  count = slots.size / (@block_size / 2)
  pieces = List.filled_by(count, piece => {
    Block { slots: copy slots[slots.size * piece / count..slots.size * (piece + 1) / count] }
  })

  @fences.replace_range(block, block, pieces[1..].map(piece => copy keys.at(piece.slots[0])))
  @blocks.replace_range(block, block + 1, pieces)
}
