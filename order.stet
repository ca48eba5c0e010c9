// Keeps the slots in the order of their keys. A search in a large store is mostly waiting for
// memory, so new slots are sorted in batches, whose searches wait together and share the cores.

import ./keys { Keys }
import ./search { Search, run_searches }

pub const default_block_size = 512

// A range read has to look at each unsorted key, so a batch stays small beside the store.
pub const max_batch = 1024

// A store with fewer blocks than this stays in the cache, so batches would gain it nothing.
const min_blocks_to_batch = 16

// Less work than this isn't worth handing to another core.
const searches_per_part = 128
const blocks_per_part = 64

pub type BlockSize = Int where 4 <= it <= default_block_size

// A name for a block that lasts while others come and go. It's only for guesses, so in a very large
// or very old store, two blocks may share one.
pub type Label = u16

pub data Block { slots: List<Int>, label: Label }

// A *place* is a block's index times the block size, plus an offset in that block. So places are in
// key order, and those after a block's last slot are vacant.
pub type Order<K: Key + Ordered + Copy + Owned> {
  // There's always a block, and none is empty unless it's the only one.
  pub readonly blocks: List<Block>,
  // A fence is greater than every key in its own block, and no greater than any in the next.
  fences: List<K>,
  // The slots that aren't in a block yet, of which there are fewer than max_batch.
  pub readonly unsorted: List<Int>,
  pub readonly block_size: BlockSize,
  labels_issued: Int,
}

pub fn Order.new(block_size: BlockSize) -> Order<K> {
  Order {
    blocks: [Block { slots: [], label: 0 }],
    fences: [],
    unsorted: [],
    block_size,
    labels_issued: 1,
  }
}

pub fn Order.block_of(self, key: K) -> Int { @fences.partition_point(fence => fence <= key) }

// Adds a slot, whose key has to be in the keys already.
pub fn Order.add(edit self, keys: Keys<K>, slot: Int) {
  // The last block is in the cache too, if keys arrive in ascending order.
  key = keys.at(slot)
  if @blocks.size < min_blocks_to_batch {
    @insert(keys, @block_of(key), slot)
  } else if @fences[@fences.size - 1] <= key {
    @insert(keys, @fences.size, slot)
  } else {
    @unsorted.push(slot)
    if @unsorted.size >= min(@blocks.size, max_batch) { @sort(keys) }
  }
}

fn Order.insert(edit self, keys: Keys<K>, block: Int, slot: Int) {
  key = keys.at(slot)
  edit slots = @blocks[block].slots
  if slots.last() is some(last) and key < keys.at(last) {
    slots.insert(slots.partition_point(other => keys.at(other) < key), slot)
  } else {
    slots.push(slot)
  }

  if slots.size >= @block_size { @split(keys, block) }
}

// Moves each unsorted slot to its place in a block.
pub fn Order.sort(edit self, keys: Keys<K>) {
  if @unsorted.is_empty() { return }

  parts = max(@unsorted.size / searches_per_part, 1)
  var homes = List.filled(@unsorted.size, 0)
  homes.parallel_chunks(homes.size.ceil_div(parts), (start, edit chunk) => {
    for at, edit home in chunk { home = @block_of(keys.at(@unsorted[start + at])) }
  })

  unsorted = @unsorted[..]
  @blocks.parallel_chunks(@blocks.size.ceil_div(parts), (first_block, edit blocks) => {
    insert_all(keys, edit blocks, first_block, unsorted, homes)
  })

  @unsorted.clear()
  homes.retain(block => @blocks[block].slots.size >= @block_size)
  homes.sort()
  homes.dedup()
  for block in reverse homes { @split(keys, block) }
}

// Inserts those of the slots whose homes are among these blocks.
fn insert_all<K: Key + Ordered + Copy + Owned>(
  keys: Keys<K>,
  edit blocks: [Block],
  first_block: Int,
  slots: [Int],
  homes: [Int],
) {
  var mine = List.filled(slots.size + 1, 0), count = 0
  for at, home in homes {
    mine[count] = at
    count += Int((home >= first_block) & (home < first_block + blocks.size))
  }

  var searches = mine[..count].map(at => {
    Search.new(keys.at(slots[at]), homes[at], blocks[homes[at] - first_block].slots)
  })

  run_searches(keys, edit searches)
  var arrivals = List.filled_by(count, at => {
    Arrival { block: searches[at].block, offset: searches[at].offset, slot: slots[mine[at]] }
  })

  arrivals.sort_with((a, b) => {
    (first, second) = (a.rank(), b.rank())
    if first != second { first < second } else { keys.at(a.slot) < keys.at(b.slot) }
  })

  // Each offset is from before the insertions, so it's moved along by the earlier ones in its
  // block.
  var earlier = 0
  for at, arrival in arrivals {
    earlier = if at > 0 and arrivals[at - 1].block == arrival.block { earlier + 1 } else { 0 }
    blocks[arrival.block - first_block].slots.insert(arrival.offset + earlier, arrival.slot)
  }
}

data Arrival { block: Int, offset: Int, slot: Int }

fn Arrival.rank(self) -> Int { @block * default_block_size + @offset }

// Replaces a full block with several that are at least half full.
fn Order.split(edit self, keys: Keys<K>, block: Int) {
  slots = @blocks[block].slots.take()
  count = slots.size / (@block_size / 2)
  pieces = List.filled_by(count, piece => {
    Block {
      slots: copy slots[slots.size * piece / count..slots.size * (piece + 1) / count],
      label: if piece == 0 { @blocks[block].label } else { Label.wrap(@labels_issued + piece - 1) },
    }
  })

  @labels_issued += count - 1
  @fences.replace_range(block, block, pieces[1..].map(piece => copy keys.at(piece.slots[0])))
  @blocks.replace_range(block, block + 1, pieces)
}

// The places from start up to, but not including, end.
pub data Span { start: Int, end: Int }

// Returns a number that's greater than every label that it has ever issued.
pub fn Order.label_limit(self) -> Int { min(@labels_issued, Int(Label.max_value()) + 1) }

// Returns the number of places, including the vacant ones.
pub fn Order.size(self) -> Int { @blocks.size * @block_size }

pub fn Order.slot_at(self, place: Int) -> Int {
  @blocks[place / @block_size].slots[place % @block_size]
}

// Returns a search that's ready to run.
pub fn Order.search(self, key: read K) -> Search<K> {
  block = @block_of(key)
  Search.new(key, block, @blocks[block].slots)
}

// Returns the places of the keys from low to high, including both, given searches that have ended.
pub fn Order.span_between(self, low: Search<K>, high: Search<K>) -> Span {
  Span {
    start: low.block * @block_size + low.offset,
    end: high.block * @block_size + high.offset + Int(high.is_found),
  }
}

pub fn Order.span_of(self, keys: Keys<K>, low: K, high: K) -> Span {
  var searches = [@search(low), @search(high)]
  run_searches(keys, edit searches)
  @span_between(searches[0], searches[1])
}

// Returns the slots in the part of a span that's in its first block, and where that part ends.
pub fn Order.first_run(self, span: Span) -> ([Int], Int) {
  block = span.start / @block_size
  base = block * @block_size
  slots = @blocks[block].slots.first_items(span.end - base)
  (slots[min(span.start - base, slots.size)..], min(span.end, base + @block_size))
}

// Removes a slot, and gives the last slot its number. Call it before the keys do the same.
pub fn Order.swap_remove(edit self, keys: Keys<K>, slot: Int) {
  if @unsorted.find(slot) is some(at) {
    @unsorted.swap_remove(at)
  } else {
    (block, offset) = @locate(keys, slot)
    @blocks[block].slots.remove(offset)
    if block > 0 and @can_merge(block - 1) {
      @merge(block - 1)
    } else if block + 1 < @blocks.size and @can_merge(block) {
      @merge(block)
    }
  }

  last = keys.size - 1
  if last == slot { return }
  if @unsorted.find_last(last) is some(at) {
    @unsorted[at] = slot
  } else {
    (block, offset) = @locate(keys, last)
    @blocks[block].slots[offset] = slot
  }
}

// Reading a block from its start is quicker than one search, which would wait for each key in turn.
fn Order.locate(self, keys: Keys<K>, slot: Int) -> (Int, Int) {
  block = @block_of(keys.at(slot))
  (block, @blocks[block].slots.find(slot) else panic("a sorted slot is between its key's fences"))
}

// Gives each slot the number that the function returns, or drops it for a negative one. No slot may
// be unsorted.
pub fn Order.renumber(edit self, new_slot: pure fn(Int) -> Int) {
  require @unsorted.is_empty()

  @blocks.parallel_chunks(blocks_per_part, (_, edit blocks) => {
    for edit block in blocks {
      edit slots = block.slots[..]
      var kept = 0
      for at in 0..slots.size {
        slot = new_slot(slots[at])
        slots[kept] = slot
        kept += Int(slot >= 0)
      }

      block.slots.truncate(kept)
    }
  })

  // The blocks that stay move down over those that are merged into them.
  var last = 0
  for next in 1..@blocks.size {
    slots = @blocks[next].slots.take()
    if is_worth_merging(@blocks[last].slots.size, slots.size, @block_size) {
      @blocks[last].slots.append(slots)
    } else {
      last += 1
      @blocks.swap(last, next)
      @blocks[last].slots = slots
      @fences.swap(last - 1, next - 1)
    }
  }

  @blocks.truncate(last + 1)
  @fences.truncate(last)
}

fn is_worth_merging(first: Size, second: Size, block_size: BlockSize) -> Bool {
  first == 0 or second == 0 or first + second <= block_size / 2
}

fn Order.can_merge(self, block: Int) -> Bool {
  is_worth_merging(@blocks[block].slots.size, @blocks[block + 1].slots.size, @block_size)
}

// Joins a block and the next.
fn Order.merge(edit self, block: Int) {
  next = @blocks.remove(block + 1)
  @blocks[block].slots.append(next.slots)
  @fences.remove(block)
}

// Whether it has each of the keys' slots once, and keeps the rules of its fields.
pub spec fn Order.is_valid(self, keys: Keys<K>) -> Bool {
  sorted = @blocks.flat_map(block => block.slots)
  (sorted + @unsorted).sorted() == List.filled_by(keys.size, slot => slot)
    and (every at in 1..sorted.size { keys.at(sorted[at - 1]) < keys.at(sorted[at]) })
    and @fences.size == @blocks.size - 1
    and every number in 0..@blocks.size {
      slots = @blocks[number].slots
      slots.size < @block_size
        and (@blocks.size == 1 or not slots.is_empty())
        and every slot in slots {
          (number == 0 or @fences[number - 1] <= keys.at(slot))
            and (number == @fences.size or keys.at(slot) < @fences[number])
        }
    }
}
