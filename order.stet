// Keeps the slots in the order of their keys. A search in a large store is mostly waiting for
// memory, so new slots are sorted in batches, whose searches wait together and share the cores.
// Until its batch is full, a new slot and its key are *unsorted*, and have no place in the order.

part proofs/order, proofs/places

import ./arrivals { has_taken_in, insert_all }
import ./coverage { Coverage }
import ./groups { Groups }
import ./keys { Keys, Stored, are_ascending, is_transitive, lesser_come_first, swap_removed }
import ./marks { Marks }
import ./search { Search, run_searches }

pub const default_block_size = 512

// A long range read has to sort the unsorted keys in it, so a batch stays small beside the store.
pub const max_unsorted = 1024

// A store with fewer blocks than this stays in the cache, so batches would gain it nothing.
const min_blocks_to_batch = 16

// Less work than this isn't worth handing to another core.
const searches_per_part = 128
const blocks_per_part = 64

pub type BlockSize = Int where 4 <= it <= default_block_size

// A name for a block that lasts while others come and go. It's only for guesses, so in a very large
// or very old store, two blocks may share one.
pub type Label = u16

pub data Block { slots: List<Int>, label: Label }

// A *place* is a block's index times the block size, plus an offset in that block. So places are in
// key order, and those after a block's last slot are vacant.
pub type Order<K: Key + Ordered + Copy + Owned> {
  // There's always a block, and none is empty unless it's the only one.
  pub readonly blocks: List<Block>,
  // A fence is greater than every key in its own block, and no greater than any in the next.
  fences: List<K>,
  // The slots that aren't in a block yet, of which there are fewer than max_unsorted.
  pub readonly unsorted: List<Int>,
  pub readonly groups: Groups<K>,
  pub readonly block_size: BlockSize,
  labels_issued: Int,
}

pub fn Order.new(block_size: BlockSize) -> Order<K> {
  claim result.is_valid([])

  Order {
    blocks: [Block { slots: [], label: 0 }],
    fences: [],
    unsorted: [],
    groups: Groups.new(),
    block_size,
    labels_issued: 1,
  }
}

pub fn Order.block_of(self, key: K) -> Int {
  claim if are_rising(@fences) { is_between(@fences, result, key) }

  @fences.partition_point(fence => fence <= key)
}

// Adds a slot, whose key has to be in the keys already.
internal fn Order.add(edit self, keys: Keys<K>, slot: Int) {
  proved require @has_all_but(keys.list, slot) and @has_room() and 0 <= slot
  claim @is_valid(keys.list)

  // The last block is in the cache too, if keys arrive in ascending order.
  key = keys.at(slot)
  if @blocks.size < min_blocks_to_batch {
    @insert(keys, @block_of(key), slot)
  } else if @fences[@fences.size - 1] <= key {
    @insert(keys, @fences.size, slot)
  } else {
    @unsorted.push(slot)
    @groups.add(keys, @unsorted)
    if @unsorted.size >= min(@blocks.size, max_unsorted) { @sort(keys) }
  }
}

fn Order.insert(edit self, keys: Keys<K>, block: Int, slot: Int) {
  proved require @has_all_but(keys.list, slot) and @has_room()
  proved require 0 <= slot < keys.size and is_between(@fences, block, keys.list[slot].key)
  claim @is_valid(keys.list)

  insert_in_order(keys, edit @blocks[block].slots, slot)
  prove are_in_order(@blocks, @fences, keys.list)

  if @blocks[block].slots.size >= @block_size { @split(keys, block) }
}

inline fn insert_in_order<K: Key + Ordered + Copy + Owned>(
  keys: Keys<K>,
  edit slots: List<Int>,
  slot: Int,
) {
  proved require are_ascending(keys.list, slots) and not slots.has(slot)
  claim are_ascending(keys.list, slots) and slots.size == old slots.size + 1
  claim every other: Int {
    slots.has(other) == (other == slot or (old slots).has(other))
  }

  key = keys.at(slot)
  proof lesser_come_first(keys.list, slots, key)
  if slots.last() is some(last) and key < keys.at(last) {
    at = slots.partition_point(other => keys.at(other) < key)
    prove every index, other in slots {
      if index < at { keys.list[other].key < key } else { key < keys.list[other].key }
    }

    slots.insert(at, slot)
  } else {
    prove every other in slots { keys.list[other].key < key }
    slots.push(slot)
  }
}

// Moves each unsorted slot to its place in a block.
internal fn Order.sort(edit self, keys: Keys<K>) {
  proved require @has_all_but(keys.list, -1) and are_sized(@blocks, @block_size)
  claim @is_valid(keys.list) and @unsorted.is_empty()

  if @unsorted.is_empty() { return }

  parts = max(@unsorted.size / searches_per_part, 1)
  var homes = @homes_of_unsorted(keys, parts)
  unsorted = @unsorted[..]
  @blocks.parallel_chunks(@blocks.size.ceil_div(parts), (first_block, edit blocks) => {
    invariant every number, block in @blocks {
      if number < first_block {
        has_taken_in(keys.list, (old @blocks)[number].slots, block.slots, number, unsorted, homes)
      } else {
        block.slots == (old @blocks)[number].slots
      }
    }

    insert_all(keys, edit blocks, first_block, unsorted, homes)
  })

  proof all_taken_in(old self, @blocks, keys.list, homes)
  @unsorted.clear()
  @groups.clear()
  @split_full(keys, homes)
}

// Returns the block that each unsorted slot belongs in.
fn Order.homes_of_unsorted(self, keys: Keys<K>, parts: Int) -> List<Int> {
  proved require are_rising(@fences)
  claim @are_homes(keys.list, result)

  var homes = List.filled(@unsorted.size, 0)
  homes.parallel_chunks(homes.size.ceil_div(parts), (start, edit chunk) => {
    for at, edit home in chunk { home = @block_of(keys.at(@unsorted[start + at])) }
  })

  homes
}

// Splits those of these blocks that are full.
fn Order.split_full(edit self, keys: Keys<K>, take homes: List<Int>) {
  proved require are_in_order(@blocks, @fences, keys.list)
  proved require every number, block in @blocks {
    (block.slots.size < @block_size or homes.has(number))
      and (@blocks.size == 1 or block.slots.size > 0)
  }

  claim are_in_order(@blocks, @fences, keys.list) and are_sized(@blocks, @block_size)
  claim every slot: Int { is_in(@blocks, slot) == is_in(old @blocks, slot) }

  homes.retain(block => @blocks[block].slots.size >= @block_size)
  homes.sort()
  homes.dedup()
  for at, block in reverse homes {
    invariant every home in homes[..at] {
      0 <= home < @blocks.size and @blocks[home].slots.size >= @block_size
    }

    invariant every number, each in @blocks {
      (each.slots.size < @block_size or homes[..at].has(number))
        and (@blocks.size == 1 or each.slots.size > 0)
    }

    @split(keys, block)
  }
}

// Replaces a full block with several that are at least half full.
fn Order.split(edit self, keys: Keys<K>, block: Int) {
  proved require are_in_order(@blocks, @fences, keys.list)
  proved require 0 <= block < @blocks.size and @blocks[block].slots.size >= @block_size
  claim are_in_order(@blocks, @fences, keys.list) and @blocks.size > old @blocks.size
  claim every slot: Int { is_in(@blocks, slot) == is_in(old @blocks, slot) }
  claim every number, each in @blocks {
    added = @blocks.size - old @blocks.size
    if block <= number <= block + added {
      0 < each.slots.size < @block_size
    } else {
      each.slots == (old @blocks)[if number < block { number } else { number - added }].slots
    }
  }

  slots = @blocks[block].slots.take()
  count = slots.size / (@block_size / 2)
  proof cuts_are_even(slots.size, count, @block_size)
  pieces = List.filled_by(count, piece => {
    Block {
      slots: copy slots[cut(slots.size, count, piece)..cut(slots.size, count, piece + 1)],
      label: if piece == 0 { @blocks[block].label } else { Label.wrap(@labels_issued + piece - 1) },
    }
  })

  fences = pieces[1..].map(piece => copy keys.at(piece.slots[0]))
  proof pieces_are_in_order(slots, pieces, fences, keys.list)
  proof pieces_fit_in(old self, block, pieces, fences, keys.list)
  @labels_issued += count - 1
  @fences.replace_range(block, block, fences)
  @blocks.replace_range(block, block + 1, pieces)
}

// Returns where a piece starts, when a list is cut into this many even ones.
inline fn cut(size: Size, count: Int, piece: Int) -> Int {
  claim result == cut_point(size, count, piece)

  size * piece / count
}

// The places from start up to, but not including, end.
pub data Places { start: Int, end: Int }

pub spec fn Places.has(self, place: Int) -> Bool { @start <= place < @end }

// Returns a number that's greater than every label that it has ever issued.
pub fn Order.label_limit(self) -> Int { min(@labels_issued, Int(Label.max_value()) + 1) }

// Returns the number of places, including the vacant ones.
pub fn Order.size(self) -> Int { @blocks.size * @block_size }

pub fn Order.slot_at(self, place: Int) -> Int {
  claim if @has_places() { @place_of(result) == place and place >= 0 }

  @blocks[place / @block_size].slots[place % @block_size]
}

// Returns a coverage in which no slot is covered. The vacant places are, so that covered places can
// join across blocks.
internal fn Order.new_coverage(self) -> Coverage {
  proved require @has_places()
  claim result.size == @blocks.size * @block_size
  claim every slot: Int { not result.has(@place_of(slot)) }

  var vacant = Coverage.new(@size())
  for number, block in @blocks {
    vacant.cover(number * @block_size + block.slots.size, (number + 1) * @block_size)
  }

  vacant
}

// Returns a search that's ready to run.
pub fn Order.search(self, key: read K) -> Search<K> {
  claim result.key == key and result.is_new()
  claim if are_rising(@fences) { @is_home_of(result) }

  block = @block_of(key)
  Search.new(key, block, @blocks[block].slots)
}

// Returns the places of the keys from low to high, including both, given searches that have ended.
internal fn Order.places_found(
  self,
  low: Search<K>,
  high: Search<K>,
  keys: ProofOnly<List<Stored<K>>>,
) -> Places {
  proved require @is_valid(keys)
  proved require @is_home_of(low)
    and low.has_answer(keys)
    and @is_home_of(high)
    and high.has_answer(keys)
  claim @are_places_between(keys, result, low.key, high.key)

  proof @search_finds_place(keys, low)
  proof @search_finds_place(keys, high)
  Places {
    start: low.block * @block_size + low.offset,
    end: high.block * @block_size + high.offset + Int(high.is_found),
  }
}

internal fn Order.places_between(self, keys: Keys<K>, low: K, high: K) -> Places {
  proved require @is_valid(keys.list)
  claim @are_places_between(keys.list, result, low, high)

  var searches = [@search(low), @search(high)]
  run_searches(keys, edit searches)
  @places_found(searches[0], searches[1], keys.list)
}

// Returns the slots at those of the places that are in the first one's block, and where those end.
internal fn Order.first_run(self, places: Places) -> ([Int], Int) {
  proved require @has_places() and 0 <= places.start <= places.end
  claim places.start <= result.1 <= places.end and @is_run(result.0, places.start, result.1)

  block = places.start / @block_size
  base = block * @block_size
  slots = @blocks[block].slots.first_items(places.end - base)
  (slots[min(places.start - base, slots.size)..], min(places.end, base + @block_size))
}

// Returns the slots that aren't marked, in key order.
internal fn Order.unmarked(self, marks: Marks, keys: ProofOnly<List<Stored<K>>>) -> List<Int> {
  proved require @is_valid(keys) and @unsorted.is_empty() and marks.size == keys.size
  claim are_ascending(keys, result)
  claim every slot, flag in marks.flags { result.has(slot) == not flag }

  proof unfold @is_valid(keys)
  var slots = List<Int>()
  for number, block in @blocks {
    invariant are_ascending(keys, slots)
    invariant every slot in slots {
      number > 0 and (number > @fences.size or keys[slot].key < @fences[number - 1])
    }

    invariant every slot, flag in marks.flags {
      slots.has(slot) == (not flag and is_in(@blocks[..number], slot))
    }

    for at, slot in block.slots {
      invariant are_ascending(keys, slots)
      invariant every other in slots {
        number > 0 and keys[other].key < @fences[number - 1] or block.slots[..at].has(other)
      }

      invariant every other, flag in marks.flags {
        slots.has(other)
          == (not flag and (is_in(@blocks[..number], other) or block.slots[..at].has(other)))
      }

      prove every other in slots { keys[other].key < keys[slot].key } by {
        if number > 0 {
          is_transitive(keys[other].key, @fences[number - 1], keys[slot].key)
        }
      }

      if not marks.has(slot) { slots.push(slot) }
    }
  }

  slots
}

// Removes a slot, and gives the last slot its number. Call it before the keys do the same.
internal fn Order.swap_remove(edit self, keys: Keys<K>, slot: Int) {
  proved require @is_valid(keys.list) and 0 <= slot < keys.size
  claim @is_valid(swap_removed(keys.list, slot))

  @remove(keys, slot)
  last = keys.size - 1
  if last == slot { return }
  if @unsorted.find_last(last) is some(at) {
    @unsorted[at] = slot
  } else {
    (block, offset) = @locate(keys, last)
    proof renamed_in_order(@blocks, @fences, keys.list, block, offset, slot)
    @blocks[block].slots[offset] = slot
  }
}

// Takes a slot out of the order, and leaves the others with their numbers.
inline fn Order.remove(edit self, keys: Keys<K>, slot: Int) {
  proved require @is_valid(keys.list) and 0 <= slot < keys.size
  claim @has_all_but(keys.list, slot) and @has_room()

  if @unsorted.find(slot) is some(at) {
    @groups.swap_remove(keys, @unsorted, at)
    @unsorted.swap_remove(at)
    return
  }

  (block, offset) = @locate(keys, slot)
  proof removed_in_order(@blocks, @fences, keys.list, block, offset)
  @blocks[block].slots.remove(offset)
  prove every other: Int {
    is_in(@blocks, other) == (other != slot and is_in(old @blocks, other))
  }

  if block > 0 and @can_merge(block - 1) {
    @merge(block - 1, keys.list)
  } else if block + 1 < @blocks.size and @can_merge(block) {
    @merge(block, keys.list)
  }
}

// Reading a block from its start is quicker than one search, which would wait for each key in turn.
fn Order.locate(self, keys: Keys<K>, slot: Int) -> (Int, Int) {
  claim 0 <= result.0 < @blocks.size and @blocks[result.0].slots.get(result.1) == slot

  block = @block_of(keys.at(slot))
  (block, @blocks[block].slots.find(slot) else panic("a sorted slot is between its key's fences"))
}

// Gives each slot the number that the function returns, or drops it for a negative one. No slot may
// be unsorted. The proof needs the keys from before and after.
internal fn Order.renumber(
  edit self,
  new_slot: pure fn(Int) -> Int,
  renumbering: ProofOnly<Renumbering<K>>,
) {
  require @unsorted.is_empty()
  proved require @is_valid(renumbering.before) and renumbering.is_valid()
  proved require every slot, number in renumbering.new_slots { new_slot(slot) == number }
  claim @is_valid(renumbering.after)

  @blocks.parallel_chunks(blocks_per_part, (first_block, edit blocks) => {
    invariant every number, block in @blocks {
      before = (old @blocks)[number].slots
      if number < first_block {
        renumbering.turns(before, block.slots)
      } else {
        block.slots == before
      }
    }

    for edit block in blocks { renumber_block(edit block.slots, new_slot, renumbering) }
  })

  proof renumbered_in_order(old @blocks, @blocks, @fences, renumbering)
  @merge_small_blocks(proof_only(renumbering.after))
}

inline fn renumber_block<K: Key + Ordered + Copy + Owned>(
  edit block: List<Int>,
  new_slot: pure fn(Int) -> Int,
  renumbering: ProofOnly<Renumbering<K>>,
) {
  spec is_ready = are_ascending(renumbering.before, old block)
  proved require renumbering.is_valid()
  proved require every slot, number in renumbering.new_slots { new_slot(slot) == number }
  claim if is_ready { renumbering.turns(old block, block) }

  edit slots = block[..]
  spec before = slots
  var kept = 0
  for at in 0..slots.size {
    invariant 0 <= kept <= at and every later in at..slots.size { slots[later] == before[later] }
    invariant if is_ready { renumbering.turns(before[..at], slots[..kept]) }

    slot = new_slot(slots[at])
    slots[kept] = slot
    kept += Int(slot >= 0)
  }

  block.truncate(kept)
}

inline fn Order.merge_small_blocks(edit self, keys: ProofOnly<List<Stored<K>>>) {
  proved require are_in_order(@blocks, @fences, keys)
    and every block in @blocks { block.slots.size < @block_size }
  claim are_in_order(@blocks, @fences, keys) and are_sized(@blocks, @block_size)
  claim every slot: Int { is_in(@blocks, slot) == is_in(old @blocks, slot) }

  // The blocks that stay move down over those that are merged into them.
  var last = 0
  for next in 1..@blocks.size {
    invariant every later in next..@blocks.size {
      @blocks[later].slots == (old @blocks)[later].slots
        and @fences[later - 1] == (old @fences)[later - 1]
    }

    // The blocks up to the last that stays have the slots of all those before the next.
    invariant are_merged(old self, next, @blocks[..last + 1], @fences[..last], keys)

    spec (blocks_before, fences_before) = (@blocks[..last + 1], @fences[..last])
    slots = @blocks[next].slots.take()
    if is_worth_merging(@blocks[last].slots.size, slots.size, @block_size) {
      @blocks[last].slots.append(slots)
      proof joined_in_order(old self, next, blocks_before, fences_before, @blocks[..last + 1], keys)
    } else {
      last += 1
      @blocks.swap(last, next)
      @blocks[last].slots = slots
      @fences.swap(last - 1, next - 1)
      proof followed_in_order(
        old self,
        next,
        blocks_before,
        fences_before,
        @blocks[..last + 1],
        @fences[..last],
        keys,
      )
    }
  }

  @blocks.truncate(last + 1)
  @fences.truncate(last)
}

fn is_worth_merging(first: Size, second: Size, block_size: BlockSize) -> Bool {
  first == 0 or second == 0 or first + second <= block_size / 2
}

fn Order.can_merge(self, block: Int) -> Bool {
  is_worth_merging(@blocks[block].slots.size, @blocks[block + 1].slots.size, @block_size)
}

// Joins a block and the next.
fn Order.merge(edit self, block: Int, keys: ProofOnly<List<Stored<K>>>) {
  proved require are_in_order(@blocks, @fences, keys) and 0 <= block < @fences.size
  claim are_in_order(@blocks, @fences, keys) and @blocks.size == old @blocks.size - 1
  claim every slot: Int { is_in(@blocks, slot) == is_in(old @blocks, slot) }
  claim every number, each in @blocks {
    each.slots
      == if number == block {
        (old @blocks)[block].slots + (old @blocks)[block + 1].slots
      } else {
        (old @blocks)[if number < block { number } else { number + 1 }].slots
      }
  }

  next = @blocks.remove(block + 1)
  @blocks[block].slots.append(next.slots)
  @fences.remove(block)
}

// Whether it has each of the keys' slots once, and keeps the rules of its fields.
pub spec fn Order.is_valid(self, keys: [Stored<K>]) -> Bool {
  opaque
  @has_all_but(keys, -1) and @has_room()
}

// Whether it has every slot but one, either in order in a block or else unsorted, and none twice.
pub spec fn Order.has_all_but(self, keys: [Stored<K>], missing: Int) -> Bool {
  are_in_order(@blocks, @fences, keys)
    and @unsorted.all_distinct(slot => slot)
    and @groups.are_of(keys, @unsorted)
    and (every slot in @unsorted {
      0 <= slot < keys.size and slot != missing and not is_in(@blocks, slot)
    })
    and not is_in(@blocks, missing)
    and every slot in 0..keys.size {
      slot == missing or @unsorted.has(slot) or is_in(@blocks, slot)
    }
}

pub spec fn Order.has_room(self) -> Bool {
  are_sized(@blocks, @block_size) and @unsorted.size < max_unsorted
}

spec fn are_sized(blocks: [Block], block_size: Int) -> Bool {
  every block in blocks {
    block.slots.size < block_size and (blocks.size == 1 or block.slots.size > 0)
  }
}

pub spec fn is_in(blocks: [Block], slot: Int) -> Bool {
  any block in blocks { block.slots.has(slot) }
}

// Whether each block's keys ascend, and are between its fences.
spec fn are_in_order<K: Key + Ordered + Copy + Owned>(
  blocks: [Block],
  fences: [K],
  keys: [Stored<K>],
) -> Bool {
  fences.size == blocks.size - 1 and are_rising(fences) and every number, block in blocks {
    are_ascending(keys, block.slots)
      and every slot in block.slots { is_between(fences, number, keys[slot].key) }
  }
}

pub spec fn are_rising<K: Key + Ordered + Copy + Owned>(fences: [K]) -> Bool {
  every j in 0..fences.size {
    every i in 0..j { fences[i] <= fences[j] }
  }
}

// Whether the key belongs in this block.
pub spec fn is_between<K: Key + Ordered + Copy + Owned>(fences: [K], block: Int, key: K) -> Bool {
  0 <= block <= fences.size
    and (block == 0 or fences[block - 1] <= key)
    and (block == fences.size or key < fences[block])
}

spec fn Order.are_homes(self, keys: [Stored<K>], homes: [Int]) -> Bool {
  homes.size == @unsorted.size and every at, slot in @unsorted {
    0 <= slot < keys.size and is_between(@fences, homes[at], keys[slot].key)
  }
}

// A slot's place, or -1 if it isn't in a block.
pub spec fn Order.place_of(self, slot: Int) -> Int {
  opaque
  block = @blocks.find_where(each => each.slots.has(slot)) else return -1
  block * @block_size + (@blocks[block].slots.find(slot) else 0)
}

// Whether each slot in a block has just one place, and no two share one.
pub spec fn Order.has_places(self) -> Bool {
  opaque
  every number, block in @blocks {
    block.slots.size < @block_size
      and every offset, slot in block.slots { @place_of(slot) == number * @block_size + offset }
  }
}

// Whether the slots that have places are just those that are sorted.
pub spec fn Order.is_laid_out(self, slots: Int) -> Bool {
  @has_places() and every slot: Int {
    @place_of(slot) < @blocks.size * @block_size
      and (@place_of(slot) >= 0) == (0 <= slot < slots and not @unsorted.has(slot))
  }
}

// Whether these are the slots at the places from start up to end, in order.
pub spec fn Order.is_run(self, slots: [Int], start: Int, end: Int) -> Bool {
  slots.size <= end - start
    and (every at, slot in slots { @place_of(slot) == start + at })
    and every slot: Int { not (start <= @place_of(slot) < end) or slots.has(slot) }
}

// Whether the places start just after the keys that are less than low, and end just after those
// that are at most high.
pub spec fn Order.are_places_between(
  self,
  keys: [Stored<K>],
  places: Places,
  low: K,
  high: K,
) -> Bool {
  places.start >= 0 and every slot, stored in keys {
    place = @place_of(slot)
    place < 0
      or (places.start <= place) == (low <= stored.key)
        and (place < places.end) == (stored.key <= high)
  }
}

// Whether a search is in the block that its key belongs in.
pub spec fn Order.is_home_of(self, search: Search<K>) -> Bool {
  is_between(@fences, search.block, search.key)
    and search.block < @blocks.size
    and search.slots == @blocks[search.block].slots
}

// The keys before and after some are dropped, and the new slot of each, which is -1 if it has none.
pub spec data Renumbering<K: Key + Ordered + Copy + Owned> {
  before: List<Stored<K>>,
  after: List<Stored<K>>,
  new_slots: List<Int>,
}

// Whether each key that stays keeps its own slot, and every new slot has one of those.
pub spec fn Renumbering.is_valid(self) -> Bool {
  @new_slots.size == @before.size
    and @before.size <= Int.max_value()
    and (every slot, number in @new_slots {
      number < 0 or number < @after.size and @after[number].key == @before[slot].key
    })
    and every number in 0..@after.size { @new_slots.has(number) }
}

// Whether a block has just the new numbers of its earlier slots, and is still in order.
spec fn Renumbering.turns(self, before: [Int], after: [Int]) -> Bool {
  after.size <= before.size
    and are_ascending(@after, after)
    and (every slot in before {
      0 <= slot < @new_slots.size and (@new_slots[slot] < 0 or after.has(@new_slots[slot]))
    })
    and every number in after {
      any slot in before { @new_slots.get(slot) == number }
    }
}
