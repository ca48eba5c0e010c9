// Binary searches in blocks of slots. Nearly every step has to wait for a key to come from memory,
// so many searches take each step together, and their waits overlap.

import ./keys { Keys, Stored, are_ascending }

const group_size = 64

// A search for the first slot in a block whose key is at least this one.
pub type Search<K: Key + Ordered + Copy + Owned> {
  pub readonly key: read K,
  pub readonly block: Int,
  // All of the block's slots.
  pub readonly slots: ProofOnly<List<Int>>,
  // The slots that are still in question. The search has ended when there are none.
  window: [Int],
  // The window's offset in the block, and so the answer in the end.
  pub readonly offset: Int = 0,
  // Whether the key itself is in the block.
  pub readonly is_found: Bool = false,
  // The key in the middle of the window.
  probe: read K,
}

pub inline fn Search.new(key: read K, block: Int, slots: [Int]) -> Search<K> {
  claim result.key == key and result.block == block and result.slots == slots
  claim result.is_new()

  slots.prefetch(slots.size / 2)
  Search { key, block, slots: proof_only(slots), window: slots, probe: key }
}

// Runs the searches to their ends.
pub fn run_searches<K: Key + Ordered + Copy + Owned>(keys: Keys<K>, edit searches: [Search<K>]) {
  from keys
  claim every at, search in searches { search.answers((old searches)[at], keys.list) }

  for start in 0..searches.size by group_size {
    run_group(keys, edit searches[start..min(start + group_size, searches.size)])
  }
}

inline fn run_group<K: Key + Ordered + Copy + Owned>(keys: Keys<K>, edit group: [Search<K>]) {
  from keys
  claim every at, search in group { search.answers((old group)[at], keys.list) }

  var longest = 0
  for search in group { longest = max(longest, search.window.size) }
  while longest > 0 {
    invariant every at, search in group {
      search.follows((old group)[at], keys.list) and search.window.size <= longest
    }

    step(keys, edit group)
    longest /= 2
  }
}

// Halves each window. A processor only looks a few hundred instructions ahead, so the loops that
// wait for memory are kept short and apart.
inline fn step<K: Key + Ordered + Copy + Owned>(keys: Keys<K>, edit group: [Search<K>]) {
  from keys
  claim every at, search in group {
    search.follows((old group)[at], keys.list)
      and search.window.size == (old group)[at].window.size / 2
  }

  for edit search in group {
    if search.window.get(search.window.size / 2) is some(slot) { search.probe = keys.at(slot) }
  }

  // This fetches whatever the keys point to, such as their text.
  for edit search in group {
    search.is_found |= (search.probe == search.key) & (search.window.size > 0)
  }

  for edit search in group {
    half = search.window.size / 2
    skipped = Int(search.probe < search.key) * (search.window.size - half)
    search.offset += skipped
    search.window = search.window[skipped..skipped + half]
    search.window.prefetch(half / 2)
  }

  prove every at in 0..group.size { group[at].follows((old group)[at], keys.list) } by {
    if (old group)[at].is_on_track(keys.list) {
      (old group)[at].stays_on_track(group[at], keys.list)
    }
  }
}

// Whether it hasn't taken a step yet.
pub spec fn Search.is_new(self) -> Bool { @window == @slots and @offset == 0 and not @is_found }

// Whether it's the other search, run to its end.
pub spec fn Search.answers(self, other: Search<K>, keys: [Stored<K>]) -> Bool {
  @continues(other)
    and (not (other.is_new() and are_ascending(keys, other.slots)) or @has_answer(keys))
}

// Whether it's the other search, after some steps.
spec fn Search.follows(self, other: Search<K>, keys: [Stored<K>]) -> Bool {
  @continues(other) and (not other.is_on_track(keys) or @is_on_track(keys))
}

pub spec fn Search.continues(self, other: Search<K>) -> Bool {
  @key == other.key and @block == other.block and @slots == other.slots
}

// Whether the offset counts the block's lesser keys, and is_found says if it has the key itself.
pub spec fn Search.has_answer(self, keys: [Stored<K>]) -> Bool {
  opaque
  0 <= @offset <= @slots.size - Int(@is_found) and every at, slot in @slots {
    0 <= slot < keys.size
      and (at < @offset) == (keys[slot].key < @key)
      and (at < @offset + Int(@is_found)) == (keys[slot].key <= @key)
  }
}

// Whether all that it has ruled out on either side of the window is right.
spec fn Search.is_on_track(self, keys: [Stored<K>]) -> Bool {
  opaque
  end = @offset + @window.size
  are_ascending(keys, @slots)
    and 0 <= @offset
    and end <= @slots.size
    and @window == @slots[@offset..end]
    and (every at in 0..@offset { keys[@slots[at]].key < @key })
    and (every at in end..@slots.size {
      @key <= keys[@slots[at]].key and (@is_found or @key != keys[@slots[at]].key)
    })
    and (not @is_found or any slot in @slots { keys[slot].key == @key })
}

proof fn Search.stays_on_track(self, next: Search<K>, keys: [Stored<K>]) {
  spec half = @window.size / 2
  spec skipped = if next.probe < @key { @window.size - half } else { 0 }

  require @is_on_track(keys), next.continues(self)
  require @window.size == 0
    or (0 <= @window[half] < keys.size and next.probe == keys[@window[half]].key)
  require next.is_found == (@is_found or (@window.size > 0 and next.probe == @key))
  require next.offset == @offset + skipped, next.window == @window[skipped..skipped + half]

  claim next.is_on_track(keys)
}
