// Binary searches in blocks of slots. Nearly every step has to wait for a key to come from memory,
// so many searches take each step together, and their waits overlap.

import ./keys { Keys }

const group_size = 64

// A search for the first slot in a block whose key is at least this one.
pub type Search<K: Key + Ordered + Copy + Owned> {
  key: read K,
  pub readonly block: Int,
  // The slots that are still in question. The search has ended when there are none.
  window: [Int],
  // The window's offset in the block, and so the answer in the end.
  pub readonly offset: Int = 0,
  // Whether the key itself is in the block.
  pub readonly is_found: Bool = false,
  // The key in the middle of the window.
  probe: read K,
}

pub inline fn Search.new(key: read K, block: Int, slots: [Int]) -> Search<K> {
  slots.prefetch(slots.size / 2)
  Search { key, block, window: slots, probe: key }
}

// Runs the searches to their ends.
pub fn run_searches<K: Key + Ordered + Copy + Owned>(keys: Keys<K>, edit searches: [Search<K>]) {
  from keys

  for start in 0..searches.size by group_size {
    edit group = searches[start..min(start + group_size, searches.size)]
    var longest = 0
    for search in group { longest = max(longest, search.window.size) }
    while longest > 0 {
      step(keys, edit group)
      longest /= 2
    }
  }
}

// Halves each window. A processor only looks a few hundred instructions ahead, so the loops that
// wait for memory are kept short and apart.
inline fn step<K: Key + Ordered + Copy + Owned>(keys: Keys<K>, edit group: [Search<K>]) {
  from keys

  for edit search in group {
    if search.window.get(search.window.size / 2) is some(slot) { search.probe = keys.at(slot) }
  }

  // This fetches whatever the keys point to, such as their text.
  for edit search in group {
    search.is_found |= (search.probe == search.key) & (search.window.size > 0)
  }

  for edit search in group {
    half = search.window.size / 2
    skipped = Int(search.probe < search.key) * (search.window.size - half)
    search.offset += skipped
    search.window = search.window[skipped..skipped + half]
    search.window.prefetch(half / 2)
  }
}
