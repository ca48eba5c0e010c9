// The long ranges of keys that a collection has covered. When references overlap heavily,
// nearly every reference is inside one of these, and so needs no search of the store.

import ./coverage { Coverage }
import ./keys { Keys, Stored, are_ascending }
import ./order { Label, Order, Places }
import ./rangegc { Reference }

// What it takes to find the ranges of the smallest store.
const min_cost = 4

// A step to the next block or covered range reads memory in sequence, where a search waits for it.
// So about this many steps take as long as one search. tracer.tests limits the steps that result.
const steps_per_search = 16

// With this many entries for each block, few blocks' labels share one.
const entries_per_block = 16

// Every sorted key that's greater than `below` and less than `above` is covered. Those two are the
// uncovered neighbors, so a reference that only reaches into the empty space beside it is inside.
data CoveredRange<K> {
  below: K,
  above: K,
  // At an end of the store there's no neighbor, and the bound means nothing.
  is_first: Bool,
  is_last: Bool,
  // The label of a block in its middle, which will probably be in a covered range next time too.
  label: Label,
}

// Returns the bounds of the keys in some places.
fn CoveredRange.of<K: Key + Ordered + Copy + Owned>(
  keys: Keys<K>,
  order: Order<K>,
  places: Places,
  label: Label,
) -> CoveredRange<K> {
  proved require order.is_valid(keys.list)
  claim every slot, stored in keys.list {
    not result.holds(stored.key) or order.place_of(slot) < 0 or places.has(order.place_of(slot))
  }

  (is_first, is_last) = (places.start == 0, places.end == order.size())
  below = if is_first { 0 } else { order.slot_at(places.start - 1) }
  above = if is_last { 0 } else { order.slot_at(places.end) }
  proof order.lays_out(keys.list)
  proof if not is_first { order.places_rise(keys.list, below) }
  proof if not is_last { order.places_rise(keys.list, above) }
  CoveredRange { below: copy keys.at(below), above: copy keys.at(above), is_first, is_last, label }
}

inline fn CoveredRange.contains<K: Key + Ordered + Copy + Owned>(
  self,
  reference: Reference<K>,
) -> Bool {
  (@below < reference.low or @is_first) and (reference.high < @above or @is_last)
}

// Coverage only grows, so these stay true when they're out of date.
pub type CoveredRanges<K: Key + Ordered + Copy + Owned> {
  // In key order.
  ranges: List<CoveredRange<K>>,
  // The index of the range that has each label's block, or else of any range. Labels with the same
  // low bits share an entry, so an old store's table is no larger than its blocks need.
  by_label: List<u32>,
  // What it took to find them, in units of about one search.
  pub readonly cost: Int,
  // How many blocks and covered ranges, long or short, there were to go through. It's kept apart
  // from the cost, so that a test can tell if that's too low.
  pub readonly steps: Int,
}

pub fn CoveredRanges.none_yet() -> CoveredRanges<K> {
  claim every key: K { not result.hold(key) }

  CoveredRanges { ranges: [], by_label: [], cost: min_cost, steps: 0 }
}

// Returns the covered ranges that are at least a block long.
internal fn CoveredRanges.of(
  edit coverage: Coverage,
  keys: Keys<K>,
  order: Order<K>,
) -> CoveredRanges<K> {
  proved require order.is_valid(keys.list) and coverage.size == order.blocks.size * order.block_size
  claim coverage.flags == old coverage.flags
  claim every slot, stored in keys.list {
    not result.hold(stored.key) or order.place_of(slot) < 0 or coverage.has(order.place_of(slot))
  }

  var found = CoveredRanges<K>.none_yet()
  if keys.size == 0 { return found }

  size = order.size()
  entries = min(order.label_limit(), order.blocks.size * entries_per_block)
  found.by_label = List.filled(1 << u64(entries - 1).bit_width(), 0)
  var start = coverage.first_covered(0, size), all_ranges = 0
  while start < size {
    invariant every range in found.ranges { range.is_covered(keys.list, order, coverage.flags) }

    end = coverage.first_uncovered(start)
    if end - start >= order.block_size {
      blocks = order.blocks[start / order.block_size..end.ceil_div(order.block_size)]
      for block in blocks {
        found.by_label[found.entry_of(block.label)] = u32(found.ranges.size)
      }

      found.ranges.push(
        CoveredRange.of(keys, order, Places { start, end }, blocks[blocks.size / 2].label)
      )
    }

    all_ranges += 1
    start = coverage.first_covered(end, size)
  }

  found.steps = all_ranges + order.blocks.size
  found.cost += found.ranges.size + (all_ranges + order.blocks.size) / steps_per_search
  found
}

// Returns the same ranges, but cut in two at each of these slots' keys. Guesses about them may then
// be wrong more often.
internal fn CoveredRanges.without(take self, keys: Keys<K>, slots: [Int]) -> CoveredRanges<K> {
  proved require are_ascending(keys.list, slots)
  claim every key: K { not result.hold(key) or (old self).hold(key) }
  claim every slot in slots { not result.hold(keys.list[slot].key) }

  var pieces = List<CoveredRange<K>>()
  for range in @ranges {
    invariant every piece in pieces {
      piece.is_clear_of(keys.list, slots) and any whole in @ranges { piece.is_inside(whole) }
    }

    pieces.append(range.cut(keys, slots))
  }

  CoveredRanges { ..self, cost: @cost + pieces.size - @ranges.size, ranges: pieces }
}

// Returns the pieces of the range that lie between the slots' keys.
fn CoveredRange.cut<K: Key + Ordered + Copy + Owned>(
  self,
  keys: Keys<K>,
  slots: [Int],
) -> List<CoveredRange<K>> {
  proved require are_ascending(keys.list, slots)
  claim every piece in result {
    piece.is_clear_of(keys.list, slots) and piece.is_inside(self)
  }

  var pieces = List<CoveredRange<K>>(), rest = copy self
  var at = slots.partition_point(slot => not @is_first and keys.at(slot) <= @below)
  while at < slots.size and (@is_last or keys.at(slots[at]) < @above) {
    invariant every piece in pieces {
      piece.is_clear_of(keys.list, slots) and piece.is_inside(self)
    }

    invariant 0 <= at <= slots.size
      and rest.above == @above
      and rest.is_last == @is_last
      and rest.is_inside(self)
    invariant every index, slot in slots {
      (index < at) == (not rest.is_first and keys.list[slot].key <= rest.below)
    }

    key = keys.at(slots[at])
    pieces.push(CoveredRange { ..rest, above: key, is_last: false })
    (rest.below, rest.is_first) = (key, false)
    at += 1
  }

  pieces.push(rest)
  pieces
}

// The table's size is a power of two.
inline fn CoveredRanges.entry_of(self, label: Label) -> Int { Int(label) & (@by_label.size - 1) }

// Whether the range around a block holds all that the reference names.
pub inline fn CoveredRanges.is_good_guess(self, label: Label, reference: Reference<K>) -> Bool {
  claim if result { @hold_all(reference) }

  not @ranges.is_empty() and @ranges[@by_label[@entry_of(label)]].contains(reference)
}

// Returns the label of a range that holds all that the reference names.
pub fn CoveredRanges.find(self, reference: Reference<K>) -> Label? {
  claim if result is not none { @hold_all(reference) }

  at = @ranges.partition_point(range => range.above <= reference.high and not range.is_last)
  if at < @ranges.size and @ranges[at].contains(reference) { @ranges[at].label } else { none }
}

// Whether a key is inside one of the ranges.
pub spec fn CoveredRanges.hold(self, key: K) -> Bool {
  opaque
  any range in @ranges { range.holds(key) }
}

pub spec fn CoveredRanges.hold_all(self, reference: Reference<K>) -> Bool {
  every key: K { not reference.contains(key) or @hold(key) }
}

spec fn CoveredRange.holds<K: Key + Ordered + Copy + Owned>(self, key: K) -> Bool {
  (@is_first or @below < key) and (@is_last or key < @above)
}

spec fn CoveredRange.is_inside<K: Key + Ordered + Copy + Owned>(
  self,
  other: CoveredRange<K>,
) -> Bool {
  (other.is_first or not @is_first and other.below <= @below)
    and (other.is_last or not @is_last and @above <= other.above)
}

spec fn CoveredRange.is_clear_of<K: Key + Ordered + Copy + Owned>(
  self,
  keys: [Stored<K>],
  slots: [Int],
) -> Bool {
  every slot in slots { 0 <= slot < keys.size and not @holds(keys[slot].key) }
}

spec fn CoveredRange.is_covered<K: Key + Ordered + Copy + Owned>(
  self,
  keys: [Stored<K>],
  order: Order<K>,
  covered: [Bool],
) -> Bool {
  every slot, stored in keys {
    not @holds(stored.key) or order.place_of(slot) < 0 or covered.get(order.place_of(slot)) == true
  }
}
