// Finds the slots that some references name, and gives each only the first time that it's named.

import ./coverage { Coverage }
import ./keys { Keys, are_ascending, is_transitive, lesser_come_first }
import ./marks { Marks }
import ./order { Order }
import ./rangegc { Reference, names }
import ./covered_ranges { CoveredRanges }
import ./store { Store }

pub type Finder<K: Key + Ordered + Copy + Owned> {
  pub readonly keys: read Keys<K>,
  order: read Order<K>,
  pub readonly found: Marks,
  // The unsorted slots that no range has named yet, in key order. They have no places to cover.
  unsorted: List<Int>,
  // The places that ranges have named, so that no later range visits them again.
  coverage: Coverage,
  // A range that's inside one of these has nothing to add, and so needs no search.
  covered_ranges: CoveredRanges<K> = CoveredRanges.none_yet(),
  // How many searches have found nothing since the covered ranges were found.
  wasted: Int = 0,
}
  claim @order.is_valid(@keys.list) and @order.is_laid_out(@keys.size)
  claim are_ascending(@keys.list, @unsorted)
  claim @found.size == @keys.size and @coverage.size == @order.blocks.size * @order.block_size
  claim every slot, stored in @keys.list {
    place = @order.place_of(slot)
    if @coverage.has(place) or place < 0 and not @unsorted.has(slot) {
      @found.flags[slot]
    } else {
      not @covered_ranges.hold(stored.key)
    }
  }

pub fn Finder.new<K, V: Owned>(store: Store<K, V>) -> Finder<K> {
  from store
  claim identical(result.keys, store.keys) and every flag in result.found.flags { not flag }

  proof store.order.lays_out(store.keys.list)
  Finder {
    keys: store.keys,
    order: store.order,
    found: Marks.new(store.keys.size),
    unsorted: store.keys.in_key_order(store.order.unsorted),
    coverage: store.order.new_coverage(),
  }
}

// Returns the slots that these references name and no earlier ones did, in no particular order.
pub fn Finder.find_new(edit self, references: [Reference<K>]) -> List<Int> {
  claim identical(@keys, old @keys) and are_new(result, (old @found).flags, @found.flags)
  claim every slot, stored in @keys.list {
    @found.flags[slot] == ((old @found).flags[slot] or names(references, stored.key))
  }

  spec start = @found.flags
  var slots = List<Int>()
  for at, reference in references {
    invariant identical(@keys, old @keys) and are_new(slots, (old @found).flags, @found.flags)
    invariant every slot, stored in @keys.list {
      @found.flags[slot] == ((old @found).flags[slot] or names(references[..at], stored.key))
    }

    if reference.low != reference.high {
      @add_range(reference, edit slots, proof_only(start))
    } else if @keys.slot_of(reference.low) is some(slot) {
      @add(slot, edit slots)
    }
  }

  slots
}

fn Finder.add_range(
  edit self,
  range: Reference<K>,
  edit slots: List<Int>,
  start: ProofOnly<List<Bool>>,
) {
  proved require are_new(slots, start, @found.flags)
  claim identical(@keys, old @keys) and are_new(slots, start, @found.flags)
  claim every slot, stored in @keys.list {
    @found.flags[slot] == ((old @found).flags[slot] or range.contains(stored.key))
  }

  if @wasted >= @covered_ranges.cost {
    @covered_ranges = CoveredRanges.of(edit @coverage, @keys, @order).without(@keys, @unsorted)
    @wasted = 0
  }

  if @covered_ranges.find(range) is not none { return }
  size_before = slots.size
  @add_unsorted(range, edit slots, start)
  @add_sorted(range.low, range.high, edit slots, start)
  if slots.size == size_before { @wasted += 1 }
}

// Adds the range's unsorted slots, each after the sorted ones before it. A range's slots then come
// in key order, which makes them much quicker to sort.
fn Finder.add_unsorted(
  edit self,
  range: Reference<K>,
  edit slots: List<Int>,
  start: ProofOnly<List<Bool>>,
) {
  proved require are_new(slots, start, @found.flags)
  claim @has_added_within(old self, range) and are_new(slots, start, @found.flags)
  claim every slot in old @unsorted {
    @found.flags[slot] or not range.contains(@keys.list[slot].key)
  }

  keys = @keys
  proof lesser_come_first(keys.list, @unsorted, range.low)
  proof lesser_come_first(keys.list, @unsorted, range.high)
  first = @unsorted.partition_point(slot => keys.at(slot) < range.low)
  prove every at, slot in @unsorted { (at < first) == (keys.list[slot].key < range.low) }
  var end = first
  while @unsorted.get(end) is some(slot) and keys.at(slot) <= range.high {
    invariant @has_added_within(old self, range) and @unsorted == old @unsorted
    invariant first <= end <= @unsorted.size and are_new(slots, start, @found.flags)
    invariant every at in first..end { @found.flags[@unsorted[at]] }

    prove range.contains(keys.list[slot].key)
    prove every stored in keys.list {
      stored.key > keys.list[slot].key or stored.key <= range.high
    } by {
      is_transitive(stored.key, keys.list[slot].key, range.high)
    }

    @add_sorted(range.low, keys.at(slot), edit slots, start)
    @add(slot, edit slots)
    end += 1
  }

  prove every at in end..@unsorted.size { range.high < keys.list[@unsorted[at]].key }
  if end > first { @unsorted.remove_range(first, end) }
}

// Adds the slots that have places, from low to high.
fn Finder.add_sorted(
  edit self,
  low: K,
  high: K,
  edit slots: List<Int>,
  start: ProofOnly<List<Bool>>,
) {
  proved require are_new(slots, start, @found.flags)
  claim identical(@keys, old @keys) and identical(@order, old @order) and @unsorted == old @unsorted
  claim are_new(slots, start, @found.flags)
  claim every slot, stored in @keys.list {
    @found.flags[slot]
      == ((old @found).flags[slot] or @order.place_of(slot) >= 0 and low <= stored.key <= high)
  }

  places = @order.places_between(@keys, low, high)
  var place = @coverage.first_uncovered(places.start)
  while place < places.end {
    invariant identical(@keys, old @keys)
      and identical(@order, old @order)
      and places.start <= place
    invariant are_new(slots, start, @found.flags)
    invariant every other in 0..@keys.size {
      at = @order.place_of(other)
      @found.flags[other] == ((old @found).flags[other] or places.has(at) and at < place)
    }

    slot = @order.slot_at(place)
    prove every other in 0..@keys.size { (@order.place_of(other) == place) == (other == slot) } by {
      @order.places_rise(@keys.list, slot)
    }

    @add(slot, edit slots)
    @coverage.cover(place, place + 1)
    place = @coverage.first_uncovered(place + 1)
  }
}

fn Finder.add(edit self, slot: Int, edit slots: List<Int>) {
  require 0 <= slot < @found.size
  claim identical(self, Finder { ..old self, found: @found })
  claim @found.flags == (old @found).flags.with_item_at(slot, true)
  claim slots == if (old @found).flags[slot] { old slots } else { old slots + [slot] }

  if @found.has(slot) { return }
  @found.add(slot)
  slots.push(slot)
}

// Whether it's the other finder, and has found no more since then than some of the range's slots.
spec fn Finder.has_added_within(self, before: Finder<K>, range: Reference<K>) -> Bool {
  identical(@keys, before.keys)
    and identical(@order, before.order)
    and every slot, stored in @keys.list {
      @found.flags[slot] == before.found.flags[slot]
        or @found.flags[slot] and range.contains(stored.key)
    }
}

// Whether these are just the slots that have been found since the start, once each.
pub spec fn are_new(slots: [Int], start: [Bool], found: [Bool]) -> Bool {
  start.size == found.size
    and slots.all_distinct(slot => slot)
    and (every slot in slots { 0 <= slot < found.size })
    and every slot, flag in found {
      if slots.has(slot) { flag and not start[slot] } else { flag == start[slot] }
    }
}
