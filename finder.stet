// Finds the slots that some references name, and gives each only the first time that it's named.

import ./coverage { Coverage }
import ./keys { Keys, are_ascending }
import ./marks { Marks }
import ./order { Order }
import ./rangegc { Reference, names }
import ./spans { Spans }
import ./store { Store }
import ./tracer { vacant_places }

pub type Finder<K: Key + Ordered + Copy + Owned> {
  pub readonly keys: read Keys<K>,
  order: read Order<K>,
  pub readonly found: Marks,
  // The unsorted slots that no range has named yet, in key order. They have no places to cover.
  late: List<Int>,
  // The places that ranges have named, so that no later range visits them again.
  coverage: Coverage,
  // A range that's inside one of these has nothing to add, and so needs no search.
  spans: Spans<K> = Spans.none_yet(),
  // How many searches have covered nothing since the spans were found.
  wasted: Int = 0,
}
  claim @order.is_valid(@keys.list) and @order.is_laid_out(@keys.size)
  claim are_ascending(@keys.list, @late)
  claim @found.size == @keys.size and @coverage.size == @order.blocks.size * @order.block_size
  claim every slot, stored in @keys.list {
    place = @order.place_of(slot)
    if @coverage.has(place) or place < 0 and not @late.has(slot) {
      @found.flags[slot]
    } else {
      not @spans.hold(stored.key)
    }
  }

pub fn Finder.new<K, V: Owned>(store: Store<K, V>) -> Finder<K> {
  from store
  claim identical(result.keys, store.keys) and every flag in result.found.flags { not flag }

  proof store.order.lays_out(store.keys.list)
  Finder {
    keys: store.keys,
    order: store.order,
    found: Marks.new(store.keys.size),
    late: store.keys.in_key_order(store.order.unsorted),
    coverage: vacant_places(store.order),
  }
}

// Returns the slots that these references name and no earlier ones did, in no particular order.
pub fn Finder.find_new(edit self, references: [Reference<K>]) -> List<Int> {
  claim identical(@keys, old @keys) and are_new(result, (old @found).flags, @found.flags)
  claim every slot, stored in @keys.list {
    @found.flags[slot] == ((old @found).flags[slot] or names(references, stored.key))
  }

  spec start = @found.flags
  var slots = List<Int>()
  for at, reference in references {
    invariant identical(@keys, old @keys) and are_new(slots, (old @found).flags, @found.flags)
    invariant every slot, stored in @keys.list {
      @found.flags[slot] == ((old @found).flags[slot] or names(references[..at], stored.key))
    }

    if reference.low != reference.high {
      @add_range(reference, edit slots, proof_only(start))
    } else if @keys.slot_of(reference.low) is some(slot) {
      @add(slot, edit slots)
    }
  }

  slots
}

fn Finder.add_range(
  edit self,
  range: Reference<K>,
  edit slots: List<Int>,
  start: ProofOnly<List<Bool>>,
) {
  proved require are_new(slots, start, @found.flags)
  claim identical(@keys, old @keys) and are_new(slots, start, @found.flags)
  claim every slot, stored in @keys.list {
    @found.flags[slot] == ((old @found).flags[slot] or range.contains(stored.key))
  }

  if @wasted >= @spans.cost {
    @spans = Spans.of(edit @coverage, @keys, @order).without(@keys, @late)
    @wasted = 0
  }

  if @spans.find(range) is not none { return }
  @add_late(range, edit slots, start)
  @add_sorted(range, edit slots, start)
}

// Adds the range's unsorted slots.
fn Finder.add_late(
  edit self,
  range: Reference<K>,
  edit slots: List<Int>,
  start: ProofOnly<List<Bool>>,
) {
  proved require are_new(slots, start, @found.flags)
  claim identical(@keys, old @keys) and identical(@order, old @order)
  claim are_new(slots, start, @found.flags)
  claim every slot, stored in @keys.list {
    @found.flags[slot]
      == ((old @found).flags[slot] or (old @late).has(slot) and range.contains(stored.key))
  }

  first = @late.partition_point(slot => @keys.at(slot) < range.low)
  var end = first
  while end < @late.size and @keys.at(@late[end]) <= range.high {
    invariant identical(@keys, old @keys) and identical(@order, old @order) and @late == old @late
    invariant first <= end <= @late.size and are_new(slots, start, @found.flags)
    invariant every slot in @late[first..end] { range.contains(@keys.list[slot].key) }
    invariant every slot in 0..@keys.size {
      @found.flags[slot] == ((old @found).flags[slot] or @late[first..end].has(slot))
    }

    @add(@late[end], edit slots)
    end += 1
  }

  if end > first { @late.remove_range(first, end) }
}

// Adds the range's slots that have places.
fn Finder.add_sorted(
  edit self,
  range: Reference<K>,
  edit slots: List<Int>,
  start: ProofOnly<List<Bool>>,
) {
  proved require are_new(slots, start, @found.flags)
  claim identical(@keys, old @keys) and identical(@order, old @order)
  claim are_new(slots, start, @found.flags)
  claim every slot, stored in @keys.list {
    @found.flags[slot]
      == ((old @found).flags[slot] or @order.place_of(slot) >= 0 and range.contains(stored.key))
  }

  span = @order.span_of(@keys, range.low, range.high)
  var place = @coverage.first_uncovered(span.start)
  if place >= span.end { @wasted += 1 }
  while place < span.end {
    invariant identical(@keys, old @keys) and identical(@order, old @order) and span.start <= place
    invariant are_new(slots, start, @found.flags)
    invariant every other in 0..@keys.size {
      at = @order.place_of(other)
      @found.flags[other] == ((old @found).flags[other] or span.has(at) and at < place)
    }

    slot = @order.slot_at(place)
    prove every other in 0..@keys.size { (@order.place_of(other) == place) == (other == slot) } by {
      @order.places_rise(@keys.list, slot)
    }

    @add(slot, edit slots)
    @coverage.cover(place, place + 1)
    place = @coverage.first_uncovered(place + 1)
  }
}

fn Finder.add(edit self, slot: Int, edit slots: List<Int>) {
  if @found.has(slot) { return }
  @found.add(slot)
  slots.push(slot)
}

// Whether these are just the slots that have been found since the start, once each.
pub spec fn are_new(slots: [Int], start: [Bool], found: [Bool]) -> Bool {
  start.size == found.size
    and slots.all_distinct(slot => slot)
    and (every slot in slots { 0 <= slot < found.size })
    and every slot, flag in found {
      if slots.has(slot) { flag and not start[slot] } else { flag == start[slot] }
    }
}
