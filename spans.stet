// The long spans that a collection has covered, as bounds on keys. When ranges overlap heavily,
// nearly every reference is inside one of these, and so needs no search of the store.

import ./coverage { Coverage }
import ./keys { Keys, Stored, are_ascending }
import ./order { Label, Order, Places }
import ./rangegc { Reference }

// What it takes to find the spans of the smallest store.
const min_cost = 4

// With this many entries for each block, few blocks' labels share one.
const entries_per_block = 16

// Every sorted key that's greater than `below` and less than `above` is covered. Those two are the
// uncovered neighbors, so a reference that only reaches into the empty space beside it is inside.
data CoveredSpan<K> {
  below: K,
  above: K,
  // At an end of the store there's no neighbor, and the bound means nothing.
  is_first: Bool,
  is_last: Bool,
  // The label of a block in its middle, which will probably be in a span next time too.
  label: Label,
}

// Returns the bounds of the keys in some places.
fn CoveredSpan.of<K: Key + Ordered + Copy + Owned>(
  keys: Keys<K>,
  order: Order<K>,
  places: Places,
  label: Label,
) -> CoveredSpan<K> {
  proved require order.is_valid(keys.list)
  claim every slot, stored in keys.list {
    not result.holds(stored.key) or order.place_of(slot) < 0 or places.has(order.place_of(slot))
  }

  (is_first, is_last) = (places.start == 0, places.end == order.size())
  below = if is_first { 0 } else { order.slot_at(places.start - 1) }
  above = if is_last { 0 } else { order.slot_at(places.end) }
  proof order.lays_out(keys.list)
  proof if not is_first { order.places_rise(keys.list, below) }
  proof if not is_last { order.places_rise(keys.list, above) }
  CoveredSpan { below: copy keys.at(below), above: copy keys.at(above), is_first, is_last, label }
}

inline fn CoveredSpan.contains<K: Key + Ordered + Copy + Owned>(
  self,
  reference: Reference<K>,
) -> Bool {
  (@below < reference.low or @is_first) and (reference.high < @above or @is_last)
}

// Coverage only grows, so these stay true when they're out of date.
pub type Spans<K: Key + Ordered + Copy + Owned> {
  // In key order.
  spans: List<CoveredSpan<K>>,
  // The index of the span that has each label's block, or else of any span. Labels with the same
  // low bits share an entry, so an old store's table is no larger than its blocks need.
  by_label: List<u32>,
  // What it took to find them, in units of about one search.
  pub readonly cost: Int,
  // How many blocks and covered spans, long or short, there were to go through. It's kept apart
  // from the cost, so that a test can tell if that's too low.
  pub readonly steps: Int,
}

pub fn Spans.none_yet() -> Spans<K> {
  claim every key: K { not result.hold(key) }

  Spans { spans: [], by_label: [], cost: min_cost, steps: 0 }
}

// Returns the covered spans that are at least a block long.
internal fn Spans.of(edit coverage: Coverage, keys: Keys<K>, order: Order<K>) -> Spans<K> {
  proved require order.is_valid(keys.list) and coverage.size == order.blocks.size * order.block_size
  claim coverage.flags == old coverage.flags
  claim every slot, stored in keys.list {
    not result.hold(stored.key) or order.place_of(slot) < 0 or coverage.has(order.place_of(slot))
  }

  var found = Spans<K>.none_yet()
  if keys.size == 0 { return found }

  size = order.size()
  entries = min(order.label_limit(), order.blocks.size * entries_per_block)
  found.by_label = List.filled(1 << u64(entries - 1).bit_width(), 0)
  var start = coverage.first_covered(0, size), all_spans = 0
  while start < size {
    invariant every span in found.spans { span.is_covered(keys.list, order, coverage.flags) }

    end = coverage.first_uncovered(start)
    if end - start >= order.block_size {
      blocks = order.blocks[start / order.block_size..end.ceil_div(order.block_size)]
      for block in blocks {
        found.by_label[found.entry_of(block.label)] = u32(found.spans.size)
      }

      found.spans.push(
        CoveredSpan.of(keys, order, Places { start, end }, blocks[blocks.size / 2].label)
      )
    }

    all_spans += 1
    start = coverage.first_covered(end, size)
  }

  found.steps = all_spans + order.blocks.size
  found.cost += found.spans.size + (all_spans + order.blocks.size) / 16
  found
}

// Returns the same spans, but cut in two at each of these slots' keys. Guesses about them may then
// be wrong more often.
internal fn Spans.without(take self, keys: Keys<K>, slots: [Int]) -> Spans<K> {
  proved require are_ascending(keys.list, slots)
  claim every key: K { not result.hold(key) or (old self).hold(key) }
  claim every slot in slots { not result.hold(keys.list[slot].key) }

  var pieces = List<CoveredSpan<K>>()
  for span in @spans {
    invariant every piece in pieces {
      piece.is_clear_of(keys.list, slots) and any whole in @spans { piece.is_inside(whole) }
    }

    pieces.append(span.cut(keys, slots))
  }

  Spans { ..self, cost: @cost + pieces.size - @spans.size, spans: pieces }
}

// Returns the pieces of the span that lie between the slots' keys.
fn CoveredSpan.cut<K: Key + Ordered + Copy + Owned>(
  self,
  keys: Keys<K>,
  slots: [Int],
) -> List<CoveredSpan<K>> {
  proved require are_ascending(keys.list, slots)
  claim every piece in result {
    piece.is_clear_of(keys.list, slots) and piece.is_inside(self)
  }

  var pieces = List<CoveredSpan<K>>(), rest = copy self
  var at = slots.partition_point(slot => not @is_first and keys.at(slot) <= @below)
  while at < slots.size and (@is_last or keys.at(slots[at]) < @above) {
    invariant every piece in pieces {
      piece.is_clear_of(keys.list, slots) and piece.is_inside(self)
    }

    invariant 0 <= at <= slots.size
      and rest.above == @above
      and rest.is_last == @is_last
      and rest.is_inside(self)
    invariant every index, slot in slots {
      (index < at) == (not rest.is_first and keys.list[slot].key <= rest.below)
    }

    key = keys.at(slots[at])
    pieces.push(CoveredSpan { ..rest, above: key, is_last: false })
    (rest.below, rest.is_first) = (key, false)
    at += 1
  }

  pieces.push(rest)
  pieces
}

// The table's size is a power of two.
inline fn Spans.entry_of(self, label: Label) -> Int { Int(label) & (@by_label.size - 1) }

// Whether the span around a block holds all that the reference names.
pub inline fn Spans.is_good_guess(self, label: Label, reference: Reference<K>) -> Bool {
  claim if result { @hold_all(reference) }

  not @spans.is_empty() and @spans[@by_label[@entry_of(label)]].contains(reference)
}

// Returns the label of a span that holds all that the reference names.
pub fn Spans.find(self, reference: Reference<K>) -> Label? {
  claim if result is not none { @hold_all(reference) }

  at = @spans.partition_point(span => span.above <= reference.high and not span.is_last)
  if at < @spans.size and @spans[at].contains(reference) { @spans[at].label } else { none }
}

// Whether a key is inside one of the spans.
pub spec fn Spans.hold(self, key: K) -> Bool {
  opaque
  any span in @spans { span.holds(key) }
}

pub spec fn Spans.hold_all(self, reference: Reference<K>) -> Bool {
  every key: K { not reference.contains(key) or @hold(key) }
}

spec fn CoveredSpan.holds<K: Key + Ordered + Copy + Owned>(self, key: K) -> Bool {
  (@is_first or @below < key) and (@is_last or key < @above)
}

spec fn CoveredSpan.is_inside<K: Key + Ordered + Copy + Owned>(
  self,
  other: CoveredSpan<K>,
) -> Bool {
  (other.is_first or not @is_first and other.below <= @below)
    and (other.is_last or not @is_last and @above <= other.above)
}

spec fn CoveredSpan.is_clear_of<K: Key + Ordered + Copy + Owned>(
  self,
  keys: [Stored<K>],
  slots: [Int],
) -> Bool {
  every slot in slots { 0 <= slot < keys.size and not @holds(keys[slot].key) }
}

spec fn CoveredSpan.is_covered<K: Key + Ordered + Copy + Owned>(
  self,
  keys: [Stored<K>],
  order: Order<K>,
  covered: [Bool],
) -> Bool {
  every slot, stored in keys {
    not @holds(stored.key) or order.place_of(slot) < 0 or covered.get(order.place_of(slot)) == true
  }
}
