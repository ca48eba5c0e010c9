// The long spans that a collection has covered, as bounds on keys. When ranges overlap heavily,
// nearly every reference is inside one of these, and so needs no search of the store.

import ./coverage { Coverage }
import ./keys { Keys }
import ./order { Label, Order }
import ./rangegc { Reference }

// What it takes to find the spans of the smallest store.
const min_cost = 4

// Every stored key that's greater than `below` and less than `above` is covered. Those two are the
// uncovered neighbors, so a reference that only reaches into the empty space beside it is inside.
data CoveredSpan<K> {
  below: K,
  above: K,
  // At an end of the store there's no neighbor, and the bound means nothing.
  is_first: Bool,
  is_last: Bool,
  // The label of a block in its middle, which will probably be in a span next time too.
  label: Label,
}

inline fn CoveredSpan.contains<K: Key + Ordered + Copy + Owned>(
  self,
  reference: Reference<K>,
) -> Bool {
  (@below < reference.low or @is_first) and (reference.high < @above or @is_last)
}

// Coverage only grows, so these stay true when they're out of date.
pub type Spans<K: Key + Ordered + Copy + Owned> {
  // In key order.
  spans: List<CoveredSpan<K>>,
  // The index of the span that has each label's block, or else of any span.
  by_label: List<u32>,
  // What it took to find them, in units of about one search.
  pub readonly cost: Int,
}

pub fn Spans.none_yet() -> Spans<K> { Spans { spans: [], by_label: [], cost: min_cost } }

// Returns the covered spans that are at least a block long.
pub fn Spans.of(edit coverage: Coverage, keys: Keys<K>, order: Order<K>) -> Spans<K> {
  var found = Spans<K>.none_yet()
  if keys.size == 0 { return found }

  size = order.size()
  found.by_label = List.filled(order.label_limit(), 0)
  var start = coverage.first_covered(0, size), all_spans = 0
  while start < size {
    end = coverage.first_uncovered(start)
    if end - start >= order.block_size {
      blocks = order.blocks[start / order.block_size..end.ceil_div(order.block_size)]
      for block in blocks { found.by_label[block.label] = u32(found.spans.size) }
      (is_first, is_last) = (start == 0, end == size)
      found.spans.push(CoveredSpan {
        below: copy keys.at(if is_first { 0 } else { order.slot_at(start - 1) }),
        above: copy keys.at(if is_last { 0 } else { order.slot_at(end) }),
        is_first,
        is_last,
        label: blocks[blocks.size / 2].label,
      })
    }

    all_spans += 1
    start = coverage.first_covered(end, size)
  }

  found.cost += found.spans.size + (all_spans + order.blocks.size) / 16
  found
}

// Whether the span around a block holds all that the reference names.
pub inline fn Spans.is_good_guess(self, label: Label, reference: Reference<K>) -> Bool {
  not @spans.is_empty() and @spans[@by_label[label]].contains(reference)
}

// Returns the label of a span that holds all that the reference names.
pub fn Spans.find(self, reference: Reference<K>) -> Label? {
  at = @spans.partition_point(span => span.above <= reference.high and not span.is_last)
  if at < @spans.size and @spans[at].contains(reference) { @spans[at].label } else { none }
}
