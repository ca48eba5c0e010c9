// Works out what a batch of references may add to a collection's coverage. It only reads, so the
// cores can share a batch.

import ./keys { Keys }
import ./marks { Marks }
import ./order { Order, Search, Span, run_searches }
import ./rangegc { Reference }
import ./spans { Spans }

// How many lists of references ahead of the scan are fetched into the cache.
const prefetch_distance = 16

// What some references name outside the long covered spans.
pub data Findings {
  // The slots of single keys, apart from those that were already reached.
  slots: List<Int> = [],
  // The places of ranges.
  spans: List<Span> = [],
}

pub fn scan<K: Key + Ordered + Copy + Owned>(
  keys: Keys<K>,
  order: Order<K>,
  spans: Spans<K>,
  reached: Marks,
  batch: [[Reference<K>]],
) -> Findings {
  var findings = Findings {}, searches = List<Search<K>>()
  for at, references in batch {
    if batch.get(at + prefetch_distance) is some(later) { later.prefetch(0) }
    for reference in references {
      if spans.find(reference) is not none { continue }
      if reference.low != reference.high {
        searches.push(order.search(reference.low))
        searches.push(order.search(reference.high))
      } else if keys.slot_of(reference.low) is some(slot) and not reached.has(slot) {
        findings.slots.push(slot)
      }
    }
  }

  run_searches(keys, order.blocks, 0, edit searches)
  for at in 0..searches.size by 2 {
    findings.spans.push(order.span_between(keys, searches[at], searches[at + 1]))
  }

  findings
}
