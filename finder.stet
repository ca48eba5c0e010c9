// Finds the slots that some references name, and gives each only the first time that it's named.

import ./coverage { Coverage }
import ./keys { Keys }
import ./marks { Marks }
import ./order { Order }
import ./rangegc { Reference }
import ./spans { Spans }
import ./store { View }
import ./tracer { vacant_places }

pub type Finder<K: Key + Ordered + Copy + Owned> {
  keys: read Keys<K>,
  order: read Order<K>,
  found: Marks,
  // The places that ranges have named, so that no later range visits them again.
  coverage: Coverage,
  // A range that's inside one of these has nothing to add, and so needs no search.
  spans: Spans<K> = Spans.none_yet(),
  // How many searches have covered nothing since the spans were found.
  wasted: Int = 0,
}

pub fn Finder.new<K, V: Owned>(store: View<K, V>) -> Finder<K> {
  from store

  Finder {
    keys: store.keys,
    order: store.order,
    found: Marks.new(store.keys.size),
    coverage: vacant_places(store.order),
  }
}

// Returns the slots that these references name and no earlier ones did, in no particular order.
pub fn Finder.find_new(edit self, references: [Reference<K>]) -> List<Int> {
  var slots = List<Int>()
  for reference in references {
    if reference.low != reference.high {
      @add_range(reference, edit slots)
    } else if @keys.slot_of(reference.low) is some(slot) {
      @add(slot, edit slots)
    }
  }

  slots
}

fn Finder.add_range(edit self, range: Reference<K>, edit slots: List<Int>) {
  if @wasted >= @spans.cost {
    @spans = Spans.of(edit @coverage, @keys, @order)
    @wasted = 0
  }

  if @spans.find(range) is not none { return }
  span = @order.span_of(@keys, range.low, range.high)
  var place = @coverage.first_uncovered(span.start)
  if place >= span.end { @wasted += 1 }
  while place < span.end {
    @add(@order.slot_at(place), edit slots)
    @coverage.cover(place, place + 1)
    place = @coverage.first_uncovered(place + 1)
  }
}

fn Finder.add(edit self, slot: Int, edit slots: List<Int>) {
  if @found.has(slot) { return }
  @found.add(slot)
  slots.push(slot)
}
