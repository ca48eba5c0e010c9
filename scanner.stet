// Works out what a batch of references may add to a collection's coverage. It only reads, so the
// cores can share a batch.

import ./keys { Keys }
import ./marks { Marks }
import ./order { Label, Order, Span }
import ./rangegc { Reference }
import ./search { Search, run_searches }
import ./spans { Spans }

// How many tasks' references are fetched into the cache together.
const group_size = 64

// For each of an object's first few references, the label of a block that was in the same covered
// span when it was last scanned. The last stands for any further references too. A caller can edit
// references unseen, so a guess is always checked, and a wrong one costs only time.
pub type Guesses = [Label; guesses_per_object]

pub const guesses_per_object = 2

// Some references, and the index of the guesses for them.
pub data Task<K: Key + Ordered + Copy + Owned> { references: [Reference<K>], holder: Int }

pub data Correction { holder: Int, guess: u8, label: Label }

// What some references name outside the long covered spans.
pub data Findings {
  // The slots of single keys, apart from those that were already reached.
  slots: List<Int> = [],
  // The places of ranges.
  spans: List<Span> = [],
  // Nothing reads this, but it keeps the compiler from dropping the calls of fetch_bounds.
  singles: Int,
  // Better guesses, for references that were inside a span after all.
  corrections: List<Correction> = [],
}

data Miss<K: Key + Ordered + Copy + Owned> { reference: read Reference<K>, holder: Int, guess: u8 }

pub fn scan<K: Key + Ordered + Copy + Owned>(
  keys: Keys<K>,
  order: Order<K>,
  spans: Spans<K>,
  reached: Marks,
  guesses: [Guesses],
  batch: [Task<K>],
) -> Findings {
  var misses = List<Miss<K>>(), singles = 0
  for start in 0..batch.size by group_size {
    group = batch[start..].first_items(group_size)
    for task in group { singles += fetch_bounds(task.references) }
    for at, task in group {
      if batch.get(start + group_size + at) is some(later) {
        later.references.prefetch(0)
        later.references.prefetch(1)
      }

      labels = guesses[task.holder]
      for number, reference in task.references {
        guess = min(number, guesses_per_object - 1)
        if not spans.is_good_guess(labels[guess], reference) {
          misses.push(Miss { reference, holder: task.holder, guess: u8(guess) })
        }
      }
    }
  }

  var findings = Findings { singles }, searches = List<Search<K>>()
  for miss in misses {
    reference = miss.reference
    if spans.find(reference) is some(label) {
      findings.corrections.push(Correction { holder: miss.holder, guess: miss.guess, label })
    } else if reference.low != reference.high {
      searches.push(order.search(reference.low))
      searches.push(order.search(reference.high))
    } else if keys.slot_of(reference.low) is some(slot) and not reached.has(slot) {
      findings.slots.push(slot)
    }
  }

  run_searches(keys, edit searches)
  for at in 0..searches.size by 2 {
    findings.spans.push(order.span_between(searches[at], searches[at + 1], proof_only(keys.list)))
  }

  findings
}

// Brings whatever the bounds point to, such as their text, into the cache, and returns how many of
// the references name single keys. Generic code can't prefetch that, but `==` reads it, and is
// short enough that the waits of several calls overlap.
inline fn fetch_bounds<K: Key + Ordered + Copy + Owned>(references: [Reference<K>]) -> Int {
  references.count(reference => reference.low == reference.high)
}
