// Works out what a batch of references may add to a collection's coverage. It only reads, so the
// cores can share a batch.

import ./keys { Keys, Stored }
import ./marks { Marks }
import ./order { Label, Order, Places }
import ./rangegc { Reference, names }
import ./search { Search, run_searches }
import ./covered_ranges { CoveredRanges }

// How many tasks' references are fetched into the cache together.
const group_size = 64

// For each of an object's first few references, the label of a block that was in the same covered
// range when it was last scanned. The last stands for any further references too. A caller can edit
// references unseen, so a guess is always checked, and a wrong one costs only time.
pub type Guesses = [Label; guesses_per_object]

pub const guesses_per_object = 2

// Some references, and the index of the guesses for them.
pub data Task<K: Key + Ordered + Copy + Owned> { references: [Reference<K>], holder: Int }

pub data Correction { holder: Int, guess: u8, label: Label }

// What some references name outside the long covered ranges.
pub data Findings {
  // The slots of single keys, apart from those that were already reached.
  slots: List<Int> = [],
  // The places of ranges.
  places: List<Places> = [],
  // Nothing reads this, but it keeps the compiler from dropping the calls of fetch_bounds.
  singles: Int = 0,
  // How many references were looked at.
  references: Int = 0,
  // Better guesses, for references that were inside a covered range after all.
  corrections: List<Correction> = [],
}

data Miss<K: Key + Ordered + Copy + Owned> { reference: read Reference<K>, holder: Int, guess: u8 }

internal fn scan<K: Key + Ordered + Copy + Owned>(
  keys: Keys<K>,
  order: Order<K>,
  covered: CoveredRanges<K>,
  reached: Marks,
  guesses: [Guesses],
  batch: [Task<K>],
) -> Findings {
  proved require order.is_valid(keys.list) and order.unsorted.is_empty()
  claim result.references == references_in(batch)
  claim result.is_right(keys.list, order, covered, reached, batch)

  var findings = Findings {}
  misses = find_misses(covered, guesses, batch, edit findings.singles, edit findings.references)
  var searches = List<Search<K>>()
  spec var ranges = List<Reference<K>>()
  for at, miss in misses {
    invariant every slot, stored in keys.list {
      if findings.slots.has(slot) or names(ranges, stored.key) {
        has_missed(misses, stored.key)
      } else {
        reached.flags.get(slot) == true
          or covered.hold(stored.key)
          or not has_missed(misses[..at], stored.key)
      }
    }

    reference = miss.reference
    if covered.find(reference) is some(label) {
      findings.corrections.push(Correction { holder: miss.holder, guess: miss.guess, label })
    } else if reference.low != reference.high {
      searches.push(order.search(reference.low))
      searches.push(order.search(reference.high))
      spec ranges = ranges + [reference]
    } else if keys.slot_of(reference.low) is some(slot) and not reached.has(slot) {
      findings.slots.push(slot)
    }
  }

  findings.places = find_places(keys, order, searches, proof_only(ranges))
  findings
}

// Returns the references that aren't inside the covered range that their guess is for.
inline fn find_misses<K: Key + Ordered + Copy + Owned>(
  covered: CoveredRanges<K>,
  guesses: [Guesses],
  batch: [Task<K>],
  edit singles: Int,
  edit references: Int,
) -> List<Miss<K>> {
  from batch
  claim references == old references + references_in(batch)
  claim every key: K {
    if has_missed(result, key) {
      any_names(batch, key)
    } else {
      covered.hold(key) or not any_names(batch, key)
    }
  }

  var misses = List<Miss<K>>()
  for start in 0..batch.size by group_size {
    group = batch[start..].first_items(group_size)
    for task in group { singles += fetch_bounds(task.references) }
    for at, task in group {
      invariant references == old references + references_in(batch[..start + at])
      invariant every key: K {
        if has_missed(misses, key) {
          any_names(batch, key)
        } else {
          covered.hold(key) or not any_names(batch[..start + at], key)
        }
      }

      if batch.get(start + group_size + at) is some(later) {
        later.references.prefetch(0)
        later.references.prefetch(1)
      }

      check_guesses(covered, guesses[task.holder], task, edit misses)
      references += task.references.size
    }
  }

  misses
}

inline fn check_guesses<K: Key + Ordered + Copy + Owned>(
  covered: CoveredRanges<K>,
  labels: Guesses,
  task: Task<K>,
  edit misses: List<Miss<K>>,
) {
  from task
  claim every key: K {
    is_owed = has_missed(old misses, key) or names(task.references, key)
    if has_missed(misses, key) {
      is_owed
    } else {
      not has_missed(old misses, key) and (covered.hold(key) or not is_owed)
    }
  }

  for number, reference in task.references {
    invariant every key: K {
      is_owed = has_missed(old misses, key) or names(task.references[..number], key)
      if has_missed(misses, key) {
        is_owed
      } else {
        not has_missed(old misses, key) and (covered.hold(key) or not is_owed)
      }
    }

    guess = min(number, guesses_per_object - 1)
    if not covered.is_good_guess(labels[guess], reference) {
      misses.push(Miss { reference, holder: task.holder, guess: u8(guess) })
    }
  }
}

// Returns the places of some ranges, given a new search for each of their bounds.
inline fn find_places<K: Key + Ordered + Copy + Owned>(
  keys: Keys<K>,
  order: Order<K>,
  take searches: List<Search<K>>,
  ranges: ProofOnly<List<Reference<K>>>,
) -> List<Places> {
  proved require order.is_valid(keys.list)
    and order.unsorted.is_empty()
    and searches.size == 2 * ranges.size
  proved require every search in searches { search.is_new() and order.is_home_of(search) }
  proved require every at, range in ranges {
    searches[2 * at].key == range.low and searches[2 * at + 1].key == range.high
  }

  claim every slot, stored in keys.list {
    any_has(result, order.place_of(slot)) == names(ranges, stored.key)
  }

  proof order.lays_out(keys.list)
  run_searches(keys, edit searches)
  prove every search in searches { order.is_home_of(search) and search.has_answer(keys.list) }
  places = List.filled_by(
    searches.size / 2,
    at => order.places_found(searches[2 * at], searches[2 * at + 1], keys.list),
  )
  prove every at, range in ranges {
    order.are_places_between(keys.list, places[at], range.low, range.high)
  }

  places
}

// Brings whatever the bounds point to, such as their text, into the cache, and returns how many of
// the references name single keys. Generic code can't prefetch that, but `==` reads it, and is
// short enough that the waits of several calls overlap.
inline fn fetch_bounds<K: Key + Ordered + Copy + Owned>(references: [Reference<K>]) -> Int {
  references.count(reference => reference.low == reference.high)
}

pub spec fn references_in<K: Key + Ordered + Copy + Owned>(tasks: [Task<K>]) -> Int {
  tasks.sum(task => task.references.size)
}

pub spec fn any_names<K: Key + Ordered + Copy + Owned>(tasks: [Task<K>], key: K) -> Bool {
  any task in tasks { names(task.references, key) }
}

spec fn has_missed<K: Key + Ordered + Copy + Owned>(misses: [Miss<K>], key: K) -> Bool {
  any miss in misses { miss.reference.contains(key) }
}

pub spec fn any_has(all: [Places], place: Int) -> Bool {
  any places in all { places.has(place) }
}

// Whether it has the slot, by itself or by its place.
pub spec fn Findings.has<K: Key + Ordered + Copy + Owned>(
  self,
  order: Order<K>,
  slot: Int,
) -> Bool {
  @slots.has(slot) or any_has(@places, order.place_of(slot))
}

// Whether it has only slots that the batch names, and all of those that aren't held already.
pub spec fn Findings.is_right<K: Key + Ordered + Copy + Owned>(
  self,
  keys: [Stored<K>],
  order: Order<K>,
  covered: CoveredRanges<K>,
  reached: Marks,
  batch: [Task<K>],
) -> Bool {
  every slot, stored in keys {
    if @has(order, slot) {
      any_names(batch, stored.key)
    } else {
      reached.flags.get(slot) == true
        or covered.hold(stored.key)
        or not any_names(batch, stored.key)
    }
  }
}
