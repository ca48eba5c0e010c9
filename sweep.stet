// Plans how to close the gaps that a collection leaves among the slots.

import ./keys { Keys }
import ./marks { Marks }

const prefetch_distance = 16

pub type Sweep {
  pub readonly kept: Marks,
  // How many slots there will be.
  pub readonly size: Size,
  // The slots to drop, in ascending order.
  pub readonly freed: List<Int>,
  // Calling swap_remove with each of these in turn drops those slots, and moves no other twice.
  pub readonly removals: List<Int>,
  // The new number of each slot from the new size on, or -1 if it's dropped.
  moved_to: List<Int>,
  // The slot that each new one comes from.
  pub readonly origins: ProofOnly<List<Int>>,
}
  claim @size + @freed.size == @kept.size and @origins.size == @size
  claim @removals.size == @freed.size and @moved_to.size == @freed.size
  claim every slot in @freed { 0 <= slot < @kept.size and not @kept.flags[slot] }
  claim is_planned(@kept.flags, @origins, @removals, @moved_to)

pub fn Sweep.new(take kept: Marks) -> Sweep {
  claim result.size == (old kept).flags.count(flag => flag)
  claim result.kept.flags == old kept.flags

  freed = kept.complement().slots()

  // The last slot is either dropped where it is, or fills the first gap.
  size = kept.size - freed.size
  var removals = List<Int>(), moved_to = List.filled(freed.size, -1), filled = 0
  removals.reserve_exact(freed.size)
  spec var origins = range_list(0, size)
  for last in reverse size..kept.size {
    // The freed slots that are left are those of the gaps, and then those from the new size on.
    spec left_end = filled + last - size

    invariant 0 <= filled and left_end <= freed.size and origins.size == size
    invariant every at in 0..freed.size { (freed[at] < last) == (at < left_end) }
    invariant removals.size == kept.size - last and moved_to.size == freed.size
    invariant every slot in 0..size {
      if kept.flags[slot] or (filled < freed.size and slot >= freed[filled]) {
        origins[slot] == slot
      } else {
        last <= origins[slot] < kept.size and moved_to[origins[slot] - size] == slot
      }
    }

    invariant every slot in last..kept.size {
      gap = moved_to[slot - size]
      if kept.flags[slot] {
        0 <= gap < size and origins[gap] == slot and removals[kept.size - 1 - slot] == gap
      } else {
        gap == -1 and removals[kept.size - 1 - slot] == slot
      }
    }

    if kept.has(last) {
      moved_to[last - size] = freed[filled]
      removals.push(freed[filled])
      prove freed[filled] < size by { prove freed[filled + last - size] < last }
      spec origins = origins.with_item_at(freed[filled], last)
      filled += 1
    } else {
      removals.push(last)
    }
  }

  Sweep { kept, size, freed, removals, moved_to, origins: proof_only(origins) }
}

// Returns the number that a slot will have, or -1 if it's dropped.
pub inline fn Sweep.new_slot(self, slot: Size) -> Int {
  claim slot < @kept.size and result == @destination(slot)

  if slot >= @size { @moved_to[slot - @size] } else if @kept.has(slot) { slot } else { -1 }
}

// Drops and moves a list's items as the slots are.
pub fn Sweep.apply<T>(self, edit items: List<T>) {
  require items.size == @kept.size
  claim @turns(old items, items)

  for at, slot in @removals {
    invariant @has_begun(at, old items, items)

    if @removals.get(at + prefetch_distance) is some(later) { items.prefetch(later) }
    _ = items.swap_remove(slot)
  }
}

// The same, but it returns the items with their slots' keys, in place of dropping them. Each comes
// from the slot that's at its index among the removals. An item may be large, so it's moved
// straight into its pair, and never waits in another list.
pub fn Sweep.take_out<K: Key + Ordered + Copy + Owned, T>(
  self,
  keys: Keys<K>,
  edit items: List<T>,
) -> List<(K, T)> {
  require items.size == @kept.size
  claim @turns(old items, items) and result.size == @removals.size
  claim every at, slot in @removals {
    0 <= slot < min(@kept.size, keys.size)
      and result[at].0 == keys.list[slot].key
      and identical(result[at].1, (old items)[slot])
  }

  proof @removals_are_freed()
  var pairs = List<(K, T)>()
  pairs.reserve_exact(@removals.size)
  for at, slot in @removals {
    invariant @has_begun(at, old items, items) and pairs.size == at
    invariant every earlier, pair in pairs {
      origin = @removals[earlier]
      origin < keys.size
        and pair.0 == keys.list[origin].key
        and identical(pair.1, (old items)[origin])
    }

    proof @one_removal(at)
    prove @origin_after(at, slot) == slot
    if @removals.get(at + prefetch_distance) is some(later) { items.prefetch(later) }
    pairs.push((keys.at(slot), items.swap_remove(slot)))
  }

  pairs
}

// Whether carrying out the sweep turns one list into the other.
pub spec fn Sweep.turns<T: Exact>(self, before: [T], after: [T]) -> Bool {
  before.size == @kept.size and after.size == @size and every slot in 0..@size {
    0 <= @origins[slot] < before.size and identical(after[slot], before[@origins[slot]])
  }
}

// The same, for just the first few of its removals.
pub spec fn Sweep.has_begun<T: Exact>(self, removals: Int, before: [T], after: [T]) -> Bool {
  0 <= removals <= @removals.size
    and before.size == @kept.size
    and after.size == before.size - removals
    and every slot in 0..after.size {
      identical(after[slot], before[@origin_after(removals, slot)])
    }
}

// The number that a slot will have, or -1 if it's dropped.
pub spec fn Sweep.destination(self, slot: Int) -> Int {
  opaque

  require 0 <= slot < @kept.size
  claim if @kept.flags[slot] {
    0 <= result < @size and @origins[result] == slot
  } else {
    result == -1
  }

  if slot >= @size { @moved_to[slot - @size] } else if @kept.flags[slot] { slot } else { -1 }
}

// The slot whose item is in this one after some of the removals.
pub spec fn Sweep.origin_after(self, removals: Int, slot: Int) -> Int {
  opaque

  require 0 <= removals <= @removals.size, 0 <= slot < @kept.size - removals
  claim 0 <= result < @kept.size
  claim if removals == 0 { result == slot }
  claim if removals == @removals.size { result == @origins[slot] }

  if slot < @size and @origins[slot] >= @kept.size - removals { @origins[slot] } else { slot }
}

// A removal moves the last item to its slot, and leaves the others where they are.
pub proof fn Sweep.one_removal(self, at: Int) {
  require 0 <= at < @removals.size

  spec last = @kept.size - 1 - at
  claim 0 <= @removals[at] <= last
  claim every slot in 0..last {
    @origin_after(at + 1, slot)
      == @origin_after(at, if slot == @removals[at] { last } else { slot })
  }
}

// The removals are just the slots that aren't kept, once each.
pub proof fn Sweep.removals_are_freed(self) {
  claim @removals.all_distinct(slot => slot)
  claim every slot in @removals { 0 <= slot < @kept.size and not @kept.flags[slot] }
  claim every slot, flag in @kept.flags { flag or @removals.has(slot) }

  // A freed slot's turn comes when it's the last, or when the one that fills its gap is.
  prove every slot, flag in @kept.flags {
    flag or @removals.get(@kept.size - 1 - if slot < @size { @origins[slot] } else { slot }) == slot
  }
}

// The new slots come from just the kept ones, and from each of those.
pub proof fn Sweep.origins_are_kept(self) {
  claim every slot in 0..@size {
    0 <= @origins[slot] < @kept.size
      and @kept.flags[@origins[slot]]
      and @destination(@origins[slot]) == slot
  }

  claim every slot in 0..@kept.size {
    not @kept.flags[slot] or @origins[@destination(slot)] == slot
  }
}

// Whether each kept slot stays where it is or fills a gap, and the removals do just that.
spec fn is_planned(kept: [Bool], origins: [Int], removals: [Int], moved_to: [Int]) -> Bool {
  opaque
  size = origins.size
  size + removals.size == kept.size
    and moved_to.size == removals.size
    and (every slot in 0..size {
      origin = origins[slot]
      if kept[slot] {
        origin == slot
      } else {
        size <= origin < kept.size and moved_to[origin - size] == slot
      }
    })
    and every slot in size..kept.size {
      gap = moved_to[slot - size]
      if kept[slot] {
        0 <= gap < size and origins[gap] == slot and removals[kept.size - 1 - slot] == gap
      } else {
        gap == -1 and removals[kept.size - 1 - slot] == slot
      }
    }
}
