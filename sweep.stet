// Plans how to close the gaps that a collection leaves among the slots.

import ./marks { Marks }

const prefetch_distance = 16

pub type Sweep {
  kept: Marks,
  // How many slots there will be.
  pub readonly size: Size,
  // The slots to drop, in ascending order.
  pub readonly freed: List<Int>,
  // Calling swap_remove with each of these in turn drops those slots, and moves no other twice.
  pub readonly removals: List<Int>,
  // The new number of each slot from the new size on, or -1 if it's dropped.
  moved_to: List<Int>,
}

pub fn Sweep.new(take kept: Marks) -> Sweep {
  freed = kept.complement().slots()

  // The last slot is either dropped where it is, or fills the first gap.
  size = kept.size - freed.size
  var removals = List<Int>(), moved_to = List.filled(freed.size, -1), filled = 0
  removals.reserve_exact(freed.size)
  for last in reverse size..kept.size {
    if kept.has(last) {
      moved_to[last - size] = freed[filled]
      removals.push(freed[filled])
      filled += 1
    } else {
      removals.push(last)
    }
  }

  Sweep { kept, size, freed, removals, moved_to }
}

// Returns the number that a slot will have, or -1 if it's dropped.
pub inline fn Sweep.new_slot(self, slot: Size) -> Int {
  if slot >= @size { @moved_to[slot - @size] } else if @kept.has(slot) { slot } else { -1 }
}

// Drops and moves a list's items as the slots are.
pub fn Sweep.apply<T>(self, edit items: List<T>) {
  require items.size == @kept.size

  for at, slot in @removals {
    if @removals.get(at + prefetch_distance) is some(later) { items.prefetch(later) }
    _ = items.swap_remove(slot)
  }
}
