// What the proof of a range read says about the unsorted slots that it merges in. In each of these,
// `late` lists some of those slots by their indexes among the unsorted ones.

part of store

spec fn Store.are_late(self, late: [u16]) -> Bool {
  late.all_distinct(index => index) and every index in late { index < @order.unsorted.size }
}

spec fn Store.is_late(self, late: [u16], slot: Int) -> Bool {
  any index in late { @order.unsorted.get(index) == slot }
}

// Whether both slots have keys, and the first one's is less.
spec fn Store.is_before(self, first: Int, second: Int) -> Bool {
  0 <= first < @keys.size
    and 0 <= second < @keys.size
    and @keys.list[first].key < @keys.list[second].key
}

// The same, for two unsorted slots' indexes.
spec fn Store.is_less(self, first: u16, second: u16) -> Bool {
  first < @order.unsorted.size
    and second < @order.unsorted.size
    and @is_before(@order.unsorted[first], @order.unsorted[second])
}

spec fn Store.ends_with_least(self, late: [u16]) -> Bool {
  every index in late { not @is_less(index, late[late.size - 1]) }
}

spec fn Store.are_descending(self, late: [u16]) -> Bool {
  every j in 0..late.size {
    every i in 0..j { not @is_less(late[i], late[j]) }
  }
}

// Whether they all belong before the places from this end on.
spec fn Store.can_merge(self, late: [u16], end: Int) -> Bool {
  @are_late(late) and every other: Int {
    not @is_late(late, other) or every slot in 0..@keys.size {
      @order.place_of(slot) < max(end, 0) or not @is_before(slot, other)
    }
  }
}

// Whether the last is the least, and belongs just before this place.
spec fn Store.is_pause(self, late: [u16], end: Int, pause: Int) -> Bool {
  index = late.last() else return pause == end
  index < @order.unsorted.size and @ends_with_least(late) and every slot in 0..@keys.size {
    place = @order.place_of(slot)
    place < 0 or (place < pause) == @is_before(slot, @order.unsorted[index])
  }
}

// Whether a run's keys ascend, and are less than all the others that are left.
spec fn Store.comes_first(self, run: [Int], rest: Places, late: [u16]) -> Bool {
  are_ascending(@keys.list, run) and every slot in run {
    every other in 0..@keys.size {
      @is_before(slot, other) or not (rest.has(@order.place_of(other)) or @is_late(late, other))
    }
  }
}

proof fn Store.late_keys_are_an_order(self, late: [u16]) {
  require @are_late(late)
  claim is_strict_weak_order(late, (a, b) => @is_less(b, a))
  claim every slot in @order.unsorted { 0 <= slot < @keys.size }
}

// A range's unsorted slots belong before the end of its places.
proof fn Store.range_can_merge(self, late: [u16], places: Places, low: K, high: K) {
  require @are_late(late), @order.are_places_between(@keys.list, places, low, high)
  require every slot, stored in @keys.list { not @is_late(late, slot) or stored.key <= high }
  claim @can_merge(late, places.end)
}

// The places before the pause come next.
proof fn Store.run_comes_first(self, run: [Int], rest: Places, end: Int, late: [u16], pause: Int) {
  require @can_merge(late, rest.end), @is_pause(late, rest.end, pause)
  require 0 <= rest.start <= end <= pause, @order.is_run(run, rest.start, end)
  claim @comes_first(run, Places { start: end, end: rest.end }, late)
  claim every slot in run { @order.place_of(slot) < rest.end }

  prove every slot in run {
    0 <= slot < @keys.size and every other in 0..@keys.size {
      @order.place_of(other) <= @order.place_of(slot) or @is_before(slot, other)
    }
  } by {
    @order.places_rise(@keys.list, slot)
  }

  // Keys that are lists inside lists need this step.
  prove every slot in run {
    every index in late { @is_before(slot, @order.unsorted[index]) }
  } by {
    (least, other) = (@order.unsorted[late[late.size - 1]], @order.unsorted[index])
    is_transitive(@keys.list[slot].key, @keys.list[least].key, @keys.list[other].key)
  }
}

// Once there are none of those, the least unsorted slot does.
proof fn Store.least_comes_first(self, rest: Places, late: [u16], pause: Int) {
  require late.size > 0,
    @can_merge(late, rest.end),
    @is_pause(late, rest.end, pause),
    max(pause, 0) <= rest.start
  claim @comes_first([@order.unsorted[late[late.size - 1]]], rest, late[..late.size - 1])
}
