// Why a range read merges its unsorted slots in at the right places.

part of store

// Whether both slots have keys, and the first one's is less.
spec fn Store.is_before(self, first: Int, second: Int) -> Bool {
  0 <= first < @keys.size
    and 0 <= second < @keys.size
    and @keys.list[first].key < @keys.list[second].key
}

// Whether the queue's slots have no places, and all belong before those from this end on.
spec fn Store.can_merge(self, queue: UnsortedQueue<K>, end: Int) -> Bool {
  every other in 0..@keys.size {
    not queue.has(other)
      or @order.place_of(other) < 0 and every slot in 0..@keys.size {
        @order.place_of(slot) < max(end, 0) or not @is_before(slot, other)
      }
  }
}

// Whether the places before the pause come before all of the queue, and the others after its least.
spec fn Store.is_pause(self, queue: UnsortedQueue<K>, end: Int, pause: Int) -> Bool {
  (queue.size > 0 or pause == end) and every slot in 0..@keys.size {
    place = @order.place_of(slot)
    place < 0
      or if place < pause {
        place < end
          and every other in 0..@keys.size { not queue.has(other) or @is_before(slot, other) }
      } else {
        every least in 0..@keys.size { not queue.is_least(least) or @is_before(least, slot) }
      }
  }
}

// Whether a run's keys ascend, and are less than all the others that are left.
spec fn Store.comes_first(self, run: [Int], rest: Places, queue: UnsortedQueue<K>) -> Bool {
  are_ascending(@keys.list, run) and every slot in run {
    every other in 0..@keys.size {
      @is_before(slot, other) or not (rest.has(@order.place_of(other)) or queue.has(other))
    }
  }
}

// A range's unsorted slots belong before the end of its places.
proof fn Store.range_can_merge(self, queue: UnsortedQueue<K>, places: Places, low: K, high: K) {
  require @order.are_places_between(@keys.list, places, low, high)
  require every slot, stored in @keys.list {
    not queue.has(slot) or @order.unsorted.has(slot) and stored.key <= high
  }

  claim @can_merge(queue, places.end)

  // What comes before one of the queue's slots is within the high bound too.
  prove every other in 0..@keys.size {
    every slot in 0..@keys.size {
      if queue.has(other) and @is_before(slot, other) { @keys.list[slot].key <= high }
    }
  } by {
    is_transitive(@keys.list[slot].key, @keys.list[other].key, high)
  }
}

// The pause is where the places of the queue's least key would start.
proof fn Store.least_gives_pause(
  self,
  least: Int,
  places: Places,
  queue: UnsortedQueue<K>,
  end: Int,
) {
  require identical(queue.keys, @keys),
    queue.size > 0,
    queue.is_least(least),
    @can_merge(queue, end)
  require @order.are_places_between(
    @keys.list,
    places,
    @keys.list[least].key,
    @keys.list[least].key,
  )
  claim @is_pause(queue, end, places.start)

  // What comes before the least comes before all the others.
  prove every slot in 0..@keys.size {
    every other in 0..@keys.size {
      if @is_before(slot, least) and queue.has(other) { @is_before(slot, other) }
    }
  } by {
    is_transitive(@keys.list[slot].key, @keys.list[least].key, @keys.list[other].key)
  }
}

// The places before the pause come next.
proof fn Store.run_comes_first(
  self,
  run: [Int],
  rest: Places,
  end: Int,
  queue: UnsortedQueue<K>,
  pause: Int,
) {
  require @is_pause(queue, rest.end, pause)
  require 0 <= rest.start <= end <= pause, @order.is_run(run, rest.start, end)
  claim @comes_first(run, Places { start: end, end: rest.end }, queue)
  claim every slot in run { @order.place_of(slot) < rest.end }

  prove every slot in run {
    0 <= slot < @keys.size and every other in 0..@keys.size {
      @order.place_of(other) <= @order.place_of(slot) or @is_before(slot, other)
    }
  } by {
    @order.places_rise(@keys.list, slot)
  }
}

// Once there are none of those, the least unsorted slot does.
proof fn Store.least_comes_first(
  self,
  least: Int,
  rest: Places,
  before: UnsortedQueue<K>,
  after: UnsortedQueue<K>,
  pause: Int,
) {
  require identical(before.keys, @keys), before.is_least(least)
  require every slot: Int { after.has(slot) == (before.has(slot) and slot != least) }
  require @is_pause(before, rest.end, pause), max(pause, 0) <= rest.start
  claim @comes_first([least], rest, after)
}
