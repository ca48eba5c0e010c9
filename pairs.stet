// Reads a range of a store in key order. It goes through the range's places, and pauses wherever
// one of its unsorted slots belongs.

part of store

// How many values ahead of a range read are fetched into the cache.
const read_ahead = 32

// An iterator over the keys in a range, and their values, in key order. It has to own nothing, or
// a caller couldn't use one twice without writing `copy`.
pub type Pairs<K: Key + Ordered + Copy + Owned, V: Owned> {
  // The slots that come next.
  run: [Int],
  values: [V],
  store: read Store<K, V>,
  // The places and the unsorted slots that are left after the run.
  rest: Places,
  unsorted: UnsortedQueue<K>,
  // What `next_pause` found, until an unsorted slot is taken.
  pause: Int? = none,
}
  claim identical(@values, @store.values[..]) and identical(@unsorted.keys, @store.keys)
  claim @rest.start >= 0 and @store.can_merge(@unsorted, @rest.end)
  claim if @pause is some(pause) { @store.is_pause(@unsorted, @rest.end, pause) }
  claim @store.comes_first(@run, @rest, @unsorted)

// Returns an iterator over the keys from low to high, including both.
pub fn Store.between(self, low: K, high: K) -> Pairs<K, V> {
  from self
  claim every key: K {
    identical(result.left_at(key), if low <= key <= high { @get(key) } else { none })
  }

  rest = @order.places_between(@keys, low, high)
  unsorted = UnsortedQueue.between(@keys, @order, low, high)
  proof @range_can_merge(unsorted, rest, low, high)
  pairs = Pairs { run: [], values: @values, store: self, rest, unsorted }
  prove every slot, stored in @keys.list { pairs.has_left(slot) == (low <= stored.key <= high) }
  pairs
}

pub Pairs<K, V> is Iterator {
  inline fn next(edit self) -> (read K, read V)? {
    // It takes out the least key that's left, along with its value, and leaves all the others.
    claim if result is some((key, value)) {
      identical((old self).left_at(key), some(value))
        and every other: K {
          if other <= key {
            @left_at(other) is none
          } else {
            identical(@left_at(other), (old self).left_at(other))
          }
        }
        and every other: K { other >= key or (old self).left_at(other) is none }
    } else {
      every key: K { (old self).left_at(key) is none and @left_at(key) is none }
    }

    if @run.is_empty() and not @start_run() { return none }

    slot = @take_from_run()
    (@store.keys.at(slot), @values[slot])
  }
}

inline fn Pairs.take_from_run(edit self) -> Int {
  claim identical(@store, old @store)
    and 0 <= result < @store.keys.size
    and (old self).has_left(result)
  claim every slot, stored in @store.keys.list {
    @has_left(slot) == ((old self).has_left(slot) and slot != result)
      and (not @has_left(slot) or @store.keys.list[result].key < stored.key)
  }

  slot = @run[0]
  if @run.size > read_ahead { @values.prefetch(@run[read_ahead]) }
  @run = @run[1..]
  slot
}

// Returns false if there are no slots left.
fn Pairs.start_run(edit self) -> Bool {
  proved require @run.is_empty()
  claim identical(@store, old @store)
  claim every slot in 0..@store.keys.size {
    @has_left(slot) == (old self).has_left(slot) and (result or not @has_left(slot))
  }

  store = @store
  proof store.order.lays_out(store.keys.list)
  pause = @next_pause()
  while @rest.start < pause {
    invariant @run.is_empty() and @rest.start >= 0 and @rest.end == old @rest.end

    (run, end) = store.order.first_run(Places { start: @rest.start, end: pause })
    proof store.run_comes_first(run, @rest, end, @unsorted, pause)
    @rest.start = end
    if not run.is_empty() {
      for slot in run.first_items(read_ahead) { @values.prefetch(slot) }
      @run = run
      return true
    }
  }

  if @unsorted.size == 0 { return false }
  spec before = @unsorted
  @run = @unsorted.pop()
  proof store.least_comes_first(@run[0], @rest, before, @unsorted, pause)
  @pause = none
  true
}

// Returns the place that the least unsorted slot belongs before, or else the end of the range.
inline fn Pairs.next_pause(edit self) -> Int {
  claim @pause == result and identical(@store, old @store)
  claim @run == old @run and @rest == old @rest
  claim every slot: Int { @has_left(slot) == (old self).has_left(slot) }

  if @pause is some(pause) { return pause }
  var pause = @rest.end
  if @unsorted.least() is some(slot) {
    key = @store.keys.at(slot)
    places = @store.order.places_between(@store.keys, key, key)
    proof @store.least_gives_pause(slot, places, @unsorted, @rest.end)
    pause = places.start
  }

  @pause = pause
  pause
}

// The value that it will give for a key, or none if it won't give that key.
pub spec fn Pairs.left_at(self, key: K) -> V? {
  slot = try @store.keys.list.find_where(stored => stored.key == key)
  if @has_left(slot) { @store.values[slot] } else { none }
}

spec fn Pairs.has_left(self, slot: Int) -> Bool {
  @run.has(slot) or @rest.has(@store.order.place_of(slot)) or @unsorted.has(slot)
}
