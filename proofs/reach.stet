// Lemmas about the keys that the roots reach.

part of rangegc

// Whether the view has the same objects in the same slots, though its order may differ.
spec fn Collector.has_objects_of(self, store: View<K, Object<K, V>>) -> Bool {
  identical(store.keys, @objects.keys) and identical(store.values, @objects.values[..])
}

// Whether chains start at the key, or a reached object names it.
spec fn Collector.is_one_step_on(self, key: K, start: Start<K>) -> Bool {
  @starts_at(key, start) or any slot, holder in @objects.keys.list {
    names(@objects.values[slot].references, key) and @reaches_from(holder.key, start)
  }
}

// A key is reached just when that's so.
proof fn Collector.reaches_by_a_step(self, key: K, start: Start<K>) {
  claim @reaches_from(key, start) == @is_one_step_on(key, start)

  prove every slot, holder in @objects.keys.list {
    if names(@objects.values[slot].references, key) and @reaches_from(holder.key, start) {
      @reaches_from(key, start)
    }
  } by {
    prove every length: Length {
      if @reaches_within(holder.key, length.objects, start) { @reaches_from(key, start) }
    } by {
      @has_chain(key, max(length.objects, 0) + 1, start)
    }
  }
}

proof fn Collector.has_chain(self, key: K, objects: Int, start: Start<K>) {
  claim if @reaches_within(key, objects, start) { @reaches_from(key, start) }
}

// Whether these slots include every one that their own objects name.
spec fn Collector.are_self_contained(self, slots: [Bool]) -> Bool {
  slots.size == @count() and every holder, object in @objects.values {
    not slots[holder] or every slot, stored in @objects.keys.list {
      slots[slot] or not names(object.references, stored.key)
    }
  }
}

// Any self-contained set that has where chains start has all that they reach.
proof fn Collector.self_contained_have_reached(self, slots: [Bool], start: Start<K>) {
  require @are_self_contained(slots)
  require every slot, stored in @objects.keys.list {
    slots[slot] or not @starts_at(stored.key, start)
  }

  claim every slot, stored in @objects.keys.list {
    slots[slot] or not @reaches_from(stored.key, start)
  }

  prove every length: Length {
    every slot, stored in @objects.keys.list {
      slots[slot] or not @reaches_within(stored.key, length.objects, start)
    }
  } by {
    @self_contained_have_chains(slots, length.objects, start)
  }
}

proof fn Collector.self_contained_have_chains(self, slots: [Bool], objects: Int, start: Start<K>) {
  require @are_self_contained(slots)
  require every slot, stored in @objects.keys.list {
    slots[slot] or not @starts_at(stored.key, start)
  }

  claim every slot, stored in @objects.keys.list {
    slots[slot] or not @reaches_within(stored.key, objects, start)
  }

  decreases objects

  if objects > 0 { @self_contained_have_chains(slots, objects - 1, start) }
}

// Whether the other has the same objects, and perhaps some more, and its chains start wherever
// these do.
spec fn Collector.is_part_of(
  self,
  other: Collector<K, V>,
  start: Start<K>,
  others_start: Start<K>,
) -> Bool {
  (every key: K {
    other.starts_at(key, others_start) or not @starts_at(key, start)
  })
    and @objects.keys.size <= other.objects.keys.size
    and every slot, stored in @objects.keys.list {
      other.objects.keys.list[slot].key == stored.key
        and identical(other.objects.values[slot], @objects.values[slot])
    }
}

proof fn Collector.keeps_reaching(
  self,
  other: Collector<K, V>,
  start: Start<K>,
  others_start: Start<K>,
) {
  require @is_part_of(other, start, others_start)
  claim every key: K {
    other.reaches_from(key, others_start) or not @reaches_from(key, start)
  } by {
    prove every length: Length {
      if @reaches_within(key, length.objects, start) { other.reaches_from(key, others_start) }
    } by {
      @keeps_chains(other, length.objects, start, others_start)
    }
  }
}

proof fn Collector.keeps_chains(
  self,
  other: Collector<K, V>,
  objects: Int,
  start: Start<K>,
  others_start: Start<K>,
) {
  require @is_part_of(other, start, others_start)
  claim every key: K {
    other.reaches_within(key, objects, others_start) or not @reaches_within(key, objects, start)
  }

  decreases objects

  if objects > 0 { @keeps_chains(other, objects - 1, start, others_start) }
}

// Once the rest are gone, the keys that were reached are those that chains start at, or that are
// still named.
proof fn Collector.survivors_are_named(self, after: Collector<K, V>, within: Reference<K>?) {
  spec start = Start { within }

  require identical(after.roots, @roots)
  require every key: K {
    identical(after.get(key), if @reaches_from(key, start) { @get(key) } else { none })
  }

  claim every key: K {
    @reaches_from(key, start) == (@starts_at(key, start) or after.is_named(key))
  } by {
    @reaches_by_a_step(key, start)
    after.gets_each_slot()
  }
}

proof fn Collector.gets_each_slot(self) {
  claim every slot, stored in @objects.keys.list {
    identical(@get(stored.key), some(@objects.values[slot]))
  }
}

proof fn Collector.never_reaches(self, group: Set<K>, start: Start<K>) {
  require @is_cut_off(group), every key in group { not @starts_at(key, start) }
  claim every key in group { not @reaches_from(key, start) }

  prove every length: Length {
    every key in group { not @reaches_within(key, length.objects, start) }
  } by {
    @has_no_chain(group, length.objects, start)
  }
}

proof fn Collector.has_no_chain(self, group: Set<K>, objects: Int, start: Start<K>) {
  require @is_cut_off(group), every key in group { not @starts_at(key, start) }
  claim every key in group { not @reaches_within(key, objects, start) }
  decreases objects

  if objects > 0 { @has_no_chain(group, objects - 1, start) }
}
