// Lemmas about the keys that the roots reach.

part of rangegc

// Whether the view has the same objects in the same slots, though its order may differ.
spec fn Collector.has_objects_of(self, store: View<K, Object<K, V>>) -> Bool {
  identical(store.keys, @objects.keys) and identical(store.values, @objects.values[..])
}

// Whether a root's position is true just when its name is listed.
spec fn Collector.are_positions_of(self, closed: [Bool], listed: [Text]) -> Bool {
  every at, name in @roots.keys() { (closed.get(at) == true) == listed.has(name) }
}

// Whether a root or a reached object names the key.
spec fn Collector.is_one_step_on(self, key: K, closing: [Text]) -> Bool {
  @is_rooted(key, closing) or any slot, holder in @objects.keys.list {
    names(@objects.values[slot].references, key) and @reaches_without(holder.key, closing)
  }
}

// A key is reached just when one does.
proof fn Collector.reaches_by_a_step(self, key: K, closing: [Text]) {
  claim @reaches_without(key, closing) == @is_one_step_on(key, closing)

  prove every slot, holder in @objects.keys.list {
    if names(@objects.values[slot].references, key) and @reaches_without(holder.key, closing) {
      @reaches_without(key, closing)
    }
  } by {
    prove every length: Length {
      if @reaches_within(holder.key, length.objects, closing) { @reaches_without(key, closing) }
    } by {
      @has_chain(key, max(length.objects, 0) + 1, closing)
    }
  }
}

proof fn Collector.has_chain(self, key: K, objects: Int, closing: [Text]) {
  claim if @reaches_within(key, objects, closing) { @reaches_without(key, closing) }
}

// Any closed set that has what the roots name has all that they reach.
proof fn Collector.closed_have_reached(
  self,
  store: View<K, Object<K, V>>,
  slots: [Bool],
  closing: [Text],
) {
  require @has_objects_of(store), is_closed(store, slots)
  require every slot, stored in store.keys.list {
    slots[slot] or not @is_rooted(stored.key, closing)
  }

  claim every slot, stored in store.keys.list {
    slots[slot] or not @reaches_without(stored.key, closing)
  }

  prove every length: Length {
    every slot, stored in store.keys.list {
      slots[slot] or not @reaches_within(stored.key, length.objects, closing)
    }
  } by {
    @closed_have_chains(store, slots, length.objects, closing)
  }
}

proof fn Collector.closed_have_chains(
  self,
  store: View<K, Object<K, V>>,
  slots: [Bool],
  objects: Int,
  closing: [Text],
) {
  require @has_objects_of(store), is_closed(store, slots)
  require every slot, stored in store.keys.list {
    slots[slot] or not @is_rooted(stored.key, closing)
  }

  claim every slot, stored in store.keys.list {
    slots[slot] or not @reaches_within(stored.key, objects, closing)
  }

  decreases objects

  if objects > 0 { @closed_have_chains(store, slots, objects - 1, closing) }
}

// Whether the other has the same objects, and perhaps some more, and its roots name all that these
// do. Each leaves out the roots in its own list.
spec fn Collector.is_part_of(
  self,
  other: Collector<K, V>,
  closing: [Text],
  others_closing: [Text],
) -> Bool {
  (every key: K {
    other.is_rooted(key, others_closing) or not @is_rooted(key, closing)
  })
    and @objects.keys.size <= other.objects.keys.size
    and every slot, stored in @objects.keys.list {
      other.objects.keys.list[slot].key == stored.key
        and identical(other.objects.values[slot], @objects.values[slot])
    }
}

proof fn Collector.keeps_reaching(
  self,
  other: Collector<K, V>,
  closing: [Text],
  others_closing: [Text],
) {
  require @is_part_of(other, closing, others_closing)
  claim every key: K {
    other.reaches_without(key, others_closing) or not @reaches_without(key, closing)
  } by {
    prove every length: Length {
      if @reaches_within(key, length.objects, closing) {
        other.reaches_without(key, others_closing)
      }
    } by {
      @keeps_chains(other, length.objects, closing, others_closing)
    }
  }
}

proof fn Collector.keeps_chains(
  self,
  other: Collector<K, V>,
  objects: Int,
  closing: [Text],
  others_closing: [Text],
) {
  require @is_part_of(other, closing, others_closing)
  claim every key: K {
    other.reaches_within(key, objects, others_closing) or not @reaches_within(key, objects, closing)
  }

  decreases objects

  if objects > 0 { @keeps_chains(other, objects - 1, closing, others_closing) }
}

// Once the rest are gone, the keys that were reached are those that are still named.
proof fn Collector.survivors_are_named(self, after: Collector<K, V>) {
  require identical(after.roots, @roots)
  require every slot, stored in @objects.keys.list {
    not @reaches(stored.key) or any later, kept in after.objects.keys.list {
      kept.key == stored.key and identical(after.objects.values[later], @objects.values[slot])
    }
  }

  require every later, kept in after.objects.keys.list {
    @reaches(kept.key) and any slot, stored in @objects.keys.list {
      kept.key == stored.key and identical(after.objects.values[later], @objects.values[slot])
    }
  }

  claim every key: K { @reaches(key) == after.is_named(key) } by { @reaches_by_a_step(key, []) }
}

proof fn Collector.never_reaches(self, group: Set<K>) {
  require @is_cut_off(group)
  claim every key in group { not @reaches(key) }

  prove every length: Length {
    every key in group { not @reaches_within(key, length.objects, []) }
  } by {
    @has_no_chain(group, length.objects)
  }
}

proof fn Collector.has_no_chain(self, group: Set<K>, objects: Int) {
  require @is_cut_off(group)
  claim every key in group { not @reaches_within(key, objects, []) }
  decreases objects

  if objects > 0 { @has_no_chain(group, objects - 1) }
}
