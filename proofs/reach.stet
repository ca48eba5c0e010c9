// Lemmas about the keys that the roots reach.

part of rangegc

// Whether the view has the same objects in the same slots, though its order may differ.
spec fn Collector.has_objects_of(self, store: View<K, Object<K, V>>) -> Bool {
  identical(store.keys, @objects.keys) and identical(store.values, @objects.values[..])
}

// A key is reached just when a root or a reached object names it.
proof fn Collector.reaches_by_a_step(self, key: K) {
  claim @reaches(key)
    == (@is_rooted(key) or any slot, holder in @objects.keys.list {
      names(@objects.values[slot].references, key) and @reaches(holder.key)
    })

  prove every slot, holder in @objects.keys.list {
    if names(@objects.values[slot].references, key) and @reaches(holder.key) { @reaches(key) }
  } by {
    prove every length: Length {
      if @reaches_within(holder.key, length.objects) { @reaches(key) }
    } by {
      @has_chain(key, max(length.objects, 0) + 1)
    }
  }
}

proof fn Collector.has_chain(self, key: K, objects: Int) {
  claim if @reaches_within(key, objects) { @reaches(key) }
}

// Any closed set that has what the roots name has all that they reach.
proof fn Collector.closed_have_reached(self, store: View<K, Object<K, V>>, slots: [Bool]) {
  require @has_objects_of(store), is_closed(store, slots)
  require every _, references in @roots { has_named(store, slots, references) }
  claim every slot, stored in store.keys.list { slots[slot] or not @reaches(stored.key) }

  prove every length: Length {
    every slot, stored in store.keys.list {
      slots[slot] or not @reaches_within(stored.key, length.objects)
    }
  } by {
    @closed_have_chains(store, slots, length.objects)
  }
}

proof fn Collector.closed_have_chains(
  self,
  store: View<K, Object<K, V>>,
  slots: [Bool],
  objects: Int,
) {
  require @has_objects_of(store), is_closed(store, slots)
  require every _, references in @roots { has_named(store, slots, references) }
  claim every slot, stored in store.keys.list {
    slots[slot] or not @reaches_within(stored.key, objects)
  }

  decreases objects

  if objects > 0 { @closed_have_chains(store, slots, objects - 1) }
}

// Whether the other has the same roots and objects, and perhaps some more objects.
spec fn Collector.is_part_of(self, other: Collector<K, V>) -> Bool {
  identical(other.roots, @roots)
    and @objects.keys.size <= other.objects.keys.size
    and every slot, stored in @objects.keys.list {
      other.objects.keys.list[slot].key == stored.key
        and identical(other.objects.values[slot], @objects.values[slot])
    }
}

proof fn Collector.keeps_reaching(self, after: Collector<K, V>) {
  require @is_part_of(after)
  claim every key: K { after.reaches(key) or not @reaches(key) } by {
    prove every length: Length {
      if @reaches_within(key, length.objects) { after.reaches(key) }
    } by {
      @keeps_chains(after, length.objects)
    }
  }
}

proof fn Collector.keeps_chains(self, after: Collector<K, V>, objects: Int) {
  require @is_part_of(after)
  claim every key: K {
    after.reaches_within(key, objects) or not @reaches_within(key, objects)
  }

  decreases objects

  if objects > 0 { @keeps_chains(after, objects - 1) }
}

// Once the rest are gone, the keys that were reached are those that are still named.
proof fn Collector.survivors_are_named(self, after: Collector<K, V>) {
  require identical(after.roots, @roots)
  require every slot, stored in @objects.keys.list {
    not @reaches(stored.key) or any later, kept in after.objects.keys.list {
      kept.key == stored.key and identical(after.objects.values[later], @objects.values[slot])
    }
  }

  require every later, kept in after.objects.keys.list {
    @reaches(kept.key) and any slot, stored in @objects.keys.list {
      kept.key == stored.key and identical(after.objects.values[later], @objects.values[slot])
    }
  }

  claim every key: K { @reaches(key) == after.is_named(key) } by { @reaches_by_a_step(key) }
}

proof fn Collector.never_reaches(self, group: Set<K>) {
  require @is_cut_off(group)
  claim every key in group { not @reaches(key) }

  prove every length: Length {
    every key in group { not @reaches_within(key, length.objects) }
  } by {
    @has_no_chain(group, length.objects)
  }
}

proof fn Collector.has_no_chain(self, group: Set<K>, objects: Int) {
  require @is_cut_off(group)
  claim every key in group { not @reaches_within(key, objects) }
  decreases objects

  if objects > 0 { @has_no_chain(group, objects - 1) }
}
