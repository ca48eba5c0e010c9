// What the tracer's proof says about each slot as a collection goes on.

part of tracer

spec fn Tracer.is_covered(self, slot: Int) -> Bool { @coverage.has(@store.order.place_of(slot)) }

// Whether the tracer has found that the object survives.
spec fn Tracer.is_held(self, slot: Int) -> Bool {
  @reached.flags.get(slot) == true or @is_covered(slot)
}

// Whether it's held, or will be once the batch has been followed.
spec fn Tracer.is_promised(self, slot: Int) -> Bool {
  @is_held(slot) or @store.keys.list.get(slot) is some(stored) and any_names(@batch, stored.key)
}

spec fn Tracer.is_scanned(self, slot: Int) -> Bool {
  @reached.flags.get(slot) == true and not @queue.items().has(slot)
}

// Whether it's covered, and yet nothing would lead to its being scanned.
spec fn Tracer.is_stranded(self, slot: Int) -> Bool {
  @is_covered(slot)
    and @reached.flags.get(slot) != true
    and every run in @backlog { not run.has(slot) }
}

spec fn Tracer.has_promised(self, references: [Reference<K>]) -> Bool {
  every slot, stored in @store.keys.list { @is_promised(slot) or not names(references, stored.key) }
}

spec fn Tracer.holds_all(self, findings: Findings) -> Bool {
  every slot in 0..@reached.size { @is_held(slot) or not findings.has(@store.order, slot) }
}

spec fn Tracer.has_followed_scanned(self) -> Bool {
  every slot, object in @store.values { not @is_scanned(slot) or @has_promised(object.references) }
}

// Whether the work that's waiting is all that's left to do.
spec fn Tracer.is_on_track(self) -> Bool {
  @has_followed_scanned() and every slot in 0..@reached.size { not @is_stranded(slot) }
}

spec fn Tracer.is_idle(self) -> Bool { @queue.items().is_empty() and @batch.is_empty() }

// Whether it's a later state of the same trace, which has kept every promise.
spec fn Tracer.follows(self, before: Tracer<K, V>) -> Bool {
  identical(@store, before.store)
    and identical(@live, before.live)
    and every slot in 0..@reached.size { @is_promised(slot) or not before.is_promised(slot) }
}

// Whether it has only found more slots since then, and each of those is waiting to be scanned.
spec fn Tracer.only_finds(self, before: Tracer<K, V>) -> Bool {
  identical(@store, before.store)
    and identical(@live, before.live)
    and every slot in 0..@reached.size {
      (@reached.flags[slot] or not before.reached.flags[slot])
        and (@is_covered(slot) or not before.is_covered(slot))
        and (before.is_scanned(slot) or not @is_scanned(slot))
        and (before.is_stranded(slot) or not @is_stranded(slot))
    }
}

// Whether the tasks and the long lists have the references of just the waiting objects from first
// up to end.
spec fn are_gathered<K: Key + Ordered + Copy + Owned, V: Owned>(
  objects: [Object<K, V>],
  waiting: [Bool],
  first: Int,
  end: Int,
  tasks: [Task<K>],
  long_lists: [Int],
) -> Bool {
  0 <= first
    and end <= objects.size
    and waiting.size == objects.size
    and (every slot in long_lists { first <= slot < end and waiting[slot] })
    and (every task in tasks {
      first <= task.holder < end
        and waiting[task.holder]
        and identical(task.references, objects[task.holder].references[..])
    })
    and every slot in first..end {
      not waiting[slot]
        or objects[slot].references.is_empty()
        or long_lists.has(slot)
        or any task in tasks { task.holder == slot }
    }
}

spec fn nth_part<K: Key + Ordered + Copy + Owned>(
  batch: [Task<K>],
  part: Int,
  part_size: Int,
) -> [Task<K>] {
  opaque
  if part < 0 or part_size < 0 { return [] }
  batch[min(part * part_size, batch.size)..min(part * part_size + part_size, batch.size)]
}

proof fn parts_name_the_same<K: Key + Ordered + Copy + Owned>(
  batch: [Task<K>],
  part_size: Int,
  parts: Int,
) {
  require part_size > 0, parts >= 0
  claim every key: K {
    any_names(batch[..min(parts * part_size, batch.size)], key)
      == any part in 0..parts { any_names(nth_part(batch, part, part_size), key) }
  }

  decreases parts

  if parts > 0 { parts_name_the_same(batch, part_size, parts - 1) }
}

// Whether it has scanned this many objects and followed this many references since then, beyond
// those that it owes for the slots that it has reached since. Work that's waiting counts as done.
spec fn Tracer.has_done(self, before: Tracer<K, V>, objects: Int, references: Int) -> Bool {
  @objects_owed() == before.objects_owed() - objects
    and @references_owed() == before.references_owed() - references
}

spec fn Tracer.objects_owed(self) -> Int {
  @reached.flags.count(flag => flag) - @scanned - @queue.items().size
}

spec fn Tracer.references_owed(self) -> Int {
  references_of(@store.values, @reached.flags, @reached.size)
    - @references
    - references_in(@batch)
    - references_at(@store.values, @queue.items())
}

// How many references the objects in these slots have.
spec fn references_at<K: Key + Ordered + Copy + Owned, V: Owned>(
  objects: [Object<K, V>],
  slots: [Int],
) -> Int {
  slots.sum(slot => if objects.get(slot) is some(object) { object.references.size } else { 0 })
}

// Whether a gather has taken each waiting object from first up to end once.
spec fn are_counted<K: Key + Ordered + Copy + Owned, V: Owned>(
  objects: [Object<K, V>],
  waiting: [Bool],
  first: Int,
  end: Int,
  tasks: [Task<K>],
  long_lists: [Int],
  scanned: Int,
) -> Bool {
  scanned == marked_in(waiting, first, end)
    and references_in(tasks) + references_at(objects, long_lists)
      == references_of(objects, waiting, end) - references_of(objects, waiting, first)
}

proof fn none_have_no_references<K: Key + Ordered + Copy + Owned, V: Owned>(
  objects: [Object<K, V>],
  marked: [Bool],
  end: Int,
) {
  require every flag in marked { not flag }
  claim references_of(objects, marked, end) == 0
}

proof fn one_more_adds_its_own<K: Key + Ordered + Copy + Owned, V: Owned>(
  objects: [Object<K, V>],
  marked: [Bool],
  slot: Int,
  end: Int,
) {
  require 0 <= slot < min(marked.size, objects.size), not marked[slot]
  claim references_of(objects, marked.with_item_at(slot, true), end)
    == references_of(objects, marked, end)
      + if slot < end { objects[slot].references.size } else { 0 }
}

// Two sets with no slot in common have as many slots and references as their union.
proof fn totals_add_up<K: Key + Ordered + Copy + Owned, V: Owned>(
  objects: [Object<K, V>],
  first: [Bool],
  second: [Bool],
  both: [Bool],
  end: Int,
) {
  require first.size == both.size, second.size == both.size, 0 <= end <= both.size
  require every slot, flag in both { Int(flag) == Int(first[slot]) + Int(second[slot]) }
  claim marked_in(both, 0, end) == marked_in(first, 0, end) + marked_in(second, 0, end)
  claim references_of(objects, both, end)
    == references_of(objects, first, end) + references_of(objects, second, end)
  decreases end

  if end > 0 { totals_add_up(objects, first, second, both, end - 1) }
}

proof fn parts_have_the_same<K: Key + Ordered + Copy + Owned>(
  batch: [Task<K>],
  part_size: Int,
  parts: [Findings],
) {
  require part_size > 0,
    every part, findings in parts {
      findings.references == references_in(nth_part(batch, part, part_size))
    }

  claim parts.sum(findings => findings.references)
    == references_in(batch[..min(parts.size * part_size, batch.size)])
  decreases parts.size

  if parts.size > 0 {
    parts_have_the_same(batch, part_size, parts[..parts.size - 1])
  }
}
