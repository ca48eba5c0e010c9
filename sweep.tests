test "a sweep keeps exactly the marked slots, where it says that they'll be" (flags: List<Bool>) {
  var kept = Marks.new(flags.size), items = List.filled_by(flags.size, slot => slot)
  for slot, flag in flags {
    if flag { kept.add(slot) }
  }

  sweep = Sweep.new(kept)
  expect sweep.freed == items.filter(slot => not flags[slot])
  var others = copy items, keys = Keys<Int>.new()
  for slot in items { _ = keys.find_or_add(-slot) }
  pairs = sweep.take_out(keys, edit others)
  expect pairs.all(((key, item)) => key == -item)
  taken = pairs.map(pair => pair.1)
  sweep.apply(edit items)
  expect others == items and taken == sweep.removals and taken.sorted() == sweep.freed
  expect items.size == sweep.size and sweep.size == flags.count(flag => flag)
  for slot, flag in flags {
    expect sweep.new_slot(slot) == (items.find(slot) else -1) and items.has(slot) == flag
  }
}
