// Lemmas about the edits that keep each index in its key's group.

part of groups

// A key belongs in just one group, and those before it are for lesser keys.
proof fn has_one_group<K: Key + Ordered + Copy + Owned>(fences: [K], group: Int, key: K) {
  require are_rising(fences), is_between(fences, group, key)
  claim every at, fence in fences { (fence <= key) == (at < group) }
}

// A group's two parts can take its place.
proof fn parts_fit_in<K: Key + Ordered + Copy + Owned>(
  members: [List<Int>],
  fences: [K],
  keys: [Stored<K>],
  group: Int,
  fence: K,
  members_after: [List<Int>],
  fences_after: [K],
) {
  require are_grouped(members, fences, keys), is_between(fences, group, fence)
  require fences_after == fences[..group] + [fence] + fences[group..]
  require members_after.size == members.size + 1,
    are_parts_of(members[group], members_after[group], members_after[group + 1], keys, fence)
  require every at, indexes in members {
    at == group or members_after[if at < group { at } else { at + 1 }] == indexes
  }

  claim are_grouped(members_after, fences_after, keys)

  has_one_group(fences, group, fence)
  prove are_rising(fences_after)
  prove every at, indexes in members_after { is_group(indexes, fences_after, at, keys) } by {
    if at == group or at == group + 1 {
      part_is_group(members[group], indexes, fences, fences_after, group, at, keys)
    } else {
      before = if at < group { at } else { at - 1 }
      same_bounds_same_group(members[before], fences, before, fences_after, at, keys)
    }
  }
}

// Each part is the group between the new fence and one of the old ones.
proof fn part_is_group<K: Key + Ordered + Copy + Owned>(
  whole: [Int],
  part: [Int],
  fences: [K],
  after: [K],
  group: Int,
  at: Int,
  keys: [Stored<K>],
) {
  require is_group(whole, fences, group, keys), 0 <= group <= at <= group + 1, group <= fences.size
  require after.size == fences.size + 1, is_between(fences, group, after[group])
  require after == fences[..group] + [after[group]] + fences[group..]
  require is_part_of(whole, part, keys, after[group], at == group)
  claim is_group(part, after, at, keys)

  // The part is between its fences, and any key that is belonged to the whole.
  unfold is_group(whole, fences, group, keys)
  prove every index in part {
    0 <= index < keys.size and is_between(after, at, keys[index].key)
  }

  prove every stored in keys {
    is_between(fences, group, stored.key) or not is_between(after, at, stored.key)
  } by {
    if group > 0 { is_transitive(fences[group - 1], after[group], stored.key) }
    if group < fences.size { is_transitive(stored.key, after[group], fences[group]) }
  }
}

// A group only depends on the fences on either side of it.
proof fn same_bounds_same_group<K: Key + Ordered + Copy + Owned>(
  indexes: [Int],
  fences: [K],
  group: Int,
  after: [K],
  at: Int,
  keys: [Stored<K>],
) {
  require is_group(indexes, fences, group, keys), 0 <= group <= fences.size, 0 <= at <= after.size
  require identical(fences.get(group - 1), after.get(at - 1)),
    identical(fences.get(group), after.get(at))
  claim is_group(indexes, after, at, keys)
}

proof fn Groups.has_once(self, index: Int, group: Int) {
  require 0 <= index < @list.size, is_between(@fences, group, @list[index].key)
  claim is_only_in(@members, group, index)

  has_one_group(@fences, group, @list[index].key)
  prove every at, indexes in @members {
    indexes.all_distinct(other => other) and indexes.has(index) == (at == group)
  } by {
    unfold is_group(indexes, @fences, at, @list)
  }
}

// A group repeats no index, and shares none with another.
proof fn Groups.are_apart(self, group: Int) {
  require 0 <= group < @members.size
  claim @members[group].all_distinct(index => index)
  claim every index in @members[group] {
    0 <= index < @list.size and is_only_in(@members, group, index)
  } by {
    unfold is_group(@members[group], @fences, group, @list)
    @has_once(index, group)
  }
}

// A range's keys are in the groups from that of its low bound to that of its high one.
proof fn Groups.range_is_in(self, first: Int, last: Int, low: K, high: K) {
  require is_between(@fences, first, low), is_between(@fences, last, high)
  claim every index, stored in @list {
    if low <= stored.key <= high { @is_in(index, first, last + 1) }
  } by {
    home = @fences.find_where(fence => stored.key < fence) else @fences.size
    prove is_between(@fences, home, stored.key)
    @has_once(index, home)
    blocks_rise(@fences, home, stored.key, first, low)
    blocks_rise(@fences, last, high, home, stored.key)
  }
}

// The last key can take the index of one that has been taken out.
proof fn renamed_stay_grouped<K: Key + Ordered + Copy + Owned>(
  before: [List<Int>],
  after: [List<Int>],
  fences: [K],
  keys: [Stored<K>],
  index: Int,
) {
  require are_grouped(before, fences, keys), 0 <= index < keys.size, after.size == before.size
  require every at, indexes in after { is_renamed(before[at], indexes, index, keys.size - 1) }
  claim are_grouped(after, fences, swap_removed(keys, index))
}

// An empty group can go, along with one of its fences.
proof fn gap_closes<K: Key + Ordered + Copy + Owned>(
  members: [List<Int>],
  fences: [K],
  keys: [Stored<K>],
  group: Int,
) {
  spec fences_after = fences.without(max(group - 1, 0))

  require are_grouped(members, fences, keys), members.size > 1
  require 0 <= group < members.size, members[group].is_empty()

  claim are_grouped(members.without(group), fences_after, keys)

  prove is_group(members[group], fences, group, keys)
  prove are_rising(fences_after)
  prove every at, indexes in members.without(group) {
    is_group(indexes, fences_after, at, keys)
  } by {
    before = if at < group { at } else { at + 1 }
    prove is_group(members[before], fences, before, keys)
    prove every index, stored in keys {
      is_between(fences_after, at, stored.key) == is_between(fences, before, stored.key)
    } by {
      prove not members[group].has(index)
      if 0 < group < fences.size { is_transitive(stored.key, fences[group - 1], fences[group]) }
    }
  }
}

// Whether these are a group's indexes whose keys are less than the fence, and all its others.
spec fn are_parts_of<K: Key + Ordered + Copy + Owned>(
  indexes: [Int],
  lower: [Int],
  upper: [Int],
  keys: [Stored<K>],
  fence: K,
) -> Bool {
  is_part_of(indexes, lower, keys, fence, true) and is_part_of(indexes, upper, keys, fence, false)
}

spec fn is_part_of<K: Key + Ordered + Copy + Owned>(
  whole: [Int],
  part: [Int],
  keys: [Stored<K>],
  fence: K,
  is_lower: Bool,
) -> Bool {
  part.all_distinct(index => index)
    and (every index in part {
      whole.has(index) and 0 <= index < keys.size and (keys[index].key < fence) == is_lower
    })
    and every index in whole {
      0 <= index < keys.size and (part.has(index) or (keys[index].key < fence) != is_lower)
    }
}

// Whether no group repeats an index, and just this group has this one.
spec fn is_only_in(members: [List<Int>], group: Int, index: Int) -> Bool {
  every at, indexes in members {
    indexes.all_distinct(other => other) and indexes.has(index) == (at == group)
  }
}

// Whether a group has lost an index, and has that in place of the last, if it had the last.
spec fn is_renamed(before: [Int], after: [Int], index: Int, last: Int) -> Bool {
  after.all_distinct(other => other) and every other: Int {
    after.has(other) == (other != last and before.has(if other == index { last } else { other }))
  }
}
