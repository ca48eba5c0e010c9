// Divides the unsorted slots into small groups by key, so that a range read only looks at those
// near its range. Keeping them fully sorted would make a put up to half as slow again.

part proofs/groups

import ./keys { Keys, Stored, is_transitive, swap_removed }
import ./order { are_rising, blocks_rise, is_between, max_unsorted }

// A group is split when it has this many members.
const full_group = 48

// A slot is named here by its *index* in the list of unsorted slots.
pub type Groups<K: Key + Ordered + Copy + Owned> {
  // Each group's indexes, in no order. There's always a group, and none is empty unless it's the
  // only one.
  members: List<List<Int>>,
  // A fence is greater than every key in its own group, and no greater than any in the next.
  fences: List<K>,
  // The key at each index, which is all that other modules' proofs know about the groups.
  pub readonly list: ProofOnly<List<Stored<K>>>,
}
  claim are_grouped(@members, @fences, @list)

pub fn Groups.new() -> Groups<K> {
  claim result.list.is_empty()

  Groups { members: [[]], fences: [], list: proof_only([]) }
}

pub fn Groups.clear(edit self) {
  claim @list.is_empty()

  @members.truncate(1)
  @members[0].clear()
  @fences.clear()
  @list = proof_only([])
}

fn Groups.group_of(self, key: K) -> Int {
  claim 0 <= result <= @fences.size
  claim every at, fence in @fences { (fence <= key) == (at < result) }

  @fences.partition_point(fence => fence <= key)
}

// Adds the last of the slots.
internal fn Groups.add(edit self, keys: Keys<K>, slots: [Int]) {
  proved require slots.size > 0 and @are_of(keys.list, slots[..slots.size - 1])
  claim @are_of(keys.list, slots)

  index = slots.size - 1
  group = @group_of(keys.at(slots[index]))
  @members[group].push(index)
  @list = proof_only(@list + [keys.list[slots[index]]])
  if @members[group].size >= full_group { @split(keys, slots, group) }
}

// Splits a group at the middle one of three keys, so that neither part is empty.
fn Groups.split(edit self, keys: Keys<K>, slots: [Int], group: Int) {
  proved require @are_of(keys.list, slots)
  claim identical(@list, old @list)

  members = @members[group]
  var sample = [members[0], members[members.size / 2], members[members.size - 1]]
  sample.sort_with((a, b) => keys.is_less(slots[a], slots[b]))
  fence = keys.at(slots[sample[1]])
  (lower, upper) = @parts_of(members, keys, slots, fence)
  @members[group] = lower
  @members.insert(group + 1, upper)
  @fences.insert(group, fence)
  proof parts_fit_in(old @members, old @fences, @list, group, fence, @members, @fences)
}

// Returns the indexes whose keys are less than the fence, and the others.
inline fn Groups.parts_of(
  self,
  indexes: [Int],
  keys: Keys<K>,
  slots: [Int],
  fence: K,
) -> (List<Int>, List<Int>) {
  proved require @are_of(keys.list, slots) and indexes.all_distinct(index => index)
  claim are_parts_of(indexes, result.0, result.1, @list, fence)

  var lower = List<Int>(), upper = List<Int>()
  lower.reserve(full_group)
  upper.reserve(full_group)
  for at, index in indexes {
    invariant are_parts_of(indexes[..at], lower, upper, @list, fence)

    if keys.at(slots[index]) < fence { lower.push(index) } else { upper.push(index) }
  }

  (lower, upper)
}

// Removes an index, and gives the last slot that index. Call it before the slots do the same.
internal fn Groups.swap_remove(edit self, keys: Keys<K>, slots: [Int], index: Int) {
  proved require @are_of(keys.list, slots) and 0 <= index < slots.size
  claim identical(@list, swap_removed(old @list, index))

  last = slots.size - 1
  (group, last_group) = (@group_of(keys.at(slots[index])), @group_of(keys.at(slots[last])))
  remove_and_rename(edit @members, group, index, last_group, last)
  proof renamed_stay_grouped(old @members, @members, @fences, @list, index)
  @list = proof_only(swap_removed(@list, index))
  if @members[group].is_empty() and @members.size > 1 {
    proof gap_closes(@members, @fences, @list, group)
    @members.remove(group)
    @fences.remove(max(group - 1, 0))
  }
}

inline fn remove_and_rename(
  edit members: [List<Int>],
  group: Int,
  index: Int,
  last_group: Int,
  last: Int,
) {
  proved require is_only_in(members, group, index) and is_only_in(members, last_group, last)
  claim every at, indexes in members { is_renamed((old members)[at], indexes, index, last) }

  members[group].retain(other => other != index)
  if members[last_group].find(last) is some(at) { members[last_group][at] = index }
}

// Writes the indexes of the keys from low to high, including both, and returns their number.
internal inline fn Groups.find(
  self,
  keys: Keys<K>,
  slots: [Int],
  low: K,
  high: K,
  edit found: [u16; max_unsorted],
) -> Int {
  proved require @are_of(keys.list, slots)
  claim 0 <= result <= max_unsorted and found[..result].all_distinct(index => index)
  claim every index in found[..result] { index < @list.size and low <= @list[index].key <= high }
  claim every index, stored in @list {
    not (low <= stored.key <= high) or any other in found[..result] { other == index }
  }

  (first, last) = (@group_of(low), @group_of(high))
  var count = 0
  for group in first..last + 1 {
    invariant 0 <= count <= max_unsorted and @has_found(found[..count], first, group, [], low, high)

    proof @are_apart(group)
    for at, index in @members[group] {
      invariant 0 <= count <= max_unsorted
        and @has_found(found[..count], first, group, @members[group][..at], low, high)

      found[count] = u16(index)
      count += Int(low <= keys.at(slots[index]) <= high)
    }
  }

  proof @range_is_in(first, last, low, high)
  count
}

// Whether these are the groups of those slots.
pub spec fn Groups.are_of(self, keys: [Stored<K>], slots: [Int]) -> Bool {
  @list.size == slots.size
    and every index, slot in slots { 0 <= slot < keys.size and @list[index].key == keys[slot].key }
}

// Whether these are just the range's indexes in the groups from the first up to this one, and among
// some in that, once each.
spec fn Groups.has_found(
  self,
  found: [u16],
  first: Int,
  group: Int,
  done: [Int],
  low: K,
  high: K,
) -> Bool {
  found.all_distinct(index => index)
    and (every index in found {
      index < @list.size
        and low <= @list[index].key <= high
        and (@is_in(index, first, group) or done.has(index))
    })
    and every index, stored in @list {
      if low <= stored.key <= high and (@is_in(index, first, group) or done.has(index)) {
        any other in found { other == index }
      }
    }
}

// Whether an index is in one of the groups from start up to end.
spec fn Groups.is_in(self, index: Int, start: Int, end: Int) -> Bool {
  any at, indexes in @members { start <= at < end and indexes.has(index) }
}

// Whether each group has just the indexes of the keys between its fences, once each.
spec fn are_grouped<K: Key + Ordered + Copy + Owned>(
  members: [List<Int>],
  fences: [K],
  keys: [Stored<K>],
) -> Bool {
  fences.size == members.size - 1
    and are_rising(fences)
    and every group, indexes in members { is_group(indexes, fences, group, keys) }
}

spec fn is_group<K: Key + Ordered + Copy + Owned>(
  indexes: [Int],
  fences: [K],
  group: Int,
  keys: [Stored<K>],
) -> Bool {
  opaque
  indexes.all_distinct(index => index)
    and (every index in indexes {
      0 <= index < keys.size and is_between(fences, group, keys[index].key)
    })
    and every index, stored in keys {
      indexes.has(index) or not is_between(fences, group, stored.key)
    }
}
