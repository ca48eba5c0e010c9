// Why the first holder that names a key has the best chain to it.

part of rangegc

// Whether each holder has its root's or its object's references, and an object's parent names it.
spec fn Collector.are_linked(self, holders: [Holder<K>]) -> Bool {
  every at, holder in holders {
    if holder.parent is some(parent) {
      0 <= parent < at
        and 0 <= holder.source < @objects.values.size
        and identical(holder.references, @objects.values[holder.source].references[..])
        and names(holders[parent].references, @objects.keys.list[holder.source].key)
    } else {
      0 <= holder.source < @roots.size
        and identical(holder.references, @roots.values()[holder.source][..])
    }
  }
}

// Whether the roots come first, by their names, and then the objects, by their parents and keys.
spec fn Collector.are_in_turn(self, holders: [Holder<K>]) -> Bool {
  every j in 0..holders.size {
    every i in 0..j { @goes_first(holders[i], holders[j]) }
  }
}

spec fn Collector.goes_first(self, first: Holder<K>, second: Holder<K>) -> Bool {
  if first.parent != second.parent { return (first.parent else -1) < (second.parent else -1) }
  if first.parent is none {
    0 <= first.source < @roots.size
      and 0 <= second.source < @roots.size
      and @roots.keys()[first.source] < @roots.keys()[second.source]
  } else {
    0 <= first.source < @objects.keys.size
      and 0 <= second.source < @objects.keys.size
      and @objects.keys.list[first.source].key < @objects.keys.list[second.source].key
  }
}

// Whether the roots among the holders are just those that aren't listed.
spec fn Collector.has_open_roots(self, holders: [Holder<K>], closing: [Text]) -> Bool {
  every at, name in @roots.keys() {
    closing.has(name) != any holder in holders { holder.parent is none and holder.source == at }
  }
}

// Whether they're the roots that aren't listed, by their names, with no objects yet.
spec fn Collector.are_just_roots(self, holders: [Holder<K>], closing: [Text]) -> Bool {
  (every holder in holders { holder.parent is none })
    and @are_linked(holders)
    and @are_in_turn(holders)
    and @has_open_roots(holders, closing)
}

// Whether the objects among the holders are those that the ones before `next` name, and each one's
// parent is the first to name it.
spec fn Collector.has_searched(
  self,
  holders: [Holder<K>],
  next: Int,
  found: [Bool],
  closing: [Text],
) -> Bool {
  opaque
  0 <= next <= holders.size
    and found.size == @objects.keys.size
    and @are_linked(holders)
    and @are_in_turn(holders)
    and @has_open_roots(holders, closing)
    and (every holder in holders {
      if holder.parent is some(parent) {
        parent < next and every earlier in 0..parent {
          not names(holders[earlier].references, @objects.keys.list[holder.source].key)
        }
      }
    })
    and (every slot, stored in @objects.keys.list {
      every earlier in 0..next {
        found[slot] or not names(holders[earlier].references, stored.key)
      }
    })
    and every slot, flag in found {
      not flag or any holder in holders { holder.parent is not none and holder.source == slot }
    }
}

// Whether the later list is the earlier, and then a holder for each of these slots.
spec fn Collector.has_added(
  self,
  before: [Holder<K>],
  after: [Holder<K>],
  parent: Int,
  slots: [Int],
) -> Bool {
  after.size == before.size + slots.size and every at, holder in after {
    if at < before.size {
      identical(holder, before[at])
    } else {
      holder.parent == parent
        and holder.source == slots[at - before.size]
        and 0 <= holder.source < @objects.values.size
        and identical(holder.references, @objects.values[holder.source].references[..])
    }
  }
}

proof fn Collector.searches_on(
  self,
  before: [Holder<K>],
  after: [Holder<K>],
  next: Int,
  children: [Int],
  found_before: [Bool],
  found: [Bool],
  closing: [Text],
) {
  require @has_searched(before, next, found_before, closing), 0 <= next < before.size
  require @has_added(before, after, next, children), are_ascending(@objects.keys.list, children)
  require found.size == @objects.keys.size, found_before.size == found.size
  require every slot, stored in @objects.keys.list {
    found[slot] == (found_before[slot] or names(before[next].references, stored.key))
      and children.has(slot) == (found[slot] and not found_before[slot])
  }

  claim @has_searched(after, next + 1, found, closing)
}

// The name of the root that a holder's chain starts from.
spec fn Collector.root_of(self, holders: [Holder<K>], at: Int) -> Text {
  decreases at

  holder = holders.get(at) else return ""
  if holder.parent is some(parent) and 0 <= parent < at { return @root_of(holders, parent) }
  @roots.keys().get(holder.source) else ""
}

// The keys of a holder's chain, which ends with its own unless it's a root.
spec fn Collector.chain_of(self, holders: [Holder<K>], at: Int) -> [K] {
  decreases at

  holder = holders.get(at) else return []
  if holder.parent is some(parent)
      and 0 <= parent < at
      and @objects.keys.list.get(holder.source) is some(stored) {
    @chain_of(holders, parent) + [stored.key]
  } else {
    []
  }
}

// Whether a holder's chain is the best one to the key.
spec fn Collector.has_best_chain(
  self,
  holders: [Holder<K>],
  at: Int,
  key: K,
  closing: [Text],
) -> Bool {
  @are_linked(holders) and @is_best(@root_of(holders, at), @chain_of(holders, at), key, closing)
}

// Whether a holder's chain is this one, or a better one.
spec fn Collector.is_no_worse(self, holders: [Holder<K>], at: Int, root: Str, chain: [K]) -> Bool {
  is_at_least_as_good(@root_of(holders, at), @chain_of(holders, at), root, chain)
}

proof fn Collector.chain_is_real(self, holders: [Holder<K>], at: Int, key: K, closing: [Text]) {
  require @are_linked(holders), @has_open_roots(holders, closing)
  require 0 <= at < holders.size, names(holders[at].references, key)
  claim not closing.has(@root_of(holders, at))
  claim @is_chain(@root_of(holders, at), @chain_of(holders, at), key)
  claim @reaches_without(key, closing)
  decreases at

  if holders[at].parent is some(parent) {
    @chain_is_real(holders, parent, @objects.keys.list[holders[at].source].key, closing)
  }

  @reaches_by_a_step(key, Start { closing })
}

proof fn Collector.earlier_is_better(self, holders: [Holder<K>], first: Int, second: Int) {
  require @are_linked(holders), @are_in_turn(holders), 0 <= first < second < holders.size
  claim is_better(
    @root_of(holders, first),
    @chain_of(holders, first),
    @root_of(holders, second),
    @chain_of(holders, second),
  )
  decreases second

  if holders[first].parent is some(a) and holders[second].parent is some(b) {
    if a < b { @earlier_is_better(holders, a, b) }
  }
}

proof fn one_key_more<K: Key + Ordered + Copy + Owned>(
  root: Str,
  chain: [K],
  key: K,
  other_root: Str,
  other: [K],
  other_key: K,
) {
  claim if is_better(root, chain, other_root, other)
      or root == other_root and chain == other and key < other_key {
    is_better(root, chain + [key], other_root, other + [other_key])
  }
}

// What a holder's chain is no worse than, an earlier one's is no worse than.
proof fn Collector.earlier_is_no_worse(
  self,
  holders: [Holder<K>],
  first: Int,
  second: Int,
  root: Str,
  chain: [K],
) {
  require @are_linked(holders), @are_in_turn(holders), 0 <= first <= second < holders.size
  require @is_no_worse(holders, second, root, chain)
  claim @is_no_worse(holders, first, root, chain)

  if first == second { return }
  @earlier_is_better(holders, first, second)
}

// For any real chain, some holder's is no worse. That's `best`, or an earlier holder that names the
// key.
proof fn Collector.matches_chain(
  self,
  holders: [Holder<K>],
  next: Int,
  best: Int,
  found: [Bool],
  closing: [Text],
  root: Str,
  chain: [K],
  key: K,
) {
  require @has_searched(holders, next, found, closing), 0 <= best < holders.size
  require not closing.has(root), @is_chain(root, chain, key)
  claim @is_no_worse(holders, best, root, chain) or any at in 0..best {
    names(holders[at].references, key) and @is_no_worse(holders, at, root, chain)
  }

  decreases chain.size

  unfold @has_searched(holders, next, found, closing)
  if chain.last() is some(last) {
    start = chain[..chain.size - 1]
    prove start + [last] == chain
    @matches_chain(holders, next, best, found, closing, root, start, last)
    if @is_no_worse(holders, best, root, start) { return }
    slot = @objects.keys.list.find_where(stored => stored.key == last) else return
    earlier = range_list(0, best).find_where(
      at => names(holders[at].references, last) and @is_no_worse(holders, at, root, start)
    ) else return
    if next <= earlier {
      @found_is_better(holders, best, earlier, root, start, last)
      return
    }

    prove found[slot]
    own = holders.find_where(holder => holder.parent is not none and holder.source == slot)
      else return
    parent = holders[own].parent else return
    @earlier_is_no_worse(holders, parent, earlier, root, start)
    one_key_more(@root_of(holders, parent), @chain_of(holders, parent), last, root, start, last)
    prove @is_no_worse(holders, own, root, chain)
    prove names(holders[own].references, key)
    if best <= own { @earlier_is_no_worse(holders, best, own, root, chain) }
  } else {
    position = @roots.keys().find_where(name => name == root) else return
    own = holders.find_where(holder => holder.parent is none and holder.source == position)
      else return
    prove @is_no_worse(holders, own, root, chain)
    prove names(holders[own].references, key)
    if best <= own { @earlier_is_no_worse(holders, best, own, root, chain) }
  }
}

// A holder's chain is better than any that goes on from a holder after its parent.
proof fn Collector.found_is_better(
  self,
  holders: [Holder<K>],
  at: Int,
  later: Int,
  root: Str,
  chain: [K],
  key: K,
) {
  require @are_linked(holders), @are_in_turn(holders), 0 <= at < holders.size
  require (holders[at].parent else -1) < later < holders.size
  require @is_no_worse(holders, later, root, chain)
  claim @is_no_worse(holders, at, root, chain + [key])

  parent = holders[at].parent else return
  @earlier_is_better(holders, parent, later)
  prove is_better(@root_of(holders, parent), @chain_of(holders, parent), root, chain)
  own_key = @objects.keys.list[holders[at].source].key
  one_key_more(@root_of(holders, parent), @chain_of(holders, parent), own_key, root, chain, key)
}

proof fn Collector.first_holder_is_best(
  self,
  holders: [Holder<K>],
  next: Int,
  best: Int,
  found: [Bool],
  key: K,
  closing: [Text],
) {
  require @has_searched(holders, next, found, closing), 0 <= best < holders.size
  require names(holders[best].references, key),
    every holder in holders[..best] { not names(holder.references, key) }
  claim @reaches_without(key, closing) and @has_best_chain(holders, best, key, closing)

  @chain_is_real(holders, best, key, closing)
  prove every root: Text {
    every chain: List<K> {
      if not closing.has(root) and @is_chain(root, chain, key) {
        @is_no_worse(holders, best, root, chain)
      }
    }
  } by {
    @matches_chain(holders, next, best, found, closing, root, chain, key)
  }
}

proof fn Collector.first_root_is_best(
  self,
  holders: [Holder<K>],
  best: Int,
  key: K,
  closing: [Text],
) {
  require @are_just_roots(holders, closing), 0 <= best < holders.size
  require names(holders[best].references, key),
    every holder in holders[..best] { not names(holder.references, key) }
  claim @reaches_without(key, closing) and @has_best_chain(holders, best, key, closing)

  // The roots alone are a search that has taken no step, and so has found no slot.
  none_found = range_list(0, @count()).map(_ => false)
  @first_holder_is_best(holders, 0, best, none_found, key, closing)
}

proof fn Collector.no_holder_is_left(
  self,
  holders: [Holder<K>],
  found: [Bool],
  key: K,
  closing: [Text],
) {
  require @has_searched(holders, holders.size, found, closing)
  require every holder in holders { not names(holder.references, key) }
  claim not @reaches_without(key, closing)

  // The slots that were found have all that they and the roots name, and so all that's reached.
  @self_contained_have_reached(found, Start { closing })
}
