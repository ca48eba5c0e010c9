// Finds the best chain of references from a root to a key. The tracer takes objects in whatever
// order is quickest, so this is a search of its own, which takes them breadth first.

part of rangegc

// How many holders ahead have their references fetched into the cache.
const prefetch_distance = 16

// A root, or an object that the search has found.
data Holder<K: Key + Ordered + Copy + Owned> {
  references: [Reference<K>],
  // A root's position among the roots, or an object's slot.
  source: Int,
  // The index of the first holder that names it. A root has none.
  parent: Int?,
}

fn Collector.best_chain(self, starts: Roots<K>, key: K) -> Reason<K>? {
  spec closing = starts.closing
  proved require identical(starts.open, @roots)
  claim (result is not none) == @reaches_without(key, closing)
  claim if result is some(reason) { @is_best(reason.root, reason.chain, key, closing) }

  // The roots in the order of their names, and then the objects that each holder was the first to
  // name, in key order. So a holder has a better chain than any that comes after it.
  var holders = @root_holders(starts)
  by_root = first_to_name(holders, 0, key)
  proof if by_root is some(at) { @first_root_is_best(holders, at, key, closing) }

  // A finder's cost grows with the store, so there's none unless the objects have to be searched.
  best = by_root else try @search_objects(edit holders, key, starts.closing)
  @chain_to(holders, best)
}

// Adds the objects that each holder names in turn, and returns the index of the first that names
// the key. The holders start as the roots, none of which does.
fn Collector.search_objects(
  self,
  edit holders: List<Holder<K>>,
  key: K,
  closing: ProofOnly<List<Text>>,
) -> Int? {
  from self
  proved require @are_just_roots(holders, closing)
  proved require every holder in holders { not names(holder.references, key) }
  claim (result is not none) == @reaches_without(key, closing)
  claim if result is some(best) { @has_best_chain(holders, best, key, closing) }

  var finder = Finder.new(@objects), next = 0
  while next < holders.size {
    invariant identical(finder.keys, @objects.keys)
    invariant @has_searched(holders, next, finder.found.flags, closing)
    invariant every holder in holders { not names(holder.references, key) }

    spec (before, found_before) = (holders, finder.found.flags)
    if holders.get(next + prefetch_distance) is some(later) { later.references.prefetch(0) }
    first_child = holders.size
    children = @objects.keys.in_key_order(finder.find_new(holders[next].references))
    @add_children(edit holders, next, children)
    proof @searches_on(before, holders, next, children, found_before, finder.found.flags, closing)
    next += 1

    // Each is tested as soon as it's found. By its own turn, the search would have visited all that
    // the holders before it name.
    if first_to_name(holders, first_child, key) is some(best) {
      proof @first_holder_is_best(holders, next, best, finder.found.flags, key, closing)
      return best
    }
  }

  proof @no_holder_is_left(holders, finder.found.flags, key, closing)
  none
}

// Returns the index of the first holder from start on that names the key.
inline fn first_to_name<K: Key + Ordered + Copy + Owned>(
  holders: [Holder<K>],
  start: Size,
  key: K,
) -> Int? {
  claim if result is some(at) {
    start <= at < holders.size and names(holders[at].references, key)
  }

  claim every at in start..(result else holders.size) { not names(holders[at].references, key) }

  for at in start..holders.size {
    if holders.get(at + prefetch_distance) is some(later) { later.references.prefetch(0) }
    if holders[at].references.any(reference => reference.contains(key)) { return at }
  }

  none
}

// Returns the roots that aren't listed, in the order of their names. Texts compare by their UTF-8
// bytes, which is also the order of their code points.
fn Collector.root_holders(self, starts: Roots<K>) -> List<Holder<K>> {
  from self
  proved require identical(starts.open, @roots)
  claim @are_just_roots(result, starts.closing)

  var positions = List.filled_by(@roots.size, at => at)
  positions.retain(at => not starts.is_listed(at))
  positions.sort_by(at => @roots.key_at(at)[..])
  positions.map(at => Holder { references: @roots.value_at(at), source: at, parent: none })
}

// Adds the objects in these slots, which the parent is the first to name.
fn Collector.add_children(self, edit holders: List<Holder<K>>, parent: Int, slots: [Int]) {
  from self
  claim @has_added(old holders, holders, parent, slots)

  for at, slot in slots {
    invariant @has_added(old holders, holders, parent, slots[..at])

    holders.push(Holder { references: @objects.values[slot].references, source: slot, parent })
  }
}

// Returns the chain that ends with a holder.
fn Collector.chain_to(self, holders: [Holder<K>], last: Int) -> Reason<K> {
  proved require @are_linked(holders)
  claim result.root == @root_of(holders, last) and result.chain == @chain_of(holders, last)

  var chain = List<K>(), at = last
  while holders[at].parent is some(parent) {
    invariant @root_of(holders, at) == @root_of(holders, last)
    invariant @chain_of(holders, at) + chain.reversed() == @chain_of(holders, last)

    chain.push(@objects.keys.at(holders[at].source))
    at = parent
  }

  chain.reverse()
  Reason { root: @roots.key_at(holders[at].source), chain }
}
