// Finds the best chain of references from a root to a key. The tracer takes objects in whatever
// order is quickest, so this is a search of its own, which takes them breadth first.

part of rangegc

// A root, or an object that the search has found.
data Holder<K: Key + Ordered + Copy + Owned> {
  references: [Reference<K>],
  // A root's position among the roots, or an object's slot.
  source: Int,
  // The index of the first holder that names it. A root has none.
  parent: Int?,
}

// It leaves out each root whose position is true in `closed`.
fn Collector.best_chain(
  self,
  view: View<K, Object<K, V>>,
  closed: [Bool],
  key: K,
  closing: ProofOnly<List<Text>>,
) -> Reason<K>? {
  proved require @has_objects_of(view) and @are_positions_of(closed, closing)
  claim (result is not none) == @reaches_without(key, closing)
  claim if result is some(reason) { @is_best(reason.root, reason.chain, key, closing) }

  // The roots in the order of their names, and then the objects that each holder was the first to
  // name, in key order. So a holder has a better chain than any that comes after it.
  var holders = @open_roots(closed, closing)
  var finder = Finder.new(view), next = 0
  while next < holders.size {
    invariant identical(finder.keys, @objects.keys)
    invariant @has_searched(holders, next, finder.found.flags, closing)
    invariant every holder in holders[..next] { not names(holder.references, key) }

    references = holders[next].references
    if references.any(reference => reference.contains(key)) {
      proof @first_holder_is_best(holders, next, finder.found.flags, key, closing)
      return @chain_to(holders, next)
    }

    spec (before, found_before) = (holders, finder.found.flags)
    children = @in_key_order(finder.find_new(references))
    @add_children(edit holders, next, children)
    proof @searches_on(before, holders, next, children, found_before, finder.found.flags, closing)
    next += 1
  }

  proof @no_holder_is_left(view, holders, finder.found.flags, key, closing)
  none
}

// Returns the roots that aren't closed, in the order of their names. Texts compare by their UTF-8
// bytes, which is also the order of their code points.
fn Collector.open_roots(self, closed: [Bool], closing: ProofOnly<List<Text>>) -> List<Holder<K>> {
  from self
  proved require @are_positions_of(closed, closing)
  claim every holder in result { holder.parent is none }
  claim @are_linked(result) and @are_in_turn(result) and @has_open_roots(result, closing)

  var positions = List.filled_by(@roots.size, at => at)
  positions.retain(at => not closed[at])
  positions.sort_by(at => @roots.key_at(at)[..])
  positions.map(at => Holder { references: @roots.value_at(at), source: at, parent: none })
}

fn Collector.in_key_order(self, take slots: List<Int>) -> List<Int> {
  proved require slots.all_distinct(slot => slot) and every slot in slots { 0 <= slot < @count() }
  claim are_ascending(@objects.keys.list, result)
  claim every slot: Int { result.has(slot) == (old slots).has(slot) }

  slots.sort_by(slot => @objects.keys.at(slot))
  slots
}

// Adds the objects in these slots, which the parent is the first to name.
fn Collector.add_children(self, edit holders: List<Holder<K>>, parent: Int, slots: [Int]) {
  from self
  claim @has_added(old holders, holders, parent, slots)

  for at, slot in slots {
    invariant @has_added(old holders, holders, parent, slots[..at])

    holders.push(Holder { references: @objects.values[slot].references, source: slot, parent })
  }
}

// Returns the chain that ends with a holder.
fn Collector.chain_to(self, holders: [Holder<K>], last: Int) -> Reason<K> {
  proved require @are_linked(holders)
  claim result.root == @root_of(holders, last) and result.chain == @chain_of(holders, last)

  var chain = List<K>(), at = last
  while holders[at].parent is some(parent) {
    invariant @root_of(holders, at) == @root_of(holders, last)
    invariant @chain_of(holders, at) + chain.reversed() == @chain_of(holders, last)

    chain.push(@objects.keys.at(holders[at].source))
    at = parent
  }

  chain.reverse()
  Reason { root: @roots.key_at(holders[at].source), chain }
}
