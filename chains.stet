// Finds the best chain of references from a root to a key. The tracer takes objects in whatever
// order is quickest, so this is a search of its own, which takes them breadth first.

import ./finder { Finder }
import ./rangegc { Object, Reason, Reference }
import ./store { View }

// A root, or an object that the search has found.
data Holder<K: Key + Ordered + Copy + Owned> {
  references: [Reference<K>],
  // A root's position among the roots, or an object's slot.
  source: Int,
  // The index of the first holder that names it. A root has none.
  parent: Int?,
}

type Walk<K: Key + Ordered + Copy + Owned, V: Owned> {
  store: View<K, Object<K, V>>,
  finder: Finder<K>,
  // The roots in the order of their names, and then the objects that each holder was the first to
  // name, in key order. So a holder has a better chain than any that comes after it.
  holders: List<Holder<K>>,
}

// It leaves out each root whose position is true in `closed`.
internal fn best_chain<K: Key + Ordered + Copy + Owned, V: Owned>(
  store: View<K, Object<K, V>>,
  roots: Map<Text, List<Reference<K>>>,
  closed: [Bool],
  key: K,
) -> Reason<K>? {
  var walk = Walk { store, finder: Finder.new(store), holders: open_roots(roots, closed) }

  var next = 0
  while next < walk.holders.size {
    if walk.holders[next].references.any(reference => reference.contains(key)) {
      return walk.chain_to(next, roots)
    }

    walk.follow(next)
    next += 1
  }

  none
}

// Returns the roots that aren't closed, in the order of their names. Texts compare by their UTF-8
// bytes, which is also the order of their code points.
fn open_roots<K: Key + Ordered + Copy + Owned>(
  roots: Map<Text, List<Reference<K>>>,
  closed: [Bool],
) -> List<Holder<K>> {
  from roots

  var positions = List.filled_by(roots.size, at => at)
  positions.retain(at => not closed[at])
  positions.sort_by(at => roots.key_at(at)[..])
  positions.map(at => Holder { references: roots.value_at(at), source: at, parent: none })
}

// Adds the objects that a holder is the first to name.
fn Walk.follow(edit self, parent: Int) {
  store = @store
  var slots = @finder.find_new(@holders[parent].references)
  slots.sort_by(slot => store.keys.at(slot))
  for slot in slots {
    @holders.push(Holder { references: store.values[slot].references, source: slot, parent })
  }
}

// Returns the chain that ends with a holder.
fn Walk.chain_to(self, last: Int, roots: Map<Text, List<Reference<K>>>) -> Reason<K> {
  var chain = List<K>(), at = last
  while @holders[at].parent is some(parent) {
    chain.push(@store.keys.at(@holders[at].source))
    at = parent
  }

  chain.reverse()
  Reason { root: roots.key_at(@holders[at].source), chain }
}
