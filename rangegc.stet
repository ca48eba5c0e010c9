// A collector for keyed objects, in which one reference can hold every key between two bounds.
//
// This file has the public types and calls. Their steps are in collection.stet and chains.stet, and
// the terms that their claims use are in terms.stet.

pub module

part chains, collection, terms, proofs/chains, proofs/reach

import ./finder { Finder }
import ./keys { are_ascending }
import ./roots { Roots }
import ./scanner { Guesses }
import ./store { Store, View, are_pairs_of }
import ./sweep { Sweep }
import ./tracer { Trace }

// Names every key from low to high, including both, whether or not an object has that key yet.
pub type Reference<K: Key + Ordered + Copy + Owned> { pub readonly low: K, pub readonly high: K }
  where low <= high

// A range's first bound was greater than its second.
pub data ReversedRange {}

ReversedRange is Shown {
  fn text(self) -> Text { "the range's low bound is greater than its high bound" }
}

// Returns a reference to a single key.
pub fn Reference.to(key: K) -> Reference<K> {
  claim every other: K { result.contains(other) == (other == key) }

  Reference { low: key, high: key }
}

// Returns a reference to every key from low to high, including both. Reversed bounds are refused,
// since reading them as an empty range would silently free what they were meant to hold.
pub fn Reference.between(take low: K, take high: K) -> Reference<K> fails ReversedRange {
  claim fails == (old low > old high)
  claim if succeeds {
    every key: K { result.contains(key) == (old low <= key <= old high) }
  }

  if low > high { fail ReversedRange {} }
  Reference { low, high }
}

pub fn Reference.contains(self, key: K) -> Bool { @low <= key <= @high }

// A stored value, and the references by which it keeps other objects alive.
pub data Object<K: Key + Ordered + Copy + Owned, V: Owned> {
  value: V,
  references: List<Reference<K>>,
}

// A root of this name was open already.
pub data RootAlreadyOpen { name: Text }

RootAlreadyOpen is Shown {
  fn text(self) -> Text { "a root named \"{@name}\" is already open" }
}

// A question listed a root of this name, and none was open.
pub data RootNotOpen { name: Text }

RootNotOpen is Shown {
  fn text(self) -> Text { "no root named \"{@name}\" is open" }
}

pub type Collector<K: Key + Ordered + Copy + Owned, V: Owned> {
  objects: Store<K, Object<K, V>>,
  // The holders outside the collector, such as open reports, by the names that their callers gave.
  roots: Map<Text, List<Reference<K>>>,
  // What the last collection learned about each slot's references. It only affects speed.
  guesses: List<Guesses>,
}

pub fn Collector.new() -> Collector<K, V> {
  claim every key: K { not result.has(key) }
  claim result.count() == 0 and result.roots.is_empty()

  Collector { objects: Store.new(), roots: Map(), guesses: [] }
}

// Returns how many objects are stored.
pub fn Collector.count(self) -> Size { @objects.values.size }

pub fn Collector.has(self, key: K) -> Bool {
  claim result == (@get(key) is not none)

  @objects.keys.slot_of(key) is not none
}

// Returns the object itself and not a copy, so "if edit collector.get(key) is some(object)" can
// change its value or its references in place.
pub fn Collector.get(self, key: K) -> edit Object<K, V>? { @objects.get(key) }

// An iterator over keys and their objects.
pub type Held<K: Key + Ordered + Copy + Owned, V: Owned> = store.Pairs<K, Object<K, V>>

// Returns an iterator over the keys and objects that a reference holds now, in key order.
pub fn Collector.held_by(self, reference: Reference<K>) -> Held<K, V> {
  from self

  // The iterator's `next` claims to take out the least key that's left, and no other.
  claim every key: K {
    identical(result.left_at(key), if reference.contains(key) { @get(key) } else { none })
  }

  @objects.between(reference.low, reference.high)
}

// Stores an object, and returns the one that it replaces, if any.
pub fn Collector.put(
  edit self,
  take key: K,
  take value: V,
  take references: List<Reference<K>> = [],
) -> ignorable Object<K, V>? {
  claim @get(old key) is some(object)
    and identical(object.value, old value)
    and identical(object.references, old references)
  claim identical(result, (old self).get(old key))
  claim every other: K {
    other == old key or identical(@get(other), (old self).get(other))
  }

  claim @count() == (old self).count() + Int(result is none)
  claim identical(@roots, old @roots)

  // A new object never cuts a chain of references.
  claim if result is none {
    every other: K { @reaches(other) or not (old self).reaches(other) }
  }

  spec before = self

  // Even a list that's written out can have spare room, which would spread out each scan.
  references.shrink_to_fit()
  replaced = @objects.put(key, Object { value, references })
  proof if replaced is none { before.keeps_reaching(self, Start {}, Start {}) }
  replaced
}

// Removes an object and returns it, even if a reference holds it. Such a reference still names the
// key, so it will hold an object that's put there later.
pub fn Collector.remove(edit self, key: K) -> ignorable Object<K, V>? {
  claim not @has(key) and identical(result, (old self).get(key))
  claim every other: K {
    other == key or identical(@get(other), (old self).get(other))
  }

  claim @count() == (old self).count() - Int(result is not none)
  claim identical(@roots, old @roots)

  @objects.remove(key)
}

// Opens a root, which keeps what these references hold alive until it's closed. A name is any text,
// and has nothing to do with keys. One that's open already is refused, since replacing its root
// would free what that holds.
pub fn Collector.add_root(edit self, take name: Text, take references: List<Reference<K>>)
    fails RootAlreadyOpen {
  claim fails == (old self).has_root(old name)
  claim if fails RootAlreadyOpen(error) { error.name == old name and identical(self, old self) }
  claim if succeeds { @roots.get(old name) == old references }
  claim every other: Text {
    other == old name or @roots.get(other) == (old @roots).get(other)
  }

  claim identical(@objects, old @objects)

  if @roots.has(name) { fail RootAlreadyOpen { name } }
  @roots.put(name, references)
}

// Closes the root of this name, and returns whether it was open. What it held stays until the next
// collection, and its name can be used again.
pub fn Collector.remove_root(edit self, name: Str) -> ignorable Bool {
  claim result == (old self).has_root(name) and not @has_root(name)
  claim every other: Text {
    other == name or @roots.get(other) == (old @roots).get(other)
  }

  claim identical(@objects, old @objects)

  @roots.swap_remove(name) is not none
}

// Returns the keys, in key order, that a collection would free if these roots were closed first.
pub fn Collector.would_free(self, closing: [Text] = []) -> List<K> fails RootNotOpen {
  claim fails == (@first_not_open(closing) is not none)
  claim if fails RootNotOpen(error) { error.name == @first_not_open(closing) }
  claim if succeeds {
    every key: K {
      result.has(key) == (@has(key) and not @reaches_without(key, closing))
    }
  }

  claim if succeeds {
    every j in 0..result.size {
      every i in 0..j { result[i] < result[j] }
    }
  }

  starts = Roots.without(@roots, closing)
  @objects.with_view(view => @unreached(view, starts))
}

// Why a key stays. The root holds the chain's first object, each holds the next, and the last holds
// the key. If the root holds the key itself, the chain is empty.
pub data Reason<K> { root: Text, chain: List<K> }

// Returns why a key would stay if these roots were closed, or none if nothing would hold it. The
// key needn't have an object. The chain is the shortest. A tie goes to the root whose name sorts
// first, and then to the chain with the lesser key where they first differ.
pub fn Collector.why_kept(self, key: K, closing: [Text] = []) -> Reason<K>? fails RootNotOpen {
  claim fails == (@first_not_open(closing) is not none)
  claim if fails RootNotOpen(error) { error.name == @first_not_open(closing) }
  claim if succeeds { (result is not none) == @reaches_without(key, closing) }
  claim if succeeds and result is some(reason) { @is_best(reason.root, reason.chain, key, closing) }

  @best_chain(Roots.without(@roots, closing), key)
}

// What one collection did, in numbers of objects. Scanning an object means following its
// references.
pub data Summary { kept: Int, freed: Int, scanned: Int }

// Frees every object that can't be reached from a root, and leaves the others as they are.
pub fn Collector.collect(edit self) -> ignorable Summary {
  claim identical(@roots, old @roots)
  claim result.kept == @count() and result.kept + result.freed == (old self).count()
  claim every key: K { not @has(key) or identical(@get(key), (old self).get(key)) }

  // An object survives just when a chain of references leads to it from a root.
  claim every key: K {
    @has(key) == ((old self).has(key) and (old self).reaches(key))
  }

  // Nothing that's needed is freed, and nothing is kept that no root or survivor names.
  claim every key: K { @has(key) == ((old self).has(key) and @is_named(key)) }

  // Objects that only name each other don't keep each other.
  claim every group: Set<K> {
    if (old self).is_cut_off(group) {
      every key in group { not @has(key) }
    }
  }

  claim result.scanned == result.kept and result.kept == (old self).count_reached()

  spec before = self
  count_before = @count()
  Trace { reached, scanned, .. } = @mark(none)
  @sweep(Sweep.new(reached))
  proof before.survivors_are_named(self, none)
  prove every group: Set<K> {
    if (old self).is_cut_off(group) {
      every key in group { not (old self).reaches(key) }
    }
  } by {
    before.never_reaches(group, Start {})
  }

  Summary { kept: @count(), freed: count_before - @count(), scanned }
}

// What a collection did, and each key that it freed with its object, in key order.
pub data Collected<K: Key + Ordered + Copy + Owned, V: Owned> {
  summary: Summary,
  objects: List<(K, Object<K, V>)>,
}

// Collects just as `collect` does, but hands the freed objects to the caller and drops none.
pub fn Collector.collect_and_return(edit self) -> Collected<K, V> {
  claim identical(@roots, old @roots)
  claim result.summary.kept == @count() and result.summary.kept == (old self).count_reached()
  claim result.summary.kept + result.summary.freed == (old self).count()
  claim result.summary.scanned == result.summary.kept
    and result.summary.freed == result.objects.size
  claim every key: K {
    @has(key) == ((old self).has(key) and (old self).reaches(key))
  }

  // Each object is either still stored or returned, and is unchanged.
  claim every key: K { not @has(key) or identical(@get(key), (old self).get(key)) }
  claim every key: K {
    (any pair in result.objects { pair.0 == key }) == ((old self).has(key) and not @has(key))
  }

  claim every pair in result.objects { identical((old self).get(pair.0), some(pair.1)) }

  // They're in key order, and so none is returned twice.
  claim every j in 0..result.objects.size {
    every i in 0..j { result.objects[i].0 < result.objects[j].0 }
  }

  @hand_back(none)
}

// Collects and hands back just the objects whose keys are in a span. Every object outside it stays,
// and like any survivor, keeps what it holds.
pub fn Collector.collect_within(edit self, span: Reference<K>) -> Collected<K, V> {
  claim identical(@roots, old @roots)
  claim result.summary.kept == @count() and result.summary.scanned == result.summary.kept
  claim result.summary.kept + result.summary.freed == (old self).count()
  claim result.summary.freed == result.objects.size
  claim every key: K {
    @has(key) == ((old self).has(key) and (old self).spares(key, span))
  }

  // Nothing outside the span is freed or changed, and nor is anything that an open report needs.
  claim every key: K {
    if not span.contains(key) or (old self).reaches(key) {
      identical(@get(key), (old self).get(key))
    }
  }

  // No survivor loses what it holds, and nothing is kept in the span that no root or survivor
  // names.
  claim every key: K {
    @has(key) == ((old self).has(key) and (not span.contains(key) or @is_named(key)))
  }

  // Objects in the span that only name each other don't keep each other.
  claim every group: Set<K> {
    if (old self).is_cut_off(group) and every key in group { span.contains(key) } {
      every key in group { not @has(key) }
    }
  }

  // Each object is either still stored or returned, and is unchanged.
  claim every key: K { not @has(key) or identical(@get(key), (old self).get(key)) }
  claim every key: K {
    (any pair in result.objects { pair.0 == key }) == ((old self).has(key) and not @has(key))
  }

  claim every pair in result.objects { identical((old self).get(pair.0), some(pair.1)) }

  // They're in key order, and so none is returned twice.
  claim every j in 0..result.objects.size {
    every i in 0..j { result.objects[i].0 < result.objects[j].0 }
  }

  spec before = self
  collected = @hand_back(span)
  proof before.keeps_reaching(before, Start {}, Start { within: span })
  proof before.survivors_are_named(self, span)
  prove every group: Set<K> {
    if (old self).is_cut_off(group) and every key in group { span.contains(key) } {
      every key in group { not (old self).spares(key, span) }
    }
  } by {
    before.never_reaches(group, Start { within: span })
  }

  collected
}
