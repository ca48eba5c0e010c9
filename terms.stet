// The terms in which the public calls' claims are stated, and the lemmas that an importer's proofs
// can use. None of this is built, and it's written apart from the code that it checks.

part of rangegc

// Whether one of the references names this key, or a range that contains it.
internal spec fn names<K: Key + Ordered + Copy + Owned>(
  references: [Reference<K>],
  key: K,
) -> Bool {
  any reference in references { reference.contains(key) }
}

// Whether a root of this name is open.
pub spec fn Collector.has_root(self, name: Str) -> Bool { @roots.has(name) }

// The first of these names that no open root has.
pub spec fn Collector.first_not_open(self, listed: [Text]) -> Text? {
  at = try listed.find_where(name => not @has_root(name))
  listed[at]
}

// Whether it's the other collector, with just the listed roots closed.
pub spec fn Collector.has_closed(self, before: Collector<K, V>, closing: [Text]) -> Bool {
  identical(@objects, before.objects) and every name: Text {
    @roots.get(name) == if closing.has(name) { none } else { before.roots.get(name) }
  }
}

// How many objects the roots reach.
pub spec fn Collector.count_reached(self) -> Int {
  @objects.keys.list.count(stored => @reaches(stored.key))
}

// Whether a chain of references leads from a root to this key, through stored objects.
pub spec fn Collector.reaches(self, key: K) -> Bool { @reaches_without(key, []) }

// The same, from a root that isn't listed.
pub spec fn Collector.reaches_without(self, key: K, closing: [Text]) -> Bool {
  @reaches_from(key, Start { closing })
}

// Whether a collection within the span spares this key. It does if the key has an object outside
// the span, or a chain of references leads to it from one of those or from a root.
pub spec fn Collector.spares(self, key: K, span: Reference<K>) -> Bool {
  @reaches_from(key, Start { within: span })
}

// Where chains start: at the roots that aren't listed, and at the objects outside the span, if any.
spec data Start<K: Key + Ordered + Copy + Owned> {
  closing: List<Text> = [],
  within: Reference<K>? = none,
}

spec fn Collector.starts_at(self, key: K, start: Start<K>) -> Bool {
  @is_rooted(key, start.closing)
    or start.within is some(span)
      and not span.contains(key)
      and any stored in @objects.keys.list { stored.key == key }
}

spec fn Collector.reaches_from(self, key: K, start: Start<K>) -> Bool {
  opaque
  any length: Length { @reaches_within(key, length.objects, start) }
}

// A chain's length, which has no limit.
spec data Length { objects: Int }

// Whether a chain leads to the key through at most this many objects.
spec fn Collector.reaches_within(self, key: K, objects: Int, start: Start<K>) -> Bool {
  decreases objects

  @starts_at(key, start)
    or objects > 0 and any slot, holder in @objects.keys.list {
      names(@objects.values[slot].references, key)
        and @reaches_within(holder.key, objects - 1, start)
    }
}

// Whether a root that isn't listed names this key, or a range that contains it.
spec fn Collector.is_rooted(self, key: K, closing: [Text]) -> Bool {
  any name, references in @roots { not closing.has(name) and names(references, key) }
}

// Whether any root or a stored object does.
spec fn Collector.is_named(self, key: K) -> Bool {
  @is_rooted(key, []) or any object in @objects.values { names(object.references, key) }
}

// Whether no root names any of these keys, and nor does any object outside the group.
spec fn Collector.is_cut_off(self, group: Set<K>) -> Bool {
  every key in group {
    not @is_rooted(key, []) and every slot, holder in @objects.keys.list {
      group.has(holder.key) or not names(@objects.values[slot].references, key)
    }
  }
}

// Whether the root holds the chain's first object, each holds the next, and the last holds the key.
pub spec fn Collector.is_chain(self, root: Str, chain: [K], key: K) -> Bool {
  decreases chain.size

  last = chain.last() else return @roots.get(root) is some(references) and names(references, key)
  @get(last) is some(object)
    and names(object.references, key)
    and @is_chain(root, chain[..chain.size - 1], last)
}

// Whether it's a chain from a root that isn't listed, and is better than any other.
pub spec fn Collector.is_best(self, root: Str, chain: [K], key: K, closing: [Text]) -> Bool {
  not closing.has(root) and @is_chain(root, chain, key) and every other_root: Text {
    every other: List<K> {
      if not closing.has(other_root) and @is_chain(other_root, other, key) {
        is_at_least_as_good(root, chain, other_root, other)
      }
    }
  }
}

spec fn is_at_least_as_good<K: Key + Ordered + Copy + Owned>(
  root: Str,
  chain: [K],
  other_root: Str,
  other: [K],
) -> Bool {
  root == other_root and chain == other or is_better(root, chain, other_root, other)
}

// Whether it's shorter, or else has the lesser name, or else the lesser key where they first
// differ.
spec fn is_better<K: Key + Ordered + Copy + Owned>(
  root: Str,
  chain: [K],
  other_root: Str,
  other: [K],
) -> Bool {
  if chain.size != other.size { return chain.size < other.size }
  if root != other_root { return root < other_root }
  any at in 0..chain.size {
    chain[at] < other[at] and every same in 0..at { chain[same] == other[same] }
  }
}

// A key is reached if a reached object names it, whether or not it has an object of its own yet.
pub proof fn Collector.reaches_through(self, holder: K, key: K) {
  claim if @reaches(holder) and @get(holder) is some(object) and names(object.references, key) {
    @reaches(key)
  }

  @reaches_by_a_step(key, Start {})
}

// Closing some roots leaves just what the others reach.
pub proof fn Collector.reaches_after_closing(self, before: Collector<K, V>, closing: [Text]) {
  claim if @has_closed(before, closing) {
    every key: K { @reaches(key) == before.reaches_without(key, closing) }
  }

  if not @has_closed(before, closing) { return }

  // Each reaches all that the other does.
  @keeps_reaching(before, Start {}, Start { closing })
  before.keeps_reaching(self, Start { closing }, Start {})
}

// A span that contains every stored key spares just what the roots reach.
pub proof fn Collector.spares_only_reached(self, span: Reference<K>) {
  claim if every key: K { span.contains(key) or not @has(key) } {
    every key: K { @spares(key, span) == @reaches(key) }
  }

  @gets_each_slot()

  if any stored in @objects.keys.list { not span.contains(stored.key) } { return }
  @keeps_reaching(self, Start {}, Start { within: span })
  @keeps_reaching(self, Start { within: span }, Start {})
}
