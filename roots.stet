// The roots that a trace or a search starts from. Those are all the open ones, unless a question
// has listed some to be closed.

import ./rangegc { Reference, RootNotOpen }

pub type Roots<K: Key + Ordered + Copy + Owned> {
  pub readonly open: read Map<Text, List<Reference<K>>>,
  // Whether the root at each position is listed. With no names there's no list, which saves each
  // collection and most questions an allocation.
  listed: List<Bool>?,
  // The names that are listed, which is all that other modules' proofs know about that.
  pub readonly closing: ProofOnly<List<Text>>,
}
  claim if @listed is some(listed) {
    are_listed(listed, @open, @closing)
  } else {
    @closing.is_empty()
  }

pub fn Roots.all(open: Map<Text, List<Reference<K>>>) -> Roots<K> {
  from open
  claim identical(result.open, open) and result.closing.is_empty()

  Roots { open, listed: none, closing: proof_only([]) }
}

// A name that isn't open is refused, since a mistyped one would make it seem that nothing would go.
pub fn Roots.without(open: Map<Text, List<Reference<K>>>, closing: [Text]) -> Roots<K>
    fails RootNotOpen {
  from open
  spec first_missing = closing.find_where(name => not open.has(name))
  claim fails == (first_missing is not none)
  claim if fails RootNotOpen(error) { first_missing is some(at) and error.name == closing[at] }
  claim if succeeds { identical(result.open, open) and result.closing == closing }

  if closing.is_empty() { return Roots.all(open) }
  var listed = List.filled(open.size, false)
  for done, name in closing {
    invariant are_listed(listed, open, closing[..done])
    invariant every earlier in closing[..done] { open.has(earlier) }

    at = open.position(name) else fail RootNotOpen { name }
    listed[at] = true
  }

  Roots { open, listed, closing: proof_only(closing) }
}

// Whether the root at this position is listed.
pub inline fn Roots.is_listed(self, at: Int) -> Bool {
  require 0 <= at < @open.size
  claim result == @leaves_out(at)

  @listed is some(listed) and listed[at]
}

// Whether there's a root at this position, and its name is listed.
pub spec fn Roots.leaves_out(self, at: Int) -> Bool {
  @open.keys().get(at) is some(name) and @closing.has(name)
}

// Whether a root's position is true just when its name is listed.
spec fn are_listed<K: Key + Ordered + Copy + Owned>(
  listed: [Bool],
  open: Map<Text, List<Reference<K>>>,
  closing: [Text],
) -> Bool {
  listed.size == open.size and every at, name in open.keys() { listed[at] == closing.has(name) }
}
