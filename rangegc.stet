// A collector for keyed objects, in which one reference can hold every key between two bounds.

pub module

// Names every key from low to high, including both, whether or not an object has that key yet.
pub type Reference<K: Key + Ordered + Copy + Owned> { pub readonly low: K, pub readonly high: K }
  where low <= high

// A range's first bound was greater than its second.
pub data ReversedRange {}

ReversedRange is Shown {
  fn text(self) -> Text { "the range's low bound is greater than its high bound" }
}

// Returns a reference to a single key.
pub fn Reference.to(key: K) -> Reference<K> {
  claim every other: K { result.contains(other) == (other == key) }

  Reference { low: key, high: key }
}

// Returns a reference to every key from low to high, including both. Reversed bounds are refused,
// since reading them as an empty range would silently free what they were meant to hold.
pub fn Reference.between(take low: K, take high: K) -> Reference<K> fails ReversedRange {
  claim fails == (old low > old high)
  claim if succeeds {
    every key: K { result.contains(key) == (old low <= key <= old high) }
  }

  if low > high { fail ReversedRange {} }
  Reference { low, high }
}

pub fn Reference.contains(self, key: K) -> Bool { @low <= key <= @high }
