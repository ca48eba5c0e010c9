// Rules that take several calls. Each function makes the calls as a user would, and exists only to
// be proved.

import ./rangegc { Collector, Object, Reference }

// A loop over `held_by` sees just the stored keys that the reference names, once each and in key
// order, and each with its own object.
pub fn read_all<K: Key + Ordered + Copy + Owned, V: Copy + Owned>(
  collector: Collector<K, V>,
  reference: Reference<K>,
) -> List<(K, Object<K, V>)> {
  claim every key: K {
    (any pair in result { pair.0 == key }) == (collector.has(key) and reference.contains(key))
  }

  claim every j in 0..result.size {
    every i in 0..j { result[i].0 < result[j].0 }
  }

  claim every pair in result { identical(collector.get(pair.0), some(pair.1)) }

  var pairs = List<(K, Object<K, V>)>()
  for (key, object) in collector.held_by(reference) {
    invariant every other: K {
      is_seen = any pair in pairs { pair.0 == other }
      identical(
        _rest.left_at(other),
        if reference.contains(other) and not is_seen { collector.get(other) } else { none },
      )
    }

    invariant every pair in pairs {
      reference.contains(pair.0)
        and identical(collector.get(pair.0), some(pair.1))
        and every other: K { pair.0 < other or _rest.left_at(other) is none }
    }

    invariant every j in 0..pairs.size {
      every i in 0..j { pairs[i].0 < pairs[j].0 }
    }

    pairs.push((key, object))
  }

  pairs
}
