// Rules that take several calls. Each function makes the calls as a user would, and exists only to
// be proved. The last ones choose the types of key that all of the claims are proved for.

import time { Date }
import ./rangegc { Collected, Collector, Object, Reason, Reference, Summary }

// A loop over `held_by` sees just the stored keys that the reference names, once each and in key
// order, and each with its own object.
pub fn read_all<K: Key + Ordered + Copy + Owned, V: Copy + Owned>(
  collector: Collector<K, V>,
  reference: Reference<K>,
) -> List<(K, Object<K, V>)> {
  claim every key: K {
    (any pair in result { pair.0 == key }) == (collector.has(key) and reference.contains(key))
  }

  claim every j in 0..result.size {
    every i in 0..j { result[i].0 < result[j].0 }
  }

  claim every pair in result { identical(collector.get(pair.0), some(pair.1)) }

  var pairs = List<(K, Object<K, V>)>()
  for (key, object) in collector.held_by(reference) {
    invariant every other: K {
      is_seen = any pair in pairs { pair.0 == other }
      identical(
        _rest.left_at(other),
        if reference.contains(other) and not is_seen { collector.get(other) } else { none },
      )
    }

    invariant every pair in pairs {
      reference.contains(pair.0)
        and identical(collector.get(pair.0), some(pair.1))
        and every other: K { pair.0 < other or _rest.left_at(other) is none }
    }

    pairs.push((key, object))
  }

  pairs
}

// An entry that's put in a live range is protected, with no change to the range or to its holder.
pub fn put_late_and_collect<K: Key + Ordered + Copy + Owned, V: Owned>(
  edit collector: Collector<K, V>,
  holder: K,
  key: K,
  take value: V,
) {
  spec is_in_live_range = (old collector).reaches(holder)
    and (old collector).get(holder) is some(object)
    and any reference in object.references { reference.contains(key) }
  claim if is_in_live_range and not (old collector).has(key) {
    collector.get(key) is some(entry)
      and identical(entry.value, old value)
      and identical(collector.get(holder), (old collector).get(holder))
  }

  // The key is reached before it has an object, and the put cuts no chain.
  proof collector.reaches_through(holder, key)
  _ = collector.put(key, value)
  collector.collect()
}

// The same, when the range is a root's.
pub fn put_under_root_and_collect<K: Key + Ordered + Copy + Owned, V: Owned>(
  edit collector: Collector<K, V>,
  name: Text,
  range: Reference<K>,
  key: K,
  take value: V,
) {
  claim fails == (old collector).has_root(name)
  claim if succeeds and range.contains(key) {
    collector.get(key) is some(entry) and identical(entry.value, old value)
  }

  collector.add_root(name, [range])
  _ = collector.put(key, value)
  collector.collect()
}

// An open report keeps its entries when another is opened, even under the same name, and when any
// other name is closed.
pub fn open_and_close_others<K: Key + Ordered + Copy + Owned, V: Owned>(
  edit collector: Collector<K, V>,
  name: Text,
  range: Reference<K>,
  opened: Text,
  references: List<Reference<K>>,
  closed: Text,
) {
  claim fails == (old collector).has_root(name)
  claim if succeeds and closed != name {
    every key: K {
      not range.contains(key) or collector.has(key) == (old collector).has(key)
    }
  }

  collector.add_root(name, [range])
  collector.add_root(opened, references) catch _ {}
  collector.remove_root(closed)
  collector.collect()
}

// An edit through `get` changes the stored object, and no other.
pub fn add_reference<K: Key + Ordered + Copy + Owned, V: Owned>(
  edit collector: Collector<K, V>,
  key: K,
  reference: Reference<K>,
) {
  claim if (old collector).get(key) is some(before) {
    collector.get(key) is some(after)
      and after.references == before.references + [reference]
      and identical(after.value, before.value)
  }

  claim every other: K {
    other == key or identical(collector.get(other), (old collector).get(other))
  }

  if edit collector.get(key) is some(object) { object.references.push(reference) }
}

// What a caller is told is what happens. Closing the listed reports and collecting frees just the
// keys that were said to go, and a stored key is one of those just when it had no reason to stay.
pub fn ask_and_close<K: Key + Ordered + Copy + Owned, V: Owned>(
  edit collector: Collector<K, V>,
  closing: [Text],
  asked: K,
) -> (List<K>, Reason<K>?) {
  claim fails == any name in closing { not (old collector).has_root(name) }
  claim if succeeds {
    every key: K {
      result.0.has(key) == ((old collector).has(key) and not collector.has(key))
    }
  }

  claim if succeeds {
    result.0.has(asked) == ((old collector).has(asked) and result.1 is none)
  }

  spec before = collector
  answers = (collector.would_free(closing), collector.why_kept(asked, closing))
  for at, name in closing {
    invariant collector.has_closed(before, closing[..at])

    collector.remove_root(name)
  }

  proof collector.reaches_after_closing(before, closing)
  collector.collect()
  answers
}

// The two ways to collect give the same counts, and leave the same objects.
pub fn collect_both_ways<K: Key + Ordered + Copy + Owned, V: Owned>(
  edit first: Collector<K, V>,
  edit second: Collector<K, V>,
) -> (Summary, Summary) {
  claim if identical(old first, old second) {
    result.0 == result.1 and every key: K { identical(first.get(key), second.get(key)) }
  }

  (first.collect(), second.collect_and_return().summary)
}

// A span that contains every stored key gives just what collecting and handing back does.
pub fn collect_within_everything<K: Key + Ordered + Copy + Owned, V: Owned>(
  edit first: Collector<K, V>,
  edit second: Collector<K, V>,
  span: Reference<K>,
) -> (Collected<K, V>, Collected<K, V>) {
  spec has_every_key = every key: K { span.contains(key) or not (old first).has(key) }
  claim if identical(old first, old second) and has_every_key {
    identical(result.0, result.1) and every key: K { identical(first.get(key), second.get(key)) }
  }

  proof first.spares_only_reached(span)
  (within, whole) = (first.collect_within(span), second.collect_and_return())
  proof if identical(old first, old second) and has_every_key {
    same_members_sorted(within.objects, whole.objects, (a, b) => a.0 < b.0)
  }

  (within, whole)
}

// A claim is proved for each type on its own, and a proof that works for one can fail for another.
// An importer who relied on it couldn't then release. So this makes every call, and uses every
// rule.
fn make_every_call<K: Key + Ordered + Copy + Owned>(
  edit collector: Collector<K, Int>,
  range: Reference<K>,
) {
  (low, high) = (range.low, range.high)
  var other = Collector<K, Int>.new()
  _ = (
    collector.has(low),
    collector.remove(low),
    read_all(collector, Reference.to(low)),
    Reference.between(high, low),
  )
  put_late_and_collect(edit collector, low, high, 0)
  put_under_root_and_collect(edit collector, "first", range, low, 0)
  open_and_close_others(edit collector, "second", range, "third", [], "first")
  add_reference(edit collector, low, range)
  _ = ask_and_close(edit collector, ["first", "second"], low)
  _ = collect_both_ways(edit collector, edit other)
  _ = collect_within_everything(edit collector, edit other, range)
}

pub fn with_ints(edit collector: Collector<Int, Int>, range: Reference<Int>) {
  make_every_call(edit collector, range)
}

pub fn with_dates(edit collector: Collector<Date, Int>, range: Reference<Date>) {
  make_every_call(edit collector, range)
}

pub fn with_names_and_dates(
  edit collector: Collector<(Text, Date), Int>,
  range: Reference<(Text, Date)>,
) {
  make_every_call(edit collector, range)
}

pub type DayOfYear = Int where 1 <= it <= 366

pub fn with_limited_ints(edit collector: Collector<DayOfYear, Int>, range: Reference<DayOfYear>) {
  make_every_call(edit collector, range)
}

pub fn with_paths(edit collector: Collector<List<Text>, Int>, range: Reference<List<Text>>) {
  make_every_call(edit collector, range)
}

pub fn with_paths_and_dates(
  edit collector: Collector<(List<Text>, Date), Int>,
  range: Reference<(List<Text>, Date)>,
) {
  make_every_call(edit collector, range)
}

pub fn with_lists_of_dates(
  edit collector: Collector<List<Date>, Int>,
  range: Reference<List<Date>>,
) {
  make_every_call(edit collector, range)
}
