// Compares the collector with a plain version that's written from the spec's words.

import random
import rangegc { Collected, Collector, Object, Reason, Reference, RootAlreadyOpen, Summary }

type Span = (Int, Int)

data Entry { value: Int, spans: List<Span> }

type Model { entries: Map<Int, Entry> = Map(), roots: Map<Text, List<Span>> = Map() }

// An object survives when a root or a surviving object names a span that contains its key. If
// the collection is within a span, so does every object outside that.
fn Model.survivors(self, closing: [Text] = [], within: Span? = none) -> Set<Int> {
  var survivors = Set<Int>()
  var spans = @roots.filter((name, _) => not closing.has(name)).values().flatten()
  for key, entry in @entries {
    if within is some(span) and not holds([span], key) {
      survivors.add(key)
      spans.extend(entry.spans)
    }
  }

  keys = @entries.keys()
  while spans.pop() is some((low, high)) {
    for key in keys {
      if low <= key <= high and not survivors.has(key) {
        survivors.add(key)
        spans.extend(@entries.get(key)?.spans else panic("the key is one of the entries'"))
      }
    }
  }

  survivors
}

fn holds(spans: [Span], key: Int) -> Bool { spans.any(((low, high)) => low <= key <= high) }

fn rank(reason: Reason<Int>) -> (Int, Text, List<Int>) {
  (reason.chain.size, reason.root, reason.chain)
}

// Returns the best reason for each of the stored keys and one more. It tries every holder of every
// key, again and again, until no reason gets better.
fn Model.reasons(self, extra_key: Int, closing: [Text]) -> Map<Int, Reason<Int>> {
  var best = Map<Int, Reason<Int>>()
  loop {
    var holders = @roots
      .filter((name, _) => not closing.has(name))
      .map((root, spans) => (Reason<Int> { root, chain: [] }, copy spans))
    for key, reason in best {
      if @entries.get(key) is some(entry) and not entry.spans.is_empty() {
        holders.push((Reason { root: reason.root, chain: reason.chain + [key] }, entry.spans))
      }
    }

    var better = Map<Int, Reason<Int>>()
    for key in @entries.keys() + [extra_key] {
      reasons =
        holders.filter_map(((reason, spans)) => if holds(spans, key) { copy reason } else { none })
      if reasons.min_by(rank) is some(reason) { better[key] = reason }
    }

    if better == best { return best }
    best = better
  }
}

// Takes each step in both the collector and the model.
type Both { collector: Collector<Int, Int> = Collector.new(), model: Model = Model {} }

fn references_to(spans: [Span]) -> List<Reference<Int>> {
  spans.map(((low, high)) => Reference.between(low, high))
}

fn Both.put(edit self, key: Int, value: Int, spans: List<Span>) {
  @collector.put(key, value, references_to(spans))
  @model.entries[key] = Entry { value, spans }
}

fn Both.remove(edit self, key: Int) {
  expect @collector.remove(key)?.value == @model.entries.swap_remove(key)?.value
}

fn Both.add_reference(edit self, key: Int, span: Span) {
  if edit @collector.get(key) is some(object) { object.references.append(references_to([span])) }
  if edit @model.entries.get(key) is some(entry) { entry.spans.push(span) }
}

fn Both.read(self, span: Span) {
  (low, high) = span
  keys = @model.entries.keys().filter(key => low <= key <= high).sorted()
  held = @collector.held_by(Reference.between(low, high))
    .map(((key, object)) => (Int(key), object.value))
  expect held == keys.map(key => (key, @model.entries[key].value))
  expect @collector.has(low) == @model.entries.has(low)
  expect @collector.count() == @model.entries.size
}

fn Both.add_root(edit self, name: Text, spans: List<Span>) {
  if @model.roots.has(name) {
    expect @collector.add_root(name, references_to(spans)) fails RootAlreadyOpen { name }
  } else {
    @collector.add_root(name, references_to(spans))
    @model.roots[name] = spans
  }
}

fn Both.remove_root(edit self, name: Text) {
  expect @collector.remove_root(name) == (@model.roots.swap_remove(name) is not none)
}

fn Both.remove_open_root(edit self, pick: Int) {
  if not @model.roots.is_empty() { @remove_root(@model.roots.keys()[pick % @model.roots.size]) }
}

// Returns the names of some open roots, which may repeat.
fn Both.open_roots(self, picks: [u8]) -> List<Text> {
  names = @model.roots.keys()
  if names.is_empty() { [] } else { picks.map(pick => names[Int(pick) % names.size]) }
}

fn Both.ask_what_would_go(self, closing: [Text]) {
  survivors = @model.survivors(closing)
  expect @collector.would_free(closing)
    == @model.entries.keys().filter(key => not survivors.has(key)).sorted()
}

fn Both.ask_why(self, extra_key: Int, closing: [Text]) {
  reasons = @model.reasons(extra_key, closing)
  for key in @model.entries.keys() + [extra_key] {
    expect @collector.why_kept(key, closing) == reasons.get(key)
  }
}

fn Both.collect(edit self, hands_back: Bool, within: Span? = none) {
  survivors = @model.survivors(within: within)
  freed = @model.entries
    .filter((key, _) => not survivors.has(key))
    .map(
      (key, entry) => (key, Object { value: entry.value, references: references_to(entry.spans) })
    )
    .sorted_by(pair => pair.0)
  @model.entries.retain((key, _) => survivors.has(key))

  summary = Summary { kept: survivors.size, freed: freed.size, scanned: survivors.size }
  if within is some((low, high)) {
    expect @collector.collect_within(Reference.between(low, high))
      == Collected { summary, objects: freed }
  } else if hands_back {
    expect @collector.collect_and_return() == Collected { summary, objects: freed }
  } else {
    expect @collector.collect() == summary
  }

  for key, entry in @model.entries {
    expect @collector.get(key) is some(object)
      and object.value == entry.value
      and object.references == references_to(entry.spans)
  }
}

// A copy hands its objects back, and then this one drops them.
fn Both.collect_both_ways(edit self) {
  var other = copy self
  other.collect(hands_back: true)
  @collect(hands_back: false)
}

// With few keys, steps often name the same one.
type SmallKey = Int where 0 <= it < 24
type Width = Int where 0 <= it < 6

type Step =
  | put(SmallKey, u8, List<(SmallKey, Width)>)
  | remove(SmallKey)
  | add_reference(SmallKey, SmallKey, Width)
  | read(SmallKey, SmallKey)
  | add_root(u8, List<(SmallKey, Width)>)
  | remove_root(u8)
  | remove_open_root(u8)
  | ask_what_would_go(List<u8>)
  | ask_why(SmallKey, List<u8>)
  | collect
  | collect_and_return
  | collect_within(SmallKey, SmallKey)

fn spans_of(starts: [(SmallKey, Width)]) -> List<Span> {
  starts.map(((low, width)) => (Int(low), low + width))
}

test "any steps leave the same objects as in the model" (steps: List<Step>) {
  var both = Both {}
  for step in steps {
    match step {
      :put(key, value, starts) => both.put(key, value, spans_of(starts))
      :remove(key) => both.remove(key)
      :add_reference(key, low, width) => both.add_reference(key, (low, low + width))
      :read(a, b) => both.read((min(a, b), max(a, b)))
      :add_root(number, starts) => both.add_root("report {number}", spans_of(starts))
      :remove_root(number) => both.remove_root("report {number}")
      :remove_open_root(pick) => both.remove_open_root(pick)
      :ask_what_would_go(picks) => both.ask_what_would_go(both.open_roots(picks))
      :ask_why(key, picks) => both.ask_why(key, both.open_roots(picks))
      :collect => both.collect(hands_back: false)
      :collect_and_return => both.collect(hands_back: true)
      :collect_within(a, b) => both.collect(hands_back: true, within: (min(a, b), max(a, b)))
    }
  }

  both.collect_both_ways()
}

// Returns a span that may start before the first key or end after the last.
fn random_span(edit rng: random.Rng, key_limit: Int, max_width: Int) -> Span {
  low = rng.below(key_limit + max_width) - max_width
  (low, low + rng.below(max_width + 1))
}

// Generated steps seldom make long chains, or ties between them. Here objects hold keys near their
// own, so both are common.
test "each reason is the best one" (seed: u64) {
  var rng = random.new(seed), both = Both {}
  for _ in 0..40 {
    key = rng.below(40)
    spans = List.filled_by(rng.below(4), _ => {
      (low, high) = random_span(edit rng, 12, 3)
      (key + low - 5, key + high - 5)
    })

    both.put(key, 0, spans)
  }

  for _ in 0..4 {
    both.add_root("{rng.below(20)}", [random_span(edit rng, 40, 3)])
  }

  both.ask_why(rng.below(40), both.open_roots(List.filled_by(rng.below(3), _ => u8(rng.below(4)))))
}

// Generated steps seldom store more than a block of objects. Here an object's references hold about
// one other object on average, so chains are long, and yet a good part of the store is freed.
test "a large store agrees with the model while it changes" {
  max_width = each(1, 8, 100, 600)
  var rng = random.new(u64(max_width + each(0, 1, 2))), both = Both {}
  key_limit = 4000
  for round in 0..3 {
    for value in 0..1200 {
      var spans = List<Span>()
      if rng.below(max_width) < 6 { spans.push(random_span(edit rng, key_limit, max_width)) }
      both.put(rng.below(key_limit), value, spans)
      if value % 10 == 0 { both.remove(rng.below(key_limit)) }
      if value % 50 == 0 {
        both.add_reference(rng.below(key_limit), random_span(edit rng, key_limit, 1))
      }

      if value % 150 == 0 { both.read(random_span(edit rng, key_limit, key_limit)) }
    }

    for number in 0..1 + 200 / max_width {
      both.add_root("report {round}.{number}", [random_span(edit rng, key_limit, max_width)])
    }

    both.ask_what_would_go(both.open_roots([0, 3, 7]))
    var other = copy both
    other.collect(hands_back: true, within: (round * 1000, round * 1000 + 1999))
    other.read((0, key_limit))
    both.collect_both_ways()
    both.read((0, key_limit))
    both.remove_open_root(rng.below(key_limit))
  }
}
