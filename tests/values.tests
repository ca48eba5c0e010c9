// A collector can hold any value that borrows nothing, even one that can't be copied or that has
// to stay on its thread. These mostly check that such callers compile.

import io
import rangegc { Collector, Reason, Reference }

fn survivors<V: Owned>(take first: V, take second: V) -> Int {
  var collector = Collector<Int, V>.new()
  _ = collector.put(1, first)
  _ = collector.put(2, second)
  collector.add_root("report", [Reference.between(0, 1)])
  _ = (collector.would_free(), collector.why_kept(2))
  collector.collect()
  _ = collector.collect_and_return()
  _ = collector.collect_within(Reference.between(0, 9))
  collector.held_by(Reference.between(0, 9)).count()
}

shared type Counter { count: Int }

port Seats {
  release(seat: Int) within 5s
}

type FakeSeats { released: List<Int> = [] }

FakeSeats is Seats {
  fn release(edit self, seat: Int) -> Seats.release {
    @released.push(seat)
    :ok
  }
}

unique type Hold { seat: Int } cleanup Seats.release(seat)

test "values can be shared, or can hold open files" {
  expect survivors(Counter { count: 1 }, Counter { count: 2 }) == 1
  expect survivors<io.File?>(none, none) == 1
}

test "a freed value's cleanup runs in the collection, and may wait" with Seats = FakeSeats {} {
  var collector = Collector<Int, Hold>.new()
  for seat in [3, 1, 4, 2] { _ = collector.put(seat, Hold { seat }) }
  collector.add_root("report", [Reference.between(2, 3)])
  collector.collect()
  expect Seats.released.sorted() == [1, 4]
}

// A sweep of more than a few objects takes another path, and moves survivors into the gaps.
test "a large collection cleans up each freed value once, and no survivor"
    with Seats = FakeSeats {} {
  var collector = Collector<Int, Hold>.new()
  seats = List.filled_by(200, n => n * 7 % 200)
  for seat in seats { _ = collector.put(seat, Hold { seat }) }
  collector.add_root("report", [Reference.between(50, 149)])
  collector.collect()
  expect Seats.released.sorted() == seats.filter(seat => not (50 <= seat <= 149)).sorted()
  expect collector.count() == 100
}

test "a value that's handed back is cleaned up only when the caller lets go"
    with Seats = FakeSeats {} {
  var collector = Collector<Int, Hold>.new()
  for seat in [3, 1, 2] { _ = collector.put(seat, Hold { seat }) }
  collector.add_root("keep", [Reference.to(2)])
  expect collector.would_free() == [1, 3]
  expect collector.why_kept(2) == Reason { root: "keep", chain: [] }

  var objects = collector.collect_and_return().objects
  expect objects.map(((key, object)) => (key, object.value.seat)) == [(1, 1), (3, 3)]
  expect Seats.released.is_empty()
  objects.clear()
  expect Seats.released.sorted() == [1, 3]
  expect collector.count() == 1
}

test "a large collection hands back each freed value once, and cleans up none"
    with Seats = FakeSeats {} {
  var collector = Collector<Int, Hold>.new()
  seats = List.filled_by(200, n => n * 7 % 200)
  for seat in seats { _ = collector.put(seat, Hold { seat }) }
  collector.add_root("report", [Reference.between(50, 149)])
  freed = seats.filter(seat => not (50 <= seat <= 149)).sorted()

  var objects = collector.collect_and_return().objects
  expect objects.map(pair => pair.1.value.seat) == freed and Seats.released.is_empty()
  objects.clear()
  expect Seats.released.sorted() == freed
  expect collector.count() == 100
}

test "a collection within a span copies no value, and cleans up none" with Seats = FakeSeats {} {
  var collector = Collector<Int, Hold>.new()
  for seat in [3, 1, 4, 2] { _ = collector.put(seat, Hold { seat }) }
  collector.add_root("keep", [Reference.to(2)])

  var objects = collector.collect_within(Reference.between(1, 3)).objects
  expect objects.map(((key, object)) => (key, object.value.seat)) == [(1, 1), (3, 3)]
  expect Seats.released.is_empty()
  objects.clear()
  expect Seats.released.sorted() == [1, 3]
  expect collector.has(2) and collector.has(4)
}

fn kept_without_effects() -> Int uses nothing { survivors(1, 2) }

const kept_at_build_time = kept_without_effects()

test "a collector needs no port, and can be used in a constant" { expect kept_at_build_time == 1 }

test "an iterator can be used twice, and so can a collector's copy" {
  var collector = Collector<Text, Int>.new()
  collector.put("rent", 5)
  before = collector
  held = before.held_by(Reference<Text>.between("a", "z"))
  expect collector.collect().freed == 1
  expect held.count() == 1
  for (key, object) in held { expect key == "rent" and object.value == 5 }
  for (key, _) in held { expect before.has(key) }
}
