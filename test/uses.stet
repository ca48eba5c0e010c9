// Times uses that are unlike the reporting model's, so that tuning for one doesn't ruin the others.

import random
import rangegc { Collector, Reference }
import /support/checks { check }

const million = 1_000_000

fn tiny_life() -> Int {
  var collector = Collector<Int, Int>.new()
  for key in 0..10 { collector.put(key * 7 % 10, key) }
  collector.put(20, 0, [Reference.between(2, 5)])
  collector.add_root("report", [Reference.to(20)])
  collector.collect().kept + collector.held_by(Reference.between(0, 3)).count()
}

fn put_all(edit collector: Collector<Int, Int>, keys: [Int]) -> Int {
  for key in keys { collector.put(key, key) }
  collector.count()
}

fn main() {
  var rng = random.new(1), collector = Collector<Int, Int>.new()
  ascending = List.filled_by(million, n => n * 2)
  var shuffled = copy ascending
  rng.shuffle(edit shuffled)
  some_keys = shuffled[..100_000]

  check("100,000 collectors of 11 objects", 700_000, () => some_keys.sum(_ => tiny_life()))
  check("a million puts in ascending order", million, () => put_all(edit collector, ascending))
  check(
    "a million gets in ascending order",
    million,
    () => ascending.count(key => collector.has(key)),
  )
  check("freeing a million objects", million, () => collector.collect().freed)
  check("a million puts in a random order", million, () => put_all(edit collector, shuffled))
  check("100,000 puts, each followed by a read of 3 keys", 300_000, () => {
    some_keys.sum(key => {
      low = min(key, 2 * million - 4)
      collector.put(low + 1, 0)
      collector.held_by(Reference.between(low, low + 2)).count()
    })
  })

  check("100,000 puts, each followed by a read of the first key from there on", 100_000, () => {
    some_keys.count(key => {
      collector.put(-key - 1, 0)
      collector.held_by(Reference.between(-key - 1, million)).first()?.0 == -key - 1
    })
  })

  check("a million removes in a random order", million, () => {
    shuffled.count(key => collector.remove(key) is not none)
  })
}
