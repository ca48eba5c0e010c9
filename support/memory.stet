// Fills a collector with large values, hands some back, and checks them and the peak memory. A
// process only has one peak, so test/memory.sh runs this once for each case.

import random
import rangegc { Collector, Reference }
import unix { Process }
import ./checks { Mistake }

// What a collection may use for its own work, for each stored object.
const work_per_object = 100

// An Int key, and a list of references.
const key_and_references = 32

fn peak_bytes() -> Int {
  :ok(_, _, bytes) = Process.resource_usage() else panic("the host can't measure memory")
  bytes
}

// Each value is its key's bytes, over and over.
fn byte_of(key: Int, at: Int) -> u8 { u8.wrap(key >> (at % 4 * 8)) }

// Stores values of this many bytes at the keys from 0 up to the count, and frees those from `kept`
// on.
fn hand_back<size>(count: Int, kept: Int, is_within: Bool) {
  var keys = List.filled_by(count, key => key), rng = random.new(u64(count + kept))
  rng.shuffle(edit keys)
  var model = Collector<Int, [u8; size]>.new(), value: [u8; size] = [0; size]
  for key in keys {
    for at, edit byte in value { byte = byte_of(key, at) }
    model.put(key, value)
  }

  if kept > 0 { model.add_root("report", [Reference.between(0, kept - 1)]) }
  before = peak_bytes()
  collected = if is_within {
    model.collect_within(Reference.between(0, count - 1))
  } else {
    model.collect_and_return()
  }

  // Like any collection, one that leaves under a quarter moves the survivors to a smaller list.
  moved = count - kept + if kept < count / 4 { kept } else { 0 }
  room = moved * (size + key_and_references)
  peak = peak_bytes()
  Console.print(
    "{count - kept} of {count} values of {size} bytes: {before / 1_000_000} MB, and then {peak / 1_000_000} MB"
  )
  if peak - before > room + room / 10 + count * work_per_object {
    fail Mistake { problem: "it took room for the values more than once" }
  }

  if collected.objects.size != count - kept { fail Mistake { problem: "some values are missing" } }
  for index, (key, object) in collected.objects {
    for at, byte in object.value {
      if key != kept + index or byte != byte_of(key, at) {
        fail Mistake { problem: "the value at {key} is wrong" }
      }
    }
  }
}

fn main() {
  [size, percent_kept, call] = Env.args() else panic("usage: memory SIZE PERCENT_KEPT whole|within")
  percent = percent_kept.to_int() else panic("the percentage is a number")
  is_within = call == "within"
  match size.to_int() {
    some(200) => hand_back<200>(1_000_000, percent * 10_000, is_within)
    some(1024) => hand_back<1024>(1_000_000, percent * 10_000, is_within)
    some(16_384) => hand_back<16_384>(20_000, percent * 200, is_within)
    else => panic("the size is 200, 1024 or 16384")
  }

  if peak_bytes() >= 2_400_000_000 { fail Mistake { problem: "the peak is over 2.4 GB" } }
}
