// Fills a collector with large values, hands some back, and checks them and the peak memory. A
// process only has one peak, so test/memory.sh runs this once for each case.

import random
import rangegc { Collector, Reference }
import unix { Process }

data Mistake { problem: Text }

Mistake is Shown {
  fn text(self) -> Text { @problem }
}

fn peak_bytes() -> Int {
  :ok(_, _, bytes) = Process.resource_usage() else panic("the host can't measure memory")
  bytes
}

// Each value is its key's bytes, over and over.
fn byte_of(key: Int, at: Int) -> u8 { u8.wrap(key >> (at % 4 * 8)) }

// Stores values of this many bytes at the keys from 0 up to the count, and frees those from `kept`
// on.
fn hand_back<size>(count: Int, kept: Int, is_within: Bool) {
  var keys = List.filled_by(count, key => key), rng = random.new(u64(count + kept))
  rng.shuffle(edit keys)
  var model = Collector<Int, [u8; size]>.new(), value: [u8; size] = [0; size]
  for key in keys {
    for at, edit byte in value { byte = byte_of(key, at) }
    model.put(key, value)
  }

  if kept > 0 { model.add_root("report", [Reference.between(0, kept - 1)]) }
  collected = if is_within {
    model.collect_within(Reference.between(0, count - 1))
  } else {
    model.collect_and_return()
  }

  if collected.objects.size != count - kept { fail Mistake { problem: "some values are missing" } }
  for index, (key, object) in collected.objects {
    for at, byte in object.value {
      if key != kept + index or byte != byte_of(key, at) {
        fail Mistake { problem: "the value at {key} is wrong" }
      }
    }
  }
}

fn main() {
  hand_back<1024>(1_000_000, 0, Env.args().any(arg => arg == "within"))
  Console.print("peak: {peak_bytes() / 1_000_000} MB")
  if peak_bytes() >= 2_400_000_000 { fail Mistake { problem: "the peak is over 2.4 GB" } }
}
