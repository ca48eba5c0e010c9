# rangegc

A collector for keyed objects, in which one reference can hold every key between two bounds, including objects that are put there later. It stores objects in key order, traces from the roots that are still open, and frees whatever they don't reach.

Add it to a Stet project with `stet add PATH/TO/rangegc local/rangegc`, and then:

```stet
import local/rangegc { Collector, Reference }

fn main() {
  var model = Collector<Int, Text>.new()
  model.put(15, "January's rent")
  model.put(200, "July's rent")
  model.put(1000, "first quarter's total", [Reference.between(1, 90)])
  report = model.add_root([Reference.to(1000)])

  model.put(45, "a late entry")  // The total's range holds this too.
  Console.print("{model.collect().freed}")  // 1, which is July's rent

  model.remove_root(report)
  Console.print("{model.collect().freed}")  // 3
}
```

A key can be of any ordered type that a Map accepts, such as an Int, a Text, a date or a tuple of those. demo/main.stet is a longer example, with dates. To run it: `stet build demo/main.stet -o tmp/demo && tmp/demo`.

| Call | What it does |
|-|-|
| `Reference.to(key)` | Names one key. |
| `Reference.between(low, high)` | Names every key from low to high, including both. It fails with `ReversedRange` if low is the greater. |
| `reference.contains(key)` | Says whether a reference names a key. |
| `put(key, value, references)` | Stores an object, and returns the one that it replaces. The references can be left out. |
| `get(key)` | Returns the object, whose `value` and `references` you can change in place. |
| `has(key)`, `count()` | Say whether a key has an object, and how many objects there are. |
| `held_by(reference)` | Iterates over the keys and objects that a reference holds now, in key order. |
| `remove(key)` | Takes an object out at once, even if a reference holds it. |
| `add_root(references)` | Keeps what the references hold alive, and returns a `Root`. Use that only with the collector that it came from. |
| `remove_root(root)` | Lets go of a root, and returns false if it had already been removed. |
| `collect()` | Frees what no root reaches, and returns how many objects it `kept`, `freed` and `scanned`. Nothing is collected until you call it. |

## Speed
A collection numbers the objects in key order (tracer.stet), and remembers which spans of them it has covered (coverage.stet). A reference costs at most one search, for its low bound, and then steps over the covered spans to the objects that it's the first to reach. So the time grows with the number of objects and references, and not with the ranges' lengths. While it runs, a collection holds a copy of the keys, about 16 more bytes for each object, and a queue of the objects that are waiting to be scanned.

test/million.stet times these collections, each of a million objects and about a million references, on one core. Keys are Ints unless it says otherwise.

| References | Time |
|-|-:|
| Long random ranges, held by objects or by a million roots | 20 to 40 ms |
| Each range one longer than the last | 60 ms |
| Random ranges inside 100 separate spans | 60 ms |
| Long random ranges of Text keys | 150 ms |
| Single keys in a random order | 130 ms |
| One chain of single keys in a random order | 500 ms |

## What's proved
- A reference's `contains` is true for exactly its key, or the keys between its bounds, and only reversed bounds are refused.
- `put` and `remove` store or take out the object at their key, return the one that was there, and change no other object.
- `add_root` returns a root that isn't in use, and neither it nor `remove_root` changes another root.
- A collection adds no object, and changes no root and no survivor. Its `kept` and `freed` counts are right.

The proofs are checked for Int keys, and for the other key types that the demo and test/million.stet use, in the calls that they make.

## What's only tested
**Which objects a collection keeps is tested, and not proved.** That covers keeping all that a root reaches, freeing all the rest, protecting an entry that's put in a live range, and scanning each object at most once. tests/model.tests compares those with a plain version, on generated steps and on stores of thousands of objects. `held_by`, edits through `get`, that a collection ends, and its speed are also only tested. Indexes and arithmetic that aren't proved safe are checked at run time.
