# rangegc

This package stores objects by key, and frees the ones that nothing needs any more. What sets it apart is that one reference can hold every key between two bounds, including objects that are put there later.

It was made for a company's reporting model, where a total refers to everything between two dates. You store the entries and the totals, open a *root* for each report that's in use, and collect. An object survives if a root or a surviving object names its key, or a range that contains it. Collecting stays quick even when a million ranges overlap.

## Storing and collecting
Add the package to a Stet project with `stet add PATH/TO/rangegc local/rangegc`. This program stores two entries and a total, and collects before and after it closes the report.

```stet
import local/rangegc { Collector, Reference }

fn main() {
  var model = Collector<Int, Text>.new()
  model.put(15, "January's rent")
  model.put(200, "July's rent")
  model.put(1000, "first quarter's total", [Reference.between(1, 90)])
  model.add_root("first quarter", [Reference.to(1000)])

  model.put(45, "a late entry")  // The total's range holds this too.
  Console.print("{model.collect().freed}")  // 1, which is July's rent

  model.remove_root("first quarter")
  Console.print("{model.collect().freed}")  // 3
}
```

The entry at 45 is a *late entry*, which is one that's put into a range that's already live. It's protected with no change to the reference.

A key can be of any ordered type that a Map accepts and that borrows nothing, such as an Int, a Text, a date or a tuple of those. If your program has claims of its own, first read [which keys can stop a release](#keys-that-can-stop-a-release). demo/main.stet is a longer example, with dates, which you can run with `stet build demo/main.stet -o tmp/demo && tmp/demo`.

## Closing a report
Before you close a report, you can ask what would go, and why a key would stay. Afterward, you can take the freed objects back to archive them.

```stet
import local/rangegc { Collector, Reference }

fn main() {
  var model = Collector<Int, Text>.new()
  model.put(10, "January's rent")
  model.put(20, "a deposit")
  model.put(100, "first total", [Reference.between(1, 25)])
  model.put(200, "second total", [Reference.between(15, 45)])
  model.add_root("Q1", [Reference.to(100)])
  model.add_root("Q2", [Reference.to(200)])

  Console.print("{model.would_free(["Q1"])}")  // [10, 100]

  // The deposit is in the first total, so why wouldn't it go?
  if model.why_kept(20, ["Q1"]) is some(reason) {
    Console.print("{reason.root} holds it by {reason.chain}")  // Q2 holds it by [200]
  }

  model.remove_root("Q1")
  for (key, object) in model.collect_and_return().objects {
    Console.print("archived {key}: {object.value}")  // January's rent, and then the first total
  }
}
```

Both questions only read the collector, and answer for it as it is now. Their list can be left out, and a name that's listed twice counts once. If a listed name isn't open, they fail with `RootNotOpen`, which gives the first such name.

A chain is the keys of stored objects. The root holds the first, each holds the next, and the last holds the key that you asked about. It's empty if the root holds that key itself. You get the shortest chain. A tie goes to the root whose name sorts first by code points, so "B" comes before "a", and then to the chain with the lesser key where they first differ. You can ask about a key that has no object, to learn whether a late entry there would be safe.

## Collecting one period at a time
`collect_within` collects just the keys in a *span*, which you give as a reference.

```stet
import local/rangegc { Collector, Reference }

fn main() {
  var model = Collector<Int, Text>.new()
  model.put(10, "January's rent")
  model.put(20, "a deposit")
  model.put(90, "first total", [Reference.between(1, 89)])

  // No report holds the new quarter yet.
  model.put(100, "April's rent")
  model.put(110, "the deposit's refund", [Reference.to(20)])

  for (key, object) in model.collect_within(Reference.between(1, 90)).objects {
    Console.print("archived {key}: {object.value}")  // January's rent, and then the first total
  }

  Console.print("{model.would_free()}")  // [20, 100, 110]
}
```

**An object outside the span keeps what it holds inside, even if no open report needs either.** Here the deposit stays because its refund does, so nothing that's still stored loses an entry. In the same way, a closed report's entries stay while its total is stored outside the span. To free them, include the total in the span, or `remove` it first. A cycle inside the span also stays while an object outside holds it.

A span with no objects in it frees nothing. `would_free` and `why_kept` always speak of a collection of the whole model, which can still free what a span left.

## The calls
| Call | What it does |
|-|-|
| `Reference.to(key)` | Names one key. |
| `Reference.between(low, high)` | Names every key from low to high, including both. It fails with `ReversedRange` if low is the greater. |
| `reference.contains(key)` | Says whether a reference names a key. |
| `put(key, value, references)` | Stores an object, and returns the one that it replaces. The references can be left out. |
| `get(key)` | Returns the object, whose `value` and `references` you can change in place. |
| `has(key)`, `count()` | Say whether a key has an object, and how many objects there are. |
| `held_by(reference)` | Iterates over the keys and objects that a reference holds now, in key order. The iterator's type is `Held<K, V>`. |
| `remove(key)` | Takes an object out at once, even if a reference holds it. |
| `add_root(name, references)` | Opens a root, such as a report, which keeps what the references hold alive. If a root of that name is open, it fails with `RootAlreadyOpen`, which gives the name, and changes nothing. |
| `remove_root(name)` | Closes the root of that name, and returns whether it was open. What it held stays until the next collection. |
| `collect()` | Frees what no root reaches, and returns how many objects it `kept`, `freed` and `scanned`. Nothing is collected until you call it. |
| `would_free(closing)` | Returns the keys, in key order, that a collection of the whole model would free if the listed roots were closed first. That includes objects that nothing holds already. |
| `why_kept(key, closing)` | Returns a `Reason`, which is a `root` that would still hold the key and the `chain` by which it does, or none if no root would. |
| `collect_and_return()` | Collects as `collect` does, and returns a `Collected`. Its `summary` has the same counts, and its `objects` are each freed key with its object, in key order. Values are moved and never duplicated, and none is cleaned up until you let go of it. The list needs [room of its own](#memory). |
| `collect_within(span)` | Collects and hands back only the objects that the span, which is any `Reference`, names. Every object outside it stays, and keeps what it holds. It returns a `Collected`, whose `kept` and `scanned` count all that's still stored, inside the span or outside. |

A root's name is any text, even an empty one. Names are compared exactly, and have nothing to do with keys, even where keys are texts. **Once a root is closed, its name can be used again, and then means the new root.** Each collector has its own roots. A copy starts with the same ones open, and after that neither affects the other.

## Memory
**Handing back needs room for what's handed back, once,** on top of what `collect` needs. Each freed object is moved into the returned list while the collector still has the space that it was in. So a million values that are each an array of 1 KB peak at 1.2 GB if `collect` frees them, and at 2.3 GB if they're all handed back.

The list takes the size of a key, a value and 24 bytes for each object. What a value only points to, such as a Text's bytes or a List's items, isn't moved and needs no more room. Keys are copied.

To need less, hand back one span at a time, or keep each large value in a `Box`. Any collection also uses up to about 100 bytes for each stored object as it works. One that leaves under a quarter of the most objects that there have been moves the survivors to a smaller list, and briefly needs room for those too.

## Speed
A collection's time grows with the number of objects and references, and not with the ranges' lengths. A large collector uses several cores, and gives the same answers on any number of them.

- Collecting a million objects that hold long, overlapping ranges takes about 50 ms. If they form one long chain, it takes under a second.
- `would_free` takes about as long as a collection. So does `collect_within`, however short its span is, since it has to scan every object outside the span.
- `why_kept` pays for the open roots, and for the objects that are no further from a root than the key's holder is.
- The slowest case that we know of is a million short ranges in a random order, where one call can take 2 to 4 seconds.
- You needn't collect to read quickly after late entries, as long as your reads give few of them. With up to about one late entry in five, a pass of short reads takes at most three times as long as usual. **Each late entry that a read gives adds to its time.** In a ledger of a million entries, a read of five that are all late takes about six times as long, or 2 microseconds against 0.3, until the next collection at the latest.

## What's proved
Stet's prover has checked each of these statements for every input, within [the limits that follow them](#where-the-proofs-stop).

**Collecting the whole model**
- A collection keeps exactly the objects that a chain of references reaches from a root, through single keys and through ranges. It frees all the rest, including cycles that no root reaches. That holds whatever was put, removed or edited through `get` before it.
- A new entry that's put in a live range survives a collection that comes straight after it, with no change to the reference. After other changes, the rule above decides.
- A collection adds no object, changes no survivor and changes no root.
- Its `kept` is how many objects are still stored, and `freed` is how many went.
- It scans as many objects as it keeps, and follows as many references as those objects and the roots have. These are counts that the code keeps as it works, so queueing an object or a reference twice would break the proof. Work that's repeated without being counted wouldn't.

**Asking, and handing back**
- What you're told is what happens. If you close the listed roots and collect the whole model, the keys that are freed are exactly those that `would_free` gave, and it gives them once each and in key order. A stored key is one of those just when `why_kept` gives no reason for it.
- `why_kept` gives a reason just when a root that isn't listed reaches the key, whether or not the key has an object. That root is open and isn't listed, and the chain is real, link by link. No other chain from such a root is shorter, or wins a tie by the rules for chains above.
- Both questions fail just when a listed name isn't open, and give the first such name.
- `collect_and_return` keeps the same objects as `collect`, gives the same counts and changes no root. Each object is either still stored or returned once, unchanged, and they're returned in key order.

**Collecting within a span**
- Nothing outside the span is freed or changed, and nor is anything that an open root reaches. No root changes.
- Inside the span, it keeps exactly the objects that a chain of references reaches from a root or from an object outside. So no survivor loses anything that it holds. A cycle that's all in the span is freed unless a root or an object outside reaches it. A cycle that crosses the span's edge stays.
- Each object is either still stored or returned once, unchanged, and they're returned in key order.
- Its `kept` and `scanned` are both how many objects are still stored, and `freed` is how many objects it returns.
- A span that contains every stored key gives the same counts and objects as `collect_and_return`, and leaves the same ones stored.

**Storing and reading**
- A new collector has no objects and no roots.
- `put` stores its object and returns the one that it replaces. `remove` takes out its object and returns it. Neither changes another object or any root, and `count` goes up by one for a new key and down by one for a removed object.
- `has` agrees with `get`, and adding a reference through `get` changes that stored object and no other.
- `held_by` gives exactly the stored keys that the reference names, once each and in key order, each with its own object. That includes keys that were only just put.
- `add_root` fails just when a root of that name is open, and then gives the name and changes nothing. Otherwise it stores its references under that name. `remove_root` closes the root of its name, and says whether it was open. Neither changes another root or any object.
- What a newly opened root's range holds survives a collection that follows another `add_root`, even of the same name, and a `remove_root` of any other name.
- A reference's `contains` is true for exactly its key, or the keys between its bounds, and only reversed bounds are refused.
- Each stored key has just one object.

### Where the proofs stop
- They're about calls that return. They don't show that a call ends, or that it never panics.
- They're checked for each type of key separately, and the next section says which.
- They assume the claims of Stet's standard library, such as those on its Set and its sorts, and that work on several cores gives a plain loop's result.

### Keys that can stop a release
If a claim of yours relies on one of ours, your `stet prove` and `stet release` prove ours again for your types. All that's listed under "What's proved" is proved here for these keys:
- whole numbers, and those with limits, such as `Int where 1 <= it <= 366`
- dates, and a text paired with a date
- lists of texts, lists of dates, and a list of texts paired with a date

We release a program that relies on each call's claims with those keys. The same program was also proved once with texts, a text paired with an Int, `List<Int>`, and a record that has a `where`.

**With other keys the proof can still fail inside this package, and your release is then refused.** The only such kind that we know of is lists inside lists: with `List<List<Text>>`, one program that we tried was proved, and another wasn't. The calls still work, since the code is the same for every type. If it happens, do either of these:
- Use one of the keys above. A list of lists can be one list, with an empty text after each inner list, if none of its own texts is empty.
- Replace your claim with a test. A program whose claims don't rely on ours doesn't have to prove any of them. A `tested claim` also lets the release through, but tests can't check one that uses `reaches`.

## What's only tested
- **Calls end, and don't panic.** Indexes and arithmetic that aren't proved safe are checked at run time. Tests compare the collector with a plain version, on generated steps and on stores of over 100,000 objects, which use several cores.
- **Collections and questions are quick.** The tests fail if a call on a million references takes more than 10 seconds, so by themselves they would miss a slowdown of ten times. They also fail if a much-used collector takes three times as long as a new one, or if `why_kept` takes over a twentieth as long through a tree of totals as it does to search the whole model.
- **A reference scans only the parts of its range that haven't been seen.** What a collection remembers about that is proved never to give a wrong answer, but not to save any time. Besides timing it, tests count the steps that it takes to keep that up to date.
- **Late entries cost little, unless a read gives them.** The tests fail if questions that a root answers itself, or short reads that give few late entries, take three times as long. Their reads give far fewer than one in five, so that figure and the one for five in five are only measured.
- **Opening or closing a root doesn't slow down as more are open.** The test fails if reopening some roots takes three times as long among a million as it does alone. In a large table, a name that isn't in the processor's cache also costs a wait for memory.
- **A copy's roots are its own.** The language ensures that, and no claim repeats it.
- **A freed value's cleanup runs during `collect`.** A value that's handed back isn't copied, and isn't cleaned up until you let go of it.
- **Handing back needs only the memory that's described above.** That's measured for three sizes of value.
- **Names sort by code points, and a key's reason is the same once it's put.** The proof of ties uses the language's own order of texts.

## Working on the package
INTERNALS.md says how the package works, what each folder is for, and how long each case takes. NOTES.md has the rules that a change has to keep.
