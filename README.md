# rangegc

A collector for keyed objects, in which one reference can hold every key between two bounds, including objects that are put there later. It stores objects in key order, traces from the roots that are still open, and frees whatever they don't reach.

Add it to a Stet project with `stet add PATH/TO/rangegc local/rangegc`, and then:

```stet
import local/rangegc { Collector, Reference }

fn main() {
  var model = Collector<Int, Text>.new()
  model.put(15, "January's rent")
  model.put(200, "July's rent")
  model.put(1000, "first quarter's total", [Reference.between(1, 90)])
  model.add_root("first quarter", [Reference.to(1000)])

  model.put(45, "a late entry")  // The total's range holds this too.
  Console.print("{model.collect().freed}")  // 1, which is July's rent

  model.remove_root("first quarter")
  Console.print("{model.collect().freed}")  // 3
}
```

A key can be of any ordered type that a Map accepts and that borrows nothing, such as an Int, a Text, a date or a tuple of those. demo/main.stet is a longer example, with dates. To run it: `stet build demo/main.stet -o tmp/demo && tmp/demo`.

| Call | What it does |
|-|-|
| `Reference.to(key)` | Names one key. |
| `Reference.between(low, high)` | Names every key from low to high, including both. It fails with `ReversedRange` if low is the greater. |
| `reference.contains(key)` | Says whether a reference names a key. |
| `put(key, value, references)` | Stores an object, and returns the one that it replaces. The references can be left out. |
| `get(key)` | Returns the object, whose `value` and `references` you can change in place. |
| `has(key)`, `count()` | Say whether a key has an object, and how many objects there are. |
| `held_by(reference)` | Iterates over the keys and objects that a reference holds now, in key order. The iterator's type is `Held<K, V>`. |
| `remove(key)` | Takes an object out at once, even if a reference holds it. |
| `add_root(name, references)` | Opens a root, such as a report, which keeps what the references hold alive. If a root of that name is open, it fails with `RootAlreadyOpen`, which gives the name, and changes nothing. |
| `remove_root(name)` | Closes the root of that name, and returns whether it was open. What it held stays until the next collection. |
| `collect()` | Frees what no root reaches, and returns how many objects it `kept`, `freed` and `scanned`. Nothing is collected until you call it. |
| `would_free(closing)` | Returns the keys, in key order, that a collection of the whole model would free if the listed roots were closed first. That includes objects that nothing holds already. |
| `why_kept(key, closing)` | Returns a `Reason`, which is a `root` that would still hold the key and the `chain` by which it does, or none if no root would. |
| `collect_and_return()` | Collects as `collect` does, and returns a `Collected`. Its `summary` has the same counts, and its `objects` are each freed key with its object, in key order. Values are moved and never duplicated, and none is cleaned up until you let go of it. The list needs room of its own (see Memory). |
| `collect_within(span)` | Collects and hands back only the objects that the span, which is any `Reference`, names. Every object outside it stays, and keeps what it holds. It returns a `Collected`, whose `kept` and `scanned` count all that's still stored, inside the span or outside. |

A root's name is any text, even an empty one. Names are compared exactly, and have nothing to do with keys, even where keys are texts. **Once a root is closed, its name can be used again, and then means the new root.** Each collector has its own roots. A copy starts with the same ones open, and after that neither affects the other.

## A quarter's end
```stet
import local/rangegc { Collector, Reference }

fn main() {
  var model = Collector<Int, Text>.new()
  model.put(10, "January's rent")
  model.put(20, "a deposit")
  model.put(100, "first total", [Reference.between(1, 25)])
  model.put(200, "second total", [Reference.between(15, 45)])
  model.add_root("Q1", [Reference.to(100)])
  model.add_root("Q2", [Reference.to(200)])

  Console.print("{model.would_free(["Q1"])}")  // [10, 100]

  // The deposit is in the first total, so why wouldn't it go?
  if model.why_kept(20, ["Q1"]) is some(reason) {
    Console.print("{reason.root} holds it by {reason.chain}")  // Q2 holds it by [200]
  }

  model.remove_root("Q1")
  for (key, object) in model.collect_and_return().objects {
    Console.print("archived {key}: {object.value}")  // January's rent, and then the first total
  }
}
```

Both questions only read the collector, and answer for it as it is now. Their list can be left out, and a name that's listed twice counts once. If a listed name isn't open, they fail with `RootNotOpen`, which gives the first such name.

A chain is the keys of stored objects. The root holds the first, each holds the next, and the last holds the key that you asked about. It's empty if the root holds that key itself. You get the shortest chain. A tie goes to the root whose name sorts first by code points, so "B" comes before "a", and then to the chain with the lesser key where they first differ. You can ask about a key that has no object, to learn whether a late entry there would be safe.

## One period at a time
```stet
import local/rangegc { Collector, Reference }

fn main() {
  var model = Collector<Int, Text>.new()
  model.put(10, "January's rent")
  model.put(20, "a deposit")
  model.put(90, "first total", [Reference.between(1, 89)])

  // No report holds the new quarter yet.
  model.put(100, "April's rent")
  model.put(110, "the deposit's refund", [Reference.to(20)])

  for (key, object) in model.collect_within(Reference.between(1, 90)).objects {
    Console.print("archived {key}: {object.value}")  // January's rent, and then the first total
  }

  Console.print("{model.would_free()}")  // [20, 100, 110]
}
```

**An object outside the span keeps what it holds inside, even if no open report needs either.** Here the deposit stays because its refund does, so nothing that's still stored loses an entry. In the same way, a closed report's entries stay while its total is stored outside the span. To free them, include the total in the span, or `remove` it first.

A span with no objects in it frees nothing. `would_free` and `why_kept` always speak of a collection of the whole model, which can still free what a span left.

## Speed
Objects stay in the order that they arrived, and a hash table finds them (keys.stet). Their key order is kept beside them, and new keys join it in batches (order.stet and arrivals.stet). A collection remembers which spans of that order it has covered (coverage.stet). It scans a sample of the objects first, which finds nearly all of the long spans (covered_ranges.stet). It then scans the rest in memory order, and a reference that's inside a span usually costs two comparisons (scanner.stet). So the time grows with the number of objects and references, and not with the ranges' lengths. A large store sorts and collects on several cores, and gives the same answers on any number.

test/life.stet times the whole life of a reporting model: a million objects and a million references, and then 40 rounds of 20,000 puts, 20,000 gets, 100 range reads and a collection. These times are from a busy machine, where they vary by a third.

| Keys | Four cores | One core | Peak memory |
|-|-:|-:|-:|
| Ints | 1.5 s | 1.7 s | 109 MB |
| An account's name and a date | 3.3 s | 5.2 s | 281 MB |

test/million.stet times these first collections, each of a million objects and about a million references. Keys are Ints unless it says otherwise.

| References | Time |
|-|-:|
| Long random ranges, held by objects or by a million roots | 35 to 55 ms |
| Random ranges inside 100 separate spans | 45 ms |
| Long random ranges of Text keys | 60 ms |
| Single keys in a random order | 120 ms |
| One chain of single keys, or of ranges that each reach a little further than the last | 800 ms |

A chain is slow because each step waits for memory alone. test/uses.stet times tiny collectors and other uses.

Up to 1,023 late entries can be waiting for their batch. They're kept in small groups by key (groups.stet), so `held_by` only looks at those near its range, and you needn't collect to read quickly. Each waiting entry that a read gives costs one more search of the store.

`would_free` is a collection's trace without its sweep. `why_kept` has a search of its own, which goes breadth first on one core, and stops as soon as it comes to something that holds the key (chains.stet and finder.stet). So it pays for the open roots, and for the objects whose chains are no longer than that holder's. If keys are waiting for their batch, `would_free` first sorts a copy of the key order, and `why_kept` sorts just those keys, unless a root holds the key itself.

test/ledger.stet times a ledger of a million entries, keyed by an account's name and a date.

| Calls | Just after a collection | After late entries |
|-|-:|-:|
| A million `held_by` reads of five entries | 0.45 s | 0.65 s |
| 10,000 `why_kept` questions that a root answers | 0.5 ms | 0.5 ms |
| 1,000 `why_kept` questions, each through one of 1,000 totals | 40 ms | 65 ms |

test/closing.stet times the worst cases, on a million objects. There `why_kept` has to follow every reference, and `collect_and_return` hands back all or nearly all of the objects.

| References | `would_free` | `why_kept` | `collect_and_return` |
|-|-:|-:|-:|
| Long random ranges | 10 ms | 40 ms | 100 ms |
| Long random ranges of Text keys | 20 to 90 ms | 230 ms | 220 ms |
| Long random ranges, held by a million roots | 20 ms, or 70 with a million listed | 130 ms | 100 ms |
| One chain of single keys, or of ranges that each reach one key further | 700 ms | 500 to 650 ms | 110 ms |

The slowest case that we know of is a million short ranges in a random order, since each needs a search of the store. `why_kept` then takes 2 to 2.5 s, or about 4 s with keys of a Text and an Int. If those ranges form one chain, a collection and `would_free` take about as long.

`collect_within` has to scan every object outside its span, so a short span costs about as much as a whole collection's trace. In test/closing.stet it takes 5 to 60 ms where a million ranges overlap heavily, for a span of one key or of nearly all, and 450 to 700 ms where the span holds one long chain.

## Memory
**Handing back needs room for what's handed back, once,** on top of what `collect` needs. Each freed object is moved into the returned list while the collector still has the space that it was in. That list takes the size of a key, a value and 24 bytes for each object. What a value only points to, such as a Text's bytes or a List's items, isn't moved and needs no more room. Keys are copied.

| A million values, each an array of 1 KB | Peak memory |
|-|-:|
| Stored, and then freed by `collect` | 1.2 GB |
| A tenth handed back | 1.3 GB |
| Half handed back | 1.7 GB |
| All handed back, with or without a span | 2.3 GB |

To need less, hand back one span at a time, or keep each large value in a `Box`. Any collection also uses up to about 100 bytes for each stored object as it works. One that leaves under a quarter of the most objects that there have been moves the survivors to a smaller list, and briefly needs room for those too.

## What's proved
**Collecting the whole model**
- A collection keeps exactly the objects that a chain of references reaches from a root, through single keys and through ranges. It frees all the rest, including objects that only name each other. That holds whatever was put, removed or edited through `get` before it.
- An entry that's put in a live range survives a collection that comes straight after it, with no change to the reference. After other changes, the rule above decides.
- A collection adds no object, changes no survivor and changes no root.
- Its `kept` is how many objects are still stored, and `freed` is how many went.
- It scans as many objects as it keeps, and follows as many references as those objects and the roots have. These are counts that the code keeps as it works, so queueing an object or a reference twice would break the proof. Work that's repeated without being counted wouldn't.

**Asking, and handing back**
- What you're told is what happens. If you close the listed roots and collect the whole model, the keys that are freed are exactly those that `would_free` gave, and it gives them once each and in key order. A stored key is one of those just when `why_kept` gives no reason for it.
- `why_kept` gives a reason just when a root that isn't listed reaches the key, whether or not the key has an object. That root is open and isn't listed, and the chain is real, link by link. No other chain from such a root is shorter, or wins a tie by the rules above.
- Both questions fail just when a listed name isn't open, and give the first such name.
- `collect_and_return` keeps the same objects as `collect`, gives the same counts and changes no root. Each object is either still stored or returned once, unchanged, and they're returned in key order.

**Collecting within a span**
- Nothing outside the span is freed or changed, and nor is anything that an open root reaches. No root changes.
- Inside the span, it keeps exactly the objects that a chain of references reaches from a root or from an object outside. So no survivor loses anything that it holds. Objects that only name each other are freed if they're all in the span, but a cycle that crosses its edge stays.
- Each object is either still stored or returned once, unchanged, and they're returned in key order.
- Its `kept` and `scanned` are both how many objects are still stored, and `freed` is how many objects it returns.
- A span that contains every stored key gives the same counts and objects as `collect_and_return`, and leaves the same ones stored.

**Storing and reading**
- A new collector has no objects and no roots.
- `put` stores its object and returns the one that it replaces. `remove` takes out its object and returns it. Neither changes another object or any root, and `count` goes up by one for a new key and down by one for a removed object.
- `has` agrees with `get`, and adding a reference through `get` changes that stored object and no other.
- `held_by` gives exactly the stored keys that the reference names, once each and in key order, each with its own object. That includes keys that are still waiting for their batch.
- `add_root` fails just when a root of that name is open, and then gives the name and changes nothing. Otherwise it stores its references under that name. `remove_root` closes the root of its name, and says whether it was open. Neither changes another root or any object.
- What a newly opened root's range holds survives a collection that follows another `add_root`, even of the same name, and a `remove_root` of any other name.
- A reference's `contains` is true for exactly its key, or the keys between its bounds, and only reversed bounds are refused.
- Each stored key has just one object, and is either in its place in the key order or waiting for its batch.

The claims are in rangegc.stet, and those that take several calls are in proved.stet. The count of references is claimed in tracer.stet, and a store's validity in store.stet. proofs/ has most of the lemmas.

### Where the proofs stop
- They're about calls that return. They don't show that a call ends, or that it never panics.
- They're checked for each key type separately. The next section says which.
- They assume the claims of Stet's standard library, such as those on its Set and its sorts, and that work on several cores gives a plain loop's result.

### Relying on a claim with your own keys
If a claim of yours relies on one of ours, your `stet prove` and `stet release` prove ours again for your types. All that's listed above, including the rules that take several calls, is proved here for these keys:
- whole numbers, and those with limits, such as `Int where 1 <= it <= 366`
- dates, and a text paired with a date
- lists of texts, lists of dates, and a list of texts paired with a date

slow/importers.sh releases programs that rely on each call's claims with those keys. The same program was also proved once with texts, a text paired with an Int, `List<Int>`, and a record that has a `where`.

**With other keys the proof can still fail inside this package, and your release is then refused.** The only such kind that we know of is lists inside lists: with `List<List<Text>>`, one program that we tried was proved, and another wasn't. The calls still work, since the code is the same for every type. If it happens, do either of these:
- Use one of the keys above. A list of lists can be one list, with an empty text after each inner list, if none of its own texts is empty.
- Replace your claim with a test. A program whose claims don't rely on ours doesn't have to prove any of them. A `tested claim` also lets the release through, but tests can't check one that uses `reaches`.

## What's only tested
- **That calls end and don't panic.** Indexes and arithmetic that aren't proved safe are checked at run time. tests/model.tests compares the collector with a plain version, on generated steps and on stores of thousands of objects. test/agree.stet does so on stores of over 100,000, which use several cores.
- **Speed, and that a reference scans only the parts of its range that haven't been seen.** test/million.stet fails if a collection of a million references takes more than 10 seconds, so by itself it would miss a slowdown of ten times. test/history.stet fails if a much-used collector takes three times as long as a new one. The remembered spans and guesses are proved never to give a wrong answer, but not to save any time.
- **That a collection doesn't work out its covered spans too often.** tracer.tests counts those steps and doesn't time them, so a slow or busy machine gives the same result. It fails above 32 steps for each reference, on a million ranges that each reach one key further, on ranges that advance three keys at a time, and on thousands of short spans that never join. The first takes 16. Without the line in covered_ranges.stet that adds to `found.cost`, it takes over 1,000 and runs about six times slower, and all three fail. A slowdown in other work isn't counted.
- **That opening or closing a root doesn't slow down as more are open.** test/roots.stet fails if reopening some roots takes three times as long among a million as it does alone. Names are in a hash table, so in a large one a name that the cache doesn't hold also costs a wait for memory.
- **That a copy's roots are its own,** which the language ensures, and no claim repeats. tests/roots.tests opens, closes and copies at random in three collectors.
- **That a freed value's cleanup runs during `collect`,** and that one which is handed back isn't copied, or cleaned up until the caller lets go of it (tests/values.tests).
- **The speed of the two questions and of handing back, with or without a span.** test/closing.stet fails only if a call takes more than 10 seconds. test/reasons.stet fails if a question through a tree of totals takes over a twentieth as long as a search of the whole model.
- **That late entries don't slow down short reads, or questions that a root answers.** test/ledger.stet, test/late.stet and test/reasons.stet fail if those take three times as long.
- **The memory that handing back needs.** test/memory.sh measures it for three sizes of value.
- **That names sort by code points, and that a key's reason is the same once it's put** (tests/closing.tests). The proof of ties uses the language's own order of texts.
