# Reviews

## 2027-01-09, at 8e26f96
**No bug found.**

### What I tried
All of it ran from separate projects that import the package.
- **Every call against a new, plain model,** in about 14,000 random runs of 120 steps, with room for 1 to 700,000 keys. The steps mixed bulk puts, removes and edits, opening and closing roots, both questions (with the exact chain and its ties), `held_by` and all three collections. Keys were Ints, including the least and the greatest, Texts, records and lists. Root names included an empty one, a NUL, an emoji and two spellings of "é". Every answer agreed.
- **Every call on a tiny store, for 16 more key types,** such as `()`, Bool, i128, Decimal, Moment and Frozen, with values such as NaN, 64 KB arrays, `unique` types and other collectors. Also four tasks that share one collector, and collectors inside `parallel.map`.
- **Speed, on 22 awkward shapes,** mostly of a million objects: chains side by side, layers, sliding and growing ranges, one object with two million references, and keys that differ only in their high bits. No question or collection took over a second, apart from up to 3 s with keys of 195 bytes, or with 20 million objects.
- **Memory.** Collecting 4 million objects down to a fifth took the process from 332 MB to 122 MB. It didn't grow over 300 further periods.
- **An importer's proofs.** A claim of its own about `collect_within`, with its own key type, was proved in 44 s. An importer with no claims was released.

### For the owner to decide
README.md or NOTES.md names each of these, so I don't count them as bugs. None loses data.

1. **`collect_within` can keep entries that no open report needs.** This is the open question in NOTES.md. In the ticket's model, close "Q1". `would_free` gives 10, 50 and 100, and `why_kept(10)` gives no reason, but collecting within 1 to 55 returns only 50. So an archive of that period lacks 10, and neither question says why.
   - If two periods hold each other, archiving one at a time never frees either. Store 1 to 180, where 90 holds 1 to 89 and the key 180, and 180 holds 90 to 179. With no report open, collecting within 1 to 90 and within 91 to 180 frees nothing, however often it's done. `would_free` lists all 180.
2. **Asking `why_kept` about many keys can take minutes,** since each call prepares afresh, even when a root holds the key itself.
   - Among a million objects, 10,000 calls took 0.4 s just after a collection. After one late `put` they took 9.6 s, because each sorts a copy of the key order. At that rate, asking about every key takes 16 minutes, and not 40 s.
   - With a million roots open, each call took 0.4 s, so a thousand would take over 6 minutes.
3. **Each small span costs a trace of the whole model.** Archiving a million objects took 0.3 s as one span, and 8.9 s as 1,000 spans.

## 2027-01-09, a second look, at 2e15e0c
**No bug found.** No answer was wrong, and nothing panicked or was lost.

### What I tried
I looked where the first review didn't, again from projects that import the package.
- **Date keys, which the proofs only partly cover.** Every call agreed with a new plain model in 1,260 random runs of 80 steps, with room for 3 to 100,000 keys. Keys were dates, an account's name with a date, Texts on both sides of U+FFFF, and Ints at both ends and around 2^53. 300 of the runs had `STET_CORES=13`.
- **JavaScript and Wasm builds.** Sixty of those runs gave the same answers in each, with keys and root names that UTF-16 would sort the other way.
- **Work that's stopped.** 300 jobs that fill and collect were stopped by a limit on CPU time or memory, and the process stayed at 34 MB. A collection whose deadline passed during its cleanups still ran each one once. Four cores shared one collector, behind a lock and in `shared_state`, where a change that panicked after collecting left no trace.
- **The speed of `put` and `remove`,** with up to 48 million keys, ascending, descending and in 16 streams. A million take about 0.6 s at most. Removing the oldest first slows down in a very large store: 7 s for 16 million, and 40 s for 48 million. A window that slid over 40 million keys didn't slow down, and six patterns of tuple, list and i128 keys didn't upset the hash table.
- **A busy machine.** A million objects in thousands of narrow layers took under a second to collect beside 12 busy loops, in eight processes at once, and with 64 threads on one core.
- **Importers.** A reversed `Reference` can't be forged. `stet prove deps` passes. Importers with date keys and list keys, no claims and `must only panic explicitly` were released. An importer's own claims are the first point below.

### For the owner to decide
README.md names the gaps behind the first two, and promises nothing about the third, so I don't count them as bugs. None loses data.

1. **With date keys, a program that has a claim about `why_kept` can't be released.** README.md says that an importer's `stet prove` checks our claims again for its own types, but not that this can fail. This claim is true, and is proved if `Date` is replaced by `Int`:
   ```stet
   fn is_safe(model: Collector<Date, Int>, key: Date) -> Bool fails RootNotOpen {
     claim if succeeds { result == model.reaches(key) }

     model.why_kept(key) is not none
   }
   ```
   Call it from `main`, and `stet prove`, `stet prove --thorough` and `stet release` all fail inside the package, at chains.stet:23. The program itself runs correctly.
   - `stet prove` fails at the same line for `(Text, Date)`, for `Int where 1 <= it <= 366` and for a record with a `where`. It passes for Text, `(Text, Int)`, u32, Moment, YearMonth and a plain record.
   - With keys of `List<Text>` or `List<Int>`, even a claim about which objects `collect` keeps fails, at proofs/places.stet:64 and 90.
   - With dates, claims about `put`, `remove`, `held_by`, `would_free` and all three collections were proved.
2. **A few late entries make short range reads up to 20 times slower, until the next collection.** Store a million objects keyed by an account's name and a date, and collect. A million `held_by` calls of one to five keys each take 0.7 s. Put 1,000 late entries, and they take 9 to 13 s. With Int keys it's 0.2 s, and then 1.5 to 2 s. Reading never clears the backlog, so a report that adds up a million totals pays that on every pass.
3. **Handing back large values can triple the memory in use.** With a million values that are each an array of 1 KB, all freed, `collect` peaked at 1.1 GB and took 0.3 s. `collect_and_return` peaked at 3.2 GB and took 3.9 s. README.md's "No value is copied" could be read as saying that it needs no room for them.
