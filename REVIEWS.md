# Reviews

## 2027-01-09, at 8e26f96
**No bug found.**

### What I tried
All of it ran from separate projects that import the package.
- **Every call against a new, plain model,** in about 14,000 random runs of 120 steps, with room for 1 to 700,000 keys. The steps mixed bulk puts, removes and edits, opening and closing roots, both questions (with the exact chain and its ties), `held_by` and all three collections. Keys were Ints, including the least and the greatest, Texts, records and lists. Root names included an empty one, a NUL, an emoji and two spellings of "é". Every answer agreed.
- **Every call on a tiny store, for 16 more key types,** such as `()`, Bool, i128, Decimal, Moment and Frozen, with values such as NaN, 64 KB arrays, `unique` types and other collectors. Also four tasks that share one collector, and collectors inside `parallel.map`.
- **Speed, on 22 awkward shapes,** mostly of a million objects: chains side by side, layers, sliding and growing ranges, one object with two million references, and keys that differ only in their high bits. No question or collection took over a second, apart from up to 3 s with keys of 195 bytes, or with 20 million objects.
- **Memory.** Collecting 4 million objects down to a fifth took the process from 332 MB to 122 MB. It didn't grow over 300 further periods.
- **An importer's proofs.** A claim of its own about `collect_within`, with its own key type, was proved in 44 s. An importer with no claims was released.

### For the owner to decide
README.md or NOTES.md names each of these, so I don't count them as bugs. None loses data.

1. **`collect_within` can keep entries that no open report needs.** This is the open question in NOTES.md. In the ticket's model, close "Q1". `would_free` gives 10, 50 and 100, and `why_kept(10)` gives no reason, but collecting within 1 to 55 returns only 50. So an archive of that period lacks 10, and neither question says why.
   - If two periods hold each other, archiving one at a time never frees either. Store 1 to 180, where 90 holds 1 to 89 and the key 180, and 180 holds 90 to 179. With no report open, collecting within 1 to 90 and within 91 to 180 frees nothing, however often it's done. `would_free` lists all 180.
2. **Asking `why_kept` about many keys can take minutes,** since each call prepares afresh, even when a root holds the key itself.
   - Among a million objects, 10,000 calls took 0.4 s just after a collection. After one late `put` they took 9.6 s, because each sorts a copy of the key order. At that rate, asking about every key takes 16 minutes, and not 40 s.
   - With a million roots open, each call took 0.4 s, so a thousand would take over 6 minutes.
3. **Each small span costs a trace of the whole model.** Archiving a million objects took 0.3 s as one span, and 8.9 s as 1,000 spans.
