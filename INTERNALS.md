# Inside rangegc

This page is for someone who changes the package. README.md says how to use it, and what's proved and tested.

## Folders
| Folder | What it's for |
|-|-|
| The top | The package's modules. An importer sees only rangegc.stet. Each x.tests has the tests that need to see inside x.stet. |
| proofs/ | Lemmas, which are parts of the modules that they're about. `stet prove` keeps its longer searches in proofs/found/. |
| tests/ | Tests of the public calls, which `stet test` runs. Their shared fixtures are in helpers.tests. |
| test/ | Scripts, which `stet test --scripts` runs. They check what needs an optimized build or another project: speed, memory, several cores and README.md's examples. |
| support/ | What those scripts share or build: timing and failures, collectors of a million objects, and the program whose memory is measured. |
| slow/ | The check of importers' releases, which takes too long for the gate. |
| demo/ | An example program. |

## Words
Each of these has one meaning in the code.

| Word | Meaning |
|-|-|
| slot | A stored key's number. Slots are given out as keys arrive, and say nothing about key order. |
| place | A position in the key order. `Places` is all those from a start up to an end. |
| unsorted | Said of a slot, or its key, that has no place yet because it's waiting for its batch. There are fewer than `max_unsorted`. |
| late entry | A user's word for an entry that's put into a live range. In a large store it's usually unsorted for a while, but the code never asks whether it's late. |
| range | The keys between two bounds, which a `Reference` names. |
| span | The range that a caller collects within. |
| covered | Said of the places that the ranges followed so far hold. `Coverage` has a bit for each place, and `CoveredRanges` has the long runs of them as bounds on keys. |
| open, closed | Said of a root. A question's `closing` *lists* roots to treat as closed, and `Roots` carries that list. |
| self-contained | Said of a set of slots that includes all that its own objects name. |
| take out | To remove freed objects and hand them back. |

## How it works
**The calls.** rangegc.stet has the public types and calls, with their claims, and terms.stet defines the terms that those use. The claims that take several calls are in proved.stet.

**Storing.** Objects stay in the order that they arrived (store.stet), and a hash table finds them (keys.stet). Their key order is kept beside them, and new keys join it in batches (order.stet, arrivals.stet and search.stet). Until then, the unsorted keys are kept in small groups by key (groups.stet).

**Reading.** `held_by` goes through a range's places (pairs.stet), and merges in the range's unsorted slots (unsorted_queue.stet). It only looks at the groups near its range, but each unsorted key that it gives costs one more search of the store.

**Collecting.** A collection marks and then sweeps (collection.stet, tracer.stet and sweep.stet). It remembers which places it has covered (coverage.stet). It scans a sample of the objects first, which finds nearly all of the long covered ranges (covered_ranges.stet). It then scans the rest in memory order. Each object keeps a guess at the covered range that its references were in last time, so a reference that's inside one usually costs two comparisons (scanner.stet).

**Asking.** `would_free` is a collection's trace without its sweep. `why_kept` has a search of its own, which goes breadth first on one core, and stops as soon as it comes to something that holds the key (chains.stet and finder.stet). If any keys are unsorted, `would_free` first sorts a copy of the key order, and `why_kept` sorts just those keys, unless a root holds the key itself.

## Measurements
These times are from a busy machine, where they vary by a third.

test/life.stet times the whole life of a reporting model: a million objects and a million references, and then 40 rounds of 20,000 puts, 20,000 gets, 100 range reads and a collection.

| Keys | Four cores | One core | Peak memory |
|-|-:|-:|-:|
| Ints | 1.5 s | 1.7 s | 109 MB |
| An account's name and a date | 3.3 s | 5.2 s | 281 MB |

test/million.stet times these first collections, each of a million objects and about a million references. Keys are Ints unless it says otherwise.

| References | Time |
|-|-:|
| Long random ranges, held by objects or by a million roots | 35 to 55 ms |
| Random ranges inside 100 separate spans | 45 ms |
| Long random ranges of Text keys | 60 ms |
| Single keys in a random order | 120 ms |
| One chain of single keys, or of ranges that each reach a little further than the last | 800 ms |

A chain is slow because each step waits for memory alone. test/uses.stet times tiny collectors and other uses.

test/ledger.stet times a ledger of a million entries, keyed by an account's name and a date.

| Calls | Just after a collection | After late entries |
|-|-:|-:|
| A million `held_by` reads of five entries | 0.45 s | 0.65 s |
| 10,000 `why_kept` questions that a root answers | 0.5 ms | 0.5 ms |
| 1,000 `why_kept` questions, each through one of 1,000 totals | 40 ms | 65 ms |

test/closing.stet times the worst cases, on a million objects. There `why_kept` has to follow every reference, and `collect_and_return` hands back all or nearly all of the objects.

| References | `would_free` | `why_kept` | `collect_and_return` |
|-|-:|-:|-:|
| Long random ranges | 10 ms | 40 ms | 100 ms |
| Long random ranges of Text keys | 20 to 90 ms | 230 ms | 220 ms |
| Long random ranges, held by a million roots | 20 ms, or 70 with a million listed | 130 ms | 100 ms |
| One chain of single keys, or of ranges that each reach one key further | 700 ms | 500 to 650 ms | 110 ms |

The slowest case that we know of is a million short ranges in a random order, since each needs a search of the store. `why_kept` then takes 2 to 2.5 s, or about 4 s with keys of a Text and an Int. If those ranges form one chain, a collection and `would_free` take about as long.

`collect_within` has to scan every object outside its span, so a short span costs about as much as a whole collection's trace. In test/closing.stet it takes 5 to 60 ms where a million ranges overlap heavily, for a span of one key or of nearly all, and 450 to 700 ms where the span holds one long chain.

support/memory.stet measures the memory of handing back.

| A million values, each an array of 1 KB | Peak memory |
|-|-:|
| Stored, and then freed by `collect` | 1.2 GB |
| A tenth handed back | 1.3 GB |
| Half handed back | 1.7 GB |
| All handed back, with or without a span | 2.3 GB |

tracer.tests counts the steps that a collection spends on finding its covered ranges, so a slow or busy machine gives the same result. It allows 32 for each reference, and a million ranges that each reach one key further take 16. If `CoveredRanges.of` didn't add to its `cost`, they would take over 1,000, and run about six times slower.
