# Notes

## Open questions about the spec
None.

## Rules that must always hold
1. Nothing that an open report needs is freed: an object survives if a root or a surviving object names its key, or a range that contains it.
2. Every other object is freed by the next collection of the whole model, or of a span that contains its key.
3. No object is scanned twice in one collection, however many references hold it.
4. An entry that's inserted into a live range is protected, with no change to the reference.
5. A collection never changes a survivor's key, value or references.
6. A collection stays quick when a million references overlap heavily.
7. Closing a report lets go of the root with that name in that collector, and of no other, whatever copies or other collectors there are.
8. Opening a report never changes or closes one that's already open.
9. A range includes both of its bounds.
10. Reversed bounds are refused.
11. Objects that only name each other, and that no root reaches, are freed. A collection within a span frees them if they're all inside it.
12. What a caller is told is what happens. Closing the listed reports and collecting the whole model frees exactly the keys that were said to go, and those are exactly the stored keys that had no reason to stay.
13. Every chain that a caller is given is real, link by link.
14. Collecting and handing back loses nothing, with or without a span: each object is either still stored or returned once, unchanged.
15. Reading a range, and asking what would go or why a key stays, only read the collector. If a listed report isn't open, the question fails.
16. Both questions and handing back stay quick when a million references overlap heavily, and with a million reports open. Their time doesn't grow with the ranges' lengths.
17. A collection within a span frees and changes nothing outside it. Those objects survive, so by rule 1 they keep what they hold, even if no report needs them.
18. A collection within a span stays quick when a million references overlap heavily, however long the span is. A short span may cost a whole trace.
19. Asking why a key stays doesn't visit objects that are further from a root than the key's holder is, with or without late entries. It may take longer as more reports are open.
20. Late entries make a pass of short reads, and questions that a report answers itself, take three times as long at most, with no need to collect.
21. Handing back needs room for what's handed back once, and not twice.
22. With dates, or a name and a date, an importer can rely on whatever is proved of a single call for whole numbers. README.md names any kind of key that's known to stop a release, and says what to do instead.

## Other rules
- A reference to a key that has no object is allowed. It holds nothing until an object is put there.
- Replacing an object with `put` replaces its references too.
- An object that nothing holds can still be read until a collection frees it, and a reference that's added before then saves it.
- A plain collection drops the values that it frees before it returns, on the caller's thread, in no particular order. One that hands them back drops none.
- A value may be anything that borrows nothing and can be dropped, even an open file or one whose cleanup waits. A `must finish` type doesn't compile.
- A collector gives back most of its objects' memory once it's down to a quarter of its peak. It keeps about 80 bytes for each root that it has had open at one time, and a few for each object.
