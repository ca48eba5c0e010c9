# Notes

## Open questions about the spec
None.

## Rules that must always hold
1. Nothing that's needed is freed. An object survives if a root or a surviving object names its key, or a range that contains it. That protects a late entry, which is one that's put into a live range, with no change to the reference.
2. Every other object is freed by the next collection of the whole model, or of a span that contains its key. Objects that only name each other don't keep each other, but rule 3 can still keep them.
3. A collection within a span frees and changes nothing outside it. Those objects survive, so by rule 1 they keep what they hold, even if no report needs them. So a cycle that's all inside the span stays if an object outside holds it, and a cycle that crosses the span's edge always stays.
4. No object is scanned twice in one collection, however many references hold it.
5. A collection never changes a survivor's key, value or references. One that hands objects back loses nothing, with or without a span: each object is either still stored or returned once, unchanged.
6. Opening or closing a report affects the root with that name in that collector, and no other, whatever copies or other collectors there are. Opening one never changes or closes one that's already open.
7. A range includes both of its bounds, and reversed bounds are refused.
8. What a caller is told is what happens. Closing the listed reports and collecting the whole model frees exactly the keys that were said to go, and those are exactly the stored keys that had no reason to stay. Every chain that a caller is given is real, link by link.
9. Reading a range, and asking what would go or why a key stays, only read the collector. If a listed report isn't open, the question fails.
10. Every kind of collection, and both questions, stay quick when a million references overlap heavily, and with a million reports open. Their time doesn't grow with the lengths of the ranges or of the span, though a short span may cost a whole trace.
11. Asking why a key stays doesn't visit objects that are further from a root than the key's holder is, with or without late entries. It may take longer as more reports are open.
12. With no need to collect, late entries make a question that a report answers itself take three times as long at most. The same goes for a pass of short reads that give few late entries, which is up to about one in five. Each late entry that a read gives adds to its time, so a read of five entries that are all late takes about six times as long.
13. Handing back needs room for what's handed back once, and not twice.
14. With dates, or a name and a date, an importer can rely on whatever is proved of a single call for whole numbers. README.md names any kind of key that's known to stop a release, and says what to do instead.

## Other rules
- A reference to a key that has no object is allowed. It holds nothing until an object is put there.
- Replacing an object with `put` replaces its references too.
- An object that nothing holds can still be read until a collection frees it, and a reference that's added before then saves it.
- A plain collection drops the values that it frees before it returns, on the caller's thread, in no particular order. One that hands them back drops none.
- A value may be anything that borrows nothing and can be dropped, even an open file or one whose cleanup waits. A `must finish` type doesn't compile.
- A collector gives back most of its objects' memory once it's down to a quarter of its peak. It keeps about 80 bytes for each root that it has had open at one time, and a few for each object.
