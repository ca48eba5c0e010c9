# Notes

## Open questions about the spec
- **Should a root be tied to the collector that issued it?** Here it isn't: a root is just a number, counted from 0 in each collector. So `remove_root` with another collector's root can close the wrong report and return true, and the next collection then frees that report's entries. The same happens after going back to a saved copy, as an undo would: the copy issues the later numbers again, so a root from before the undo can close a report that was opened after it. A random id for each root would stop both, but `add_root` would then need the Random port, and couldn't be used in a constant or in code that has no effects. Or callers could name their own roots, such as by a report's id, which changes `add_root` and `remove_root`.
- **Does "between two bounds" include the bounds?** Here it includes both, which errs on the side of keeping an entry.
- **What does a range mean if its first bound is the greater?** Here it's refused when the reference is made. Reading it as empty would silently free the entries that its author meant to hold.
- **Do objects that only name each other survive?** "A surviving object names it" could be read that way, but the spec also says that tracing starts from the open reports. Here they're freed.

## Rules that must always hold
1. Nothing that an open report needs is freed: an object survives if a root or a surviving object names its key, or a range that contains it.
2. Every other object is freed by the next collection.
3. No object is scanned twice in one collection, however many references hold it.
4. An entry that's inserted into a live range is protected, with no change to the reference.
5. A collection never changes a survivor's key, value or references.
6. A collection stays quick when a million references overlap heavily.

## Other rules
- A reference to a key that has no object is allowed. It holds nothing until an object is put there.
- Replacing an object with `put` replaces its references too.
- An object that nothing holds can still be read until the next collection, and a reference that's added before then saves it.
- A collection drops the values that it frees before it returns, on the caller's thread, in no particular order.
- A value may be anything that borrows nothing and can be dropped, even an open file or one whose cleanup waits. A `must finish` type doesn't compile.
- A collector gives back most of its objects' memory once it's down to a quarter of its peak. It keeps about 50 bytes for each root that it has had open at one time, and a few for each object.
