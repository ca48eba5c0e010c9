// A collector for keyed objects, in which one reference can hold every key between two bounds.

pub module
