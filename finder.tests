import random
import ./store { Store }

// With small blocks, a few hundred keys are enough for many long covered ranges, and for some
// unsorted slots.
test "each slot is given once, when it's first named" (seed: u64) {
  var rng = random.new(seed), store = Store<Int, ()>.new(4 + rng.below(13))
  for _ in 0..rng.below(300) { store.put(rng.below(500), ()) }
  max_width = 1 + rng.below(80)
  holders = List.filled_by(60, _ => {
    List.filled_by(rng.below(4), _ => {
      low = rng.below(540) - 40
      Reference.between(low, low + rng.below(max_width))
    })
  })

  var finder = Finder.new(store), left = List.filled_by(store.keys.size, slot => slot)
  for references in holders {
    named = left.filter(slot => references.any(each => each.contains(store.keys.at(slot))))
    expect finder.find_new(references).sorted() == named
    left.retain(slot => not named.has(slot))
  }
}
