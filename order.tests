import random

// The keys of a store, and their order.
type Both { keys: Keys<Int> = Keys.new(), order: Order<Int> }

fn Both.add(edit self, key: Int) {
  if @keys.find_or_add(key) is none { @order.add(@keys, @keys.size - 1) }
}

fn Both.remove(edit self, slot: Int) {
  @order.swap_remove(@keys, slot)
  @keys.swap_remove(slot)
}

// Keeps the keys outside a range, and reverses their slots.
fn Both.cut(edit self, low: Int, high: Int) {
  @order.sort(@keys)
  var kept = Keys<Int>.new()
  for slot in reverse 0..@keys.size {
    if not (low <= @keys.at(slot) <= high) { _ = kept.find_or_add(@keys.at(slot)) }
  }

  keys = @keys

  // Only a proof reads the second argument.
  @order.renumber(
    slot => kept.slot_of(keys.at(slot)) else -1,
    proof_only(Renumbering { before: [], after: [], new_slots: [] }),
  )
  @keys = kept
}

fn Both.check_range(self, low: Int, high: Int) {
  var places = @order.places_between(@keys, low, high), found = List<Int>()
  while places.start < places.end {
    (slots, end) = @order.first_run(places)
    found.extend(slots)
    places.start = end
  }

  slots = @order.blocks.flat_map(block => block.slots)
  expect found == slots.filter(slot => low <= @keys.at(slot) <= high)
}

// Checks every rule of the order's fields, and that it has each slot once.
fn Both.check(self) {
  slots = @order.blocks.flat_map(block => block.slots)
  expect (slots + @order.unsorted).sorted() == List.filled_by(@keys.size, slot => slot)
  expect slots.map(slot => Int(@keys.at(slot))).is_sorted()
  expect @order.fences.size == @order.blocks.size - 1
  for number, block in @order.blocks {
    expect block.slots.size < @order.block_size
    expect @order.blocks.size == 1 or not block.slots.is_empty()
    expect block.slots.all(slot => @order.block_of(@keys.at(slot)) == number)
  }
}

type Step = add(List<u8>) | sort | remove(u8) | cut(u8, u8) | read(u8, u8)

test "any steps keep the slots in order" (steps: List<Step>) {
  var both = Both { order: Order.new(4) }
  for step in steps {
    match step {
      :add(keys) => {
        for key in keys { both.add(key) }
      }
      :remove(pick) => {
        if both.keys.size > 0 { both.remove(pick % both.keys.size) }
      }
      :cut(low, high) => both.cut(low, high)
      :read(a, b) => both.check_range(min(a, b), max(a, b))
      :sort => both.order.sort(both.keys)
    }

    both.check()
  }
}

type Arrangement = shuffled | ascending | descending

// With this many blocks, a batch is sorted in several parts.
test "a large store is in order, whichever way its keys arrive" {
  var keys = List.filled_by(3000, key => key), rng = random.new(1)
  match each(Arrangement.all) {
    :shuffled => rng.shuffle(edit keys)
    :ascending => {}
    :descending => keys.reverse()
  }

  var both = Both { order: Order.new(each(4, 7, default_block_size)) }
  for key in keys { both.add(key) }
  both.check()
  both.cut(500, 1999)
  both.check()
  both.check_range(250, 2250)
  while both.keys.size > 0 { both.remove(rng.below(both.keys.size)) }
  both.check()
}

test "labels stay under their limit when they run out" {
  var both = Both { order: Order.new(4) }
  both.order.labels_issued = each(1, Int(Label.max_value()) - 5)
  for key in 0..40 {
    both.add(key)
    expect both.order.blocks.all(block => block.label < both.order.label_limit())
  }
}
