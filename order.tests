import random

// The keys of a store, and their order.
type Both { keys: Keys<Int> = Keys.new(), order: Order<Int> }

fn Both.add(edit self, key: Int) {
  if @keys.find_or_add(key) is none { @order.add(@keys, @keys.size - 1) }
}

// Checks every rule of the order's fields, and that it has each slot once.
fn Both.check(self) {
  slots = @order.blocks.flat_map(block => block.slots)
  expect (slots + @order.unsorted).sorted() == List.filled_by(@keys.size, slot => slot)
  expect slots.map(slot => Int(@keys.at(slot))).is_sorted()
  expect @order.fences.size == @order.blocks.size - 1
  for number, block in @order.blocks {
    expect block.slots.size < @order.block_size
    expect @order.blocks.size == 1 or not block.slots.is_empty()
    expect block.slots.all(slot => @order.block_of(@keys.at(slot)) == number)
  }
}

type Step = add(u8) | sort

test "any steps keep the slots in order" (steps: List<Step>) {
  var both = Both { order: Order.new(4) }
  for step in steps {
    match step {
      :add(key) => both.add(key)
      :sort => both.order.sort(both.keys)
    }

    both.check()
  }
}

type Arrangement = shuffled | ascending | descending

// With this many blocks, a batch is sorted in several parts.
test "a large store is in order, whichever way its keys arrive" {
  var keys = List.filled_by(3000, key => key), rng = random.new(1)
  match each(Arrangement.all) {
    :shuffled => rng.shuffle(edit keys)
    :ascending => {}
    :descending => keys.reverse()
  }

  var both = Both { order: Order.new(each(4, 7, default_block_size)) }
  for key in keys { both.add(key) }
  both.check()
}
