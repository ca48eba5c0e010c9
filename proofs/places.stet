// Lemmas that tie the places to the keys.

part of order

// The block that has a slot, or -1.
spec fn Order.home_of(self, slot: Int) -> Int {
  opaque

  claim -1 <= result < @blocks.size and (result >= 0) == is_in(@blocks, slot)
  claim if result < 0 {
    @place_of(slot) == -1
  } else {
    any offset, other in @blocks[result].slots {
      other == slot and @place_of(slot) == result * @block_size + offset
    }
  }

  @blocks.find_where(each => each.slots.has(slot)) else -1
}

pub proof fn Order.lays_out(self, keys: [Stored<K>]) {
  require @is_valid(keys)
  claim @is_laid_out(keys.size)

  unfold @is_valid(keys)
  prove every number, block in @blocks {
    every offset, slot in block.slots { @place_of(slot) == number * @block_size + offset }
  } by {
    prove @home_of(slot) >= 0
    removed_in_order(@blocks, @fences, keys, number, offset)
  }

  prove every slot: Int {
    (@place_of(slot) >= 0) == is_in(@blocks, slot) and @place_of(slot) < @blocks.size * @block_size
  } by {
    prove @home_of(slot) < @blocks.size
    multiples_rise(@home_of(slot), @blocks.size, @block_size)
  }
}

proof fn multiples_rise(first: Int, second: Int, step: Int) {
  claim if first < second and step > 0 { first * step + step <= second * step }
}

// A key that belongs in an earlier block is less.
pub proof fn blocks_rise<K: Key + Ordered + Copy + Owned>(
  fences: [K],
  block: Int,
  key: K,
  other_block: Int,
  other: K,
) {
  require are_rising(fences)
  claim if is_between(fences, block, key)
      and is_between(fences, other_block, other)
      and block < other_block {
    key < other
  }
}

proof fn Order.search_finds_place(self, keys: [Stored<K>], search: Search<K>) {
  require @is_valid(keys), @is_home_of(search), search.has_answer(keys)

  spec start = search.block * @block_size + search.offset
  claim start >= 0
  claim every slot, stored in keys {
    place = @place_of(slot)
    place < 0
      or (place < start) == (stored.key < search.key)
        and (place < start + Int(search.is_found)) == (stored.key <= search.key)
  } by {
    prove @home_of(slot) >= 0 and is_between(@fences, @home_of(slot), stored.key)
    blocks_rise(@fences, @home_of(slot), stored.key, search.block, search.key)
    blocks_rise(@fences, search.block, search.key, @home_of(slot), stored.key)
  }
}

// The places are in key order.
pub proof fn Order.places_rise(self, keys: [Stored<K>], other: Int) {
  require @is_valid(keys), 0 <= other < keys.size, @place_of(other) >= 0
  claim every slot, stored in keys {
    place = @place_of(slot)
    place < 0
      or (place < @place_of(other)) == (stored.key < keys[other].key)
        and (place == @place_of(other)) == (slot == other)
  } by {
    @is_in_key_order(keys, slot, other)
    @is_in_key_order(keys, other, slot)
  }
}

proof fn Order.is_in_key_order(self, keys: [Stored<K>], first: Int, second: Int) {
  require @is_valid(keys), 0 <= first < keys.size, 0 <= second < keys.size
  claim if 0 <= @place_of(first) <= @place_of(second) {
    first == second or @place_of(first) < @place_of(second) and keys[first].key < keys[second].key
  }

  if not (0 <= @place_of(first) <= @place_of(second)) { return }
  (low, high) = (@home_of(first), @home_of(second))
  blocks_rise(@fences, low, keys[first].key, high, keys[second].key)
}
