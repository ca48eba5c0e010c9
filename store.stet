// A map that can be read in key order. The values stay in the order that they arrived, which is
// roughly that of the memory that they own, so a pass over all of them reads memory in sequence.

part pairs, proofs/pairs

import parallel
import ./keys { Keys, Stored, are_ascending, are_strictly_sorted, can_be_sorted, is_transitive }
import ./order { BlockSize, Order, Places, Renumbering, default_block_size }
import ./sweep { Sweep }
import ./unsorted_queue { UnsortedQueue }

// Removing one slot from the order takes about as long as renumbering this many blocks.
const blocks_per_removal = 8

// This many removals are never worth starting another core for.
const few_removals = 16

pub type Store<K: Key + Ordered + Copy + Owned, V: Owned> {
  pub readonly keys: Keys<K>,
  // The value of the key in each slot.
  pub readonly values: List<V>,
  pub readonly order: Order<K>,
  // The most values that it has had since it last gave memory back.
  peak: Size,
}
  claim @values.size == @keys.size and @order.is_valid(@keys.list)

// Tests pass a small block size.
pub fn Store.new(block_size: BlockSize = default_block_size) -> Store<K, V> {
  claim result.values.is_empty()

  Store { keys: Keys.new(), values: [], order: Order.new(block_size), peak: 0 }
}

pub fn Store.get(self, key: K) -> edit V? {
  slot = try @keys.slot_of(key)
  @values[slot]
}

// Stores a value, and returns the one that it replaces, if any.
pub fn Store.put(edit self, take key: K, take value: V) -> ignorable V? {
  if @keys.find_or_add(key) is some(slot) { return replace(edit @values[slot], value) }

  @values.push(value)
  proof @order.lacks_only_the_new(old @keys.list, @keys.list)
  @order.add(@keys, @values.size - 1)
  none
}

pub fn Store.remove(edit self, key: K) -> ignorable V? {
  slot = try @keys.slot_of(key)
  @order.swap_remove(@keys, slot)
  @keys.swap_remove(slot)
  value = @values.swap_remove(slot)
  @release_spare_memory(@values.size + 1)
  value
}

// Gives every slot a place in the order.
pub fn Store.sort(edit self) {
  claim @order.unsorted.is_empty()
    and identical(@keys, old @keys)
    and identical(@values, old @values)

  @order.sort(@keys)
}

// What a store has, with every slot in its place in the order.
pub type View<K: Key + Ordered + Copy + Owned, V: Owned> {
  pub readonly keys: read Keys<K>,
  pub readonly values: [V],
  pub readonly order: read Order<K>,
}
  claim @values.size == @keys.size and @order.is_valid(@keys.list) and @order.unsorted.is_empty()

// Calls a function with a view of the store. A reader can't sort the store's own order, so if any
// slots are unsorted, it sorts a copy.
pub inline fn Store.with_view<K, V, R: Owned>(self, use: fn(View<K, V>) -> R) -> R {
  if @order.unsorted.is_empty() {
    return use(View { keys: @keys, values: @values, order: @order })
  }

  var order = copy @order
  order.sort(@keys)
  use(View { keys: @keys, values: @values, order })
}

// Carries out a sweep, and calls `meanwhile` once. In a large sweep, that's while another core
// removes the keys.
pub fn Store.sweep(edit self, sweep: Sweep, meanwhile: nonblocking fn()) {
  require sweep.kept.size == @values.size
  claim sweep.turns(old @keys.list, @keys.list) and sweep.turns(old @values, @values)

  sweep_keys(edit @keys, edit @order, sweep, meanwhile)
  sweep.apply(edit @values)
  @release_spare_memory(sweep.kept.size)
}

// Carries out a sweep, and returns the keys and values that it takes out, in key order.
pub fn Store.take_out(edit self, sweep: Sweep) -> List<(K, V)> {
  require sweep.kept.size == @values.size
  claim sweep.turns(old @keys.list, @keys.list) and sweep.turns(old @values, @values)
  claim result.size == sweep.freed.size
  claim are_pairs_of(result, old @keys.list, old @values, sweep.kept.flags)
  claim every j in 0..result.size {
    every i in 0..j { result[i].0 < result[j].0 }
  }

  proof sweep.removals_are_freed()
  var pairs = sweep.take_out(@keys, edit @values)
  prove pairs.all_distinct(pair => pair.0)
  prove are_pairs_of(pairs, old @keys.list, old @values, sweep.kept.flags)
  sweep_keys(edit @keys, edit @order, sweep, () => {})
  @release_spare_memory(sweep.kept.size)
  proof can_be_sorted(pairs)
  pairs.sort_by(pair => pair.0)
  proof are_strictly_sorted(pairs)
  pairs
}

// Whether these are the keys and values of just the slots that aren't kept.
pub spec fn are_pairs_of<K: Key + Ordered + Copy + Owned, V: Owned>(
  pairs: [(K, V)],
  keys: [Stored<K>],
  values: [V],
  kept: [Bool],
) -> Bool {
  keys.size == kept.size
    and values.size == kept.size
    and (every slot, flag in kept {
      flag or any pair in pairs { pair.0 == keys[slot].key }
    })
    and every pair in pairs {
      any slot, flag in kept {
        not flag and pair.0 == keys[slot].key and identical(pair.1, values[slot])
      }
    }
}

fn sweep_keys<K: Key + Ordered + Copy + Owned>(
  edit keys: Keys<K>,
  edit order: Order<K>,
  sweep: Sweep,
  meanwhile: nonblocking fn(),
) {
  proved require keys.size == sweep.kept.size and order.is_valid(keys.list)
  claim sweep.turns(old keys.list, keys.list) and order.is_valid(keys.list)

  if sweep.freed.size <= few_removals + order.blocks.size / blocks_per_removal {
    meanwhile()
    for at, slot in sweep.removals {
      invariant sweep.has_begun(at, old keys.list, keys.list) and order.is_valid(keys.list)

      proof sweep.one_removal(at)
      order.swap_remove(keys, slot)
      keys.swap_remove(slot)
    }
  } else {
    order.sort(keys)
    spec renumbering = Renumbering {
      before: keys.list,
      after: sweep.origins.map(origin => keys.list[origin]),
      new_slots: range_list(0, keys.size).map(slot => sweep.destination(slot)),
    }

    order.renumber(slot => sweep.new_slot(slot), proof_only(renumbering))
    _ = parallel.both_complete(meanwhile, () => { remove_keys(edit keys, sweep) })
  }
}

fn remove_keys<K: Key + Ordered + Copy + Owned>(edit keys: Keys<K>, sweep: Sweep) {
  proved require keys.size == sweep.kept.size
  claim sweep.turns(old keys.list, keys.list)

  for at, slot in sweep.removals {
    invariant sweep.has_begun(at, old keys.list, keys.list)

    proof sweep.one_removal(at)
    keys.swap_remove(slot)
  }
}

pub fn Store.value_in(self, slot: Int) -> edit V { @values[slot] }

fn Store.release_spare_memory(edit self, earlier_size: Size) {
  claim identical(@values, old @values) and identical(@keys.list, old @keys.list)

  @peak = max(@peak, earlier_size)
  if @values.size >= @peak / 4 { return }

  @keys.shrink_to_fit()
  @values.shrink_to_fit()
  @peak = @values.size
}
