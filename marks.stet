// A set of slots, with a bit for each.

pub const word_size = 64

pub type Marks {
  // No bit is set from the size on.
  words: List<u64>,
  pub readonly size: Size,
  // Whether each slot is marked, which is all that most proofs need to know.
  pub readonly flags: ProofOnly<List<Bool>>,
}
  claim @flags.size == @size and @words.size == @size.ceil_div(word_size)
  claim are_bits_of(@flags, @words)

// Returns the marks of this many slots, with none of them set.
pub fn Marks.new(size: Size) -> Marks {
  claim result.size == size and every flag in result.flags { not flag }

  Marks {
    words: List.filled(size.ceil_div(word_size), 0),
    size,
    flags: proof_only(range_list(0, size).map(_ => false)),
  }
}

pub fn Marks.has(self, slot: Size) -> Bool {
  claim result == (slot < @size and @flags[slot])

  (@words[slot / word_size] & bit_of(slot)) != 0
}

// Returns the marks of the 64 slots from this one on, which has to start a word.
internal inline fn Marks.word_from(self, first: Int) -> u64 {
  proved require 0 <= first and first % word_size == 0
  claim every slot in first..min(first + word_size, @size) {
    is_set(result, slot - first) == @flags[slot]
  }

  @words[first / word_size]
}

pub fn Marks.add(edit self, slot: Size) {
  require slot < @size
  claim @flags == (old @flags).with_item_at(slot, true)

  @words[slot / word_size] = with_bit(@words[slot / word_size], slot % word_size)
  @flags = proof_only(@flags.with_item_at(slot, true))
}

pub fn Marks.remove(edit self, slot: Size) {
  require slot < @size
  claim @flags == (old @flags).with_item_at(slot, false)

  @words[slot / word_size] = without_bit(@words[slot / word_size], slot % word_size)
  @flags = proof_only(@flags.with_item_at(slot, false))
}

pub fn Marks.add_all(edit self, other: Marks) {
  require other.size == @size
  claim @size == old @size
  claim every slot in 0..@size { @flags[slot] == ((old @flags)[slot] or other.flags[slot]) }

  for at, edit word in @words { word |= other.words[at] }
  @flags = proof_only(range_list(0, @size).map(slot => @flags[slot] or other.flags[slot]))
}

pub fn Marks.complement(self) -> Marks {
  claim result.flags.count(flag => flag) == @size - @flags.count(flag => flag)
  claim result.size == @size and every slot in 0..@size { result.flags[slot] != @flags[slot] }

  var words = @words.map(word => ~word)
  if @size % word_size > 0 { words[words.size - 1] &= bit_of(@size) - 1 }
  Marks { words, size: @size, flags: proof_only(@flags.map(flag => not flag)) }
}

// Returns the marked slots in ascending order.
pub fn Marks.slots(self) -> List<Int> {
  claim result.size == @flags.count(flag => flag)
  claim are_marked_up_to(result, @flags, @size)

  var slots = List<Int>()
  for at, word in @words {
    var rest = word
    spec var next = 0
    while rest != 0 {
      invariant slots.size == marked_in(@flags, 0, at * word_size + next)
      invariant 0 <= next <= word_size and are_marked_up_to(slots, @flags, at * word_size + next)
      invariant every bit in 0..word_size {
        is_set(rest, bit) == (bit >= next and is_set(word, bit))
      }

      proof lowest_bit(rest)
      spec found = at * word_size + rest.trailing_zeros()
      proof counts_a_gap(@flags, at * word_size + next, found)
      prove marked_in(@flags, 0, found + 1) == marked_in(@flags, 0, found) + 1
      slots.push(at * word_size + rest.trailing_zeros())
      spec next = rest.trailing_zeros() + 1
      rest &= rest - 1
    }

    proof counts_a_gap(@flags, at * word_size + next, at * word_size + word_size)
  }

  slots
}

// Whether these are just the marked slots before the end, in ascending order.
pub spec fn are_marked_up_to(slots: [Int], flags: [Bool], end: Int) -> Bool {
  (every slot in slots { 0 <= slot < min(end, flags.size) and flags[slot] })
    and (every slot in 0..min(end, flags.size) { not flags[slot] or slots.has(slot) })
    and every j in 0..slots.size {
      every i in 0..j { slots[j] - slots[i] >= j - i }
    }
}

// How many of the slots from first up to end are marked.
pub spec fn marked_in(flags: [Bool], first: Int, end: Int) -> Int {
  if 0 <= first <= min(end, flags.size) {
    flags[first..min(end, flags.size)].count(flag => flag)
  } else {
    0
  }
}

proof fn counts_a_gap(flags: [Bool], first: Int, end: Int) {
  require 0 <= first <= end, every slot in first..min(end, flags.size) { not flags[slot] }
  claim marked_in(flags, 0, end) == marked_in(flags, 0, first)
}

spec fn are_bits_of(flags: [Bool], words: [u64]) -> Bool {
  opaque
  every at in 0..words.size {
    every bit in 0..word_size {
      is_set(words[at], bit) == (at * word_size + bit < flags.size and flags[at * word_size + bit])
    }
  }
}

pub spec fn is_set(word: u64, bit: Int) -> Bool {
  opaque
  has_bit(word, bit)
}

pub proof fn lowest_bit(word: u64) {
  require word != 0

  spec lowest = word.trailing_zeros()
  claim 0 <= lowest < word_size and is_set(word, lowest)
  claim every bit in 0..lowest { not is_set(word, bit) }
  claim every bit in 0..word_size {
    is_set(word & (word - 1), bit) == (bit != lowest and is_set(word, bit))
  }
}

// Returns one of a word's bits, as 0 or 1.
internal inline fn bit_in(word: u64, bit: Int) -> Int {
  proved require 0 <= bit < word_size
  claim result == Int(is_set(word, bit))

  Int((word >> bit) & 1)
}

inline fn with_bit(word: u64, bit: Size) -> u64 {
  proved require bit < word_size
  claim every other in 0..word_size {
    is_set(result, other) == (other == bit or is_set(word, other))
  }

  word | bit_of(bit)
}

inline fn without_bit(word: u64, bit: Size) -> u64 {
  proved require bit < word_size
  claim every other in 0..word_size {
    is_set(result, other) == (other != bit and is_set(word, other))
  }

  word & ~bit_of(bit)
}

fn bit_of(slot: Size) -> u64 { u64(1) << (slot % word_size) }
