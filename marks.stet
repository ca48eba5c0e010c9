// A set of slots, with a bit for each.

pub const word_size = 64

pub type Marks {
  // No bit is set from the size on.
  pub readonly words: List<u64>,
  pub readonly size: Size,
}

// Returns the marks of this many slots, with none of them set.
pub fn Marks.new(size: Size) -> Marks {
  Marks { words: List.filled(size.ceil_div(word_size), 0), size }
}

pub fn Marks.has(self, slot: Size) -> Bool { (@words[slot / word_size] & bit_of(slot)) != 0 }

pub fn Marks.count(self) -> Int { @words.sum(word => Int(word.count_ones())) }

pub fn Marks.add(edit self, slot: Size) {
  require slot < @size

  @words[slot / word_size] |= bit_of(slot)
}

pub fn Marks.remove(edit self, slot: Size) { @words[slot / word_size] &= ~bit_of(slot) }

pub fn Marks.add_all(edit self, other: Marks) {
  require other.size == @size

  for at, edit word in @words { word |= other.words[at] }
}

pub fn Marks.complement(self) -> Marks {
  var words = @words.map(word => ~word)
  if @size % word_size > 0 { words[words.size - 1] &= bit_of(@size) - 1 }
  Marks { words, size: @size }
}

// Visits the slots in ascending order.
pub inline fn Marks.for_each(self, visit: fn(Int)) {
  for at, word in @words {
    var rest = word
    while rest != 0 {
      visit(at * word_size + rest.trailing_zeros())
      rest &= rest - 1
    }
  }
}

fn bit_of(slot: Size) -> u64 { u64(1) << (slot % word_size) }
