// Remembers which objects a collection has reached, by their positions in key order, and steps over
// a covered span in a few operations however long it is.

// Positions are grouped in blocks, each of which is the bits of one word.
pub const block_size = 64

pub type Coverage {
  // A bit is set while its position is uncovered. The position just past the last object is never
  // covered, so every search ends there at the latest.
  uncovered: List<u64>,
  // A block that has an uncovered position points to itself. Any other points to a later block, and
  // all the blocks between the two are fully covered. These links are the remembered spans.
  skip_to: List<Int>,
  size: Size,
}

// Returns the coverage of this many positions, with none of them covered.
pub fn Coverage.new(size: Size) -> Coverage {
  blocks = size / block_size + 1
  Coverage {
    uncovered: List.filled(blocks, u64.max_value()),
    skip_to: List.filled_by(blocks, block => block),
    size,
  }
}

pub fn Coverage.is_covered(self, position: Size) -> Bool {
  (@uncovered[position / block_size] & bit_of(position)) == 0
}

pub fn Coverage.is_block_covered(self, block: Size) -> Bool { @uncovered[block] == 0 }

pub fn Coverage.cover(edit self, position: Size) {
  require position < @size

  block = position / block_size
  @uncovered[block] &= ~bit_of(position)
  if @uncovered[block] == 0 { @skip_to[block] = block + 1 }
}

// Returns the first uncovered position from start on, or the size if they're all covered.
pub fn Coverage.first_uncovered(edit self, start: Size) -> Size {
  require start <= @size

  ahead = @uncovered[start / block_size] >> (start % block_size)
  if ahead != 0 { return start + ahead.trailing_zeros() }
  block = @first_open_block(start / block_size + 1)
  block * block_size + @uncovered[block].trailing_zeros()
}

// Follows the links to a block that has an uncovered position. It halves the path as it goes, as
// union-find does, or each reference into a long span would walk all of the span's blocks.
fn Coverage.first_open_block(edit self, start: Size) -> Int {
  var block: Int = start
  while @skip_to[block] != block {
    @skip_to[block] = @skip_to[@skip_to[block]]
    block = @skip_to[block]
  }

  block
}

fn bit_of(position: Size) -> u64 { u64(1) << (position % block_size) }
