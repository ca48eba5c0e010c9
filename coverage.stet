// Remembers which places in the key order a collection's ranges have covered, and steps over
// covered places in a few operations however many there are.

import ./marks { is_set, lowest_bit, word_size }

pub type Coverage {
  // A bit is set while its place is uncovered. The place just past the last is never covered, so
  // every search for an uncovered place ends there at the latest.
  uncovered: List<u64>,
  // A word that has an uncovered place points to itself. Any other points to a later word, and all
  // the words between the two are fully covered.
  skip_to: List<Int>,
  pub readonly size: Size,
  // Whether each place is covered, which is all that other modules' proofs know about the bits.
  pub readonly flags: ProofOnly<List<Bool>>,
}
  claim @flags.size == @size and @uncovered.size == @size / word_size + 1
  claim are_gaps_in(@flags, @uncovered) and are_links_over(@skip_to, @uncovered)

// Returns the coverage of this many places, with none of them covered.
pub fn Coverage.new(size: Size) -> Coverage {
  claim result.size == size and every flag in result.flags { not flag }

  words = size / word_size + 1
  Coverage {
    uncovered: List.filled(words, u64.max_value()),
    skip_to: List.filled_by(words, word => word),
    size,
    flags: proof_only(range_list(0, size).map(_ => false)),
  }
}

// Covers the places from start up to, but not including, end.
pub fn Coverage.cover(edit self, start: Size, end: Size) {
  require start <= end <= @size
  claim @size == old @size
  claim every place, flag in @flags { flag == ((old @flags)[place] or start <= place < end) }

  for word in start / word_size..end.ceil_div(word_size) {
    base = word * word_size
    @uncovered[word] =
      without_bits(@uncovered[word], max(start - base, 0), min(end - base, word_size))
    if @uncovered[word] == 0 { @skip_to[word] = max(@skip_to[word], word + 1) }
  }

  @flags = proof_only(range_list(0, @size).map(place => @flags[place] or start <= place < end))
}

// Clears the bits from start up to, but not including, end.
inline fn without_bits(word: u64, start: Int, end: Int) -> u64 {
  proved require 0 <= start < word_size and 0 < end <= word_size
  claim every bit in 0..word_size {
    is_set(result, bit) == (is_set(word, bit) and not (start <= bit < end))
  }

  claim word != 0 or result == 0

  word & ~((u64.max_value() <<% start) & (u64.max_value() >> (word_size - end)))
}

// Returns the first covered place from start on, or the limit if there's none before that.
pub fn Coverage.first_covered(self, start: Size, limit: Size) -> Size {
  require start <= limit <= @size
  claim start <= result <= limit and (result == limit or @flags[result])
  claim every place in start..result { not @flags[place] }

  var word = start / word_size
  var covered = ~@uncovered[word] & (u64.max_value() <<% (start % word_size))
  while covered == 0 and word < limit / word_size {
    invariant every place in start..word * word_size { not @flags[place] }
    invariant every bit in 0..word_size {
      place = word * word_size + bit
      is_set(covered, bit) == (start <= place < @size and @flags[place])
    }

    word += 1
    covered = ~@uncovered[word]
  }

  min(word * word_size + covered.trailing_zeros(), limit)
}

// Returns the first uncovered place from start on, or the size if they're all covered.
pub fn Coverage.first_uncovered(edit self, start: Size) -> Size {
  require start <= @size
  claim @flags == old @flags
    and start <= result <= @size
    and (result == @size or not @flags[result])
  claim every place in start..result { @flags[place] }

  ahead = @uncovered[start / word_size] >> (start % word_size)
  proof shifted_bits(@uncovered[start / word_size], start % word_size)
  if ahead != 0 {
    proof lowest_bit(ahead)
    return start + ahead.trailing_zeros()
  }

  word = @first_open_word(start / word_size + 1)
  proof @is_first_gap(start, word * word_size + @uncovered[word].trailing_zeros())
  word * word_size + @uncovered[word].trailing_zeros()
}

// Follows the links to a word that has an uncovered place. It halves the path as it goes, as
// union-find does, or each reference to covered places would walk all of their words.
fn Coverage.first_open_word(edit self, start: Size) -> Int {
  claim start <= result < @uncovered.size and @uncovered[result] != 0
  claim every word in start..result { @uncovered[word] == 0 }

  var word: Int = start
  while @skip_to[word] != word {
    @skip_to[word] = @skip_to[@skip_to[word]]
    word = @skip_to[word]
  }

  word
}

pub spec fn Coverage.has(self, place: Int) -> Bool { 0 <= place < @size and @flags[place] }

// Whether a bit is set for just the places that aren't covered.
spec fn are_gaps_in(flags: [Bool], words: [u64]) -> Bool {
  opaque
  every at, word in words {
    every bit in 0..word_size {
      place = at * word_size + bit
      is_set(word, bit) != (place < flags.size and flags[place])
    }
  }
}

// Whether the links skip only words with no bit set, and stop only at a word that has one.
spec fn are_links_over(links: [Int], words: [u64]) -> Bool {
  opaque
  links.size == words.size and every at, link in links {
    (link > at or link == at and words[at] != 0)
      and every skipped in at..min(link, words.size) { words[skipped] == 0 }
  }
}

// The first set bit from start on is the first uncovered place, or else the size.
proof fn Coverage.is_first_gap(self, start: Int, gap: Int) {
  require 0 <= start <= @size, start <= gap < @uncovered.size * word_size
  require is_set(@uncovered[gap / word_size], gap % word_size)
  require every place in start..gap { not is_set(@uncovered[place / word_size], place % word_size) }
  claim gap <= @size and (gap == @size or not @flags[gap])
  claim every place in start..gap { @flags[place] }
}

proof fn shifted_bits(word: u64, shift: Int) {
  require 0 <= shift < word_size
  claim every bit in 0..word_size {
    is_set(word >> shift, bit) == (bit + shift < word_size and is_set(word, bit + shift))
  }

  claim every bit in shift..word_size { is_set(word, bit) == is_set(word >> shift, bit - shift) }
}
