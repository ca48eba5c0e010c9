// Remembers which places in the key order a collection's ranges have covered, and steps over a
// covered span in a few operations however long it is.

import ./marks { word_size }

pub type Coverage {
  // A bit is set while its place is uncovered. The place just past the last is never covered, so
  // every search for an uncovered place ends there at the latest.
  uncovered: List<u64>,
  // A word that has an uncovered place points to itself. Any other points to a later word, and all
  // the words between the two are fully covered. These links are the remembered spans.
  skip_to: List<Int>,
  size: Size,
}

// Returns the coverage of this many places, with none of them covered.
pub fn Coverage.new(size: Size) -> Coverage {
  words = size / word_size + 1
  Coverage {
    uncovered: List.filled(words, u64.max_value()),
    skip_to: List.filled_by(words, word => word),
    size,
  }
}

// Covers the places from start up to, but not including, end.
pub fn Coverage.cover(edit self, start: Size, end: Size) {
  require start <= end <= @size

  for word in start / word_size..end.ceil_div(word_size) {
    base = word * word_size
    from_start = u64.max_value() <<% max(start - base, 0)
    before_end = u64.max_value() >> max(base + word_size - end, 0)
    @uncovered[word] &= ~(from_start & before_end)
    if @uncovered[word] == 0 { @skip_to[word] = max(@skip_to[word], word + 1) }
  }
}

// Returns the first covered place from start on, or the limit if there's none before that.
pub fn Coverage.first_covered(self, start: Size, limit: Size) -> Size {
  require start <= limit <= @size

  var word = start / word_size
  var covered = ~@uncovered[word] & (u64.max_value() <<% (start % word_size))
  while covered == 0 and word < limit / word_size {
    word += 1
    covered = ~@uncovered[word]
  }

  min(word * word_size + covered.trailing_zeros(), limit)
}

// Returns the first uncovered place from start on, or the size if they're all covered.
pub fn Coverage.first_uncovered(edit self, start: Size) -> Size {
  require start <= @size

  ahead = @uncovered[start / word_size] >> (start % word_size)
  if ahead != 0 { return start + ahead.trailing_zeros() }
  word = @first_open_word(start / word_size + 1)
  word * word_size + @uncovered[word].trailing_zeros()
}

// Follows the links to a word that has an uncovered place. It halves the path as it goes, as
// union-find does, or each reference into a long span would walk all of the span's words.
fn Coverage.first_open_word(edit self, start: Size) -> Int {
  var word: Int = start
  while @skip_to[word] != word {
    @skip_to[word] = @skip_to[@skip_to[word]]
    word = @skip_to[word]
  }

  word
}
