// A set of numbers that only has bits for a range around its members. Making one therefore costs
// no more in a large chunk than in a small one.

import ./bit_tree { BitTree, no_bits }

// There's a bit for every four bytes of a chunk.
pub type Member = Int where 0 <= it < 1 << 45
pub type Limit = Int where 0 <= it <= 1 << 45

type WordCount = Int where 0 <= it <= 1 << 39

// A window reaches this many words beyond a new member at least, and trimming allows it as many.
const least_reach = 64

pub type BitWindow { first_word: WordCount, tree: BitTree }
  claim @tree.size % 64 == 0 and @first_word + @tree.size / 64 <= 1 << 39
  claim every bit: Size {
    if @tree.has(bit) { bit < @tree.size }
  }

pub const no_window = BitWindow { first_word: 0, tree: no_bits }

inline fn BitWindow.start(self) -> Size { @first_word * 64 }

inline fn BitWindow.word_count(self) -> Size { @tree.size / 64 }

pub inline fn BitWindow.has(self, number: Size) -> Bool {
  number >= @start() and @tree.has(number - @start())
}

// The window doesn't grow beyond the limit's word.
pub inline fn BitWindow.add(edit self, number: Member, limit: Limit) {
  require number < limit
  claim every other: Size { @has(other) == ((old self).has(other) or other == number) }

  if not 0 <= number - @start() < @tree.size { @widen(number, limit) }
  @tree.add(number - @start())
}

// It at least doubles, so that its members aren't copied often.
fn BitWindow.widen(edit self, number: Member, limit: Limit) {
  require number < limit
  claim 0 <= number - @start() < @tree.size
  claim every other: Size { @has(other) == (old self).has(other) }

  word = number / 64
  reach = max(@word_count(), least_reach)
  is_new = @word_count() == 0
  end = @first_word + @word_count()
  @cover(
    if is_new or word < @first_word { max(word - reach, 0) } else { @first_word },
    if is_new or word >= end { min(word + reach, limit.ceil_div(64)) } else { end },
  )
}

// Narrows the window if it's mostly unused. No member may be as high as the bound. A window that
// has only just doubled is left alone.
pub fn BitWindow.trim(edit self, bound: Limit) {
  claim every number: Size {
    @has(number) == (old self).has(number) or number >= bound and not @has(number)
  }

  end = bound.ceil_div(64)
  first = min(@first_from(0).map(lowest => lowest / 64) else end, end)
  if @word_count() > 4 * (end - first + least_reach) { @cover(first, end) }
}

// Makes the window just these words, and drops any member that's outside them.
fn BitWindow.cover(edit self, first: WordCount, end: WordCount) {
  require first <= end
  claim @first_word == first and @tree.size == (end - first) * 64
  claim every number: Size {
    @has(number) == ((old self).has(number) and first <= number / 64 < end)
  }

  @tree = @tree.moved(@first_word - first, end - first)
  @first_word = first
}

// Removes the members from this number upward.
pub inline fn BitWindow.remove_from(edit self, least: Size) {
  claim every number: Size { @has(number) == ((old self).has(number) and number < least) }

  @tree.remove_from(max(least - @start(), 0))
}

// The lowest member that isn't below this number.
pub inline fn BitWindow.first_from(self, number: Size) -> Member? {
  claim if result is some(found) { found >= number and @has(found) }
  claim every other: Size {
    if other >= number and @has(other) { result is some(found) and found <= other }
  }

  @start() + try @tree.first_from(max(number - @start(), 0))
}
