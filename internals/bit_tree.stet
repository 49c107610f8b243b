// A set of numbers below a fixed size, which reaches its next member in a few steps however far
// away that is.

import ./bits { is_set, lowest, lowest_from, with_bit, without_bit_if, without_bits_from }

type BitCount = Int where 0 <= it <= 1 << 47

// The first summary has a bit for each word, which is set if that word isn't zero. Each later one
// does the same for the summary before it, and the last is a single word.
pub type BitTree { pub readonly size: BitCount, words: List<u64>, summaries: List<List<u64>> }
  claim is_summarized(@words, @summaries)
    and @size <= @words.size * 64
    and @words.size <= @size / 64 + 1

pub const no_bits = BitTree { size: 0, words: [], summaries: [] }

// The system only commits the pages that are written.
pub fn BitTree.new(size: BitCount) -> BitTree {
  claim result.size == size and every number: Size { not result.has(number) }

  words = List.filled(size / 64 + 1, u64(0))
  BitTree { size, summaries: empty_summaries(words), words }
}

fn empty_summaries(words: [u64]) -> List<List<u64>> {
  proved require every word in words { word == 0 }
  claim is_summarized(words, result)
  decreases words.size

  if words.size <= 1 { return [] }
  summary = List.filled(words.size.ceil_div(64), u64(0))
  var summaries = empty_summaries(summary)
  summaries.insert(0, summary)
  summaries
}

pub inline fn BitTree.has(self, number: Size) -> Bool {
  claim result == is_set(@words, number)

  @words.get(number / 64) is some(word) and (word >> (number % 64)) & 1 == 1
}

pub fn BitTree.add(edit self, number: Size) {
  require number < @size
  claim @size == old @size
  claim every other: Size { @has(other) == ((old self).has(other) or other == number) }

  write_word(edit @words, edit @summaries, number / 64, with_bit(@words[number / 64], number))
}

// Removes the members from this number upward, a word at a time.
pub fn BitTree.remove_from(edit self, least: Size) {
  claim @size == old @size
  claim every number: Size { @has(number) == ((old self).has(number) and number < least) }

  var next: Size = least
  while @first_from(next) is some(member) {
    decreases @words.size * 64 - next
    invariant next >= least and is_summarized(@words, @summaries) and @words.size == old @words.size
    invariant every number: Size {
      is_set(@words, number) == (is_set(old @words, number) and not least <= number < next)
    }

    index = member / 64
    write_word(edit @words, edit @summaries, index, without_bits_from(@words[index], member))
    next = (index + 1) * 64
  }
}

// Returns a tree of this many words, whose members are this one's, moved up by a number of words.
// Those that don't fit are left out.
pub fn BitTree.moved(self, shift: Int, word_count: Int) -> BitTree {
  require -(1 << 40) <= shift <= 1 << 40 and 0 <= word_count <= 1 << 40
  claim result.size == word_count * 64
  claim every number: Size {
    result.has(number) == (number < word_count * 64 and is_set(@words, number - shift * 64))
  }

  var tree = BitTree.new(word_count * 64), next: Size = 0
  while @first_from(next) is some(member) {
    decreases @words.size * 64 - next
    invariant every number: Size {
      source = number - shift * 64
      is_set(tree.words, number)
        == (number < word_count * 64 and source < next and is_set(@words, source))
    }

    index = member / 64
    if 0 <= index + shift < word_count {
      write_word(edit tree.words, edit tree.summaries, index + shift, @words[index])
    }

    next = (index + 1) * 64
  }

  tree
}

// The lowest member that isn't below this number.
pub inline fn BitTree.first_from(self, number: Size) -> Size? {
  claim if result is some(found) { found >= number and @has(found) }
  claim every other: Size {
    if other >= number and @has(other) { result is some(found) and found <= other }
  }

  // It's usually in the same word, which spares a call.
  index = number / 64
  if lowest_from(try @words.get(index), number % 64) is some(near) { return index * 64 + near }
  first_set(@words, @summaries, number)
}

fn write_word(edit words: [u64], edit summaries: [List<u64>], index: Size, word: u64) {
  proved require is_summarized(words, summaries) and index < words.size
  claim is_summarized(words, summaries)
  claim words == (old words).with_item_at(index, word)
  decreases summaries.size

  was_empty = replace(edit words[index], word) == 0
  if was_empty == (word == 0) or summaries.is_empty() { return }

  above = summaries[0][index / 64]
  changed = if was_empty { with_bit(above, index) } else { without_bit_if(above, index, true) }

  // allow(deep-input): each level is 64 times smaller, so there are at most nine.
  write_word(edit summaries[0], edit summaries[1..], index / 64, changed)
}

fn first_set(words: [u64], summaries: [List<u64>], number: Size) -> Size? {
  proved require is_summarized(words, summaries)
  claim if result is some(found) { found >= number and is_set(words, found) }
  claim every other in number..(result else words.size * 64) { not is_set(words, other) }
  decreases summaries.size

  index = number / 64
  if lowest_from(try words.get(index), number % 64) is some(near) { return index * 64 + near }
  if summaries.is_empty() { return none }

  // allow(deep-input): each level is 64 times smaller, so there are at most nine.
  later = try first_set(summaries[0], summaries[1..], index + 1)
  later * 64 + lowest(words[later])
}

spec fn is_summarized(words: [u64], summaries: [List<u64>]) -> Bool {
  decreases summaries.size

  if summaries.is_empty() { return words.size <= 1 }
  summarizes(summaries[0], words) and is_summarized(summaries[0], summaries[1..])
}

spec fn summarizes(summary: [u64], words: [u64]) -> Bool {
  words.size <= summary.size * 64 and every index in 0..summary.size * 64 {
    is_set(summary, index) == (index < words.size and words[index] != 0)
  }
}
