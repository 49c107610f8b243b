// Says which lists of small holes aren't empty, and finds the next of those without a search.

import ./bits { is_set, lowest, lowest_from, with_bit, without_bit_if }

pub const list_count = 64 * 64

pub type ListIndex = Int where 0 <= it < list_count

// A bit of the summary is set if that word isn't zero.
pub type Occupied { words: [u64; 64] = [0; 64], summary: u64 = 0 }
  claim every index in 0..64 { has_bit(@summary, index) == (@words[index] != 0) }

pub fn Occupied.new() -> Occupied { Occupied {} }

pub inline fn Occupied.add(edit self, list: ListIndex) {
  claim every other: ListIndex { @has(other) == ((old self).has(other) or other == list) }

  @words[list / 64] = with_bit(@words[list / 64], list)
  @summary = with_bit(@summary, list / 64)
}

// Whether a list has run out is hard to predict, so this doesn't branch on it.
pub inline fn Occupied.remove_if(edit self, list: ListIndex, is_empty: Bool) {
  claim every other: ListIndex {
    @has(other) == ((old self).has(other) and not (is_empty and other == list))
  }

  word = without_bit_if(@words[list / 64], list, is_empty)
  @words[list / 64] = word
  @summary = without_bit_if(@summary, list / 64, word == 0)
}

pub inline fn Occupied.first_from(self, list: ListIndex) -> ListIndex? {
  claim if result is some(found) { found >= list and @has(found) }
  claim every other in list..(result else list_count) { not @has(other) }

  index = list / 64
  if lowest_from(@words[index], list % 64) is some(near) { return index * 64 + near }
  if index == 63 { return none }
  later = try lowest_from(@summary, index + 1)
  later * 64 + lowest(@words[later])
}

pub spec fn Occupied.has(self, list: Int) -> Bool {
  opaque

  is_set(@words, list)
}
