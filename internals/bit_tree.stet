// A set of numbers below a fixed size, which reaches its next member in a few steps however far
// away that is.

// The first summary has a bit for each word, which is set if that word isn't zero. Each later one
// does the same for the summary before it, and the last is a single word.
pub type BitTree { pub readonly size: Size, words: List<u64>, summaries: List<List<u64>> }

pub const no_bits = BitTree { size: 0, words: [], summaries: [] }

// The system only commits the pages that are written.
pub fn BitTree.new(size: Size) -> BitTree {
  var count = size / 64 + 1
  var tree = BitTree { size, words: List.filled(count, u64(0)), summaries: [] }
  while count > 1 {
    count = count.ceil_div(64)
    tree.summaries.push(List.filled(count, u64(0)))
  }

  tree
}

pub inline fn BitTree.has(self, number: Size) -> Bool {
  @words.get(number / 64) is some(word) and (word >> (number % 64)) & 1 == 1
}

pub inline fn BitTree.add(edit self, number: Size) {
  var at = number / 64
  @words[at] |= bit(number)
  for edit summary in @summaries {
    before = summary[at / 64]
    summary[at / 64] = before | bit(at)
    if before != 0 { return }
    at /= 64
  }
}

// Visits the members from this number upward.
pub inline fn BitTree.each_from(self, number: Size, visit: fn(Size)) {
  var index = number / 64, bits = @bits_from(number)
  loop {
    each_bit(index, bits, visit)
    index = @next_word(index) else return
    bits = @words[index]
  }
}

// Visits the members from this number upward, and removes them.
pub inline fn BitTree.drain_from(edit self, number: Size, visit: fn(Size)) {
  var index = number / 64, bits = @bits_from(number)
  loop {
    each_bit(index, bits, visit)
    if bits != 0 { @clear(index, bits) }
    index = @next_word(index) else return
    bits = @words[index]
  }
}

// The members of this number's word, without those below it.
inline fn BitTree.bits_from(self, number: Size) -> u64 {
  (@words.get(number / 64) else return 0) & ~(bit(number) - 1)
}

inline fn BitTree.clear(edit self, index: Size, bits: u64) {
  @words[index] &= ~bits
  if @words[index] != 0 { return }

  var at = index
  for edit summary in @summaries {
    summary[at / 64] &= ~bit(at)
    if summary[at / 64] != 0 { return }
    at /= 64
  }
}

// Returns the index of the first word after this one that isn't zero.
inline fn BitTree.next_word(self, index: Size) -> Size? {
  var at = index
  for depth, summary in @summaries {
    later = ((try summary.get(at / 64)) >> (at % 64)) >> 1
    if later != 0 {
      at += 1 + later.trailing_zeros()
      for below in reverse @summaries[..depth] { at = at * 64 + below[at].trailing_zeros() }
      return at
    }

    at /= 64
  }

  none
}

inline fn each_bit(index: Size, word: u64, visit: fn(Size)) {
  var bits = word
  while bits != 0 {
    visit(index * 64 + bits.trailing_zeros())
    bits &= bits - 1
  }
}

inline fn bit(number: Size) -> u64 { u64(1) << (number % 64) }
