// Reads and writes one bit of a row of words. Bit 0 is the lowest of the first word.

pub spec fn is_set(words: [u64], number: Int) -> Bool {
  0 <= number < words.size * 64 and has_bit(words[number / 64], number % 64)
}

pub inline fn with_bit(word: u64, number: Size) -> u64 {
  claim result != 0
  claim every k in 0..64 { has_bit(result, k) == (has_bit(word, k) or k == number % 64) }

  word | (u64(1) << (number % 64))
}

// This doesn't branch, since some callers' conditions are hard to predict.
pub inline fn without_bit_if(word: u64, number: Size, condition: Bool) -> u64 {
  claim every k in 0..64 {
    has_bit(result, k) == (has_bit(word, k) and not (condition and k == number % 64))
  }

  claim if word == 0 { result == 0 }

  word & ~(u64(Int(condition)) << (number % 64))
}

pub inline fn without_bits_from(word: u64, number: Size) -> u64 {
  claim every k in 0..64 { has_bit(result, k) == (has_bit(word, k) and k < number % 64) }

  word & ((u64(1) << (number % 64)) - 1)
}

// The position of the lowest set bit that isn't below this one.
pub inline fn lowest_from(word: u64, position: Int) -> Int? {
  require 0 <= position < 64
  claim if result is some(found) { position <= found < 64 and has_bit(word, found) }
  claim every k in position..(result else 64) { not has_bit(word, k) }
  claim if position == 0 { (result is none) == (word == 0) }

  rest = word >> position
  if rest == 0 { none } else { position + rest.trailing_zeros() }
}

pub inline fn lowest(word: u64) -> Int {
  claim if word != 0 { 0 <= result < 64 and has_bit(word, result) }
  claim every k in 0..result { not has_bit(word, k) }

  word.trailing_zeros()
}
