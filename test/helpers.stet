// What the tests and the scripts share. It has no `main`, so it isn't a script itself.

import arena { Arena, Block }

// A script has no `expect`.
pub fn check(holds: Bool, rule: Str) {
  if not holds { panic("expected that {rule}") }
}

pub fn extent(routes: Arena) -> (Int, Int) { (routes.stats().chunks, routes.stats().capacity) }

pub fn live_and_holes(routes: Arena) -> (Int, Int) {
  (routes.stats().live_bytes, routes.stats().hole_bytes)
}

// Allocates a block, and fills it with the low byte of the number.
pub fn filled(edit routes: Arena, size: Int, number: Int) -> Block {
  block = routes.allocate(size)
  routes.bytes(block).fill(u8.wrap(number))
  block
}

// Contents that can be told apart. No eight-byte word is the same in two places, or for two
// numbers, so bytes that have been moved to the wrong place never look right.
pub fn pattern(size: Int, number: Int) -> List<u8> {
  require 0 <= size < 1 << 24 and 0 <= number < 1 << 39

  var bytes = List.filled(size.round_up(8), u8(0))
  for at in 0..size by 8 {
    // Neither step makes two words equal. They spread a difference over all of a word's bytes.
    word = u64((number << 24) + at + 1) *% 0x9e37_79b9_7f4a_7c15
    bytes.store_le64(at, word ^ (word >> 32))
  }

  bytes.truncate(size)
  bytes
}
