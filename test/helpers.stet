// What the tests and the scripts share. It has no `main`, so it isn't a script itself.

import arena { Arena, Block }

// A script has no `expect`.
pub fn check(holds: Bool, rule: Str) {
  if not holds { panic("expected that {rule}") }
}

pub fn extent(routes: Arena) -> (Int, Int) { (routes.stats().chunks, routes.stats().capacity) }

pub fn live_and_holes(routes: Arena) -> (Int, Int) {
  (routes.stats().live_bytes, routes.stats().hole_bytes)
}

// Allocates a block, and fills it with the low byte of the number.
pub fn filled(edit routes: Arena, size: Int, number: Int) -> Block {
  block = routes.allocate(size)
  routes.bytes(block).fill(u8.wrap(number))
  block
}
