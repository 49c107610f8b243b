// Puts the bumped blocks in order, which their addresses can't do across chunks.
//
// A place's *distance* is the number of bytes that had been bumped before it and not rewound. That
// leaves out the unused ends of chunks. It includes the blocks that have been freed, even in chunks
// that have been given back, so a distance can be far more than the capacity.
//
// A *floor* is the distance that a rewind goes back to.

import ./damage { miscounted }

// The length between two distances is one too.
pub type Distance = Int where 0 <= it < 1 << 62

pub inline fn as_distance(total: Int) -> Distance { Distance.of(total) else miscounted() }
