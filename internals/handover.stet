// Hands the space that a bumper has no more use for to a recycler.

import ./bumper { Bumper }
import ./chunks { Address, Chunks }
import ./recycler { Recycler }

// Sorts all of the free space into size lists: the freed blocks, the unused end of each chunk, and
// the spare chunks.
pub fn recycle_free_space(bumper: Bumper, edit memory: Chunks) -> Recycler {
  var recycler = Recycler.new(), next: Address = 0
  while bumper.freed.first_from(next) is some(span) {
    recycler.add_hole(edit memory, span)
    next = span.end
  }

  for stop in bumper.stops { recycler.add_hole(edit memory, memory.rest_of_chunk(stop)) }
  recycler.add_hole(edit memory, memory.rest_of_chunk(bumper.cursor))
  for _ in memory.in_use..memory.count() { recycler.add_hole(edit memory, memory.open(0)) }
  recycler
}

// Makes holes of the live bumped blocks at this address and above.
pub fn recycle_blocks_from(
  floor: Address,
  bumper: Bumper,
  edit recycler: Recycler,
  edit memory: Chunks,
) {
  var next: Address = floor
  while next < bumper.cursor {
    (stretch, after) = bumper.live_stretch(next)
    recycler.add_hole(edit memory, stretch)
    next = after
  }
}
