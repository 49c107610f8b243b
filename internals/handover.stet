// Hands the space that a bumper has no more use for to a recycler.

import ./bumper { Bumper, stays_on_its_path }
import ./chunks {
  Address, ChunkNumber, Chunks, Span, address_limit, chunk_of, chunk_start, granule,
}
import ./damage { damaged }
import ./distance { Distance }
import ./placements { Slot }
import ./recycler { Recycler }

// Sorts all of the free space into size lists: the freed blocks, the unused end of each chunk, and
// the spare chunks.
pub fn recycle_free_space(bumper: Bumper, edit memory: Chunks) -> Recycler {
  spec is_sound = is_bumping_through(bumper, old memory)

  claim if is_sound { damaged never called }
  claim memory.has_chunks_of(old memory)
    and every slot: Slot { not result.placements.is_used(slot) }
  claim if is_sound {
    shares_memory(bumper, result, memory) and result.holes.covers_writes(old memory, memory)
  }

  proof if is_sound { stays_on_its_path(bumper) }
  var recycler = recycle_freed_blocks(bumper, edit memory)
  for rank in 0..memory.count {
    invariant memory.has_chunks_of(old memory)
    invariant every slot: Slot { not recycler.placements.is_used(slot) }
    invariant if is_sound {
      recycler.is_valid(memory) and recycler.holes.covers_writes(old memory, memory)
    }

    invariant if is_sound {
      every address: Address {
        is_unused = memory.order.rank_of(chunk_of(address)) < rank
          and memory.layout.has(address)
          and not bumper.has_passed(address)
        recycler.holes.covers(address) == (bumper.has_freed(address) or is_unused)
      }
    }

    unused = memory.rest_of_chunk(bumper.stop_in(memory.order.chunk_at(rank)))
    prove if is_sound { unused.size() == 0 or memory.layout.fits(unused) }
    prove if is_sound {
      every address: Address {
        unused.has(address)
          == (memory.order.rank_of(chunk_of(address)) == rank
            and memory.layout.has(address)
            and not bumper.has_passed(address))
      }
    }

    recycler.add_hole(edit memory, unused)
  }

  recycler
}

fn recycle_freed_blocks(bumper: Bumper, edit memory: Chunks) -> Recycler {
  spec is_sound = bumper.is_valid() and bumper.lies_in(old memory.layout)

  claim if is_sound { damaged never called }
  claim memory.has_chunks_of(old memory)
    and every slot: Slot { not result.placements.is_used(slot) }
  claim if is_sound {
    result.is_valid(memory) and result.holes.covers_writes(old memory, memory)
  }

  claim if is_sound {
    every address: Address { result.holes.covers(address) == bumper.has_freed(address) }
  }

  proof if is_sound { stays_on_its_path(bumper) }
  var recycler = Recycler.new()
  for at, chunk in bumper.path {
    invariant if is_sound {
      every address: Address {
        recycler.holes.covers(address)
          == (bumper.has_freed(address) and bumper.path[..at].has(chunk_of(address)))
      }
    }

    prove if is_sound { not bumper.path[..at].has(chunk) }
    var next = chunk_start(chunk)
    while bumper.freed_from(next) is some(span) {
      decreases address_limit - next
      invariant if is_sound {
        recycler.is_valid(memory) and recycler.holes.covers_writes(old memory, memory)
      }

      invariant if is_sound {
        chunk_of(next) == chunk and bumper.is_boundary(next) and every address: Address {
          is_done = bumper.path[..at].has(chunk_of(address)) or chunk_start(chunk) <= address < next
          recycler.holes.covers(address) == (bumper.has_freed(address) and is_done)
        }
      }

      prove if is_sound { memory.layout.fits(span) } by { prove bumper.has_passed(span.end - 1) }
      prove if is_sound { recycler.can_take(memory, span) }
      recycler.add_hole(edit memory, span)
      next = span.end
    }
  }

  recycler
}

// Makes holes of the live bumped blocks from the floor up to the ceiling.
pub fn recycle_blocks_between(
  floor: Distance,
  ceiling: Distance,
  bumper: Bumper,
  edit recycler: Recycler,
  edit memory: Chunks,
) {
  spec is_sound = bumper.is_valid()
    and bumper.lies_in(old memory.layout)
    and (old recycler).is_valid(old memory)
    and bumper.can_stop_at(floor)
    and ceiling % granule == 0
    and every address: Address {
      not (bumper.holds_between(floor, ceiling, address) and (old recycler).manages(address))
    }

  claim if is_sound { damaged never called }
  claim memory.has_chunks_of(old memory) and identical(recycler.placements, old recycler.placements)
  claim if is_sound {
    recycler.is_valid(memory) and recycler.holes.covers_writes(old memory, memory)
  }

  claim if is_sound {
    every address: Address {
      recycler.holes.covers(address)
        == ((old recycler).holes.covers(address) or bumper.holds_between(floor, ceiling, address))
    }
  }

  var next = floor
  while next < ceiling {
    invariant memory.has_chunks_of(old memory)
      and identical(recycler.placements, old recycler.placements)
    invariant if is_sound {
      recycler.is_valid(memory) and recycler.holes.covers_writes(old memory, memory)
    }

    invariant if is_sound {
      next >= floor and (next >= ceiling or bumper.can_stop_at(next)) and every address: Address {
        recycler.holes.covers(address)
          == ((old recycler).holes.covers(address)
            or bumper.holds_between(floor, min(next, ceiling), address))
      }
    }

    (stretch, after) = bumper.live_stretch(next, ceiling)
    prove if is_sound and stretch.size() != 0 { memory.layout.fits(stretch) } by {
      prove bumper.holds(stretch.end - 1)
    }

    recycler.add_hole(edit memory, stretch)
    next = after
  }
}

// The rest is only for claims.

pub spec fn is_bumping_through(bumper: Bumper, memory: Chunks) -> Bool {
  bumper.is_valid() and bumper.lies_in(memory.layout)
}

// Whether each byte of each chunk is in just one of a live bumped block, a placed block or a hole.
pub spec fn shares_memory(bumper: Bumper, recycler: Recycler, memory: Chunks) -> Bool {
  bumper.is_valid()
    and bumper.lies_in(memory.layout)
    and recycler.is_valid(memory)
    and every address: Address {
      recycler.manages(address) == (memory.layout.has(address) and not bumper.holds(address))
    }
}
