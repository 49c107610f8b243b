// Hands the space that a bumper has no more use for to a recycler.

import ./bumper { Bumper }
import ./chunks {
  Address, ChunkNumber, Chunks, Span, address_limit, chunk_of, chunk_start, granule,
}
import ./damage { Distance, damaged }
import ./placements { Slot }
import ./recycler { Recycler, recycler_survives }

// Sorts all of the free space into size lists: the freed blocks, the unused end of each chunk, and
// the spare chunks.
pub fn recycle_free_space(bumper: Bumper, edit memory: Chunks) -> Recycler {
  spec is_sound = is_bumping_through(bumper, old memory)

  claim if is_sound { damaged never called }
  claim memory.has_size_of(old memory) and memory.in_use == memory.count()
  claim memory.has_grown_from(old memory)
    and every slot: Slot { not result.placements.is_used(slot) }
  claim if is_sound {
    shares_memory(bumper, result, memory) and result.holes.covers_writes(old memory, memory)
  }

  var recycler = recycle_freed_blocks(bumper, edit memory)
  for chunk in 0..memory.count() {
    invariant memory.has_size_of(old memory) and memory.has_grown_from(old memory)
    invariant memory.in_use == max(chunk, old memory.in_use)
    invariant every slot: Slot { not recycler.placements.is_used(slot) }
    invariant if is_sound {
      recycler.is_valid(memory) and recycler.holes.covers_writes(old memory, memory)
    }

    invariant if is_sound {
      every address: Address {
        is_unused = chunk_of(address) < chunk
          and memory.layout.has(address)
          and not bumper.has_passed(address)
        recycler.holes.covers(address) == (bumper.has_freed(address) or is_unused)
      }
    }

    spec before = memory
    unused = unused_end(chunk, bumper, edit memory)
    proof if is_sound { recycler_survives(recycler, before, memory) }
    recycler.add_hole(edit memory, unused)
  }

  recycler
}

fn recycle_freed_blocks(bumper: Bumper, edit memory: Chunks) -> Recycler {
  spec is_sound = bumper.is_valid() and bumper.lies_in(old memory.layout)

  claim if is_sound { damaged never called }
  claim memory.has_chunks_of(old memory)
    and every slot: Slot { not result.placements.is_used(slot) }
  claim if is_sound {
    result.is_valid(memory) and result.holes.covers_writes(old memory, memory)
  }

  claim if is_sound {
    every address: Address { result.holes.covers(address) == bumper.has_freed(address) }
  }

  var recycler = Recycler.new()
  for at, chunk in bumper.path {
    invariant if is_sound {
      recycler.is_valid(memory) and recycler.holes.covers_writes(old memory, memory)
    }

    invariant if is_sound {
      every address: Address {
        recycler.holes.covers(address)
          == (bumper.has_freed(address) and bumper.path[..at].has(chunk_of(address)))
      }
    }

    var next = chunk_start(chunk)
    while bumper.freed_from(next) is some(span) {
      decreases address_limit - next
      invariant if is_sound {
        recycler.is_valid(memory) and recycler.holes.covers_writes(old memory, memory)
      }

      invariant if is_sound {
        chunk_of(next) == chunk and bumper.is_boundary(next) and every address: Address {
          is_done = bumper.path[..at].has(chunk_of(address)) or chunk_start(chunk) <= address < next
          recycler.holes.covers(address) == (bumper.has_freed(address) and is_done)
        }
      }

      recycler.add_hole(edit memory, span)
      next = span.end
    }
  }

  recycler
}

// The part of a chunk that the cursor hasn't been through. A spare comes into use for it.
inline fn unused_end(chunk: ChunkNumber, bumper: Bumper, edit memory: Chunks) -> Span {
  require chunk <= memory.in_use and chunk < memory.count()
  claim memory.has_size_of(old memory) and memory.has_grown_from(old memory)
  claim memory.in_use == max(chunk + 1, old memory.in_use)
  claim every address: Address {
    if (old memory).layout.has(address) { memory.byte(address) == (old memory).byte(address) }
  }

  claim if bumper.is_valid()
      and bumper.lies_in(old memory.layout)
      and (chunk < old memory.in_use) == (chunk <= chunk_of(bumper.cursor)) {
    (result.size() == 0 or memory.layout.fits(result)) and every address: Address {
      result.has(address)
        == (chunk_of(address) == chunk
          and memory.layout.has(address)
          and not bumper.has_passed(address))
    }
  }

  if chunk >= memory.in_use { return memory.open(0, :eighth) }
  memory.rest_of_chunk(bumper.stop_in(chunk))
}

// Makes holes of the live bumped blocks from the floor up to the ceiling.
pub fn recycle_blocks_between(
  floor: Distance,
  ceiling: Distance,
  bumper: Bumper,
  edit recycler: Recycler,
  edit memory: Chunks,
) {
  spec is_sound = bumper.is_valid()
    and bumper.lies_in(old memory.layout)
    and (old recycler).is_valid(old memory)
    and bumper.can_stop_at(floor)
    and ceiling % granule == 0
    and every address: Address {
      not (bumper.holds_between(floor, ceiling, address) and (old recycler).manages(address))
    }

  claim if is_sound { damaged never called }
  claim memory.has_chunks_of(old memory) and identical(recycler.placements, old recycler.placements)
  claim if is_sound {
    recycler.is_valid(memory) and recycler.holes.covers_writes(old memory, memory)
  }

  claim if is_sound {
    every address: Address {
      recycler.holes.covers(address)
        == ((old recycler).holes.covers(address) or bumper.holds_between(floor, ceiling, address))
    }
  }

  var next = floor
  while next < ceiling {
    invariant memory.has_chunks_of(old memory)
      and identical(recycler.placements, old recycler.placements)
    invariant if is_sound {
      recycler.is_valid(memory) and recycler.holes.covers_writes(old memory, memory)
    }

    invariant if is_sound {
      next >= floor and (next >= ceiling or bumper.can_stop_at(next)) and every address: Address {
        recycler.holes.covers(address)
          == ((old recycler).holes.covers(address)
            or bumper.holds_between(floor, min(next, ceiling), address))
      }
    }

    (stretch, after) = bumper.live_stretch(next, ceiling)
    prove if is_sound and stretch.size() != 0 { memory.layout.fits(stretch) } by {
      prove bumper.holds(stretch.end - 1)
    }

    recycler.add_hole(edit memory, stretch)
    next = after
  }
}

// The rest is only for claims.

// Whether the cursor is in the last of the chunks that are in use.
pub spec fn is_bumping_through(bumper: Bumper, memory: Chunks) -> Bool {
  bumper.is_valid()
    and bumper.lies_in(memory.layout)
    and memory.in_use == chunk_of(bumper.cursor) + 1
}

// Whether each byte of each chunk is in just one of a live bumped block, a placed block or a hole.
pub spec fn shares_memory(bumper: Bumper, recycler: Recycler, memory: Chunks) -> Bool {
  bumper.is_valid()
    and bumper.lies_in(memory.layout)
    and recycler.is_valid(memory)
    and memory.in_use == memory.count()
    and every address: Address {
      recycler.manages(address) == (memory.layout.has(address) and not bumper.holds(address))
    }
}
