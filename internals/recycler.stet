// Places blocks in holes, and makes holes of them again. All of the arena's free space is here.

import ./chunks { Address, BlockSize, ChunkNumber, Chunks, Span, chunk_of, granule, span_at }
import ./damage { damaged }
import ./holes { Holes, best_fit_is_free, holes_outlast, holes_survive }
import ./placements { Placements, Serial, Slot }

pub type Recycler { pub readonly holes: Holes, pub readonly placements: Placements }

pub fn Recycler.new() -> Recycler {
  claim every memory: Chunks { result.is_valid(memory) }
  claim every address: Address { not result.manages(address) }
  claim every slot: Slot { not result.placements.is_used(slot) }

  Recycler { holes: Holes.new(), placements: Placements.new() }
}

pub fn Recycler.live_bytes(self) -> Size { @placements.bytes }

pub fn Recycler.is_live(self, slot: Slot, serial: Serial) -> Bool { @placements.has(slot, serial) }

pub fn Recycler.add_hole(edit self, edit memory: Chunks, span: Span) {
  claim if (old self).can_take(old memory, span) { damaged never called }
  claim memory.has_chunks_of(old memory) and identical(@placements, old @placements)
  claim if (old self).can_take(old memory, span) { @has_taken(old self, span, old memory, memory) }

  @holes.add(edit memory, span)
}

// This does what `add_hole` does for a span that isn't empty, and is quicker if it was placed last.
inline fn Recycler.add_recent_hole(edit self, edit memory: Chunks, span: Span) {
  claim if (old self).can_take(old memory, span) and span.size() > 0 { damaged never called }
  claim memory.has_chunks_of(old memory) and identical(@placements, old @placements)
  claim if (old self).can_take(old memory, span) and span.size() > 0 {
    @has_taken(old self, span, old memory, memory)
  }

  @holes.add_recent(edit memory, span)
}

pub inline fn Recycler.place(
  edit self,
  edit memory: Chunks,
  size: BlockSize,
  serial: Serial,
) -> (Address, Slot) {
  spec is_sound = (old self).is_valid(old memory)
    and (old @placements).is_all_before(serial)
    and size > 0
    and size % granule == 0

  claim if is_sound { damaged never called }
  claim before Chunks.add(_, needed, _) { Holes.carve(size: needed) returned none }
  claim memory.has_grown_by(old memory, :eighth, size)
  claim if is_sound { @is_valid(memory) and memory.has_grown_from(old memory) }
  claim if is_sound {
    slot = result.1
    not (old @placements).is_used(slot)
      and @placements.serial(slot) == serial
      and @placements.span(slot).start == result.0
      and @placements.span(slot).size() == size
      and @placements.matches_apart_from(slot, old @placements)
  }

  claim if is_sound { (old self).has_chosen(size, result.0, old memory, memory) }
  claim if is_sound {
    every address: Address {
      @manages(address) == ((old self).manages(address) or memory.has_added(old memory, address))
    }
  }

  start = @find_room(edit memory, size)
  span = span_at(start, size)
  spec roomy = self
  slot = @placements.add(serial, span)
  proof if is_sound { placing_keeps_valid(roomy, self, memory, slot, span) }
  (start, slot)
}

// Places a block in space that's out of the recycler's care, and leaves its bytes as they are.
pub inline fn Recycler.adopt(edit self, memory: Chunks, span: Span, serial: Serial) -> Slot {
  spec is_sound = (old self).can_take(memory, span)
    and span.size() > 0
    and (old @placements).is_all_before(serial)

  require span.size() >= 0
  claim if is_sound { damaged never called }
  claim if is_sound {
    @is_valid(memory)
      and not (old @placements).is_used(result)
      and @placements.serial(result) == serial
      and @placements.span(result) == span
      and @placements.matches_apart_from(result, old @placements)
  }

  claim if is_sound {
    every address: Address {
      @manages(address) == ((old self).manages(address) or span.has(address))
    }
  }

  slot = @placements.add(serial, span)
  proof if is_sound { placing_keeps_valid(old self, self, memory, slot, span) }
  slot
}

// Takes a block's space out of the recycler's care, and leaves its bytes as they are.
pub inline fn Recycler.release(edit self, memory: Chunks, slot: Slot, span: Span) {
  spec is_sound = (old self).is_valid(memory)
    and (old @placements).is_used(slot)
    and (old @placements).span(slot) == span

  require span.size() >= 0
  claim if is_sound { damaged never called }
  claim identical(@holes, old @holes)
  claim if is_sound { @has_released(old self, memory, span) }
  claim if is_sound {
    not @placements.is_used(slot) and @placements.matches_apart_from(slot, old @placements)
  }

  @placements.remove(slot, span.size())
  proof if is_sound { removing_keeps_valid(old self, self, memory, slot) }
}

// Takes a chunk out of the recycler's care if it's all free, and returns whether it was.
pub fn Recycler.release_chunk(edit self, memory: Chunks, chunk: Span) -> Bool {
  spec is_sound = (old self).is_valid(memory) and memory.layout.is_chunk(chunk)

  claim if is_sound { damaged never called }
  claim identical(@placements, old @placements) and (result or identical(self, old self))
  claim if is_sound {
    result == every address: Address {
      if chunk.has(address) { (old @holes).covers(address) }
    }
  }

  claim if is_sound and result {
    @has_released(old self, memory, chunk) and @holes.avoid(chunk_of(chunk.start))
  }

  @holes.remove_whole(memory, chunk)
}

// Gives back the bookkeeping that no block or hole needs.
pub fn Recycler.trim(edit self, edit memory: Chunks) {
  spec is_sound = (old self).is_valid(old memory)

  claim if is_sound { damaged never called }
  claim memory.has_chunks_of(old memory)
  claim @live_bytes() == (old self).live_bytes() and @placements.has_blocks_of(old @placements)
  claim if is_sound { @has_made_holes(old self, old memory, memory) }

  @holes.trim(edit memory)
  @placements.trim()
}

// Takes this many bytes out of the recycler's care, and returns their start.
inline fn Recycler.find_room(edit self, edit memory: Chunks, size: BlockSize) -> Address {
  spec is_sound = (old self).is_valid(old memory) and size > 0 and size % granule == 0

  claim if is_sound { damaged never called }
  claim identical(@placements, old @placements) and memory.has_grown_by(old memory, :eighth, size)
  claim if is_sound {
    memory.has_grown_from(old memory) and (old self).has_chosen(size, result, old memory, memory)
  }

  claim if is_sound {
    result + size <= memory.layout.end_of(chunk_of(result))
      and @can_take(memory, Span { start: result, end: result + size })
  }

  claim if is_sound {
    every address: Address {
      (@manages(address) or result <= address < result + size)
        == ((old self).manages(address) or memory.has_added(old memory, address))
    }
  }

  start = @holes.carve(edit memory, size) else return @take_chunk(edit memory, size)
  proof if is_sound { best_fit_is_free(old @holes, old memory, start, size) }
  start
}

// Takes this many bytes from the start of a new chunk. It's a small one, since a plan that hasn't
// grown can still run out of holes that fit.
fn Recycler.take_chunk(edit self, edit memory: Chunks, size: BlockSize) -> Address {
  spec is_sound = (old self).is_valid(old memory) and size > 0 and size % granule == 0

  claim if is_sound { damaged never called }
  claim identical(@placements, old @placements) and memory.has_grown_by(old memory, :eighth, size)
  claim if is_sound {
    memory.has_grown_from(old memory) and (old @holes).covers_writes(old memory, memory)
  }

  claim if is_sound {
    result + size <= memory.layout.end_of(chunk_of(result))
      and @can_take(memory, Span { start: result, end: result + size })
  }

  claim if is_sound {
    every address: Address {
      (@manages(address) or result <= address < result + size)
        == ((old self).manages(address) or memory.has_added(old memory, address))
    }
  }

  chunk = memory.add(size, :eighth)
  proof if is_sound { recycler_survives(self, old memory, memory) }
  @add_hole(edit memory, Span { start: chunk.start + size, end: chunk.end })
  chunk.start
}

pub inline fn Recycler.free(edit self, edit memory: Chunks, slot: Slot, span: Span) {
  spec is_sound = (old self).is_valid(old memory)
    and (old @placements).is_used(slot)
    and (old @placements).span(slot) == span

  require span.size() >= 0
  claim if is_sound { damaged never called }
  claim memory.has_chunks_of(old memory)
  claim if is_sound { @has_made_holes(old self, old memory, memory) }
  claim if is_sound {
    not @placements.is_used(slot) and @placements.matches_apart_from(slot, old @placements)
  }

  @placements.remove(slot, span.size())
  proof if is_sound { removing_keeps_valid(old self, self, memory, slot) }
  @add_hole(edit memory, span)
}

// Frees the blocks that have this serial number or a later one.
pub inline fn Recycler.rewind(edit self, edit memory: Chunks, serial: Serial) {
  spec is_sound = (old self).is_valid(old memory)

  claim if is_sound { damaged never called }
  claim memory.has_chunks_of(old memory)
  claim if is_sound { @has_made_holes(old self, old memory, memory) }
  claim if is_sound {
    @placements.is_all_before(serial) and @placements.keeps_older(old @placements, serial)
  }

  if not @placements.has_any_from(serial) { return }

  // Blocks that were placed in a row usually lie in a row, and then they're freed as one.
  var row = @pop(memory, serial)
  for popped in 0..@placements.slot_count() {
    invariant @placements.count() <= (old @placements).slot_count() - popped
    invariant if is_sound { @can_take(memory, row) and row.size() > 0 }

    // Only blocks that are newer than the serial number have been popped.
    invariant if is_sound { @placements.keeps_older(old @placements, serial) }
    invariant if is_sound { @holes.covers_writes(old memory, memory) }
    invariant if is_sound {
      every address: Address {
        (@manages(address) or row.has(address)) == (old self).manages(address)
      }
    }

    if not @placements.has_any_from(serial) { break }
    span = @pop(memory, serial)
    if span.end == row.start {
      row.start = span.start
    } else {
      @add_recent_hole(edit memory, replace(edit row, span))
    }
  }

  @add_recent_hole(edit memory, row)
}

// Takes the newest block's space out of the recycler's care.
inline fn Recycler.pop(edit self, memory: Chunks, serial: Serial) -> Span {
  spec is_sound = (old self).is_valid(memory)

  proved require @placements.serial(@placements.newest) >= serial
  claim if is_sound { damaged never called }
  claim @placements.count() < (old @placements).count() and identical(@holes, old @holes)
  claim if is_sound {
    @has_released(old self, memory, result) and @placements.keeps_older(old @placements, serial)
  }

  span = @placements.pop()
  proof if is_sound {
    removing_keeps_valid(old self, self, memory, old @placements.newest)
  }

  span
}

// The rest is only for claims.

// The placed blocks lie in the chunks, and overlap neither each other nor a hole.
pub spec fn Recycler.is_valid(self, memory: Chunks) -> Bool {
  @holes.is_valid(memory)
    and @placements.is_valid()
    and (every slot: Slot {
      if @placements.is_used(slot) { memory.layout.fits(@placements.span(slot)) }
    })
    and (every one: Slot, other: Slot {
      if one != other and @placements.is_used(one) and @placements.is_used(other) {
        @placements.span(one).is_apart_from(@placements.span(other))
      }
    })
    and every address: Address {
      if @holes.covers(address) { memory.layout.has(address) and not @has_placed(address) }
    }
}

pub spec fn Recycler.has_placed(self, address: Address) -> Bool {
  any slot: Slot {
    @placements.is_used(slot) and @placements.span(slot).has(address)
  }
}

pub spec fn Recycler.manages(self, address: Address) -> Bool {
  @holes.covers(address) or @has_placed(address)
}

pub spec fn Recycler.can_take(self, memory: Chunks, span: Span) -> Bool {
  @is_valid(memory)
    and (span.size() == 0 or memory.layout.fits(span))
    and every address: Address { not (span.has(address) and @manages(address)) }
}

pub spec fn Recycler.has_taken(
  self,
  earlier: Recycler,
  span: Span,
  before: Chunks,
  after: Chunks,
) -> Bool {
  @is_valid(after)
    and @holes.has_gained(earlier.holes, span)
    and @holes.covers_writes(before, after)
}

pub spec fn Recycler.has_released(self, earlier: Recycler, memory: Chunks, span: Span) -> Bool {
  @can_take(memory, span) and span.size() > 0 and every address: Address {
    (@manages(address) or span.has(address)) == earlier.manages(address)
  }
}

// Whether it has the same space as it had earlier, and has only written in what are now holes.
pub spec fn Recycler.has_made_holes(
  self,
  earlier: Recycler,
  before: Chunks,
  after: Chunks,
) -> Bool {
  @is_valid(after)
    and @holes.covers_writes(before, after)
    and every address: Address { @manages(address) == earlier.manages(address) }
}

// Whether a block went into the best hole, or else none fitted.
pub spec fn Recycler.has_chosen(
  self,
  size: Int,
  start: Address,
  before: Chunks,
  after: Chunks,
) -> Bool {
  @holes.covers_writes(before, after)
    and (@holes.is_best_fit(size, start) and after.has_chunks_of(before)
      or @holes.is_best_fit(size, none))
}

pub proof fn recycler_survives(recycler: Recycler, before: Chunks, after: Chunks) {
  require recycler.is_valid(before), after.has_grown_from(before)
  require every address: Address {
    if recycler.holes.covers(address) { after.byte(address) == before.byte(address) }
  }

  claim recycler.is_valid(after)

  // Only the holes depend on any bytes.
  holes_survive(recycler.holes, before, after)
}

pub proof fn recycler_outlasts(
  recycler: Recycler,
  before: Chunks,
  after: Chunks,
  lost: ChunkNumber,
) {
  require recycler.is_valid(before), after.has_lost(before, lost), recycler.holes.avoid(lost)
  require every address: Address {
    not (chunk_of(address) == lost and recycler.manages(address))
  }

  claim recycler.is_valid(after)

  holes_outlast(recycler.holes, before, after, lost)
  prove every slot: Slot {
    if recycler.placements.is_used(slot) {
      recycler.has_placed(recycler.placements.span(slot).start)
    }
  }
}

proof fn placing_keeps_valid(
  before: Recycler,
  after: Recycler,
  memory: Chunks,
  slot: Slot,
  span: Span,
) {
  require before.can_take(memory, span), span.size() > 0, identical(after.holes, before.holes)
  require after.placements.is_valid(), after.placements.matches_apart_from(slot, before.placements)
  require not before.placements.is_used(slot),
    after.placements.is_used(slot),
    after.placements.span(slot) == span
  claim after.is_valid(memory)
  claim every address: Address {
    after.manages(address) == (before.manages(address) or span.has(address))
  }

  prove every other: Slot {
    if before.placements.is_used(other) { before.placements.span(other).is_apart_from(span) }
  } by {
    prove before.placements.span(other).is_apart_from(span)
      or before.has_placed(max(span.start, before.placements.span(other).start))
  }
}

proof fn removing_keeps_valid(before: Recycler, after: Recycler, memory: Chunks, slot: Slot) {
  require before.is_valid(memory), identical(after.holes, before.holes)
  require after.placements.is_valid(), after.placements.matches_apart_from(slot, before.placements)
  require before.placements.is_used(slot), not after.placements.is_used(slot)
  claim after.has_released(before, memory, before.placements.span(slot))
}
