// Places blocks in holes, and makes holes of them again. All of the arena's free space is here.

import ./chunks { Address, BlockSize, Chunks, Span }
import ./holes { Holes }
import ./placements { Placements, Serial, Slot }

pub type Recycler { holes: Holes, placements: Placements }

pub fn Recycler.new() -> Recycler {
  Recycler { holes: Holes.new(), placements: Placements.new() }
}

pub fn Recycler.live_bytes(self) -> Int { @placements.bytes }

pub fn Recycler.is_live(self, slot: Slot, serial: Serial) -> Bool { @placements.has(slot, serial) }

pub fn Recycler.add_hole(edit self, edit memory: Chunks, span: Span) {
  @holes.add(edit memory, span)
}

pub inline fn Recycler.place(
  edit self,
  edit memory: Chunks,
  size: BlockSize,
  serial: Serial,
) -> (Address, Slot) {
  claim before Chunks.open(_, needed) { Holes.carve(size: needed) returned none }

  start = @holes.carve(edit memory, size) else @take_chunk(edit memory, size)
  (start, @placements.add(serial, Span { start, end: start + size }))
}

// Takes this many bytes from the start of a new chunk.
fn Recycler.take_chunk(edit self, edit memory: Chunks, size: BlockSize) -> Address {
  chunk = memory.open(size)
  @holes.add(edit memory, Span { start: chunk.start + size, end: chunk.end })
  chunk.start
}

pub inline fn Recycler.free(edit self, edit memory: Chunks, slot: Slot, span: Span) {
  @placements.remove(slot, span.size())
  @holes.add(edit memory, span)
}

// Frees the blocks that have this serial number or a later one.
pub inline fn Recycler.rewind(edit self, edit memory: Chunks, serial: Serial) {
  if not @placements.has_any_from(serial) { return }

  // Blocks that were placed in a row usually lie in a row, and then they're freed as one.
  var row = @placements.pop()
  while @placements.has_any_from(serial) {
    span = @placements.pop()
    if span.end == row.start {
      row.start = span.start
    } else {
      @holes.give_back(edit memory, replace(edit row, span))
    }
  }

  @holes.give_back(edit memory, row)
}
