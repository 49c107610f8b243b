// The free space of a recycling arena. Holes that touch are always merged.
//
// A hole's first and last four bytes hold its id, which is how a freed block finds its neighbors.
// Blocks have no headers, so the bytes next to one may be a caller's, and may look like an id. An
// id is therefore only believed if that hole's own entry says that it touches the block.

import ./chunks { Address, BlockSize, Chunks, Span, offset_of }
import ./size_lists { HoleId, SizeLists }

const tag_size = 4

pub type Holes { lists: SizeLists }

pub fn Holes.new() -> Holes { Holes { lists: SizeLists.new() } }

pub fn Holes.bytes(self) -> Int { @lists.bytes }

// Makes a hole of a span that has no live block, and isn't part of a hole already.
pub fn Holes.add(edit self, edit memory: Chunks, span: Span) {
  if span.size() == 0 { return }

  var merged = span
  edit chunk = memory.chunk_at(span.start)
  below = @ending_at(chunk, span.start)
  above = @starting_at(chunk, span.end)
  if below is some(id) { merged.start = @lists.span(id).start }
  if above is some(id) { merged.end = @lists.span(id).end }
  if below is some(id) and above is not none { @lists.remove(id) }

  id = if (above else below) is some(neighbor) {
    @lists.resize(neighbor, merged)
    neighbor
  } else {
    @lists.add(merged)
  }

  chunk.store_le32(offset_of(merged.start), id)
  chunk.store_le32(offset_of(merged.end) - tag_size, id)
}

// Takes this many bytes from the start of the smallest hole that has them.
pub fn Holes.carve(edit self, edit memory: Chunks, size: BlockSize) -> Address? {
  id = try @lists.best_fit(size)
  hole = @lists.span(id)
  rest = Span { start: hole.start + size, end: hole.end }
  if rest.size() == 0 {
    @lists.remove(id)
  } else {
    @lists.resize(id, rest)
    memory.chunk_at(rest.start).store_le32(offset_of(rest.start), id)
  }

  hole.start
}

fn Holes.ending_at(self, chunk: [u8], address: Address) -> HoleId? {
  id = try chunk.le32(offset_of(address) - tag_size)
  if @lists.span(id).end == address { id } else { none }
}

fn Holes.starting_at(self, chunk: [u8], address: Address) -> HoleId? {
  id = try chunk.le32(offset_of(address))
  if @lists.span(id).start == address { id } else { none }
}
