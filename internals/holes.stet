// The free space of a recycling arena. Holes that touch are always merged.
//
// A hole's first and last four bytes hold its id, which is how a freed block finds its neighbors.
// Blocks have no headers, so the bytes next to one may be a caller's, and may look like an id. An
// id is therefore only believed if that hole's own entry says that it touches the block.
//
// The hole that was carved last is *open*. Its list and its tags aren't updated until some other
// hole is needed, so the next blocks can be bumped from it. If they're all given back, as when a
// revision is discarded, the lists never change at all.

import ./chunks { Address, BlockSize, Chunks, Span, no_span, offset_of }
import ./size_lists { HoleId, SizeLists, large_size, no_hole }

const tag_size = 4

pub type Holes {
  lists: SizeLists,
  open: HoleId = no_hole,
  // Where the open hole's list says that it starts, and what's really left of it.
  open_start: Address = 0,
  rest: Span = no_span,
}

pub fn Holes.new() -> Holes { Holes { lists: SizeLists.new() } }

// Makes a hole of a span that has no live block, and isn't part of a hole already.
pub fn Holes.add(edit self, edit memory: Chunks, span: Span) {
  if span.size() == 0 { return }

  @close(edit memory)
  var merged = span
  edit chunk = memory.chunk_at(span.start)
  below = @id_at(chunk, offset_of(span.start) - tag_size)
  above = @id_at(chunk, offset_of(span.end))

  // An entry that isn't in use has an empty span at address 0.
  if @lists.span(below).end == span.start and span.start > 0 {
    merged.start = @lists.span(below).start
    @lists.remove(below)
  }

  if @lists.span(above).start == span.end {
    merged.end = @lists.span(above).end
    @lists.remove(above)
  }

  id = @lists.add(merged)
  write_tags(edit chunk, merged, id)
}

// This does what `add` does for a span that isn't empty, and is quicker if it was carved last.
pub inline fn Holes.give_back(edit self, edit memory: Chunks, span: Span) {
  if span.end != @rest.start or span.start < @open_start {
    @add(edit memory, span)
  } else if span.start > @open_start {
    @rest.start = span.start
  } else {
    write_tags(edit memory.chunk_at(span.start), Span { ..span, end: @rest.end }, @open)
    @open = no_hole
    @rest = no_span
  }
}

// Takes this many bytes from the start of the smallest hole that has them.
pub inline fn Holes.carve(edit self, edit memory: Chunks, size: BlockSize) -> Address? {
  // A large hole is only open if it's the smallest of them, so only a small one could fit better.
  if size <= @rest.size() and not @lists.has_small_between(size, @rest.size()) {
    start = @rest.start
    @rest.start += size
    return start
  }

  @close(edit memory)
  @open = try @lists.best_fit(size)
  hole = @lists.span(@open)
  @open_start = hole.start
  @rest = Span { start: hole.start + size, end: hole.end }
  if size >= large_size { @close(edit memory) }
  hole.start
}

inline fn Holes.close(edit self, edit memory: Chunks) {
  if @open != no_hole { @list_rest(edit memory) }
}

fn Holes.list_rest(edit self, edit memory: Chunks) {
  id = replace(edit @open, no_hole)
  rest = replace(edit @rest, no_span)
  if rest.size() == 0 {
    @lists.remove(id)
  } else {
    @lists.resize(id, rest)
    write_tags(edit memory.chunk_at(rest.start), rest, id)
  }
}

inline fn write_tags(edit chunk: [u8], hole: Span, id: HoleId) {
  chunk.store_le32(offset_of(hole.start), id)
  chunk.store_le32(offset_of(hole.end) - tag_size, id)
}

// The id that these four bytes would be, if they were a tag.
inline fn Holes.id_at(self, chunk: [u8], offset: Int) -> HoleId {
  @lists.id_from(chunk.le32(offset) else no_hole)
}
