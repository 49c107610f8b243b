// Reads and writes the ids that a hole keeps in its first and last four bytes.

import ./chunks { Chunks, Span, offset_of }
import ./damage { damaged }

pub const tag_size = 4

pub inline fn write_tags(edit memory: Chunks, hole: Span, id: u32) {
  claim if (old memory).layout.fits(hole) { damaged never called }
  claim memory.has_chunks_of(old memory)
  claim if memory.layout.fits(hole) {
    has_tags(memory, hole, id) and every address: Int {
      hole.has(address) or memory.byte(address) == (old memory).byte(address)
    }
  }

  edit chunk = memory.chunk_at(hole.start)
  first = offset_of(hole.start)
  last = offset_of(hole.end) - tag_size
  if not first <= last <= chunk.size - tag_size { damaged() }
  chunk.store_le32(first, id)
  chunk.store_le32(last, id)
}

// The four bytes below a span and the four above it, or 0 where its chunk ends.
pub inline fn tags_around(memory: Chunks, span: Span) -> (u32, u32) {
  claim if memory.layout.fits(span) { damaged never called }
  claim if memory.layout.fits(span) {
    (offset_of(span.start) == 0 or result.0 == tag_at(memory, span.start - tag_size))
      and (not memory.layout.has(span.end) or result.1 == tag_at(memory, span.end))
  }

  chunk = memory.chunk_at(span.start)
  (chunk.le32(offset_of(span.start) - tag_size) else 0, chunk.le32(offset_of(span.end)) else 0)
}

// The first four bytes of a span.
pub fn first_tag(memory: Chunks, span: Span) -> u32 {
  claim if memory.layout.fits(span) { damaged never called }
  claim if memory.layout.fits(span) { result == tag_at(memory, span.start) }

  memory.chunk_at(span.start).le32(offset_of(span.start)) else damaged()
}

pub spec fn has_tags(memory: Chunks, hole: Span, id: u32) -> Bool {
  tag_at(memory, hole.start) == id and tag_at(memory, hole.end - tag_size) == id
}

pub spec fn tag_at(memory: Chunks, address: Int) -> Int {
  Int(memory.byte(address))
    + 0x100 * Int(memory.byte(address + 1))
    + 0x1_0000 * Int(memory.byte(address + 2))
    + 0x100_0000 * Int(memory.byte(address + 3))
}
