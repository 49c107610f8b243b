// Hands out space by advancing a cursor, and keeps no record of each block.

import ./chunks { Address, BlockSize, Span }

pub type Bumper { cursor: Address, limit: Address }

pub fn Bumper.new(first_chunk: Span) -> Bumper {
  Bumper { cursor: first_chunk.start, limit: first_chunk.end }
}

pub fn Bumper.has_room(self, size: BlockSize) -> Bool { size <= @limit - @cursor }

pub inline fn Bumper.advance(edit self, size: BlockSize) -> Address {
  start = @cursor
  @cursor += size
  start
}

// Moves the cursor on to the next chunk.
pub fn Bumper.enter(edit self, chunk: Span) {
  @cursor = chunk.start
  @limit = chunk.end
}
