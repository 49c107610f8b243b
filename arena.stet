// An arena allocator that hands out space by advancing a cursor, and rewinds to saved marks.

pub module

import ./internals/bumper { Bumper }
import ./internals/chunks { Address, Chunks, Span, footprint }

// A number of bytes from 0 to 2^47, which is all the address space that a process has.
pub type BlockSize = chunks.BlockSize

pub data Options {
  // Each later chunk is at least as large as all the others together.
  first_chunk_size: BlockSize = 16 * 1024,
}

// Refers to some bytes in an arena. It can be copied and kept freely, and once the block has been
// freed it refers to nothing, even after its space has been reused.
pub type Block {
  start: Address,
  pub readonly size: BlockSize,
  // These identify the run that it was bumped in.
  stamp: Int,
  slot: u32,
}

pub Block is Equal

// A moment in an arena's life. It costs the arena nothing, so there's no need to release it.
pub type Mark { bumped: bumper.Position }

// The block has been freed, by itself or by a rewind.
pub data Gone {}

Gone is Shown {
  fn text(self) -> Text { "the block has already been freed" }
}

// A block counts as its size rounded up to a multiple of 8 bytes, and as at least 8.
pub data Stats {
  live_bytes: Int,
  // What has been freed individually.
  hole_bytes: Int,
  // The chunks that have been taken from the system, and their total size.
  chunks: Int,
  capacity: Int,
}

// It's unique so that a slip can't copy all of its memory.
pub unique type Arena { memory: Chunks, bumper: Bumper }

pub fn Arena.new(options: Options = Options {}) -> Arena {
  memory = Chunks.new(options.first_chunk_size)
  Arena { bumper: Bumper.new(memory.span_of(0)), memory }
}

// Returns a block of this size. It isn't cleared, so it holds whatever was last in its space.
pub inline fn Arena.allocate(edit self, size: BlockSize) -> Block {
  needed = footprint(size)
  if not @bumper.has_room(needed) { @bumper.enter(@memory.open(needed)) }
  Block { start: @bumper.advance(needed), size, stamp: @bumper.stamp, slot: u32(@bumper.run()) }
}

// Allocates a block that holds a copy of these bytes.
pub fn Arena.store(edit self, contents: [u8]) -> Block {
  block = @allocate(contents.size)
  @memory.bytes(block.start, block.size).copy_from(contents)
  block
}

// Whether the block is still live.
pub fn Arena.has(self, block: Block) -> Bool {
  @bumper.is_live(block.slot, block.stamp, block.start)
}

// Returns the block's own bytes, which can be changed in place.
pub fn Arena.bytes(self, block: Block) -> edit [u8] fails Gone {
  if not @has(block) { fail Gone {} }
  @memory.bytes(block.start, block.size)
}

// Frees one block. If it's already gone, this fails and changes nothing.
pub fn Arena.free(edit self, block: Block) fails Gone {
  if not @has(block) { fail Gone {} }
  @bumper.free(Span { start: block.start, end: block.start + footprint(block.size) })
}

pub fn Arena.mark(self) -> Mark { Mark { bumped: @bumper.position() } }

// Frees exactly the blocks that were allocated after the mark was made. A mark can be used any
// number of times, even after a rewind to an older one.
pub fn Arena.rewind(edit self, mark: Mark) {
  @bumper.rewind(mark.bumped)
  @bumper.enter(@memory.close_after(@bumper.cursor))
}

// Frees every block, and keeps the chunks.
pub fn Arena.reset(edit self) { @rewind(Mark { bumped: bumper.origin }) }

pub fn Arena.stats(self) -> Stats {
  Stats {
    live_bytes: @bumper.live_bytes(),
    hole_bytes: @bumper.freed.bytes,
    chunks: @memory.count(),
    capacity: @memory.capacity(),
  }
}
