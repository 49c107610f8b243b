// An arena allocator that hands out space by advancing a cursor.

pub module

import ./internals/bumper { Bumper }
import ./internals/chunks { Address, Chunks, footprint }

// A number of bytes from 0 to 2^47, which is all the address space that a process has.
pub type BlockSize = chunks.BlockSize

pub data Options {
  // Each later chunk is at least as large as all the others together.
  first_chunk_size: BlockSize = 16 * 1024,
}

// Refers to some bytes in an arena. It can be copied and kept freely.
pub type Block { start: Address, pub readonly size: BlockSize }

pub Block is Equal

// It's unique so that a slip can't copy all of its memory.
pub unique type Arena { memory: Chunks, bumper: Bumper }

pub fn Arena.new(options: Options = Options {}) -> Arena {
  memory = Chunks.new(options.first_chunk_size)
  Arena { bumper: Bumper.new(memory.span_of(0)), memory }
}

// Returns a block of this size. It isn't cleared, so it holds whatever was last in its space.
pub inline fn Arena.allocate(edit self, size: BlockSize) -> Block {
  needed = footprint(size)
  if not @bumper.has_room(needed) { @bumper.enter(@memory.open(needed)) }
  Block { start: @bumper.advance(needed), size }
}

// Allocates a block that holds a copy of these bytes.
pub fn Arena.store(edit self, contents: [u8]) -> Block {
  block = @allocate(contents.size)
  @memory.bytes(block.start, block.size).copy_from(contents)
  block
}

// Returns the block's own bytes, which can be changed in place.
pub fn Arena.bytes(self, block: Block) -> edit [u8] { @memory.bytes(block.start, block.size) }
