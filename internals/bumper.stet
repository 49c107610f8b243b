// Hands out space by advancing a cursor, and keeps no record of a block until it's freed.
//
// It can still tell exactly which blocks are live. The blocks that are bumped between one rewind
// and the next are a *run*, and they carry its stamp. A rewind can only cut runs short, so a block
// has survived if its run is still there, and still reaches past the block's start.

import ./chunks { Address, BlockSize, Span, chunk_of, chunk_start, offset_of }
import ./freed_blocks { FreedBlocks }

// It's never negative, so it can't match a vacant slot's.
pub type Stamp = Int where it >= 0

// A point that the cursor reached in the run with this stamp. Later ones compare as greater.
pub type Position { stamp: Int, cursor: Address }

pub Position is Equal, Ordered

pub const origin = Position { stamp: 0, cursor: 0 }

pub type Bumper {
  pub readonly cursor: Address,
  limit: Address,
  // The current run's stamp, which no other run ever has.
  pub readonly stamp: Stamp = 0,
  // The index that the current run will have among the earlier ones.
  pub readonly run: u32 = 0,
  // The end of each earlier run, oldest first. None is empty, so rewinding doesn't pile them up.
  runs: List<Position> = [],
  // Where the cursor stopped in each chunk before its own.
  pub readonly stops: List<Address> = [],
  pub readonly freed: FreedBlocks,
}

pub fn Bumper.new(first_chunk: Span) -> Bumper {
  Bumper { cursor: first_chunk.start, limit: first_chunk.end, freed: FreedBlocks.new() }
}

pub fn Bumper.has_room(self, size: BlockSize) -> Bool { size <= @limit - @cursor }

pub inline fn Bumper.advance(edit self, size: BlockSize) -> Address {
  start = @cursor
  @cursor += size
  start
}

// Gives the cursor this free space to advance through.
pub fn Bumper.enter(edit self, space: Span) {
  require space.start >= @cursor

  if chunk_of(space.start) > chunk_of(@cursor) { @stops.push(@cursor) }
  @cursor = space.start
  @limit = space.end
}

// Leaves the cursor with no room, until `enter` gives it some.
pub fn Bumper.halt(edit self) { @limit = @cursor }

pub fn Bumper.position(self) -> Position { Position { stamp: @stamp, cursor: @cursor } }

pub inline fn Bumper.is_live(self, run: Int, stamp: Int, start: Address) -> Bool {
  if @freed.has(start) { return false }
  stamp == @stamp or (@runs.get(run) is some(end) and end.stamp == stamp and start < end.cursor)
}

pub inline fn Bumper.free(edit self, block: Span, chunk_size: Size) {
  @freed.add(block, chunk_size)
}

pub fn Bumper.live_bytes(self) -> Int {
  @stops.sum(stop => offset_of(stop)) + offset_of(@cursor) - @freed.bytes
}

// Where a rewind to this position would leave the cursor. It may itself have been rewound past.
pub fn Bumper.floor(self, target: Position) -> Address { @survivor(target).1.cursor }

// Returns the space that live blocks take up from this address on, as far as the next freed block
// or the last block of the chunk, and where to look for more. The space may be empty.
pub fn Bumper.live_stretch(self, start: Address) -> (Span, Address) {
  chunk = chunk_of(start)
  stop = @stops.get(chunk) else @cursor
  if @freed.first_from(start) is some(freed) and freed.start < stop {
    return (Span { start, end: freed.start }, freed.end)
  }

  (
    Span { start, end: stop },
    if chunk < chunk_of(@cursor) { chunk_start(chunk + 1) } else { @cursor },
  )
}

// Drops the blocks that were bumped after this position, and leaves the cursor halted.
pub fn Bumper.rewind(edit self, target: Position) {
  (run, end) = @survivor(target)
  @runs.truncate(run)
  if end.cursor > (@runs.last() else origin).cursor { @runs.push(end) }
  @stamp += 1
  @run = u32.of(@runs.size) else out_of_memory()
  @freed.drop_from(end.cursor)
  @stops.truncate(chunk_of(end.cursor))
  @cursor = end.cursor
  @halt()
}

// The last position up to the target that hasn't been rewound past, and the index of its run.
inline fn Bumper.survivor(self, target: Position) -> (Size, Position) {
  var run = @runs.size, end = @position()
  while end.stamp > target.stamp {
    if run == 0 { return (0, origin) }
    run -= 1
    end = @runs[run]
  }

  (run, if target < end { target } else { end })
}
