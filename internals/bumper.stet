// Hands out space by advancing a cursor, and keeps no record of a block until it's freed.
//
// It can still tell exactly which blocks are live. The blocks that are bumped between one rewind
// and the next are a *run*, and they carry its stamp. A rewind can only cut runs short, so a block
// has survived if its run is still there, and still reaches past the block's start.

import ./chunks { Address, BlockSize, Span, chunk_of, chunk_start, offset_of }
import ./freed_blocks { FreedBlocks }

// A point that the cursor reached in the run with this stamp. Later ones compare as greater.
pub type Position { stamp: Int, cursor: Address }

pub Position is Equal, Ordered

pub const origin = Position { stamp: 0, cursor: 0 }

pub type Bumper {
  pub readonly cursor: Address,
  limit: Address,
  // The current run's stamp, which no other run ever has.
  pub readonly stamp: Int = 0,
  // The end of each earlier run, oldest first. None is empty, so rewinding doesn't pile them up.
  runs: List<Position> = [],
  // Where the cursor stopped in each chunk before its own.
  pub readonly stops: List<Address> = [],
  pub readonly freed: FreedBlocks,
}

pub fn Bumper.new(first_chunk: Span) -> Bumper {
  Bumper { cursor: first_chunk.start, limit: first_chunk.end, freed: FreedBlocks.new() }
}

pub fn Bumper.has_room(self, size: BlockSize) -> Bool { size <= @limit - @cursor }

pub inline fn Bumper.advance(edit self, size: BlockSize) -> Address {
  start = @cursor
  @cursor += size
  start
}

// Gives the cursor this free space to advance through.
pub fn Bumper.enter(edit self, space: Span) {
  require space.start >= @cursor

  if chunk_of(space.start) > chunk_of(@cursor) { @stops.push(@cursor) }
  @cursor = space.start
  @limit = space.end
}

// Leaves the cursor with no room, until `enter` gives it some.
pub fn Bumper.halt(edit self) { @limit = @cursor }

// The index that the current run will have among the earlier ones.
pub fn Bumper.run(self) -> Size { @runs.size }

pub fn Bumper.position(self) -> Position { Position { stamp: @stamp, cursor: @cursor } }

pub fn Bumper.is_live(self, run: Int, stamp: Int, start: Address) -> Bool {
  if @freed.has(start) { return false }
  stamp == @stamp or (@runs.get(run) is some(end) and end.stamp == stamp and start < end.cursor)
}

pub fn Bumper.free(edit self, block: Span) { @freed.add(block) }

pub fn Bumper.live_bytes(self) -> Int {
  @stops.sum(stop => offset_of(stop)) + offset_of(@cursor) - @freed.bytes
}

// Drops the blocks that were bumped after this position, which may itself have been rewound past.
// It calls `release` with the space of those that were still live, and leaves the cursor halted.
pub fn Bumper.rewind(edit self, target: Position, release: fn(Span)) {
  @cut_runs(target)
  @stamp += 1
  floor = @run_start().cursor
  while chunk_of(@cursor) > chunk_of(floor) {
    @retreat(chunk_start(chunk_of(@cursor)), release)
    @cursor = @stops.pop() else panic("every chunk below the cursor has a stop")
  }

  @retreat(floor, release)
  @halt()
}

// Moves the cursor back within its chunk. What lies between the freed blocks is live.
fn Bumper.retreat(edit self, floor: Address, release: fn(Span)) {
  while @freed.pop_from(floor) is some(freed) {
    release(Span { start: freed.end, end: @cursor })
    @cursor = freed.start
  }

  release(Span { start: floor, end: @cursor })
  @cursor = floor
}

// Ends the current run, and keeps only the parts of runs that come before the target.
fn Bumper.cut_runs(edit self, target: Position) {
  var end = @position()
  while end.stamp > target.stamp { end = @runs.pop() else return }
  if target < end { end = target }
  if end.cursor > @run_start().cursor { @runs.push(end) }
}

fn Bumper.run_start(self) -> Position { @runs.last() else origin }
