// Hands out space by advancing a cursor, and keeps no record of a block until it's freed.
//
// It can still tell exactly which blocks are live. The blocks that are bumped between one rewind
// and the next are a *run*, and they carry its stamp. A rewind can only cut runs short, so a block
// has survived if its run is still there, and still reaches past the block's start.

import ./chunks {
  Address, BlockSize, ChunkNumber, ChunkSize, Layout, Span, chunk_of, chunk_start, granule,
  is_place, offset_of,
}
import ./damage { ByteCount, byte_count, damaged }
import ./freed_blocks { FreedBlocks, total_below }

// It's never negative, so it can't match a vacant slot's.
pub type Stamp = Size

// A point that the cursor reached in the run with this stamp. Later ones compare as greater.
pub type Position { pub readonly stamp: Int, pub readonly cursor: Address }

pub Position is Equal, Ordered

pub const origin = Position { stamp: 0, cursor: 0 }

pub type Bumper {
  pub readonly cursor: Address,
  pub readonly limit: Address,
  // The current run's stamp, which no other run ever has.
  pub readonly stamp: Stamp = 0,
  // The index that the current run will have among the earlier ones.
  pub readonly run: u32 = 0,
  // The end of each earlier run, oldest first. None is empty, so rewinding doesn't pile them up.
  runs: List<Position> = [],
  // Where the cursor stopped in each chunk before its own.
  pub readonly stops: List<Address> = [],
  // The bytes that it passed in those chunks, so that the statistics needn't visit each one.
  earlier_bytes: ByteCount = 0,
  pub readonly freed: FreedBlocks,
  // Every block that was ever bumped.
  pub readonly blocks: ProofOnly<List<Bumped>> = proof_only([]),
}
  claim @stops.size <= chunk_of(@cursor)
  claim @earlier_bytes == @stops.sum(stop => offset_of(stop))

pub data Bumped { run: u32, stamp: Stamp, span: Span }

pub fn Bumper.new(first_chunk: Span) -> Bumper {
  claim result.blocks.is_empty() and result.freed.bytes == 0 and result.cursor == first_chunk.start
  claim every layout: Layout {
    if first_chunk.start == 0 and layout.is_end(first_chunk) {
      result.is_valid() and result.lies_in(layout)
    }
  }

  Bumper { cursor: first_chunk.start, limit: first_chunk.end, freed: FreedBlocks.new() }
}

pub fn Bumper.has_room(self, size: BlockSize) -> Bool { size <= @limit - @cursor }

pub inline fn Bumper.advance(edit self, size: BlockSize) -> Address {
  spec is_sound = (old self).is_valid() and size > 0 and size % granule == 0
  spec bumped = Bumped {
    run: old @run,
    stamp: old @stamp,
    span: Span { start: old @cursor, end: old @cursor + size },
  }

  require @has_room(size)
  claim result == old @cursor and @cursor == result + size
  claim if is_sound { @blocks == old @blocks + [bumped] }
  claim if is_sound {
    @is_valid() and @is_alive(bumped) and not (old @blocks).has(bumped)
  }

  claim if is_sound {
    every block in old @blocks { @is_alive(block) == (old self).is_alive(block) }
  }

  claim if is_sound {
    every mark: Position {
      if (old self).knows(mark) { @knows(mark) and not bumped.is_before(mark) }
    }
  }

  claim if is_sound {
    every layout: Layout {
      if (old self).lies_in(layout) { @lies_in(layout) }
    }
  }

  start = @cursor
  @cursor += size
  @blocks =
    proof_only(@blocks + [Bumped { run: @run, stamp: @stamp, span: Span { start, end: @cursor } }])
  start
}

// Gives the cursor this free space to advance through.
pub fn Bumper.enter(edit self, space: Span) {
  spec is_sound = (old self).is_valid()
    and (space.start == old @cursor or space.start == (chunk_of(old @cursor) + 1) * chunk_start(1))
    and space.start <= space.end
    and chunk_of(space.end) == chunk_of(space.start)
    and is_place(space.end)

  claim if space.start >= old @cursor { damaged never called }
  claim @cursor == space.start and @limit == space.end
  claim if is_sound {
    @is_valid() and @has_blocks_of(old self) and @knows_marks_of(old self)
  }

  claim every layout: Layout {
    if is_sound and (old self).lies_in(layout) and layout.is_end(space) { @lies_in(layout) }
  }

  if space.start < @cursor { damaged() }
  if chunk_of(space.start) > chunk_of(@cursor) {
    @stops.push(@cursor)
    @earlier_bytes = byte_count(@earlier_bytes + offset_of(@cursor))
  }

  @cursor = space.start
  @limit = space.end
}

// Leaves the cursor with no room, until `enter` gives it some.
pub fn Bumper.halt(edit self) {
  claim identical(self, Bumper { ..old self, limit: @cursor })
  claim if (old self).is_valid() { @is_valid() and @knows_marks_of(old self) }

  @limit = @cursor
}

pub fn Bumper.position(self) -> Position { Position { stamp: @stamp, cursor: @cursor } }

pub inline fn Bumper.is_live(self, run: Int, stamp: Int, start: Address) -> Bool {
  claim if @is_valid() {
    every block in @blocks {
      if block.run == run and block.stamp == stamp and block.span.start == start {
        result == @is_alive(block)
      }
    }
  }

  if @freed.has(start) { return false }
  stamp == @stamp or (@runs.get(run) is some(end) and end.stamp == stamp and start < end.cursor)
}

pub inline fn Bumper.free(edit self, span: Span, chunk_size: ChunkSize) {
  require span.size() >= granule
  claim @freed.bytes == old @freed.bytes + span.size()
  claim every freed in @blocks, layout: Layout {
    if (old self).is_valid()
        and (old self).lies_in(layout)
        and (old self).is_alive(freed)
        and freed.span == span
        and layout.sizes.get(chunk_of(span.start)) == chunk_size {
      @is_valid()
        and @lies_in(layout)
        and @knows_marks_of(old self)
        and (every block in @blocks {
          @is_alive(block) == ((old self).is_alive(block) and block != freed)
        })
        and every address: Address {
          @holds(address) == ((old self).holds(address) and not span.has(address))
        }
    }
  }

  @freed.add(span, chunk_size)
}

pub fn Bumper.live_bytes(self) -> ByteCount {
  byte_count(@earlier_bytes + offset_of(@cursor) - @freed.bytes)
}

// Where a rewind to this position would leave the cursor. It may itself have been rewound past.
pub fn Bumper.floor(self, target: Position) -> Address {
  claim if @is_valid() and @knows(target) { @is_floor(target, result) }

  (run, end) = @survivor(target)
  proof if @is_valid() and @knows(target) { survivor_is_floor(self, target, run, end) }
  end.cursor
}

// Returns the space that live blocks take up from this address on, as far as the next freed block
// or the last block of the chunk, and where to look for more. The space may be empty.
pub fn Bumper.live_stretch(self, start: Address) -> (Span, Address) {
  spec is_sound = @is_valid() and @can_stop_at(start) and start < @cursor

  claim if is_sound { damaged never called }
  claim if start < @cursor { result.1 > start }
  claim if is_sound {
    @can_stop_at(result.1) and (result.0.size() == 0 or result.0.is_whole())
  }

  claim if is_sound {
    every address: Address {
      result.0.has(address) == (@holds(address) and start <= address < result.1)
    }
  }

  chunk = chunk_of(start)
  stop = @stops.get(chunk) else @cursor
  if @freed.first_from(start) is some(freed) and freed.start < stop {
    return (Span { start, end: freed.start }, freed.end)
  }

  (
    Span { start, end: stop },
    if chunk < chunk_of(@cursor) { chunk_start(chunk + 1) } else { @cursor },
  )
}

// Drops the blocks that were bumped after this position, and leaves the cursor halted.
pub fn Bumper.rewind(edit self, target: Position) {
  spec is_sound = (old self).is_valid() and (old self).knows(target)

  claim if is_sound { damaged never called }
  claim @limit == @cursor and @cursor == (old self).floor(target)
  claim if is_sound { @is_valid() and @knows_marks_of(old self) }
  claim if is_sound { @freed.bytes == total_below(old @freed.spans, @cursor) }
  claim if is_sound {
    every block in @blocks {
      @is_alive(block) == ((old self).is_alive(block) and block.is_before(target))
    }
  }

  claim if is_sound {
    every address: Address {
      @holds(address) == ((old self).holds(address) and address < @cursor)
    }
  }

  claim if is_sound {
    every layout: Layout {
      if (old self).lies_in(layout) { @lies_in(layout) }
    }
  }

  (run, end) = @survivor(target)
  proof if is_sound { survivor_is_floor(self, target, run, end) }
  @runs.truncate(run)
  if end.cursor > (@runs.last() else origin).cursor { @runs.push(end) }
  @stamp += 1
  @run = u32.of(@runs.size) else out_of_memory()
  @freed.drop_from(end.cursor)
  if chunk_of(end.cursor) < @stops.size { @drop_stops_from(chunk_of(end.cursor)) }
  @cursor = end.cursor
  @halt()
}

fn Bumper.drop_stops_from(edit self, chunk: ChunkNumber) {
  require chunk <= @stops.size

  @earlier_bytes = byte_count(@earlier_bytes - @stops[chunk..].sum(stop => offset_of(stop)))
  @stops.truncate(chunk)
}

// The last position up to the target that hasn't been rewound past, and the index of its run.
inline fn Bumper.survivor(self, target: Position) -> (Size, Position) {
  claim @is_survivor(target, result.0, result.1)

  var run = @runs.size, end = @position()
  while end.stamp > target.stamp {
    // Every run after this one is newer than the target.
    invariant 0 <= run <= @runs.size and end == @end_of(run)
    invariant every later in run + 1..=@runs.size { @end_of(later).stamp > target.stamp }

    if run == 0 { return (0, origin) }
    run -= 1
    end = @runs[run]
  }

  (run, if target < end { target } else { end })
}

// The rest is only for claims.

pub spec fn Bumped.is_before(self, mark: Position) -> Bool {
  @stamp < mark.stamp or @stamp == mark.stamp and @span.start < mark.cursor
}

// Where the run with this index ends. The current one is the last.
spec fn Bumper.end_of(self, run: Int) -> Position {
  if 0 <= run < @runs.size { @runs[run] } else { Position { stamp: @stamp, cursor: @cursor } }
}

// Whether the block hasn't been rewound, though it may have been freed.
pub spec fn Bumper.survives(self, block: Bumped) -> Bool {
  block.run <= @runs.size
    and @end_of(block.run).stamp == block.stamp
    and block.span.start < @end_of(block.run).cursor
}

pub spec fn Bumper.is_alive(self, block: Bumped) -> Bool {
  @survives(block) and not @freed.spans.has(block.span)
}

// How far the cursor has got in this chunk.
pub spec fn Bumper.stop_in(self, chunk: ChunkNumber) -> Int {
  if chunk < @stops.size { @stops[chunk] } else if chunk == @stops.size { @cursor } else { 0 }
}

pub spec fn Bumper.has_passed(self, address: Address) -> Bool {
  address < @stop_in(chunk_of(address))
}

// Whether the byte is in a live bumped block.
pub spec fn Bumper.holds(self, address: Address) -> Bool {
  @has_passed(address) and not @freed.covers(address)
}

// Whether the cursor has been here, and it's not inside a freed block.
pub spec fn Bumper.can_stop_at(self, address: Address) -> Bool {
  address <= @stop_in(chunk_of(address)) and @freed.is_boundary(address)
}

// Whether the cursor has been here, between two blocks.
spec fn Bumper.is_cut(self, address: Address) -> Bool {
  address % granule == 0 and address <= @stop_in(chunk_of(address)) and every block in @blocks {
    not (@survives(block) and block.span.start < address < block.span.end)
  }
}

pub spec fn Bumper.has_blocks_of(self, earlier: Bumper) -> Bool {
  (every block in @blocks { @is_alive(block) == earlier.is_alive(block) })
    and every address: Address { @holds(address) == earlier.holds(address) }
}

// Whether this is a position that the cursor really had.
pub spec fn Bumper.knows(self, mark: Position) -> Bool {
  opaque

  0 <= mark.stamp <= @stamp
    and (mark.stamp < @stamp or mark.cursor <= @cursor)
    and every run in 0..=@runs.size {
      if @end_of(run).stamp == mark.stamp and mark.cursor <= @end_of(run).cursor {
        @is_cut(mark.cursor) and every earlier in 0..run { @runs[earlier].cursor <= mark.cursor }
      }
    }
}

pub spec fn Bumper.knows_marks_of(self, earlier: Bumper) -> Bool {
  every mark: Position {
    if earlier.knows(mark) { @knows(mark) }
  }
}

// Whether the blocks from before the mark end by this address, and the others start from it.
pub spec fn Bumper.is_floor(self, mark: Position, floor: Address) -> Bool {
  floor <= @cursor and @can_stop_at(floor) and every block in @blocks {
    if @survives(block) {
      if block.is_before(mark) { block.span.end <= floor } else { block.span.start >= floor }
    }
  }
}

spec fn Bumper.is_survivor(self, target: Position, run: Int, end: Position) -> Bool {
  whole = @end_of(run)
  0 <= run <= @runs.size
    and (every later in run + 1..=@runs.size { @end_of(later).stamp > target.stamp })
    and if whole.stamp > target.stamp {
      run == 0 and end == origin
    } else if whole.stamp == target.stamp and target.cursor < whole.cursor {
      end == target
    } else {
      end == whole
    }
}

pub spec fn Bumper.is_valid(self) -> Bool {
  opaque

  @freed.is_valid() and @has_valid_stops() and @has_valid_runs() and @has_valid_blocks()
}

spec fn Bumper.has_valid_stops(self) -> Bool {
  @stops.size == chunk_of(@cursor)
    and is_place(@cursor)
    and @cursor <= @limit
    and chunk_of(@limit) == chunk_of(@cursor)
    and is_place(@limit)
    and every chunk, stop in @stops { chunk_of(stop) == chunk and is_place(stop) }
}

spec fn Bumper.has_valid_runs(self) -> Bool {
  @run == @runs.size
    and (every run in 0..@runs.size { @runs[run].stamp >= 0 and @is_cut(@runs[run].cursor) })
    and every run in 0..@runs.size, later in run + 1..=@runs.size {
      @runs[run].stamp < @end_of(later).stamp and @runs[run].cursor <= @end_of(later).cursor
    }
}

// The blocks that haven't been rewound fill the space that the cursor has passed, in order of age.
spec fn Bumper.has_valid_blocks(self) -> Bool {
  (every block in @blocks {
    block.span.is_whole()
      and block.stamp <= @stamp
      and (block.stamp < @stamp or @survives(block))
      and every run in 0..=@runs.size {
        if @end_of(run).stamp == block.stamp { run == block.run }
      }
  })
    and (every block in @blocks {
      if @survives(block) {
        block.span.end <= min(@end_of(block.run).cursor, @stop_in(chunk_of(block.span.start)))
          and every earlier in 0..block.run { @runs[earlier].cursor <= block.span.start }
      }
    })
    and (every one in @blocks, other in @blocks {
      if @survives(one) and @survives(other) { one == other or one.span.is_apart_from(other.span) }
    })
    and (every span in @freed.spans {
      any block in @blocks { @survives(block) and block.span == span }
    })
    and every address: Address {
      if @has_passed(address) {
        any block in @blocks { @survives(block) and block.span.has(address) }
      }
    }
}

pub spec fn Bumper.lies_in(self, layout: Layout) -> Bool {
  @freed.lies_in(layout)
    and chunk_of(@cursor) < layout.sizes.size
    and @cursor <= @limit <= layout.end_of(chunk_of(@cursor))
    and every stop in @stops { stop <= layout.end_of(chunk_of(stop)) }
}

// The live blocks are apart, and are just the bytes that the bumper holds.
pub proof fn blocks_are_held(bumper: Bumper) {
  require bumper.is_valid()
  claim every one in bumper.blocks, other in bumper.blocks {
    if bumper.is_alive(one) and bumper.is_alive(other) {
      one == other or one.span.is_apart_from(other.span)
    }
  }

  claim every address: Address {
    bumper.holds(address)
      == any block in bumper.blocks { bumper.is_alive(block) and block.span.has(address) }
  }
}

pub proof fn freed_blocks_were_passed(bumper: Bumper) {
  require bumper.is_valid()
  claim bumper.freed.is_valid()
  claim every address: Address {
    if bumper.freed.covers(address) { bumper.has_passed(address) }
  }
}

pub proof fn knows_its_ends(bumper: Bumper) {
  require bumper.is_valid()
  claim bumper.knows(origin) and bumper.knows(bumper.position())
  claim every block in bumper.blocks {
    block.is_before(bumper.position()) and not block.is_before(origin)
  }
}

proof fn survivor_is_floor(bumper: Bumper, target: Position, run: Int, end: Position) {
  require bumper.is_valid(), bumper.knows(target), bumper.is_survivor(target, run, end)
  claim bumper.is_floor(target, end.cursor) and bumper.is_cut(end.cursor)
  claim every earlier in 0..run { bumper.runs[earlier].cursor <= end.cursor }
}
