// Hands out space by advancing a cursor, and keeps no record of a block until it's freed.
//
// The cursor goes through the chunks on its *path*, whose numbers may be in any order. So what puts
// the blocks in order is their distance along that path, as distance.stet describes.
//
// A chunk that's given back leaves the path, but no distance changes. So there's a *gap* where it
// lay, all of which has been freed. Gaps that touch are one, and none needs a record.

part proofs/bumper

import ./chunks {
  Address, BlockSize, ChunkNumber, ChunkSize, Layout, Offset, Span, chunk_of, chunk_start, granule,
  is_place, max_chunk_size, offset_of,
}
import ./damage { damaged, miscounted }
import ./distance { Distance, as_distance }
import ./freed_blocks { FreedBlocks, total_below }
import ./runs { Runs, Stamp }

// A point that the cursor reached while this was the stamp.
pub type Position {
  pub readonly stamp: Int,
  pub readonly cursor: Address,
  pub readonly distance: Distance,
}

pub const origin = Position { stamp: 0, cursor: 0, distance: 0 }

// Later than any stamp.
const not_entered = Int.max_value()

// The distance of a chunk's first byte. The rest of the chunk is then at a `Distance` too.
type Base = Int where 0 <= it < 1 << 61

inline fn as_base(distance: Int) -> Base { Base.of(distance) else miscounted() }

// What the cursor has done in one chunk.
type Leg {
  // A block with an older stamp is from an earlier visit, or another chunk that had this number.
  entered: Int = not_entered,
  base: Base = 0,
  // How far the cursor got, if it has gone on to another chunk.
  used: Offset = 0,
  freed: FreedBlocks,
}

pub type Bumper {
  pub readonly cursor: Address,
  pub readonly limit: Address,
  pub readonly runs: Runs,
  // Every block that has this stamp or a later one is live.
  untouched: Int = 0,
  // The cursor is in the last of these.
  pub readonly path: List<ChunkNumber>,
  // By the chunk's number.
  legs: List<Leg>,
  // The cursor's distance less its offset.
  earlier_bytes: Base = 0,
  // A gap has no addresses, so a cursor whose distance is in one waits at the end of the last block
  // before it. It has no room there, since a block would get the wrong distance.
  pub readonly is_in_gap: Bool = false,
  pub readonly freed_bytes: Distance = 0,
  // Every block that was ever bumped.
  pub readonly blocks: ProofOnly<List<Bumped>> = proof_only([]),
}

pub data Bumped { run: u32, stamp: Stamp, span: Span }

pub fn Bumper.new(first_chunk: Span) -> Bumper {
  claim result.blocks.is_empty() and result.freed_bytes == 0 and result.cursor == first_chunk.start
  claim every layout: Layout {
    if first_chunk.start == 0 and layout.is_end(first_chunk) and layout.rank_of(0) == 0 {
      result.is_valid() and result.lies_in(layout)
    }
  }

  Bumper {
    cursor: first_chunk.start,
    limit: first_chunk.end,
    runs: Runs.new(),
    path: [0],
    legs: [Leg { entered: 0, freed: FreedBlocks.new() }],
  }
}

inline fn Bumper.leg(self, chunk: ChunkNumber) -> edit Leg { @legs.get(chunk) else damaged() }

pub fn Bumper.has_room(self, size: BlockSize) -> Bool { size <= @limit - @cursor }

pub inline fn Bumper.advance(edit self, size: BlockSize) -> Address {
  spec is_sound = (old self).is_valid() and size > 0 and size % granule == 0
  spec bumped = Bumped {
    run: old @runs.index,
    stamp: old @runs.stamp,
    span: Span { start: old @cursor, end: old @cursor + size },
  }

  require @has_room(size)
  claim result == old @cursor and @cursor == result + size
  claim if is_sound { @blocks == old @blocks + [bumped] }
  claim if is_sound {
    @is_valid() and @is_alive(bumped) and not (old @blocks).has(bumped)
  }

  claim if is_sound {
    every block in old @blocks { @is_alive(block) == (old self).is_alive(block) }
  }

  claim if is_sound {
    every mark: Position {
      if (old self).knows(mark) { @knows(mark) and not bumped.is_before(mark) }
    }
  }

  claim if is_sound {
    every layout: Layout {
      if (old self).lies_in(layout) { @lies_in(layout) }
    }
  }

  start = @cursor
  @cursor += size
  @blocks = proof_only(
    @blocks + [Bumped { run: @runs.index, stamp: @runs.stamp, span: Span { start, end: @cursor } }]
  )
  proof if is_sound {
    legs_are_alike(old self, self)
    advancing_keeps_valid(old self, self, bumped)
  }

  start
}

// Takes the cursor on to the start of a chunk that isn't on its path.
pub fn Bumper.enter(edit self, chunk: Span) {
  spec number = chunk_of(chunk.start)
  spec is_sound = (old self).is_valid()
    and not (old @path).has(number)
    and offset_of(chunk.start) == 0
    and chunk.is_whole()

  claim if (old self).is_valid() { damaged never called }
  claim @cursor == chunk.start and @limit == chunk.end and @path == old @path + [number]
  claim if is_sound {
    @is_valid() and @has_blocks_of(old self) and @knows_marks_of(old self)
  }

  claim every layout: Layout {
    if is_sound
        and (old self).lies_in(layout)
        and layout.is_end(chunk)
        and layout.rank_of(number) == (old @path).size {
      @lies_in(layout)
    }
  }

  @earlier_bytes = as_base(@distance())
  @leg(chunk_of(@cursor)).used = offset_of(@cursor)
  @runs.next_stamp()
  @legs.grow_to(chunk_of(chunk.start) + 1, Leg { freed: FreedBlocks.new() })
  edit leg = @leg(chunk_of(chunk.start))
  leg.entered = @runs.stamp
  leg.base = @earlier_bytes
  @path.push(chunk_of(chunk.start))
  @cursor = chunk.start
  @limit = chunk.end
  @is_in_gap = false
  proof if is_sound { entering_keeps_valid(old self, self, chunk) }
}

// Lets the cursor advance as far as this address in its own chunk, unless it's in a gap.
pub inline fn Bumper.resume(edit self, limit: Address) {
  spec is_sound = (old self).is_valid()
    and old @cursor <= limit
    and chunk_of(limit) == chunk_of(old @cursor)
    and is_place(limit)

  claim if (old self).is_valid() { damaged never called }
  claim identical(self, Bumper { ..old self, limit: @limit })
  claim @limit == if @is_in_gap { old @limit } else { limit }
  claim if is_sound { @is_valid() and @knows_marks_of(old self) }

  if not @is_in_gap { @limit = limit }
}

// Leaves the cursor with no room, until it's resumed or enters another chunk.
pub fn Bumper.halt(edit self) {
  claim identical(self, Bumper { ..old self, limit: @cursor })
  claim if (old self).is_valid() { @is_valid() and @knows_marks_of(old self) }

  @limit = @cursor
}

pub inline fn Bumper.distance(self) -> Distance { @earlier_bytes + offset_of(@cursor) }

// The address has to be in a chunk that's on the path.
pub inline fn Bumper.distance_to(self, address: Address) -> Distance {
  claim if @is_valid() and @has_passed(address) { damaged never called }
  claim result == @distance_of(address)

  @leg(chunk_of(address)).base + offset_of(address)
}

pub inline fn Bumper.position(self) -> Position {
  Position { stamp: @runs.stamp, cursor: @cursor, distance: @distance() }
}

// Whether there has been no bump and no rewind since the cursor was at this position.
pub inline fn Bumper.is_at(self, mark: Position) -> Bool {
  claim if @is_valid() and @knows(mark) and result { @floor(mark) == mark.distance }
  claim if @is_valid() and @knows(mark) and result {
    every block in @blocks {
      if @is_alive(block) { block.is_before(mark) }
    }
  }

  mark.stamp >= @runs.first and mark.distance == @distance()
}

pub inline fn Bumper.is_live(self, run: u32, stamp: Int, start: Address) -> Bool {
  claim if @is_valid() {
    every block in @blocks {
      if block.run == run and block.stamp == stamp and block.span.start == start {
        result == @is_alive(block)
      }
    }
  }

  if stamp >= @untouched { return true }

  @legs.get(chunk_of(start)) is some(leg)
    and stamp >= leg.entered
    and not leg.freed.has(start)
    and @runs.has(run, stamp, leg.base + offset_of(start))
}

pub inline fn Bumper.free(edit self, stamp: Stamp, span: Span, chunk_size: ChunkSize) {
  require span.size() >= granule
  claim if (old self).is_valid()
      and (old self).has_passed(span.start)
      and span.is_whole()
      and offset_of(span.end) <= chunk_size
      and chunk_size % granule == 0 {
    damaged never called
  }

  claim @freed_bytes == old @freed_bytes + span.size()
  claim every run: u32 { not @is_live(run, stamp, span.start) }
  claim every freed in @blocks, layout: Layout {
    if (old self).is_valid()
        and (old self).lies_in(layout)
        and (old self).is_alive(freed)
        and freed.stamp == stamp
        and freed.span == span
        and layout.size_of(chunk_of(span.start)) == chunk_size {
      @is_valid()
        and @lies_in(layout)
        and @knows_marks_of(old self)
        and (every block in @blocks {
          @is_alive(block) == ((old self).is_alive(block) and block != freed)
        })
        and every address: Address {
          @holds(address) == ((old self).holds(address) and not span.has(address))
        }
    }
  } by {
    if (old self).is_valid()
        and (old self).lies_in(layout)
        and (old self).is_alive(freed)
        and freed.stamp == stamp
        and freed.span == span
        and layout.size_of(chunk_of(span.start)) == chunk_size {
      live_block_can_be_freed(old self, freed)
      prove @has_valid_bits(chunk_of(span.start))
      freeing_keeps_valid(old self, self, freed)
    }
  }

  @leg(chunk_of(span.start)).freed.add(span, chunk_size)
  @freed_bytes = as_distance(@freed_bytes + span.size())
  @untouched = max(@untouched, stamp + 1)
  prove every chunk: ChunkNumber {
    @has_visit_of(old self, chunk)
      and (chunk == chunk_of(span.start) or @has_freed_of(old self, chunk))
  }
}

pub fn Bumper.live_bytes(self) -> Distance { as_distance(@distance() - @freed_bytes) }

// The distance that a rewind to this position would go back to. It may itself have been rewound
// past.
pub inline fn Bumper.floor(self, target: Position) -> Distance {
  claim if @is_valid() and @knows(target) { @is_floor(target, result) and @can_stop_at(result) }

  @runs.floor(target.stamp, target.distance)
}

// How far the cursor has got in this chunk.
pub inline fn Bumper.stop_in(self, chunk: ChunkNumber) -> Address {
  claim result == @stop(chunk)

  if chunk == chunk_of(@cursor) { return @cursor }
  chunk_start(chunk) + (@legs.get(chunk)?.used else 0)
}

// The lowest freed block in this address's chunk, from there on. The address can't be inside one.
pub inline fn Bumper.freed_from(self, place: Address) -> Span? {
  spec is_sound = @is_valid() and @is_boundary(place)

  claim if is_sound { damaged never called }
  claim if result is some(span) { span.end > place and chunk_of(span.end) == chunk_of(place) }
  claim if is_sound and result is some(span) {
    span.is_whole() and span.start >= place and @is_boundary(span.end) and every address: Address {
      if span.has(address) { @has_passed(address) and @has_freed(address) }
    }
  }

  claim if is_sound {
    every address: Address {
      if chunk_of(address) == chunk_of(place) and address >= place and @has_freed(address) {
        result is some(span) and span.start <= address
      }
    }
  }

  (try @legs.get(chunk_of(place))).freed.first_from(place)
}

// Where on the path the last chunk is that starts short of this distance, or else the first one.
inline fn Bumper.rank_at(self, distance: Int) -> Size {
  claim if @is_valid() { damaged never called }
  claim @is_rank_at(distance, result)

  if @path.is_empty() { damaged() }
  for rank in reverse 1..@path.size {
    if @leg(@path[rank]).base < distance { return rank }
  }

  0
}

// The address that's at this distance, or as near to it as the cursor got in this chunk.
inline fn Bumper.place_in(self, chunk: ChunkNumber, distance: Distance) -> Address {
  claim if chunk < @legs.size { damaged never called }
  claim result == @place(chunk, distance)

  min(chunk_start(chunk) + max(distance - @leg(chunk).base, 0), @stop_in(chunk))
}

// Returns the space that live blocks take up from this distance on, as far as the ceiling, the next
// freed block or the last block of the chunk, and where to look for more. The space may be empty.
pub fn Bumper.live_stretch(self, start: Distance, ceiling: Distance) -> (Span, Distance) {
  spec is_sound = @is_valid() and @can_stop_at(start) and ceiling % granule == 0

  proved require start < ceiling
  claim if is_sound { damaged never called }
  claim result.1 > start
  claim if is_sound {
    (result.1 >= ceiling or @can_stop_at(result.1))
      and (result.0.size() == 0 or result.0.is_whole())
  }

  claim if is_sound {
    every address: Address {
      result.0.has(address) == @holds_between(start, min(result.1, ceiling), address)
    }
  }

  rank = @rank_at(start + 1)
  chunk = @path[rank]
  space = Span { start: @place_in(chunk, start), end: @place_in(chunk, ceiling) }
  proof if is_sound {
    place_is_a_boundary(self, chunk, start)
    only_one_chunk_is_near(self, rank, start)
    freed_blocks_were_passed(self)
  }

  if @freed_from(space.start) is some(freed) and freed.start < space.end {
    return (Span { ..space, end: freed.start }, as_distance(start + (freed.end - space.start)))
  }

  (space, if @path.get(rank + 1) is some(next) { @leg(next).base } else { ceiling })
}

// The count of freed bytes that a rewind to this floor would leave.
pub fn Bumper.freed_bytes_below(self, floor: Distance) -> Distance {
  spec is_sound = @is_valid() and @can_stop_at(floor)

  claim if is_sound { damaged never called }
  claim if is_sound { result == @freed_below(floor) }

  rank = @rank_at(floor)
  place = @place_in(@path[rank], floor)
  proof if is_sound {
    place_is_a_boundary(self, @path[rank], floor)
    freed_below_goes_by_rank(self, floor, rank)
  }

  freed_here = @leg(@path[rank]).freed.bytes_below(place)
  as_distance(@freed_before_chunk(rank, floor, place) + freed_here)
}

// The same, apart from what has been freed in the floor's own chunk, which has this rank. The place
// is where the floor is in that chunk.
//
// The freed bytes that aren't in that chunk are either below the floor or later than it. This
// counts the later ones and takes them away, so it only visits the chunks that a rewind would drop.
inline fn Bumper.freed_before_chunk(self, rank: Size, floor: Distance, place: Address) -> Distance {
  proved require rank < @path.size
  claim if @is_valid() { damaged never called }
  claim result == @freed_outside(rank, floor, place)

  own_chunk = @path[rank]
  freed_elsewhere = as_distance(@freed_bytes - @leg(own_chunk).freed.bytes)

  // Past the floor's own chunk there are only later chunks and gaps.
  rest_of_own_chunk = @stop_in(own_chunk) - place
  bumped_later = as_distance(@distance() - floor - rest_of_own_chunk)

  // Whatever was bumped there and isn't live has been freed, so this needn't visit a block.
  freed_later = bumped_later - @live_bytes_after(rank)
  as_distance(freed_elsewhere - freed_later)
}

// The live bytes of the chunks that come after this rank on the path.
inline fn Bumper.live_bytes_after(self, rank: Size) -> Distance {
  proved require rank < @path.size
  claim if @is_valid() { damaged never called }
  claim result == @path[rank + 1..].sum(chunk => @live_in(chunk))

  var live: Distance = 0
  for later in rank + 1..@path.size {
    invariant live == @path[rank + 1..later].sum(chunk => @live_in(chunk))

    chunk = @path[later]
    live = as_distance(live + @stop_in(chunk) - chunk_start(chunk) - @leg(chunk).freed.bytes)
  }

  live
}

// Drops the blocks that were bumped after this position, and leaves the cursor halted.
pub fn Bumper.rewind(edit self, target: Position) {
  spec is_sound = (old self).is_valid() and (old self).knows(target)
  spec end = (old self).floor(target)

  claim if is_sound { damaged never called }
  claim @limit == @cursor and @path.is_prefix_of(old @path)
  claim if is_sound { @is_valid() and @knows_marks_of(old self) }
  claim if is_sound { @freed_bytes == (old self).freed_below(end) }
  claim if is_sound {
    every block in @blocks {
      @is_alive(block) == ((old self).is_alive(block) and block.is_before(target))
    }
  }

  claim if is_sound {
    every address: Address { @holds(address) == (old self).holds_between(0, end, address) }
  }

  claim if is_sound {
    every layout: Layout {
      if (old self).lies_in(layout) { @lies_in(layout) }
    }
  }

  claim if is_sound {
    every address: Address {
      if (old self).has_passed(address) and (old self).distance_of(address) >= end {
        @is_ahead(address)
      }
    }
  }

  floor = @floor(target)
  if @stays_in_chunk(floor) { @retreat_in_chunk(floor) } else { @retreat_along_path(floor) }

  proof if is_sound { cutting_retreats(old self, self, floor) }
  spec retreated = self
  @limit = @cursor
  @runs.cut(floor)
  @untouched = @runs.stamp
  proof if is_sound {
    legs_are_alike(retreated, self)
    rewinding_keeps_valid(old self, self, target, floor)
    retreating_keeps_layout(old self, self, floor)
  }
}

// A rewind to the very start of a chunk leaves it for the one before, if there is one.
inline fn Bumper.stays_in_chunk(self, floor: Distance) -> Bool {
  not @is_in_gap and (@earlier_bytes < floor or chunk_of(@cursor) == 0)
}

// This is all that most rewinds need.
inline fn Bumper.retreat_in_chunk(edit self, floor: Distance) {
  spec is_sound = (old self).can_retreat_to(floor)
    and not (old self).is_in_gap
    and (old self).is_rank_at(floor, old @path.size - 1)

  claim if is_sound { damaged never called }
  claim if is_sound { @has_cut(old self, floor) }

  place = Address.of(chunk_start(chunk_of(@cursor)) + floor - @earlier_bytes) else damaged()
  proof if is_sound { place_is_a_boundary(self, chunk_of(@cursor), floor) }
  edit freed = @leg(chunk_of(@cursor)).freed
  freed_elsewhere = @freed_bytes - freed.bytes
  freed.drop_from(place)
  @freed_bytes = as_distance(freed_elsewhere + freed.bytes)
  @cursor = place
}

fn Bumper.retreat_along_path(edit self, floor: Distance) {
  spec is_sound = (old self).can_retreat_to(floor)

  claim if is_sound { damaged never called }
  claim if is_sound { @has_cut(old self, floor) }

  rank = @rank_at(floor)
  place = @place_in(@path[rank], floor)
  proof if is_sound { place_is_a_boundary(self, @path[rank], floor) }
  freed_elsewhere = @freed_before_chunk(rank, floor, place)
  leave(edit @legs, @path[rank + 1..])
  edit freed = @leg(@path[rank]).freed
  freed.drop_from(place)
  @freed_bytes = as_distance(freed_elsewhere + freed.bytes)
  @path.truncate(rank + 1)
  @move_back(place, floor)
}

// Forgets the blocks in these chunks, and keeps the memory of their bits for the next visit.
fn leave(edit legs: [Leg], dropped: [ChunkNumber]) {
  spec is_sound = every chunk in dropped {
    chunk < (old legs).size and (old legs)[chunk].freed.is_valid(chunk)
  }

  claim if is_sound { damaged never called }
  claim if is_sound { have_left(legs, old legs, dropped) }

  for at, chunk in dropped {
    invariant if is_sound { have_left(legs, old legs, dropped[..at]) }

    edit leg = legs.get(chunk) else damaged()
    leg.freed.drop_from(chunk_start(chunk))
    leg.entered = not_entered
    leg.used = 0
  }
}

// Puts the cursor at this place on the path, and at this distance. That's the place's own distance,
// or else it's in the gap after the place.
inline fn Bumper.move_back(edit self, place: Address, distance: Distance) {
  claim @distance() == distance and @knows_if_in_gap()

  @cursor = place
  @earlier_bytes = as_base(distance - offset_of(place))
  @is_in_gap = distance != @distance_to(place)
}

// Whether any block in this chunk is live. The counts say so, without a visit to any block.
pub fn Bumper.holds_any_in(self, chunk: ChunkNumber) -> Bool {
  claim if @is_valid() { damaged never called }
  claim if @is_valid() {
    result == any address: Address { chunk_of(address) == chunk and @holds(address) }
  }

  proof if @is_valid() { live_bytes_are_held(self, chunk) }
  @stop_in(chunk) - chunk_start(chunk) > (@legs.get(chunk)?.freed.bytes else 0)
}

// Forgets a chunk that has no live block, so that another can have its number.
pub fn Bumper.forget(edit self, chunk: ChunkNumber) {
  spec is_sound = (old self).is_valid() and chunk != 0 and every address: Address {
    not (chunk_of(address) == chunk and (old self).holds(address))
  }

  claim if is_sound { damaged never called }
  claim old @limit != old @cursor or @limit == @cursor
  claim if is_sound {
    @is_valid() and @has_blocks_of(old self) and @knows_marks_of(old self)
  }

  claim if is_sound { @has_counts_of(old self) }
  claim every before: Layout, after: Layout {
    if is_sound
        and (old self).lies_in(before)
        and after.has_lost(before, chunk)
        and before.has_own_ranks() {
      @lies_in(after)
    }
  } by {
    if is_sound
        and (old self).lies_in(before)
        and after.has_lost(before, chunk)
        and before.has_own_ranks() {
      forgetting_keeps_layout(old self, self, chunk, before, after)
    }
  }

  if chunk < @legs.size { @legs[chunk] = Leg { freed: FreedBlocks.new() } }
  if @path.find(chunk) is some(rank) { _ = @path.remove(rank) }
  if chunk == chunk_of(@cursor) {
    stop = @stop_in(@path.last() else damaged())
    @move_back(stop, @distance())
    @limit = stop
    @runs.next_stamp()
  }

  proof if is_sound {
    forgetting_keeps_valid(old self, self, chunk)
    forgetting_keeps_counts(old self, self, chunk)
  }
}

// Gives back the bookkeeping that no block or mark needs.
pub fn Bumper.trim(edit self) {
  spec is_sound = (old self).is_valid()

  claim @cursor == old @cursor and @limit == old @limit
  claim @distance() == (old self).distance() and @freed_bytes == old @freed_bytes
  claim if is_sound {
    @is_valid() and @has_blocks_of(old self) and @knows_marks_of(old self)
  }

  claim if is_sound { @has_counts_of(old self) }
  claim every layout: Layout {
    if is_sound and (old self).lies_in(layout) { @lies_in(layout) }
  }

  @runs.trim()
  for at in 0..@legs.size { @legs[at].freed.trim() }
  proof if is_sound { trimming_keeps_valid(old self, self) }
}

// The rest is only for claims.

pub spec fn Bumped.is_before(self, mark: Position) -> Bool {
  @stamp < mark.stamp or @stamp == mark.stamp and @span.start < mark.cursor
}

spec fn Bumper.entered(self, chunk: ChunkNumber) -> Int {
  opaque

  if chunk < @legs.size { @legs[chunk].entered } else { not_entered }
}

spec fn Bumper.base(self, chunk: ChunkNumber) -> Int {
  opaque

  claim result >= 0

  if chunk < @legs.size { @legs[chunk].base } else { 0 }
}

spec fn Bumper.freed_in(self, chunk: ChunkNumber) -> [Span] {
  opaque

  if chunk < @legs.size { @legs[chunk].freed.spans } else { [] }
}

spec fn Bumper.has_valid_bits(self, chunk: ChunkNumber) -> Bool {
  opaque

  chunk >= @legs.size or @legs[chunk].freed.is_valid(chunk)
}

pub spec fn Bumper.stop(self, chunk: ChunkNumber) -> Int {
  opaque

  claim 0 <= result - chunk_start(chunk) < chunk_start(1)
  claim chunk != chunk_of(@cursor) or result == @cursor

  if chunk == chunk_of(@cursor) { return @cursor }
  chunk_start(chunk) + if chunk < @legs.size { @legs[chunk].used } else { 0 }
}

pub spec fn Bumper.distance_of(self, address: Address) -> Int {
  @base(chunk_of(address)) + offset_of(address)
}

// The distance at which the cursor stopped in this chunk.
spec fn Bumper.end_of(self, chunk: ChunkNumber) -> Int {
  @base(chunk) + @stop(chunk) - chunk_start(chunk)
}

spec fn Bumper.place(self, chunk: ChunkNumber, distance: Int) -> Int {
  min(chunk_start(chunk) + max(distance - @base(chunk), 0), @stop(chunk))
}

spec fn Bumper.is_rank_at(self, distance: Int, rank: Int) -> Bool {
  0 <= rank < @path.size
    and (rank == 0 or @base(@path[rank]) < distance)
    and every later in rank + 1..@path.size { @base(@path[later]) >= distance }
}

spec fn Bumper.live_in(self, chunk: ChunkNumber) -> Int {
  @stop(chunk) - chunk_start(chunk) - if chunk < @legs.size { @legs[chunk].freed.bytes } else { 0 }
}

spec fn Bumper.freed_outside(self, rank: Int, floor: Int, place: Int) -> Int {
  if not 0 <= rank < @path.size { return 0 }
  live_above = @path[rank + 1..].sum(chunk => @live_in(chunk))
  @freed_bytes
    - (@distance() - floor)
    + live_above
    + @live_in(@path[rank])
    - (place - chunk_start(@path[rank]))
}

// The count of freed bytes, less whatever lies above the floor and isn't live.
pub spec fn Bumper.freed_below(self, floor: Int) -> Int {
  opaque

  @freed_bytes - (@distance() - floor) + @path.sum(chunk => @live_from(chunk, floor))
}

// How many of this chunk's live bytes are at this distance or beyond.
spec fn Bumper.live_from(self, chunk: ChunkNumber, floor: Int) -> Int {
  opaque

  place = @place(chunk, floor)
  @live_in(chunk) - (place - chunk_start(chunk) - total_below(@freed_in(chunk), place))
}

// Whether the count of freed bytes is the same, and would be after any rewind.
pub spec fn Bumper.has_counts_of(self, earlier: Bumper) -> Bool {
  opaque

  @freed_bytes == earlier.freed_bytes and every mark: Position {
    if earlier.knows(mark) {
      @freed_below(@floor(mark)) == earlier.freed_below(earlier.floor(mark))
    }
  }
}

// Whether the block is in a chunk on the path and hasn't been rewound, though it may have been
// freed.
pub spec fn Bumper.survives(self, block: Bumped) -> Bool {
  block.stamp >= @entered(chunk_of(block.span.start))
    and @distance_of(block.span.start) < @runs.reach(block.stamp)
}

pub spec fn Bumper.is_alive(self, block: Bumped) -> Bool {
  @survives(block) and not @freed_in(chunk_of(block.span.start)).has(block.span)
}

pub spec fn Bumper.has_passed(self, address: Address) -> Bool { address < @stop(chunk_of(address)) }

// Whether the cursor could still come to this address.
pub spec fn Bumper.is_ahead(self, address: Address) -> Bool {
  if chunk_of(address) != chunk_of(@cursor) { return not @path.has(chunk_of(address)) }
  address >= @cursor and not @is_in_gap
}

pub spec fn Bumper.has_freed(self, address: Address) -> Bool {
  any span in @freed_in(chunk_of(address)) { span.has(address) }
}

// Whether the byte is in a live bumped block.
pub spec fn Bumper.holds(self, address: Address) -> Bool {
  @has_passed(address) and not @has_freed(address)
}

pub spec fn Bumper.holds_between(self, floor: Int, ceiling: Int, address: Address) -> Bool {
  @holds(address) and floor <= @distance_of(address) < ceiling
}

// Whether the address isn't inside a freed block.
pub spec fn Bumper.is_boundary(self, address: Address) -> Bool {
  address % granule == 0
    and every span in @freed_in(chunk_of(address)) { not span.start < address < span.end }
}

// The same, for a distance.
pub spec fn Bumper.can_stop_at(self, distance: Int) -> Bool {
  distance % granule == 0 and every chunk: ChunkNumber {
    every span in @freed_in(chunk) {
      not @distance_of(span.start) < distance < @distance_of(span.start) + span.size()
    }
  }
}

pub spec fn Bumper.has_blocks_of(self, earlier: Bumper) -> Bool {
  (every block in @blocks { @is_alive(block) == earlier.is_alive(block) })
    and every address: Address { @holds(address) == earlier.holds(address) }
}

// Whether this is a position that the cursor really had.
pub spec fn Bumper.knows(self, mark: Position) -> Bool {
  opaque

  floor = min(mark.distance, @runs.reach(mark.stamp))
  0 <= mark.stamp <= @runs.stamp
    and (mark.stamp < @runs.stamp or mark.cursor <= @cursor)
    and @is_floor(mark, floor)
    and (floor == @distance() or any block in @blocks { not block.is_before(mark) })
}

pub spec fn Bumper.knows_marks_of(self, earlier: Bumper) -> Bool {
  every mark: Position {
    if earlier.knows(mark) { @knows(mark) }
  }
}

// Whether the blocks from before the mark end by this distance, and the others start from it.
pub spec fn Bumper.is_floor(self, mark: Position, floor: Int) -> Bool {
  floor <= @distance() and floor % granule == 0 and every block in @blocks {
    start = @distance_of(block.span.start)
    if @survives(block) {
      if block.is_before(mark) { start + block.span.size() <= floor } else { start >= floor }
    }
  }
}

pub spec fn Bumper.is_valid(self) -> Bool {
  opaque

  @has_valid_path() and @has_valid_legs() and @has_valid_blocks()
}

spec fn Bumper.has_valid_path(self) -> Bool {
  @path.size > 0
    and @path[0] == 0
    and @base(0) == 0
    and @path[@path.size - 1] == chunk_of(@cursor)
    and (every chunk: ChunkNumber { @path.has(chunk) == (@entered(chunk) != not_entered) })
    and (every later in 0..@path.size, rank in 0..later {
      @path[rank] != @path[later] and @end_of(@path[rank]) <= @base(@path[later])
    })
    and @cursor <= @limit
    and chunk_of(@limit) == chunk_of(@cursor)
    and is_place(@limit)
    and @earlier_bytes % granule == 0
    and @earlier_bytes >= @base(chunk_of(@cursor))
    and @knows_if_in_gap()
    and (not @is_in_gap or @limit == @cursor)
    and @runs.end_by(@distance())
}

spec fn Bumper.knows_if_in_gap(self) -> Bool {
  @is_in_gap == (@earlier_bytes != @base(chunk_of(@cursor)))
}

spec fn Bumper.has_valid_legs(self) -> Bool {
  every chunk: ChunkNumber {
    used = @stop(chunk) - chunk_start(chunk)
    @has_valid_bits(chunk)
      and @base(chunk) % granule == 0
      and used % granule == 0
      and used <= max_chunk_size
      and if @entered(chunk) == not_entered { used == 0 } else { @entered(chunk) <= @runs.stamp }
  }
}

// The blocks that survive fill the space that the cursor has passed.
spec fn Bumper.has_valid_blocks(self) -> Bool {
  (@distance() == 0 or not @blocks.is_empty())
    and @untouched <= @runs.stamp + 1
    and (every block in @blocks {
      block.span.is_whole()
        and block.stamp <= @runs.stamp
        and (block.stamp < @runs.stamp or block.span.end <= @cursor)
        and (block.stamp < @untouched or @is_alive(block))
        and (block.stamp < @entered(chunk_of(block.span.start))
          or @runs.can_find(block.run, block.stamp, @distance_of(block.span.start)))
        and (not @survives(block) or block.span.end <= @stop(chunk_of(block.span.start)))
    })
    and (every one in @blocks, other in @blocks {
      if @survives(one) and @survives(other) { one == other or one.span.is_apart_from(other.span) }
    })
    and (every chunk: ChunkNumber {
      every span in @freed_in(chunk) {
        chunk_of(span.start) == chunk
          and any block in @blocks { @survives(block) and block.span == span }
      }
    })
    and every address: Address {
      if @has_passed(address) {
        any block in @blocks { @survives(block) and block.span.has(address) }
      }
    }
}

pub spec fn Bumper.lies_in(self, layout: Layout) -> Bool {
  @cursor <= @limit <= layout.end_of(chunk_of(@cursor))
    and (every rank, chunk in @path { layout.rank_of(chunk) == rank and layout.size_of(chunk) > 0 })
    and every chunk: ChunkNumber { @stop(chunk) <= layout.end_of(chunk) }
}
