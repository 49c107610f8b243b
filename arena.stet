// An arena allocator that hands out space by advancing a cursor, starts recycling once individual
// frees matter, and still rewinds to saved marks.

pub module

must only panic explicitly
must terminate

part keeping, rules, proofs/arena, proofs/keeping

import ./internals/bumper { Bumped, Bumper }
import ./internals/chunks {
  Address, ChunkNumber, Chunks, Span, chunk_of, chunk_start, footprint, offset_of, span_at,
}
import ./internals/copying { copy_bytes }
import ./internals/damage { Distance, as_distance, damaged }
import ./internals/handover { is_bumping_through, shares_memory }
import ./internals/history { History }
import ./internals/holes
import ./internals/order { Order }
import ./internals/placements { Serial }
import ./internals/recycler { Recycler }
import ./internals/runs { Stamp }

// A number of bytes from 0 to 2^47, which is all the address space that a process has.
pub type BlockSize = chunks.BlockSize

// A number of freed bytes.
pub type Threshold = Int where it >= 1

// A number of changes of mode, from 1 up.
pub type ChangeCount = history.ChangeCount

pub data Options {
  // Each later chunk doubles the capacity while bumping, and adds an eighth while recycling. It's
  // larger if its block needs that.
  first_chunk_size: BlockSize = 16 * 1024,
  // The arena starts recycling once it holds this many bytes that were freed individually. It
  // bumps again once a rewind leaves less than half as many.
  recycle_after: Threshold = 64 * 1024,
  // An arena refuses the blocks and marks of one that has another id. It can't tell its own from
  // those of an arena with the same id, so this has no default that two could share by accident.
  id: u16,
  // The arena lists this many of its latest changes of mode, so that the list can't fill memory.
  listed_changes: ChangeCount = 1024,
}

pub type Mode = bumping | recycling

// The arena that made a block and the mode that it was in, as one number so that one test covers
// both.
type Issuer = u32

fn issuer(arena_id: u16, mode: Mode) -> Issuer { u32(arena_id) + (u32(Int(mode)) << 16) }

// Refers to some bytes in an arena. It can be copied and kept freely, and once the block has been
// freed it refers to nothing, even after its space has been reused.
pub type Block {
  start: Address,
  pub readonly size: BlockSize,
  // A bumped block has the stamp and its run's index, and a recycled one has its own serial number
  // and slot.
  stamp: Stamp,
  slot: u32,
  issuer: Issuer,
}

pub Block is Equal

// A moment in an arena's life. It costs the arena nothing, so there's no need to release it.
pub type Mark { bumped: bumper.Position, next_serial: Serial, arena_id: u16 }

// The block has been freed, by itself or by a rewind, or it's from an arena with another id.
pub data Gone {}

Gone is Shown {
  fn text(self) -> Text { "the block has been freed, or is from another arena" }
}

// A block counts as its size rounded up to a multiple of 8 bytes, and as at least 8.
pub data Stats {
  mode: Mode,
  // How many times the mode has changed since the arena was made.
  mode_changes: Int,
  live_bytes: Int,
  // While bumping, this is what has been freed individually. While recycling, it's all free space.
  hole_bytes: Int,
  // The chunks that have been taken from the system and not given back, and their total size.
  chunks: Int,
  capacity: Int,
}

pub data ModeChange {
  // The bytes of individually freed blocks, which were compared with `recycle_after`.
  freed_bytes: Int,
  after: Stats,
}

// It's unique so that a slip can't copy all of its memory.
pub unique type Arena {
  id: u16,
  memory: Chunks,
  bumper: Bumper,
  // While there's a recycler the bumper is halted, so every recycled block is newer than every
  // bumped one.
  recycler: Recycler? = none,
  next_serial: Serial = 0,
  recycle_after: Threshold,
  history: History<ModeChange>,
  // Every block that the arena has ever returned.
  issued: ProofOnly<List<Block>> = proof_only([]),
}
  // The options that the claims below speak of are still the ones that `new` was given.
  claim every pub method except [bytes] {
    @id == old @id and @recycle_after == old @recycle_after and @history.limit == old @history.limit
  }
  // Only a block that needs room can take a chunk, and the calls that make one say when it may.
  claim every pub method except [allocate, store, keep, trim, bytes] {
    @chunk_count() == (old self).chunk_count() and @capacity() == (old self).capacity()
  }
  // Only `trim` gives any back.
  claim every pub method except [trim, bytes] { Chunks.remove never called }
  // Only a free can start the recycling.
  claim every pub method except [bytes, free] {
    @mode() is :bumping or (old self).mode() is :recycling
  }
  // Each change of mode is counted and recorded, and nothing else is.
  claim every pub method except [bytes] {
    @history.count == old @history.count + Int(@mode() != (old self).mode())
  }
  claim every pub method except [bytes, take_mode_changes] {
    if @mode() == (old self).mode() {
      @mode_changes() == (old self).mode_changes()
    } else {
      @mode_changes().last() is some(change)
        and change.after.mode == @mode()
        and change.after.mode_changes == @history.count
        and @mode_changes() == ((old self).mode_changes() + [change]).last_items(old @history.limit)
    }
  }

pub fn Arena.new(options: Options) -> Arena {
  claim result.is_intact() and result.issued.is_empty() and result.mode() is :bumping
  claim result.id == options.id
    and result.recycle_after == options.recycle_after
    and result.history.limit == options.listed_changes
  claim result.history.count == 0 and result.mode_changes().is_empty()

  memory = Chunks.new(options.first_chunk_size)
  Arena {
    id: options.id,
    bumper: Bumper.new(memory.span_of(0)),
    memory,
    recycle_after: options.recycle_after,
    history: History.new(options.listed_changes),
  }
}

// Returns a block of this size. It isn't cleared, so it holds whatever was last in its space.
pub inline fn Arena.allocate(edit self, size: BlockSize) -> Block {
  claim if (old self).is_intact() { damaged never called }
  claim result.size == size
  claim @mode() == (old self).mode()
  claim @has_grown_by_rule(old self, size)
  claim if (old self).is_intact() { @has_allocated(old self, result) }
  claim if (old self).is_intact() and @mode() is :recycling { @has_reused_a_hole(old self, result) }

  // A halted bumper has no room, so this one test covers the mode too.
  if @bumper.has_room(footprint(size)) { @bump(size) } else { @allocate_elsewhere(size) }
}

inline fn Arena.bump(edit self, size: BlockSize) -> Block {
  require @bumper.has_room(footprint(size))
  claim never allocates
  claim result.size == size
  claim if (old self).is_intact() { @has_allocated(old self, result) }

  start = @bumper.advance(footprint(size))
  block = Block {
    start,
    size,
    stamp: @bumper.runs.stamp,
    slot: @bumper.runs.index,
    issuer: issuer(@id, :bumping),
  }

  @issued = proof_only(@issued + [block])
  block
}

inline fn Arena.allocate_elsewhere(edit self, size: BlockSize) -> Block {
  claim if (old self).is_intact() { damaged never called }
  claim result.size == size and @mode() == (old self).mode()
  claim @has_grown_by_rule(old self, size)
  claim if (old self).is_intact() { @has_allocated(old self, result) }
  claim if (old self).is_intact() and @mode() is :recycling { @has_reused_a_hole(old self, result) }

  if edit @recycler is some(recycler) {
    serial = @next_serial
    @next_serial += 1
    (start, slot) = recycler.place(edit @memory, footprint(size), serial)
    block = Block { start, size, stamp: serial, slot, issuer: issuer(@id, :recycling) }
    @issued = proof_only(@issued + [block])
    proof if (old self).is_intact() {
      bumper.path_outlasts_growth(@bumper, old @memory.layout, @memory.layout)
      placing_allocates(old self, self, block)
      placing_reuses_a_hole(old self, self, block)
    }

    return block
  }

  @enter_chunk(footprint(size))
  @bump(size)
}

fn Arena.enter_chunk(edit self, size: BlockSize) {
  claim if (old self).is_intact() and old @recycler is none { damaged never called }
  claim @bumper.has_room(size)
  claim if (old self).is_intact() and old @recycler is none { @has_blocks_of(old self) }

  proof if @is_intact() { path_is_ranked_first(self) }
  chunk = @memory.open(@bumper.path.size, size)
  proof if (old self).is_intact() {
    bumper.path_outlasts_growth(@bumper, old @memory.layout, @memory.layout)
  }

  prove if (old self).is_intact() and @recycler is none {
    @bumper.lies_in(@memory.layout)
      and not @bumper.path.has(chunk_of(chunk.start))
      and chunk.is_whole()
  }

  @bumper.enter(chunk)
}

// Allocates a block that holds a copy of these bytes.
pub inline fn Arena.store(edit self, contents: [u8]) -> Block {
  spec was_intact = (old self).is_intact()

  claim if was_intact { damaged never called }
  claim result.size == contents.size and @mode() == (old self).mode()
  claim @has_grown_by_rule(old self, result.size)
  claim if was_intact { @has_allocated(old self, result) }
  claim if was_intact and @mode() is :recycling { @has_reused_a_hole(old self, result) }
  claim if was_intact { @contents(result) == contents }

  block = @allocate(BlockSize.of(contents.size) else out_of_memory())
  spec blank = self

  // The block lies inside its chunk.
  proof if was_intact { live_blocks_are_apart(self) }
  copy_bytes(edit @memory.bytes(block.start, block.size), contents)
  prove @has_only_written(blank, block)
  proof if was_intact { filling_allocates(old self, blank, self, block) }
  block
}

// Whether the block is still live.
pub inline fn Arena.has(self, block: Block) -> Bool {
  if block.issuer == issuer(@id, :bumping) {
    return @bumper.is_live(block.slot, block.stamp, block.start)
  }

  block.issuer == issuer(@id, :recycling)
    and @recycler is some(recycler)
    and recycler.is_live(block.slot, block.stamp)
}

// Returns the block's own bytes, which can be changed in place.
pub inline fn Arena.bytes(self, block: Block) -> edit [u8] fails Gone {
  if not @has(block) { fail Gone {} }
  @memory.bytes(block.start, block.size)
}

// Frees one block. If it's already gone, this fails and changes nothing.
pub fn Arena.free(edit self, block: Block) fails Gone {
  claim if (old self).is_intact() and (old @issued).has(block) { damaged never called }
  claim fails == not (old self).has(block)
  claim if fails { identical(self, old self) }
  claim not @has(block)

  // The recycling starts with just the free that brings the count up to the threshold.
  claim if succeeds {
    (@mode() is :recycling)
      == ((old self).mode() is :recycling
        or old @bumper.freed_bytes + footprint(block.size) >= old @recycle_after)
  }

  claim if (old self).is_intact() and (old @issued).has(block) {
    @follows(old self)
      and every other in @issued { other == block or @has(other) == (old self).has(other) }
  }

  if not @has(block) { fail Gone {} }

  span = span_at(block.start, footprint(block.size))
  if block.issuer == issuer(@id, :bumping) {
    @free_bumped(block, span)
  } else {
    @free_placed(block, span)
  }

  proof if (old self).is_intact() and (old @issued).has(block) { dropping_follows(old self, self) }
}

inline fn Arena.free_bumped(edit self, block: Block, span: Span) {
  spec is_sound = (old self).can_free(block, span) and (old self).was_bumped(block)

  require span.size() >= chunks.granule
  claim if is_sound { damaged never called }
  claim if is_sound { @has_only_dropped(old self) }
  claim if is_sound { @keeps_all_but(old self, block) }

  proof if is_sound { block_is_in_place(self, block, span) }
  @bumper.free(block.stamp, span, @memory.chunk_at(span.start).size)
  prove if is_sound {
    @bumper.is_valid() and @bumper.lies_in(@memory.layout) and @bumper.knows_marks_of(old @bumper)
  }

  prove if is_sound {
    every address: Address {
      @bumper.holds(address) == ((old @bumper).holds(address) and not span.has(address))
    }
  }

  prove if is_sound { @keeps_all_but(old self, block) }
  if edit @recycler is some(recycler) {
    recycler.add_hole(edit @memory, span)
  } else if @bumper.freed_bytes >= @recycle_after {
    @start_recycling()
  }
}

inline fn Arena.free_placed(edit self, block: Block, span: Span) {
  spec is_sound = (old self).can_free(block, span) and not (old self).was_bumped(block)

  require span.size() >= 0
  claim if is_sound { damaged never called }
  claim if is_sound { @has_only_dropped(old self) }
  claim if is_sound { @keeps_all_but(old self, block) }

  if edit @recycler is some(recycler) { recycler.free(edit @memory, block.slot, span) }
}

fn Arena.start_recycling(edit self) {
  spec is_sound =
    is_bumping_through(old @bumper, old @memory) and old @bumper.freed_bytes >= old @recycle_after

  claim if is_sound { damaged never called }
  claim if is_sound { @has_only_dropped(old self) }
  claim every slot: u32 { @serial_in(slot) < 0 }

  recycler = handover.recycle_free_space(@bumper, edit @memory)
  @bumper.halt()
  @recycler = recycler
  @record_mode_change()
}

// A call that changes the mode ends with this, so that it lists the statistics that it leaves.
fn Arena.record_mode_change(edit self) {
  after = Stats { ..@stats(), mode_changes: @history.count + 1 }
  @history.add(ModeChange { freed_bytes: @bumper.freed_bytes, after })
}

pub fn Arena.mark(self) -> Mark {
  claim if @is_intact() {
    @knows(result) and every block in @issued { block.is_older_than(result) }
  }

  Mark { bumped: @bumper.position(), next_serial: @next_serial, arena_id: @id }
}

// Frees exactly the blocks that were allocated after the mark was made. A mark can be used any
// number of times, even after a rewind to an older one.
pub inline fn Arena.rewind(edit self, mark: Mark) {
  require mark.arena_id == @id
  claim if (old self).is_intact() and (old self).knows(mark) { damaged never called }
  claim if (old self).is_intact() and (old self).knows(mark) { @has_rewound(old self, mark) }
  claim if (old self).is_intact() and (old self).knows(mark) { @has_mode_of_rewind(old self, mark) }

  proof if @is_intact() and @knows(mark) {
    bumper.rewinding_frees_nothing(@bumper, @bumper.floor(mark.bumped))
  }

  if edit @recycler is some(recycler) and @bumper.is_at(mark.bumped) {
    recycler.rewind(edit @memory, mark.next_serial)
  } else {
    @rewind_bumped(mark)
  }

  proof if (old self).is_intact() and (old self).knows(mark) {
    rewinding_is_exact(old self, self, mark)
  }
}

// Rewinds to a mark that may be older than some of the bumped blocks.
fn Arena.rewind_bumped(edit self, mark: Mark) {
  spec is_sound = (old self).is_intact() and (old self).knows(mark)

  claim if is_sound { damaged never called }
  claim if is_sound {
    @has_only_dropped(old self) and @has_parts_rewound(old self, mark)
  }

  proof if is_sound {
    bumper.rewinding_frees_nothing(@bumper, @bumper.floor(mark.bumped))
  }

  was_recycling = @recycler is not none
  if was_recycling {
    floor = @bumper.floor(mark.bumped)
    if @stays_recycling(floor) { return @rewind_and_recycle(mark, floor) }

    // The count has fallen, so no recycled block is older than the mark.
    proof if is_sound { mark_predates_recycling(self, mark, floor) }
  }

  @rewind_and_bump(mark)
  if was_recycling { @record_mode_change() }
}

// Stopping at half the threshold keeps an arena that's near it from changing mode on every trial.
// Only dropping bumped blocks can take the count that low, and then the mark is older than every
// recycled block, so they can all go with the recycler.
inline fn Arena.stays_recycling(self, floor: Distance) -> Bool {
  @bumper.freed_bytes_below(floor) * 2 >= @recycle_after
}

inline fn Arena.rewind_and_recycle(edit self, mark: Mark, floor: Distance) {
  spec is_sound = (old self).is_intact()
    and (old self).knows(mark)
    and old @recycler is not none
    and floor == (old @bumper).floor(mark.bumped)
    and (old @bumper).freed_below(floor) * 2 >= old @recycle_after

  claim if is_sound { damaged never called }
  claim if is_sound { @has_only_dropped(old self) }
  claim if is_sound { @has_parts_rewound(old self, mark) }

  edit recycler = @recycler else return
  proof if is_sound { bumper.stays_on_its_path(@bumper) }
  handover.recycle_blocks_between(floor, @bumper.distance(), @bumper, edit recycler, edit @memory)
  @bumper.rewind(mark.bumped)
  prove if is_sound { shares_memory(@bumper, recycler, @memory) }
  recycler.rewind(edit @memory, mark.next_serial)
}

// If this ends the recycling, the caller has to record that.
inline fn Arena.rewind_and_bump(edit self, mark: Mark) {
  spec is_sound = (old self).is_intact()
    and (old self).knows(mark)
    and (old @bumper).freed_below((old @bumper).floor(mark.bumped)) < old @recycle_after
    and every slot: u32 { not 0 <= (old self).serial_in(slot) < mark.next_serial }

  claim if is_sound { damaged never called }
  claim if is_sound { @has_only_dropped(old self) }
  claim if is_sound { @has_parts_rewound(old self, mark) }
  claim @recycler is none
  claim if is_sound {
    @has_full_room() and @has_gone_back(old self, (old @bumper).floor(mark.bumped))
  }

  @bumper.rewind(mark.bumped)
  @recycler = none
  proof if is_sound { bumper.stays_on_its_path(@bumper) }
  prove if is_sound { @memory.layout.size_of(chunk_of(@bumper.cursor)) > 0 }
  @bumper.resume(@memory.rest_of_chunk(@bumper.cursor).end)
  prove @recycler is none
  prove if is_sound { is_bumping_through(@bumper, @memory) }
}

// Rewinds to the mark, and keeps what's in these blocks. Each one that's newer than the mark is a
// *winner*. It's gone after this, and its place in the list has a *successor*, which is a new block
// with the same bytes. If any of the blocks is already gone, this fails and changes nothing.
pub fn Arena.keep(edit self, mark: Mark, edit blocks: [Block]) fails Gone {
  spec is_sound = (old self).is_intact()
    and (old self).knows(mark)
    and every block in old blocks { (old @issued).has(block) }

  require mark.arena_id == @id
  claim if is_sound { damaged never called }
  claim fails == any block in old blocks { not (old self).has(block) }
  claim if fails { identical(self, old self) and identical(blocks, old blocks) }
  claim if is_sound and succeeds { @has_kept(old self, mark, old blocks, blocks) }
  claim if is_sound and succeeds { @has_mode_of_rewind(old self, mark) }
  claim if is_sound and @mode() == (old self).mode() { @memory.has_size_of(old @memory) }
  claim if @mode() != (old self).mode() { @mode_changes().last()?.after == @stats() }

  if not blocks.all(block => @has(block)) { fail Gone {} }

  proof if is_sound { live_blocks_are_apart(self) }

  // A plan that's listed just as it was built needs no sorting, and so no memory.
  if are_winners_in_order(blocks, mark, @memory.order) { return @keep_winners(mark, edit blocks) }

  var winners = Winners.among(blocks, mark, @memory.order)
  spec originals = winners
  @keep_winners(mark, edit winners.blocks)
  winners.put_back(edit blocks)
  proof if is_sound {
    putting_back_keeps(old self, self, mark, old blocks, originals, winners.blocks, blocks)
  }
}

// Frees every block, and keeps the chunks.
pub fn Arena.reset(edit self) {
  claim if (old self).is_intact() { damaged never called }
  claim if (old self).is_intact() {
    @follows(old self) and every block in @issued { not @has(block) }
  }

  proof if @is_intact() { bumper.knows_its_ends(@bumper) }
  @rewind(Mark { bumped: bumper.origin, next_serial: 0, arena_id: @id })
}

// Gives back every chunk that holds no live block, apart from the first, and returns how many bytes
// that was. It also gives back the bookkeeping that's no longer needed, which that doesn't count.
// No block moves, and the mode changes just when it would have.
pub fn Arena.trim(edit self) -> Int {
  claim if (old self).is_intact() { damaged never called }
  claim result == (old self).capacity() - @capacity() and result >= 0
  claim result > 0 or @has_figures_of(old self)
  claim @mode() == (old self).mode()

  // The mode only changes by these counts.
  claim if (old self).is_intact() { @bumper.has_counts_of(old @bumper) }
  claim if (old self).is_intact() { @has_blocks_of(old self) and @has_trimmed(old self) }

  proof if @is_intact() { bumper.stays_on_its_path(@bumper) }
  capacity = @memory.capacity

  // Giving a chunk back only changes the ranks after its own.
  for rank in reverse 1..@memory.count {
    invariant if (old self).is_intact() { @has_blocks_of(old self) and rank <= @memory.count }
    invariant if (old self).is_intact() {
      @bumper.has_counts_of(old @bumper) and @bumper.knows_marks_of(old @bumper)
    }

    invariant if (old self).is_intact() { @has_trimmed_from(old self, rank) }

    @trim_chunk(@memory.order.chunk_at(rank))
  }

  @trim_bookkeeping()
  capacity - @memory.capacity
}

fn Arena.trim_bookkeeping(edit self) {
  spec is_sound = (old self).is_intact()

  claim if is_sound { damaged never called }
  claim @has_figures_of(old self)
  claim @mode_changes() == (old self).mode_changes()
  claim if is_sound {
    @has_blocks_of(old self) and @bumper.has_counts_of(old @bumper)
  }

  @bumper.trim()
  if edit @recycler is some(recycler) { recycler.trim(edit @memory) }
  @history.trim()
}

// Gives back this chunk if it holds no live block.
fn Arena.trim_chunk(edit self, chunk: ChunkNumber) {
  spec is_sound =
    (old self).is_intact() and 0 < (old @memory.order).rank_of(chunk) < old @memory.count

  claim if is_sound { damaged never called }
  claim @memory.has_lost(old @memory, chunk) or identical(self, old self)
  claim @mode() == (old self).mode()
  claim if is_sound { @has_blocks_of(old self) }
  claim if is_sound {
    @bumper.has_counts_of(old @bumper) and @bumper.knows_marks_of(old @bumper)
  }

  claim if is_sound {
    (@memory.count == old @memory.count) == (old self).has_block_in(chunk)
  }

  proof if is_sound { chunk_is_taken(self, chunk) }
  is_empty = if edit @recycler is some(recycler) {
    recycler.release_chunk(@memory, @memory.span_of(chunk))
  } else {
    not @bumper.holds_any_in(chunk)
  }

  prove if is_sound { is_empty == not (old self).has_block_in(chunk) }
  if not is_empty { return }

  spec released = self
  @bumper.forget(chunk)
  @memory.remove(chunk)
  proof if is_sound { trimming_keeps_blocks(old self, released, self, chunk) }
}

pub fn Arena.mode(self) -> Mode {
  if @recycler is none { :bumping } else { :recycling }
}

pub fn Arena.stats(self) -> Stats {
  claim result.chunks == @chunk_count() and result.capacity == @capacity()

  live_bytes = @bumper.live_bytes() + (@recycler?.live_bytes() else 0)
  capacity = @memory.capacity
  Stats {
    mode: @mode(),
    mode_changes: @history.count,
    live_bytes,
    hole_bytes: if @recycler is none { @bumper.freed_bytes } else { capacity - live_bytes },
    chunks: @memory.count,
    capacity,
  }
}

// The latest changes of mode, oldest first, apart from those that have been taken. They're numbered
// by `after.mode_changes`, which shows whether there were more than `listed_changes`.
pub fn Arena.mode_changes(self) -> [ModeChange] { @history.listed() }

// Removes and returns the listed changes. A caller that does this often enough sees them all.
pub fn Arena.take_mode_changes(edit self) -> List<ModeChange> {
  claim result == (old self).mode_changes() and @mode_changes().is_empty()
  claim if (old self).is_intact() { @has_blocks_of(old self) }

  changes = @mode_changes().list()
  @history.clear()
  changes
}
