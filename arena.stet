// An arena allocator that hands out space by advancing a cursor, starts recycling once individual
// frees matter, and still rewinds to saved marks.
//
// This file has the public types and calls, and steps/ has their private steps.

pub module

must only panic explicitly
must terminate

part steps/allocating, steps/freeing, steps/rewinding, steps/trimming
part steps/keeping, steps/parting
part rules, proofs/arena, proofs/keeping

import ./internals/bumper { Bumped, Bumper }
import ./internals/chunks {
  Address, ChunkNumber, Chunks, Span, chunk_of, chunk_start, footprint, offset_of, span_at,
}
import ./internals/copying { copy_bytes }
import ./internals/damage { damaged }
import ./internals/distance { Distance, as_distance }
import ./internals/handover { is_bumping_through, shares_memory }
import ./internals/history { History }
import ./internals/holes
import ./internals/order { Order }
import ./internals/placements { Serial }
import ./internals/recycler { Recycler }
import ./internals/runs { Stamp }

// A number of bytes from 0 to 2^47, which is all the address space that a process has.
pub type BlockSize = chunks.BlockSize

// A number of freed bytes.
pub type Threshold = Int where it >= 1

// A number of changes of mode, from 1 up.
pub type ChangeCount = history.ChangeCount

pub data Options {
  // Each later chunk doubles the capacity while bumping, and adds an eighth while recycling. It's
  // larger if its block needs that.
  first_chunk_size: BlockSize = 16 * 1024,
  // The arena starts recycling once it holds this many bytes that were freed individually. It
  // bumps again once a rewind leaves less than half as many.
  recycle_after: Threshold = 64 * 1024,
  // An arena refuses the blocks and marks of one that has another id. It can't tell its own from
  // those of an arena with the same id, so this has no default that two could share by accident.
  id: u16,
  // The arena lists this many of its latest changes of mode, so that the list can't fill memory.
  listed_changes: ChangeCount = 1024,
}

pub type Mode = bumping | recycling

// The arena that made a block and the mode that it was in, as one number so that one test covers
// both.
type Issuer = u32

fn issuer(arena_id: u16, mode: Mode) -> Issuer { u32(arena_id) + (u32(Int(mode)) << 16) }

// Refers to some bytes in an arena. It can be copied and kept freely, and once the block has been
// freed it refers to nothing, even after its space has been reused.
pub type Block {
  start: Address,
  pub readonly size: BlockSize,
  // A bumped block has the stamp and its run's index, and a recycled one has its own serial number
  // and slot.
  stamp: Stamp,
  slot: u32,
  issuer: Issuer,
}

pub Block is Equal

// A moment in an arena's life. It costs the arena nothing, so there's no need to release it.
pub type Mark { bumped: bumper.Position, next_serial: Serial, arena_id: u16 }

// The block has been freed, by itself or by a rewind, or it's from an arena with another id.
pub data Gone {}

Gone is Shown {
  fn text(self) -> Text { "the block has been freed, or is from another arena" }
}

// A block counts as its size rounded up to a multiple of 8 bytes, and as at least 8.
pub data Stats {
  mode: Mode,
  // How many times the mode has changed since the arena was made.
  mode_changes: Int,
  live_bytes: Int,
  // While bumping, this is what has been freed individually. While recycling, it's all free space.
  hole_bytes: Int,
  // The chunks that have been taken from the system and not given back, and their total size.
  chunks: Int,
  capacity: Int,
}

pub data ModeChange {
  // The bytes of individually freed blocks, which were compared with `recycle_after`.
  freed_bytes: Int,
  after: Stats,
}

// It's unique so that a slip can't copy all of its memory.
pub unique type Arena {
  id: u16,
  memory: Chunks,
  bumper: Bumper,
  // While there's a recycler the bumper is halted, so every recycled block is newer than every
  // bumped one.
  recycler: Recycler? = none,
  next_serial: Serial = 0,
  recycle_after: Threshold,
  history: History<ModeChange>,
  // Every block that the arena has ever returned.
  issued: ProofOnly<List<Block>> = proof_only([]),
}
  // The options that the claims below speak of are still the ones that `new` was given.
  claim every pub method except [bytes] {
    @id == old @id and @recycle_after == old @recycle_after and @history.limit == old @history.limit
  }
  // Only a block that needs room can take a chunk, and the calls that make one say when it may.
  claim every pub method except [allocate, store, keep, trim, bytes] {
    @chunk_count() == (old self).chunk_count() and @capacity() == (old self).capacity()
  }
  // Only `trim` gives any back.
  claim every pub method except [trim, bytes] { Chunks.remove never called }
  // Only a free can start the recycling.
  claim every pub method except [bytes, free] {
    @mode() is :bumping or (old self).mode() is :recycling
  }
  // Each change of mode is counted and recorded, and nothing else is.
  claim every pub method except [bytes] {
    @history.count == old @history.count + Int(@mode() != (old self).mode())
  }
  claim every pub method except [bytes, take_mode_changes] {
    if @mode() == (old self).mode() {
      @mode_changes() == (old self).mode_changes()
    } else {
      @mode_changes().last() is some(change)
        and change.after.mode == @mode()
        and change.after.mode_changes == @history.count
        and @mode_changes() == ((old self).mode_changes() + [change]).last_items(old @history.limit)
    }
  }

pub fn Arena.new(options: Options) -> Arena {
  claim result.is_intact() and result.issued.is_empty() and result.mode() is :bumping
  claim result.id == options.id
    and result.recycle_after == options.recycle_after
    and result.history.limit == options.listed_changes
  claim result.history.count == 0 and result.mode_changes().is_empty()

  memory = Chunks.new(options.first_chunk_size)
  Arena {
    id: options.id,
    bumper: Bumper.new(memory.span_of(0)),
    memory,
    recycle_after: options.recycle_after,
    history: History.new(options.listed_changes),
  }
}

// Returns a block of this size. It isn't cleared, so it holds whatever was last in its space.
pub inline fn Arena.allocate(edit self, size: BlockSize) -> Block {
  claim if (old self).is_intact() { damaged never called }
  claim result.size == size
  claim @mode() == (old self).mode()
  claim @has_grown_by_rule(old self, size)
  claim if (old self).is_intact() { @has_allocated(old self, result) }
  claim if (old self).is_intact() and @mode() is :recycling { @has_reused_a_hole(old self, result) }

  // A halted bumper has no room, so this one test covers the mode too.
  if @bumper.has_room(footprint(size)) { @bump(size) } else { @allocate_elsewhere(size) }
}

// Allocates a block that holds a copy of these bytes.
pub inline fn Arena.store(edit self, contents: [u8]) -> Block {
  spec was_intact = (old self).is_intact()

  claim if was_intact { damaged never called }
  claim result.size == contents.size and @mode() == (old self).mode()
  claim @has_grown_by_rule(old self, result.size)
  claim if was_intact { @has_allocated(old self, result) }
  claim if was_intact and @mode() is :recycling { @has_reused_a_hole(old self, result) }
  claim if was_intact { @contents(result) == contents }

  block = @allocate(BlockSize.of(contents.size) else out_of_memory())
  spec blank = self

  // The block lies inside its chunk.
  proof if was_intact { live_blocks_are_apart(self) }
  copy_bytes(edit @memory.bytes(block.start, block.size), contents)
  prove @has_only_written(blank, block)
  proof if was_intact { filling_allocates(old self, blank, self, block) }
  block
}

// Whether the block is still live.
pub inline fn Arena.has(self, block: Block) -> Bool {
  if block.issuer == issuer(@id, :bumping) {
    return @bumper.is_live(block.slot, block.stamp, block.start)
  }

  block.issuer == issuer(@id, :recycling)
    and @recycler is some(recycler)
    and recycler.is_live(block.slot, block.stamp)
}

// Returns the block's own bytes, which can be changed in place.
pub inline fn Arena.bytes(self, block: Block) -> edit [u8] fails Gone {
  if not @has(block) { fail Gone {} }
  @memory.bytes(block.start, block.size)
}

// Frees one block. If it's already gone, this fails and changes nothing.
pub fn Arena.free(edit self, block: Block) fails Gone {
  claim if (old self).is_intact() and (old @issued).has(block) { damaged never called }
  claim fails == not (old self).has(block)
  claim if fails { identical(self, old self) }
  claim not @has(block)

  // The recycling starts with just the free that brings the count up to the threshold.
  claim if succeeds {
    (@mode() is :recycling)
      == ((old self).mode() is :recycling
        or old @bumper.freed_bytes + footprint(block.size) >= old @recycle_after)
  }

  claim if (old self).is_intact() and (old @issued).has(block) {
    @follows(old self)
      and every other in @issued { other == block or @has(other) == (old self).has(other) }
  }

  if not @has(block) { fail Gone {} }

  span = span_at(block.start, footprint(block.size))
  if block.issuer == issuer(@id, :bumping) {
    @free_bumped(block, span)
  } else {
    @free_placed(block, span)
  }

  proof if (old self).is_intact() and (old @issued).has(block) { dropping_follows(old self, self) }
}

pub fn Arena.mark(self) -> Mark {
  claim if @is_intact() {
    @knows(result) and every block in @issued { block.is_older_than(result) }
  }

  Mark { bumped: @bumper.position(), next_serial: @next_serial, arena_id: @id }
}

// Frees exactly the blocks that were allocated after the mark was made. A mark can be used any
// number of times, even after a rewind to an older one.
pub inline fn Arena.rewind(edit self, mark: Mark) {
  require mark.arena_id == @id
  claim if (old self).is_intact() and (old self).knows(mark) { damaged never called }
  claim if (old self).is_intact() and (old self).knows(mark) { @has_rewound(old self, mark) }
  claim if (old self).is_intact() and (old self).knows(mark) { @has_mode_of_rewind(old self, mark) }

  proof if @is_intact() and @knows(mark) {
    bumper.rewinding_frees_nothing(@bumper, @bumper.floor(mark.bumped))
  }

  if edit @recycler is some(recycler) and @bumper.is_at(mark.bumped) {
    recycler.rewind(edit @memory, mark.next_serial)
  } else {
    @rewind_bumped(mark)
  }

  proof if (old self).is_intact() and (old self).knows(mark) {
    rewinding_is_exact(old self, self, mark)
  }
}

// Rewinds to the mark, and keeps what's in these blocks. Each one that's newer than the mark is a
// *winner*. It's gone after this, and its place in the list has a *successor*, which is a new block
// with the same bytes. If any of the blocks is already gone, this fails and changes nothing.
pub fn Arena.keep(edit self, mark: Mark, edit blocks: [Block]) fails Gone {
  spec is_sound = (old self).is_intact()
    and (old self).knows(mark)
    and every block in old blocks { (old @issued).has(block) }

  require mark.arena_id == @id
  claim if is_sound { damaged never called }
  claim fails == any block in old blocks { not (old self).has(block) }
  claim if fails { identical(self, old self) and identical(blocks, old blocks) }
  claim if is_sound and succeeds { @has_kept(old self, mark, old blocks, blocks) }
  claim if is_sound and succeeds { @has_mode_of_rewind(old self, mark) }
  claim if is_sound and @mode() == (old self).mode() { @memory.has_size_of(old @memory) }
  claim if @mode() != (old self).mode() { @mode_changes().last()?.after == @stats() }

  if not blocks.all(block => @has(block)) { fail Gone {} }

  proof if is_sound { live_blocks_are_apart(self) }

  // A plan that's listed just as it was built needs no sorting, and so no memory.
  if are_winners_in_order(blocks, mark, @memory.order) { return @keep_winners(mark, edit blocks) }

  var winners = Winners.among(blocks, mark, @memory.order)
  spec originals = winners
  @keep_winners(mark, edit winners.blocks)
  winners.put_back(edit blocks)
  proof if is_sound {
    putting_back_keeps(old self, self, mark, old blocks, originals, winners.blocks, blocks)
  }
}

// Frees every block, and keeps the chunks.
pub fn Arena.reset(edit self) {
  claim if (old self).is_intact() { damaged never called }
  claim if (old self).is_intact() {
    @follows(old self) and every block in @issued { not @has(block) }
  }

  proof if @is_intact() { bumper.knows_its_ends(@bumper) }
  @rewind(Mark { bumped: bumper.origin, next_serial: 0, arena_id: @id })
}

// Gives back every chunk that holds no live block, apart from the first, and returns how many bytes
// that was. It also gives back the bookkeeping that's no longer needed, which that doesn't count.
// No block moves, and the mode changes just when it would have.
pub fn Arena.trim(edit self) -> Int {
  claim if (old self).is_intact() { damaged never called }
  claim result == (old self).capacity() - @capacity() and result >= 0
  claim result > 0 or @has_figures_of(old self)
  claim @mode() == (old self).mode()

  // The mode only changes by these counts.
  claim if (old self).is_intact() { @bumper.has_counts_of(old @bumper) }
  claim if (old self).is_intact() { @has_blocks_of(old self) and @has_trimmed(old self) }

  proof if @is_intact() { bumper.stays_on_its_path(@bumper) }
  capacity = @memory.capacity

  // Giving a chunk back only changes the ranks after its own.
  for rank in reverse 1..@memory.count {
    invariant if (old self).is_intact() { @has_blocks_of(old self) and rank <= @memory.count }
    invariant if (old self).is_intact() {
      @bumper.has_counts_of(old @bumper) and @bumper.knows_marks_of(old @bumper)
    }

    invariant if (old self).is_intact() { @has_trimmed_from(old self, rank) }

    @trim_chunk(@memory.order.chunk_at(rank))
  }

  @trim_bookkeeping()
  capacity - @memory.capacity
}

pub fn Arena.mode(self) -> Mode {
  if @recycler is none { :bumping } else { :recycling }
}

pub fn Arena.stats(self) -> Stats {
  claim result.chunks == @chunk_count() and result.capacity == @capacity()

  live_bytes = @bumper.live_bytes() + (@recycler?.live_bytes() else 0)
  capacity = @memory.capacity
  Stats {
    mode: @mode(),
    mode_changes: @history.count,
    live_bytes,
    hole_bytes: if @recycler is none { @bumper.freed_bytes } else { capacity - live_bytes },
    chunks: @memory.count,
    capacity,
  }
}

// The latest changes of mode, oldest first, apart from those that have been taken. They're numbered
// by `after.mode_changes`, which shows whether there were more than `listed_changes`.
pub fn Arena.mode_changes(self) -> [ModeChange] { @history.listed() }

// Removes and returns the listed changes. A caller that does this often enough sees them all.
pub fn Arena.take_mode_changes(edit self) -> List<ModeChange> {
  claim result == (old self).mode_changes() and @mode_changes().is_empty()
  claim if (old self).is_intact() { @has_blocks_of(old self) }

  changes = @mode_changes().list()
  @history.clear()
  changes
}

// A call that changes the mode ends with this, so that it lists the statistics that it leaves.
fn Arena.record_mode_change(edit self) {
  @history.count_change()
  @history.add(ModeChange { freed_bytes: @bumper.freed_bytes, after: @stats() })
}
