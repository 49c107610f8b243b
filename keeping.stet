// How `keep` gives its winners their successors, without a second copy of their bytes.

part of arena

// The winners in order of address, each one once, and where each listed block is among them.
type Winners { blocks: List<Block>, ranks: List<Size?> }

fn Winners.among(listed: [Block], mark: Mark) -> Winners {
  var order = List<Size>()
  order.reserve(listed.size)
  for index, block in listed {
    if block.is_newer_than(mark) { order.push(index) }
  }

  order.sort_by_int(index => listed[index].start)

  var blocks = List<Block>(), ranks = List<Size?>.filled(listed.size, none)
  blocks.reserve(order.size)
  for index in order {
    if blocks.last() != listed[index] { blocks.push(listed[index]) }
    ranks[index] = blocks.size - 1
  }

  Winners { blocks, ranks }
}

fn are_winners_in_order(listed: [Block], mark: Mark) -> Bool {
  var previous = -1
  for block in listed {
    if block.start <= previous or not block.is_newer_than(mark) { return false }
    previous = block.start
  }

  true
}

inline fn Block.is_newer_than(self, mark: Mark) -> Bool {
  if @issuer == issuer(mark.arena_id, :recycling) { return @stamp >= mark.next_serial }
  (Int(@stamp), @start) >= (mark.bumped.stamp, mark.bumped.cursor)
}

inline fn Block.span(self) -> Span { span_at(@start, footprint(@size)) }

// Rewinds, and replaces each winner with its successor. They have to be in order of address.
fn Arena.keep_winners(edit self, mark: Mark, edit winners: [Block]) {
  floor = @bumper.floor(mark.bumped)
  if winners.is_empty() {
    @rewind(mark)
  } else if @recycler is none {
    @rewind_and_bump(mark)
    @slide_winners(edit winners)
  } else if @stays_recycling(floor) {
    @keep_and_recycle(mark, floor, edit winners)
  } else {
    @keep_and_stop_recycling(mark, edit winners)
  }
}

// Each successor takes over its winner's space, which is never a hole in between, since a hole's
// tags would overwrite its bytes.
fn Arena.keep_and_recycle(edit self, mark: Mark, floor: Address, edit winners: [Block]) {
  edit recycler = @recycler else return
  var next = floor
  for winner in winners {
    if winner.issuer == issuer(@id, :bumping) {
      handover.recycle_blocks_between(next, winner.start, @bumper, edit recycler, edit @memory)
      next = winner.span().end
    } else {
      recycler.release(winner.slot, winner.span())
    }
  }

  @rewind_and_recycle(mark, next)
  for edit winner in winners { winner = @adopt(winner) }
}

inline fn Arena.adopt(edit self, winner: Block) -> Block {
  edit recycler = @recycler else damaged()
  slot = recycler.adopt(winner.span(), @next_serial)
  block = Block { ..winner, stamp: @next_serial, slot, issuer: issuer(@id, :recycling) }
  @next_serial += 1
  @issued = proof_only(@issued + [block])
  block
}

// Bumps a successor for each of these winners, which have been rewound and lie ahead of the cursor
// in this order. Each would fit where it lies, so the cursor never overtakes one or needs a new
// chunk.
fn Arena.slide_winners(edit self, edit winners: [Block]) {
  // Entering a spare gives it the next number. The winners' addresses still have its old one.
  var old_number: Size = chunk_of(@bumper.cursor)
  for edit winner in winners {
    if not @bumper.has_room(footprint(winner.size)) {
      old_number = @memory.next_to_open(footprint(winner.size))
      @enter_chunk(footprint(winner.size))
    }

    var source = winner.start
    if chunk_of(source) == old_number {
      source = chunk_start(chunk_of(@bumper.cursor)) + offset_of(source)
    }

    winner = @bump(winner.size)
    @memory.move(source, winner.start, winner.size)
  }
}

fn Arena.keep_and_stop_recycling(edit self, mark: Mark, edit winners: [Block]) {
  @rewind_and_bump(mark)
  @bump_scattered_winners(edit winners)

  // The change of mode is listed with the statistics that the call leaves.
  after = @stats()
  edit change = @history.last() else damaged()
  change.after = after
}

// Bumps successors for winners that may lie anywhere, since some were placed in holes. Those that
// start below the cursor are out of its way, so they go last, and only they can need a chunk.
fn Arena.bump_scattered_winners(edit self, edit winners: [Block]) {
  floor = @bumper.cursor
  var low_count = winners.partition_point(winner => winner.start < floor), tail = chunks.no_span

  // A hole can reach both sides of the mark, and so can one winner.
  if low_count > 0 and winners[low_count - 1].span().end > floor {
    end = winners.partition_point(winner => chunk_of(winner.start) <= chunk_of(floor))
    tail = clear_the_way(edit @memory, floor, edit winners[low_count - 1..end])
    if tail.size() == 0 {
      low_count -= 1
    } else {
      @bumper.enter(Span { start: floor, end: tail.start })
    }
  }

  @slide_winners(edit winners[low_count..])
  @fetch_winners(edit winners[..low_count])
  if tail.size() > 0 {
    successor = winners[low_count - 1].span()
    @memory.move(tail.start, successor.end - tail.size(), tail.size())
  }
}

// The first of these winners lies across the floor, and the others are above it in the same chunk.
// If they all fit above the floor, this moves them there, and returns an empty span. Otherwise the
// first will have to leave the chunk, and its *tail*, the part above the floor, is in the others'
// way. This then packs them from the floor, and returns where it has put the tail, just after them.
fn clear_the_way(edit memory: Chunks, floor: Address, edit winners: [Block]) -> Span {
  first = winners[0].span()
  end = pack(edit memory, first.end, edit winners[1..])
  if memory.has_space(floor, end - first.start) {
    memory.move(first.start, floor, end - first.start)
    for edit winner in winners { winner.start += floor - first.start }
    return chunks.no_span
  }

  tail_size = first.end - floor
  memory.rotate(Span { start: floor, end }, tail_size)
  for edit winner in winners[1..] { winner.start -= tail_size }
  Span { start: end - tail_size, end }
}

// Moves the winners down, to lie in a row from this address, and returns where the row ends.
fn pack(edit memory: Chunks, start: Address, edit winners: [Block]) -> Address {
  var end = start
  for edit winner in winners {
    memory.move(winner.start, end, footprint(winner.size))
    winner.start = end
    end = winner.span().end
  }

  end
}

// Bumps a successor for each of these winners, which lie where the cursor won't come.
fn Arena.fetch_winners(edit self, edit winners: [Block]) {
  for edit winner in winners {
    source = winner.start
    winner = @allocate(winner.size)
    @memory.move(source, winner.start, footprint(winner.size))
  }
}
