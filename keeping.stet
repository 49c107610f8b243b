// How `keep` gives its winners their successors, without a second copy of their bytes.

part of arena

// The winners in order of address, each one once, and where each listed block is among them.
type Winners { blocks: List<Block>, ranks: List<Size?> }

fn Winners.among(listed: [Block], mark: Mark) -> Winners {
  var order = List<Size>()
  order.reserve(listed.size)
  for index, block in listed {
    if block.is_newer_than(mark) { order.push(index) }
  }

  order.sort_by_int(index => listed[index].start)

  var blocks = List<Block>(), ranks = List<Size?>.filled(listed.size, none)
  blocks.reserve(order.size)
  for index in order {
    if blocks.last() != listed[index] { blocks.push(listed[index]) }
    ranks[index] = blocks.size - 1
  }

  Winners { blocks, ranks }
}

inline fn Block.is_newer_than(self, mark: Mark) -> Bool {
  if @issuer == issuer(mark.arena_id, :recycling) { return @stamp >= mark.next_serial }
  (Int(@stamp), @start) >= (mark.bumped.stamp, mark.bumped.cursor)
}

inline fn Block.span(self) -> Span { span_at(@start, footprint(@size)) }

// Each successor takes over its winner's space, which is never a hole in between, since a hole's
// tags would overwrite its bytes.
fn Arena.keep_and_recycle(edit self, mark: Mark, floor: Address, edit winners: [Block]) {
  edit recycler = @recycler else return
  var next = floor
  for winner in winners {
    if winner.issuer == issuer(@id, :bumping) {
      handover.recycle_blocks_between(next, winner.start, @bumper, edit recycler, edit @memory)
      next = winner.span().end
    } else {
      recycler.release(winner.slot, winner.span())
    }
  }

  @rewind_and_recycle(mark, next)
  for edit winner in winners { winner = @adopt(winner) }
}

inline fn Arena.adopt(edit self, winner: Block) -> Block {
  edit recycler = @recycler else damaged()
  slot = recycler.adopt(winner.span(), @next_serial)
  block = Block { ..winner, stamp: @next_serial, slot, issuer: issuer(@id, :recycling) }
  @next_serial += 1
  @issued = proof_only(@issued + [block])
  block
}

// Bumps a successor for each of these winners, which have been rewound and lie ahead of the cursor
// in this order. Each would fit where it lies, so the cursor never overtakes one or needs a new
// chunk.
fn Arena.slide_winners(edit self, edit winners: [Block]) {
  // Entering a spare gives it the next number. The winners' addresses still have its old one.
  var old_number: Size = chunk_of(@bumper.cursor)
  for edit winner in winners {
    if not @bumper.has_room(footprint(winner.size)) {
      old_number = @memory.next_to_open(footprint(winner.size))
      @enter_chunk(footprint(winner.size))
    }

    var source = winner.start
    if chunk_of(source) == old_number {
      source = chunk_start(chunk_of(@bumper.cursor)) + offset_of(source)
    }

    winner = @bump(winner.size)
    @memory.move(source, winner.start, winner.size)
  }
}
