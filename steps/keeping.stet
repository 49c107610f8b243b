// How `keep` gives its winners their successors, without a second copy of their bytes. parting.stet
// deals with a winner that lies across the mark.

part of arena

type Winners {
  // Each winner once, in the order that they lie in.
  blocks: List<Block>,
  // For each listed block, its index in `blocks`, or none if it's older than the mark.
  winner_of: List<Size?>,
}

fn Winners.among(listed: [Block], mark: Mark, order: Order) -> Winners {
  claim result.winner_of.size == listed.size and result.are_those_of(listed, mark)
  claim if have_own_starts(listed) { are_ascending(result.blocks, order) }

  indexes = winner_indexes(listed, mark, order)
  var blocks = List<Block>(), winner_of = List<Size?>.filled(listed.size, none)
  blocks.reserve(indexes.size)
  for at, index in indexes {
    invariant at == 0 or blocks[blocks.size - 1] == listed[indexes[at - 1]]
    invariant every other in 0..listed.size {
      if winner_of[other] is some(winner) {
        winner < blocks.size
          and blocks[winner] == listed[other]
          and listed[other].is_newer_than(mark)
      }
    }

    invariant every done in 0..at { winner_of[indexes[done]] is not none }

    if blocks.last() != listed[index] { blocks.push(listed[index]) }
    winner_of[index] = blocks.size - 1
  }

  Winners { blocks, winner_of }
}

// Puts each of the blocks in the places of the list that its winner came from.
fn Winners.put_back(self, edit listed: [Block]) {
  proved require @winner_of.size == listed.size
  proved require every winner in @winner_of {
    if winner is some(found) { found < @blocks.size }
  }

  claim every index in 0..listed.size {
    listed[index]
      == if @winner_of[index] is some(winner) { @blocks[winner] } else { (old listed)[index] }
  }

  for index, winner in @winner_of {
    if winner is some(found) { listed[index] = @blocks[found] }
  }
}

// Where the winners are in the list, in the order that they lie in.
fn winner_indexes(listed: [Block], mark: Mark, order: Order) -> List<Size> {
  claim every index in result { index < listed.size and listed[index].is_newer_than(mark) }
  claim every index in 0..listed.size {
    if listed[index].is_newer_than(mark) { result.has(index) }
  }

  claim every later in 0..result.size, earlier in 0..later {
    order.key(listed[result[earlier]].start) <= order.key(listed[result[later]].start)
  }

  var indexes = List<Size>()
  indexes.reserve(listed.size)
  for index, block in listed {
    if block.is_newer_than(mark) { indexes.push(index) }
  }

  indexes.sort_by_int(index => order.key(listed[index].start))
  indexes
}

fn are_winners_in_order(listed: [Block], mark: Mark, order: Order) -> Bool {
  claim if result {
    are_ascending(listed, order) and every block in listed { block.is_newer_than(mark) }
  }

  var previous = -1
  for block in listed {
    key = order.key(block.start)
    if key <= previous or not block.is_newer_than(mark) { return false }
    previous = key
  }

  true
}

inline fn Block.is_newer_than(self, mark: Mark) -> Bool {
  claim result == not @is_older_than(mark)

  if @issuer != issuer(mark.arena_id, :bumping) { return @stamp >= mark.next_serial }
  @stamp > mark.bumped.stamp or @stamp == mark.bumped.stamp and @start >= mark.bumped.cursor
}

inline fn Block.span(self) -> Span { span_at(@start, footprint(@size)) }

// Rewinds, and replaces each winner with its successor. They have to be in the order that they lie
// in.
fn Arena.keep_winners(edit self, mark: Mark, edit winners: [Block]) {
  spec is_sound = (old self).can_keep(mark, old winners)

  require mark.arena_id == @id
  claim if is_sound { damaged never called }
  claim if is_sound { @has_replaced(old self, mark, old winners, winners) }
  claim if is_sound { @has_mode_of_rewind(old self, mark) }
  claim if is_sound and @mode() == (old self).mode() { @memory.has_size_of(old @memory) }

  floor = @bumper.floor(mark.bumped)
  if winners.is_empty() {
    @rewind(mark)
    proof if is_sound { blocks_keep_their_bytes(old self, self) }
  } else if @recycler is none {
    @keep_and_bump(mark, edit winners)
  } else if @stays_recycling(floor) {
    @keep_and_recycle(mark, floor, edit winners)
  } else {
    proof if is_sound { mark_predates_recycling(self, mark, floor) }
    @keep_and_stop_recycling(mark, edit winners)
  }
}

// Each successor takes over its winner's space, which is never a hole in between, since a hole's
// tags would overwrite its bytes.
fn Arena.keep_and_recycle(edit self, mark: Mark, floor: Distance, edit winners: [Block]) {
  spec is_sound = (old self).can_keep(mark, old winners) and (old self).will_recycle(mark, floor)

  claim if is_sound { damaged never called }
  claim if is_sound { @has_replaced(old self, mark, old winners, winners) }
  claim @memory.has_size_of(old @memory) and @mode() == (old self).mode()

  proof if is_sound { winners_are_in_place(self, mark, floor, winners) }
  @recycle_losers(mark, floor, winners)
  proof if is_sound { rewinding_around_is_exact(old self, self, mark, winners) }
  spec rewound = self
  for at in 0..winners.size {
    invariant every later in at..winners.size { winners[later] == (old winners)[later] }
    invariant if is_sound { @has_sound_space_around((old winners)[at..]) }
    invariant if is_sound { @has_added(rewound, winners[..at]) }

    spec before = self
    spec done = winners[..at]
    winners[at] = @adopt(winners[at], proof_only((old winners)[at + 1..].list()))
    proof if is_sound {
      adding_twice(rewound, before, self, done, [winners[at]], winners[..at + 1])
    }
  }

  proof if is_sound {
    adopting_replaces(old self, rewound, self, mark, old winners, winners)
  }
}

// Rewinds, and makes holes of all that's freed but the winners.
inline fn Arena.recycle_losers(edit self, mark: Mark, floor: Distance, winners: [Block]) {
  spec is_sound = (old self).can_keep(mark, winners)
    and (old self).will_recycle(mark, floor)
    and (old self).has_in_place(winners, floor)

  claim if is_sound { damaged never called }
  claim @memory.has_size_of(old @memory) and @mode() == (old self).mode()
  claim if is_sound { @has_rewound_around(old self, mark, winners) }

  proof if is_sound { bumper.stays_on_its_path(@bumper) }
  edit recycler = @recycler else return
  spec earlier = old @recycler else recycler
  var next = floor
  for at, winner in winners {
    invariant if is_sound {
      recycler.is_valid(@memory) and recycler.holes.covers_writes(old @memory, @memory)
    }

    invariant if is_sound {
      recycler.placements.keeps_older(earlier.placements, mark.next_serial)
    }

    invariant if is_sound { floor <= next and @bumper.can_stop_at(next) }
    invariant if is_sound {
      every later in at..winners.size {
        if (old self).was_bumped(winners[later]) {
          next <= @bumper.distance_of(winners[later].start)
        } else {
          recycler.placements.is_used(winners[later].slot)
        }
      }
    }

    invariant if is_sound {
      every done in 0..at {
        if (old self).was_bumped(winners[done]) { (old self).distance_after(winners[done]) <= next }
      }
    }

    // The recycler has gained the bumped losers so far, and has lost the placed winners.
    invariant if is_sound {
      every address: Address {
        recycler.manages(address)
          == (@memory.layout.has(address)
            and not (@bumper.holds(address) and not floor <= @bumper.distance_of(address) < next)
            and not any done in 0..at { winners[done].takes_up(address) })
      }
    }

    if winner.issuer == issuer(@id, :bumping) {
      start = @bumper.distance_to(winner.start)
      handover.recycle_blocks_between(next, start, @bumper, edit recycler, edit @memory)
      next = as_distance(start + footprint(winner.size))
    } else {
      recycler.release(@memory, winner.slot, winner.span())
    }
  }

  handover.recycle_blocks_between(next, @bumper.distance(), @bumper, edit recycler, edit @memory)
  @bumper.rewind(mark.bumped)
  prove if is_sound {
    every address: Address {
      recycler.manages(address)
        == (@memory.layout.has(address)
          and not @bumper.holds(address)
          and not take_up(winners, address))
    }
  }

  recycler.rewind(edit @memory, mark.next_serial)
}

// Makes a recycled block of a winner's space. The others are the winners that still wait for this.
inline fn Arena.adopt(edit self, winner: Block, others: ProofOnly<List<Block>>) -> Block {
  spec is_sound = (old self).has_every_block_on_record()
    and (old self).has_sound_space_around([winner] + others)
    and (every other in others { winner.is_apart_from(other) })
    and winner.lies_in(old @memory.layout)

  claim if is_sound { damaged never called }
  claim result.start == winner.start and result.size == winner.size
  claim identical(@memory, old @memory) and @mode() == (old self).mode()
  claim if is_sound {
    @has_sound_space_around(others) and @has_added(old self, [result])
  }

  edit recycler = @recycler else damaged()
  slot = recycler.adopt(@memory, winner.span(), @next_serial)
  block = Block { ..winner, stamp: @next_serial, slot, issuer: issuer(@id, :recycling) }
  @next_serial += 1
  @issued = proof_only(@issued + [block])
  proof if is_sound { placing_adds(old self, self, block) }
  block
}

inline fn Arena.keep_and_bump(edit self, mark: Mark, edit winners: [Block]) {
  spec is_sound = (old self).can_keep(mark, old winners) and old @recycler is none

  claim if is_sound { damaged never called }
  claim if is_sound { @has_replaced(old self, mark, old winners, winners) }
  claim if is_sound { @memory.has_size_of(old @memory) }

  spec floor = @bumper.floor(mark.bumped)
  proof if is_sound {
    winners_are_in_place(self, mark, floor, winners)
    bumper.rewinding_frees_nothing(@bumper, floor)
  }

  @rewind_and_bump(mark)
  proof if is_sound {
    rewinding_is_exact(old self, self, mark)
    winners_are_ahead(old self, self, floor, winners)
    passed_bytes_are_behind(self)
  }

  spec rewound = self
  @bump_successors(edit winners)
  proof if is_sound {
    bumping_replaces(old self, rewound, self, mark, old winners, winners)
  }
}

// Bumps a successor for each of these winners, which have been rewound. There are two ways in which
// their bytes can be safe from the earlier successors:
// - They lie ahead of the cursor in this order, and *slide* down to it. Each would fit where it
//   lies, so the cursor never overtakes one or needs a new chunk.
// - They lie behind the cursor, where it won't come, and are *fetched* from there.
fn Arena.bump_successors(edit self, edit winners: [Block]) {
  spec is_sound = (old self).is_bumping()
    and every winner in old winners { winner.is_inside(old @memory) }
  spec can_slide = (old self).is_bumping()
    and are_in_order(old winners, old @memory.order)
    and every winner in old winners { (old self).will_reach(winner) }

  claim if is_sound { damaged never called }
  claim if is_sound { @has_bumped(old self, winners) }
  claim if is_sound {
    every at in 0..winners.size { @has_fetched(winners[at], old self, (old winners)[at]) }
  }

  claim if can_slide { @memory.has_size_of(old @memory) }
  claim if can_slide {
    every at in 0..winners.size { winners[at].is_copy(@memory, (old winners)[at], old @memory) }
  }

  for at in 0..winners.size {
    invariant every later in at..winners.size { winners[later] == (old winners)[later] }
    invariant if is_sound { @has_bumped(old self, winners[..at]) }
    invariant if is_sound {
      every done in 0..at { @has_fetched(winners[done], old self, (old winners)[done]) }
    }

    invariant if can_slide { @memory.has_size_of(old @memory) }
    invariant if can_slide {
      every done in 0..at {
        winners[done].is_copy(@memory, (old winners)[done], old @memory)
      }
    }

    // The winners that are left are still ahead of the cursor, and still have their bytes.
    invariant if can_slide {
      every later in at..winners.size { @will_reach((old winners)[later]) }
    }

    invariant if can_slide {
      every last in at..winners.size, later in at..last {
        (old winners)[later].precedes((old winners)[last], @memory.order)
      }
    }

    invariant if can_slide {
      every later in at..winners.size, address: Address {
        if (old winners)[later].takes_up(address) {
          @memory.byte(address) == (old @memory).byte(address)
        }
      }
    }

    spec before = self
    spec done = winners[..at]
    winners[at] = @bump_successor(winners[at])
    proof if is_sound {
      bumping_twice(old self, before, self, done, [winners[at]], winners[..at + 1])
    }
  }
}

inline fn Arena.bump_successor(edit self, winner: Block) -> Block {
  spec is_sound = (old self).is_bumping() and winner.is_inside(old @memory)
  spec can_slide = (old self).is_bumping() and (old self).will_reach(winner)

  claim if is_sound { damaged never called }
  claim if is_sound { @has_bumped(old self, [result]) }
  claim if is_sound { result.is_copy(@memory, winner, old @memory) }
  claim if can_slide { @memory.has_size_of(old @memory) }
  claim if can_slide {
    every later: Block {
      if winner.precedes(later, old @memory.order) and (old self).will_reach(later) {
        @will_reach(later) and later.is_copy(@memory, later, old @memory)
      }
    }
  }

  // The chunks after the winner's keep their ranks, and its own can only come earlier.
  claim if can_slide {
    every chunk: ChunkNumber {
      rank = (old @memory.order).rank_of(chunk)
      own = (old @memory.order).rank_of(chunk_of(winner.start))
      (rank <= own or @memory.order.rank_of(chunk) == rank)
        and (rank != own or @memory.order.rank_of(chunk) <= rank)
    }
  }

  proof if is_sound { path_is_ranked_first(self) }
  if not @bumper.has_room(footprint(winner.size)) { @enter_chunk(footprint(winner.size)) }
  spec roomy = self
  successor = @bump_copy(winner.start, winner.size)
  proof if is_sound { entering_and_bumping(old self, roomy, self, successor) }
  successor
}

// Bumps a block, and moves the bytes at the source into it.
inline fn Arena.bump_copy(edit self, source: Address, size: BlockSize) -> Block {
  spec is_sound = (old self).is_bumping() and (old @memory).has_space(source, footprint(size))

  require @bumper.has_room(footprint(size))
  claim if is_sound { damaged never called }
  claim result.size == size and result.start == old @bumper.cursor
  claim @bumper.cursor == result.end() and @bumper.limit == old @bumper.limit
  claim @memory.has_chunks_of(old @memory)
    and @memory.has_moved(old @memory, source, result.start, footprint(size))
  claim if is_sound { @has_bumped(old self, [result]) }

  proof if is_sound { path_is_ranked_first(self) }
  block = @bump(size)
  spec blank = self
  @memory.move(source, block.start, footprint(size))
  proof if is_sound { filling_bumps(old self, blank, self, block) }
  block
}

fn Arena.keep_and_stop_recycling(edit self, mark: Mark, edit winners: [Block]) {
  spec is_sound = (old self).can_keep(mark, old winners)
    and old @recycler is not none
    and (old @bumper).freed_below((old @bumper).floor(mark.bumped)) < old @recycle_after
    and every slot: u32 { not 0 <= (old self).serial_in(slot) < mark.next_serial }

  claim if is_sound { damaged never called }
  claim if is_sound { @has_replaced(old self, mark, old winners, winners) }

  proof if is_sound {
    winners_are_in_place(self, mark, @bumper.floor(mark.bumped), winners)
  }

  @rewind_and_bump(mark)
  proof if is_sound { rewinding_is_exact(old self, self, mark) }
  spec rewound = self
  @bump_scattered_winners(edit winners)
  proof if is_sound {
    bumping_replaces(old self, rewound, self, mark, old winners, winners)
  }

  @record_mode_change()
}

// Bumps successors for winners that may lie anywhere, since some were placed in holes. Those that
// start below the cursor are out of its way, so they go last, and only they can need a chunk.
fn Arena.bump_scattered_winners(edit self, edit winners: [Block]) {
  spec is_sound = (old self).can_bump_scattered(old winners)

  claim if is_sound { damaged never called }
  claim if is_sound { @has_copied(old self, old winners, winners) }

  proof if is_sound {
    path_is_ranked_first(self)
    bumper.stays_on_its_path(@bumper)
  }

  // If the cursor is in a gap, all of its chunk is below the mark.
  cursor = @bumper.cursor
  mark_address = if @bumper.has_room(1) { cursor } else { @memory.rest_of_chunk(cursor).end }
  parting = part_winners(edit @memory, mark_address, edit winners)
  Parting { low_count, tail } = parting

  // The cursor has to stop short of a tail, until that has been moved.
  if tail.size() > 0 { @bumper.resume(tail.start) }
  proof if is_sound {
    parting_clears_the_way(old self, self, parting, old winners, winners)
  }

  spec parted = self
  spec sources = winners
  @bump_successors(edit winners[low_count..])
  spec slid = self
  @bump_successors(edit winners[..low_count])
  proof if is_sound {
    sliding_and_fetching(parted, slid, self, low_count, sources, winners)
  }

  proof if is_sound { added_blocks_are_apart(parted, self, winners) }

  spec fetched = self
  if tail.size() > 0 { rejoin_tail(edit @memory, parting, winners) }
  proof if is_sound {
    rejoining_copies(old self, parted, fetched, self, parting, old winners, sources, winners)
  }
}
