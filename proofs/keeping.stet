// The words and lemmas that tie the steps of `keep` to its claims.

part of arena

spec fn Block.end(self) -> Int { @start + footprint(@size) }

spec fn Block.lies_in(self, layout: chunks.Layout) -> Bool {
  @start % chunks.granule == 0 and @end() <= layout.end_of(chunk_of(@start))
}

spec fn Block.is_inside(self, memory: Chunks) -> Bool { memory.has_space(@start, footprint(@size)) }

spec fn Block.is_copy(self, memory: Chunks, original: Block, earlier: Chunks) -> Bool {
  @size == original.size and every address: Address {
    if @takes_up(address) {
      memory.byte(address) == earlier.byte(address - @start + original.start)
    }
  }
}

spec fn take_up(blocks: [Block], address: Int) -> Bool {
  any block in blocks { block.takes_up(address) }
}

spec fn have_own_starts(blocks: [Block]) -> Bool {
  every one in blocks, other in blocks { one == other or one.start != other.start }
}

spec fn are_ascending(blocks: [Block], order: Order) -> Bool {
  every later in 0..blocks.size, earlier in 0..later {
    order.key(blocks[earlier].start) < order.key(blocks[later].start)
  }
}

spec fn Block.precedes(self, other: Block, order: Order) -> Bool {
  if chunk_of(@start) == chunk_of(other.start) { return @end() <= other.start }
  order.rank_of(chunk_of(@start)) < order.rank_of(chunk_of(other.start))
}

spec fn are_in_order(blocks: [Block], order: Order) -> Bool {
  every later in 0..blocks.size, earlier in 0..later {
    blocks[earlier].precedes(blocks[later], order)
  }
}

spec fn are_in_a_row(blocks: [Block]) -> Bool {
  every later in 0..blocks.size, earlier in 0..later {
    blocks[earlier].end() <= blocks[later].start
  }
}

spec fn are_distinct(blocks: [Block]) -> Bool {
  every later in 0..blocks.size, earlier in 0..later { blocks[earlier] != blocks[later] }
}

spec fn Winners.are_those_of(self, listed: [Block], mark: Mark) -> Bool {
  @winner_of.size == listed.size
    and (every index in 0..listed.size {
      if @winner_of[index] is some(winner) {
        winner < @blocks.size
          and @blocks[winner] == listed[index]
          and not listed[index].is_older_than(mark)
      } else {
        listed[index].is_older_than(mark)
      }
    })
    and every block in @blocks { listed.has(block) and not block.is_older_than(mark) }
}

spec fn Arena.can_keep(self, mark: Mark, winners: [Block]) -> Bool {
  @is_intact()
    and @knows(mark)
    and are_ascending(winners, @memory.order)
    and every winner in winners {
      @issued.has(winner) and @has(winner) and not winner.is_older_than(mark)
    }
}

spec fn Arena.has_replaced(
  self,
  earlier: Arena,
  mark: Mark,
  winners: [Block],
  successors: [Block],
) -> Bool {
  @has_rewound_and_added(earlier, mark)
    and successors.size == winners.size
    and are_distinct(successors)
    and (every at in 0..winners.size { @is_successor(successors[at], earlier, winners[at]) })
    and every block in @issued { earlier.issued.has(block) or successors.has(block) }
}

proof fn putting_back_keeps(
  earlier: Arena,
  later: Arena,
  mark: Mark,
  listed: [Block],
  winners: Winners,
  successors: [Block],
  kept: [Block],
) {
  require every block in listed { earlier.issued.has(block) }
  require winners.are_those_of(listed, mark), are_ascending(winners.blocks, earlier.memory.order)
  require later.has_replaced(earlier, mark, winners.blocks, successors), kept.size == listed.size
  require every index in 0..listed.size {
    kept[index]
      == if winners.winner_of[index] is some(winner) { successors[winner] } else { listed[index] }
  }

  claim later.has_kept(earlier, mark, listed, kept)
}

// Whether just these blocks are new, and no other has come or gone. It says nothing about space.
spec fn Arena.has_added(self, earlier: Arena, blocks: [Block]) -> Bool {
  opaque

  @has_every_block_on_record()
    and @extends(earlier)
    and are_distinct(blocks)
    and (every block in blocks { @issued.has(block) and not earlier.issued.has(block) })
    and (every block in @issued { earlier.issued.has(block) or blocks.has(block) })
    and every block in earlier.issued { @has(block) == earlier.has(block) }
}

proof fn adding_twice(
  first: Arena,
  second: Arena,
  third: Arena,
  some_blocks: [Block],
  more: [Block],
  all: [Block],
) {
  require second.has_added(first, some_blocks), third.has_added(second, more)
  require all == some_blocks + more or all == more + some_blocks
  claim third.has_added(first, all)
}

spec fn Arena.distance_after(self, block: Block) -> Int {
  @bumper.distance_of(block.start) + footprint(block.size)
}

// Where the winners are, going by the arena's parts.
spec fn Arena.has_in_place(self, winners: [Block], floor: Distance) -> Bool {
  are_in_order(winners, @memory.order)
    and @has_by_distance(winners)
    and every winner in winners { @has_winner_in_place(winner, floor) }
}

// Whether those that were bumped are in order of distance.
spec fn Arena.has_by_distance(self, winners: [Block]) -> Bool {
  every later in 0..winners.size, earlier in 0..later {
    if @was_bumped(winners[earlier]) and @was_bumped(winners[later]) {
      @distance_after(winners[earlier]) <= @bumper.distance_of(winners[later].start)
    }
  }
}

spec fn Arena.has_winner_in_place(self, winner: Block, floor: Distance) -> Bool {
  winner.lies_in(@memory.layout)
    and if @was_bumped(winner) {
      floor <= @bumper.distance_of(winner.start)
        and @bumper.can_stop_at(@distance_after(winner))
        and @bumper.has_passed(winner.start)
        and @bumper.distance_of(winner.start) % chunks.granule == 0
        and every address: Address {
          winner.takes_up(address) == @bumper.holds_between(
            @bumper.distance_of(winner.start),
            @distance_after(winner),
            address,
          )
        }
    } else {
      @serial_in(winner.slot) == winner.stamp and winner.fills(@span_in(winner.slot))
    }
}

proof fn winners_are_in_place(arena: Arena, mark: Mark, floor: Distance, winners: [Block]) {
  require arena.can_keep(mark, winners), arena.bumper.is_floor(mark.bumped, floor)
  claim are_in_order(winners, arena.memory.order)
  claim every winner in winners { arena.has_winner_in_place(winner, floor) } by {
    winner_is_in_place(arena, mark, floor, winner)
  }

  claim arena.has_by_distance(winners) by {
    prove are_in_order(winners, arena.memory.order)
    prove every later in 0..winners.size, earlier in 0..later {
      if arena.was_bumped(winners[earlier]) and arena.was_bumped(winners[later]) {
        arena.distance_after(winners[earlier]) <= arena.bumper.distance_of(winners[later].start)
      }
    } by {
      pair_is_by_distance(arena, winners[earlier], winners[later])
    }
  }

  live_blocks_are_apart(arena)
}

proof fn pair_is_by_distance(arena: Arena, one: Block, other: Block) {
  require arena.is_intact(), one.precedes(other, arena.memory.order)
  require arena.issued.has(one), arena.has(one), arena.was_bumped(one)
  require arena.issued.has(other), arena.has(other), arena.was_bumped(other)
  claim arena.distance_after(one) <= arena.bumper.distance_of(other.start)

  live_blocks_are_apart(arena)
  block_is_in_place(arena, one, Span { start: one.start, end: one.end() })
  block_is_in_place(arena, other, Span { start: other.start, end: other.end() })
  bumper.ranks_give_distances(arena.bumper, arena.memory.layout)
  prove arena.bumper.has_passed(one.end() - 1) and arena.bumper.has_passed(other.start)
}

proof fn winner_is_in_place(arena: Arena, mark: Mark, floor: Distance, winner: Block) {
  require arena.is_intact(), arena.knows(mark), arena.bumper.is_floor(mark.bumped, floor)
  require arena.issued.has(winner), arena.has(winner), not winner.is_older_than(mark)
  claim arena.has_winner_in_place(winner, floor)

  if arena.was_bumped(winner) {
    span = Span { start: winner.start, end: winner.end() }
    block_is_in_place(arena, winner, span)
    bumper.block_has_own_distances(arena.bumper, Bumped {
      run: winner.slot,
      stamp: winner.stamp,
      span,
    })
  }
}

// These are about an arena that goes on recycling.

spec fn Arena.will_recycle(self, mark: Mark, floor: Distance) -> Bool {
  @recycler is not none
    and floor == @bumper.floor(mark.bumped)
    and @bumper.freed_below(floor) * 2 >= @recycle_after
}

// Whether the space is sound, but for that of these blocks, which is in nobody's care.
spec fn Arena.has_sound_space_around(self, loose: [Block]) -> Bool {
  recycler = @recycler else return false

  @bumper.is_valid()
    and @bumper.lies_in(@memory.layout)
    and recycler.is_valid(@memory)
    and @bumper.limit == @bumper.cursor
    and @bumper.freed_bytes * 2 >= @recycle_after
    and recycler.placements.is_all_before(@next_serial)
    and (every address: Address { not (@bumper.holds(address) and take_up(loose, address)) })
    and every address: Address {
      recycler.manages(address)
        == (@memory.layout.has(address)
          and not @bumper.holds(address)
          and not take_up(loose, address))
    }
}

spec fn Arena.has_rewound_around(self, earlier: Arena, mark: Mark, winners: [Block]) -> Bool {
  @has_sound_space_around(winners)
    and @has_dropped_records(earlier)
    and @has_parts_rewound(earlier, mark)
    and @memory.has_chunks_of(earlier.memory)
    and every address: Address {
      if @memory.layout.has(address) and (@is_taken(address) or take_up(winners, address)) {
        @memory.byte(address) == earlier.memory.byte(address)
      }
    }
}

// Whether just the newer blocks have gone. It says nothing about space.
spec fn Arena.has_dropped_newer(self, earlier: Arena, mark: Mark) -> Bool {
  @id == earlier.id
    and @issued == earlier.issued
    and (every other: Mark {
      if earlier.knows(other) { @knows(other) }
    })
    and every block in @issued {
      @has(block) == (earlier.has(block) and block.is_older_than(mark))
    }
}

proof fn rewinding_around_is_exact(earlier: Arena, later: Arena, mark: Mark, winners: [Block]) {
  require earlier.is_intact(), earlier.knows(mark), later.has_rewound_around(earlier, mark, winners)
  claim later.has_dropped_newer(earlier, mark) and later.has_added(later, [])

  prove later.has_every_block_on_record()
}

proof fn placing_adds(earlier: Arena, later: Arena, block: Block) {
  require earlier.has_every_block_on_record(),
    earlier.recycler is not none,
    later.recycler is not none
  require every slot: u32 { earlier.serial_in(slot) < earlier.next_serial }
  require later.has_recorded(earlier, block)
  claim later.has_added(earlier, [block])
}

proof fn adopting_replaces(
  earlier: Arena,
  rewound: Arena,
  later: Arena,
  mark: Mark,
  winners: [Block],
  successors: [Block],
) {
  require earlier.can_keep(mark, winners), rewound.has_rewound_around(earlier, mark, winners)
  require rewound.has_dropped_newer(earlier, mark)
  require later.has_sound_space_around([]), later.has_added(rewound, successors)
  require identical(later.memory, rewound.memory), successors.size == winners.size
  require every at in 0..winners.size {
    successors[at].start == winners[at].start and successors[at].size == winners[at].size
  }

  claim later.has_replaced(earlier, mark, winners, successors)

  prove every block in earlier.issued {
    if rewound.has(block) { block.is_copy(later.memory, block, earlier.memory) }
  } by {
    live_block_is_taken(earlier, block)
    block_is_still_taken(earlier, rewound, mark, block)
  }

  copies_replace(earlier, rewound, later, mark, winners, successors)
}

proof fn block_is_still_taken(earlier: Arena, later: Arena, mark: Mark, block: Block) {
  require earlier.is_intact(), earlier.issued.has(block), later.has(block), later.bumper.is_valid()
  require later.has_dropped_records(earlier), later.has_dropped_newer(earlier, mark)
  claim every address: Address {
    if block.takes_up(address) { later.is_taken(address) }
  }

  bumper.blocks_are_held(later.bumper)
}

proof fn live_block_is_taken(arena: Arena, block: Block) {
  require arena.is_intact(), arena.issued.has(block), arena.has(block)
  claim every address: Address {
    if block.takes_up(address) { arena.is_taken(address) and arena.memory.layout.has(address) }
  }

  live_blocks_are_taken(arena)
}

proof fn copies_replace(
  earlier: Arena,
  rewound: Arena,
  later: Arena,
  mark: Mark,
  winners: [Block],
  successors: [Block],
) {
  require earlier.can_keep(mark, winners), rewound.has_dropped_newer(earlier, mark)
  require later.is_intact(), later.has_added(rewound, successors), successors.size == winners.size
  require every at in 0..winners.size {
    successors[at].is_copy(later.memory, winners[at], earlier.memory)
  }

  require every block in earlier.issued {
    if rewound.has(block) { block.is_copy(later.memory, block, earlier.memory) }
  }

  claim later.has_replaced(earlier, mark, winners, successors)

  prove every at in 0..winners.size {
    later.contents(successors[at]) == earlier.contents(winners[at])
  } by {
    copy_has_contents(earlier, later, winners[at], successors[at])
  }
}

proof fn copy_has_contents(earlier: Arena, later: Arena, original: Block, block: Block) {
  require earlier.is_intact(), earlier.issued.has(original), earlier.has(original)
  require later.is_intact(), later.issued.has(block), later.has(block)
  require block.is_copy(later.memory, original, earlier.memory)
  claim later.contents(block) == earlier.contents(original)

  live_blocks_are_apart(earlier)
  live_blocks_are_apart(later)
}

// These are about an arena that bumps its successors.

spec fn Arena.is_bumping(self) -> Bool { @is_intact() and @recycler is none }

// Whether the byte is in a chunk on the cursor's path, but not in the room that the cursor has
// left.
spec fn Arena.is_behind(self, address: Int) -> Bool {
  0 <= address < chunks.address_limit
    and @memory.layout.has(address)
    and @memory.order.rank_of(chunk_of(address)) < @bumper.path.size
    and not @bumper.cursor <= address < @bumper.limit
}

// Whether it has bumped just these blocks, and has written nowhere that the cursor had left behind.
spec fn Arena.has_bumped(self, earlier: Arena, blocks: [Block]) -> Bool {
  @is_bumping()
    and @has_added(earlier, blocks)
    and @memory.layout.has_sizes_of(earlier.memory.layout)
    and (every address: Address {
      if earlier.is_behind(address) {
        @is_behind(address) and @memory.byte(address) == earlier.memory.byte(address)
      }
    })
    and every block in blocks, address: Address {
      if block.takes_up(address) { @is_behind(address) and not earlier.is_behind(address) }
    }
}

// Whether the winner lies in the cursor's room, or in a spare.
spec fn Arena.will_reach(self, winner: Block) -> Bool {
  winner.is_inside(@memory)
    and if chunk_of(winner.start) == chunk_of(@bumper.cursor) {
      @bumper.cursor <= winner.start and winner.end() <= @bumper.limit
    } else {
      @memory.order.rank_of(chunk_of(winner.start)) >= @bumper.path.size
    }
}

// Whether the block has those of the winner's bytes that lay behind the cursor.
spec fn Arena.has_fetched(self, block: Block, earlier: Arena, winner: Block) -> Bool {
  block.size == winner.size and every address: Address {
    source = address - block.start + winner.start
    if block.takes_up(address) and earlier.is_behind(source) {
      @memory.byte(address) == earlier.memory.byte(source)
    }
  }
}

// Whether it has bumped a copy of each winner, and has written nothing below the cursor.
spec fn Arena.has_copied(self, earlier: Arena, winners: [Block], successors: [Block]) -> Bool {
  @is_bumping()
    and @has_added(earlier, successors)
    and successors.size == winners.size
    and (every at in 0..winners.size {
      successors[at].is_copy(@memory, winners[at], earlier.memory)
    })
    and every address: Address {
      if earlier.bumper.has_passed(address) {
        @memory.byte(address) == earlier.memory.byte(address)
      }
    }
}

proof fn passed_bytes_are_behind(arena: Arena) {
  require arena.is_intact()
  claim every address: Address {
    if arena.bumper.has_passed(address) { arena.is_behind(address) }
  }

  path_is_ranked_first(arena)
}

// Whether the cursor could still come to each byte that was bumped from this floor on.
spec fn Arena.has_gone_back(self, earlier: Arena, floor: Distance) -> Bool {
  every address: Address {
    if earlier.bumper.has_passed(address) and earlier.bumper.distance_of(address) >= floor {
      @bumper.is_ahead(address)
    }
  }
}

proof fn winners_are_ahead(earlier: Arena, later: Arena, floor: Distance, winners: [Block]) {
  require earlier.has_in_place(winners, floor), earlier.recycler is none
  require later.is_bumping(), later.has_full_room(), later.has_gone_back(earlier, floor)
  require identical(later.memory, earlier.memory)
  claim every winner in winners { later.will_reach(winner) }

  path_is_ranked_first(later)
}

proof fn bumping_twice(
  first: Arena,
  second: Arena,
  third: Arena,
  some_blocks: [Block],
  more: [Block],
  all: [Block],
) {
  require second.has_bumped(first, some_blocks), third.has_bumped(second, more)
  require all == some_blocks + more or all == more + some_blocks
  claim third.has_bumped(first, all)

  adding_twice(first, second, third, some_blocks, more, all)
}

proof fn entering_and_bumping(earlier: Arena, roomy: Arena, later: Arena, block: Block) {
  require earlier.is_bumping(),
    roomy.has_blocks_of(earlier),
    roomy.recycler is none,
    roomy.issued == earlier.issued
  require roomy.memory.layout.has_sizes_of(earlier.memory.layout)
  require every address: Address {
    if earlier.is_behind(address) {
      roomy.is_behind(address) and roomy.memory.byte(address) == earlier.memory.byte(address)
    }
  }

  require later.has_bumped(roomy, [block])
  claim later.has_bumped(earlier, [block])
}

proof fn filling_bumps(earlier: Arena, blank: Arena, filled: Arena, block: Block) {
  require earlier.is_bumping(), blank.has_allocated(earlier, block), blank.recycler is none
  require filled.has_only_written(blank, block)
  claim filled.is_bumping() and filled.has_added(earlier, [block])

  filling_allocates(earlier, blank, filled, block)
}

proof fn bumping_replaces(
  earlier: Arena,
  rewound: Arena,
  later: Arena,
  mark: Mark,
  winners: [Block],
  successors: [Block],
) {
  require earlier.can_keep(mark, winners),
    rewound.has_rewound(earlier, mark),
    rewound.recycler is none
  require every address: Int { rewound.memory.byte(address) == earlier.memory.byte(address) }
  require later.has_copied(rewound, winners, successors)
  claim later.has_replaced(earlier, mark, winners, successors)

  prove every block in earlier.issued {
    if rewound.has(block) { block.is_copy(later.memory, block, earlier.memory) }
  } by {
    live_block_is_taken(rewound, block)
  }

  copies_replace(earlier, rewound, later, mark, winners, successors)
}

// The rest is about winners that may lie on either side of the cursor.

spec fn are_scattered(winners: [Block], memory: Chunks) -> Bool {
  are_in_order(winners, memory.order) and every winner in winners {
    winner.start % chunks.granule == 0 and winner.is_inside(memory)
  }
}

// Whether the cursor may use all the rest of its chunk, or is in a gap.
spec fn Arena.has_full_room(self) -> Bool {
  end = @memory.layout.end_of(chunk_of(@bumper.cursor))
  @bumper.limit == if @bumper.is_in_gap { @bumper.cursor } else { end }
}

// Where the space begins that the cursor can come to.
spec fn Arena.mark_address(self) -> Address {
  if @bumper.cursor < @bumper.limit {
    @bumper.cursor
  } else {
    @memory.layout.end_of(chunk_of(@bumper.cursor))
  }
}

spec fn Arena.can_bump_scattered(self, winners: [Block]) -> Bool {
  @is_bumping() and @has_full_room() and are_scattered(winners, @memory)
}

// Whether these are copies of the first of the originals, and nothing outside the row has changed.
spec fn are_packed(
  winners: [Block],
  memory: Chunks,
  row: Span,
  originals: [Block],
  earlier: Chunks,
) -> Bool {
  memory.has_chunks_of(earlier)
    and row.size() >= 0
    and row.end % chunks.granule == 0
    and memory.has_space(row.start, row.size())
    and winners.size <= originals.size
    and are_in_a_row(winners)
    and (every at in 0..winners.size {
      row.start <= winners[at].start
        and winners[at].end() <= row.end
        and winners[at].is_copy(memory, originals[at], earlier)
    })
    and every address: Address {
      row.has(address) or memory.byte(address) == earlier.byte(address)
    }
}

spec fn Parting.describes(
  self,
  mark_address: Address,
  winners: [Block],
  memory: Chunks,
  originals: [Block],
  earlier: Chunks,
) -> Bool {
  @low_count <= winners.size
    and winners.size == originals.size
    and memory.has_chunks_of(earlier)
    and (every address: Address {
      if address < mark_address or chunk_of(address) > chunk_of(mark_address) {
        memory.byte(address) == earlier.byte(address)
      }
    })
    and (every at in 0..@low_count {
      winners[at] == originals[at]
        and memory.order.key(originals[at].start) < memory.order.key(mark_address)
        and (not originals[at].lies_across(mark_address)
          or at == @low_count - 1 and @tail.size() > 0)
    })
    and (every at in @low_count..winners.size {
      winner = winners[at]
      winner.is_copy(memory, originals[at], earlier)
        and memory.order.key(winner.start) >= memory.order.key(mark_address)
        and winner.is_inside(memory)
        and (@tail.size() == 0
          or chunk_of(winner.start) != chunk_of(mark_address)
          or winner.end() <= @tail.start)
    })
    and (every later in @low_count..winners.size, at in @low_count..later {
      winners[at].precedes(winners[later], memory.order)
    })
    and (@tail.size() == 0 or @has_tail(mark_address, memory, originals, earlier))
}

spec fn Parting.has_tail(
  self,
  mark_address: Address,
  memory: Chunks,
  originals: [Block],
  earlier: Chunks,
) -> Bool {
  0 < @low_count <= originals.size
    and @tail.size() > 0
    and originals[@low_count - 1].lies_across(mark_address)
    and @tail.size() == originals[@low_count - 1].end() - mark_address
    and @tail.start >= mark_address
    and @tail.start % chunks.granule == 0
    and memory.has_space(mark_address, @tail.end - mark_address)
    and every address: Address {
      if @tail.has(address) {
        memory.byte(address) == earlier.byte(address - @tail.start + mark_address)
      }
    }
}

// Whether only the bytes differ, and the cursor's limit if there's a tail to keep it from.
spec fn Arena.has_parted(
  self,
  earlier: Arena,
  parting: Parting,
  originals: [Block],
  winners: [Block],
) -> Bool {
  parting.describes(earlier.mark_address(), winners, @memory, originals, earlier.memory)
    and identical(self, Arena { ..earlier, memory: @memory, bumper: @bumper })
    and @bumper.is_valid()
    and @bumper.lies_in(@memory.layout)
    and @bumper.knows_marks_of(earlier.bumper)
    and @bumper.has_blocks_of(earlier.bumper)
    and @bumper.blocks == earlier.bumper.blocks
    and @bumper.freed_bytes == earlier.bumper.freed_bytes
    and @bumper.cursor == earlier.bumper.cursor
    and @bumper.path == earlier.bumper.path
    and @bumper.limit
      == if parting.tail.size() > 0 { parting.tail.start } else { earlier.bumper.limit }
}

proof fn parting_clears_the_way(
  earlier: Arena,
  later: Arena,
  parting: Parting,
  originals: [Block],
  winners: [Block],
) {
  require earlier.can_bump_scattered(originals),
    later.has_parted(earlier, parting, originals, winners)
  claim later.is_bumping() and later.has_added(earlier, [])
  claim every at in 0..parting.low_count { winners[at].lies_in(later.memory.layout) }
  claim every at in parting.low_count..winners.size { later.will_reach(winners[at]) }

  path_is_ranked_first(earlier)
  prove later.has_every_block_on_record()
}

spec fn Arena.has_slid_and_fetched(
  self,
  earlier: Arena,
  low_count: Int,
  sources: [Block],
  winners: [Block],
) -> Bool {
  @has_bumped(earlier, winners) and sources.size == winners.size and every at in 0..winners.size {
    if at < low_count {
      @has_fetched(winners[at], earlier, sources[at])
    } else {
      winners[at].is_copy(@memory, sources[at], earlier.memory)
    }
  }
}

proof fn sliding_and_fetching(
  parted: Arena,
  slid: Arena,
  fetched: Arena,
  low_count: Size,
  sources: [Block],
  winners: [Block],
) {
  require low_count <= winners.size, sources.size == winners.size
  require slid.has_bumped(parted, winners[low_count..]),
    fetched.has_bumped(slid, winners[..low_count])
  require every at in low_count..winners.size {
    winners[at].is_copy(slid.memory, sources[at], parted.memory)
  }

  require every at in 0..low_count { fetched.has_fetched(winners[at], slid, sources[at]) }
  claim fetched.has_slid_and_fetched(parted, low_count, sources, winners)

  bumping_twice(parted, slid, fetched, winners[low_count..], winners[..low_count], winners)
}

proof fn rejoining_copies(
  earlier: Arena,
  parted: Arena,
  fetched: Arena,
  later: Arena,
  parting: Parting,
  originals: [Block],
  sources: [Block],
  winners: [Block],
) {
  require earlier.can_bump_scattered(originals),
    parted.has_parted(earlier, parting, originals, sources),
    parted.has_added(earlier, [])
  require fetched.has_slid_and_fetched(parted, parting.low_count, sources, winners)
  require identical(later, Arena { ..fetched, memory: later.memory }),
    later.memory.has_chunks_of(fetched.memory)
  require later.memory.has_moved(
    fetched.memory,
    parting.tail.start,
    (winners.get(parting.low_count - 1)?.end() else 0) - parting.tail.size(),
    parting.tail.size(),
  )
  claim later.has_copied(earlier, originals, winners)

  path_is_ranked_first(earlier)
  bumper.stays_on_its_path(earlier.bumper)
  adding_twice(earlier, parted, fetched, [], winners, winners)
  writing_adds_nothing(fetched, later)
  adding_twice(earlier, fetched, later, winners, [], winners)
  added_blocks_are_apart(earlier, fetched, winners)
  prove every at in 0..winners.size {
    winners[at].is_copy(later.memory, originals[at], earlier.memory)
  } by {
    cases at < parting.low_count
  }
}

proof fn writing_adds_nothing(earlier: Arena, later: Arena) {
  require earlier.is_bumping(),
    identical(later, Arena { ..earlier, memory: later.memory }),
    later.memory.has_chunks_of(earlier.memory)
  claim later.is_bumping() and later.has_added(earlier, [])
}

proof fn added_blocks_are_apart(earlier: Arena, later: Arena, blocks: [Block]) {
  require later.is_intact(), later.has_added(earlier, blocks)
  claim every block in blocks {
    block.end() <= later.memory.layout.end_of(chunk_of(block.start))
  }

  claim every one in 0..blocks.size, other in 0..blocks.size {
    one == other or blocks[one].is_apart_from(blocks[other])
  }

  live_blocks_are_apart(later)
}
