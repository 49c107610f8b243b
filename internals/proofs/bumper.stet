// The lemmas that the bumper's claims rest on.

part of bumper

// The live blocks are apart, and are just the bytes that the bumper holds.
pub proof fn blocks_are_held(bumper: Bumper) {
  require bumper.is_valid()
  claim every one in bumper.blocks, other in bumper.blocks {
    if bumper.is_alive(one) and bumper.is_alive(other) {
      one == other or one.span.is_apart_from(other.span)
    }
  }

  claim every address: Address {
    bumper.holds(address)
      == any block in bumper.blocks { bumper.is_alive(block) and block.span.has(address) }
  }
}

pub proof fn knows_its_ends(bumper: Bumper) {
  require bumper.is_valid()
  claim bumper.knows(origin) and bumper.knows(bumper.position())
  claim every block in bumper.blocks {
    block.is_before(bumper.position()) and not block.is_before(origin)
  }
}

proof fn freed_blocks_were_passed(bumper: Bumper) {
  require bumper.is_valid()
  claim every chunk: ChunkNumber {
    every span in bumper.freed_in(chunk) {
      span.is_whole() and chunk_of(span.start) == chunk and span.end <= bumper.stop(chunk)
    }
  }
}

// The cursor has only been in the chunks on its path, and only blocks that it passed are freed.
pub proof fn stays_on_its_path(bumper: Bumper) {
  require bumper.is_valid()
  claim bumper.path.first() == 0 and bumper.path.last() == chunk_of(bumper.cursor)
  claim is_place(bumper.cursor) and every chunk: ChunkNumber { bumper.stop(chunk) % granule == 0 }
  claim every address: Address {
    if bumper.has_freed(address) { bumper.has_passed(address) }
  }

  claim every address: Address {
    if bumper.has_passed(address) {
      bumper.path.has(chunk_of(address)) and bumper.distance_of(address) < bumper.distance()
    }
  }

  legs_are_apart(bumper)
}

// The bytes that the cursor has passed are in the same order by rank as by distance.
pub proof fn ranks_give_distances(bumper: Bumper, layout: Layout) {
  require bumper.is_valid(), bumper.lies_in(layout)
  claim every one: Address, other: Address {
    if bumper.has_passed(one) and bumper.has_passed(other) and chunk_of(one) != chunk_of(other) {
      if layout.rank_of(chunk_of(one)) < layout.rank_of(chunk_of(other)) {
        bumper.distance_of(one) < bumper.distance_of(other)
      } else {
        bumper.distance_of(one) > bumper.distance_of(other)
      }
    }
  }

  stays_on_its_path(bumper)
}

// A live block is all that the bumper holds for the distances that it takes up.
pub proof fn block_has_own_distances(bumper: Bumper, block: Bumped) {
  spec start = bumper.distance_of(block.span.start)

  require bumper.is_valid(), bumper.blocks.has(block), bumper.is_alive(block)

  claim bumper.can_stop_at(start + block.span.size()) and start % granule == 0
  claim every address: Address {
    block.span.has(address) == bumper.holds_between(start, start + block.span.size(), address)
  }

  legs_are_apart(bumper)
  live_block_can_be_freed(bumper, block)
}

// A rewind can only lower the count of freed bytes, and does so only if it drops some distance.
pub proof fn rewinding_frees_nothing(bumper: Bumper, floor: Distance) {
  require bumper.is_valid(), floor <= bumper.distance()
  claim bumper.freed_below(floor) <= bumper.freed_bytes
  claim floor < bumper.distance() or bumper.freed_below(floor) == bumper.freed_bytes

  rank = bumper.path.find_last_where(chunk => bumper.base(chunk) < floor) else 0
  chunk = bumper.path[rank]
  freed_below_goes_by_rank(bumper, floor, rank)
  freed_blocks_were_passed(bumper)
  legs_are_apart(bumper)
  live_bytes_fit(bumper, rank + 1)
  freed_blocks.count_covers(bumper.legs[chunk].freed, chunk, bumper.place(chunk, floor))
}

// The live bytes from this rank on are no more than the distance that's left.
proof fn live_bytes_fit(bumper: Bumper, rank: Int) {
  spec live = bumper.path[rank..].sum(chunk => bumper.live_in(chunk))

  require bumper.is_valid(), 0 <= rank <= bumper.path.size
  decreases bumper.path.size - rank

  claim if rank < bumper.path.size { live <= bumper.distance() - bumper.base(bumper.path[rank]) }
  claim if rank < bumper.path.size and bumper.base(bumper.path[rank]) >= bumper.distance() {
    live == 0
  }

  if rank < bumper.path.size {
    chunk = bumper.path[rank]
    live_bytes_fit(bumper, rank + 1)
    legs_are_apart(bumper)
    freed_blocks.count_covers(bumper.legs[chunk].freed, chunk, chunk_start(chunk))
    prove bumper.stop(chunk) > chunk_start(chunk) or bumper.freed_in(chunk).is_empty()
  }
}

pub proof fn path_outlasts_growth(bumper: Bumper, before: Layout, after: Layout) {
  require bumper.is_valid(), bumper.lies_in(before), after.has_sizes_of(before)
  require every chunk in bumper.path { after.rank_of(chunk) == before.rank_of(chunk) }
  claim bumper.lies_in(after)
}

// No two chunks on the path have a distance in common.
proof fn legs_are_apart(bumper: Bumper) {
  require bumper.is_valid()
  claim every one: ChunkNumber, other: ChunkNumber {
    if one != other and bumper.is_on_path(one) and bumper.is_on_path(other) {
      bumper.end_of(one) <= bumper.base(other) or bumper.end_of(other) <= bumper.base(one)
    }
  }

  claim every chunk: ChunkNumber {
    if bumper.is_on_path(chunk) { bumper.end_of(chunk) <= bumper.distance() }
  }
}

spec fn Bumper.is_on_path(self, chunk: ChunkNumber) -> Bool { @entered(chunk) != not_entered }

proof fn place_is_a_boundary(bumper: Bumper, chunk: ChunkNumber, distance: Int) {
  require bumper.is_valid(), bumper.can_stop_at(distance)
  claim chunk_of(bumper.place(chunk, distance)) == chunk
  claim bumper.is_boundary(bumper.place(chunk, distance))
  claim chunk >= bumper.legs.size
    or bumper.legs[chunk].freed.can_cut_at(bumper.place(chunk, distance))
}

// From this distance up to the next chunk on the path, the cursor has only passed one chunk.
proof fn only_one_chunk_is_near(bumper: Bumper, rank: Int, start: Int) {
  require bumper.is_valid(), bumper.is_rank_at(start + 1, rank), start >= 0
  claim bumper.base(bumper.path[rank]) <= start
  claim rank + 1 == bumper.path.size
    or bumper.end_of(bumper.path[rank]) <= bumper.base(bumper.path[rank + 1])
  claim every chunk: ChunkNumber {
    if bumper.is_on_path(chunk) and chunk != bumper.path[rank] {
      bumper.end_of(chunk) <= start
        or rank + 1 < bumper.path.size and bumper.base(chunk) >= bumper.base(bumper.path[rank + 1])
    }
  }
}

spec fn Bumper.has_freed_of(self, earlier: Bumper, chunk: ChunkNumber) -> Bool {
  @freed_in(chunk) == earlier.freed_in(chunk)
    and @has_valid_bits(chunk) == earlier.has_valid_bits(chunk)
}

spec fn Bumper.has_visit_of(self, earlier: Bumper, chunk: ChunkNumber) -> Bool {
  @entered(chunk) == earlier.entered(chunk)
    and @base(chunk) == earlier.base(chunk)
    and @stop(chunk) == earlier.stop(chunk)
}

proof fn legs_are_alike(earlier: Bumper, later: Bumper) {
  require identical(later.legs, earlier.legs), chunk_of(later.cursor) == chunk_of(earlier.cursor)
  claim every chunk: ChunkNumber {
    later.entered(chunk) == earlier.entered(chunk)
      and later.base(chunk) == earlier.base(chunk)
      and (chunk == chunk_of(later.cursor) or later.stop(chunk) == earlier.stop(chunk))
      and later.has_freed_of(earlier, chunk)
  }
}

// Whether no block or mark is affected by what has become of the runs, which is a new stamp at
// most.
spec fn Bumper.has_runs_of(self, earlier: Bumper) -> Bool {
  @blocks == earlier.blocks
    and @untouched == earlier.untouched
    and @distance() == earlier.distance()
    and @runs.stamp >= earlier.runs.stamp
    and (@runs.stamp > earlier.runs.stamp or @cursor == earlier.cursor)
    and @runs.is_like(earlier.runs)
}

proof fn advancing_keeps_valid(earlier: Bumper, later: Bumper, bumped: Bumped) {
  require earlier.is_valid(), later.blocks == earlier.blocks + [bumped]
  require identical(later, Bumper { ..earlier, cursor: later.cursor, blocks: later.blocks })
  require bumped.run == earlier.runs.index, bumped.stamp == earlier.runs.stamp
  require bumped.span.start == earlier.cursor, bumped.span.end == later.cursor
  require earlier.cursor < later.cursor <= later.limit, later.cursor % granule == 0
  claim later.is_valid() and later.is_alive(bumped)

  legs_are_alike(earlier, later)
  freed_blocks_were_passed(earlier)
  prove every block in earlier.blocks { later.survives(block) == earlier.survives(block) }
  prove later.is_alive(bumped) and bumped.span.is_whole()
  prove later.runs.can_find(bumped.run, bumped.stamp, later.distance_of(bumped.span.start))
  prove later.has_valid_path()
  prove later.has_valid_legs()
  prove later.has_valid_blocks()
}

proof fn entering_keeps_valid(earlier: Bumper, later: Bumper, space: Span) {
  spec entered = chunk_of(space.start)

  require earlier.is_valid(),
    not earlier.path.has(entered),
    offset_of(space.start) == 0,
    space.is_whole()
  require later.has_runs_of(earlier), later.path == earlier.path + [entered]
  require later.cursor == space.start, later.limit == space.end, not later.is_in_gap
  require later.entered(entered) == later.runs.stamp, later.base(entered) == earlier.distance()
  require every chunk: ChunkNumber {
    (chunk == entered or later.has_visit_of(earlier, chunk)) and later.has_freed_of(earlier, chunk)
  }

  claim later.is_valid() and later.has_blocks_of(earlier) and later.knows_marks_of(earlier)

  legs_are_apart(earlier)
  prove every block in earlier.blocks { later.survives(block) == earlier.survives(block) }
  prove later.has_valid_path()
  prove later.has_valid_legs()
  prove later.has_valid_blocks()
}

proof fn live_block_can_be_freed(bumper: Bumper, block: Bumped) {
  require bumper.is_valid(), bumper.blocks.has(block), bumper.is_alive(block)
  claim block.span.is_whole() and block.span.end <= bumper.stop(chunk_of(block.span.start))
  claim bumper.has_valid_bits(chunk_of(block.span.start))
  claim every other in bumper.freed_in(chunk_of(block.span.start)) {
    other.is_apart_from(block.span)
  }
}

proof fn freeing_keeps_valid(earlier: Bumper, later: Bumper, freed: Bumped) {
  spec own = chunk_of(freed.span.start)

  require earlier.is_valid(), earlier.blocks.has(freed), earlier.is_alive(freed)
  require identical(later, Bumper {
    ..earlier,
    legs: later.legs,
    freed_bytes: later.freed_bytes,
    untouched: later.untouched,
  })

  require later.untouched == max(earlier.untouched, freed.stamp + 1)
  require later.freed_in(own) == earlier.freed_in(own) + [freed.span]
  require later.has_valid_bits(own)
  require every chunk: ChunkNumber {
    later.has_visit_of(earlier, chunk) and (chunk == own or later.has_freed_of(earlier, chunk))
  }

  claim later.is_valid() and later.knows_marks_of(earlier)
  claim every block in later.blocks {
    later.is_alive(block) == (earlier.is_alive(block) and block != freed)
  }

  claim every address: Address {
    later.holds(address) == (earlier.holds(address) and not freed.span.has(address))
  }

  prove every block in earlier.blocks { later.survives(block) == earlier.survives(block) }
  prove every block in later.blocks {
    later.is_alive(block) == (earlier.is_alive(block) and block != freed)
  }

  prove later.has_valid_path()
  prove later.has_valid_legs()
  prove later.has_valid_blocks()
}

// These are about a rewind.

spec fn Bumper.can_retreat_to(self, floor: Int) -> Bool {
  @is_valid() and @can_stop_at(floor) and floor <= @distance()
}

spec fn Leg.has_left(self, earlier: Leg, chunk: ChunkNumber) -> Bool {
  @entered == not_entered
    and @used == 0
    and @base == earlier.base
    and @freed.is_valid(chunk)
    and @freed.spans.is_empty()
}

spec fn have_left(legs: [Leg], earlier: [Leg], dropped: [ChunkNumber]) -> Bool {
  legs.size == earlier.size and every chunk: ChunkNumber {
    if chunk < legs.size {
      if dropped.has(chunk) {
        legs[chunk].has_left(earlier[chunk], chunk)
      } else {
        identical(legs[chunk], earlier[chunk])
      }
    }
  }
}

// Whether the path has been cut at the floor, going by the fields. The runs haven't been yet.
spec fn Bumper.has_cut(self, earlier: Bumper, floor: Int) -> Bool {
  rank = @path.size - 1
  earlier.is_rank_at(floor, rank)
    and @path == earlier.path[..rank + 1]
    and @cursor == earlier.place(@path[rank], floor)
    and @distance() == floor
    and @knows_if_in_gap()
    and identical(@runs, earlier.runs)
    and @blocks == earlier.blocks
    and @freed_bytes
      == earlier.freed_outside(rank, floor, @cursor)
        + total_below(earlier.freed_in(@path[rank]), @cursor)
    and @legs.size == earlier.legs.size
    and every chunk: ChunkNumber {
      if chunk < @legs.size {
        leg = @legs[chunk]
        former = earlier.legs[chunk]
        if chunk == @path[rank] {
          leg.entered == former.entered
            and leg.base == former.base
            and leg.freed.is_part_below(former.freed, @cursor)
        } else if earlier.path[rank + 1..].has(chunk) {
          leg.has_left(former, chunk)
        } else {
          identical(leg, former)
        }
      }
    }
}

// The same, going by what's true of each chunk.
spec fn Bumper.has_retreated(self, earlier: Bumper, floor: Int) -> Bool {
  earlier.is_rank_at(floor, @path.size - 1)
    and @path.is_prefix_of(earlier.path)
    and chunk_of(@cursor) == @path[@path.size - 1]
    and @distance() == floor
    and @knows_if_in_gap()
    and @blocks == earlier.blocks
    and (every chunk: ChunkNumber {
      stays = chunk == 0 or earlier.base(chunk) < floor
      @entered(chunk) == (if stays { earlier.entered(chunk) } else { not_entered })
        and @base(chunk) == earlier.base(chunk)
        and @stop(chunk) == earlier.place(chunk, floor)
        and @has_valid_bits(chunk)
    })
    and every chunk: ChunkNumber, span: Span {
      @freed_in(chunk).has(span)
        == (earlier.freed_in(chunk).has(span) and span.start < @stop(chunk))
    }
}

// The chunks before this rank end by the floor, and those after it start from there.
proof fn floor_parts_the_path(bumper: Bumper, floor: Int, rank: Int) {
  require bumper.is_valid(), bumper.is_rank_at(floor, rank), floor >= 0
  claim every chunk: ChunkNumber {
    bumper.path[rank + 1..].has(chunk)
      == (bumper.is_on_path(chunk) and chunk != 0 and bumper.base(chunk) >= floor)
  }

  claim every chunk: ChunkNumber {
    bumper.path[..rank + 1].has(chunk)
      == (bumper.is_on_path(chunk) and (chunk == 0 or bumper.base(chunk) < floor))
  }

  claim every chunk: ChunkNumber {
    if bumper.path[..rank + 1].has(chunk) and chunk != bumper.path[rank] {
      bumper.end_of(chunk) < floor
    }
  }
}

proof fn cutting_retreats(earlier: Bumper, later: Bumper, floor: Int) {
  require earlier.can_retreat_to(floor), floor >= 0, later.has_cut(earlier, floor)
  claim later.has_retreated(earlier, floor) and later.freed_bytes == earlier.freed_below(floor)

  spec rank = later.path.size - 1
  floor_parts_the_path(earlier, floor, rank)
  freed_below_goes_by_rank(earlier, floor, rank)
  prove chunk_of(later.cursor) == later.path[rank]
  prove every chunk: ChunkNumber { later.stop(chunk) == earlier.place(chunk, floor) }

  prove every chunk: ChunkNumber, span: Span {
    later.freed_in(chunk).has(span)
      == (earlier.freed_in(chunk).has(span) and span.start < later.stop(chunk))
  }
}

proof fn freed_below_goes_by_rank(bumper: Bumper, floor: Int, rank: Int) {
  require bumper.is_valid(), bumper.is_rank_at(floor, rank), floor >= 0
  claim bumper.freed_below(floor)
    == bumper.freed_outside(rank, floor, bumper.place(bumper.path[rank], floor))
      + total_below(bumper.freed_in(bumper.path[rank]), bumper.place(bumper.path[rank], floor))

  spec lower = bumper.path[..rank]
  spec upper = bumper.path[rank + 1..]
  prove every chunk in lower { bumper.live_from(chunk, floor) == 0 } by {
    whole_chunk_counts(bumper, chunk, floor)
  }

  sum_same(upper, chunk => bumper.live_from(chunk, floor), chunk => bumper.live_in(chunk))
}

proof fn whole_chunk_counts(bumper: Bumper, chunk: ChunkNumber, floor: Int) {
  require bumper.is_valid(), bumper.path.has(chunk)
  claim if bumper.end_of(chunk) <= floor { bumper.live_from(chunk, floor) == 0 }
  claim if bumper.base(chunk) >= floor { bumper.live_from(chunk, floor) == bumper.live_in(chunk) }

  freed_blocks.count_covers(bumper.legs[chunk].freed, chunk, bumper.place(chunk, floor))
}

proof fn rewinding_keeps_valid(earlier: Bumper, later: Bumper, target: Position, floor: Distance) {
  require earlier.is_valid(), earlier.is_floor(target, floor), later.has_retreated(earlier, floor)
  require later.runs.has_cut(earlier.runs, floor)
  require later.limit == later.cursor, later.untouched == later.runs.stamp
  claim later.is_valid() and later.knows_marks_of(earlier)
  claim every block in later.blocks {
    later.is_alive(block) == (earlier.is_alive(block) and block.is_before(target))
  }

  claim every address: Address {
    later.holds(address) == earlier.holds_between(0, floor, address)
  }

  claim every address: Address {
    if earlier.has_passed(address) and earlier.distance_of(address) >= floor {
      later.is_ahead(address)
    }
  }

  floor_parts_the_path(earlier, floor, later.path.size - 1)
  freed_blocks_were_passed(earlier)
  prove every block in earlier.blocks {
    later.survives(block) == (earlier.survives(block) and block.is_before(target))
  }

  prove every address: Address {
    later.has_passed(address)
      == (earlier.has_passed(address) and earlier.distance_of(address) < floor)
  }

  prove later.has_valid_legs()
  prove later.has_valid_path()
  prove later.has_valid_blocks()
  prove every mark: Position {
    if earlier.knows(mark) { later.knows(mark) }
  }
}

proof fn retreating_keeps_layout(earlier: Bumper, later: Bumper, floor: Distance) {
  require later.has_retreated(earlier, floor), later.limit == later.cursor
  claim every layout: Layout {
    if earlier.lies_in(layout) { later.lies_in(layout) }
  }
}

// These are about a chunk that's given back.

spec fn Bumper.has_forgotten(self, earlier: Bumper, lost: ChunkNumber) -> Bool {
  @has_runs_of(earlier)
    and @path
      == (if earlier.path.find(lost) is some(rank) {
        earlier.path.without(rank)
      } else {
        earlier.path
      })
    and (if lost == chunk_of(earlier.cursor) {
      @path.last() == chunk_of(@cursor) and @limit == @cursor
    } else {
      @cursor == earlier.cursor and @limit == earlier.limit
    })
    and @knows_if_in_gap()
    and not @is_on_path(lost)
    and @base(lost) == 0
    and @stop(lost) == chunk_start(lost)
    and @freed_in(lost).is_empty()
    and @has_valid_bits(lost)
    and every chunk: ChunkNumber {
      chunk == lost or @has_visit_of(earlier, chunk) and @has_freed_of(earlier, chunk)
    }
}

proof fn forgetting_keeps_valid(earlier: Bumper, later: Bumper, lost: ChunkNumber) {
  require earlier.is_valid(), lost != 0, later.has_forgotten(earlier, lost)
  require every address: Address { not (chunk_of(address) == lost and earlier.holds(address)) }
  claim later.is_valid() and later.has_blocks_of(earlier) and later.knows_marks_of(earlier)

  legs_are_apart(earlier)
  prove every block in earlier.blocks {
    if chunk_of(block.span.start) == lost { not earlier.is_alive(block) }
  } by {
    blocks_are_held(earlier)
  }

  prove every block in earlier.blocks {
    later.survives(block) == (earlier.survives(block) and chunk_of(block.span.start) != lost)
  }

  prove later.has_valid_legs()
  prove every chunk: ChunkNumber {
    later.path.has(chunk) == (earlier.path.has(chunk) and chunk != lost)
  }

  prove later.has_valid_path()
  prove later.has_valid_blocks()
}

proof fn forgetting_keeps_layout(
  earlier: Bumper,
  later: Bumper,
  lost: ChunkNumber,
  before: Layout,
  after: Layout,
) {
  require earlier.is_valid(), later.has_forgotten(earlier, lost)
  require earlier.lies_in(before), after.has_lost(before, lost), before.has_own_ranks()
  claim later.lies_in(after)

  prove earlier.path.has(lost) or before.rank_of(lost) >= earlier.path.size by {
    prove before.rank_of(lost) >= earlier.path.size
      or before.rank_of(earlier.path[before.rank_of(lost)]) == before.rank_of(lost)
  }
}

proof fn forgetting_keeps_counts(earlier: Bumper, later: Bumper, lost: ChunkNumber) {
  require earlier.is_valid(), later.is_valid(), later.has_forgotten(earlier, lost)
  require later.freed_bytes == earlier.freed_bytes
  require every address: Address { not (chunk_of(address) == lost and earlier.holds(address)) }
  claim later.has_counts_of(earlier)

  prove every mark: Position {
    if earlier.knows(mark) {
      later.freed_below(earlier.floor(mark)) == earlier.freed_below(earlier.floor(mark))
    }
  } by {
    forgetting_keeps_count(earlier, later, lost, earlier.floor(mark))
  }
}

proof fn forgetting_keeps_count(earlier: Bumper, later: Bumper, lost: ChunkNumber, floor: Int) {
  require earlier.is_valid(), later.is_valid(), later.has_forgotten(earlier, lost)
  require later.freed_bytes == earlier.freed_bytes, earlier.can_stop_at(floor)
  require every address: Address { not (chunk_of(address) == lost and earlier.holds(address)) }
  claim later.freed_below(floor) == earlier.freed_below(floor)

  prove every chunk in later.path {
    later.live_from(chunk, floor) == earlier.live_from(chunk, floor)
  } by {
    prove later.live_in(chunk) == earlier.live_in(chunk) by {
      whole_chunk_counts(earlier, chunk, earlier.end_of(chunk))
      whole_chunk_counts(later, chunk, earlier.end_of(chunk))
    }
  }

  sum_same(
    later.path,
    chunk => later.live_from(chunk, floor),
    chunk => earlier.live_from(chunk, floor),
  )
  if earlier.path.find(lost) is some(rank) { empty_chunk_counts(earlier, lost, floor) }
}

// Where no block is live, the freed ones add up to all that the cursor passed.
proof fn empty_chunk_counts(bumper: Bumper, chunk: ChunkNumber, floor: Int) {
  require bumper.is_valid(), bumper.path.has(chunk), bumper.can_stop_at(floor)
  require every address: Address { not (chunk_of(address) == chunk and bumper.holds(address)) }
  claim bumper.live_from(chunk, floor) == 0

  freed_blocks_were_passed(bumper)
  place_is_a_boundary(bumper, chunk, floor)
  whole_chunk_counts(bumper, chunk, bumper.end_of(chunk))

  freed_blocks.row_adds_up(bumper.legs[chunk].freed, chunk, bumper.place(chunk, floor))
  freed_blocks.row_adds_up(bumper.legs[chunk].freed, chunk, bumper.stop(chunk))
}

// A chunk's count of live bytes is above zero just if it holds some.
proof fn live_bytes_are_held(bumper: Bumper, chunk: ChunkNumber) {
  require bumper.is_valid()
  claim (bumper.live_in(chunk) > 0)
    == any address: Address { chunk_of(address) == chunk and bumper.holds(address) }

  freed_blocks_were_passed(bumper)
  if chunk < bumper.legs.size {
    freed = bumper.legs[chunk].freed
    stop = bumper.stop(chunk)
    freed_blocks.count_covers(freed, chunk, stop)
    if any address: Address { chunk_of(address) == chunk and bumper.holds(address) } {
      freed_blocks.broken_row_falls_short(freed, chunk, stop)
    } else {
      freed_blocks.row_adds_up(freed, chunk, stop)
    }
  }
}

// These are about bookkeeping that's given back.

spec fn have_been_trimmed(legs: [Leg], earlier: [Leg]) -> Bool {
  legs.size == earlier.size and every chunk: ChunkNumber {
    if chunk < legs.size {
      leg = legs[chunk]
      former = earlier[chunk]
      leg.entered == former.entered
        and leg.base == former.base
        and leg.used == former.used
        and leg.freed.spans == former.freed.spans
        and leg.freed.bytes == former.freed.bytes
        and (leg.freed.is_valid(chunk) or not former.freed.is_valid(chunk))
    }
  }
}

proof fn trimming_keeps_valid(earlier: Bumper, later: Bumper) {
  require earlier.is_valid(), have_been_trimmed(later.legs, earlier.legs)
  require identical(later, Bumper { ..earlier, runs: later.runs, legs: later.legs })
  require later.runs.stamp == earlier.runs.stamp, later.runs.is_like(earlier.runs)
  claim later.is_valid() and later.has_blocks_of(earlier) and later.knows_marks_of(earlier)
  claim later.has_counts_of(earlier)
  claim every chunk: ChunkNumber { later.stop(chunk) == earlier.stop(chunk) }

  prove every chunk: ChunkNumber {
    later.has_visit_of(earlier, chunk) and later.has_freed_of(earlier, chunk)
  }

  prove every block in earlier.blocks { later.survives(block) == earlier.survives(block) }
  prove later.has_valid_path()
  prove later.has_valid_legs()
  prove later.has_valid_blocks()
  prove every floor: Int { later.freed_below(floor) == earlier.freed_below(floor) } by {
    sum_same(
      later.path,
      chunk => later.live_from(chunk, floor),
      chunk => earlier.live_from(chunk, floor),
    )
  }
}
