// The lemmas that tie the claims of the arena's parts to its own.

part of arena

spec fn Arena.can_free(self, block: Block, span: Span) -> Bool {
  @is_intact() and @issued.has(block) and @has(block) and block.fills(span)
}

spec fn Arena.keeps_all_but(self, earlier: Arena, block: Block) -> Bool {
  every other in earlier.issued { other == block or @has(other) == earlier.has(other) }
}

// Whether the parts are sound after a change that added no block.
spec fn Arena.has_only_dropped(self, earlier: Arena) -> Bool {
  @has_sound_space() and @has_dropped_records(earlier) and every address: Address {
    if @is_taken(address) and earlier.memory.layout.has(address) {
      @memory.byte(address) == earlier.memory.byte(address)
    }
  }
}

spec fn Arena.has_dropped_records(self, earlier: Arena) -> Bool {
  @id == earlier.id
    and @issued == earlier.issued
    and @next_serial == earlier.next_serial
    and @bumper.blocks == earlier.bumper.blocks
    and @bumper.knows_marks_of(earlier.bumper)
    and every slot: u32 {
      @serial_in(slot) < 0
        or @serial_in(slot) == earlier.serial_in(slot) and @span_in(slot) == earlier.span_in(slot)
    }
}

spec fn Arena.has_parts_rewound(self, earlier: Arena, mark: Mark) -> Bool {
  (every bumped in @bumper.blocks {
    @bumper.is_alive(bumped) == (earlier.bumper.is_alive(bumped) and bumped.is_before(mark.bumped))
  })
    and every slot: u32 {
      (@serial_in(slot) >= 0) == (0 <= earlier.serial_in(slot) < mark.next_serial)
    }
}

proof fn dropping_follows(earlier: Arena, later: Arena) {
  require earlier.is_intact(), later.has_only_dropped(earlier)
  claim later.follows(earlier)

  prove later.has_every_block_on_record()
}

proof fn rewinding_is_exact(earlier: Arena, later: Arena, mark: Mark) {
  require earlier.is_intact(), earlier.knows(mark)
  require later.has_only_dropped(earlier), later.has_parts_rewound(earlier, mark)
  claim later.has_rewound(earlier, mark)

  dropping_follows(earlier, later)
}

proof fn mark_predates_recycling(arena: Arena, mark: Mark, floor: Distance) {
  require arena.is_intact(), arena.knows(mark), floor == arena.bumper.floor(mark.bumped)
  require arena.bumper.freed_below(floor) != arena.bumper.freed_bytes
  claim every slot: u32 { not 0 <= arena.serial_in(slot) < mark.next_serial }

  bumper.rewinding_frees_nothing(arena.bumper, floor)
}

proof fn block_is_in_place(arena: Arena, block: Block, span: Span) {
  require arena.can_free(block, span), arena.was_bumped(block)
  claim arena.memory.layout.fits(span) and every address: Address {
    if span.has(address) { arena.bumper.holds(address) }
  }

  claim any bumped in arena.bumper.blocks {
    block.is_same_as(bumped) and arena.bumper.is_alive(bumped)
  }
}

// Whether the records differ in just this recycled block, which is new.
spec fn Arena.has_recorded(self, earlier: Arena, block: Block) -> Bool {
  @id == earlier.id
    and identical(@bumper, earlier.bumper)
    and @issued == earlier.issued + [block]
    and @next_serial == earlier.next_serial + 1
    and block.issuer == issuer(earlier.id, :recycling)
    and block.stamp == earlier.next_serial
    and earlier.serial_in(block.slot) < 0
    and @serial_in(block.slot) == block.stamp
    and block.fills(@span_in(block.slot))
    and every slot: u32 {
      slot == block.slot
        or @serial_in(slot) == earlier.serial_in(slot)
          and (@serial_in(slot) < 0 or @span_in(slot) == earlier.span_in(slot))
    }
}

proof fn placing_allocates(earlier: Arena, later: Arena, block: Block) {
  require earlier.is_intact(), later.has_sound_space(), earlier.recycler is not none
  require later.has_recorded(earlier, block)
  require every address: Address {
    if earlier.is_taken(address) { later.memory.byte(address) == earlier.memory.byte(address) }
  }

  claim later.has_allocated(earlier, block)

  prove later.has_every_block_on_record()
}

// The live blocks are just the bytes that the bumper and the recycler have given out.
proof fn live_blocks_are_taken(arena: Arena) {
  require arena.is_intact()
  claim every address: Address {
    arena.is_taken(address)
      == any block in arena.issued { arena.has(block) and block.takes_up(address) }
  }

  claim every address: Address {
    if arena.is_taken(address) { arena.memory.layout.has(address) }
  }

  bumper.blocks_are_held(arena.bumper)
}

proof fn placing_reuses_a_hole(earlier: Arena, later: Arena, block: Block) {
  require earlier.is_intact()
  require earlier.recycler is some(recycler)
    and recycler.has_chosen(footprint(block.size), block.start, earlier.memory, later.memory)
  claim later.has_reused_a_hole(earlier, block)

  live_blocks_are_taken(earlier)
  size = footprint(block.size)
  if earlier.recycler is some(recycler) {
    // The holes are all of the space between the live blocks.
    prove every address: Address { earlier.is_free(address) == recycler.holes.covers(address) }
    prove every stretch: Span {
      earlier.is_free_stretch(stretch) == recycler.holes.is_free_stretch(stretch)
    }

    if recycler.holes.is_best_fit(size, none) {
      prove every room: Span {
        if every address: Address {
          if room.has(address) { earlier.is_free(address) }
        } {
          room.size() < size
        }
      } by {
        holes.finds_any_room(recycler.holes, earlier.memory, size, room)
      }
    } else {
      holes.finds_smallest_stretch(recycler.holes, earlier.memory, size, block.start)
    }
  }
}

// Each live block lies inside a chunk, and no two share a byte.
internal proof fn live_blocks_are_apart(arena: Arena) {
  require arena.is_intact()
  claim every block in arena.issued {
    if arena.has(block) {
      block.start + footprint(block.size)
        <= arena.memory.layout.end_of(chunks.chunk_of(block.start))
    }
  }

  claim every one in arena.issued, other in arena.issued {
    if arena.has(one) and arena.has(other) { one == other or one.is_apart_from(other) }
  } by {
    pair_is_apart(arena, one, other)
  }

  bumper.blocks_are_held(arena.bumper)
}

proof fn pair_is_apart(arena: Arena, one: Block, other: Block) {
  require arena.is_intact(), arena.issued.has(one), arena.issued.has(other)
  claim if arena.has(one) and arena.has(other) { one == other or one.is_apart_from(other) }

  bumper.blocks_are_held(arena.bumper)
  shared = max(one.start, other.start)
  prove if arena.has(one) and one.takes_up(shared) {
    arena.bumper.holds(shared) == arena.was_bumped(one)
  }

  prove if arena.has(other) and other.takes_up(shared) {
    arena.bumper.holds(shared) == arena.was_bumped(other)
  }
}

// A block that's live before and after a change has the same bytes.
internal proof fn blocks_keep_their_bytes(earlier: Arena, later: Arena) {
  require earlier.is_intact(), later.follows(earlier), earlier.issued.is_prefix_of(later.issued)
  claim every block in earlier.issued {
    if earlier.has(block) and later.has(block) { later.contents(block) == earlier.contents(block) }
  } by {
    prove every address: Address {
      if block.takes_up(address) { earlier.is_taken(address) and later.is_taken(address) }
    }
  }

  live_blocks_are_apart(earlier)
  live_blocks_are_apart(later)
  live_blocks_are_taken(earlier)
  live_blocks_are_taken(later)
}

// A caller can write anything in a live block without harm to the arena or to any other block.
internal proof fn writing_is_harmless(earlier: Arena, later: Arena, block: Block) {
  require earlier.is_intact(),
    earlier.issued.has(block),
    earlier.has(block),
    later.has_only_written(earlier, block)
  claim later.is_intact() and every mark: Mark { later.knows(mark) == earlier.knows(mark) }
  claim every other in earlier.issued {
    if earlier.has(other) and other != block { later.contents(other) == earlier.contents(other) }
  }

  live_blocks_are_apart(earlier)
  live_blocks_are_taken(earlier)

  if earlier.recycler is some(recycling) {
    recycler.recycler_survives(recycling, earlier.memory, later.memory)
  }
}

proof fn filling_allocates(earlier: Arena, blank: Arena, filled: Arena, block: Block) {
  require earlier.is_intact(),
    blank.has_allocated(earlier, block),
    filled.has_only_written(blank, block)
  claim filled.has_allocated(earlier, block)

  writing_is_harmless(blank, filled, block)
  live_blocks_are_taken(earlier)
  live_blocks_are_apart(blank)

  prove every address: Address { not (block.takes_up(address) and earlier.is_taken(address)) }
}

// Whether the empty chunks have gone from this rank on, and the earlier ones are as they were.
spec fn Arena.has_trimmed_from(self, earlier: Arena, first: Int) -> Bool {
  every chunk: ChunkNumber {
    rank = earlier.memory.layout.rank_of(chunk)
    stays = rank < first or earlier.has_block_in(chunk)
    @memory.layout.size_of(chunk) == (if stays { earlier.memory.layout.size_of(chunk) } else { 0 })
      and (rank >= first or @memory.layout.rank_of(chunk) == rank)
  }
}

proof fn chunk_is_taken(arena: Arena, chunk: ChunkNumber) {
  require arena.is_intact()
  claim chunk != 0 or arena.memory.order.rank_of(chunk) == 0
  claim arena.has_block_in(chunk)
    == any address: Address { chunk_of(address) == chunk and arena.is_taken(address) }

  live_blocks_are_taken(arena)
  live_blocks_are_apart(arena)
}

proof fn trimming_keeps_blocks(earlier: Arena, released: Arena, later: Arena, chunk: ChunkNumber) {
  require earlier.is_intact(), later.memory.has_lost(earlier.memory, chunk)
  require every address: Address {
    not (chunk_of(address) == chunk and earlier.is_taken(address))
  }

  require identical(released, Arena { ..earlier, recycler: released.recycler })
  require identical(later, Arena { ..released, bumper: later.bumper, memory: later.memory })
  require if earlier.recycler is some(before) {
    later.recycler is some(after)
      and identical(after.placements, before.placements)
      and after.has_released(before, earlier.memory, earlier.memory.span_of(chunk))
      and after.holes.avoid(chunk)
      and later.bumper.limit == later.bumper.cursor
  } else {
    later.recycler is none
  }

  require later.bumper.is_valid(), later.bumper.lies_in(later.memory.layout)
  require later.bumper.has_blocks_of(earlier.bumper), later.bumper.knows_marks_of(earlier.bumper)
  require later.bumper.blocks == earlier.bumper.blocks,
    later.bumper.freed_bytes == earlier.bumper.freed_bytes
  claim later.has_blocks_of(earlier)

  if later.recycler is some(recycling) {
    recycler.recycler_outlasts(recycling, earlier.memory, later.memory, chunk)
  }

  prove later.has_sound_space()
  prove every address: Address { later.is_taken(address) == earlier.is_taken(address) }
  dropping_follows(earlier, later)
}

// The chunks on the cursor's path come first, and the rest are the spares.
proof fn path_is_ranked_first(arena: Arena) {
  require arena.is_intact()
  claim arena.bumper.path.size <= arena.memory.count
  claim arena.memory.order.rank_of(chunk_of(arena.bumper.cursor)) == arena.bumper.path.size - 1
  claim every chunk: ChunkNumber {
    arena.bumper.path.has(chunk) == (arena.memory.order.rank_of(chunk) < arena.bumper.path.size)
  } by {
    rank = arena.memory.order.rank_of(chunk)
    prove rank >= arena.bumper.path.size
      or arena.memory.order.rank_of(arena.bumper.path[rank]) == rank
  }

  bumper.stays_on_its_path(arena.bumper)
}
