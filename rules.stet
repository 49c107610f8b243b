// The words that the arena's claims use. None of this is compiled.

part of arena

// Whether the arena's parts agree with each other. A new arena is intact, and stays so unless it's
// handed a block or a mark that another arena made.
internal spec fn Arena.is_intact(self) -> Bool {
  opaque

  @has_sound_space() and @has_every_block_on_record()
}

spec fn Arena.has_sound_space(self) -> Bool {
  recycler = @recycler
    else return is_bumping_through(@bumper, @memory) and @bumper.freed_bytes < @recycle_after

  shares_memory(@bumper, recycler, @memory)
    and @bumper.limit == @bumper.cursor
    and @bumper.freed_bytes * 2 >= @recycle_after
    and recycler.placements.is_all_before(@next_serial)
}

// The blocks that the bumper and the recycler have are just those that were issued.
spec fn Arena.has_every_block_on_record(self) -> Bool {
  opaque

  (every block in @issued {
    if @was_bumped(block) {
      any bumped in @bumper.blocks { block.is_same_as(bumped) }
    } else {
      block.issuer == issuer(@id, :recycling)
        and block.stamp < @next_serial
        and (@serial_in(block.slot) != block.stamp or block.fills(@span_in(block.slot)))
    }
  })
    and (every bumped in @bumper.blocks {
      any block in @issued { @was_bumped(block) and block.is_same_as(bumped) }
    })
    and (every slot: u32 {
      if @serial_in(slot) >= 0 {
        any block in @issued {
          not @was_bumped(block) and block.slot == slot and block.stamp == @serial_in(slot)
        }
      }
    })
    and every one in @issued, other in @issued {
      if one.issuer == other.issuer
          and one.stamp == other.stamp
          and one.slot == other.slot
          and one.start == other.start {
        one == other
      }
    }
}

spec fn Arena.was_bumped(self, block: Block) -> Bool { block.issuer == issuer(@id, :bumping) }

spec fn Arena.serial_in(self, slot: u32) -> Int {
  if @recycler is some(recycler) { recycler.placements.serial(slot) } else { -1 }
}

spec fn Arena.span_in(self, slot: u32) -> Span {
  if @recycler is some(recycler) { recycler.placements.span(slot) } else { chunks.no_span }
}

spec fn Block.fills(self, span: Span) -> Bool {
  span.start == @start and span.size() == footprint(@size)
}

spec fn Block.is_same_as(self, bumped: Bumped) -> Bool {
  @slot == bumped.run and @stamp == bumped.stamp and @fills(bumped.span)
}

internal spec fn Block.is_apart_from(self, other: Block) -> Bool {
  @start + footprint(@size) <= other.start or other.start + footprint(other.size) <= @start
}

spec fn Block.takes_up(self, address: Int) -> Bool { @start <= address < @start + footprint(@size) }

// Whether this arena could have made the mark, at some moment up to now.
internal spec fn Arena.knows(self, mark: Mark) -> Bool {
  opaque

  mark.arena_id == @id
    and @bumper.knows(mark.bumped)
    and mark.next_serial <= @next_serial
    and ((every bumped in @bumper.blocks { bumped.is_before(mark.bumped) })
      or every slot: u32 { not 0 <= @serial_in(slot) < mark.next_serial })
}

// The claims on `mark` and `allocate` show that this is true of just the blocks that were allocated
// before the mark was made.
internal spec fn Block.is_older_than(self, mark: Mark) -> Bool {
  if @issuer != issuer(mark.arena_id, :bumping) { return @stamp < mark.next_serial }
  @stamp < mark.bumped.stamp or @stamp == mark.bumped.stamp and @start < mark.bumped.cursor
}

// Whether the byte is in a live block, going by the arena's parts.
spec fn Arena.is_taken(self, address: Address) -> Bool {
  @bumper.holds(address) or @recycler is some(recycler) and recycler.has_placed(address)
}

// Whether the byte is in a chunk, and no live block has it.
spec fn Arena.is_free(self, address: Address) -> Bool {
  @memory.layout.has(address)
    and every block in @issued { not (@has(block) and block.takes_up(address)) }
}

internal spec fn Arena.has_room_for(self, size: BlockSize) -> Bool {
  any room: Span {
    room.size() >= footprint(size) and every address: Address {
      if room.has(address) { @is_free(address) }
    }
  }
}

// Whether the span is free, and reaches a live block or the edge of its chunk on both sides.
spec fn Arena.is_free_stretch(self, span: Span) -> Bool {
  span.size() > 0 and every address: Address {
    if span.start - 1 <= address <= span.end { @is_free(address) == span.has(address) }
  }
}

// Whether the block starts the smallest free stretch that's large enough for it.
internal spec fn Arena.is_best_place_for(self, block: Block) -> Bool {
  any best: Span {
    @is_free_stretch(best)
      and best.start == block.start
      and best.size() >= footprint(block.size)
      and every stretch: Span {
        not (@is_free_stretch(stretch) and footprint(block.size) <= stretch.size() < best.size())
      }
  }
}

internal spec fn Arena.has_reused_a_hole(self, earlier: Arena, block: Block) -> Bool {
  if earlier.has_room_for(block.size) {
    @memory.has_chunks_of(earlier.memory) and earlier.is_best_place_for(block)
  }
}

// Whether a block of this size took no memory, or one chunk of just the size that its mode allows.
internal spec fn Arena.has_grown_by_rule(self, earlier: Arena, size: BlockSize) -> Bool {
  growth = @capacity() - earlier.capacity()
  if @chunk_count() == earlier.chunk_count() { return growth == 0 }

  eighth = earlier.capacity().ceil_div(8 * 8) * 8
  step = if earlier.mode() is :recycling { eighth } else { earlier.capacity() }
  @chunk_count() == earlier.chunk_count() + 1 and growth == max(step, footprint(size))
}

internal spec fn Arena.contents(self, block: Block) -> [u8] {
  @memory.contents(block.start, block.size)
}

// What every change leaves true: the arena is intact, its marks can still be used, and each byte
// that has stayed in a live block is the same.
internal spec fn Arena.follows(self, earlier: Arena) -> Bool {
  @is_intact()
    and @id == earlier.id
    and (every mark: Mark {
      if earlier.knows(mark) { @knows(mark) }
    })
    and every address: Address {
      if earlier.is_taken(address) and @is_taken(address) {
        @memory.byte(address) == earlier.memory.byte(address)
      }
    }
}

// Whether nothing differs but this block's bytes.
internal spec fn Arena.has_only_written(self, earlier: Arena, block: Block) -> Bool {
  identical(self, Arena { ..earlier, memory: @memory })
    and @memory.has_chunks_of(earlier.memory)
    and every address: Address {
      block.takes_up(address) or @memory.byte(address) == earlier.memory.byte(address)
    }
}

spec fn Arena.has_blocks_of(self, earlier: Arena) -> Bool {
  @follows(earlier)
    and (every block in earlier.issued { @has(block) == earlier.has(block) })
    and every address: Address { @is_taken(address) == earlier.is_taken(address) }
}

// Whether the block is new and live, and is newer than every mark, and no other block has come or
// gone.
spec fn Arena.has_allocated(self, earlier: Arena, block: Block) -> Bool {
  @follows(earlier)
    and @issued == earlier.issued + [block]
    and not earlier.issued.has(block)
    and @has(block)
    and (every other in earlier.issued { @has(other) == earlier.has(other) })
    and every mark: Mark {
      if earlier.knows(mark) { not block.is_older_than(mark) }
    }
}

// Whether just the blocks that are newer than the mark have gone.
spec fn Arena.has_rewound(self, earlier: Arena, mark: Mark) -> Bool {
  @follows(earlier) and @issued == earlier.issued and every block in @issued {
    @has(block) == (earlier.has(block) and block.is_older_than(mark))
  }
}

// Whether it's still recycling just if half of the threshold is freed below the mark.
spec fn Arena.has_mode_of_rewind(self, earlier: Arena, mark: Mark) -> Bool {
  freed_bytes = earlier.bumper.freed_below(earlier.bumper.floor(mark.bumped))
  (@mode() is :recycling)
    == (earlier.mode() is :recycling and freed_bytes * 2 >= earlier.recycle_after)
}

spec fn Arena.has_block_in(self, chunk: ChunkNumber) -> Bool {
  any block in @issued { @has(block) and chunk_of(block.start) == chunk }
}

// Whether it has the same chunks, and the same of all else that `stats` reads.
internal spec fn Arena.has_figures_of(self, earlier: Arena) -> Bool {
  @memory.has_chunks_of(earlier.memory)
    and @mode() == earlier.mode()
    and @history.count == earlier.history.count
    and @bumper.distance() == earlier.bumper.distance()
    and @bumper.freed_bytes == earlier.bumper.freed_bytes
    and @recycler?.placements.bytes == earlier.recycler?.placements.bytes
}

// Whether the chunks that are left are just the first one and those that hold a live block.
internal spec fn Arena.has_trimmed(self, earlier: Arena) -> Bool {
  every chunk: ChunkNumber {
    stays = chunk == 0 or @has_block_in(chunk)
    @memory.layout.size_of(chunk) == if stays { earlier.memory.layout.size_of(chunk) } else { 0 }
  }
}

// Whether the arena has been rewound, and `kept` has a block for each one that was listed.
internal spec fn Arena.has_kept(
  self,
  earlier: Arena,
  mark: Mark,
  listed: [Block],
  kept: [Block],
) -> Bool {
  @has_rewound_and_added(earlier, mark)
    and kept.size == listed.size
    and (every at in 0..listed.size {
      if listed[at].is_older_than(mark) {
        kept[at] == listed[at]
      } else {
        @is_successor(kept[at], earlier, listed[at])
      }
    })
    and (every one in 0..listed.size, other in 0..listed.size {
      (kept[one] == kept[other]) == (listed[one] == listed[other])
    })
    and every block in @issued { earlier.issued.has(block) or kept.has(block) }
}

// Whether the blocks that are newer than the mark have gone, and the older ones have their bytes.
// Any block that has been added is live, and is newer than every mark.
spec fn Arena.has_rewound_and_added(self, earlier: Arena, mark: Mark) -> Bool {
  @is_intact() and @extends(earlier) and every block in earlier.issued {
    @has(block) == (earlier.has(block) and block.is_older_than(mark))
      and (not @has(block) or @contents(block) == earlier.contents(block))
  }
}

// Whether it has all of the earlier marks and blocks on record, and any other block is live and
// new.
spec fn Arena.extends(self, earlier: Arena) -> Bool {
  @id == earlier.id
    and (every mark: Mark {
      if earlier.knows(mark) { @knows(mark) }
    })
    and (every block in earlier.issued { @issued.has(block) })
    and every block in @issued {
      earlier.issued.has(block)
        or @has(block) and every mark: Mark {
          if earlier.knows(mark) { not block.is_older_than(mark) }
        }
    }
}

// Whether the block is a new one, with the size and the bytes that the winner had.
spec fn Arena.is_successor(self, block: Block, earlier: Arena, winner: Block) -> Bool {
  @issued.has(block)
    and not earlier.issued.has(block)
    and block.size == winner.size
    and @contents(block) == earlier.contents(winner)
}

internal spec fn Arena.issued_blocks(self) -> [Block] { @issued }

internal spec fn Arena.chunk_count(self) -> Int { @memory.count }

internal spec fn Arena.capacity(self) -> Int { @memory.capacity }

internal spec fn Arena.given_id(self) -> u16 { @id }
