// The steps of `allocate`, which bumps a block or places it in a hole.

part of arena

inline fn Arena.bump(edit self, size: BlockSize) -> Block {
  require @bumper.has_room(footprint(size))
  claim never allocates
  claim result.size == size
  claim if (old self).is_intact() { @has_allocated(old self, result) }

  start = @bumper.advance(footprint(size))
  block = Block {
    start,
    size,
    stamp: @bumper.runs.stamp,
    slot: @bumper.runs.index,
    issuer: issuer(@id, :bumping),
  }

  @issued = proof_only(@issued + [block])
  block
}

inline fn Arena.allocate_elsewhere(edit self, size: BlockSize) -> Block {
  claim if (old self).is_intact() { damaged never called }
  claim result.size == size and @mode() == (old self).mode()
  claim @has_grown_by_rule(old self, size)
  claim if (old self).is_intact() { @has_allocated(old self, result) }
  claim if (old self).is_intact() and @mode() is :recycling { @has_reused_a_hole(old self, result) }

  if edit @recycler is some(recycler) {
    serial = @next_serial
    @next_serial += 1
    (start, slot) = recycler.place(edit @memory, footprint(size), serial)
    block = Block { start, size, stamp: serial, slot, issuer: issuer(@id, :recycling) }
    @issued = proof_only(@issued + [block])
    proof if (old self).is_intact() {
      bumper.path_outlasts_growth(@bumper, old @memory.layout, @memory.layout)
      placing_allocates(old self, self, block)
      placing_reuses_a_hole(old self, self, block)
    }

    return block
  }

  @enter_chunk(footprint(size))
  @bump(size)
}

fn Arena.enter_chunk(edit self, size: BlockSize) {
  claim if (old self).is_intact() and old @recycler is none { damaged never called }
  claim @bumper.has_room(size)
  claim if (old self).is_intact() and old @recycler is none { @has_blocks_of(old self) }

  proof if @is_intact() { path_is_ranked_first(self) }
  chunk = @memory.open(@bumper.path.size, size)
  proof if (old self).is_intact() {
    bumper.path_outlasts_growth(@bumper, old @memory.layout, @memory.layout)
  }

  prove if (old self).is_intact() and @recycler is none {
    @bumper.lies_in(@memory.layout)
      and not @bumper.path.has(chunk_of(chunk.start))
      and chunk.is_whole()
  }

  @bumper.enter(chunk)
}
