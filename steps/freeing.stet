// The steps of `free`, which is the only call that can start the recycling.

part of arena

inline fn Arena.free_bumped(edit self, block: Block, span: Span) {
  spec is_sound = (old self).can_free(block, span) and (old self).was_bumped(block)

  require span.size() >= chunks.granule
  claim if is_sound { damaged never called }
  claim if is_sound { @has_only_dropped(old self) }
  claim if is_sound { @keeps_all_but(old self, block) }

  proof if is_sound { block_is_in_place(self, block, span) }
  @bumper.free(block.stamp, span, @memory.chunk_at(span.start).size)
  prove if is_sound {
    @bumper.is_valid() and @bumper.lies_in(@memory.layout) and @bumper.knows_marks_of(old @bumper)
  }

  prove if is_sound {
    every address: Address {
      @bumper.holds(address) == ((old @bumper).holds(address) and not span.has(address))
    }
  }

  prove if is_sound { @keeps_all_but(old self, block) }
  if edit @recycler is some(recycler) {
    recycler.add_hole(edit @memory, span)
  } else if @bumper.freed_bytes >= @recycle_after {
    @start_recycling()
  }
}

inline fn Arena.free_placed(edit self, block: Block, span: Span) {
  spec is_sound = (old self).can_free(block, span) and not (old self).was_bumped(block)

  require span.size() >= 0
  claim if is_sound { damaged never called }
  claim if is_sound { @has_only_dropped(old self) }
  claim if is_sound { @keeps_all_but(old self, block) }

  if edit @recycler is some(recycler) { recycler.free(edit @memory, block.slot, span) }
}

fn Arena.start_recycling(edit self) {
  spec is_sound =
    is_bumping_through(old @bumper, old @memory) and old @bumper.freed_bytes >= old @recycle_after

  claim if is_sound { damaged never called }
  claim if is_sound { @has_only_dropped(old self) }
  claim every slot: u32 { @serial_in(slot) < 0 }

  recycler = handover.recycle_free_space(@bumper, edit @memory)
  @bumper.halt()
  @recycler = recycler
  @record_mode_change()
}
