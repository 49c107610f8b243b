// The steps of `rewind`, which may end the recycling. `keep` shares them.

part of arena

// Rewinds to a mark that may be older than some of the bumped blocks.
fn Arena.rewind_bumped(edit self, mark: Mark) {
  spec is_sound = (old self).is_intact() and (old self).knows(mark)

  claim if is_sound { damaged never called }
  claim if is_sound {
    @has_only_dropped(old self) and @has_parts_rewound(old self, mark)
  }

  proof if is_sound {
    bumper.rewinding_frees_nothing(@bumper, @bumper.floor(mark.bumped))
  }

  was_recycling = @recycler is not none
  if was_recycling {
    floor = @bumper.floor(mark.bumped)
    if @stays_recycling(floor) { return @rewind_and_recycle(mark, floor) }

    // The count has fallen, so no recycled block is older than the mark.
    proof if is_sound { mark_predates_recycling(self, mark, floor) }
  }

  @rewind_and_bump(mark)
  if was_recycling { @record_mode_change() }
}

// Stopping at half the threshold keeps an arena that's near it from changing mode on every trial.
// Only dropping bumped blocks can take the count that low, and then the mark is older than every
// recycled block, so they can all go with the recycler.
inline fn Arena.stays_recycling(self, floor: Distance) -> Bool {
  @bumper.freed_bytes_below(floor) * 2 >= @recycle_after
}

inline fn Arena.rewind_and_recycle(edit self, mark: Mark, floor: Distance) {
  spec is_sound = (old self).is_intact()
    and (old self).knows(mark)
    and old @recycler is not none
    and floor == (old @bumper).floor(mark.bumped)
    and (old @bumper).freed_below(floor) * 2 >= old @recycle_after

  claim if is_sound { damaged never called }
  claim if is_sound { @has_only_dropped(old self) }
  claim if is_sound { @has_parts_rewound(old self, mark) }

  edit recycler = @recycler else return
  proof if is_sound { bumper.stays_on_its_path(@bumper) }
  handover.recycle_blocks_between(floor, @bumper.distance(), @bumper, edit recycler, edit @memory)
  @bumper.rewind(mark.bumped)
  prove if is_sound { shares_memory(@bumper, recycler, @memory) }
  recycler.rewind(edit @memory, mark.next_serial)
}

// If this ends the recycling, the caller has to record that.
inline fn Arena.rewind_and_bump(edit self, mark: Mark) {
  spec is_sound = (old self).is_intact()
    and (old self).knows(mark)
    and (old @bumper).freed_below((old @bumper).floor(mark.bumped)) < old @recycle_after
    and every slot: u32 { not 0 <= (old self).serial_in(slot) < mark.next_serial }

  claim if is_sound { damaged never called }
  claim if is_sound { @has_only_dropped(old self) }
  claim if is_sound { @has_parts_rewound(old self, mark) }
  claim @recycler is none
  claim if is_sound {
    @has_full_room() and @has_gone_back(old self, (old @bumper).floor(mark.bumped))
  }

  @bumper.rewind(mark.bumped)
  @recycler = none
  proof if is_sound { bumper.stays_on_its_path(@bumper) }
  prove if is_sound { @memory.layout.size_of(chunk_of(@bumper.cursor)) > 0 }
  @bumper.resume(@memory.rest_of_chunk(@bumper.cursor).end)
  prove @recycler is none
  prove if is_sound { is_bumping_through(@bumper, @memory) }
}
