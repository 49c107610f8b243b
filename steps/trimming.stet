// The steps of `trim`, which gives back the empty chunks and then the spare bookkeeping.

part of arena

// Gives back this chunk if it holds no live block.
fn Arena.trim_chunk(edit self, chunk: ChunkNumber) {
  spec is_sound =
    (old self).is_intact() and 0 < (old @memory.order).rank_of(chunk) < old @memory.count

  claim if is_sound { damaged never called }
  claim @memory.has_lost(old @memory, chunk) or identical(self, old self)
  claim @mode() == (old self).mode()
  claim if is_sound { @has_blocks_of(old self) }
  claim if is_sound {
    @bumper.has_counts_of(old @bumper) and @bumper.knows_marks_of(old @bumper)
  }

  claim if is_sound {
    (@memory.count == old @memory.count) == (old self).has_block_in(chunk)
  }

  proof if is_sound { chunk_is_taken(self, chunk) }
  is_empty = if edit @recycler is some(recycler) {
    recycler.release_chunk(@memory, @memory.span_of(chunk))
  } else {
    not @bumper.holds_any_in(chunk)
  }

  prove if is_sound { is_empty == not (old self).has_block_in(chunk) }
  if not is_empty { return }

  spec released = self
  @bumper.forget(chunk)
  @memory.remove(chunk)
  proof if is_sound { trimming_keeps_blocks(old self, released, self, chunk) }
}

fn Arena.trim_bookkeeping(edit self) {
  spec is_sound = (old self).is_intact()

  claim if is_sound { damaged never called }
  claim @has_figures_of(old self)
  claim @mode_changes() == (old self).mode_changes()
  claim if is_sound {
    @has_blocks_of(old self) and @bumper.has_counts_of(old @bumper)
  }

  @bumper.trim()
  if edit @recycler is some(recycler) { recycler.trim(edit @memory) }
  @history.trim()
}
