// The rarest case of `keep`. When it ends the recycling, it *parts* the winners into those below
// the mark and those above it. A hole can reach both sides of the mark, so one winner may lie
// across it, where the first successor would overwrite it.
//
// If that winner fits above the mark beside the others in its chunk, it's moved there. Otherwise it
// counts as below the mark, and its *tail*, which is the part above, is set aside until it has a
// successor.

part of arena

type Parting {
  // This many of the winners start below the mark, and they come first.
  low_count: Size,
  // Where the tail of the last of those has been set aside. It's empty if there's none.
  tail: Span = chunks.no_span,
}

// Sees to it that the winners above the mark can slide down to it without overwriting another.
inline fn part_winners(
  edit memory: Chunks,
  mark_address: Address,
  edit winners: [Block],
) -> Parting {
  spec is_sound = are_scattered(old winners, old memory) and mark_address % chunks.granule == 0

  claim if is_sound { damaged never called }
  claim result.low_count <= winners.size
  claim if is_sound {
    result.describes(mark_address, winners, memory, old winners, old memory)
  }

  low_count = winners.partition_point(
    winner => memory.order.key(winner.start) < memory.order.key(mark_address)
  )
  prove if is_sound {
    every at in 0..winners.size {
      (memory.order.key(winners[at].start) < memory.order.key(mark_address)) == (at < low_count)
    }
  }

  if low_count == 0 or not winners[low_count - 1].lies_across(mark_address) {
    return Parting { low_count }
  }

  first = low_count - 1
  rank = memory.order.rank_of(chunk_of(mark_address))
  end = winners.partition_point(winner => memory.order.rank_of(chunk_of(winner.start)) <= rank)
  prove if is_sound {
    every at in 0..winners.size {
      (memory.order.rank_of(chunk_of(winners[at].start)) <= rank) == (at < end)
    }
  }

  if end <= first { damaged() }
  in_chunk = clear_the_way(edit memory, mark_address, edit winners[first..end])
  Parting { low_count: first + in_chunk.low_count, tail: in_chunk.tail }
}

inline fn Block.lies_across(self, address: Address) -> Bool {
  @start < address < @start + footprint(@size)
}

// Parts winners of which the first lies across the mark, and the others follow it in the same
// chunk. If they all fit above the mark, this moves them there. Otherwise the first will have to
// leave the chunk, so this packs the others from the mark, and sets its tail aside just after them.
fn clear_the_way(edit memory: Chunks, mark_address: Address, edit winners: [Block]) -> Parting {
  spec is_sound = are_scattered(old winners, old memory)
    and mark_address % chunks.granule == 0
    and (old winners)[0].lies_across(mark_address)
    and every winner in old winners { chunk_of(winner.start) == chunk_of(mark_address) }

  proved require winners.size > 0
  claim if is_sound { damaged never called }
  claim result.low_count <= 1
  claim if is_sound { (result.low_count == 1) == (result.tail.size() > 0) }
  claim if is_sound {
    result.describes(mark_address, winners, memory, old winners, old memory)
  }

  first = winners[0].span()
  end = pack(edit memory, first.end, edit winners[1..])
  if not first.start < mark_address < first.end <= end { damaged() }
  size = BlockSize.of(end - first.start) else damaged()
  prove if is_sound { are_in_a_row(winners) }
  prove if is_sound {
    every at in 0..winners.size {
      first.start <= winners[at].start
        and winners[at].end() <= end
        and winners[at].is_copy(memory, (old winners)[at], old memory)
    }
  }

  if memory.has_space(mark_address, size) {
    memory.move(first.start, mark_address, size)
    shift(edit winners, mark_address - first.start)
    return Parting { low_count: 0 }
  }

  tail_size = first.end - mark_address
  memory.rotate(Span { start: mark_address, end }, tail_size)
  shift(edit winners[1..], -tail_size)
  Parting { low_count: 1, tail: Span { start: end - tail_size, end } }
}

// Moves the winners down, to lie in a row from this address, and returns where the row ends.
fn pack(edit memory: Chunks, start: Address, edit winners: [Block]) -> Address {
  spec is_sound = are_scattered(old winners, old memory)
    and start % chunks.granule == 0
    and (old memory).has_space(start, 0)
    and every winner in old winners {
      winner.start >= start and chunk_of(winner.start) == chunk_of(start)
    }

  claim if is_sound { damaged never called }
  claim if is_sound {
    are_packed(winners, memory, Span { start, end: result }, old winners, old memory)
  }

  var end = start
  for at in 0..winners.size {
    invariant every later in at..winners.size { winners[later] == (old winners)[later] }
    invariant if is_sound {
      every later in at..winners.size { end <= (old winners)[later].start }
    }

    invariant if is_sound {
      are_packed(winners[..at], memory, Span { start, end }, old winners, old memory)
    }

    memory.move(winners[at].start, end, footprint(winners[at].size))
    winners[at].start = end
    end = winners[at].span().end
  }

  end
}

type Shift = Int where -chunks.address_limit < it < chunks.address_limit

// Notes that the winners' bytes have been moved this far.
fn shift(edit winners: [Block], distance: Shift) {
  claim if every winner in old winners { 0 <= winner.start + distance < chunks.address_limit } {
    damaged never called
  }

  claim every at in 0..winners.size {
    winners[at].start == (old winners)[at].start + distance
      and winners[at].size == (old winners)[at].size
  }

  for edit winner in winners {
    winner.start = Address.of(winner.start + distance) else damaged()
  }
}

// The successor of the winner that lay across the mark has only got the bytes from below the mark,
// so this gives it the tail.
inline fn rejoin_tail(edit memory: Chunks, parting: Parting, successors: [Block]) {
  Parting { low_count, tail } = parting
  successor = (successors.get(low_count - 1) else damaged()).span()
  if not 0 < tail.size() <= successor.size() { damaged() }
  memory.move(tail.start, successor.end - tail.size(), tail.size())
}
