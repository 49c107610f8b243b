// The free space of a recycling arena. Holes that touch are always merged.
//
// A hole's first and last four bytes hold its id, which is how a freed block finds its neighbors.
// Blocks have no headers, so the bytes next to one may be a caller's, and may look like an id. An
// id is therefore only believed if that hole's own entry says that it touches the block.
//
// The hole that was carved last is *open*. Its list and its tags aren't updated until some other
// hole is needed, so the next blocks can be bumped from it. If they're all freed again, as when a
// revision is discarded, the lists never change at all.

import ./chunks {
  Address, BlockSize, ChunkNumber, Chunks, Span, chunk_of, granule, no_span, span_at,
}
import ./damage { damaged }
import ./hole_table { HoleId, no_hole }
import ./size_lists { SizeLists }
import ./small_holes { large_size }
import ./tags { first_tag, has_tags, tags_around, write_tags }

pub type Holes {
  lists: SizeLists,
  open: HoleId = no_hole,
  // Where the open hole's list says that it starts, and what's really left of it.
  open_start: Address = 0,
  rest: Span = no_span,
}

pub fn Holes.new() -> Holes {
  claim every memory: Chunks { result.is_valid(memory) }
  claim every address: Address { not result.covers(address) }

  Holes { lists: SizeLists.new() }
}

// Makes a hole of a span, which may be empty.
pub fn Holes.add(edit self, edit memory: Chunks, span: Span) {
  claim if (old self).can_take(old memory, span) { damaged never called }
  claim memory.has_chunks_of(old memory)
  claim if (old self).can_take(old memory, span) {
    @has_gained(old self, span) and @is_valid(memory) and @covers_writes(old memory, memory)
  }

  if span.size() == 0 { return }

  @close(edit memory)
  merged = @absorb_neighbors(memory, span)
  spec absorbed = self
  spec untagged = memory
  id = @lists.add(merged)
  write_tags(edit memory, merged, id)
  proof if (old self).can_take(old memory, span) {
    adding_keeps_valid(absorbed, untagged, self, memory, id, merged)
  }
}

// Removes the holes that touch a span, and returns the span that they make together.
inline fn Holes.absorb_neighbors(edit self, memory: Chunks, span: Span) -> Span {
  spec is_sound = (old self).can_take(memory, span) and span.size() != 0 and old @open == no_hole

  claim if is_sound { damaged never called }
  claim @open == old @open
  claim if is_sound { @is_valid(memory) and memory.layout.fits(result) }
  claim if is_sound {
    every id: HoleId { are_separate(@hole(id), result) }
  }

  claim if is_sound {
    every address: Address {
      (@covers(address) or result.has(address)) == ((old self).covers(address) or span.has(address))
    }
  }

  proof if is_sound { misses_every_hole(self, memory, span) }
  (tag_below, tag_above) = tags_around(memory, span)
  below = @lists.id_from(tag_below)
  above = @lists.id_from(tag_above)

  // If a hole touches the span, the bytes next to the span are its tag.
  prove if is_sound {
    every id: HoleId {
      if @hole(id).end == span.start and span.start > 0 { id == below }
    }
  }

  prove if is_sound {
    every id: HoleId {
      if @hole(id).start == span.end { id == above }
    }
  }

  // An entry that isn't in use has an empty span at address 0.
  var merged = span
  if @lists.span(below).end == span.start and span.start > 0 {
    merged.start = @lists.span(below).start
    @lists.remove(below)
  }

  if @lists.span(above).start == span.end {
    merged.end = @lists.span(above).end
    @lists.remove(above)
  }

  merged
}

// This does what `add` does for a span that isn't empty, and is quicker if it was carved last.
pub inline fn Holes.add_recent(edit self, edit memory: Chunks, span: Span) {
  claim if (old self).can_take(old memory, span) and span.size() > 0 { damaged never called }
  claim memory.has_chunks_of(old memory)
  claim if (old self).can_take(old memory, span) and span.size() > 0 {
    @has_gained(old self, span) and @is_valid(memory) and @covers_writes(old memory, memory)
  }

  if span.end != @rest.start or span.start < @open_start {
    @add(edit memory, span)
  } else if span.start > @open_start {
    @rest.start = span.start
  } else {
    write_tags(edit memory, Span { ..span, end: @rest.end }, @open)
    @open = no_hole
    @rest = no_span
  }
}

// Removes the hole that fills this chunk, and returns whether there was one.
pub fn Holes.remove_whole(edit self, memory: Chunks, chunk: Span) -> Bool {
  spec is_sound = (old self).is_valid(memory) and memory.layout.is_chunk(chunk)

  claim if is_sound { damaged never called }
  claim result or identical(self, old self)
  claim if is_sound {
    result == every address: Address {
      if chunk.has(address) { (old self).covers(address) }
    }
  }

  claim if is_sound and result {
    @is_valid(memory) and @avoid(chunk_of(chunk.start)) and every address: Address {
      @covers(address) == ((old self).covers(address) and not chunk.has(address))
    }
  }

  // The open hole's list still has the blocks that have been carved from it.
  id = @lists.id_from(first_tag(memory, chunk))
  if id == @open or @lists.span(id) != chunk { return false }

  @lists.remove(id)
  true
}

// Gives back the entries that no hole needs, by moving the last holes into them.
pub fn Holes.trim(edit self, edit memory: Chunks) {
  spec is_sound = (old self).is_valid(old memory)

  claim if is_sound { damaged never called }
  claim memory.has_chunks_of(old memory)
  claim if is_sound {
    @has_gained(old self, no_span) and @is_valid(memory) and @covers_writes(old memory, memory)
  }

  while @lists.can_shrink() {
    decreases @lists.entry_count()
    invariant if is_sound {
      @has_gained(old self, no_span) and @is_valid(memory) and @covers_writes(old memory, memory)
    }

    @drop_last_entry(edit memory)
  }

  @lists.trim()
}

fn Holes.drop_last_entry(edit self, edit memory: Chunks) {
  spec is_sound = (old self).is_valid(old memory)

  proved require @lists.can_shrink()
  claim if is_sound { damaged never called }
  claim memory.has_chunks_of(old memory) and @lists.entry_count() < (old @lists).entry_count()
  claim if is_sound {
    @has_gained(old self, no_span) and @is_valid(memory) and @covers_writes(old memory, memory)
  }

  last = HoleId.of(@lists.entry_count() - 1) else damaged()
  id = @lists.shrink(last) else return
  if last == @open { @open = id } else { write_tags(edit memory, @lists.span(id), id) }
  proof if is_sound {
    moving_keeps_valid(old self, old memory, self, memory, last, id)
  }
}

// Takes this many bytes from the start of the smallest hole that has them.
pub inline fn Holes.carve(edit self, edit memory: Chunks, size: BlockSize) -> Address? {
  spec is_sound = (old self).is_valid(old memory) and size > 0 and size % granule == 0

  claim if is_sound { damaged never called }
  claim memory.has_chunks_of(old memory)
  claim if is_sound {
    @is_valid(memory) and (old self).covers_writes(old memory, memory)
  }

  claim if is_sound { (old self).is_best_fit(size, result) }

  claim if is_sound {
    every address: Address {
      is_carved = result is some(start) and start <= address < start + size
      @covers(address) == ((old self).covers(address) and not is_carved)
    }
  }

  // A large hole is only open if it's the smallest of them, so only a small one could fit better.
  if size <= @rest.size() and not @lists.has_small_between(size, @rest.size()) {
    start = @rest.start
    @rest.start += size
    return start
  }

  @close(edit memory)
  id = try @lists.best_fit(size)
  start = @open_hole(id, size)
  if size >= large_size { @close(edit memory) }
  prove if is_sound { @has_lost(old self, id, size) }
  proof if is_sound { losing_uncovers(old self, self, old memory, id, size) }
  start
}

// Opens a hole, and takes this many bytes from its start.
inline fn Holes.open_hole(edit self, id: HoleId, size: BlockSize) -> Address {
  claim if (old @lists).is_valid() and 0 < size <= (old @lists).size_of(id) { damaged never called }
  claim identical(@lists, old @lists) and @open == id and result == @lists.listed(id).start
  claim every memory: Chunks {
    if (old self).is_valid(memory)
        and old @open == no_hole
        and size > 0
        and size % granule == 0
        and @lists.is_best_fit(size, id) {
      @is_consistent(memory)
        and (size >= large_size or @is_valid(memory))
        and @has_lost(old self, id, size)
    }
  }

  hole = @lists.span(id)
  @open = id
  @open_start = hole.start
  @rest = Span { start: span_at(hole.start, size).end, end: hole.end }
  hole.start
}

inline fn Holes.close(edit self, edit memory: Chunks) {
  claim if (old self).is_consistent(old memory) { damaged never called }
  claim memory.has_chunks_of(old memory) and @open == no_hole
  claim if (old self).is_consistent(old memory) {
    @has_holes_of(old self) and @is_valid(memory) and @covers_writes(old memory, memory)
  }

  if @open != no_hole { @list_rest(edit memory) }
}

fn Holes.list_rest(edit self, edit memory: Chunks) {
  id = replace(edit @open, no_hole)
  rest = replace(edit @rest, no_span)
  if rest.size() == 0 {
    @lists.remove(id)
  } else {
    @lists.resize(id, rest)
    write_tags(edit memory, rest, id)
  }
}

// The rest is only for claims.

// The space that's really free in the hole with this id, which is empty if there's none.
spec fn Holes.hole(self, id: HoleId) -> Span {
  if id != @open { @lists.listed(id) } else if @rest.size() == 0 { no_span } else { @rest }
}

pub spec fn Holes.covers(self, address: Address) -> Bool {
  any id: HoleId { @hole(id).has(address) }
}

// Whether no list has a hole in this chunk, even one that's open and has nothing left.
pub spec fn Holes.avoid(self, chunk: ChunkNumber) -> Bool {
  every id: HoleId {
    @lists.listed(id) == no_span or chunk_of(@lists.listed(id).start) != chunk
  }
}

spec fn Holes.has_holes_of(self, other: Holes) -> Bool {
  every id: HoleId { @hole(id) == other.hole(id) }
}

// Whether one hole has lost this many bytes from its start, and the others are as they were.
spec fn Holes.has_lost(self, before: Holes, carved: HoleId, size: Int) -> Bool {
  whole = before.hole(carved)
  rest = @hole(carved)
  0 < size <= whole.size()
    and (if size == whole.size() {
      rest == no_span
    } else {
      rest.start == whole.start + size and rest.end == whole.end
    })
    and every id: HoleId { id == carved or @hole(id) == before.hole(id) }
}

// Whether this is the start of the smallest hole that fits, or is none and no hole does.
pub spec fn Holes.is_best_fit(self, size: Int, found: Address?) -> Bool {
  start = found else return every id: HoleId { @hole(id).size() < size }
  any best: HoleId {
    @hole(best).start == start
      and @hole(best).size() >= size
      and every id: HoleId { not size <= @hole(id).size() < @hole(best).size() }
  }
}

// Whether the span is all free, and the bytes on either side of it aren't.
pub spec fn Holes.is_free_stretch(self, span: Span) -> Bool {
  span.size() > 0 and every address: Address {
    if span.start - 1 <= address <= span.end { @covers(address) == span.has(address) }
  }
}

pub spec fn Holes.can_take(self, memory: Chunks, span: Span) -> Bool {
  @is_valid(memory)
    and (span.size() == 0 or memory.layout.fits(span))
    and every address: Address { not (span.has(address) and @covers(address)) }
}

pub spec fn Holes.has_gained(self, before: Holes, span: Span) -> Bool {
  every address: Address {
    @covers(address) == (before.covers(address) or span.has(address))
  }
}

// Whether every byte of the earlier chunks that differs is inside a hole.
pub spec fn Holes.covers_writes(self, before: Chunks, after: Chunks) -> Bool {
  every address: Address {
    if before.layout.has(address) and not @covers(address) {
      after.byte(address) == before.byte(address)
    }
  }
}

// No large hole that's listed is smaller than the open one.
pub spec fn Holes.is_valid(self, memory: Chunks) -> Bool {
  opaque

  @is_consistent(memory)
    and every id: HoleId { not large_size <= @lists.size_of(id) < @lists.size_of(@open) }
}

spec fn Holes.is_consistent(self, memory: Chunks) -> Bool {
  opaque

  @lists.is_valid()
    and (every id: HoleId {
      listed = @lists.listed(id)
      listed == no_span
        or id != no_hole
          and memory.layout.fits(listed)
          and (id == @open or has_tags(memory, listed, id))
    })
    and (every low: HoleId, high: HoleId {
      low == high or are_separate(@lists.listed(low), @lists.listed(high))
    })
    and if @open == no_hole { @rest == no_span } else { @has_valid_open_hole() }
}

spec fn Holes.has_valid_open_hole(self) -> Bool {
  listed = @lists.listed(@open)
  listed.start == @open_start
    and @open_start < @rest.start <= @rest.end
    and @rest.end == listed.end
    and @rest.start % granule == 0
}

// Whether two holes neither overlap nor touch.
spec fn are_separate(one: Span, other: Span) -> Bool {
  one == no_span or other == no_span or one.end < other.start or other.end < one.start
}

proof fn adding_keeps_valid(
  before: Holes,
  untagged: Chunks,
  after: Holes,
  memory: Chunks,
  id: HoleId,
  span: Span,
) {
  require before.is_valid(untagged),
    before.open == no_hole,
    after.open == no_hole,
    after.rest == before.rest
  require identical(memory.layout, untagged.layout),
    memory.layout.fits(span),
    has_tags(memory, span, id)
  require every address: Int {
    span.has(address) or memory.byte(address) == untagged.byte(address)
  }

  require every other: HoleId { are_separate(before.hole(other), span) }
  require after.lists.is_valid(), after.lists.is_changed(before.lists, id, span)
  require id != no_hole, before.lists.listed(id) == no_span
  claim after.is_valid(memory), after.has_gained(before, span)
}

proof fn moving_keeps_valid(
  before: Holes,
  untagged: Chunks,
  after: Holes,
  memory: Chunks,
  from: HoleId,
  to: HoleId,
) {
  spec span = before.lists.listed(from)

  require before.is_valid(untagged), identical(memory.layout, untagged.layout)
  require span != no_span, to != no_hole, before.lists.listed(to) == no_span
  require after.lists.is_valid(), after.lists.has_moved(before.lists, from, to)
  require after.open == if from == before.open { to } else { before.open }
  require after.rest == before.rest, after.open_start == before.open_start
  require from == before.open or has_tags(memory, span, to)
  require every address: Int {
    from != before.open and span.has(address) or memory.byte(address) == untagged.byte(address)
  }

  claim after.is_valid(memory), after.has_gained(before, no_span)
  claim after.covers_writes(untagged, memory)

  prove to != before.open and after.hole(to) == before.hole(from)
}

proof fn losing_uncovers(before: Holes, after: Holes, memory: Chunks, id: HoleId, size: Int) {
  require before.is_valid(memory), after.has_lost(before, id, size)
  claim every address: Address {
    start = before.hole(id).start
    after.covers(address) == (before.covers(address) and not start <= address < start + size)
  }
}

proof fn misses_every_hole(holes: Holes, memory: Chunks, span: Span) {
  require holes.can_take(memory, span), span.size() > 0
  claim every id: HoleId { holes.hole(id).is_apart_from(span) }
}

// Holes stay valid whatever is written outside them, and however many chunks are added.
pub proof fn holes_survive(holes: Holes, before: Chunks, after: Chunks) {
  require holes.is_valid(before), after.has_grown_from(before)
  require every address: Address {
    if holes.covers(address) { after.byte(address) == before.byte(address) }
  }

  claim holes.is_valid(after)
}

// They also outlast a chunk that none of them is in.
pub proof fn holes_outlast(holes: Holes, before: Chunks, after: Chunks, lost: ChunkNumber) {
  require holes.is_valid(before), after.has_lost(before, lost)
  require holes.avoid(lost)
  claim holes.is_valid(after)
}

// Since holes that touch are merged, free space that has no block in it is all one hole.
pub proof fn finds_any_room(holes: Holes, memory: Chunks, size: Int, room: Span) {
  require holes.is_valid(memory), holes.is_best_fit(size, none), size > 0
  require every address: Address {
    if room.has(address) { holes.covers(address) }
  }

  claim room.size() < size

  // The byte after a hole is never free, so the room can't run on into another.
  prove every id: HoleId {
    not holes.covers(holes.hole(id).end) or holes.hole(id) == no_span
  }
}

pub proof fn finds_smallest_stretch(holes: Holes, memory: Chunks, size: Int, start: Address) {
  require holes.is_valid(memory), holes.is_best_fit(size, start), size > 0
  claim any best: Span {
    holes.is_free_stretch(best)
      and best.start == start
      and best.size() >= size
      and every stretch: Span {
        not (holes.is_free_stretch(stretch) and size <= stretch.size() < best.size())
      }
  }

  prove every stretch: Span {
    if holes.is_free_stretch(stretch) {
      any id: HoleId { holes.hole(id) == stretch }
    }
  } by {
    prove holes.covers(stretch.start) and not holes.covers(stretch.end)
    prove stretch.start == 0 or not holes.covers(stretch.start - 1)
  }
}

// The block that's carved lies in one chunk, and was all free.
pub proof fn best_fit_is_free(holes: Holes, memory: Chunks, start: Address, size: Int) {
  require holes.is_valid(memory), holes.is_best_fit(size, start), size > 0
  claim start % granule == 0 and start + size <= memory.layout.end_of(chunk_of(start))
  claim every address: Address {
    if start <= address < start + size { holes.covers(address) }
  }
}
