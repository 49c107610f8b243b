// The blocks below the cursor that were bumped, and then freed individually.
//
// Such a block's first four bytes and its last four are its *edges*. Read upward, the edges are
// therefore a start, an end, a start and so on.

import ./chunks { Address, ChunkSize, Layout, Span, address_limit, chunk_of, offset_of }
import ./damage { ByteCount, byte_count, damaged }
import ./edges { Edges, edge_size }

const no_bottom = address_limit - 1

pub type FreedBlocks {
  edges: Edges,
  // No freed block ends above this, which spares the bits while nothing new has been freed.
  top: Address = 0,
  // None starts below this.
  bottom: Address = no_bottom,
  pub readonly bytes: ByteCount = 0,
  pub readonly spans: ProofOnly<List<Span>> = proof_only([]),
}

pub fn FreedBlocks.new() -> FreedBlocks {
  claim result.is_valid() and result.spans.is_empty() and result.bytes == 0

  FreedBlocks { edges: Edges.new() }
}

// The address has to be the start of a bumped block.
pub inline fn FreedBlocks.has(self, start: Address) -> Bool {
  claim if @is_valid() and start % 8 == 0 {
    result == any span in @spans { span.start == start }
  }

  start < @top and @edges.has(start)
}

pub inline fn FreedBlocks.add(edit self, span: Span, chunk_size: ChunkSize) {
  require span.size() >= edge_size
  claim if span.is_whole() and offset_of(span.end) <= chunk_size and chunk_size % edge_size == 0 {
    damaged never called
  }

  claim @spans == old @spans + [span] and @bytes == old @bytes + span.size()
  claim every layout: Layout {
    if (old self).is_valid()
        and (old self).lies_in(layout)
        and layout.fits(span)
        and layout.sizes[chunk_of(span.start)] == chunk_size
        and every other in old @spans { other.is_apart_from(span) } {
      @is_valid() and @lies_in(layout)
    }
  }

  // A tree of another size is empty, since only spare chunks change places.
  chunk = chunk_of(span.start)
  if @edges.room_in(chunk) != chunk_size { @edges.make_room(chunk, chunk_size) }

  @edges.add(span.start)
  @edges.add(span.end - edge_size)
  @top = max(@top, span.end)
  @bottom = min(@bottom, span.start)
  @bytes = byte_count(@bytes + span.size())
  @spans = proof_only(@spans + [span])
}

// The lowest block at this address or above. The address can't be inside one.
pub inline fn FreedBlocks.first_from(self, floor: Address) -> Span? {
  claim if @is_valid() and @is_boundary(floor) { damaged never called }
  claim if result is some(span) { span.end > floor and span.size() >= edge_size }
  claim if @is_valid() and @is_boundary(floor) {
    (if result is some(span) { @spans.has(span) and span.start >= floor })
      and every other in @spans {
        if other.start >= floor { result is some(span) and span.start <= other.start }
      }
  }

  if floor >= @top { return none }

  start = try @edges.first_from(floor)
  last = @edges.first_from(start + edge_size) else damaged()
  Span { start, end: last + edge_size }
}

pub fn FreedBlocks.bytes_below(self, floor: Address) -> ByteCount {
  spec is_sound = @is_valid() and @is_boundary(floor)

  claim if is_sound { damaged never called }
  claim if is_sound { result == total_below(@spans, floor) }

  // Often a whole trial is discarded, with every block that has been freed.
  if floor <= @bottom { return 0 }

  var bytes: ByteCount = @bytes, next: Address = floor
  while @first_from(next) is some(span) {
    decreases address_limit - next
    invariant if is_sound {
      @is_boundary(next)
        and bytes == @bytes + total_below(@spans, floor) - total_below(@spans, next)
    }

    proof if is_sound { total_past(@spans, next, span) }
    bytes = byte_count(bytes - span.size())
    next = span.end
  }

  bytes
}

// Forgets the blocks at this address and above.
pub inline fn FreedBlocks.drop_from(edit self, floor: Address) {
  claim if (old self).is_valid() and (old self).is_boundary(floor) { damaged never called }
  claim if (old self).is_valid() and (old self).is_boundary(floor) {
    @is_part_below(old self, floor)
  }

  if floor < @top { @drain_from(floor) }
}

fn FreedBlocks.drain_from(edit self, floor: Address) {
  spec is_sound = (old self).is_valid() and (old self).is_boundary(floor)

  claim if is_sound { damaged never called }
  claim if is_sound { @is_part_below(old self, floor) }

  @bytes = @bytes_below(floor)
  @edges.remove_from(floor)
  @spans = proof_only(spans_below(@spans, floor))
  @top = if @bytes == 0 { 0 } else { floor }
  if floor <= @bottom { @bottom = no_bottom }
}

// The rest is only for claims.

// The bits, the count of bytes, `top` and `bottom` all agree with `spans`.
pub spec fn FreedBlocks.is_valid(self) -> Bool {
  are_apart(@spans)
    and @bytes == @spans.sum(span => span.end - span.start)
    and (every span in @spans {
      @bottom <= span.start
        and span.end <= @top
        and @edges.holds(span.start)
        and @edges.holds(span.end - edge_size)
    })
    and every edge: Address {
      if @edges.holds(edge) {
        any span in @spans { edge == span.start or edge == span.end - edge_size }
      }
    }
}

pub spec fn are_apart(spans: [Span]) -> Bool {
  (every span in spans { span.is_whole() })
    and every i in 0..spans.size, j in 0..spans.size { i == j or spans[i].is_apart_from(spans[j]) }
}

// Each chunk that has a freed block has a tree of its own size.
pub spec fn FreedBlocks.lies_in(self, layout: Layout) -> Bool {
  every span in @spans {
    layout.fits(span) and @edges.room_in(chunk_of(span.start)) == layout.sizes[chunk_of(span.start)]
  }
}

pub spec fn FreedBlocks.covers(self, address: Address) -> Bool {
  any span in @spans { span.has(address) }
}

pub spec fn FreedBlocks.is_boundary(self, address: Address) -> Bool {
  address % 8 == 0 and every span in @spans { not span.start < address < span.end }
}

// Whether these are just the blocks of `whole` that lie below the floor.
pub spec fn FreedBlocks.is_part_below(self, whole: FreedBlocks, floor: Address) -> Bool {
  @is_valid()
    and @edges.has_rooms_of(whole.edges)
    and @bytes == total_below(whole.spans, floor)
    and every span: Span {
      @spans.has(span) == (whole.spans.has(span) and span.start < floor)
    }
}

pub spec fn total_below(spans: [Span], floor: Address) -> Int {
  spans.sum(span => if span.start < floor { span.end - span.start } else { 0 })
}

spec fn spans_below(spans: [Span], floor: Address) -> [Span] {
  claim every span: Span { result.has(span) == (spans.has(span) and span.start < floor) }
  claim result.sum(span => span.end - span.start) == total_below(spans, floor)
  claim if are_apart(spans) { are_apart(result) }

  last = spans.last() else return []
  earlier = spans_below(spans[..spans.size - 1], floor)
  if last.start < floor { earlier + [last] } else { earlier }
}

// Going past the first span from some address adds just that span's size.
proof fn total_past(spans: [Span], from: Address, first: Span) {
  require are_apart(spans), first.is_whole(), from <= first.start
  require every span in spans { span == first or not from <= span.start < first.end }
  claim total_below(spans, first.end)
    == total_below(spans, from) + if spans.has(first) { first.size() } else { 0 }

  if spans.size > 0 { total_past(spans[..spans.size - 1], from, first) }
}
