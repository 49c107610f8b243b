// The blocks of one chunk that were bumped, and then freed individually.
//
// Such a block's first four bytes and its last four are its *edges*. Read upward, the edges are
// therefore a start, an end, a start and so on.

import ./bit_window { BitWindow, no_window }
import ./chunks {
  Address, ChunkNumber, ChunkSize, Span, address_limit, chunk_of, chunk_start, max_chunk_size,
  offset_of,
}
import ./damage { ByteCount, byte_count, damaged }

const edge_size = 4
const no_bottom = address_limit - 1

pub type FreedBlocks {
  // A bit for every four bytes, in the part of the chunk where blocks have been freed.
  edges: BitWindow = no_window,
  // No freed block ends above this, which spares the bits while nothing new has been freed.
  top: Address = 0,
  // None starts below this.
  bottom: Address = no_bottom,
  pub readonly bytes: ByteCount = 0,
  pub readonly spans: ProofOnly<List<Span>> = proof_only([]),
}
  claim every bit: Size {
    if @edges.has(bit) { bit * edge_size < max_chunk_size }
  }

pub fn FreedBlocks.new() -> FreedBlocks {
  claim result.spans.is_empty() and result.bytes == 0
  claim every chunk: ChunkNumber { result.is_valid(chunk) }

  FreedBlocks {}
}

// The address has to be the start of a bumped block.
pub inline fn FreedBlocks.has(self, start: Address) -> Bool {
  claim if @is_valid(chunk_of(start)) and start % 8 == 0 {
    result == any span in @spans { span.start == start }
  }

  start < @top and @edges.has(bit_of(start))
}

pub inline fn FreedBlocks.add(edit self, span: Span, chunk_size: ChunkSize) {
  spec fits = span.is_whole() and offset_of(span.end) <= chunk_size and chunk_size % 8 == 0

  require span.size() >= edge_size
  claim if fits { damaged never called }
  claim @spans == old @spans + [span] and @bytes == old @bytes + span.size() and @has(span.start)
  claim if fits
      and (old self).is_valid(chunk_of(span.start))
      and every other in old @spans { other.is_apart_from(span) } {
    @is_valid(chunk_of(span.start))
  }

  first = bit_of(span.start)
  last = bit_of(span.end - edge_size)
  limit = chunk_size / edge_size
  if not first <= last < limit { damaged() }
  @edges.add(first, limit)
  @edges.add(last, limit)
  @top = max(@top, span.end)
  @bottom = min(@bottom, span.start)
  @bytes = byte_count(@bytes + span.size())
  @spans = proof_only(@spans + [span])
}

// The lowest block at this address or above. The address can't be inside one.
pub inline fn FreedBlocks.first_from(self, place: Address) -> Span? {
  claim if @can_cut_at(place) { damaged never called }
  claim if result is some(span) {
    span.end > place and span.size() >= edge_size and chunk_of(span.end) == chunk_of(place)
  }

  claim if @can_cut_at(place) {
    (if result is some(span) { @spans.has(span) and span.start >= place })
      and every other in @spans {
        if other.start >= place { result is some(span) and span.start <= other.start }
      }
  }

  if place >= @top { return none }

  first = try @edges.first_from(bit_of(place))
  last = @edges.first_from(first + 1) else damaged()
  origin = chunk_start(chunk_of(place))
  prove if @can_cut_at(place) {
    every span in @spans {
      if span.start >= place { span.start >= origin + first * edge_size }
    }
  }

  prove if @can_cut_at(place) {
    @is_edge(origin + first * edge_size) and @is_edge(origin + last * edge_size)
  }

  prove if @can_cut_at(place) {
    every span in @spans {
      if span.start == origin + first * edge_size { span.end >= origin + (last + 1) * edge_size }
    }
  }

  Span { start: origin + first * edge_size, end: origin + (last + 1) * edge_size }
}

pub inline fn FreedBlocks.bytes_below(self, place: Address) -> ByteCount {
  claim if @can_cut_at(place) { damaged never called }
  claim if @can_cut_at(place) { result == total_below(@spans, place) }
  claim result <= @bytes

  // Often a whole trial is discarded, with every block that has been freed.
  if place <= @bottom { return 0 }

  var bytes: ByteCount = @bytes, next: Address = place
  while @first_from(next) is some(span) {
    decreases address_limit - next
    invariant if @can_cut_at(place) {
      @can_cut_at(next) and bytes == @bytes + total_below(@spans, place) - total_below(@spans, next)
    }

    proof if @can_cut_at(place) { total_past(@spans, next, span) }
    bytes = byte_count(bytes - span.size())
    next = span.end
  }

  bytes
}

// Forgets the blocks at this address and above.
pub inline fn FreedBlocks.drop_from(edit self, place: Address) {
  claim if (old self).can_cut_at(place) { damaged never called }
  claim if (old self).can_cut_at(place) { @is_part_below(old self, place) }

  if place < @top { @drain_from(place) }
}

fn FreedBlocks.drain_from(edit self, place: Address) {
  claim if (old self).can_cut_at(place) { damaged never called }
  claim if (old self).can_cut_at(place) { @is_part_below(old self, place) }

  @bytes = @bytes_below(place)
  @edges.remove_from(bit_of(place))
  @spans = proof_only(spans_below(@spans, place))
  @top = if @bytes == 0 { 0 } else { place }
  if place <= @bottom { @bottom = no_bottom }
  prove if (old self).can_cut_at(place) {
    every bit: Size {
      if @edges.has(bit) { @is_edge(chunk_start(chunk_of(place)) + bit * edge_size) }
    }
  } by {
    prove every bit: Size {
      edge = chunk_start(chunk_of(place)) + bit * edge_size
      if @edges.has(bit) { (old self).is_edge(edge) and edge < place }
    }
  }
}

// Gives back the bits of the blocks that have been forgotten.
pub fn FreedBlocks.trim(edit self) {
  claim @spans == old @spans and @bytes == old @bytes
  claim every chunk: ChunkNumber {
    if (old self).is_valid(chunk) { @is_valid(chunk) }
  }

  @edges.trim(bit_of(@top))
}

fn bit_of(address: Address) -> Size { offset_of(address) / edge_size }

// The rest is only for claims.

// The bits, the count of bytes, `top` and `bottom` all agree with `spans`, which are in this chunk.
pub spec fn FreedBlocks.is_valid(self, chunk: ChunkNumber) -> Bool {
  opaque

  are_apart(@spans)
    and (@top == 0 or chunk_of(@top) == chunk)
    and @bytes == @spans.sum(span => span.end - span.start)
    and (every span in @spans {
      chunk_of(span.start) == chunk
        and @bottom <= span.start
        and span.end <= @top
        and @has_edge(span.start)
        and @has_edge(span.end - edge_size)
    })
    and every bit: Size {
      if @edges.has(bit) { @is_edge(chunk_start(chunk) + bit * edge_size) }
    }
}

spec fn FreedBlocks.is_edge(self, address: Int) -> Bool {
  any span in @spans { address == span.start or address == span.end - edge_size }
}

spec fn FreedBlocks.has_edge(self, address: Address) -> Bool { @edges.has(bit_of(address)) }

pub spec fn are_apart(spans: [Span]) -> Bool {
  (every span in spans { span.is_whole() })
    and every i in 0..spans.size, j in 0..spans.size { i == j or spans[i].is_apart_from(spans[j]) }
}

// Whether the address is in their chunk, and isn't inside any of them.
pub spec fn FreedBlocks.can_cut_at(self, address: Address) -> Bool {
  @is_valid(chunk_of(address))
    and address % 8 == 0
    and every span in @spans { not span.start < address < span.end }
}

// Whether these are just the blocks of `whole` that lie below the place.
pub spec fn FreedBlocks.is_part_below(self, whole: FreedBlocks, place: Address) -> Bool {
  @is_valid(chunk_of(place)) and @bytes == total_below(whole.spans, place) and every span: Span {
    @spans.has(span) == (whole.spans.has(span) and span.start < place)
  }
}

pub spec fn total_below(spans: [Span], place: Address) -> Int {
  spans.sum(span => if span.start < place { span.end - span.start } else { 0 })
}

spec fn spans_below(spans: [Span], place: Address) -> [Span] {
  claim every span: Span { result.has(span) == (spans.has(span) and span.start < place) }
  claim result.sum(span => span.end - span.start) == total_below(spans, place)
  claim if are_apart(spans) { are_apart(result) }

  last = spans.last() else return []
  earlier = spans_below(spans[..spans.size - 1], place)
  if last.start < place { earlier + [last] } else { earlier }
}

// Going past the first span from some address adds just that span's size.
proof fn total_past(spans: [Span], from: Address, first: Span) {
  require are_apart(spans), first.is_whole(), from <= first.start
  require every span in spans { span == first or not from <= span.start < first.end }
  claim total_below(spans, first.end)
    == total_below(spans, from) + if spans.has(first) { first.size() } else { 0 }

  if spans.size > 0 { total_past(spans[..spans.size - 1], from, first) }
}

pub proof fn count_covers(freed: FreedBlocks, chunk: ChunkNumber, place: Address) {
  require freed.is_valid(chunk)
  claim total_below(freed.spans, place) <= freed.bytes
  claim if place <= chunk_start(chunk) { total_below(freed.spans, place) == 0 }
  claim if every span in freed.spans { span.start < place } {
    total_below(freed.spans, place) == freed.bytes
  }
}

// Blocks that fill their chunk as far as some address add up to its offset.
pub proof fn row_adds_up(freed: FreedBlocks, chunk: ChunkNumber, end: Address) {
  require chunk_of(end) == chunk, freed.can_cut_at(end)
  require every address: Address {
    if chunk_start(chunk) <= address < end {
      any span in freed.spans { span.has(address) }
    }
  }

  decreases end
  claim total_below(freed.spans, end) == offset_of(end)

  if offset_of(end) > 0 and freed.spans.first_where(span => span.has(end - 1)) is some(last) {
    row_adds_up(freed, chunk, last.start)
    total_past(freed.spans, last.start, last)
  }
}

// They add up to no more than that in any case, and to less if they leave a byte out.
pub proof fn broken_row_falls_short(freed: FreedBlocks, chunk: ChunkNumber, end: Address) {
  require chunk_of(end) == chunk, freed.can_cut_at(end)
  decreases end
  claim total_below(freed.spans, end) <= offset_of(end)
  claim every address: Address {
    if chunk_start(chunk) <= address < end and total_below(freed.spans, end) == offset_of(end) {
      any span in freed.spans { span.has(address) }
    }
  }

  if freed.spans.first_where(span => span.has(end - 1)) is some(last) {
    broken_row_falls_short(freed, chunk, last.start)
    total_past(freed.spans, last.start, last)
  } else if offset_of(end) > 0 {
    broken_row_falls_short(freed, chunk, end - 8)
  }
}
