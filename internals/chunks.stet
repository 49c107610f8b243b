// An arena's memory, and the addresses that point into it.

import ./damage { damaged }
import ./order { Order }

// Every block and every hole starts and ends on a multiple of this many bytes.
pub const granule = 1 << granule_bits
pub const granule_bits = 3

// A 64-bit process has no more address space than this, which is 128 TiB.
const address_space = 1 << offset_bits
const offset_bits = 47

// No system could supply more, and it keeps the end of one chunk from being the start of the next.
pub const max_chunk_size = address_space - granule

// Each chunk is at least an eighth of the older ones that are still there, so the address space
// runs out before this does.
pub const max_chunks = 256

pub type BlockSize = Int where 0 <= it <= address_space
pub type ChunkSize = Int where 0 <= it <= max_chunk_size
pub type Offset = Int where 0 <= it < address_space
pub type ChunkNumber = Int where 0 <= it < max_chunks

// A chunk's number in the high bits, and an offset into that chunk in the low ones.
pub type Address = Int where 0 <= it < address_limit

pub const address_limit = max_chunks << offset_bits

// The bytes from start up to end, which are all in one chunk.
pub data Span { start: Address, end: Address }

pub const no_span = Span { start: 0, end: 0 }

pub fn Span.size(self) -> Int { @end - @start }

pub inline fn span_at(start: Address, size: Size) -> Span {
  Span { start, end: Address.of(start + size) else damaged() }
}

pub fn chunk_start(chunk: ChunkNumber) -> Address { chunk << offset_bits }
pub fn chunk_of(address: Address) -> ChunkNumber { address >> offset_bits }

pub fn offset_of(address: Address) -> Size {
  claim chunk_start(chunk_of(address)) + result == address

  address & ((1 << offset_bits) - 1)
}

// The space that a block takes up. An empty one takes some too, so that its address is its own.
pub fn footprint(size: BlockSize) -> BlockSize {
  claim result % 8 == 0 and max(size, 1) <= result < max(size, 1) + 8

  (max(size, 1) + granule - 1) & ~(granule - 1)
}

// How much a new chunk adds to the capacity, unless its block needs more.
pub type Growth = double | eighth

pub type Chunks {
  // By number. One that no chunk has is empty.
  all: List<List<u8>>,
  pub readonly order: Order,
  pub readonly count: Size,
  pub readonly capacity: Size,
  // Claims that don't depend on any bytes read this, so that a write leaves them alone.
  pub readonly layout: ProofOnly<Layout>,
  // The chunks in the order that they were taken.
  taken: ProofOnly<List<Taken>>,
}
  claim 1 <= @count <= max_chunks and @all.size <= max_chunks
  claim @capacity == @all.sum(chunk => chunk.size)
  claim @capacity % granule == 0
  claim @taken.size == @count and @capacity == total_of(@taken) and grow_by_eighths(@taken)
  claim every chunk: ChunkNumber {
    @layout.size_of(chunk) == 0
      or any one in @taken { one.chunk == chunk and one.size == @layout.size_of(chunk) }
  }
  claim identical(@layout.ranks, @order.ranks) and @layout.sizes.size == @all.size
  claim every chunk in 0..@all.size { @layout.sizes[chunk] == @all[chunk].size }
  claim every chunk: ChunkNumber {
    (@layout.size_of(chunk) > 0) == (@order.rank_of(chunk) < @count)
  }

pub inline fn Chunks.new(first_size: BlockSize) -> Chunks {
  claim result.count == 1 and result.order.rank_of(0) == 0
  claim result.layout.size_of(0) == footprint(first_size)

  size = ChunkSize.of(footprint(first_size)) else out_of_memory()
  order = Order.new()
  Chunks {
    all: [List.filled(size, u8(0))],
    order,
    count: 1,
    capacity: size,
    layout: proof_only(Layout { sizes: [size], ranks: order.ranks }),
    taken: proof_only([Taken { chunk: 0, size }]),
  }
}

pub fn Chunks.span_of(self, chunk: ChunkNumber) -> Span { @rest_of_chunk(chunk_start(chunk)) }

pub inline fn Chunks.rest_of_chunk(self, start: Address) -> Span {
  claim if @layout.size_of(chunk_of(start)) > 0 { damaged never called }
  claim result.start == start and result.end == @layout.end_of(chunk_of(start))

  Span { start, end: chunk_start(chunk_of(start)) + @chunk_at(start).size }
}

pub fn Chunks.chunk_at(self, address: Address) -> edit [u8] {
  @all.get(chunk_of(address)) else damaged()
}

pub fn Chunks.bytes(self, start: Address, size: BlockSize) -> edit [u8] {
  offset = offset_of(start)
  edit chunk = @chunk_at(start)
  if offset + size > chunk.size { damaged() }
  chunk[offset..offset + size]
}

// Copies bytes from one place to another. They may overlap.
pub inline fn Chunks.move(edit self, from: Address, to: Address, size: BlockSize) {
  claim if (old self).has_space(from, size) and (old self).has_space(to, size) {
    damaged never called
  }

  claim @has_chunks_of(old self) and @has_moved(old self, from, to, size)

  if from == to { return }
  if not (@has_space(from, size) and @has_space(to, size)) { damaged() }

  if chunk_of(from) == chunk_of(to) {
    @all[chunk_of(to)].copy_items(offset_of(from), offset_of(to), size)
  } else {
    @all.edit_two(chunk_of(from), chunk_of(to), (source, target) => {
      target[offset_of(to)..offset_of(to) + size].copy_from(
        source[offset_of(from)..offset_of(from) + size]
      )
    })
  }
}

// Moves the first `count` bytes of a span to its end, and the others down to its start.
pub fn Chunks.rotate(edit self, span: Span, count: Size) {
  claim if count <= span.size() and (old self).has_space(span.start, span.size()) {
    damaged never called
  }

  claim @has_chunks_of(old self)
  claim every address: Address {
    source = if address + count < span.end {
      address + count
    } else {
      address + count - span.size()
    }

    @byte(address) == (old self).byte(if span.has(address) { source } else { address })
  }

  if not (count <= span.size() and @has_space(span.start, span.size())) { damaged() }
  offset = offset_of(span.start)
  @all[chunk_of(span.start)][offset..offset + span.size()].rotate_left(count)
}

// Whether these bytes are all in one chunk.
pub inline fn Chunks.has_space(self, start: Address, size: Int) -> Bool {
  @all.get(chunk_of(start)) is some(chunk) and size <= chunk.size - offset_of(start)
}

// Takes a chunk of at least this size, and ranks it last. The system only commits its pages as
// they're written.
pub fn Chunks.add(edit self, size: BlockSize, growth: Growth) -> Span {
  claim @count == old @count + 1 and @has_grown_by(old self, growth, size)
  claim @has_grown_from(old self) and @order.rank_of(chunk_of(result.start)) == old @count
  claim @layout.is_chunk(result) and result.size() >= size
  claim every address: Address { @has_added(old self, address) == result.has(address) }
  claim every address: Address {
    if (old @layout).has(address) { @byte(address) == (old self).byte(address) }
  }

  new_size = next_size(@capacity, growth, size)
  proof has_room_for_a_chunk(@taken)
  chunk = @order.chunk_at(@count)
  @all.grow_to(chunk + 1, [])
  @all[chunk] = List.filled(new_size, u8(0))
  @count += 1
  @capacity += new_size
  @layout = proof_only(Layout { sizes: @all.map(bytes => bytes.size), ranks: @order.ranks })
  proof taking_keeps_growth(@taken, Taken { chunk, size: new_size })
  @taken = proof_only(@taken + [Taken { chunk, size: new_size }])
  span_at(chunk_start(chunk), new_size)
}

// Gives this rank to a chunk of at least this size. The chunks from that rank on are *spares*, and
// it prefers the first of them that will do.
pub fn Chunks.open(edit self, rank: Size, size: BlockSize) -> Span {
  claim if rank <= old @count { damaged never called }
  claim @has_grown_by(old self, :double, size) and @layout.has_sizes_of(old @layout)
  claim @layout.is_chunk(result) and result.size() >= size
  claim @has_opened(old self, chunk_of(result.start), rank, size)
  claim every address: Address {
    if (old @layout).has(address) { @byte(address) == (old self).byte(address) }
  }

  if rank > @count { damaged() }
  chunk = @find_spare(rank, size) else @add(size, :double)
  @order.swap(rank, @order.rank_of(chunk_of(chunk.start)))
  @layout = proof_only(Layout { ..@layout, ranks: @order.ranks })
  chunk
}

// Gives a chunk back to the system. The next one that's taken will have its number.
pub fn Chunks.remove(edit self, chunk: ChunkNumber) {
  claim if 0 < (old @order).rank_of(chunk) < old @count { damaged never called }
  claim @has_lost(old self, chunk)

  rank = @order.rank_of(chunk)
  if not 0 < rank < @count { damaged() }
  spec lost = Taken { chunk, size: @all[chunk].size }
  proof losing_keeps_growth(@taken, @taken.find(lost) else 0)
  @taken = proof_only(@taken.without(@taken.find(Taken { chunk, size: @all[chunk].size }) else 0))
  @capacity -= replace(edit @all[chunk], []).size
  @count -= 1
  @order.demote(rank, @count)
  @layout = proof_only(Layout { sizes: @layout.sizes.with_item_at(chunk, 0), ranks: @order.ranks })
}

inline fn Chunks.find_spare(self, first: Size, size: BlockSize) -> Span? {
  claim damaged never called
  claim if result is some(span) {
    @layout.is_chunk(span) and span.size() >= size and first <= @order.rank_of(chunk_of(span.start))
  }

  claim every chunk: ChunkNumber {
    if first <= @order.rank_of(chunk) < @count and @layout.size_of(chunk) >= size {
      result is some(span) and @order.rank_of(chunk_of(span.start)) <= @order.rank_of(chunk)
    }
  }

  for rank in first..@count {
    spare = @span_of(@order.chunk_at(rank))
    if spare.size() >= size { return spare }
  }

  none
}

// This only gives up on what the address space couldn't hold.
fn next_size(capacity: Size, growth: Growth, size: BlockSize) -> ChunkSize {
  claim capacity <= address_space and is_chunk_size(result) and result >= size
  claim if capacity % granule == 0 { result == max(growth.step(capacity), footprint(size)) }
  claim result * 8 >= capacity

  whole = BlockSize.of(capacity) else out_of_memory()
  step = if growth is :double { whole } else { whole.ceil_div(8) }
  ChunkSize.of(footprint(max(size, step))) else out_of_memory()
}

// The rest is only for claims.

// What this many chunks add up to if each is as small as it can be.
spec fn least_capacity(count: Int) -> Int {
  opaque

  if count <= 1 { return granule }
  earlier = least_capacity(count - 1)
  earlier + earlier.ceil_div(8 * granule) * granule
}

data Taken { chunk: ChunkNumber, size: Size }

spec fn total_of(taken: [Taken]) -> Int { taken.sum(one => one.size) }

// Whether each chunk is at least an eighth of those before it.
spec fn grow_by_eighths(taken: [Taken]) -> Bool {
  opaque

  every at in 0..taken.size {
    is_chunk_size(taken[at].size) and taken[at].size * 8 >= total_of(taken[..at])
  }
}

proof fn taking_keeps_growth(taken: [Taken], next: Taken) {
  require grow_by_eighths(taken), is_chunk_size(next.size), next.size * 8 >= total_of(taken)
  claim grow_by_eighths(taken + [next])
}

proof fn losing_keeps_growth(taken: [Taken], lost: Int) {
  require grow_by_eighths(taken), 0 <= lost < taken.size
  claim grow_by_eighths(taken.without(lost))

  prove every at in 0..taken.size - 1 {
    total_of(taken.without(lost)[..at]) <= total_of(taken[..if at < lost { at } else { at + 1 }])
  }
}

proof fn growth_adds_up(taken: [Taken], count: Int) {
  require grow_by_eighths(taken), 1 <= count <= taken.size
  decreases count
  claim total_of(taken[..count]) >= least_capacity(count)

  if count > 1 { growth_adds_up(taken, count - 1) }
}

// The address space runs out before the chunks' numbers do.
proof fn has_room_for_a_chunk(taken: [Taken]) {
  require grow_by_eighths(taken), 1 <= taken.size <= max_chunks, total_of(taken) <= address_space
  claim taken.size < max_chunks

  growth_adds_up(taken, taken.size)
  prove least_capacity(max_chunks) > address_space
}

spec fn Growth.step(self, capacity: Int) -> Int {
  if self is :double { capacity } else { capacity.ceil_div(8 * granule) * granule }
}

// The sizes of the chunks by number, with 0 where there's none, and their ranks.
pub spec type Layout { sizes: List<Int>, ranks: [u8; max_chunks] }
  claim every size in @sizes { size == 0 or is_chunk_size(size) }

pub spec fn is_chunk_size(size: Int) -> Bool { 0 < size <= max_chunk_size and size % granule == 0 }

pub spec fn Layout.size_of(self, chunk: ChunkNumber) -> Int { @sizes.get(chunk) else 0 }

pub spec fn Layout.rank_of(self, chunk: ChunkNumber) -> Int { @ranks[chunk] }

pub spec fn Layout.has_own_ranks(self) -> Bool {
  every one: ChunkNumber, other: ChunkNumber { one == other or @rank_of(one) != @rank_of(other) }
}

pub spec fn Layout.end_of(self, chunk: ChunkNumber) -> Int { chunk_start(chunk) + @size_of(chunk) }

pub spec fn Layout.has_sizes_of(self, earlier: Layout) -> Bool {
  every chunk: ChunkNumber {
    earlier.size_of(chunk) == 0 or @size_of(chunk) == earlier.size_of(chunk)
  }
}

pub spec fn Layout.has(self, address: Address) -> Bool { address < @end_of(chunk_of(address)) }

// Whether the span runs to the end of a chunk.
pub spec fn Layout.is_end(self, span: Span) -> Bool {
  @size_of(chunk_of(span.start)) > 0 and span.end == @end_of(chunk_of(span.start))
}

pub spec fn Layout.is_chunk(self, span: Span) -> Bool {
  offset_of(span.start) == 0 and @is_end(span)
}

pub spec fn Layout.fits(self, span: Span) -> Bool {
  span.is_whole() and span.end <= @end_of(chunk_of(span.start))
}

// Whether the span is a whole number of granules, at least one, that a chunk could hold.
pub spec fn Span.is_whole(self) -> Bool {
  @start % granule == 0
    and @end % granule == 0
    and @start < @end <= chunk_start(chunk_of(@start)) + max_chunk_size
}

// Whether a block could start or end here.
pub spec fn is_place(address: Address) -> Bool {
  address % granule == 0 and address <= chunk_start(chunk_of(address)) + max_chunk_size
}

pub spec fn Span.has(self, address: Int) -> Bool { @start <= address < @end }

pub spec fn Span.is_apart_from(self, other: Span) -> Bool {
  @end <= other.start or other.end <= @start
}

// Whether the two differ at most in their bytes.
pub spec fn Chunks.has_chunks_of(self, other: Chunks) -> Bool {
  identical(@layout, other.layout) and @has_size_of(other)
}

pub spec fn Chunks.has_size_of(self, other: Chunks) -> Bool {
  @count == other.count and @capacity == other.capacity
}

pub spec fn Chunks.has_moved(self, earlier: Chunks, from: Int, to: Int, size: Int) -> Bool {
  every address: Address {
    @byte(address)
      == earlier.byte(if to <= address < to + size { address - to + from } else { address })
  }
}

// Whether this chunk has changed places with the one that had the rank, and is the first spare that
// was large enough if any was.
pub spec fn Chunks.has_opened(
  self,
  earlier: Chunks,
  opened: ChunkNumber,
  rank: Int,
  size: Int,
) -> Bool {
  spare = earlier.order.rank_of(opened)
  rank <= spare
    and @order.rank_of(opened) == rank
    and (spare >= earlier.count or @has_size_of(earlier))
    and every chunk: ChunkNumber {
      former = earlier.order.rank_of(chunk)
      (not rank <= former < spare or earlier.layout.size_of(chunk) < max(size, 1))
        and (chunk == opened
          or @order.rank_of(chunk) == if former == rank { spare } else { former })
    }
}

// Whether just this chunk has gone, and the others have their bytes and are in the same order.
pub spec fn Chunks.has_lost(self, earlier: Chunks, lost: ChunkNumber) -> Bool {
  @count == earlier.count - 1
    and @capacity == earlier.capacity - earlier.layout.size_of(lost)
    and earlier.layout.size_of(lost) > 0
    and @layout.has_lost(earlier.layout, lost)
    and every address: Address {
      chunk_of(address) == lost or @byte(address) == earlier.byte(address)
    }
}

pub spec fn Layout.has_lost(self, earlier: Layout, lost: ChunkNumber) -> Bool {
  @size_of(lost) == 0 and every chunk: ChunkNumber {
    rank = earlier.rank_of(chunk)
    if chunk != lost {
      @size_of(chunk) == earlier.size_of(chunk)
        and (@size_of(chunk) == 0
          or @rank_of(chunk) == if rank > earlier.rank_of(lost) { rank - 1 } else { rank })
    }
  }
}

// Whether it has taken no chunk, or the one that's right for a block of this size.
pub spec fn Chunks.has_grown_by(self, earlier: Chunks, growth: Growth, size: BlockSize) -> Bool {
  @has_size_of(earlier)
    or @count == earlier.count + 1
      and @capacity == earlier.capacity + max(growth.step(earlier.capacity), footprint(size))
}

// Whether this has all of the earlier chunks, in the same order.
pub spec fn Chunks.has_grown_from(self, earlier: Chunks) -> Bool {
  @layout.has_sizes_of(earlier.layout) and identical(@order, earlier.order)
}

pub spec fn Chunks.has_added(self, earlier: Chunks, address: Address) -> Bool {
  @layout.has(address) and not earlier.layout.has(address)
}

pub spec fn Chunks.byte(self, address: Int) -> u8 {
  opaque

  chunk = @all.get(address.floor_div(1 << offset_bits)) else return 0
  chunk.get(address.floor_mod(1 << offset_bits)) else 0
}

// The bytes that `bytes` would lend.
pub spec fn Chunks.contents(self, start: Address, size: BlockSize) -> [u8] {
  opaque

  claim if start + size <= @layout.end_of(chunk_of(start)) {
    result.size == size and every at in 0..size { result[at] == @byte(start + at) }
  }

  chunk = @all.get(chunk_of(start)) else return []
  offset = offset_of(start)
  if offset + size <= chunk.size { chunk[offset..offset + size] } else { [] }
}
