// An arena's memory, and the addresses that point into it.

import ./damage { damaged }

// Every block and every hole starts and ends on a multiple of this many bytes.
pub const granule = 1 << granule_bits
pub const granule_bits = 3

// A 64-bit process has no more address space than this, which is 128 TiB.
const address_space = 1 << offset_bits
const offset_bits = 47

// No system could supply more, and it keeps the end of one chunk from being the start of the next.
pub const max_chunk_size = address_space - granule

// Each chunk adds an eighth to the capacity or more, so the address space runs out before this
// does.
pub const max_chunks = 256

pub type BlockSize = Int where 0 <= it <= address_space
pub type ChunkSize = Int where 0 <= it <= max_chunk_size
pub type ChunkNumber = Int where 0 <= it < max_chunks

// A chunk's number in the high bits, and an offset into that chunk in the low ones.
pub type Address = Int where 0 <= it < address_limit

pub const address_limit = max_chunks << offset_bits

// The bytes from start up to end, which are all in one chunk.
pub data Span { start: Address, end: Address }

pub const no_span = Span { start: 0, end: 0 }

pub fn Span.size(self) -> Int { @end - @start }

pub inline fn span_at(start: Address, size: Size) -> Span {
  Span { start, end: Address.of(start + size) else damaged() }
}

pub fn chunk_start(chunk: ChunkNumber) -> Address { chunk << offset_bits }
pub fn chunk_of(address: Address) -> ChunkNumber { address >> offset_bits }

pub fn offset_of(address: Address) -> Size {
  claim chunk_start(chunk_of(address)) + result == address

  address & ((1 << offset_bits) - 1)
}

// The space that a block takes up. An empty one takes some too, so that its address is its own.
pub fn footprint(size: BlockSize) -> BlockSize {
  claim result % 8 == 0 and max(size, 1) <= result < max(size, 1) + 8

  (max(size, 1) + granule - 1) & ~(granule - 1)
}

// How much a new chunk adds to the capacity, unless its block needs more.
pub type Growth = double | eighth

// The first `in_use` chunks may hold blocks, and the rest are spares.
pub type Chunks {
  all: List<List<u8>>,
  pub readonly in_use: Size,
  pub readonly capacity: Size,
  // Claims that don't depend on any bytes read this, so that a write leaves them alone.
  pub readonly layout: ProofOnly<Layout>,
}
  claim 1 <= @in_use <= @all.size <= max_chunks
  claim every chunk in @all { is_chunk_size(chunk.size) }
  claim @capacity == @all.sum(chunk => chunk.size)
  claim @capacity % granule == 0 and @capacity >= least_capacity(@all.size)
  claim @layout.sizes.size == @in_use
  claim every chunk in 0..@in_use { @layout.sizes[chunk] == @all[chunk].size }

pub fn Chunks.new(first_size: BlockSize) -> Chunks {
  claim result.count() == 1 and result.layout.sizes == [footprint(first_size)]

  size = ChunkSize.of(footprint(first_size)) else out_of_memory()
  Chunks {
    all: [List.filled(size, u8(0))],
    in_use: 1,
    capacity: size,
    layout: proof_only(Layout { sizes: [size] }),
  }
}

pub fn Chunks.count(self) -> Size { @all.size }

pub fn Chunks.span_of(self, chunk: ChunkNumber) -> Span { @rest_of_chunk(chunk_start(chunk)) }

pub fn Chunks.rest_of_chunk(self, start: Address) -> Span {
  claim if chunk_of(start) < @in_use { damaged never called }
  claim result.start == start
  claim if chunk_of(start) < @in_use { result.end == @layout.end_of(chunk_of(start)) }

  Span { start, end: chunk_start(chunk_of(start)) + @chunk_at(start).size }
}

pub fn Chunks.chunk_at(self, address: Address) -> edit [u8] {
  @all.get(chunk_of(address)) else damaged()
}

pub fn Chunks.bytes(self, start: Address, size: BlockSize) -> edit [u8] {
  offset = offset_of(start)
  edit chunk = @chunk_at(start)
  if offset + size > chunk.size { damaged() }
  chunk[offset..offset + size]
}

// Copies bytes from one place to another. They may overlap, and either may be in a spare.
pub inline fn Chunks.move(edit self, from: Address, to: Address, size: BlockSize) {
  claim if (old self).has_space(from, size) and (old self).has_space(to, size) {
    damaged never called
  }

  claim @has_rooms_of(old self) and @has_moved(old self, from, to, size)

  if from == to { return }
  if not (@has_space(from, size) and @has_space(to, size)) { damaged() }

  if chunk_of(from) == chunk_of(to) {
    @all[chunk_of(to)].copy_items(offset_of(from), offset_of(to), size)
  } else {
    @all.edit_two(chunk_of(from), chunk_of(to), (source, target) => {
      target[offset_of(to)..offset_of(to) + size].copy_from(
        source[offset_of(from)..offset_of(from) + size]
      )
    })
  }
}

// Moves the first `count` bytes of a span to its end, and the others down to its start.
pub fn Chunks.rotate(edit self, span: Span, count: Size) {
  claim if count <= span.size() and (old self).has_space(span.start, span.size()) {
    damaged never called
  }

  claim @has_rooms_of(old self)
  claim every address: Address {
    source = if address + count < span.end {
      address + count
    } else {
      address + count - span.size()
    }

    @byte(address) == (old self).byte(if span.has(address) { source } else { address })
  }

  if not (count <= span.size() and @has_space(span.start, span.size())) { damaged() }
  offset = offset_of(span.start)
  @all[chunk_of(span.start)][offset..offset + span.size()].rotate_left(count)
}

// Whether these bytes are all in one chunk, which may be a spare.
pub inline fn Chunks.has_space(self, start: Address, size: Int) -> Bool {
  @all.get(chunk_of(start)) is some(chunk) and size <= chunk.size - offset_of(start)
}

// The number of the chunk that `open` would use, which is one past the last if it's a new one.
pub inline fn Chunks.next_to_open(self, size: BlockSize) -> Size {
  claim @in_use <= result <= @count() and (result == @count() or @room_in(result) >= size)
  claim every chunk in @in_use..result { @room_in(chunk) < size }

  spare = @all[@in_use..].find_where(chunk => chunk.size >= size) else return @all.size
  @in_use + spare
}

// Starts using one more chunk, of at least this size, and prefers a spare. The system only commits
// a new one's pages as they're written.
pub fn Chunks.open(edit self, size: BlockSize, growth: Growth) -> Span {
  claim damaged never called
  claim @in_use == old @in_use + 1 and @layout.sizes == old @layout.sizes + [result.size()]
  claim result.start == chunk_start(old @in_use) and result.size() >= size
  claim if size == 0 and old @in_use < old @count() { @count() == old @count() }
  claim @has_grown_by(old self, growth, size)
  claim every address: Address { @has_added(old self, address) == result.has(address) }
  claim every address: Address {
    if (old @layout).has(address) { @byte(address) == (old self).byte(address) }
  }

  claim if (old self).next_to_open(size) < old @count() {
    @has_opened_spare(old self, (old self).next_to_open(size))
  }

  spare = @next_to_open(size)
  if spare == @all.size {
    new_size = next_size(@capacity, growth, size)
    proof has_room_for_a_chunk(@all.size, @capacity, new_size)
    @all.push(List.filled(new_size, u8(0)))
    @capacity += new_size
  }

  @all.swap(@in_use, spare)
  @layout = proof_only(Layout { sizes: @layout.sizes + [@all[@in_use].size] })
  @in_use += 1
  @span_of(@in_use - 1)
}

// This only gives up on what the address space couldn't hold.
fn next_size(capacity: Size, growth: Growth, size: BlockSize) -> ChunkSize {
  claim capacity <= address_space and is_chunk_size(result) and result >= size
  claim if capacity % granule == 0 { result == max(growth.step(capacity), footprint(size)) }
  claim result * 8 >= capacity

  whole = BlockSize.of(capacity) else out_of_memory()
  step = if growth is :double { whole } else { whole.ceil_div(8) }
  ChunkSize.of(footprint(max(size, step))) else out_of_memory()
}

// Makes spares of the chunks after this address's, and returns the rest of its own chunk.
pub fn Chunks.close_after(edit self, address: Address) -> Span {
  claim if chunk_of(address) < old @in_use { damaged never called }
  claim chunk_of(address) < old @in_use
    and @layout.sizes == (old @layout.sizes)[..chunk_of(address) + 1]
  claim result.start == address and result.end == @layout.end_of(chunk_of(address))
  claim @has_size_of(old self)
  claim every chunk: ChunkNumber { @room_in(chunk) == (old self).room_in(chunk) }
  claim every other: Int { @byte(other) == (old self).byte(other) }

  if chunk_of(address) >= @in_use { damaged() }
  @in_use = chunk_of(address) + 1
  @layout = proof_only(Layout { sizes: @layout.sizes[..@in_use] })
  @rest_of_chunk(address)
}

// The rest is only for claims.

// What this many chunks add up to if each is as small as it can be.
spec fn least_capacity(count: Int) -> Int {
  opaque

  if count <= 1 { return granule }
  earlier = least_capacity(count - 1)
  earlier + earlier.ceil_div(8 * granule) * granule
}

// The address space runs out before the chunks' numbers do.
proof fn has_room_for_a_chunk(count: Int, capacity: Int, size: Int) {
  require 1 <= count <= max_chunks, least_capacity(count) <= capacity <= address_space
  require size % granule == 0, size * 8 >= capacity
  claim count < max_chunks and least_capacity(count + 1) <= capacity + size

  prove least_capacity(max_chunks) > address_space
}

spec fn Growth.step(self, capacity: Int) -> Int {
  if self is :double { capacity } else { capacity.ceil_div(8 * granule) * granule }
}

// The sizes of the chunks that are in use.
pub spec type Layout { pub readonly sizes: List<Int> }
  claim 1 <= @sizes.size <= max_chunks and every size in @sizes { is_chunk_size(size) }

pub spec fn is_chunk_size(size: Int) -> Bool { 0 < size <= max_chunk_size and size % granule == 0 }

pub spec fn Layout.size_of(self, chunk: ChunkNumber) -> Int { @sizes.get(chunk) else 0 }

pub spec fn Layout.end_of(self, chunk: ChunkNumber) -> Int { chunk_start(chunk) + @size_of(chunk) }

pub spec fn Layout.has(self, address: Address) -> Bool { address < @end_of(chunk_of(address)) }

// Whether the span runs to the end of a chunk that's in use.
pub spec fn Layout.is_end(self, span: Span) -> Bool {
  chunk_of(span.start) < @sizes.size and span.end == @end_of(chunk_of(span.start))
}

pub spec fn Layout.fits(self, span: Span) -> Bool {
  span.is_whole() and span.end <= @end_of(chunk_of(span.start))
}

// Whether the span is a whole number of granules, at least one, that a chunk could hold.
pub spec fn Span.is_whole(self) -> Bool {
  @start % granule == 0
    and @end % granule == 0
    and @start < @end <= chunk_start(chunk_of(@start)) + max_chunk_size
}

// Whether a block could start or end here.
pub spec fn is_place(address: Address) -> Bool {
  address % granule == 0 and address <= chunk_start(chunk_of(address)) + max_chunk_size
}

pub spec fn Span.has(self, address: Int) -> Bool { @start <= address < @end }

pub spec fn Span.is_apart_from(self, other: Span) -> Bool {
  @end <= other.start or other.end <= @start
}

// Whether the two differ at most in their bytes.
pub spec fn Chunks.has_chunks_of(self, other: Chunks) -> Bool {
  @layout == other.layout and @has_size_of(other)
}

pub spec fn Chunks.has_size_of(self, other: Chunks) -> Bool {
  @count() == other.count() and @capacity == other.capacity
}

// The size of a chunk, which may be a spare, or 0 if there's none.
pub spec fn Chunks.room_in(self, chunk: Int) -> Int {
  if 0 <= chunk < @all.size { @all[chunk].size } else { 0 }
}

// Whether the two differ at most in their bytes, and even have their spares in the same order.
pub spec fn Chunks.has_rooms_of(self, other: Chunks) -> Bool {
  @has_chunks_of(other) and every chunk: ChunkNumber { @room_in(chunk) == other.room_in(chunk) }
}

pub spec fn Chunks.has_moved(self, earlier: Chunks, from: Int, to: Int, size: Int) -> Bool {
  every address: Address {
    @byte(address)
      == earlier.byte(if to <= address < to + size { address - to + from } else { address })
  }
}

// Whether the spare that had this number is the last chunk in use, and the later ones are
// untouched.
pub spec fn Chunks.has_opened_spare(self, earlier: Chunks, spare: Int) -> Bool {
  @has_size_of(earlier)
    and @room_in(earlier.in_use) == earlier.room_in(spare)
    and (every chunk: ChunkNumber { chunk <= spare or @room_in(chunk) == earlier.room_in(chunk) })
    and every address: Address {
      if chunk_of(address) == earlier.in_use {
        @byte(address) == earlier.byte(spare * chunk_start(1) + offset_of(address))
      } else {
        chunk_of(address) <= spare or @byte(address) == earlier.byte(address)
      }
    }
}

// Whether it has taken no chunk, or the one that's right for a block of this size.
pub spec fn Chunks.has_grown_by(self, earlier: Chunks, growth: Growth, size: BlockSize) -> Bool {
  @has_size_of(earlier)
    or @count() == earlier.count() + 1
      and @capacity == earlier.capacity + max(growth.step(earlier.capacity), footprint(size))
}

// Whether this has all of the chunks that were in use earlier, and no more spares.
pub spec fn Chunks.has_grown_from(self, earlier: Chunks) -> Bool {
  earlier.layout.sizes.is_prefix_of(@layout.sizes)
    and @count() - @in_use <= earlier.count() - earlier.in_use
}

pub spec fn Chunks.has_added(self, earlier: Chunks, address: Address) -> Bool {
  @layout.has(address) and not earlier.layout.has(address)
}

pub spec fn Chunks.byte(self, address: Int) -> u8 {
  opaque

  chunk = @all.get(address.floor_div(1 << offset_bits)) else return 0
  chunk.get(address.floor_mod(1 << offset_bits)) else 0
}

// The bytes that `bytes` would lend.
pub spec fn Chunks.contents(self, start: Address, size: BlockSize) -> [u8] {
  opaque

  claim if start + size <= @layout.end_of(chunk_of(start)) {
    result.size == size and every at in 0..size { result[at] == @byte(start + at) }
  }

  chunk = @all.get(chunk_of(start)) else return []
  offset = offset_of(start)
  if offset + size <= chunk.size { chunk[offset..offset + size] } else { [] }
}
