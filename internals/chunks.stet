// An arena's memory, and the addresses that point into it.

// Every block and every hole starts and ends on a multiple of this many bytes.
pub const granule = 1 << granule_bits
pub const granule_bits = 3

// A 64-bit process has no more address space than this, which is 128 TiB.
const max_chunk_size = 1 << 47

// This is more than a chunk can hold, so the end of one chunk is never the start of the next.
const offset_bits = 48

pub type BlockSize = Int where 0 <= it <= max_chunk_size

// A chunk's number in the high bits, and an offset into that chunk in the low ones.
pub type Address = Int where it >= 0

// The bytes from start up to end, which are all in one chunk.
pub data Span { start: Address, end: Address }

pub const no_span = Span { start: 0, end: 0 }

pub fn Span.size(self) -> Int { @end - @start }

pub fn chunk_start(chunk: Int) -> Address { chunk << offset_bits }
pub fn chunk_of(address: Address) -> Int { address >> offset_bits }
pub fn offset_of(address: Address) -> Int { address & ((1 << offset_bits) - 1) }

// The space that a block takes up. An empty one takes some too, so that its address is its own.
pub fn footprint(size: BlockSize) -> BlockSize {
  claim result % 8 == 0 and max(size, 1) <= result < max(size, 1) + 8

  (max(size, 1) + granule - 1) & ~(granule - 1)
}

// The first `in_use` chunks may hold blocks, and the rest are spares.
pub type Chunks { all: List<List<u8>>, pub readonly in_use: Size }

pub fn Chunks.new(first_size: BlockSize) -> Chunks {
  Chunks { all: [List.filled(footprint(first_size), u8(0))], in_use: 1 }
}

pub fn Chunks.count(self) -> Size { @all.size }

pub fn Chunks.capacity(self) -> Int { @all.sum(chunk => chunk.size) }

pub fn Chunks.span_of(self, chunk: Int) -> Span { @rest_of_chunk(chunk_start(chunk)) }

pub fn Chunks.rest_of_chunk(self, start: Address) -> Span {
  chunk = chunk_of(start)
  Span { start, end: chunk_start(chunk) + @all[chunk].size }
}

pub fn Chunks.chunk_at(self, address: Address) -> edit [u8] { @all[chunk_of(address)] }

pub fn Chunks.bytes(self, start: Address, size: BlockSize) -> edit [u8] {
  offset = offset_of(start)
  @chunk_at(start)[offset..offset + size]
}

// Starts using one more chunk, of at least this size, and prefers a spare. A new one doubles the
// capacity or more, which keeps the chunks few. The system only commits pages as they're written.
pub fn Chunks.open(edit self, size: BlockSize) -> Span {
  spare = @all[@in_use..].find_where(chunk => chunk.size >= size) else {
    @all.push(List.filled(max(size, @capacity()), u8(0)))
    @all.size - 1 - @in_use
  }

  @all.swap(@in_use, @in_use + spare)
  @in_use += 1
  @span_of(@in_use - 1)
}

// Starts using a spare of any size, if there is one.
pub fn Chunks.open_spare(edit self) -> Span? {
  if @in_use < @all.size { @open(0) } else { none }
}

// Makes spares of the chunks after this address's, and returns the rest of its own chunk.
pub fn Chunks.close_after(edit self, address: Address) -> Span {
  @in_use = chunk_of(address) + 1
  @rest_of_chunk(address)
}
