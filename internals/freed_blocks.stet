// The blocks below the cursor that were bumped, and then freed individually.
//
// Each chunk has a bitmap with a bit for every four bytes, which is set for the first four and the
// last four bytes of such a block. Read upward, the set bits are therefore a start, an end, a start
// and so on.

import hint
import ./chunks { Address, Span, chunk_of, chunk_start, offset_of }

const bytes_per_bit = 4

// A bit of the summary is set if that word isn't zero, so that a scan can skip empty stretches.
type Bitmap { size: Size = 0, words: List<u64> = [], summary: List<u64> = [] }

// The system only commits the pages that are written.
fn Bitmap.new(size: Size) -> Bitmap {
  Bitmap {
    size,
    words: List.filled(size / 64 + 1, u64(0)),
    summary: List.filled(size / 4096 + 1, u64(0)),
  }
}

inline fn Bitmap.has(self, bit: Size) -> Bool {
  @words.get(bit / 64) is some(word) and (word >> (bit % 64)) & 1 == 1
}

inline fn Bitmap.add(edit self, bit: Size) {
  @words[bit / 64] |= u64(1) << (bit % 64)
  @summary[bit / 4096] |= u64(1) << (bit / 64 % 64)
}

// Visits the set bits from `first` upward. None may be set at or above `limit`.
inline fn Bitmap.each_from(self, first: Size, limit: Size, visit: fn(Size)) {
  for group in first / 4096..=limit / 4096 {
    var words = without_bits_below(@summary[group], first / 64 - group * 64)
    while words != 0 {
      word = group * 64 + words.trailing_zeros()
      words &= words - 1
      var bits = without_bits_below(@words[word], first - word * 64)
      while bits != 0 {
        visit(word * 64 + bits.trailing_zeros())
        bits &= bits - 1
      }
    }
  }
}

// Clears the bits from `first` upward. None may be set at or above `limit`.
fn Bitmap.clear_from(edit self, first: Size, limit: Size) {
  for group in first / 4096..=limit / 4096 {
    var words = without_bits_below(@summary[group], first / 64 - group * 64)
    while words != 0 {
      word = group * 64 + words.trailing_zeros()
      words &= words - 1
      @words[word] ^= without_bits_below(@words[word], first - word * 64)
      if @words[word] == 0 { @summary[group] &= ~(u64(1) << (word % 64)) }
    }
  }
}

inline fn without_bits_below(bits: u64, position: Int) -> u64 {
  require position < 64

  bits & (u64.max_value() <<% max(position, 0))
}

pub type FreedBlocks {
  edges: List<Bitmap> = [],
  // No freed block ends above this, which spares the bitmaps while nothing new has been freed.
  top: Address = 0,
  pub readonly bytes: Int = 0,
}

pub fn FreedBlocks.new() -> FreedBlocks { FreedBlocks {} }

// The address has to be the start of a bumped block.
pub inline fn FreedBlocks.has(self, start: Address) -> Bool {
  if start < @top {
    hint.cold_path()
    return @edges[chunk_of(start)].has(bit_of(start))
  }

  false
}

pub inline fn FreedBlocks.add(edit self, span: Span, chunk_size: Size) {
  chunk = chunk_of(span.start)
  if chunk >= @edges.size or @edges[chunk].size != chunk_size / bytes_per_bit {
    @make_bitmap(chunk, chunk_size)
  }

  edit edges = @edges[chunk]
  edges.add(bit_of(span.start))
  edges.add(bit_of(span.end) - 1)
  @top = max(@top, span.end)
  @bytes += span.size()
}

// A bitmap of another size is empty, since only spare chunks change places.
fn FreedBlocks.make_bitmap(edit self, chunk: Size, chunk_size: Size) {
  hint.no_inline()
  @edges.grow_to(chunk + 1, Bitmap {})
  @edges[chunk] = Bitmap.new(chunk_size / bytes_per_bit)
}

// Visits the blocks at this address and above, lowest first.
pub inline fn FreedBlocks.each_from(self, floor: Address, visit: fn(Span)) {
  if floor >= @top { return }

  for chunk in chunk_of(floor)..=chunk_of(@top) {
    (first, limit) = @bits_to_scan(chunk, floor) else continue
    var start: Address? = none
    @edges[chunk].each_from(first, limit, bit => {
      address = chunk_start(chunk) + bit * bytes_per_bit
      if start.take() is some(start_address) {
        visit(Span { start: start_address, end: address + bytes_per_bit })
      } else {
        start = address
      }
    })
  }
}

pub fn FreedBlocks.bytes_below(self, floor: Address) -> Int {
  var bytes = @bytes
  @each_from(floor, span => { bytes -= span.size() })
  bytes
}

// Forgets the blocks at this address and above.
pub inline fn FreedBlocks.drop_from(edit self, floor: Address) {
  if floor < @top { @clear_from(floor) }
}

fn FreedBlocks.clear_from(edit self, floor: Address) {
  @bytes = @bytes_below(floor)
  for chunk in chunk_of(floor)..=chunk_of(@top) {
    (first, limit) = @bits_to_scan(chunk, floor) else continue
    @edges[chunk].clear_from(first, limit)
  }

  @top = if @bytes == 0 { 0 } else { floor }
}

// The part of a chunk's bitmap that lies between the floor and the top, if it has any.
fn FreedBlocks.bits_to_scan(self, chunk: Size, floor: Address) -> (Size, Size)? {
  size = @edges[chunk].size
  first = if chunk == chunk_of(floor) { bit_of(floor) } else { 0 }
  limit = if chunk == chunk_of(@top) { min(bit_of(@top), size) } else { size }
  if first < limit { (first, limit) } else { none }
}

fn bit_of(address: Address) -> Size { offset_of(address) / bytes_per_bit }
