// The blocks below the cursor that were bumped, and then freed individually.
//
// Each chunk has a bit for every four bytes, which is set for the first four and the last four
// bytes of such a block. Read upward, the set bits are therefore a start, an end, a start and so
// on.

import ./bit_tree { BitTree, no_bits }
import ./chunks { Address, ChunkNumber, Span, chunk_of, chunk_start, offset_of }

const bytes_per_bit = 4

pub type FreedBlocks {
  edges: List<BitTree> = [],
  // No freed block ends above this, which spares the bits while nothing new has been freed.
  top: Address = 0,
  pub readonly bytes: Int = 0,
}

pub fn FreedBlocks.new() -> FreedBlocks { FreedBlocks {} }

// The address has to be the start of a bumped block.
pub inline fn FreedBlocks.has(self, start: Address) -> Bool {
  start < @top and @edges[chunk_of(start)].has(bit_of(start))
}

pub inline fn FreedBlocks.add(edit self, span: Span, chunk_size: Size) {
  chunk = chunk_of(span.start)
  if chunk >= @edges.size or @edges[chunk].size != chunk_size / bytes_per_bit {
    @make_edges(chunk, chunk_size)
  }

  edit edges = @edges[chunk]
  edges.add(bit_of(span.start))
  edges.add(bit_of(span.end) - 1)
  @top = max(@top, span.end)
  @bytes += span.size()
}

// A tree of another size is empty, since only spare chunks change places.
fn FreedBlocks.make_edges(edit self, chunk: Size, chunk_size: Size) {
  @edges.grow_to(chunk + 1, no_bits)
  @edges[chunk] = BitTree.new(chunk_size / bytes_per_bit)
}

// The lowest block at this address or above. The address can't be inside one.
pub fn FreedBlocks.first_from(self, floor: Address) -> Span? {
  if floor >= @top { return none }

  for chunk in chunk_of(floor)..chunk_of(@top) + 1 {
    edges = @edges[chunk]
    first = edges.first_from(bit_of(max(floor, chunk_start(chunk)))) else continue
    last = edges.first_from(first + 1) else panic("a freed block has an end")
    return Span { start: address_of(chunk, first), end: address_of(chunk, last + 1) }
  }

  none
}

pub fn FreedBlocks.bytes_below(self, floor: Address) -> Int {
  var bytes = @bytes, next: Address = floor
  while @first_from(next) is some(span) {
    bytes -= span.size()
    next = span.end
  }

  bytes
}

// Forgets the blocks at this address and above.
pub inline fn FreedBlocks.drop_from(edit self, floor: Address) {
  if floor < @top { @drain_from(floor) }
}

fn FreedBlocks.drain_from(edit self, floor: Address) {
  var next: Address = floor
  while @first_from(next) is some(span) {
    @remove(span)
    next = span.end
  }

  @top = if @bytes == 0 { 0 } else { floor }
}

fn FreedBlocks.remove(edit self, span: Span) {
  edit edges = @edges[chunk_of(span.start)]
  edges.remove(bit_of(span.start))
  edges.remove(bit_of(span.end) - 1)
  @bytes -= span.size()
}

fn bit_of(address: Address) -> Size { offset_of(address) / bytes_per_bit }

fn address_of(chunk: ChunkNumber, bit: Size) -> Address { chunk_start(chunk) + bit * bytes_per_bit }
