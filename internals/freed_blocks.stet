// The blocks below the cursor that were bumped, and then freed individually.
//
// Each chunk has a bit for every four bytes, which is set for the first four and the last four
// bytes of such a block. Read upward, the set bits are therefore a start, an end, a start and so
// on.

import ./bit_tree { BitTree, no_bits }
import ./chunks { Address, Span, chunk_of, chunk_start, offset_of }

const bytes_per_bit = 4

pub type FreedBlocks {
  edges: List<BitTree> = [],
  // No freed block ends above this, which spares the bits while nothing new has been freed.
  top: Address = 0,
  pub readonly bytes: Int = 0,
}

pub fn FreedBlocks.new() -> FreedBlocks { FreedBlocks {} }

// The address has to be the start of a bumped block.
pub inline fn FreedBlocks.has(self, start: Address) -> Bool {
  start < @top and @edges[chunk_of(start)].has(bit_of(start))
}

pub inline fn FreedBlocks.add(edit self, span: Span, chunk_size: Size) {
  chunk = chunk_of(span.start)
  if chunk >= @edges.size or @edges[chunk].size != chunk_size / bytes_per_bit {
    @make_edges(chunk, chunk_size)
  }

  edit edges = @edges[chunk]
  edges.add(bit_of(span.start))
  edges.add(bit_of(span.end) - 1)
  @top = max(@top, span.end)
  @bytes += span.size()
}

// A tree of another size is empty, since only spare chunks change places.
fn FreedBlocks.make_edges(edit self, chunk: Size, chunk_size: Size) {
  @edges.grow_to(chunk + 1, no_bits)
  @edges[chunk] = BitTree.new(chunk_size / bytes_per_bit)
}

// Visits the blocks at this address and above, lowest first. The address can't be inside one.
pub inline fn FreedBlocks.each_from(self, floor: Address, visit: fn(Span)) {
  if floor >= @top { return }

  var start: Address? = none
  for chunk in chunk_of(floor)..=chunk_of(@top) {
    @edges[chunk].each_from(first_bit(chunk, floor), bit => {
      address = chunk_start(chunk) + bit * bytes_per_bit
      if start.take() is some(start_address) {
        visit(Span { start: start_address, end: address + bytes_per_bit })
      } else {
        start = address
      }
    })
  }
}

pub fn FreedBlocks.bytes_below(self, floor: Address) -> Int {
  var bytes = @bytes
  @each_from(floor, span => { bytes -= span.size() })
  bytes
}

// Forgets the blocks at this address and above.
pub inline fn FreedBlocks.drop_from(edit self, floor: Address) {
  if floor < @top { @drain_from(floor) }
}

fn FreedBlocks.drain_from(edit self, floor: Address) {
  var start: Size? = none, bits = 0
  for chunk in chunk_of(floor)..=chunk_of(@top) {
    @edges[chunk].drain_from(first_bit(chunk, floor), bit => {
      if start.take() is some(start_bit) { bits += bit + 1 - start_bit } else { start = bit }
    })
  }

  @bytes -= bits * bytes_per_bit
  @top = if @bytes == 0 { 0 } else { floor }
}

// The first of a chunk's bits that isn't below the floor.
fn first_bit(chunk: Size, floor: Address) -> Size { bit_of(max(floor, chunk_start(chunk))) }

fn bit_of(address: Address) -> Size { offset_of(address) / bytes_per_bit }
