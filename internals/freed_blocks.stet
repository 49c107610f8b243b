// The blocks below the cursor that were bumped, and then freed individually.

import bitset { BitSet }
import ./chunks { Address, Span, chunk_of, granule, offset_of }

pub type FreedBlocks {
  // The highest is on top, since those are the ones that a rewind takes.
  spans: Heap<Span>,
  // For each chunk, the granules at which one of those spans starts.
  starts: List<BitSet>,
  pub readonly bytes: Int,
}

pub fn FreedBlocks.new() -> FreedBlocks { FreedBlocks { spans: Heap(), starts: [], bytes: 0 } }

pub inline fn FreedBlocks.has(self, start: Address) -> Bool {
  @starts.get(chunk_of(start)) is some(starts) and starts.has(granule_of(start))
}

pub fn FreedBlocks.unordered(self) -> [Span] { @spans.unordered() }

pub fn FreedBlocks.add(edit self, span: Span) {
  @starts.grow_to(chunk_of(span.start) + 1, BitSet.new())
  @starts[chunk_of(span.start)].add(granule_of(span.start))
  @spans.push(span, is_higher)
  @bytes += span.size()
}

// Removes the highest block, if it's at this address or above.
pub fn FreedBlocks.pop_from(edit self, floor: Address) -> Span? {
  if (try @spans.peek()).start < floor { return none }
  span = try @spans.pop(is_higher)
  @starts[chunk_of(span.start)].remove(granule_of(span.start))
  @bytes -= span.size()
  span
}

fn granule_of(address: Address) -> Int { offset_of(address) / granule }

fn is_higher(a: Span, b: Span) -> Bool { a.start > b.start }
