// The order in which the cursor goes through the chunks. A block's address has its chunk's number,
// so that never changes. What changes is the chunk's *rank*, which is its place in this order.

import ./chunks { Address, ChunkNumber, chunk_of, chunk_start, max_chunks, offset_of }

pub type Rank = Int where 0 <= it < max_chunks

// Every number has a rank. Those that no chunk has come last.
pub type Order { numbers: [u8; max_chunks], pub readonly ranks: [u8; max_chunks] }
  claim every rank: Rank { @ranks[@numbers[rank]] == rank }
  claim every chunk: ChunkNumber { @numbers[@ranks[chunk]] == chunk }

const ascending = every_number()

fn every_number() -> [u8; max_chunks] {
  claim every rank: Rank { result[rank] == rank }

  var numbers = [u8(0); max_chunks]
  for rank in 0..max_chunks { numbers[rank] = u8(rank) }
  numbers
}

pub inline fn Order.new() -> Order {
  claim every chunk: ChunkNumber { result.rank_of(chunk) == chunk }

  Order { numbers: ascending, ranks: ascending }
}

pub inline fn Order.chunk_at(self, rank: Rank) -> ChunkNumber { @numbers[rank] }

pub inline fn Order.rank_of(self, chunk: ChunkNumber) -> Rank { @ranks[chunk] }

// What the address would be if the chunks were numbered by rank.
pub inline fn Order.key(self, address: Address) -> Address {
  chunk_start(@rank_of(chunk_of(address))) + offset_of(address)
}

// Moves a chunk back to a later rank, and those in between forward.
pub fn Order.demote(edit self, from: Rank, to: Rank) {
  proved require from <= to
  claim every chunk: ChunkNumber {
    rank = (old self).rank_of(chunk)
    @rank_of(chunk) == if rank == from { to } else if from < rank <= to { rank - 1 } else { rank }
  }

  for reached in from..to { @swap(reached, reached + 1) }
}

pub fn Order.swap(edit self, one: Rank, other: Rank) {
  claim every chunk: ChunkNumber {
    rank = (old self).rank_of(chunk)
    @rank_of(chunk) == if rank == one { other } else if rank == other { one } else { rank }
  }

  @numbers.swap(one, other)
  @ranks[@numbers[one]] = u8(one)
  @ranks[@numbers[other]] = u8(other)
}
