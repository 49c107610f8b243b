// A set of addresses that are multiples of four, kept as a tree of bits for each chunk.

import ./bit_tree { BitTree, no_bits }
import ./chunks {
  Address, ChunkNumber, ChunkSize, chunk_of, chunk_start, max_chunk_size, max_chunks, offset_of,
}
import ./damage { damaged }

pub const edge_size = 4

// The trees from `used` on are empty. They're kept for reuse, but searches needn't visit them.
pub type Edges { trees: List<BitTree> = [], used: Size = 0 }
  claim @used <= @trees.size <= max_chunks
  claim every chunk in 0..@trees.size, bit: Size {
    if @trees[chunk].has(bit) { chunk < @used and bit < @trees[chunk].size }
  }
  claim every tree in @trees { tree.size * edge_size <= max_chunk_size }

pub fn Edges.new() -> Edges {
  claim every address: Address { not result.holds(address) }

  Edges {}
}

pub inline fn Edges.has(self, address: Address) -> Bool {
  claim if address % edge_size == 0 { result == @holds(address) }

  @trees.get(chunk_of(address)) is some(tree) and tree.has(bit_of(address))
}

// The size of chunk that this one's tree was made for, or 0 if it has none.
pub inline fn Edges.room_in(self, chunk: ChunkNumber) -> Int {
  if @trees.get(chunk) is some(tree) { tree.size * edge_size } else { 0 }
}

// Gives a chunk an empty tree.
pub fn Edges.make_room(edit self, chunk: ChunkNumber, chunk_size: ChunkSize) {
  claim if chunk_size % edge_size == 0 { @room_in(chunk) == chunk_size }
  claim every other: ChunkNumber {
    other == chunk or @room_in(other) == (old self).room_in(other)
  }

  claim every address: Address {
    @holds(address) == ((old self).holds(address) and chunk_of(address) != chunk)
  }

  @trees.grow_to(chunk + 1, no_bits)
  @trees[chunk] = BitTree.new(chunk_size / edge_size)
}

pub inline fn Edges.add(edit self, address: Address) {
  claim if offset_of(address) < (old self).room_in(chunk_of(address)) { damaged never called }
  claim @has_rooms_of(old self)
  claim if address % edge_size == 0 {
    every other: Address {
      @holds(other) == ((old self).holds(other) or other == address)
    }
  }

  @used = max(@used, chunk_of(address) + 1)
  edit tree = @trees.get(chunk_of(address)) else damaged()
  if bit_of(address) >= tree.size { damaged() }
  tree.add(bit_of(address))
}

pub fn Edges.remove_from(edit self, floor: Address) {
  claim @has_rooms_of(old self)
  claim if floor % edge_size == 0 {
    every address: Address {
      @holds(address) == ((old self).holds(address) and address < floor)
    }
  }

  for chunk in chunk_of(floor)..@used {
    // The earlier chunks have lost their members from the floor upward, and nothing else.
    invariant @trees.size == old @trees.size
    invariant every other in 0..@trees.size { @trees[other].size == (old @trees)[other].size }
    invariant every other in 0..@trees.size, bit: Size {
      is_removed = other < chunk
        and (other > chunk_of(floor) or other == chunk_of(floor) and bit >= bit_of(floor))
      @trees[other].has(bit) == ((old @trees)[other].has(bit) and not is_removed)
    }

    @trees[chunk].remove_from(if chunk == chunk_of(floor) { bit_of(floor) } else { 0 })
  }

  @used = min(@used, chunk_of(floor) + 1)
}

// The lowest member that isn't below the floor.
pub inline fn Edges.first_from(self, floor: Address) -> Address? {
  claim if result is some(found) {
    found > floor - edge_size and @holds(found) and offset_of(found) < max_chunk_size
  }

  claim every other: Address {
    if other >= floor and @holds(other) { result is some(found) and found <= other }
  }

  @first_in_chunk(floor) else @first_after_chunk(chunk_of(floor))
}

inline fn Edges.first_in_chunk(self, floor: Address) -> Address? {
  claim if result is some(found) {
    found > floor - edge_size
      and @holds(found)
      and offset_of(found) < max_chunk_size
      and chunk_of(found) == chunk_of(floor)
  }

  claim every other: Address {
    if other >= floor and chunk_of(other) == chunk_of(floor) and @holds(other) {
      result is some(found) and found <= other
    }
  }

  bit = try (try @trees.get(chunk_of(floor))).first_from(bit_of(floor))
  chunk_start(chunk_of(floor)) + bit * edge_size
}

fn Edges.first_after_chunk(self, passed: ChunkNumber) -> Address? {
  claim if result is some(found) {
    chunk_of(found) > passed and @holds(found) and offset_of(found) < max_chunk_size
  }

  claim every other: Address {
    if chunk_of(other) > passed and @holds(other) { result is some(found) and found <= other }
  }

  for chunk in passed + 1..@used {
    // The chunks so far were empty.
    invariant every other: Address { not (passed < chunk_of(other) < chunk and @holds(other)) }

    if @first_in_chunk(chunk_start(chunk)) is some(found) { return found }
  }

  none
}

fn bit_of(address: Address) -> Size { offset_of(address) / edge_size }

pub spec fn Edges.holds(self, address: Address) -> Bool {
  opaque

  address % edge_size == 0
    and chunk_of(address) < @trees.size
    and @trees[chunk_of(address)].has(bit_of(address))
}

pub spec fn Edges.has_rooms_of(self, other: Edges) -> Bool {
  every chunk: ChunkNumber { @room_in(chunk) == other.room_in(chunk) }
}
