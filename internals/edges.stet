// A set of addresses that are multiples of four, kept as a tree of bits for each chunk.

import ./bit_tree { BitTree, no_bits }
import ./chunks {
  Address, BlockSize, ChunkNumber, chunk_of, chunk_start, max_chunk_size, max_chunks, offset_of,
}
import ./damage { damaged }

pub const edge_size = 4

pub type Edges { trees: List<BitTree> = [] }
  claim @trees.size <= max_chunks
  claim every chunk in 0..@trees.size, bit: Size {
    if @trees[chunk].has(bit) { bit < @trees[chunk].size }
  }
  claim every tree in @trees { tree.size * edge_size <= max_chunk_size }

pub fn Edges.new() -> Edges {
  claim every address: Address { not result.holds(address) }

  Edges {}
}

pub inline fn Edges.has(self, address: Address) -> Bool {
  claim if address % edge_size == 0 { result == @holds(address) }

  @trees.get(chunk_of(address)) is some(tree) and tree.has(bit_of(address))
}

// The size of chunk that this one's tree was made for, or 0 if it has none.
pub inline fn Edges.room_in(self, chunk: ChunkNumber) -> Int {
  if @trees.get(chunk) is some(tree) { tree.size * edge_size } else { 0 }
}

// Gives a chunk an empty tree.
pub fn Edges.make_room(edit self, chunk: ChunkNumber, chunk_size: BlockSize) {
  claim if chunk_size % edge_size == 0 { @room_in(chunk) == chunk_size }
  claim every other: ChunkNumber {
    other == chunk or @room_in(other) == (old self).room_in(other)
  }

  claim every address: Address {
    @holds(address) == ((old self).holds(address) and chunk_of(address) != chunk)
  }

  @trees.grow_to(chunk + 1, no_bits)
  @trees[chunk] = BitTree.new(chunk_size / edge_size)
}

pub inline fn Edges.add(edit self, address: Address) {
  claim if offset_of(address) < (old self).room_in(chunk_of(address)) { damaged never called }
  claim @has_rooms_of(old self)
  claim if address % edge_size == 0 {
    every other: Address {
      @holds(other) == ((old self).holds(other) or other == address)
    }
  }

  @tree_for(address).add(bit_of(address))
}

pub inline fn Edges.remove(edit self, address: Address) {
  claim if (old self).holds(address) { damaged never called }
  claim @has_rooms_of(old self)
  claim if address % edge_size == 0 {
    every other: Address {
      @holds(other) == ((old self).holds(other) and other != address)
    }
  }

  @tree_for(address).remove(bit_of(address))
}

fn Edges.tree_for(self, address: Address) -> edit BitTree {
  edit tree = @trees.get(chunk_of(address)) else damaged()
  if bit_of(address) >= tree.size { damaged() }
  tree
}

// The lowest member that isn't below the floor.
pub inline fn Edges.first_from(self, floor: Address) -> Address? {
  claim if result is some(found) {
    found > floor - edge_size and @holds(found) and offset_of(found) < max_chunk_size
  }

  claim every other: Address {
    if other >= floor and @holds(other) { result is some(found) and found <= other }
  }

  for chunk in chunk_of(floor)..@trees.size {
    invariant every other: Address {
      if other >= floor and @holds(other) { chunk_of(other) >= chunk }
    }

    bit = @trees[chunk].first_from(bit_of(max(floor, chunk_start(chunk)))) else continue
    return chunk_start(chunk) + bit * edge_size
  }

  none
}

fn bit_of(address: Address) -> Size { offset_of(address) / edge_size }

pub spec fn Edges.holds(self, address: Address) -> Bool {
  opaque

  address % edge_size == 0
    and chunk_of(address) < @trees.size
    and @trees[chunk_of(address)].has(bit_of(address))
}

pub spec fn Edges.has_rooms_of(self, other: Edges) -> Bool {
  every chunk: ChunkNumber { @room_in(chunk) == other.room_in(chunk) }
}
