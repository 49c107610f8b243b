fn piece(index: Int) -> Span { Span { start: index * 8, end: index * 8 + 8 } }

test "pieces merge into one hole, in whatever order they're freed" {
  var memory = Chunks.new(32), holes = Holes.new(), pieces: List<Int> = [0, 1, 2, 3]
  while not pieces.is_empty() {
    expect holes.carve(edit memory, 32) is none
    holes.add(edit memory, piece(pieces.remove(each(0..pieces.size))))
  }

  expect holes.carve(edit memory, 32) == 0
  expect holes.bytes() == 0
}

test "what's left of a hole still merges on both sides" {
  var memory = Chunks.new(32), holes = Holes.new()
  holes.add(edit memory, Span { start: 0, end: 24 })
  expect holes.carve(edit memory, 8) == 0
  holes.add(edit memory, piece(3))
  expect holes.carve(edit memory, 8) == 8
  holes.add(edit memory, piece(1))
  expect holes.carve(edit memory, 24) == 8
}

test "a block whose bytes look like a hole's id isn't merged or changed" {
  var memory = Chunks.new(64), holes = Holes.new()
  lookalike = u32(each(0..4))
  for at in 0..64 by 4 { memory.chunk_at(0).store_le32(at, lookalike) }
  for index in [1, 5, 3] { holes.add(edit memory, piece(index)) }
  expect holes.carve(edit memory, 16) is none
  for at in [0, 4, 16, 20, 32, 36, 48, 52] { expect memory.chunk_at(0).le32(at) == lookalike }
}

test "holes in different chunks aren't merged" {
  var memory = Chunks.new(32), holes = Holes.new()
  second = memory.open(32)
  holes.add(edit memory, Span { start: 0, end: 32 })
  holes.add(edit memory, second)
  expect holes.carve(edit memory, 40) is none
  expect holes.bytes() == 64
}
