pub fn total_size(holes: Holes) -> Int {
  size_lists.total_size(holes.lists) - holes.lists.span(holes.open).size() + holes.rest.size()
}

fn piece(index: Int) -> Span { Span { start: index * 8, end: index * 8 + 8 } }

test "pieces merge into one hole, in whatever order they're freed" {
  var memory = Chunks.new(32), holes = Holes.new(), pieces: List<Int> = [0, 1, 2, 3]
  while not pieces.is_empty() {
    expect holes.carve(edit memory, 32) is none
    holes.add(edit memory, piece(pieces.remove(each(0..pieces.size))))
  }

  expect holes.carve(edit memory, 32) == 0
  expect total_size(holes) == 0
}

test "what's left of a hole still merges on both sides" {
  var memory = Chunks.new(32), holes = Holes.new()
  holes.add(edit memory, Span { start: 0, end: 24 })
  expect holes.carve(edit memory, 8) == 0
  holes.add(edit memory, piece(3))
  expect holes.carve(edit memory, 8) == 8
  holes.add(edit memory, piece(1))
  expect holes.carve(edit memory, 24) == 8
}

test "a block whose bytes look like a hole's id isn't merged or changed" {
  var memory = Chunks.new(64), holes = Holes.new()
  lookalike = u32(each(0..4))
  for at in 0..64 by 4 { memory.chunk_at(0).store_le32(at, lookalike) }
  for index in [1, 5, 3] { holes.add(edit memory, piece(index)) }
  expect holes.carve(edit memory, 16) is none
  for at in [0, 4, 16, 20, 32, 36, 48, 52] { expect memory.chunk_at(0).le32(at) == lookalike }
}

test "holes in different chunks aren't merged" {
  var memory = Chunks.new(32), holes = Holes.new()
  second = memory.add(32, :double)
  holes.add(edit memory, Span { start: 0, end: 32 })
  holes.add(edit memory, second)
  expect holes.carve(edit memory, 40) is none
  expect total_size(holes) == 64
}

test "a hole that's carved and freed whole still merges on both sides, whatever was written in it" {
  var memory = Chunks.new(32), holes = Holes.new()
  holes.add(edit memory, Span { start: 8, end: 24 })
  count = each(1, 2)
  for index in 1..=count { expect holes.carve(edit memory, 8) == piece(index).start }
  memory.bytes(8, count * 8).fill(255)
  for index in reverse 1..=count { holes.add_recent(edit memory, piece(index)) }

  for index in [0, 3] { holes.add(edit memory, piece(index)) }
  expect holes.carve(edit memory, 32) == 0
}

test "a hole that's carved and freed in part still merges with the block above it" {
  var memory = Chunks.new(32), holes = Holes.new()
  holes.add(edit memory, Span { start: 0, end: 24 })
  for index in 0..3 { expect holes.carve(edit memory, 8) == piece(index).start }
  memory.bytes(0, 24).fill(255)
  holes.add_recent(edit memory, Span { start: 8, end: 24 })

  holes.add(edit memory, piece(3))
  expect holes.carve(edit memory, 24) == 8
}

test "the open hole is passed over for a smaller one that fits" {
  var memory = Chunks.new(1 << 20), holes = Holes.new()
  small = each(16, 32_760, 32_768, 40_000)
  holes.add(edit memory, Span { start: 0, end: small })
  holes.add(edit memory, Span { start: 1 << 16, end: 1 << 20 })
  expect holes.carve(edit memory, small + 8) == 1 << 16
  expect holes.carve(edit memory, 8) == 0
}
