fn small_arena() -> Arena { Arena.new(Options { first_chunk_size: 256 }) }

test "blocks are laid one after another, on multiples of eight bytes" {
  var arena = small_arena()
  blocks = [3, 8, 0, 9, 1].map(size => arena.allocate(size))
  expect blocks.map(block => block.start) == [0, 8, 16, 24, 40]
  expect blocks.map(block => arena.bytes(block).size) == [3, 8, 0, 9, 1]
}

test "a block can be changed in place, and its neighbor isn't" {
  var arena = small_arena()
  first = arena.store("Elm Road")
  second = arena.store("Oak Lane")
  arena.bytes(first)[..3].copy_from("Ash")
  expect arena.bytes(first) == "Ash Road".bytes and arena.bytes(second) == "Oak Lane".bytes
}

test "a chunk is filled to its last byte before another is taken" {
  var arena = small_arena()
  first = arena.store("Elm Road")
  _ = arena.allocate(248)
  expect arena.memory.count() == 1
  _ = arena.allocate(1)
  expect arena.memory.count() == 2 and arena.bytes(first) == "Elm Road".bytes
}

test "a block can be larger than any chunk so far" {
  var arena = small_arena()
  block = arena.allocate(100_001)
  expect arena.bytes(block).size == 100_001
}
