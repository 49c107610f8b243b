// Examples of `trim`, through the calls that a planner has.

import arena { Arena, Block, Gone, Options, Stats }

fn extent(routes: Arena) -> (Int, Int) { (routes.stats().chunks, routes.stats().capacity) }

fn live_and_holes(routes: Arena) -> (Int, Int) {
  (routes.stats().live_bytes, routes.stats().hole_bytes)
}

// It starts with its number, so no two are alike.
fn route(size: Int, number: Int) -> List<u8> {
  var stops = List.filled_by(size, at => u8((number + at) % 251))
  stops.store_le64(0, u64(number))
  stops
}

fn small_arena(recycle_after: Int) -> Arena {
  Arena.new(Options { id: 0, first_chunk_size: 64, recycle_after })
}

// Each of the three fills a chunk, and the second has been freed.
fn three_chunks(edit routes: Arena) -> List<Block> {
  blocks = [64, 64, 128].map(size => routes.store(route(size, routes.stats().live_bytes)))
  routes.free(blocks[1])
  blocks
}

test "the chunks of a discarded trial go, and later ones double what's left" {
  var routes = Arena.new(Options { id: 0 })
  depot = routes.store("Depot")
  mark = routes.mark()
  for _ in 0..10_000 { _ = routes.allocate(64) }
  routes.rewind(mark)
  expect routes.trim() == 1_032_192
  expect extent(routes) == (1, 16_384) and routes.stats().live_bytes == 8
  expect routes.bytes(depot) == "Depot".bytes
  expect routes.trim() == 0

  for _ in 0..300 { _ = routes.allocate(64) }
  expect routes.mode() == :bumping and routes.stats().mode_changes == 0
  expect extent(routes) == (2, 32_768)
}

test "the chunks of a kept plan stay" {
  var routes = Arena.new(Options { id: 0 })
  mark = routes.mark()
  for number in 0..5000 { _ = routes.store(route(64, number)) }
  var plan = List.filled_by(5000, number => routes.store(route(64, 5000 + number)))
  routes.keep(mark, edit plan)
  expect routes.trim() == 524_288
  expect extent(routes) == (6, 524_288) and routes.stats().live_bytes == 320_000
  for number, block in plan { expect routes.bytes(block) == route(64, 5000 + number) }
}

test "a chunk between two others goes while recycling" {
  var routes = small_arena(recycle_after: 8)
  blocks = three_chunks(edit routes)
  expect routes.trim() == 64
  expect routes.stats() == Stats {
    mode: :recycling,
    mode_changes: 1,
    live_bytes: 192,
    hole_bytes: 0,
    chunks: 2,
    capacity: 192,
  }

  expect routes.bytes(blocks[0]) == route(64, 0) and routes.bytes(blocks[2]) == route(128, 128)

  _ = routes.allocate(8)
  expect extent(routes) == (3, 216) and routes.stats().hole_bytes == 16
  expect routes.bytes(blocks[1]) fails Gone {}
}

test "what was freed in a chunk that has gone still counts toward the threshold" {
  var routes = small_arena(recycle_after: 128)
  blocks = three_chunks(edit routes)
  expect routes.trim() == 64
  expect routes.mode() == :bumping and extent(routes) == (2, 192)
  expect live_and_holes(routes) == (192, 64)

  routes.free(blocks[0])
  expect routes.mode() == :recycling
  expect routes.trim() == 0 and live_and_holes(routes) == (128, 64)
}

test "an empty block holds its chunk, and the cursor's own chunk can go" {
  var routes = Arena.new(Options { id: 0, first_chunk_size: 64 })
  _ = routes.store(route(64, 0))
  empty = routes.store("")
  expect routes.trim() == 0
  routes.free(empty)
  expect routes.trim() == 64 and routes.stats().chunks == 1

  oak = routes.store("Oak")
  expect routes.bytes(oak) == "Oak".bytes and routes.mode() == :bumping
  expect extent(routes) == (2, 128) and live_and_holes(routes) == (72, 8)

  // "Oak" has the address that the empty block had.
  expect routes.free(empty) fails Gone {}
}

test "a growing route leaves no trail, in either mode" {
  var routes = Arena.new(Options { id: 0, recycle_after: each(65_536, Int.max_value()) })
  stops = route(1 << 20, 1)
  var longest = routes.store(stops[..1024])
  for size in 2048..=stops.size by 1024 {
    routes.free(replace(edit longest, routes.store(stops[..size])))
    _ = routes.trim()
  }

  expect routes.bytes(longest) == stops and routes.stats().chunks == 2
  if routes.mode() is :recycling { expect routes.stats().capacity == 1_064_960 }
}

test "a rewind into a chunk that has gone leaves just what was freed before the mark" {
  var routes = small_arena(recycle_after: 1000)
  depot = routes.store(route(64, 0))
  older = routes.allocate(24)
  mark = routes.mark()
  newer = routes.allocate(16)
  later = routes.allocate(128)
  for block in [older, newer] { routes.free(block) }
  expect routes.trim() == 64 and live_and_holes(routes) == (192, 40)

  routes.rewind(mark)
  expect not routes.has(later) and extent(routes) == (2, 192) and live_and_holes(routes) == (64, 24)
  _ = routes.store("Oak")
  expect extent(routes) == (2, 192) and routes.bytes(depot) == route(64, 0)
}

test "a chunk with a reused number still holds the newest blocks" {
  var routes = small_arena(recycle_after: 1000)
  blocks = three_chunks(edit routes)
  _ = routes.trim()
  mark = routes.mark()
  trial = [8, 16].map(size => routes.store(route(size, size)))
  var kept = [trial[1], blocks[2]]
  routes.keep(mark, edit kept)
  expect routes.bytes(kept[0]) == route(16, 16) and kept[1] == blocks[2]

  routes.rewind(mark)
  expect not routes.has(kept[0]) and routes.bytes(blocks[2]) == route(128, 128)
}
