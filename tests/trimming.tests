// Examples of `trim`, through the calls that a planner has.

import arena { Arena, Block, Gone, Mark, Options, Stats, chunk_and_offset }
import random
import /test/helpers { extent, live_and_holes, pattern }

// Each of the three fills a chunk, if the first has 64 bytes. The second has been freed.
fn three_chunks(edit routes: Arena) -> List<Block> {
  blocks = [64, 64, 128].map(size => routes.store(pattern(size, routes.stats().live_bytes)))
  routes.free(blocks[1])
  blocks
}

test "the chunks of a discarded trial go, and later ones double what's left" {
  var routes = Arena.new(Options { id: 0 })
  depot = routes.store("Depot")
  mark = routes.mark()
  for _ in 0..10_000 { _ = routes.allocate(64) }
  routes.rewind(mark)
  expect routes.trim() == 1_032_192
  expect extent(routes) == (1, 16_384) and routes.stats().live_bytes == 8
  expect routes.bytes(depot) == "Depot".bytes
  expect routes.trim() == 0

  for _ in 0..300 { _ = routes.allocate(64) }
  expect routes.mode() == :bumping and routes.stats().mode_changes == 0
  expect extent(routes) == (2, 32_768)
}

test "the chunks of a kept plan stay" {
  var routes = Arena.new(Options { id: 0 })
  mark = routes.mark()
  for number in 0..5000 { _ = routes.store(pattern(64, number)) }
  var plan = List.filled_by(5000, number => routes.store(pattern(64, 5000 + number)))
  routes.keep(mark, edit plan)
  expect routes.trim() == 524_288
  expect extent(routes) == (6, 524_288) and routes.stats().live_bytes == 320_000
  for number, block in plan { expect routes.bytes(block) == pattern(64, 5000 + number) }
}

test "a chunk between two others goes while recycling" {
  var routes = Arena.new(Options { id: 0, first_chunk_size: 64, recycle_after: 8 })
  blocks = three_chunks(edit routes)
  expect routes.trim() == 64
  expect routes.stats() == Stats {
    mode: :recycling,
    mode_changes: 1,
    live_bytes: 192,
    hole_bytes: 0,
    chunks: 2,
    capacity: 192,
  }

  expect routes.bytes(blocks[0]) == pattern(64, 0) and routes.bytes(blocks[2]) == pattern(128, 128)

  _ = routes.allocate(8)
  expect extent(routes) == (3, 216) and routes.stats().hole_bytes == 16
  expect routes.bytes(blocks[1]) fails Gone {}
}

test "what was freed in a chunk that has gone still counts toward the threshold" {
  var routes = Arena.new(Options { id: 0, first_chunk_size: 64, recycle_after: 128 })
  blocks = three_chunks(edit routes)
  expect routes.trim() == 64
  expect routes.mode() == :bumping and extent(routes) == (2, 192)
  expect live_and_holes(routes) == (192, 64)

  routes.free(blocks[0])
  expect routes.mode() == :recycling
  expect routes.trim() == 0 and live_and_holes(routes) == (128, 64)
}

test "an empty block holds its chunk, and the cursor's own chunk can go" {
  var routes = Arena.new(Options { id: 0, first_chunk_size: 64 })
  _ = routes.store(pattern(64, 0))
  empty = routes.store("")
  expect routes.trim() == 0
  routes.free(empty)
  expect routes.trim() == 64 and routes.stats().chunks == 1

  oak = routes.store("Oak")
  expect routes.bytes(oak) == "Oak".bytes and routes.mode() == :bumping
  expect extent(routes) == (2, 128) and live_and_holes(routes) == (72, 8)

  // "Oak" has the address that the empty block had.
  expect routes.free(empty) fails Gone {}
}

test "a growing route leaves no trail, in either mode" {
  var routes = Arena.new(Options { id: 0, recycle_after: each(65_536, Int.max_value()) })
  stops = pattern(1 << 20, 1)
  var longest = routes.store(stops[..1024])
  for size in 2048..=stops.size by 1024 {
    routes.free(replace(edit longest, routes.store(stops[..size])))
    _ = routes.trim()
  }

  expect routes.bytes(longest) == stops and routes.stats().chunks == 2
  if routes.mode() is :recycling { expect routes.stats().capacity == 1_064_960 }
}

test "a rewind into a chunk that has gone leaves just what was freed before the mark" {
  var routes = Arena.new(Options { id: 0, first_chunk_size: 64, recycle_after: 1000 })
  depot = routes.store(pattern(64, 0))
  older = routes.allocate(24)
  mark = routes.mark()
  newer = routes.allocate(16)
  later = routes.allocate(128)
  for block in [older, newer] { routes.free(block) }
  expect routes.trim() == 64 and live_and_holes(routes) == (192, 40)

  routes.rewind(mark)
  expect not routes.has(later) and extent(routes) == (2, 192) and live_and_holes(routes) == (64, 24)
  _ = routes.store("Oak")
  expect extent(routes) == (2, 192) and routes.bytes(depot) == pattern(64, 0)
}

test "a chunk with a reused number still holds the newest blocks" {
  var routes = Arena.new(Options { id: 0, first_chunk_size: 64, recycle_after: 1000 })
  blocks = three_chunks(edit routes)
  _ = routes.trim()
  mark = routes.mark()
  trial = [8, 16].map(size => routes.store(pattern(size, size)))
  var kept = [trial[1], blocks[2]]
  routes.keep(mark, edit kept)
  expect routes.bytes(kept[0]) == pattern(16, 16) and kept[1] == blocks[2]

  routes.rewind(mark)
  expect not routes.has(kept[0]) and routes.bytes(blocks[2]) == pattern(128, 128)
}

test "once the cursor's chunk has gone, only a rewind takes it back to the first chunk" {
  var routes = Arena.new(Options { id: 0 })
  _ = routes.store("Depot")
  mark = routes.mark()
  routes.free(routes.allocate(20_000))
  expect routes.trim() == 20_000
  _ = routes.store("Oak")
  expect routes.mode() == :bumping and extent(routes) == (2, 32_768)
  expect live_and_holes(routes) == (16, 20_000)

  routes.rewind(mark)
  expect routes.trim() == 16_384
  _ = routes.store("Oak")
  expect routes.stats().chunks == 1 and live_and_holes(routes) == (16, 0)
}

test "a winner holds its chunk while recycling, and slides out of it while bumping" {
  var routes = Arena.new(Options { id: 0, first_chunk_size: 64, recycle_after: 8 })
  is_recycling = each(false, true)
  if is_recycling { routes.free(routes.allocate(8)) }
  mark = routes.mark()
  for number, size in [64, 8, 16] { _ = routes.store(pattern(size, number)) }
  var kept = [routes.store(pattern(16, 3))]
  routes.keep(mark, edit kept)
  if is_recycling {
    expect routes.trim() == 24 and extent(routes) == (2, 80) and live_and_holes(routes) == (16, 64)
  } else {
    expect routes.trim() == 64 and extent(routes) == (1, 64) and live_and_holes(routes) == (16, 0)
  }

  expect routes.bytes(kept[0]) == pattern(16, 3)
}

test "a kept plan holds a scratch block's chunk just if it overflows the first" {
  var routes = Arena.new(Options { id: 0 })
  mark = routes.mark()
  routes.bytes(routes.allocate(1 << 20)).fill(1)
  var plan = List.filled_by(each(256, 257), number => routes.store(pattern(64, number)))
  routes.keep(mark, edit plan)
  if plan.size == 256 {
    expect routes.trim() == 2_113_536 and routes.stats().chunks == 1
  } else {
    expect routes.trim() == 1_064_960 and extent(routes) == (2, 1_064_960)
    expect routes.stats().live_bytes == 16_448
  }
}

// Two arenas get the same calls, but only the second is trimmed. Each block has a handle in both.
unique type Twins { arenas: List<Arena>, blocks: List<([Block; 2], Int)> = [], count: Int = 0 }

fn Twins.allocate(edit self, size: Int) {
  pair = [@arenas[0].allocate(size), @arenas[1].allocate(size)]
  expect chunk_and_offset(@arenas[0], pair[0]) == chunk_and_offset(@arenas[1], pair[1])

  // Its ends could be mistaken for the ids of holes.
  @count += 1
  for at in [0, size - 4] { @arenas[1].bytes(pair[1]).store_le32(at, u32(@count)) }
  @blocks.push((pair, @count))
}

fn Twins.free(edit self, index: Int) {
  (pair, number) = @blocks.swap_remove(index)
  stops = @arenas[1].bytes(pair[1])
  expect stops.le32(0) == u32(number) and stops.le32(stops.size - 4) == u32(number)
  for twin, block in pair { @arenas[twin].free(block) }
}

// There are enough holes for them to get new ids, and many are alike, both small and large.
test "a trim that returns 0 makes no difference to any later block" (seed: u32) {
  set_time_limit(120s)
  var rng = random.new(seed)
  options = Options { id: 0, first_chunk_size: 8 << 20, recycle_after: 8 }
  var twins = Twins { arenas: [Arena.new(options), Arena.new(options)] }
  var marks = List<[Mark; 2]>()
  twins.allocate(8)
  twins.free(0)
  for goal in [24_000, 2000, 6000, 0] {
    marks.push([twins.arenas[0].mark(), twins.arenas[1].mark()])
    while twins.blocks.size != goal {
      grows = twins.blocks.size < goal
      if twins.blocks.is_empty() or rng.chance(if grows { 0.98 } else { 0.1 }) {
        twins.allocate(if rng.chance(0.003) { 32_768 } else { 8 + 8 * rng.below(2) })
      } else {
        twins.free(rng.below(twins.blocks.size))
      }

      if rng.chance(0.01) { expect twins.arenas[1].trim() == 0 }
    }

    if rng.chance(0.3) {
      for twin, mark in marks[rng.below(marks.size)] { twins.arenas[twin].rewind(mark) }
      for (pair, _) in twins.blocks {
        expect twins.arenas[0].has(pair[0]) == twins.arenas[1].has(pair[1])
      }

      twins.blocks.retain(((pair, _)) => twins.arenas[0].has(pair[0]))
    }

    expect twins.arenas[0].stats() == twins.arenas[1].stats()
  }
}
