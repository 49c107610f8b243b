// Examples of `keep`, through the calls that a planner has.

import arena { Arena, Block, Gone, Mark, ModeChange, Options, Stats }
import sim
import tasks
import /test/helpers { live_and_holes, pattern }

// Returns the list as it is after the call, so that a test still has the old blocks.
fn keep(edit routes: Arena, mark: Mark, listed: [Block]) -> List<Block> {
  var blocks = copy listed
  routes.keep(mark, edit blocks)
  blocks
}

fn texts(routes: Arena, blocks: [Block]) -> List<Text> {
  blocks.map(block => routes.bytes(block).utf8_lossy())
}

fn store_patterns(edit routes: Arena, sizes: [Int]) -> List<Block> {
  List.filled_by(sizes.size, index => routes.store(pattern(sizes[index], index)))
}

// Keeps the blocks, and checks that each of those that come back has the right bytes.
fn keep_and_read(edit routes: Arena, mark: Mark, listed: [Block]) -> List<Block> {
  contents = listed.map(block => routes.bytes(block).list())
  kept = keep(edit routes, mark, listed)
  expect kept.map(block => routes.bytes(block).list()) == contents
  kept
}

test "a winner's successor has its bytes, and goes with the same mark" {
  var routes = Arena.new(Options { id: 0 })
  depot = routes.store("Depot")
  mark = routes.mark()
  trial = ["Elm", "Ash, Fir, School", "Oak"].map(name => routes.store(name))
  kept = keep(edit routes, mark, [trial[1]])
  expect kept[0].size == 16 and texts(routes, [kept[0], depot]) == ["Ash, Fir, School", "Depot"]
  expect not trial.any(block => routes.has(block))
  expect routes.mode() == :bumping and routes.stats().mode_changes == 0
  expect live_and_holes(routes) == (24, 0)

  routes.rewind(mark)
  expect not routes.has(kept[0]) and live_and_holes(routes) == (8, 0)
}

test "a list may be in any order, and have older blocks and repeats" {
  var routes = Arena.new(Options { id: 0 })
  depot = routes.store("Depot")
  mark = routes.mark()
  [elm, empty, _, oak] =
    ["Elm", "", "Fir", "Oak"].map(name => routes.store(name)) else panic("four")
  kept = keep(edit routes, mark, [oak, depot, elm, oak, empty])
  expect texts(routes, kept) == ["Oak", "Depot", "Elm", "Oak", ""]
  expect kept[1] == depot and kept[0] == kept[3] and live_and_holes(routes) == (32, 0)
  expect not routes.has(elm)  // Its bytes never moved.

  routes.free(kept[0])
  expect not routes.has(kept[3]) and live_and_holes(routes) == (24, 8)
}

test "a list with a block that's gone or foreign changes nothing" {
  var routes = Arena.new(Options { id: 0 }), other = Arena.new(Options { id: 1 })
  mark = routes.mark()
  [elm, ash, oak] = ["Elm", "Ash", "Oak"].map(name => routes.store(name)) else panic("three")
  routes.free(ash)
  for refused in [ash, other.store("Yew")] {
    var listed = [elm, refused]
    expect routes.keep(mark, edit listed) fails Gone {}
    expect listed == [elm, refused] and texts(routes, [elm, oak]) == ["Elm", "Oak"]
    expect live_and_holes(routes) == (16, 8)
  }

  expect keep(edit routes, mark, []).is_empty() and live_and_holes(routes) == (0, 0)
}

test "a successor is newer than every mark, and can be kept through an outer one" {
  var routes = Arena.new(Options { id: 0 })
  outer = routes.mark()
  elm = routes.store("Elm")
  inner = routes.mark()
  ash = routes.store("Ash")
  _ = routes.store("Oak")
  late = routes.mark()
  kept = keep(edit routes, inner, [elm, ash])
  routes.rewind(late)
  expect not routes.has(kept[1]) and routes.has(elm)

  yew = routes.store("Yew")
  successors = keep(edit routes, outer, [elm, yew])
  expect texts(routes, successors) == ["Elm", "Yew"] and not routes.has(elm)
  expect live_and_holes(routes) == (16, 0)
}

test "a mark that has been rewound past can be kept through" {
  var routes = Arena.new(Options { id: 0 })
  outer = routes.mark()
  _ = routes.allocate(100)
  inner = routes.mark()
  routes.rewind(outer)

  trial = store_patterns(edit routes, [8, 16])
  _ = keep_and_read(edit routes, inner, trial[1..])
  expect not trial.any(block => routes.has(block)) and live_and_holes(routes) == (16, 0)
}

test "a winner passes over a chunk that's too small, which is bumped through afterwards" {
  var routes = Arena.new(Options { id: 0, first_chunk_size: 32 })
  mark = routes.mark()
  trial = store_patterns(edit routes, [32, 32, 8, 40, 16])  // The chunks have 32, 32 and 64 bytes.
  _ = keep_and_read(edit routes, mark, trial[3..])
  _ = routes.allocate(32)
  expect routes.stats().chunks == 3 and live_and_holes(routes) == (88, 0)
}

test "winners that fill the holes of a recycling arena need no chunk" {
  var routes = Arena.new(Options { id: 0, first_chunk_size: 72, recycle_after: 8 })
  older = store_patterns(edit routes, [24, 8, 32, 8])
  for index in [0, 2] { routes.free(older[index]) }
  mark = routes.mark()
  trial = store_patterns(edit routes, [24, 16, 16])
  kept = keep_and_read(edit routes, mark, [trial[1], trial[2], trial[0]])
  for index in [1, 3] { expect routes.bytes(older[index]) == pattern(8, index) }
  expect not trial.any(block => routes.has(block))
  expect routes.mode() == :recycling and routes.stats().chunks == 1
  expect live_and_holes(routes) == (72, 0)

  _ = keep_and_read(edit routes, mark, kept[2..])
  expect live_and_holes(routes) == (40, 32)
}

test "bumped losers become holes around the winners, if the recycling goes on" {
  var routes = Arena.new(Options { id: 0, first_chunk_size: 128, recycle_after: 32 })
  scrap = routes.allocate(32)
  mark = routes.mark()
  trial = store_patterns(edit routes, [8, 16, 24, 16, 8, 24])
  routes.free(scrap)
  kept = keep_and_read(edit routes, mark, [trial[4], trial[1]])
  expect routes.mode() == :recycling and live_and_holes(routes) == (24, 104)

  for size in [40, 40, 24] { _ = routes.allocate(size) }
  expect routes.stats().chunks == 1 and routes.bytes(kept[1]) == pattern(16, 1)
  routes.rewind(mark)
  expect not kept.any(block => routes.has(block)) and live_and_holes(routes) == (0, 128)
}

test "a winner below the mark is bumped when keeping ends the recycling" {
  var routes = Arena.new(Options { id: 0, first_chunk_size: 64, recycle_after: 40 })
  older = store_patterns(edit routes, [16, 16])
  routes.free(older[0])
  mark = routes.mark()
  routes.free(routes.allocate(32))
  expect routes.mode() == :recycling
  trial = store_patterns(edit routes, [16, 32])
  _ = keep_and_read(edit routes, mark, trial)
  expect routes.bytes(older[1]) == pattern(16, 1)

  after = Stats {
    mode: :bumping,
    mode_changes: 2,
    live_bytes: 64,
    hole_bytes: 16,
    chunks: 2,
    capacity: 128,
  }

  expect routes.stats() == after and routes.mode_changes().size == 2
  expect routes.mode_changes().last() == ModeChange { freed_bytes: 16, after }
}

// Returns a mark at byte 16 of an arena whose first chunk, of 128 bytes, is all one hole.
fn mark_inside_a_hole(edit routes: Arena) -> Mark {
  below = routes.allocate(16)
  mark = routes.mark()
  for block in [below, routes.allocate(112)] { routes.free(block) }
  mark
}

test "a winner that lies across the mark only needs a chunk if it doesn't fit above it" {
  var routes = Arena.new(Options { id: 0, first_chunk_size: 128, recycle_after: 64 })
  mark = mark_inside_a_hole(edit routes)
  loser_size = each(8, 16, 24)
  trial = store_patterns(edit routes, [each(21, 40, 64), 8, loser_size, 19])
  last = routes.store(pattern(128 - routes.stats().live_bytes, 7))
  expect routes.stats().chunks == 1

  _ = keep_and_read(edit routes, mark, [last, trial[0], trial[3], trial[1]])
  expect routes.mode() == :bumping and live_and_holes(routes) == (128 - loser_size, 16)
  expect routes.stats().chunks == if loser_size >= 16 { 1 } else { 2 }
}

test "a winner that lies across the mark can follow those of a later chunk into it" {
  var routes = Arena.new(Options { id: 0, first_chunk_size: 128, recycle_after: 64 })
  mark = mark_inside_a_hole(edit routes)
  trial = store_patterns(edit routes, [96, 32, 200])
  routes.free(trial[2])
  far = store_patterns(edit routes, [104, 96])
  _ = keep_and_read(edit routes, mark, [far[1], trial[0], trial[1]])
  expect routes.stats().chunks == 2 and live_and_holes(routes) == (224, 16)
}

test "keeping through a mark from an arena with another id panics" {
  sim.allow_panics(1)
  mark = Arena.new(Options { id: 2 }).mark()
  expect tasks.isolated(() => {
    var north = Arena.new(Options { id: 1 })
    keep(edit north, mark, [north.store("Elm")])
  }) fails tasks.StopReport { .. }
}
