// Runs the workloads that small tests can't: long ones, and those that would take minutes if some
// call had to walk all of the holes, the marks or the blocks.

import arena { Arena, Block, Mark, Options, Stats }
import random
import ./helpers { check, filled, pattern }

fn check_numbers(routes: Arena, blocks: [Block]) {
  for number, block in blocks {
    check(routes.bytes(block).all(byte => byte == u8.wrap(number)), "live blocks keep their bytes")
  }
}

fn long_revision() {
  var routes = Arena.new(Options { id: 0 }), rng = random.new(1), settled_capacity = 0
  var blocks = List.filled_by(5000, number => filled(edit routes, rng.below(600), number))
  for revision in 0..5_000_000 {
    number = rng.below(blocks.size)
    mark = routes.mark()
    revised = filled(edit routes, rng.below(600), number)
    if rng.chance(0.5) {
      routes.rewind(mark)
    } else {
      routes.free(replace(edit blocks[number], revised))
    }

    if revision == 100_000 { settled_capacity = routes.stats().capacity }
  }

  check_numbers(routes, blocks)
  check(routes.stats().capacity == settled_capacity, "a long revision takes no more chunks")
}

// The routes fill about nine tenths of the first 1 MiB, so now and then one fits no hole.
fn long_revision_of_a_tight_plan() {
  var routes = Arena.new(Options { id: 0 }), rng = random.new(1)
  var plan = List.filled_by(750, _ => routes.allocate(rng.between(8, 2400)))
  for _ in 0..20_000_000 {
    revised = routes.allocate(rng.between(8, 2400))
    routes.free(replace(edit plan[rng.below(plan.size)], revised))
  }

  check(routes.stats().capacity <= 1_179_648, "a tight plan grows by an eighth at most")
}

fn many_small_chunks() {
  var routes = Arena.new(Options { id: 0, first_chunk_size: 8, recycle_after: 8 })
  routes.free(routes.allocate(8))
  mark = routes.mark()
  blocks = List.filled_by(1_000_000, number => routes.store(u64(number).le_bytes()))
  grown = routes.stats()
  check(grown.chunks == 105 and grown.capacity == 8_681_088, "each chunk adds an eighth")
  for number, block in blocks {
    check(routes.bytes(block).le64(0) == u64(number), "live blocks keep their bytes")
  }

  routes.rewind(mark)
  check(not blocks.any(block => routes.has(block)), "a rewind frees the blocks in every chunk")
  check(
    routes.mode() == :recycling and routes.stats().hole_bytes == 8_681_088,
    "all of it is holes",
  )
}

// Each route takes a chunk of its own. Only its first bytes are written, so it's mostly address
// space.
fn growing_to_gibibytes_by_eighths() {
  var routes = Arena.new(Options { id: 0, first_chunk_size: 8, recycle_after: 8 })
  routes.free(routes.allocate(8))

  var blocks = List<Block>(), marks = List<Mark>()
  while routes.stats().capacity < 1 << 32 {
    marks.push(routes.mark())
    block = routes.allocate(max(routes.stats().capacity / 8, 8))
    routes.bytes(block).store_le64(0, u64(blocks.size))
    blocks.push(block)
  }

  check(routes.stats().chunks == blocks.size and blocks.size > 150, "each route takes a chunk")
  for number, mark in reverse marks {
    check(routes.bytes(blocks[number]).le64(0) == u64(number), "live blocks keep their bytes")
    routes.rewind(mark)
    check(not routes.has(blocks[number]), "a block goes with the mark before it")
  }

  for block in blocks { _ = routes.allocate(block.size) }
  check(routes.stats().chunks == blocks.size, "every chunk is reused")
}

fn many_holes_that_nearly_fit() {
  var routes = Arena.new(Options { id: 0 }), doomed = List<Block>(), walls = List<Block>()
  for number in 0..200_000 {
    doomed.push(routes.allocate(if number % 2 == 0 { 1032 } else { 1024 }))
    walls.push(filled(edit routes, 8, number))
  }

  for block in doomed { routes.free(block) }
  before = routes.stats()
  mark = routes.mark()
  var placed = 0
  while routes.stats().chunks == before.chunks {
    _ = filled(edit routes, 1032, placed)
    placed += 1
  }

  // Only the holes of 1,024 bytes, and a little at the end of each chunk, can have been too small.
  usable = before.hole_bytes - 100_000 * 1024 - before.chunks * 1032
  check(placed * 1032 > usable, "every hole that fits is used before a new chunk")
  routes.rewind(mark)
  check(routes.stats().live_bytes == before.live_bytes, "a rewind empties the older holes")
  check_numbers(routes, walls)
}

fn deeply_nested_marks() {
  var routes = Arena.new(Options { id: 0 }), marks = List<Mark>(), blocks = List<Block>()
  scraps = List.filled_by(200_000, _ => routes.allocate(8))
  for number in 0..1_000_000 {
    // Half of the marks are made while bumping, and half while recycling.
    if number == 500_000 {
      for index in 0..scraps.size by 2 { routes.free(scraps[index]) }
    }

    marks.push(routes.mark())
    blocks.push(filled(edit routes, number % 24, number))
  }

  for number, mark in reverse marks {
    check(routes.has(blocks[number]), "a block outlives the marks after it")
    routes.rewind(mark)
    check(not routes.has(blocks[number]), "a block goes with the mark before it")
    if number % 250_000 == 0 { check_numbers(routes, blocks[..number]) }
  }
}

// No hole that this route leaves behind will ever fit it again, unless holes are merged. The
// arena stops growing once its last two chunks can each hold the route. That's at most three steps
// of an eighth past 8 times the route's size, or 11.4 times.
fn one_growing_route() {
  var routes = Arena.new(Options { id: 0 }), route = routes.allocate(0)
  for size in 0..4_000_000 by 8 { routes.free(replace(edit route, routes.allocate(size))) }
  check(routes.stats().capacity * 10 <= 114 * route.size, "memory stays in proportion to the route")
}

// The block is never written, so it takes address space and next to no memory.
fn one_huge_route_freed_again_and_again() {
  size = 1 << 30
  var routes = Arena.new(Options { id: 0 })
  for _ in 0..500_000 {
    routes.free(routes.allocate(size))
    check(routes.mode() == :recycling, "a huge free starts the recycling")
    routes.reset()
    check(routes.take_mode_changes().map(change => change.freed_bytes) == [size, 0], "it all goes")
  }
}

// Each far route lies exactly 4 GiB after a near one, so an offset that lost its high bits would
// confuse them. The filler between them is never written.
fn routes_beyond_four_gibibytes() {
  distance = 1 << 32
  var routes = Arena.new(Options { id: 0, first_chunk_size: distance + 8 * 64, recycle_after: 128 })
  near = List.filled_by(8, number => filled(edit routes, 64, number))
  before_filler = routes.mark()
  filler = routes.allocate(distance - 8 * 64)
  far = List.filled_by(8, number => filled(edit routes, 64, 8 + number))
  check_numbers(routes, near + far)

  for index in [2, 3] { routes.free(far[index]) }
  check(near.all(block => routes.has(block)), "freeing a far route leaves the near one live")
  check(not routes.has(far[2]) and routes.mode() == :recycling, "a far route can be freed")

  before_revision = routes.mark()
  older = near + far[..2]
  for size in [64, 128] {
    revised = filled(edit routes, size, 99)
    check(routes.stats().chunks == 1, "the far holes are merged and reused")
    check_numbers(routes, older)
    routes.rewind(before_revision)
    check(not routes.has(revised) and routes.has(far[4]), "a rewind finds a block in a far hole")
  }

  routes.free(filler)
  _ = routes.allocate(filler.size)
  check(routes.stats().chunks == 1, "a hole that reaches past 4 GiB is reused")
  routes.rewind(before_filler)
  check(routes.stats().live_bytes == 8 * 64, "a rewind frees the far routes")
  check_numbers(routes, near)
}

// No plan has more than a million routes, so each route has its own.
fn route_id(plan_number: Int, index: Int) -> Int { plan_number * 1_000_000 + index }

fn store_plan(edit routes: Arena, plan_number: Int, route_count: Size) -> List<Block> {
  List.filled_by(route_count, number => routes.store(pattern(64, route_id(plan_number, number))))
}

fn check_plan(routes: Arena, plan_number: Int, plan: [Block]) {
  for number, route in plan {
    check(
      routes.bytes(route) == pattern(64, route_id(plan_number, number)),
      "a kept plan has its bytes",
    )
  }
}

fn keeping_the_best_plan() {
  var routes = Arena.new(Options { id: 0 }), rng = random.new(1)
  expected = Stats {
    mode: :bumping,
    mode_changes: 0,
    live_bytes: 320_000,
    hole_bytes: 0,
    chunks: 7,
    capacity: 1_048_576,
  }

  mark = routes.mark()
  var best = store_plan(edit routes, 0, 5000), best_number = 0
  for number in 1..=2000 {
    trial = store_plan(edit routes, number, 5000)
    if rng.chance(0.5) {
      best = trial
      best_number = number
    }

    routes.keep(mark, edit best)
    check_plan(routes, best_number, best)
    check(routes.stats() == expected, "keeping the best plan leaves nothing else behind")
  }
}

// Half of the routes are bumped, and half are placed in holes. The rewind ends the recycling if the
// scrap that started it is newer than the mark.
fn keeping_a_million_shuffled_routes(ends_recycling: Bool) {
  var routes = Arena.new(Options { id: 0 }), rng = random.new(1)
  older_scrap = routes.allocate(if ends_recycling { 32_000 } else { 65_536 })
  mark = routes.mark()
  bumped = store_plan(edit routes, 0, 1_000_000)
  for scrap in [routes.allocate(65_536), older_scrap] { routes.free(scrap) }
  placed = store_plan(edit routes, 1, 1_000_000)

  var numbers = List.filled_by(500_000, half => half * 2)
  rng.shuffle(edit numbers)
  var kept = numbers.flat_map(number => [bumped[number], placed[number]].list())
  capacity = routes.stats().capacity
  routes.keep(mark, edit kept)
  for at, route in kept {
    expected = pattern(64, route_id(at % 2, numbers[at / 2]))
    check(routes.bytes(route) == expected, "a successor has its bytes")
  }

  stats = routes.stats()
  check((stats.mode is :bumping) == ends_recycling, "the mode is the one that a rewind leaves")
  check(stats.live_bytes == 64_000_000 and stats.capacity == capacity, "only the winners are left")
}

// It would take minutes if a call walked the losers' chunk, or the blocks that are older.
fn keeping_one_route_again_and_again(is_recycling: Bool) {
  var routes = Arena.new(Options { id: 0, first_chunk_size: 2 << 30 })
  older = store_plan(edit routes, 0, 200_000)
  if is_recycling {
    for index in 0..older.size by 2 { routes.free(older[index]) }
  }

  mark = routes.mark()
  for number in 0..500_000 {
    _ = routes.allocate(1 << 30)
    var best = store_plan(edit routes, number, 1)
    routes.keep(mark, edit best)
    check_plan(routes, number, best)
  }

  check(routes.stats().chunks == 1, "the losers' space is used again")
}

// The newest chunk is always in use, so the chunks' numbers have to be reused out of order. The
// routes are never written, and together they're larger than the address space.
fn giving_back_a_trail_of_chunks() {
  var routes = Arena.new(Options { id: 0, first_chunk_size: 8, recycle_after: Int.max_value() })
  first = routes.allocate(1 << 32)
  var route = copy first, marks = List<(Mark, Int)>(), passed = first.size
  while passed < 1 << 48 {
    marks.push((routes.mark(), passed))
    routes.free(replace(edit route, routes.allocate(routes.stats().capacity)))
    passed += route.size
    check(routes.trim() > 0 and routes.stats().chunks == 2, "each route's chunk goes with it")
    check(routes.has(route) and not routes.has(first), "a block that's gone stays gone")
  }

  for (mark, freed_bytes) in reverse marks {
    routes.rewind(mark)
    check(
      routes.stats().hole_bytes == freed_bytes,
      "a rewind leaves what was freed before its mark",
    )
  }
}

// Every other chunk goes, again and again, and small ones make up for them.
fn giving_back_among_many_chunks() {
  var routes = Arena.new(Options { id: 0, first_chunk_size: 8, recycle_after: 8 })
  routes.free(routes.allocate(8))
  _ = routes.allocate(8)
  var blocks = List<(Block, u64)>(), number: u64 = 0
  for _ in 0..100 {
    while routes.stats().capacity < 1 << 32 {
      block = routes.allocate(max(routes.stats().capacity / 8, 8))
      routes.bytes(block).store_le64(0, number)
      blocks.push((block, number))
      number += 1
    }

    var given_back = 0
    for index in reverse 0..blocks.size {
      if index % 2 == 1 or index > blocks.size - 20 {
        (block, _) = blocks.remove(index)
        routes.free(block)
        given_back += block.size.round_up(8)
      }
    }

    check(routes.trim() == given_back, "just the freed routes' chunks go")
    check(routes.stats().chunks == blocks.size + 1, "each live route keeps its chunk")
    for (block, own) in blocks {
      check(routes.bytes(block).le64(0) == own, "live blocks keep their bytes")
    }
  }
}

fn main() {
  long_revision()
  long_revision_of_a_tight_plan()
  many_small_chunks()
  growing_to_gibibytes_by_eighths()
  many_holes_that_nearly_fit()
  deeply_nested_marks()
  one_growing_route()
  one_huge_route_freed_again_and_again()
  routes_beyond_four_gibibytes()
  giving_back_a_trail_of_chunks()
  giving_back_among_many_chunks()
  keeping_the_best_plan()
  for flag in [false, true] {
    keeping_a_million_shuffled_routes(ends_recycling: flag)
    keeping_one_route_again_and_again(is_recycling: flag)
  }
}
