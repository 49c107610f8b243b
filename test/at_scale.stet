// Runs the workloads that small tests can't: long ones, and those that would take minutes if some
// call had to walk all of the holes, the marks or the blocks.

import arena { Arena, Block, Mark, Options }
import random

fn check(holds: Bool, rule: Str) {
  if not holds { panic("expected that {rule}") }
}

fn numbered(edit routes: Arena, size: Int, number: Int) -> Block {
  block = routes.allocate(size)
  routes.bytes(block).fill(u8.wrap(number))
  block
}

fn check_numbers(routes: Arena, blocks: [Block]) {
  for number, block in blocks {
    check(routes.bytes(block).all(byte => byte == u8.wrap(number)), "live blocks keep their bytes")
  }
}

fn long_revision() {
  var routes = Arena.new(Options { id: 0 }), rng = random.new(1), settled_capacity = 0
  var blocks = List.filled_by(5000, number => numbered(edit routes, rng.below(600), number))
  for revision in 0..5_000_000 {
    number = rng.below(blocks.size)
    mark = routes.mark()
    revised = numbered(edit routes, rng.below(600), number)
    if rng.chance(0.5) {
      routes.rewind(mark)
    } else {
      routes.free(replace(edit blocks[number], revised))
    }

    if revision == 100_000 { settled_capacity = routes.stats().capacity }
  }

  check_numbers(routes, blocks)
  check(routes.stats().capacity == settled_capacity, "a long revision takes no more chunks")
}

// The routes fill about nine tenths of the first 1 MiB, so now and then one fits no hole.
fn long_revision_of_a_tight_plan() {
  var routes = Arena.new(Options { id: 0 }), rng = random.new(1)
  var plan = List.filled_by(750, _ => routes.allocate(rng.between(8, 2400)))
  for _ in 0..20_000_000 {
    revised = routes.allocate(rng.between(8, 2400))
    routes.free(replace(edit plan[rng.below(plan.size)], revised))
  }

  check(routes.stats().capacity <= 1_179_648, "a tight plan grows by an eighth at most")
}

fn many_small_chunks() {
  var routes = Arena.new(Options { id: 0, first_chunk_size: 8, recycle_after: 8 })
  routes.free(routes.allocate(8))
  mark = routes.mark()
  blocks = List.filled_by(1_000_000, number => routes.store(u64(number).le_bytes()))
  grown = routes.stats()
  check(grown.chunks == 105 and grown.capacity == 8_681_088, "each chunk adds an eighth")
  for number, block in blocks {
    check(routes.bytes(block).le64(0) == u64(number), "live blocks keep their bytes")
  }

  routes.rewind(mark)
  check(not blocks.any(block => routes.has(block)), "a rewind frees the blocks in every chunk")
  check(
    routes.mode() == :recycling and routes.stats().hole_bytes == 8_681_088,
    "all of it is holes",
  )
}

// Each route takes a chunk of its own. Only its first bytes are written, so it's mostly address
// space.
fn growing_to_gibibytes_by_eighths() {
  var routes = Arena.new(Options { id: 0, first_chunk_size: 8, recycle_after: 8 })
  routes.free(routes.allocate(8))

  var blocks = List<Block>(), marks = List<Mark>()
  while routes.stats().capacity < 1 << 32 {
    marks.push(routes.mark())
    block = routes.allocate(max(routes.stats().capacity / 8, 8))
    routes.bytes(block).store_le64(0, u64(blocks.size))
    blocks.push(block)
  }

  check(routes.stats().chunks == blocks.size and blocks.size > 150, "each route takes a chunk")
  for number, mark in reverse marks {
    check(routes.bytes(blocks[number]).le64(0) == u64(number), "live blocks keep their bytes")
    routes.rewind(mark)
    check(not routes.has(blocks[number]), "a block goes with the mark before it")
  }

  for block in blocks { _ = routes.allocate(block.size) }
  check(routes.stats().chunks == blocks.size, "every chunk is reused")
}

fn many_holes_that_nearly_fit() {
  var routes = Arena.new(Options { id: 0 }), doomed = List<Block>(), walls = List<Block>()
  for number in 0..200_000 {
    doomed.push(routes.allocate(if number % 2 == 0 { 1032 } else { 1024 }))
    walls.push(numbered(edit routes, 8, number))
  }

  for block in doomed { routes.free(block) }
  before = routes.stats()
  mark = routes.mark()
  var placed = 0
  while routes.stats().chunks == before.chunks {
    _ = numbered(edit routes, 1032, placed)
    placed += 1
  }

  // Only the holes of 1,024 bytes, and a little at the end of each chunk, can have been too small.
  usable = before.hole_bytes - 100_000 * 1024 - before.chunks * 1032
  check(placed * 1032 > usable, "every hole that fits is used before a new chunk")
  routes.rewind(mark)
  check(routes.stats().live_bytes == before.live_bytes, "a rewind empties the older holes")
  check_numbers(routes, walls)
}

fn deeply_nested_marks() {
  var routes = Arena.new(Options { id: 0 }), marks = List<Mark>(), blocks = List<Block>()
  scraps = List.filled_by(200_000, _ => routes.allocate(8))
  for number in 0..1_000_000 {
    // Half of the marks are made while bumping, and half while recycling.
    if number == 500_000 {
      for index in 0..scraps.size by 2 { routes.free(scraps[index]) }
    }

    marks.push(routes.mark())
    blocks.push(numbered(edit routes, number % 24, number))
  }

  for number, mark in reverse marks {
    check(routes.has(blocks[number]), "a block outlives the marks after it")
    routes.rewind(mark)
    check(not routes.has(blocks[number]), "a block goes with the mark before it")
    if number % 250_000 == 0 { check_numbers(routes, blocks[..number]) }
  }
}

// No hole that this route leaves behind will ever fit it again, unless holes are merged. The
// arena stops growing once its last two chunks can each hold the route. That's at most three steps
// of an eighth past 8 times the route's size, or 11.4 times.
fn one_growing_route() {
  var routes = Arena.new(Options { id: 0 }), route = routes.allocate(0)
  for size in 0..4_000_000 by 8 { routes.free(replace(edit route, routes.allocate(size))) }
  check(routes.stats().capacity * 10 <= 114 * route.size, "memory stays in proportion to the route")
}

// The block is never written, so it takes address space and next to no memory.
fn one_huge_route_freed_again_and_again() {
  size = 1 << 30
  var routes = Arena.new(Options { id: 0 })
  for _ in 0..500_000 {
    routes.free(routes.allocate(size))
    check(routes.mode() == :recycling, "a huge free starts the recycling")
    routes.reset()
    check(routes.take_mode_changes().map(change => change.freed_bytes) == [size, 0], "it all goes")
  }
}

// Each far route lies exactly 4 GiB after a near one, so an offset that lost its high bits would
// confuse them. The filler between them is never written.
fn routes_beyond_four_gibibytes() {
  distance = 1 << 32
  var routes = Arena.new(Options { id: 0, first_chunk_size: distance + 8 * 64, recycle_after: 128 })
  near = List.filled_by(8, number => numbered(edit routes, 64, number))
  before_filler = routes.mark()
  filler = routes.allocate(distance - 8 * 64)
  far = List.filled_by(8, number => numbered(edit routes, 64, 8 + number))
  check_numbers(routes, near + far)

  for index in [2, 3] { routes.free(far[index]) }
  check(near.all(block => routes.has(block)), "freeing a far route leaves the near one live")
  check(not routes.has(far[2]) and routes.mode() == :recycling, "a far route can be freed")

  before_revision = routes.mark()
  older = near + far[..2]
  for size in [64, 128] {
    revised = numbered(edit routes, size, 99)
    check(routes.stats().chunks == 1, "the far holes are merged and reused")
    check_numbers(routes, older)
    routes.rewind(before_revision)
    check(not routes.has(revised) and routes.has(far[4]), "a rewind finds a block in a far hole")
  }

  routes.free(filler)
  _ = routes.allocate(filler.size)
  check(routes.stats().chunks == 1, "a hole that reaches past 4 GiB is reused")
  routes.rewind(before_filler)
  check(routes.stats().live_bytes == 8 * 64, "a rewind frees the far routes")
  check_numbers(routes, near)
}

fn main() {
  long_revision()
  long_revision_of_a_tight_plan()
  many_small_chunks()
  growing_to_gibibytes_by_eighths()
  many_holes_that_nearly_fit()
  deeply_nested_marks()
  one_growing_route()
  one_huge_route_freed_again_and_again()
  routes_beyond_four_gibibytes()
}
