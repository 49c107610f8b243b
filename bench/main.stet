// Times the arena on a planner's workloads, beside a bare cursor and the general allocator. Every
// version writes to each block, and keeps a handle to it.

import arena { Arena, Block, Options }
import random

const routes_per_trial = 5000
const trial_count = 20_000

fn random_sizes(low: Int, high: Int) -> List<u32> {
  var rng = random.new(1)
  List.filled_by(routes_per_trial, _ => u32(rng.between(low, high)))
}

// The work returns a number to print, so that the compiler can't leave it out.
fn time<E>(title: Str, count: Int, work: fn() -> Int fails E) fails E {
  start = Clock.monotonic()
  bytes = work()
  nanoseconds = (Clock.monotonic() - start).float_seconds() * 1e9 / F64(count)
  Console.print(
    "{title.pad_end(44)}{nanoseconds.to_fixed(1).pad_start(7)} ns  {bytes.with_commas()} bytes"
  )
}

// This is the least that a bump allocator could do. It has one chunk, and can't free or check.
fn bare_cursor_trials(sizes: [u32]) -> Int {
  var memory = List.filled(1 << 20, u8(0)), routes = List<(Int, Int)>()
  for _ in 0..trial_count {
    var cursor = 0
    routes.clear()
    for size in sizes {
      routes.push((cursor, size))
      memory[cursor] = 1
      cursor += Int(size).round_up(8)
    }
  }

  routes.sum(((start, size)) => size * memory[start])
}

fn list_trials(sizes: [u32]) -> Int {
  var routes = List<List<u8>>()
  for _ in 0..trial_count {
    routes.clear()
    for size in sizes { routes.push(list_route(size)) }
  }

  routes.sum(route => route.size)
}

fn list_route(size: u32) -> List<u8> { List.filled(size, u8(1)) }

inline fn arena_route(edit routes: Arena, size: u32) -> Block {
  route = routes.allocate(size)
  routes.bytes(route)[0] = 1
  route
}

fn arena_trials(sizes: [u32], is_recycling: Bool) -> Int {
  options = Options { id: 0 }
  var routes = Arena.new(options), blocks = List<Block>()
  if is_recycling { routes.free(routes.allocate(options.recycle_after)) }
  for _ in 0..trial_count {
    mark = routes.mark()
    blocks.clear()
    for size in sizes { blocks.push(arena_route(edit routes, size)) }
    routes.rewind(mark)
  }

  routes.stats().capacity
}

type Ending = rewinding | copying_out | keeping

// Each trial stores two plans, and the second one wins.
fn trials_with_a_winner(sizes: [u32], route_count: Size, count: Int, ending: Ending) -> Int {
  var routes = Arena.new(Options { id: 0 }), plan = List<Block>()
  stops = [u8(1); 120]
  mark = routes.mark()
  for _ in 0..count by route_count {
    for _ in 0..2 {
      plan.clear()
      for index in 0..route_count {
        plan.push(routes.store(stops[..sizes[index % routes_per_trial]]))
      }
    }

    match ending {
      :rewinding => routes.rewind(mark)
      :copying_out => {
        copies = plan.map(route => routes.bytes(route).list())
        routes.rewind(mark)
        for index, bytes in copies { plan[index] = routes.store(bytes) }
      }
      :keeping => routes.keep(mark, edit plan)
    }
  }

  routes.stats().capacity
}

fn list_revisions(sizes: [u32], live_count: Int, revision_count: Int) -> Int {
  var rng = random.new(2)
  var routes = List.filled_by(live_count, index => list_route(sizes[index % routes_per_trial]))
  for revision in 0..revision_count {
    routes[rng.below(live_count)] = list_route(sizes[revision % routes_per_trial])
  }

  routes.sum(route => route.size)
}

fn arena_revisions(sizes: [u32], live_count: Int, revision_count: Int) -> Int {
  var routes = Arena.new(Options { id: 0 }), rng = random.new(2)
  var blocks =
    List.filled_by(live_count, index => arena_route(edit routes, sizes[index % routes_per_trial]))
  for revision in 0..revision_count {
    edit block = blocks[rng.below(live_count)]
    routes.free(block)
    block = arena_route(edit routes, sizes[revision % routes_per_trial])
  }

  routes.stats().capacity
}

// Returns an arena that grew while recycling, and has since bumped through most of its chunks. A
// block has been freed in each one.
fn arena_with_chunks(count: Int) -> Arena {
  var routes = Arena.new(Options { id: 0, first_chunk_size: 8, recycle_after: 4096 })
  routes.free(routes.allocate(4096))
  while routes.stats().chunks < count { _ = routes.allocate(routes.stats().capacity / 16) }

  routes.reset()
  while routes.stats().live_bytes < routes.stats().capacity / 2 {
    routes.free(routes.allocate(8))
    _ = routes.allocate(routes.stats().live_bytes / 16)
  }

  routes
}

fn poll_stats(edit routes: Arena, count: Int) -> Int {
  var most = 0
  for _ in 0..count {
    mark = routes.mark()
    _ = routes.allocate(8)
    stats = routes.stats()
    most = max(most, stats.capacity - stats.live_bytes)
    routes.rewind(mark)
  }

  most
}

fn trials_that_free(edit routes: Arena, count: Int) -> Int {
  for _ in 0..count {
    mark = routes.mark()
    routes.free(routes.allocate(8))
    routes.rewind(mark)
  }

  routes.stats().capacity
}

fn main() {
  sizes = random_sizes(8, 120)
  blocks = routes_per_trial * trial_count
  time("trials, bare cursor", blocks, () => bare_cursor_trials(sizes))
  time("trials, a List for each route", blocks, () => list_trials(sizes))
  time("trials, bumping", blocks, () => arena_trials(sizes, false))
  time("trials, recycling", blocks, () => arena_trials(sizes, true))

  for route_count in [5000, 500_000] {
    for ending in Ending.all {
      winners = 20_000_000
      time(
        "two plans of {route_count.with_commas()} routes, {ending.name.replace("_", " ")}",
        winners,
        () => trials_with_a_winner(sizes, route_count, winners, ending),
      )
    }
  }

  for (live, count) in [(5000, 100_000_000), (5_000_000, 10_000_000)] {
    title = "revising {live.with_commas()} routes"
    time("{title}, a List for each", count, () => list_revisions(sizes, live, count))
    time("{title}, recycling", count, () => arena_revisions(sizes, live, count))
  }

  large_sizes = random_sizes(30_000, 200_000)
  time(
    "revising 5,000 large routes, recycling",
    2_000_000,
    () => arena_revisions(large_sizes, 5000, 2_000_000),
  )

  // These shouldn't depend on the number of chunks.
  for chunks in [10, 100] {
    var routes = arena_with_chunks(chunks)
    rounds = 10_000_000
    time("statistics, {chunks} chunks", rounds, () => poll_stats(edit routes, rounds))
    routes.reset()
    time("trials with a free, {chunks} chunks", rounds, () => trials_that_free(edit routes, rounds))
  }
}
