// Runs workloads under a limit on memory, which counts the arena's bookkeeping as well as its
// chunks, and counts what's reserved as well as what's written. The long ones have a million rounds
// or more, so keeping a few bytes for each would pass the limit.

import arena { Arena, Block, Options }
import random
import tasks
import ./helpers { check }

const memory_limit = 2 << 20

fn trials_that_change_mode() {
  var routes = Arena.new(Options { id: 0 })
  for _ in 0..1_000_000 {
    mark = routes.mark()
    routes.free(routes.allocate(70_000))
    routes.rewind(mark)
  }

  check(routes.stats().mode_changes == 2_000_000, "every change is counted")
}

fn trials_that_only_bump() {
  var routes = Arena.new(Options { id: 0 })
  for trial in 0..2_000_000 {
    mark = routes.mark()
    route = routes.allocate(trial % 500)
    if trial % 3 == 0 { routes.free(route) }
    routes.rewind(mark)
  }
}

fn revisions(route_count: Size, largest_route: Size) {
  var routes = Arena.new(Options { id: 0, recycle_after: 1024 }), rng = random.new(1)
  var plan = List.filled_by(route_count, _ => routes.allocate(rng.below(largest_route)))
  for _ in 0..2_000_000 {
    mark = routes.mark()
    revised = routes.allocate(rng.below(largest_route))
    if rng.chance(0.5) {
      routes.rewind(mark)
    } else {
      routes.free(replace(edit plan[rng.below(route_count)], revised))
    }
  }
}

// The routes are small, so that the chunks don't hide the bookkeeping.
fn replace_every_route(route_count: Size) {
  var routes = Arena.new(Options { id: 0, recycle_after: 1024 }), rng = random.new(1)
  var plan = List.filled_by(route_count, _ => routes.allocate(rng.below(24)))
  for _ in 0..3 {
    for edit route in plan {
      routes.free(replace(edit route, routes.allocate(rng.below(24))))
    }
  }
}

// A route needs about 16 bytes of a chunk, 24 for its entry and 32 for its handle. Chunks and lists
// double, so it's allowed twice that, but there's no size of plan at which memory may leap.
fn plans_of_every_size() {
  var route_count: Size = 100
  while route_count < 1_200_000 {
    limits = tasks.Limits { memory: (128 << 10) + route_count * 2 * (16 + 24 + 32) }
    tasks.isolated(limits: limits, () => replace_every_route(route_count))
    route_count += route_count / 4
  }
}

// A million blocks fill one chunk, and the limit leaves less than a bit for each.
fn bumping_keeps_no_record() {
  chunk_size = 8 << 20
  tasks.isolated(limits: tasks.Limits { memory: chunk_size + (64 << 10) }, () => {
    var routes = Arena.new(Options { id: 0, first_chunk_size: chunk_size })
    for _ in 0..chunk_size by 16 {
      _ = routes.allocate(8)
      _ = routes.store("Elm Road")
    }

    check(routes.stats().live_bytes == chunk_size, "the chunk is full")
  })
}

type Trials = bumping | recycling | changing_mode

// A trial revises a few routes of the best plan so far, and the planner keeps one of the two plans.
fn keeping_the_best_plan(trials: Trials) {
  var routes = Arena.new(Options { id: 0, recycle_after: 1024 }), rng = random.new(1)
  routes.free(routes.allocate(if trials is :recycling { 1024 } else { 400 }))
  mark = routes.mark()
  var best = List.filled_by(8, _ => routes.allocate(rng.below(600)))
  for _ in 0..1_000_000 {
    if trials is :changing_mode { routes.free(routes.allocate(1024)) }
    var trial = copy best
    for _ in 0..3 {
      trial[rng.below(trial.size)] = routes.allocate(rng.below(600))
    }

    if rng.chance(0.5) { best = trial }
    routes.keep(mark, edit best)
  }

  changes = match trials {
    :bumping => 0
    :recycling => 1
    :changing_mode => 2_000_000
  }

  check(routes.stats().mode_changes == changes, "keeping changes mode as a rewind does")
}

const large_size = 256 << 20

fn large_route(edit routes: Arena) -> Block {
  route = routes.allocate(large_size)
  edit stops = routes.bytes(route)
  for at in 0..large_size by 8 { stops.store_le64(at, u64(at)) }
  route
}

fn check_large_route(routes: Arena, route: Block) {
  stops = routes.bytes(route)
  for at in 0..large_size by 8 {
    check(stops.load_le64(at) == u64(at), "the successor has its winner's bytes")
  }
}

fn keeping_a_large_route() {
  var routes = Arena.new(Options { id: 0, first_chunk_size: 300 << 20 })
  mark = routes.mark()
  for _ in 0..1_000_000 { _ = routes.allocate(8) }
  var kept = [large_route(edit routes)]
  routes.keep(mark, edit kept)
  check_large_route(routes, kept[0])
  check(
    routes.stats().chunks == 1 and routes.stats().live_bytes == 268_435_456,
    "just the large route is left, in its own chunk",
  )
}

// Two winners fill the chunk, and the first starts below the mark, so it has to go to a new one.
fn keeping_a_large_route_that_lies_across_the_mark() {
  var routes = Arena.new(Options { id: 0, first_chunk_size: 2 * large_size })
  below = routes.allocate(8)
  mark = routes.mark()
  for block in [below, routes.allocate(large_size)] { routes.free(block) }
  var kept = [large_route(edit routes), large_route(edit routes)]
  routes.keep(mark, edit kept)
  for route in kept { check_large_route(routes, route) }
}

// A route needs 1 KiB of the chunk and 32 bytes for its handle, and keeping it may take 8 words.
fn keeping_many_routes() {
  route_count = 100_000
  tasks.isolated(limits: tasks.Limits { memory: route_count * (1024 + 32 + 64) }, () => {
    var routes = Arena.new(Options { id: 0, first_chunk_size: route_count * 1024 })
    mark = routes.mark()
    var plan = List.filled_by(route_count, _ => routes.allocate(1024)), rng = random.new(1)
    rng.shuffle(edit plan)
    routes.keep(mark, edit plan[1..])
  })
}

fn two_arenas_take_turns() {
  var arenas = [u16(1), 2].map(id => Arena.new(Options { id }))
  for _ in 0..10 {
    for edit routes in arenas {
      for _ in 0..204_800 { routes.bytes(routes.allocate(1024)).fill(1) }
      routes.reset()
      check(routes.trim() == 268_419_072, "every chunk but the first goes")
    }
  }
}

// Each job takes two chunks, and they go in the order that they came, or the other way around. The
// depot holds on to a chunk that's older than all of them.
fn growing_and_giving_back(recycle_after: Int) {
  var routes = Arena.new(Options { id: 0, first_chunk_size: 8, recycle_after })
  depot = routes.store("Depot, by the river")
  for job in 0..1_000_000 {
    blocks = [routes.allocate(40), routes.allocate(80)]
    for index in [job % 2, 1 - job % 2] {
      routes.free(blocks[index])
      check(routes.trim() == blocks[index].size, "the block's chunk goes")
    }
  }

  stats = routes.stats()
  check(
    routes.bytes(depot) == "Depot, by the river".bytes and stats.capacity == 32,
    "just the depot is left",
  )

  if stats.mode is :bumping {
    check(stats.hole_bytes == 120_000_000, "every freed byte counts")
  }
}

// Each trial gives back a chunk while bumping, and another while recycling.
fn giving_back_in_trials_that_change_mode() {
  var routes = Arena.new(Options { id: 0, first_chunk_size: 8, recycle_after: 1024 })
  for _ in 0..1_000_000 {
    mark = routes.mark()
    for _ in 0..2 {
      routes.free(routes.allocate(512))
      check(routes.trim() == 512, "the block's chunk goes")
    }

    routes.rewind(mark)
  }

  check(routes.stats().mode_changes == 2_000_000, "the mode changes as usual")
}

fn main() {
  bumping_keeps_no_record()
  plans_of_every_size()
  keeping_many_routes()
  tasks.isolated(limits: tasks.Limits { memory: 320 << 20 }, () => keeping_a_large_route())
  tasks.isolated(limits: tasks.Limits { memory: 320 << 20 }, () => two_arenas_take_turns())

  // The two chunks take 1 GiB of this, and the bits for the freed blocks take 17 MiB at most.
  tasks.isolated(
    limits: tasks.Limits { memory: (1024 + 20) << 20 },
    () => keeping_a_large_route_that_lies_across_the_mark(),
  )

  limits = tasks.Limits { memory: memory_limit }
  tasks.isolated(limits: limits, () => trials_that_change_mode())
  tasks.isolated(limits: limits, () => trials_that_only_bump())
  tasks.isolated(limits: limits, () => revisions(route_count: 500, largest_route: 600))
  for trials in Trials.all {
    tasks.isolated(limits: limits, () => keeping_the_best_plan(trials))
  }

  tasks.isolated(limits: limits, () => giving_back_in_trials_that_change_mode())
  for recycle_after in [8, 65_536, Int.max_value()] {
    tasks.isolated(limits: limits, () => growing_and_giving_back(recycle_after))
  }

  // These leave holes that are too large for the size lists.
  tasks.isolated(limits: limits, () => revisions(route_count: 6, largest_route: 80_000))

  // The chunks and the plan itself take about 5 MiB of this.
  roomier = tasks.Limits { memory: 8 << 20 }
  tasks.isolated(limits: roomier, () => revisions(route_count: 33_000, largest_route: 130))
}
