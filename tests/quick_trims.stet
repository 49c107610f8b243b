// Gives back in every round of a long job, under limits on time. test/quick_trims.sh runs this.

import arena { Arena, Block, Options, Stats }
import random
import runtime
import tasks
import /test/helpers { check }

fn replacing_one_route() {
  var routes = Arena.new(Options { id: 0, recycle_after: 10.pow(15) })
  stops = [u8(1); 1024]
  var route = routes.store(stops)
  for _ in 0..1_000_000 {
    routes.free(replace(edit route, routes.store(stops)))
    _ = routes.trim()
  }

  expected = Stats {
    mode: :bumping,
    mode_changes: 0,
    live_bytes: 1024,
    hole_bytes: 1_024_000_000,
    chunks: 2,
    capacity: 5_816_320,
  }

  check(routes.stats() == expected, "just the route's chunk stays with the first")
}

fn revising_a_large_plan() {
  var routes = Arena.new(Options { id: 0 }), rng = random.new(1)
  routes.free(routes.allocate(64 << 10))
  stops = [u8(1); 64]
  var plan = List.filled_by(500_000, _ => routes.store(stops))
  for _ in 0..1_000_000 {
    routes.free(replace(edit plan[rng.below(plan.size)], routes.store(stops)))
    _ = routes.trim()
  }

  check(routes.stats().live_bytes == 32_000_000, "just the plan is live")
}

type Freeing = oldest_first | newest_first | at_random | every_other
type Round = idle | revising | revising_a_large_route | trial

// Frees nearly all of a million blocks, or half of them.
fn free_many(edit routes: Arena, edit rng: random.Rng, freeing: Freeing) {
  var blocks = List.filled_by(1_000_000, _ => routes.allocate(rng.below(24)))
  match freeing {
    :oldest_first => blocks.reverse()
    :newest_first => {}
    :at_random => rng.shuffle(edit blocks)
    :every_other => {
      for index in 0..blocks.size / 2 { blocks.swap(index, index * 2) }
    }
  }

  while blocks.size > if freeing is :every_other { 500_000 } else { 3 } {
    routes.free(blocks.remove(blocks.size - 1))
  }
}

fn run_round(edit routes: Arena, edit route: Block, round: Round) {
  match round {
    :idle => {}
    :revising => routes.free(replace(edit route, routes.allocate(8)))
    :revising_a_large_route => routes.free(replace(edit route, routes.allocate(32_768)))
    :trial => {
      mark = routes.mark()
      routes.free(routes.allocate(8))
      routes.rewind(mark)
    }
  }

  _ = routes.trim()
}

// A round that visited even one in a hundred of the blocks would take longer than it's allowed.
// Once the first trim has released their memory, no call has any reason to.
fn any_rounds_after_many_frees(options: Options, starts_recycling: Bool, freeing: Freeing) {
  var routes = Arena.new(options), rng = random.new(1)
  if starts_recycling { routes.free(routes.allocate(options.recycle_after)) }
  free_many(edit routes, edit rng, freeing)
  var route = routes.allocate(8)
  _ = routes.trim()
  for round in Round.all {
    start = cpu_time()
    for _ in 0..40 {
      for _ in 0..1000 { run_round(edit routes, edit route, round) }
      check(cpu_time() - start < 1s, "rounds ({round}) stay quick after freeing ({freeing})")
    }
  }
}

fn cpu_time() -> Duration {
  1us * (runtime.read(:cpu_micros) else panic("expected a count of time"))
}

fn main() {
  for first_chunk_size in [16 << 10, 128 << 20] {
    for (recycle_after, starts_recycling) in [(65_536, true), (65_536, false), (1 << 50, false)] {
      options = Options { id: 0, first_chunk_size, recycle_after }
      for freeing in Freeing.all {
        any_rounds_after_many_frees(options, starts_recycling, freeing)
      }
    }
  }

  limits = tasks.Limits { cpu: :total(3s) }
  tasks.isolated(limits: limits, () => revising_a_large_plan())
  tasks.isolated(limits: limits, () => replacing_one_route())
}
