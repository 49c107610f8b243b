// Gives back in every round of a long job, under a limit on time.

import arena { Arena, Block, Options, Stats }
import random
import tasks

fn check(holds: Bool, rule: Str) {
  if not holds { panic("expected that {rule}") }
}

fn replacing_one_route() {
  var routes = Arena.new(Options { id: 0, recycle_after: 10.pow(15) })
  stops = [u8(1); 1024]
  var route = routes.store(stops)
  for _ in 0..1_000_000 {
    routes.free(replace(edit route, routes.store(stops)))
    _ = routes.trim()
  }

  expected = Stats {
    mode: :bumping,
    mode_changes: 0,
    live_bytes: 1024,
    hole_bytes: 1_024_000_000,
    chunks: 2,
    capacity: 5_816_320,
  }

  check(routes.stats() == expected, "just the route's chunk stays with the first")
}

fn revising_a_large_plan() {
  var routes = Arena.new(Options { id: 0 }), rng = random.new(1)
  routes.free(routes.allocate(64 << 10))
  stops = [u8(1); 64]
  var plan = List.filled_by(500_000, _ => routes.store(stops))
  for _ in 0..1_000_000 {
    routes.free(replace(edit plan[rng.below(plan.size)], routes.store(stops)))
    _ = routes.trim()
  }

  check(routes.stats().live_bytes == 32_000_000, "just the plan is live")
}

fn main() {
  limits = tasks.Limits { cpu: :total(3s) }
  tasks.isolated(limits: limits, () => revising_a_large_plan())
  tasks.isolated(limits: limits, () => replacing_one_route())
}
