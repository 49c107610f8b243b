// A school bus planner. It tries thousands of random plans, keeps the best one and then revises
// that. A route is a block with a byte for each stop, and a plan has one per bus.

import arena { Arena, Block, Options }
import random { Rng }

const stop_count = 60
const bus_count = 4
const max_stops_per_bus = 18

// The stops are scattered over a grid of streets, with the school at (0, 0).
fn corner(stop: u8) -> (Int, Int) { (Int(stop) * 17 % 41 - 20, Int(stop).pow(2) * 7 % 43 - 21) }

fn route_length(stops: [u8]) -> Int {
  var length = 0, here = (0, 0)
  for next in stops.map(corner) + [(0, 0)] {
    length += (next.0 - here.0).abs() + (next.1 - here.1).abs()
    here = next
  }

  length
}

fn plan_length(routes: Arena, plan: [Block]) -> Int {
  plan.sum(route => route_length(routes.bytes(route)))
}

fn random_plan(edit routes: Arena, edit rng: Rng) -> List<Block> {
  var stops = List.filled_by(stop_count, stop => u8(stop))
  rng.shuffle(edit stops)
  stops.chunks(stop_count / bus_count).map(share => routes.store(share))
}

fn best_of_trials(edit routes: Arena, edit rng: Rng, trial_count: Size) -> List<Block> {
  before_trials = routes.mark()
  trials = List.filled_by(trial_count, _ => random_plan(edit routes, edit rng))
  var best =
    copy (trials.min_by(plan => plan_length(routes, plan)) else panic("there's at least one trial"))
  routes.keep(before_trials, edit best)  // This discards all of the other plans at once.
  best
}

// Moves a random stop to a random place, and keeps the change unless the plan gets longer.
fn revise(edit routes: Arena, edit rng: Rng, edit plan: List<Block>) {
  giver = rng.below(bus_count)
  taker = rng.below(bus_count)
  if plan[giver].size == 0 or (taker != giver and plan[taker].size == max_stops_per_bus) { return }

  before_move = routes.mark()
  var revised = copy plan, stops = routes.bytes(plan[giver]).list()
  stop = stops.remove(rng.below(stops.size))
  old_giver = replace(edit revised[giver], routes.store(stops))

  stops = routes.bytes(revised[taker]).list()
  stops.insert(rng.below(stops.size + 1), stop)
  old_taker = replace(edit revised[taker], routes.store(stops))

  if plan_length(routes, revised) > plan_length(routes, plan) {
    routes.rewind(before_move)  // This finds the two new routes even if they went into old holes.
  } else {
    routes.free(old_giver)
    routes.free(old_taker)
    plan = revised
  }
}

fn report(routes: Arena, event: Str) {
  stats = routes.stats()
  Console.print("{event}: {stats.mode}, {stats.live_bytes} of {stats.capacity} bytes live")
}

fn main() {
  var routes = Arena.new(Options { id: 0, recycle_after: 4096 }), rng = random.new(1)
  var plan = best_of_trials(edit routes, edit rng, 2000)
  report(routes, "best of 2,000 trials is {plan_length(routes, plan)} long")

  // The revisions won't need the room that the trials took.
  given_back = routes.trim()
  report(routes, "after giving back {given_back} bytes")

  for _ in 0..50_000 { revise(edit routes, edit rng, edit plan) }
  report(routes, "after 50,000 revisions it's {plan_length(routes, plan)} long")

  routes.reset()
  report(routes, "after a reset")

  for change in routes.mode_changes() {
    Console.print("began {change.after.mode} with {change.freed_bytes} bytes freed")
  }
}
