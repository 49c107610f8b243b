// Runs large jobs, gives back, and measures all that the arena still holds, in chunks or not.

import arena { Arena, Block, Mark, Options }
import runtime
import tasks

const mebibyte = 1 << 20

fn check(holds: Bool, rule: Str) {
  if not holds { panic("expected that {rule}") }
}

// The runtime only counts a task's memory if it has a limit. This one is never reached.
const limits = tasks.Limits { memory: 1 << 40 }

// What this task has reserved, whether or not it has been written.
fn held() -> Int {
  limits.memory - (runtime.read(:memory_left) else panic("expected a limit on memory"))
}

fn check_held(most: Int) {
  bytes = held()
  check(bytes < most, "the arena holds under {most} bytes, and not {bytes}")
}

fn recycling_arena() -> Arena {
  var routes = Arena.new(Options { id: 0 })
  routes.free(routes.allocate(64 << 10))
  routes
}

fn filled(edit routes: Arena, size: Int, number: Int) -> Block {
  block = routes.allocate(size)
  routes.bytes(block).fill(u8.wrap(number))
  block
}

// Returns the first and the last of them.
fn fill_many(edit routes: Arena, count: Int, size: Int) -> [Block; 2] {
  first = filled(edit routes, size, 0)
  for number in 1..count - 1 { _ = filled(edit routes, size, number) }
  [first, filled(edit routes, size, count - 1)]
}

fn rewinding_recycled_blocks() {
  var routes = recycling_arena()
  depot = routes.store("Depot")
  mark = routes.mark()
  ends = fill_many(edit routes, 10_000_000, 8)
  routes.rewind(mark)
  check(routes.trim() == 85_393_200, "the job's chunks go")
  check_held(mebibyte)

  stats = routes.stats()
  check(stats.mode is :recycling and stats.mode_changes == 1, "it's still recycling")
  check(stats.chunks == 1 and stats.capacity == 16_384 and stats.live_bytes == 8, "little is left")
  check(routes.bytes(depot) == "Depot".bytes, "the depot has its bytes")
  check(not ends.any(block => routes.has(block)), "the job's blocks are gone")
  _ = fill_many(edit routes, 10_000_000, 8)
  check(not ends.any(block => routes.has(block)), "they stay gone")
}

fn fill_and_free_alternately(edit routes: Arena) {
  blocks = List.filled_by(1_000_000, number => filled(edit routes, 64, number))
  for first in [0, 1] {
    for index in first..blocks.size by 2 { routes.free(blocks[index]) }
  }
}

fn freeing_blocks_one_by_one() {
  var routes = Arena.new(Options { id: 0 })
  _ = routes.store("Depot")
  fill_and_free_alternately(edit routes)
  check(routes.trim() == 67_092_480, "the job's chunks go")
  check_held(mebibyte)

  stats = routes.stats()
  check(stats.mode is :recycling and stats.chunks == 1 and stats.live_bytes == 8, "little is left")
  _ = routes.allocate(16_376)
  check(routes.stats().chunks == 1, "the rest of the first chunk is one hole")
}

fn stops(number: Int) -> Text { "Route {number}".pad_end(64) }

fn keeping_a_few_recycled_blocks() {
  var routes = recycling_arena()
  mark = routes.mark()
  var plan = List.filled_by(5000, number => routes.store(stops(number)))
  _ = fill_many(edit routes, 1_000_000, 64)
  routes.keep(mark, edit plan)
  check(routes.trim() == 67_147_360, "the losers' chunks go")
  check_held(2 * mebibyte)

  stats = routes.stats()
  check(stats.chunks == 14 and stats.capacity == 336_744, "the plan's chunks stay")
  check(stats.live_bytes == 320_000, "just the plan is live")
  for number, route in plan {
    check(routes.bytes(route) == stops(number).bytes, "it has its bytes")
  }

  routes.rewind(mark)
  check(routes.stats().live_bytes == 0, "a rewind frees the plan")
}

data Trial { left: Block, mark: Mark, discarded: Block }

// Returns the first thousand trials and the last. Each leaves one more block behind.
fn run_trials(edit routes: Arena) -> List<Trial> {
  count = 10_000_000
  var trials = List<Trial>()
  for number in 0..count {
    left = filled(edit routes, 8, number)
    mark = routes.mark()
    discarded = filled(edit routes, 8, number + 1)
    routes.rewind(mark)
    if number < 1000 or number == count - 1 { trials.push(Trial { left, mark, discarded }) }
  }

  trials
}

fn resetting_after_trials() {
  var routes = Arena.new(Options { id: 0 })
  _ = run_trials(edit routes)
  routes.reset()
  check(routes.trim() == 134_201_344, "the trials' chunks go")
  check_held(mebibyte)

  stats = routes.stats()
  check(stats.mode is :bumping and stats.chunks == 1 and stats.live_bytes == 0, "nothing is left")
}

fn resetting_after_trials_in_the_first_chunk() {
  var routes = Arena.new(Options { id: 0, first_chunk_size: 128 * mebibyte })
  _ = run_trials(edit routes)
  routes.reset()
  before = routes.stats()
  check(routes.trim() == 0, "no chunk goes")
  check_held(129 * mebibyte)
  check(routes.stats() == before, "the statistics are as they were")
}

fn rewinding_to_an_early_trial() {
  var routes = Arena.new(Options { id: 0 })
  trials = run_trials(edit routes)
  routes.rewind(trials[999].mark)
  check(routes.trim() == 134_201_344, "the later trials' chunks go")
  check_held(mebibyte)

  check(routes.stats().live_bytes == 8000, "the early trials' blocks are left")
  for number, trial in trials[..1000] {
    check(routes.bytes(trial.left) == [u8.wrap(number); 8], "they have their bytes")
    check(not routes.has(trial.discarded), "a discarded block stays gone")
  }

  oak = routes.store("Oak")
  routes.rewind(trials[1000].mark)
  check(not routes.has(oak), "a mark that has been rewound past still stands for its moment")
  check(routes.stats().live_bytes == 8000, "it frees nothing older")
}

fn main() {
  tasks.isolated(limits: limits, () => resetting_after_trials())
  tasks.isolated(limits: limits, () => resetting_after_trials_in_the_first_chunk())
  tasks.isolated(limits: limits, () => rewinding_to_an_early_trial())
  tasks.isolated(limits: limits, () => rewinding_recycled_blocks())
  tasks.isolated(limits: limits, () => freeing_blocks_one_by_one())
  tasks.isolated(limits: limits, () => keeping_a_few_recycled_blocks())
}
