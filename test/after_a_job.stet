// Runs large jobs, gives back, and measures all that the arena still holds, in chunks or not.

import arena { Arena, Block, Mark, Options }
import random
import runtime
import tasks
import ./helpers { check, filled, pattern }

const mebibyte = 1 << 20

// The runtime only counts a task's memory if it has a limit. This one is never reached.
const limits = tasks.Limits { memory: 1 << 40 }

// What this task has reserved, whether or not it has been written.
fn held() -> Int {
  limits.memory - (runtime.read(:memory_left) else panic("expected a limit on memory"))
}

fn check_held(most: Int) {
  bytes = held()
  check(bytes < most, "the arena holds under {most} bytes, and not {bytes}")
}

fn recycling_arena() -> Arena {
  var routes = Arena.new(Options { id: 0 })
  routes.free(routes.allocate(64 << 10))
  routes
}

// Returns the first and the last of them.
fn fill_many(edit routes: Arena, count: Int, size: Int) -> [Block; 2] {
  first = filled(edit routes, size, 0)
  for number in 1..count - 1 { _ = filled(edit routes, size, number) }
  [first, filled(edit routes, size, count - 1)]
}

fn rewinding_recycled_blocks() {
  var routes = recycling_arena()
  depot = routes.store("Depot")
  mark = routes.mark()
  ends = fill_many(edit routes, 10_000_000, 8)
  routes.rewind(mark)
  check(routes.trim() == 85_393_200, "the job's chunks go")
  check_held(mebibyte)

  stats = routes.stats()
  check(stats.mode is :recycling and stats.mode_changes == 1, "it's still recycling")
  check(stats.chunks == 1 and stats.capacity == 16_384 and stats.live_bytes == 8, "little is left")
  check(routes.bytes(depot) == "Depot".bytes, "the depot has its bytes")
  check(not ends.any(block => routes.has(block)), "the job's blocks are gone")
  _ = fill_many(edit routes, 10_000_000, 8)
  check(not ends.any(block => routes.has(block)), "they stay gone")
}

fn fill_and_free_alternately(edit routes: Arena) {
  blocks = List.filled_by(1_000_000, number => filled(edit routes, 64, number))
  for first in [0, 1] {
    for index in first..blocks.size by 2 { routes.free(blocks[index]) }
  }
}

fn freeing_blocks_one_by_one() {
  var routes = Arena.new(Options { id: 0 })
  _ = routes.store("Depot")
  fill_and_free_alternately(edit routes)
  check(routes.trim() == 67_092_480, "the job's chunks go")
  check_held(mebibyte)

  stats = routes.stats()
  check(stats.mode is :recycling and stats.chunks == 1 and stats.live_bytes == 8, "little is left")
  _ = routes.allocate(16_376)
  check(routes.stats().chunks == 1, "the rest of the first chunk is one hole")
}

fn freeing_bumped_blocks_in_the_first_chunk() {
  var routes =
    Arena.new(Options { id: 0, first_chunk_size: 128 * mebibyte, recycle_after: 10.pow(15) })
  for _ in 0..2_097_152 { routes.free(routes.allocate(64)) }
  check(routes.trim() == 0, "no chunk goes")
  check(routes.stats().chunks == 1 and routes.stats().hole_bytes == 134_217_728, "it's all holes")
  check_held(133 * mebibyte)

  routes.reset()
  check(routes.trim() == 0, "no chunk goes with the bits")
  check_held(129 * mebibyte)
}

fn keeping_a_few_recycled_blocks() {
  var routes = recycling_arena()
  mark = routes.mark()
  var plan = List.filled_by(5000, number => routes.store(pattern(64, number)))
  _ = fill_many(edit routes, 1_000_000, 64)
  routes.keep(mark, edit plan)
  check(routes.trim() == 67_147_360, "the losers' chunks go")
  check_held(2 * mebibyte)

  stats = routes.stats()
  check(stats.chunks == 14 and stats.capacity == 336_744, "the plan's chunks stay")
  check(stats.live_bytes == 320_000, "just the plan is live")
  for number, route in plan {
    check(routes.bytes(route) == pattern(64, number), "it has its bytes")
  }

  routes.rewind(mark)
  check(routes.stats().live_bytes == 0, "a rewind frees the plan")
}

data Trial { left: Block, mark: Mark, discarded: Block }

// Returns the first thousand trials and the last. Each leaves one more block behind.
fn run_trials(edit routes: Arena) -> List<Trial> {
  count = 10_000_000
  var trials = List<Trial>()
  for number in 0..count {
    left = filled(edit routes, 8, number)
    mark = routes.mark()
    discarded = filled(edit routes, 8, number + 1)
    routes.rewind(mark)
    if number < 1000 or number == count - 1 { trials.push(Trial { left, mark, discarded }) }
  }

  trials
}

fn resetting_after_trials() {
  var routes = Arena.new(Options { id: 0 })
  _ = run_trials(edit routes)
  routes.reset()
  check(routes.trim() == 134_201_344, "the trials' chunks go")
  check_held(mebibyte)

  stats = routes.stats()
  check(stats.mode is :bumping and stats.chunks == 1 and stats.live_bytes == 0, "nothing is left")
}

fn resetting_after_trials_in_the_first_chunk() {
  var routes = Arena.new(Options { id: 0, first_chunk_size: 128 * mebibyte })
  _ = run_trials(edit routes)
  routes.reset()
  before = routes.stats()
  check(routes.trim() == 0, "no chunk goes")
  check_held(129 * mebibyte)
  check(routes.stats() == before, "the statistics are as they were")
}

fn rewinding_to_an_early_trial() {
  var routes = Arena.new(Options { id: 0 })
  trials = run_trials(edit routes)
  routes.rewind(trials[999].mark)
  check(routes.trim() == 134_201_344, "the later trials' chunks go")
  check_held(mebibyte)

  check(routes.stats().live_bytes == 8000, "the early trials' blocks are left")
  for number, trial in trials[..1000] {
    check(routes.bytes(trial.left) == [u8.wrap(number); 8], "they have their bytes")
    check(not routes.has(trial.discarded), "a discarded block stays gone")
  }

  oak = routes.store("Oak")
  routes.rewind(trials[1000].mark)
  check(not routes.has(oak), "a mark that has been rewound past still stands for its moment")
  check(routes.stats().live_bytes == 8000, "it frees nothing older")
}

type Work = filling | filling_large_blocks | freeing | trials | changing_mode | keeping | trimming
type Ending = rewinding | resetting | freeing

// Leaves none of its blocks live, and returns how many of its rewinds may still be on record.
fn run_job(edit routes: Arena, edit rng: random.Rng, options: Options, ending: Ending) -> Int {
  start = routes.mark()
  var blocks = List<Block>(), rewinds = 0
  for _ in 0..rng.between(2, 7) {
    count = rng.below(100_000)
    match Work.all[rng.below(Work.all.size)] {
      :filling => for _ in 0..count { blocks.push(routes.allocate(rng.below(100))) }
      :filling_large_blocks => for _ in 0..1 << rng.below(15) {
        blocks.push(routes.allocate(32_768 + rng.below(3) * 8))
      }
      :freeing => {
        rng.shuffle(edit blocks)
        for block in blocks.split_off(blocks.size / 2) { routes.free(block) }
      }
      :trials => for _ in 0..count {
        blocks.push(routes.allocate(8))
        mark = routes.mark()
        _ = routes.allocate(8)
        routes.rewind(mark)
        rewinds += 1
      }
      :changing_mode => for _ in 0..count / 8 {
        mark = routes.mark()
        routes.free(routes.allocate(min(options.recycle_after, 65_536)))
        routes.rewind(mark)
      }
      :keeping => {
        blocks.retain(_ => rng.chance(0.5))
        routes.keep(start, edit blocks)
      }
      :trimming => _ = routes.trim()
    }
  }

  rng.shuffle(edit blocks)
  match ending {
    :rewinding => routes.rewind(start)
    :resetting => routes.reset()
    :freeing => for block in blocks { routes.free(block) }
  }

  if ending is :freeing { rewinds } else { 0 }
}

// Gives back, and returns what the arena then holds outside its chunks.
fn bookkeeping(edit routes: Arena) -> Int {
  _ = routes.take_mode_changes()
  _ = routes.trim()
  held() - routes.stats().capacity
}

// Whatever the jobs do, the arena ends up holding little more than it did before them.
fn any_jobs(seed: Int) {
  var rng = random.new(seed)
  options = Options {
    id: 0,
    first_chunk_size: [8, 16_384, 64 * mebibyte][rng.below(3)],
    recycle_after: [8, 65_536, Int.max_value()][rng.below(3)],
    listed_changes: [1024, 1_000_000][rng.below(2)],
  }

  var routes = Arena.new(options), has_freed = rng.chance(0.5)
  if has_freed { routes.free(routes.allocate(65_536)) }
  for _ in 0..[0, 1, 100_000][rng.below(3)] { _ = routes.allocate(rng.below(100)) }

  for job in 0..2 {
    before = bookkeeping(edit routes)
    ending = Ending.all[rng.below(Ending.all.size)]
    rewinds = run_job(edit routes, edit rng, options, ending)
    after = bookkeeping(edit routes)

    // These are the allowances in README.md.
    has_freed = ending is :freeing or has_freed and ending is :rewinding
    needed = 16 * rewinds + if ending is :resetting { 0 } else { before }
    bits = if has_freed { routes.stats().capacity / 31 } else { 0 }
    most = needed + needed / 8 + bits + (256 << 10)
    check(after < most, "job {job} of seed {seed} leaves under {most} bytes, and not {after}")
  }
}

fn main() {
  for seed in 0..300 { tasks.isolated(limits: limits, () => any_jobs(seed)) }
  tasks.isolated(limits: limits, () => resetting_after_trials())
  tasks.isolated(limits: limits, () => resetting_after_trials_in_the_first_chunk())
  tasks.isolated(limits: limits, () => rewinding_to_an_early_trial())
  tasks.isolated(limits: limits, () => rewinding_recycled_blocks())
  tasks.isolated(limits: limits, () => freeing_blocks_one_by_one())
  tasks.isolated(limits: limits, () => freeing_bumped_blocks_in_the_first_chunk())
  tasks.isolated(limits: limits, () => keeping_a_few_recycled_blocks())
}
