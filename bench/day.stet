// Times a school bus planner's day, in one arena with the default options. Each route is written
// in full when it's made, and is read back once. The times go to standard error, so that the
// outputs of two builds can be compared.

import arena { Arena, Block, Options }
import random { Rng }

const routes_per_trial = 5000
const routes_per_inner_mark = 50
const revisions_per_trial = 10_000
const largest_route = 4096

unique type Planner {
  routes: Arena,
  rng: Rng,
  // Each route is a copy of the first few of these.
  stops: List<u8>,
  // The live routes of the trial that's being built.
  trial: List<Block> = [],
  // This depends on every byte that has been read back.
  checksum: u64 = 0,
}

// A route has 8 to 120 bytes, apart from one in a hundred, which has up to 4 KiB.
fn Planner.random_size(edit self) -> Int {
  if @rng.below(100) == 0 { @rng.between(8, largest_route) } else { @rng.between(8, 120) }
}

fn Planner.build(edit self, size: Int) -> Block { @routes.store(@stops[..size]) }

// Reads eight bytes at a time. The last eight may overlap the ones before them.
fn Planner.read_back(edit self, route: Block) {
  stops = @routes.bytes(route)
  var sum = stops.load_le64(stops.size - 8), at = 0
  while at + 8 < stops.size {
    sum ^= stops.load_le64(at)
    at += 8
  }

  @checksum = @checksum +% sum
}

fn Planner.read_back_from(edit self, first: Int) {
  for index in first..@trial.size { @read_back(@trial[index]) }
  @trial.truncate(first)
}

// A route is read back just before it's freed or rewound.
fn Planner.run_trial(edit self, frees_half: Bool) {
  before_trial = @routes.mark()
  for _ in 0..routes_per_trial by routes_per_inner_mark {
    inner = @routes.mark()
    var older_count = @trial.size
    for _ in 0..routes_per_inner_mark {
      @trial.push(@build(@random_size()))
      if frees_half and @rng.below(2) == 0 {
        // The routes that are older than the inner mark stay at the front of the list.
        var index = @rng.below(@trial.size)
        if index < older_count {
          older_count -= 1
          @trial.swap(index, older_count)
          index = older_count
        }

        route = @trial.swap_remove(index)
        @read_back(route)
        @routes.free(route)
      }
    }

    if @rng.below(2) == 0 {
      @read_back_from(older_count)
      @routes.rewind(inner)
    }
  }

  @read_back_from(0)
  @routes.rewind(before_trial)
}

fn Planner.revise_plan(edit self, route_count: Int, revision_count: Int) {
  before_plan = @routes.mark()
  var plan = List.filled_by(route_count, _ => @build(@random_size()))
  for revision in 1..=revision_count {
    before_revision = @routes.mark()
    index = @rng.below(route_count)
    @read_back(plan[index])
    var size = @random_size()
    while size == plan[index].size { size = @random_size() }
    replacement = @build(size)
    @read_back(replacement)
    if @rng.below(4) == 0 {
      @routes.free(replace(edit plan[index], replacement))
    } else {
      @routes.rewind(before_revision)
    }

    if revision % revisions_per_trial == 0 { @run_trial(frees_half: false) }
  }

  Console.print("{@routes.stats()}")
  @routes.rewind(before_plan)
}

fn time<E>(title: Str, work: fn() fails E) fails E {
  start = Clock.monotonic()
  work()
  Log.line("{(Clock.monotonic() - start).ms()} ms for {title}")
}

fn main() {
  var rng = random.new(1)
  var planner = Planner {
    routes: Arena.new(Options { id: 0 }),
    stops: rng.bytes(largest_route),
    rng,
  }

  time("trials", () => {
    for _ in 0..40_000 { planner.run_trial(frees_half: false) }
  })

  time("trials with frees", () => {
    for _ in 0..4000 { planner.run_trial(frees_half: true) }
  })

  time("revising 5,000 routes", () => planner.revise_plan(5000, 30_000_000))
  time("revising 500,000 routes", () => planner.revise_plan(500_000, 10_000_000))
  Console.print("{planner.routes.stats()}, checksum {planner.checksum}")
}
