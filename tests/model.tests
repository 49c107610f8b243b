// Runs an arena beside a plain version, which is a list of every block that was ever allocated.
// The plain version finds holes by looking at the stretches between the live blocks.

import arena {
  Arena, Block, Gone, Mark, Mode, Options, chunk_and_offset, chunk_sizes, listed_bytes,
}
import random

data Record {
  block: Block,
  contents: List<u8>,
  was_bumped: Bool,
  is_freed: Bool = false,
  is_rewound: Bool = false,
  has_lost_its_chunk: Bool = false,
}

fn Record.is_live(self) -> Bool { not @is_freed and not @is_rewound }

fn rounded(size: Int) -> Int {
  if size == 0 { 8 } else { size.ceil_div(8) * 8 }
}

data Stretch { chunk: Int, offset: Int, size: Int }

unique type Pair {
  real: Arena,
  threshold: Int,
  records: List<Record> = [],
  // Each mark is kept with the number of blocks that came before it.
  marks: List<(Mark, Int)> = [],
  mode: Mode = :bumping,
  changes: List<(Mode, Int)> = [],
}

fn Pair.new(options: Options) -> Pair {
  real = Arena.new(options)
  expect chunk_sizes(real) == [rounded(options.first_chunk_size)]
  Pair { real, threshold: options.recycle_after }
}

// This also checks that the live blocks lie inside their chunks, and that none overlap.
fn Pair.free_stretches(self) -> List<Stretch> {
  var stretches = List<Stretch>(), taken = List<(Int, Int, Int)>()
  for record in @records {
    (chunk, offset) = chunk_and_offset(@real, record.block)
    if record.is_live() { taken.push((chunk, offset, rounded(record.contents.size))) }
  }

  for chunk, chunk_size in chunk_sizes(@real) {
    var end = 0
    for (_, offset, size) in taken.filter(span => span.0 == chunk).sorted()
        + [(chunk, chunk_size, 0)] {
      expect offset >= end
      if offset > end {
        stretches.push(Stretch { chunk, offset: end, size: offset - end })
      }

      end = offset + size
    }
  }

  stretches
}

fn Pair.freed_bytes(self) -> Int {
  @records.sum(record => {
    counts = record.was_bumped and record.is_freed and not record.is_rewound
    if counts { rounded(record.contents.size) } else { 0 }
  })
}

// Where the last block that hasn't been rewound ends. If its chunk has gone, that's past the end of
// the one before.
fn Pair.cursor(self) -> (Int, Int) {
  last = @records.last_where(record => not record.is_rewound) else return (0, 0)
  if last.has_lost_its_chunk {
    before = @records.last_where(record => not record.is_rewound and not record.has_lost_its_chunk)
    chunk = before.map(record => chunk_and_offset(@real, record.block).0) else 0
    return (chunk, chunk_sizes(@real)[chunk])
  }

  (chunk, offset) = chunk_and_offset(@real, last.block)
  (chunk, offset + rounded(last.contents.size))
}

fn Pair.change_mode(edit self, mode: Mode) {
  @mode = mode
  @changes.push((mode, @freed_bytes()))
}

fn Pair.allocate(edit self, size: Int) {
  sizes_before = chunk_sizes(@real)
  fitting = @free_stretches().filter(stretch => stretch.size >= rounded(size))

  // The contents are small 32-bit numbers, which the arena could mistake for the ids of holes.
  // They count up, so that bytes which have been moved to the wrong place don't look right.
  contents =
    List.filled_by(size, at => u8(if at % 4 == 0 { (@records.size + at / 4) % 13 } else { 0 }))
  block = @real.store(contents)
  place = chunk_and_offset(@real, block)

  // The chunks keep their sizes, though a spare may change places.
  step = if @mode is :recycling { rounded(sizes_before.sum() / 8) } else { sizes_before.sum() }
  new_chunk = max(step, rounded(size))
  has_grown = @real.stats().chunks > sizes_before.size
  expected_sizes = if has_grown { sizes_before + [new_chunk] } else { sizes_before }
  expect chunk_sizes(@real).sorted() == expected_sizes.sorted()

  if @mode is :bumping {
    (chunk, offset) = @cursor()
    has_room = offset + rounded(size) <= sizes_before[chunk]
    expect place == if has_room { (chunk, offset) } else { (chunk + 1, 0) }
    has_spare = sizes_before[chunk + 1..].any(spare => spare >= rounded(size))
    expect @real.stats().chunks == sizes_before.size + if has_room or has_spare { 0 } else { 1 }
  } else if fitting.min_by(stretch => stretch.size) is some(smallest) {
    expect chunk_sizes(@real) == sizes_before
    expect fitting.any(
      stretch => (stretch.chunk, stretch.offset) == place and stretch.size == smallest.size
    )
  }

  @records.push(Record { block, contents, was_bumped: @mode is :bumping })
}

fn Pair.free(edit self, index: Int) {
  if not @records[index].is_live() {
    expect @real.free(@records[index].block) fails Gone {}
    return
  }

  @real.free(@records[index].block)
  @records[index].is_freed = true
  if @mode is :bumping and @freed_bytes() >= @threshold { @change_mode(:recycling) }
}

fn Pair.drop_records_from(edit self, first: Int) {
  for edit record in @records[first..] { record.is_rewound = true }
  if @mode is :recycling and F64(@freed_bytes()) < F64(@threshold) / 2.0 { @change_mode(:bumping) }
}

// Lists the records with these indexes. It's a rewind, and then a new block for each winner.
fn Pair.keep(edit self, mark: Mark, older_count: Int, indexes: [Int]) {
  listed = indexes.map(index => @records[index].block)
  var kept = copy listed
  if not indexes.all(index => @records[index].is_live()) {
    expect @real.keep(mark, edit kept) fails Gone {}
    expect kept == listed
    return
  }

  sizes_before = chunk_sizes(@real)
  places_before = listed.map(block => chunk_and_offset(@real, block))
  mode_before = @mode
  @real.keep(mark, edit kept)
  @drop_records_from(older_count)
  mark_place = @cursor()

  var successors = List<(Record, Bool)>()
  for at, index in indexes {
    Record { block, contents, .. } = @records[index]
    if index < older_count {
      expect kept[at] == block
    } else if indexes[..at].find(index) is some(first) {
      expect kept[at] == kept[first]
    } else {
      successor = Record { block: kept[at], contents, was_bumped: @mode is :bumping }
      successors.push((successor, places_before[at] < mark_place))
    }
  }

  successors.sort_by(((successor, _)) => chunk_and_offset(@real, successor.block))
  for (successor, _) in successors {
    (chunk, offset) = @cursor()
    place = chunk_and_offset(@real, successor.block)
    if @mode is :bumping { expect place == (chunk, offset) or place == (chunk + 1, 0) }
    @records.push(successor)
  }

  // A new chunk doubles the capacity, and is only for winners that lay below the mark.
  if @real.stats().chunks > sizes_before.size {
    new_chunk = @cursor().0
    expect @mode != mode_before and chunk_sizes(@real)[new_chunk] == sizes_before.sum()
    for (successor, was_below_mark) in successors {
      expect was_below_mark or chunk_and_offset(@real, successor.block).0 < new_chunk
    }

    expect chunk_sizes(@real).sorted() == (sizes_before + [sizes_before.sum()]).sorted()
  } else {
    expect chunk_sizes(@real).sorted() == sizes_before.sorted()
  }

  if @mode != mode_before { expect @real.mode_changes().last()?.after == @real.stats() }
}

// The first chunk stays, and so do those with a live block. Nothing else changes.
fn Pair.trim(edit self) {
  sizes_before = chunk_sizes(@real)
  var stays = List.filled_by(sizes_before.size, chunk => chunk == 0)
  for record in @records {
    if record.is_live() { stays[chunk_and_offset(@real, record.block).0] = true }
  }

  for edit record in @records {
    if record.is_rewound or record.has_lost_its_chunk { continue }
    record.has_lost_its_chunk = not stays[chunk_and_offset(@real, record.block).0]
  }

  var sizes = List<Int>()
  for chunk, size in sizes_before {
    if stays[chunk] { sizes.push(size) }
  }

  expect @real.trim() == sizes_before.sum() - sizes.sum()
  expect chunk_sizes(@real) == sizes
}

// A step's number counts back from the newest block or mark.
type Step =
  | allocate(u8)
  | allocate_large(u16)
  | free_live(u8)
  | free_any(u8)
  | mark
  | rewind(u8)
  | keep_live(u8, List<u8>)
  | keep_any(u8, List<u8>)
  | keep_all(u8)
  | reset
  | trim

fn count_back(size: Int, pick: u8) -> Int? {
  if size == 0 { none } else { size - 1 - Int(pick) % size }
}

fn Pair.all_indexes(self) -> List<Int> { List.filled_by(@records.size, index => index) }

fn Pair.live_indexes(self) -> List<Int> {
  @all_indexes().filter(index => @records[index].is_live())
}

fn pick_from(indexes: [Int], picks: [u8]) -> List<Int> {
  picks.filter_map(pick => count_back(indexes.size, pick)).map(at => indexes[at])
}

fn Pair.keep_through(edit self, pick: u8, indexes: [Int]) {
  (mark, older_count) = @marks[count_back(@marks.size, pick) else return]
  @keep(mark, older_count, indexes)
}

fn Pair.step(edit self, step: Step) {
  match step {
    :allocate(size) => @allocate(size)
    :allocate_large(size) => @allocate(size)
    :free_live(pick) => {
      live = @live_indexes()
      if count_back(live.size, pick) is some(at) { @free(live[at]) }
    }
    :free_any(pick) => if count_back(@records.size, pick) is some(index) { @free(index) }
    :mark => @marks.push((@real.mark(), @records.size))
    :rewind(pick) => if count_back(@marks.size, pick) is some(index) {
      (mark, older_count) = @marks[index]
      @real.rewind(mark)
      @drop_records_from(older_count)
    }
    :keep_live(pick, picks) => @keep_through(pick, pick_from(@live_indexes(), picks))
    :keep_any(pick, picks) => @keep_through(pick, pick_from(@all_indexes(), picks))
    :keep_all(pick) => @keep_through(pick, @live_indexes())
    :reset => {
      @real.reset()
      @drop_records_from(0)
    }
    :trim => @trim()
  }

  @compare()
}

fn Pair.compare(self) {
  var live_bytes = 0
  for record in @records {
    expect @real.has(record.block) == record.is_live()
    if record.is_live() {
      expect @real.bytes(record.block) == record.contents
      live_bytes += rounded(record.contents.size)
    }
  }

  stats = @real.stats()
  free_bytes = @free_stretches().sum(stretch => stretch.size)
  expect stats.mode == @mode and stats.mode_changes == @changes.size
  expect stats.live_bytes == live_bytes and stats.capacity == live_bytes + free_bytes
  expect stats.hole_bytes == if @mode is :recycling { free_bytes } else { @freed_bytes() }
  expect listed_bytes(@real) == if @mode is :recycling { some(free_bytes) } else { none }
  expect @real.mode_changes().map(change => (change.after.mode, change.freed_bytes)) == @changes
}

test "any steps agree with the plain version" (
  first_chunk_size: u8,
  threshold: u8,
  steps: List<Step>,
) {
  var pair = Pair.new(Options { id: 0, first_chunk_size, recycle_after: Int(threshold) + 1 })
  for step in steps { pair.step(step) }
}

test "every short sequence agrees with the plain version" {
  steps: List<Step> = [
    :allocate(8),
    :allocate(24),
    :free_live(0),
    :free_live(1),
    :mark,
    :rewind(0),
    :rewind(1),
    :keep_live(0, [0, 2]),
    :trim,
  ]
  length = 5
  for number in 0..steps.size.pow(length) {
    var pair = Pair.new(Options { id: 0, first_chunk_size: 32, recycle_after: 16 })
    for step in [Step.allocate(8), :mark, :allocate(8)] { pair.step(step) }
    for digit in 0..length {
      pair.step(steps[number / steps.size.pow(digit) % steps.size])
    }
  }
}

fn random_step(edit rng: random.Rng, has_large_blocks: Bool, trims: Bool) -> Step {
  pick = u8(rng.below(256))
  match rng.below(if trims { 230 } else { 215 }) {
    0..=14 if has_large_blocks => :allocate_large(u16(rng.below(65_536)))
    0..=99 => :allocate(pick % 80)
    100..=159 => :free_live(pick)
    160..=169 => :free_any(pick)
    170..=184 => :mark
    185..=196 => :rewind(pick % 3)
    197..=198 => :rewind(pick)
    199..=208 => :keep_live(pick % 3, rng.bytes(rng.below(12)).map(back => back % 16))
    209..=210 => :keep_any(pick, rng.bytes(rng.below(3)))
    211..=213 => :keep_all(pick)
    214 => :reset
    else => :trim
  }
}

test "a long run agrees with the plain version" (seed: u32, has_large_blocks: Bool, trims: Bool) {
  var rng = random.new(seed)
  var pair =
    Pair.new(Options { id: 0, first_chunk_size: rng.below(500), recycle_after: 1 + rng.below(800) })
  for _ in 0..400 { pair.step(random_step(edit rng, has_large_blocks, trims)) }
}

// Each trial frees enough to start the recycling, and then fills the holes on both sides of its
// mark. The chunks are small, so the winners often have no room to spare.
test "keeping that ends the recycling agrees with the plain version" (seed: u32) {
  var rng = random.new(seed)
  for _ in 0..20 {
    var pair = Pair.new(Options { id: 0, first_chunk_size: rng.below(400), recycle_after: 100 })
    for _ in 0..rng.between(1, 6) { pair.step(:allocate(u8(rng.below(25)))) }
    for _ in 0..2 { pair.step(:free_live(u8(rng.below(2)))) }
    pair.step(:mark)
    while pair.mode is :bumping {
      pair.step(:allocate(u8(rng.below(100))))
      if rng.chance(0.8) { pair.step(:free_live(0)) }
    }

    for _ in 0..rng.between(1, 12) { pair.step(:allocate(u8(rng.below(100)))) }
    var listed = pair.live_indexes().filter(_ => rng.chance(0.85))
    rng.shuffle(edit listed)
    pair.keep_through(0, listed)
    expect pair.mode == :bumping
    pair.compare()
    for _ in 0..5 {
      pair.step(random_step(edit rng, has_large_blocks: false, trims: false))
    }
  }
}

// After a reset, it bumps through the small chunks that it took while recycling.
test "an arena with many chunks agrees with the plain version" (
  seed: u32,
  is_reset: Bool,
  trims: Bool,
) {
  var rng = random.new(seed)
  var pair = Pair.new(Options { id: 0, first_chunk_size: 8, recycle_after: 64 })
  for step in [Step.mark, :allocate(64), :free_live(0), :mark] { pair.step(step) }
  while pair.real.stats().chunks < 70 { pair.allocate(pair.real.stats().capacity / 8) }

  if is_reset { pair.step(:reset) }
  for _ in 0..200 {
    pair.step(random_step(edit rng, has_large_blocks: true, trims))
  }
}

// Few blocks stay live, so chunks keep going and their numbers are reused. The marks then lie in
// chunks that have gone, and the winners lie in chunks whose numbers are out of order.
test "an arena that keeps giving back agrees with the plain version" (seed: u32, bumps_on: Bool) {
  var rng = random.new(seed)
  recycle_after = if bumps_on { Int.max_value() } else { 1 + rng.below(3000) }
  var pair = Pair.new(Options { id: 0, first_chunk_size: rng.below(100), recycle_after })
  for _ in 0..300 {
    pick = u8(rng.below(256))
    capacity = min(pair.real.stats().capacity, 2000)
    pair.step(match rng.below(100) {
      0..=19 => :allocate(pick % 40)
      20..=31 => :allocate_large(u16(rng.below(capacity)))
      32..=63 => :free_live(pick)
      64..=73 => :mark
      74..=77 => :rewind(pick % 8)
      78..=82 => :keep_all(pick % 8)
      83 => :keep_all(pick)
      84..=85 => :free_any(pick)
      else => :trim
    })
  }
}

fn Pair.build_route(edit self, edit rng: random.Rng) {
  largest = if rng.chance(0.05) { 4096 } else { 120 }
  @step(:allocate_large(u16(rng.between(8, largest))))
}

fn Pair.run_trial(edit self, edit rng: random.Rng, frees_half: Bool) {
  group_count = 4
  @step(:mark)
  for _ in 0..group_count {
    @step(:mark)
    for _ in 0..5 {
      @build_route(edit rng)
      if frees_half and rng.chance(0.5) { @step(:free_live(u8(rng.below(256)))) }
    }

    if rng.chance(0.5) { @step(:rewind(0)) }
  }

  @step(:rewind(u8(group_count)))
}

// This is bench/day.stet in miniature.
test "a planner's day agrees with the plain version" (seed: u32, has_large_hole: Bool) {
  var rng = random.new(seed)
  var pair = Pair.new(Options {
    id: 0,
    first_chunk_size: if has_large_hole { 40_000 } else { 512 },
    recycle_after: 256,
  })

  for frees_half in [false, false, true, true] { pair.run_trial(edit rng, frees_half) }
  for _ in 0..30 { pair.build_route(edit rng) }
  for revision in 1..=120 {
    pair.step(:mark)
    pair.build_route(edit rng)
    pair.step(if rng.chance(0.75) { :rewind(0) } else { :free_live(u8(rng.between(1, 29))) })
    if revision % 40 == 0 { pair.run_trial(edit rng, frees_half: false) }
  }
}
