import sim
import tasks
import /test/helpers { extent }

fn small_arena() -> Arena {
  Arena.new(Options { id: 0, first_chunk_size: 256, recycle_after: 64 })
}

expect Options { id: 0 }
  == Options { first_chunk_size: 16_384, recycle_after: 65_536, id: 0, listed_changes: 1024 }

test "blocks are laid one after another, on multiples of eight bytes" {
  var arena = small_arena()
  blocks = [3, 8, 0, 9, 1].map(size => arena.allocate(size))
  expect blocks.map(block => block.start) == [0, 8, 16, 24, 40]
  expect blocks.map(block => arena.bytes(block).size) == [3, 8, 0, 9, 1]
}

test "a block can be changed in place, and its neighbor isn't" {
  var arena = small_arena()
  first = arena.store("Elm Road")
  second = arena.store("Oak Lane")
  arena.bytes(first)[..3].copy_from("Ash")
  expect arena.bytes(first) == "Ash Road".bytes and arena.bytes(second) == "Oak Lane".bytes
}

test "a route that's copied through a list is a block of its own, in either mode" {
  var arena = Arena.new(Options { id: 0 })
  if each(false, true) { arena.free(arena.allocate(64 << 10)) }
  original = arena.store("Elm, Oak")
  mark = arena.mark()
  revised = arena.store(arena.bytes(original).list())
  arena.bytes(original)[..3].copy_from("Ash")
  expect arena.bytes(revised) == "Elm, Oak".bytes

  arena.rewind(mark)
  expect arena.bytes(original) == "Ash, Oak".bytes and arena.stats().live_bytes == 8
  expect arena.free(revised) fails Gone {}
  expect "{Gone {}}" == "the block has been freed, or is from another arena"
}

test "a chunk is filled to its last byte before another is taken" {
  var arena = small_arena()
  first = arena.store("Elm Road")
  _ = arena.allocate(248)
  expect arena.memory.count == 1
  _ = arena.allocate(1)
  expect arena.memory.count == 2 and arena.bytes(first) == "Elm Road".bytes
}

test "a block can be larger than any chunk so far" {
  var arena = small_arena()
  block = arena.allocate(100_001)
  expect arena.bytes(block).size == 100_001
}

test "nested marks each drop just what's newer" {
  var arena = small_arena()
  depot = arena.store("depot")
  outer = arena.mark()
  route = arena.store("route")
  inner = arena.mark()
  detour = arena.allocate(1000)

  arena.rewind(inner)
  expect arena.bytes(detour) fails Gone {}
  expect arena.bytes(route) == "route".bytes

  arena.rewind(outer)
  expect not arena.has(route) and arena.bytes(depot) == "depot".bytes

  arena.reset()
  expect not arena.has(depot)
}

test "a rewound block isn't mistaken for the one that takes its place" {
  var arena = small_arena()
  mark = arena.mark()
  before = arena.store("before")
  arena.rewind(mark)
  after = arena.store("after")
  expect after.start == before.start and arena.has(after) and not arena.has(before)
}

test "a mark that has been rewound past still stands for its moment" {
  var arena = small_arena()
  depot = arena.store("depot")
  outer = arena.mark()
  _ = arena.allocate(100)
  inner = arena.mark()
  arena.rewind(outer)

  // This is newer than the inner mark, though it lies below where the cursor was then.
  route = arena.store("route")
  arena.rewind(inner)
  expect arena.has(depot) and not arena.has(route)
}

test "repeated trials reuse the same chunks" {
  var arena = small_arena()
  for sizes in [[200, 200, 5000], [5000, 200, 200], [200, 5000, 200]] {
    mark = arena.mark()
    for size in sizes { _ = arena.allocate(size) }
    arena.rewind(mark)
  }

  capacity = arena.memory.capacity
  for _ in 0..100 {
    for size in [5000, 200, 200] { _ = arena.allocate(size) }
    arena.reset()
  }

  expect arena.memory.capacity == capacity
}

test "a freed block is gone, and can't be freed again" {
  var arena = small_arena()
  [before, freed, after] = ["Elm", "", "Oak"].map(name => arena.store(name)) else panic("three")
  arena.free(freed)
  expect arena.bytes(freed) fails Gone {}
  expect arena.free(freed) fails Gone {}
  expect arena.bytes(before) == "Elm".bytes and arena.bytes(after) == "Oak".bytes
  expect arena.stats().live_bytes == 16 and arena.stats().hole_bytes == 8
}

test "a rewind takes back the holes of newer blocks, and doesn't revive an older block" {
  var arena = small_arena()
  older = arena.allocate(16)
  mark = arena.mark()
  newer = arena.allocate(40)
  arena.free(older)
  arena.free(newer)
  arena.rewind(mark)
  expect not arena.has(older) and arena.stats().hole_bytes == 16

  next = arena.allocate(40)
  expect next.start == newer.start and arena.has(next)
}

// Fills a small arena's first chunk with eight blocks, each of 32 copies of its index.
fn fill_chunk(edit arena: Arena) -> List<Block> {
  List.filled_by(8, index => arena.store(List.filled(32, u8(index))))
}

test "holes are left alone until enough has been freed, and are then reused" {
  var arena = small_arena()
  blocks = [56, 8, 8, 8].map(size => arena.allocate(size))
  arena.free(blocks[0])
  expect arena.mode() == :bumping and arena.allocate(56).start == 80

  arena.free(blocks[2])
  expect arena.mode() == :recycling
  expect arena.allocate(8).start == blocks[2].start and arena.allocate(56).start == blocks[0].start
  expect not arena.has(blocks[0]) and not arena.has(blocks[2])
}

test "a new chunk is only taken once no hole fits" {
  var arena = small_arena()
  blocks = fill_chunk(edit arena)
  for index in [1, 2, 5] { arena.free(blocks[index]) }
  for size in [64, 24] { _ = arena.allocate(size) }
  expect arena.stats().chunks == 1
  _ = arena.allocate(9)
  expect arena.stats().chunks == 2
}

test "a chunk adds an eighth while recycling, and doubles the capacity while bumping" {
  var arena = Arena.new(Options { id: 0, first_chunk_size: 1024, recycle_after: 8 })
  blocks = List.filled_by(128, _ => arena.allocate(8))
  arena.free(blocks[0])
  _ = arena.allocate(16)
  expect arena.stats() == Stats {
    mode: :recycling,
    mode_changes: 1,
    live_bytes: 1032,
    hole_bytes: 120,
    chunks: 2,
    capacity: 1152,
  }

  // These take a hole, an exact eighth, an eighth that's rounded up, and the block's rounded size.
  for (size, grown) in [(112, (2, 1152)), (16, (3, 1296)), (136, (4, 1464)), (1001, (5, 2472))] {
    _ = arena.allocate(size)
    expect extent(arena) == grown
  }

  arena.reset()
  expect arena.mode() == :bumping and extent(arena) == (5, 2472)
  _ = arena.allocate(1024)
  expect extent(arena) == (5, 2472)
  _ = arena.allocate(1024)
  expect extent(arena) == (6, 4944)
}

test "the end of a chunk that the cursor skipped is a hole too" {
  var arena = small_arena()
  first = arena.allocate(64)
  for size in [8, 256] { _ = arena.allocate(size) }
  arena.free(first)
  expect arena.allocate(184).start == 72 and arena.stats().chunks == 2
}

test "a rewind frees a newer block in an older hole, and keeps an older one in the next hole" {
  var arena = small_arena()
  blocks = fill_chunk(edit arena)
  for index in [1, 3] { arena.free(blocks[index]) }
  older = arena.store(List.filled(32, u8(9)))
  mark = arena.mark()
  newer = arena.allocate(32)
  arena.rewind(mark)

  expect not arena.has(newer) and arena.bytes(older) == List.filled(32, u8(9))
  for index in [0, 2, 4] {
    expect arena.bytes(blocks[index]) == List.filled(32, u8(index))
  }

  expect arena.allocate(32).start == newer.start and not arena.has(newer)
}

test "a mark from before the recycling frees both bumped and recycled blocks" {
  var arena = small_arena()
  blocks = [64, 8].map(size => arena.allocate(size))
  mark = arena.mark()
  bumped = [100, 8, 300].map(size => arena.allocate(size))
  for block in [bumped[1], blocks[0]] { arena.free(block) }
  recycled = arena.allocate(64)
  arena.rewind(mark)

  expect not arena.has(recycled) and not bumped.any(block => arena.has(block))
  expect arena.has(blocks[1]) and arena.stats().live_bytes == 8
  expect arena.mode() == :recycling and arena.allocate(184).start == 72
}

test "a rewind goes back to bumping if it leaves less than half the threshold freed" {
  var arena = small_arena()
  older = arena.allocate(each(24, 32))
  mark = arena.mark()
  newer = arena.allocate(40)
  for block in [older, newer] { arena.free(block) }
  recycled = arena.allocate(24)
  arena.rewind(mark)
  expect arena.mode() == if older.size == 24 { :bumping } else { :recycling }
  expect not arena.has(recycled) and not arena.has(older) and arena.stats().live_bytes == 0
}

test "a block from one spell of recycling isn't found in the next" {
  var arena = small_arena()
  arena.free(arena.allocate(64))
  first = arena.allocate(8)
  arena.reset()
  arena.free(arena.allocate(64))
  second = arena.allocate(8)
  expect second.start == first.start and arena.has(second) and not arena.has(first)
}

test "the statistics show each change of mode" {
  var arena = small_arena()
  blocks = fill_chunk(edit arena)
  for index in [1, 3, 5] { arena.free(blocks[index]) }
  arena.reset()

  started = Stats {
    mode: :recycling,
    mode_changes: 1,
    live_bytes: 192,
    hole_bytes: 64,
    chunks: 1,
    capacity: 256,
  }

  stopped = Stats { ..started, mode: :bumping, mode_changes: 2, live_bytes: 0, hole_bytes: 0 }
  expected = [
    ModeChange { freed_bytes: 64, after: started },
    ModeChange { freed_bytes: 0, after: stopped },
  ]
  expect arena.mode_changes() == expected
  expect arena.take_mode_changes() == expected
  expect arena.mode_changes().is_empty() and arena.stats() == stopped
}

test "the latest changes of mode are listed, and all of them are counted" {
  listed_changes = each(1, 2, 5)
  trims = each(false, true)
  var arena = Arena.new(Options { id: 0, recycle_after: 8, listed_changes })
  for count in 1..=30 {
    if count % 2 == 1 { arena.free(arena.allocate(8)) } else { arena.reset() }
    expected = List.filled_by(count, index => index + 1).last_items(listed_changes).list()
    if trims and count % 3 == 0 { expect arena.trim() == 0 }
    expect arena.mode_changes().map(change => change.after.mode_changes) == expected
    expect arena.stats().mode_changes == count
      and history.stored_count(arena.history) <= 2 * listed_changes
  }

  expect arena.take_mode_changes().size == listed_changes and arena.mode_changes().is_empty()
}

// The model in tests/ sees an arena's layout through these three. It knows a chunk by its rank.
pub fn chunk_and_offset(arena: Arena, block: Block) -> (Int, Int) {
  (arena.memory.order.rank_of(chunk_of(block.start)), offset_of(block.start))
}

pub fn chunk_sizes(arena: Arena) -> List<Int> {
  List.filled_by(
    arena.memory.count,
    rank => arena.memory.span_of(arena.memory.order.chunk_at(rank)).size(),
  )
}

pub fn listed_bytes(arena: Arena) -> Int? {
  arena.recycler.map(recycling => recycler.hole_bytes(recycling))
}

test "an arena refuses a block from one with another id" {
  var north = Arena.new(Options { id: 1 }), south = Arena.new(Options { id: 2 })
  ours = north.store("Elm Road")
  theirs = south.store("Oak Lane")
  expect north.bytes(theirs) fails Gone {}
  expect north.free(theirs) fails Gone {}
  expect north.bytes(ours) == "Elm Road".bytes
}

test "a block that's freed in the wrong arena does no harm to either" {
  var north = Arena.new(Options { id: 0 }), south = Arena.new(Options { id: 1 })
  elm = north.store("Elm")
  ash = south.store("Ash")
  expect not south.has(elm)
  expect south.free(elm) fails Gone {}
  expect north.bytes(elm) == "Elm".bytes and south.bytes(ash) == "Ash".bytes
}

test "an arena refuses a block from one with another id, whichever mode each is in" {
  var arenas = [u16(0), 65_535].map(id => Arena.new(Options { id, recycle_after: 8 }))
  for edit arena in arenas {
    if each(false, true) { arena.free(arena.allocate(8)) }
  }

  blocks = [arenas[0].allocate(8), arenas[1].allocate(8)]
  expect arenas[0].has(blocks[0]) and arenas[1].has(blocks[1])
  expect not arenas[0].has(blocks[1]) and not arenas[1].has(blocks[0])
}

test "rewinding to a mark from an arena with another id panics" {
  sim.allow_panics(1)
  mark = Arena.new(Options { id: 2 }).mark()
  expect tasks.isolated(() => {
    var north = Arena.new(Options { id: 1 })
    north.rewind(mark)
  }) fails tasks.StopReport { .. }
}

test "a block that's outside an arena with the same id panics, and isn't read" {
  sim.allow_panics(1)
  stray = Arena.new(Options { id: 0 }).allocate(each(300, 100_000))
  expect tasks.isolated(() => small_arena().bytes(stray).list()) fails tasks.StopReport { .. }
}

test "a size that turns out to be negative or over 2^47 panics" {
  sim.allow_panics(1)
  size = each(-1, (1 << 47) + 1)
  expect tasks.isolated(() => {
    var arena = Arena.new(Options { id: 0 })
    arena.allocate(size)
  }) fails tasks.StopReport { .. }
}
