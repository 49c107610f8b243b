# arena
This Stet package is an arena allocator. It's for programs that make many blocks of bytes and usually discard them together, such as a school bus planner that builds thousands of trial routes.

An arena takes large *chunks* of memory from the system. At first it's *bumping*, which means that it hands out blocks by advancing a cursor. Once enough blocks have been freed one by one, it starts *recycling*, and puts new blocks in the holes that those left. In either mode you can make a *mark*, and later *rewind* to it to free every block that's newer.

## Getting started
Add the package to your program with `stet add PATH/TO/THIS/FOLDER depot/arena`, where `depot` is any scope that you like. **The first build can take four minutes or more,** and much of that wait may come in `stet add`. Later builds take seconds. Put this in src/main.stet, and run it with `stet run src/main.stet`.

```stet
import depot/arena { Arena, Options }

fn main() {
  var routes = Arena.new(Options { id: 0, recycle_after: 16 })
  draft = routes.store("Elm, Oak, School")
  kept = routes.store("Ash, Fir, School")
  routes.free(draft)  // That's 16 bytes, so the arena starts recycling.

  mark = routes.mark()
  trial = routes.store("Oak, Elm, School")  // This goes into the draft's hole.
  routes.rewind(mark)

  routes.bytes(kept)[..3].copy_from("Yew")
  Console.print(routes.bytes(kept).utf8_lossy())  // Yew, Fir, School
  Console.print("{routes.mode()} {routes.has(trial)}")  // recycling false
}
```

demo/main.stet is a small planner. Run it from this folder with `stet build demo/main.stet -o tmp/demo && tmp/demo`.

| Call | What it does |
|-|-|
| `Arena.new(options)` | Makes an arena. The options need an `id`, from 0 to 65,535. The others have defaults: `first_chunk_size` (16 KiB), `recycle_after` (64 KiB) and `listed_changes` (1,024). |
| `allocate(size)` | Returns a block. Its bytes aren't cleared. |
| `store(contents)` | Returns a block that holds a copy of the contents. |
| `bytes(block)` | Returns the block's bytes, to read or change in place. |
| `has(block)` | Says whether the block is still live. |
| `free(block)` | Frees one block. |
| `mark()`, `rewind(mark)` | Save a moment, and free the blocks that were allocated since. |
| `keep(mark, edit blocks)` | Rewinds to the mark, but keeps what's in these blocks. |
| `reset()` | Frees every block. |
| `trim()` | Gives back every chunk but the first that holds no live block, and returns how many bytes that was. |
| `mode()`, `stats()` | Give the mode, and counts of bytes, chunks and changes of mode. |
| `mode_changes()`, `take_mode_changes()` | List the latest `listed_changes` changes of mode, each with the statistics at that time. Taking the list empties it. |

`bytes`, `free` and `keep` fail with `Gone` if a block has been freed or rewound. **If you have several arenas, at once or one after another, give each its own `id`.** An arena can't recognize a block or a mark from another with the same id. Using one may read or free one of its own blocks with no error, or panic.

Marks nest and needn't be released. You can use one again, even after a rewind to an older one. A rewind only frees blocks, so it doesn't undo a write or a `free`.

To copy a route to another block of the same arena, go through a list, as in `routes.store(routes.bytes(route).list())`.

## Keeping the best plan so far
Make one mark, and after each trial keep whichever plan is better. Everything else goes at once.

```stet
import depot/arena { Arena, Block, Options }

fn length(plan: [Block]) -> Int { plan.sum(route => route.size) }

fn main() {
  var routes = Arena.new(Options { id: 0 }), best = List<Block>()
  mark = routes.mark()
  for trial in ["Elm Oak School|Ash Fir School", "Elm School|Ash Oak", "Oak Elm Ash|Fir School"] {
    plan = trial.split('|').map(stops => routes.store(stops))
    if best.is_empty() or length(plan) < length(best) { best = plan }
    routes.keep(mark, edit best)
  }

  for route in best { Console.print(routes.bytes(route).utf8_lossy()) }  // Elm School, then Ash Oak
}
```

A listed block that's newer than the mark is a *winner*. The rewind frees it like any other, and its place in the list gets a *successor*, a new block with the same bytes. **So use the blocks in the list from then on, since any other copy of a winner is gone.** The list may be in any order, and may have older blocks and repeats. While bumping, the winners slide down to the mark and leave no holes. While recycling, they stay where they are.

## Giving memory back
An arena keeps its chunks for the next job, until it's dropped or you call `trim`. That call also gives back spare bookkeeping, which neither its result nor `capacity` counts.

**Call `trim` between jobs, when the next one needs much less than the last.** A `capacity` that's far above `live_bytes` after a rewind or a `keep` is the sign. **Don't call it between trials of the same size,** since each would have to take its chunks from the system again.

## Costs and limits
Bumping takes about 5 ns a block. Recycling is slower than the general allocator, since it tracks each block's age and merges holes. [bench/README.md](bench/README.md) has the timings.

### Changing mode
An arena starts recycling when it holds `recycle_after` bytes of individually freed blocks. It goes back to bumping when a rewind to before the recycling leaves less than half of that freed. Each start visits every freed block, so **it's slow to change mode in every trial while many small blocks stay freed, and that cost grows with the plan.** A trial can take 0.4 ms with the default threshold, and over 200 ms with one of 16 MiB.

### Memory
A block takes up its size rounded up to a multiple of 8 bytes, and an empty one takes 8. The threshold and the statistics count those bytes. A new chunk doubles the capacity while bumping and adds an eighth while recycling, or is as large as its block if that's more.
- A small arena costs about 2 KB, and 18 KB once it recycles.
- A block can't span two chunks, so a route that never stops growing leaves a trail of chunks that are too small for it. Without `trim`, the capacity can reach 11.4 times its size.
- `trim` moves no block, so a single live block holds its whole chunk, even one of size 0.
- **In either mode, `keep` can leave a small plan holding large chunks.** While recycling, a few scattered winners can hold every chunk. While bumping, they slide into the chunks that come next after the mark, even one that was taken for a scratch block of 200 MiB.
- **A live block from during or after a job may hold on to some of the job's bookkeeping.** That's up to 24 bytes for each block that the job had while recycling.
- **A rewind that leaves newer blocks behind than the last one did takes 16 bytes.** They may stay until there's a rewind to before those blocks, even if the blocks have been freed.
- Otherwise `trim` leaves little more than the capacity and what the live blocks need. That little is up to 256 KiB, the listed changes of mode, an eighth on top of the bookkeeping that's needed, and about a thirty-second of any chunk that stays and has a bumped block that was freed and not rewound.
- **The process may not shrink when chunks of a few megabytes are given back,** since Stet keeps freed memory for reuse. One still held 34 MB fifteen seconds after 3,000 such jobs, with a capacity of 16,384. Even after larger jobs it may take a few seconds to shrink.
- An arena that never reaches `recycle_after` can grow however often it's trimmed, since each new chunk is as large as those that are left, and the 16 bytes for its rewinds stay.
- While bumping, `hole_bytes` still counts what was freed in a chunk that has gone, so it can be more than the capacity.

### What stops the program
An arena panics on a size that's negative or over 2^47, on a mark from an arena with another id, and after 2^56 rewinds, changes of chunk or recycled blocks. It also panics if it notices damage from another arena's block or mark, or if a count of bytes goes out of range, as it does after bumping 2^61 bytes with no rewind and no recycling. The program stops as out of memory if the system can't supply a chunk or the bookkeeping, or if the arena would have to track 2^32 recycled blocks, holes or runs of bumped blocks at once.

## What's proved
These hold for any sequence of calls and any options, **as long as the arena is only given its own blocks and marks.** proved.stet and the claims in arena.stet state them, and `stet prove --thorough` checks them. They say what a call has done when it returns, so they don't rule out the stops above. None of them limits the memory that the bookkeeping takes.
- **A rewind frees exactly the blocks allocated since its mark,** wherever they were placed. `reset` frees them all.
- **A live block keeps its bytes,** whatever happens to other blocks, and no two live blocks share a byte. `store` copies its contents in full.
- **No chunk is taken while recycling if the block fits in any free space.** It then goes at the start of a smallest free stretch that fits.
- **`has` is right about every block that was ever allocated,** so one that's gone stays gone. `bytes`, `free` and `keep` succeed for live blocks, and refuse all others. `free` frees no other block, and allocating frees none.
- **`keep` gives each winner one new block of its own, with exactly its bytes,** and a rewind to any earlier mark frees that block. It adds no other block, and leaves the older blocks and the mode that a rewind would. It takes no chunk unless it ends the recycling.
- **`trim` leaves just the first chunk and those that hold a live block.** It frees no block, and doesn't alter the count of freed bytes that decides the mode, either now or after a rewind.
- The checks on the arena's own indexes and addresses never fail.

The next ones hold even after another arena's block has been used.
- A block has the size that was asked for, and `id`, `recycle_after` and `listed_changes` stay as they were given.
- `free` refuses a block from an arena with another id. A refused `free` or `keep` changes nothing, not even the list.
- Bumping a block in the cursor's chunk takes no memory from the system. Allocating takes one chunk at most, of the size that's given above. `free`, `rewind` and `reset` take none, and only `trim` gives any back. `capacity` is the total of the chunks, and an arena never stops for having too many.
- `trim` returns just what the capacity has fallen by. If that's 0, the chunks and the counts behind the statistics are as they were.
- The recycling starts exactly when a `free` brings the count of freed bytes up to `recycle_after`. Neither allocating nor `trim` changes the mode.
- Each change of mode is counted, and is listed with its number and the new mode until it's taken or is no longer among the latest. Nothing else is listed. A change that `keep` makes has the statistics that the call leaves.

Every loop is proved to end, and every index and sum is either proved safe or leads to one of the stops above. The proofs take std's sort on trust. `stet add` still reports some loops and guards as unproved, because it leaves the package's claims to `stet prove deps`.

## What's only tested
`stet test --thorough --scripts` runs the tests.
- tests/model.tests compares the arena with a plain list of blocks after every step of many sequences of calls. Only tests check the counts of live, hole and freed bytes, and that they stay in range. The same goes for the other figures in a listed change, the size of the first chunk, when a rewind goes back to bumping, where bumped blocks and successors go, and just when they need a chunk.
- Memory stays level over millions of trials, revisions and rounds of keeping or giving back, and is in proportion to the live blocks. A chunk that's given back can be used by another arena (test/level_memory.stet).
- Bumped blocks take no memory but their chunk. `keep` makes no second copy of its winners, and takes no more than eight words for each listed block (test/level_memory.stet).
- `trim` gives back a job's bookkeeping (test/after_a_job.stet), and stays quick after a million frees (test/quick_trims.sh). If it returns 0, each later block goes just where it would have (tests/trimming.tests).
- Calls stay quick and right with 200,000 holes, a million nested marks or winners, over 150 chunks, or gibibytes in one chunk (test/at_scale.stet).
- An arena won't read or keep the blocks of one with another id, or rewind to its marks. A program doesn't compile if it makes an arena without an id, or copies one (test/misuse.sh).
