# arena
An arena allocator, as a Stet package. It hands out blocks of bytes by bumping a cursor. Once enough bytes have been freed individually, it sorts the holes into size lists and reuses them. In either mode, rewinding to a mark frees everything that's newer, wherever it was placed.

Add it to a program with `stet add PATH/TO/THIS/FOLDER depot/arena`, where `depot` is any scope that you like. **The first build of a program that imports it can take four minutes or more,** and much of that wait may come in `stet add`. Stet keeps what it has proved about the package, so later builds take seconds.

```stet
import depot/arena { Arena, Options }

fn main() {
  var routes = Arena.new(Options { id: 0, recycle_after: 16 })
  draft = routes.store("Elm, Oak, School")
  kept = routes.store("Ash, Fir, School")
  routes.free(draft)  // That's 16 bytes, so the arena starts recycling.

  mark = routes.mark()
  trial = routes.store("Oak, Elm, School")  // This goes into the draft's hole.
  routes.rewind(mark)

  routes.bytes(kept)[..3].copy_from("Yew")
  Console.print(routes.bytes(kept).utf8_lossy())  // Yew, Fir, School
  Console.print("{routes.mode()} {routes.has(trial)}")  // recycling false
}
```

demo/main.stet is a small school bus planner. Build and run it with `stet build demo/main.stet -o tmp/demo && tmp/demo`.

| Call | What it does |
|-|-|
| `Arena.new(options)` | Makes an arena. The options need an `id`, from 0 to 65,535. The others have defaults: `first_chunk_size` (16 KiB), `recycle_after` (64 KiB) and `listed_changes` (1,024). |
| `allocate(size)` | Returns a block. Its bytes aren't cleared. |
| `store(contents)` | Returns a block that holds a copy of the contents. |
| `bytes(block)` | Returns the block's bytes, to read or change in place. |
| `has(block)` | Says whether the block is still live. |
| `free(block)` | Frees one block. |
| `mark()`, `rewind(mark)` | Saves a moment, and frees the blocks that were allocated since. Marks nest, can be reused, and needn't be released. |
| `keep(mark, edit blocks)` | Rewinds to the mark, and keeps what's in these blocks. The newer ones are replaced in the list. |
| `reset()` | Frees every block. |
| `trim()` | Gives back the chunks that hold no live block, apart from the first, and returns how many bytes that was. It also gives back spare bookkeeping. |
| `mode()`, `stats()` | Give the mode, and counts of bytes, chunks and changes of mode. |
| `mode_changes()`, `take_mode_changes()` | List the latest `listed_changes` changes of mode, each with its number and the statistics at that time. Taking the list empties it. |

`bytes`, `free` and `keep` fail with `Gone` if a block has been freed or rewound, even after its space has been reused. **If you have several arenas, at once or one after another, give each its own `id`.** An arena can't recognize a block or a mark from another with the same id. Using one may read or free one of its own blocks with no error, or panic.

An arena starts recycling when it holds `recycle_after` bytes of individually freed blocks. From then on it merges holes that touch, and puts each block in the smallest hole that fits. It goes back to bumping when it's rewound to a mark from before the recycling, if that leaves less than half of `recycle_after` freed. Each start of the recycling visits every freed block, so it's slow to change mode in every trial while many small blocks stay freed. **That cost grows with the plan,** as the freed blocks lie farther apart. These are times for one trial, with just under half of the threshold freed in blocks of 8 bytes that are spread evenly through the plan. A start also visits each chunk, at about 20 ns apiece.

| `recycle_after` | Blocks in the plan | Milliseconds |
|-|-:|-:|
| 64 KiB, the default | 10,000 | 0.1 |
| | 10 million | 0.3 to 0.4 |
| 16 MiB | 2.5 million | 35 |
| | 20 million | 110 on one machine, and over 200 on another |

A chunk that's taken while bumping doubles the capacity. While recycling, one is only taken if no hole fits, and it adds an eighth. Either is as large as its block if that's more. Chunks are kept until `trim` gives them back, and a block can't span two. So a single route that never stops growing leaves a trail of chunks that are too small for it, and without `trim` the capacity can reach 11.4 times its size.

## Keeping the best plan so far
Make one mark, and after each trial keep whichever plan is better. Everything else goes at once, including the plan that was just beaten.

```stet
import depot/arena { Arena, Block, Options }

fn length(plan: [Block]) -> Int { plan.sum(route => route.size) }

fn main() {
  var routes = Arena.new(Options { id: 0 }), best = List<Block>()
  mark = routes.mark()
  for trial in ["Elm Oak School|Ash Fir School", "Elm School|Ash Oak", "Oak Elm Ash|Fir School"] {
    plan = trial.split('|').map(stops => routes.store(stops))
    if best.is_empty() or length(plan) < length(best) { best = plan }
    routes.keep(mark, edit best)
  }

  for route in best { Console.print(routes.bytes(route).utf8_lossy()) }  // Elm School, then Ash Oak
}
```

A listed block that's newer than the mark is a *winner*. The rewind frees it like any other, and its place in the list gets a *successor*, a new block with the same bytes. **So use the blocks in the list from then on, since any other copy of a winner is gone.** An older block stays as it is. The list may be in any order, and a winner that's listed twice has one successor. If a listed block is gone or is from another arena, the call fails and changes nothing.

Apart from its chunks, the arena is then as if it had been rewound and had allocated the successors, so a rewind to any earlier mark frees them. Keeping never starts the recycling. While bumping, the winners slide down to the mark and leave no holes, and while recycling they stay where they are. It only takes a chunk if it ends the recycling, and a winner that lay in a hole below the mark has no room.

It costs what the rewind would, plus time for the listed blocks and their bytes, of which it makes no second copy. It needs up to seven words for each listed block while it runs, or none if the list is all winners, in the order that they were bumped.

## Giving memory back
An arena keeps its chunks for the next job. `trim` gives back the ones that hold nothing, so that the rest of the program can use the memory. It also gives back the bookkeeping that a job took, which neither `capacity` nor its result counts.

```stet
import depot/arena { Arena, Options }

fn main() {
  var routes = Arena.new(Options { id: 0 })
  depot = routes.store("Depot")
  mark = routes.mark()
  for _ in 0..10_000 { _ = routes.allocate(64) }
  routes.rewind(mark)

  Console.print("{routes.trim()} {routes.stats().capacity}")  // 1032192 16384
  Console.print(routes.bytes(depot).utf8_lossy())  // Depot
}
```

**It's worth calling between jobs, when the next one needs much less than the last:** after the trials and before hours of revising, or after a route has outgrown its chunks. A `capacity` that's far above `live_bytes` is the sign. **Don't call it between trials of the same size,** since each would have to take its chunks from the system again. No block moves, so a single live block holds its whole chunk, even one of size 0. Call it after a rewind or a `keep`. **In either mode, though, `keep` can leave a small plan holding large chunks.** While recycling it leaves its winners where they are, so a few scattered ones can hold every chunk. While bumping they slide into the chunks that come next after the mark, however large those are. If a scratch block of 200 MiB came before 5,000 routes of 64 bytes, keeping the routes and giving back leaves a capacity of 210 MB.

Once a job's blocks and all later ones are gone, `trim` leaves the arena holding little more than its capacity and what its live blocks need. There are two allowances:
- **A live block that was allocated during or after the job may hold on to some of the job's bookkeeping,** as it holds its chunk. That's up to 24 bytes for each block that the job had while recycling.
- **The 16 bytes for a rewind may stay until there's a rewind to before the blocks that it left,** even if they've been freed. Only a rewind that leaves newer blocks behind than the last one did takes them, and `reset` drops them all.

The little more is up to 256 KiB, the listed changes of mode, an eighth on top of the bookkeeping that's still needed, and about a thirty-second of any chunk that stays and has a bumped block that was freed and not rewound. The process may take a few seconds to shrink, since Stet keeps freed memory for reuse.

Blocks and marks work as before, and the mode changes just when it would have. So while bumping, `hole_bytes` still counts what was freed in a chunk that has gone, and can be more than the capacity. Later chunks go by the capacity that's left, and none is taken until a block needs it. The call visits each chunk, and is no slower for the blocks that have been freed, beyond the time to release their memory. That was 40 ms after rewinding 10 million recycled blocks, and 200 ms after freeing them at random. When the bookkeeping has grown or shrunk by a sixteenth, the call copies what's left of it.

An arena whose `recycle_after` is never reached can still grow. Each of its new chunks is as large as those that are left, and it keeps the 16 bytes for a rewind even once the blocks have been freed and given back.

## Speed
Bumping keeps no record of a block, and a rewind drops any number of untouched blocks at once. These are nanoseconds per block on one busy machine, from bench/main.stet, for routes of 8 to 120 bytes. Each includes writing to the block, keeping its handle and freeing it.

| Workload | Arena | A `List<u8>` for each route | A bare cursor, with no checks |
|-|-:|-:|-:|
| Trials of 5,000 routes, while bumping | 4.9 | 16 | 3.1 |
| The same, while recycling | 18 | 16 | |
| Revising one of 5,000 routes at random | 70 | 48 | |
| Revising one of 5,000,000 | 400 | 240 | |

Recycling is slower than the general allocator, since it also tracks each block's age and merges holes. A billion revisions of 5,000 routes took the same memory as a million did.

In this workload each trial stores two plans, and the second one wins. The times are nanoseconds for each of the winner's routes, and cover the whole trial. Keeping a shuffled list takes 150 to 250 ns a block, from 500,000 blocks to 30 million.

| How the trial ends | 5,000 routes | 500,000 routes | Peak with 500,000 |
|-|-:|-:|-:|
| A rewind, which keeps nothing | 26 | 40 | 88 MB |
| Copying the winners out and storing them again | 55 | 140 | 172 MB |
| `keep` | 45 | 75 | 121 MB, as it holds the last winner too |

bench/day.stet is a planner's whole day in one arena, and is the load that the package is tuned on. It writes each route in full and reads it back, and over half of its time goes to the planner's own code. Build and run it with `stet build bench/day.stet -o tmp/day && tmp/day`.

| Part of the day | Seconds |
|-|-:|
| 40,000 trials of 5,000 routes | 8.5 |
| 4,000 trials that free half of their routes | 2.1 |
| 30 million revisions of 5,000 routes | 4.3 |
| 10 million revisions of 500,000 routes | 4.6 |

Its peak is 82 MB, of which 44 are the routes and 16 are the planner's `Block`s, at 32 bytes each. The arena keeps 24 bytes for each block that it has placed in a hole, and up to two bits for every 8 bytes of a chunk in which a bumped block has been freed.

## What's proved
These hold for any sequence of calls on a new arena, with any options, **as long as it's only given its own blocks and marks.** proved.stet states them against a plain list of blocks, and rules.stet defines the words that the claims in arena.stet use. They say what a call has done when it returns, and don't rule out the stops in the last section. None of them limits the memory that the bookkeeping takes.
- **A rewind frees exactly the blocks allocated since its mark,** in either mode and wherever they were placed, even if the mark has been rewound past. `reset` frees them all.
- **`keep` gives each winner a new block with exactly its bytes,** in either mode and wherever the two lie, and leaves older blocks as they are. It frees what a rewind would. The successors are the only new blocks, and a rewind to any earlier mark frees them. A winner that's listed twice gets one successor, and different winners get different ones.
- `keep` leaves the mode that a rewind would, and takes no chunk unless that ends the recycling.
- **`trim` leaves just the first chunk and those that hold a live block,** and frees no block. It doesn't alter the count of freed bytes that decides when the mode changes, either now or after a rewind to any mark.
- **A live block keeps its bytes,** whatever is allocated, freed, rewound, kept, given back or written in other blocks, and no two live blocks share a byte. `store` copies its contents in full.
- **No chunk is taken while recycling if the block fits in any free space of a chunk.** It then goes at the start of the smallest free stretch that fits, or of one that's as small.
- **`has` is right about every block that was ever allocated,** so one that's gone stays gone. `bytes`, `free` and `keep` succeed for live blocks, and refuse all others. `free` frees no other block, and allocating frees none.
- The checks on the arena's own indexes and addresses never fail.

The next ones hold for every call that returns, even after another arena's block has been used.
- A block's `size` is the one that was asked for, and a refused `free` or `keep` changes nothing, not even the list that `keep` was given.
- `free` refuses a block that an arena with another id allocated.
- `free`, `rewind` and `reset` never take a chunk, and only `trim` gives one back.
- **`trim` returns just what the capacity has fallen by,** and never changes the mode. If it returns 0, the chunks and the counts behind the statistics are as they were.
- **Allocating takes one chunk at most, of just the size that's given above for its mode.** The capacity in the statistics is the total of the chunks.
- An arena can't run out of numbers for its chunks before it has outgrown the address space, however often it grows and gives back.
- `id`, `recycle_after` and `listed_changes` stay as they were given.
- The recycling starts exactly when a `free` brings the arena's count of freed bytes up to `recycle_after`. Neither a rewind nor `keep` ever starts it, and allocating never changes the mode.
- Each change of mode is counted, and listed with its number and the new mode. Nothing else is listed. A change only leaves the list when it's taken, or is no longer among the latest `listed_changes`. One that `keep` makes has the statistics that the call leaves. The other figures in the list are only tested.

Every loop is proved to end, and every index and sum is either proved safe or leads to one of the panics below. `stet add` still reports six loops and some guards as unproved, because it leaves the package's claims to `stet prove deps`. The proofs take std's sort on trust, which `keep` uses.

## What's only tested
- tests/model.tests compares the arena with a plain list of blocks after every step of generated, exhaustive and long random sequences, of a small planner's day, of an arena with 70 chunks, and of one that keeps giving chunks back. Besides the rules above, it checks:
  - the live bytes and hole bytes in the statistics
  - that the count of freed bytes, which the proved rules about the mode go by, is what has really been freed
  - when a rewind goes back to bumping
  - where a bumped block goes, when bumping takes a chunk, and how large the first chunk is
  - that bumped successors leave no holes, and that `keep` takes one chunk at most, of the usual size and only for winners from below the mark
- Memory stays level. test/level_memory.stet runs millions of trials, revisions, changes of mode and rounds of keeping the best plan under a limit of 2 MiB, which counts the bookkeeping too. It also checks that memory is in proportion to the live blocks, from 100 of them to a million. A plan that fills nine tenths of its chunks grows by an eighth at most in 20 million revisions (test/at_scale.stet).
- A chunk that's given back can be used by another arena, and a million rounds of growing and giving back fit in 2 MiB, while bumping, recycling or changing mode every round (test/level_memory.stet). The counts stay right after 256 TiB have been bumped and given back (test/at_scale.stet).
- `trim` gives back a job's bookkeeping. test/after_a_job.stet measures all that an arena holds after jobs of up to 10 million blocks, and after 600 random ones. It stays quick after a million frees, in either mode and in four orders (test/quick_trims.sh). After a `trim` that returns 0, each later block goes just where it would have (tests/trimming.tests).
- Keeping makes no second copy of a winner of 256 MiB, and takes no more than eight words for each of 100,000 listed blocks (test/level_memory.stet). It stays quick with a million shuffled winners, or with a loser of 1 GiB (test/at_scale.stet).
- Bumping a million blocks takes no memory but their chunk. That the bump itself never allocates is proved.
- Calls stay quick with 200,000 holes, a million nested marks or a block of 1 GiB, and blocks work beyond 4 GiB in a chunk, and in over 150 chunks (test/at_scale.stet). That `stats` and a rewind are as quick with 100 chunks as with 10 is only measured, by bench/main.stet.
- An arena won't read or keep the blocks of one with another id, or rewind to its marks.
- A program doesn't compile if it makes an arena without an id, or copies one (test/misuse.sh).

## What's checked at run time
An arena panics on a size that's negative or over 2^47, on a mark from an arena with another id, and after 2^56 rewinds, changes of chunk or recycled blocks. It also panics if it notices that it has been damaged by a block or a mark from an arena with the same id, or if a count of bytes goes out of range. That includes bumping 2^61 bytes with no rewind and no recycling. That the counts otherwise stay in range is only tested. The program stops as out of memory if the system can't supply a chunk or the bookkeeping, or if the arena would have to keep track of 2^32 recycled blocks, holes or runs of bumped blocks at once.
