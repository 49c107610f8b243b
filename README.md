# arena
An arena allocator, as a Stet package. It hands out blocks of bytes by bumping a cursor. Once enough bytes have been freed individually, it sorts the holes into size lists and reuses them. In either mode, rewinding to a mark frees everything that's newer, wherever it was placed.

Add it to a program with `stet add PATH/TO/THIS/FOLDER depot/arena`, where `depot` is any scope that you like.

```stet
import depot/arena { Arena, Options }

fn main() {
  var routes = Arena.new(Options { recycle_after: 16 })
  draft = routes.store("Elm, Oak, School")
  kept = routes.store("Ash, Fir, School")
  routes.free(draft)  // That's 16 bytes, so the arena starts recycling.

  mark = routes.mark()
  trial = routes.store("Oak, Elm, School")  // This goes into the draft's hole.
  routes.rewind(mark)

  routes.bytes(kept)[..3].copy_from("Yew")
  Console.print(routes.bytes(kept).utf8_lossy())  // Yew, Fir, School
  Console.print("{routes.mode()} {routes.has(trial)}")  // recycling false
}
```

demo/main.stet is a small school bus planner. Build and run it with `stet build demo/main.stet -o tmp/demo && tmp/demo`.

| Call | What it does |
|-|-|
| `Arena.new(options)` | Makes an arena. The options are `first_chunk_size` (16 KiB), `recycle_after` (64 KiB), `id` (0) and `listed_changes` (1,024). |
| `allocate(size)` | Returns a block. Its bytes aren't cleared. |
| `store(contents)` | Returns a block that holds a copy of the contents. |
| `bytes(block)` | Returns the block's bytes, to read or change in place. |
| `has(block)` | Says whether the block is still live. |
| `free(block)` | Frees one block. |
| `mark()`, `rewind(mark)` | Saves a moment, and frees the blocks that were allocated since. Marks nest, can be reused, and needn't be released. |
| `reset()` | Frees every block. |
| `mode()`, `stats()` | Give the mode, and counts of bytes, chunks and changes of mode. |
| `mode_changes()`, `take_mode_changes()` | List the latest `listed_changes` changes of mode, each with its number and the statistics at that time. Taking the list empties it. |

`bytes` and `free` fail with `Gone` if the block has been freed or rewound, even after its space has been reused. **If you have several arenas, give each its own `id`.** An arena can't recognize a block or a mark from another with the same id, and using one may damage its own blocks.

An arena starts recycling when it holds `recycle_after` bytes of individually freed blocks. From then on it merges holes that touch, and puts each block in the smallest hole that fits. It goes back to bumping when it's rewound to a mark from before the recycling, if that leaves less than half of `recycle_after` freed.

## Speed
Bumping keeps no record of a block, and a rewind drops any number of untouched blocks at once. These are nanoseconds per block on one busy machine, from bench/main.stet, for routes of 8 to 120 bytes. Each includes writing to the block, keeping its handle and freeing it.

| Workload | Arena | A `List<u8>` for each route | A bare cursor, with no checks |
|-|-:|-:|-:|
| Trials of 5,000 routes, while bumping | 4.9 | 16 | 3.1 |
| The same, while recycling | 18 | 16 | |
| Revising one of 5,000 routes at random | 70 | 48 | |
| Revising one of 5,000,000 | 400 | 240 | |

Recycling is slower than the general allocator, since it also tracks each block's age and merges holes. A billion revisions of 5,000 routes took the same memory as a million did.

bench/day.stet is a planner's whole day in one arena, and is the load that the package is tuned on. It writes each route in full and reads it back, and over half of its time goes to the planner's own code. Build and run it with `stet build bench/day.stet -o tmp/day && tmp/day`.

| Part of the day | Seconds |
|-|-:|
| 40,000 trials of 5,000 routes | 8.5 |
| 4,000 trials that free half of their routes | 2.1 |
| 30 million revisions of 5,000 routes | 4.3 |
| 10 million revisions of 500,000 routes | 4.6 |

Its peak is 76 MB, of which 44 are the routes and 16 are the planner's `Block`s, at 32 bytes each. The arena keeps 24 bytes for each block that it has placed in a hole, and two bits for every 8 bytes of a chunk in which a bumped block has been freed.

## What's proved
These hold for every call that returns.
- Each change of mode is counted and recorded, and nothing else is. Allocating never changes the mode.
- `free` succeeds exactly when `has` says that the block is live, and right afterward `has` says that it isn't. A refused `free` changes nothing. That `has` gives the right answer is only tested.
- The recycler only asks for a chunk after its search of the holes has found nothing. That the search misses no hole is only tested.
- A block has the size that was asked for.

## What's only tested
- A rewind frees exactly the blocks allocated since its mark, live blocks keep their bytes and never overlap, a block that's gone stays gone, a recycled block gets the smallest hole that fits, no chunk is taken while recycling if one does, and the mode changes at the right times. tests/model.tests compares all of these, and the statistics, with a plain list of blocks after every step of generated, exhaustive and long random sequences, and of a small planner's day.
- Long revisions take no more chunks, and the rules hold with 200,000 holes, a million nested marks or a block of 1 GiB (test/at_scale.stet).

Indexes and sums that aren't proved safe are checked at run time. A size that's negative or over 2^47 panics, and so does a mark from an arena with another id.
