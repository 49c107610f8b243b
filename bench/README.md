# Timings
Build and run a benchmark from the top of the package, as in `stet build bench/day.stet -o tmp/day && tmp/day`.

## Allocating and freeing
Bumping keeps no record of a block, and a rewind drops any number of untouched blocks at once. These are nanoseconds per block on one busy machine, from main.stet, for routes of 8 to 120 bytes. Each includes writing to the block, keeping its handle and freeing it.

| Workload | Arena | A `List<u8>` for each route | A bare cursor, with no checks |
|-|-:|-:|-:|
| Trials of 5,000 routes, while bumping | 4.9 | 16 | 3.1 |
| The same, while recycling | 18 | 16 | |
| Revising one of 5,000 routes at random | 70 | 48 | |
| Revising one of 5,000,000 | 400 | 240 | |

Recycling is slower than the general allocator, since it also tracks each block's age and merges holes. A billion revisions of 5,000 routes took the same memory as a million did.

## Keeping
In this workload each trial stores two plans, and the second one wins. The times are nanoseconds for each of the winner's routes, and cover the whole trial. Keeping a shuffled list takes 150 to 250 ns a block, from 500,000 blocks to 30 million.

| How the trial ends | 5,000 routes | 500,000 routes | Peak with 500,000 |
|-|-:|-:|-:|
| A rewind, which keeps nothing | 26 | 40 | 88 MB |
| Copying the winners out and storing them again | 55 | 140 | 172 MB |
| `keep` | 45 | 75 | 121 MB, as it holds the last winner too |

## A planner's day
day.stet is a planner's whole day in one arena, and is the load that the package is tuned on. It writes each route in full and reads it back, and over half of its time goes to the planner's own code.

| Part of the day | Seconds |
|-|-:|
| 40,000 trials of 5,000 routes | 8.5 |
| 4,000 trials that free half of their routes | 2.1 |
| 30 million revisions of 5,000 routes | 4.3 |
| 10 million revisions of 500,000 routes | 4.6 |

Its peak is 82 MB, of which 44 are the routes and 16 are the planner's `Block`s, at 32 bytes each. The arena keeps 24 bytes for each block that it has placed in a hole, and up to two bits for every 8 bytes of a chunk in which a bumped block has been freed.

## Changing mode
Each start of the recycling visits every freed block, which costs more as they lie farther apart. It also visits each chunk, at about 20 ns apiece. These are times for one trial that changes mode, with just under half of the threshold freed in blocks of 8 bytes that are spread evenly through the plan.

| `recycle_after` | Blocks in the plan | Milliseconds |
|-|-:|-:|
| 64 KiB, the default | 10,000 | 0.1 |
| | 10 million | 0.3 to 0.4 |
| 16 MiB | 2.5 million | 35 |
| | 20 million | 110 on one machine, and over 200 on another |

## Giving back
`trim` visits each chunk, and is no slower for the blocks that have been freed, beyond the time to release their memory. That was 40 ms after rewinding 10 million recycled blocks, and 200 ms after freeing them at random. When the bookkeeping has grown or shrunk by a sixteenth, the call copies what's left of it.
