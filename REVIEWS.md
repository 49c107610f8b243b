# Reviews

## 2027-01-08, of 8a09f57
**No bug found.** There are five gaps for the owner to decide on, below.

### What I tried
I added the package to a new program with `stet add`, and used just its public calls.
- 300,000 random runs of 300 calls, beside a plain list of blocks that I wrote afresh. They varied the options, the mix of calls and the sizes (0 to 64 KiB), and had marks that had been rewound past, shuffled and repeated winners, and `trim` at any point. Each block's bytes, `has`, the mode, the live and hole bytes and each listed change agreed after every call.
- 100,000 rounds of keeping and trimming routes of up to 1 MiB, while bumping, recycling and changing mode every round. The capacity didn't creep up.
- One route that grows at various rates, with and without `trim`. The worst capacity was 11.39 times its size, as README.md says. Changing mode in every trial was within its times too.
- Three million marks that had been rewound past, one winner listed five million times, a block of 8 GB, sizes of -1, 2^47 and beyond, another arena's mark, and copying an arena through `Frozen` or `List.filled`. Each was quick and right, or was refused as README.md says.
- README.md's three samples, and the sample planner.

### For the owner to decide
Options that aren't given have their defaults. Memory is the process's resident size.

1. **`trim` leaves a recycling arena's bookkeeping at its peak.** Allocate and free 64 KiB, which starts the recycling. Store "Depot", make a mark, fill 10 million blocks of 8 bytes, rewind and trim. The statistics show 8 live bytes and a capacity of 16,384, but the process still holds **245 MB**, down from 325. With a million blocks of 64 bytes it holds 29 MB, down from 95. While bumping, both end below 1 MB. A `reset` released it. It doesn't grow with time, and the ticket only asks for chunks, but NOTES.md's rule 6 allows 24 bytes for each *live* recycled block. Should `trim` give this back too?
2. **An arena that never reaches its threshold grows, however often it trims.** This is the open question in NOTES.md, and it falls short of the ticket's "all day takes no more memory than a minute". Set `recycle_after` to 10^15, and trim at the end of each round. With the default threshold, a million rounds of either kind stay at 0.5 MB.
   - Allocate 20,000 bytes, make a mark, allocate 8, rewind, and free the 20,000. That takes 17 MB after a million rounds, and **162 MB** after 10 million (5 s), while the capacity stays at 16,384.
   - Replace one route of 1 KiB, and free the old one. The capacity is 0.6 MB after 10,000 rounds, and 5.8 MB after a million. It also gets slower, which NOTES.md doesn't say: 100,000 rounds take 0.9 s and a million take **27 s**, against 0.04 s with the default threshold.
3. **While recycling, `keep` and then `trim` may give back nothing.** Start the recycling as in 1, make a mark, allocate a million blocks of 64 bytes, keep every hundredth, and trim. It returns **0**, and leaves a capacity of 67 MB for 0.64 MB of routes. While bumping it leaves 1 MB. That follows the rule that winners stay where they are, though README.md said that a `keep` leaves the later chunks empty. Is it acceptable that a planner who has been revising can't get this memory back?
4. **Two arenas with the same id mix up their blocks with no error.** With `id: 0` for both, store "North" in one and "South" in the other. Reading the first's block from the second gives "South", and freeing it there frees "South". README.md warns of this, but every sample has `id: 0`, so it's easily copied. Is the warning enough?
5. **The smallest block can take a chunk straight after `trim`, while the first is nearly empty.** Store "Depot", allocate and free 20,000 bytes, trim, and store "Oak". There are 2 chunks and a capacity of 32,768, for 16 live bytes. NOTES.md chose this, but the ticket says that making up for a chunk "waits until a block needs the room". The harm is small, but the new chunk doubles the capacity. Should the first chunk's unused end come first?

## 2027-01-08, of 512546b
**No bug found.** This review looked where the one above didn't, and has six more gaps for the owner. The first two go against figures in NOTES.md and README.md.

### What I tried
I used just the public calls, from programs that import the package.
- An importer's whole path: `stet add`, `stet prove deps` (510 claims, in 3.5 minutes), and `stet release` under `must only panic explicitly`. All passed.
- JavaScript and Wasm. The package's tests pass as both, apart from three tests of panics that Wasm can't run. A million blocks in 105 chunks, freed, kept and trimmed, gave the same answers there as in a native release.
- Misuse: holding a block's bytes across `free` or `trim`, writing through a read-only arena, changing a block's size, and copying an arena through a generic function, a Map or a task. None compiles.
- Eight tasks that store, free and trim in one shared arena, and 65,536 arenas at once.
- 10 million revisions for each of five mixes of sizes (8 bytes to 1 MB), replacing at random, oldest first, or mostly the same few, the last also with `trim`. The capacity stayed level, or followed the peak of the live bytes. Memory was also level over 100 million revisions among holes of 32 KiB or more.
- Keeping 4 million blocks in seven orders, while bumping, recycling and ending the recycling. The bytes were right, and it took 0.9 s at most, and about six words a block.
- 10,000 jobs that each leave a small result and trim, up to 50 routes growing together, and 100,000 blocks of 32 to 64 KiB with every other one freed.

### For the owner to decide
Options that aren't given have their defaults. Memory is the process's resident size.

1. **Not even `reset` and `trim` give back the 16 bytes for each rewind.** Do this 10 million times: fill a block of 8 bytes, make a mark, fill another, and rewind. Then reset and trim. The arena is bumping, with no live bytes and a capacity of 16,384, but the process holds **193 MB**. It falls to 36 MB when the arena is dropped, and is 35 MB if the trials are left out. Freeing every block in place of the reset leaves as much. NOTES.md says that these bytes stay "until a rewind drops them", and are "128 KiB at most for freed blocks by default", and README.md only warns of them where the threshold is never reached. Repeating the job takes no more. Should `trim` give them back?
2. **Changing mode in every trial can take three to five times README.md's "at worst"** of 0.1 ms, or 34 ms with a threshold of 16 MiB. Fill a plan with blocks of 8 and 120 bytes in turn, and free small ones evenly across it, to 8 bytes short of half the threshold. Make a mark. In each trial, allocate and free the threshold's size, and rewind. A trial takes 0.09 ms with 10,000 blocks, 0.2 ms with 500,000 and **0.5 ms** with 10 million. With the larger threshold it takes 59 ms with 5 million blocks, and **112 ms** with 20 million. Should README.md say that it depends on the size of the plan?
3. **While bumping too, `keep` can leave a small plan in a huge chunk.** Make a mark, fill a scratch block of 200 MiB, fill 5,000 routes of 64 bytes, keep the routes, and trim. That leaves a capacity of **210 MB** for 0.32 MB of routes, and the process holds 207 MB. If the scratch block comes after the routes, it leaves 0.5 MB. This follows the rules, but README.md only warns of it while recycling. Is a warning enough?
4. **The process may not shrink when chunks of a few megabytes are given back.** In each job, fill one to six blocks of random sizes up to 8 MiB, rewind and trim. With a capacity of 16,384, the process holds **67 MB** after a minute, and 82 MB after eight, while the largest job's capacity went from 53 to 63 MB. Plain lists in place of the arena hold 44 to 60 MB, so this isn't the arena's alone, and the ticket only asks that the rest of the program can use the memory. Should README.md say so?
5. **A route can't be copied straight to another block of the same arena.** Neither `routes.store(routes.bytes(route))` nor `routes.bytes(one).copy_from(routes.bytes(other))` compiles. A revision has to go through a copy outside the arena, as the sample planner does with `.list()`, and README.md doesn't mention it. Is a call for this wanted?
6. **A small arena costs about 2 KB, and 18 KB once it recycles,** which `capacity` doesn't count and README.md doesn't mention. With a first chunk of 64 and a threshold of 16, make 65,536 arenas, and store 16 bytes in each. They take 126 MB, or **1.2 GB** if each block is freed. Does anyone need that many?
