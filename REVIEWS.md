# Reviews

## 2027-01-08, of 8a09f57
**No bug found.** There are five gaps for the owner to decide on, below.

### What I tried
I added the package to a new program with `stet add`, and used just its public calls.
- 300,000 random runs of 300 calls, beside a plain list of blocks that I wrote afresh. They varied the options, the mix of calls and the sizes (0 to 64 KiB), and had marks that had been rewound past, shuffled and repeated winners, and `trim` at any point. Each block's bytes, `has`, the mode, the live and hole bytes and each listed change agreed after every call.
- 100,000 rounds of keeping and trimming routes of up to 1 MiB, while bumping, recycling and changing mode every round. The capacity didn't creep up.
- One route that grows at various rates, with and without `trim`. The worst capacity was 11.39 times its size, as README.md says. Changing mode in every trial was within its times too.
- Three million marks that had been rewound past, one winner listed five million times, a block of 8 GB, sizes of -1, 2^47 and beyond, another arena's mark, and copying an arena through `Frozen` or `List.filled`. Each was quick and right, or was refused as README.md says.
- README.md's three samples, and the sample planner.

### For the owner to decide
Options that aren't given have their defaults. Memory is the process's resident size.

1. **`trim` leaves a recycling arena's bookkeeping at its peak.** Allocate and free 64 KiB, which starts the recycling. Store "Depot", make a mark, fill 10 million blocks of 8 bytes, rewind and trim. The statistics show 8 live bytes and a capacity of 16,384, but the process still holds **245 MB**, down from 325. With a million blocks of 64 bytes it holds 29 MB, down from 95. While bumping, both end below 1 MB. A `reset` released it. It doesn't grow with time, and the ticket only asks for chunks, but NOTES.md's rule 6 allows 24 bytes for each *live* recycled block. Should `trim` give this back too?
2. **An arena that never reaches its threshold grows, however often it trims.** This is the open question in NOTES.md, and it falls short of the ticket's "all day takes no more memory than a minute". Set `recycle_after` to 10^15, and trim at the end of each round. With the default threshold, a million rounds of either kind stay at 0.5 MB.
   - Allocate 20,000 bytes, make a mark, allocate 8, rewind, and free the 20,000. That takes 17 MB after a million rounds, and **162 MB** after 10 million (5 s), while the capacity stays at 16,384.
   - Replace one route of 1 KiB, and free the old one. The capacity is 0.6 MB after 10,000 rounds, and 5.8 MB after a million. It also gets slower, which NOTES.md doesn't say: 100,000 rounds take 0.9 s and a million take **27 s**, against 0.04 s with the default threshold.
3. **While recycling, `keep` and then `trim` may give back nothing.** Start the recycling as in 1, make a mark, allocate a million blocks of 64 bytes, keep every hundredth, and trim. It returns **0**, and leaves a capacity of 67 MB for 0.64 MB of routes. While bumping it leaves 1 MB. That follows the rule that winners stay where they are, though README.md said that a `keep` leaves the later chunks empty. Is it acceptable that a planner who has been revising can't get this memory back?
4. **Two arenas with the same id mix up their blocks with no error.** With `id: 0` for both, store "North" in one and "South" in the other. Reading the first's block from the second gives "South", and freeing it there frees "South". README.md warns of this, but every sample has `id: 0`, so it's easily copied. Is the warning enough?
5. **The smallest block can take a chunk straight after `trim`, while the first is nearly empty.** Store "Depot", allocate and free 20,000 bytes, trim, and store "Oak". There are 2 chunks and a capacity of 32,768, for 16 live bytes. NOTES.md chose this, but the ticket says that making up for a chunk "waits until a block needs the room". The harm is small, but the new chunk doubles the capacity. Should the first chunk's unused end come first?
