# Notes

## Open questions
None.

## Rules that must always hold
1. A rewind frees exactly the blocks allocated since the mark, wherever they were placed and however many chunks there are.
2. A block keeps its bytes until it's freed, however many chunks there are. No two live blocks share a byte, and a rewind leaves the blocks that are older than its mark alone.
3. While recycling, an arena never takes a new chunk if one of its own holes fits, and holes that touch count as one. When none fits, it grows by just an eighth, or by the block if that's larger.
4. An arena only bumps its cursor until `recycle_after` bytes have been freed individually, 64 KiB by default, and then it recycles. The statistics show every change of mode: all are counted, and each is listed when it happens. The list keeps the latest `listed_changes`, 1,024 by default.
5. A block that's gone stays gone: reading it or freeing it again is refused, even after its space has been reused.
6. Revising for hours takes no more memory than revising for a minute, if the live blocks stay about the same. That includes the arena's bookkeeping. It allows for the small chunks of rule 3, and for 24 bytes for each live recycled block, but for nothing that grows with the number of revisions.
7. Nobody gets two arenas with the same id without having written that id. An arena refuses the blocks and marks of one with another id.

## Other rules
- A chunk never moves or shrinks, and is kept for reuse until the arena is dropped.
- A chunk that's taken while bumping is as large as all the others together. One that's taken while recycling is an eighth of that, rounded up to a multiple of 8 bytes. Either is the block's own rounded size if that's larger.
- An arena never stops for having too many chunks. If the system can't supply one, the program stops as out of memory.
- A rewind to before the recycling takes an arena back to bumping, if less than half of `recycle_after` is still freed below the mark. A trial may therefore change mode twice, and the owner accepts that cost.
- A block takes up its size rounded up to a multiple of 8 bytes, and an empty one takes 8. The threshold and the statistics count those bytes.
- While recycling, the unused ends of chunks and the spare chunks are holes too. A hole never spans two chunks.
- If several holes of the same size fit best, a block may go into any of them. The choice can affect when the next chunk is needed, so `chunks` and `capacity` may differ between versions.
- A rewind only frees. It doesn't revive an older block that was freed after the mark, or undo a write to one.
- A mark that has been rewound past still stands for its moment, so rewinding to it frees whatever has been allocated since.
