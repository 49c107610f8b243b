# Notes

## Open questions
- Is it all right that `trim` leaves the bits that say which bumped blocks have been freed, in a chunk that stays? They're about a thirty-second of that chunk at most, and go after a rewind to before those blocks. So a job that's bumped in a first chunk of 128 MiB and freed block by block can leave 4 MiB. This was taken to be within rule 13's "little more than its capacity", though it isn't one of the two allowances. The other choice is a second way to record freed blocks, which reading a block would have to look at too.
- Is it all right that the choice among equal holes of 32 KiB or more has changed, for an arena that has had over 4,000 holes at once? It can affect `chunks` and `capacity`, though they were to stay as they were. The old choice depended on bookkeeping that rule 13 gives back, so keeping it would have broken rule 13 or rule 14.

## Rules that must always hold
1. A rewind frees exactly the blocks allocated since the mark, wherever they were placed and however many chunks there are.
2. A block keeps its bytes until it's freed, however many chunks there are. No two live blocks share a byte, and a rewind leaves the blocks that are older than its mark alone.
3. While recycling, an arena never takes a new chunk if one of its own holes fits, and holes that touch count as one. When none fits, it grows by just an eighth, or by the block if that's larger.
4. An arena only bumps its cursor until `recycle_after` bytes have been freed individually, 64 KiB by default, and then it recycles. The statistics show every change of mode: all are counted, and each is listed when it happens. The list keeps the latest `listed_changes`, 1,024 by default.
5. A block that's gone stays gone: reading it or freeing it again is refused, even after its space has been reused.
6. Revising for hours takes no more memory than revising for a minute, if the live blocks stay about the same. That includes the arena's bookkeeping. It allows for the small chunks of rule 3, and for 24 bytes for each live recycled block, but for nothing that grows with the number of revisions.
7. Nobody gets two arenas with the same id without having written that id. An arena refuses the blocks and marks of one with another id.
8. When `keep` rewinds, every successor has exactly its winner's bytes, wherever the two lie, and blocks older than the mark keep theirs.
9. After keeping, the only live blocks newer than the mark are the successors, and later rewinds are still exact. A successor is newer than every mark that was made before the call returned.
10. Keeping the best plan for hours takes no more memory than keeping it for a minute.
11. After `trim`, every chunk but the first holds a live block, and the capacity has fallen by just what the call returned. No block moves, and the mode next changes when it would have.
12. An arena can grow and give back any number of times, and doing so all day takes no more memory than doing so for a minute. One that never reaches its threshold was told not to reuse its holes, and may still grow for two reasons:
    - It keeps 16 bytes for each rewind that leaves newer blocks behind than the last one did, until there's a rewind to before those blocks. It needs them even once the blocks' chunk has gone, since a rewind to a mark that has been rewound past has to leave just the right count of freed bytes (rule 4).
    - A chunk that's taken while bumping is as large as all the others together. So if a route is always replaced before it's freed, each chunk is larger than the last by the size of the first.
13. Once a job's blocks and all later ones are gone, `trim` leaves the arena holding little more than its capacity and what its live blocks need, in chunks or not. With any threshold, the 16 bytes for a rewind may stay until there's a rewind to before the blocks that it left, even if they've been freed.
14. `trim` never changes whether a block is live, what it holds, or what a rewind to any mark frees. If it returns 0, no other call's answer changes.
15. `trim` is no slower for the number of blocks that have been freed, beyond the time to release their memory.

## Other rules
- A chunk never moves or shrinks, and is kept for reuse until `trim` gives it back or the arena is dropped.
- Blocks that were freed individually still count toward the threshold once their chunk has been given back, until a rewind to a mark from before them.
- Only a rewind takes the cursor back to the unused end of an earlier chunk. So if the cursor's chunk has been given back, or a rewind ends in such a chunk, the next block that's bumped starts a spare or a new chunk.
- A chunk that's taken while bumping is as large as all the others together. One that's taken while recycling is an eighth of that, rounded up to a multiple of 8 bytes. Either is the block's own rounded size if that's larger.
- An arena never stops for having too many chunks. If the system can't supply one, the program stops as out of memory.
- A rewind to before the recycling takes an arena back to bumping, if less than half of `recycle_after` is still freed below the mark. A trial may therefore change mode twice, and the owner accepts that cost.
- A block takes up its size rounded up to a multiple of 8 bytes, and an empty one takes 8. The threshold and the statistics count those bytes.
- While recycling, the unused ends of chunks and the spare chunks are holes too. A hole never spans two chunks.
- If several holes of the same size fit best, a block may go into any of them. The choice can affect when the next chunk is needed, so `chunks` and `capacity` may differ between versions.
- A rewind only frees. It doesn't revive an older block that was freed after the mark, or undo a write to one.
- A mark that has been rewound past still stands for its moment, so rewinding to it frees whatever has been allocated since.
- `keep` replaces the winners in the planner's own list. If it fails, it changes neither the list nor the arena. A mark from another arena stops the program even if the list would have been refused.
- Keeping leaves the mode that a plain rewind would. Neither winners nor losers count as freed individually.
- If keeping leaves the arena recycling, each successor lies where its winner did, and is a recycled block. Otherwise the successors are bumped from the mark in the order that they lay in the arena, and not that of the list. Those that lay in holes below the mark come last.
- Keeping takes no chunk, unless it ends the recycling and a winner that lay in a hole below the mark has no room. That change of mode is listed with the statistics as they are when the call returns.
- A winner that lay across the mark, in a hole that reached both sides of it, counts as below the mark. It stays in its chunk if it fits above the mark beside that chunk's other winners. If not, the space that it leaves is an unused end of that chunk.
