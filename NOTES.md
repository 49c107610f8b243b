# Notes

## Open questions
- Is it all right that an arena which never reaches its threshold can still grow, however often it gives back? With the default threshold both causes soon stop, since the recycling starts.
  - It keeps 16 bytes for each rewind that leaves newer blocks behind than the last one did, until a rewind drops them. That's 128 KiB at most for freed blocks by default. It needs them even once the blocks' chunk has gone, since a rewind to a mark that has been rewound past has to leave just the right count of freed bytes (rule 4). The other choice is to let that count be wrong.
  - A chunk that's taken while bumping is as large as all the others together. So if a route is always replaced before it's freed, each chunk is larger than the last by the size of the first. The other choice is to depart from the usual sizes.

## Rules that must always hold
1. A rewind frees exactly the blocks allocated since the mark, wherever they were placed and however many chunks there are.
2. A block keeps its bytes until it's freed, however many chunks there are. No two live blocks share a byte, and a rewind leaves the blocks that are older than its mark alone.
3. While recycling, an arena never takes a new chunk if one of its own holes fits, and holes that touch count as one. When none fits, it grows by just an eighth, or by the block if that's larger.
4. An arena only bumps its cursor until `recycle_after` bytes have been freed individually, 64 KiB by default, and then it recycles. The statistics show every change of mode: all are counted, and each is listed when it happens. The list keeps the latest `listed_changes`, 1,024 by default.
5. A block that's gone stays gone: reading it or freeing it again is refused, even after its space has been reused.
6. Revising for hours takes no more memory than revising for a minute, if the live blocks stay about the same. That includes the arena's bookkeeping. It allows for the small chunks of rule 3, and for 24 bytes for each live recycled block, but for nothing that grows with the number of revisions.
7. Nobody gets two arenas with the same id without having written that id. An arena refuses the blocks and marks of one with another id.
8. When `keep` rewinds, every successor has exactly its winner's bytes, wherever the two lie, and blocks older than the mark keep theirs.
9. After keeping, the only live blocks newer than the mark are the successors, and later rewinds are still exact. A successor is newer than every mark that was made before the call returned.
10. Keeping the best plan for hours takes no more memory than keeping it for a minute.
11. After `trim`, every chunk but the first holds a live block, and the capacity has fallen by just what the call returned. No block moves, and the mode next changes when it would have.
12. An arena can grow and give back any number of times, and doing so all day takes no more memory than doing so for a minute. The open question has the allowances.

## Other rules
- A chunk never moves or shrinks, and is kept for reuse until `trim` gives it back or the arena is dropped.
- Blocks that were freed individually still count toward the threshold once their chunk has been given back, until a rewind to a mark from before them.
- Only a rewind takes the cursor back to the unused end of an earlier chunk. So if the cursor's chunk has been given back, or a rewind ends in such a chunk, the next block that's bumped starts a spare or a new chunk.
- A chunk that's taken while bumping is as large as all the others together. One that's taken while recycling is an eighth of that, rounded up to a multiple of 8 bytes. Either is the block's own rounded size if that's larger.
- An arena never stops for having too many chunks. If the system can't supply one, the program stops as out of memory.
- A rewind to before the recycling takes an arena back to bumping, if less than half of `recycle_after` is still freed below the mark. A trial may therefore change mode twice, and the owner accepts that cost.
- A block takes up its size rounded up to a multiple of 8 bytes, and an empty one takes 8. The threshold and the statistics count those bytes.
- While recycling, the unused ends of chunks and the spare chunks are holes too. A hole never spans two chunks.
- If several holes of the same size fit best, a block may go into any of them. The choice can affect when the next chunk is needed, so `chunks` and `capacity` may differ between versions.
- A rewind only frees. It doesn't revive an older block that was freed after the mark, or undo a write to one.
- A mark that has been rewound past still stands for its moment, so rewinding to it frees whatever has been allocated since.
- `keep` replaces the winners in the planner's own list. If it fails, it changes neither the list nor the arena. A mark from another arena stops the program even if the list would have been refused.
- Keeping leaves the mode that a plain rewind would. Neither winners nor losers count as freed individually.
- If keeping leaves the arena recycling, each successor lies where its winner did, and is a recycled block. Otherwise the successors are bumped from the mark in the order that they lay in the arena, and not that of the list. Those that lay in holes below the mark come last.
- Keeping takes no chunk, unless it ends the recycling and a winner that lay in a hole below the mark has no room. That change of mode is listed with the statistics as they are when the call returns.
- A winner that lay across the mark, in a hole that reached both sides of it, counts as below the mark. It stays in its chunk if it fits above the mark beside that chunk's other winners. If not, the space that it leaves is an unused end of that chunk.
