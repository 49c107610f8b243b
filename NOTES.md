# Notes

## Rules that must always hold
1. **Rewinding.** A rewind frees exactly the blocks allocated since the mark, wherever they were placed. `keep` frees the same blocks, so its successors are then the only live ones that are newer than the mark. A successor is newer than every mark that was made before the call returned.
2. **A block's bytes.** A block keeps its bytes until it's freed, whatever else is rewound, kept or given back, and no two live blocks share a byte. A successor has exactly its winner's bytes, wherever the two lie.
3. **Blocks that are gone.** Reading or freeing one is refused, even after its space has been reused.
4. **Holes come before chunks.** While recycling, an arena never takes a new chunk if one of its own holes fits, and holes that touch count as one. When none fits, it grows by just an eighth, or by the block if that's larger.
5. **Modes.** An arena only bumps its cursor until `recycle_after` bytes have been freed individually, and then it recycles. Every change of mode is counted, and is listed when it happens. The list keeps the latest `listed_changes`.
6. **Ids.** Nobody gets two arenas with the same id without having written that id. An arena refuses the blocks and marks of one with another id.
7. **Level memory.** Revising, keeping the best plan, or growing and giving back takes no more memory all day than for a minute, if the live blocks stay about the same. That includes the bookkeeping, and allows for the small chunks of rule 4 and 24 bytes for each live recycled block. An arena that never reaches its threshold was told not to reuse its holes, and may still grow for two reasons:
   - It keeps 16 bytes for each rewind that leaves newer blocks behind than the last one did. It needs them even once those blocks' chunk has gone, since a rewind to a mark that has been rewound past has to leave the right count of freed bytes.
   - A chunk that's taken while bumping is as large as all the others together. So if a route is always replaced before it's freed, each chunk is larger than the last by the size of the first.
8. **Giving back chunks.** After `trim`, every chunk but the first holds a live block, and the capacity has fallen by just what the call returned. It never moves or frees a block, or changes what a rewind frees or when the mode next changes. If it returns 0, no other call's answer changes. It's no slower for the number of blocks that have been freed, beyond the time to release their memory.
9. **Giving back bookkeeping.** Once a job's blocks and all later ones are gone, `trim` leaves the arena holding little more than its capacity and what its live blocks need, in chunks or not. With any threshold, these may also stay until there's a rewind to before their blocks:
   - the 16 bytes for a rewind (rule 7), even if the blocks that it left have been freed
   - the bits for the bumped blocks that were freed in a chunk that stays, which are about a thirty-second of that chunk at most

## Other rules
- A chunk never moves or shrinks.
- The eighth that a chunk adds while recycling is rounded up to a multiple of 8 bytes.
- While recycling, the unused ends of chunks and the spare chunks are holes too. A hole never spans two chunks.
- A block may go into any of the holes that fit it best. The choice can affect `chunks` and `capacity`.
- Blocks that were freed individually still count toward the threshold once their chunk has been given back, until a rewind to a mark from before them.
- Only a rewind takes the cursor back to the unused end of an earlier chunk. So if the cursor's chunk has been given back, or a rewind ends in such a chunk, the next block that's bumped starts a spare or a new chunk.
- `keep` stops the program for a mark from another arena, even if it would have refused the list.
- Neither the winners nor the losers of a `keep` count as freed individually.
- A successor that stays where its winner lay, because the recycling goes on, is a recycled block.
- Successors that are bumped go in the order that their winners lay in the arena, and not that of the list. Those that lay in holes below the mark come last.
- `keep` only takes a chunk if it ends the recycling, and a winner that lay in a hole below the mark has no room.
- A winner that lay across the mark, in a hole that reached both sides of it, counts as below the mark. It stays in its chunk if it fits above the mark beside that chunk's other winners. If not, the space that it leaves is an unused end of that chunk.
