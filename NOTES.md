# Notes

## Open questions
- **How many freed bytes are "enough"?** SPEC.md gives no number. It's an option, `recycle_after`, whose default is 64 KiB.
- **Does a recycling arena ever go back to bumping?** SPEC.md speaks of "each change of mode", but only describes one direction. Here a rewind takes it back, if it undoes most of the frees that started the recycling.
- **Do two holes that touch count as one hole that fits?** Here they do, since otherwise hours of revision would grind the memory into small pieces.

## Rules that must always hold
1. A rewind frees exactly the blocks allocated since the mark, wherever they were placed.
2. A block keeps its bytes until it's freed. No two live blocks share a byte, and a rewind leaves the blocks that are older than its mark alone.
3. While recycling, an arena never takes a new chunk if one of its own holes fits.
4. An arena only bumps its cursor until enough bytes have been freed individually, and then it recycles. The statistics show every change of mode.
5. A block that's gone stays gone: reading it or freeing it again is refused, even after its space has been reused.
6. Revising for hours takes no more memory than revising for a minute, if the live blocks stay about the same.

## Other rules
- A chunk never moves or shrinks, and is kept for reuse until the arena is dropped.
