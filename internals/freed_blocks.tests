import random

fn FreedBlocks.list_from(self, place: Address) -> List<Span> {
  var spans = List<Span>()
  while @first_from(spans.last()?.end else place) is some(span) { spans.push(span) }
  spans
}

// These reach across a word of the first level of bits, and across one of the second.
const block_sizes: List<Int> = [8, 8, 16, 248, 256, 264, 16_376, 16_384, 40_000]

test "the freed blocks are those of a plain list, wherever they are cut" (seed: u32, chunk: u8) {
  var rng = random.new(seed), freed = FreedBlocks.new(), blocks = List<Span>(), plain = List<Span>()
  for _ in 0..5 {
    var end = blocks.last()?.end else chunk_start(chunk), doomed = List<Span>()
    for _ in 0..1 + rng.below(24) {
      blocks.push(Span { start: end, end: end + block_sizes[rng.below(block_sizes.size)] })
      end = blocks[blocks.size - 1].end
      if rng.chance(0.4) { doomed.push(blocks[blocks.size - 1]) }
    }

    plain.extend(doomed)
    rng.shuffle(edit doomed)
    for block in doomed { freed.add(block, 5 * 24 * 40_000) }

    for block in blocks { expect freed.has(block.start) == plain.has(block) }
    place = blocks[rng.below(blocks.size)].start
    expect freed.list_from(place) == plain.filter(block => block.start >= place)

    blocks.retain(block => block.start < place)
    plain.retain(block => block.start < place)
    expect freed.bytes_below(place) == plain.sum(block => block.size())
    freed.drop_from(place)
    if rng.chance(0.5) { freed.trim() }
    expect freed.list_from(chunk_start(chunk)) == plain
    expect freed.bytes == plain.sum(block => block.size())
  }
}
