// States the arena's rules over any sequence of calls, by running it beside a plain list of blocks.
// Each method makes one real call, and updates the list in the obvious way. The claims on the type
// say that the two always agree.
//
// This file is only here for its proofs. It isn't a pub module, so users can't import it.

import ./internals/damage { damaged }
import ./arena {
  Arena, Block, BlockSize, Mark, Options, blocks_keep_their_bytes, live_blocks_are_apart,
  writing_is_harmless,
}

data Record { block: Block, is_live: Bool, contents: List<u8> }

// A mark, and the number of blocks that had been allocated when it was made.
data Saved { mark: Mark, older_count: Size }

pub unique type Session { real: Arena, records: List<Record> = [], marks: List<Saved> = [] }
  // `has` is right about every block that was ever allocated.
  claim every record in @records { @real.has(record.block) == record.is_live }
  // A live block has the bytes that were last put in it.
  claim every record in @records {
    if record.is_live { @real.contents(record.block) == record.contents }
  }
  // The arena's own checks never fail.
  claim every method { damaged never called }
  // These carry the proof from one call to the next.
  claim @real.is_intact()
  claim every record in @records { @real.issued_blocks().has(record.block) }
  claim every block in @real.issued_blocks() {
    any record in @records { record.block == block }
  }
  claim every later in 0..@records.size, earlier in 0..later {
    @records[earlier].block != @records[later].block
  }
  claim every saved in @marks {
    @real.knows(saved.mark)
      and saved.older_count <= @records.size
      and every index, record in @records {
        record.block.is_older_than(saved.mark) == (index < saved.older_count)
      }
  }

pub fn Session.new(options: Options) -> Session { Session { real: Arena.new(options) } }

pub fn Session.allocate(edit self, size: BlockSize) {
  // While recycling, no chunk is taken if the block would fit anywhere between the live ones.
  claim if (old @real).mode() is :recycling and (old @real).has_room_for(size) {
    @real.chunk_count() == (old @real).chunk_count()
  }

  block = @real.allocate(size)
  proof blocks_keep_their_bytes(old @real, @real)
  proof live_blocks_are_apart(@real)
  contents = @real.bytes(block).list() catch _ { never }
  @records.push(Record { block, is_live: true, contents })
}

pub fn Session.store(edit self, contents: [u8]) {
  block = @real.store(contents)
  proof blocks_keep_their_bytes(old @real, @real)
  @records.push(Record { block, is_live: true, contents: contents.list() })
}

pub fn Session.read(self, index: Size) -> List<u8> {
  require index < @records.size
  claim damaged never called
  claim fails == not @records[index].is_live
  claim if succeeds { result == @records[index].contents }

  @real.bytes(@records[index].block).list()
}

pub fn Session.write(edit self, index: Size, contents: [u8]) {
  require index < @records.size and contents.size == @records[index].block.size
  claim fails == not (old @records)[index].is_live

  block = @records[index].block
  @real.bytes(block).copy_from(contents)
  proof writing_is_harmless(old @real, @real, block)
  @records[index].contents = contents.list()
}

pub fn Session.free(edit self, index: Size) {
  require index < @records.size
  claim fails == not (old @records)[index].is_live

  @real.free(@records[index].block)
  proof blocks_keep_their_bytes(old @real, @real)
  @records[index].is_live = false
}

pub fn Session.mark(edit self) {
  @marks.push(Saved { mark: @real.mark(), older_count: @records.size })
}

// The mark may be any that was ever made, even one that has been rewound past.
pub fn Session.rewind(edit self, which: Size) {
  require which < @marks.size

  saved = @marks[which]
  @real.rewind(saved.mark)
  proof blocks_keep_their_bytes(old @real, @real)
  for edit record in @records[saved.older_count..] { record.is_live = false }
}

// Lists the blocks that have these indexes, in any order and with any repeats.
pub fn Session.keep(edit self, which: Size, indexes: [Size]) -> List<Block> {
  require which < @marks.size and every index in indexes { index < @records.size }
  claim fails == any index in indexes { not (old @records)[index].is_live }
  claim if succeeds { result.size == indexes.size }

  // An older block comes back as it is, and a winner as a new block. Both have their old bytes.
  claim if succeeds {
    every at, index in indexes {
      record = (old @records)[index]
      @real.has(result[at])
        and @real.contents(result[at]) == record.contents
        and (result[at] == record.block) == (index < @marks[which].older_count)
    }
  }

  // A block that's listed twice comes back as one, and no others do.
  claim if succeeds {
    every one in 0..indexes.size, other in 0..indexes.size {
      (result[one] == result[other]) == (indexes[one] == indexes[other])
    }
  }

  saved = @marks[which]
  listed = indexes.map(index => @records[index].block)
  var kept = copy listed
  @real.keep(saved.mark, edit kept)
  successors = successor_records(@records, saved.older_count, indexes, kept)
  for edit record in @records[saved.older_count..] { record.is_live = false }
  @records.append(successors)
  kept
}

// Each winner has one successor, with the winner's bytes.
fn successor_records(
  records: [Record],
  older_count: Size,
  indexes: [Size],
  kept: [Block],
) -> List<Record> {
  require kept.size == indexes.size and every index in indexes { index < records.size }
  claim every record in result {
    record.is_live and any at in 0..kept.size {
      indexes[at] >= older_count
        and record.block == kept[at]
        and record.contents == records[indexes[at]].contents
    }
  }

  claim every at in 0..kept.size {
    indexes[at] < older_count or any record in result { record.block == kept[at] }
  }

  claim every later in 0..result.size, earlier in 0..later {
    result[earlier].block != result[later].block
  }

  var successors = List<Record>()
  for at, index in indexes {
    if index >= older_count and not successors.any(record => record.block == kept[at]) {
      successors.push(Record { block: kept[at], is_live: true, contents: records[index].contents })
    }
  }

  successors
}

pub fn Session.reset(edit self) {
  @real.reset()
  for edit record in @records { record.is_live = false }
}

// No record changes, so every block is as live as it was, and has the same bytes.
pub fn Session.trim(edit self) -> Int {
  claim result == (old @real).capacity() - @real.capacity()
  claim @real.has_trimmed(old @real)

  given_back = @real.trim()
  proof blocks_keep_their_bytes(old @real, @real)
  given_back
}

pub fn Session.take_mode_changes(edit self) { _ = @real.take_mode_changes() }

// No two live blocks share a byte.
pub proof fn no_blocks_overlap(session: Session, one: Size, other: Size) {
  require one < other < session.records.size,
    session.records[one].is_live,
    session.records[other].is_live
  claim session.records[one].block.is_apart_from(session.records[other].block)

  live_blocks_are_apart(session.real)
}

// Freeing a block in an arena with another id is refused and harmless, whatever state either is in.
pub fn free_in_wrong_arena(edit north: Arena, edit south: Arena, size: BlockSize) {
  claim if (old north).given_id() != (old south).given_id() {
    fails and identical(south, old south)
  }

  south.free(north.allocate(size))
}
