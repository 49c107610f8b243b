// The live blocks that were placed in holes, linked in order of age.
//
// Such a block's address says nothing about its age, so a rewind finds it here. Freeing one vacates
// its slot, where a log of allocations would grow for as long as the arena was in use.
//
// The vacant entries follow the newest block on the same list. Adding a block or popping one
// therefore only moves that boundary, and touches no entry but its own.

import ./chunks { Span, granule, granule_bits, no_span, span_at }
import ./damage { ByteCount, byte_count, damaged }
import ./room { Room, no_room }

pub type Slot = u32

// The list is a ring through this slot, which never holds a block.
const anchor: Slot = 0

// An arena numbers its recycled blocks in the order that it places them. No number is negative, so
// none can match a vacant slot's.
pub type Serial = Size

const no_serial = -1

// An entry packs a block's start and size into one word, both in granules. The start needs the
// other 52 bits. A block that's too large for that has a size of 0, and in place of its start, its
// index among the large ones.
const size_bits = 12
const size_mask = (1 << size_bits) - 1

type Packed = u64

inline fn pack(place: Int, granules: Int) -> Packed {
  require 0 <= place < 1 << (64 - size_bits) and 0 <= granules <= size_mask
  claim place_of(result) == place and granules_of(result) == granules

  (u64(place) << size_bits) + u64(granules)
}

inline fn place_of(packed: Packed) -> Size { Int(packed >> size_bits) }
inline fn granules_of(packed: Packed) -> Size { Int(packed & size_mask) }

// A vacant entry has no serial number. Its links only give its place in the ring.
type Entry {
  serial: Int = no_serial,
  packed: Packed = 0,
  older: Slot = anchor,
  newer: Slot = anchor,
  span: ProofOnly<Span> = proof_only(no_span),
}

type Large { slot: Slot, span: Span }

pub type Placements {
  entries: List<Entry>,
  room: Room = no_room,
  // The live blocks that are too large to pack, in no order.
  large: List<Large> = [],
  large_room: Room = no_room,
  pub readonly newest: Slot = anchor,
  pub readonly bytes: ByteCount = 0,
}

pub fn Placements.new() -> Placements {
  claim result.is_valid() and every slot: Slot { not result.is_used(slot) }

  Placements { entries: [Entry {}] }
}

fn Placements.entry(self, slot: Slot) -> edit Entry { @entries.get(slot) else damaged() }

// There can't be more blocks than this.
pub inline fn Placements.slot_count(self) -> Size { @entries.size }

pub inline fn Placements.has(self, slot: Slot, serial: Serial) -> Bool {
  claim result == (@serial(slot) == serial)

  @entries.get(slot) is some(entry) and entry.serial == serial
}

pub inline fn Placements.add(edit self, serial: Serial, span: Span) -> Slot {
  require span.size() >= 0
  claim if (old self).is_valid() { damaged never called }
  claim if (old self).is_valid() and (old self).is_all_before(serial) and span.is_whole() {
    @is_valid()
      and not (old self).is_used(result)
      and @serial(result) == serial
      and @span(result) == span
      and @matches_apart_from(result, old self)
  }

  var slot = @entry(@newest).newer
  @bytes = byte_count(@bytes + span.size())
  if slot == anchor { slot = @add_vacancy() }
  granules = span.size() >> granule_bits
  packed = if granules > size_mask {
    @add_large(slot, span)
  } else {
    pack(span.start >> granule_bits, granules)
  }

  edit entry = @entry(slot)
  entry.serial = serial
  entry.packed = packed
  entry.span = proof_only(span)
  @newest = slot
  slot
}

fn Placements.add_vacancy(edit self) -> Slot {
  slot = Slot.of(@entries.size) else out_of_memory()
  @room.push(edit @entries, Entry { older: @newest })
  @entry(@newest).newer = slot
  @entry(anchor).older = slot
  slot
}

fn Placements.add_large(edit self, slot: Slot, span: Span) -> Packed {
  packed = pack(@large.size, 0)
  @large_room.push(edit @large, Large { slot, span })
  packed
}

// The last of the large blocks takes this one's index.
fn Placements.remove_large(edit self, index: Size) -> Span {
  if index >= @large.size { damaged() }
  @entry(@large[@large.size - 1].slot).packed = pack(index, 0)
  @large.swap_remove(index).span
}

// The size has to be that of the span that was added.
pub inline fn Placements.remove(edit self, slot: Slot, size: Size) {
  claim if (old self).is_valid() and (old self).is_used(slot) { damaged never called }
  claim if (old self).is_valid() and (old self).is_used(slot) {
    @is_valid() and not @is_used(slot) and @matches_apart_from(slot, old self)
  }

  packed = @entry(slot).packed
  @vacate(slot)
  prove if (old self).is_valid() and (old self).is_used(slot) {
    every other, entry in @entries {
      if entry.serial >= 0 {
        (old @entries)[other].serial >= 0
          and (granules_of(entry.packed) > 0
            or granules_of(packed) > 0
            or place_of(entry.packed) != place_of(packed))
      }
    }
  }

  if granules_of(packed) == 0 { _ = @remove_large(place_of(packed)) }
  @bytes = byte_count(@bytes - size)
}

// Makes this the first of the vacant entries.
inline fn Placements.vacate(edit self, slot: Slot) {
  spec is_sound =
    is_ring(old @entries) and is_in_order(old @entries, old @newest) and (old self).is_used(slot)

  claim if is_sound { damaged never called }
  claim if is_sound { is_ring(@entries) and is_in_order(@entries, @newest) }
  claim not @is_used(slot) and @entries.size == old @entries.size
  claim every other, entry in @entries {
    former = (old @entries)[other]
    other == slot
      or entry.serial == former.serial
        and entry.packed == former.packed
        and entry.span == former.span
  }

  if slot == @newest { @newest = @entry(slot).older }
  @unlink(slot)

  first_vacant = replace(edit @entry(@newest).newer, slot)
  @entry(first_vacant).older = slot
  @entry(slot) = Entry { older: @newest, newer: first_vacant }
}

inline fn Placements.unlink(edit self, slot: Slot) {
  Entry { older, newer, .. } = @entry(slot)
  @entry(older).newer = newer
  @entry(newer).older = older
}

// Gives back the vacant entries at the end. A block's handle has its slot, so no block can move.
pub fn Placements.trim(edit self) {
  claim if (old self).is_valid() { damaged never called }
  claim @bytes == old @bytes and @has_blocks_of(old self)
  claim if (old self).is_valid() { @is_valid() }

  while @entries.size > 1 and @entries[@entries.size - 1].serial == no_serial {
    decreases @entries.size
    invariant if (old self).is_valid() { @is_valid() }

    @unlink(Slot.of(@entries.size - 1) else damaged())
    _ = @entries.pop()
  }

  @room.trim(edit @entries)
  @large_room.trim(edit @large)
}

// Whether any block has this serial number or a later one.
pub inline fn Placements.has_any_from(self, serial: Serial) -> Bool {
  claim if @is_valid() { damaged never called }
  claim result == (@serial(@newest) >= serial)
  claim if @is_valid() { result == not @is_all_before(serial) }

  @entry(@newest).serial >= serial
}

// Removes the newest block, of which there has to be one.
pub inline fn Placements.pop(edit self) -> Span {
  spec popped = old @newest

  claim if (old self).is_valid() and (old self).is_used(popped) { damaged never called }
  claim if (old self).is_used(popped) { @count() < (old self).count() }
  claim if (old self).is_valid() and (old self).is_used(popped) {
    @is_valid()
      and result == (old self).span(popped)
      and not @is_used(popped)
      and @matches_apart_from(popped, old self)
  }

  slot = @newest
  edit entry = @entry(slot)
  entry.serial = no_serial
  @newest = entry.older

  packed = entry.packed
  span = if granules_of(packed) == 0 {
    @remove_large(place_of(packed))
  } else {
    span_at(place_of(packed) << granule_bits, granules_of(packed) << granule_bits)
  }

  @bytes = byte_count(@bytes - span.size())
  span
}

// The rest is only for claims.

pub spec fn Placements.serial(self, slot: Slot) -> Int {
  if slot < @entries.size { @entries[slot].serial } else { no_serial }
}

pub spec fn Placements.is_used(self, slot: Slot) -> Bool { @serial(slot) >= 0 }

pub spec fn Placements.count(self) -> Int { @entries.count(entry => entry.serial >= 0) }

pub spec fn Placements.is_all_before(self, serial: Int) -> Bool {
  every slot: Slot { @serial(slot) < serial }
}

pub spec fn Placements.has_blocks_of(self, other: Placements) -> Bool {
  every slot: Slot {
    @serial(slot) == other.serial(slot) and (not @is_used(slot) or @span(slot) == other.span(slot))
  }
}

// Whether every other slot is used by the same block in both, or by none.
pub spec fn Placements.matches_apart_from(self, changed: Slot, other: Placements) -> Bool {
  every slot: Slot {
    slot == changed
      or @serial(slot) == other.serial(slot)
        and (not @is_used(slot) or @span(slot) == other.span(slot))
  }
}

// Whether this has no block that the other hasn't, and has all of those before the serial number.
pub spec fn Placements.keeps_older(self, other: Placements, serial: Int) -> Bool {
  every slot: Slot {
    if @is_used(slot) or 0 <= other.serial(slot) < serial {
      @serial(slot) == other.serial(slot) and @span(slot) == other.span(slot)
    }
  }
}

pub spec fn Placements.span(self, slot: Slot) -> Span {
  if slot < @entries.size { @entries[slot].span } else { no_span }
}

pub spec fn Placements.is_valid(self) -> Bool {
  opaque

  is_ring(@entries) and is_in_order(@entries, @newest) and are_packed(@entries, @large)
}

// The links agree in both directions.
spec fn is_ring(entries: [Entry]) -> Bool {
  entries.size <= 1 << 32 and every slot, entry in entries {
    entry.newer < entries.size
      and entry.older < entries.size
      and entries[entry.newer].older == slot
      and entries[entry.older].newer == slot
  }
}

// From the anchor, the ring goes through all of the blocks by age, and then through vacant entries.
spec fn is_in_order(entries: [Entry], newest: Slot) -> Bool {
  require is_ring(entries)

  newest < entries.size
    and entries[anchor].serial == no_serial
    and (newest == anchor or entries[newest].serial >= 0)
    and (every slot, entry in entries {
      has_blocks_after = (slot == anchor or entry.serial >= 0) and slot != newest
      (entries[entry.newer].serial >= 0) == has_blocks_after
        and no_serial <= entry.serial <= entries[newest].serial
    })
    and (every entry in entries {
      if entry.serial >= 0 { entries[entry.older].serial < entry.serial }
    })
    and every i in 0..entries.size, j in 0..entries.size {
      if i != j and 0 <= entries[i].serial <= entries[j].serial {
        entries[i].serial <= entries[entries[j].older].serial
      }
    }
}

// Each block's entry leads to its span, and each large block is on the list just once.
spec fn are_packed(entries: [Entry], large: [Large]) -> Bool {
  (every slot, entry in entries {
    place = place_of(entry.packed)
    granules = granules_of(entry.packed)
    if entry.serial >= 0 {
      entry.span.is_whole()
        and if granules == 0 {
          place < large.size and large[place].slot == slot and large[place].span == entry.span
        } else {
          entry.span.start == place * granule and entry.span.size() == granules * granule
        }
    }
  })
    and every index, block in large {
      block.slot < entries.size
        and entries[block.slot].serial >= 0
        and granules_of(entries[block.slot].packed) == 0
        and place_of(entries[block.slot].packed) == index
    }
}
