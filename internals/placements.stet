// The live blocks that were placed in holes, linked in order of age.
//
// Such a block's address says nothing about its age, so a rewind finds it here. Freeing one gives
// its slot back, where a log of allocations would grow for as long as the arena was in use.
//
// The vacant entries follow the newest block on the same list. Adding a block or popping one
// therefore only moves that boundary, and touches no entry but its own.

import ./chunks { Address, Span, granule_bits }

pub type Slot = u32

// The list is a ring through this slot, which never holds a block.
const anchor: Slot = 0

pub type Serial = Int where it >= 0

const no_serial = -1

// An entry packs a block's start and size into one word, both in granules. The start needs only 51
// bits, since chunks that double can't number 64.
const size_bits = 12
const size_mask = (1 << size_bits) - 1

// Once there are many entries, room for a lot more is reserved, which costs nothing until it's
// written. Doubling would leave about 6 MB of old copies in the heap, and then lose huge pages.
const reserve_at = 1 << 15
const reserved_entries = 1 << 20

// A vacant entry has no serial number, and its `older` means nothing.
type Entry { serial: Int = no_serial, packed: Int = 0, older: Slot = anchor, newer: Slot = anchor }

pub type Placements {
  entries: List<Entry>,
  // By slot, the sizes that are too large to pack. It only grows when there's such a block.
  large_sizes: List<Int> = [],
  newest: Slot = anchor,
  pub readonly bytes: Int = 0,
}

pub fn Placements.new() -> Placements { Placements { entries: [Entry {}] } }

pub inline fn Placements.has(self, slot: Slot, serial: Serial) -> Bool {
  @entries.get(slot) is some(entry) and entry.serial == serial
}

// The serial number has to be greater than any that came before.
pub inline fn Placements.add(edit self, serial: Serial, span: Span) -> Slot {
  var slot = @entries[@newest].newer, granules = span.size() >> granule_bits
  @bytes += span.size()
  if slot == anchor { slot = @add_vacancy() }
  if granules > size_mask {
    @set_large_size(slot, span.size())
    granules = 0
  }

  edit entry = @entries[slot]
  entry.serial = serial
  entry.packed = (span.start << (size_bits - granule_bits)) | granules
  entry.older = replace(edit @newest, slot)
  slot
}

fn Placements.add_vacancy(edit self) -> Slot {
  slot = Slot.of(@entries.size) else out_of_memory()
  if slot == reserve_at { @entries.reserve(reserved_entries) }
  @entries.push(Entry {})
  @entries[@newest].newer = slot
  slot
}

fn Placements.set_large_size(edit self, slot: Slot, size: Int) {
  @large_sizes.grow_to(Int(slot) + 1, 0)
  @large_sizes[slot] = size
}

// The size has to be that of the span that was added.
pub inline fn Placements.remove(edit self, slot: Slot, size: Int) {
  Entry { older, newer, .. } = @entries[slot]
  @entries[older].newer = newer
  @entries[newer].older = older
  if slot == @newest { @newest = older }

  first_vacant = replace(edit @entries[@newest].newer, slot)
  @entries[slot] = Entry { newer: first_vacant }
  @bytes -= size
}

// Whether any block has this serial number or a later one.
pub inline fn Placements.has_any_from(self, serial: Serial) -> Bool {
  @entries[@newest].serial >= serial
}

// Removes the newest block, of which there has to be one.
pub inline fn Placements.pop(edit self) -> Span {
  slot = @newest
  edit entry = @entries[slot]
  entry.serial = no_serial
  @newest = entry.older

  granules = entry.packed & size_mask
  start = (entry.packed >> size_bits) << granule_bits
  size = if granules == 0 { @large_sizes[slot] } else { granules << granule_bits }
  @bytes -= size
  Span { start, end: start + size }
}
