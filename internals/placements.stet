// The live blocks that were placed in holes, linked in order of age.
//
// Such a block's address says nothing about its age, so a rewind finds it here. Freeing one gives
// its slot back, where a log of allocations would grow for as long as the arena was in use.

import ./chunks { Span }

pub type Slot = u32

// The list is a ring through this slot, which holds no block, and whose `older` is the newest.
const anchor: Slot = 0

const no_serial = -1

// A vacant entry has no serial number, and its `older` is the next vacant one.
type Entry {
  serial: Int = no_serial,
  span: Span = Span { start: 0, end: 0 },
  older: Slot = anchor,
  newer: Slot = anchor,
}

pub type Placements { entries: List<Entry>, vacant: Slot = anchor, pub readonly bytes: Int = 0 }

pub fn Placements.new() -> Placements { Placements { entries: [Entry {}] } }

pub fn Placements.has(self, slot: Slot, serial: Int) -> Bool {
  @entries.get(slot) is some(entry) and entry.serial == serial
}

// The serial number has to be greater than any that came before.
pub fn Placements.add(edit self, serial: Int, span: Span) -> Slot {
  if @vacant == anchor {
    @vacant = Slot.of(@entries.size) else out_of_memory()
    @entries.push(Entry {})
  }

  slot = @vacant
  @vacant = @entries[slot].older
  older = replace(edit @entries[anchor].older, slot)
  @entries[older].newer = slot
  @entries[slot] = Entry { serial, span, older }
  @bytes += span.size()
  slot
}

pub fn Placements.remove(edit self, slot: Slot) -> Span {
  Entry { span, older, newer, .. } = replace(edit @entries[slot], Entry { older: @vacant })
  @vacant = slot
  @entries[older].newer = newer
  @entries[newer].older = older
  @bytes -= span.size()
  span
}

// Removes the newest block, if its serial number is this one or a later one.
pub fn Placements.pop_from(edit self, serial: Int) -> Span? {
  newest = @entries[anchor].older
  if newest != anchor and @entries[newest].serial >= serial { @remove(newest) } else { none }
}
