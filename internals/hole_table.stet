// An entry for each hole, found by the hole's id. An entry that no hole has is *vacant*, and is
// reused before the table grows.

import ./chunks { Span, no_span }
import ./damage { damaged }
import ./room { Room, no_room }

pub type HoleId = u32

// This ends a list. It has an entry, which spares the tests for it when links are written.
pub const no_hole: HoleId = 0

// A small hole is linked to the others of its size. A vacant entry has an empty span, and is linked
// to the other vacant ones. The first of those has no `previous` that means anything.
pub data Entry {
  span: Span = no_span,
  previous: HoleId = no_hole,
  next: HoleId = no_hole,
  // This grows toward the head of a list of small holes, which shows that the list has one.
  linked_at: ProofOnly<Tick> = proof_only(Tick { count: 0 }),
}

pub spec data Tick { count: Int }

pub type HoleTable { pub entries: List<Entry>, room: Room = no_room, vacant: HoleId = no_hole }

pub fn HoleTable.new() -> HoleTable { HoleTable { entries: [Entry {}] } }

pub inline fn HoleTable.size(self) -> Size { @entries.size }

pub fn HoleTable.entry(self, id: HoleId) -> edit Entry { @entries.get(id) else damaged() }

pub inline fn HoleTable.has_vacancy(self) -> Bool { @vacant != no_hole }

// There mustn't be one already.
pub inline fn HoleTable.add_vacancy(edit self) {
  @vacant = HoleId.of(@entries.size) else out_of_memory()
  @room.push(edit @entries, Entry {})
}

// Returns a vacant entry's id, for the caller to fill in. There has to be one.
pub inline fn HoleTable.take_vacancy(edit self) -> HoleId {
  id = @vacant
  @vacant = @entry(id).next
  id
}

pub inline fn HoleTable.vacate(edit self, id: HoleId) {
  @entry(id) = Entry { next: @vacant }
  @entry(@vacant).previous = id
  @vacant = id
}

// Drops the last entry. If that has a hole, this copies it to a vacant one and returns its new id,
// and the caller has to mend what refers to the old one.
pub inline fn HoleTable.drop_last(edit self, last: HoleId) -> HoleId? {
  proved require last == @size() - 1

  hole = @entries[last]
  if hole.span == no_span {
    @unlink_vacant(last)
    _ = @entries.pop()
    return none
  }

  id = @take_vacancy()
  @entry(id) = hole
  _ = @entries.pop()
  id
}

inline fn HoleTable.unlink_vacant(edit self, id: HoleId) {
  Entry { previous, next, .. } = @entry(id)
  if id == @vacant {
    @vacant = next
  } else {
    @entry(previous).next = next
    @entry(next).previous = previous
  }
}

// Gives back the memory of the entries that have been dropped.
pub inline fn HoleTable.trim(edit self) {
  claim @is_like(old self)

  @room.trim(edit @entries)
}

// The rest is only for claims. A *loose* entry is one that's being moved, and is on no list.

pub spec fn HoleTable.listed(self, id: HoleId) -> Span {
  if id < @entries.size { @entries[id].span } else { no_span }
}

pub spec fn HoleTable.size_of(self, id: HoleId) -> Int { @listed(id).size() }

// Whether `no_hole` has an empty entry, and every other has a hole or is empty too.
pub spec fn HoleTable.has_valid_spans(self) -> Bool {
  0 < @entries.size <= 1 << 32
    and @listed(no_hole) == no_span
    and every id: HoleId { @listed(id) == no_span or @listed(id).is_whole() }
}

// Whether the two differ at most in their spare room.
pub spec fn HoleTable.is_like(self, other: HoleTable) -> Bool {
  identical(self, HoleTable { ..other, room: @room })
}

spec fn HoleTable.is_vacant(self, id: HoleId, loose: HoleId) -> Bool {
  id != no_hole and id != loose and id < @entries.size and @listed(id) == no_span
}

pub spec fn HoleTable.has_vacant_list(self, loose: HoleId) -> Bool {
  (@vacant == no_hole or @is_vacant(@vacant, loose)) and every id: HoleId {
    if @is_vacant(id, loose) {
      hole = @entries[id]
      (id == @vacant or @is_vacant_link(hole.previous, id, loose))
        and (hole.next == no_hole or @is_vacant_link(id, hole.next, loose))
    }
  }
}

spec fn HoleTable.is_vacant_link(self, first: HoleId, second: HoleId, loose: HoleId) -> Bool {
  @is_vacant(first, loose)
    and @is_vacant(second, loose)
    and second != @vacant
    and @entries[first].next == second
    and @entries[second].previous == first
}
