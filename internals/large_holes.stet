// The holes of 32 KiB or more. They're few, so they're kept in a sorted set.

import sorted { SortedMap }
import ./chunks { BlockSize, Span }
import ./damage { damaged }
import ./hole_table { HoleId, HoleTable, no_hole }
import ./small_holes { large_size }

// What decides between holes of the same size.
pub type Tiebreak = by_id | by_address

// A hole's size, its address if that breaks ties, and its id.
type SortKey = (Int, Int, HoleId)

pub type LargeHoles {
  set: SortedMap<SortKey, ()>,
  // The hole that changed last is kept out of the set, since it's likely to change again. It wins
  // any tie.
  recent: HoleId = no_hole,
  pub readonly tiebreak: Tiebreak = :by_id,
}

pub fn LargeHoles.new() -> LargeHoles { LargeHoles { set: SortedMap.new() } }

inline fn LargeHoles.key(self, id: HoleId, span: Span) -> SortKey {
  (span.size(), if @tiebreak is :by_address { span.start } else { 0 }, id)
}

// Returns the smallest of them that has at least this size.
pub fn LargeHoles.best_fit(self, table: HoleTable, size: BlockSize) -> HoleId? {
  claim if @is_valid(table, no_hole) { damaged never called }
  claim if @is_valid(table, no_hole) and size > 0 {
    (if result is some(id) { table.size_of(id) >= size }) and every other: HoleId {
      if table.size_of(other) >= max(size, large_size) {
        result is some(id) and table.size_of(id) <= table.size_of(other)
      }
    }
  }

  prove if @is_valid(table, no_hole) {
    every id: HoleId {
      if @is_in_set(table, id) { @set.has(@key(id, table.listed(id))) }
    }
  }

  recent_size = table.entry(@recent).span.size()
  if @best_in_set(size) is some((set_size, _, id)) and not size <= recent_size <= set_size {
    return id
  }

  if recent_size >= size { @recent } else { none }
}

fn LargeHoles.best_in_set(self, size: Int) -> SortKey? {
  claim if @set.is_valid() {
    (if result is some(key) { @set.has(key) and key.0 >= size }) and every other: SortKey {
      if @set.has(other) and other.0 >= size { result is some(key) and key.0 <= other.0 }
    }
  }

  smallest = (try @set.first()).key
  if smallest.0 >= size { return smallest }
  for entry in @set.iter().at_least((size, Int.min_value(), no_hole)) { return entry.key }
  none
}

pub fn LargeHoles.link(edit self, edit table: HoleTable, id: HoleId, span: Span) {
  if @recent != no_hole { _ = @set.put(@key(@recent, table.entry(@recent).span), ()) }
  @recent = id
  table.entry(id).span = span
}

pub fn LargeHoles.unlink(edit self, id: HoleId, span: Span) {
  if id == @recent { @recent = no_hole } else { _ = @set.remove(@key(id, span)) }
}

// Notes that a hole has a new id.
pub inline fn LargeHoles.renumber(edit self, from: HoleId, to: HoleId, span: Span) {
  if from == @recent {
    @recent = to
  } else {
    _ = @set.remove(@key(from, span))
    _ = @set.put(@key(to, span), ())
  }
}

// Sorts the holes again, so that their ids no longer make a difference.
pub fn LargeHoles.break_ties_by_address(edit self, table: HoleTable) {
  proved require table.size() <= 1 << 32
  claim @tiebreak is :by_address and @recent == old @recent
  claim @set.is_valid() and every key: SortKey { @set.has(key) == @is_key(table, key) }

  @tiebreak = :by_address
  @set = SortedMap.new()
  for id, hole in table.entries {
    if hole.span.size() >= large_size and id != @recent {
      _ = @set.put(@key(HoleId(id), hole.span), ())
    }
  }
}

// The rest is only for claims.

// Whether these are just the large holes of the table, apart from the loose one.
pub spec fn LargeHoles.is_valid(self, table: HoleTable, loose: HoleId) -> Bool {
  table.has_valid_spans()
    and @set.is_valid()
    and (@recent == no_hole or @recent != loose and table.size_of(@recent) >= large_size)
    and every key: SortKey { @set.has(key) == (key.2 != loose and @is_key(table, key)) }
}

spec fn LargeHoles.is_in_set(self, table: HoleTable, id: HoleId) -> Bool {
  table.size_of(id) >= large_size and id != @recent
}

spec fn LargeHoles.is_key(self, table: HoleTable, key: SortKey) -> Bool {
  @is_in_set(table, key.2) and key == @key(key.2, table.listed(key.2))
}
