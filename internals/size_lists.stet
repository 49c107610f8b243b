// Holes sorted by size, so that the smallest one that fits is found without a search.
//
// Each hole has an entry in a table, and is among either the small holes or the large ones. This
// module keeps those three in step.

import ./chunks { BlockSize, Span, granule, no_span }
import ./damage { damaged }
import ./hole_table { HoleId, HoleTable, no_hole }
import ./large_holes { LargeHoles, Tiebreak }
import ./small_holes { SmallHoles, large_size, list_for, lists_have_heads }

// The table is never shrunk below this many entries, and equal large holes go by address and not
// by id from the moment that it first has them. The two have to go together. Shrinking gives holes
// new ids, and mustn't change where a later block goes, or when that moment comes.
//
// Always going by address would be as correct. But the choice decides when a chunk is needed, and
// arenas went by id before they could shrink, so it would change the `chunks` and `capacity` of
// programs that never have this many holes.
const least_entries = 4096

pub type SizeLists { table: HoleTable, small: SmallHoles, large: LargeHoles }

pub fn SizeLists.new() -> SizeLists {
  claim result.is_valid() and every id: HoleId { result.listed(id) == no_span }

  SizeLists { table: HoleTable.new(), small: SmallHoles.new(), large: LargeHoles.new() }
}

// The span is empty if the id isn't in use.
pub inline fn SizeLists.span(self, id: HoleId) -> Span {
  claim if @is_valid() and (id == no_hole or @listed(id) != no_span) or id < @table.size() {
    damaged never called
  }

  claim result == @listed(id)

  @table.entry(id).span
}

// Returns the number if it's the id of an entry, and otherwise `no_hole`.
pub inline fn SizeLists.id_from(self, number: u32) -> HoleId {
  claim result == number or result == no_hole and @listed(number) == no_span

  if number < @table.size() { number } else { no_hole }
}

// Returns the smallest hole of at least this size.
pub inline fn SizeLists.best_fit(self, size: BlockSize) -> HoleId? {
  claim if @is_valid() { damaged never called }
  claim if @is_valid() and size > 0 and size % granule == 0 { @is_best_fit(size, result) }

  proof if @is_valid() { lists_have_heads(@small, @table) }
  if size < large_size and @small.best_list(size) is some(list) { return @small.head(list) }
  @large.best_fit(@table, size)
}

// Whether one of the lists has a hole of at least this size, and less than the limit.
pub inline fn SizeLists.has_small_between(self, size: BlockSize, limit: Int) -> Bool {
  claim if @is_valid() and not result {
    every id: HoleId {
      not size <= @size_of(id) < min(limit, large_size) or @size_of(id) == 0
    }
  }

  proof if @is_valid() { lists_have_heads(@small, @table) }
  size < large_size and @small.best_list(size) is some(list) and list * granule < limit
}

pub inline fn SizeLists.add(edit self, span: Span) -> HoleId {
  claim if (old self).is_valid() and span.is_whole() { damaged never called }
  claim if (old self).is_valid() and span.is_whole() {
    @is_valid()
      and result != no_hole
      and (old self).listed(result) == no_span
      and @is_changed(old self, result, span)
  }

  if not @table.has_vacancy() { @add_vacancy() }

  id = @table.take_vacancy()
  @link(id, span)
  id
}

fn SizeLists.add_vacancy(edit self) {
  claim if (old self).is_valid() and not (old @table).has_vacancy() {
    @is_valid()
      and @table.has_vacancy()
      and every id: HoleId { @listed(id) == (old self).listed(id) }
  }

  @table.add_vacancy()
  if @table.size() == least_entries { @large.break_ties_by_address(@table) }
}

pub inline fn SizeLists.remove(edit self, id: HoleId) {
  claim if (old self).is_valid() and (old self).listed(id) != no_span { damaged never called }
  claim if (old self).is_valid() and (old self).listed(id) != no_span {
    @is_valid() and @is_changed(old self, id, no_span)
  }

  @unlink(id)
  @table.vacate(id)
}

pub inline fn SizeLists.resize(edit self, id: HoleId, span: Span) {
  claim if (old self).is_valid() and (old self).listed(id) != no_span and span.is_whole() {
    damaged never called
  }

  claim if (old self).is_valid() and (old self).listed(id) != no_span and span.is_whole() {
    @is_valid() and @is_changed(old self, id, span)
  }

  @unlink(id)
  @link(id, span)
}

inline fn SizeLists.link(edit self, id: HoleId, span: Span) {
  claim if (old self).is_valid_without(id) { damaged never called }
  claim if (old self).is_valid_without(id) and id != no_hole and span.is_whole() {
    @is_valid() and @is_changed(old self, id, span)
  }

  list = list_for(span) else return @large.link(edit @table, id, span)
  @small.link(edit @table, list, id, span)
}

inline fn SizeLists.unlink(edit self, id: HoleId) {
  claim if (old self).is_valid() and (old self).listed(id) != no_span { damaged never called }
  claim if (old self).is_valid() and (old self).listed(id) != no_span {
    @is_valid_without(id) and every other: HoleId { @listed(other) == (old self).listed(other) }
  }

  span = @span(id)
  list = list_for(span) else return @large.unlink(id, span)
  @small.unlink(edit @table, list, id)
}

pub inline fn SizeLists.entry_count(self) -> Size { @table.size() }

pub inline fn SizeLists.can_shrink(self) -> Bool {
  @table.has_vacancy() and @table.size() > least_entries
}

// Drops the last entry. If that has a hole, this moves it to a vacant one, and returns its new id.
pub fn SizeLists.shrink(edit self, last: HoleId) -> HoleId? {
  proved require @can_shrink() and last == @entry_count() - 1
  claim if (old self).is_valid() { damaged never called }
  claim @entry_count() == last and (result is none) == ((old self).listed(last) == no_span)
  claim if (old self).is_valid() {
    @is_valid()
      and if result is some(id) {
        id != no_hole and (old self).listed(id) == no_span and @has_moved(old self, last, id)
      } else {
        every id: HoleId { @listed(id) == (old self).listed(id) }
      }
  }

  id = try @table.drop_last(last)
  @renumber(last, id)
  id
}

inline fn SizeLists.renumber(edit self, from: HoleId, to: HoleId) {
  span = @span(to)
  list = list_for(span) else return @large.renumber(from, to, span)
  @small.renumber(edit @table, list, to)
}

// Gives back the memory of the entries that have been dropped.
pub fn SizeLists.trim(edit self) {
  claim identical(self, SizeLists { ..old self, table: @table }) and @table.is_like(old @table)

  @table.trim()
}

// The rest is only for claims.

pub spec fn SizeLists.listed(self, id: HoleId) -> Span { @table.listed(id) }

pub spec fn SizeLists.size_of(self, id: HoleId) -> Int { @listed(id).size() }

pub spec fn SizeLists.is_best_fit(self, size: Int, found: HoleId?) -> Bool {
  (if found is some(id) { @size_of(id) >= size }) and every other: HoleId {
    if @size_of(other) >= size { found is some(id) and @size_of(id) <= @size_of(other) }
  }
}

// Whether this id now has this span, and every other has the one that it had before.
pub spec fn SizeLists.is_changed(self, before: SizeLists, changed: HoleId, span: Span) -> Bool {
  every id: HoleId {
    @listed(id) == if id == changed { span } else { before.listed(id) }
  }
}

pub spec fn SizeLists.has_moved(self, before: SizeLists, from: HoleId, to: HoleId) -> Bool {
  every id: HoleId {
    @listed(id)
      == if id == from {
        no_span
      } else {
        before.listed(if id == to { from } else { id })
      }
  }
}

pub spec fn SizeLists.is_valid(self) -> Bool {
  opaque

  @is_valid_without(no_hole)
}

// The loose entry is being moved, and is on no list.
spec fn SizeLists.is_valid_without(self, loose: HoleId) -> Bool {
  loose < @table.size()
    and @small.is_valid(@table, loose)
    and @large.is_valid(@table, loose)
    and (@large.tiebreak is :by_address) == (@table.size() >= least_entries)
    and @table.has_vacant_list(loose)
}
