// Holes sorted by size, so that the smallest one that fits is found without a search.
//
// Each size below 32 KiB has a linked list, and two levels of bitmap say which lists have holes.
// A list never mixes sizes, as it would then have to be walked to be sure that nothing fits.
// Larger holes are few, and are kept in a sorted set.

import ./bits { is_set, lowest, lowest_from, with_bit, without_bit_if }
import ./chunks { BlockSize, Span, granule, granule_bits, no_span }
import ./damage { damaged }
import ./hole_table { Entry, HoleId, HoleTable, Tick, no_hole }
import ./large_holes { LargeHoles, Tiebreak, large_size }

const list_count = large_size / granule

type ListIndex = Int where 0 <= it < list_count

// A table with no more entries than this isn't worth shrinking.
const least_entries = 4096

// Shrinking the table gives holes new ids, which mustn't change where a later block goes. So equal
// large holes go by address from the moment that the table has its least entries. It never has
// fewer again, so whether it has been shrunk makes no difference to that moment either.
//
// Always going by address would be as correct. But the choice decides when a chunk is needed, and
// arenas went by id before they could shrink, so it would change the `chunks` and `capacity` of
// programs that never have this many holes.
inline fn tiebreak_for(entry_count: Size) -> Tiebreak {
  if entry_count < least_entries { :by_id } else { :by_address }
}

// The set of lists that have holes. A bit of the summary is set if that word isn't zero.
type Occupied { words: [u64; 64] = [0; 64], summary: u64 = 0 }
  claim every index in 0..64 { has_bit(@summary, index) == (@words[index] != 0) }

spec fn Occupied.has(self, list: Int) -> Bool {
  opaque

  is_set(@words, list)
}

inline fn Occupied.add(edit self, list: ListIndex) {
  claim every other: ListIndex { @has(other) == ((old self).has(other) or other == list) }

  @words[list / 64] = with_bit(@words[list / 64], list)
  @summary = with_bit(@summary, list / 64)
}

// Whether a list has run out is hard to predict, so this doesn't branch on it.
inline fn Occupied.remove_if(edit self, list: ListIndex, is_empty: Bool) {
  claim every other: ListIndex {
    @has(other) == ((old self).has(other) and not (is_empty and other == list))
  }

  word = without_bit_if(@words[list / 64], list, is_empty)
  @words[list / 64] = word
  @summary = without_bit_if(@summary, list / 64, word == 0)
}

inline fn Occupied.first_from(self, list: ListIndex) -> ListIndex? {
  claim if result is some(found) { found >= list and @has(found) }
  claim every other in list..(result else list_count) { not @has(other) }

  index = list / 64
  if lowest_from(@words[index], list % 64) is some(near) { return index * 64 + near }
  if index == 63 { return none }
  later = try lowest_from(@summary, index + 1)
  later * 64 + lowest(@words[later])
}

pub type SizeLists {
  table: HoleTable,
  heads: Box<[HoleId; list_count]>,
  occupied: Occupied = Occupied {},
  large: LargeHoles,
  clock: ProofOnly<Tick> = proof_only(Tick { count: 0 }),
}

pub fn SizeLists.new() -> SizeLists {
  claim result.is_valid() and every id: HoleId { result.listed(id) == no_span }

  SizeLists {
    table: HoleTable.new(),
    heads: Box.of([no_hole; list_count]),
    large: LargeHoles.new(),
  }
}

// The span is empty if the id isn't in use.
pub inline fn SizeLists.span(self, id: HoleId) -> Span {
  claim if @is_valid() and (id == no_hole or @listed(id) != no_span) or id < @table.size() {
    damaged never called
  }

  claim result == @listed(id)

  @table.entry(id).span
}

// Returns the number if it's the id of an entry, and otherwise `no_hole`.
pub inline fn SizeLists.id_from(self, number: u32) -> HoleId {
  claim result == number or result == no_hole and @listed(number) == no_span

  if number < @table.size() { number } else { no_hole }
}

// Returns the smallest hole of at least this size.
pub inline fn SizeLists.best_fit(self, size: BlockSize) -> HoleId? {
  claim if @is_valid() { damaged never called }
  claim if @is_valid() and size > 0 and size % granule == 0 { @is_best_fit(size, result) }

  proof if @is_valid() { lists_have_heads(self) }
  if size < large_size and @occupied.first_from(size / granule) is some(list) {
    return @heads[list]
  }

  @large.best_fit(@table, size)
}

// Whether one of the lists has a hole of at least this size, and less than the limit.
pub inline fn SizeLists.has_small_between(self, size: BlockSize, limit: Int) -> Bool {
  claim if @is_valid() and not result {
    every id: HoleId {
      not size <= @size_of(id) < min(limit, large_size) or @size_of(id) == 0
    }
  }

  proof if @is_valid() { lists_have_heads(self) }
  size < large_size
    and @occupied.first_from(size / granule) is some(list)
    and list * granule < limit
}

pub inline fn SizeLists.add(edit self, span: Span) -> HoleId {
  claim if (old self).is_valid() and span.is_whole() { damaged never called }
  claim if (old self).is_valid() and span.is_whole() {
    @is_valid()
      and result != no_hole
      and (old self).listed(result) == no_span
      and @is_changed(old self, result, span)
  }

  if not @table.has_vacancy() { @add_vacancy() }

  id = @table.take_vacancy()
  @link(id, span)
  id
}

fn SizeLists.add_vacancy(edit self) {
  claim if (old self).is_valid() and not (old @table).has_vacancy() {
    @is_valid()
      and @table.has_vacancy()
      and every id: HoleId { @listed(id) == (old self).listed(id) }
  }

  @table.add_vacancy()
  if @large.tiebreak != tiebreak_for(@table.size()) { @large.break_ties_by_address(@table) }
}

pub inline fn SizeLists.remove(edit self, id: HoleId) {
  claim if (old self).is_valid() and (old self).listed(id) != no_span { damaged never called }
  claim if (old self).is_valid() and (old self).listed(id) != no_span {
    @is_valid() and @is_changed(old self, id, no_span)
  }

  @unlink(id)
  @table.vacate(id)
}

pub inline fn SizeLists.entry_count(self) -> Size { @table.size() }

pub inline fn SizeLists.can_shrink(self) -> Bool {
  @table.has_vacancy() and @table.size() > least_entries
}

// Drops the last entry. If that has a hole, this moves it to a vacant one, and returns its new id.
pub fn SizeLists.shrink(edit self, last: HoleId) -> HoleId? {
  proved require @can_shrink() and last == @entry_count() - 1
  claim if (old self).is_valid() { damaged never called }
  claim @entry_count() == last and (result is none) == ((old self).listed(last) == no_span)
  claim if (old self).is_valid() {
    @is_valid()
      and if result is some(id) {
        id != no_hole and (old self).listed(id) == no_span and @has_moved(old self, last, id)
      } else {
        every id: HoleId { @listed(id) == (old self).listed(id) }
      }
  }

  id = try @table.drop_last(last)
  hole = @table.entry(id)
  if ListIndex.of(hole.span.size() >> granule_bits) is some(list) {
    // It keeps its place in its list, which decides when it's used.
    @table.entry(hole.next).previous = id
    if hole.previous == no_hole { @heads[list] = id } else { @table.entry(hole.previous).next = id }
  } else {
    @large.renumber(last, id, hole.span)
  }

  id
}

// Gives back the memory of the entries that have been dropped.
pub fn SizeLists.trim(edit self) {
  claim identical(self, SizeLists { ..old self, table: @table }) and @table.is_like(old @table)

  @table.trim()
}

pub inline fn SizeLists.resize(edit self, id: HoleId, span: Span) {
  claim if (old self).is_valid() and (old self).listed(id) != no_span and span.is_whole() {
    damaged never called
  }

  claim if (old self).is_valid() and (old self).listed(id) != no_span and span.is_whole() {
    @is_valid() and @is_changed(old self, id, span)
  }

  @unlink(id)
  @link(id, span)
}

inline fn SizeLists.link(edit self, id: HoleId, span: Span) {
  claim if (old self).is_valid_without(id) { damaged never called }
  claim if (old self).is_valid_without(id) and id != no_hole and span.is_whole() {
    @is_valid() and @is_changed(old self, id, span)
  }

  list = ListIndex.of(span.size() >> granule_bits) else return @large.link(edit @table, id, span)
  next = replace(edit @heads[list], id)
  @clock = proof_only(Tick { count: @clock.count + 1 })
  @table.entry(id) = Entry { span, next, linked_at: @clock }
  @table.entry(next).previous = id
  @occupied.add(list)
}

inline fn SizeLists.unlink(edit self, id: HoleId) {
  claim if (old self).is_valid() and (old self).listed(id) != no_span { damaged never called }
  claim if (old self).is_valid() and (old self).listed(id) != no_span {
    @is_valid_without(id) and every other: HoleId { @listed(other) == (old self).listed(other) }
  }

  Entry { span, previous, next, .. } = @table.entry(id)
  list = ListIndex.of(span.size() >> granule_bits) else return @large.unlink(id, span)

  // Every link is written, even to `no_hole`, which is quicker than guessing which are needed.
  @table.entry(next).previous = previous
  @table.entry(previous).next = next
  old_head = @heads[list]
  head = if previous == no_hole { next } else { old_head }
  @heads[list] = head
  @occupied.remove_if(list, head == no_hole)
}

// The rest is only for claims.

pub spec fn SizeLists.listed(self, id: HoleId) -> Span { @table.listed(id) }

pub spec fn SizeLists.size_of(self, id: HoleId) -> Int { @listed(id).size() }

pub spec fn SizeLists.is_best_fit(self, size: Int, found: HoleId?) -> Bool {
  (if found is some(id) { @size_of(id) >= size }) and every other: HoleId {
    if @size_of(other) >= size { found is some(id) and @size_of(id) <= @size_of(other) }
  }
}

// Whether this id now has this span, and every other has the one that it had before.
pub spec fn SizeLists.is_changed(self, before: SizeLists, changed: HoleId, span: Span) -> Bool {
  every id: HoleId {
    @listed(id) == if id == changed { span } else { before.listed(id) }
  }
}

pub spec fn SizeLists.has_moved(self, before: SizeLists, from: HoleId, to: HoleId) -> Bool {
  every id: HoleId {
    @listed(id)
      == if id == from {
        no_span
      } else {
        before.listed(if id == to { from } else { id })
      }
  }
}

pub spec fn SizeLists.is_valid(self) -> Bool {
  opaque

  @is_valid_without(no_hole)
}

// The loose entry is being moved, and is on no list.
spec fn SizeLists.is_valid_without(self, loose: HoleId) -> Bool {
  loose < @table.size()
    and @has_small_lists(loose)
    and @large.is_valid(@table, loose)
    and @large.tiebreak == tiebreak_for(@table.size())
    and @table.has_vacant_list(loose)
}

spec fn SizeLists.is_small(self, id: HoleId, loose: HoleId) -> Bool {
  id < @table.size() and id != loose and 0 < @size_of(id) < large_size
}

spec fn SizeLists.has_small_lists(self, loose: HoleId) -> Bool {
  (every list: ListIndex {
    head = @heads[list]
    @occupied.has(list) == (head != no_hole)
      and (head == no_hole
        or @is_small(head, loose)
          and @size_of(head) == list * granule
          and @table.entries[head].previous == no_hole)
  })
    and every id: HoleId {
      if @is_small(id, loose) {
        hole = @table.entries[id]
        hole.linked_at.count <= @clock.count
          and (if hole.previous == no_hole {
            @heads[@size_of(id) / granule] == id
          } else {
            @is_link(hole.previous, id, loose)
          })
          and (hole.next == no_hole or @is_link(id, hole.next, loose))
      }
    }
}

spec fn SizeLists.is_link(self, first: HoleId, second: HoleId, loose: HoleId) -> Bool {
  @is_small(first, loose)
    and @is_small(second, loose)
    and @size_of(first) == @size_of(second)
    and @table.entries[first].next == second
    and @table.entries[second].previous == first
    and @table.entries[first].linked_at.count > @table.entries[second].linked_at.count
}

// No small hole is on a loop that its list's head doesn't lead to.
proof fn lists_have_heads(lists: SizeLists) {
  require lists.is_valid()
  claim every id: HoleId {
    if lists.is_small(id, no_hole) { lists.occupied.has(lists.size_of(id) / granule) }
  } by {
    list_has_head(lists, id)
  }
}

proof fn list_has_head(lists: SizeLists, id: HoleId) {
  require lists.is_valid(), lists.is_small(id, no_hole)
  decreases lists.clock.count - lists.table.entries[id].linked_at.count
  claim lists.occupied.has(lists.size_of(id) / granule)

  if lists.table.entries[id].previous != no_hole {
    list_has_head(lists, lists.table.entries[id].previous)
  }
}
