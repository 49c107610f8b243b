// Holes sorted by size, so that the smallest one that fits is found without a search.
//
// Each size below 32 KiB has a linked list, and two levels of bitmap say which lists have holes.
// A list never mixes sizes, as it would then have to be walked to be sure that nothing fits.
// Larger holes are few, and are kept in a sorted set.

import sorted { SortedSet }
import ./chunks { BlockSize, Span, granule, granule_bits, no_span }

const list_count = 64 * 64
pub const large_size = list_count * granule

type ListIndex = Int where 0 <= it < list_count

pub type HoleId = u32

// This ends a list. It has an entry, which spares the tests for it when links are written.
pub const no_hole: HoleId = 0

// An entry that's not in use has an empty span, and its `next` is the next such entry.
type Hole { span: Span = no_span, previous: HoleId = no_hole, next: HoleId = no_hole }

// The set of lists that have holes. A bit of the summary is set if that word isn't zero.
type Occupied { words: [u64; 64] = [0; 64], summary: u64 = 0 }

inline fn Occupied.add(edit self, list: ListIndex) {
  @words[list / 64] |= u64(1) << (list % 64)
  @summary |= u64(1) << (list / 64)
}

// Whether a list has run out is hard to predict, so this doesn't branch on it.
inline fn Occupied.remove_if(edit self, list: ListIndex, is_empty: Bool) {
  word = @words[list / 64] & ~(u64(Int(is_empty)) << (list % 64))
  @words[list / 64] = word
  @summary &= ~(u64(Int(word == 0)) << (list / 64))
}

inline fn Occupied.first_from(self, list: ListIndex) -> ListIndex? {
  near = @words[list / 64] >> (list % 64)
  if near != 0 { return list + near.trailing_zeros() }

  later = (@summary >> (list / 64)) >> 1
  if later == 0 { return none }
  word = list / 64 + 1 + later.trailing_zeros()
  word * 64 + @words[word].trailing_zeros()
}

pub type SizeLists {
  holes: List<Hole>,
  vacant: HoleId = no_hole,
  heads: Box<[HoleId; list_count]>,
  occupied: Occupied = Occupied {},
  large: SortedSet<(Int, HoleId)>,
  // The large hole that changed last is kept out of the set, since it's likely to change again.
  recent_large: HoleId = no_hole,
}

pub fn SizeLists.new() -> SizeLists {
  SizeLists { holes: [Hole {}], heads: Box.of([no_hole; list_count]), large: SortedSet.new() }
}

// The span is empty if the id isn't in use.
pub inline fn SizeLists.span(self, id: HoleId) -> Span { @holes[id].span }

// Returns the number if it's the id of an entry, and otherwise `no_hole`.
pub inline fn SizeLists.id_from(self, number: u32) -> HoleId {
  if number < @holes.size { number } else { no_hole }
}

// Returns the smallest hole of at least this size.
pub inline fn SizeLists.best_fit(self, size: BlockSize) -> HoleId? {
  require size > 0 and size % granule == 0

  if size < large_size and @occupied.first_from(size / granule) is some(list) {
    return @heads[list]
  }

  @best_large_fit(size)
}

// Whether one of the lists has a hole of at least this size, and less than the limit.
pub inline fn SizeLists.has_small_between(self, size: BlockSize, limit: Int) -> Bool {
  size < large_size
    and @occupied.first_from(size / granule) is some(list)
    and list * granule < limit
}

fn SizeLists.best_large_fit(self, size: BlockSize) -> HoleId? {
  recent_size = @holes[@recent_large].span.size()
  if @best_in_set(size) is some((set_size, id)) and not size <= recent_size <= set_size {
    return id
  }

  if recent_size >= size { @recent_large } else { none }
}

fn SizeLists.best_in_set(self, size: Int) -> (Int, HoleId)? {
  smallest = try @large.first()
  if smallest.0 >= size { return smallest }
  for entry in @large.iter().at_least((size, no_hole)) { return entry }
  none
}

pub inline fn SizeLists.add(edit self, span: Span) -> HoleId {
  if @vacant == no_hole { @add_vacancy() }

  id = @vacant
  @vacant = @holes[id].next
  @link(id, span)
  id
}

fn SizeLists.add_vacancy(edit self) {
  @vacant = HoleId.of(@holes.size) else out_of_memory()
  @holes.push(Hole {})
}

pub inline fn SizeLists.remove(edit self, id: HoleId) {
  @unlink(id)
  @holes[id] = Hole { next: @vacant }
  @vacant = id
}

pub inline fn SizeLists.resize(edit self, id: HoleId, span: Span) {
  @unlink(id)
  @link(id, span)
}

inline fn SizeLists.link(edit self, id: HoleId, span: Span) {
  list = ListIndex.of(span.size() >> granule_bits) else return @link_large(id, span)
  next = replace(edit @heads[list], id)
  @holes[id] = Hole { span, next }
  @holes[next].previous = id
  @occupied.add(list)
}

fn SizeLists.link_large(edit self, id: HoleId, span: Span) {
  if @recent_large != no_hole { _ = @large.add((@span(@recent_large).size(), @recent_large)) }
  @recent_large = id
  @holes[id].span = span
}

inline fn SizeLists.unlink(edit self, id: HoleId) {
  Hole { span, previous, next } = @holes[id]
  list = ListIndex.of(span.size() >> granule_bits) else return @unlink_large(id, span.size())

  // Every link is written, even to `no_hole`, which is quicker than guessing which are needed.
  @holes[next].previous = previous
  @holes[previous].next = next
  old_head = @heads[list]
  head = if previous == no_hole { next } else { old_head }
  @heads[list] = head
  @occupied.remove_if(list, head == no_hole)
}

fn SizeLists.unlink_large(edit self, id: HoleId, size: Int) {
  if id == @recent_large { @recent_large = no_hole } else { _ = @large.remove((size, id)) }
}
