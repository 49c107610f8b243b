// Holes sorted by size, so that the smallest one that fits is found without a search.
//
// Each size below 32 KiB has a linked list, and two levels of bitmap say which lists have holes.
// A list never mixes sizes, as it would then have to be walked to be sure that nothing fits.
// Larger holes are few, and are kept in a sorted set.

import hint
import sorted { SortedSet }
import ./chunks { BlockSize, Span, granule, no_span }

const list_count = 64 * 64
pub const large_size = list_count * granule

type ListIndex = Int where 0 <= it < list_count

pub type HoleId = u32

// This ends a list. It has an entry, which spares the tests for it when links are written.
pub const no_hole: HoleId = 0

// An entry that's not in use has an empty span, and its `next` is the next such entry.
type Hole { span: Span = no_span, previous: HoleId = no_hole, next: HoleId = no_hole }

// The set of lists that have holes. A bit of the summary is set if that word isn't zero.
type Occupied { words: [u64; 64] = [0; 64], summary: u64 = 0 }

fn Occupied.add(edit self, list: ListIndex) {
  @words[list / 64] |= u64(1) << (list % 64)
  @summary |= u64(1) << (list / 64)
}

fn Occupied.remove(edit self, list: ListIndex) {
  @words[list / 64] &= ~(u64(1) << (list % 64))
  if @words[list / 64] == 0 { @summary &= ~(u64(1) << (list / 64)) }
}

inline fn Occupied.first_from(self, list: ListIndex) -> ListIndex? {
  near = @words[list / 64] >> (list % 64)
  if near != 0 { return list + near.trailing_zeros() }

  later = (@summary >> (list / 64)) >> 1
  if later == 0 { return none }
  word = list / 64 + 1 + later.trailing_zeros()
  word * 64 + @words[word].trailing_zeros()
}

pub type SizeLists {
  holes: List<Hole>,
  vacant: HoleId = no_hole,
  heads: List<HoleId>,
  occupied: Occupied = Occupied {},
  large: SortedSet<(Int, HoleId)>,
  // The large hole that changed last is kept out of the set, since it's likely to change again.
  recent_large: HoleId = no_hole,
}

pub fn SizeLists.new() -> SizeLists {
  SizeLists { holes: [Hole {}], heads: List.filled(list_count, no_hole), large: SortedSet.new() }
}

// Any number may be passed, and the span is empty if it isn't a hole's.
pub fn SizeLists.span(self, id: HoleId) -> Span { @holes.get(id)?.span else no_span }

// Returns the smallest hole of at least this size.
pub inline fn SizeLists.best_fit(self, size: BlockSize) -> HoleId? {
  require size > 0 and size % granule == 0

  if size < large_size and @occupied.first_from(size / granule) is some(list) {
    return @heads[list]
  }

  @best_large_fit(size)
}

// Whether one of the lists has a hole of at least this size, and less than the limit.
pub inline fn SizeLists.has_small_between(self, size: BlockSize, limit: Int) -> Bool {
  size < large_size
    and @occupied.first_from(size / granule) is some(list)
    and list * granule < limit
}

fn SizeLists.best_large_fit(self, size: BlockSize) -> HoleId? {
  hint.no_inline()
  recent_size = @holes[@recent_large].span.size()
  if @best_in_set(size) is some((set_size, id)) and not size <= recent_size <= set_size {
    return id
  }

  if recent_size >= size { @recent_large } else { none }
}

fn SizeLists.best_in_set(self, size: Int) -> (Int, HoleId)? {
  smallest = try @large.first()
  if smallest.0 >= size { return smallest }
  for entry in @large.iter().at_least((size, no_hole)) { return entry }
  none
}

pub fn SizeLists.add(edit self, span: Span) -> HoleId {
  if @vacant == no_hole {
    @vacant = HoleId.of(@holes.size) else out_of_memory()
    @holes.push(Hole {})
  }

  id = @vacant
  @vacant = @holes[id].next
  @link(id, span)
  id
}

pub fn SizeLists.remove(edit self, id: HoleId) {
  @unlink(id)
  @holes[id] = Hole { next: @vacant }
  @vacant = id
}

pub fn SizeLists.resize(edit self, id: HoleId, span: Span) {
  @unlink(id)
  @link(id, span)
}

fn SizeLists.link(edit self, id: HoleId, span: Span) {
  if span.size() >= large_size {
    if @recent_large != no_hole { _ = @large.add((@span(@recent_large).size(), @recent_large)) }
    @recent_large = id
    @holes[id].span = span
    return
  }

  list = span.size() / granule
  next = replace(edit @heads[list], id)
  @holes[id] = Hole { span, next }
  @holes[next].previous = id
  @occupied.add(list)
}

fn SizeLists.unlink(edit self, id: HoleId) {
  Hole { span, previous, next } = @holes[id]
  if span.size() >= large_size {
    if id == @recent_large { @recent_large = no_hole } else { _ = @large.remove((span.size(), id)) }
    return
  }

  @holes[next].previous = previous
  if previous != no_hole {
    @holes[previous].next = next
    return
  }

  list = span.size() / granule
  @heads[list] = next
  if next == no_hole { @occupied.remove(list) }
}
