// The holes below 32 KiB, with a linked list for each size. A list never mixes sizes, as it would
// then have to be walked to be sure that nothing fits.

import ./chunks { BlockSize, Span, granule, granule_bits }
import ./hole_table { Entry, HoleId, HoleTable, Tick, no_hole }
import ./occupied { ListIndex, Occupied, list_count }

// A hole of this size or more has no list.
pub const large_size = list_count * granule

pub type SmallHoles {
  heads: Box<[HoleId; list_count]>,
  occupied: Occupied,
  clock: ProofOnly<Tick> = proof_only(Tick { count: 0 }),
}

pub fn SmallHoles.new() -> SmallHoles {
  SmallHoles { heads: Box.of([no_hole; list_count]), occupied: Occupied.new() }
}

// Returns none if the hole is a large one.
pub inline fn list_for(hole: Span) -> ListIndex? { ListIndex.of(hole.size() >> granule_bits) }

// The list of the smallest holes that have at least this size.
pub inline fn SmallHoles.best_list(self, size: BlockSize) -> ListIndex? {
  proved require size < large_size

  @occupied.first_from(size / granule)
}

pub inline fn SmallHoles.head(self, list: ListIndex) -> HoleId { @heads[list] }

pub inline fn SmallHoles.link(
  edit self,
  edit table: HoleTable,
  list: ListIndex,
  id: HoleId,
  span: Span,
) {
  next = replace(edit @heads[list], id)
  @clock = proof_only(Tick { count: @clock.count + 1 })
  table.entry(id) = Entry { span, next, linked_at: @clock }
  table.entry(next).previous = id
  @occupied.add(list)
}

pub inline fn SmallHoles.unlink(edit self, edit table: HoleTable, list: ListIndex, id: HoleId) {
  Entry { previous, next, .. } = table.entry(id)

  // Every link is written, even to `no_hole`, which is quicker than guessing which are needed.
  table.entry(next).previous = previous
  table.entry(previous).next = next
  old_head = @heads[list]
  head = if previous == no_hole { next } else { old_head }
  @heads[list] = head
  @occupied.remove_if(list, head == no_hole)
}

// Notes that a hole has this new id. It keeps its place in its list, which decides when it's used.
pub inline fn SmallHoles.renumber(edit self, edit table: HoleTable, list: ListIndex, id: HoleId) {
  Entry { previous, next, .. } = table.entry(id)
  table.entry(next).previous = id
  if previous == no_hole { @heads[list] = id } else { table.entry(previous).next = id }
}

// The rest is only for claims.

// Whether the lists have just the small holes of the table, apart from the loose one.
pub spec fn SmallHoles.is_valid(self, table: HoleTable, loose: HoleId) -> Bool {
  table.has_valid_spans()
    and (every list: ListIndex {
      head = @heads[list]
      @occupied.has(list) == (head != no_hole)
        and (head == no_hole
          or is_small(table, head, loose)
            and table.size_of(head) == list * granule
            and table.entries[head].previous == no_hole)
    })
    and every id: HoleId {
      if is_small(table, id, loose) {
        hole = table.entries[id]
        hole.linked_at.count <= @clock.count
          and (if hole.previous == no_hole {
            @heads[table.size_of(id) / granule] == id
          } else {
            is_link(table, hole.previous, id, loose)
          })
          and (hole.next == no_hole or is_link(table, id, hole.next, loose))
      }
    }
}

spec fn is_small(table: HoleTable, id: HoleId, loose: HoleId) -> Bool {
  id < table.size() and id != loose and 0 < table.size_of(id) < large_size
}

spec fn is_link(table: HoleTable, first: HoleId, second: HoleId, loose: HoleId) -> Bool {
  is_small(table, first, loose)
    and is_small(table, second, loose)
    and table.size_of(first) == table.size_of(second)
    and table.entries[first].next == second
    and table.entries[second].previous == first
    and table.entries[first].linked_at.count > table.entries[second].linked_at.count
}

// No small hole is on a loop that its list's head doesn't lead to.
pub proof fn lists_have_heads(small: SmallHoles, table: HoleTable) {
  require small.is_valid(table, no_hole)
  claim every id: HoleId {
    if is_small(table, id, no_hole) { small.occupied.has(table.size_of(id) / granule) }
  } by {
    list_has_head(small, table, id)
  }
}

proof fn list_has_head(small: SmallHoles, table: HoleTable, id: HoleId) {
  require small.is_valid(table, no_hole), is_small(table, id, no_hole)
  decreases small.clock.count - table.entries[id].linked_at.count
  claim small.occupied.has(table.size_of(id) / granule)

  previous = table.entries[id].previous
  if previous != no_hole { list_has_head(small, table, previous) }
}
