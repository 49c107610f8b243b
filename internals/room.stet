// The spare room of a list, which grows with it and otherwise stays at its peak.

// A list doesn't say how much room it has, so this keeps an estimate. All of the list's growth has
// to go through it.
pub type Room { items: Int }

pub const no_room = Room { items: 0 }

// So little isn't worth a copy.
const slack = 32

pub inline fn Room.push<T>(edit self, edit list: List<T>, take item: T) {
  list.push(item)
  if list.size > @items { @items = 2 * list.size }
}

// Leaves the list with little more room than its items need. This copies them, so it keeps a
// sixteenth to spare, and then does nothing until the size has changed by about that much.
pub fn Room.trim<T>(edit self, edit list: List<T>) {
  claim identical(list, old list)

  spare = list.size / 16 + slack
  if @items <= list.size + 2 * spare { return }

  list.shrink_to_fit()
  list.reserve_exact(spare)
  @items = list.size + spare
}
