// Counts all of an arena's changes of mode, and lists the latest ones.

import ./room { Room, no_room }

pub type ChangeCount = Int where it >= 1

pub type History<Change: Plain> {
  pub readonly count: Int = 0,
  // This many are listed at most.
  pub readonly limit: ChangeCount,
  // Oldest first. It may start with some that are no longer listed.
  changes: List<Change> = [],
  room: Room = no_room,
}

pub fn History.new(limit: ChangeCount) -> History<Change> { History { limit } }

pub inline fn History.listed(self) -> [Change] { @changes.last_items(@limit) }

// A change is counted before it's added, since it holds the count.
pub inline fn History.count_change(edit self) { @count += 1 }

pub inline fn History.add(edit self, take change: Change) {
  @drop_unlisted(allowed: @limit - 1)
  @room.push(edit @changes, change)
}

// Empties the list, and leaves the count.
pub inline fn History.clear(edit self) { @changes.clear() }

// Gives back the memory of the changes that are no longer listed.
pub inline fn History.trim(edit self) {
  @drop_unlisted(allowed: @limit / 16)
  @room.trim(edit @changes)
}

// Drops the changes that are no longer listed, if there are more than are allowed. That moves all
// of the listed ones, so allowing more saves time, and allowing fewer saves memory.
inline fn History.drop_unlisted(edit self, allowed: Int) {
  proved require allowed >= 0

  unlisted = @changes.size - @limit
  if unlisted > allowed { @changes.remove_range(0, unlisted) }
}
