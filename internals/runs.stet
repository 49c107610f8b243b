// Remembers which of the bumped blocks have been rewound, without a record of any of them.
//
// A block carries the *stamp* that was current when it was bumped, and lies at some distance. The
// blocks that are bumped between one rewind and the next are a *run*. A rewind can only cut runs
// short, so a block has survived if its run is still there, and still reaches past its start.

import ./chunks { granule }
import ./distance { Distance }
import ./room { Room, no_room }

// It goes up with each rewind and each change of chunk.
pub type Stamp = Size

data Run { first: Stamp, end: Distance }

pub type Runs {
  pub readonly stamp: Stamp = 0,
  // The current run has every stamp from this one on.
  pub readonly first: Stamp = 0,
  // The index that the current run will have among the earlier ones.
  pub readonly index: u32 = 0,
  // Oldest first. None is empty, so rewinding doesn't pile them up.
  earlier: List<Run> = [],
  room: Room = no_room,
}
  claim @first <= @stamp and @index == @earlier.size
  claim every run in @earlier { run.first < @first }
  claim every later in 0..@earlier.size, older in 0..later {
    @earlier[older].first < @earlier[later].first and @earlier[older].end < @earlier[later].end
  }

pub fn Runs.new() -> Runs {
  claim result.stamp == 0 and result.first == 0 and result.end_by(0)

  Runs {}
}

// Makes the blocks to come newer than every mark so far, wherever they lie.
pub inline fn Runs.next_stamp(edit self) {
  claim @stamp == old @stamp + 1 and @is_like(old self)

  @stamp += 1
}

// Whether a block hasn't been rewound. Its run's index spares a search.
pub inline fn Runs.has(self, index: u32, stamp: Int, distance: Int) -> Bool {
  claim if @can_find(index, stamp, distance) { result == (distance < @reach(stamp)) }

  stamp >= @first
    or (@earlier.get(index) is some(run) and run.first <= stamp and distance < run.end)
}

// Where a rewind to a mark ends. That's short of the mark if it has itself been rewound past.
pub inline fn Runs.floor(self, stamp: Int, distance: Distance) -> Distance {
  claim result == min(distance, @reach(stamp))

  if stamp >= @first { return distance }
  min(distance, @earlier.last_where(run => run.first <= stamp)?.end else 0)
}

// Drops the blocks from this distance on, and starts a new run.
pub inline fn Runs.cut(edit self, floor: Distance) {
  claim @has_cut(old self, floor)

  // Trials are often rewound to the same place again and again.
  if (@earlier.last()?.end else 0) != floor {
    shorten(edit @earlier, edit @room, @first, floor)
    @index = u32.of(@earlier.size) else out_of_memory()
  }

  @stamp += 1
  @first = @stamp
}

// Makes the runs end at the floor. The current one joins them if the others fall short of it.
inline fn shorten(edit earlier: List<Run>, edit room: Room, current: Stamp, floor: Distance) {
  var first = current
  while earlier.last() is some(run) and run.end >= floor {
    decreases earlier.size
    invariant first == ((old earlier).get(earlier.size)?.first else current)
    invariant every dropped in earlier.size..(old earlier).size {
      (old earlier)[dropped].end >= floor
    }

    first = run.first
    _ = earlier.pop()
  }

  if floor > 0 { room.push(edit earlier, Run { first, end: floor }) }
}

// Gives back the memory of the runs that have been dropped.
pub fn Runs.trim(edit self) {
  claim @stamp == old @stamp and @is_like(old self)

  @room.trim(edit @earlier)
}

// The rest is only for claims.

// The lowest distance that there has been a rewind to since this stamp, or else one beyond any.
pub spec fn Runs.reach(self, stamp: Int) -> Int {
  opaque

  claim result >= 0
  claim if stamp >= @first { result == Int.max_value() }
  claim if stamp < @first {
    (every run in @earlier { run.first > stamp or run.end <= result })
      and (result == 0 or any run in @earlier { run.first <= stamp and run.end == result })
  }

  if stamp >= @first { return Int.max_value() }
  @earlier.last_where(run => run.first <= stamp)?.end else 0
}

// Whether each earlier run ends on a granule, at this distance or less.
pub spec fn Runs.end_by(self, distance: Int) -> Bool {
  every run in @earlier { run.end <= distance and run.end % granule == 0 }
}

// Whether the two differ at most in the current stamp.
pub spec fn Runs.is_like(self, other: Runs) -> Bool {
  @first == other.first
    and (every stamp: Int { @reach(stamp) == other.reach(stamp) })
    and (every distance: Int { @end_by(distance) == other.end_by(distance) })
    and every index: u32, stamp: Int, distance: Int {
      @can_find(index, stamp, distance) == other.can_find(index, stamp, distance)
    }
}

pub spec fn Runs.has_cut(self, other: Runs, floor: Int) -> Bool {
  @stamp == other.stamp + 1
    and @first == @stamp
    and (every stamp: Int {
      if 0 <= stamp < @stamp { @reach(stamp) == min(other.reach(stamp), floor) }
    })
    and (every distance: Int {
      if other.end_by(distance) and floor % granule == 0 { @end_by(floor) }
    })
    and every index: u32, stamp: Int, distance: Int {
      if other.can_find(index, stamp, distance) and stamp < @stamp {
        @can_find(index, stamp, distance)
      }
    }
}

// Whether the block has the right index, if it has survived.
pub spec fn Runs.can_find(self, index: u32, stamp: Int, distance: Int) -> Bool {
  opaque

  stamp >= 0
    and 0 <= distance < Int.max_value()
    and if distance < @reach(stamp) {
      (if stamp >= @first {
        index == @earlier.size
      } else {
        index < @earlier.size and @earlier[index].first <= stamp and distance < @earlier[index].end
      }) and every older in 0..min(Int(index), @earlier.size) { @earlier[older].end <= distance }
    }
}
