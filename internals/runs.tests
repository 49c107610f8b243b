type Step = bump | next_stamp | cut(u8)

data Plain { index: u32, stamp: Stamp, distance: Distance, is_rewound: Bool = false }

test "the blocks that survive are those of a plain list" (steps: List<Step>) {
  var runs = Runs.new(), blocks = List<Plain>(), distance: Distance = 0
  for step in steps {
    match step {
      :bump => {
        blocks.push(Plain { index: runs.index, stamp: runs.stamp, distance })
        distance += 8
      }
      :next_stamp => runs.next_stamp()
      :cut(count) => {
        distance = max(distance - 8 * (Int(count) % 4), 0)
        runs.cut(distance)
        for edit block in blocks {
          if block.distance >= distance { block.is_rewound = true }
        }
      }
    }

    // A mark that was made just before a block stands for the older ones that are left.
    var older_bytes = 0
    for block in blocks {
      expect runs.has(block.index, block.stamp, block.distance) == not block.is_rewound
      expect runs.floor(block.stamp, block.distance) == older_bytes
      if not block.is_rewound { older_bytes += 8 }
    }
  }
}

pub fn earlier_count(runs: Runs) -> Int { runs.earlier.size }
