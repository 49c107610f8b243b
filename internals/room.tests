import sim

test "trimming after every change copies each item a few dozen times at most" {
  var room = no_room, list = List<Int>()
  count = 20_000
  bytes = sim.bytes_allocated(() => {
    for item in 0..count {
      room.push(edit list, item)
      room.trim(edit list)
    }

    for item in reverse 0..count {
      expect list.pop() == item
      room.trim(edit list)
      expect room.items <= list.size + list.size / 8 + 2 * slack
    }
  })

  expect bytes < 120 * 8 * count
}
