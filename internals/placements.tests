fn span_for(serial: Int) -> Span { Span { start: 800 - serial * 8, end: 808 - serial * 8 } }

test "blocks come back newest first, without the one that was removed" {
  var placements = Placements.new(), popped = List<Span>()
  slots = List.filled_by(5, serial => placements.add(serial, span_for(serial)))
  removed = each(0..5)
  floor = each(0..6)
  expect placements.remove(slots[removed]) == span_for(removed)
  while placements.pop_from(floor) is some(span) { popped.push(span) }

  expected = [4, 3, 2, 1, 0].filter(serial => serial >= floor and serial != removed)
  expect popped == expected.map(span_for)
  for serial, slot in slots {
    expect placements.has(slot, serial) == (serial < floor and serial != removed)
  }
}

test "a slot is reused, and its old block isn't found there" {
  var placements = Placements.new()
  slot = placements.add(0, span_for(0))
  _ = placements.remove(slot)
  expect placements.add(1, span_for(0)) == slot
  expect not placements.has(slot, 0) and placements.bytes == 8
}
