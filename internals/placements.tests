fn span_for(serial: Int) -> Span { Span { start: 800 - serial * 8, end: 808 - serial * 8 } }

test "blocks come back newest first, without the one that was removed" {
  var placements = Placements.new(), popped = List<Span>()
  slots = List.filled_by(5, serial => placements.add(serial, span_for(serial)))
  removed = each(0..5)
  first_serial = each(0..6)
  placements.remove(slots[removed], 8)
  while placements.has_any_from(first_serial) { popped.push(placements.pop()) }

  expected = [4, 3, 2, 1, 0].filter(serial => serial >= first_serial and serial != removed)
  expect popped == expected.map(span_for)
  for serial, slot in slots {
    expect placements.has(slot, serial) == (serial < first_serial and serial != removed)
  }
}

test "a slot is reused, and its old block isn't found there" {
  var placements = Placements.new()
  slot = placements.add(0, span_for(0))
  placements.remove(slot, 8)
  expect placements.add(1, span_for(0)) == slot
  expect not placements.has(slot, 0) and placements.bytes == 8
}

test "a span comes back whole, however large it is and wherever it lies" {
  start = chunks.chunk_start(each(0, 63, 64, 128, 255)) + each(0, 8, chunks.max_chunk_size - 8)
  size = each(8, 32_760, 32_768, 32_776, chunks.max_chunk_size)
  span = Span { start, end: min(start + size, chunks.address_limit - 8) }
  var placements = Placements.new()
  for serial, earlier in [Span { start: 0, end: 1 << 20 }, span_for(0)] {
    _ = placements.add(serial, earlier)
    expect placements.pop() == earlier
  }

  _ = placements.add(2, span)
  expect placements.pop() == span and placements.bytes == 0
}

test "blocks stay in order of age as slots are vacated and reused" (picks: List<u8>) {
  var placements = Placements.new(), live = List<(Slot, Span)>(), most_live = 0
  for serial, pick in picks {
    if pick % 4 == 0 and not live.is_empty() {
      placements.remove(live.remove(Int(pick / 4) % live.size).0, 8)
    } else if pick % 4 == 1 and live.pop() is some((_, span)) {
      expect placements.pop() == span
    } else {
      span = Span { start: serial * 8, end: serial * 8 + 8 }
      live.push((placements.add(serial, span), span))
    }

    most_live = max(most_live, live.size)
  }

  for (_, span) in reverse live { expect placements.pop() == span }
  expect not placements.has_any_from(0) and placements.entries.size == most_live + 1
}

test "trimming leaves the slots up to the last live block, and the others are made afresh" (
  picks: List<u8>,
) {
  var placements = Placements.new(), live = List<(Slot, Span)>(), gone = List<(Slot, Serial)>()
  for serial, pick in picks {
    if pick % 4 == 0 and not live.is_empty() {
      (slot, span) = live.remove(Int(pick / 4) % live.size)
      placements.remove(slot, span.size())
      gone.push((slot, span.start / 8))
    } else if pick % 4 == 1 {
      placements.trim()
      expect placements.slot_count() == Int(live.map(block => block.0).max() else anchor) + 1
    } else {
      span = span_at(serial * 8, if pick % 4 == 2 { 8 } else { 32_760 + Int(pick / 4) * 8 })
      live.push((placements.add(serial, span), span))
    }

    expect placements.large.size == live.count(((_, span)) => span.size() >= 32_768)
    expect not gone.any(((slot, own)) => placements.has(slot, own))
  }

  for (_, span) in reverse live { expect placements.pop() == span }
  expect not placements.has_any_from(0)
}
