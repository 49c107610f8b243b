pub fn stored_count<Change: Plain>(history: History<Change>) -> Int { history.changes.size }

test "trimming leaves few changes but the listed ones" {
  var history = History<Int>.new(32)
  count = each(1..100)
  for number in 0..count { history.add(number) }
  expect stored_count(history) <= 64

  history.trim()
  expect stored_count(history) <= 34
  expect history.listed() == List.filled_by(count, number => number).last_items(32)
}
