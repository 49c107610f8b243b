test "no word of a pattern is repeated, in it or in another" {
  var words = Set<u64>()
  for number in 0..300 {
    bytes = pattern(800, number)
    for at in 0..800 by 8 { words.add(bytes.load_le64(at)) }
  }

  expect words.size == 300 * 100
  expect pattern(3, 0).size == 3 and pattern(3, 0) != pattern(3, 1)
}
