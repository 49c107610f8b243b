test "a chunk keeps its number when it changes places" {
  var order = Order.new()
  order.swap(1, 3)
  order.swap(2, 3)
  expect [0, 1, 2, 3].map(rank => order.chunk_at(Rank(rank))) == [0, 3, 1, 2]
  expect order.key(chunk_start(3) + 800) < order.key(chunk_start(1))
}
