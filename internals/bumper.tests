test "rewinding many times doesn't pile up runs" {
  var bumper = Bumper.new(Span { start: 0, end: 64 })
  _ = bumper.advance(8)
  for trial in 0..100 {
    mark = bumper.position()
    if trial % 2 == 0 { _ = bumper.advance(8) }
    bumper.rewind(mark)
    bumper.resume(64)
  }

  expect runs.earlier_count(bumper.runs) == 1
}
