test "every size is copied in full, and nothing beside it is written" {
  size = each(0..200)
  from = List.filled_by(size, index => u8(index + 1))
  var memory = List.filled(size + 32, u8(0))
  copy_bytes(edit memory[16..16 + size], from)
  expect memory == List.filled(16, u8(0)) + from + List.filled(16, u8(0))
}
