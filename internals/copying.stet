// Copies a block's contents in. The general copy branches on the size, and with small blocks of
// mixed sizes the processor keeps guessing wrong.

const piece_size = 16
const pieces_from_each_end = 4

pub inline fn copy_bytes(edit to: [u8], from: [u8]) {
  require to.size == from.size
  claim to == from

  if piece_size <= from.size <= 2 * pieces_from_each_end * piece_size {
    // Every size takes the same moves, which overlap more in a smaller block.
    last = from.size - piece_size
    for piece in 0..pieces_from_each_end {
      inset = min(piece * piece_size, last)
      copy_piece(edit to, from, inset)
      copy_piece(edit to, from, last - inset)
    }
  } else {
    to.copy_from(from)
  }
}

inline fn copy_piece(edit to: [u8], from: [u8], at: Size) {
  to[at..at + piece_size].copy_from(from[at..at + piece_size])
}
