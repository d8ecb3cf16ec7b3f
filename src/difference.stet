// What it takes to reverse a write to one block of a file: the old bytes of each piece that
// changed.
//
// It holds old bytes, and not an XOR of old and new, so that it can be applied twice, or to a block
// that was only partly written. That is what lets recovery use the same differences as undo.
must only panic explicitly

pub const block_size = 4096
const piece_size = 32
const piece_count = block_size / piece_size

pub data Difference { pieces: List<Piece> }
pub data Piece { number: PieceNumber, bytes: PieceBytes }
type PieceNumber = Int where 0 <= it < piece_count
type PieceBytes = List<u8> where it.size == piece_size

pub fn between(before: [u8], after: [u8]) -> Difference {
  require before.size == block_size, after.size == block_size

  var pieces = List<Piece>()
  for number in 0..piece_count {
    start = number * piece_size
    bytes = before[start..start + piece_size]
    if bytes != after[start..start + piece_size] { pieces.push(Piece { number, bytes }) }
  }

  Difference { pieces }
}

pub fn Difference.restore(self, edit block: [u8]) {
  require block.size == block_size

  for piece in @pieces {
    start = piece.number * piece_size
    block[start..start + piece_size].copy_from(piece.bytes)
  }
}
