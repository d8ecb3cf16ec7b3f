// What it takes to reverse a write to one block of a file: the old bytes of each piece that
// changed.
//
// It holds old bytes, and not an XOR of old and new, so that it can be applied twice, or to a block
// that was only partly written. That is what lets recovery use the same differences as undo.
must only panic explicitly

pub const block_size = 4096
const piece_size = 32
const piece_count = block_size / piece_size

pub data Difference { pieces: List<Piece> }
pub data Piece { number: PieceNumber, bytes: PieceBytes }
type PieceNumber = Int where 0 <= it < piece_count
type PieceBytes = List<u8> where it.size == piece_size

// Whether the pieces have the byte at this position.
spec fn covers(pieces: [Piece], at: Int) -> Bool {
  any piece in pieces { piece.number == at / piece_size }
}

spec fn are_from(pieces: [Piece], block: [u8]) -> Bool {
  block.size == block_size and every piece in pieces {
    every at in 0..piece_size { piece.bytes[at] == block[piece.number * piece_size + at] }
  }
}

// Whether it holds only bytes of `before`, and among them each one that `after` changes.
pub spec fn Difference.reverses(self, before: [u8], after: [u8]) -> Bool {
  are_from(@pieces, before)
    and after.size == block_size
    and every at in 0..block_size { before[at] == after[at] or covers(@pieces, at) }
}

pub fn between(before: [u8], after: [u8]) -> Difference {
  require before.size == block_size, after.size == block_size
  claim result.reverses(before, after)

  var pieces = List<Piece>()
  for number in 0..piece_count {
    start = number * piece_size
    bytes = before[start..start + piece_size]
    if bytes != after[start..start + piece_size] { pieces.push(Piece { number, bytes }) }
  }

  Difference { pieces }
}

// The byte at this position once the pieces have been put back.
spec fn restored(pieces: [Piece], at: Int, byte: u8) -> u8 {
  require at >= 0

  piece = pieces.last() else return byte
  if piece.number == at / piece_size {
    piece.bytes[at % piece_size]
  } else {
    restored(pieces[..pieces.size - 1], at, byte)
  }
}

pub fn Difference.restore(self, edit block: [u8]) {
  require block.size == block_size
  claim every at in 0..block_size { block[at] == restored(@pieces, at, (old block)[at]) }

  for piece in @pieces {
    start = piece.number * piece_size
    block[start..start + piece_size].copy_from(piece.bytes)
  }
}

// A difference brings back the old block from any mix of its old bytes and its new ones.
pub fn reverses_a_torn_write(before: [u8], after: [u8], take torn: List<u8>) -> Bool {
  require before.size == block_size, after.size == block_size, torn.size == block_size
  require every at in 0..block_size { torn[at] == before[at] or torn[at] == after[at] }
  claim result

  between(before, after).restore(edit torn)
  torn == before
}
