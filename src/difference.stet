// What it takes to reverse a write to one block of a file: the old bytes of each piece that
// changed.
//
// It holds old bytes, and not an XOR of old and new, so that it can be applied twice, or to a block
// that was only partly written. That is what lets recovery use the same differences as undo.
must only panic explicitly

import ./block { block_size }

const piece_size = 32
const piece_count = block_size / piece_size

pub data Difference { pieces: List<Piece> }
pub data Piece { number: PieceNumber, bytes: PieceBytes }
type PieceNumber = Int where 0 <= it < piece_count
type PieceBytes = List<u8> where it.size == piece_size

// Whether the pieces have the byte at this position.
spec fn covers(pieces: [Piece], at: Int) -> Bool {
  any piece in pieces { piece.number == at / piece_size }
}

spec fn are_from(pieces: [Piece], block: [u8]) -> Bool {
  block.size == block_size and every piece in pieces {
    every at in 0..piece_size { piece.bytes[at] == block[piece.number * piece_size + at] }
  }
}

// Whether it holds only bytes of `before`, and among them each one that `after` changes.
pub spec fn Difference.reverses(self, before: [u8], after: [u8]) -> Bool {
  are_from(@pieces, before)
    and after.size == block_size
    and every at in 0..block_size { before[at] == after[at] or covers(@pieces, at) }
}

pub fn between(before: [u8], after: [u8]) -> Difference {
  require before.size == block_size, after.size == block_size
  claim result.reverses(before, after)

  var pieces = List<Piece>()
  for number in 0..piece_count {
    start = number * piece_size
    bytes = before[start..start + piece_size]
    if bytes != after[start..start + piece_size] { pieces.push(Piece { number, bytes }) }
  }

  Difference { pieces }
}

// The byte at this position once the pieces have been put back.
spec fn restored(pieces: [Piece], at: Int, byte: u8) -> u8 {
  require at >= 0

  piece = pieces.last() else return byte
  if piece.number == at / piece_size {
    piece.bytes[at % piece_size]
  } else {
    restored(pieces[..pieces.size - 1], at, byte)
  }
}

// Whether putting its pieces back in `block` gives `outcome`.
pub spec fn Difference.turns(self, block: [u8], outcome: [u8]) -> Bool {
  block.size == block_size
    and outcome.size == block_size
    and every at in 0..block_size { outcome[at] == restored(@pieces, at, block[at]) }
}

pub fn Difference.restore(self, edit block: [u8]) {
  require block.size == block_size
  claim @turns(old block, block)

  for piece in @pieces {
    start = piece.number * piece_size
    block[start..start + piece_size].copy_from(piece.bytes)
  }
}

// A step may overwrite a block many times, and a crash, even during recovery, may leave each byte
// from any of those versions. The differences, applied newest first, still bring back the first.
// `states[n]` is the block once all but the oldest n of them have been applied.
pub proof fn reverses_a_step(versions: [List<u8>], differences: [Difference], states: [List<u8>]) {
  require versions.size == differences.size + 1, states.size == versions.size
  require every block in versions + states { block.size == block_size }
  require every n, each in differences {
    each.reverses(versions[n], versions[n + 1]) and each.turns(states[n + 1], states[n])
  }

  require every at in 0..block_size {
    any version in versions { version[at] == states[differences.size][at] }
  }

  claim states[0] == versions[0]

  prove every at in 0..block_size { states[0][at] == versions[0][at] } by {
    reverses_a_byte(versions, differences, states, at, differences.size)
  }
}

proof fn reverses_a_byte(
  versions: [List<u8>],
  differences: [Difference],
  states: [List<u8>],
  at: Int,
  left: Int,
) {
  require versions.size == differences.size + 1, states.size == versions.size
  require every block in versions + states { block.size == block_size }
  require every n, each in differences {
    each.reverses(versions[n], versions[n + 1]) and each.turns(states[n + 1], states[n])
  }

  require 0 <= at < block_size, 0 <= left <= differences.size
  require any n in 0..=left { versions[n][at] == states[left][at] }
  claim states[0][at] == versions[0][at]
  decreases left

  if left > 0 {
    restores_a_byte(differences[left - 1].pieces, versions[left - 1], at, states[left][at])
    reverses_a_byte(versions, differences, states, at, left - 1)
  }
}

proof fn restores_a_byte(pieces: [Piece], before: [u8], at: Int, byte: u8) {
  require are_from(pieces, before), 0 <= at < block_size
  claim restored(pieces, at, byte) == if covers(pieces, at) { before[at] } else { byte }
}
