data Change { at: Position, byte: u8, was_written: Bool }
type Position = Int where 0 <= it < block_size

test "a difference reverses a write, however much of it was made" (changes: List<Change>) {
  before = List.filled_by(block_size, at => u8(at % 251))
  var after = copy before, torn = copy before
  for change in changes { after[change.at] = change.byte }
  for change in changes {
    if change.was_written { torn[change.at] = after[change.at] }
  }

  difference = between(before, after)
  expect difference.pieces.size <= changes.size
  for _ in 0..2 {
    difference.restore(edit torn)
    expect torn == before
  }
}
