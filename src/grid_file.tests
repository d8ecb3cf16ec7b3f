import system { FakeDisk }

with Fs, Disk, FileInfo, FileControl = FakeDisk.new()

// Puts the pieces together again.
fn rows_of(text: Str) -> List<Text> {
  io.save("grid", text)
  var rows = List<Text>()
  _ = each_piece(io.open("grid"), piece => {
    rows.grow_to(piece.row + 1, "")
    expect piece.column == rows[piece.row].size
    rows[piece.row].add(piece.pixels.utf8_lossy())
  })

  rows
}

// With these indents, a read ends at each place in a line, whatever the size of a read is.
test "a read may end within a row, or between its CR and its LF" {
  text = "{".".repeat(each(0..5))}{"#.#\r\n".repeat(40_000)}"
  expect rows_of(text).join("\n") == text.lines().join("\n")
}

test "a CR doesn't end the last line by itself" {
  expect rows_of("#\r\n#\r") fails BadGrid { line_number: 2 }
}

test "a file that is cut short while it's read isn't taken for the whole grid" {
  io.save("grid", "#".repeat(2_000_000))
  expect each_piece(io.open("grid"), _ => io.open_to_write("grid").resize(0)) fails io.Error {
    reason: :busy,
    ..,
  }
}
