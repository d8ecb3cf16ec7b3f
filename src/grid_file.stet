// Reads a text file of # and . in pieces, since one of its rows may be too long to hold in memory.
import io

// This line of a grid has a character other than # and .
pub data BadGrid { line_number: Int }

// Some pixels of one row, and where in the grid the first of them is, counting from 0.
pub data Piece { row: Size, column: Size, pixels: [u8] } where not pixels.is_empty()

const byte_order_mark = "\u{feff}"
const pixel_characters = ascii_set("#.")

pub fn open(path: Path) -> io.File {
  file = io.open(path)
  kind = file.stat().kind
  if kind is :folder { fail file.error(:is_folder) }

  // A pipe from an export of this page would wait for our lock, while we waited for the pipe.
  if kind is not :file { fail file.error(:not_file) }
  file
}

// Returns the number of rows, including empty ones. A line ends with LF or CR LF, which the last
// one may lack.
pub fn each_piece<E>(file: io.File, handle: fn(Piece) fails E) -> Size {
  has_mark =
    file.read_exact(0, byte_order_mark.size) is some(first) and first == byte_order_mark.bytes
  start = if has_mark { byte_order_mark.size } else { 0 }
  var row: Size = 0, column: Size = 0, is_after_cr = false
  file.read_with(at: start, chunk => {
    var at = 0
    while at < chunk.size {
      if is_after_cr and chunk[at] != '\n' { fail BadGrid { line_number: row + 1 } }
      is_after_cr = chunk[at] == '\r'
      match chunk[at] {
        '#' | '.' => {
          end = chunk.skip(at, pixel_characters)
          handle(Piece { row, column, pixels: chunk[at..end] })
          column += end - at
          at = end
        }
        '\r' => at += 1
        '\n' => {
          (row, column) = (row + 1, 0)
          at += 1
        }
        else => fail BadGrid { line_number: row + 1 }
      }
    }
  })

  if is_after_cr { fail BadGrid { line_number: row + 1 } }
  if column > 0 { row + 1 } else { row }
}
