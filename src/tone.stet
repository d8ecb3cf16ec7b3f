// A screen tone, which is a small grid that repeats over the whole page from its pixel 0 0.
import io
import ./bitmap { Bitmap, is_in, word_count, words_per_row }
import ./geometry { Spot, tile_side }
import ./grid_file

pub const max_side = 1024

// A grid has no rows, too many, or ones that are empty, too long or of different lengths.
pub data BadTone {}

// Each row is repeated to this many words, so that 64 pixels can be read from any of its columns.
const row_words = max_side / 64 + 1

type Row = [u64; row_words]
type Width = Int where 1 <= it <= max_side

pub type Tone { width: Width, rows: List<Row> } where not rows.is_empty()
  claim every row in @rows { repeats(row, @width) }

spec fn has_mark(row: Row, column: Int) -> Bool {
  0 <= column < row_words * 64 and has_bit(row[column / 64], column % 64)
}

spec fn repeats(row: Row, width: Width) -> Bool {
  every column in 0..row_words * 64 { has_mark(row, column) == has_mark(row, column % width) }
}

// Whether it has a # at this pixel of the page.
pub spec fn Tone.marks(self, x: Int, y: Int) -> Bool {
  opaque
  x >= 0 and y >= 0 and has_mark(@rows[y % @rows.size], x % @width)
}

pub fn Tone.read(file: io.File) -> Tone {
  var grid = List<List<u8>>()
  height = grid_file.each_piece(file, piece => {
    if piece.row >= max_side or piece.column + piece.pixels.size > max_side { fail BadTone {} }
    grid.grow_to(piece.row + 1, [])
    grid[piece.row].extend(piece.pixels)
  })

  if height > grid.size { fail BadTone {} }  // Its last row is empty.
  Tone.of(grid) else fail BadTone {}
}

pub fn Tone.of(grid: [List<u8>]) -> Tone? {
  claim (result is not none)
    == (1 <= grid.size <= 1024
      and 1 <= grid[0].size <= 1024
      and every row in grid { row.size == grid[0].size })
  claim if result is some(tone) {
    every x: Size {
      every y: Size {
        tone.marks(x, y) == (grid[y % grid.size][x % grid[0].size] == '#')
      }
    }
  }

  if not (1 <= grid.size <= max_side) { return none }
  width = try Width.of(grid[0].size)
  if grid.any(row => row.size != width) { return none }

  var rows = List<Row>()
  for row in grid { rows.push(repeated(row)) }
  Tone { width, rows }
}

fn repeated(pixels: [u8]) -> Row {
  require 1 <= pixels.size <= max_side
  claim repeats(result, pixels.size)
  claim every column, pixel in pixels { has_mark(result, column) == (pixel == '#') }

  var row = [u64(0); row_words]
  for at in 0..row_words * 64 {
    invariant every column in 0..row_words * 64 {
      has_mark(row, column) == (column < at and pixels[column % pixels.size] == '#')
    }

    row[at / 64] |= u64(Int(pixels[at % pixels.size] == '#')) << (at % 64)
  }

  row
}

// Returns those of the tile's `pixels` that the tone marks.
pub fn Tone.marked(self, spot: Spot, take pixels: Bitmap) -> Bitmap {
  claim every y in 0..tile_side {
    every x in 0..tile_side {
      is_in(result, x, y)
        == (is_in(old pixels, x, y)
          and @marks(spot.column * tile_side + x, spot.row * tile_side + y))
    }
  }

  for at in 0..word_count {
    x = spot.column * tile_side + at % words_per_row * 64
    pixels.words[at] &= @word_from(x, spot.row * tile_side + at / words_per_row)
  }

  pixels
}

// Returns the marks for 64 pixels of the page, with the one at `x` in the lowest bit.
fn Tone.word_from(self, x: Size, y: Size) -> u64 {
  claim every k in 0..64 { has_bit(result, k) == @marks(x + k, y) }

  row = @rows[y % @rows.size]
  column = x % @width
  (at, shift) = (column / 64, column % 64)
  if shift == 0 { row[at] } else { (row[at] >> shift) | (row[at + 1] <<% (64 - shift)) }
}
