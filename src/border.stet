// The pixels along one side of a tile, which is all that a fill carries from one tile to the next.
must only panic explicitly

import ./bitmap { Bitmap, Offset, all_bits, words_per_row }
import ./geometry { Layout, Spot, tile_side }

pub table Side | column_step: Int | row_step: Int {
  left         | -1               | 0
  right        | 1                | 0
  top          | 0                | -1
  bottom       | 0                | 1
}

// A bit for each pixel, from the left or from the top.
pub data Border { words: [u64; words_per_row] }

pub table opposite(side: Side) -> Side {
  :left   => :right
  :right  => :left
  :top    => :bottom
  :bottom => :top
}

// Returns the tile beyond this side, or none at the page's edge.
pub fn neighbor(layout: Layout, spot: Spot, side: Side) -> Spot? {
  column = spot.column + side.column_step
  row = spot.row + side.row_step
  if 0 <= column < layout.columns() and 0 <= row < layout.rows() {
    Spot { ..spot, column, row }
  } else {
    none
  }
}

// Returns the x and y of a pixel along the side.
inline fn pixel_on(side: Side, along: Offset) -> (Offset, Offset) {
  match side {
    :left => (0, along)
    :right => (tile_side - 1, along)
    :top => (along, 0)
    :bottom => (along, tile_side - 1)
  }
}

pub fn Border.full() -> Border { Border { words: [all_bits; words_per_row] } }

pub fn Border.of(pixels: Bitmap, side: Side) -> Border {
  var words = [u64(0); words_per_row]
  for along in 0..tile_side {
    (x, y) = pixel_on(side, along)
    words[along / 64] |= u64(Int(pixels.has(x, y))) << (along % 64)
  }

  Border { words }
}

pub fn Border.to_bitmap(self, side: Side) -> Bitmap {
  var pixels = Bitmap.empty()
  for along in 0..tile_side {
    (x, y) = pixel_on(side, along)
    if (@words[along / 64] >> (along % 64)) & 1 == 1 { pixels.add(x, y) }
  }

  pixels
}

pub fn Border.without(self, other: Border) -> Border {
  var words = @words
  for at in 0..words_per_row { words[at] &= ~other.words[at] }
  Border { words }
}

pub fn Border.is_empty(self) -> Bool { @words.all(word => word == 0) }

test "a border reads back from the side that it was put on" (border: Border, side: Side) {
  pixels = border.to_bitmap(side)
  expect Border.of(pixels, side) == border
  expect Border.of(pixels, opposite(side)).is_empty()
}

test "tiles at the page's edge have no neighbor beyond it" {
  layout = Layout { width: 257, height: 256, layers: 2 }
  spot = Spot { layer: 2, column: 0, row: 0 }
  expect neighbor(layout, spot, :right) == Spot { layer: 2, column: 1, row: 0 }
  expect neighbor(layout, spot, each(Side.left, :top, :bottom)) is none
  expect neighbor(layout, Spot { ..spot, column: 1 }, :right) is none
}
