// The pixels along one side of a tile, which is all that a fill carries from one tile to the next.
must only panic explicitly

import ./bitmap { Bitmap, Offset, all_bits, bits_between, is_in, words_per_row }
import ./geometry { Extent, Layout, Spot, tile_side }

pub table Side | column_step: Int | row_step: Int {
  left         | -1               | 0
  right        | 1                | 0
  top          | 0                | -1
  bottom       | 0                | 1
}

// A bit for each pixel, from the left or from the top.
pub data Border { words: [u64; words_per_row] }

pub table opposite(side: Side) -> Side {
  :left   => :right
  :right  => :left
  :top    => :bottom
  :bottom => :top
}

// Returns the tile beyond this side, or none at the page's edge.
pub fn neighbor(layout: Layout, spot: Spot, side: Side) -> Spot? {
  column = spot.column + side.column_step
  row = spot.row + side.row_step
  if 0 <= column < layout.columns() and 0 <= row < layout.rows() {
    Spot { ..spot, column, row }
  } else {
    none
  }
}

// Returns the x and y of a pixel along the side.
pub inline fn pixel_on(side: Side, along: Offset) -> (Offset, Offset) {
  match side {
    :left => (0, along)
    :right => (tile_side - 1, along)
    :top => (along, 0)
    :bottom => (along, tile_side - 1)
  }
}

pub spec fn Border.has(self, along: Int) -> Bool {
  0 <= along < tile_side and has_bit(@words[along / 64], along % 64)
}

pub spec fn Side.has(self, x: Int, y: Int) -> Bool {
  match self {
    :left => x == 0
    :right => x == tile_side - 1
    :top => y == 0
    :bottom => y == tile_side - 1
  }
}

// Whether it has this pixel of a tile, when it lies along this side.
pub spec fn Border.covers(self, side: Side, x: Int, y: Int) -> Bool {
  side.has(x, y) and @has(if side is :left | :right { y } else { x })
}

pub fn Border.full() -> Border { Border { words: [all_bits; words_per_row] } }

// Returns all of the side's pixels that are on the page.
pub inline fn Border.whole(extent: Extent, side: Side) -> Border {
  claim every y in 0..tile_side {
    every x in 0..tile_side {
      result.covers(side, x, y) == (side.has(x, y) and extent.has(x, y))
    }
  }

  if extent.is_full() { return Border.full() }

  length = match side {
    :left => extent.height
    :top => extent.width
    :right => if extent.width == tile_side { extent.height } else { 0 }
    :bottom => if extent.height == tile_side { extent.width } else { 0 }
  }

  var words = [u64(0); words_per_row]
  for at in 0..words_per_row {
    if length > at * 64 { words[at] = bits_between(0, min(length - at * 64, 64)) }
  }

  Border { words }
}

pub fn Border.of(pixels: Bitmap, side: Side) -> Border {
  claim every y in 0..tile_side {
    every x in 0..tile_side {
      result.covers(side, x, y) == (side.has(x, y) and is_in(pixels, x, y))
    }
  }

  var words = [u64(0); words_per_row]
  for along in 0..tile_side {
    invariant every at in 0..tile_side {
      has_bit(words[at / 64], at % 64)
        == (at < along and is_in(pixels, pixel_on(side, at).0, pixel_on(side, at).1))
    }

    (x, y) = pixel_on(side, along)
    words[along / 64] |= u64(Int(pixels.has(x, y))) << (along % 64)
  }

  Border { words }
}

pub fn Border.to_bitmap(self, side: Side) -> Bitmap {
  claim every y in 0..tile_side {
    every x in 0..tile_side { is_in(result, x, y) == @covers(side, x, y) }
  }

  var pixels = Bitmap.empty()
  for along in 0..tile_side {
    invariant every y in 0..tile_side {
      every x in 0..tile_side {
        is_in(pixels, x, y)
          == (@covers(side, x, y) and along > if side is :left | :right { y } else { x })
      }
    }

    (x, y) = pixel_on(side, along)
    if (@words[along / 64] >> (along % 64)) & 1 == 1 { pixels.add(x, y) }
  }

  pixels
}

pub fn Border.without(self, other: Border) -> Border {
  claim every along in 0..tile_side { result.has(along) == (@has(along) and not other.has(along)) }

  var words = @words
  for at in 0..words_per_row { words[at] &= ~other.words[at] }
  Border { words }
}

pub fn Border.is_empty(self) -> Bool {
  claim result == every along in 0..tile_side { not @has(along) }

  @words.all(word => word == 0)
}

test "a border reads back from the side that it was put on" (border: Border, side: Side) {
  pixels = border.to_bitmap(side)
  expect Border.of(pixels, side) == border
  expect Border.of(pixels, opposite(side)).is_empty()
}

test "tiles at the page's edge have no neighbor beyond it" {
  layout = Layout { width: 257, height: 256, layers: 2 }
  spot = Spot { layer: 2, column: 0, row: 0 }
  expect neighbor(layout, spot, :right) == Spot { layer: 2, column: 1, row: 0 }
  expect neighbor(layout, spot, each(Side.left, :top, :bottom)) is none
  expect neighbor(layout, Spot { ..spot, column: 1 }, :right) is none
}
