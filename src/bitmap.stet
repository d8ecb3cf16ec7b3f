// One bit for each pixel of a tile. It holds either a tile's ink or a set of pixels to work on.
import ./geometry { Color, Patch, Point, tile_side }

pub const words_per_row = tile_side / 64
pub const word_count = words_per_row * tile_side
pub const pixel_count = tile_side * tile_side
pub const all_bits = u64.max_value()

// The pixels are in reading order, and a word's leftmost pixel is its lowest bit.
pub data Bitmap { words: List<u64> } where words.size == word_count

// A pixel's x or y within its tile.
pub type Offset = Int where 0 <= it < tile_side
pub type WordIndex = Int where 0 <= it < word_count

pub fn Bitmap.empty() -> Bitmap { Bitmap { words: List.filled(word_count, u64(0)) } }

pub fn Bitmap.of(patch: Patch) -> Bitmap {
  var bitmap = Bitmap.empty()
  for column in patch.left / 64..patch.right.ceil_div(64) {
    bits = bits_between(max(patch.left - column * 64, 0), min(patch.right - column * 64, 64))
    for y in patch.top..patch.bottom { bitmap.words[y * words_per_row + column] = bits }
  }

  bitmap
}

// Returns a word in which the bits from `low` up to but not including `high` are set.
pub fn bits_between(low: Int, high: Int) -> u64 {
  require 0 <= low < high <= 64

  (all_bits <<% low) & (all_bits >> (64 - high))
}

// Returns which word of its tile's bitmap has this pixel.
pub fn word_index(point: Point) -> WordIndex {
  point.y % tile_side * words_per_row + point.x % tile_side / 64
}

pub fn Bitmap.has(self, x: Offset, y: Offset) -> Bool {
  (@words[y * words_per_row + x / 64] >> (x % 64)) & 1 == 1
}

pub fn Bitmap.add(edit self, x: Offset, y: Offset) {
  @words[y * words_per_row + x / 64] |= u64(1) << (x % 64)
}

pub fn Bitmap.is_empty(self) -> Bool { @words.all(word => word == 0) }

pub simd fn Bitmap.count(self) -> Int { @words.sum(word => word.count_ones()) }

// Gives the pixels in `mask` this color, and returns how many had the other one.
pub simd fn Bitmap.paint(edit self, mask: Bitmap, color: Color) -> Int {
  var changed = 0
  for at in 0..word_count {
    changed += paint_word(edit @words[at], mask.words[at], color)
  }

  changed
}

pub inline fn paint_word(edit word: u64, mask: u64, color: Color) -> Int {
  flipped = mask & if color is :ink { ~word } else { word }
  word ^= flipped
  flipped.count_ones()
}
