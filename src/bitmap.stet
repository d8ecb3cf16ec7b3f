// One bit for each pixel of a tile. It holds either a tile's ink or a set of pixels to work on.
import ./geometry { Color, Patch, Point, tile_side }

pub const words_per_row = tile_side / 64
pub const word_count = words_per_row * tile_side
pub const pixel_count = tile_side * tile_side
pub const all_bits = u64.max_value()

// The pixels are in reading order, and a word's leftmost pixel is its lowest bit.
pub data Bitmap { words: List<u64> } where words.size == word_count

// A pixel's x or y within its tile.
pub type Offset = Int where 0 <= it < tile_side
pub type WordIndex = Int where 0 <= it < word_count

pub spec fn is_in(set: Bitmap, x: Int, y: Int) -> Bool {
  0 <= x < tile_side
    and 0 <= y < tile_side
    and has_bit(set.words[y * words_per_row + x / 64], x % 64)
}

pub spec fn Bitmap.has_no_pixel(self) -> Bool {
  every y in 0..tile_side {
    every x in 0..tile_side { not is_in(self, x, y) }
  }
}

// Whether it's `before` with the pixels in `mask` given this color.
pub spec fn Bitmap.is_painted(self, before: Bitmap, mask: Bitmap, color: Color) -> Bool {
  every y in 0..tile_side {
    every x in 0..tile_side {
      is_in(self, x, y) == if is_in(mask, x, y) { color is :ink } else { is_in(before, x, y) }
    }
  }
}

pub fn Bitmap.empty() -> Bitmap {
  claim result.has_no_pixel()

  Bitmap { words: List.filled(word_count, u64(0)) }
}

pub fn Bitmap.of(patch: Patch) -> Bitmap {
  claim every y in 0..tile_side {
    every x in 0..tile_side {
      is_in(result, x, y) == (patch.left <= x < patch.right and patch.top <= y < patch.bottom)
    }
  }

  var bitmap = Bitmap.empty()
  for column in patch.left / 64..patch.right.ceil_div(64) {
    invariant has_patch_up_to(bitmap, patch, column, 0)

    bits = bits_between(max(patch.left - column * 64, 0), min(patch.right - column * 64, 64))
    for y in patch.top..patch.bottom {
      invariant has_patch_up_to(bitmap, patch, column, y)

      bitmap.words[y * words_per_row + column] = bits
    }
  }

  bitmap
}

// Whether it has just the patch's pixels in the earlier columns of words, and above `y` in this
// one.
spec fn has_patch_up_to(bitmap: Bitmap, patch: Patch, column: Int, y: Int) -> Bool {
  every at in 0..word_count {
    every k in 0..64 {
      has_bit(bitmap.words[at], k)
        == (patch.left <= at % 4 * 64 + k < patch.right
          and patch.top <= at / 4 < patch.bottom
          and (at % 4 < column or (at % 4 == column and at / 4 < y)))
    }
  }
}

// Returns a word in which the bits from `low` up to but not including `high` are set.
pub fn bits_between(low: Int, high: Int) -> u64 {
  require 0 <= low < high <= 64
  claim every k in 0..64 { has_bit(result, k) == (low <= k < high) }

  (all_bits <<% low) & (all_bits >> (64 - high))
}

// Returns which word of its tile's bitmap has this pixel.
pub fn word_index(point: Point) -> WordIndex {
  point.y % tile_side * words_per_row + point.x % tile_side / 64
}

pub fn Bitmap.has(self, x: Offset, y: Offset) -> Bool {
  claim result == is_in(self, x, y)

  (@words[y * words_per_row + x / 64] >> (x % 64)) & 1 == 1
}

pub fn Bitmap.add(edit self, x: Offset, y: Offset) {
  claim every row in 0..tile_side {
    every column in 0..tile_side {
      is_in(self, column, row) == (is_in(old self, column, row) or (column == x and row == y))
    }
  }

  @words[y * words_per_row + x / 64] |= u64(1) << (x % 64)
}

pub fn Bitmap.is_empty(self) -> Bool {
  claim result == @has_no_pixel()

  proof if @has_no_pixel() { same_pixels_are_equal(self, Bitmap.empty()) }
  @words.all(word => word == 0)
}

pub simd fn Bitmap.count(self) -> Int { @words.sum(word => word.count_ones()) }

// Gives the pixels in `mask` this color, and returns how many had the other one.
pub simd fn Bitmap.paint(edit self, mask: Bitmap, color: Color) -> Int {
  claim @is_painted(old self, mask, color)
  claim result > 0 or self == old self

  var changed = 0
  for at in 0..word_count {
    invariant changed > 0 or (changed == 0 and self == old self)

    changed += paint_word(edit @words[at], mask.words[at], color)
  }

  changed
}

pub spec fn painted(word: u64, mask: u64, color: Color) -> u64 {
  claim every k in 0..64 {
    has_bit(result, k) == if has_bit(mask, k) { color is :ink } else { has_bit(word, k) }
  }

  if color is :ink { word | mask } else { word & ~mask }
}

pub inline fn paint_word(edit word: u64, mask: u64, color: Color) -> Int {
  claim word == painted(old word, mask, color)
  claim result > 0 or (result == 0 and word == old word)

  flipped = mask & if color is :ink { ~word } else { word }
  word ^= flipped
  flipped.count_ones()
}

pub proof fn same_pixels_are_equal(a: Bitmap, b: Bitmap) {
  require every y in 0..tile_side {
    every x in 0..tile_side { is_in(a, x, y) == is_in(b, x, y) }
  }

  claim a == b

  prove every at in 0..word_count { a.words[at] == b.words[at] } by {
    prove every k in 0..64 { has_bit(a.words[at], k) == has_bit(b.words[at], k) } by {
      prove is_in(a, at % 4 * 64 + k, at / 4) == is_in(b, at % 4 * 64 + k, at / 4)
    }
  }
}
