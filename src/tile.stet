// A tile in memory, and the four forms in which it's saved.
must only panic explicitly

import ./bitmap { Bitmap, WordIndex, all_bits, is_in, word_count }
import ./geometry { Color, Extent, tile_side }
import ./runs

// A plain tile needs no bitmap, so wide areas are cheap.
pub type Tile = plain(Color) | drawn(Bitmap)

pub type Form = blank | solid | runs | raw
pub data Coded { form: Form, bytes: List<u8> = [] }

pub const raw_size = word_count * 8

// What the tile shows, whichever way it's held.
pub spec fn Tile.ink(self, extent: Extent) -> Bitmap {
  match self {
    :plain(:paper) => Bitmap.empty()
    :plain(:ink) => Bitmap.of(extent.patch())
    :drawn(ink) => ink
  }
}

// Whether all of the pixels are on the page.
pub spec fn fits(pixels: Bitmap, extent: Extent) -> Bool {
  every y in 0..tile_side {
    every x in 0..tile_side { extent.has(x, y) or not is_in(pixels, x, y) }
  }
}

// Whether this pixel is on the page and has this color.
pub spec fn shows(ink: Bitmap, extent: Extent, x: Int, y: Int, color: Color) -> Bool {
  extent.has(x, y) and is_in(ink, x, y) == (color is :ink)
}

pub spec fn shows_only(ink: Bitmap, extent: Extent, color: Color) -> Bool {
  every y in 0..extent.height {
    every x in 0..extent.width { is_in(ink, x, y) == (color is :ink) }
  }
}

// Whether `pixels` are just those that show this color.
pub spec fn shows_at(ink: Bitmap, extent: Extent, pixels: Bitmap, color: Color) -> Bool {
  every y in 0..tile_side {
    every x in 0..tile_side { is_in(pixels, x, y) == shows(ink, extent, x, y, color) }
  }
}

pub fn Tile.is_within(self, extent: Extent) -> Bool {
  claim result == fits(@ink(extent), extent)

  :drawn(ink) = self else return true
  if extent.is_full() { return true }

  var stray = copy ink
  _ = stray.paint(Bitmap.of(extent.patch()), :paper)
  stray.is_empty()
}

pub fn Tile.word(self, index: WordIndex) -> u64 {
  match self {
    :plain(:paper) => 0
    :plain(:ink) => all_bits
    :drawn(ink) => ink.words[index]
  }
}

// Gives the pixels in `mask` this color, and returns how many had the other one.
pub fn Tile.paint(edit self, extent: Extent, mask: Bitmap, color: Color) -> Int {
  claim if fits(mask, extent) { @ink(extent).is_painted((old self).ink(extent), mask, color) }
  claim result > 0 or @ink(extent) == (old self).ink(extent)

  if self == :plain(color) { return 0 }
  @bitmap(extent).paint(mask, color)
}

pub spec fn word_fits(index: WordIndex, pixels: u64, extent: Extent) -> Bool {
  every k in 0..64 {
    extent.has(index % 4 * 64 + k, index / 4) or not has_bit(pixels, k)
  }
}

// Like `paint`, for a mask of one word.
pub fn Tile.paint_word(
  edit self,
  extent: Extent,
  index: WordIndex,
  mask: u64,
  color: Color,
) -> Int {
  claim if fits((old self).ink(extent), extent) and word_fits(index, mask, extent) {
    fits(@ink(extent), extent)
  }

  claim result > 0 or @ink(extent) == (old self).ink(extent)

  if self == :plain(color) { return 0 }
  bitmap.paint_word(edit @bitmap(extent).words[index], mask, color)
}

// Returns the tile's ink to edit, giving it a bitmap first if it's plain.
fn Tile.bitmap(edit self, extent: Extent) -> edit Bitmap {
  if self is :plain(_) { self = :drawn(@pixels(extent, :ink)) }
  :drawn(ink) = edit self else panic("the tile has a bitmap now")
  ink
}

// Gives every pixel this color, and returns how many had the other one.
pub fn Tile.paint_all(edit self, extent: Extent, color: Color) -> Int {
  claim self == Tile.plain(color)
  claim if fits((old self).ink(extent), extent) {
    result > 0 or @ink(extent) == (old self).ink(extent)
  }

  changed = match self {
    :plain(own) => if own == color { 0 } else { extent.area() }
    :drawn(_) => @paint(extent, Bitmap.of(extent.patch()), color)
  }

  proof if fits(@ink(extent), extent) { tells_plain_tiles(@ink(extent), extent) }
  self = :plain(color)
  changed
}

// Returns the pixels on the page that have this color.
pub fn Tile.pixels(self, extent: Extent, color: Color) -> Bitmap {
  claim if color is :ink { result == @ink(extent) }
  claim if fits(@ink(extent), extent) { shows_at(@ink(extent), extent, result, color) }

  match self {
    :plain(own) => if own == color { Bitmap.of(extent.patch()) } else { Bitmap.empty() }
    :drawn(ink) if color is :ink => ink
    :drawn(ink) => {
      var paper = Bitmap.of(extent.patch())
      _ = paper.paint(ink, :paper)
      paper
    }
  }
}

// If the runs take as many bytes as the pixels, the smallest form is raw.
pub spec fn Coded.is_smallest_for(self, ink: Bitmap, extent: Extent) -> Bool {
  if shows_only(ink, extent, :paper) { return @form is :blank and @bytes.size == 0 }
  if shows_only(ink, extent, :ink) { return @form is :solid and @bytes.size == 0 }
  if runs.code_of(ink).size < raw_size { return @form is :runs and @bytes == runs.code_of(ink) }
  @form is :raw
    and @bytes.size == raw_size
    and every at, word in ink.words { @bytes.load_le64(at * 8) == word }
}

pub fn Tile.encode(self, extent: Extent) -> Coded {
  claim if fits(@ink(extent), extent) { result.is_smallest_for(@ink(extent), extent) }
  claim result.decode() is some(decoded) and decoded.ink(extent) == @ink(extent)

  proof if fits(@ink(extent), extent) { tells_plain_tiles(@ink(extent), extent) }
  match self {
    :plain(:paper) => Coded { form: :blank }
    :plain(:ink) => Coded { form: :solid }
    :drawn(ink) => encode_bitmap(ink, extent)
  }
}

proof fn tells_plain_tiles(ink: Bitmap, extent: Extent) {
  require fits(ink, extent)
  claim shows_only(ink, extent, :paper) == ink.has_no_pixel()
  claim shows_only(ink, extent, :paper) == (ink == Bitmap.empty())
  claim shows_only(ink, extent, :ink) == (ink == Bitmap.of(extent.patch()))
  claim not (shows_only(ink, extent, :paper) and shows_only(ink, extent, :ink))

  if shows_only(ink, extent, :paper) { bitmap.same_pixels_are_equal(ink, Bitmap.empty()) }

  if shows_only(ink, extent, :ink) { bitmap.same_pixels_are_equal(ink, Bitmap.of(extent.patch())) }
}

fn encode_bitmap(ink: Bitmap, extent: Extent) -> Coded {
  claim (result.form is :blank) == ink.is_empty()
  claim (result.form is :solid) == (not ink.is_empty() and ink == Bitmap.of(extent.patch()))
  claim result.bytes.size
    == if result.form is :blank | :solid { 0 } else { min(runs.code_of(ink).size, raw_size) }
  claim if result.form is :runs | :raw { result.decode() == Tile.drawn(ink) }
  claim if result.form is :runs {
    result.bytes == runs.code_of(ink) and result.bytes.size < raw_size
  }

  claim if result.form is :raw {
    result.bytes.size == raw_size
      and every at, word in ink.words { result.bytes.load_le64(at * 8) == word }
  }

  if ink.is_empty() { return Coded { form: :blank } }
  if ink == Bitmap.of(extent.patch()) { return Coded { form: :solid } }
  if runs.encode(ink, raw_size) is some(bytes) { return Coded { form: :runs, bytes } }

  var bytes = List.filled(raw_size, u8(0))
  for at, word in ink.words {
    invariant every done in 0..at { bytes.load_le64(done * 8) == ink.words[done] }

    bytes.store_le64(at * 8, word)
  }

  Coded { form: :raw, bytes }
}

// Returns none if the bytes don't suit the form.
pub fn Coded.decode(self) -> Tile? {
  match @form {
    :blank => Tile.plain(:paper)
    :solid => Tile.plain(:ink)
    :runs => Tile.drawn(try runs.decode(@bytes))
    :raw if @bytes.size != raw_size => none
    :raw => Tile.drawn(Bitmap { words: @bytes.load_le64s(word => word) })
  }
}
