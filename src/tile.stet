// A tile in memory, and the four forms in which it's saved.
must only panic explicitly

import ./bitmap { Bitmap, WordIndex, all_bits, word_count }
import ./geometry { Color, Extent }
import ./runs

// A plain tile needs no bitmap, so wide areas are cheap. A bitmap has no ink outside its extent.
pub type Tile = plain(Color) | drawn(Bitmap)

pub type Form = blank | solid | runs | raw
pub data Coded { form: Form, bytes: List<u8> = [] }

pub const raw_size = word_count * 8

pub fn Tile.word(self, index: WordIndex) -> u64 {
  match self {
    :plain(:paper) => 0
    :plain(:ink) => all_bits
    :drawn(ink) => ink.words[index]
  }
}

// Gives the pixels in `mask` this color, and returns how many had the other one.
pub fn Tile.paint(edit self, extent: Extent, mask: Bitmap, color: Color) -> Int {
  if self == :plain(color) { return 0 }
  @bitmap(extent).paint(mask, color)
}

// The same, for a mask of one word.
pub fn Tile.paint_word(
  edit self,
  extent: Extent,
  index: WordIndex,
  mask: u64,
  color: Color,
) -> Int {
  if self == :plain(color) { return 0 }
  bitmap.paint_word(edit @bitmap(extent).words[index], mask, color)
}

// Returns the tile's ink to edit, giving it a bitmap first if it's plain.
fn Tile.bitmap(edit self, extent: Extent) -> edit Bitmap {
  if self is :plain(_) { self = :drawn(@pixels(extent, :ink)) }
  :drawn(ink) = edit self else panic("the tile has a bitmap now")
  ink
}

// Gives every pixel this color, and returns how many had the other one.
pub fn Tile.paint_all(edit self, extent: Extent, color: Color) -> Int {
  inked = match self {
    :plain(:paper) => 0
    :plain(:ink) => extent.area()
    :drawn(ink) => ink.count()
  }

  self = :plain(color)
  if color is :ink { extent.area() - inked } else { inked }
}

// Returns the pixels on the page that have this color.
pub fn Tile.pixels(self, extent: Extent, color: Color) -> Bitmap {
  match self {
    :plain(own) => if own == color { Bitmap.of(extent.patch()) } else { Bitmap.empty() }
    :drawn(ink) if color is :ink => ink
    :drawn(ink) => {
      var paper = Bitmap.of(extent.patch())
      _ = paper.paint(ink, :paper)
      paper
    }
  }
}

// Returns the tile in its smallest form. If the runs take as many bytes as the pixels, it's raw.
pub fn Tile.encode(self, extent: Extent) -> Coded {
  match self {
    :plain(:paper) => Coded { form: :blank }
    :plain(:ink) => Coded { form: :solid }
    :drawn(ink) => encode_bitmap(ink, extent)
  }
}

fn encode_bitmap(ink: Bitmap, extent: Extent) -> Coded {
  claim (result.form is :blank) == ink.is_empty()
  claim (result.form is :solid) == (not ink.is_empty() and ink == Bitmap.of(extent.patch()))
  claim result.bytes.size
    == if result.form is :blank | :solid { 0 } else { min(runs.code_of(ink).size, raw_size) }
  claim if result.form is :runs | :raw { result.decode() == Tile.drawn(ink) }

  if ink.is_empty() { return Coded { form: :blank } }
  if ink == Bitmap.of(extent.patch()) { return Coded { form: :solid } }
  if runs.encode(ink, raw_size) is some(bytes) { return Coded { form: :runs, bytes } }

  var bytes = List.filled(raw_size, u8(0))
  for at, word in ink.words {
    invariant every done in 0..at { bytes.load_le64(done * 8) == ink.words[done] }

    bytes.store_le64(at * 8, word)
  }

  Coded { form: :raw, bytes }
}

// Returns none if the bytes don't suit the form.
pub fn Coded.decode(self) -> Tile? {
  match @form {
    :blank => Tile.plain(:paper)
    :solid => Tile.plain(:ink)
    :runs => Tile.drawn(try runs.decode(@bytes))
    :raw if @bytes.size != raw_size => none
    :raw => Tile.drawn(Bitmap { words: @bytes.load_le64s(word => word) })
  }
}
