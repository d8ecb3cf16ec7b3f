// What a fill paints with, and what stops it.
import ./bitmap { Bitmap }
import ./canvas { Canvas }
import ./draw { Pen }
import ./geometry { Color, Layer, Spot }
import ./tone { Tone }

pub data Bucket {
  pen: Pen,
  // Ink on these layers stops the fill. If there are none, the pen's color on its own layer does.
  lines: List<Layer> = [],
  tone: Tone? = none,
}

// Whether a fill may enter all of a tile's pixels or none, if that's known without a bitmap.
pub type Openness = open | closed | unknown

pub fn openness_of(plain_color: Color?, wall: Color) -> Openness {
  color = plain_color else return :unknown
  if color == wall { :closed } else { :open }
}

// A fill may enter only the pixels that both allow.
pub table both(a: Openness, b: Openness) -> Openness {
  :open   | :open   => :open
  :closed | _       => :closed
  _       | :closed => :closed
  _       | _       => :unknown
}

// Whether painting a pixel is enough to keep the fill from coming back to it.
pub fn Bucket.closes_its_path(self) -> Bool {
  @tone is none and (@lines.is_empty() or (@pen.color is :ink and @lines.has(@pen.layer)))
}

pub inline fn Bucket.openness(self, edit canvas: Canvas, spot: Spot) -> Openness {
  if @lines.is_empty() { return openness_of(canvas.plain_color(spot), @pen.color) }

  var openness = Openness.open
  for layer in @lines {
    openness = both(openness, openness_of(canvas.plain_color(Spot { ..spot, layer }), :ink))
  }

  openness
}

// Returns the tile's pixels that don't stop the fill.
pub fn Bucket.open_pixels(self, edit canvas: Canvas, spot: Spot) -> Bitmap {
  if @lines.is_empty() { return canvas.pixels(spot, @pen.color.opposite()) }

  var open = Bitmap.of(canvas.layout.extent(spot).patch())
  for layer in @lines {
    _ = open.paint(canvas.pixels(Spot { ..spot, layer }, :ink), :paper)
  }

  open
}

pub fn Bucket.paint(self, edit canvas: Canvas, spot: Spot, pixels: Bitmap) {
  tone = @tone else return canvas.paint(spot, pixels, @pen.color)
  canvas.paint(spot, tone.marked(spot, pixels), @pen.color)
}

pub inline fn Bucket.paint_all(self, edit canvas: Canvas, spot: Spot) {
  if @tone is none { return canvas.paint_all(spot, @pen.color) }
  @paint(edit canvas, spot, Bitmap.of(canvas.layout.extent(spot).patch()))
}
