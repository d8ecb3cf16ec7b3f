// What a fill paints with, and what stops it.
import ./bitmap { Bitmap, is_in }
import ./canvas { PageCanvas }
import ./draw { Pen }
import ./geometry { Color, Layer, Spot }
import ./picture { Picture, Pixel }
import ./tile { fits }
import ./tone { Tone }

pub data Bucket {
  pen: Pen,
  // Ink on these layers stops the fill. If there are none, the pen's color on its own layer does.
  lines: List<Layer> = [],
  tone: Tone? = none,
}

pub spec fn Bucket.may_enter(self, page: Picture, pixel: Pixel) -> Bool {
  if @lines.is_empty() {
    page.has(pixel) != (@pen.color is :ink)
  } else {
    is_paper_on(@lines, page, pixel)
  }
}

spec fn is_paper_on(layers: [Layer], page: Picture, pixel: Pixel) -> Bool {
  every layer in layers { not page.has(pixel.on_layer(layer)) }
}

// Whether a pixel of the fill's area has ink afterward.
pub spec fn Bucket.leaves_ink(self, before: Picture, pixel: Pixel) -> Bool {
  if @tone is some(tone) and not tone.marks(pixel.page_x(), pixel.page_y()) {
    before.has(pixel)
  } else {
    @pen.color is :ink
  }
}

// Whether it was used on just these pixels of one tile.
pub spec fn Bucket.was_poured(
  self,
  spot: Spot,
  pixels: Bitmap,
  was: PageCanvas,
  canvas: PageCanvas,
) -> Bool {
  every page: Picture {
    if canvas.began_as(page) {
      every pixel: Pixel {
        canvas.picture(page).has(pixel)
          == if pixel.spot == spot and is_in(pixels, pixel.x, pixel.y) {
            @leaves_ink(was.picture(page), pixel)
          } else {
            was.picture(page).has(pixel)
          }
      }
    }
  }
}

// Whether a fill may enter all of a tile's pixels or none, if that's known without a bitmap.
pub type Openness = open | closed | unknown

pub spec fn Openness.allows(self, is_open: Bool) -> Bool {
  self is :unknown or is_open == (self is :open)
}

pub fn openness_of(plain_color: Color?, wall: Color) -> Openness {
  color = plain_color else return :unknown
  if color == wall { :closed } else { :open }
}

// A fill may enter only the pixels that both allow.
pub table both(a: Openness, b: Openness) -> Openness {
  :open   | :open   => :open
  :closed | _       => :closed
  _       | :closed => :closed
  _       | _       => :unknown
}

// Whether painting a pixel is enough to keep the fill from coming back to it.
pub fn Bucket.closes_its_path(self) -> Bool {
  @tone is none and (@lines.is_empty() or (@pen.color is :ink and @lines.has(@pen.layer)))
}

pub inline fn Bucket.openness(self, edit canvas: PageCanvas, spot: Spot) -> Openness {
  claim canvas.looks_like(old canvas)
  claim every page: Picture {
    every pixel: Pixel {
      if succeeds and canvas.began_as(page) and pixel.spot == spot and pixel.is_on(canvas.layout) {
        result.allows(@may_enter(canvas.picture(page), pixel))
      }
    }
  }

  if @lines.is_empty() { return openness_of(canvas.plain_color(spot), @pen.color) }

  var openness = Openness.open
  for done, layer in @lines {
    invariant every page: Picture {
      every pixel: Pixel {
        if canvas.began_as(page) and pixel.spot == spot and pixel.is_on(canvas.layout) {
          openness.allows(is_paper_on(@lines[..done], canvas.picture(page), pixel))
        }
      }
    }

    openness = both(openness, openness_of(canvas.plain_color(Spot { ..spot, layer }), :ink))
  }

  openness
}

// Returns the tile's pixels that don't stop the fill.
pub fn Bucket.open_pixels(self, edit canvas: PageCanvas, spot: Spot) -> Bitmap {
  claim canvas.looks_like(old canvas)
  claim if succeeds {
    canvas.layout.has(spot) and fits(result, canvas.layout.extent(spot))
  }

  claim every page: Picture {
    every pixel: Pixel {
      if succeeds and canvas.began_as(page) and pixel.spot == spot and pixel.is_on(canvas.layout) {
        is_in(result, pixel.x, pixel.y) == @may_enter(canvas.picture(page), pixel)
      }
    }
  }

  if @lines.is_empty() { return canvas.pixels(spot, @pen.color.opposite()) }

  var open = Bitmap.of(canvas.layout.extent(spot).patch())
  for done, layer in @lines {
    invariant every page: Picture {
      every pixel: Pixel {
        if canvas.began_as(page) and pixel.spot == spot and pixel.is_on(canvas.layout) {
          is_in(open, pixel.x, pixel.y) == is_paper_on(@lines[..done], canvas.picture(page), pixel)
        }
      }
    }

    _ = open.paint(canvas.pixels(Spot { ..spot, layer }, :ink), :paper)
  }

  open
}

pub fn Bucket.paint(self, edit canvas: PageCanvas, spot: Spot, pixels: Bitmap) {
  proved require canvas.layout.has(spot) and fits(pixels, canvas.layout.extent(spot))
  claim canvas.follows(old canvas)
  claim if succeeds { @was_poured(spot, pixels, old canvas, canvas) }

  tone = @tone else return canvas.paint(spot, pixels, @pen.color)
  canvas.paint(spot, tone.marked(spot, pixels), @pen.color)
}

pub inline fn Bucket.paint_all(self, edit canvas: PageCanvas, spot: Spot) {
  claim canvas.follows(old canvas)
  claim if succeeds {
    @was_poured(spot, Bitmap.of(canvas.layout.extent(spot).patch()), old canvas, canvas)
  }

  if @tone is none { return canvas.paint_all(spot, @pen.color) }
  @paint(edit canvas, spot, Bitmap.of(canvas.layout.extent(spot).patch()))
}
