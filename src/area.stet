// The pixels that a fill has reached so far. It enters none of them twice, which is why it ends.
import ./bitmap { Bitmap, is_in }
import ./bucket { Bucket, Openness, both, openness_of }
import ./canvas { Canvas, PageCanvas }
import ./geometry { Layout, Spot }
import ./picture { Picture, Pixel }
import ./scratch { Scratch }
import ./tile { fits }

pub type Area {
  pub readonly bucket: Bucket,
  // This has ink at each pixel that was reached. There's none if the page itself shows them.
  marks: Canvas<Scratch>?,
  pub readonly reached: ProofOnly<Picture> = proof_only(Picture.blank()),
}

// Whether each tile of marks was loaded as it had last been saved. This is all that the proofs
// suppose of the scratch file.
pub spec fn Area.is_intact(self) -> Bool {
  if @marks is some(marks) { marks.began_as(Picture.blank()) } else { true }
}

pub spec fn Area.suits(self, layout: Layout) -> Bool {
  if @marks is some(marks) { marks.layout == layout } else { @bucket.closes_its_path() }
}

pub spec fn Area.is_new(self, layout: Layout) -> Bool {
  @suits(layout) and every pixel: Pixel { not @reached.has(pixel) and not @marked().has(pixel) }
}

// Whether it's a later state of the same area.
pub spec fn Area.follows(self, earlier: Area) -> Bool {
  identical(@bucket, earlier.bucket)
    and @marks?.layout == earlier.marks?.layout
    and (earlier.is_intact() or not @is_intact())
}

// Whether it's a later state, in which nothing more has been reached.
pub spec fn Area.looks_like(self, earlier: Area) -> Bool {
  @follows(earlier)
    and identical(@reached, earlier.reached)
    and identical(@marked(), earlier.marked())
}

spec fn Area.marked(self) -> Picture {
  if @marks is some(marks) { marks.picture(Picture.blank()) } else { @reached }
}

// Whether `now` is `before` with the bucket used on just the reached pixels, which the marks show.
pub spec fn Area.explains(self, before: Picture, now: Picture) -> Bool {
  every pixel: Pixel {
    @marked().has(pixel) == @reached.has(pixel)
      and if @reached.has(pixel) {
        pixel.spot.layer == @bucket.pen.layer
          and now.has(pixel) == @bucket.leaves_ink(before, pixel)
      } else {
        now.has(pixel) == before.has(pixel)
      }
  }
}

// The same for a canvas, if the disk has been true to `page` and to the marks.
pub spec fn Area.is_in_step(self, before: Picture, canvas: PageCanvas, page: Picture) -> Bool {
  @is_intact() and canvas.began_as(page) and @explains(before, canvas.picture(page))
}

// Whether the fill may enter this pixel of the page as it was before, and hasn't yet.
pub spec fn Area.is_open(self, before: Picture, pixel: Pixel) -> Bool {
  @bucket.may_enter(before, pixel) and not @reached.has(pixel)
}

pub spec fn Area.has_openness(self, canvas: PageCanvas, spot: Spot, openness: Openness) -> Bool {
  every page: Picture {
    every before: Picture {
      if @is_in_step(before, canvas, page) and spot.layer == @bucket.pen.layer {
        every pixel: Pixel {
          if pixel.spot == spot and pixel.is_on(canvas.layout) {
            openness.allows(@is_open(before, pixel))
          }
        }
      }
    }
  }
}

pub spec fn Area.has_open_pixels(self, canvas: PageCanvas, spot: Spot, open: Bitmap) -> Bool {
  every page: Picture {
    every before: Picture {
      if @is_in_step(before, canvas, page) and spot.layer == @bucket.pen.layer {
        every pixel: Pixel {
          if pixel.spot == spot {
            is_in(open, pixel.x, pixel.y)
              == (pixel.is_on(canvas.layout) and @is_open(before, pixel))
          }
        }
      }
    }
  }
}

// Whether just these pixels of one tile have been added since, and painted.
pub spec fn Area.has_added(
  self,
  earlier: Area,
  spot: Spot,
  pixels: Bitmap,
  was: PageCanvas,
  canvas: PageCanvas,
) -> Bool {
  @reached.is_painted(earlier.reached, spot, pixels, :ink) and every page: Picture {
    every before: Picture {
      if @is_intact()
          and canvas.began_as(page)
          and spot.layer == @bucket.pen.layer
          and earlier.explains(before, was.picture(page)) {
        @explains(before, canvas.picture(page))
      }
    }
  }
}

// A fill's own paint never alters its area, since it lies only on pixels that have been reached.
proof fn sees_through_paint(area: Area, canvas: PageCanvas) {
  require area.suits(canvas.layout)
  claim every page: Picture {
    every before: Picture {
      every pixel: Pixel {
        if area.is_in_step(before, canvas, page) and pixel.spot.layer == area.bucket.pen.layer {
          area.is_open(before, pixel)
            == (area.bucket.may_enter(canvas.picture(page), pixel)
              and (area.marks is none or not area.marked().has(pixel)))
        }
      }
    }
  }
}

pub fn Area.new(take bucket: Bucket, folder: Path, layout: Layout, memory: Size) -> Area {
  claim if succeeds {
    identical(result.bucket, old bucket) and result.is_new(layout)
  }

  if bucket.closes_its_path() { return Area { bucket, marks: none } }
  Area { bucket, marks: canvas.open_scratch(folder, layout, memory) }
}

pub inline fn Area.openness(edit self, edit canvas: PageCanvas, spot: Spot) -> Openness {
  proved require @suits(canvas.layout)
  claim @looks_like(old self) and canvas.looks_like(old canvas)
  claim if succeeds { @has_openness(canvas, spot, result) }

  proof sees_through_paint(self, canvas)
  edit marks = @marks else return @bucket.openness(edit canvas, spot)
  unreached = openness_of(marks.plain_color(spot), :ink)
  if unreached is :closed { return :closed }
  both(unreached, @bucket.openness(edit canvas, spot))
}

// Returns the tile's pixels that the fill may enter, and hasn't yet.
pub fn Area.open_pixels(edit self, edit canvas: PageCanvas, spot: Spot) -> Bitmap {
  proved require @suits(canvas.layout)
  claim @looks_like(old self) and canvas.looks_like(old canvas)
  claim if succeeds {
    canvas.layout.has(spot) and fits(result, canvas.layout.extent(spot))
  }

  claim if succeeds { @has_open_pixels(canvas, spot, result) }

  proof sees_through_paint(self, canvas)
  var open = @bucket.open_pixels(edit canvas, spot)
  if edit @marks is some(marks) { _ = open.paint(marks.pixels(spot, :ink), :paper) }
  open
}

// Adds some pixels of a tile to the area, and paints them.
pub fn Area.add(edit self, edit canvas: PageCanvas, spot: Spot, pixels: Bitmap) {
  proved require @suits(canvas.layout)
  proved require canvas.layout.has(spot) and fits(pixels, canvas.layout.extent(spot))
  claim @follows(old self) and canvas.follows(old canvas)
  claim if succeeds { @has_added(old self, spot, pixels, old canvas, canvas) }

  @reached = proof_only(@reached.with_ink(spot, pixels))
  if edit @marks is some(marks) { marks.paint(spot, pixels, :ink) }
  @bucket.paint(edit canvas, spot, pixels)
}

pub inline fn Area.add_all(edit self, edit canvas: PageCanvas, spot: Spot) {
  proved require @suits(canvas.layout) and canvas.layout.has(spot)
  spec whole = Bitmap.of((old canvas.layout).extent(spot).patch())
  claim @follows(old self) and canvas.follows(old canvas)
  claim if succeeds { @has_added(old self, spot, whole, old canvas, canvas) }

  @reached = proof_only(@reached.with_ink(spot, whole))
  if edit @marks is some(marks) { marks.paint_all(spot, :ink) }
  @bucket.paint_all(edit canvas, spot)
}
