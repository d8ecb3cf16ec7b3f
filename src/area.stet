// The pixels that a fill has reached so far. It enters none of them twice, which is why it ends.
import ./bitmap { Bitmap }
import ./bucket { Bucket, Openness, both, openness_of }
import ./canvas { Canvas }
import ./geometry { Layout, Spot }

pub type Area {
  pub readonly bucket: Bucket,
  // This has ink at each pixel that was reached. There's none if the page itself shows them.
  marks: Canvas?,
}

// How many of a command's bytes of memory the area takes.
pub fn memory_share(bucket: Bucket, memory: Size) -> Size {
  if bucket.closes_its_path() { 0 } else { memory / 4 }
}

pub fn Area.new(take bucket: Bucket, folder: Path, layout: Layout, memory: Size) -> Area {
  if bucket.closes_its_path() { return Area { bucket, marks: none } }
  Area { bucket, marks: canvas.open_scratch(folder, layout, memory) }
}

pub inline fn Area.openness(edit self, edit canvas: Canvas, spot: Spot) -> Openness {
  edit marks = @marks else return @bucket.openness(edit canvas, spot)
  unreached = openness_of(marks.plain_color(spot), :ink)
  if unreached is :closed { return :closed }
  both(unreached, @bucket.openness(edit canvas, spot))
}

// Returns the tile's pixels that the fill may enter, and hasn't yet.
pub fn Area.open_pixels(edit self, edit canvas: Canvas, spot: Spot) -> Bitmap {
  var open = @bucket.open_pixels(edit canvas, spot)
  if edit @marks is some(marks) { _ = open.paint(marks.pixels(spot, :ink), :paper) }
  open
}

// Adds some pixels of a tile to the area, and paints them.
pub fn Area.add(edit self, edit canvas: Canvas, spot: Spot, pixels: Bitmap) {
  if edit @marks is some(marks) { marks.paint(spot, pixels, :ink) }
  @bucket.paint(edit canvas, spot, pixels)
}

pub inline fn Area.add_all(edit self, edit canvas: Canvas, spot: Spot) {
  if edit @marks is some(marks) { marks.paint_all(spot, :ink) }
  @bucket.paint_all(edit canvas, spot)
}
