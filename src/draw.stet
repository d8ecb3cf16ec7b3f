// Paints shapes on one layer.
import io
import ./bitmap { Bitmap }
import ./canvas { PageCanvas }
import ./geometry { Color, Coordinate, Layer, Outside, Patch, Point, Rectangle, Spot, tile_side }
import ./grid_file

pub data Pen { layer: Layer, color: Color }

pub fn rectangle(edit canvas: PageCanvas, pen: Pen, area: Rectangle) {
  canvas.layout.check_rectangle(pen.layer, area)
  right = area.x + area.width
  bottom = area.y + area.height
  for row in area.y / tile_side..bottom.ceil_div(tile_side) {
    for column in area.x / tile_side..right.ceil_div(tile_side) {
      spot = Spot { layer: pen.layer, column, row }
      patch = Patch {
        left: max(area.x - column * tile_side, 0),
        top: max(area.y - row * tile_side, 0),
        right: min(right - column * tile_side, tile_side),
        bottom: min(bottom - row * tile_side, tile_side),
      }

      if patch == canvas.layout.extent(spot).patch() {
        canvas.paint_all(spot, pen.color)
      } else {
        canvas.paint(spot, Bitmap.of(patch), pen.color)
      }
    }
  }
}

// Draws a line that is one pixel wide. It has the same pixels whichever end it starts from.
pub fn line(edit canvas: PageCanvas, pen: Pen, one_end: Point, other_end: Point) {
  canvas.layout.check_point(pen.layer, one_end)
  canvas.layout.check_point(pen.layer, other_end)
  is_in_order = (one_end.y, one_end.x) <= (other_end.y, other_end.x)
  (from, to) = if is_in_order { (one_end, other_end) } else { (other_end, one_end) }
  steps = max((to.x - from.x).abs(), (to.y - from.y).abs())
  for step in 0..=steps {
    point = Point { x: along(from.x, to.x, step, steps), y: along(from.y, to.y, step, steps) }
    canvas.paint_word_at(pen.layer, point, u64(1) << (point.x % 64), pen.color)
  }
}

// Returns the coordinate that is nearest to `step / steps` of the way between the two.
fn along(from: Coordinate, to: Coordinate, step: Coordinate, steps: Coordinate) -> Coordinate {
  require step <= steps
  claim min(from, to) <= result <= max(from, to)

  if steps == 0 { return from }
  distance = ((to - from).abs() * step + steps / 2) / steps
  if from <= to { from + distance } else { from - distance }
}

// Paints each # of a grid like those that are exported. A . leaves its pixel as it is.
pub fn grid(edit canvas: PageCanvas, pen: Pen, corner: Point, file: io.File) {
  layout = canvas.layout
  layout.check_point(pen.layer, corner)
  _ = grid_file.each_piece(file, piece => {
    (x, y) = (corner.x + piece.column, corner.y + piece.row)
    if y >= layout.height or x + piece.pixels.size > layout.width {
      fail Outside.page(layout.width, layout.height)
    }

    grid_row(edit canvas, pen, Point { x, y }, piece.pixels)
  })
}

fn grid_row(edit canvas: PageCanvas, pen: Pen, start: Point, row: [u8]) {
  proved require pen.layer <= canvas.layout.layers
  proved require start.x + row.size <= canvas.layout.width and start.y < canvas.layout.height
  claim canvas.layout == old canvas.layout

  var mask = u64(0)
  for at, pixel in row {
    invariant at == row.size or every k in (start.x + at) % 64..64 { not has_bit(mask, k) }

    x = start.x + at
    mask |= u64(Int(pixel == '#')) << (x % 64)
    if mask != 0 and (x % 64 == 63 or at == row.size - 1) {
      canvas.paint_word_at(pen.layer, Point { ..start, x }, mask, pen.color)
      mask = 0
    }
  }
}
