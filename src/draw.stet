// Paints shapes on one layer.
import ./bitmap { Bitmap }
import ./canvas { Canvas }
import ./geometry { Color, Layer, Patch, Rectangle, Spot, tile_side }

pub data Pen { layer: Layer, color: Color }

pub fn rectangle(edit canvas: Canvas, pen: Pen, area: Rectangle) {
  canvas.layout.check_rectangle(pen.layer, area)
  right = area.x + area.width
  bottom = area.y + area.height
  for row in area.y / tile_side..bottom.ceil_div(tile_side) {
    for column in area.x / tile_side..right.ceil_div(tile_side) {
      spot = Spot { layer: pen.layer, column, row }
      patch = Patch {
        left: max(area.x - column * tile_side, 0),
        top: max(area.y - row * tile_side, 0),
        right: min(right - column * tile_side, tile_side),
        bottom: min(bottom - row * tile_side, tile_side),
      }

      if patch == canvas.layout.extent(spot).patch() {
        canvas.paint_all(spot, pen.color)
      } else {
        canvas.paint(spot, Bitmap.of(patch), pen.color)
      }
    }
  }
}
