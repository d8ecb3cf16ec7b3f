// A flood fill over a whole layer. It works on one tile at a time, and leaves each place where it
// comes up to another tile on the work list. A tile may be entered many times.
import ./bitmap { Bitmap }
import ./border { Border, Side }
import ./canvas { Canvas }
import ./draw { Pen }
import ./flood
import ./geometry { Layout, Point, Spot, tile_side }
import ./work_list { Crossing, WorkList }

// Paints the pixels that can be reached from `start` by steps up, down, left and right, without
// meeting one that has the pen's color already.
pub fn fill(edit canvas: Canvas, pen: Pen, start: Point, take work: WorkList) {
  layout = canvas.layout
  layout.check_point(pen.layer, start)

  var seed = Bitmap.empty()
  seed.add(start.x % tile_side, start.y % tile_side)
  spot = start.spot(pen.layer)
  leave_tile(edit work, layout, spot, fill_tile(edit canvas, pen, spot, seed))

  while work.pop() is some(crossing) {
    plain_color = canvas.plain_color(crossing.spot)
    if plain_color == pen.color { continue }

    var painted = [Border.full(); 4]
    if plain_color is none {
      painted = fill_tile(edit canvas, pen, crossing.spot, crossing.pixels.to_bitmap(crossing.side))
    } else {
      canvas.paint_all(crossing.spot, pen.color)
      for side in Side.all {
        painted[Int(side)] = Border.whole(layout.extent(crossing.spot), side)
      }
    }

    // There's no need to go back to the pixels that the fill came from.
    edit entrance = painted[Int(crossing.side)]
    entrance = entrance.without(crossing.pixels)
    leave_tile(edit work, layout, crossing.spot, painted)
  }
}

// Fills within one tile, and returns the pixels that it painted along each side.
fn fill_tile(edit canvas: Canvas, pen: Pen, spot: Spot, seeds: Bitmap) -> [Border; 4] {
  reached = flood.connected(canvas.pixels(spot, pen.color.opposite()), seeds)
  canvas.paint(spot, reached, pen.color)
  var painted = [Border.full(); 4]
  for side in Side.all { painted[Int(side)] = Border.of(reached, side) }
  painted
}

fn leave_tile(edit work: WorkList, layout: Layout, spot: Spot, painted: [Border; 4]) {
  for side in Side.all {
    pixels = painted[Int(side)]
    if pixels.is_empty() { continue }
    next = border.neighbor(layout, spot, side) else continue
    work.push(Crossing { spot: next, side: border.opposite(side), pixels })
  }
}
