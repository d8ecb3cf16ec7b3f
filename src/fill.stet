// A flood fill over a whole layer. It works on one tile at a time, and leaves each place where it
// comes up to another tile on the work list. A tile may be entered many times.
part proofs/fill, proofs/fill_tile, proofs/fill_canvas

import ./area { Area }
import ./bitmap { Bitmap, is_in }
import ./border { Border, Side }
import ./bucket { Bucket }
import ./canvas { PageCanvas }
import ./flood
import ./geometry { Layout, Point, Spot, TileIndex, tile_side }
import ./picture { Picture, Pixel }
import ./shares
import ./work_list { Crossing, WorkList }

// A fill that has been asked for. What it should do is defined here without regard to tiles.
spec data Job { layout: Layout, before: Picture, bucket: Bucket, start: Pixel }

spec fn Job.is_open(self, pixel: Pixel) -> Bool {
  pixel.is_on(@layout)
    and pixel.spot.layer == @bucket.pen.layer
    and @bucket.may_enter(@before, pixel)
}

// Whether the region has each open pixel that is the start, or touches one of its own.
spec fn Job.is_enclosed_by(self, region: Picture) -> Bool {
  (region.has(@start) or not @is_open(@start)) and every from: Pixel {
    every to: Pixel {
      if region.has(from) and from.touches(to) and @is_open(to) { region.has(to) }
    }
  }
}

// A pixel is connected to the start if no such region can leave it out.
spec fn Job.is_connected(self, pixel: Pixel) -> Bool {
  opaque
  @is_open(pixel) and every region: Picture { region.has(pixel) or not @is_enclosed_by(region) }
}

// Whether the bucket was used on each connected pixel, and no other has changed.
spec fn Job.is_done(self, now: Picture) -> Bool {
  every pixel: Pixel {
    now.has(pixel)
      == if @is_connected(pixel) { @bucket.leaves_ink(@before, pixel) } else { @before.has(pixel) }
  }
}

spec fn job_for(layout: Layout, before: Picture, bucket: Bucket, start: Point) -> Job {
  Job { layout, before, bucket, start: Pixel.at(bucket.pen.layer, start) }
}

// Fills from `start` as one step of the page in `folder`, and returns how many pixels changed.
pub fn run(folder: Path, memory: Size, bucket: Bucket, start: Point) -> Int {
  share = shares.of_fill(memory, has_marks: not bucket.closes_its_path())
  canvas.change(folder, share.page, (edit page) => {
    var work = WorkList.new(folder, share.work_list)
    var area = Area.new(bucket, folder, page.layout, share.marks)
    fill(edit page, edit area, start, edit work)
  })
}

// Paints the pixels that can be reached from `start` by steps up, down, left and right, without
// meeting one that stops the area's bucket.
fn fill(edit canvas: PageCanvas, edit area: Area, start: Point, edit work: WorkList) {
  proved require work.pending().is_empty() and area.is_new(canvas.layout)

  // Of all the pixels on all the layers, just the connected ones that the tone marks are painted.
  // - It supposes that tiles, marks and crossings that went to disk came back as they were saved.
  claim every page: Picture {
    job = job_for(old canvas.layout, (old canvas).picture(page), old area.bucket, start)
    if succeeds and canvas.began_as(page) and area.is_intact() and work.is_intact() {
      job.is_done(canvas.picture(page))
    }
  }

  canvas.layout.check_point(area.bucket.pen.layer, start)
  for layer in area.bucket.lines { canvas.layout.check_point(layer, start) }
  begin(edit canvas, edit area, start, edit work)
  loop {
    invariant stage(canvas, area, work).is_filling(old stage(canvas, area, work), start)

    if not take_crossing(edit canvas, edit area, edit work) { break }
  }

  proof has_ended(old stage(canvas, area, work), start, stage(canvas, area, work))
}

fn begin(edit canvas: PageCanvas, edit area: Area, start: Point, edit work: WorkList) {
  proved require work.pending().is_empty() and area.is_new(canvas.layout)
  claim if succeeds {
    stage(canvas, area, work).is_filling(old stage(canvas, area, work), start)
  }

  var seeds = Bitmap.empty()
  seeds.add(start.x % tile_side, start.y % tile_side)
  spot = start.spot(area.bucket.pen.layer)
  borders = fill_tile(edit canvas, edit area, spot, seeds)
  leave_tile(edit work, canvas.layout, spot, borders)

  spec visit = Visit { spot, seeds, borders }
  proof has_begun(visit, start, old stage(canvas, area, work), stage(canvas, area, work))
}

// Carries the fill over one crossing from the work list. Returns false if there was none.
fn take_crossing(edit canvas: PageCanvas, edit area: Area, edit work: WorkList) -> Bool {
  proved require area.suits(canvas.layout)
  claim if succeeds {
    stage(canvas, area, work).keeps_filling(old stage(canvas, area, work))
  }

  claim if succeeds and work.is_intact() { result or work.pending().is_empty() }

  crossing = work.pop() else return false
  Crossing { spot, side, pixels } = crossing
  openness = area.openness(edit canvas, spot)
  if openness is :closed {
    proof has_skipped(crossing, old stage(canvas, area, work), stage(canvas, area, work))
    return true
  }

  spec popped = stage(canvas, area, work)
  borders = if openness is :unknown {
    fill_tile(edit canvas, edit area, spot, pixels.to_bitmap(side))
  } else {
    fill_plain_tile(edit canvas, edit area, spot)
  }

  // There's no need to go back to the pixels that the fill came from.
  var exits = copy borders
  exits[Int(side)] = borders[Int(side)].without(pixels)
  leave_tile(edit work, canvas.layout, spot, exits)

  spec visit = Visit { spot, seeds: pixels.to_bitmap(side), borders }
  proof has_crossed(
    visit,
    crossing,
    exits,
    old stage(canvas, area, work),
    popped,
    stage(canvas, area, work),
  )
  true
}

// Fills within one tile, and returns the pixels that it reached along each side.
fn fill_tile(edit canvas: PageCanvas, edit area: Area, spot: Spot, seeds: Bitmap) -> [Border; 4] {
  proved require area.suits(canvas.layout)
  claim if succeeds {
    visit = Visit { spot, seeds, borders: result }
    visit.is_made(old canvas, old area, canvas, area)
  }

  open = area.open_pixels(edit canvas, spot)
  reached = flood.connected(open, seeds)
  spec was = canvas
  spec earlier = area
  area.add(edit canvas, spot, reached)
  borders = for_each_side(side => Border.of(reached, side))

  spec visit = Visit { spot, seeds, borders }
  proof has_flooded(visit, open, reached, was, earlier, canvas, area)
  borders
}

// The same for a tile that is all open, where any seed would reach every pixel.
inline fn fill_plain_tile(edit canvas: PageCanvas, edit area: Area, spot: Spot) -> [Border; 4] {
  proved require area.suits(canvas.layout)
  claim canvas.follows(old canvas) and area.follows(old area)
  claim if succeeds {
    takes_whole_tile(spot, result, old canvas, old area, canvas, area)
  }

  extent = canvas.layout.extent(spot)
  area.add_all(edit canvas, spot)
  for_each_side(side => Border.whole(extent, side))
}

inline fn for_each_side(border_on: fn(Side) -> Border) -> [Border; 4] {
  [border_on(:left), border_on(:right), border_on(:top), border_on(:bottom)]
}

fn leave_tile(edit work: WorkList, layout: Layout, spot: Spot, borders: [Border; 4]) {
  claim work.is_intact() == (old work).is_intact()
  claim if succeeds {
    adds_exits((old work).pending(), work.pending(), layout, spot, borders)
  }

  for done, side in Side.all {
    invariant every crossing: Crossing {
      work.pending().has(crossing)
        == ((old work).pending().has(crossing)
          or (is_exit(crossing, layout, spot, borders)
            and Int(border.opposite(crossing.side)) < done))
    }

    pixels = borders[Int(side)]
    if pixels.is_empty() { continue }
    next = border.neighbor(layout, spot, side) else continue
    work.push(Crossing { spot: next, side: border.opposite(side), pixels })
  }
}
