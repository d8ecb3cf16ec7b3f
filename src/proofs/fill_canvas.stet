// Applies the lemmas about pictures to a real canvas and work list, whichever page they began with.
part of fill

// Whether the fill that was asked of `first` is underway.
spec fn is_filling(first: Canvas, pen: Pen, start: Point, canvas: Canvas, work: WorkList) -> Bool {
  canvas.follows(first) and every page: Picture {
    job = job_for(first.layout, first.picture(page), pen, start)
    if canvas.began_as(page) and work.is_intact() {
      job.is_underway(canvas.picture(page), work.pending())
    }
  }
}

// Whether the job was underway before a step, and the disk has been true to `page` until after it.
spec fn Job.was_underway(
  self,
  page: Picture,
  was: Canvas,
  had: WorkList,
  canvas: Canvas,
  work: WorkList,
) -> Bool {
  canvas.began_as(page)
    and work.is_intact()
    and @layout == canvas.layout
    and @is_underway(was.picture(page), had.pending())
}

spec fn keeps_filling(
  color: Color,
  was: Canvas,
  had: WorkList,
  canvas: Canvas,
  work: WorkList,
) -> Bool {
  canvas.follows(was) and (had.is_intact() or not work.is_intact()) and every page: Picture {
    every job: Job {
      if job.color == color and job.was_underway(page, was, had, canvas, work) {
        job.is_underway(canvas.picture(page), work.pending())
      }
    }
  }
}

spec fn Visit.is_made(self, was: Canvas, canvas: Canvas) -> Bool {
  canvas.follows(was) and every page: Picture {
    if canvas.began_as(page) { @floods(was.picture(page), canvas.picture(page)) }
  }
}

spec fn paints(color: Color, spot: Spot, mask: Bitmap, was: Canvas, canvas: Canvas) -> Bool {
  canvas.follows(was) and every page: Picture {
    if canvas.began_as(page) {
      canvas.picture(page).is_painted(was.picture(page), spot, mask, color)
    }
  }
}

spec fn paints_whole_tile(
  color: Color,
  spot: Spot,
  painted: [Border; 4],
  was: Canvas,
  canvas: Canvas,
) -> Bool {
  if not canvas.layout.has(spot) { return false }

  whole = Bitmap.of(canvas.layout.extent(spot).patch())
  has_borders(painted, whole) and paints(color, spot, whole, was, canvas)
}

// Whether the tile had only this color.
spec fn was_plain(color: Color, spot: Spot, was: Canvas, canvas: Canvas) -> Bool {
  canvas.layout.has(spot) and every page: Picture {
    if canvas.began_as(page) {
      tile.shows_only(was.picture(page).ink(spot), canvas.layout.extent(spot), color)
    }
  }
}

proof fn has_flooded(visit: Visit, open: Bitmap, reached: Bitmap, was: Canvas, canvas: Canvas) {
  require flood.is_flood(reached, open, visit.seeds), has_borders(visit.painted, reached)
  require canvas.follows(was),
    every page: Picture {
      if canvas.began_as(page) {
        visit.paints(open, reached, was.picture(page), canvas.picture(page))
      }
    }

  claim visit.is_made(was, canvas)

  prove every page: Picture {
    if canvas.began_as(page) { visit.floods(was.picture(page), canvas.picture(page)) }
  } by {
    floods_a_tile(visit, open, reached, was.picture(page), canvas.picture(page))
  }
}

proof fn has_begun(
  visit: Visit,
  first: Canvas,
  pen: Pen,
  start: Point,
  canvas: Canvas,
  work: WorkList,
) {
  require visit.is_made(first, canvas), visit.layout == canvas.layout, visit.color == pen.color
  require every pixel: Pixel {
    visit.is_seed(pixel) == (pixel == Pixel.at(pen.layer, start))
  }

  require adds_exits([], work.pending(), visit.layout, visit.spot, visit.painted)
  claim every page: Picture {
    if canvas.began_as(page) {
      job_for(first.layout, first.picture(page), pen, start)
        .is_underway(canvas.picture(page), work.pending())
    }
  } by {
    job = job_for(first.layout, first.picture(page), pen, start)
    begins(job, visit, canvas.picture(page), work.pending())
  }
}

proof fn has_skipped(
  color: Color,
  crossing: Crossing,
  was: Canvas,
  had: WorkList,
  canvas: Canvas,
  work: WorkList,
) {
  require canvas.looks_like(was), was_plain(color, crossing.spot, was, canvas)
  require is_popped(crossing, had.pending(), work.pending()) or not work.is_intact()
  claim every page: Picture {
    every job: Job {
      if job.color == color and job.was_underway(page, was, had, canvas, work) {
        job.is_underway(canvas.picture(page), work.pending())
      }
    }
  } by {
    skips(job, canvas.picture(page), crossing, had.pending(), work.pending())
  }
}

proof fn has_crossed(
  visit: Visit,
  crossing: Crossing,
  exits: [Border; 4],
  rest: [Crossing],
  was: Canvas,
  had: WorkList,
  canvas: Canvas,
  work: WorkList,
) {
  require visit.layout == canvas.layout, visit.comes_by(crossing, exits)
  require is_popped(crossing, had.pending(), rest) or not work.is_intact()
  require adds_exits(rest, work.pending(), visit.layout, visit.spot, exits)
  require visit.is_made(was, canvas)
    or (was_plain(visit.color.opposite(), visit.spot, was, canvas)
      and paints_whole_tile(visit.color, visit.spot, visit.painted, was, canvas))
  claim every page: Picture {
    every job: Job {
      if job.color == visit.color and job.was_underway(page, was, had, canvas, work) {
        job.is_underway(canvas.picture(page), work.pending())
      }
    }
  } by {
    (before, after) = (was.picture(page), canvas.picture(page))
    if not visit.is_made(was, canvas) {
      has_a_seed(job, visit, before, crossing, had.pending())
      floods_a_plain_tile(visit, before, after)
    }

    crosses(job, visit, crossing, exits, before, after, had.pending(), rest, work.pending())
  }
}
