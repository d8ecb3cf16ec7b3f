// Applies the lemmas about pictures to a real canvas and work list, whichever page they began with.
part of fill

// All that a fill works on, at one moment.
spec data Stage { canvas: PageCanvas, area: Area, work: WorkList }

spec fn stage(canvas: PageCanvas, area: Area, work: WorkList) -> Stage {
  Stage { canvas, area, work }
}

// Whether the disk has given back all that was saved on it, and otherwise held `page`.
spec fn Stage.began_as(self, page: Picture) -> Bool {
  @canvas.began_as(page) and @area.is_intact() and @work.is_intact()
}

spec fn Stage.follows(self, was: Stage) -> Bool {
  @canvas.follows(was.canvas)
    and @area.follows(was.area)
    and (was.work.is_intact() or not @work.is_intact())
}

spec fn Job.is_for(self, canvas: PageCanvas, area: Area) -> Bool {
  @layout == canvas.layout and identical(@bucket, area.bucket)
}

spec fn Stage.is_doing(self, job: Job, page: Picture) -> Bool {
  job.is_for(@canvas, @area)
    and @area.explains(job.before, @canvas.picture(page))
    and job.is_underway(@area.reached, @work.pending())
}

// Whether the fill that was asked for at the first stage is underway.
spec fn Stage.is_filling(self, first: Stage, start: Point) -> Bool {
  @follows(first) and every page: Picture {
    job = job_for(first.canvas.layout, first.canvas.picture(page), first.area.bucket, start)
    if @began_as(page) { @is_doing(job, page) }
  }
}

spec fn Stage.keeps_filling(self, was: Stage) -> Bool {
  @follows(was) and every page: Picture {
    every job: Job {
      if @began_as(page) and was.is_doing(job, page) { @is_doing(job, page) }
    }
  }
}

spec fn Visit.is_made(
  self,
  was: PageCanvas,
  earlier: Area,
  canvas: PageCanvas,
  area: Area,
) -> Bool {
  canvas.follows(was) and area.follows(earlier) and every page: Picture {
    every job: Job {
      if @is_due(job, page, was, earlier) and canvas.began_as(page) and area.is_intact() {
        @floods(job, earlier.reached, area.reached)
          and area.explains(job.before, canvas.picture(page))
      }
    }
  }
}

spec fn Visit.is_due(self, job: Job, page: Picture, canvas: PageCanvas, area: Area) -> Bool {
  job.is_for(canvas, area)
    and @spot.layer == job.bucket.pen.layer
    and area.explains(job.before, canvas.picture(page))
}

spec fn takes_whole_tile(
  spot: Spot,
  borders: [Border; 4],
  was: PageCanvas,
  earlier: Area,
  canvas: PageCanvas,
  area: Area,
) -> Bool {
  if not canvas.layout.has(spot) { return false }

  whole = Bitmap.of(canvas.layout.extent(spot).patch())
  has_borders(borders, whole) and area.has_added(earlier, spot, whole, was, canvas)
}

proof fn has_flooded(
  visit: Visit,
  open: Bitmap,
  reached: Bitmap,
  was: PageCanvas,
  earlier: Area,
  canvas: PageCanvas,
  area: Area,
) {
  require flood.is_flood(reached, open, visit.seeds), has_borders(visit.borders, reached)
  require canvas.follows(was), area.follows(earlier)
  require earlier.has_open_pixels(was, visit.spot, open)
  require area.has_added(earlier, visit.spot, reached, was, canvas)
  claim visit.is_made(was, earlier, canvas, area)

  prove every page: Picture {
    every job: Job {
      if visit.is_due(job, page, was, earlier) and canvas.began_as(page) and area.is_intact() {
        visit.floods(job, earlier.reached, area.reached)
      }
    }
  } by {
    floods_a_tile(job, visit, open, reached, earlier.reached, area.reached)
  }
}

proof fn has_begun(visit: Visit, start: Point, first: Stage, now: Stage) {
  require first.area.is_new(first.canvas.layout), now.follows(first)
  require visit.is_made(first.canvas, first.area, now.canvas, now.area)
  require visit.spot.layer == first.area.bucket.pen.layer
  require every pixel: Pixel {
    visit.is_seed(pixel) == (pixel == Pixel.at(first.area.bucket.pen.layer, start))
  }

  require adds_exits([], now.work.pending(), now.canvas.layout, visit.spot, visit.borders)
  claim every page: Picture {
    if now.began_as(page) {
      now.is_doing(
        job_for(first.canvas.layout, first.canvas.picture(page), first.area.bucket, start),
        page,
      )
    }
  } by {
    job = job_for(first.canvas.layout, first.canvas.picture(page), first.area.bucket, start)
    prove visit.is_due(job, page, first.canvas, first.area)
    begins(job, visit, first.area.reached, now.area.reached, now.work.pending())
  }
}

proof fn has_skipped(crossing: Crossing, was: Stage, now: Stage) {
  require now.canvas.looks_like(was.canvas), now.area.looks_like(was.area)
  require now.area.has_openness(now.canvas, crossing.spot, :closed)
  require is_popped(crossing, was.work.pending(), now.work.pending()) or not now.work.is_intact()
  claim every page: Picture {
    every job: Job {
      if now.began_as(page) and was.is_doing(job, page) { now.is_doing(job, page) }
    }
  } by {
    skips(job, now.area.reached, crossing, was.work.pending(), now.work.pending())
  }
}

// At the stage `popped`, the crossing had been taken and its tile looked at.
proof fn has_crossed(
  visit: Visit,
  crossing: Crossing,
  exits: [Border; 4],
  was: Stage,
  popped: Stage,
  now: Stage,
) {
  require visit.comes_by(crossing, exits), now.follows(popped)
  require popped.canvas.looks_like(was.canvas), popped.area.looks_like(was.area)
  require is_popped(crossing, was.work.pending(), popped.work.pending()) or not now.work.is_intact()
  require adds_exits(
    popped.work.pending(),
    now.work.pending(),
    now.canvas.layout,
    visit.spot,
    exits,
  )
  require visit.is_made(popped.canvas, popped.area, now.canvas, now.area)
    or (popped.area.has_openness(popped.canvas, visit.spot, :open)
      and takes_whole_tile(
        visit.spot, visit.borders, popped.canvas, popped.area, now.canvas, now.area,
      ))
  claim every page: Picture {
    every job: Job {
      if now.began_as(page) and was.is_doing(job, page) { now.is_doing(job, page) }
    }
  } by {
    before: Picture = popped.area.reached
    after: Picture = now.area.reached
    has_a_seed(job, visit, before, crossing, was.work.pending())
    prove visit.is_due(job, page, popped.canvas, popped.area)
    if not visit.is_made(popped.canvas, popped.area, now.canvas, now.area) {
      floods_a_plain_tile(job, visit, before, after)
    }

    crosses(
      job,
      visit,
      crossing,
      exits,
      before,
      after,
      was.work.pending(),
      popped.work.pending(),
      now.work.pending(),
    )
  }
}

// With no crossing left, what was reached encloses the start, and so has every connected pixel.
proof fn has_ended(first: Stage, start: Point, now: Stage) {
  require now.is_filling(first, start), now.work.pending().is_empty() or not now.work.is_intact()
  claim every page: Picture {
    if now.began_as(page) {
      job_for(first.canvas.layout, first.canvas.picture(page), first.area.bucket, start)
        .is_done(now.canvas.picture(page))
    }
  } by {
    job = job_for(first.canvas.layout, first.canvas.picture(page), first.area.bucket, start)
    ends(job, now.area.reached, now.work.pending())
  }
}
