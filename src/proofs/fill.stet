// Why flooding one tile at a time fills exactly the connected pixels of the whole page.
// The pictures here and in fill_tile.stet have ink at the pixels that the fill has reached.
part of fill

// What holds between two tiles: nothing wrong has been reached, and wherever the fill has yet to
// spread, a crossing leads there.
spec fn Job.is_underway(self, now: Picture, pending: [Crossing]) -> Bool {
  opaque
  @is_sound(now)
    and (now.has(@start) or not @is_open(@start))
    and (every crossing: Crossing { @is_earned(now, crossing) or not pending.has(crossing) })
    and every from: Pixel {
      every to: Pixel { is_awaited(pending, to) or not @is_frontier(now, from, to) }
    }
}

spec fn Job.is_sound(self, now: Picture) -> Bool {
  every pixel: Pixel {
    if now.has(pixel) { @is_open(pixel) and @is_connected(pixel) }
  }
}

spec fn Job.is_frontier(self, now: Picture, from: Pixel, to: Pixel) -> Bool {
  now.has(from) and from.touches(to) and @is_open(to) and not now.has(to)
}

// Whether it leads somewhere, and only to pixels of the page that have a reached one behind them.
spec fn Job.is_earned(self, now: Picture, crossing: Crossing) -> Bool {
  opaque
  not crossing.pixels.is_empty() and every to: Pixel {
    if leads_to(crossing, to) {
      to.is_on(@layout) and beyond(to, crossing.side) is some(from) and now.has(from)
    }
  }
}

spec fn leads_to(crossing: Crossing, pixel: Pixel) -> Bool {
  pixel.spot == crossing.spot and crossing.pixels.covers(crossing.side, pixel.x, pixel.y)
}

spec fn is_awaited(pending: [Crossing], pixel: Pixel) -> Bool {
  any crossing: Crossing { pending.has(crossing) and leads_to(crossing, pixel) }
}

// For a pixel on this side of its tile, the one that it touches in the next tile.
spec fn beyond(pixel: Pixel, side: Side) -> Pixel? {
  column = try TileIndex.of(pixel.spot.column + side.column_step)
  row = try TileIndex.of(pixel.spot.row + side.row_step)
  spot = Spot { ..pixel.spot, column, row }
  if side is :left | :right {
    Pixel { spot, x: tile_side - 1 - pixel.x, y: pixel.y }
  } else {
    Pixel { spot, x: pixel.x, y: tile_side - 1 - pixel.y }
  }
}

spec fn is_exit(crossing: Crossing, layout: Layout, spot: Spot, exits: [Border; 4]) -> Bool {
  side = border.opposite(crossing.side)
  crossing.pixels == exits[Int(side)]
    and not crossing.pixels.is_empty()
    and border.neighbor(layout, spot, side) == crossing.spot
}

spec fn adds_exits(
  rest: [Crossing],
  pending: [Crossing],
  layout: Layout,
  spot: Spot,
  exits: [Border; 4],
) -> Bool {
  every crossing: Crossing {
    pending.has(crossing) == (rest.has(crossing) or is_exit(crossing, layout, spot, exits))
  }
}

proof fn connects(job: Job, from: Pixel, to: Pixel) {
  require job.is_connected(from), from.touches(to), job.is_open(to)
  claim job.is_connected(to)
}

proof fn stays_sound(job: Job, visit: Visit, before: Picture, after: Picture) {
  require job.is_sound(before), visit.floods(job, before, after)
  require every seed: Pixel {
    if visit.is_seed(seed) and job.is_open(seed) { job.is_connected(seed) }
  }

  claim job.is_sound(after)
  claim every pixel: Pixel { after.has(pixel) or not before.has(pixel) }

  claim every seed: Pixel {
    if visit.is_seed(seed) and job.is_open(seed) { after.has(seed) }
  }

  prove every region: Picture {
    if job.is_enclosed_by(region) { visit.is_enclosed_by(job, before, region) }
  }
}

// Whether the exits have only pixels that were just reached, and leave out none of those unless the
// pixel beyond it had been reached already.
spec fn Job.may_leave_by(
  self,
  exits: [Border; 4],
  spot: Spot,
  before: Picture,
  after: Picture,
) -> Bool {
  every side: Side {
    every pixel: Pixel {
      if pixel.spot == spot and side.has(pixel.x, pixel.y) {
        if exits[Int(side)].covers(side, pixel.x, pixel.y) {
          differs(before, after, pixel)
        } else {
          not differs(before, after, pixel)
            or (beyond(pixel, side) is some(next) and before.has(next))
        }
      }
    }
  }
}

proof fn earns_an_exit(
  job: Job,
  spot: Spot,
  exits: [Border; 4],
  before: Picture,
  after: Picture,
  crossing: Crossing,
) {
  require job.may_leave_by(exits, spot, before, after), is_exit(crossing, job.layout, spot, exits)
  require every pixel: Pixel {
    if differs(before, after, pixel) { after.has(pixel) and pixel.is_on(job.layout) }
  }

  claim job.is_earned(after, crossing)

  side = border.opposite(crossing.side)
  prove every to: Pixel {
    if leads_to(crossing, to) {
      to.is_on(job.layout) and beyond(to, crossing.side) is some(from) and after.has(from)
    }
  } by {
    prove beyond(to, crossing.side) is not none
    if beyond(to, crossing.side) is some(source) {
      prove source.spot == spot and exits[Int(side)].covers(side, source.x, source.y)
      prove differs(before, after, source)
    }
  }

  unfold job.is_earned(after, crossing)
}

proof fn finds_an_exit(
  job: Job,
  exits: [Border; 4],
  before: Picture,
  after: Picture,
  rest: [Crossing],
  pending: [Crossing],
  from: Pixel,
  to: Pixel,
) {
  require job.may_leave_by(exits, from.spot, before, after),
    adds_exits(rest, pending, job.layout, from.spot, exits)
  require differs(before, after, from), from.touches(to), from.spot != to.spot
  require to.is_on(job.layout), not before.has(to)
  claim is_awaited(pending, to)

  side = side_toward(from, to)
  prove side.has(from.x, from.y) and beyond(from, side) == to
  prove exits[Int(side)].covers(side, from.x, from.y)
  crossing = Crossing { spot: to.spot, side: border.opposite(side), pixels: exits[Int(side)] }
  prove is_exit(crossing, job.layout, from.spot, exits)
  prove pending.has(crossing) and leads_to(crossing, to)
}

spec fn side_toward(from: Pixel, to: Pixel) -> Side {
  if to.page_x() < from.page_x() { return :left }
  if to.page_x() > from.page_x() { return :right }
  if to.page_y() < from.page_y() { :top } else { :bottom }
}

proof fn advances(
  job: Job,
  visit: Visit,
  exits: [Border; 4],
  before: Picture,
  after: Picture,
  rest: [Crossing],
  pending: [Crossing],
) {
  require job.is_sound(before), visit.floods(job, before, after)
  require every seed: Pixel {
    if visit.is_seed(seed) and job.is_open(seed) { job.is_connected(seed) }
  }

  require before.has(job.start) or not job.is_open(job.start) or visit.is_seed(job.start)
  require every crossing: Crossing { job.is_earned(before, crossing) or not rest.has(crossing) }
  require every from: Pixel {
    every to: Pixel {
      if job.is_frontier(before, from, to) { is_awaited(rest, to) or visit.is_seed(to) }
    }
  }

  require job.may_leave_by(exits, visit.spot, before, after),
    adds_exits(rest, pending, job.layout, visit.spot, exits)
  claim job.is_underway(after, pending)

  stays_sound(job, visit, before, after)
  prove every crossing: Crossing {
    if pending.has(crossing) { job.is_earned(after, crossing) }
  } by {
    if not rest.has(crossing) {
      earns_an_exit(job, visit.spot, exits, before, after, crossing)
    }
  }

  prove every from: Pixel {
    every to: Pixel {
      if job.is_frontier(after, from, to) { is_awaited(pending, to) }
    }
  } by {
    if not before.has(from) {
      // The flood left nothing out of its own tile, so what remains is across a border.
      prove from.spot == visit.spot and to.spot != visit.spot
      finds_an_exit(job, exits, before, after, rest, pending, from, to)
    }
  }
}

proof fn begins(job: Job, visit: Visit, before: Picture, after: Picture, pending: [Crossing]) {
  require visit.floods(job, before, after)
  require every pixel: Pixel { not before.has(pixel) }
  require every pixel: Pixel { visit.is_seed(pixel) == (pixel == job.start) }
  require adds_exits([], pending, job.layout, visit.spot, visit.borders)
  claim job.is_underway(after, pending)

  advances(job, visit, visit.borders, before, after, [], pending)
}

spec fn is_popped(crossing: Crossing, was_pending: [Crossing], rest: [Crossing]) -> Bool {
  every other: Crossing {
    was_pending.has(other) == (rest.has(other) or other == crossing)
  }
}

// A crossing into a tile that has no open pixel left can be dropped.
proof fn skips(
  job: Job,
  now: Picture,
  crossing: Crossing,
  was_pending: [Crossing],
  rest: [Crossing],
) {
  require job.is_underway(now, was_pending), is_popped(crossing, was_pending, rest)
  require every pixel: Pixel {
    if pixel.spot == crossing.spot and job.is_open(pixel) { now.has(pixel) }
  }

  claim job.is_underway(now, rest)
}

// The shortcut for a plain tile is safe, since each crossing has a pixel that is on the page.
proof fn has_a_seed(job: Job, visit: Visit, now: Picture, crossing: Crossing, pending: [Crossing]) {
  require job.is_underway(now, pending), pending.has(crossing)
  require every pixel: Pixel { visit.is_seed(pixel) == leads_to(crossing, pixel) }
  claim any seed: Pixel { visit.is_seed(seed) and seed.is_on(job.layout) }
  claim crossing.spot.layer == job.bucket.pen.layer

  prove job.is_earned(now, crossing) by { unfold job.is_underway(now, pending) }

  unfold job.is_earned(now, crossing)
  prove every along in 0..tile_side {
    if crossing.pixels.has(along) {
      any seed: Pixel { visit.is_seed(seed) and seed.is_on(job.layout) }
    }
  } by {
    (x, y) = border.pixel_on(crossing.side, along)
    pixel = Pixel { spot: crossing.spot, x, y }
    prove leads_to(crossing, pixel)
    prove visit.is_seed(pixel) and pixel.is_on(job.layout)
  }
}

// Whether its seeds are the crossing's pixels, and `exits` are its borders without that entrance.
spec fn Visit.comes_by(self, crossing: Crossing, exits: [Border; 4]) -> Bool {
  @spot == crossing.spot
    and (every pixel: Pixel { @is_seed(pixel) == leads_to(crossing, pixel) })
    and every side: Side {
      reached = @borders[Int(side)]
      exits[Int(side)]
        == if side == crossing.side { reached.without(crossing.pixels) } else { reached }
    }
}

proof fn crosses(
  job: Job,
  visit: Visit,
  crossing: Crossing,
  exits: [Border; 4],
  before: Picture,
  after: Picture,
  was_pending: [Crossing],
  rest: [Crossing],
  pending: [Crossing],
) {
  require visit.comes_by(crossing, exits)
  require job.is_underway(before, was_pending),
    is_popped(crossing, was_pending, rest),
    visit.floods(job, before, after)
  require adds_exits(rest, pending, job.layout, visit.spot, exits)
  claim job.is_underway(after, pending)

  prove job.is_earned(before, crossing)
  prove every seed: Pixel {
    if visit.is_seed(seed) and job.is_open(seed) { job.is_connected(seed) }
  } by {
    if beyond(seed, crossing.side) is some(from) { connects(job, from, seed) }
  }

  advances(job, visit, exits, before, after, rest, pending)
}

proof fn ends(job: Job, now: Picture, pending: [Crossing]) {
  require job.is_underway(now, pending), pending.is_empty()
  claim every pixel: Pixel { now.has(pixel) == job.is_connected(pixel) }

  prove job.is_enclosed_by(now)
}
