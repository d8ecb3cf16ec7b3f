// What one visit to a tile adds to the area, whether it floods a bitmap or takes a plain tile.
part of fill

// `borders` has the pixels that it reached along each side, whether or not the tone painted them.
spec data Visit { spot: Spot, seeds: Bitmap, borders: [Border; 4] }

spec fn Visit.is_open(self, job: Job, before: Picture, pixel: Pixel) -> Bool {
  pixel.spot == @spot and job.is_open(pixel) and not before.has(pixel)
}

spec fn Visit.is_seed(self, pixel: Pixel) -> Bool {
  pixel.spot == @spot and is_in(@seeds, pixel.x, pixel.y)
}

spec fn Visit.is_enclosed_by(self, job: Job, before: Picture, region: Picture) -> Bool {
  (every pixel: Pixel {
    if @is_seed(pixel) and @is_open(job, before, pixel) { region.has(pixel) }
  })
    and every from: Pixel {
      every to: Pixel {
        if from.spot == @spot
            and region.has(from)
            and from.touches(to)
            and @is_open(job, before, to) {
          region.has(to)
        }
      }
    }
}

// Whether it changed just the tile's pixels that are connected to its seeds, and noted its borders.
spec fn Visit.floods(self, job: Job, before: Picture, after: Picture) -> Bool {
  opaque
  (every pixel: Pixel {
    if differs(before, after, pixel) {
      @is_open(job, before, pixel)
    } else {
      not (@is_seed(pixel) and @is_open(job, before, pixel))
    }
  })
    and (every from: Pixel {
      every to: Pixel {
        if differs(before, after, from) and from.touches(to) and @is_open(job, before, to) {
          differs(before, after, to)
        }
      }
    })
    and (every region: Picture {
      if @is_enclosed_by(job, before, region) {
        every pixel: Pixel { region.has(pixel) or not differs(before, after, pixel) }
      }
    })
    and every side: Side {
      every pixel: Pixel {
        if pixel.spot == @spot {
          @borders[Int(side)].covers(side, pixel.x, pixel.y)
            == (side.has(pixel.x, pixel.y) and differs(before, after, pixel))
        }
      }
    }
}

spec fn differs(before: Picture, after: Picture, pixel: Pixel) -> Bool {
  after.has(pixel) != before.has(pixel)
}

spec fn has_borders(borders: [Border; 4], pixels: Bitmap) -> Bool {
  every side: Side {
    every y in 0..tile_side {
      every x in 0..tile_side {
        borders[Int(side)].covers(side, x, y) == (side.has(x, y) and is_in(pixels, x, y))
      }
    }
  }
}

spec fn Visit.enters_plain_tile(self, job: Job, before: Picture) -> Bool {
  job.layout.has(@spot)
    and (every pixel: Pixel {
      @is_open(job, before, pixel) == (pixel.spot == @spot and pixel.is_on(job.layout))
    })
    and any seed: Pixel { @is_seed(seed) and seed.is_on(job.layout) }
}

// Whether `open` has the open pixels, and `reached` was added to make the picture after.
spec fn Visit.reaches(
  self,
  job: Job,
  open: Bitmap,
  reached: Bitmap,
  before: Picture,
  after: Picture,
) -> Bool {
  (every pixel: Pixel {
    @is_open(job, before, pixel) == (pixel.spot == @spot and is_in(open, pixel.x, pixel.y))
  }) and after.is_painted(before, @spot, reached, :ink)
}

proof fn floods_a_tile(
  job: Job,
  visit: Visit,
  open: Bitmap,
  reached: Bitmap,
  before: Picture,
  after: Picture,
) {
  require flood.is_flood(reached, open, visit.seeds), has_borders(visit.borders, reached)
  require visit.reaches(job, open, reached, before, after)
  claim visit.floods(job, before, after)

  prove every pixel: Pixel {
    differs(before, after, pixel) == (pixel.spot == visit.spot and is_in(reached, pixel.x, pixel.y))
  }

  prove every pixel: Pixel {
    visit.is_open(job, before, pixel)
      == (pixel.spot == visit.spot and is_in(open, pixel.x, pixel.y))
  }

  prove every region: Picture {
    if visit.is_enclosed_by(job, before, region) {
      flood.leaves_nothing_out(region.ink(visit.spot), open, visit.seeds)
    }
  } by {
    encloses_a_tile(job, visit, open, before, region)
  }

  prove every from: Pixel {
    every to: Pixel {
      if differs(before, after, from) and from.touches(to) and visit.is_open(job, before, to) {
        differs(before, after, to)
      }
    }
  }
}

proof fn encloses_a_tile(job: Job, visit: Visit, open: Bitmap, before: Picture, region: Picture) {
  require visit.is_enclosed_by(job, before, region)
  require every pixel: Pixel {
    visit.is_open(job, before, pixel)
      == (pixel.spot == visit.spot and is_in(open, pixel.x, pixel.y))
  }

  claim flood.leaves_nothing_out(region.ink(visit.spot), open, visit.seeds)

  ink = region.ink(visit.spot)
  prove every y in 0..tile_side {
    every x in 0..tile_side {
      if is_in(open, x, y) and (is_in(visit.seeds, x, y) or flood.touches(ink, x, y)) {
        is_in(ink, x, y)
      }
    }
  } by {
    to = Pixel { spot: visit.spot, x, y }
    prove visit.is_open(job, before, to)
    if is_in(ink, x - 1, y) {
      spreads_in_tile(job, visit, before, region, Pixel { ..to, x: x - 1 }, to)
    }

    if is_in(ink, x + 1, y) {
      spreads_in_tile(job, visit, before, region, Pixel { ..to, x: x + 1 }, to)
    }

    if is_in(ink, x, y - 1) {
      spreads_in_tile(job, visit, before, region, Pixel { ..to, y: y - 1 }, to)
    }

    if is_in(ink, x, y + 1) {
      spreads_in_tile(job, visit, before, region, Pixel { ..to, y: y + 1 }, to)
    }

    prove region.has(to)
  }
}

proof fn spreads_in_tile(
  job: Job,
  visit: Visit,
  before: Picture,
  region: Picture,
  from: Pixel,
  to: Pixel,
) {
  require visit.is_enclosed_by(job, before, region), visit.is_open(job, before, to)
  require from.spot == visit.spot, region.has(from), from.touches(to)
  claim region.has(to)
}

proof fn floods_a_plain_tile(job: Job, visit: Visit, before: Picture, after: Picture) {
  require visit.enters_plain_tile(job, before)

  spec whole = Bitmap.of(job.layout.extent(visit.spot).patch())

  require has_borders(visit.borders, whole), after.is_painted(before, visit.spot, whole, :ink)

  claim visit.floods(job, before, after)

  prove every seed: Pixel {
    if visit.is_seed(seed) and seed.is_on(job.layout) { flood.is_flood(whole, whole, visit.seeds) }
  } by {
    flood.floods_an_open_tile(job.layout.extent(visit.spot), visit.seeds, seed.x, seed.y)
  }

  floods_a_tile(job, visit, whole, whole, before, after)
}
