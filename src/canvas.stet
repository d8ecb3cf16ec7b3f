// The pixels of a page, or of a scratch file that is laid out like one. A canvas keeps a fixed
// number of tiles decoded in memory, and codes them as they leave.
import io
import ./backing { Backing }
import ./bitmap { Bitmap }
import ./block { contents_size }
import ./directory { Census }
import ./geometry { Color, Layer, Layout, Point, Spot }
import ./picture { Picture, Pixel }
import ./scratch { Scratch }
import ./shares
import ./space { Space }
import ./store { Store }
import ./tile { Tile, fits }

// The canvas of an open page. Only this kind is changed in steps.
pub type PageCanvas = Canvas<Store>

pub type Canvas<B: Backing> {
  pub readonly layout: Layout,
  space: Space<B>,
  cache: Map<Spot, CachedTile> = Map(),
  max_tiles: Int,
  changed_pixels: Int = 0,
  painted: ProofOnly<SpecMap<Spot, Bitmap>> = proof_only(SpecMap()),  // the ink after each edit
  saved: ProofOnly<SpecMap<Spot, Bitmap>> = proof_only(SpecMap()),    // the ink that was last saved
  loads: ProofOnly<List<Load>> = proof_only([]),
}
  claim @max_tiles >= 1 and @cache.size <= @max_tiles
  // No tile has ink beyond the page's edge.
  claim every spot, cached in @cache {
    @layout.has(spot) and fits(cached.tile.ink(@layout.extent(spot)), @layout.extent(spot))
  }
  // The cache is never stale, and a tile that differs from what's saved is marked as changed.
  claim every page: Picture {
    if @began_as(page) {
      every spot: Spot {
        now = @picture(page).ink(spot)
        is_saved = page.with_tiles(@saved).ink(spot) == now
        if @cache.get(spot) is some(cached) {
          cached.tile.ink(@layout.extent(spot)) == now and (cached.is_changed or is_saved)
        } else {
          is_saved
        }
      }
    }
  }

// The directory gave this ink for a tile, when `saved` was the last that it had been given for it.
spec data Load { spot: Spot, ink: Bitmap, saved: Bitmap? }

// Whether each tile that was loaded was as it had last been saved, or else as it is in `page`. This
// is all that the proofs about pixels suppose of the directory and the files below it.
pub spec fn Canvas.began_as(self, page: Picture) -> Bool {
  every load in @loads { load.ink == (load.saved else page.ink(load.spot)) }
}

// What the canvas shows now, if it began as `page`.
pub spec fn Canvas.picture(self, page: Picture) -> Picture { page.with_tiles(@painted) }

// Whether it's a later state of the same canvas.
pub spec fn Canvas.follows(self, earlier: Canvas<B>) -> Bool {
  @layout == earlier.layout
    and every page: Picture { earlier.began_as(page) or not @began_as(page) }
}

// Whether it's a later state, in which nothing more has been painted.
pub spec fn Canvas.looks_like(self, earlier: Canvas<B>) -> Bool {
  @follows(earlier) and identical(@painted, earlier.painted)
}

data CachedTile { tile: Tile, is_changed: Bool = false }

// `memory` is the number of bytes that the caches may take.
pub fn open_to_read(folder: Path, memory: Size) -> PageCanvas {
  Canvas.new(Store.open_to_read(folder), memory)
}

// A blank canvas that is no part of the page in `folder`, and is gone once it's dropped.
pub fn open_scratch(folder: Path, layout: Layout, memory: Size) -> Canvas<Scratch> {
  claim if succeeds {
    result.layout == layout
      and every pixel: Pixel { not result.picture(Picture.blank()).has(pixel) }
  }

  Canvas.new(Scratch.new(folder, layout), memory)
}

// Runs `paint` as one step, which happens whole or not at all, and returns how many pixels changed.
pub fn change<E>(folder: Path, memory: Size, paint: fn(edit PageCanvas) fails E) -> Int {
  opened = Store.open_to_edit(folder)
  run_step(opened, memory, paint) catch failure {
    // Reversing the step gives back the room that it took on the disk. If this fails too, the next
    // command does it, and the first failure is the one to report.
    store.try_to_recover(folder) catch _ {}
    fail failure
  }
}

fn run_step<E>(take opened: Store, memory: Size, paint: fn(edit PageCanvas) fails E) -> Int {
  claim if succeeds { finish_step returned _ }

  var canvas = Canvas.new(opened, memory)
  paint(edit canvas)
  finish_step(edit canvas)
  canvas.changed_pixels
}

fn finish_step(edit canvas: PageCanvas) {
  // Nothing is left in either cache when the step is made to last.
  claim before Store.finish_step(_) {
    Canvas.empty_cache returned _
      and after Canvas.empty_cache(_) returned _ { Space.empty_cache returned _ }
  }

  claim if succeeds { Store.finish_step returned _ }

  canvas.empty_cache()
  space.finish_step(edit canvas.space)
}

fn Canvas.new(take backing: B, memory: Size) -> Canvas<B> {
  spec allowed = shares.of_canvas(memory)
  claim result.max_tiles == 1 or result.max_tiles * tile.raw_size <= allowed.tiles
  claim result.space.max_blocks == 1 or result.space.max_blocks * contents_size <= allowed.blocks

  share = shares.of_canvas(memory)
  space = Space.new(backing, share.blocks)
  Canvas { layout: space.layout, space, max_tiles: max(share.tiles / tile.raw_size, 1) }
}

pub fn steps(page: PageCanvas) -> Size { page.space.backing.steps() }

// Counts the tiles as they are saved.
pub fn Canvas.census(edit self) -> Census { directory.census(edit @space) }

// Returns the tile's color if it's known to have just one.
pub fn Canvas.plain_color(edit self, spot: Spot) -> Color? {
  claim @looks_like(old self)
  claim every page: Picture {
    if succeeds and @began_as(page) and result is some(color) {
      tile.shows_only(@picture(page).ink(spot), @layout.extent(spot), color)
    }
  }

  @load(spot)
  if @cache[spot].tile is :plain(color) { color } else { none }
}

// Returns the tile's pixels that are on the page and have this color.
pub fn Canvas.pixels(edit self, spot: Spot, color: Color) -> Bitmap {
  claim @looks_like(old self)
  claim if succeeds { @layout.has(spot) and fits(result, @layout.extent(spot)) }
  claim every page: Picture {
    if succeeds and @began_as(page) {
      tile.shows_at(@picture(page).ink(spot), @layout.extent(spot), result, color)
    }
  }

  @load(spot)
  @cache[spot].tile.pixels(@layout.extent(spot), color)
}

// Returns the bitmap's word that has this pixel. Its bits past the page's edge mean nothing.
pub fn Canvas.word_at(edit self, layer: Layer, point: Point) -> u64 {
  spot = point.spot(layer)
  @load(spot)
  @cache[spot].tile.word(bitmap.word_index(point))
}

pub fn Canvas.paint(edit self, spot: Spot, mask: Bitmap, color: Color) {
  proved require @layout.has(spot) and fits(mask, @layout.extent(spot))
  claim @follows(old self)
  claim every page: Picture {
    if succeeds and @began_as(page) {
      @picture(page).is_painted((old self).picture(page), spot, mask, color)
    }
  }

  extent = @layout.extent(spot)
  @edit_tile(spot, (edit tile) => tile.paint(extent, mask, color))
}

// Paints some of the pixels in the bitmap's word that has this one.
pub fn Canvas.paint_word_at(edit self, layer: Layer, point: Point, mask: u64, color: Color) {
  proved require layer <= @layout.layers and point.x < @layout.width and point.y < @layout.height
  proved require every k in 0..64 {
    point.x / 64 * 64 + k < @layout.width or not has_bit(mask, k)
  }

  claim @follows(old self)

  spot = point.spot(layer)
  extent = @layout.extent(spot)
  @edit_tile(spot, (edit tile) => tile.paint_word(extent, bitmap.word_index(point), mask, color))
}

pub fn Canvas.paint_all(edit self, spot: Spot, color: Color) {
  claim @follows(old self)
  claim every page: Picture {
    if succeeds and @began_as(page) {
      whole = Bitmap.of(@layout.extent(spot).patch())
      @picture(page).is_painted((old self).picture(page), spot, whole, color)
    }
  }

  extent = @layout.extent(spot)
  @edit_tile(spot, (edit tile) => tile.paint_all(extent, color))
}

// `paint` returns how many pixels it changed.
inline fn Canvas.edit_tile(edit self, spot: Spot, paint: fn(edit Tile) -> Int) {
  @load(spot)
  edit cached = @cache[spot]
  changed = paint(edit cached.tile)
  if changed > 0 { cached.is_changed = true }
  @painted = proof_only(@painted.with_entry(spot, cached.tile.ink(@layout.extent(spot))))
  @changed_pixels += changed
}

// Makes sure that the tile is in the cache.
fn Canvas.load(edit self, spot: Spot) {
  claim @looks_like(old self)
  claim if succeeds { @cache.has(spot) }
  claim before directory.load(_, asked) { asked == spot }

  if @cache.has(spot) { return }

  if @cache.size >= @max_tiles { @empty_cache() }
  extent = @layout.extent(spot)
  loaded = directory.load(edit @space, spot).decode() else fail @space.damage()
  if not loaded.is_within(extent) { fail @space.damage() }
  @loads = proof_only(@loads + [Load { spot, ink: loaded.ink(extent), saved: @saved.get(spot) }])
  @cache[spot] = CachedTile { tile: loaded }
}

fn Canvas.empty_cache(edit self) {
  claim @looks_like(old self)
  claim if succeeds { @cache.is_empty() }

  // Each changed tile is saved, and in its smallest form.
  claim if succeeds {
    every spot, cached in old @cache {
      not cached.is_changed or directory.save(_, spot, _) returned _
    }
  }

  claim before directory.save(_, spot, coded) {
    (old @cache).get(spot) is some(cached)
      and coded.is_smallest_for(
        cached.tile.ink((old @layout).extent(spot)),
        (old @layout).extent(spot),
      )
  }

  for spot, cached in @cache {
    invariant every other: Spot {
      @saved.get(other)
        == if @cache.get(other) is some(held) and held.is_changed and not _rest.has(other) {
          held.tile.ink(@layout.extent(other))
        } else {
          (old @saved).get(other)
        }
    }

    if not cached.is_changed { continue }
    extent = @layout.extent(spot)
    directory.save(edit @space, spot, cached.tile.encode(extent))
    @saved = proof_only(@saved.with_entry(spot, cached.tile.ink(extent)))
  }

  @cache.clear()
}
