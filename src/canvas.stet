// An open page. It keeps a fixed number of tiles decoded in memory, and codes them as they leave.
import io
import ./bitmap { Bitmap }
import ./checksum { Damaged }
import ./directory { Census }
import ./geometry { Color, Layer, Layout, Point, Spot }
import ./space { Space }
import ./store { Store, contents_size }
import ./tile { Tile }

pub type Canvas {
  pub readonly layout: Layout,
  space: Space,
  cache: Map<Spot, CachedTile> = Map(),
  max_tiles: Int,
  changed_pixels: Int = 0,
}
  claim @max_tiles >= 1 and @cache.size <= @max_tiles

data CachedTile { tile: Tile, is_changed: Bool = false }

// `memory` is the number of bytes that the caches may take.
pub fn open_to_read(folder: Path, memory: Size) -> Canvas {
  Canvas.new(Store.open_to_read(folder), memory)
}

// Runs `paint` as one step, which happens whole or not at all, and returns how many pixels changed.
pub fn change<E>(folder: Path, memory: Size, paint: fn(edit Canvas) fails E) -> Int {
  run_step(folder, memory, paint) catch failure {
    // Opening the store reverses the step, which gives back the room that it took on the disk. If
    // this fails too, the next command does it, and the first failure is the one to report.
    _ = Store.open_to_edit(folder) catch _ {}
    fail failure
  }
}

fn run_step<E>(folder: Path, memory: Size, paint: fn(edit Canvas) fails E) -> Int {
  var canvas = Canvas.new(Store.open_to_edit(folder), memory)
  paint(edit canvas)
  canvas.empty_cache()
  canvas.space.finish_step()
  canvas.changed_pixels
}

// The blocks get a smaller share, since saving them takes up to twice their size again.
fn Canvas.new(take store: Store, memory: Size) -> Canvas {
  claim result.max_tiles == 1 or result.max_tiles * tile.raw_size <= memory * 5 / 8
  claim result.space.max_blocks == 1 or result.space.max_blocks * contents_size <= memory / 8

  Canvas {
    layout: store.layout(),
    space: Space.new(store, memory / 8),
    max_tiles: max(memory * 5 / 8 / tile.raw_size, 1),
  }
}

pub fn Canvas.steps(self) -> Size { @space.store.steps() }

// Counts the tiles as they are saved.
pub fn Canvas.census(edit self) -> Census { directory.census(edit @space) }

// Returns the tile's color if it's known to have just one.
pub fn Canvas.plain_color(edit self, spot: Spot) -> Color? {
  if @cached(spot).tile is :plain(color) { color } else { none }
}

// Returns the tile's pixels that are on the page and have this color.
pub fn Canvas.pixels(edit self, spot: Spot, color: Color) -> Bitmap {
  extent = @layout.extent(spot)
  @cached(spot).tile.pixels(extent, color)
}

// Returns the bitmap's word that has this pixel. Its bits past the page's edge mean nothing.
pub fn Canvas.word_at(edit self, layer: Layer, point: Point) -> u64 {
  @cached(point.spot(layer)).tile.word(bitmap.word_index(point))
}

// The mask has to be within the tile's part of the page.
pub fn Canvas.paint(edit self, spot: Spot, mask: Bitmap, color: Color) {
  extent = @layout.extent(spot)
  @edit_tile(spot, (edit tile) => tile.paint(extent, mask, color))
}

// Paints some of the pixels in the bitmap's word that has this one. They have to be on the page.
pub fn Canvas.paint_word_at(edit self, layer: Layer, point: Point, mask: u64, color: Color) {
  spot = point.spot(layer)
  extent = @layout.extent(spot)
  @edit_tile(spot, (edit tile) => tile.paint_word(extent, bitmap.word_index(point), mask, color))
}

pub fn Canvas.paint_all(edit self, spot: Spot, color: Color) {
  extent = @layout.extent(spot)
  @edit_tile(spot, (edit tile) => tile.paint_all(extent, color))
}

// `paint` returns how many pixels it changed.
fn Canvas.edit_tile(edit self, spot: Spot, paint: fn(edit Tile) -> Int) {
  edit cached = @cached(spot)
  changed = paint(edit cached.tile)
  if changed > 0 { cached.is_changed = true }
  @changed_pixels += changed
}

fn Canvas.cached(edit self, spot: Spot) -> edit CachedTile fails Damaged | io.Error {
  if not @cache.has(spot) {
    if @cache.size >= @max_tiles { @empty_cache() }
    tile = directory.load(edit @space, spot).decode() else fail @space.store.damage()
    @cache[spot] = CachedTile { tile }
  }

  @cache[spot]
}

fn Canvas.empty_cache(edit self) {
  for spot, cached in @cache {
    if cached.is_changed {
      directory.save(edit @space, spot, cached.tile.encode(@layout.extent(spot)))
    }
  }

  @cache.clear()
}
