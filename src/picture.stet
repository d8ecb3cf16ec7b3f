// What a whole page shows, for claims to talk about. No such value is ever built.
import ./bitmap { Bitmap, Offset, is_in, word_count }
import ./geometry { Color, Layer, Layout, Point, Spot, tile_side }

pub spec data Pixel { spot: Spot, x: Offset, y: Offset }

pub spec fn Pixel.at(layer: Layer, point: Point) -> Pixel {
  claim result.spot.layer == layer and result.page_x() == point.x and result.page_y() == point.y

  Pixel { spot: point.spot(layer), x: point.x % tile_side, y: point.y % tile_side }
}

pub spec fn Pixel.page_x(self) -> Int { @spot.column * tile_side + @x }

pub spec fn Pixel.page_y(self) -> Int { @spot.row * tile_side + @y }

pub spec fn Pixel.on_layer(self, layer: Layer) -> Pixel {
  Pixel { ..self, spot: Spot { ..@spot, layer } }
}

pub spec fn Pixel.is_on(self, layout: Layout) -> Bool {
  @spot.layer <= layout.layers and @page_x() < layout.width and @page_y() < layout.height
}

// Whether they are side by side, or one above the other. Their tiles make no difference.
pub spec fn Pixel.touches(self, other: Pixel) -> Bool {
  across = @page_x() - other.page_x()
  down = @page_y() - other.page_y()
  @spot.layer == other.spot.layer
    and ((across is -1 | 1 and down == 0) or (across == 0 and down is -1 | 1))
}

// A tile that isn't listed is blank.
pub spec data Picture { tiles: SpecMap<Spot, Bitmap> }

pub spec fn Picture.blank() -> Picture { Picture { tiles: SpecMap() } }

pub spec fn Picture.ink(self, spot: Spot) -> Bitmap { @tiles.get(spot) else Bitmap.empty() }

pub spec fn Picture.has(self, pixel: Pixel) -> Bool { is_in(@ink(pixel.spot), pixel.x, pixel.y) }

pub spec fn Picture.with_tiles(self, tiles: SpecMap<Spot, Bitmap>) -> Picture {
  claim every spot: Spot { result.ink(spot) == (tiles.get(spot) else @ink(spot)) }

  Picture { tiles: @tiles.union(tiles) }
}

pub spec fn Picture.with_ink(self, spot: Spot, mask: Bitmap) -> Picture {
  opaque

  claim result.is_painted(self, spot, mask, :ink)

  words = range_list(0, word_count).map(at => @ink(spot).words[at] | mask.words[at])
  Picture { tiles: @tiles.with_entry(spot, Bitmap { words }) }
}

// Whether it's `before` with some pixels of one tile given this color.
pub spec fn Picture.is_painted(
  self,
  before: Picture,
  spot: Spot,
  mask: Bitmap,
  color: Color,
) -> Bool {
  @ink(spot).is_painted(before.ink(spot), mask, color)
    and every other: Spot { other == spot or @ink(other) == before.ink(other) }
}
