// What a whole page shows, for claims to talk about. No such value is ever built.
import ./bitmap { Bitmap }
import ./geometry { Color, Spot }

// A tile that isn't listed is blank.
pub spec data Picture { tiles: SpecMap<Spot, Bitmap> }

pub spec fn Picture.ink(self, spot: Spot) -> Bitmap { @tiles.get(spot) else Bitmap.empty() }

pub spec fn Picture.with_tiles(self, tiles: SpecMap<Spot, Bitmap>) -> Picture {
  claim every spot: Spot { result.ink(spot) == (tiles.get(spot) else @ink(spot)) }

  Picture { tiles: @tiles.union(tiles) }
}

// Whether it's `before` with some pixels of one tile given this color.
pub spec fn Picture.is_painted(
  self,
  before: Picture,
  spot: Spot,
  mask: Bitmap,
  color: Color,
) -> Bool {
  @ink(spot).is_painted(before.ink(spot), mask, color)
    and every other: Spot { other == spot or @ink(other) == before.ink(other) }
}
