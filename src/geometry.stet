// Places on a page, and how the page is cut into tiles. The origin is at the top left.

pub const tile_side = 256

// The file format's limits. They keep a count of a page's pixels, or of its tiles, within an Int.
const max_length = 2_147_483_647
const max_layers = 65_535

pub type Length = Int where 1 <= it <= max_length
pub type Coordinate = Int where 0 <= it < max_length
pub type Layer = Int where 1 <= it <= max_layers  // Layers are numbered from 1.

pub type Color = paper | ink

pub data Point { x: Coordinate, y: Coordinate }
pub data Rectangle { x: Coordinate, y: Coordinate, width: Length, height: Length }

// What is fixed when a page is made.
pub data Layout { width: Length, height: Length, layers: Layer }

// Where a tile is, counted in tiles.
pub data Spot { layer: Layer, column: TileIndex, row: TileIndex }
pub type TileIndex = Int where 0 <= it <= max_length / tile_side

// The part of a tile that is on the page. Tiles at the right and the bottom may be cut short.
pub data Extent { width: TileLength, height: TileLength }
pub type TileLength = Int where 1 <= it <= tile_side

// A rectangle within one tile. `right` and `bottom` are just past its last pixels.
pub data Patch { left: Int, top: Int, right: Int, bottom: Int }
  where 0 <= left < right <= tile_side and 0 <= top < bottom <= tile_side

// A command named a place that the page doesn't have.
pub type Outside = layers(count: Layer) | page(width: Length, height: Length)

pub fn Color.opposite(self) -> Color {
  if self is :ink { :paper } else { :ink }
}

pub fn Point.spot(self, layer: Layer) -> Spot {
  Spot { layer, column: @x / tile_side, row: @y / tile_side }
}

pub fn Layout.columns(self) -> Int { @width.ceil_div(tile_side) }

pub fn Layout.rows(self) -> Int { @height.ceil_div(tile_side) }

pub fn Layout.has(self, spot: Spot) -> Bool {
  spot.layer <= @layers and spot.column * tile_side < @width and spot.row * tile_side < @height
}

pub fn Layout.check_point(self, layer: Layer, point: Point) {
  @check_rectangle(layer, Rectangle { x: point.x, y: point.y, width: 1, height: 1 })
}

pub fn Layout.check_rectangle(self, layer: Layer, area: Rectangle) {
  claim fails == (layer > @layers or area.x + area.width > @width or area.y + area.height > @height)

  if layer > @layers { fail Outside.layers(@layers) }
  if area.x + area.width > @width or area.y + area.height > @height {
    fail Outside.page(@width, @height)
  }
}

pub fn Layout.extent(self, spot: Spot) -> Extent {
  require @has(spot)

  Extent {
    width: min(@width - spot.column * tile_side, tile_side),
    height: min(@height - spot.row * tile_side, tile_side),
  }
}

pub spec fn Extent.has(self, x: Int, y: Int) -> Bool { 0 <= x < @width and 0 <= y < @height }

pub fn Extent.is_full(self) -> Bool { @width == tile_side and @height == tile_side }

pub fn Extent.area(self) -> Int { @width * @height }

pub fn Extent.patch(self) -> Patch { Patch { left: 0, top: 0, right: @width, bottom: @height } }

test "only the last tiles of a page are cut short" {
  layout = Layout { width: 513, height: 256, layers: 1 }
  expect layout.columns() == 3 and layout.rows() == 1
  expect layout.extent(Point { x: 511, y: 0 }.spot(1)) == Extent { width: 256, height: 256 }
  expect layout.extent(Point { x: 512, y: 255 }.spot(1)) == Extent { width: 1, height: 256 }
}

test "the last pixel is on the page, and the next isn't" {
  layout = Layout { width: 10, height: 20, layers: 2 }
  expect layout.check_point(2, Point { x: 9, y: 19 }) succeeds
  expect layout.check_point(3, Point { x: 0, y: 0 }) fails :layers(2)
  expect layout.check_point(1, each(Point { x: 10, y: 19 }, Point { x: 9, y: 20 })) fails :page(
    10,
    20,
  )
  expect layout.check_rectangle(1, Rectangle { x: 1, y: 1, width: 9, height: 19 }) succeeds
  expect layout.check_rectangle(1, Rectangle { x: 1, y: 1, width: 10, height: 19 }) fails :page(
    10,
    20,
  )
  expect layout.check_rectangle(1, Rectangle { x: 1, y: 1, width: 9, height: 20 }) fails :page(
    10,
    20,
  )
}
