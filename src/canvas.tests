// Compares the whole engine with a model that keeps a Bool for each pixel and a copy for each step.
import random
import system { FakeDisk }
import ./bucket { Bucket }
import ./draw { Pen }
import ./export
import ./fill
import ./geometry { Rectangle }
import ./page_folder
import ./tone { Tone }
import ./checksum

with Fs, Disk, FileInfo, FileControl = FakeDisk.new()

// One layer of the model.
data Grid { width: Int, height: Int, ink: List<Bool> }

fn Grid.blank(layout: Layout) -> Grid {
  Layout { width, height, .. } = layout
  Grid { width, height, ink: List.filled(width * height, false) }
}

// Returns how many pixels changed, as the other ways to paint do.
fn Grid.set(edit self, x: Int, y: Int, color: Color) -> Int {
  Int(replace(edit @ink[y * @width + x], color == :ink) != (color == :ink))
}

fn Grid.fill(edit self, start: Point, color: Color) -> Int {
  var pending: List<(Int, Int)> = [(start.x, start.y)], changed = 0
  while pending.pop() is some((x, y)) {
    if 0 <= x < @width and 0 <= y < @height and @ink[y * @width + x] != (color == :ink) {
      changed += @set(x, y, color)
      pending.extend([(x - 1, y), (x + 1, y), (x, y - 1), (x, y + 1)])
    }
  }

  changed
}

// Walks down from the upper end, and moves over whenever it has fallen half a pixel behind.
fn Grid.line(edit self, one_end: Point, other_end: Point, color: Color) -> Int {
  (from, to) = if one_end.y < other_end.y { (one_end, other_end) } else { (other_end, one_end) }
  (across, down) = ((to.x - from.x).abs(), to.y - from.y)
  steps = max(across, down)
  var x: Int = from.x, y: Int = from.y, x_lag = 0, y_lag = 0, changed = @set(x, y, color)
  for _ in 0..steps {
    x_lag += across
    y_lag += down
    if 2 * x_lag >= steps { (x, x_lag) = (x + (to.x - from.x).sign(), x_lag - steps) }
    if 2 * y_lag >= steps { (y, y_lag) = (y + 1, y_lag - steps) }
    changed += @set(x, y, color)
  }

  changed
}

fn Grid.text(self) -> List<u8> {
  var text = List<u8>()
  for row in @ink.chunks(@width) {
    for is_ink in row {
      text.push(if is_ink { '#' } else { '.' })
    }

    text.push('\n')
  }

  text
}

// Counts the tile whose top left pixel is here, in its smallest form.
fn Grid.count_tile(self, left: Int, top: Int, edit census: Census) {
  (width, height) = (min(@width - left, 256), min(@height - top, 256))
  var inked = 0, run_bytes = 0, run_length = 0, was_ink = false
  for y in 0..256 {
    for x in 0..256 {
      is_ink = x < width and y < height and @ink[(top + y) * @width + left + x]
      if is_ink != was_ink {
        run_bytes += if run_length < 128 { 1 } else if run_length < 128 * 128 { 2 } else { 3 }
        (run_length, was_ink) = (0, is_ink)
      }

      run_length += 1
      inked += Int(is_ink)
    }
  }

  if inked == 0 {
    census.blank += 1
  } else if inked == width * height {
    census.solid += 1
  } else {
    if run_bytes < 8192 { census.runs += 1 } else { census.raw += 1 }
    census.bytes += min(run_bytes, 8192)
  }
}

fn expect_page_is(model: [Grid]) {
  var page = open_to_read("page", 1 << 20), census = Census {}
  for at, grid in model {
    var text = List<u8>()
    whole = Rectangle { x: 0, y: 0, width: grid.width, height: grid.height }
    export.write(edit page, [at + 1], whole, :text, row => text.extend(row))
    expect text == grid.text()
    for top in 0..grid.height by 256 {
      for left in 0..grid.width by 256 { grid.count_tile(left, top, edit census) }
    }
  }

  expect page.census() == census
}

// Most places are at the edge of the page, or at or near a border between tiles.
fn random_coordinate(edit rng: random.Rng, length: Int) -> Int {
  border = 256 * (1 + rng.below((length - 1) / 256))
  near = min(border - 16 + rng.below(50), length - 1)
  [0, border - 1, border, length - 1, near, rng.below(length)][rng.below(6)]
}

fn Grid.random_point(self, edit rng: random.Rng) -> Point {
  Point { x: random_coordinate(edit rng, @width), y: random_coordinate(edit rng, @height) }
}

fn rectangle_between(a: Point, b: Point) -> Rectangle {
  Rectangle {
    x: min(a.x, b.x),
    y: min(a.y, b.y),
    width: (a.x - b.x).abs() + 1,
    height: (a.y - b.y).abs() + 1,
  }
}

// Speckles cover 40% of a rectangle, which leaves winding areas between them.
type Paint = rectangle | speckles | line | fill

// Makes the same change to a layer of the model and to the page. Returns whether any pixel changed.
fn paint_both(edit grid: Grid, edit rng: random.Rng, paint: Paint, pen: Pen, memory: Size) -> Bool {
  start = grid.random_point(edit rng)
  end = grid.random_point(edit rng)
  area = rectangle_between(start, end)
  var expected = 0
  match paint {
    :fill => expected = grid.fill(start, pen.color)
    :line => expected = grid.line(start, end, pen.color)
    :rectangle | :speckles => {
      var text = ""
      for y in area.y..area.y + area.height {
        for x in area.x..area.x + area.width {
          is_painted = paint is :rectangle or rng.below(100) < 40
          if is_painted { expected += grid.set(x, y, pen.color) }
          text.push(if is_painted { '#' } else { '.' })
        }

        text.push('\n')
      }

      io.save("grid", text)
    }
  }

  changed = match paint {
    :fill => fill.run("page", memory, Bucket { pen }, start)
    :line => change("page", memory, (edit page) => draw.line(edit page, pen, start, end))
    :rectangle => change("page", memory, (edit page) => draw.rectangle(edit page, pen, area))
    :speckles => change("page", memory, (edit page) => {
      draw.grid(edit page, pen, Point { x: area.x, y: area.y }, io.open("grid"))
    })
  }

  expect changed == expected
  changed > 0
}

fn undo(count: store.StepCount = 1) -> Bool {
  var opened = Store.open_to_edit("page")
  opened.undo(count)
}

// Takes random steps on any layer, and then undoes them all. It compares every layer after each.
fn compare_with_model(layout: Layout, step_count: Int, seed: u64, is_memory_short: Bool) {
  page_folder.create("page", layout)
  memory = if is_memory_short { 30_000 } else { 1 << 20 }  // That's two tiles and one block.
  var rng = random.new(seed), earlier = List<List<Grid>>()
  var model = List.filled(layout.layers, Grid.blank(layout))
  for _ in 0..step_count {
    if rng.below(5) == 0 {
      count = 1 + rng.below(3)
      expect undo(count) == (count <= earlier.size)
      if count <= earlier.size { model = copy earlier.split_off(earlier.size - count)[0] }
    } else {
      before = copy model
      pen = Pen { layer: 1 + rng.below(layout.layers), color: Color.all[rng.below(2)] }
      paint = Paint.all[rng.below(Paint.all.size)]
      if paint_both(edit model[pen.layer - 1], edit rng, paint, pen, memory) {
        earlier.push(before)
      }
    }

    expect_page_is(model)
  }

  for before in reverse earlier {
    expect undo()
    expect_page_is(before)
  }

  expect not undo()
}

test "a saved tile with ink beyond the page's edge is reported as damaged" {
  page_folder.create("page", Layout { width: 10, height: 10, layers: 1 })
  spot = Spot { layer: 1, column: 0, row: 0 }
  (x, y) = each((10, 0), (0, 10))
  var ink = Bitmap.empty()
  ink.add(x, y)
  _ = change("page", 0, (edit page) => {
    directory.save(edit page.space, spot, Tile.drawn(ink).encode(page.layout.extent(spot)))
  })

  var page = open_to_read("page", 0)
  expect page.pixels(spot, :ink) fails checksum.Damaged { file: "page/canvas.tiles" }
}

test "a page of 2 by 2 tiles agrees with a plain grid" (seed: u64, is_memory_short: Bool) {
  set_time_limit(120s)
  compare_with_model(Layout { width: 290, height: 270, layers: 1 }, 10, seed, is_memory_short)
}

// The middle tile has four neighbors.
test "two layers of 3 by 3 tiles agree with plain grids" (seed: u64, is_memory_short: Bool) {
  set_time_limit(120s)
  compare_with_model(Layout { width: 530, height: 520, layers: 2 }, 12, seed, is_memory_short)
}

// Finds the whole area first, by filling a copy of what bounds it, and only then paints.
fn fill_model(
  edit model: List<Grid>,
  pen: Pen,
  lines: [Layer],
  tone: [List<u8>],
  start: Point,
) -> Int {
  var walls = copy model[pen.layer - 1], changed = 0
  for at in 0..walls.ink.size {
    walls.ink[at] = if lines.is_empty() {
      walls.ink[at] == (pen.color == :ink)
    } else {
      lines.any(layer => model[layer - 1].ink[at])
    }
  }

  var flooded = copy walls
  _ = flooded.fill(start, :ink)
  for at in 0..walls.ink.size {
    (x, y) = (at % walls.width, at / walls.width)
    if flooded.ink[at] != walls.ink[at] and tone[y % tone.size][x % tone[0].size] == '#' {
      changed += model[pen.layer - 1].set(x, y, pen.color)
    }
  }

  changed
}

fn random_tone(edit rng: random.Rng) -> List<List<u8>> {
  width = 1 + rng.below([3, 70, 1024][rng.below(3)])
  List.filled_by(1 + rng.below(7), _ => List.filled_by(width, _ => "#."[rng.below(2)]))
}

test "fills with lines and tones on three layers agree with plain grids" (
  seed: u64,
  is_memory_short: Bool,
) {
  set_time_limit(120s)
  layout = Layout { width: 530, height: 270, layers: 3 }
  page_folder.create("page", layout)
  memory = if is_memory_short { 30_000 } else { 1 << 20 }
  var rng = random.new(seed), earlier = List<List<Grid>>()
  var model = List.filled(layout.layers, Grid.blank(layout))
  for paint in [Paint.rectangle, :speckles, :line, :line] {
    pen = Pen { layer: 1 + rng.below(layout.layers), color: :ink }
    _ = paint_both(edit model[pen.layer - 1], edit rng, paint, pen, 1 << 20)
  }

  for _ in 0..5 {
    before = copy model
    pen = Pen { layer: 1 + rng.below(layout.layers), color: Color.all[rng.below(2)] }
    lines = List.filled_by(rng.below(3), _ => Layer(1 + rng.below(layout.layers)))
    has_tone = rng.below(3) > 0
    grid: List<List<u8>> = if has_tone { random_tone(edit rng) } else { [['#']] }
    bucket = Bucket { pen, lines, tone: if has_tone { Tone.of(grid) } else { none } }
    start = model[0].random_point(edit rng)
    changed = fill_model(edit model, pen, lines, grid, start)
    expect fill.run("page", memory, bucket, start) == changed
    expect_page_is(model)
    if changed > 0 { earlier.push(before) }
  }

  for before in reverse earlier {
    expect undo()
    expect_page_is(before)
  }
}
