// Compares the whole engine with a model that keeps a Bool for each pixel and a copy for each step.
import random
import system { FakeDisk }
import ./draw { Pen }
import ./export
import ./fill { fill }
import ./geometry { Rectangle }
import ./store
import ./work_list { WorkList }

with Fs, Disk, FileInfo, FileControl = FakeDisk.new()

// The page has 2 by 2 tiles, of which three are cut short.
const width = 290
const height = 270

data Model { ink: List<Bool> = List.filled(width * height, false) }

fn Model.set(edit self, x: Int, y: Int, color: Color) { @ink[y * width + x] = color == :ink }

fn Model.fill(edit self, start: Point, color: Color) {
  var pending: List<(Int, Int)> = [(start.x, start.y)]
  while pending.pop() is some((x, y)) {
    if 0 <= x < width and 0 <= y < height and @ink[y * width + x] != (color == :ink) {
      @set(x, y, color)
      pending.extend([(x - 1, y), (x + 1, y), (x, y - 1), (x, y + 1)])
    }
  }
}

fn Model.text(self) -> List<u8> {
  var text = List<u8>()
  for at, is_ink in @ink {
    text.push(if is_ink { '#' } else { '.' })
    if at % width == width - 1 { text.push('\n') }
  }

  text
}

// Counts the tiles that are all ink, or all paper.
fn Model.plain_tiles(self, is_ink: Bool) -> Int {
  var has_other = [false; 4]
  for at, pixel in @ink {
    if pixel != is_ink { has_other[at / width / 256 * 2 + at % width / 256] = true }
  }

  has_other.count(has => not has)
}

fn expect_page_is(model: Model) {
  var page = open_to_read("page", 1 << 20), text = List<u8>()
  export.write(
    edit page,
    1,
    Rectangle { x: 0, y: 0, width, height },
    :text,
    row => text.extend(row),
  )
  expect text == model.text()
  expect page.census().blank == model.plain_tiles(false)
  expect page.census().solid == model.plain_tiles(true)
}

// Most places are at the edge of a tile or of the page.
fn random_coordinate(edit rng: random.Rng, length: Int) -> Int {
  [0, 255, 256, length - 1, 240 + rng.below(length - 240), rng.below(length)][rng.below(6)]
}

fn random_point(edit rng: random.Rng) -> Point {
  Point { x: random_coordinate(edit rng, width), y: random_coordinate(edit rng, height) }
}

fn random_rectangle(edit rng: random.Rng) -> Rectangle {
  a = random_point(edit rng)
  b = random_point(edit rng)
  Rectangle {
    x: min(a.x, b.x),
    y: min(a.y, b.y),
    width: (a.x - b.x).abs() + 1,
    height: (a.y - b.y).abs() + 1,
  }
}

// Speckles cover 40% of a rectangle, which leaves winding areas between them.
type Paint = rectangle | speckles | fill

// Makes the same change to the model and the page, and returns the page's count of changed pixels.
fn paint_both(
  edit model: Model,
  edit rng: random.Rng,
  paint: Paint,
  color: Color,
  memory: Size,
) -> Int {
  pen = Pen { layer: 1, color }
  area = random_rectangle(edit rng)
  if paint is :fill {
    start = random_point(edit rng)
    model.fill(start, color)
    return change(
      "page",
      memory,
      (edit page) => fill(edit page, pen, start, WorkList.new("page", memory)),
    )
  }

  var grid = ""
  for y in area.y..area.y + area.height {
    for x in area.x..area.x + area.width {
      is_painted = paint is :rectangle or rng.below(100) < 40
      if is_painted { model.set(x, y, color) }
      grid.push(if is_painted { '#' } else { '.' })
    }

    grid.push('\n')
  }

  io.save("grid", grid)
  change("page", memory, (edit page) => if paint is :rectangle {
    draw.rectangle(edit page, pen, area)
  } else {
    draw.grid(edit page, pen, Point { x: area.x, y: area.y }, io.open("grid"))
  })
}

fn undo() -> Bool {
  var opened = Store.open_to_edit("page")
  opened.undo()
}

test "drawing, filling and undoing agree with a plain grid of pixels" (
  seed: u64,
  is_memory_short: Bool,
) {
  set_time_limit(120s)
  store.create("page", Layout { width, height, layers: 1 })
  memory = if is_memory_short { 30_000 } else { 1 << 20 }  // That's two tiles and one block.
  var rng = random.new(seed), model = Model {}, earlier = List<Model>()
  for _ in 0..8 {
    if rng.below(5) == 0 {
      expect undo() == not earlier.is_empty()
      if earlier.pop() is some(before) { model = before }
    } else {
      before = copy model
      paint = Paint.all[rng.below(3)]
      changed = paint_both(edit model, edit rng, paint, Color.all[rng.below(2)], memory)
      expect changed
        == List.filled_by(width * height, at => at).count(at => model.ink[at] != before.ink[at])
      if changed > 0 { earlier.push(before) }
    }

    expect_page_is(model)
  }

  for before in reverse earlier {
    expect undo()
    expect_page_is(before)
  }

  expect not undo()
}
