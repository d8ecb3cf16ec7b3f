import system { FakeDisk }
import ./directory { Census }
import ./export
import ./geometry { Layout }
import ./page_folder

with Fs, Disk, FileInfo, FileControl = FakeDisk.new()

const ink = Pen { layer: 1, color: :ink }
const eraser = Pen { layer: 1, color: :paper }

fn new_page() {
  page_folder.create("page", Layout { width: 600, height: 300, layers: 1 })
}

// The caches hold one tile and one block.
fn paint(pen: Pen, area: Rectangle) -> Int {
  canvas.change("page", 0, (edit page) => rectangle(edit page, pen, area))
}

fn census() -> Census {
  var page = canvas.open_to_read("page", 0)
  page.census()
}

test "tiles change form as the ink changes" {
  new_page()
  expect paint(ink, Rectangle { x: 256, y: 0, width: 344, height: 257 }) == 344 * 257
  expect census() == Census { blank: 2, solid: 2, runs: 2, bytes: 5 }
  expect paint(ink, Rectangle { x: 256, y: 256, width: 344, height: 44 }) == 344 * 43
  expect census() == Census { blank: 2, solid: 4 }
  expect paint(eraser, Rectangle { x: 0, y: 0, width: 600, height: 299 }) == 344 * 299
  expect paint(eraser, Rectangle { x: 0, y: 299, width: 600, height: 1 }) == 344
  expect census() == Census { blank: 6 }
}

test "painting that changes nothing isn't a step" {
  new_page()
  expect paint(eraser, Rectangle { x: 5, y: 0, width: 595, height: 300 }) == 0
  expect canvas.steps(canvas.open_to_read("page", 0)) == 0
}

test "the longest line reaches its ends without overflow" {
  last = 2_147_483_646
  expect along(0, last, last, last) == last and along(last, 0, last, last) == 0
  expect along(0, 1, last / 2 - 1, last) == 0 and along(0, 1, last / 2, last) == 1
}

data GridLine { is_ink: List<Bool>, has_cr: Bool }
data GridFile { has_byte_order_mark: Bool, lines: List<GridLine>, has_last_ending: Bool }

fn GridLine.pixels(self) -> Text {
  var pixels = ""
  for is_ink in @is_ink {
    pixels.push(if is_ink { '#' } else { '.' })
  }

  pixels
}

fn GridFile.text(self) -> Text {
  var text = ""
  if @has_byte_order_mark { text.add("\u{feff}") }
  for at, each_line in @lines {
    text.add(each_line.pixels())
    if at < @lines.size - 1 or @has_last_ending {
      text.add(if each_line.has_cr { "\r\n" } else { "\n" })
    }
  }

  text
}

fn draw_grid(text: Str, corner: Point, memory: Size = 0) -> Int {
  io.save("grid", text)
  canvas.change("page", memory, (edit page) => grid(edit page, ink, corner, io.open("grid")))
}

fn exported(area: Rectangle) -> Text {
  var page = canvas.open_to_read("page", 1 << 24), text = List<u8>()
  export.write(edit page, [1], area, :text, piece => text.extend(piece))
  text.utf8_lossy()
}

type Margin = Int where 0 <= it <= 300

test "a grid is drawn if it just fits, however its lines end" (
  file: GridFile,
  x: Margin,
  y: Margin,
) {
  height =
    1 + (file.lines.find_last_where(each_line => not each_line.is_ink.is_empty()) else return)
  rows = file.lines[..height].map(each_line => each_line.pixels())
  width = rows.map(row => row.size).max() else panic("there is a row")
  corner = each(Point { x: 0, y: 0 }, Point { x, y })
  page_folder.create("page", Layout {
    width: corner.x + width,
    height: corner.y + height,
    layers: 1,
  })

  expect draw_grid(file.text(), corner) == file.text().count("#")
  expect exported(Rectangle { x: corner.x, y: corner.y, width, height })
    == rows.map(row => "{row.pad_end(width, '.')}\n").join("")
  expect draw_grid(file.text(), Point { ..corner, x: corner.x + 1 }) fails Outside.page(_, _)
  expect draw_grid(file.text(), Point { ..corner, y: corner.y + 1 }) fails Outside.page(_, _)
}

test "a stray character in a grid is refused, and its line is named" (
  before: GridFile,
  after: GridLine,
) {
  page_folder.create("page", Layout { width: 100_000, height: 100_000, layers: 1 })
  stray = each("x", " ", "\r#", "\r\r", ".\u{feff}")
  text = "{before.text()}{stray}{after.pixels()}\n#"
  var named_line = 0
  _ = draw_grid(text, Point { x: 0, y: 0 }) catch grid_file.BadGrid(bad) {
    named_line = bad.line_number
  }

  expect named_line == before.text().count("\n") + 1
}
