import system { FakeDisk }
import ./directory { Census }
import ./geometry { Layout }
import ./store

with Fs, Disk, FileInfo, FileControl = FakeDisk.new()

const ink = Pen { layer: 1, color: :ink }
const eraser = Pen { layer: 1, color: :paper }

fn new_page() {
  store.create("page", Layout { width: 600, height: 300, layers: 1 })
}

// The caches hold one tile and one block.
fn paint(pen: Pen, area: Rectangle) -> Int {
  canvas.change("page", 0, (edit page) => rectangle(edit page, pen, area))
}

fn census() -> Census {
  var page = canvas.open_to_read("page", 0)
  page.census()
}

test "tiles change form as the ink changes" {
  new_page()
  expect paint(ink, Rectangle { x: 256, y: 0, width: 344, height: 257 }) == 344 * 257
  expect census() == Census { blank: 2, solid: 2, runs: 2, bytes: 5 }
  expect paint(ink, Rectangle { x: 256, y: 256, width: 344, height: 44 }) == 344 * 43
  expect census() == Census { blank: 2, solid: 4 }
  expect paint(eraser, Rectangle { x: 0, y: 0, width: 600, height: 299 }) == 344 * 299
  expect paint(eraser, Rectangle { x: 0, y: 299, width: 600, height: 1 }) == 344
  expect census() == Census { blank: 6 }
}

test "painting that changes nothing isn't a step" {
  new_page()
  expect paint(eraser, Rectangle { x: 5, y: 0, width: 595, height: 300 }) == 0
  expect canvas.open_to_read("page", 0).steps() == 0
}

test "the longest line reaches its ends without overflow" {
  last = 2_147_483_646
  expect along(0, last, last, last) == last and along(last, 0, last, last) == 0
  expect along(0, 1, last / 2 - 1, last) == 0 and along(0, 1, last / 2, last) == 1
}
