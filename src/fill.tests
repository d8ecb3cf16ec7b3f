import system { FakeDisk }
import ./geometry { Color, Rectangle }
import ./page_folder
import ./draw

with Fs, Disk, FileInfo, FileControl = FakeDisk.new()

const ink = draw.Pen { layer: 1, color: :ink }

fn fill_from(start: Point, memory: Size) -> Int { run("page", memory, Bucket { pen: ink }, start) }

test "a fill follows a corridor that winds in and out of the same tiles" {
  page_folder.create("page", Layout { width: 520, height: 41, layers: 1 })
  walls = canvas.change("page", 1 << 20, (edit page) => {
    for wall in 0..20 {
      area = Rectangle { x: wall % 2, y: 2 * wall + 1, width: 519, height: 1 }
      draw.rectangle(edit page, ink, area)
    }
  })

  expect fill_from(Point { x: 0, y: 0 }, each(0, 1 << 20)) == 520 * 41 - walls
}

test "a fill doesn't leak where four tiles meet" {
  page_folder.create("page", Layout { width: 512, height: 512, layers: 1 })
  _ = canvas.change("page", 0, (edit page) => {
    draw.rectangle(edit page, ink, Rectangle { x: 256, y: 0, width: 256, height: 256 })
    draw.rectangle(edit page, ink, Rectangle { x: 0, y: 256, width: 256, height: 256 })
  })

  expect fill_from(Point { x: 255, y: 255 }, 0) == 256 * 256
}

test "a fill comes back from a blank tile to the other side of a wall" {
  page_folder.create("page", Layout { width: 300, height: 9, layers: 1 })
  _ = canvas.change("page", 0, (edit page) => {
    draw.rectangle(edit page, ink, Rectangle { x: 0, y: 4, width: 256, height: 1 })
  })

  expect fill_from(Point { x: 0, y: 0 }, 0) == 300 * 9 - 256
}

// The fill goes round the island both ways and meets itself, in plain tiles and in drawn ones.
test "a fill around an island ends, even if it changes nothing" {
  page_folder.create("page", Layout { width: 1300, height: 1300, layers: 2 })
  _ = canvas.change("page", 0, (edit page) => {
    draw.rectangle(edit page, ink, Rectangle { x: 500, y: 500, width: 300, height: 300 })
  })

  (memory, start, around) = (each(0, 1 << 20), Point { x: 0, y: 0 }, 1300 * 1300 - 300 * 300)
  for (layer, color, changed) in [
    (2, Color.paper, 0),
    (2, Color.ink, around),
    (2, Color.ink, 0),
    (2, Color.paper, around),
    (1, Color.paper, 0),
    (1, Color.ink, around),
  ] {
    expect run("page", memory, Bucket { pen: draw.Pen { layer, color }, lines: [1] }, start)
      == changed
  }
}
