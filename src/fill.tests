import system { FakeDisk }
import ./geometry { Rectangle }
import ./store

with Fs, Disk, FileInfo, FileControl = FakeDisk.new()

const ink = Pen { layer: 1, color: :ink }

fn fill_from(start: Point, memory: Size) -> Int {
  canvas.change("page", memory, (edit page) => {
    var work = WorkList.new("page", memory)
    fill(edit page, ink, start, edit work)
  })
}

test "a fill follows a corridor that winds in and out of the same tiles" {
  store.create("page", Layout { width: 520, height: 41, layers: 1 })
  walls = canvas.change("page", 1 << 20, (edit page) => {
    for wall in 0..20 {
      area = Rectangle { x: wall % 2, y: 2 * wall + 1, width: 519, height: 1 }
      draw.rectangle(edit page, ink, area)
    }
  })

  expect fill_from(Point { x: 0, y: 0 }, each(0, 1 << 20)) == 520 * 41 - walls
}

test "a fill doesn't leak where four tiles meet" {
  store.create("page", Layout { width: 512, height: 512, layers: 1 })
  _ = canvas.change("page", 0, (edit page) => {
    draw.rectangle(edit page, ink, Rectangle { x: 256, y: 0, width: 256, height: 256 })
    draw.rectangle(edit page, ink, Rectangle { x: 0, y: 256, width: 256, height: 256 })
  })

  expect fill_from(Point { x: 255, y: 255 }, 0) == 256 * 256
}

test "a fill comes back from a blank tile to the other side of a wall" {
  store.create("page", Layout { width: 300, height: 9, layers: 1 })
  _ = canvas.change("page", 0, (edit page) => {
    draw.rectangle(edit page, ink, Rectangle { x: 0, y: 4, width: 256, height: 1 })
  })

  expect fill_from(Point { x: 0, y: 0 }, 0) == 300 * 9 - 256
}
