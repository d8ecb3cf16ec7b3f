import system { FakeDisk }
import ./draw { Pen }
import ./geometry { Layout }
import ./page_folder

with Fs, Disk, FileInfo, FileControl = FakeDisk.new()

// The ink covers the last tile of the first row, and part of the tiles around it.
fn exported(area: Rectangle, format: Format) -> List<u8> {
  page_folder.create("page", Layout { width: 400, height: 300, layers: 1 })
  inked = Rectangle { x: 250, y: 0, width: 150, height: 257 }
  _ = canvas.change("page", 0, (edit page) => {
    draw.rectangle(edit page, Pen { layer: 1, color: :ink }, inked)
  })

  var page = canvas.open_to_read("page", 0), out = List<u8>()
  write(edit page, [1], area, format, piece => out.extend(piece))
  out
}

type Left = Int where 150 <= it <= 260
type Width = Int where 1 <= it <= 140

test "a region may start and end anywhere in a word" (x: Left, width: Width) {
  var inked_row = ""
  for at in x..x + width {
    inked_row.push(if at >= 250 { '#' } else { '.' })
  }

  expect exported(Rectangle { x, y: 255, width, height: 3 }, :text).utf8()
    == "{inked_row}\n{inked_row}\n{".".repeat(width)}\n"
}

test "a PBM's rows start with the highest bit, and are padded with paper" {
  expect exported(Rectangle { x: 247, y: 255, width: 11, height: 3 }, :pbm)
    == concat(["P4\n11 3\n", [0x1f, 0xe0, 0x1f, 0xe0, 0, 0]])
}
