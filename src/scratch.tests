import system { FakeDisk }
import ./bitmap { Bitmap }
import ./canvas
import ./geometry { Spot }

with Fs, Disk, FileInfo, FileControl = FakeDisk.new()

const layout = Layout { width: 100_000, height: 256, layers: 1 }

test "a scratch canvas starts blank, keeps what doesn't fit in memory, and leaves no file" (
  words: List<u64>,
) {
  io.make_folders("page")
  var page = canvas.open_scratch("page", layout, 0)
  tiles = words.first_items(20).map(word => Bitmap { words: List.filled(bitmap.word_count, word) })
  for column, ink in tiles {
    spot = Spot { layer: 1, column, row: 0 }
    expect page.plain_color(spot) == :paper
    page.paint(spot, ink, :ink)
  }

  for column, ink in tiles {
    expect page.pixels(Spot { layer: 1, column, row: 0 }, :ink) == ink
  }

  expect io.list_names("page").is_empty()
}

test "a damaged scratch file is reported, and gives no block" (position: u16) {
  io.make_folders("page")
  var scratch = Scratch.new("page", layout)
  scratch.write([scratch.read(0)])
  var saved = scratch.file.read_all()
  saved[Int(position) % saved.size] ^= 1
  scratch.file.write_at(0, saved)
  expect scratch.read(0) fails Damaged { file: "page/canvas.work" }
}
