import random
import system { FakeDisk }
import ./bitmap { all_bits }
import ./grid_file { BadGrid }

with Fs, Disk, FileInfo, FileControl = FakeDisk.new()

fn tone_in(text: Str) -> Tone {
  io.save("tone", text)
  Tone.read(io.open("tone"))
}

fn whole_tile() -> Bitmap { Bitmap { words: List.filled(word_count, all_bits) } }

type Height = Int where 1 <= it <= 300

test "a tone repeats from the page's first pixel, in any tile" (
  seed: u64,
  width: Width,
  height: Height,
  spot: Spot,
) {
  var rng = random.new(seed)
  grid = List.filled_by(height, _ => List.filled_by(width, _ => "#."[rng.below(2)]))
  marked = (Tone.of(grid) else panic("its size is allowed")).marked(spot, whole_tile())
  var expected = Bitmap.empty()
  for y in 0..256 {
    for x in 0..256 {
      if grid[(spot.row * 256 + y) % height][(spot.column * 256 + x) % width] == '#' {
        expected.add(x, y)
      }
    }
  }

  expect marked == expected
}

test "a tone's lines may end as a grid's do" {
  expect tone_in(each("#.\n.#", "#.\r\n.#\r\n", "\u{feff}#.\n.#\n")) == tone_in("#.\n.#\n")
}

test "the largest tone is read to its last pixel" {
  text = "{".".repeat(1024)}\r\n".repeat(1023) + "{".".repeat(1023)}#\r\n"
  marked = tone_in(text).marked(Spot { layer: 1, column: 3, row: 7 }, whole_tile())
  expect marked.count() == 1 and marked.has(255, 255)
}

test "a tone of any other size or shape is refused" {
  empty = ["", "\u{feff}", "\n", "\r\n"]
  ragged = ["#.\n#\n", "#\n#.", "\n#\n", "#\n\n#\n", "#\n\n", "#\r\n\r\n"]
  for text in empty { expect tone_in(text) fails BadTone {} }
  for text in ragged { expect tone_in(text) fails BadTone {} }
  for unit in ["#", "#\n"] { expect tone_in(unit.repeat(1025)) fails BadTone {} }
}

test "a stray character is refused as it is in a grid" {
  expect tone_in("#.\n#x\n") fails BadGrid { line_number: 2 }
}
