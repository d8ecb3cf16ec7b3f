import random
import ./geometry { Patch }

const whole = Extent { width: 256, height: 256 }

// The plain version of the run-length form, which looks at one pixel at a time.
fn plain_runs(ink: Bitmap) -> List<u8> {
  var code = List<u8>(), is_ink = false, length = 0
  for at in 0..256 * 256 {
    if ink.has(at % 256, at / 256) != is_ink {
      while length >= 128 {
        code.push(u8(128 + length % 128))
        length /= 128
      }

      code.push(u8(length))
      is_ink = not is_ink
      length = 0
    }

    length += 1
  }

  code
}

// Returns a bitmap that begins with this many runs of one pixel, the first of them ink.
fn dotted(run_count: Int) -> Bitmap {
  var ink = Bitmap.empty()
  for at in 0..run_count by 2 { ink.add(at % 256, at / 256) }
  ink
}

type MeanRun = Int where 1 <= it <= 40_000

test "a tile takes its smallest form, and reads back the same" (seed: u64, mean_run: MeanRun) {
  var rng = random.new(seed), ink = Bitmap.empty(), is_ink = rng.below(2) == 0
  for at in 0..256 * 256 {
    if rng.below(mean_run + 1) == 0 { is_ink = not is_ink }
    if is_ink { ink.add(at % 256, at / 256) }
  }

  coded = Tile.drawn(ink).encode(whole)
  code = plain_runs(ink)
  if ink.count() == 0 or ink.count() == 256 * 256 {
    expect coded == Coded { form: if is_ink { :solid } else { :blank } }
  } else if code.size < 8192 {
    expect coded == Coded { form: :runs, bytes: code }
  } else {
    expect coded.form == :raw and coded.bytes.size == 8192
  }

  expect coded.decode()?.pixels(whole, :ink) == ink
}

test "runs give way to raw pixels just where they stop being smaller" {
  smaller = Tile.drawn(dotted(8190)).encode(whole)
  expect smaller.form == :runs and smaller.bytes.size == 8190

  var ink = dotted(8190)
  _ = ink.paint(Bitmap.of(Patch { left: 0, top: 32, right: 256, bottom: 256 }), :ink)
  expect Tile.drawn(ink).encode(whole).bytes.size == 8191
  expect Tile.drawn(dotted(8192)).encode(whole).form == :raw
}

test "a tile at the page's edge is solid once its part of the page is" (extent: Extent) {
  var tile = Tile.plain(:paper)
  expect tile.paint(extent, Bitmap.of(extent.patch()), :ink) == extent.width * extent.height
  expect tile.encode(extent) == Coded { form: :solid }
  expect tile.pixels(extent, :paper).is_empty()
  expect tile.paint(extent, Bitmap.of(extent.patch()), :paper) == extent.width * extent.height
  expect tile.encode(extent) == Coded { form: :blank }
}

test "painting a whole tile counts the pixels that change" {
  var tile = Tile.drawn(dotted(10))
  expect tile.paint_all(Extent { width: 10, height: 3 }, :ink) == 25
  expect tile.paint_all(Extent { width: 10, height: 3 }, :ink) == 0
  expect tile.paint_all(Extent { width: 10, height: 3 }, :paper) == 30
}

test "bytes that aren't a tile are refused" {
  expect Coded { form: :raw, bytes: [1] }.decode() is none
  expect Coded { form: :runs, bytes: [0x80] }.decode() is none
  expect Coded { form: :runs, bytes: [0x80, 0x80, 0x04] }.decode() is none  // A run of 65,536.
  expect Coded { form: :runs, bytes: [0xff, 0xff, 0x03] }.decode() is not none
}
