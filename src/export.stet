// Writes a region as a grid of pixels, a row at a time, with ink wherever any of the layers has it.
import io
import ./bitmap { bits_between }
import ./canvas { PageCanvas }
import ./geometry { Layer, Point, Rectangle }

pub type Format =
  | text  // a line for each row, with # for ink and . for paper
  | pbm   // a binary portable bitmap

const buffer_size = 1 << 16

// The text for each group of eight pixels.
const texts: List<[u8; 8]> = List.filled_by(256, text_of)

fn text_of(pixels: Int) -> [u8; 8] {
  var text = [u8('.'); 8]
  for at in 0..8 {
    if (pixels >> at) & 1 == 1 { text[at] = '#' }
  }

  text
}

pub fn write(
  edit canvas: PageCanvas,
  layers: [Layer],
  area: Rectangle,
  format: Format,
  add: fn([u8]) fails io.Error,
) {
  for layer in layers { canvas.layout.check_rectangle(layer, area) }
  var out = List<u8>()
  if format is :pbm { out.extend("P4\n{area.width} {area.height}\n") }

  right = area.x + area.width
  for y in area.y..area.y + area.height {
    for x in area.x..right by 64 {
      count = min(right - x, 64)
      var pixels = u64(0)
      for layer in layers {
        pixels |= read_pixels(edit canvas, layer, Point { x, y }, count)
      }

      put_pixels(edit out, format, pixels, count)
      if out.size >= buffer_size {
        add(out)
        out.clear()
      }
    }

    if format is :text { out.push('\n') }
  }

  add(out)
}

// Returns up to 64 pixels of a row, with the one at `start` in the lowest bit.
fn read_pixels(edit canvas: PageCanvas, layer: Layer, start: Point, count: Int) -> u64 {
  shift = start.x % 64
  var pixels = canvas.word_at(layer, start) >> shift
  if shift + count > 64 {
    pixels |= canvas.word_at(layer, Point { ..start, x: start.x + count - 1 }) <<% (64 - shift)
  }

  pixels & bits_between(0, count)
}

fn put_pixels(edit out: List<u8>, format: Format, pixels: u64, count: Int) {
  match format {
    :text => {
      end = out.size + count
      for byte in pixels.le_bytes() { out.extend(texts[byte]) }
      out.truncate(end)
    }
    :pbm => out.extend(pixels.reverse_bits().be_bytes()[..count.ceil_div(8)])
  }
}
