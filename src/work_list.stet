// The work that a fill has left, kept on disk apart from a buffer of a fixed size.
//
// Crossings come out in waves: all that are pushed during one wave make up the next. So a fill
// spreads as a ring, and the list holds about as much as the ring's length, and not its area.
import bytes { Bytes }
import io
import ./border { Border, Side }
import ./checksum { Damaged }
import ./geometry { Spot }

// The fill has come up to these pixels of a tile, from beyond this side of it.
pub data Crossing { spot: Spot, side: Side, pixels: Border }

Crossing is Bytes

// By default, a buffer holds 4,096 crossings.
const memory_per_crossing = 16 * 1024

pub type WorkList { this_wave: Pile, next_wave: Pile }

// A stack of crossings. When its buffer is full, that's pushed on a stack of chunks in the file.
// Each chunk is followed by its length.
type Pile { file: io.File, file_size: Size = 0, buffer: List<Crossing> = [], buffer_size: Int }
  claim @buffer.size < @buffer_size

// `memory` is the number of bytes that the whole program may keep, of which this takes a small
// part.
pub fn WorkList.new(folder: Path, memory: Size) -> WorkList {
  claim if succeeds {
    size = max(result.this_wave.buffer_size, result.next_wave.buffer_size)
    size == 1 or size * memory_per_crossing <= memory
  }

  buffer_size = max(memory / memory_per_crossing, 1)
  WorkList {
    this_wave: Pile { file: nameless_file(folder), buffer_size },
    next_wave: Pile { file: nameless_file(folder), buffer_size },
  }
}

// Recovery has no use for the work list, so a crash shouldn't leave it behind.
fn nameless_file(folder: Path) -> io.File {
  path: Path = "{folder}/canvas.work"
  file = io.open_to_write(path, durable: false)
  io.remove(path, durable: false)
  file
}

pub fn WorkList.push(edit self, crossing: Crossing) { @next_wave.push(crossing) }

pub fn WorkList.pop(edit self) -> Crossing? {
  if @this_wave.is_empty() { swap(edit @this_wave, edit @next_wave) }
  @this_wave.pop()
}

fn Pile.is_empty(self) -> Bool { @buffer.is_empty() and @file_size == 0 }

fn Pile.push(edit self, crossing: Crossing) {
  @buffer.push(crossing)
  if @buffer.size < @buffer_size { return }

  var chunk = checksum.seal(bytes.encode(@buffer), @file_size)
  @buffer.clear()
  chunk.put_le64(u64(chunk.size))
  @file.write_at(@file_size, chunk)
  @file_size += chunk.size
}

fn Pile.pop(edit self) -> Crossing? {
  if @buffer.is_empty() and @file_size > 0 {
    (crossings, start) = @last_chunk() else fail Damaged { file: @file.name }
    @buffer = crossings
    @file_size = start
  }

  @buffer.pop()
}

fn Pile.last_chunk(self) -> (List<Crossing>, Size)? {
  end = @file_size - 8
  length = try Size.of((try @file.read_exact(end, 8)).load_le64(0))
  start = try Size.of(end - length)
  sealed = try @file.read_exact(start, length)
  crossings = try bytes.try_decode<List<Crossing>>(try checksum.unseal(sealed, start))
  if crossings.size == @buffer_size { (crossings, start) } else { none }
}
