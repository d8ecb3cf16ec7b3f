// The work that a fill has left, kept on disk apart from a buffer of a fixed size.
//
// Crossings come out in waves: all that are pushed during one wave make up the next. So a fill
// spreads as a ring, and the list holds about as much as the ring's length, and not its area.
import bytes { Bytes }
import io
import ./border { Border, Side }
import ./checksum { Damaged }
import ./geometry { Spot }
import ./scratch { nameless_file }

// The fill has come up to these pixels of a tile, from beyond this side of it.
pub data Crossing { spot: Spot, side: Side, pixels: Border }

Crossing is Bytes

const crossing_size = 64  // how many bytes one takes in memory

pub type WorkList { this_wave: Pile, next_wave: Pile }

// A stack of crossings. When its buffer is full, that's pushed on a stack of chunks in the file.
// Each chunk is followed by its length.
type Pile {
  file: io.File,
  file_size: Size = 0,
  buffer: List<Crossing> = [],
  buffer_size: Int,
  chunks: ProofOnly<List<Chunk>> = proof_only([]),
  is_intact: ProofOnly<Bool> = proof_only(true),
}
  claim @buffer.size < @buffer_size
  claim if @is_intact {
    (@file_size == 0) == @chunks.is_empty()
      and every at, chunk in @chunks { (chunk.start == 0) == (at == 0) }
  }

spec data Chunk { crossings: List<Crossing>, start: Int }

spec fn Pile.crossings(self) -> [Crossing] { @chunks.flat_map(chunk => chunk.crossings) + @buffer }

pub spec fn WorkList.pending(self) -> [Crossing] { @this_wave.crossings() + @next_wave.crossings() }

// Whether each chunk that was read back was the last that had been written and not read. This is
// all that the proofs suppose of the files.
pub spec fn WorkList.is_intact(self) -> Bool { @this_wave.is_intact and @next_wave.is_intact }

// `memory` is the number of bytes that the two buffers may take.
pub fn WorkList.new(folder: Path, memory: Size) -> WorkList {
  claim if succeeds { result.is_intact() and result.pending().is_empty() }
  claim if succeeds {
    size = max(result.this_wave.buffer_size, result.next_wave.buffer_size)
    size == 1 or 2 * size * crossing_size <= memory
  }

  buffer_size = max(memory / 2 / crossing_size, 1)
  WorkList {
    this_wave: Pile { file: nameless_file(folder), buffer_size },
    next_wave: Pile { file: nameless_file(folder), buffer_size },
  }
}

pub fn WorkList.push(edit self, crossing: Crossing) {
  claim @is_intact() == (old self).is_intact()
  claim if succeeds { @pending() == (old self).pending() + [crossing] }

  @next_wave.push(crossing)
}

pub fn WorkList.pop(edit self) -> Crossing? {
  claim if @is_intact() { (old self).is_intact() }

  // No crossing is lost or made up.
  claim if succeeds and @is_intact() {
    (result is none) == (old self).pending().is_empty() and every crossing: Crossing {
      (old self).pending().has(crossing) == (@pending().has(crossing) or result == crossing)
    }
  }

  if @this_wave.is_empty() { swap(edit @this_wave, edit @next_wave) }
  @this_wave.pop()
}

fn Pile.is_empty(self) -> Bool { @buffer.is_empty() and @file_size == 0 }

fn Pile.push(edit self, crossing: Crossing) {
  claim @is_intact == old @is_intact
  claim if succeeds { @crossings() == (old self).crossings() + [crossing] }

  @buffer.push(crossing)
  if @buffer.size < @buffer_size { return }

  var chunk = checksum.seal(bytes.encode(@buffer), @file_size)
  spec written = Chunk { crossings: @buffer, start: @file_size }
  @buffer.clear()
  chunk.put_le64(u64(chunk.size))
  @file.write_at(@file_size, chunk)
  @file_size += chunk.size
  @chunks = proof_only(@chunks + [written])
}

fn Pile.pop(edit self) -> Crossing? {
  claim if @is_intact { old @is_intact }
  claim if succeeds and @is_intact {
    if result is some(crossing) {
      (old self).crossings() == @crossings() + [crossing]
    } else {
      (old self).is_empty() and @is_empty()
    }
  }

  if @buffer.is_empty() and @file_size > 0 {
    (crossings, start) = @last_chunk() else fail Damaged { file: @file.name }
    @is_intact = proof_only(@is_intact and @chunks.last() == Chunk { crossings, start })
    @chunks = proof_only(@chunks[..max(@chunks.size - 1, 0)])
    @buffer = crossings
    @file_size = start
  }

  @buffer.pop()
}

fn Pile.last_chunk(self) -> (List<Crossing>, Size)? {
  end = @file_size - 8
  length = try Size.of((try @file.read_exact(end, 8)).load_le64(0))
  start = try Size.of(end - length)
  sealed = try @file.read_exact(start, length)
  crossings = try bytes.try_decode<List<Crossing>>(try checksum.unseal(sealed, start))
  if crossings.size == @buffer_size { (crossings, start) } else { none }
}
