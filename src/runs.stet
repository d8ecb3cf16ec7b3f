// The run-length form of a bitmap. It lists the lengths of the runs in reading order, as varints.
// The first run is paper and may be empty, the colors alternate, and the last run is left out.
must only panic explicitly

import leb128
import ./bitmap { Bitmap, all_bits, pixel_count, word_count }

// Returns the pixels that differ from the one before them. `previous` is the word before this one.
fn edges_of(word: u64, previous: u64) -> u64 { word ^ ((word <<% 1) | (previous >> 63)) }

// Undoes `edges_of`: each pixel is the parity of the edges up to it.
fn from_edges(edges: u64, previous: u64) -> u64 {
  claim edges_of(result, previous) == edges

  var word = edges
  word ^= word <<% 1
  word ^= word <<% 2
  word ^= word <<% 4
  word ^= word <<% 8
  word ^= word <<% 16
  word ^= word <<% 32
  if previous >> 63 == 1 { word ^ all_bits } else { word }
}

// Returns the code, or none if it would take `limit` bytes or more.
pub fn encode(bitmap: Bitmap, limit: Size) -> List<u8>? {
  claim if result is some(code) { code.size < limit }

  var code = List<u8>(), run_start = 0, previous = u64(0)
  for at, word in bitmap.words {
    var edges = edges_of(word, previous)
    while edges != 0 {
      run_end = at * 64 + edges.trailing_zeros()
      leb128.put(edit code, u64.of(run_end - run_start) else panic("edges come in order"))
      run_start = run_end
      edges &= edges - 1
    }

    if code.size >= limit { return none }
    previous = word
  }

  code
}

// Returns none if the bytes aren't a code.
pub fn decode(code: [u8]) -> Bitmap? {
  var bitmap = Bitmap.empty(), at = 0, run_end: Size = 0
  while at < code.size {
    length = try leb128.read(code, edit at)
    if length >= pixel_count - run_end { return none }
    run_end += Int(length)
    bitmap.words[run_end / 64] ^= u64(1) << (run_end % 64)
  }

  var previous = u64(0)
  for index in 0..word_count {
    previous = from_edges(bitmap.words[index], previous)
    bitmap.words[index] = previous
  }

  bitmap
}
