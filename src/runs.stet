// The run-length form of a bitmap. It lists the lengths of the runs in reading order, as varints.
// The first run is paper and may be empty, the colors alternate, and the last run is left out.
must only panic explicitly

part proofs/runs

import leb128
import ./bitmap { Bitmap, all_bits, pixel_count, word_count }

// The form, a pixel at a time. The pixel before the first counts as paper.
pub spec fn code_of(bitmap: Bitmap) -> [u8] { code_from(bitmap, 0, 0) }

spec fn code_from(bitmap: Bitmap, at: Int, run_start: Int) -> [u8] {
  require 0 <= run_start <= at <= pixel_count
  decreases pixel_count - at

  if at == pixel_count { return [] }
  if not is_edge(bitmap, at) { return code_from(bitmap, at + 1, run_start) }
  leb128.encoding(at - run_start) + code_from(bitmap, at + 1, at)
}

spec fn is_edge(bitmap: Bitmap, at: Int) -> Bool { is_set(bitmap, at) != is_set(bitmap, at - 1) }

spec fn is_set(bitmap: Bitmap, at: Int) -> Bool {
  0 <= at < pixel_count and has_bit(bitmap.words[at / 64], at % 64)
}

// Returns the pixels that differ from the one before them. `previous` is the word before this one.
fn edges_of(word: u64, previous: u64) -> u64 { word ^ ((word <<% 1) | (previous >> 63)) }

// Undoes `edges_of`: each pixel is the parity of the edges up to it.
fn from_edges(edges: u64, previous: u64) -> u64 {
  claim edges_of(result, previous) == edges

  var word = edges
  word ^= word <<% 1
  word ^= word <<% 2
  word ^= word <<% 4
  word ^= word <<% 8
  word ^= word <<% 16
  word ^= word <<% 32
  if previous >> 63 == 1 { word ^ all_bits } else { word }
}

// Returns the code, or none if it would take `limit` bytes or more.
pub fn encode(bitmap: Bitmap, limit: Size) -> List<u8>? {
  claim (result is none) == (code_of(bitmap).size >= limit)
  claim if result is some(code) { code == code_of(bitmap) }

  var code = List<u8>(), run_start = 0, previous = u64(0)
  for at, word in bitmap.words {
    invariant previous == word_before(bitmap, at) and 0 <= run_start <= at * 64
    invariant at == 0 or code.size < limit

    // What has been written, and what the rest of the pixels will add, make up the whole code.
    invariant code + code_from(bitmap, at * 64, run_start) == code_of(bitmap)

    var edges = edges_of(word, previous)
    spec var done = at * 64
    while edges != 0 {
      // `edges` has this word's edges that are still to be written.
      invariant has_edges_from(edges, bitmap, at, done)
      invariant code + code_from(bitmap, done, run_start) == code_of(bitmap)

      run_end = at * 64 + edges.trailing_zeros()
      proof takes_lowest_edge(edges, bitmap, at, done, run_start)
      leb128.put(edit code, u64(run_end - run_start))
      run_start = run_end
      spec done = run_end + 1
      edges &= edges - 1
    }

    proof has_no_edges_left(bitmap, at, done, run_start)
    if code.size >= limit { return none }
    previous = word
  }

  code
}

// Returns none if the bytes aren't a code.
pub fn decode(code: [u8]) -> Bitmap? {
  claim every original: Bitmap {
    if code == code_of(original) { result == original }
  }

  var bitmap = try read_edges(code), previous = u64(0)
  spec edges = bitmap
  for index in 0..word_count {
    invariant previous == word_before(bitmap, index)

    previous = from_edges(bitmap.words[index], previous)
    bitmap.words[index] = previous
  }

  prove every original: Bitmap {
    if has_edges_before(edges, original, pixel_count) { bitmap == original }
  } by {
    edges_decide_pixels(bitmap, original, edges)
  }

  bitmap
}

// Returns the first pixel of each run, apart from the first run.
fn read_edges(code: [u8]) -> Bitmap? {
  claim every original: Bitmap {
    if code == code_of(original) {
      result is some(edges) and has_edges_before(edges, original, pixel_count)
    }
  }

  var edges = Bitmap.empty(), at = 0, run_end: Size = 0
  spec var done = 0
  while at < code.size {
    invariant every original: Bitmap {
      if code == code_of(original) {
        code[at..] == code_from(original, done, run_end) and has_edges_before(edges, original, done)
      }
    }

    spec rest = code[at..]
    prove every original: Bitmap {
      if code == code_of(original) { starts_with_run(rest, original, done, run_end) }
    } by {
      reads_a_run(rest, original, done, run_end)
    }

    length = try leb128.read(code, edit at)
    if length >= pixel_count - run_end { return none }
    run_end += Int(length)
    edges.words[run_end / 64] |= u64(1) << (run_end % 64)
    spec done = run_end + 1
  }

  prove every original: Bitmap {
    if code == code_of(original) { has_no_edge_in(original, done, pixel_count) }
  } by {
    empty_code_has_no_edge(original, done, run_end)
  }

  edges
}
