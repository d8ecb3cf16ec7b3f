// Why the run-length coder, which works on whole words, agrees with the form's definition.
part of runs

spec fn word_before(bitmap: Bitmap, at: Int) -> u64 {
  require 0 <= at <= word_count

  if at == 0 { 0 } else { bitmap.words[at - 1] }
}

spec fn has_no_edge_in(bitmap: Bitmap, from: Int, to: Int) -> Bool {
  every at in from..to { not is_edge(bitmap, at) }
}

// Whether `edges` has just the edges of one word that are at pixel `done` or later.
spec fn has_edges_from(edges: u64, bitmap: Bitmap, at: Int, done: Int) -> Bool {
  every k in 0..64 {
    has_bit(edges, k) == (at * 64 + k >= done and is_edge(bitmap, at * 64 + k))
  }
}

spec fn has_edges_before(edges: Bitmap, bitmap: Bitmap, done: Int) -> Bool {
  every at in 0..pixel_count { is_set(edges, at) == (at < done and is_edge(bitmap, at)) }
}

proof fn lowest_bit(word: u64, k: Int) {
  require word != 0, 0 <= k < 64
  claim word.trailing_zeros() < 64 and has_bit(word, word.trailing_zeros()) by bits
  claim if k < word.trailing_zeros() { not has_bit(word, k) } by bits
  claim has_bit(word & (word - 1), k) == (has_bit(word, k) and k > word.trailing_zeros()) by bits
}

proof fn takes_lowest_edge(edges: u64, bitmap: Bitmap, at: Int, done: Int, run_start: Int) {
  require 0 <= at < word_count, at * 64 <= done <= at * 64 + 64, 0 <= run_start <= done
  require edges != 0, has_edges_from(edges, bitmap, at, done)

  spec edge = at * 64 + edges.trailing_zeros()
  claim done <= edge < at * 64 + 64
  claim has_edges_from(edges & (edges - 1), bitmap, at, edge + 1)
  claim code_from(bitmap, done, run_start)
    == leb128.encoding(edge - run_start) + code_from(bitmap, edge + 1, edge)

  prove every k in 0..64 {
    has_bit(edges & (edges - 1), k) == (has_bit(edges, k) and k > edges.trailing_zeros())
  } by {
    lowest_bit(edges, k)
  }

  prove every pixel in done..edge { not is_edge(bitmap, pixel) }
}

proof fn has_no_edges_left(bitmap: Bitmap, at: Int, done: Int, run_start: Int) {
  require 0 <= at < word_count, at * 64 <= done <= at * 64 + 64, 0 <= run_start <= done
  require has_edges_from(0, bitmap, at, done)
  claim code_from(bitmap, done, run_start) == code_from(bitmap, at * 64 + 64, run_start)
}

// Whether `rest` begins with the length of the run that ends at the first edge from `done` on.
spec fn starts_with_run(rest: [u8], bitmap: Bitmap, done: Int, run_start: Int) -> Bool {
  size = leb128.end(rest, 0)
  if not (0 < size <= rest.size) { return false }

  edge = run_start + leb128.first(rest)
  0 <= done <= edge < pixel_count
    and is_edge(bitmap, edge)
    and has_no_edge_in(bitmap, done, edge)
    and rest[size..] == code_from(bitmap, edge + 1, edge)
}

proof fn reads_a_run(rest: [u8], bitmap: Bitmap, done: Int, run_start: Int) {
  require 0 <= run_start <= done <= pixel_count
  require rest.size > 0, rest == code_from(bitmap, done, run_start)
  claim starts_with_run(rest, bitmap, done, run_start)
  decreases pixel_count - done

  if is_edge(bitmap, done) {} else { reads_a_run(rest, bitmap, done + 1, run_start) }
}

proof fn empty_code_has_no_edge(bitmap: Bitmap, done: Int, run_start: Int) {
  require 0 <= run_start <= done <= pixel_count, code_from(bitmap, done, run_start).size == 0
  claim has_no_edge_in(bitmap, done, pixel_count)
  decreases pixel_count - done

  if done < pixel_count { empty_code_has_no_edge(bitmap, done + 1, run_start) }
}

proof fn edges_by_word(edges: Bitmap, bitmap: Bitmap, at: Int) {
  require 0 <= at < word_count, has_edges_before(edges, bitmap, pixel_count)
  claim edges.words[at] == edges_of(bitmap.words[at], word_before(bitmap, at))

  expected = edges_of(bitmap.words[at], word_before(bitmap, at))
  prove every k in 0..64 { has_bit(edges.words[at], k) == has_bit(expected, k) }
}

proof fn edges_decide_pixels(bitmap: Bitmap, original: Bitmap, edges: Bitmap) {
  require has_edges_before(edges, original, pixel_count)
  require every at in 0..word_count {
    edges_of(bitmap.words[at], word_before(bitmap, at)) == edges.words[at]
  }

  claim bitmap == original

  prove every at in 0..word_count { bitmap.words[at] == original.words[at] } by {
    edges_by_word(edges, original, at)
    prove word_before(bitmap, at) == word_before(original, at)
  }
}
