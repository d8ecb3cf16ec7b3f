// Finds the pixels of one tile that are connected to some seeds, 64 pixels at a time.
must only panic explicitly

import ./bitmap { Bitmap, WordIndex, word_count, words_per_row }

// Returns the runs of `open` that have a seed in them.
fn spread(seeds: u64, open: u64) -> u64 {
  spread_right(seeds, open) | spread_right(seeds.reverse_bits(), open.reverse_bits()).reverse_bits()
}

// Adding a seed to its run carries through the rest of that run, and clears it.
fn spread_right(seeds: u64, open: u64) -> u64 {
  inside = seeds & open
  (open & ~(open +% inside)) | inside
}

// Returns the open pixels that can be reached from an open seed by steps up, down, left and right.
pub fn connected(open: Bitmap, seeds: Bitmap) -> Bitmap {
  var reached = Bitmap.empty(), pending = List<WordIndex>()
  for at in 0..word_count { reach(open, edit reached, edit pending, at, seeds.words[at]) }

  // A word is pending if its neighbors haven't seen all that it has reached.
  while pending.pop() is some(at) {
    word = reached.words[at]
    if at >= words_per_row {
      reach(open, edit reached, edit pending, at - words_per_row, word)
    }

    if at < word_count - words_per_row {
      reach(open, edit reached, edit pending, at + words_per_row, word)
    }

    if at % words_per_row > 0 { reach(open, edit reached, edit pending, at - 1, word <<% 63) }
    if at % words_per_row < words_per_row - 1 {
      reach(open, edit reached, edit pending, at + 1, word >> 63)
    }
  }

  reached
}

inline fn reach(
  open: Bitmap,
  edit reached: Bitmap,
  edit pending: List<WordIndex>,
  at: WordIndex,
  seeds: u64,
) {
  if seeds & open.words[at] & ~reached.words[at] == 0 { return }

  reached.words[at] |= spread(seeds, open.words[at])
  pending.push(at)
}
