// Finds the pixels of one tile that are connected to some seeds, 64 pixels at a time.
must only panic explicitly

part proofs/flood

import ./bitmap { Bitmap, WordIndex, is_in, word_count, words_per_row }
import ./geometry { Extent, tile_side }

// Whether `set` has every open pixel that is a seed, or is beside, above or below one of its own.
pub spec fn leaves_nothing_out(set: Bitmap, open: Bitmap, seeds: Bitmap) -> Bool {
  every y in 0..tile_side {
    every x in 0..tile_side {
      if is_in(open, x, y) and (is_in(seeds, x, y) or touches(set, x, y)) { is_in(set, x, y) }
    }
  }
}

spec fn is_within(part: Bitmap, set: Bitmap) -> Bool {
  every y in 0..tile_side {
    every x in 0..tile_side {
      if is_in(part, x, y) { is_in(set, x, y) }
    }
  }
}

pub spec fn touches(set: Bitmap, x: Int, y: Int) -> Bool {
  is_in(set, x - 1, y) or is_in(set, x + 1, y) or is_in(set, x, y - 1) or is_in(set, x, y + 1)
}

// Whether `set` is the smallest set that leaves nothing out.
pub spec fn is_flood(set: Bitmap, open: Bitmap, seeds: Bitmap) -> Bool {
  is_within(set, open) and leaves_nothing_out(set, open, seeds) and every other: Bitmap {
    if leaves_nothing_out(other, open, seeds) { is_within(set, other) }
  }
}

// Returns the open pixels that can be reached from an open seed by steps up, down, left and right.
pub fn connected(open: Bitmap, seeds: Bitmap) -> Bitmap {
  claim is_flood(result, open, seeds)

  var reached = Bitmap.empty(), pending = List<WordIndex>()
  for at in 0..word_count {
    invariant is_underway(reached, open, seeds)

    // The open seeds of the earlier words have all been reached.
    invariant every i in 0..at { has_all(reached.words[i], seeds.words[i] & open.words[i]) }

    spec before = reached
    reach(open, edit reached, edit pending, at, seeds.words[at])
    proof keeps_spreading(before, reached, open)
  }

  while pending.pop() is some(at) {
    invariant is_underway(reached, open, seeds)
    invariant every i in 0..word_count { has_all(reached.words[i], seeds.words[i] & open.words[i]) }
    invariant every i in 0..word_count { pending.has(i) or has_spread(reached, open, i) }

    spec before = reached
    pass_on(open, edit reached, edit pending, at)
    proof keeps_spreading(before, reached, open)
  }

  proof in_pixels(reached, open, seeds)
  reached
}

// Spreads from one word to the four around it.
inline fn pass_on(
  open: Bitmap,
  edit reached: Bitmap,
  edit pending: List<WordIndex>,
  at: WordIndex,
) {
  claim has_grown(old reached, reached, open)
  claim is_noted(old reached, reached, old pending, pending)
  claim has_spread(reached, open, at)
  claim every other: Bitmap {
    if is_subset(old reached, other) and is_closed(other, open) { is_subset(reached, other) }
  }

  word = reached.words[at]
  spec first = reached
  proof passes_less(first, open, at)
  if at >= words_per_row {
    reach(open, edit reached, edit pending, at - words_per_row, word)
  }

  if at < word_count - words_per_row {
    reach(open, edit reached, edit pending, at + words_per_row, word)
  }

  if at % words_per_row > 0 { reach(open, edit reached, edit pending, at - 1, word <<% 63) }
  if at % words_per_row < words_per_row - 1 {
    reach(open, edit reached, edit pending, at + 1, word >> 63)
  }
}

// Spreads the seeds within one word. If it gains any pixels, it's pending until they're passed on.
inline fn reach(
  open: Bitmap,
  edit reached: Bitmap,
  edit pending: List<WordIndex>,
  at: WordIndex,
  seeds: u64,
) {
  claim has_grown(old reached, reached, open)
  claim is_noted(old reached, reached, old pending, pending)
  claim every i in 0..word_count { i == at or reached.words[i] == old reached.words[i] }
  claim has_all(reached.words[at], seeds & open.words[at])
  claim every other: Bitmap {
    if is_subset(old reached, other)
        and is_closed(other, open)
        and has_all(other.words[at], seeds & open.words[at]) {
      is_subset(reached, other)
    }
  }

  if seeds & open.words[at] & ~reached.words[at] == 0 { return }

  spec before = reached.words[at]
  prove every other: u64 {
    if has_all(other, before)
        and has_all(other, seeds & open.words[at])
        and has_whole_runs(other, open.words[at]) {
      has_all(other, before | spread(seeds, open.words[at]))
    }
  } by {
    spreads_no_further(before, seeds, open.words[at], other)
  }

  proof spread_grows(before, seeds, open.words[at])

  reached.words[at] |= spread(seeds, open.words[at])
  pending.push(at)
}

// Returns the runs of `open` that have a seed in them.
fn spread(seeds: u64, open: u64) -> u64 {
  spread_right(seeds & open, open) | spread_left(seeds & open, open)
}

// Adding a seed to its run carries through the rest of that run, and clears it.
fn spread_right(seeds: u64, open: u64) -> u64 { (open & ~(open +% seeds)) | seeds }

// Carries don't go this way, so the seeds make jumps that double in length.
fn spread_left(seeds: u64, open: u64) -> u64 {
  var reached = seeds, is_clear = open  // Whether a jump to each pixel meets only open ones.
  for doublings in 0..6 {
    reached |= is_clear & (reached >> (1 << doublings))
    is_clear &= is_clear >> (1 << doublings)
  }

  reached
}
