// The terms of the flood's proof, which works on whole words.
part of flood

spec fn has_all(set: u64, part: u64) -> Bool { part & ~set == 0 }

spec fn has_whole_runs(set: u64, open: u64) -> Bool {
  has_all(set, ((set <<% 1) | (set >> 1)) & open)
}

// Whether the four words around this one have all the open pixels that touch its own.
spec fn has_spread(set: Bitmap, open: Bitmap, at: Int) -> Bool {
  require 0 <= at < word_count

  is_passed(set.words[at], set, open, at)
}

spec fn is_passed(word: u64, set: Bitmap, open: Bitmap, at: Int) -> Bool {
  require 0 <= at < word_count

  (at < 4 or has_all(set.words[at - 4], word & open.words[at - 4]))
    and (at >= word_count - 4 or has_all(set.words[at + 4], word & open.words[at + 4]))
    and (at % 4 == 0 or has_all(set.words[at - 1], (word <<% 63) & open.words[at - 1]))
    and (at % 4 == 3 or has_all(set.words[at + 1], (word >> 63) & open.words[at + 1]))
}

spec fn is_subset(part: Bitmap, set: Bitmap) -> Bool {
  every at in 0..word_count { has_all(set.words[at], part.words[at]) }
}

spec fn is_closed(set: Bitmap, open: Bitmap) -> Bool {
  every at in 0..word_count {
    has_whole_runs(set.words[at], open.words[at]) and has_spread(set, open, at)
  }
}

spec fn is_settled(set: Bitmap, open: Bitmap, seeds: Bitmap) -> Bool {
  is_closed(set, open)
    and every at in 0..word_count { has_all(set.words[at], seeds.words[at] & open.words[at]) }
}

spec fn is_forced(set: Bitmap, open: Bitmap, seeds: Bitmap) -> Bool {
  every other: Bitmap {
    if is_settled(other, open, seeds) { is_subset(set, other) }
  }
}

spec fn is_underway(set: Bitmap, open: Bitmap, seeds: Bitmap) -> Bool {
  is_subset(set, open)
    and (every at in 0..word_count { has_whole_runs(set.words[at], open.words[at]) })
    and is_forced(set, open, seeds)
}

spec fn word_has_grown(before: u64, now: u64, open: u64) -> Bool {
  has_all(now, before)
    and (not has_all(open, before) or has_all(open, now))
    and (not has_whole_runs(before, open) or has_whole_runs(now, open))
}

spec fn has_grown(before: Bitmap, now: Bitmap, open: Bitmap) -> Bool {
  every at in 0..word_count {
    word_has_grown(before.words[at], now.words[at], open.words[at])
  }
}

// Whether each word that has changed is pending, along with those that were already.
spec fn is_noted(
  before: Bitmap,
  now: Bitmap,
  was_pending: [WordIndex],
  pending: [WordIndex],
) -> Bool {
  every at in 0..word_count {
    pending.has(at) or (now.words[at] == before.words[at] and not was_pending.has(at))
  }
}

proof fn spread_grows(before: u64, seeds: u64, open: u64) {
  claim word_has_grown(before, before | spread(seeds, open), open) by bits
  claim has_all(before | spread(seeds, open), seeds & open) by bits
}

proof fn spreads_no_further(before: u64, seeds: u64, open: u64, other: u64) {
  require has_all(other, before), has_all(other, seeds & open), has_whole_runs(other, open)
  claim has_all(other, before | spread(seeds, open)) by bits
}

proof fn keeps_spreading(before: Bitmap, now: Bitmap, open: Bitmap) {
  require is_subset(before, now)
  claim every at in 0..word_count {
    if now.words[at] == before.words[at] and has_spread(before, open, at) {
      has_spread(now, open, at)
    }
  }
}

// A closed set that has a word's pixels also has all that the word passes on.
proof fn passes_less(set: Bitmap, open: Bitmap, at: WordIndex) {
  claim every other: Bitmap {
    if is_subset(set, other) and is_closed(other, open) {
      is_passed(set.words[at], other, open, at)
    }
  }
}

// From words to pixels.

spec fn word_or_zero(set: Bitmap, is_there: Bool, at: Int) -> u64 {
  if is_there and 0 <= at < word_count { set.words[at] } else { 0 }
}

spec fn merged(seeds: u64, own: u64, above: u64, below: u64, left: u64, right: u64) -> u64 {
  seeds | (own <<% 1) | (own >> 1) | above | below | (left >> 63) | (right <<% 63)
}

// The pixels of a word that are seeds or touch the set.
spec fn wanted(set: Bitmap, seeds: Bitmap, at: Int) -> u64 {
  require 0 <= at < word_count

  merged(
    seeds.words[at],
    set.words[at],
    word_or_zero(set, true, at - 4),
    word_or_zero(set, true, at + 4),
    word_or_zero(set, at % 4 != 0, at - 1),
    word_or_zero(set, at % 4 != 3, at + 1),
  )
}

proof fn merged_bit(seeds: u64, own: u64, above: u64, below: u64, left: u64, right: u64, k: Int) {
  require 0 <= k < 64
  claim has_bit(merged(seeds, own, above, below, left, right), k)
    == (has_bit(seeds, k)
      or has_bit(own, k - 1)
      or has_bit(own, k + 1)
      or has_bit(above, k)
      or has_bit(below, k)
      or (k == 0 and has_bit(left, 63))
      or (k == 63 and has_bit(right, 0))) by bits
}

proof fn both_bits(a: u64, b: u64, k: Int) {
  require 0 <= k < 64
  claim has_bit(a & b, k) == (has_bit(a, k) and has_bit(b, k)) by bits
}

proof fn wanted_pixel(set: Bitmap, open: Bitmap, seeds: Bitmap, x: Int, y: Int) {
  require 0 <= x < tile_side, 0 <= y < tile_side
  claim has_bit(wanted(set, seeds, y * 4 + x / 64) & open.words[y * 4 + x / 64], x % 64)
    == (is_in(open, x, y) and (is_in(seeds, x, y) or touches(set, x, y)))

  at = y * 4 + x / 64
  zero_has_no_bits()
  both_bits(wanted(set, seeds, at), open.words[at], x % 64)
  merged_bit(
    seeds.words[at],
    set.words[at],
    word_or_zero(set, true, at - 4),
    word_or_zero(set, true, at + 4),
    word_or_zero(set, at % 4 != 0, at - 1),
    word_or_zero(set, at % 4 != 3, at + 1),
    x % 64,
  )
}

spec fn has_wanted(set: Bitmap, open: Bitmap, seeds: Bitmap, at: Int) -> Bool {
  require 0 <= at < word_count

  has_all(set.words[at], wanted(set, seeds, at) & open.words[at])
}

proof fn wanted_parts(set: Bitmap, open: Bitmap, seeds: Bitmap, at: Int) {
  require 0 <= at < word_count
  claim has_wanted(set, open, seeds, at)
    == (has_all(set.words[at], seeds.words[at] & open.words[at])
      and has_whole_runs(set.words[at], open.words[at])
      and (at < 4 or has_all(set.words[at], set.words[at - 4] & open.words[at]))
      and (at >= word_count - 4 or has_all(set.words[at], set.words[at + 4] & open.words[at]))
      and (at % 4 == 0 or has_all(set.words[at], (set.words[at - 1] >> 63) & open.words[at]))
      and (at % 4 == 3 or has_all(set.words[at], (set.words[at + 1] <<% 63) & open.words[at])))
}

proof fn settled_leaves_nothing_out(set: Bitmap, open: Bitmap, seeds: Bitmap) {
  require is_settled(set, open, seeds)
  claim leaves_nothing_out(set, open, seeds)

  prove every at in 0..word_count { has_wanted(set, open, seeds, at) } by {
    wanted_parts(set, open, seeds, at)
    prove at < 4 or has_spread(set, open, at - 4)
    prove at >= word_count - 4 or has_spread(set, open, at + 4)
    prove at % 4 == 0 or has_spread(set, open, at - 1)
    prove at % 4 == 3 or has_spread(set, open, at + 1)
  }

  prove every y in 0..tile_side {
    every x in 0..tile_side {
      if is_in(open, x, y) and (is_in(seeds, x, y) or touches(set, x, y)) { is_in(set, x, y) }
    }
  } by {
    wanted_pixel(set, open, seeds, x, y)
  }
}

proof fn word_has_wanted(set: Bitmap, open: Bitmap, seeds: Bitmap, at: Int) {
  require leaves_nothing_out(set, open, seeds), 0 <= at < word_count
  claim has_wanted(set, open, seeds, at)

  prove every k in 0..64 {
    has_bit(set.words[at], k) or not has_bit(wanted(set, seeds, at) & open.words[at], k)
  } by {
    wanted_pixel(set, open, seeds, at % 4 * 64 + k, at / 4)
    prove is_in(set, at % 4 * 64 + k, at / 4) == has_bit(set.words[at], k)
  }
}

proof fn leaving_nothing_out_settles(set: Bitmap, open: Bitmap, seeds: Bitmap) {
  require leaves_nothing_out(set, open, seeds)
  claim is_settled(set, open, seeds)

  prove every at in 0..word_count { has_wanted(set, open, seeds, at) } by {
    word_has_wanted(set, open, seeds, at)
  }

  prove every at in 0..word_count {
    has_all(set.words[at], seeds.words[at] & open.words[at])
      and has_whole_runs(set.words[at], open.words[at])
  }

  prove every at in 0..word_count { has_spread(set, open, at) } by {
    if at >= 4 { wanted_parts(set, open, seeds, at - 4) }
    if at < word_count - 4 { wanted_parts(set, open, seeds, at + 4) }
    if at % 4 != 0 { wanted_parts(set, open, seeds, at - 1) }
    if at % 4 != 3 { wanted_parts(set, open, seeds, at + 1) }
  }
}

proof fn in_pixels(set: Bitmap, open: Bitmap, seeds: Bitmap) {
  require is_subset(set, open), is_settled(set, open, seeds), is_forced(set, open, seeds)
  claim is_within(set, open) and leaves_nothing_out(set, open, seeds)
  claim every other: Bitmap {
    if leaves_nothing_out(other, open, seeds) { is_within(set, other) }
  } by {
    leaving_nothing_out_settles(other, open, seeds)
  }

  settled_leaves_nothing_out(set, open, seeds)
}

// If a tile's whole part of the page is open, one seed there reaches all of it.
pub proof fn floods_an_open_tile(extent: Extent, seeds: Bitmap, seed_x: Int, seed_y: Int) {
  require extent.has(seed_x, seed_y), is_in(seeds, seed_x, seed_y)

  spec whole = Bitmap.of(extent.patch())
  claim is_flood(whole, whole, seeds)

  prove every other: Bitmap {
    if leaves_nothing_out(other, whole, seeds) { is_within(whole, other) }
  } by {
    prove every y in 0..extent.height {
      every x in 0..extent.width { is_in(other, x, y) }
    } by {
      walks_to(extent, seeds, other, seed_x, seed_y, x, y)
    }
  }
}

proof fn walks_to(
  extent: Extent,
  seeds: Bitmap,
  set: Bitmap,
  x: Int,
  y: Int,
  to_x: Int,
  to_y: Int,
) {
  require leaves_nothing_out(set, Bitmap.of(extent.patch()), seeds)
  require extent.has(x, y), extent.has(to_x, to_y), is_in(set, x, y)
  claim is_in(set, to_x, to_y)
  decreases (to_x - x).abs() + (to_y - y).abs()

  if x != to_x or y != to_y {
    next_x = x + (to_x - x).sign()
    next_y = if x == to_x { y + (to_y - y).sign() } else { y }
    walks_to(extent, seeds, set, next_x, next_y, to_x, to_y)
  }
}
