import random
import ./bitmap { Offset }

// The plain version, which visits one pixel at a time.
fn plain_connected(open: Bitmap, seeds: [(Offset, Offset)]) -> Bitmap {
  var reached = Bitmap.empty(), pending: List<(Int, Int)> = seeds.map(((x, y)) => (Int(x), Int(y)))
  while pending.pop() is some((x, y)) {
    if not (0 <= x < 256 and 0 <= y < 256) or not open.has(x, y) or reached.has(x, y) { continue }
    reached.add(x, y)
    pending.extend([(x - 1, y), (x + 1, y), (x, y - 1), (x, y + 1)])
  }

  reached
}

// Near 59%, the open areas are at their most winding.
type PercentOpen = Int where 50 <= it <= 70

test "a flood agrees with the plain version" (
  seed: u64,
  percent: PercentOpen,
  seeds: List<(Offset, Offset)>,
) {
  var rng = random.new(seed), open = Bitmap.empty(), seed_bits = Bitmap.empty()
  for at in 0..256 * 256 {
    if rng.below(100) < percent { open.add(at % 256, at / 256) }
  }

  for (x, y) in seeds { seed_bits.add(x, y) }
  expect connected(open, seed_bits) == plain_connected(open, seeds)
}

test "a flood doesn't wrap from the end of a row to the start of the next" {
  var open = Bitmap.empty(), seeds = Bitmap.empty()
  open.add(255, 7)
  open.add(0, 8)
  (x, y) = each((255, 7), (0, 8))
  seeds.add(x, y)
  expect connected(open, seeds) == seeds
}
