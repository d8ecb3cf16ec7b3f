// One block of the tiles file, its label, says which drawing the other blocks hold. So one read
// tells whether that file and the head belong together.
//
// The label has two halves, and between steps both have the drawing's stamp. While a step is made
// or reversed, `newer` has that step's stamp, and `older` has the one before. Each write changes
// just one half, so the other outlasts a power cut.
import io
import ./block { block_size }
import ./checksum
import ./first_release { unstamped }
import ./head { Stamp, State }

const half_size = block_size / 2

// A half is none if it's missing, torn or damaged.
pub data Label { newer: Stamp?, older: Stamp? }

pub const missing = Label { newer: none, older: none }

pub fn Label.is_whole(self) -> Bool { @newer is not none and @older is not none }

// Whether all that can be read of it names the head's drawing, or the head's unfinished step.
pub fn Label.suits(self, state: State) -> Bool {
  // Between steps, a whole label suits just the head that has the stamp in both its halves.
  claim if @is_whole() and not state.has_unfinished_step() {
    result == (@newer == state.finished.stamp and @older == state.finished.stamp)
  }

  // Recovery never gets tiles that a third drawing has had any part in, or that lack their label.
  claim every stamp: Stamp {
    if result and (@newer == stamp or @older == stamp) {
      stamp == state.finished.stamp or stamp == state.newest_stamp
    }
  }

  claim if result and state.finished.stamp != unstamped { self != missing }

  // No label that a crash can leave is refused, wherever it stopped a step or tore a half.
  claim if self == missing and state.finished.stamp == unstamped { result }
  claim if state.has_unfinished_step() {
    (before, after) = (state.finished.stamp, state.newest_stamp)
    if (@older == before and (@newer is none or @newer == before or @newer == after))
        or (@newer == after and (@older is none or @older == after)) {
      result
    }
  }

  if self == missing { return first_release.wrote(state.finished) }
  half_suits(@newer, state) and half_suits(@older, state)
}

fn half_suits(half: Stamp?, state: State) -> Bool {
  stamp = half else return true
  stamp == state.finished.stamp or (state.has_unfinished_step() and stamp == state.newest_stamp)
}

pub fn read(tiles: io.File, at: Int) -> Label {
  decode(tiles.read_exact(at, block_size) else return missing)
}

// Returns the newer half's stamp without testing its checksum, which is much quicker than `read`.
pub fn peek(tiles: io.File, at: Int) -> Stamp? { (try tiles.read_exact(at, 8)).le64(0) }

pub fn encode(newer: Stamp, older: Stamp) -> List<u8> { encode_half(newer) + encode_half(older) }

fn decode(block: [u8]) -> Label {
  Label { newer: decode_half(block[..half_size]), older: decode_half(block[half_size..]) }
}

fn encode_half(stamp: Stamp) -> List<u8> {
  var contents = List<u8>()
  contents.put_le64(stamp)
  contents.grow_to(half_size - checksum.size, 0)
  checksum.seal(contents, 0)
}

fn decode_half(half: [u8]) -> Stamp? { (try checksum.unseal(half, 0)).le64(0) }

test "a label reads back, and harm to one half spares the other" (newer: u64, older: u64, at: u16) {
  var block = encode(newer, older)
  expect decode(block) == Label { newer, older }

  harmed = Int(at) % block_size
  block[harmed] ^= 1
  expect decode(block)
    == if harmed < half_size { Label { newer: none, older } } else { Label { newer, older: none } }
}
