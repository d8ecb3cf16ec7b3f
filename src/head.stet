// The head file says which steps are finished, and so decides what a crash leaves behind.
//
// It's written in place, so that undo and recovery work on a full disk. It holds two copies of the
// state, in separate blocks, and one is always whole on disk while the other is being written.
import bytes { Bytes }
import io
import ./block { block_size }
import ./checksum { Damaged }
import ./first_release { blocks_before_label, label_blocks, unstamped }
import ./geometry { Layout }

// A random number that names one drawing of one page. A new page gets one, and so does each step.
pub type Stamp = u64

pub fn new_stamp() -> Stamp {
  claim result != unstamped

  Random.bytes(8).load_le64(0) | (1 << 63)
}

// The page as it stands between two steps.
pub data Mark {
  steps: Size = 0,
  history_size: Size = 0,
  block_count: Size = 0,  // This leaves out the label.
  stamp: Stamp = unstamped,
  label_place: Size? = none,  // how many blocks come before the label, if the tiles have one
}

// The history holds the finished steps, and then, up to `history_end`, the differences of a step
// that has to be reversed unless it finishes. Anything after that was never acted on.
pub data State {
  layout: Layout,
  finished: Mark = Mark {},
  history_end: Size = 0,
  newest_stamp: Stamp = unstamped,  // the unfinished step's, or else the same as `finished` has
} where finished.history_size <= history_end

State is Bytes { is_saved = true }

pub type Head {
  file: io.File,
  pub readonly state: State,
  contents: List<u8>,           // the state's bytes, just as the file has them
  source: CopyNumber,           // the copy that the state was read from
  pub readonly is_split: Bool,  // whether the other copy is whole too, and has another state
}
  claim parse(@contents) == @state

data WholeCopy { state: State, contents: List<u8> }

type CopyNumber = Int where 0 <= it <= 1

pub fn State.has_unfinished_step(self) -> Bool { @history_end > @finished.history_size }

// The mark that the unfinished step will leave, if it ends with this many blocks.
pub fn State.next_mark(self, block_count: Size) -> Mark {
  Mark {
    steps: @finished.steps + 1,
    history_size: @history_end,
    block_count,
    stamp: @newest_stamp,
    label_place: blocks_before_label(@finished),
  }
}

// These are positions in the tiles file, in bytes.
pub fn Mark.label_start(self) -> Int { blocks_before_label(self) * block_size }

pub fn Mark.block_start(self, number: Size) -> Int {
  // No block shares its place with the label or with another, and the first release's don't move.
  claim result % block_size == 0 and result != @label_start()
  claim result / block_size - Int(result > @label_start()) == number
  claim if @label_place is none and number < @block_count { result == number * block_size }

  (number + Int(number >= blocks_before_label(self))) * block_size
}

pub fn Mark.tiles_end(self) -> Int {
  // Cutting the file here loses no block, and not the label.
  claim every number in 0..@block_count { @block_start(number) + block_size <= result }
  claim if @label_place is some(place) and place <= @block_count {
    @label_start() + block_size <= result
  }

  (@block_count + label_blocks(self)) * block_size
}

// Makes the file, which appears whole or not at all. It fails if there is one already.
pub fn create(path: Path, layout: Layout, stamp: Stamp) {
  state = State { layout, finished: Mark { stamp, label_place: 0 }, newest_stamp: stamp }
  contents = encode(state)
  io.save_new(path, checksum.seal(contents, 0) + checksum.seal(contents, 1))
}

pub fn Head.read(take file: io.File) -> Head {
  // Unless it's split, damage to either copy can't bring out a different state.
  claim if succeeds { read_copy(_, 0) returned _ and read_copy(_, 1) called }
  claim if succeeds and not result.is_split {
    every read_copy(_, _) returned found { found is none or found?.state == result.state }
  }

  claim if succeeds {
    any read_copy(_, number) returned found {
      number == result.source and found?.contents == result.contents
    }
  }

  first = read_copy(file, 0)

  // A bad sector under a copy that isn't needed is no worse than damage to it.
  second = read_copy(file, 1) catch error {
    if first is none { fail error } else { none }
  }

  source = Int(first is none)
  is_split = first is some(one) and second is some(other) and one.state != other.state
  WholeCopy { state, contents } = (first else second) else fail Damaged { file: file.name }
  Head { file, state, contents, source, is_split }
}

fn read_copy(file: io.File, number: CopyNumber) -> WholeCopy? {
  decode(try file.read_exact(number * block_size, block_size), number)
}

// Call this before the first `save`. The run that wrote the copy we read may have died before its
// sync, and then a power cut during a write to the other copy could spoil them both.
//
// That copy may be the only whole one, so it gets the very bytes that it has, which no tear can
// spoil. Encoding the state again wouldn't give those, if an earlier release wrote it.
pub fn Head.confirm(edit self) {
  // Either copy is then enough to give the state that was read.
  claim if succeeds {
    Head.write_copy(_, _, 0) returned _ and Head.write_copy(_, _, 1) returned _
  }

  claim before Head.write_copy(_, written, number) {
    written == old @contents
      and parse(written) == old @state
      and (number == old @source or Head.write_copy(_, _, 1 - number) returned _)
  }

  @write_copy(@contents, @source)
  @write_copy(@contents, 1 - @source)
  @is_split = false
}

pub fn Head.save(edit self, state: State) {
  claim if succeeds { @state == state }
  claim if succeeds { io.File.write_at returned _ }
  claim if succeeds {
    after io.File.write_at(_, _, _) returned _ { io.File.sync returned _ }
  }

  // The copy that was read isn't touched until the other is on disk, and both get the new state.
  claim before Head.write_copy(_, written, number) {
    spells(written, state)
      and (number != old @source or Head.write_copy(_, _, 1 - number) returned _)
  }

  claim if succeeds {
    Head.write_copy(_, _, 0) returned _ and Head.write_copy(_, _, 1) returned _
  }

  contents = encode(state)
  @write_copy(contents, 1 - @source)
  @write_copy(contents, @source)
  @state = state
  @contents = contents
  @is_split = false
}

pub fn Head.name(self) -> Text { @file.name }

pub fn Head.unlock(self) { @file.unlock() }

fn Head.write_copy(self, contents: [u8], number: CopyNumber) {
  claim before io.File.write_at(_, at, block) {
    at == number * block_size and block == checksum.sealed_form(contents, number)
  }

  claim if succeeds {
    after io.File.write_at(_, _, _) returned _ { io.File.sync returned _ }
  }

  @file.write_at(number * block_size, checksum.seal(contents, number))
  @file.sync()
}

// Whether these bytes are the state, and then padding.
spec fn spells(contents: [u8], state: State) -> Bool {
  any end in 0..=contents.size { bytes.spells(contents[..end], state) }
}

fn encode(state: State) -> List<u8> {
  claim spells(result, state)

  var contents = bytes.encode(state)
  contents.grow_to(block_size - checksum.size, 0)
  contents
}

fn parse(contents: [u8]) -> State? {
  claim every state: State {
    if spells(contents, state) { result == state }
  }

  var at = 0
  bytes.try_decode_at<State>(contents, edit at)
}

fn decode(block: [u8], number: CopyNumber) -> WholeCopy? {
  claim every state: State {
    if checksum.is_sealed(block, number) and spells(block[..block.size - checksum.size], state) {
      result?.state == state
    }
  }

  claim if result is some(found) {
    block == checksum.sealed_form(found.contents, number) and parse(found.contents) == found.state
  }

  contents = try checksum.unseal(block, number)
  WholeCopy { state: try parse(contents), contents }
}
