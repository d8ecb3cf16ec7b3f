// The head file says which steps are finished, and so decides what a crash leaves behind.
//
// It's written in place, so that undo and recovery work on a full disk. It holds two copies of the
// state, in separate blocks, and one is always whole on disk while the other is being written.
import bytes { Bytes }
import io
import ./checksum { Damaged }
import ./difference { block_size }
import ./geometry { Layout }

// A random number that names one drawing of one page. A new page gets one, and so does each step.
pub type Stamp = u64

// What the first release wrote has no stamp.
pub const unstamped: Stamp = 0

pub fn new_stamp() -> Stamp {
  claim result != unstamped

  Random.bytes(8).load_le64(0) | (1 << 63)
}

// The page as it stands between two steps.
pub data Mark {
  steps: Size = 0,
  history_size: Size = 0,
  block_count: Size = 0,  // This leaves out the label.
  stamp: Stamp = unstamped,
  label_place: Size? = none,  // how many blocks come before the label, if the tiles have one
}

// The history holds the finished steps, and then, up to `history_end`, the differences of a step
// that has to be reversed unless it finishes. Anything after that was never acted on.
pub data State {
  layout: Layout,
  finished: Mark = Mark {},
  history_end: Size = 0,
  newest_stamp: Stamp = unstamped,  // the unfinished step's, or else the same as `finished` has
} where finished.history_size <= history_end

State is Bytes { is_saved = true }

pub type Head {
  file: io.File,
  pub readonly state: State,
  source: CopyNumber,           // the copy that the state was read from
  pub readonly is_split: Bool,  // whether the other copy is whole too, and has another state
}

type CopyNumber = Int where 0 <= it <= 1

pub fn State.has_unfinished_step(self) -> Bool { @history_end > @finished.history_size }

// A page of the first release gets its label from its next step, after the blocks that it has then.
pub fn Mark.blocks_before_label(self) -> Size { @label_place else @block_count }

// These are positions in the tiles file, in bytes.
pub fn Mark.label_start(self) -> Int { @blocks_before_label() * block_size }

pub fn Mark.block_start(self, number: Size) -> Int {
  (number + Int(number >= @blocks_before_label())) * block_size
}

pub fn Mark.tiles_end(self) -> Int { (@block_count + Int(@label_place is not none)) * block_size }

// Makes the file, which appears whole or not at all. It fails if there is one already.
pub fn create(path: Path, layout: Layout, stamp: Stamp) {
  state = State { layout, finished: Mark { stamp, label_place: 0 }, newest_stamp: stamp }
  io.save_new(path, encode(state, 0) + encode(state, 1))
}

pub fn Head.read(take file: io.File) -> Head {
  // Unless it's split, damage to either copy can't bring out a different state.
  claim if succeeds { read_copy(_, 0) returned _ and read_copy(_, 1) called }
  claim if succeeds and not result.is_split {
    every read_copy(_, _) returned found { found is none or found == result.state }
  }

  claim if succeeds {
    any read_copy(_, number) returned found { number == result.source and found == result.state }
  }

  first = read_copy(file, 0)

  // A bad sector under a copy that isn't needed is no worse than damage to it.
  second = read_copy(file, 1) catch error {
    if first is none { fail error } else { none }
  }

  state = (first else second) else fail Damaged { file: file.name }
  Head { file, state, source: Int(first is none), is_split: (second else state) != state }
}

fn read_copy(file: io.File, number: CopyNumber) -> State? {
  decode(try file.read_exact(number * block_size, block_size), number)
}

// Call this before the first `save`. The run that wrote the copy we read may have died before its
// sync, and then a power cut during a write to the other copy could spoil them both.
pub fn Head.confirm(edit self) {
  // Either copy is then enough to give the state that was read.
  claim if succeeds {
    Head.write_copy(_, _, 0) returned _ and Head.write_copy(_, _, 1) returned _
  }

  claim before Head.write_copy(_, written, number) {
    written == old @state
      and (number == old @source or Head.write_copy(_, _, 1 - number) returned _)
  }

  @write_copy(@state, @source)
  @write_copy(@state, 1 - @source)
  @is_split = false
}

pub fn Head.save(edit self, state: State) {
  claim if succeeds { @state == state }
  claim if succeeds { io.File.write_at returned _ }
  claim if succeeds {
    after io.File.write_at(_, _, _) returned _ { io.File.sync returned _ }
  }

  // The copy that was read isn't touched until the other is on disk, and both get the new state.
  claim before Head.write_copy(_, written, number) {
    written == state and (number != old @source or Head.write_copy(_, _, 1 - number) returned _)
  }

  claim if succeeds {
    Head.write_copy(_, _, 0) returned _ and Head.write_copy(_, _, 1) returned _
  }

  @write_copy(state, 1 - @source)
  @write_copy(state, @source)
  @state = state
  @is_split = false
}

pub fn Head.name(self) -> Text { @file.name }

pub fn Head.unlock(self) { @file.unlock() }

fn Head.write_copy(self, state: State, number: CopyNumber) {
  claim before io.File.write_at(_, at, block) {
    at == number * block_size and spells(block, state, number)
  }

  claim if succeeds {
    after io.File.write_at(_, _, _) returned _ { io.File.sync returned _ }
  }

  @file.write_at(number * block_size, encode(state, number))
  @file.sync()
}

// Whether the block is this copy of this state.
spec fn spells(block: [u8], state: State, number: CopyNumber) -> Bool {
  checksum.is_sealed(block, number)
    and any end in 0..=block.size - checksum.size { bytes.spells(block[..end], state) }
}

fn encode(state: State, number: CopyNumber) -> List<u8> {
  claim spells(result, state, number)

  var contents = bytes.encode(state)
  spec end = contents.size
  contents.grow_to(block_size - checksum.size, 0)
  block = checksum.seal(contents, number)
  prove bytes.spells(block[..end], state)
  block
}

fn decode(block: [u8], number: CopyNumber) -> State? {
  claim every state: State {
    if spells(block, state, number) { result == state }
  }

  var at = 0
  bytes.try_decode_at<State>(try checksum.unseal(block, number), edit at)
}
