// The helpers that the tests of the store, its parts and the modules below it share, and the tests
// of the store as a whole.
import system { FakeDisk }
import ./block { contents_size }
import ./page_folder { create }

with Fs, Disk, FileInfo, FileControl = FakeDisk.new()

// A few fixed steps, which fill each block with one byte.

pub const layout = Layout { width: 1, height: 1, layers: 1 }

fn block_of(number: Size, byte: u8) -> Block {
  Block { number, contents: List.filled(contents_size, byte) }
}

// Returns the byte that fills each of the first four blocks.
pub fn saved() -> List<u8> {
  store = Store.open_to_read("page")
  List.filled_by(4, number => {
    block = store.read(number)
    expect block == block_of(number, block.contents[0])
    block.contents[0]
  })
}

pub fn first_step() {
  create("page", layout)
  var store = Store.open_to_edit("page")
  store.write([block_of(0, 1), block_of(1, 2)])
  store.finish_step()
}

// Overwrites one block twice, and adds another.
fn second_step(is_finished: Bool = true) {
  var store = Store.open_to_edit("page")
  store.write([block_of(0, 3), block_of(2, 4)])
  store.write([block_of(0, 5), block_of(2, 6)])
  if is_finished { store.finish_step() }
}

// The third step overwrites a block that the second one added.
fn three_steps() {
  first_step()
  second_step()
  var store = Store.open_to_edit("page")
  store.write([block_of(1, 7), block_of(2, 8), block_of(3, 9)])
  store.finish_step()
}

pub fn undo(count: StepCount = 1) -> Bool {
  var store = Store.open_to_edit("page")
  store.undo(count)
}

// Generated steps and undos, and the versions and backups that they leave.

// Each edit changes one byte and is written at once, so a step may overwrite a block many times.
// Edits only reach one block past the end, since new blocks leave no gap.
pub data Edit { block: u8, at: u16, byte: u8 }
pub type Command = step(Edit, List<Edit>) | undo(Few)
pub type Few = Int where 1 <= it <= 3

pub fn one_edit(byte: u8) -> Command { :step(Edit { block: 0, at: 1000, byte }, []) }

fn Edit.block_among(self, blocks: [Block]) -> Size { Int(@block) % min(blocks.size + 1, 3) }

pub fn edited(take blocks: List<Block>, change: Edit) -> List<Block> {
  number = change.block_among(blocks)
  if number == blocks.size { blocks.push(block_of(number, 0)) }
  blocks[number].contents[Int(change.at) % contents_size] = change.byte
  blocks
}

pub fn run_command(command: Command, take blocks: List<Block>, is_killed: Bool) {
  var store = Store.open_to_edit("page")
  match command {
    :undo(count) => _ = store.undo(count)
    :step(first, rest) => {
      for change in [first] + rest {
        number = change.block_among(blocks)
        blocks = edited(blocks, change)
        store.write([blocks[number]])
      }

      if not is_killed { store.finish_step() }
    }
  }
}

// All that a reader sees of a page.
pub data Version { steps: Size, blocks: List<Block> }

pub fn version() -> Version {
  store = Store.open_to_read("page")
  blocks = List.filled_by(store.block_count, number => store.read(number))
  Version { steps: store.steps(), blocks }
}

// A copy of the page that was taken between two commands.
pub data Backup { files: Map<Text, List<u8>>, version: Version }

pub fn back_up() -> Backup { Backup { version: version(), files: Fs.files } }

const old_pages = embed "old_pages/"

// The page "drawn" has two steps and one block. "grown" has three steps, of which the second adds
// two blocks to the first's one, and the third overwrites them all.
pub fn copy_first_release_page(page: Str = "drawn") {
  io.make_folders("page")
  for (path, contents) in old_pages {
    if path.strip_prefix("{page}/") is some(name) { io.save("page/{name}", contents) }
  }
}

pub type Origin = new | first_release

// Starts the page afresh, and returns backups from then and from after each command. A page of the
// first release is given a step that stays, since its files can't be told apart without one.
pub fn backups_of(origin: Origin, commands: [Command]) -> List<Backup> {
  io.remove_tree("page")
  var backups = List<Backup>()
  if origin == :new {
    create("page", layout)
  } else {
    copy_first_release_page()
    run_command(one_edit(1), version().blocks, is_killed: false)
  }

  backups.push(back_up())
  for command in commands {
    Version { steps, blocks } = version()
    if origin == :first_release
        and command is :undo(count)
        and steps - count < backups[0].version.steps {
      continue
    }

    run_command(command, blocks, is_killed: false)
    backups.push(back_up())
  }

  backups
}

// The store as a whole.

test "a block that is damaged or cut off is reported" {
  first_step()
  file = io.open_to_write("page/canvas.tiles")
  if each(true, false) { file.write_at(5000, "?") } else { file.resize(5000) }
  expect saved() fails Damaged { file: "page/canvas.tiles" }
}

type Ending = finishes | is_killed | loses_power(after: Operations, seed: u8)
type Operations = Int where 0 <= it <= 46

test "steps, undos, kills and power cuts in any order leave a whole version" (
  runs: List<(Command, Ending)>,
) {
  create("page", layout)
  var versions: List<List<Block>> = [[]]
  for (command, ending) in runs {
    blocks = copy versions[versions.size - 1]
    var if_done = copy versions
    if command is :step(first, rest) {
      var next = copy blocks
      for change in [first] + rest { next = edited(next, change) }
      if_done.push(next)
    } else if command is :undo(count) and versions.size > count {
      if_done.truncate(versions.size - count)
    }

    if ending is :is_killed and command is :step(_, _) {
      // Nothing looks at the page now, so that the next run may be cut short while it recovers.
      run_command(command, blocks, is_killed: true)
      continue
    }

    var is_done = true
    if ending is :loses_power(after, seed) {
      Disk.power_loss_after = after
      run_command(command, blocks, is_killed: false) catch _ { is_done = false }
      Disk.restart(seed)
    } else {
      run_command(command, blocks, is_killed: false)
    }

    seen = version()
    if is_done or seen.steps == if_done.size - 1 { versions = if_done }
    expect seen == Version { steps: versions.size - 1, blocks: versions[versions.size - 1] }
  }
}
