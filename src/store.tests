import file_details
import system { FakeDisk }
import ./block { contents_size }
import ./page_folder { FolderProblem, create }

with Fs, Disk, FileInfo, FileControl = FakeDisk.new()

const layout = Layout { width: 1, height: 1, layers: 1 }

fn block_of(number: Size, byte: u8) -> Block {
  Block { number, contents: List.filled(contents_size, byte) }
}

// Returns the byte that fills each of the first four blocks.
fn saved() -> List<u8> {
  store = Store.open_to_read("page")
  List.filled_by(4, number => {
    block = store.read(number)
    expect block == block_of(number, block.contents[0])
    block.contents[0]
  })
}

fn first_step() {
  create("page", layout)
  var store = Store.open_to_edit("page")
  store.write([block_of(0, 1), block_of(1, 2)])
  store.finish_step()
}

// Overwrites one block twice, and adds another.
fn second_step(is_finished: Bool = true) {
  var store = Store.open_to_edit("page")
  store.write([block_of(0, 3), block_of(2, 4)])
  store.write([block_of(0, 5), block_of(2, 6)])
  if is_finished { store.finish_step() }
}

test "a finished step lasts through a power cut" {
  first_step()
  second_step()
  Disk.restart(0)
  expect saved() == [5, 2, 6, 0]
  expect Store.open_to_read("page").steps() == 2
}

test "an unfinished step is reversed on opening, down to the last byte of each file" {
  first_step()
  before = copy Fs.files
  second_step(is_finished: false)
  expect Fs.files["page/canvas.tiles"] != before["page/canvas.tiles"]
  expect saved() == [1, 2, 0, 0]
  expect Fs.files == before
}

test "a reader that had to reverse a step still lets other readers in" {
  first_step()
  second_step(is_finished: false)
  reader = Store.open_to_read("page")
  expect io.open("page/canvas.head").lock(wait: 0s, shared: true) succeeds
  expect io.open_to_write("page/canvas.head").lock(wait: 0s) fails io.Error { reason: :busy, .. }
  expect reader.steps() == 1
}

test "a power cut at any point leaves the whole step or none of it" {
  first_step()
  Disk.power_loss_after = each(0..32)
  second_step() catch _ {}
  Disk.restart(each(0..4))
  expect saved() == [1, 2, 0, 0] or saved() == [5, 2, 6, 0]
}

test "a power cut during recovery only puts it off" {
  first_step()
  second_step(is_finished: false)
  Disk.power_loss_after = each(0..24)
  _ = Store.open_to_edit("page") catch _ {}
  Disk.restart(each(0..4))
  expect saved() == [1, 2, 0, 0]
}

test "a page is never made over another, even one that has lost its head" {
  expect saved() fails FolderProblem.no_page
  create("blank", layout)
  expect create("blank", layout) fails FolderProblem.has_page
  first_step()
  io.remove("page/canvas.head")
  expect create("page", layout) fails FolderProblem.has_page
}

test "a blank page whose head is cut to nothing is damaged, and not absent" {
  create("page", layout)
  io.open_to_write("page/canvas.head").resize(0)
  expect saved() fails Damaged { file: "page/canvas.head" }
}

test "a block that is damaged or cut off is reported" {
  first_step()
  file = io.open_to_write("page/canvas.tiles")
  if each(true, false) { file.write_at(5000, "?") } else { file.resize(5000) }
  expect saved() fails Damaged { file: "page/canvas.tiles" }
}

test "a history that is cut off is reported to an undo, and to a reader that has to recover" {
  first_step()
  is_finished = each(true, false)
  second_step(is_finished)
  io.open_to_write("page/canvas.history").resize(3)
  expect undo() fails Damaged { file: "page/canvas.history" }
  if not is_finished { expect saved() fails Damaged { file: "page/canvas.history" } }
}

fn undo(count: StepCount = 1) -> Bool {
  var store = Store.open_to_edit("page")
  store.undo(count)
}

test "undo goes back one step at a time, down to the last byte of each file" {
  first_step()
  before = copy Fs.files
  second_step()
  expect undo()
  expect Fs.files == before
  expect undo()
  expect saved() == [0, 0, 0, 0]
  expect not undo()
}

test "a power cut during an undo leaves the step undone or whole" {
  first_step()
  second_step()
  Disk.power_loss_after = each(0..24)
  _ = undo() catch _ { false }
  Disk.restart(each(0..4))
  expect saved() == [1, 2, 0, 0] or saved() == [5, 2, 6, 0]
}

test "an undo that was seen not to have happened doesn't happen when the head is damaged" {
  first_step()
  second_step()
  Disk.power_loss_after = 6  // This is between the two copies of the undo's first save.
  expect undo() fails io.Error { .. }
  Disk.restart(0)
  expect saved() == [5, 2, 6, 0]
  io.open_to_write("page/canvas.head").write_at(100, "?")
  expect saved() == [5, 2, 6, 0]
}

test "undo and recovery work on a full disk" {
  first_step()
  second_step()
  second_step(is_finished: false)
  Fs.free_bytes = 0
  expect undo()
  expect saved() == [1, 2, 0, 0]
}

test "damaged history stops an undo before it changes anything" {
  first_step()
  second_step()
  io.open_to_write("page/canvas.history").write_at(100, "?")
  expect undo() fails Damaged { file: "page/canvas.history" }
  expect saved() == [5, 2, 6, 0]
}

test "a history that has lost its last byte leaves the drawing readable" {
  first_step()
  file = io.open_to_write("page/canvas.history")
  file.resize(file.size() - 1)
  expect saved() == [1, 2, 0, 0]
}

// The third step overwrites a block that the second one added.
fn three_steps() {
  first_step()
  second_step()
  var store = Store.open_to_edit("page")
  store.write([block_of(1, 7), block_of(2, 8), block_of(3, 9)])
  store.finish_step()
}

test "several steps are undone together just as one at a time, also on a full disk" {
  three_steps()
  count = each(1..=3)
  before = copy Fs.files
  for _ in 0..count { expect undo() }
  expected = replace(edit Fs.files, before)
  Fs.free_bytes = 0
  expect undo(count)
  expect Fs.files == expected
}

test "an undo of more steps than there are changes nothing" {
  three_steps()
  before = copy Fs.files
  expect not undo(each(4, 2_147_483_647))
  expect Fs.files == before
}

test "a power cut during an undo of two steps leaves both undone or both whole" {
  three_steps()
  Disk.power_loss_after = each(0..30)
  is_done = undo(2) catch _ { false }
  Disk.restart(each(0..4))
  expect saved() == [1, 2, 0, 0] or (not is_done and saved() == [5, 7, 8, 9])
}

test "damage in the older of two steps stops their undo, or its recovery, before it begins" {
  three_steps()
  if each(true, false) {
    Disk.power_loss_after = 8  // This is just after the undo's first save of the head.
    expect undo(2) fails io.Error { .. }
    Disk.restart(0)
    expect Head.read(io.open("page/canvas.head")).state.has_unfinished_step()
  }

  io.open_to_write("page/canvas.history").write_at(100, "?")
  before = copy Fs.files
  expect undo(2) fails Damaged { file: "page/canvas.history" }
  expect Fs.files == before
}

// Each edit changes one byte and is written at once, so a step may overwrite a block many times.
// Edits only reach one block past the end, since new blocks leave no gap.
data Edit { block: u8, at: u16, byte: u8 }
type Command = step(Edit, List<Edit>) | undo(Few)
type Few = Int where 1 <= it <= 3
type Ending = finishes | is_killed | loses_power(after: Operations, seed: u8)
type Operations = Int where 0 <= it <= 46

fn edited(take blocks: List<Block>, change: Edit) -> (List<Block>, Size) {
  number = Int(change.block) % min(blocks.size + 1, 3)
  if number == blocks.size { blocks.push(block_of(number, 0)) }
  blocks[number].contents[Int(change.at) % contents_size] = change.byte
  (blocks, number)
}

fn run_command(command: Command, take blocks: List<Block>, is_killed: Bool) {
  var store = Store.open_to_edit("page")
  match command {
    :undo(count) => _ = store.undo(count)
    :step(first, rest) => {
      for change in [first] + rest {
        (next, number) = edited(blocks, change)
        store.write([next[number]])
        blocks = next
      }

      if not is_killed { store.finish_step() }
    }
  }
}

// Opens the page, and returns its number of steps and all its blocks.
fn version() -> (Size, List<Block>) {
  store = Store.open_to_read("page")
  (store.steps(), List.filled_by(store.block_count, number => store.read(number)))
}

test "whatever a crash is seen to have left, it stays so if a copy of the head is lost" (
  command: Command,
) {
  first_step()
  second_step()
  blocks = version().1
  Disk.power_loss_after = each(0..30)
  run_command(command, blocks, is_killed: false) catch _ {}

  // Seed 1 tears a copy. A reader leaves that as it is, since it may have no permission to write.
  (seed, is_opened_to_edit) = each((0, false), (0, true), (1, true))
  Disk.restart(seed)
  if is_opened_to_edit { _ = Store.open_to_edit("page") }
  seen = version()
  io.open_to_write("page/canvas.head").write_at(each(0, block_size), "????")
  expect version() == seen
}

type Harm = cut_off | flipped | zeroed | lengthened

fn harm_history(harm: Harm, position: u16) {
  file = io.open_to_write("page/canvas.history")
  held = file.read_all()
  at = Int(position) % held.size
  match harm {
    :cut_off => file.resize(at)
    :flipped => file.write_at(at, [held[at] ^ 1])
    :zeroed => file.write_at(at, List.filled(held.size - at, u8(0)))
    :lengthened => file.write_at(held.size, held[at..])
  }
}

test "any harm to the history costs only the undoing of old steps" (harm: Harm, position: u16) {
  first_step()
  second_step()
  harm_history(harm, position)
  expect saved() == [5, 2, 6, 0]

  before = version()
  run_command(:step(Edit { block: 1, at: 0, byte: 9 }, []), before.1, is_killed: false)
  expect version().1[1].contents[0] == 9
  expect undo()
  expect version() == before

  is_undone = undo() catch Damaged(_) { false }
  expect saved() == if is_undone { [1, 2, 0, 0] } else { [5, 2, 6, 0] }
}

test "harm to the history never lets an unfinished step be seen" (harm: Harm, position: u16) {
  first_step()
  second_step(is_finished: false)
  harm_history(harm, position)
  for _ in 0..2 {
    seen = saved() catch Damaged(_) { continue }
    expect seen == [1, 2, 0, 0]
  }
}

test "steps, undos, kills and power cuts in any order leave a whole version" (
  runs: List<(Command, Ending)>,
) {
  create("page", layout)
  var versions: List<List<Block>> = [[]]
  for (command, ending) in runs {
    blocks = copy versions[versions.size - 1]
    var if_done = copy versions
    if command is :step(first, rest) {
      var next = copy blocks
      for change in [first] + rest { next = edited(next, change).0 }
      if_done.push(next)
    } else if command is :undo(count) and versions.size > count {
      if_done.truncate(versions.size - count)
    }

    if ending is :is_killed and command is :step(_, _) {
      // Nothing looks at the page now, so that the next run may be cut short while it recovers.
      run_command(command, blocks, is_killed: true)
      continue
    }

    var is_done = true
    if ending is :loses_power(after, seed) {
      Disk.power_loss_after = after
      run_command(command, blocks, is_killed: false) catch _ { is_done = false }
      Disk.restart(seed)
    } else {
      run_command(command, blocks, is_killed: false)
    }

    (steps, held) = version()
    if is_done or steps == if_done.size - 1 { versions = if_done }
    expect steps == versions.size - 1
    expect held == versions[versions.size - 1]
  }
}

// A copy of the page that was taken between two commands.
data Backup { files: Map<Text, List<u8>>, version: (Size, List<Block>) }

fn back_up() -> Backup { Backup { version: version(), files: Fs.files } }

const old_pages = embed "old_pages/"

// The page "drawn" has two steps and one block. "grown" has three steps, of which the second adds
// two blocks to the first's one, and the third overwrites them all.
fn copy_first_release_page(page: Str = "drawn") {
  io.make_folders("page")
  for (path, contents) in old_pages {
    if path.strip_prefix("{page}/") is some(name) { io.save("page/{name}", contents) }
  }
}

type Origin = new | first_release

// Starts the page afresh, and returns backups from then and from after each command. A page of the
// first release is given a step that stays, since its files can't be told apart without one.
fn backups_of(origin: Origin, commands: [Command]) -> List<Backup> {
  io.remove_tree("page")
  var backups = List<Backup>()
  if origin == :new {
    create("page", layout)
  } else {
    copy_first_release_page()
    run_command(one_edit(1), version().1, is_killed: false)
  }

  backups.push(back_up())
  for command in commands {
    (steps, blocks) = version()
    if origin == :first_release
        and command is :undo(count)
        and steps - count < backups[0].version.0 {
      continue
    }

    run_command(command, blocks, is_killed: false)
    backups.push(back_up())
  }

  backups
}

fn one_edit(byte: u8) -> Command { :step(Edit { block: 0, at: 1000, byte }, []) }

// A label that a power cut tore, and whose other half has the head's stamp, looks just like damage.
fn is_only_torn() -> Bool {
  mark = Head.read(io.open("page/canvas.head")).state.finished
  found = label.read(io.open("page/canvas.tiles"), mark.label_start())
  not found.is_whole() and (found.newer else found.older) == mark.stamp
}

// Whether the page is refused as a mix of files. If so, it's refused to all, and left as it was.
fn is_refused() -> Bool {
  before = copy Fs.files
  _ = version() catch error {
    expect "{error}".contains(if is_only_torn() { "is damaged" } else { "don't belong together" })
    expect undo() fails _
    expect Fs.files == before
    return true
  }

  false
}

test "a head or tiles from any other moment or page are refused" (
  origins: (Origin, Origin),
  theirs: List<Command>,
  ours: List<Command>,
) {
  backups = backups_of(origins.0, theirs) + backups_of(origins.1, ours)
  now = back_up()
  for backup in backups {
    for name in ["page/canvas.head", "page/canvas.tiles"] {
      Fs.files[name] = backup.files[name]
      is_same = backup.version == now.version and backup.files[name] == now.files[name]
      expect is_refused() == not is_same
      Fs.files[name] = now.files[name]
    }
  }

  expect back_up() == now
}

// Cuts the power during a step or an undo, and puts back one file of a backup before anything else
// opens the page. `check` is given the two versions that the page may rightly have.
fn put_back_after_crash<E>(name: Str, check: fn([(Size, List<Block>)]) fails E) {
  twice = Command.step(Edit { block: 0, at: 9, byte: 4 }, [Edit { block: 0, at: 99, byte: 5 }])
  backups = backups_of(:new, [one_edit(1), one_edit(2), :undo(1), twice, one_edit(2), :undo(1)])
  before = version()
  change = Edit { block: 0, at: 1000, byte: 3 }
  (command, after) = each(
    (Command.step(change, []), (before.0 + 1, edited(before.1, change).0)),
    (Command.undo(1), backups[1].version),
    (Command.undo(2), backups[0].version),
  )

  Disk.power_loss_after = each(0..26)
  run_command(command, before.1, false) catch _ {}
  Disk.restart(each(0..4))
  crashed = copy Fs.files
  for backup in backups {
    Fs.files[name] = backup.files[name]
    check([before, after])
    Fs.files = crashed
  }
}

test "a head or tiles that are put back just after a crash never give a wrong drawing" {
  put_back_after_crash(each("page/canvas.head", "page/canvas.tiles"), versions => {
    expect is_refused() or versions.has(version())
  })
}

test "a page of the first release recovers on a disk that had no room for its label" {
  copy_first_release_page()
  before = version()
  Fs.free_bytes = each(200, 3000)
  expect run_command(one_edit(1), before.1, is_killed: false) fails io.Error { reason: :full, .. }
  expect Head.read(io.open("page/canvas.head")).state.has_unfinished_step()
  expect version() == before
}

// Cuts the power during an undo that takes a page back to before its label, and to fewer blocks
// than come before that. `check` is given backups that have the label, and the page's two right
// versions.
fn crash_in_undo_past_label<E>(check: fn([Backup], [(Size, List<Block>)]) fails E) {
  copy_first_release_page("grown")
  var backups = List<Backup>()
  for command in [one_edit(1), :undo(1), one_edit(2), one_edit(3)] {
    run_command(command, version().1, is_killed: false)
    if command is :step(_, _) { backups.push(back_up()) }
  }

  before = back_up()
  count = each(4, 5)
  for _ in 0..count { expect undo() }
  after = version()
  Fs.files = before.files
  io.sync_tree("page")

  Disk.power_loss_after = each(0..30)
  is_done = undo(count) catch _ { false }
  Disk.restart(each(0..4))
  check(backups, if is_done { [after] } else { [before.version, after] })
}

test "an undo that goes back into the first release's steps is whole, despite a power cut" {
  crash_in_undo_past_label((_, versions) => {
    expect versions.has(version())
    if version().0 > 0 { expect undo(version().0) }
    expect version() == (0, [])
  })
}

test "a head or tiles that are put back during such an undo never give a wrong drawing" {
  name = each("page/canvas.head", "page/canvas.tiles")
  crash_in_undo_past_label((backups, versions) => {
    crashed = copy Fs.files
    for backup in backups {
      Fs.files[name] = backup.files[name]
      expect is_refused() or versions.has(version())
      Fs.files = crashed
    }
  })
}

fn reads_to_open() -> Int {
  earlier = Disk.read_at.calls.size
  _ = Store.open_to_read("page")
  Disk.read_at.calls.size - earlier
}

test "opening a page takes no more reads when it has more blocks and steps" {
  first_step()
  at_first = reads_to_open()
  for number in 2..50 {
    var store = Store.open_to_edit("page")
    store.write([block_of(number, 7)])
    store.finish_step()
  }

  expect reads_to_open() == at_first and at_first > 0
}

test "opening a page to edit leaves every byte as it was, whichever release wrote it" {
  if each(Origin.all) == :new { first_step() } else { copy_first_release_page() }
  before = copy Fs.files
  _ = Store.open_to_edit("page")
  expect Fs.files == before
}

// Returns whether the steps were undone. If they weren't, no byte of any file has changed.
fn try_to_undo(count: StepCount) -> Bool {
  before = copy Fs.files
  is_undone = undo(count) catch Damaged(damage) {
    expect damage.file == "page/canvas.history"
    false
  }

  expect is_undone or Fs.files == before
  is_undone
}

test "with a history from any moment or page, each undo is exact or changes nothing" (
  origins: (Origin, Origin),
  theirs: List<Command>,
  ours: List<Command>,
) {
  foreign = backups_of(origins.0, theirs)
  own = backups_of(origins.1, ours)
  now = back_up()
  for backup in foreign + own {
    for count in 1..=3 {
      Fs.files = now.files
      Fs.files["page/canvas.history"] = backup.files["page/canvas.history"]
      expect version() == now.version
      var steps: Int = now.version.0
      while steps - count >= own[0].version.0 and try_to_undo(count) {
        steps -= count
        expect version() == own.last_where(earlier => earlier.version.0 == steps)?.version
      }
    }
  }
}

test "a history that is put back just after a crash never gives a wrong drawing" {
  put_back_after_crash("page/canvas.history", versions => {
    before = copy Fs.files["page/canvas.tiles"]
    seen = version() catch Damaged(damage) {
      expect damage.file == "page/canvas.history" and Fs.files["page/canvas.tiles"] == before
      return
    }

    expect versions.has(seen)
  })
}

test "history that the head doesn't know of is kept until the next step" {
  first_step()
  file = io.open_to_write("page/canvas.history")
  file.resize(100_000)
  _ = Store.open_to_edit("page")
  expect file.size() == 100_000
  second_step()
  expect file.size() == Store.open_to_read("page").head.state.history_end
}

test "a step whose first differences don't fit on the disk gives their room back" {
  first_step()
  before = copy Fs.files
  Fs.free_bytes = 1000
  expect second_step() fails io.Error { reason: :full, .. }
  expect Fs.files == before
}

// Copies the backup over the page's files, as cp does, but stops after `size` bytes of each. Then
// each block that a reader gets has to be of the drawing that it had opened.
fn read_during_restore(backup: Backup, keeps_time: Bool, size: Size) {
  blocks = version().1
  reader = Store.open_to_read("page")
  for name in ["canvas.head", "canvas.history", "canvas.tiles"] {
    file = io.open_to_write("page/{name}")
    modified = file.stat().modified
    file.resize(0)
    file.write_at(0, backup.files["page/{name}"].first_items(size))
    if keeps_time { file_details.set_metadata(file, modified: modified) }
  }

  for block in blocks {
    seen = reader.read(block.number) catch error {
      expect "{error}".contains("was written over")
      continue
    }

    expect seen == block
  }
}

test "a reader sees just its own drawing, whatever is copied over it, and however far" (
  origins: (Origin, Origin),
  theirs: List<Command>,
  ours: List<Command>,
  keeps_time: Bool,
  size: u16,
) {
  backups = backups_of(origins.0, theirs) + backups_of(origins.1, ours)
  now = back_up()
  for backup in backups {
    Fs.files = now.files
    read_during_restore(backup, keeps_time, size)
  }
}

test "so does a reader of a page that has no label, if the copy has another time" {
  copy_first_release_page()
  backup = back_up()
  expect undo()
  read_during_restore(backup, keeps_time: false, size: each(0, 100, 100_000))
}

test "a reader needs no permission to write" {
  first_step()
  for name in io.list_names("page") { file_details.chmod("page/{name}", 0o444) }
  file_details.chmod("page", 0o555)
  expect undo() fails io.Error { reason: :denied, .. }
  expect saved() == [1, 2, 0, 0]
}
