import system { FakeDisk }

with Fs, Disk, FileInfo, FileControl = FakeDisk.new()

// Recovery.

test "an unfinished step is reversed on opening, down to the last byte of each file" {
  first_step()
  before = copy Fs.files
  second_step(is_finished: false)
  expect Fs.files["page/canvas.tiles"] != before["page/canvas.tiles"]
  expect saved() == [1, 2, 0, 0]
  expect Fs.files == before
}

test "a power cut during recovery only puts it off" {
  first_step()
  second_step(is_finished: false)
  Disk.power_loss_after = each(0..24)
  _ = Store.open_to_edit("page") catch _ {}
  Disk.restart(each(0..4))
  expect saved() == [1, 2, 0, 0]
}

// Undo.

test "undo goes back one step at a time, down to the last byte of each file" {
  first_step()
  before = copy Fs.files
  second_step()
  expect undo()
  expect Fs.files == before
  expect undo()
  expect saved() == [0, 0, 0, 0]
  expect not undo()
}

test "several steps are undone together just as one at a time, also on a full disk" {
  three_steps()
  count = each(1..=3)
  before = copy Fs.files
  for _ in 0..count { expect undo() }
  expected = replace(edit Fs.files, before)
  Fs.free_bytes = 0
  expect undo(count)
  expect Fs.files == expected
}

test "an undo of more steps than there are changes nothing" {
  three_steps()
  before = copy Fs.files
  expect not undo(each(4, 2_147_483_647))
  expect Fs.files == before
}

test "undo and recovery work on a full disk" {
  first_step()
  second_step()
  second_step(is_finished: false)
  Fs.free_bytes = 0
  expect undo()
  expect saved() == [1, 2, 0, 0]
}

test "a power cut during an undo leaves the step undone or whole" {
  first_step()
  second_step()
  Disk.power_loss_after = each(0..24)
  _ = undo() catch _ { false }
  Disk.restart(each(0..4))
  expect saved() == [1, 2, 0, 0] or saved() == [5, 2, 6, 0]
}

test "a power cut during an undo of two steps leaves both undone or both whole" {
  three_steps()
  Disk.power_loss_after = each(0..30)
  is_done = undo(2) catch _ { false }
  Disk.restart(each(0..4))
  expect saved() == [1, 2, 0, 0] or (not is_done and saved() == [5, 7, 8, 9])
}

// A copy of the head that is lost after a crash.

test "an undo that was seen not to have happened doesn't happen when the head is damaged" {
  first_step()
  second_step()
  Disk.power_loss_after = 6  // This is between the two copies of the undo's first save.
  expect undo() fails io.Error { .. }
  Disk.restart(0)
  expect saved() == [5, 2, 6, 0]
  io.open_to_write("page/canvas.head").write_at(100, "?")
  expect saved() == [5, 2, 6, 0]
}

test "whatever a crash is seen to have left, it stays so if a copy of the head is lost" (
  command: Command,
) {
  first_step()
  second_step()
  blocks = version().blocks
  Disk.power_loss_after = each(0..30)
  run_command(command, blocks, is_killed: false) catch _ {}

  // Seed 1 tears a copy. A reader leaves that as it is, since it may have no permission to write.
  (seed, is_opened_to_edit) = each((0, false), (0, true), (1, true))
  Disk.restart(seed)
  if is_opened_to_edit { _ = Store.open_to_edit("page") }
  seen = version()
  io.open_to_write("page/canvas.head").write_at(each(0, block_size), "????")
  expect version() == seen
}

// A damaged history.

test "a history that is cut off is reported to an undo, and to a reader that has to recover" {
  first_step()
  is_finished = each(true, false)
  second_step(is_finished)
  io.open_to_write("page/canvas.history").resize(3)
  expect undo() fails Damaged { file: "page/canvas.history" }
  if not is_finished { expect saved() fails Damaged { file: "page/canvas.history" } }
}

test "a history that has lost its last byte leaves the drawing readable" {
  first_step()
  file = io.open_to_write("page/canvas.history")
  file.resize(file.size() - 1)
  expect saved() == [1, 2, 0, 0]
}

test "damaged history stops an undo before it changes anything" {
  first_step()
  second_step()
  io.open_to_write("page/canvas.history").write_at(100, "?")
  expect undo() fails Damaged { file: "page/canvas.history" }
  expect saved() == [5, 2, 6, 0]
}

test "damage in the older of two steps stops their undo, or its recovery, before it begins" {
  three_steps()
  if each(true, false) {
    Disk.power_loss_after = 8  // This is just after the undo's first save of the head.
    expect undo(2) fails io.Error { .. }
    Disk.restart(0)
    expect Head.read(io.open("page/canvas.head")).state.has_unfinished_step()
  }

  io.open_to_write("page/canvas.history").write_at(100, "?")
  before = copy Fs.files
  expect undo(2) fails Damaged { file: "page/canvas.history" }
  expect Fs.files == before
}

type Harm = cut_off | flipped | zeroed | lengthened

fn harm_history(harm: Harm, position: u16) {
  file = io.open_to_write("page/canvas.history")
  held = file.read_all()
  at = Int(position) % held.size
  match harm {
    :cut_off => file.resize(at)
    :flipped => file.write_at(at, [held[at] ^ 1])
    :zeroed => file.write_at(at, List.filled(held.size - at, u8(0)))
    :lengthened => file.write_at(held.size, held[at..])
  }
}

test "any harm to the history costs only the undoing of old steps" (harm: Harm, position: u16) {
  first_step()
  second_step()
  harm_history(harm, position)
  expect saved() == [5, 2, 6, 0]

  before = version()
  run_command(:step(Edit { block: 1, at: 0, byte: 9 }, []), before.blocks, is_killed: false)
  expect version().blocks[1].contents[0] == 9
  expect undo()
  expect version() == before

  is_undone = undo() catch Damaged(_) { false }
  expect saved() == if is_undone { [1, 2, 0, 0] } else { [5, 2, 6, 0] }
}

test "harm to the history never lets an unfinished step be seen" (harm: Harm, position: u16) {
  first_step()
  second_step(is_finished: false)
  harm_history(harm, position)
  for _ in 0..2 {
    seen = saved() catch Damaged(_) { continue }
    expect seen == [1, 2, 0, 0]
  }
}
