import system { FakeDisk }

with Fs, Disk, FileInfo, FileControl = FakeDisk.new()

const layout = Layout { width: 1, height: 1, layers: 1 }

fn block_of(number: Size, byte: u8) -> Block {
  Block { number, contents: List.filled(contents_size, byte) }
}

// Returns the byte that fills each of the first four blocks.
fn saved() -> List<u8> {
  store = Store.open_to_read("page")
  List.filled_by(4, number => {
    block = store.read(number)
    expect block == block_of(number, block.contents[0])
    block.contents[0]
  })
}

fn first_step() {
  create("page", layout)
  var store = Store.open_to_edit("page")
  store.write([block_of(0, 1), block_of(1, 2)])
  store.finish_step()
}

// Overwrites one block twice, and adds another.
fn second_step(is_finished: Bool = true) {
  var store = Store.open_to_edit("page")
  store.write([block_of(0, 3), block_of(2, 4)])
  store.write([block_of(0, 5), block_of(2, 6)])
  if is_finished { store.finish_step() }
}

test "a finished step lasts through a power cut" {
  first_step()
  second_step()
  Disk.restart(0)
  expect saved() == [5, 2, 6, 0]
  expect Store.open_to_read("page").steps() == 2
}

test "an unfinished step is reversed on opening, down to the last byte of each file" {
  first_step()
  before = copy Fs.files
  second_step(is_finished: false)
  expect Fs.files["page/canvas.tiles"] != before["page/canvas.tiles"]
  expect saved() == [1, 2, 0, 0]
  expect Fs.files == before
}

test "a power cut at any point leaves the whole step or none of it" {
  first_step()
  Disk.power_loss_after = each(0..26)
  second_step() catch _ {}
  Disk.restart(each(0..4))
  expect saved() == [1, 2, 0, 0] or saved() == [5, 2, 6, 0]
}

test "a power cut during recovery only puts it off" {
  first_step()
  second_step(is_finished: false)
  Disk.power_loss_after = each(0..18)
  _ = Store.open_to_edit("page") catch _ {}
  Disk.restart(each(0..4))
  expect saved() == [1, 2, 0, 0]
}

test "a page is never made over another, even one that has lost its head" {
  expect saved() fails FolderProblem.no_page
  create("blank", layout)
  expect create("blank", layout) fails FolderProblem.has_page
  first_step()
  io.remove("page/canvas.head")
  expect create("page", layout) fails FolderProblem.has_page
}

test "a block that is damaged or cut off is reported" {
  first_step()
  file = io.open_to_write("page/canvas.tiles")
  if each(true, false) { file.write_at(5000, "?") } else { file.resize(5000) }
  expect saved() fails Damaged { file: "page/canvas.tiles" }
}

fn undo() -> Bool {
  var store = Store.open_to_edit("page")
  store.undo()
}

test "undo goes back one step at a time, down to the last byte of each file" {
  first_step()
  before = copy Fs.files
  second_step()
  expect undo()
  expect Fs.files == before
  expect undo()
  expect saved() == [0, 0, 0, 0]
  expect not undo()
}

test "a power cut during an undo leaves the step undone or whole" {
  first_step()
  second_step()
  Disk.power_loss_after = each(0..18)
  _ = undo() catch _ { false }
  Disk.restart(each(0..4))
  expect saved() == [1, 2, 0, 0] or saved() == [5, 2, 6, 0]
}

test "undo and recovery work on a full disk" {
  first_step()
  second_step()
  second_step(is_finished: false)
  Fs.free_bytes = 0
  expect undo()
  expect saved() == [1, 2, 0, 0]
}

test "damaged history stops an undo before it changes anything" {
  first_step()
  second_step()
  io.open_to_write("page/canvas.history").write_at(100, "?")
  expect undo() fails Damaged { file: "page/canvas.history" }
  expect saved() == [5, 2, 6, 0]
}
