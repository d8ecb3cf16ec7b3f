import file_details
import system { FakeDisk }

with Fs, Disk, FileInfo, FileControl = FakeDisk.new()

test "a reader that had to reverse a step still lets other readers in" {
  first_step()
  second_step(is_finished: false)
  reader = Store.open_to_read("page")
  expect io.open("page/canvas.head").lock(wait: 0s, shared: true) succeeds
  expect io.open_to_write("page/canvas.head").lock(wait: 0s) fails io.Error { reason: :busy, .. }
  expect reader.steps() == 1
}

test "a reader needs no permission to write" {
  first_step()
  for name in io.list_names("page") { file_details.chmod("page/{name}", 0o444) }
  file_details.chmod("page", 0o555)
  expect undo() fails io.Error { reason: :denied, .. }
  expect saved() == [1, 2, 0, 0]
}

test "opening a page to edit leaves every byte as it was, whichever release wrote it" {
  if each(Origin.all) == :new { first_step() } else { copy_first_release_page() }
  before = copy Fs.files
  _ = Store.open_to_edit("page")
  expect Fs.files == before
}

fn reads_to_open() -> Int {
  earlier = Disk.read_at.calls.size
  _ = Store.open_to_read("page")
  Disk.read_at.calls.size - earlier
}

test "opening a page takes no more reads when it has more blocks and steps" {
  first_step()
  at_first = reads_to_open()
  for number in 2..50 {
    var store = Store.open_to_edit("page")
    store.write([block_of(number, 7)])
    store.finish_step()
  }

  expect reads_to_open() == at_first and at_first > 0
}
