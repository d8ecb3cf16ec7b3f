import system { FakeDisk }

with Fs, Disk, FileInfo, FileControl = FakeDisk.new()

test "a finished step lasts through a power cut" {
  first_step()
  second_step()
  Disk.restart(0)
  expect saved() == [5, 2, 6, 0]
  expect Store.open_to_read("page").steps() == 2
}

test "a power cut at any point leaves the whole step or none of it" {
  first_step()
  Disk.power_loss_after = each(0..32)
  second_step() catch _ {}
  Disk.restart(each(0..4))
  expect saved() == [1, 2, 0, 0] or saved() == [5, 2, 6, 0]
}

test "a step whose first differences don't fit on the disk gives their room back" {
  first_step()
  before = copy Fs.files
  Fs.free_bytes = 1000
  expect second_step() fails io.Error { reason: :full, .. }
  expect Fs.files == before
}

test "history that the head doesn't know of is kept until the next step" {
  first_step()
  file = io.open_to_write("page/canvas.history")
  file.resize(100_000)
  _ = Store.open_to_edit("page")
  expect file.size() == 100_000
  second_step()
  expect file.size() == Store.open_to_read("page").head.state.history_end
}
