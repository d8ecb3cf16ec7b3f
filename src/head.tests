import system { FakeDisk }

with Fs, Disk, FileInfo, FileControl = FakeDisk.new()

const layout = Layout { width: 300, height: 200, layers: 2 }

fn state_at(history_end: Size) -> State {
  State { layout, finished: Mark { stamp: 7, label_place: 0 }, history_end, newest_stamp: 7 }
}

fn save(state: State) {
  var head = Head.read(io.open_to_write("head", create: false))
  head.confirm()
  head.save(state)
}

fn saved() -> State { Head.read(io.open("head")).state }

fn damage(number: CopyNumber) {
  io.open_to_write("head").write_at(number * block_size + 5, "??")
}

test "either copy is enough, and losing both is reported" {
  create("head", layout, 7)
  save(state_at(1))
  first = each(0, 1)
  damage(first)
  expect saved() == state_at(1)
  damage(1 - first)
  expect saved() fails Damaged { .. }
}

test "a power cut leaves the old state or the new one, even if a copy was damaged" {
  create("head", layout, 7)
  if each(false, true) { damage(each(0, 1)) }
  io.sync("head")
  Disk.power_loss_after = each(0..9)
  save(state_at(1)) catch _ {}
  Disk.restart(each(0..6))
  expect saved() == state_at(0) or saved() == state_at(1)
}

test "a second copy that can't be read does no harm while the first is whole" {
  create("head", layout, 7)
  file = io.open("head")
  Disk.failing_calls = [1]
  expect Head.read(file).state == state_at(0)
  expect Disk.failing_calls.is_empty()
}
