import system { FakeDisk }
import ./shares

with Fs, Disk, FileInfo, FileControl = FakeDisk.new()

type Action = push | pop
type BufferSize = Int where 1 <= it <= 4

fn new_list(buffer_size: Size) -> WorkList { WorkList.new("page", 2 * buffer_size * crossing_size) }

test "each crossing comes out once, in the wave after its own" (
  actions: List<Action>,
  buffer_size: BufferSize,
) {
  io.make_folders("page")
  var list = new_list(buffer_size)
  var this_wave = List<Crossing>(), next_wave = List<Crossing>()
  for number, action in actions + List.filled(actions.size + 1, Action.pop) {
    if action is :push {
      spot = Spot { layer: 1, column: number, row: 0 }
      crossing = Crossing { spot, side: :left, pixels: Border.full() }
      list.push(crossing)
      next_wave.push(crossing)
    } else {
      if this_wave.is_empty() { swap(edit this_wave, edit next_wave) }
      expect list.pop() == this_wave.pop()
    }

    expect max(list.this_wave.buffer.size, list.next_wave.buffer.size) < buffer_size
  }

  expect io.list_names("page").is_empty()
}

fn crossing_at(column: Int) -> Crossing {
  Crossing { spot: Spot { layer: 1, column, row: 0 }, side: :left, pixels: Border.full() }
}

test "at the default memory, a long list goes to disk and all comes back" {
  io.make_folders("page")
  var list = WorkList.new("page", shares.of_fill(64 << 20, has_marks: false).work_list)
  for column in 0..10_000 { list.push(crossing_at(column)) }
  expect list.next_wave.buffer.size == 10_000 - 2 * 4096
  for column in reverse 0..10_000 { expect list.pop() == crossing_at(column) }
  expect list.pop() is none
}

test "a damaged work file is reported, and gives no crossing" (position: u16) {
  io.make_folders("page")
  var list = new_list(buffer_size: 2)
  for column in 0..2 { list.push(crossing_at(column)) }
  var saved = list.next_wave.file.read_all()
  saved[Int(position) % saved.size] ^= 1
  list.next_wave.file.write_at(0, saved)
  expect list.pop() fails Damaged { .. }
}
