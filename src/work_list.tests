import system { FakeDisk }

with Fs, Disk, FileInfo, FileControl = FakeDisk.new()

type Action = push | pop
type BufferSize = Int where 1 <= it <= 4

test "each crossing comes out once, in the wave after its own" (
  actions: List<Action>,
  buffer_size: BufferSize,
) {
  io.make_folders("page")
  var list = WorkList.new("page", buffer_size * memory_per_crossing)
  var this_wave = List<Crossing>(), next_wave = List<Crossing>()
  for number, action in actions + List.filled(actions.size + 1, Action.pop) {
    if action is :push {
      spot = Spot { layer: 1, column: number, row: 0 }
      crossing = Crossing { spot, side: :left, pixels: Border.full() }
      list.push(crossing)
      next_wave.push(crossing)
    } else {
      if this_wave.is_empty() { swap(edit this_wave, edit next_wave) }
      expect list.pop() == this_wave.pop()
    }

    expect max(list.this_wave.buffer.size, list.next_wave.buffer.size) < buffer_size
  }

  expect io.list_names("page").is_empty()
}
