import system { FakeDisk }
import ./block { contents_size }
import ./geometry { Layout }
import ./page_folder
import ./space { finish_step }
import ./store { Store }

with Fs, Disk, FileInfo, FileControl = FakeDisk.new()

// The cache has room for two blocks, so that it's often emptied.
fn open_space() -> Space<Store> { Space.new(Store.open_to_edit("page"), 9000) }

fn new_space() -> Space<Store> {
  page_folder.create("page", Layout { width: 1, height: 1, layers: 1 })
  open_space()
}

type Owner = Int where 0 <= it < 4
type Action = write(Owner, SlotSize, u8) | drop(Owner) | finish_step

test "each slot keeps its bytes, whatever happens to the others" (actions: List<Action>) {
  var space = new_space(), held = Map<Owner, (Slot, List<u8>)>()
  for action in actions {
    match action {
      :write(owner, size, first) => {
        bytes = List.filled_by(size, at => first +% u8.wrap(at))
        held[owner] = (save(edit space, bytes, held.get(owner).map(had => had.0)), bytes)
      }
      :drop(owner) => if held.swap_remove(owner) is some((slot, _)) { free(edit space, slot) }
      :finish_step => finish_step(edit space)
    }

    for _, (slot, bytes) in held { expect load(edit space, slot) == bytes }
  }
}

test "a slot is changed in place while its bytes fit, and is reused once it's free" {
  var space = new_space()
  first = save(edit space, List.filled(100, u8(1)))
  second = save(edit space, List.filled(112, u8(2)), first)
  expect second.address == first.address
  expect save(edit space, List.filled(113, u8(3)), second).address != first.address
  expect save(edit space, List.filled(97, u8(4))).address == first.address
}

test "a slot's unused end is shorter than a block" {
  for at in 1..sizes.size { expect 0 < sizes[at] - sizes[at - 1] < contents_size }
}
