import system { FakeDisk }
import ./head { Head }
import ./matching { is_refused }
import ./store {
  Backup, Version, back_up, copy_first_release_page, one_edit, run_command, undo, version,
}

with Fs, Disk, FileInfo, FileControl = FakeDisk.new()

test "a page of the first release recovers on a disk that had no room for its label" {
  copy_first_release_page()
  before = version()
  Fs.free_bytes = each(200, 3000)
  expect run_command(one_edit(1), before.blocks, is_killed: false) fails io.Error {
    reason: :full,
    ..,
  }

  expect Head.read(io.open("page/canvas.head")).state.has_unfinished_step()
  expect version() == before
}

// Cuts the power during an undo that takes a page back to before its label, and to fewer blocks
// than come before that. `check` is given backups that have the label, and the page's two right
// versions.
fn crash_in_undo_past_label<E>(check: fn([Backup], [Version]) fails E) {
  copy_first_release_page("grown")
  var backups = List<Backup>()
  for command in [one_edit(1), :undo(1), one_edit(2), one_edit(3)] {
    run_command(command, version().blocks, is_killed: false)
    if command is :step(_, _) { backups.push(back_up()) }
  }

  before = back_up()
  count = each(4, 5)
  for _ in 0..count { expect undo() }
  after = version()
  Fs.files = before.files
  io.sync_tree("page")

  Disk.power_loss_after = each(0..30)
  is_done = undo(count) catch _ { false }
  Disk.restart(each(0..4))
  check(backups, if is_done { [after] } else { [before.version, after] })
}

test "an undo that goes back into the first release's steps is whole, despite a power cut" {
  crash_in_undo_past_label((_, versions) => {
    expect versions.has(version())
    if version().steps > 0 { expect undo(version().steps) }
    expect version() == Version { steps: 0, blocks: [] }
  })
}

test "a head or tiles that are put back during such an undo never give a wrong drawing" {
  name = each("page/canvas.head", "page/canvas.tiles")
  crash_in_undo_past_label((backups, versions) => {
    crashed = copy Fs.files
    for backup in backups {
      Fs.files[name] = backup.files[name]
      expect is_refused() or versions.has(version())
      Fs.files = crashed
    }
  })
}
