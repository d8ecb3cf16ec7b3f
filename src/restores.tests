import file_details
import system { FakeDisk }
import ./store {
  Backup, Command, Origin, Store, back_up, backups_of, copy_first_release_page, undo, version,
}

with Fs, Disk, FileInfo, FileControl = FakeDisk.new()

// Copies the backup over the page's files, as cp does, but stops after `size` bytes of each. Then
// each block that a reader gets has to be of the drawing that it had opened.
fn read_during_restore(backup: Backup, keeps_time: Bool, size: Size) {
  blocks = version().blocks
  reader = Store.open_to_read("page")
  for name in ["canvas.head", "canvas.history", "canvas.tiles"] {
    file = io.open_to_write("page/{name}")
    modified = file.stat().modified
    file.resize(0)
    file.write_at(0, backup.files["page/{name}"].first_items(size))
    if keeps_time { file_details.set_metadata(file, modified: modified) }
  }

  for block in blocks {
    seen = reader.read(block.number) catch error {
      expect "{error}".contains("was written over")
      continue
    }

    expect seen == block
  }
}

test "a reader sees just its own drawing, whatever is copied over it, and however far" (
  origins: (Origin, Origin),
  theirs: List<Command>,
  ours: List<Command>,
  keeps_time: Bool,
  size: u16,
) {
  backups = backups_of(origins.0, theirs) + backups_of(origins.1, ours)
  now = back_up()
  for backup in backups {
    Fs.files = now.files
    read_during_restore(backup, keeps_time, size)
  }
}

test "so does a reader of a page that has no label, if the copy has another time" {
  copy_first_release_page()
  backup = back_up()
  expect undo()
  read_during_restore(backup, keeps_time: false, size: each(0, 100, 100_000))
}
