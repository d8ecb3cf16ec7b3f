// A page is a folder of three files. This names them, makes them and opens them.
import io
import ./block { block_size }
import ./geometry { Layout }
import ./head
import ./label
import ./restores

// The folder has no page in it, or already has one.
pub type FolderProblem = no_page | has_page

// They are all opened before the wait for the lock, so a restore of any of them can be noticed.
pub data Files { head: io.File, history: io.File, tiles: io.File, is_read_only: Bool }

fn head_path(folder: Path) -> Path { "{folder}/canvas.head" }

fn history_path(folder: Path) -> Path { "{folder}/canvas.history" }

fn tiles_path(folder: Path) -> Path { "{folder}/canvas.tiles" }

// Whether any of a page is there. A `create` that was killed may leave empty files, or a label.
fn has_page(folder: Path) -> Bool {
  if io.exists(head_path(folder)) or size_of(history_path(folder)) > 0 { return true }

  size = size_of(tiles_path(folder))
  if size != block_size { return size > 0 }
  label.read(io.open(tiles_path(folder)), 0) == label.missing
}

fn size_of(path: Path) -> Int { io.stat(path)?.size else 0 }

pub fn create(folder: Path, layout: Layout) {
  io.make_folders(folder)
  _lock = io.lock("{folder}/")  // Else two runs could each make one of the head and the label.
  if has_page(folder) { fail FolderProblem.has_page }

  stamp = head.new_stamp()
  _ = io.open_to_write(history_path(folder))
  io.save(tiles_path(folder), label.encode(stamp, stamp))
  head.create(head_path(folder), layout, stamp) catch io.Error { reason: :exists, .. } {
    fail FolderProblem.has_page
  }
}

pub fn Files.open(folder: Path, is_read_only: Bool) -> Files {
  if not has_page(folder) { fail FolderProblem.no_page }
  Files {
    head: open_file(head_path(folder), is_read_only),
    history: open_file(history_path(folder), is_read_only),
    tiles: open_file(tiles_path(folder), is_read_only),
    is_read_only,
  }
}

fn open_file(path: Path, is_read_only: Bool) -> io.File {
  if is_read_only { io.open(path) } else { io.open_to_write(path, create: false) }
}

// Fails unless the folder still has these very files.
pub fn Files.check_in_place(self, folder: Path) {
  restores.check_in_place(@head, head_path(folder))
  restores.check_in_place(@history, history_path(folder))
  restores.check_in_place(@tiles, tiles_path(folder))
}
