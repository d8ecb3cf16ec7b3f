// Tells whether a head and a tiles file belong together, so that neither is used with another's.
import io
import ./checksum { Damaged }
import ./first_release
import ./head { Head }
import ./label { Label }

// The head and the tiles are from different moments or pages. If no label was found where the head
// has it, damage could be the cause too.
pub data Mismatch { head: Text, tiles: Text, has_label: Bool }

pub Mismatch is Shown {
  fn text(self) -> LogLine {
    tiles = quoted_line(@tiles)
    if @has_label { return "{@head} and {tiles} don't belong together" }
    "{@head} and {tiles} don't belong together, or {tiles} is damaged"
  }
}

// Returns the tiles' label, and fails unless they are the ones that the head describes.
pub fn check_tiles(head: Head, tiles: io.File) -> Label {
  state = head.state
  found = check_label(head, tiles, state.finished.label_start())
  size = tiles.size()
  if size < state.finished.tiles_end() { fail Damaged { file: tiles.name } }
  if state.has_unfinished_step() { return found }

  if first_release.wrote(state.finished) {
    if first_release.has_later_step(state.finished, size) { fail mismatch(head, tiles, found) }
  } else if not found.is_whole() {
    fail Damaged { file: tiles.name }
  }

  found
}

// Returns the label that is here, and fails unless it suits the head.
pub fn check_label(head: Head, tiles: io.File, label_start: Int) -> Label {
  found = label.read(tiles, label_start)
  if not found.suits(head.state) { fail mismatch(head, tiles, found) }
  found
}

fn mismatch(head: Head, tiles: io.File, found: Label) -> Mismatch {
  Mismatch { head: head.name(), tiles: tiles.name, has_label: found != label.missing }
}
