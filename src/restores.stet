// Notices a backup that is restored while a command has the page's files open. A restore takes no
// lock. It either gives their names to other files, or writes over them.
import io
import ./head { Stamp }
import ./label

// One of the page's files lost its name, as in a restore, while we waited for the lock.
pub data Replaced { file: Text }

pub Replaced is Shown {
  fn text(self) -> LogLine {
    "{@file} was replaced or removed while this command was waiting"
  }
}

// Something that ignores the lock, such as a restore, wrote to the tiles while we were reading
// them.
pub data Overwritten { file: Text }

pub Overwritten is Shown {
  fn text(self) -> LogLine { "{@file} was written over while this command was reading it" }
}

// Whether the open file of this name has matched one that was looked up.
pub spec fn is_in_place(name: Str) -> Bool {
  any io.File.stat(file) returned held {
    file.name == name and any io.stat(_) returned some(found) {
      found.device == held.device and found.inode == held.inode
    }
  }
}

pub fn check_in_place(file: io.File, path: Path) {
  is_same = io.stat(path) is some(found) and found.is_same_file(file.stat())
  if not is_same { fail Replaced { file: file.name } }
}

// What changes when the tiles are written over. A copy may keep their time, and a page of the first
// release has no label, so it takes both.
pub data Fingerprint { stat: io.Stat, stamp: Stamp? }

// Fails unless the tiles still have this fingerprint.
pub fn Fingerprint.check(self, tiles: io.File, label_start: Int) {
  now = Fingerprint { stat: tiles.stat(), stamp: label.peek(tiles, label_start) }
  if now != self { fail Overwritten { file: tiles.name } }
}
