import system { FakeDisk }
import ./store {
  Command, Edit, Origin, StepCount, Version, back_up, backups_of, edited, one_edit, run_command,
  undo, version,
}

with Fs, Disk, FileInfo, FileControl = FakeDisk.new()

// A head or tiles that are put back.

// A label that a power cut tore, and whose other half has the head's stamp, looks just like damage.
fn is_only_torn() -> Bool {
  mark = Head.read(io.open("page/canvas.head")).state.finished
  found = label.read(io.open("page/canvas.tiles"), mark.label_start())
  not found.is_whole() and (found.newer else found.older) == mark.stamp
}

// Whether the page is refused as a mix of files. If so, it's refused to all, and left as it was.
pub fn is_refused() -> Bool {
  before = copy Fs.files
  _ = version() catch error {
    expect "{error}".contains(if is_only_torn() { "is damaged" } else { "don't belong together" })
    expect undo() fails _
    expect Fs.files == before
    return true
  }

  false
}

test "a head or tiles from any other moment or page are refused" (
  origins: (Origin, Origin),
  theirs: List<Command>,
  ours: List<Command>,
) {
  backups = backups_of(origins.0, theirs) + backups_of(origins.1, ours)
  now = back_up()
  for backup in backups {
    for name in ["page/canvas.head", "page/canvas.tiles"] {
      Fs.files[name] = backup.files[name]
      is_same = backup.version == now.version and backup.files[name] == now.files[name]
      expect is_refused() == not is_same
      Fs.files[name] = now.files[name]
    }
  }

  expect back_up() == now
}

// Cuts the power during a step or an undo, and puts back one file of a backup before anything else
// opens the page. `check` is given the two versions that the page may rightly have.
fn put_back_after_crash<E>(name: Str, check: fn([Version]) fails E) {
  twice = Command.step(Edit { block: 0, at: 9, byte: 4 }, [Edit { block: 0, at: 99, byte: 5 }])
  backups = backups_of(:new, [one_edit(1), one_edit(2), :undo(1), twice, one_edit(2), :undo(1)])
  before = version()
  change = Edit { block: 0, at: 1000, byte: 3 }
  stepped = Version { steps: before.steps + 1, blocks: edited(before.blocks, change) }
  (command, after) = each(
    (Command.step(change, []), stepped),
    (Command.undo(1), backups[1].version),
    (Command.undo(2), backups[0].version),
  )

  Disk.power_loss_after = each(0..26)
  run_command(command, before.blocks, is_killed: false) catch _ {}
  Disk.restart(each(0..4))
  crashed = copy Fs.files
  for backup in backups {
    Fs.files[name] = backup.files[name]
    check([before, after])
    Fs.files = crashed
  }
}

test "a head or tiles that are put back just after a crash never give a wrong drawing" {
  put_back_after_crash(each("page/canvas.head", "page/canvas.tiles"), versions => {
    expect is_refused() or versions.has(version())
  })
}

// A history that is put back.

// Returns whether the steps were undone. If they weren't, no byte of any file has changed.
fn try_to_undo(count: StepCount) -> Bool {
  before = copy Fs.files
  is_undone = undo(count) catch Damaged(damage) {
    expect damage.file == "page/canvas.history"
    false
  }

  expect is_undone or Fs.files == before
  is_undone
}

test "with a history from any moment or page, each undo is exact or changes nothing" (
  origins: (Origin, Origin),
  theirs: List<Command>,
  ours: List<Command>,
) {
  foreign = backups_of(origins.0, theirs)
  own = backups_of(origins.1, ours)
  now = back_up()
  for backup in foreign + own {
    for count in 1..=3 {
      Fs.files = now.files
      Fs.files["page/canvas.history"] = backup.files["page/canvas.history"]
      expect version() == now.version
      var steps: Int = now.version.steps
      while steps - count >= own[0].version.steps and try_to_undo(count) {
        steps -= count
        expect version() == own.last_where(earlier => earlier.version.steps == steps)?.version
      }
    }
  }
}

test "a history that is put back just after a crash never gives a wrong drawing" {
  put_back_after_crash("page/canvas.history", versions => {
    before = copy Fs.files["page/canvas.tiles"]
    seen = version() catch Damaged(damage) {
      expect damage.file == "page/canvas.history" and Fs.files["page/canvas.tiles"] == before
      return
    }

    expect versions.has(seen)
  })
}
