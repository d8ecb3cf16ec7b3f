// Takes the lock on a page, which readers share and a change has alone, and opens its store.
part of store

// Waits for all other runs to close the store, and reverses any step that one left unfinished.
pub fn Store.open_to_edit(folder: Path) -> Store {
  claim if succeeds { result.is_between_steps() }
  claim before Store.recover(_, _) { has_sole_lock() }
  claim before io.File.lock(_, _, _) { turns.join returned _ }
  claim never uses files except [files.read, Files.open, turns.join, io.File.lock, Store.recover]

  files = Files.open(folder, is_read_only: false)
  turns.join(files.history)
  files.head.lock()
  Store.recover(folder, files)
}

// Shares the store with other readers, and writes nothing, unless a run was cut short.
pub fn Store.open_to_read(folder: Path) -> Store {
  claim if succeeds { result.is_between_steps() }
  claim if succeeds { result.opened_as is not none }
  claim before io.File.lock(_, _, _) { turns.give_way returned _ }
  claim before Store.recover(_, _) { has_sole_lock() }

  // The lock that it keeps is a shared one, however it got there.
  claim if succeeds { last io.File.lock(_, _, is_shared) returned _ and is_shared }

  deadline = Clock.monotonic() + turns.max_wait
  loop {
    shared_files = Files.open(folder, is_read_only: true)
    turns.give_way(shared_files.history, deadline)
    shared_files.head.lock(shared: true)
    store = Store.open(folder, shared_files)
    if not store.head.state.has_unfinished_step() and not store.head.is_split { return store }
    store.head.unlock()

    // Another reader may recover first and then read for a long time, so we soon look again.
    try_to_recover(folder)
  }
}

// Reverses any unfinished step, unless the store stays busy. Whoever has it will then see to that.
pub fn try_to_recover(folder: Path) {
  claim before Store.recover(_, _) { has_sole_lock() }
  claim never uses files except [files.read, Files.open, io.File.lock, Store.recover]

  files = Files.open(folder, is_read_only: false)
  files.head.lock(wait: 100ms) catch io.Error { reason: :busy, .. } { return }
  _ = Store.recover(folder, files)
}

spec fn has_sole_lock() -> Bool {
  last io.File.lock(_, _, is_shared) returned _ and not is_shared
}

// The head's file has been locked.
fn Store.open(folder: Path, take files: Files) -> Store {
  // Nothing is read until each of the three files has been found to have its name still.
  claim before io.File.read_exact(_, _, _) {
    is_in_place(files.head.name)
      and is_in_place(files.history.name)
      and is_in_place(files.tiles.name)
  }

  // No store is opened unless the label of its tiles suits its head.
  claim if succeeds {
    any label.read(file, at) returned found {
      file.name == result.tiles.name
        and at == result.head.state.finished.label_start()
        and found.suits(result.head.state)
    }
  }

  // To tell that, it reads no block of the drawing and no history, and it writes nothing.
  claim label.read.calls.size <= 1
  claim never uses io.File.read_exact except [Head.read, label.read]
  claim never uses files except [files.read]

  files.check_in_place(folder)

  stat = files.tiles.stat()  // This comes before any read, so that no later write is missed.
  head = Head.read(take files.head)
  history = History.of(take files.history)
  tiles = take files.tiles
  found = matching.check_tiles(head, tiles)
  opened_as = if files.is_read_only { Fingerprint { stat, stamp: found.newer } } else { none }
  block_count = head.state.finished.block_count
  Store { head, history, tiles, block_count, opened_as }
}
