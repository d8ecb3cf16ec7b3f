// Recovery and undo. Each finds a mark in the history, and both go back to it in the same way.
part of store

// How many steps one undo takes back.
pub type StepCount = Int where 1 <= it <= 2_147_483_647

// Opens the store, whose sole lock has been taken, and reverses any unfinished step.
fn Store.recover(folder: Path, take files: Files) -> Store {
  claim if succeeds { result.is_between_steps() }

  // Recovery takes back just the head's unfinished step, and has no other way to change the files.
  claim before Store.go_back_to(_, mark, _) {
    any Head.read(_) returned found {
      mark == found.state.finished
        and any History.step_start(_, end, stamp) returned _ {
          end == found.state.history_end and stamp == found.state.newest_stamp
        }
    }
  }

  // First it follows the history all the way back there, and finds that the label suits the head.
  claim before Store.go_back_to(_, mark, label_start) {
    last History.earlier_mark(_, newest_start, _) returned reached
      and reached == mark
      and any Head.read(_) returned found {
        any History.step_start(_, end, _) returned start {
          end == found.state.history_end and start == newest_start
        }
          and any label.read(_, at) returned held {
            at == label_start and at == newest_start.label_start() and held.suits(found.state)
          }
      }
  }

  claim never uses files except [files.read, Store.open, Head.confirm, Store.go_back_to]
  claim before Head.confirm(_) { Store.open returned _ }
  claim before Head.save(_, _) { Head.confirm returned _ }

  var store = Store.open(folder, files)
  state = store.head.state
  if not state.has_unfinished_step() {
    store.head.confirm()
    return store
  }

  // A history that is damaged, or has other steps here, stops this before it has begun.
  newest_start = store.history.step_start(state.history_end, state.newest_stamp)
  if store.history.earlier_mark(newest_start, state.finished.steps) != state.finished {
    fail Damaged { file: store.history.file.name }
  }

  // The head's mark may be from before the page had a label (first_release.stet).
  label_start = newest_start.label_start()
  _ = matching.check_label(store.head, store.tiles, label_start)
  store.head.confirm()
  store.go_back_to(state.finished, label_start)
  store
}

// Reverses the last `count` finished steps together, just as recovery would. Returns false if there
// are fewer.
pub fn Store.undo(edit self, count: StepCount) -> Bool {
  require not @head.state.has_unfinished_step()
  claim if succeeds { result == (old @head.state.finished.steps >= count) }
  claim if succeeds { result == (Store.go_back_to returned _) }

  // It takes back all of them in one go, or writes nothing, and no older step is lost.
  claim Store.go_back_to.calls.size <= 1
  claim never uses files except [files.read, Store.go_back_to]
  claim if succeeds {
    @steps() == old @steps() - if result { count } else { 0 }
  }

  claim before Store.go_back_to(_, _, at) { at == (old @head.state.finished).label_start() }
  claim before Store.go_back_to(_, mark, _) {
    last History.earlier_mark(_, later, steps) returned start
      and later == old @head.state.finished
      and steps == later.steps - count
      and start == mark
  }

  if @steps() < count { return false }

  // A history that is damaged, or has other steps here, stops the undo before it has begun.
  finished = @head.state.finished
  @go_back_to(@history.earlier_mark(finished, finished.steps - count), finished.label_start())
  true
}

// Reverses everything after the mark. From the first write on, the head calls all of that an
// unfinished step, so if this is cut short, the next run starts it again.
//
// `label_start` is where the label is now, which a mark from before the page had one doesn't say.
fn Store.go_back_to(edit self, mark: Mark, label_start: Int) {
  spec end = old @head.state.history_end

  // The tiles aren't touched until the head calls the step unfinished.
  claim before Store.restore_tiles(_, from, to) {
    from == end and to == mark and last Head.save(_, saved) returned _ and saved.history_end == end
  }

  // The head doesn't let go of the differences until the tiles are restored and on disk.
  claim before Head.save(_, saved) {
    saved.finished == mark and (saved.history_end == end or Store.restore_tiles returned _)
  }

  // While the tiles are partly restored, their label names both drawings, and so suits no backup.
  claim before Store.restore_tiles(_, _, _) {
    (last label.read(_, read_at) returned found
        and read_at == label_start
        and found == label.missing)
      or (last Store.relabel(_, at, newer, older) returned _
        and at == label_start
        and newer == old @head.state.newest_stamp
        and older == mark.stamp)
  }

  claim before Head.save(_, saved) {
    (saved.history_end == end and saved.newest_stamp == old @head.state.newest_stamp)
      or mark.stamp == unstamped
      or (last Store.relabel(_, at, newer, older) returned _
        and at == mark.label_start()
        and newer == mark.stamp
        and older == newer)
  }

  // The differences aren't cut off until the head has let go of them.
  claim before History.cut(_, size) {
    last Head.save(_, saved) returned _ and saved.history_end == size and size == mark.history_size
  }

  claim never uses files except [
    label.read,
    Head.save,
    Store.relabel,
    Store.restore_tiles,
    History.cut,
  ]
  claim if succeeds { Store.restore_tiles returned _ }
  claim if succeeds { @head.state.finished == mark and @is_between_steps() }

  @head.save(State { ..@head.state, finished: mark })

  if not first_release.is_unlabeled(@tiles, label_start) {
    @relabel(label_start, @head.state.newest_stamp, mark.stamp)
  }

  @restore_tiles(@head.state.history_end, mark)
  if not first_release.wrote(mark) { @relabel(mark.label_start(), mark.stamp, mark.stamp) }
  @block_count = mark.block_count
  @head.save(State { ..@head.state, history_end: mark.history_size, newest_stamp: mark.stamp })
  @history.cut(mark.history_size)
}

// Applies the differences from `history_end` back to the mark, and makes the result durable.
fn Store.restore_tiles(self, history_end: Size, mark: Mark) {
  // The records are read from the newest to the oldest, with none skipped and none before the mark.
  claim before History.record_before(_, end) {
    history.is_next(end, history_end) and end > mark.history_size
  }

  claim if succeeds {
    history_end <= mark.history_size
      or (last History.record_before returned some((_, start)) and start <= mark.history_size)
  }

  // Each difference for a block that is kept is applied to that block, before the next is read.
  claim before Store.restore_block(_, number, changes) {
    last History.record_before returned some((:overwrote(block, saved), _))
      and block == number
      and saved == changes
  }

  claim if succeeds {
    after History.record_before(_, _) returned some((:overwrote(number, changes), _)) {
      number >= mark.block_count or Store.restore_block(_, number, changes) returned _
    }
  }

  // Then the blocks that were added are cut off, and the sync comes last.
  claim before Store.restore_block(_, _, _) { io.File.resize never called }
  claim before io.File.resize(file, size) {
    file.name == @tiles.name and size == mark.tiles_end() and io.File.sync never called
  }

  claim before io.File.sync(file) { file.name == @tiles.name and io.File.resize returned _ }
  claim if succeeds { io.File.sync returned _ }
  claim never uses io.File.write_at except [Store.restore_block]

  var end = history_end
  while end > mark.history_size {
    :overwrote(number, changes) = @history.read_back(edit end) else continue

    // A block that one of these steps added is cut off, and an earlier try may have done that.
    if number < mark.block_count { @restore_block(number, changes) }
  }

  @tiles.resize(mark.tiles_end())
  @tiles.sync()
}

// The block may be torn, so its checksum isn't tested here.
fn Store.restore_block(self, number: Size, changes: Difference) {
  claim before io.File.write_at(file, at, written) {
    file.name == @tiles.name
      and at == @start_of(number)
      and any Store.read_sealed(_, asked) returned held {
        asked == number and changes.turns(held, written)
      }
  }

  claim if succeeds { io.File.write_at returned _ }

  var sealed = @read_sealed(number)
  changes.restore(edit sealed)
  @tiles.write_at(@start_of(number), sealed)
}
