// A file of blocks that are overwritten in place, in steps that happen whole or not at all.
//
// Before a block is overwritten, the difference that reverses the write is saved in the history,
// and the head says so. A step is finished by one more write to the head. Whoever opens the store
// and finds an unfinished step reverses it, and undo just declares the last steps, however many, to
// be one unfinished step.
import io
import ./checksum { Damaged }
import ./difference { Difference, block_size }
import ./geometry { Layout }
import ./head { Head, Mark, Stamp, State, unstamped }
import ./history { History, Record }
import ./label
import ./matching
import ./page_folder { Files }
import ./restores { Fingerprint, is_in_place }
import ./turns

pub const contents_size = block_size - checksum.size

pub data Block { number: Size, contents: List<u8> } where contents.size == contents_size

// How many steps one undo takes back.
pub type StepCount = Int where 1 <= it <= 2_147_483_647

pub type Store {
  head: Head,        // The store's lock is on this file.
  history: History,  // The queue is on this one, since some systems mix up the two kinds of lock.
  tiles: io.File,
  block_count: Size,        // This includes the blocks that the unfinished step has added.
  opened_as: Fingerprint?,  // Only a reader has one, since a change writes to the tiles itself.
}

// Whether the head's copies and the open store agree that no step is under way.
spec fn Store.is_between_steps(self) -> Bool {
  not @head.is_split
    and @head.state.history_end == @head.state.finished.history_size
    and @block_count == @head.state.finished.block_count
}

// Waits for all other runs to close the store, and reverses any step that one left unfinished.
pub fn Store.open_to_edit(folder: Path) -> Store {
  claim if succeeds { result.is_between_steps() }
  claim before Store.recover(_, _) { has_sole_lock() }
  claim before io.File.lock(_, _, _) { turns.join returned _ }
  claim never uses files except [files.read, Files.open, turns.join, io.File.lock, Store.recover]

  files = Files.open(folder, is_read_only: false)
  turns.join(files.history)
  files.head.lock()
  Store.recover(folder, files)
}

// Shares the store with other readers, and writes nothing, unless a run was cut short.
pub fn Store.open_to_read(folder: Path) -> Store {
  claim if succeeds { result.is_between_steps() }
  claim if succeeds { result.opened_as is not none }
  claim before io.File.lock(_, _, _) { turns.give_way returned _ }
  claim before Store.recover(_, _) { has_sole_lock() }

  // The lock that it keeps is a shared one, however it got there.
  claim if succeeds { last io.File.lock(_, _, is_shared) returned _ and is_shared }

  deadline = Clock.monotonic() + turns.max_wait
  loop {
    shared_files = Files.open(folder, is_read_only: true)
    turns.give_way(shared_files.history, deadline)
    shared_files.head.lock(shared: true)
    store = Store.open(folder, shared_files)
    if not store.head.state.has_unfinished_step() and not store.head.is_split { return store }
    store.head.unlock()

    // Another reader may recover first and then read for a long time, so we soon look again.
    try_to_recover(folder)
  }
}

// Reverses any unfinished step, unless the store stays busy. Whoever has it will then see to that.
pub fn try_to_recover(folder: Path) {
  claim before Store.recover(_, _) { has_sole_lock() }
  claim never uses files except [files.read, Files.open, io.File.lock, Store.recover]

  files = Files.open(folder, is_read_only: false)
  files.head.lock(wait: 100ms) catch io.Error { reason: :busy, .. } { return }
  _ = Store.recover(folder, files)
}

spec fn has_sole_lock() -> Bool {
  last io.File.lock(_, _, is_shared) returned _ and not is_shared
}

fn Store.recover(folder: Path, take files: Files) -> Store {
  claim if succeeds { result.is_between_steps() }

  // Recovery takes back just the head's unfinished step, and has no other way to change the files.
  claim before Store.go_back_to(_, mark, _) {
    any Head.read(_) returned found {
      mark == found.state.finished
        and any History.step_start(_, end, stamp) returned _ {
          end == found.state.history_end and stamp == found.state.newest_stamp
        }
    }
  }

  // First it follows the history all the way back there, and finds that the label suits the head.
  claim before Store.go_back_to(_, mark, label_start) {
    last History.earlier_mark(_, newest_start, _) returned reached
      and reached == mark
      and any Head.read(_) returned found {
        any History.step_start(_, end, _) returned start {
          end == found.state.history_end and start == newest_start
        }
          and any label.read(_, at) returned held {
            at == label_start and at == newest_start.label_start() and held.suits(found.state)
          }
      }
  }

  claim never uses files except [files.read, Store.open, Head.confirm, Store.go_back_to]
  claim before Head.confirm(_) { Store.open returned _ }
  claim before Head.save(_, _) { Head.confirm returned _ }

  var store = Store.open(folder, files)
  state = store.head.state
  if not state.has_unfinished_step() {
    store.head.confirm()
    return store
  }

  // A history that is damaged, or has other steps here, stops this before it has begun.
  newest_start = store.history.step_start(state.history_end, state.newest_stamp)
  if store.history.earlier_mark(newest_start, state.finished.steps) != state.finished {
    fail Damaged { file: store.history.file.name }
  }

  // If an undo is going back to a mark of the first release, only the history knows where the label
  // is.
  label_start = newest_start.label_start()
  _ = matching.check_label(store.head, store.tiles, label_start)
  store.head.confirm()
  store.go_back_to(state.finished, label_start)
  store
}

// The head's file has been locked.
fn Store.open(folder: Path, take files: Files) -> Store {
  // Nothing is read until each of the three files has been found to have its name still.
  claim before io.File.read_exact(_, _, _) {
    is_in_place(files.head.name)
      and is_in_place(files.history.name)
      and is_in_place(files.tiles.name)
  }

  // No store is opened unless the label of its tiles suits its head.
  claim if succeeds {
    any label.read(file, at) returned found {
      file.name == result.tiles.name
        and at == result.head.state.finished.label_start()
        and found.suits(result.head.state)
    }
  }

  // To tell that, it reads no block of the drawing and no history, and it writes nothing.
  claim label.read.calls.size <= 1
  claim never uses io.File.read_exact except [Head.read, label.read]
  claim never uses files except [files.read]

  files.check_in_place(folder)

  stat = files.tiles.stat()  // This comes before any read, so that no later write is missed.
  head = Head.read(take files.head)
  history = History.of(take files.history)
  tiles = take files.tiles
  found = matching.check_tiles(head, tiles)
  opened_as = if files.is_read_only { Fingerprint { stat, stamp: found.newer } } else { none }
  block_count = head.state.finished.block_count
  Store { head, history, tiles, block_count, opened_as }
}

pub fn Store.layout(self) -> Layout { @head.state.layout }

pub fn Store.steps(self) -> Size { @head.state.finished.steps }

pub fn Store.damage(self) -> Damaged { Damaged { file: @tiles.name } }

fn Store.start_of(self, number: Size) -> Int { @head.state.finished.block_start(number) }

// A block that hasn't been added yet is all zeros.
pub fn Store.read(self, number: Size) -> Block {
  claim if succeeds { result.number == number }

  // It never returns bytes that fail their checksum.
  claim if succeeds and number < @block_count {
    any Store.read_sealed(_, asked) returned held {
      asked == number and held == checksum.sealed_form(result.contents, number)
    }
  }

  if number >= @block_count {
    return Block { number, contents: List.filled(contents_size, u8(0)) }
  }

  sealed = @read_sealed(number)
  Block { number, contents: checksum.unseal(sealed, number) else fail @damage() }
}

fn Store.read_sealed(self, number: Size) -> List<u8> {
  claim if succeeds { result.size == block_size }
  claim if succeeds {
    any io.File.read_exact(file, at, _) returned read {
      file.name == @tiles.name and at == @start_of(number) and read == result
    }
  }

  // A reader gets no block unless, after that was read, the tiles looked as they did at first.
  claim if succeeds and @opened_as is some(first) {
    after io.File.read_exact(_, _, size) returned _ {
      size != block_size or io.File.stat returned first.stat
    }
  }

  claim if succeeds and @opened_as is some(first) {
    after io.File.stat(_) returned _ { label.peek returned first.stamp }
  }

  sealed = @tiles.read_exact(@start_of(number), block_size)
  if @opened_as is some(first) { first.check(@tiles, @head.state.finished.label_start()) }

  sealed else fail @damage()
}

// Writes the blocks as part of the current step, which begins here if there is none. Each is listed
// once, and new blocks come in order, with no gaps.
pub fn Store.write(edit self, blocks: [Block]) {
  // Nothing is overwritten until the history has the difference that reverses just that write, and
  // the head points past it.
  claim before Store.overwrite(_, block) {
    any History.save(_, _, records) returned end {
      (block.number >= old @head.state.finished.block_count or has_reversal(records, block))
        and any Head.save(_, saved) returned _ { saved.history_end == end }
    }
  }

  claim before Store.read_sealed(_, _) { Store.overwrite never called }

  // A step's new stamp goes in the head and then in the label, before any block changes.
  claim before Store.relabel(_, at, newer, older) {
    last Head.save(_, saved) returned _
      and at == saved.finished.label_start()
      and newer == saved.newest_stamp
      and older == saved.finished.stamp
      and head.new_stamp returned newer
  }

  claim before Store.overwrite(_, _) {
    (old @head.state).has_unfinished_step() or Store.relabel returned _
  }

  // The records go at the history's end, and just the first of a step says where that step began.
  claim before History.save(_, start, records) {
    state = old @head.state
    start == state.history_end
      and (state.has_unfinished_step()
        or (records.first() is some(:began_stamped(mark, stamp))
          and mark == state.finished
          and head.new_stamp returned stamp))
      and every at, record in records {
        record is :overwrote(_, _) or (at == 0 and not state.has_unfinished_step())
      }
  }

  claim before Head.save(_, saved) { saved.finished == old @head.state.finished }
  claim if succeeds {
    every block in blocks { Store.overwrite(_, block) returned _ }
  }

  claim never uses io.File.write_at except [History.save, Head.save, Store.relabel, Store.overwrite]

  if blocks.is_empty() { return }

  state = @head.state
  stamp = if state.has_unfinished_step() { state.newest_stamp } else { head.new_stamp() }
  var records = List<Record>()
  if not state.has_unfinished_step() { records.push(:began_stamped(state.finished, stamp)) }
  for done, block in blocks {
    invariant every earlier in blocks[..done] {
      earlier.number >= state.finished.block_count or has_reversal(records, earlier)
    }

    // A block that this step added needs no difference, since going back cuts it off.
    if block.number >= state.finished.block_count { continue }
    changes = difference.between(@read_sealed(block.number), block.sealed())
    records.push(:overwrote(block.number, changes))
  }

  history_end = @history.save(state.history_end, records)
  @head.save(State { ..state, history_end, newest_stamp: stamp })
  if not state.has_unfinished_step() {
    @relabel(state.finished.label_start(), stamp, state.finished.stamp)
  }

  for block in blocks { @overwrite(block) }
}

// Whether a record turns the block, as it's about to be written, back into what the file held.
spec fn has_reversal(records: [Record], block: Block) -> Bool {
  any Store.read_sealed(_, number) returned held {
    number == block.number and any record in records {
      record is :overwrote(overwritten, changes)
        and overwritten == number
        and changes.reverses(held, checksum.sealed_form(block.contents, number))
    }
  }
}

fn Store.overwrite(edit self, block: Block) {
  claim before io.File.write_at(file, at, written) {
    file.name == old @tiles.name
      and at == (old @head.state.finished).block_start(block.number)
      and written == checksum.sealed_form(block.contents, block.number)
  }

  claim if succeeds { io.File.write_at returned _ }
  claim if succeeds { @block_count == max(old @block_count, block.number + 1) }

  if block.number > @block_count { panic("new blocks leave no gap") }
  @tiles.write_at(@start_of(block.number), block.sealed())
  @block_count = max(@block_count, block.number + 1)
}

fn Block.sealed(self) -> List<u8> { checksum.seal(@contents, @number) }

// Writes the label, and makes the whole of the tiles file durable.
fn Store.relabel(self, label_start: Int, newer: Stamp, older: Stamp) {
  claim before io.File.write_at(file, at, written) {
    file.name == @tiles.name and at == label_start and written.size == block_size
  }

  claim if succeeds {
    after io.File.write_at(_, _, _) returned _ { io.File.sync returned _ }
  }

  @tiles.write_at(label_start, label.encode(newer, older))
  @tiles.sync()
}

// Makes the current step last. If nothing was written, there is no step.
pub fn Store.finish_step(edit self) {
  claim before Head.save(_, _) {
    any io.File.sync(file) returned _ { file.name == old @tiles.name }
  }

  claim before Head.save(_, saved) {
    last Store.relabel(_, at, newer, older) returned _
      and at == saved.finished.label_start()
      and newer == saved.finished.stamp
      and older == newer
  }

  // No later recovery will reverse the step, or cut off a block that it added.
  claim if succeeds and (old @head.state).has_unfinished_step() {
    @head.state.finished.steps == old @head.state.finished.steps + 1
      and @head.state.finished.block_count == old @block_count
      and @head.state.finished.history_size == old @head.state.history_end
      and not @head.state.has_unfinished_step()
  }

  state = @head.state
  if not state.has_unfinished_step() { return }

  @relabel(state.finished.label_start(), state.newest_stamp, state.newest_stamp)
  finished = Mark {
    steps: state.finished.steps + 1,
    history_size: state.history_end,
    block_count: @block_count,
    stamp: state.newest_stamp,
    label_place: state.finished.blocks_before_label(),
  }

  @head.save(State { ..state, finished })
}

// Reverses the last `count` finished steps together, just as recovery would. Returns false if there
// are fewer.
pub fn Store.undo(edit self, count: StepCount) -> Bool {
  require not @head.state.has_unfinished_step()
  claim if succeeds { result == (old @head.state.finished.steps >= count) }
  claim if succeeds { result == (Store.go_back_to returned _) }

  // It takes back all of them in one go, or writes nothing, and no older step is lost.
  claim Store.go_back_to.calls.size <= 1
  claim never uses files except [files.read, Store.go_back_to]
  claim if succeeds {
    @steps() == old @steps() - if result { count } else { 0 }
  }

  claim before Store.go_back_to(_, _, at) { at == (old @head.state.finished).label_start() }
  claim before Store.go_back_to(_, mark, _) {
    last History.earlier_mark(_, later, steps) returned start
      and later == old @head.state.finished
      and steps == later.steps - count
      and start == mark
  }

  if @steps() < count { return false }

  // A history that is damaged, or has other steps here, stops the undo before it has begun.
  finished = @head.state.finished
  @go_back_to(@history.earlier_mark(finished, finished.steps - count), finished.label_start())
  true
}

// Reverses everything after the mark. From the first write on, the head calls all of that an
// unfinished step, so if this is cut short, the next run starts it again.
//
// `label_start` is where the label is now, which a mark from before the page had one doesn't say.
fn Store.go_back_to(edit self, mark: Mark, label_start: Int) {
  spec end = old @head.state.history_end

  // The tiles aren't touched until the head calls the step unfinished.
  claim before Store.restore_tiles(_, from, to) {
    from == end and to == mark and last Head.save(_, saved) returned _ and saved.history_end == end
  }

  // The head doesn't let go of the differences until the tiles are restored and on disk.
  claim before Head.save(_, saved) {
    saved.finished == mark and (saved.history_end == end or Store.restore_tiles returned _)
  }

  // While the tiles are partly restored, their label names both drawings, and so suits no backup.
  claim before Store.restore_tiles(_, _, _) {
    (last label.read(_, read_at) returned found
        and read_at == label_start
        and found == label.missing)
      or (last Store.relabel(_, at, newer, older) returned _
        and at == label_start
        and newer == old @head.state.newest_stamp
        and older == mark.stamp)
  }

  claim before Head.save(_, saved) {
    (saved.history_end == end and saved.newest_stamp == old @head.state.newest_stamp)
      or mark.stamp == unstamped
      or (last Store.relabel(_, at, newer, older) returned _
        and at == mark.label_start()
        and newer == mark.stamp
        and older == newer)
  }

  // The differences aren't cut off until the head has let go of them.
  claim before History.cut(_, size) {
    last Head.save(_, saved) returned _ and saved.history_end == size and size == mark.history_size
  }

  claim never uses files except [
    label.read,
    Head.save,
    Store.relabel,
    Store.restore_tiles,
    History.cut,
  ]
  claim if succeeds { Store.restore_tiles returned _ }
  claim if succeeds { @head.state.finished == mark and @is_between_steps() }

  @head.save(State { ..@head.state, finished: mark })

  // If a page of the first release has no label yet, adding one could need free space.
  if label.read(@tiles, label_start) != label.missing {
    @relabel(label_start, @head.state.newest_stamp, mark.stamp)
  }

  @restore_tiles(@head.state.history_end, mark)
  if mark.stamp != unstamped { @relabel(mark.label_start(), mark.stamp, mark.stamp) }
  @block_count = mark.block_count
  @head.save(State { ..@head.state, history_end: mark.history_size, newest_stamp: mark.stamp })
  @history.cut(mark.history_size)
}

// Applies the differences from `history_end` back to the mark, and makes the result durable.
fn Store.restore_tiles(self, history_end: Size, mark: Mark) {
  // The records are read from the newest to the oldest, with none skipped and none before the mark.
  claim before History.record_before(_, end) {
    history.is_next(end, history_end) and end > mark.history_size
  }

  claim if succeeds {
    history_end <= mark.history_size
      or (last History.record_before returned some((_, start)) and start <= mark.history_size)
  }

  // Each difference for a block that is kept is applied to that block, before the next is read.
  claim before Store.restore_block(_, number, changes) {
    last History.record_before returned some((:overwrote(block, saved), _))
      and block == number
      and saved == changes
  }

  claim if succeeds {
    after History.record_before(_, _) returned some((:overwrote(number, changes), _)) {
      number >= mark.block_count or Store.restore_block(_, number, changes) returned _
    }
  }

  // Then the blocks that were added are cut off, and the sync comes last.
  claim before Store.restore_block(_, _, _) { io.File.resize never called }
  claim before io.File.resize(file, size) {
    file.name == @tiles.name and size == mark.tiles_end() and io.File.sync never called
  }

  claim before io.File.sync(file) { file.name == @tiles.name and io.File.resize returned _ }
  claim if succeeds { io.File.sync returned _ }
  claim never uses io.File.write_at except [Store.restore_block]

  var end = history_end
  while end > mark.history_size {
    :overwrote(number, changes) = @history.read_back(edit end) else continue

    // A block that one of these steps added is cut off, and an earlier try may have done that.
    if number < mark.block_count { @restore_block(number, changes) }
  }

  @tiles.resize(mark.tiles_end())
  @tiles.sync()
}

// The block may be torn, so its checksum isn't tested here.
fn Store.restore_block(self, number: Size, changes: Difference) {
  claim before io.File.write_at(file, at, written) {
    file.name == @tiles.name
      and at == @start_of(number)
      and any Store.read_sealed(_, asked) returned held {
        asked == number and changes.turns(held, written)
      }
  }

  claim if succeeds { io.File.write_at returned _ }

  var sealed = @read_sealed(number)
  changes.restore(edit sealed)
  @tiles.write_at(@start_of(number), sealed)
}
