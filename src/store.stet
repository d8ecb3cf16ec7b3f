// A file of blocks that are overwritten in place, in steps that happen whole or not at all.
//
// Before a block is overwritten, the difference that reverses the write is saved in the history,
// and the head says so. A step is finished by one more write to the head. Whoever opens the store
// and finds an unfinished step reverses it, and undo just declares the last step unfinished.
import io
import ./checksum { Damaged }
import ./difference { Difference, block_size }
import ./geometry { Layout }
import ./head { Head, Mark, State }
import ./history { History, Record }

pub const contents_size = block_size - checksum.size

pub data Block { number: Size, contents: List<u8> } where contents.size == contents_size

pub type Store {
  head: Head,  // The store's lock is on this file.
  history: History,
  tiles: io.File,
  block_count: Size,  // This includes the blocks that the unfinished step has added.
}

// The folder has no page in it, or already has one.
pub type FolderProblem = no_page | has_page

fn head_path(folder: Path) -> Path { "{folder}/canvas.head" }

fn history_path(folder: Path) -> Path { "{folder}/canvas.history" }

fn tiles_path(folder: Path) -> Path { "{folder}/canvas.tiles" }

// Whether any of a page is there. Empty files may be left from a `create` that was killed.
fn has_page(folder: Path) -> Bool {
  for path in [history_path(folder), tiles_path(folder)] {
    if io.stat(path) is some(found) and found.size > 0 { return true }
  }

  io.exists(head_path(folder))
}

pub fn create(folder: Path, layout: Layout) {
  io.make_folders(folder)
  if has_page(folder) { fail FolderProblem.has_page }

  for path in [history_path(folder), tiles_path(folder)] { _ = io.open_to_write(path) }
  head.create(head_path(folder), layout) catch io.Error { reason: :exists, .. } {
    fail FolderProblem.has_page
  }
}

// Whether the head's copies and the open store agree that no step is under way.
spec fn Store.is_between_steps(self) -> Bool {
  not @head.is_split
    and @head.state.history_end == @head.state.finished.history_size
    and @block_count == @head.state.finished.block_count
}

// Waits for all other runs to close the store, and reverses any step that one left unfinished.
pub fn Store.open_to_edit(folder: Path) -> Store {
  claim if succeeds { result.is_between_steps() }
  claim before Store.recover(_, _) { has_sole_lock() }
  claim never uses files except [files.read, open_head, io.File.lock, Store.recover]

  head_file = open_head(folder, is_read_only: false)
  head_file.lock()
  Store.recover(folder, head_file)
}

// Shares the store with other readers, and writes nothing, unless a run was cut short.
pub fn Store.open_to_read(folder: Path) -> Store {
  claim if succeeds { result.is_between_steps() }
  claim before Store.recover(_, _) { has_sole_lock() }

  // The lock that it keeps is a shared one, however it got there.
  claim if succeeds { last io.File.lock(_, _, is_shared) returned _ and is_shared }

  loop {
    shared_file = open_head(folder, is_read_only: true)
    shared_file.lock(shared: true)
    store = Store.open(folder, shared_file, is_read_only: true)
    if not store.head.state.has_unfinished_step() and not store.head.is_split { return store }
    store.head.unlock()

    // Another reader may recover first and then read for a long time, so we soon look again.
    head_file = open_head(folder, is_read_only: false)
    head_file.lock(wait: 100ms) catch io.Error { reason: :busy, .. } { continue }
    _ = Store.recover(folder, head_file)
  }
}

spec fn has_sole_lock() -> Bool {
  last io.File.lock(_, _, is_shared) returned _ and not is_shared
}

fn Store.recover(folder: Path, take head_file: io.File) -> Store {
  claim if succeeds { result.is_between_steps() }

  // Recovery takes back no step that had finished, and has no other way to change the files.
  claim before Store.go_back_to(_, mark) {
    any Head.read(_) returned found { mark == found.state.finished }
  }

  claim never uses files except [files.read, Store.open, Head.confirm, Store.go_back_to]
  claim before Head.save(_, _) { Head.confirm returned _ }

  var store = Store.open(folder, head_file, is_read_only: false)
  store.head.confirm()
  finished = store.head.state.finished
  if store.head.state.has_unfinished_step() or store.history.file.size() > finished.history_size {
    store.go_back_to(finished)
  }

  store
}

fn open_head(folder: Path, is_read_only: Bool) -> io.File {
  if not has_page(folder) { fail FolderProblem.no_page }
  open_file(head_path(folder), is_read_only)
}

// The head's file has been locked.
fn Store.open(folder: Path, take head_file: io.File, is_read_only: Bool) -> Store {
  head = Head.read(head_file)
  block_count = head.state.finished.block_count
  history = History.of(open_file(history_path(folder), is_read_only))
  tiles = open_file(tiles_path(folder), is_read_only)
  if tiles.size() / block_size < block_count { fail Damaged { file: tiles.name } }

  Store { head, history, tiles, block_count }
}

fn open_file(path: Path, is_read_only: Bool) -> io.File {
  if is_read_only { io.open(path) } else { io.open_to_write(path, create: false) }
}

pub fn Store.layout(self) -> Layout { @head.state.layout }

pub fn Store.steps(self) -> Size { @head.state.finished.steps }

pub fn Store.damage(self) -> Damaged { Damaged { file: @tiles.name } }

// A block that hasn't been added yet is all zeros.
pub fn Store.read(self, number: Size) -> Block {
  claim if succeeds { result.number == number }

  // It never returns bytes that fail their checksum.
  claim if succeeds and number < @block_count {
    any Store.read_sealed(_, asked) returned held {
      asked == number and held == checksum.sealed_form(result.contents, number)
    }
  }

  if number >= @block_count {
    return Block { number, contents: List.filled(contents_size, u8(0)) }
  }

  sealed = @read_sealed(number)
  Block { number, contents: checksum.unseal(sealed, number) else fail @damage() }
}

fn Store.read_sealed(self, number: Size) -> List<u8> {
  claim if succeeds { result.size == block_size }
  claim if succeeds {
    any io.File.read_exact(file, at, _) returned read {
      file.name == @tiles.name and at == number * block_size and read == result
    }
  }

  @tiles.read_exact(number * block_size, block_size) else fail @damage()
}

// Writes the blocks as part of the current step, which begins here if there is none. Each is listed
// once, and new blocks come in order, with no gaps.
pub fn Store.write(edit self, blocks: [Block]) {
  // Nothing is overwritten until the history has the difference that reverses just that write, and
  // the head points past it.
  claim before Store.overwrite(_, block) {
    any History.save(_, _, records) returned end {
      (block.number >= old @head.state.finished.block_count or has_reversal(records, block))
        and any Head.save(_, saved) returned _ { saved.history_end == end }
    }
  }

  claim before Store.read_sealed(_, _) { Store.overwrite never called }

  // The records go at the history's end, and just the first of a step says where that step began.
  claim before History.save(_, start, records) {
    state = old @head.state
    start == state.history_end
      and (state.has_unfinished_step() or records.first() == Record.began(state.finished))
      and every at, record in records {
        record is :overwrote(_, _) or (at == 0 and not state.has_unfinished_step())
      }
  }

  claim before Head.save(_, saved) { saved.finished == old @head.state.finished }
  claim if succeeds {
    every block in blocks { Store.overwrite(_, block) returned _ }
  }

  claim never uses io.File.write_at except [History.save, Head.save, Store.overwrite]

  if blocks.is_empty() { return }

  state = @head.state
  var records = List<Record>()
  if not state.has_unfinished_step() { records.push(:began(state.finished)) }
  for done, block in blocks {
    invariant every earlier in blocks[..done] {
      earlier.number >= state.finished.block_count or has_reversal(records, earlier)
    }

    // A block that this step added needs no difference, since going back cuts it off.
    if block.number >= state.finished.block_count { continue }
    changes = difference.between(@read_sealed(block.number), block.sealed())
    records.push(:overwrote(block.number, changes))
  }

  @head.save(State { ..state, history_end: @history.save(state.history_end, records) })
  for block in blocks { @overwrite(block) }
}

// Whether a record turns the block, as it's about to be written, back into what the file held.
spec fn has_reversal(records: [Record], block: Block) -> Bool {
  any Store.read_sealed(_, number) returned held {
    number == block.number and any record in records {
      record is :overwrote(overwritten, changes)
        and overwritten == number
        and changes.reverses(held, checksum.sealed_form(block.contents, number))
    }
  }
}

fn Store.overwrite(edit self, block: Block) {
  claim before io.File.write_at(file, at, written) {
    file.name == old @tiles.name
      and at == block.number * block_size
      and written == checksum.sealed_form(block.contents, block.number)
  }

  claim if succeeds { io.File.write_at returned _ }
  claim if succeeds { @block_count == max(old @block_count, block.number + 1) }

  if block.number > @block_count { panic("new blocks leave no gap") }
  @tiles.write_at(block.number * block_size, block.sealed())
  @block_count = max(@block_count, block.number + 1)
}

fn Block.sealed(self) -> List<u8> { checksum.seal(@contents, @number) }

// Makes the current step last. If nothing was written, there is no step.
pub fn Store.finish_step(edit self) {
  claim before Head.save(_, _) {
    any io.File.sync(file) returned _ { file.name == old @tiles.name }
  }

  // No later recovery will reverse the step, or cut off a block that it added.
  claim if succeeds and (old @head.state).has_unfinished_step() {
    @head.state.finished.steps == old @head.state.finished.steps + 1
      and @head.state.finished.block_count == old @block_count
      and @head.state.finished.history_size == old @head.state.history_end
      and not @head.state.has_unfinished_step()
  }

  state = @head.state
  if not state.has_unfinished_step() { return }

  @tiles.sync()
  finished = Mark {
    steps: state.finished.steps + 1,
    history_size: state.history_end,
    block_count: @block_count,
  }

  @head.save(State { ..state, finished })
}

// Reverses the last finished step, just as recovery would. Returns false if there is none.
pub fn Store.undo(edit self) -> Bool {
  require not @head.state.has_unfinished_step()
  claim if succeeds { result == (old @head.state.finished.steps > 0) }
  claim if succeeds { result == (Store.go_back_to returned _) }
  claim before Store.go_back_to(_, mark) {
    last History.step_start(_, end) returned start
      and end == old @head.state.finished.history_size
      and start == mark
  }

  if @steps() == 0 { return false }

  // This reads all of the step's records, so a damaged one stops the undo before it has begun.
  @go_back_to(@history.step_start(@head.state.finished.history_size))
  true
}

// Reverses everything after the mark. From the first write on, the head calls all of that an
// unfinished step, so if this is cut short, the next run starts it again.
fn Store.go_back_to(edit self, mark: Mark) {
  spec end = old @head.state.history_end

  // The tiles aren't touched until the head calls the step unfinished.
  claim before Store.restore_tiles(_, from, to) {
    from == end and to == mark and last Head.save(_, saved) returned _ and saved.history_end == end
  }

  // The head doesn't let go of the differences until the tiles are restored and on disk.
  claim before Head.save(_, saved) {
    saved.finished == mark and (saved.history_end == end or Store.restore_tiles returned _)
  }

  // The differences aren't cut off until the head has let go of them.
  claim before History.cut(_, size) {
    last Head.save(_, saved) returned _ and saved.history_end == size and size == mark.history_size
  }

  claim never uses files except [Head.save, Store.restore_tiles, History.cut]
  claim if succeeds { Store.restore_tiles returned _ }
  claim if succeeds { @head.state.finished == mark and @is_between_steps() }

  @head.save(State { ..@head.state, finished: mark })
  @restore_tiles(@head.state.history_end, mark)
  @block_count = mark.block_count
  @head.save(State { ..@head.state, history_end: mark.history_size })
  @history.cut(mark.history_size)
}

// Applies the differences from `history_end` back to the mark, and makes the result durable.
fn Store.restore_tiles(self, history_end: Size, mark: Mark) {
  // The records are read from the newest to the oldest, with none skipped and none before the mark.
  claim before History.record_before(_, end) {
    history.is_next(end, history_end) and end > mark.history_size
  }

  claim if succeeds {
    history_end <= mark.history_size
      or (last History.record_before returned some((_, start)) and start <= mark.history_size)
  }

  // Each difference is applied to its own block, before the next is read.
  claim before Store.restore_block(_, number, changes) {
    last History.record_before returned some((:overwrote(block, saved), _))
      and block == number
      and saved == changes
  }

  claim if succeeds {
    after History.record_before(_, _) returned some((:overwrote(number, changes), _)) {
      Store.restore_block(_, number, changes) returned _
    }
  }

  // Then the blocks that were added are cut off, and the sync comes last.
  claim before Store.restore_block(_, _, _) { io.File.resize never called }
  claim before io.File.resize(file, size) {
    file.name == @tiles.name and size == mark.block_count * block_size and io.File.sync never called
  }

  claim before io.File.sync(file) { file.name == @tiles.name and io.File.resize returned _ }
  claim if succeeds { io.File.sync returned _ }
  claim never uses io.File.write_at except [Store.restore_block]

  var end = history_end
  while end > mark.history_size {
    :overwrote(number, changes) = @history.read_back(edit end) else continue
    @restore_block(number, changes)
  }

  @tiles.resize(mark.block_count * block_size)
  @tiles.sync()
}

// The block may be torn, so its checksum isn't tested here.
fn Store.restore_block(self, number: Size, changes: Difference) {
  claim before io.File.write_at(file, at, written) {
    file.name == @tiles.name
      and at == number * block_size
      and any Store.read_sealed(_, asked) returned held {
        asked == number and changes.turns(held, written)
      }
  }

  claim if succeeds { io.File.write_at returned _ }

  var sealed = @read_sealed(number)
  changes.restore(edit sealed)
  @tiles.write_at(number * block_size, sealed)
}
