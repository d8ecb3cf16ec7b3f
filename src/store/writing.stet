// Makes a step: saves the differences, overwrites the blocks, and then marks the step as finished.
part of store

// Writes the blocks as part of the current step, which begins here if there is none. Each is listed
// once, and new blocks come in order, with no gaps.
pub fn Store.write(edit self, blocks: [Block]) {
  // Nothing is overwritten until the history has the difference that reverses just that write, and
  // the head points past it.
  claim before Store.overwrite(_, block) {
    any History.save(_, _, records) returned end {
      (block.number >= old @head.state.finished.block_count or has_reversal(records, block))
        and any Head.save(_, saved) returned _ { saved.history_end == end }
    }
  }

  claim before Store.read_sealed(_, _) { Store.overwrite never called }

  // A step's new stamp goes in the head and then in the label, before any block changes.
  claim before Store.relabel(_, at, newer, older) {
    last Head.save(_, saved) returned _
      and at == saved.finished.label_start()
      and newer == saved.newest_stamp
      and older == saved.finished.stamp
      and head.new_stamp returned newer
  }

  claim before Store.overwrite(_, _) {
    (old @head.state).has_unfinished_step() or Store.relabel returned _
  }

  // The records go at the history's end, and just the first of a step says where that step began.
  claim before History.save(_, start, records) {
    state = old @head.state
    start == state.history_end
      and (state.has_unfinished_step()
        or (records.first() is some(:began_stamped(mark, stamp))
          and mark == state.finished
          and head.new_stamp returned stamp))
      and every at, record in records {
        record is :overwrote(_, _) or (at == 0 and not state.has_unfinished_step())
      }
  }

  claim before Head.save(_, saved) { saved.finished == old @head.state.finished }
  claim if succeeds {
    every block in blocks { Store.overwrite(_, block) returned _ }
  }

  claim never uses io.File.write_at except [History.save, Head.save, Store.relabel, Store.overwrite]

  if blocks.is_empty() { return }

  state = @head.state
  stamp = if state.has_unfinished_step() { state.newest_stamp } else { head.new_stamp() }
  var records = List<Record>()
  if not state.has_unfinished_step() { records.push(:began_stamped(state.finished, stamp)) }
  for done, block in blocks {
    invariant every earlier in blocks[..done] {
      earlier.number >= state.finished.block_count or has_reversal(records, earlier)
    }

    // A block that this step added needs no difference, since going back cuts it off.
    if block.number >= state.finished.block_count { continue }
    changes = difference.between(@read_sealed(block.number), block.sealed())
    records.push(:overwrote(block.number, changes))
  }

  history_end = @history.save(state.history_end, records)
  @head.save(State { ..state, history_end, newest_stamp: stamp })
  if not state.has_unfinished_step() {
    @relabel(state.finished.label_start(), stamp, state.finished.stamp)
  }

  for block in blocks { @overwrite(block) }
}

// Whether a record turns the block, as it's about to be written, back into what the file held.
spec fn has_reversal(records: [Record], block: Block) -> Bool {
  any Store.read_sealed(_, number) returned held {
    number == block.number and any record in records {
      record is :overwrote(overwritten, changes)
        and overwritten == number
        and changes.reverses(held, checksum.sealed_form(block.contents, number))
    }
  }
}

fn Store.overwrite(edit self, block: Block) {
  claim before io.File.write_at(file, at, written) {
    file.name == old @tiles.name
      and at == (old @head.state.finished).block_start(block.number)
      and written == checksum.sealed_form(block.contents, block.number)
  }

  claim if succeeds { io.File.write_at returned _ }
  claim if succeeds { @block_count == max(old @block_count, block.number + 1) }

  start = @start_of(block.number)
  @block_count = block.write(@block_count, sealed => @tiles.write_at(start, sealed))
}

// Writes the label, and makes the whole of the tiles file durable.
fn Store.relabel(self, label_start: Int, newer: Stamp, older: Stamp) {
  claim before io.File.write_at(file, at, written) {
    file.name == @tiles.name and at == label_start and written.size == block_size
  }

  claim if succeeds {
    after io.File.write_at(_, _, _) returned _ { io.File.sync returned _ }
  }

  @tiles.write_at(label_start, label.encode(newer, older))
  @tiles.sync()
}

// Makes the current step last. If nothing was written, there is no step.
pub fn Store.finish_step(edit self) {
  claim before Head.save(_, _) {
    any io.File.sync(file) returned _ { file.name == old @tiles.name }
  }

  claim before Head.save(_, saved) {
    last Store.relabel(_, at, newer, older) returned _
      and at == saved.finished.label_start()
      and newer == saved.finished.stamp
      and older == newer
  }

  // No later recovery will reverse the step, or cut off a block that it added.
  claim if succeeds and (old @head.state).has_unfinished_step() {
    @head.state.finished.steps == old @head.state.finished.steps + 1
      and @head.state.finished.block_count == old @block_count
      and @head.state.finished.history_size == old @head.state.history_end
      and not @head.state.has_unfinished_step()
  }

  state = @head.state
  if not state.has_unfinished_step() { return }

  @relabel(state.finished.label_start(), state.newest_stamp, state.newest_stamp)
  @head.save(State { ..state, finished: state.next_mark(@block_count) })
}
