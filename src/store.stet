// A file of blocks that are overwritten in place, in steps that happen whole or not at all.
//
// Before a block is overwritten, the difference that reverses the write is saved in the history,
// and the head says so. A step is finished by one more write to the head. Whoever opens the store
// and finds an unfinished step reverses it, and undo just declares the last steps, however many, to
// be one unfinished step.
part store/opening, store/writing, store/reversing

import io
import ./backing { Backing }
import ./block { Block, block_size }
import ./checksum { Damaged }
import ./difference { Difference }
import ./first_release { unstamped }
import ./geometry { Layout }
import ./head { Head, Mark, Stamp, State }
import ./history { History, Record }
import ./label
import ./matching
import ./page_folder { Files }
import ./restores { Fingerprint, is_in_place }
import ./turns

pub type Store {
  head: Head,        // The store's lock is on this file.
  history: History,  // The queue is on this one, since some systems mix up the two kinds of lock.
  tiles: io.File,
  block_count: Size,        // This includes the blocks that the unfinished step has added.
  opened_as: Fingerprint?,  // Only a reader has one, since a change writes to the tiles itself.
}

// Whether the head's copies and the open store agree that no step is under way.
spec fn Store.is_between_steps(self) -> Bool {
  not @head.is_split
    and @head.state.history_end == @head.state.finished.history_size
    and @block_count == @head.state.finished.block_count
}

pub Store is Backing {
  fn layout(self) -> Layout { @head.state.layout }
  fn damage(self) -> Damaged { Damaged { file: @tiles.name } }
  fn read_block(self, number: Size) -> Block { @read(number) }
  fn write_blocks(edit self, blocks: [Block]) { @write(blocks) }
}

pub fn Store.steps(self) -> Size { @head.state.finished.steps }

fn Store.start_of(self, number: Size) -> Int { @head.state.finished.block_start(number) }

pub fn Store.read(self, number: Size) -> Block {
  claim if succeeds { result.number == number }

  // It never returns bytes that fail their checksum.
  claim if succeeds and number < @block_count {
    any Store.read_sealed(_, asked) returned held {
      asked == number and held == checksum.sealed_form(result.contents, number)
    }
  }

  Block.read(number, @block_count, () => @read_sealed(number)) else fail @damage()
}

fn Store.read_sealed(self, number: Size) -> List<u8> {
  claim if succeeds { result.size == block_size }
  claim if succeeds {
    any io.File.read_exact(file, at, _) returned read {
      file.name == @tiles.name and at == @start_of(number) and read == result
    }
  }

  // A reader gets no block unless, after that was read, the tiles looked as they did at first.
  claim if succeeds and @opened_as is some(first) {
    after io.File.read_exact(_, _, size) returned _ {
      size != block_size or io.File.stat returned first.stat
    }
  }

  claim if succeeds and @opened_as is some(first) {
    after io.File.stat(_) returned _ { label.peek returned first.stamp }
  }

  sealed = @tiles.read_exact(@start_of(number), block_size)
  if @opened_as is some(first) { first.check(@tiles, @head.state.finished.label_start()) }

  sealed else fail @damage()
}
