// Files for what a command has to remember while it runs, when that may not fit in memory.
import io
import ./checksum { Damaged }
import ./difference { block_size }
import ./geometry { Layout }
import ./store { Block, contents_size }

// Recovery has no use for such a file, so a crash shouldn't leave it behind.
pub fn nameless_file(folder: Path) -> io.File {
  path: Path = "{folder}/canvas.work"
  file = io.open_to_write(path, durable: false)
  io.remove(path, durable: false)
  file
}

// The blocks of a page that is thrown away, so unlike a store it has no history and never syncs.
pub type Scratch { pub readonly layout: Layout, file: io.File, block_count: Size = 0 }

pub fn Scratch.new(folder: Path, layout: Layout) -> Scratch {
  claim if succeeds { result.layout == layout }

  Scratch { layout, file: nameless_file(folder) }
}

pub fn Scratch.damage(self) -> Damaged { Damaged { file: @file.name } }

// A block that hasn't been added yet is all zeros.
pub fn Scratch.read(self, number: Size) -> Block {
  if number >= @block_count {
    return Block { number, contents: List.filled(contents_size, u8(0)) }
  }

  sealed = @file.read_exact(number * block_size, block_size) else fail @damage()
  Block { number, contents: checksum.unseal(sealed, number) else fail @damage() }
}

// New blocks come in order, with no gaps.
pub fn Scratch.write(edit self, blocks: [Block]) {
  claim before io.File.write_at(file, _, _) { file.name == old @file.name }
  claim never uses files except [io.File.write_at]

  for block in blocks {
    if block.number > @block_count { panic("new blocks leave no gap") }
    @file.write_at(block.number * block_size, checksum.seal(block.contents, block.number))
    @block_count = max(@block_count, block.number + 1)
  }
}
