// Files for what a command has to remember while it runs, when that may not fit in memory.
import io
import ./backing { Backing }
import ./block { Block, block_size }
import ./checksum { Damaged }
import ./geometry { Layout }

// Recovery has no use for such a file, so a crash shouldn't leave it behind.
pub fn nameless_file(folder: Path) -> io.File {
  path: Path = "{folder}/canvas.work"
  file = io.open_to_write(path, durable: false)
  io.remove(path, durable: false)
  file
}

// The blocks of a canvas that is thrown away, so unlike a store it has no history and never syncs.
pub type Scratch { pub readonly layout: Layout, file: io.File, block_count: Size = 0 }

pub fn Scratch.new(folder: Path, layout: Layout) -> Scratch {
  claim if succeeds { result.layout == layout }

  Scratch { layout, file: nameless_file(folder) }
}

pub Scratch is Backing {
  fn layout(self) -> Layout { @layout }
  fn damage(self) -> Damaged { Damaged { file: @file.name } }
  fn read_block(self, number: Size) -> Block { @read(number) }
  fn write_blocks(edit self, blocks: [Block]) { @write(blocks) }
}

pub fn Scratch.read(self, number: Size) -> Block {
  Block.read(number, @block_count, () => @read_sealed(number)) else fail @damage()
}

fn Scratch.read_sealed(self, number: Size) -> List<u8> {
  @file.read_exact(number * block_size, block_size) else fail @damage()
}

pub fn Scratch.write(edit self, blocks: [Block]) {
  claim before io.File.write_at(file, _, _) { file.name == old @file.name }
  claim never uses files except [io.File.write_at]

  for block in blocks {
    start = block.number * block_size
    @block_count = block.write(@block_count, sealed => @file.write_at(start, sealed))
  }
}
