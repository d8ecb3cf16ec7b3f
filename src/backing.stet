// Where a canvas keeps its blocks, which is either a page's store or a scratch file.
import io
import ./block { Block }
import ./checksum { Damaged }
import ./geometry { Layout }
import ./restores { Overwritten }

pub trait Backing {
  layout(self) -> Layout
  damage(self) -> Damaged  // what to fail with if a block's contents make no sense
  read_block(self, number: Size) -> Block fails Damaged | Overwritten | io.Error
  write_blocks(edit self, blocks: [Block]) fails Damaged | Overwritten | io.Error
}
