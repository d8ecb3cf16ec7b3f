// The unit in which a store or a scratch file is read and written.
//
// On disk, a block is its contents and then a checksum, which also covers its number. Blocks are
// added in order, with no gaps, and one that hasn't been added yet is all zeros.
import ./checksum

pub const block_size = 4096
pub const contents_size = block_size - checksum.size

pub data Block { number: Size, contents: List<u8> } where contents.size == contents_size

pub fn Block.sealed(self) -> List<u8> { checksum.seal(@contents, @number) }

// Reads a block of a file that has `block_count` of them. Returns none if it's damaged.
pub inline fn Block.read<E>(
  number: Size,
  block_count: Size,
  read_sealed: fn() -> List<u8> fails E,
) -> Block? {
  if number >= block_count {
    return Block { number, contents: List.filled(contents_size, u8(0)) }
  }

  sealed = read_sealed()
  Block { number, contents: try checksum.unseal(sealed, number) }
}

// Writes it to a file that has `block_count` blocks, and returns how many that has then.
pub inline fn Block.write<E>(self, block_count: Size, write_sealed: fn([u8]) fails E) -> Size {
  if @number > block_count { panic("new blocks leave no gap") }
  write_sealed(@sealed())
  max(block_count, @number + 1)
}
