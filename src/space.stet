// The contents of a store or a scratch file as one run of bytes, behind a cache of a fixed size.
import io
import ./backing { Backing }
import ./block { Block, contents_size }
import ./checksum { Damaged }
import ./geometry { Layout }
import ./restores { Overwritten }
import ./scratch { Scratch }
import ./store { Store }

pub type Space<B: Backing> {
  pub readonly layout: Layout,
  pub readonly backing: B,
  cache: Map<Size, CachedBlock> = Map(),
  pub readonly max_blocks: Int,
}
  claim @max_blocks >= 1 and @cache.size <= @max_blocks

data CachedBlock { block: Block, is_changed: Bool = false }

pub fn Space.new(take backing: B, memory: Size) -> Space<B> {
  claim result.max_blocks == 1 or result.max_blocks * contents_size <= memory

  Space { layout: backing.layout(), backing, max_blocks: max(memory / contents_size, 1) }
}

pub fn Space.damage(self) -> Damaged { @backing.damage() }

// Bytes that have never been written are zeros.
pub fn Space.read(edit self, address: Size, edit into: [u8]) {
  var done = 0
  while done < into.size {
    (number, start, size) = locate(address + done, into.size - done)
    into[done..done + size].copy_from(@cached(number).block.contents[start..start + size])
    done += size
  }
}

// The space grows at its end, and a write mustn't skip a whole block.
pub fn Space.write(edit self, address: Size, bytes: [u8]) {
  var done = 0
  while done < bytes.size {
    (number, start, size) = locate(address + done, bytes.size - done)
    edit cached = @cached(number)
    cached.block.contents[start..start + size].copy_from(bytes[done..done + size])
    cached.is_changed = true
    done += size
  }
}

pub fn Space.read_word(edit self, address: Size) -> u64 {
  var bytes = [u8(0); 8]
  @read(address, edit bytes)
  bytes.load_le64(0)
}

pub fn Space.write_word(edit self, address: Size, word: u64) { @write(address, word.le_bytes()) }

pub fn Space.read_address(edit self, address: Size) -> Size {
  Size.of(@read_word(address)) else fail @damage()
}

pub fn Space.write_address(edit self, address: Size, target: Size) {
  @write_word(address, u64(target))
}

pub fn finish_step(edit space: Space<Store>) {
  // So the changes that `empty_cache` saves can only have gone to the store.
  claim Scratch.write never called

  space.empty_cache()
  space.backing.finish_step()
}

// Returns the block that has this address, where in it that is, and how much of `wanted` fits.
fn locate(address: Size, wanted: Size) -> (Size, Size, Size) {
  start = address % contents_size
  (address / contents_size, start, min(wanted, contents_size - start))
}

fn Space.cached(edit self, number: Size) -> edit CachedBlock
    fails Damaged | Overwritten | io.Error {
  if not @cache.has(number) {
    if @cache.size >= @max_blocks { @empty_cache() }
    @cache[number] = CachedBlock { block: @backing.read_block(number) }
  }

  @cache[number]
}

// All the changed blocks go out together, since each write to the store waits for the disk.
fn Space.empty_cache(edit self) {
  claim if succeeds {
    (any Store.write(_, blocks) returned _ { has_changes(blocks, old @cache) })
      or any Scratch.write(_, blocks) returned _ { has_changes(blocks, old @cache) }
  }

  var changed = List<Block>()
  spec var done = 0
  for _, cached in replace(edit @cache, Map()) {
    invariant every entry in (old @cache).entry_list()[..done] {
      changed.has(entry.value.block) or not entry.value.is_changed
    }

    spec done += 1
    if cached.is_changed { changed.push(cached.block) }
  }

  spec unsorted = changed
  prove every _, held in old @cache { unsorted.has(held.block) or not held.is_changed }
  changed.sort_by_int(block => block.number)
  prove every block in unsorted { changed.has(block) }
  @backing.write_blocks(changed)
}

spec fn has_changes(blocks: [Block], cache: Map<Size, CachedBlock>) -> Bool {
  every _, cached in cache { blocks.has(cached.block) or not cached.is_changed }
}
