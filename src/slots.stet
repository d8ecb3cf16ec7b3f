// Hands out slots in the space, and reuses those that are given back.
//
// The space begins with a header: the address of the directory's root, the number of bytes that
// have been handed out, and for each size of slot the address of a free one. A free slot begins
// with the address of the next. All of that is in the space, so undo restores it along with the
// tiles.
part ledger

import ./backing { Backing }
import ./space { Space }

pub const max_size = 8192

// With four sizes to each doubling, less than a fifth of a larger slot is wasted.
const sizes: List<Size> = [
  8,
  16,
  24,
  32,
  40,
  48,
  56,
  64,
  80,
  96,
  112,
  128,
  160,
  192,
  224,
  256,
  320,
  384,
  448,
  512,
  640,
  768,
  896,
  1024,
  1280,
  1536,
  1792,
  2048,
  2560,
  3072,
  3584,
  4096,
  5120,
  6144,
  7168,
  max_size,
]

pub const root_address = 0
const used_address = 8
const free_lists_address = 16
const header_size = free_lists_address + 8 * sizes.size

// Stands for no slot. The header is there, so no slot has this address.
pub const nowhere = 0

pub type SlotSize = Int where 1 <= it <= max_size
pub data Slot { address: Size, size: SlotSize }

type Class = Int where 0 <= it < sizes.size

fn class_of(size: SlotSize) -> Class {
  claim size <= sizes[result]

  sizes.partition_point(room => room < size)
}

fn free_list_of(size: SlotSize) -> Size { free_lists_address + 8 * class_of(size) }

// Saves the bytes, in the previous slot if that's the right size, and otherwise frees it.
pub fn save(edit space: Space<any Backing>, bytes: [u8], previous: Slot? = none) -> Slot {
  // No other slot that is in use overlaps the new one, or has any of its bytes written.
  claim every ledger: Ledger {
    if succeeds and ledger.was_read() and ledger.may_release(previous) {
      ledger.is_clear(result.address, result.size, previous) and ledger.was_spared(previous)
    }
  }

  // The header and the free lists are left sound, for the next call to rely on.
  claim every ledger: Ledger {
    if succeeds and ledger.was_read() and ledger.may_release(previous) {
      next = ledger.after_saving(result.size, previous)
      ledger.became(next) and next.holds(result) and next.keeps_slots_of(ledger, previous)
    }
  }

  claim if succeeds {
    result.size == bytes.size
      and last Space.write(_, at, written) returned _
      and at == result.address
      and written == bytes
  }

  size: SlotSize = bytes.size
  if previous is some(slot) {
    if class_of(slot.size) == class_of(size) {
      space.write(slot.address, bytes)
      return Slot { ..slot, size }
    }

    free(edit space, slot)
  }

  address = allocate(edit space, size)
  space.write(address, bytes)
  Slot { address, size }
}

pub fn load(edit space: Space<any Backing>, slot: Slot) -> List<u8> {
  var bytes = List.filled(slot.size, u8(0))
  space.read(slot.address, edit bytes)
  bytes
}

pub fn free(edit space: Space<any Backing>, slot: Slot) {
  claim every ledger: Ledger {
    if succeeds and ledger.was_read() and ledger.may_release(slot) {
      next = ledger.after_freeing(slot)
      ledger.was_spared(slot) and ledger.became(next) and next.keeps_slots_of(ledger, slot)
    }
  }

  list = free_list_of(slot.size)
  next = space.read_address(list)
  space.write_address(slot.address, next)
  space.write_address(list, slot.address)
}

fn allocate(edit space: Space<any Backing>, size: SlotSize) -> Size {
  list = free_list_of(size)
  reused = space.read_address(list)
  if reused != nowhere {
    next = space.read_address(reused)
    space.write_address(list, next)
    return reused
  }

  // A slot's unused end is shorter than a block, so the space grows with no gaps.
  used = space.read_address(used_address)
  space.write_address(used_address, used + sizes[class_of(size)])
  header_size + used
}
