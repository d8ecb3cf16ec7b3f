// Finds each tile's form and slot, in a radix tree whose nodes are made as they're needed. So the
// parts of a page that were never drawn on take no room at all.
part tree

import ./backing { Backing }
import ./geometry { Layout, Spot }
import ./slots { Slot, SlotSize, nowhere }
import ./space { Space }
import ./tile { Coded, Form }

// A node has 256 words. A leaf's are the entries of a square of tiles, so neighbors share a block.
const node_bits = 8
const node_words = 1 << node_bits
const leaf_side = 16
const empty_node = [u8(0); 8 * node_words]

// A blank or solid tile has no slot.
data Entry { form: Form, slot: Slot? }

// How many tiles have each form, and the bytes that their codes take.
pub data Census { blank: Int = 0, solid: Int = 0, runs: Int = 0, raw: Int = 0, bytes: Int = 0 }

pub fn load(edit space: Space<any Backing>, spot: Spot) -> Coded {
  address = find_entry(edit space, spot, may_grow: false) else return Coded { form: :blank }
  Entry { form, slot } = read_entry(edit space, address)
  Coded { form, bytes: if slot is some(held) { slots.load(edit space, held) } else { [] } }
}

pub fn save(edit space: Space<any Backing>, spot: Spot, coded: Coded) {
  // The only slot that it gives back, or saves over, is the one that this tile's entry had.
  claim before read_entry(_, at) { is_entry_of(spot, at) }
  claim before slots.free(_, freed) { last read_entry returned entry and entry.slot == freed }
  claim before slots.save(_, _, reused) {
    reused is none or (last read_entry returned entry and entry.slot == reused)
  }

  claim if succeeds {
    last Space.write_word(_, at, _) returned _ and is_entry_of(spot, at)
  }

  address = find_entry(edit space, spot, may_grow: true) else panic("missing nodes are made")
  previous = read_entry(edit space, address).slot
  var entry = Entry { form: coded.form, slot: none }
  if not coded.bytes.is_empty() {
    entry.slot = slots.save(edit space, coded.bytes, previous)
  } else if previous is some(slot) {
    slots.free(edit space, slot)
  }

  space.write_word(address, entry.pack())
}

spec fn is_entry_of(spot: Spot, address: Size) -> Bool {
  any find_entry(_, asked, _) returned found { asked == spot and found == address }
}

// Counts the tiles of all the layers.
pub fn census(edit space: Space<any Backing>) -> Census {
  layout = space.layout
  var counts = Census { blank: layout.layers * layout.columns() * layout.rows() }
  count_below(edit space, slots.root_address, depth(layout), edit counts)
  counts
}

fn count_below(edit space: Space<any Backing>, address: Size, levels: Int, edit counts: Census) {
  if levels == 0 { return counts.add(read_entry(edit space, address)) }

  node = space.read_address(address)
  if node == nowhere { return }
  for index in 0..node_words {
    count_below(edit space, node + 8 * index, levels - 1, edit counts)
  }
}

// Every tile starts out counted as blank.
fn Census.add(edit self, entry: Entry) {
  match entry.form {
    :blank => return
    :solid => @solid += 1
    :runs => @runs += 1
    :raw => @raw += 1
  }

  @blank -= 1
  if entry.slot is some(slot) { @bytes += slot.size }
}

// Returns the address of the tile's entry, or none if its leaf is missing and mayn't be made.
fn find_entry(edit space: Space<any Backing>, spot: Spot, may_grow: Bool) -> Size? {
  // It follows the tile's own path, through whichever tree the space has by the time it returns.
  claim every tree: Tree {
    if succeeds and result is some(address) and tree.was_walked() {
      tree.entry_address(old space.layout, spot) == address
    }
  }

  layout = space.layout
  number = tile_number(layout, spot)
  var address: Size = slots.root_address
  for level in reverse 0..depth(layout) {
    invariant every tree: Tree {
      if tree.was_walked() { tree.address_at(depth(layout), level, number) == address }
    }

    node = try follow_link(edit space, address, may_grow)
    address = node + 8 * ((number >> (level * node_bits)) % node_words)
  }

  address
}

// Returns the node that the link at this address leads to, or none if it's missing and mayn't be
// made.
fn follow_link(edit space: Space<any Backing>, link: Size, may_grow: Bool) -> Size? {
  // A node is only made where there was none, and gets a slot of its own.
  claim before slots.save(_, bytes, previous) {
    bytes == empty_node and previous is none and Space.read_address(_, link) returned 0
  }

  claim if succeeds and result is some(node) {
    (node != nowhere and Space.read_address(_, link) returned node)
      or (last slots.save returned slot
        and slot.address == node
        and Space.write_address(_, link, node) returned _)
  }

  found = space.read_address(link)
  if found != nowhere { return found }
  if not may_grow { return none }

  made = slots.save(edit space, empty_node).address
  space.write_address(link, made)
  made
}

// Numbers the tiles a leaf at a time. The number's bytes are the tile's path through the tree.
fn tile_number(layout: Layout, spot: Spot) -> Int {
  leaf_row = (spot.layer - 1) * layout.rows().ceil_div(leaf_side) + spot.row / leaf_side
  leaf = leaf_row * layout.columns().ceil_div(leaf_side) + spot.column / leaf_side
  leaf * node_words + spot.row % leaf_side * leaf_side + spot.column % leaf_side
}

fn depth(layout: Layout) -> Int {
  claim 1 <= result <= 8

  last = Spot { layer: layout.layers, column: layout.columns() - 1, row: layout.rows() - 1 }
  max(u64(tile_number(layout, last)).bit_width().ceil_div(node_bits), 1)
}

// From the lowest, an entry has 2 bits for the form, 14 for the slot's size and 48 for its address.
// A blank tile's is 0, as in a new node.
fn Entry.pack(self) -> u64 {
  claim if (@form is :blank | :solid) == (@slot is none) { unpack(result) == self }

  slot = @slot else return u64(Int(@form))
  (u64(slot.address) << 16) | (u64(slot.size) << 2) | u64(Int(@form))
}

fn unpack(word: u64) -> Entry? {
  form = Form.all[Int(word & 3)]
  if form is :blank | :solid { return Entry { form, slot: none } }

  Entry {
    form,
    slot: Slot { address: Size(word >> 16), size: try SlotSize.of((word >> 2) & 0x3fff) },
  }
}

fn read_entry(edit space: Space<any Backing>, address: Size) -> Entry {
  unpack(space.read_word(address)) else fail space.damage()
}
