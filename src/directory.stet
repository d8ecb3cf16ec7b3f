// Finds each tile's form and slot, in a radix tree whose nodes are made as they're needed. So the
// parts of a page that were never drawn on take no room at all.
import ./geometry { Layout, Spot }
import ./slots { Slot, SlotSize, nowhere }
import ./space { Space }
import ./tile { Coded, Form }

// A node has 256 words. A leaf's are the entries of a square of tiles, so neighbors share a block.
const node_bits = 8
const node_words = 1 << node_bits
const leaf_side = 16
const empty_node = [u8(0); 8 * node_words]

// A blank or solid tile has no slot.
data Entry { form: Form, slot: Slot? }

// How many tiles have each form, and the bytes that their codes take.
pub data Census { blank: Int = 0, solid: Int = 0, runs: Int = 0, raw: Int = 0, bytes: Int = 0 }

pub fn load(edit space: Space, spot: Spot) -> Coded {
  address = find_entry(edit space, spot, may_grow: false) else return Coded { form: :blank }
  Entry { form, slot } = read_entry(edit space, address)
  Coded { form, bytes: if slot is some(held) { slots.load(edit space, held) } else { [] } }
}

pub fn save(edit space: Space, spot: Spot, coded: Coded) {
  address = find_entry(edit space, spot, may_grow: true) else panic("missing nodes are made")
  previous = read_entry(edit space, address).slot
  var entry = Entry { form: coded.form, slot: none }
  if not coded.bytes.is_empty() {
    entry.slot = slots.save(edit space, coded.bytes, previous)
  } else if previous is some(slot) {
    slots.free(edit space, slot)
  }

  space.write_word(address, entry.pack())
}

// Counts the tiles of all the layers.
pub fn census(edit space: Space) -> Census {
  layout = space.store.layout()
  var counts = Census { blank: layout.layers * layout.columns() * layout.rows() }
  count_below(edit space, slots.root_address, depth(layout), edit counts)
  counts
}

fn count_below(edit space: Space, address: Size, levels: Int, edit counts: Census) {
  if levels == 0 { return counts.add(read_entry(edit space, address)) }

  node = space.read_address(address)
  if node == nowhere { return }
  for index in 0..node_words {
    count_below(edit space, node + 8 * index, levels - 1, edit counts)
  }
}

// Every tile starts out counted as blank.
fn Census.add(edit self, entry: Entry) {
  match entry.form {
    :blank => return
    :solid => @solid += 1
    :runs => @runs += 1
    :raw => @raw += 1
  }

  @blank -= 1
  if entry.slot is some(slot) { @bytes += slot.size }
}

// Returns the address of the tile's entry, or none if its leaf is missing and mayn't be made.
fn find_entry(edit space: Space, spot: Spot, may_grow: Bool) -> Size? {
  layout = space.store.layout()
  number = tile_number(layout, spot)
  var address: Size = slots.root_address
  for level in reverse 0..depth(layout) {
    var node = space.read_address(address)
    if node == nowhere {
      if not may_grow { return none }
      node = slots.save(edit space, empty_node).address
      space.write_address(address, node)
    }

    address = node + 8 * ((number >> (level * node_bits)) % node_words)
  }

  address
}

// Numbers the tiles a leaf at a time. The number's bytes are the tile's path through the tree.
fn tile_number(layout: Layout, spot: Spot) -> Int {
  leaf_row = (spot.layer - 1) * layout.rows().ceil_div(leaf_side) + spot.row / leaf_side
  leaf = leaf_row * layout.columns().ceil_div(leaf_side) + spot.column / leaf_side
  leaf * node_words + spot.row % leaf_side * leaf_side + spot.column % leaf_side
}

fn depth(layout: Layout) -> Int {
  last = Spot { layer: layout.layers, column: layout.columns() - 1, row: layout.rows() - 1 }
  max(u64(tile_number(layout, last)).bit_width().ceil_div(node_bits), 1)
}

// From the lowest, an entry has 2 bits for the form, 14 for the slot's size and 48 for its address.
// A blank tile's is 0, as in a new node.
fn Entry.pack(self) -> u64 {
  slot = @slot else return u64(Int(@form))
  (u64(slot.address) << 16) | (u64(slot.size) << 2) | u64(Int(@form))
}

fn unpack(word: u64) -> Entry? {
  form = Form.all[Int(word & 3)]
  if form is :blank | :solid { return Entry { form, slot: none } }

  Entry {
    form,
    slot: Slot { address: Size(word >> 16), size: try SlotSize.of((word >> 2) & 0x3fff) },
  }
}

fn read_entry(edit space: Space, address: Size) -> Entry {
  unpack(space.read_word(address)) else fail space.store.damage()
}
