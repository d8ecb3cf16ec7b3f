// The shape of the directory's tree, and why no two tiles share an entry in it.
part of directory

// For the address of each link that leads to a node, the address of that node.
spec data Tree { nodes: SpecMap<Size, Size> }

spec fn Tree.was_walked(self) -> Bool {
  every follow_link(_, link, _) returned node { node is none or @nodes.get(link) == node }
}

// Whether each link has a node to itself, as it does when each was given a new slot.
spec fn Tree.has_nodes_apart(self) -> Bool {
  every link, node in @nodes {
    node >= slots.root_address + 8 and every other_link, other in @nodes {
      other_link == link or (node - other).abs() >= empty_node.size
    }
  }
}

// Where the path of this tile number has got to, when `level` of its `levels` nodes are left.
spec fn Tree.address_at(self, levels: Int, level: Int, number: Int) -> Int? {
  require level >= 0, number >= 0
  decreases levels - level

  if level >= levels { return slots.root_address }
  (try @nodes.get(try @address_at(levels, level + 1, number)))
    + 8 * (prefix(number, level) % node_words)
}

spec fn prefix(number: Int, level: Int) -> Int {
  require level >= 0

  number >> (level * node_bits)
}

spec fn Tree.entry_address(self, layout: Layout, spot: Spot) -> Int? {
  @address_at(depth(layout), 0, tile_number(layout, spot))
}

// On a page of any size, the entries of two tiles have no byte in common.
pub proof fn tiles_have_entries_apart(tree: Tree, layout: Layout, a: Spot, b: Spot) {
  require tree.has_nodes_apart(), layout.has(a), layout.has(b), a != b
  claim if tree.entry_address(layout, a) is some(first)
      and tree.entry_address(layout, b) is some(second) {
    (first - second).abs() >= 8
  }

  numbers_differ(layout, a, b)  // Each tile has a number of its own.
  number_fits_depth(layout, a)
  number_fits_depth(layout, b)  // So the numbers differ in a byte that their paths use.
  paths_stay_apart(tree, depth(layout), 0, tile_number(layout, a), tile_number(layout, b))
}

proof fn numbers_differ(layout: Layout, a: Spot, b: Spot) {
  require layout.has(a), layout.has(b), a != b
  claim tile_number(layout, a) != tile_number(layout, b)
}

proof fn number_fits_depth(layout: Layout, spot: Spot) {
  require layout.has(spot)
  claim prefix(tile_number(layout, spot), depth(layout)) == 0

  last = Spot { layer: layout.layers, column: layout.columns() - 1, row: layout.rows() - 1 }
  prove tile_number(layout, spot) <= tile_number(layout, last)
}

proof fn paths_stay_apart(tree: Tree, levels: Int, level: Int, a: Int, b: Int) {
  require tree.has_nodes_apart(), 0 <= level <= levels <= 8, a >= 0, b >= 0
  require prefix(a, levels) == prefix(b, levels), prefix(a, level) != prefix(b, level)
  claim if tree.address_at(levels, level, a) is some(first)
      and tree.address_at(levels, level, b) is some(second) {
    (first - second).abs() >= 8
  }

  decreases levels - level

  prove prefix(a, level + 1) == prefix(a, level) / node_words
  prove prefix(b, level + 1) == prefix(b, level) / node_words

  if prefix(a, level + 1) != prefix(b, level + 1) {
    paths_stay_apart(tree, levels, level + 1, a, b)
  }
}
