// The directed graph of groups. A chunk's groups are consecutive nodes.
import ./geometry { Column, Side, chunk_side }

// Stands for the chunk itself, after the numbers of its four sides.
pub const inside = 4

// Where a link leads: the number of a Side, or inside.
pub type Place = Int where 0 <= it <= inside

// A box of columns, measured from a chunk's low corner. It includes both of its ends.
pub data Bounds { low_x: i8, high_x: i8, low_z: i8, high_z: i8 }

// All the steps from a group to another node. They land within the bounds.
pub data Link { to: u32, ends: Bounds }

// With this many, a node is 64 bytes, so a search waits for memory only once for each group.
const inline_links = 7

pub data Node { area: u32, link_count: u32, links: [Link; inline_links] }

const no_link = Link { to: 0, ends: Bounds { low_x: 0, high_x: 0, low_z: 0, high_z: 0 } }
const unused_node = Node { area: 0, link_count: 0, links: [no_link; inline_links] }

// The few nodes with more links than fit have all of theirs in `spilled`. `free` has the first node
// of each unused block, by the block's size.
pub type Network {
  pub readonly nodes: List<Node> = [],
  spilled: Map<u32, List<Link>> = Map(),
  free: Map<Size, List<u32>> = Map(),
}

pub fn Network.new() -> Network { Network {} }

pub inline fn Network.links(self, node: u32) -> [Link] {
  count = @nodes[node].link_count
  if count <= inline_links { @nodes[node].links[..count] } else { @spilled[node][..] }
}

// Returns the first of some consecutive nodes, which have no links yet.
pub fn Network.allocate(edit self, count: Size) -> u32 {
  size = block_size(count)
  if edit @free.get(size) is some(blocks) and blocks.pop() is some(first) { return first }
  @nodes.grow_by(size, unused_node)
  u32(@nodes.size - size)
}

pub fn Network.release(edit self, first: u32, count: Size) {
  if count == 0 { return }
  for node in first..first + u32(count) { @set_links(node, 0, []) }
  @free.get_or_insert(block_size(count), []).push(first)
}

// Large blocks come in few sizes, so that a chunk that keeps changing reuses them.
fn block_size(count: Size) -> Size {
  if count <= 16 { count } else { 1 << u64(count - 1).bit_width() }
}

pub fn Network.set_links(edit self, node: u32, area: u32, links: [Link]) {
  edit stored = @nodes[node]
  if stored.link_count > inline_links { @spilled.swap_remove(node) }
  stored.area = area
  stored.link_count = u32(links.size)
  if links.size <= inline_links {
    for index, link in links { stored.links[index] = link }
  } else {
    @spilled[node] = copy links
  }
}

// A link in a chunk's own terms. From the top, its key has 24 bits for the group that it leaves, 8
// for the place that it leads to and 24 for the group there. A search tries links in that order.
pub type Exit { key: u64, pub readonly ends: Bounds }

// A chunk has at most one spot, and so one group, for every two of its cells.
const group_limit = 1 << 23

pub inline fn Exit.group(self) -> u32 { u32(@key >> 32) }
pub inline fn Exit.place(self) -> Place { Int((@key >> 24) & 0xff) }
pub inline fn Exit.other(self) -> u32 { u32(@key % group_limit) }

// Adds one step to a list of exits. The place, the other group and the column are where it lands.
pub inline fn add_step(
  edit exits: List<Exit>,
  group: u32,
  place: Place,
  other: u32,
  column: Column,
) {
  require group < group_limit, other < group_limit

  key = u64(group) << 32 | u64(place) << 24 | u64(other)
  ends = column_bounds(place, column)
  if edit exits.last() is some(last) and last.key == key {
    last.ends.include(ends)
  } else {
    exits.push(Exit { key, ends })
  }
}

// Sorts exits, and leaves one for each pair of groups.
pub fn merge(edit exits: List<Exit>) {
  exits.sort_with((a, b) => a.key < b.key)
  var kept = 0
  for index in 0..exits.size {
    exit = exits[index]
    if kept > 0 and exits[kept - 1].key == exit.key {
      exits[kept - 1].ends.include(exit.ends)
    } else {
      exits[kept] = exit
      kept += 1
    }
  }

  exits.truncate(kept)
}

inline fn column_bounds(place: Place, column: Column) -> Bounds {
  var x = column % chunk_side, z = column / chunk_side
  if place != inside {
    x += chunk_side * Side.all[place].dx
    z += chunk_side * Side.all[place].dz
  }

  Bounds { low_x: i8(x), high_x: i8(x), low_z: i8(z), high_z: i8(z) }
}

inline fn Bounds.include(edit self, other: Bounds) {
  @low_x = min(@low_x, other.low_x)
  @high_x = max(@high_x, other.high_x)
  @low_z = min(@low_z, other.low_z)
  @high_z = max(@high_z, other.high_z)
}
