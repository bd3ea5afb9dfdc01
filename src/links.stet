// The directed graph of groups. A chunk's groups are consecutive nodes.
import ./geometry { Column, Side, chunk_side }

// Stands for the chunk itself, after the numbers of its four sides.
pub const inside = 4

// Where a link leads: the number of a Side, or inside.
pub type Place = Int where 0 <= it <= inside

// A set of places, with a bit for each.
pub type Places = u8

pub const every_place: Places = 0b11111

pub inline fn place_bit(place: Place) -> Places { u8(1) << place }

// Returns the sides of a chunk that some columns of line z lie along, given a bit for each column.
pub inline fn sides_touching(columns: u16, z: Int) -> Places {
  along_z = u8(Int(z == 0) << 2 | Int(z == chunk_side - 1) << 3)
  u8(columns & 1) | u8(columns >> 15) << 1 | if columns == 0 { 0 } else { along_z }
}

// A box of columns, measured from a chunk's low corner. It includes both of its ends.
pub data Bounds { low_x: i8, high_x: i8, low_z: i8, high_z: i8 }

// All the steps from a group to another node. They land within the bounds.
pub data Link { to: u32, ends: Bounds }

// With this many, a node is 64 bytes, so a search waits for memory only once for each group.
const inline_links = 7

pub data Node { area: u32, link_count: u32, links: [Link; inline_links] }

const no_link = Link { to: 0, ends: Bounds { low_x: 0, high_x: 0, low_z: 0, high_z: 0 } }
const unused_node = Node { area: 0, link_count: 0, links: [no_link; inline_links] }

// The few nodes with more links than fit have all of theirs in `spilled`. `free` has the first node
// of each unused block, by the block's size.
pub type Network {
  pub readonly nodes: List<Node> = [],
  spilled: Map<u32, List<Link>> = Map(),
  free: Map<Size, List<u32>> = Map(),
}

pub fn Network.new() -> Network { Network {} }

pub inline fn Network.links(self, node: u32) -> [Link] {
  count = @nodes[node].link_count
  if count <= inline_links { @nodes[node].links[..count] } else { @spilled[node][..] }
}

// Returns the first of some consecutive nodes, which have no links yet.
pub fn Network.allocate(edit self, count: Size) -> u32 {
  size = block_size(count)
  if edit @free.get(size) is some(blocks) and blocks.pop() is some(first) { return first }
  @nodes.grow_by(size, unused_node)
  u32(@nodes.size - size)
}

pub fn Network.release(edit self, first: u32, count: Size) {
  if count == 0 { return }
  for node in first..first + u32(count) { @set_links(node, 0, []) }
  @free.get_or_insert(block_size(count), []).push(first)
}

// Large blocks come in few sizes, so that a chunk that keeps changing reuses them.
fn block_size(count: Size) -> Size {
  if count <= 16 { count } else { 1 << u64(count - 1).bit_width() }
}

// Notes that an area has a new position.
pub fn Network.move_to(edit self, area: u32, first: u32, count: u32) {
  for edit node in @nodes[first..first + count] { node.area = area }
}

// Replaces the links from an area's nodes to some places by a list of exits, and empties that list.
pub fn Network.relink(
  edit self,
  area: u32,
  first: u32,
  count: u32,
  places: Places,
  edit exits: List<Exit>,
) {
  if places != every_place {
    for group in 0..count {
      for link in @links(first + group) {
        place = link.ends.place()
        if places & place_bit(place) == 0 { exits.push(Exit(group, place, link.to, link.ends)) }
      }
    }
  }

  merge(edit exits)
  var done = 0
  for group in 0..count {
    start = done
    while done < exits.size and exits[done].group() == group { done += 1 }
    @set_links(first + group, area, exits[start..done])
  }

  exits.clear()
}

fn Network.set_links(edit self, node: u32, area: u32, exits: [Exit]) {
  edit stored = @nodes[node]
  if stored.link_count > inline_links { @spilled.swap_remove(node) }
  stored.area = area
  stored.link_count = u32(exits.size)
  if exits.size <= inline_links {
    for index, exit in exits { stored.links[index] = exit.link() }
  } else {
    @spilled[node] = exits.map(exit => exit.link())
  }
}

// A link while it's being found. From the top, its key has 24 bits for the group that it leaves, 8
// for the place that it leads to and 32 for the node there. A search tries links in that order.
pub type Exit { key: u64, ends: Bounds }

inline fn Exit.new(group: u32, place: Place, to: u32, ends: Bounds) -> Exit {
  // A chunk has at most one spot, and so one group, for every two of its cells.
  require group < 1 << 23

  Exit { key: u64(group) << 40 | u64(place) << 32 | u64(to), ends }
}

pub inline fn Exit.group(self) -> u32 { u32(@key >> 40) }

pub inline fn Exit.link(self) -> Link { Link { to: u32.wrap(@key), ends: @ends } }

// An exit inside an area is found before the area has its nodes, and leads to a group until then.
pub inline fn Exit.offset_by(self, first_node: u32) -> Exit {
  Exit { key: @key + u64(first_node), ends: @ends }
}

// Adds one step to a list of exits. The place, the node and the column are where it lands.
pub inline fn add_step(edit exits: List<Exit>, group: u32, place: Place, to: u32, column: Column) {
  exit = Exit(group, place, to, column_bounds(place, column))
  if edit exits.last() is some(last) and last.key == exit.key {
    last.ends.include(exit.ends)
  } else {
    exits.push(exit)
  }
}

// Sorts exits, and leaves one for each pair of groups.
pub fn merge(edit exits: List<Exit>) {
  exits.sort_with((a, b) => a.key < b.key)
  var kept = 0
  for index in 0..exits.size {
    exit = exits[index]
    if kept > 0 and exits[kept - 1].key == exit.key {
      exits[kept - 1].ends.include(exit.ends)
    } else {
      exits[kept] = exit
      kept += 1
    }
  }

  exits.truncate(kept)
}

inline fn column_bounds(place: Place, column: Column) -> Bounds {
  var x = column % chunk_side, z = column / chunk_side
  if place != inside {
    x += chunk_side * Side.all[place].dx
    z += chunk_side * Side.all[place].dz
  }

  Bounds { low_x: i8(x), high_x: i8(x), low_z: i8(z), high_z: i8(z) }
}

fn Bounds.place(self) -> Place {
  if @low_x < 0 { return Int(Side.west) }
  if @low_x >= chunk_side { return Int(Side.east) }
  if @low_z < 0 { return Int(Side.north) }
  if @low_z >= chunk_side { Int(Side.south) } else { inside }
}

inline fn Bounds.include(edit self, other: Bounds) {
  @low_x = min(@low_x, other.low_x)
  @high_x = max(@high_x, other.high_x)
  @low_z = min(@low_z, other.low_z)
  @high_z = max(@high_z, other.high_z)
}
