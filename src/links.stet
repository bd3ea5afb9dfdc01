// The directed edges of the graph of groups. Each chunk holds those of its own groups.
import sorted/numbers
import ./geometry { Column, Side, chunk_side }

// Stands for the chunk itself, after the numbers of its four sides.
pub const inside = 4

// Where a link leads: the number of a Side, or inside.
pub type Place = Int where 0 <= it <= inside

// A box of columns, measured from a chunk's low corner. It includes both of its ends.
pub data Bounds { low_x: i8, high_x: i8, low_z: i8, high_z: i8 }

// An exit is a step out of a group, and an entrance is a step into it. Each step between groups is
// stored as both, so that the graph can be searched backward too.
pub type Direction = exit | entrance

// All the steps in one direction between a group and another. Their far ends are within the bounds.
pub data Link { group: u32, place: u8, ends: Bounds }

// Each group has two rows, for its exits and its entrances. Row r is the links from starts[r] up to
// the start of the next row.
pub type Links { starts: List<u32> = [], links: List<Link> = [] }

pub fn Links.empty() -> Links { Links {} }

pub inline fn Links.of(self, group: u32, direction: Direction) -> [Link] {
  row = row_of(group, direction)
  @links[@starts[row]..@starts[row + 1]]
}

inline fn row_of(group: u32, direction: Direction) -> Size { 2 * Int(group) + Int(direction) }

// Collects single steps between groups, and merges them into links. Each step is packed in a word,
// so that a plain sort brings together those of one link. From the top, it has 24 bits for the
// row, 8 for the place, 24 for the other group and 8 for the column.
pub type LinkBuilder { steps: List<u64> = [] }

// A chunk has at most one spot, and so one group, for every two of its cells.
const group_limit = 1 << 23

pub fn LinkBuilder.new() -> LinkBuilder { LinkBuilder {} }

// The place, the other group and the column are those of the step's far end.
pub inline fn LinkBuilder.add(
  edit self,
  group: u32,
  direction: Direction,
  place: Place,
  other: u32,
  column: Column,
) {
  require group < group_limit, other < group_limit

  row = u64(row_of(group, direction))
  @steps.push(row << 40 | u64(place) << 32 | u64(other) << 8 | u64(column))
}

// Leaves the builder empty, and ready for another chunk.
pub fn LinkBuilder.finish(edit self, group_count: Size) -> Links {
  numbers.sort_u64s(edit @steps)

  var starts = List<u32>(), links = List<Link>()
  for index, step in @steps {
    place = u8.wrap(step >> 32)
    end = column_bounds(place, u8.wrap(step))
    if index > 0 and step >> 8 == @steps[index - 1] >> 8 {
      links[links.size - 1].ends.include(end)
    } else {
      starts.grow_to(Int(step >> 40) + 1, u32(links.size))
      links.push(Link { group: u32((step >> 8) % group_limit), place, ends: end })
    }
  }

  starts.grow_to(2 * group_count + 1, u32(links.size))
  @steps.clear()
  Links { starts, links }
}

inline fn column_bounds(place: Place, column: Column) -> Bounds {
  var x = column % chunk_side, z = column / chunk_side
  if place != inside {
    x += chunk_side * Side.all[place].dx
    z += chunk_side * Side.all[place].dz
  }

  Bounds { low_x: i8(x), high_x: i8(x), low_z: i8(z), high_z: i8(z) }
}

inline fn Bounds.include(edit self, other: Bounds) {
  @low_x = min(@low_x, other.low_x)
  @high_x = max(@high_x, other.high_x)
  @low_z = min(@low_z, other.low_z)
  @high_z = max(@high_z, other.high_z)
}
