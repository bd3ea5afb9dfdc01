// Where things are. y points up, and the ground is cut into chunks of 16 by 16 columns.

pub const chunk_side = 16
pub const chunk_columns = chunk_side * chunk_side

// A column's number within its chunk, which is 16 * z + x.
pub type Column = Int where 0 <= it < chunk_columns

// A length in cells. Levels are stored in 16 bits.
pub type Extent = Int where 1 <= it <= 0xffff

pub data Cell { x: Int, y: Int, z: Int }

pub fn Cell.new(x: Int, y: Int, z: Int) -> Cell { Cell { x, y, z } }

// A chunk's position, counted in chunks.
pub data ChunkKey { x: Int, z: Int }

// Only these chunks can be loaded.
pub spec fn ChunkKey.is_in_range(self) -> Bool {
  -(1 << 31) <= @x < 1 << 31 and -(1 << 31) <= @z < 1 << 31
}

pub inline fn chunk_of(x: Int, z: Int) -> ChunkKey { ChunkKey { x: x >> 4, z: z >> 4 } }

pub inline fn column_of(x: Int, z: Int) -> Column { chunk_side * (z & 15) + (x & 15) }

pub inline fn ChunkKey.cell(self, column: Column, y: Int) -> Cell {
  Cell { x: chunk_side * @x + column % chunk_side, y, z: chunk_side * @z + column / chunk_side }
}

// How far apart the ranges low..=high and first..=last are.
pub inline fn gap_between(low: Int, high: Int, first: Int, last: Int) -> Int {
  max(max(low - last, first - high), 0)
}

// The numbers low..=high.
pub data Interval { low: Int, high: Int }

pub inline fn Interval.include(edit self, value: Int) {
  (@low, @high) = (min(@low, value), max(@high, value))
}

pub inline fn Interval.gap(self, low: Int, high: Int) -> Int { gap_between(@low, @high, low, high) }

// How far a cell is from the chunk's nearest column, along x and z together.
pub inline fn ChunkKey.columns_from(self, cell: Cell) -> Int {
  low = @cell(0, 0)
  gap_between(low.x, low.x + chunk_side - 1, cell.x, cell.x)
    + gap_between(low.z, low.z + chunk_side - 1, cell.z, cell.z)
}

// How many borders lie between two chunks, along x and z together.
pub inline fn ChunkKey.chunks_from(self, other: ChunkKey) -> Int {
  (@x - other.x).abs() + (@z - other.z).abs()
}

pub table Side | dx: Int | dz: Int {
  west         | -1      | 0
  east         | 1       | 0
  north        | 0       | -1
  south        | 0       | 1
}

pub inline fn Side.opposite(self) -> Side { Side.all[Int(self) ^ 1] }

// Whether a step to this side goes toward a goal that's dx and dz columns away.
pub inline fn Side.faces(self, dx: Int, dz: Int) -> Bool { @dx * dx + @dz * dz > 0 }

// The order in which a search stacks up the steps from a spot, when its goal is dx and dz columns
// away. Those along the longer axis go on last, so they're tried first. This decides which of two
// equally short routes is taken.
pub inline fn sides_to_stack(dx: Int, dz: Int) -> [Side; 4] {
  if dx.abs() > dz.abs() { [:north, :south, :west, :east] } else { [:west, :east, :north, :south] }
}

pub inline fn ChunkKey.beside(self, side: Side) -> ChunkKey {
  ChunkKey { x: @x + side.dx, z: @z + side.dz }
}

// Returns the next column on one side, and whether that's in the next chunk.
pub inline fn column_beside(column: Column, side: Side) -> (Column, Bool) {
  x = column % chunk_side + side.dx
  z = column / chunk_side + side.dz
  (column_of(x, z), (x | z) & ~15 != 0)
}

// Returns one of the 16 columns along a side of a chunk.
pub inline fn Side.border_column(self, along: Int) -> Column {
  match self {
    :west => column_of(0, along)
    :east => column_of(chunk_side - 1, along)
    :north => column_of(along, 0)
    :south => column_of(along, chunk_side - 1)
  }
}
