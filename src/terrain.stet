// The loaded cells, at one bit each.
import ./geometry { Cell, ChunkKey, Extent, chunk_columns, chunk_of, column_of }

pub const slab_levels = 64

// 64 levels of a chunk, with a word for each column. The lowest level is bit 0. A chunk is a stack
// of slabs, so a shift or an AND of all its columns is a loop over consecutive words.
pub type Slab = [u64; chunk_columns]

pub type TerrainError = not_loaded | wrong_slab_count | solid_above_top

TerrainError is Shown {
  fn text(self) -> Text {
    match self {
      :not_loaded => "the cell is outside the loaded world"
      :wrong_slab_count => "a chunk needs one slab for every 64 levels of the world's height"
      :solid_above_top => "the chunk has a solid cell above the world's height"
    }
  }
}

// A bit is set where a cell is open, and not where it's solid. That way, the zeros that a shift
// brings in close off the top of the world.
pub type Terrain { pub readonly height: Extent, pub readonly chunks: Map<ChunkKey, List<Slab>> }
  claim every _, slabs in @chunks { slabs.size == @height.ceil_div(slab_levels) }

pub fn Terrain.new(height: Extent) -> Terrain { Terrain { height, chunks: Map() } }

pub fn Terrain.slab_count(self) -> Size { @height.ceil_div(slab_levels) }

// Adds or replaces a chunk, given a set bit for each solid cell.
pub fn Terrain.load(edit self, key: ChunkKey, solid: [Slab]) fails TerrainError {
  if solid.size != @slab_count() { fail :wrong_slab_count }

  var open = copy solid
  for index, edit slab in open {
    in_world = low_bits(min(@height - slab_levels * index, slab_levels))
    if slab.any(word => word & ~in_world != 0) { fail :solid_above_top }
    for edit word in slab { word ^= in_world }
  }

  @chunks[key] = open
}

// Returns false if the chunk wasn't loaded.
pub fn Terrain.unload(edit self, key: ChunkKey) -> Bool { @chunks.swap_remove(key) is not none }

// Returns none for a cell that's outside the loaded world.
pub fn Terrain.is_solid(self, cell: Cell) -> Bool? {
  slabs = try @chunks.get(chunk_of(cell.x, cell.z))
  if not 0 <= cell.y < @height { return none }
  (slabs[cell.y / slab_levels][column_of(cell.x, cell.z)] >> (cell.y % slab_levels)) & 1 == 0
}

// Whether the levels low..high of a column are all loaded and open. It tests a slab at a time.
pub fn Terrain.is_open(self, x: Int, z: Int, low: Int, high: Int) -> Bool {
  require 0 <= low < high <= @height
  claim result == every y in low..high { @is_solid(Cell { x, y, z }) == false }

  slabs = @chunks.get(chunk_of(x, z)) else return false
  var y = low
  while y < high {
    invariant every done in low..min(y, high) { @is_solid(Cell { x, y: done, z }) == false }

    run = run_length(slabs[y / slab_levels][column_of(x, z)], y % slab_levels)
    if run == 0 { return false }
    y += run
  }

  true
}

// Returns whether the cell changed.
pub fn Terrain.set_solid(edit self, cell: Cell, is_solid: Bool) -> Bool fails TerrainError {
  claim fails == ((old self).is_solid(cell) is none)
  claim if succeeds {
    @is_solid(cell) == is_solid and result == ((old self).is_solid(cell) != is_solid)
  }

  claim every other: Cell {
    other == cell or @is_solid(other) == (old self).is_solid(other)
  }

  claim if fails { identical(self, old self) }

  was_solid = @is_solid(cell) else fail :not_loaded
  if was_solid == is_solid { return false }

  edit slab = @chunks[chunk_of(cell.x, cell.z)][cell.y / slab_levels]
  slab[column_of(cell.x, cell.z)] ^= u64(1) << (cell.y % slab_levels)
  true
}

// Counts the set bits from first upward, as far as the next clear one.
inline fn run_length(word: u64, first: Int) -> Int {
  require 0 <= first < slab_levels
  claim 0 <= result <= slab_levels - first and not has_bit(word, first + result) by bits
  claim every bit in 0..64 {
    if first <= bit < first + result { has_bit(word, bit) }
  } by bits

  (~(word >> first)).trailing_zeros()
}

inline fn low_bits(count: Int) -> u64 {
  require 1 <= count <= slab_levels

  u64.max_value() >> (slab_levels - count)
}
