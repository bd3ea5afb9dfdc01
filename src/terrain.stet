// The loaded cells, at one bit each.
import ./geometry { Cell, ChunkKey, Column, Extent, Side, chunk_columns, chunk_of, column_of }

pub const slab_levels = 64

// 64 levels of a chunk as a caller packs them, with a word for each column. The lowest is bit 0.
pub type Slab = [u64; chunk_columns]

pub const band_levels = 16
const slab_bands = slab_levels / band_levels

// 16 levels of a chunk as they're stored, so that a line of columns is one vector.
pub type Band = [u16; chunk_columns]

pub const all_solid: u16 = 0xffff

// Most of a chunk is rock or sky, so only the bands between those are stored. All that's under the
// band numbered `first` is solid, and all that's over the last one is open.
pub data Chunk { first: Size, bands: List<Band> }

pub type TerrainError = not_loaded | wrong_slab_count | solid_above_top

TerrainError is Shown {
  fn text(self) -> Text {
    match self {
      :not_loaded => "the cell is outside the loaded world"
      :wrong_slab_count => "a chunk needs one slab for every 64 levels of the world's height"
      :solid_above_top => "the chunk has a solid cell above the world's height"
    }
  }
}

// `neighbors` is in the order of the chunks' positions in the map.
pub type Terrain {
  pub readonly height: Extent,
  pub readonly chunks: Map<ChunkKey, Chunk> = Map(),
  pub readonly neighbors: List<Neighbors> = [],
}

// The position of the chunk on each Side of one, or `nowhere` if that isn't loaded.
pub type Neighbors = [u32; 4]

pub const nowhere: u32 = 0xffff_ffff

pub fn Terrain.new(height: Extent) -> Terrain { Terrain { height } }

pub fn Terrain.slab_count(self) -> Size { @height.ceil_div(slab_levels) }

// Adds or replaces a chunk, given a set bit for each solid cell.
pub fn Terrain.load(edit self, key: ChunkKey, solid: [Slab]) fails TerrainError {
  if solid.size != @slab_count() { fail :wrong_slab_count }
  (rock, sky) = rock_and_sky(solid)
  if sky > @height { fail :solid_above_top }
  @chunks[key] = cut_bands(solid, rock / band_levels, sky.ceil_div(band_levels))
  if @neighbors.size == @chunks.size { return }
  var nearby = [nowhere; 4]
  for place, side in Side.all {
    nearby[place] = u32(@chunks.position(key.beside(side)) else continue)
  }

  @neighbors.push(nearby)
  point_back(edit @neighbors, @neighbors.size - 1, u32(@neighbors.size - 1))
}

// Tells a chunk's neighbors where it is now.
fn point_back(edit neighbors: [Neighbors], position: Size, now: u32) {
  for side in Side.all {
    other = neighbors[position][Int(side)]
    if other != nowhere { neighbors[other][Int(side.opposite())] = now }
  }
}

// Returns the lowest level that has an open cell, and the level over the highest solid one.
simd fn rock_and_sky(solid: [Slab]) -> (Size, Size) {
  var rock = 0, sky = 0
  for index, slab in solid {
    var everywhere = u64.max_value(), somewhere: u64 = 0
    for word in slab {
      everywhere &= word
      somewhere |= word
    }

    if rock == slab_levels * index { rock += (~everywhere).trailing_zeros() }
    if somewhere != 0 { sky = slab_levels * index + somewhere.bit_width() }
  }

  (rock, sky)
}

simd fn cut_bands(solid: [Slab], first: Size, end: Size) -> Chunk {
  var bands = List<Band>()
  bands.reserve_exact(end - first)
  for number in first..end {
    var band = [u16(0); chunk_columns]
    slab = solid[number / slab_bands][..]
    shift = band_levels * (number % slab_bands)
    for column in 0..chunk_columns { band[column] = u16.wrap(slab[column] >> shift) }
    bands.push(band)
  }

  Chunk { first, bands }
}

// Returns 16 levels of a column, with a set bit for each solid cell.
inline fn Chunk.word(self, band: Size, column: Column) -> u16 {
  if band < @first { return all_solid }
  if band - @first < @bands.size { @bands[band - @first][column] } else { 0 }
}

// Stores the bands as far as one that's about to be edited.
fn Chunk.include(edit self, band: Size) {
  if @first <= band < @first + @bands.size { return }
  first = min(@first, band)
  count = max(@first + @bands.size, band + 1) - first
  var bands = List<Band>()
  bands.reserve_exact(count)
  bands.grow_by(@first - first, [all_solid; chunk_columns])
  bands.extend(@bands)
  bands.grow_to(count, [u16(0); chunk_columns])
  self = Chunk { first, bands }
}

// Returns the position that the chunk had, if it was loaded. The last chunk moves there.
pub fn Terrain.unload(edit self, key: ChunkKey) -> u32? {
  position = try @chunks.position(key)
  @chunks.swap_remove(key)
  point_back(edit @neighbors, position, nowhere)
  @neighbors.swap_remove(position)
  if position < @neighbors.size { point_back(edit @neighbors, position, u32(position)) }
  u32(position)
}

// Returns none for a cell that's outside the loaded world.
pub fn Terrain.is_solid(self, cell: Cell) -> Bool? {
  chunk = try @chunks.get(chunk_of(cell.x, cell.z))
  if not 0 <= cell.y < @height { return none }
  (chunk.word(cell.y / band_levels, column_of(cell.x, cell.z)) >> (cell.y % band_levels)) & 1 == 1
}

// Whether the levels low..high of a column are all loaded and open. It tests a band at a time.
pub fn Terrain.is_open(self, x: Int, z: Int, low: Int, high: Int) -> Bool {
  require 0 <= low < high <= @height
  claim result == every y in low..high { @is_solid(Cell { x, y, z }) == false }

  chunk = @chunks.get(chunk_of(x, z)) else return false
  var y = low
  while y < high {
    invariant every done in low..min(y, high) { @is_solid(Cell { x, y: done, z }) == false }

    run = open_run(chunk.word(y / band_levels, column_of(x, z)), y % band_levels)
    if run == 0 { return false }
    y += run
  }

  true
}

// Returns whether the cell changed.
pub fn Terrain.set_solid(edit self, cell: Cell, is_solid: Bool) -> Bool fails TerrainError {
  claim fails == ((old self).is_solid(cell) is none)
  claim if succeeds {
    @is_solid(cell) == is_solid and result == ((old self).is_solid(cell) != is_solid)
  }

  claim every other: Cell {
    other == cell or @is_solid(other) == (old self).is_solid(other)
  }

  claim if fails { identical(self, old self) }

  was_solid = @is_solid(cell) else fail :not_loaded
  if was_solid == is_solid { return false }

  edit chunk = @chunks[chunk_of(cell.x, cell.z)]
  band = cell.y / band_levels
  chunk.include(band)
  chunk.bands[band - chunk.first][column_of(cell.x, cell.z)] ^= u16(1) << (cell.y % band_levels)
  true
}

// Counts the clear bits from first upward, as far as the next set one or the end of the word.
inline fn open_run(word: u16, first: Int) -> Int {
  require 0 <= first < band_levels
  claim 0 <= result <= band_levels - first by bits
  claim first + result == band_levels or has_bit(word, first + result) by bits
  claim every bit in 0..16 {
    if first <= bit < first + result { not has_bit(word, bit) }
  } by bits

  min((word >> first).trailing_zeros(), band_levels - first)
}
