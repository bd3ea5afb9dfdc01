// The loaded cells, at one bit each.
import ./geometry { Cell, ChunkKey, Column, Extent, Side, chunk_columns, chunk_of, column_of }

pub const slab_levels = 64

// 64 levels of a chunk as a caller packs them, with a word for each column. The lowest is bit 0.
pub type Slab = [u64; chunk_columns]

pub const band_levels = 16
const slab_bands = slab_levels / band_levels

// 16 levels of a chunk as they're stored, so that a line of columns is one vector.
pub type Band = [u16; chunk_columns]

pub const all_solid: u16 = 0xffff

// Most of a chunk is rock or sky, so only the bands between those are stored. All that's under the
// band numbered `first` is solid, and all that's over the last one is open.
pub data Chunk { first: Size, bands: List<Band> }

// Whether packed slabs have a solid cell at a level of a column. They have none outside themselves.
pub spec fn is_packed(solid: [Slab], column: Column, y: Int) -> Bool {
  0 <= y < slab_levels * solid.size and has_bit(solid[y / slab_levels][column], y % slab_levels)
}

// Whether they have one at a level or over it.
pub spec fn is_packed_from(solid: [Slab], level: Int) -> Bool {
  any column in 0..chunk_columns {
    any y in level..slab_levels * solid.size { is_packed(solid, column, y) }
  }
}

pub type TerrainError = not_loaded | wrong_slab_count | solid_above_top

TerrainError is Shown {
  fn text(self) -> Text {
    match self {
      :not_loaded => "the cell is outside the loaded world"
      :wrong_slab_count => "a chunk needs one slab for every 64 levels of the world's height"
      :solid_above_top => "the chunk has a solid cell above the world's height"
    }
  }
}

// `neighbors` is in the order of the chunks' positions in the map.
pub type Terrain {
  pub readonly height: Extent,
  pub readonly chunks: Map<ChunkKey, Chunk> = Map(),
  pub readonly neighbors: List<Neighbors> = [],
}
  // A chunk's rock ends within the world, and none of its bands is wholly over the top.
  claim every _, chunk in @chunks {
    band_levels * chunk.first <= @height
      and band_levels * (chunk.first + chunk.bands.size - 1) < @height
  }
  claim every key, _ in @chunks { key.is_in_range() }
  claim are_neighbors(@chunks, @neighbors)

spec fn are_neighbors(chunks: Map<ChunkKey, Chunk>, neighbors: [Neighbors]) -> Bool {
  opaque

  neighbors.size == chunks.size and every position in 0..neighbors.size {
    key = chunks.key_at(position)
    every side in 0..4 {
      neighbors[position][side] == (chunks.position(key.beside(Side.all[side])) else nowhere)
    }
  }
}

proof fn neighbors_are_mutual(chunks: Map<ChunkKey, Chunk>, neighbors: [Neighbors]) {
  require are_neighbors(chunks, neighbors), every key, _ in chunks { key.is_in_range() }
  claim neighbors.size == chunks.size
  claim every position in 0..neighbors.size {
    every side in 0..4 {
      other = neighbors[position][side]
      other == nowhere
        or other < neighbors.size and other != position and neighbors[other][side ^ 1] == position
    }
  }
}

pub proof fn neighbor_is_beside(terrain: Terrain, position: Int, side: Side) {
  require 0 <= position < terrain.chunks.size
  claim terrain.neighbors.size == terrain.chunks.size
  claim terrain.neighbors[position][Int(side)]
    == (terrain.position_from(terrain.chunks.key_at(position), side.dx, side.dz) else nowhere)
}

// The position of the chunk on each Side of one, or `nowhere` if that isn't loaded.
pub type Neighbors = [u32; 4]

pub const nowhere: u32 = 0xffff_ffff

pub fn Terrain.new(height: Extent) -> Terrain { Terrain { height } }

pub fn Terrain.slab_count(self) -> Size { @height.ceil_div(slab_levels) }

// Adds or replaces a chunk, given a set bit for each solid cell.
pub fn Terrain.load(edit self, key: ChunkKey, solid: [Slab]) fails TerrainError {
  spec has_shape = slab_levels * (solid.size - 1) < old @height <= slab_levels * solid.size

  proved require key.is_in_range()
  claim (fails :wrong_slab_count) == not has_shape
  claim (fails :solid_above_top) == (has_shape and is_packed_from(solid, @height))
  claim never fails :not_loaded
  claim if fails { identical(self, old self) }
  claim @height == old @height
  claim if succeeds {
    @chunks.has(key) and @chunks.size == old @chunks.size + Int(not (old @chunks).has(key))
  }

  claim every position in 0..old @chunks.size {
    position < @chunks.size and @chunks.key_at(position) == (old @chunks).key_at(position)
  }

  claim if succeeds {
    every cell: Cell {
      @is_solid(cell)
        == if chunk_of(cell.x, cell.z) == key and 0 <= cell.y < @height {
          some(is_packed(solid, column_of(cell.x, cell.z), cell.y))
        } else {
          (old self).is_solid(cell)
        }
    }
  }

  if solid.size != @slab_count() { fail :wrong_slab_count }
  (rock, sky) = rock_and_sky(solid)
  if sky > @height { fail :solid_above_top }
  @chunks[key] = cut_bands(solid, rock / band_levels, sky.ceil_div(band_levels))
  if @neighbors.size == @chunks.size { return }
  var nearby = [nowhere; 4]
  for place, side in Side.all {
    nearby[place] = u32(@chunks.position(key.beside(side)) else continue)
  }

  @neighbors.push(nearby)
  point_back(edit @neighbors, @neighbors.size - 1, u32(@neighbors.size - 1))
}

// Tells a chunk's neighbors where it is now.
fn point_back(edit neighbors: [Neighbors], position: Size, now: u32) {
  proved require position < neighbors.size, every other in neighbors[position] { other != position }
  claim neighbors.size == old neighbors.size
  claim every other in 0..neighbors.size {
    every side in 0..4 {
      neighbors[other][side]
        == if other != nowhere and (old neighbors)[position][side ^ 1] == other {
          now
        } else {
          (old neighbors)[other][side]
        }
    }
  }

  for side in Side.all {
    other = neighbors[position][Int(side)]
    if other != nowhere { neighbors[other][Int(side.opposite())] = now }
  }
}

// Returns the lowest level that has an open cell, and the level over the highest solid one.
simd fn rock_and_sky(solid: [Slab]) -> (Size, Size) {
  claim are_rock_and_sky(solid, solid.size, result.0, result.1)

  var rock = 0, sky = 0
  for index, slab in solid {
    invariant are_rock_and_sky(solid, index, rock, sky)

    (everywhere, somewhere) = common_levels(slab)
    if rock == slab_levels * index { rock += lowest_clear(everywhere) }
    if somewhere != 0 { sky = slab_levels * index + over_highest_set(somewhere) }

    prove rock == 0 or is_packed(solid, 0, rock - 1)
  }

  (rock, sky)
}

// In the first `count` slabs, all is solid under `rock`, and the highest solid cell is under `sky`.
spec fn are_rock_and_sky(solid: [Slab], count: Int, rock: Int, sky: Int) -> Bool {
  0 <= rock <= sky <= slab_levels * count
    and (sky == 0 or any column in 0..chunk_columns { is_packed(solid, column, sky - 1) })
    and every column in 0..chunk_columns {
      (every y in 0..rock { is_packed(solid, column, y) })
        and every y in sky..slab_levels * count { not is_packed(solid, column, y) }
    }
}

// Returns the levels that are solid in every column, and those that are in some column.
inline fn common_levels(slab: Slab) -> (u64, u64) {
  claim every bit in 0..64 {
    has_bit(result.0, bit) == every column in 0..chunk_columns { has_bit(slab[column], bit) }
  }

  claim every bit in 0..64 {
    has_bit(result.1, bit) == any column in 0..chunk_columns { has_bit(slab[column], bit) }
  }

  var everywhere = u64.max_value(), somewhere: u64 = 0
  for word in slab {
    everywhere &= word
    somewhere |= word
  }

  (everywhere, somewhere)
}

inline fn lowest_clear(word: u64) -> Int {
  claim 0 <= result <= 64 by bits
  claim every bit in 0..64 { bit >= result or has_bit(word, bit) } by bits

  (~word).trailing_zeros()
}

inline fn over_highest_set(word: u64) -> Int {
  claim 0 <= result <= 64 and (word == 0 or has_bit(word, result - 1)) by bits
  claim every bit in 0..64 { bit < result or not has_bit(word, bit) } by bits

  word.bit_width()
}

simd fn cut_bands(solid: [Slab], first: Size, end: Size) -> Chunk {
  require first <= end
  claim result.first == first and result.bands.size == end - first
  claim every column in 0..chunk_columns {
    every y in band_levels * first..band_levels * end {
      has_bit(result.bands[y / band_levels - first][column], y % band_levels)
        == is_packed(solid, column, y)
    }
  }

  var bands = List<Band>()
  bands.reserve_exact(end - first)
  for number in first..end {
    invariant bands.size == number - first
    invariant every column in 0..chunk_columns {
      every y in band_levels * first..band_levels * number {
        has_bit(bands[y / band_levels - first][column], y % band_levels)
          == is_packed(solid, column, y)
      }
    }

    var band = [u16(0); chunk_columns]
    slab = solid[number / slab_bands][..]
    shift = band_levels * (number % slab_bands)
    for column in 0..chunk_columns { band[column] = u16.wrap(slab[column] >> shift) }
    bands.push(band)
  }

  Chunk { first, bands }
}

// Returns 16 levels of a column, with a set bit for each solid cell.
inline fn Chunk.word(self, band: Size, column: Column) -> u16 {
  if band < @first { return all_solid }
  if band - @first < @bands.size { @bands[band - @first][column] } else { 0 }
}

// The position of the chunk that's some chunks along from a key, if it's loaded.
pub spec fn Terrain.position_from(self, key: ChunkKey, dx: Int, dz: Int) -> Int? {
  x = key.x + dx
  z = key.z + dz
  if min(x, z) < Int.min_value() or max(x, z) > Int.max_value() { return none }
  @chunks.position(ChunkKey { x, z })
}

// A word of the chunk at a position. One that isn't loaded counts as solid.
pub spec fn Terrain.word_in(self, position: Int?, x: Int, z: Int, band: Int) -> u16 {
  at = position else return all_solid
  if not (0 <= at < @chunks.size and 0 <= band < 4096) { return all_solid }
  @chunks.value_at(at).word(band, 16 * (z & 15) + (x & 15))
}

// A word of the column that's (x, z) from a chunk's low corner, which may be in another chunk.
pub spec fn Terrain.word_at(self, key: ChunkKey, x: Int, z: Int, band: Int) -> u16 {
  opaque

  @word_in(@position_from(key, x >> 4, z >> 4), x, z, band)
}

// Stores the bands as far as one that's about to be edited.
fn Chunk.include(edit self, band: Size) {
  if @first <= band < @first + @bands.size { return }
  first = min(@first, band)
  count = max(@first + @bands.size, band + 1) - first
  var bands = List<Band>()
  bands.reserve_exact(count)
  bands.grow_by(@first - first, [all_solid; chunk_columns])
  bands.extend(@bands)
  bands.grow_to(count, [u16(0); chunk_columns])
  self = Chunk { first, bands }
}

// Returns the position that the chunk had, if it was loaded. The last chunk moves there.
pub fn Terrain.unload(edit self, key: ChunkKey) -> u32? {
  claim result == (old @chunks).position(key)
  claim if result is some(gap) {
    @chunks.size == old @chunks.size - 1 and every position in 0..@chunks.size {
      @chunks.key_at(position)
        == (old @chunks).key_at(if position == gap { @chunks.size } else { position })
    }
  } else {
    identical(self, old self)
  }

  claim @height == old @height
  claim every cell: Cell {
    @is_solid(cell)
      == if chunk_of(cell.x, cell.z) == key { none } else { (old self).is_solid(cell) }
  }

  position = try @chunks.position(key)
  spec before = @chunks
  proof neighbors_are_mutual(@chunks, @neighbors)
  @chunks.swap_remove(key)
  point_back(edit @neighbors, position, nowhere)
  @neighbors.swap_remove(position)
  prove every other: ChunkKey {
    @chunks.position(other)
      == if other == key {
        none
      } else if before.position(other) == @chunks.size {
        some(position)
      } else {
        before.position(other)
      }
  }

  if position < @neighbors.size { point_back(edit @neighbors, position, u32(position)) }
  u32(position)
}

// Returns none for a cell that's outside the loaded world.
pub fn Terrain.is_solid(self, cell: Cell) -> Bool? {
  chunk = try @chunks.get(chunk_of(cell.x, cell.z))
  if not 0 <= cell.y < @height { return none }
  (chunk.word(cell.y / band_levels, column_of(cell.x, cell.z)) >> (cell.y % band_levels)) & 1 == 1
}

// Whether the levels low..high of a column are all loaded and open. It tests a band at a time.
pub fn Terrain.is_open(self, x: Int, z: Int, low: Int, high: Int) -> Bool {
  require 0 <= low < high <= @height
  claim result == every y in low..high { @is_solid(Cell { x, y, z }) == false }

  chunk = @chunks.get(chunk_of(x, z)) else return false
  var y = low
  while y < high {
    invariant every done in low..min(y, high) { @is_solid(Cell { x, y: done, z }) == false }

    run = open_run(chunk.word(y / band_levels, column_of(x, z)), y % band_levels)
    if run == 0 { return false }
    y += run
  }

  true
}

// Returns a set bit for each loaded, open cell of a column, in one band and those on both sides of
// it.
pub fn Terrain.open_around(self, x: Int, z: Int, band: Size) -> u64 {
  require band_levels * band < @height
  claim every bit in 0..64 {
    has_bit(result, bit)
      == (bit < 3 * band_levels
        and @is_solid(Cell { x, y: band_levels * (band - 1) + bit, z }) == false)
  }

  chunk = @chunks.get(chunk_of(x, z)) else return 0
  column = column_of(x, z)
  under = if band == 0 { all_solid } else { chunk.word(band - 1, column) }
  solid = u64(under) | u64(chunk.word(band, column)) << 16 | u64(chunk.word(band + 1, column)) << 32
  ~solid & ~(u64.max_value() <<% min(@height - band_levels * (band - 1), 48))
}

// Returns whether the cell changed.
pub fn Terrain.set_solid(edit self, cell: Cell, is_solid: Bool) -> Bool fails TerrainError {
  claim fails == ((old self).is_solid(cell) is none)
  claim if succeeds {
    @is_solid(cell) == is_solid and result == ((old self).is_solid(cell) != is_solid)
  }

  claim every other: Cell {
    other == cell or @is_solid(other) == (old self).is_solid(other)
  }

  claim if fails or result == false { identical(self, old self) }
  claim @height == old @height and @chunks.size == old @chunks.size
  claim every position in 0..@chunks.size {
    @chunks.key_at(position) == (old @chunks).key_at(position)
  }

  was_solid = @is_solid(cell) else fail :not_loaded
  if was_solid == is_solid { return false }

  edit chunk = @chunks[chunk_of(cell.x, cell.z)]
  band = cell.y / band_levels
  chunk.include(band)
  chunk.bands[band - chunk.first][column_of(cell.x, cell.z)] ^= u16(1) << (cell.y % band_levels)
  true
}

// Counts the clear bits from first upward, as far as the next set one or the end of the word.
inline fn open_run(word: u16, first: Int) -> Int {
  require 0 <= first < band_levels
  claim 0 <= result <= band_levels - first by bits
  claim first + result == band_levels or has_bit(word, first + result) by bits
  claim every bit in 0..16 {
    if first <= bit < first + result { not has_bit(word, bit) }
  } by bits

  min((word >> first).trailing_zeros(), band_levels - first)
}
