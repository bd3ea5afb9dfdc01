// Where a body fits, a level at a time, which is how a survey sees the rules. Only proofs use this.
import ../geometry { Cell, ChunkKey, Extent }
import ../movement { Creature }
import ../terrain { Terrain }

// Whether a box of cells from (x, y, z) is all loaded and open.
pub spec fn is_open_box(terrain: Terrain, x: Int, y: Int, z: Int, width: Int, height: Int) -> Bool {
  opaque

  every cell: Cell {
    if x <= cell.x < x + width and y <= cell.y < y + height and z <= cell.z < z + width {
      terrain.is_solid(cell) == false
    }
  }
}

// Whether the body has room at a level of the column that's (x, z) from a chunk's low corner.
pub spec fn fits(
  terrain: Terrain,
  creature: Creature,
  key: ChunkKey,
  x: Int,
  y: Int,
  z: Int,
) -> Bool {
  opaque

  0 <= y < terrain.height
    and is_open_box(terrain, 16 * key.x + x, y, 16 * key.z + z, creature.width, creature.height)
}

// ORs together a band of some columns in a row along z, from the one at (x, z).
pub spec fn strip(terrain: Terrain, key: ChunkKey, x: Int, z: Int, band: Int, length: Int) -> u16 {
  if length <= 0 { return 0 }
  strip(terrain, key, x, z, band, length - 1) | terrain.word_at(key, x, z + length - 1, band)
}

// ORs together some strips that lie side by side along x.
pub spec fn strips(
  terrain: Terrain,
  key: ChunkKey,
  x: Int,
  z: Int,
  band: Int,
  length: Int,
  count: Int,
) -> u16 {
  if count <= 0 { return 0 }
  strips(terrain, key, x, z, band, length, count - 1)
    | strip(terrain, key, x + count - 1, z, band, length)
}

// Whether a rectangle of cells at one level is all loaded and open.
spec fn is_open_floor(terrain: Terrain, x: Int, y: Int, z: Int, count: Int, length: Int) -> Bool {
  every cell: Cell {
    if x <= cell.x < x + count and cell.y == y and z <= cell.z < z + length {
      terrain.is_solid(cell) == false
    }
  }
}

proof fn word_has_cell(terrain: Terrain, key: ChunkKey, x: Int, y: Int, z: Int) {
  require key.is_in_range(), 0 <= x < 1 << 17, 0 <= z < 1 << 17, 0 <= y < terrain.height
  claim has_bit(terrain.word_at(key, x, z, y / 16), y % 16)
    == (terrain.is_solid(Cell(16 * key.x + x, y, 16 * key.z + z)) != false)
}

proof fn strip_has_cells(terrain: Terrain, key: ChunkKey, x: Int, y: Int, z: Int, length: Int) {
  require key.is_in_range(),
    0 <= x < 1 << 17,
    0 <= z < 16,
    0 <= y < terrain.height,
    length <= 0xffff
  decreases length
  claim has_bit(strip(terrain, key, x, z, y / 16, length), y % 16)
    != is_open_floor(terrain, 16 * key.x + x, y, 16 * key.z + z, 1, length)

  if length > 0 {
    strip_has_cells(terrain, key, x, y, z, length - 1)
    word_has_cell(terrain, key, x, y, z + length - 1)
  }
}

proof fn strips_have_cells(
  terrain: Terrain,
  key: ChunkKey,
  x: Int,
  y: Int,
  z: Int,
  length: Int,
  count: Int,
) {
  require key.is_in_range(), 0 <= x < 16, 0 <= z < 16, 0 <= y < terrain.height
  require length <= 0xffff, count <= 0xffff
  decreases count
  claim has_bit(strips(terrain, key, x, z, y / 16, length, count), y % 16)
    != is_open_floor(terrain, 16 * key.x + x, y, 16 * key.z + z, count, length)

  if count > 0 {
    strips_have_cells(terrain, key, x, y, z, length, count - 1)
    strip_has_cells(terrain, key, x + count - 1, y, z, length)
  }
}

// A square of strips has a bit for each level at which a flat body doesn't fit.
pub proof fn square_has_cells(
  terrain: Terrain,
  key: ChunkKey,
  x: Int,
  y: Int,
  z: Int,
  width: Extent,
) {
  require key.is_in_range(), 0 <= x < 16, 0 <= z < 16, 0 <= y < terrain.height
  claim has_bit(strips(terrain, key, x, z, y / 16, width, width), y % 16)
    != is_open_box(terrain, 16 * key.x + x, y, 16 * key.z + z, width, 1)

  strips_have_cells(terrain, key, x, y, z, width, width)
}

// A body fits where a flat one does at each of its levels.
pub proof fn fits_by_levels(
  terrain: Terrain,
  creature: Creature,
  key: ChunkKey,
  x: Int,
  y: Int,
  z: Int,
) {
  require key.is_in_range(), 0 <= x < 16, 0 <= z < 16, 0 <= y
  claim fits(terrain, creature, key, x, y, z) == every level in y..y + creature.height {
    level < terrain.height
      and is_open_box(terrain, 16 * key.x + x, level, 16 * key.z + z, creature.width, 1)
  }

  prove terrain.is_solid(Cell(16 * key.x + x, terrain.height, 16 * key.z + z)) is none

  if not fits(terrain, creature, key, x, y, z) and y < terrain.height {
    prove every cell: Cell {
      if 16 * key.x + x <= cell.x < 16 * key.x + x + creature.width
          and 16 * key.z + z <= cell.z < 16 * key.z + z + creature.width
          and is_open_box(terrain, 16 * key.x + x, cell.y, 16 * key.z + z, creature.width, 1) {
        terrain.is_solid(cell) == false
      }
    }
  }
}

// Nothing fits in the rock under a chunk's first band.
pub proof fn none_fits_in_rock(
  terrain: Terrain,
  creature: Creature,
  key: ChunkKey,
  x: Int,
  y: Int,
  z: Int,
) {
  require terrain.chunks.has(key), 0 <= x < 16, 0 <= z < 16, y < 16 * terrain.chunks[key].first
  claim not fits(terrain, creature, key, x, y, z)

  if 0 <= y < terrain.height {
    prove terrain.is_solid(Cell(16 * key.x + x, y, 16 * key.z + z)) == true
  }
}

// Nor does it fit anywhere in a chunk, if it would always cover one that isn't loaded.
pub proof fn none_fits_beside_gap(
  terrain: Terrain,
  creature: Creature,
  key: ChunkKey,
  dx: Int,
  dz: Int,
) {
  require key.is_in_range(), 0 <= dx, 0 <= dz, 16 * max(dx, dz) < creature.width
  require terrain.position_from(key, dx, dz) is none
  claim has_no_room(terrain, creature, key)

  prove every x in 0..16 {
    every z in 0..16 {
      every y in 0..terrain.height { not fits(terrain, creature, key, x, y, z) }
    }
  } by {
    prove terrain.is_solid(Cell(16 * key.x + max(x, 16 * dx), y, 16 * key.z + max(z, 16 * dz)))
      is none
  }
}

pub spec fn has_no_room(terrain: Terrain, creature: Creature, key: ChunkKey) -> Bool {
  every x in 0..16 {
    every z in 0..16 {
      every y in 0..terrain.height { not fits(terrain, creature, key, x, y, z) }
    }
  }
}
