// Says which spots an edit can affect. Only proofs use this.
import ./fit { fits, is_open_box }
import ../geometry { Cell, ChunkKey, chunk_side }
import ../movement { Creature }
import ../spans { Spans, is_true_column, is_true_line }
import ../terrain { Terrain }

// Whether two terrains differ only in some lines of one chunk, from a corner to its east side.
pub spec fn differ_only_in(before: Terrain, after: Terrain, corner: Cell, lines: Int) -> Bool {
  opaque

  before.height == after.height and every cell: Cell {
    after.is_solid(cell) == before.is_solid(cell)
      or corner.x <= cell.x <= chunk_side * (corner.x >> 4) + 15
        and corner.z <= cell.z < corner.z + lines
  }
}

// Whether a body could cover one of those cells, from line z of some chunk.
pub spec fn is_touched(
  creature: Creature,
  key: ChunkKey,
  z: Int,
  corner: Cell,
  lines: Int,
) -> Bool {
  corner.x < chunk_side * key.x + 15 + creature.width
    and key.x <= corner.x >> 4
    and corner.z - creature.width < chunk_side * key.z + z < corner.z + lines
}

pub proof fn line_stays_true(
  before: Terrain,
  after: Terrain,
  corner: Cell,
  lines: Int,
  creature: Creature,
  key: ChunkKey,
  z: Int,
  line: [Spans],
) {
  require differ_only_in(before, after, corner, lines),
    not is_touched(creature, key, z, corner, lines)
  require is_true_line(before, creature, key, z, line)
  claim is_true_line(after, creature, key, z, line)

  prove every x in 0..chunk_side {
    every y in -1..1 << 17 {
      fits(after, creature, key, x, y, z) == fits(before, creature, key, x, y, z)
    }
  }
}

// Whether a terrain comes from another by loading a chunk. A new one goes last.
pub spec fn is_load_of(after: Terrain, before: Terrain, key: ChunkKey) -> Bool {
  opaque

  key.is_in_range()
    and differ_only_in(before, after, key.cell(0, 0), chunk_side)
    and after.chunks.has(key)
    and after.chunks.size == before.chunks.size + Int(not before.chunks.has(key))
    and every position in 0..after.chunks.size {
      after.chunks.key_at(position)
        == if position < before.chunks.size { before.chunks.key_at(position) } else { key }
    }
}

// Or by unloading the one at a position, whose place the last one takes.
pub spec fn is_unload_of(after: Terrain, before: Terrain, key: ChunkKey, gap: Int) -> Bool {
  opaque

  key.is_in_range()
    and differ_only_in(before, after, key.cell(0, 0), chunk_side)
    and after.chunks.size == before.chunks.size - 1
    and every position in 0..after.chunks.size {
      after.chunks.key_at(position)
        == before.chunks.key_at(if position == gap { after.chunks.size } else { position })
    }
}

// Or by setting one cell.
pub spec fn is_edit_of(after: Terrain, before: Terrain, cell: Cell) -> Bool {
  opaque

  differ_only_in(before, after, cell, 1)
    and after.chunks.size == before.chunks.size
    and every position in 0..after.chunks.size {
      after.chunks.key_at(position) == before.chunks.key_at(position)
    }
}
