// Notes which areas an edit, a load or an unload has made stale. Nothing is rebuilt here.
part of layer

// Notes that a cell has been filled or dug out.
pub fn Layer.set_cell(edit self, terrain: Terrain, cell: Cell) {
  claim @creature == old @creature
  claim every before: Terrain {
    if (old self).is_true_to(before) and is_edit_of(terrain, before, cell) { @is_true_to(terrain) }
  }

  @invalidate(terrain, cell, lines: 1)
  prove every before: Terrain {
    if (old self).is_true_to(before) and is_edit_of(terrain, before, cell) { @is_true_to(terrain) }
  } by {
    layer_stays_true(before, terrain, cell, 1, old self, self)
  }
}

// Notes that a chunk has been loaded, or replaced.
pub fn Layer.load(edit self, terrain: Terrain, key: ChunkKey) {
  proved require terrain.chunks.has(key)
  claim @creature == old @creature
  claim every before: Terrain {
    if (old self).is_true_to(before) and is_load_of(terrain, before, key) { @is_true_to(terrain) }
  }

  @areas.grow_to(terrain.chunks.size, Area {})
  spec grown = self
  @invalidate(terrain, key.cell(0, 0), chunk_side)
  prove every before: Terrain {
    if (old self).is_true_to(before) and is_load_of(terrain, before, key) { @is_true_to(terrain) }
  } by {
    if not before.chunks.has(key) {
      blank_is_true(before, @creature, key, grown.areas[before.chunks.size])
    }

    layer_stays_true(before, terrain, key.cell(0, 0), chunk_side, grown, self)
  }
}

// Notes that the chunk at a position has been unloaded, and that the last one has moved there.
pub fn Layer.unload(edit self, terrain: Terrain, key: ChunkKey, position: u32) {
  proved require key.is_in_range()
  claim @creature == old @creature
  claim every before: Terrain {
    if (old self).is_true_to(before) and is_unload_of(terrain, before, key, position) {
      @is_true_to(terrain)
    }
  }

  gone = @areas.swap_remove(position)
  @network.release(gone.first_node, gone.node_count)
  if @areas.get(position) is some(moved) {
    @network.move_to(position, moved.first_node, moved.node_count)
  }

  @traces.spoil(position)
  @traces.spoil(@areas.size)
  swap_remove(edit @stale, position, u32(@areas.size))
  swap_remove(edit @unlinked, position, u32(@areas.size))
  spec left = self
  prove if (old self).lists_stale() { left.lists_stale() }
  for side in Side.all {
    invariant have_spots_of(@areas, left.areas)

    other = terrain.chunks.position(key.beside(side)) else continue
    @unlink(u32(other), place_bit(Int(side.opposite())))
  }

  @invalidate(terrain, key.cell(0, 0), chunk_side)
  prove every before: Terrain {
    if (old self).is_true_to(before) and is_unload_of(terrain, before, key, position) {
      @is_true_to(terrain)
    }
  } by {
    traces.staler_is_true(old @traces, left.traces, before, @creature)
    layer_stays_true(before, terrain, key.cell(0, 0), chunk_side, left, self)
  }
}

fn swap_remove(edit positions: Set<u32>, gap: u32, last: u32) {
  positions.swap_remove(gap)
  if positions.swap_remove(last) { positions.add(gap) }
}

// Notes that some lines of a chunk have changed, from a cell's on. That affects wherever the
// creature's low corner could be while its body covers one of their cells.
fn Layer.invalidate(edit self, terrain: Terrain, cell: Cell, lines: Int) {
  proved require 0 < lines, (cell.z & 15) + lines <= chunk_side
  claim @is_staler_than(old self)
  claim every position in 0..terrain.chunks.size { @has_noted(terrain, position, cell, lines) }

  low_z = cell.z - @creature.width + 1
  low = chunk_of(cell.x - @creature.width + 1, low_z)
  high = chunk_of(cell.x, cell.z)

  // A very wide body reaches over more chunks than are loaded.
  if (high.x - low.x + 1) * (high.z - low.z + 1) > terrain.chunks.size {
    for position in 0..terrain.chunks.size {
      invariant every done in 0..position { @has_noted(terrain, done, cell, lines) }

      key = terrain.chunks.key_at(position)
      if not (low.x <= key.x <= high.x and low.z <= key.z <= high.z) { continue }
      back = chunk_side * key.z
      @spoil(position, max(low_z - back, 0), min(cell.z + lines - back, chunk_side))
    }

    return
  }

  for chunk_z in low.z..high.z + 1 {
    // A chunk that the loops pass over is one from which no body could cover a changed cell.
    invariant every position in 0..terrain.chunks.size {
      terrain.chunks.key_at(position).z >= chunk_z or @has_noted(terrain, position, cell, lines)
    }

    back = chunk_side * chunk_z
    for chunk_x in low.x..high.x + 1 {
      invariant every position in 0..terrain.chunks.size {
        key = terrain.chunks.key_at(position)
        key.z > chunk_z
          or key.z == chunk_z and key.x >= chunk_x
          or @has_noted(terrain, position, cell, lines)
      }

      position = terrain.chunks.position(ChunkKey { x: chunk_x, z: chunk_z }) else continue
      @spoil(position, max(low_z - back, 0), min(cell.z + lines - back, chunk_side))
    }
  }
}

fn Layer.spoil(edit self, position: Size, low: Int, high: Int) {
  claim @is_staler_than(old self) and position < @areas.size and @traces.doubt(position)
  claim @areas[position].stale_low <= low and @areas[position].stale_high >= high

  edit area = @areas[position]
  area.stale_low = min(area.stale_low, u8(low))
  area.stale_high = max(area.stale_high, u8(high))
  @stale.add(u32(position))
  @traces.spoil(position)
}
