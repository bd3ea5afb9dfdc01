// What the world looks like to one kind of creature. It's kept up to date a chunk at a time.
import ./geometry { Cell, ChunkKey, Side, chunk_of, column_beside, column_of }
import ./groups { Groups }
import ./movement { Creature }
import ./room { Room }
import ./terrain { Terrain }

// What's been worked out for one chunk.
pub data Area { room: Room, groups: Groups }

// The stale chunks are the loaded ones whose areas are missing or out of date. The methods that
// read areas need a layer that has been refreshed.
pub type Layer {
  pub readonly creature: Creature,
  pub readonly areas: Map<ChunkKey, Area>,
  stale: Set<ChunkKey>,
}

pub fn Layer.new(terrain: Terrain, creature: Creature) -> Layer {
  Layer { creature, areas: Map(), stale: Set.of(terrain.chunks.keys()) }
}

// Notes that a column has changed. That affects each chunk where the creature's low corner could be
// while its body covers the column. So for a whole chunk, it's enough to name its low corner.
pub fn Layer.invalidate(edit self, terrain: Terrain, x: Int, z: Int) {
  low = chunk_of(x - @creature.width + 1, z - @creature.width + 1)
  high = chunk_of(x, z)
  for chunk_z in low.z..=high.z {
    for chunk_x in low.x..=high.x {
      key = ChunkKey { x: chunk_x, z: chunk_z }
      if terrain.chunks.has(key) { @stale.add(key) }
    }
  }
}

// Drops the area of a chunk that has been unloaded.
pub fn Layer.remove(edit self, key: ChunkKey) {
  @stale.swap_remove(key)
  @areas.swap_remove(key)
}

// Rebuilds the stale chunks, and returns how many there were.
pub fn Layer.refresh(edit self, terrain: Terrain) -> Size {
  stale = replace(edit @stale, Set())
  for key in stale {
    room = Room(terrain, @creature, key)
    groups = Groups(room, @creature)
    @areas[key] = Area { room, groups }
  }

  stale.size
}

pub fn Layer.spots_in_column(self, x: Int, z: Int) -> List<Cell> {
  area = @areas.get(chunk_of(x, z)) else return []
  area.room.column(column_of(x, z)).map(span => Cell { x, y: span.floor, z })
}

pub fn Layer.steps_from(self, from: Cell) -> List<Cell> {
  key = chunk_of(from.x, from.z)
  column = column_of(from.x, from.z)
  here = @areas.get(key) else return []
  spot = here.room.find(column, from.y) else return []

  var landings = List<Cell>()
  for side in Side.all {
    (next_column, is_outside) = column_beside(column, side)
    next_key = if is_outside { key.beside(side) } else { key }
    there = @areas.get(next_key) else continue
    there.room.each_landing(next_column, here.room.spans[spot], @creature, next => {
      landings.push(next_key.cell(next_column, there.room.spans[next].floor))
    })
  }

  landings
}
