// What the world looks like to one kind of creature. It's kept up to date a chunk at a time.
import ./area { Area, Workshop }
import ./geometry { Cell, ChunkKey, Side, chunk_of, chunk_side, column_beside, column_of }
import ./links { Exit, Network, Places, every_place, merge, place_bit }
import ./movement { Creature }
import ./moves { each_landing }
import ./terrain { Terrain, nowhere }
import ./traces { Traces }

// This names an area by its position, so it lasts only until the next change.
pub data Spot { area: u32, column: u8, rank: u16 }

// There's an area for each chunk of the terrain, in the same order. The two sets have the positions
// of those that are stale, and of those that have an unlinked place. The methods that read areas
// need a layer that has been refreshed.
pub type Layer {
  pub readonly creature: Creature,
  pub readonly areas: List<Area> = [],
  pub readonly network: Network = Network.new(),
  pub traces: Traces = Traces.new(),
  stale: Set<u32> = Set(),
  unlinked: Set<u32> = Set(),
  workshop: Workshop = Workshop {},
  exits: List<Exit> = [],
}

pub fn Layer.new(terrain: Terrain, creature: Creature) -> Layer {
  var layer = Layer { creature }
  layer.areas.reserve_exact(terrain.chunks.size)
  layer.areas.grow_by(terrain.chunks.size, Area {})
  for position in 0..terrain.chunks.size { layer.spoil(position, 0, chunk_side) }
  layer
}

// Notes that a chunk has been loaded, or replaced.
pub fn Layer.load(edit self, terrain: Terrain, key: ChunkKey) {
  @areas.grow_to(terrain.chunks.size, Area {})
  @invalidate(terrain, key.cell(0, 0), chunk_side)
}

// Notes that the chunk at a position has been unloaded, and that the last one has moved there.
pub fn Layer.unload(edit self, terrain: Terrain, key: ChunkKey, position: u32) {
  gone = @areas.swap_remove(position)
  @network.release(gone.first_node, gone.node_count)
  if @areas.get(position) is some(moved) {
    @network.move_to(position, moved.first_node, moved.node_count)
  }

  @traces.spoil(position)
  @traces.spoil(@areas.size)
  swap_remove(edit @stale, position, u32(@areas.size))
  swap_remove(edit @unlinked, position, u32(@areas.size))
  for side in Side.all {
    other = terrain.chunks.position(key.beside(side)) else continue
    @unlink(u32(other), place_bit(Int(side.opposite())))
  }

  @invalidate(terrain, key.cell(0, 0), chunk_side)
}

fn swap_remove(edit positions: Set<u32>, gap: u32, last: u32) {
  positions.swap_remove(gap)
  if positions.swap_remove(last) { positions.add(gap) }
}

// Notes that some lines of a chunk have changed, from a cell's on. That affects wherever the
// creature's low corner could be while its body covers one of their cells.
pub fn Layer.invalidate(edit self, terrain: Terrain, cell: Cell, lines: Int) {
  low_z = cell.z - @creature.width + 1
  low = chunk_of(cell.x - @creature.width + 1, low_z)
  high = chunk_of(cell.x, cell.z)
  for chunk_z in low.z..=high.z {
    back = chunk_side * chunk_z
    for chunk_x in low.x..=high.x {
      position = terrain.chunks.position(ChunkKey { x: chunk_x, z: chunk_z }) else continue
      @spoil(position, max(low_z - back, 0), min(cell.z + lines - back, chunk_side))
    }
  }
}

fn Layer.spoil(edit self, position: Size, low: Int, high: Int) {
  edit area = @areas[position]
  area.stale_low = min(area.stale_low, u8(low))
  area.stale_high = max(area.stale_high, u8(high))
  @stale.add(u32(position))
  @traces.spoil(position)
}

// Rebuilds the stale areas, and returns how many there were.
pub fn Layer.refresh(edit self, terrain: Terrain) -> Size {
  if @stale.is_empty() and @unlinked.is_empty() { return 0 }
  stale = replace(edit @stale, Set()).keys()
  if stale.size < max(least_shared, @areas.size / 64) {
    for position in stale { @areas[position].room.prefetch_all() }
    for position in stale {
      @areas[position].rebuild(terrain, terrain.chunks.key_at(position), @creature, edit @workshop)
    }
  } else {
    @rebuild_together(terrain)
  }

  for position in stale { @settle(terrain, position) }
  unlinked = replace(edit @unlinked, Set()).keys()
  if unlinked.size < least_shared {
    for position in unlinked {
      var area = replace(edit @areas[position], Area {})
      area.link(@areas, terrain.neighbors[position], @creature, edit @exits)
      @put_back(position, area)
    }
  } else {
    for wave in unlinked.chunks(wave_size) { @link_together(terrain, wave) }
  }

  stale.size
}

// With this many areas to work on, the work is shared among cores, in batches. Linking goes in
// waves, to limit the memory that its results take.
const least_shared = 128
const batch_size = 32
const wave_size = 2048

// This looks at every area, so it suits a layer in which a fair share of them are stale.
fn Layer.rebuild_together(edit self, terrain: Terrain) {
  creature = @creature
  @areas.parallel_chunks(batch_size, (start, edit batch) => {
    var workshop = Workshop {}
    for index, edit area in batch {
      if not area.is_stale() { continue }
      area.rebuild(terrain, terrain.chunks.key_at(start + index), creature, edit workshop)
    }
  })
}

// Linking edits an area and reads those beside it, so it takes the two colors of a checkerboard in
// turn.
fn Layer.link_together(edit self, terrain: Terrain, positions: [u32]) {
  for color in 0..2 {
    chosen = positions.filter(position => {
      key = terrain.chunks.key_at(position)
      (key.x ^ key.z) & 1 == color
    })

    var jobs = chosen.map(position => (replace(edit @areas[position], Area {}), List<Exit>()))
    areas = @areas[..]
    creature = @creature
    jobs.parallel_chunks(batch_size, (start, edit batch) => {
      var exits = List<Exit>()
      for index, edit job in batch {
        job.0.link(areas, terrain.neighbors[chosen[start + index]], creature, edit exits)
        merge(edit exits)
        job.1 = copy exits
        exits.clear()
      }
    })

    for index, (area, exits) in take jobs {
      @exits.extend(exits)
      @put_back(chosen[index], area)
    }
  }
}

// Returns an area that was taken out to be linked, and stores the exits that it found.
fn Layer.put_back(edit self, position: u32, take area: Area) {
  @network.relink(position, area.first_node, area.node_count, area.unlinked, edit @exits)
  area.unlinked = 0
  @areas[position] = area
}

// Gives a rebuilt area a node for each group, and unlinks both sides of each border that changed.
fn Layer.settle(edit self, terrain: Terrain, position: u32) {
  edit area = @areas[position]
  if area.node_count != area.groups.count {
    @network.release(area.first_node, area.node_count)
    area.first_node = @network.allocate(area.groups.count)
    area.node_count = u32(area.groups.count)
    area.changed = every_place
  }

  changed = area.changed
  if changed == 0 { return }
  @unlink(position, changed)
  for side in Side.all {
    other = terrain.neighbors[position][Int(side)]
    if other != nowhere and changed & place_bit(Int(side)) != 0 {
      @unlink(other, place_bit(Int(side.opposite())))
    }
  }
}

fn Layer.unlink(edit self, position: u32, places: Places) {
  if @areas[position].unlinked == 0 { @unlinked.add(position) }
  @areas[position].unlinked |= places
}

// Whether each chunk has an area that's either stale or has the spots that a rebuild would find.
// It's slow, and only for claims.
pub fn Layer.is_true_to(self, terrain: Terrain, creature: Creature) -> Bool {
  if @creature != creature or @areas.size != terrain.chunks.size { return false }
  for position, area in @areas {
    if area.is_stale() { continue }
    var fresh = Area { stale_low: 0, stale_high: chunk_side }, workshop = Workshop {}
    fresh.rebuild(terrain, terrain.chunks.key_at(position), @creature, edit workshop)
    if not area.room.has_same_spots(fresh.room) { return false }
  }

  true
}

pub fn Layer.spots_in_column(self, terrain: Terrain, x: Int, z: Int) -> List<Cell> {
  room = @areas[terrain.chunks.position(chunk_of(x, z)) else return []].room
  var spots = List<Cell>()
  while room.span(column_of(x, z), spots.size) is some(span) {
    spots.push(Cell { x, y: span.floor, z })
  }

  spots
}

pub fn Layer.steps_from(self, terrain: Terrain, from: Cell) -> List<Cell> {
  spot = @find(terrain, from) else return []
  var landings = List<Cell>()
  for side in Side.all {
    @each_step(terrain, spot, side, next => landings.push(@cell_of(terrain, next)))
  }

  landings
}

// Returns none if the creature can't stand there.
pub fn Layer.find(self, terrain: Terrain, cell: Cell) -> Spot? {
  area = try terrain.chunks.position(chunk_of(cell.x, cell.z))
  column = column_of(cell.x, cell.z)
  rank = try @areas[area].room.find(column, cell.y)
  Spot { area: u32(area), column: u8(column), rank: u16(rank) }
}

pub inline fn Layer.cell_of(self, terrain: Terrain, spot: Spot) -> Cell {
  room = @areas[spot.area].room
  floor = room.floor(room.tier_of(spot.column, spot.rank), spot.column % chunk_side)
  terrain.chunks.key_at(spot.area).cell(spot.column, floor)
}

pub fn Layer.node_of(self, spot: Spot) -> u32 {
  @areas[spot.area].first_node + @areas[spot.area].group_of(spot.column, spot.rank)
}

// Visits each spot that one step to a side can land on.
pub inline fn Layer.each_step(self, terrain: Terrain, from: Spot, side: Side, visit: fn(Spot)) {
  here = @areas[from.area]
  (column, is_outside) = column_beside(from.column, side)
  area = if is_outside { terrain.neighbors[from.area][Int(side)] } else { from.area }
  if area == nowhere { return }
  each_landing(here.room, @areas[area].room, from.column, from.rank, side, @creature, rank => {
    visit(Spot { area, column: u8(column), rank: u16(rank) })
  })
}
