// What the world looks like to one kind of creature. It's kept up to date a chunk at a time.
part proofs/layer

import ./area { Area, Workshop, area_stays_true, blank_is_true }
import ./edits { differ_only_in, is_edit_of, is_load_of, is_touched, is_unload_of }
import ./geometry { Cell, ChunkKey, Side, chunk_of, chunk_side, column_beside, column_of }
import ./lanes { Lane }
import ./links { Exit, Network, Places, every_place, merge, place_bit }
import ./movement { Creature }
import ./moves { each_landing }
import ./rules { can_stand, is_good_along_axes }
import ./spans { is_true_line, line_has_standing_room }
import ./terrain { Terrain, nowhere }
import ./traces { Traces, good_route_joins_loaded_columns, traces_stay_true }

// This names an area by its position, so it lasts only until the next change.
pub data Spot { area: u32, column: u8, rank: u16 }

// There's an area for each chunk of the terrain, in the same order. The two sets have the positions
// of those that are stale, and of those that have an unlinked place. The methods that read areas
// need a layer that has been refreshed.
pub type Layer {
  pub readonly creature: Creature,
  pub readonly areas: List<Area> = [],
  pub readonly network: Network = Network.new(),
  pub readonly traces: Traces = Traces.new(),
  stale: Set<u32> = Set(),
  unlinked: Set<u32> = Set(),
  workshop: Workshop = Workshop {},
  exits: List<Exit> = [],
}

// Whether each chunk has an area that's true to its cells, apart from lines that are due to be
// rebuilt.
pub spec fn Layer.is_true_to(self, terrain: Terrain) -> Bool {
  are_true_areas(@areas, terrain, @creature)
    and @lists_stale()
    and @traces.are_true_to(terrain, @creature)
}

pub spec fn are_true_areas(areas: [Area], terrain: Terrain, creature: Creature) -> Bool {
  opaque

  areas.size == terrain.chunks.size and every position, area in areas {
    area.is_true_to(terrain, creature, terrain.chunks.key_at(position))
  }
}

pub spec fn Layer.lists_stale(self) -> Bool {
  @areas.size < 1 << 32 and every position, area in @areas {
    if area.is_stale() { @stale.has(u32(position)) }
  }
}

pub spec fn Layer.is_fresh(self) -> Bool {
  every area in @areas { not area.is_stale() }
}

pub fn Layer.new(terrain: Terrain, creature: Creature) -> Layer {
  claim result.creature == creature and result.is_true_to(terrain)

  var layer = Layer { creature }
  layer.areas.reserve_exact(terrain.chunks.size)
  layer.areas.grow_by(terrain.chunks.size, Area {})
  for position in 0..terrain.chunks.size {
    invariant layer.creature == creature
      and layer.areas.size == terrain.chunks.size
      and layer.lists_stale()
    invariant layer.traces.are_true_to(terrain, creature)
    invariant every area in layer.areas[..position] {
      area.stale_low == 0 and area.stale_high >= chunk_side
    }

    spec before = layer.traces
    layer.spoil(position, 0, chunk_side)
    proof traces.staler_is_true(before, layer.traces, terrain, creature)
  }

  layer
}

// Notes that a cell has been filled or dug out.
pub fn Layer.set_cell(edit self, terrain: Terrain, cell: Cell) {
  claim @creature == old @creature
  claim every before: Terrain {
    if (old self).is_true_to(before) and is_edit_of(terrain, before, cell) { @is_true_to(terrain) }
  }

  @invalidate(terrain, cell, lines: 1)
  prove every before: Terrain {
    if (old self).is_true_to(before) and is_edit_of(terrain, before, cell) { @is_true_to(terrain) }
  } by {
    layer_stays_true(before, terrain, cell, 1, old self, self)
  }
}

// Notes that a chunk has been loaded, or replaced.
pub fn Layer.load(edit self, terrain: Terrain, key: ChunkKey) {
  proved require terrain.chunks.has(key)
  claim @creature == old @creature
  claim every before: Terrain {
    if (old self).is_true_to(before) and is_load_of(terrain, before, key) { @is_true_to(terrain) }
  }

  @areas.grow_to(terrain.chunks.size, Area {})
  spec grown = self
  @invalidate(terrain, key.cell(0, 0), chunk_side)
  prove every before: Terrain {
    if (old self).is_true_to(before) and is_load_of(terrain, before, key) { @is_true_to(terrain) }
  } by {
    if not before.chunks.has(key) {
      blank_is_true(before, @creature, key, grown.areas[before.chunks.size])
    }

    layer_stays_true(before, terrain, key.cell(0, 0), chunk_side, grown, self)
  }
}

// Notes that the chunk at a position has been unloaded, and that the last one has moved there.
pub fn Layer.unload(edit self, terrain: Terrain, key: ChunkKey, position: u32) {
  proved require key.is_in_range()
  claim @creature == old @creature
  claim every before: Terrain {
    if (old self).is_true_to(before) and is_unload_of(terrain, before, key, position) {
      @is_true_to(terrain)
    }
  }

  gone = @areas.swap_remove(position)
  @network.release(gone.first_node, gone.node_count)
  if @areas.get(position) is some(moved) {
    @network.move_to(position, moved.first_node, moved.node_count)
  }

  @traces.spoil(position)
  @traces.spoil(@areas.size)
  swap_remove(edit @stale, position, u32(@areas.size))
  swap_remove(edit @unlinked, position, u32(@areas.size))
  spec left = self
  prove if (old self).lists_stale() { left.lists_stale() }
  for side in Side.all {
    invariant have_spots_of(@areas, left.areas)

    other = terrain.chunks.position(key.beside(side)) else continue
    @unlink(u32(other), place_bit(Int(side.opposite())))
  }

  @invalidate(terrain, key.cell(0, 0), chunk_side)
  prove every before: Terrain {
    if (old self).is_true_to(before) and is_unload_of(terrain, before, key, position) {
      @is_true_to(terrain)
    }
  } by {
    traces.staler_is_true(old @traces, left.traces, before, @creature)
    layer_stays_true(before, terrain, key.cell(0, 0), chunk_side, left, self)
  }
}

fn swap_remove(edit positions: Set<u32>, gap: u32, last: u32) {
  positions.swap_remove(gap)
  if positions.swap_remove(last) { positions.add(gap) }
}

// Notes that some lines of a chunk have changed, from a cell's on. That affects wherever the
// creature's low corner could be while its body covers one of their cells.
fn Layer.invalidate(edit self, terrain: Terrain, cell: Cell, lines: Int) {
  proved require 0 < lines, (cell.z & 15) + lines <= chunk_side
  claim @is_staler_than(old self)
  claim every position in 0..terrain.chunks.size { @has_noted(terrain, position, cell, lines) }

  low_z = cell.z - @creature.width + 1
  low = chunk_of(cell.x - @creature.width + 1, low_z)
  high = chunk_of(cell.x, cell.z)

  // A very wide body reaches over more chunks than are loaded.
  if (high.x - low.x + 1) * (high.z - low.z + 1) > terrain.chunks.size {
    for position in 0..terrain.chunks.size {
      invariant every done in 0..position { @has_noted(terrain, done, cell, lines) }

      key = terrain.chunks.key_at(position)
      if not (low.x <= key.x <= high.x and low.z <= key.z <= high.z) { continue }
      back = chunk_side * key.z
      @spoil(position, max(low_z - back, 0), min(cell.z + lines - back, chunk_side))
    }

    return
  }

  for chunk_z in low.z..high.z + 1 {
    // A chunk that the loops pass over is one from which no body could cover a changed cell.
    invariant every position in 0..terrain.chunks.size {
      terrain.chunks.key_at(position).z >= chunk_z or @has_noted(terrain, position, cell, lines)
    }

    back = chunk_side * chunk_z
    for chunk_x in low.x..high.x + 1 {
      invariant every position in 0..terrain.chunks.size {
        key = terrain.chunks.key_at(position)
        key.z > chunk_z
          or key.z == chunk_z and key.x >= chunk_x
          or @has_noted(terrain, position, cell, lines)
      }

      position = terrain.chunks.position(ChunkKey { x: chunk_x, z: chunk_z }) else continue
      @spoil(position, max(low_z - back, 0), min(cell.z + lines - back, chunk_side))
    }
  }
}

fn Layer.spoil(edit self, position: Size, low: Int, high: Int) {
  claim @is_staler_than(old self) and position < @areas.size and @traces.doubt(position)
  claim @areas[position].stale_low <= low and @areas[position].stale_high >= high

  edit area = @areas[position]
  area.stale_low = min(area.stale_low, u8(low))
  area.stale_high = max(area.stale_high, u8(high))
  @stale.add(u32(position))
  @traces.spoil(position)
}

// Rebuilds the stale areas, and returns how many there were.
pub fn Layer.refresh(edit self, terrain: Terrain) -> Size {
  claim @creature == old @creature
  claim if (old self).is_true_to(terrain) { @is_true_to(terrain) and @is_fresh() }

  if @stale.is_empty() and @unlinked.is_empty() { return 0 }
  stale = replace(edit @stale, Set()).keys()
  if stale.size < max(least_shared, @areas.size / 64) {
    for position in stale { @areas[position].room.prefetch_all() }
    for done, position in stale {
      invariant if (old self).is_true_to(terrain) {
        are_true_areas(@areas, terrain, @creature) and every other, area in @areas {
          if area.is_stale() {
            any left in done..stale.size { stale[left] == other }
          }
        }
      }

      @areas[position].rebuild(terrain, terrain.chunks.key_at(position), @creature, edit @workshop)
    }
  } else {
    @rebuild_together(terrain)
  }

  spec rebuilt = @areas
  prove if (old self).is_true_to(terrain) {
    are_true_areas(rebuilt, terrain, @creature) and @is_fresh()
  }

  for position in stale { @settle(terrain, position) }

  unlinked = replace(edit @unlinked, Set()).keys()
  if unlinked.size < least_shared {
    for position in unlinked {
      invariant have_spots_of(@areas, rebuilt)

      var area = replace(edit @areas[position], Area {})
      area.link(@areas, terrain.neighbors[position], @creature, edit @exits)
      @put_back(position, area)
    }
  } else {
    for wave in 0..unlinked.size.ceil_div(wave_size) {
      invariant have_spots_of(@areas, rebuilt)

      @link_together(terrain, unlinked[wave_size * wave..].first_items(wave_size))
    }
  }

  stale.size
}

// With this many areas to work on, the work is shared among cores, in batches. Linking goes in
// waves, to limit the memory that its results take.
const least_shared = 128
const batch_size = 32
const wave_size = 2048

// This looks at every area, so it suits a layer in which a fair share of them are stale.
fn Layer.rebuild_together(edit self, terrain: Terrain) {
  claim @is_fresh()
  claim if are_true_areas(old @areas, terrain, @creature) {
    are_true_areas(@areas, terrain, @creature)
  }

  creature = @creature
  @areas.parallel_chunks(batch_size, (start, edit batch) => {
    invariant every position in start..@areas.size {
      identical(@areas[position], (old @areas)[position])
    }

    rebuild_batch(edit batch, start, terrain, creature)
  })
}

fn rebuild_batch(edit batch: [Area], start: Size, terrain: Terrain, creature: Creature) {
  claim are_rebuilt(batch, old batch, start, terrain, creature)

  var workshop = Workshop {}
  for index in 0..batch.size {
    invariant every left in index..batch.size { identical(batch[left], (old batch)[left]) }

    if not batch[index].is_stale() { continue }
    batch[index].rebuild(terrain, terrain.chunks.key_at(start + index), creature, edit workshop)
  }
}

// Linking edits an area and reads those beside it, so it takes the two colors of a checkerboard in
// turn.
fn Layer.link_together(edit self, terrain: Terrain, positions: [u32]) {
  proved require are_distinct(positions)
  claim have_spots_of(@areas, old @areas)

  for color in 0..2 {
    chosen = positions.filter(position => {
      key = terrain.chunks.key_at(position)
      (key.x ^ key.z) & 1 == color
    })

    @link_apart(terrain, chosen)
  }
}

// An area that's been taken out to be linked, and the exits that it has found.
type Job { area: Area, exits: List<Exit> = [] }

// Links some areas at once, none of which is beside another.
fn Layer.link_apart(edit self, terrain: Terrain, chosen: [u32]) {
  proved require are_distinct(chosen)
  claim have_spots_of(@areas, old @areas)

  var jobs = List<Job>()
  jobs.reserve_exact(chosen.size)
  for done, position in chosen {
    invariant jobs.size == done and are_lent(jobs, chosen, 0, @areas, old @areas)

    jobs.push(Job { area: replace(edit @areas[position], Area {}) })
  }

  areas = @areas[..]
  creature = @creature
  jobs.parallel_chunks(batch_size, (start, edit batch) => {
    link_batch(edit batch, chosen[start..], areas, terrain, creature)
  })

  spec linked = jobs
  for index, job in take jobs {
    invariant are_lent(linked, chosen, index, @areas, old @areas)

    Job { area, exits } = take job
    @exits.extend(exits)
    @put_back(chosen[index], area)
  }
}

fn link_batch(
  edit batch: [Job],
  positions: [u32],
  areas: [Area],
  terrain: Terrain,
  creature: Creature,
) {
  claim every index, job in batch { job.area.has_spots_of((old batch)[index].area) }

  var exits = List<Exit>()
  for index in 0..batch.size {
    batch[index].area.link(areas, terrain.neighbors[positions[index]], creature, edit exits)
    merge(edit exits)
    batch[index].exits = copy exits
    exits.clear()
  }
}

// Returns an area that was taken out to be linked, and stores the exits that it found.
fn Layer.put_back(edit self, position: u32, take area: Area) {
  claim @areas.size == old @areas.size and position < @areas.size
  claim every other, stored in @areas {
    stored.has_spots_of(if other == position { area } else { (old @areas)[other] })
  }

  @network.relink(position, area.first_node, area.node_count, area.unlinked, edit @exits)
  area.unlinked = 0
  @areas[position] = area
}

// Gives a rebuilt area a node for each group, and unlinks both sides of each border that changed.
fn Layer.settle(edit self, terrain: Terrain, position: u32) {
  claim have_spots_of(@areas, old @areas)

  edit area = @areas[position]
  if area.node_count != area.groups.count {
    @network.release(area.first_node, area.node_count)
    area.first_node = @network.allocate(area.groups.count)
    area.node_count = u32(area.groups.count)
    area.changed = every_place
  }

  changed = area.changed
  if changed == 0 { return }
  @unlink(position, changed)
  for side in Side.all {
    other = terrain.neighbors[position][Int(side)]
    if other != nowhere and changed & place_bit(Int(side)) != 0 {
      @unlink(other, place_bit(Int(side.opposite())))
    }
  }
}

fn Layer.unlink(edit self, position: u32, places: Places) {
  claim have_spots_of(@areas, old @areas)

  if @areas[position].unlinked == 0 { @unlinked.add(position) }
  @areas[position].unlinked |= places
}

// Remembers a good route, whose first spot is in the chunk at a position, so that it's quick to
// check.
pub fn Layer.remember(edit self, terrain: Terrain, route: [Cell], position: u32) {
  proved require route.size > 0,
    terrain.chunks.position(chunk_of(route[0].x, route[0].z)) == Int(position)
  proved require @is_true_to(terrain), is_good_along_axes(terrain, @creature, route)
  claim @creature == old @creature and @is_true_to(terrain)

  proof good_route_joins_loaded_columns(terrain, @creature, route)
  @traces.record(terrain, route, position)
}

pub fn Layer.spots_in_column(self, terrain: Terrain, x: Int, z: Int) -> List<Cell> {
  proved require @is_true_to(terrain), @is_fresh()
  claim every cell: Cell {
    result.has(cell) == (cell.x == x and cell.z == z and can_stand(terrain, @creature, cell))
  }

  claim every index in 1..result.size { result[index - 1].y < result[index].y }

  position = terrain.chunks.position(chunk_of(x, z)) else return []
  room = @areas[position].room
  spec line = room.line(z & 15)
  var spots = List<Cell>()
  while room.span(column_of(x, z), spots.size) is some(span) {
    invariant spots.size <= line.size and every rank, spot in spots {
      spot == Cell(x, line[rank].floors[x & 15], z) and line[rank].tops[x & 15] != 0
    }

    spots.push(Cell { x, y: span.floor, z })
  }

  proof line_has_standing_room(terrain, @creature, Cell(x, 0, z), line)
  prove every cell: Cell {
    if cell.x == x and cell.z == z { spots.has(cell) == can_stand(terrain, @creature, cell) }
  } by {
    line_has_standing_room(terrain, @creature, cell, line)
  }

  spots
}

pub fn Layer.steps_from(self, terrain: Terrain, from: Cell) -> List<Cell> {
  proved require @is_true_to(terrain), @is_fresh()

  spot = @find(terrain, from) else return []
  var landings = List<Cell>()
  for side in Side.all {
    @each_step(terrain, spot, side, next => landings.push(@cell_of(terrain, next)))
  }

  landings
}

// Returns none if the creature can't stand there.
pub fn Layer.find(self, terrain: Terrain, cell: Cell) -> Spot? {
  proved require @is_true_to(terrain), @is_fresh()
  claim (result is not none) == can_stand(terrain, @creature, cell)
  claim if result is some(spot) {
    terrain.chunks.position(chunk_of(cell.x, cell.z)) == Int(spot.area)
  }

  area = try terrain.chunks.position(chunk_of(cell.x, cell.z))
  column = column_of(cell.x, cell.z)
  proof fresh_line_is_true(self, terrain, area, cell.z & 15)
  proof line_has_standing_room(terrain, @creature, cell, @areas[area].room.line(cell.z & 15))
  rank = try @areas[area].room.find(column, cell.y)
  Spot { area: u32(area), column: u8(column), rank: u16(rank) }
}

pub inline fn Layer.cell_of(self, terrain: Terrain, spot: Spot) -> Cell {
  room = @areas[spot.area].room
  floor = room.floor(room.tier_of(spot.column, spot.rank), spot.column % chunk_side)
  terrain.chunks.key_at(spot.area).cell(spot.column, floor)
}

pub fn Layer.node_of(self, spot: Spot) -> u32 {
  @areas[spot.area].first_node + @areas[spot.area].group_of(spot.column, spot.rank)
}

// Visits each spot that one step to a side can land on.
pub inline fn Layer.each_step(self, terrain: Terrain, from: Spot, side: Side, visit: fn(Spot)) {
  here = @areas[from.area]
  (column, is_outside) = column_beside(from.column, side)
  area = if is_outside { terrain.neighbors[from.area][Int(side)] } else { from.area }
  if area == nowhere { return }
  each_landing(here.room, @areas[area].room, from.column, from.rank, side, @creature, rank => {
    visit(Spot { area, column: u8(column), rank: u16(rank) })
  })
}
