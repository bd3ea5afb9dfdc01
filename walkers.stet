// Routes for creatures of different sizes through an editable world of blocks.

pub module

import ./src/approach { ApproachSearch }
import ./src/arm
import ./src/corners
import ./src/corridor { CorridorSearch }
import ./src/faults
import ./src/geometry { ChunkKey, chunk_columns }
import ./src/layer { Layer }
import ./src/movement
import ./src/proofs/edits { is_edit_of, is_load_of, is_unload_of }
import ./src/rules
import ./src/shortcut { ShortcutSearch }
import ./src/steps { StepSearch }
import ./src/targets { Targets }
import ./src/terrain { Terrain, slab_levels }

// A cell of the world, where y points up. Make one with Cell(x, y, z).
pub type Cell = geometry.Cell

// A length in cells, from 1 to 65,535.
pub type Extent = geometry.Extent

// A difference in levels, from 0 to 65,535.
pub type Reach = movement.Reach

// How many moves an arm may make, from 0 to 16. Each crosses one face of a cell.
pub type ArmReach = arm.ArmReach

// 64 levels of a chunk. The column at (x, z) within the chunk is word 16 * z + x, and its lowest
// level is bit 0.
pub type Slab = terrain.Slab

pub type TerrainError = terrain.TerrainError

// A body of width by height by width cells, which can jump up by max_jump levels and drop by
// max_drop. Its position, or "spot", is its cell with the lowest x, y and z.
pub type Creature = movement.Creature

// The index of a spot in a route, and why a creature can't get there: :blocked, :no_floor or
// :out_of_reach.
pub type Fault = movement.Fault

pub type FaultReason = movement.FaultReason

pub type NoRoute = cannot_stand_at_start | cannot_stand_at_goal | unreachable

NoRoute is Shown {
  fn text(self) -> Text {
    match self {
      :cannot_stand_at_start => "the creature can't stand at the start"
      :cannot_stand_at_goal => "the creature can't stand at the goal"
      :unreachable => "the creature has no way to the goal through the loaded world"
    }
  }
}

// A limit on the steps of an approach, from 0 to 64.
pub type StepLimit = approach.StepLimit

// A route, whether it :arrives or :falls_short, and the index of the target that it ends by.
pub type Approach = approach.Approach

pub type Outcome = approach.Outcome

pub type NoApproach = cannot_stand_at_start | no_targets

NoApproach is Shown {
  fn text(self) -> Text {
    match self {
      :cannot_stand_at_start => "the creature can't stand at the start"
      :no_targets => "the creature has no targets to approach"
    }
  }
}

// Chunk (x, z) has the 16 by 16 columns that start at (16 * x, 16 * z). The range keeps distances
// far from overflow.
pub type ChunkCoordinate = Int where -(1 << 31) <= it < 1 << 31

// The loaded cells, and what's been worked out from them for each creature that's been asked about.
// A question about a creature first rebuilds whatever is out of date, so it takes `edit self`.
pub type World {
  terrain: Terrain,
  layers: Map<Creature, Layer>,
  corridors: CorridorSearch,
  steps: StepSearch,
  shortcuts: ShortcutSearch,
  approaches: ApproachSearch,
}
  // No edit, load or unload goes unnoticed by what's kept for any creature.
  claim every creature, layer in @layers {
    layer.creature == creature and layer.is_true_to(@terrain)
  }
  claim every method { @terrain.height == old @terrain.height }

// Makes a world with no chunks loaded. Its levels are 0..height.
pub fn World.new(height: Extent) -> World {
  claim result.terrain.height == height
  claim every cell: Cell { result.is_solid(cell) is none }

  World {
    terrain: Terrain.new(height),
    layers: Map(),
    corridors: CorridorSearch.new(),
    steps: StepSearch.new(),
    shortcuts: ShortcutSearch.new(),
    approaches: ApproachSearch.new(),
  }
}

spec fn is_in_chunk(cell: Cell, chunk_x: Int, chunk_z: Int) -> Bool {
  16 * chunk_x <= cell.x < 16 * chunk_x + 16 and 16 * chunk_z <= cell.z < 16 * chunk_z + 16
}

// Adds or replaces a chunk. It takes a slab for every 64 levels, lowest first, with a set bit for
// each solid cell. A failure changes nothing.
pub fn World.load_packed(
  edit self,
  chunk_x: ChunkCoordinate,
  chunk_z: ChunkCoordinate,
  solid: [Slab],
) fails TerrainError {
  spec height = old @terrain.height
  spec has_shape = 64 * (solid.size - 1) < height <= 64 * solid.size

  claim fails == (not has_shape or terrain.is_packed_from(solid, height))
  claim (fails :wrong_slab_count) == not has_shape
  claim never fails :not_loaded
  claim if fails { identical(self, old self) }
  claim @terrain.height == height
  claim if succeeds {
    every cell: Cell {
      @is_solid(cell)
        == if is_in_chunk(cell, chunk_x, chunk_z) and 0 <= cell.y < height {
          some(
            terrain.is_packed(solid, 16 * (cell.z - 16 * chunk_z) + cell.x - 16 * chunk_x, cell.y)
          )
        } else {
          (old self).is_solid(cell)
        }
    }
  }

  key = ChunkKey { x: chunk_x, z: chunk_z }
  @terrain.load(key, solid)
  prove is_load_of(@terrain, old @terrain, key)
  for _, edit layer in @layers {
    invariant every kind, kept in @layers {
      kept.creature == kind
        and if _rest.has(kind) { kept.is_true_to(old @terrain) } else { kept.is_true_to(@terrain) }
    }

    layer.load(@terrain, key)
  }
}

// Adds or replaces a chunk, by asking about each of its cells.
pub fn World.load(
  edit self,
  chunk_x: ChunkCoordinate,
  chunk_z: ChunkCoordinate,
  is_solid: fn(Cell) -> Bool,
) {
  claim every cell: Cell {
    @is_solid(cell)
      == if is_in_chunk(cell, chunk_x, chunk_z) and 0 <= cell.y < @terrain.height {
        some(is_solid(cell))
      } else {
        (old self).is_solid(cell)
      }
  }

  key = ChunkKey { x: chunk_x, z: chunk_z }
  var solid = List.filled(@terrain.slab_count(), [u64(0); chunk_columns])
  for column in 0..chunk_columns {
    invariant solid.size == @terrain.slab_count()
    invariant every other in 0..chunk_columns {
      every level in 0..slab_levels * solid.size {
        terrain.is_packed(solid, other, level)
          == (other < column and level < @terrain.height and is_solid(key.cell(other, level)))
      }
    }

    for y in 0..@terrain.height {
      invariant solid.size == @terrain.slab_count()
      invariant every other in 0..chunk_columns {
        every level in 0..slab_levels * solid.size {
          terrain.is_packed(solid, other, level)
            == ((other < column and level < @terrain.height or other == column and level < y)
              and is_solid(key.cell(other, level)))
        }
      }

      if is_solid(key.cell(column, y)) {
        solid[y / slab_levels][column] |= u64(1) << (y % slab_levels)
      }
    }
  }

  @load_packed(chunk_x, chunk_z, solid) catch _ { panic("the slabs were made for this height") }
}

// Removes a chunk, if it's loaded.
pub fn World.unload(edit self, chunk_x: ChunkCoordinate, chunk_z: ChunkCoordinate) {
  claim every cell: Cell {
    @is_solid(cell)
      == if is_in_chunk(cell, chunk_x, chunk_z) { none } else { (old self).is_solid(cell) }
  }

  key = ChunkKey { x: chunk_x, z: chunk_z }
  position = @terrain.unload(key) else return
  prove is_unload_of(@terrain, old @terrain, key, position)
  for _, edit layer in @layers {
    invariant every kind, kept in @layers {
      kept.creature == kind
        and if _rest.has(kind) { kept.is_true_to(old @terrain) } else { kept.is_true_to(@terrain) }
    }

    layer.unload(@terrain, key, position)
  }
}

// Returns none for a cell that's outside the loaded world.
pub fn World.is_solid(self, cell: Cell) -> Bool? { @terrain.is_solid(cell) }

// Places a block, or digs one out. It fails if the cell is outside the loaded world.
pub fn World.set_solid(edit self, cell: Cell, is_solid: Bool) fails TerrainError {
  claim fails == ((old self).is_solid(cell) is none)
  claim if fails { (fails :not_loaded) and identical(self, old self) }
  claim if succeeds { @is_solid(cell) == is_solid }
  claim every other: Cell {
    other == cell or @is_solid(other) == (old self).is_solid(other)
  }

  if not @terrain.set_solid(cell, is_solid) { return }
  prove is_edit_of(@terrain, old @terrain, cell)
  for _, edit layer in @layers {
    invariant every kind, kept in @layers {
      kept.creature == kind
        and if _rest.has(kind) { kept.is_true_to(old @terrain) } else { kept.is_true_to(@terrain) }
    }

    layer.set_cell(@terrain, cell)
  }
}

// Whether the creature's whole body has room at a spot, with a block under some part of it.
pub fn World.can_stand(self, creature: Creature, spot: Cell) -> Bool {
  claim result == rules.can_stand(@terrain, creature, spot)

  movement.standing_fault(@terrain, creature, spot) is none
}

// Whether the creature can stand at a spot, and has the target in its body or within reach of it.
// Its arm may bend, but passes only through open cells. The target may be solid, but has to be
// loaded.
pub fn World.touches(self, creature: Creature, spot: Cell, target: Cell, reach: ArmReach) -> Bool {
  claim result
    == (rules.can_stand(@terrain, creature, spot)
      and rules.can_touch(@terrain, creature, spot, target, reach))

  // From inside any sealed room, it touches nothing past the blocks that line it.
  claim every room: Set<Cell> {
    if result
        and rules.is_sealed(@terrain, room)
        and every cell: Cell { not rules.is_in_body(creature, spot, cell) or room.has(cell) } {
      any inside in room { rules.distance(inside, target) <= 1 }
    }
  }

  prove every room: Set<Cell> {
    every cell: Cell {
      if rules.is_sealed(@terrain, room)
          and room.has(cell)
          and rules.arm_gets_to(@terrain, cell, target, reach) {
        any inside in room { rules.distance(inside, target) <= 1 }
      }
    }
  } by {
    arm.arm_stays_in(@terrain, room, cell, target, reach)
  }

  @can_stand(creature, spot) and arm.touches(@terrain, creature, spot, target, reach)
}

// Checks a route against the world as it is now. It returns the first spot that the creature can't
// stand on or can't reach from the one before, or none if the whole route is good. A diagonal step
// has to stay on its level, and needs room on both sides.
pub fn World.first_fault(self, creature: Creature, route: [Cell]) -> Fault? {
  claim rules.is_first_fault(@terrain, creature, route, result)

  layer = @layers.get(creature) else return movement.first_fault(@terrain, creature, route)
  faults.first_fault(@terrain, layer, route)
}

// Returns a route with its corners cut, working from its start. A corner is a level step along x
// and one along z, which become one diagonal step if the body has room for that. A route that has a
// fault comes back as it is.
pub fn World.cut_corners(self, creature: Creature, route: [Cell]) -> List<Cell> {
  spec is_good = rules.are_good(@terrain, creature, route, 0, route.size)

  claim result
    == if is_good { rules.kept_spots(@terrain, creature, route, route.size) } else { route }
  claim result.first() == route.first() and result.last() == route.last()
  claim if is_good {
    rules.are_taken_from(result, route, route.size)
      and rules.are_good(@terrain, creature, result, 0, result.size)
      and rules.is_fully_cut(@terrain, creature, result)
  }

  claim if rules.is_fully_cut(@terrain, creature, route) { result == route }

  if @first_fault(creature, route) is not none { return route }
  corners.cut(@terrain, creature, route)
}

// Returns the spots at (x, z) where the creature can stand, lowest first.
pub fn World.spots_in_column(edit self, creature: Creature, x: Int, z: Int) -> List<Cell> {
  claim identical(@terrain, old @terrain)
  claim every cell: Cell {
    result.has(cell) == (cell.x == x and cell.z == z and rules.can_stand(@terrain, creature, cell))
  }

  claim every index in 1..result.size { result[index - 1].y < result[index].y }

  @prepare(creature)
  @layers[creature].spots_in_column(@terrain, x, z)
}

// Returns the spots that the creature can walk, jump or drop to in one step. There are none if it
// can't stand where it starts.
pub fn World.steps_from(edit self, creature: Creature, from: Cell) -> List<Cell> {
  claim identical(@terrain, old @terrain)

  @prepare(creature)
  @layers[creature].steps_from(@terrain, from)
}

// Returns each spot along a route, including both ends. If there's one of 64 steps or fewer, it's a
// shortest one. Otherwise it may be far from the shortest. If nothing changes, a creature that asks
// again as it walks never comes back to a spot where it has asked.
pub fn World.route(edit self, creature: Creature, from: Cell, to: Cell) -> List<Cell>
    fails NoRoute {
  spec has_start = rules.can_stand(old @terrain, creature, from)
  spec has_goal = rules.can_stand(old @terrain, creature, to)

  claim identical(@terrain, old @terrain)
  claim (fails :cannot_stand_at_start) == not has_start
  claim (fails :cannot_stand_at_goal) == (has_start and not has_goal)
  claim if succeeds {
    result.first() == from
      and result.last() == to
      and rules.is_good_along_axes(@terrain, creature, result)
  }

  @prepare(creature)
  layer = @layers[creature]
  start = layer.find(@terrain, from) else fail :cannot_stand_at_start
  goal = layer.find(@terrain, to) else fail :cannot_stand_at_goal
  corridor = @corridors.find(@terrain, layer, layer.node_of(start), layer.node_of(goal), to)
  known = @steps.find(@terrain, layer, corridor else fail :unreachable, start, goal, to)
  route = @shortcuts.find(@terrain, layer, start, goal, known) else known
  if route.first() != from or route.last() != to {
    panic("the steps lead from the start to the goal")
  }

  @layers[creature].remember(@terrain, route, start.area)
  route
}

// Takes the creature to where it touches any of the targets, or else as close to one as it can get.
// With a limit, only the spots within that many steps count. If it can end within 64 steps, the
// route is a shortest one. As with a route, asking again on the way never leads back.
pub fn World.approach(
  edit self,
  creature: Creature,
  from: Cell,
  targets: [Cell],
  reach: ArmReach,
  limit: StepLimit? = none,
) -> Approach fails NoApproach {
  spec has_start = rules.can_stand(old @terrain, creature, from)

  claim identical(@terrain, old @terrain)
  claim (fails :cannot_stand_at_start) == not has_start
  claim (fails :no_targets) == (has_start and targets.is_empty())
  claim if succeeds {
    result.route.first() == from
      and rules.is_good_along_axes(@terrain, creature, result.route)
      and (if limit is some(steps) { result.route.size - 1 <= steps } else { true })
      and approach.is_judged(@terrain, creature, targets, reach, result)
  }

  @prepare(creature)
  layer = @layers[creature]
  start = layer.find(@terrain, from) else fail :cannot_stand_at_start
  if targets.is_empty() { fail :no_targets }
  route = @approaches.find(@terrain, layer, edit @steps, start, Targets(targets, reach), limit)
  if route.first() != from { panic("an approach begins at the start") }
  @layers[creature].remember(@terrain, route, start.area)
  approach.judge(@terrain, creature, route, targets, reach)
}

// Whether there's a route. This is quicker than finding it, since it doesn't fill in the steps.
pub fn World.can_reach(edit self, creature: Creature, from: Cell, to: Cell) -> Bool {
  claim identical(@terrain, old @terrain)
  claim if result { @can_stand(creature, from) and @can_stand(creature, to) }

  @prepare(creature)
  layer = @layers[creature]
  start = layer.find(@terrain, from) else return false
  goal = layer.find(@terrain, to) else return false
  @corridors.has_chain(@terrain, layer, layer.node_of(start), layer.node_of(goal), to)
}

// Does now the work that the next question about this creature would start with, and returns how
// many chunks it rebuilt. The first time, that's all of them.
pub fn World.prepare(edit self, creature: Creature) -> ignorable Size {
  claim identical(@terrain, old @terrain)
  claim @layers.get(creature) is some(layer) and layer.is_fresh()

  @layers.get_or_insert_by(creature, () => Layer(@terrain, creature)).refresh(@terrain)
}

// Frees what's been worked out for a kind of creature.
pub fn World.forget(edit self, creature: Creature) {
  claim identical(@terrain, old @terrain)

  @layers.swap_remove(creature)
}
