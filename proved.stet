// What a caller relies on, in terms of the public calls alone and not of src/rules.stet. Nothing
// calls these.
import ./walkers {
  Approach, ArmReach, Cell, ChunkCoordinate, Creature, Extent, Fault, StepLimit, World,
}

// A claim on a function that takes a closure is proved only for those that the package passes. This
// one can stand for any contents of a chunk.
pub fn load_any_cells(
  edit world: World,
  chunk_x: ChunkCoordinate,
  chunk_z: ChunkCoordinate,
  solid: Set<Cell>,
) {
  claim every cell: Cell {
    if cell.x >> 4 == chunk_x
        and cell.z >> 4 == chunk_z
        and world.is_solid(cell) is some(is_solid) {
      is_solid == solid.has(cell)
    }
  }

  world.load(chunk_x, chunk_z, cell => solid.has(cell))
}

// A world has just the levels that I asked for, so my creature never meets a ceiling that's too
// low.
pub fn new_world(height: Extent, chunk_x: ChunkCoordinate, chunk_z: ChunkCoordinate) -> World {
  claim every cell: Cell {
    (result.is_solid(cell) is not none)
      == (cell.x >> 4 == chunk_x and cell.z >> 4 == chunk_z and 0 <= cell.y < height)
  }

  var world = World(height)
  world.load(chunk_x, chunk_z, _ => false)
  world
}

spec fn is_in_body(creature: Creature, spot: Cell, cell: Cell) -> Bool {
  spot.x <= cell.x < spot.x + creature.width
    and spot.y <= cell.y < spot.y + creature.height
    and spot.z <= cell.z < spot.z + creature.width
}

// A creature that follows a route is never in a block or on air, and never climbs or falls too far.
pub fn follow_route(edit world: World, creature: Creature, from: Cell, to: Cell) -> List<Cell>? {
  claim if result is some(route) {
    every index, spot in route {
      is_safe(world, creature, spot)
        and (index == 0 or -creature.max_drop <= spot.y - route[index - 1].y <= creature.max_jump)
    }
  }

  // Nor is a route flagged as soon as it's found.
  claim if result is some(route) { world.first_fault(creature, route) is none }

  world.route(creature, from, to) catch _ { return none }
}

spec fn is_safe(world: World, creature: Creature, spot: Cell) -> Bool {
  (every cell: Cell {
    not is_in_body(creature, spot, cell) or world.is_solid(cell) == false
  })
    and any cell: Cell {
      cell.y == spot.y - 1
        and is_in_body(creature, spot, Cell { ..cell, y: spot.y })
        and world.is_solid(cell) == true
    }
}

// A creature that follows a route that passes the check is in no block halfway across a step, where
// a diagonal one brings it over the most columns. It crosses at the higher of the two levels.
pub fn pass_route(world: World, creature: Creature, route: [Cell]) -> Bool {
  claim if result {
    every index in 1..route.size {
      every cell: Cell {
        if is_in_body_halfway(creature, route[index - 1], route[index], cell) {
          world.is_solid(cell) == false
        }
      }
    }
  }

  world.first_fault(creature, route) is none
}

// Along x and z, this measures in half cells.
spec fn is_in_body_halfway(creature: Creature, from: Cell, to: Cell, cell: Cell) -> Bool {
  from.x + to.x - 2 < 2 * cell.x < from.x + to.x + 2 * creature.width
    and from.z + to.z - 2 < 2 * cell.z < from.z + to.z + 2 * creature.width
    and max(from.y, to.y) <= cell.y < max(from.y, to.y) + creature.height
}

// Cutting corners never spoils a route or hides its fault, and a second cut changes nothing.
pub fn cut_twice(world: World, creature: Creature, route: [Cell]) -> (List<Cell>, List<Cell>) {
  claim (world.first_fault(creature, result.0) is none)
    == (world.first_fault(creature, route) is none)
  claim result.1 == result.0

  once = world.cut_corners(creature, route)
  twice = world.cut_corners(creature, once)
  (once, twice)
}

// A block that's placed in the body's way is flagged before the creature gets to it, whatever the
// world has been through.
pub fn block_route(edit world: World, creature: Creature, route: [Cell], block: Cell) -> Fault? {
  claim if succeeds {
    every index, spot in route {
      if is_in_body(creature, spot, block) { result is some(fault) and fault.index <= index }
    }
  }

  world.set_solid(block, true)
  world.first_fault(creature, route)
}

// A creature that's said to arrive really touches that target, and one that's said to fall short
// touches none. Either way, it's never in a block or on air, and its route isn't flagged as soon as
// it's found.
pub fn chase(
  edit world: World,
  creature: Creature,
  from: Cell,
  targets: [Cell],
  reach: ArmReach,
  limit: StepLimit?,
) -> Approach? {
  claim (result is none) == (targets.is_empty() or not world.can_stand(creature, from))
  claim if result is some(approach) {
    approach.route.last() is some(end)
      and approach.target < targets.size
      and if approach.outcome is :arrives {
        world.touches(creature, end, targets[approach.target], reach)
      } else {
        every target in targets { not world.touches(creature, end, target, reach) }
      }
  }

  claim if result is some(approach) {
    world.first_fault(creature, approach.route) is none
      and every spot in approach.route { world.can_stand(creature, spot) }
  }

  world.approach(creature, from, targets, reach, limit) catch _ { return none }
}
