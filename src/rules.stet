// The rules of movement, of cutting corners and of touching, in terms of single cells. Claims use
// these, and they're never compiled.
import ./geometry { Cell }
import ./movement { Creature, Fault, FaultReason }
import ./terrain { Terrain }

// Whether the body covers a cell at some time, as its feet move between a spot and the level top.
pub spec fn is_swept(creature: Creature, spot: Cell, top: Int, cell: Cell) -> Bool {
  is_in_footprint(creature, spot, cell) and spot.y <= cell.y < top + creature.height
}

pub spec fn is_under(creature: Creature, spot: Cell, cell: Cell) -> Bool {
  is_in_footprint(creature, spot, cell) and cell.y == spot.y - 1
}

spec fn is_in_footprint(creature: Creature, spot: Cell, cell: Cell) -> Bool {
  spot.x <= cell.x < spot.x + creature.width and spot.z <= cell.z < spot.z + creature.width
}

// Every cell that the body sweeps is loaded, and none is solid.
pub spec fn is_clear(terrain: Terrain, creature: Creature, spot: Cell, top: Int) -> Bool {
  every cell: Cell {
    if is_swept(creature, spot, top, cell) { terrain.is_solid(cell) == false }
  }
}

pub spec fn is_supported(terrain: Terrain, creature: Creature, spot: Cell) -> Bool {
  any cell: Cell {
    is_under(creature, spot, cell) and terrain.is_solid(cell) == true
  }
}

pub spec fn can_stand(terrain: Terrain, creature: Creature, spot: Cell) -> Bool {
  is_clear(terrain, creature, spot, spot.y) and is_supported(terrain, creature, spot)
}

pub spec fn are_side_by_side(from: Cell, to: Cell) -> Bool {
  (to.x == from.x and (to.z == from.z + 1 or to.z == from.z - 1))
    or (to.z == from.z and (to.x == from.x + 1 or to.x == from.x - 1))
}

// Whether two spots are on one level, and one column apart along both x and z.
pub spec fn are_diagonal(from: Cell, to: Cell) -> Bool {
  to.y == from.y
    and (to.x == from.x + 1 or to.x == from.x - 1)
    and (to.z == from.z + 1 or to.z == from.z - 1)
}

// Whether a spot is a diagonal step away, or in the next column and not too far up or down.
pub spec fn is_in_reach(creature: Creature, from: Cell, to: Cell) -> Bool {
  are_diagonal(from, to)
    or are_side_by_side(from, to)
      and to.y - from.y <= creature.max_jump
      and from.y - to.y <= creature.max_drop
}

// During a diagonal step, the body covers part of each cell that it would at the spots on both
// sides of its way. Those need no floor.
pub spec fn has_clear_sides(terrain: Terrain, creature: Creature, from: Cell, to: Cell) -> Bool {
  is_clear(terrain, creature, Cell { ..from, x: to.x }, from.y)
    and is_clear(terrain, creature, Cell { ..from, z: to.z }, from.y)
}

// A step goes straight up, one column across or diagonally, and straight down.
pub spec fn can_step(terrain: Terrain, creature: Creature, from: Cell, to: Cell) -> Bool {
  top = max(from.y, to.y)
  is_in_reach(creature, from, to)
    and is_clear(terrain, creature, from, top)
    and is_clear(terrain, creature, to, top)
    and (not are_diagonal(from, to) or has_clear_sides(terrain, creature, from, to))
}

// Whether the creature can stand at one spot of a route, and step there from the spot before.
pub spec fn can_get_to(terrain: Terrain, creature: Creature, route: [Cell], index: Int) -> Bool {
  opaque

  0 <= index < route.size
    and can_stand(terrain, creature, route[index])
    and (index == 0 or can_step(terrain, creature, route[index - 1], route[index]))
}

// Whether it can get to each of the spots start..end, from the one before.
pub spec fn are_good(
  terrain: Terrain,
  creature: Creature,
  route: [Cell],
  start: Int,
  end: Int,
) -> Bool {
  every index in start..end { can_get_to(terrain, creature, route, index) }
}

// Whether a whole route is good and has no diagonal step, as one that a search finds has to be.
pub spec fn is_good_along_axes(terrain: Terrain, creature: Creature, route: [Cell]) -> Bool {
  are_good(terrain, creature, route, 0, route.size) and is_along_axes(route)
}

pub spec fn is_along_axes(route: [Cell]) -> Bool {
  opaque

  every index in 1..route.size { are_side_by_side(route[index - 1], route[index]) }
}

// Why the creature can't get to a spot of a route, given that it can't. A fault in the spot itself
// comes before one in the step to it.
pub spec fn reason_at(
  terrain: Terrain,
  creature: Creature,
  route: [Cell],
  index: Int,
) -> FaultReason {
  require 0 <= index < route.size

  spot = route[index]
  if not is_clear(terrain, creature, spot, spot.y) { return :blocked }
  if not is_supported(terrain, creature, spot) { return :no_floor }
  if index > 0 and not is_in_reach(creature, route[index - 1], spot) {
    :out_of_reach
  } else {
    :blocked
  }
}

// Just one answer meets this, for any route.
pub spec fn is_first_fault(
  terrain: Terrain,
  creature: Creature,
  route: [Cell],
  fault: Fault?,
) -> Bool {
  end = if fault is some(found) { found.index } else { route.size }
  are_good(terrain, creature, route, 0, end)
    and if fault is some(found) {
      end < route.size
        and not can_get_to(terrain, creature, route, end)
        and found.reason == reason_at(terrain, creature, route, end)
    } else {
      true
    }
}

// Whether three spots are on one level, with a step along x and one along z, in either order.
spec fn is_corner(from: Cell, middle: Cell, to: Cell) -> Bool {
  from.y == middle.y == to.y
    and are_side_by_side(from, middle)
    and are_side_by_side(middle, to)
    and (from.x == middle.x) != (middle.x == to.x)
}

// Whether a corner begins at a spot of a route, and the body has room to cut it.
pub spec fn can_cut(terrain: Terrain, creature: Creature, route: [Cell], index: Int) -> Bool {
  opaque

  0 <= index < route.size - 2
    and is_corner(route[index], route[index + 1], route[index + 2])
    and has_clear_sides(terrain, creature, route[index], route[index + 2])
}

// Working from the start, a spot is left out if it's the middle of such a corner, whose first spot
// was kept.
pub spec fn is_left_out(terrain: Terrain, creature: Creature, route: [Cell], index: Int) -> Bool {
  index > 0
    and can_cut(terrain, creature, route, index - 1)
    and not is_left_out(terrain, creature, route, index - 1)
}

// The spots before `end` that aren't left out.
pub spec fn kept_spots(terrain: Terrain, creature: Creature, route: [Cell], end: Int) -> [Cell] {
  if not 0 < end <= route.size { return [] }
  before = kept_spots(terrain, creature, route, end - 1)
  if is_left_out(terrain, creature, route, end - 1) { before } else { before + [route[end - 1]] }
}

pub spec fn is_fully_cut(terrain: Terrain, creature: Creature, route: [Cell]) -> Bool {
  every index in 0..route.size { not can_cut(terrain, creature, route, index) }
}

// Whether some spots are all among a route's first `end`, and in the same order.
pub spec fn are_taken_from(spots: [Cell], route: [Cell], end: Int) -> Bool {
  last = spots.last() else return true
  0 < end <= route.size
    and (are_taken_from(spots, route, end - 1)
      or last == route[end - 1] and are_taken_from(spots[..spots.size - 1], route, end - 1))
}

pub spec fn is_in_body(creature: Creature, spot: Cell, cell: Cell) -> Bool {
  is_swept(creature, spot, spot.y, cell)
}

// Whether an arm that's at a cell gets to a target in at most some moves, through open cells.
pub spec fn arm_gets_to(terrain: Terrain, cell: Cell, target: Cell, moves: Int) -> Bool {
  cell == target
    or moves > 0
      and terrain.is_solid(cell) == false
      and (arm_gets_to(terrain, Cell { ..cell, x: cell.x - 1 }, target, moves - 1)
        or arm_gets_to(terrain, Cell { ..cell, x: cell.x + 1 }, target, moves - 1)
        or arm_gets_to(terrain, Cell { ..cell, y: cell.y - 1 }, target, moves - 1)
        or arm_gets_to(terrain, Cell { ..cell, y: cell.y + 1 }, target, moves - 1)
        or arm_gets_to(terrain, Cell { ..cell, z: cell.z - 1 }, target, moves - 1)
        or arm_gets_to(terrain, Cell { ..cell, z: cell.z + 1 }, target, moves - 1))
}

// Whether a creature that stands at a spot touches a target.
pub spec fn can_touch(
  terrain: Terrain,
  creature: Creature,
  spot: Cell,
  target: Cell,
  reach: Int,
) -> Bool {
  terrain.is_solid(target) is not none and any cell: Cell {
    is_in_body(creature, spot, cell) and arm_gets_to(terrain, cell, target, reach)
  }
}

pub spec fn distance(a: Cell, b: Cell) -> Int {
  max(a.x - b.x, b.x - a.x) + max(a.y - b.y, b.y - a.y) + max(a.z - b.z, b.z - a.z)
}

// The distance from a target to the body's nearest cell.
pub spec fn gap(creature: Creature, spot: Cell, target: Cell) -> Int {
  claim every cell: Cell {
    if is_in_body(creature, spot, cell) { result <= distance(cell, target) }
  }

  // Every loaded spot meets this condition, which keeps the body's cells within an Int.
  claim if spot.x < 1 << 62 and spot.y < 1 << 62 and spot.z < 1 << 62 {
    x = min(max(target.x, spot.x), spot.x + creature.width - 1)
    y = min(max(target.y, spot.y), spot.y + creature.height - 1)
    z = min(max(target.z, spot.z), spot.z + creature.width - 1)
    is_in_body(creature, spot, Cell { x, y, z }) and result == distance(Cell { x, y, z }, target)
  }

  max(max(spot.x - target.x, target.x - (spot.x + creature.width - 1)), 0)
    + max(max(spot.y - target.y, target.y - (spot.y + creature.height - 1)), 0)
    + max(max(spot.z - target.z, target.z - (spot.z + creature.width - 1)), 0)
}

// Whether no open cell outside a room shares a face with one inside it.
pub spec fn is_sealed(terrain: Terrain, room: Set<Cell>) -> Bool {
  every inside in room {
    every cell: Cell {
      if distance(inside, cell) == 1 and terrain.is_solid(cell) == false { room.has(cell) }
    }
  }
}
