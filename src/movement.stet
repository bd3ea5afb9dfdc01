// The rules of standing and stepping, read straight from the cells. Nothing here is cached.
import ./geometry { Cell, Extent }
import ./rules {
  are_diagonal, can_get_to, can_stand, can_step, has_clear_sides, is_clear, is_first_fault,
  is_in_reach, is_supported, is_swept, is_under, reason_at,
}
import ./terrain { Terrain }

// A difference in levels.
pub type Reach = Int where 0 <= it <= 0xffff

pub data Creature { width: Extent, height: Extent, max_jump: Reach, max_drop: Reach }

pub type FaultReason =
  | blocked  // The body would touch a solid cell, or leave the loaded world.
  | no_floor
  | out_of_reach  // It's neither in the next column nor a diagonal step, or is too far up or down.

pub data Fault { index: Size, reason: FaultReason }

// Whether one step may change the creature's level by this much. A drop is a negative rise.
pub inline fn Creature.can_rise(self, rise: Int) -> Bool { -@max_drop <= rise <= @max_jump }

pub fn first_fault(terrain: Terrain, creature: Creature, route: [Cell]) -> Fault? {
  claim is_first_fault(terrain, creature, route, result)

  for index in 0..route.size {
    if fault_at(terrain, creature, route, index) is some(reason) { return Fault { index, reason } }
  }

  none
}

// Checks one spot of a route, and the step to it. The creature has to be able to stand at the spot
// before.
pub fn fault_at(terrain: Terrain, creature: Creature, route: [Cell], index: Size) -> FaultReason? {
  require index < route.size
  claim if index == 0 or can_stand(terrain, creature, route[index - 1]) {
    (result is none) == can_get_to(terrain, creature, route, index)
  }

  claim if result is some(reason) { reason == reason_at(terrain, creature, route, index) }

  if standing_fault(terrain, creature, route[index]) is some(reason) { return reason }
  if index == 0 {
    none
  } else {
    step_fault(terrain, creature, route[index - 1], route[index])
  }
}

pub fn standing_fault(terrain: Terrain, creature: Creature, spot: Cell) -> FaultReason? {
  claim (result is none) == can_stand(terrain, creature, spot)
  claim if result is some(reason) {
    reason
      == if is_clear(terrain, creature, spot, spot.y) { FaultReason.no_floor } else { :blocked }
  }

  if not has_room(terrain, creature, spot, spot.y) { return :blocked }
  if has_floor(terrain, creature, spot) { none } else { :no_floor }
}

// The creature has to be able to stand at both ends. It moves sideways at the higher of the two
// levels, so the lower end needs room all the way up to that, whether it's a jump or a drop.
fn step_fault(terrain: Terrain, creature: Creature, from: Cell, to: Cell) -> FaultReason? {
  claim if can_stand(terrain, creature, from) and can_stand(terrain, creature, to) {
    (result is none) == can_step(terrain, creature, from, to)
  }

  claim if result is some(reason) {
    reason == if is_in_reach(creature, from, to) { FaultReason.blocked } else { :out_of_reach }
  }

  is_beside = (to.x - from.x).abs() + (to.z - from.z).abs() == 1
  if not is_beside {
    if not is_diagonal(from, to) { return :out_of_reach }
    return if has_room_at_sides(terrain, creature, from, to) { none } else { :blocked }
  }

  if not creature.can_rise(to.y - from.y) { return :out_of_reach }
  if from.y < to.y and not has_room(terrain, creature, from, to.y) { return :blocked }
  if to.y < from.y and not has_room(terrain, creature, to, from.y) { return :blocked }
  none
}

// The first spot has to be loaded, which keeps these sums from overflowing.
pub inline fn is_diagonal(from: Cell, to: Cell) -> Bool {
  claim result == are_diagonal(from, to)

  to.y == from.y
    and (to.x == from.x - 1 or to.x == from.x + 1)
    and (to.z == from.z - 1 or to.z == from.z + 1)
}

// A diagonal step sweeps a square that's one column wider than the body. Its two ends cover all of
// that but two corners, however wide the body is, so this looks at just those.
pub fn has_room_at_sides(terrain: Terrain, creature: Creature, from: Cell, to: Cell) -> Bool {
  claim if are_diagonal(from, to)
      and can_stand(terrain, creature, from)
      and can_stand(terrain, creature, to) {
    result == has_clear_sides(terrain, creature, from, to)
  }

  (from_x, to_x) = outer_edges(from.x, to.x, creature.width)
  (from_z, to_z) = outer_edges(from.z, to.z, creature.width)
  terrain.is_open(to_x, from_z, from.y, from.y + creature.height)
    and terrain.is_open(from_x, to_z, from.y, from.y + creature.height)
}

// Along one axis, returns the line that the body leaves in a step, and the one that it enters.
inline fn outer_edges(from: Int, to: Int, width: Extent) -> (Int, Int) {
  if from < to { (from, from + width) } else { (to + width, to) }
}

// Whether the body fits at a spot, and at each level above it until its feet are at top.
fn has_room(terrain: Terrain, creature: Creature, spot: Cell, top: Int) -> Bool {
  require spot.y <= top
  claim result == is_clear(terrain, creature, spot, top)

  // A body that's too low or too high covers one of these two cells, which aren't in the world.
  prove spot.y >= 0 or terrain.is_solid(spot) is none
  prove terrain.is_solid(Cell { ..spot, y: max(spot.y, terrain.height) }) is none
  if spot.y < 0 or top > terrain.height - creature.height { return false }

  // A spot that's near the limit of an Int isn't loaded, so this returns before a sum can overflow.
  for dz in 0..creature.width {
    invariant every cell: Cell {
      if is_swept(creature, spot, top, cell) and cell.z < spot.z + dz {
        terrain.is_solid(cell) == false
      }
    }

    for dx in 0..creature.width {
      invariant every cell: Cell {
        if is_swept(creature, spot, top, cell) and cell.z == spot.z + dz and cell.x < spot.x + dx {
          terrain.is_solid(cell) == false
        }
      }

      if not terrain.is_open(spot.x + dx, spot.z + dz, spot.y, top + creature.height) {
        return false
      }
    }
  }

  true
}

fn has_floor(terrain: Terrain, creature: Creature, spot: Cell) -> Bool {
  claim result == is_supported(terrain, creature, spot)

  for dz in 0..creature.width {
    invariant every cell: Cell {
      if is_under(creature, spot, cell) and cell.z < spot.z + dz { terrain.is_solid(cell) != true }
    }

    for dx in 0..creature.width {
      invariant every cell: Cell {
        if is_under(creature, spot, cell) and cell.z == spot.z + dz and cell.x < spot.x + dx {
          terrain.is_solid(cell) != true
        }
      }

      if terrain.is_solid(Cell(spot.x + dx, spot.y - 1, spot.z + dz)) == true { return true }
    }
  }

  false
}
