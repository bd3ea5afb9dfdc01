// What a creature can touch. An arm's way is as good in one direction as in the other, so it's
// followed from the target, once for all the spots around it.
part proofs/arm

import ./geometry { Cell }
import ./movement { Creature }
import ./rules { arm_gets_to, can_touch, distance, is_in_body }
import ./terrain { Terrain, band_levels }

const longest_arm = 16

// How many faces of cells an arm may cross.
pub type ArmReach = Int where 0 <= it <= longest_arm

// The columns along x, with a bit for each level. The target's is in the middle, and there's an
// empty one at each end.
type Row = [u64; 2 * middle + 1]

const middle = longest_arm + 1
const empty_row: Row = [0; 2 * middle + 1]

// The cells from which an arm gets to a loaded target. The target is in the middle row, and the
// first and the last are empty.
pub type Surroundings { target: Cell, rows: List<Row> }

// Returns none if the target isn't loaded.
pub fn Surroundings.of(terrain: Terrain, target: Cell, reach: ArmReach) -> Surroundings? {
  claim (result is none) == (terrain.is_solid(target) is none)
  claim if result is some(found) {
    found.target == target and are_within(found.rows, terrain, target, reach)
  }

  if terrain.is_solid(target) is none { return none }
  open = open_rows(terrain, target, reach)
  var rows = List.filled(open.size, empty_row)
  add_target(edit rows, target)
  for moves in 0..reach {
    // Each pass lets the arm make one more move.
    invariant rows.size == open.size and are_within(rows, terrain, target, moves)

    spec before = rows
    rows = spread(rows, open)
    prove every cell: Cell {
      (cell == target or has_cell(rows, target, cell))
        == arm_gets_to(terrain, cell, target, moves + 1)
    } by {
      one_more_move(terrain, target, reach, moves, before, open, rows, cell)
    }

    add_target(edit rows, target)
  }

  Surroundings { target, rows }
}

inline fn add_target(edit rows: [Row], target: Cell) {
  require target.y >= 0
  claim rows.size == old rows.size
  claim every cell: Cell {
    has_cell(rows, target, cell) == (cell == target or has_cell(old rows, target, cell))
  }

  rows[rows.size / 2][middle] |= u64(1) << (target.y - lowest_level(target))
}

// The level of bit 0. A word has the target's band, and one on each side of it.
inline fn lowest_level(target: Cell) -> Int { band_levels * (target.y / band_levels - 1) }

// Returns the open cells of the columns that are within reach.
fn open_rows(terrain: Terrain, target: Cell, reach: ArmReach) -> List<Row> {
  proved require terrain.is_solid(target) is not none
  claim result.size == 2 * reach + 3 and are_open(result, terrain, target, reach)

  var rows = List.filled(2 * reach + 3, empty_row)
  for dz in -reach..reach + 1 {
    invariant rows.size == 2 * reach + 3 and is_filled(rows, terrain, target, reach, -middle, dz)

    spare = reach - dz.abs()
    for dx in -spare..spare + 1 {
      invariant rows.size == 2 * reach + 3 and is_filled(rows, terrain, target, reach, dx, dz)

      rows[reach + 1 + dz][middle + dx] =
        terrain.open_around(target.x + dx, target.z + dz, target.y / band_levels)
    }
  }

  rows
}

// Returns the open cells that share a face with one of `rows`.
simd fn spread(rows: [Row], open: [Row]) -> List<Row> {
  require open.size == rows.size
  claim result.size == rows.size and is_spread(rows, open, result, 0, rows.size)

  var next = List.filled(rows.size, empty_row)
  for z in 1..rows.size - 1 {
    for x in 1..2 * middle {
      invariant is_spread(rows, open, next, x, z)

      next[z][x] = open[z][x]
        & beside(rows[z][x], rows[z][x - 1] | rows[z][x + 1] | rows[z - 1][x] | rows[z + 1][x])
    }
  }

  next
}

inline fn beside(column: u64, others: u64) -> u64 { column <<% 1 | column >> 1 | others }

// Whether a body covers any of these cells. Its spot has to be loaded.
pub fn Surroundings.meet(self, creature: Creature, spot: Cell) -> Bool {
  require max(spot.x, max(spot.y, spot.z)) < 1 << 35
  claim result == any cell: Cell {
    is_in_body(creature, spot, cell) and has_cell(@rows, @target, cell)
  }

  left = spot.x - @target.x + middle
  back = spot.z - @target.z + @rows.size / 2
  feet = spot.y - lowest_level(@target)
  levels = bits_between(feet, feet + creature.height)
  for z in max(back, 0)..min(back + creature.width, @rows.size) {
    invariant every cell: Cell {
      if is_in_body(creature, spot, cell) and cell.z - spot.z < z - back {
        not has_cell(@rows, @target, cell)
      }
    }

    for x in max(left, 0)..min(left + creature.width, 2 * middle + 1) {
      invariant every cell: Cell {
        if is_in_body(creature, spot, cell)
            and cell.z - spot.z == z - back
            and cell.x - spot.x < x - left {
          not has_cell(@rows, @target, cell)
        }
      }

      if @rows[z][x] & levels != 0 {
        spec bit = common_bit(@rows[z][x], levels)
        spec cell = Cell(spot.x + x - left, base(@target) + bit, spot.z + z - back)
        prove is_in_body(creature, spot, cell) and has_cell(@rows, @target, cell)
        return true
      }
    }
  }

  false
}

// Returns a word with those of the bits low..high that it has.
inline fn bits_between(low: Int, high: Int) -> u64 {
  claim every bit in 0..64 { has_bit(result, bit) == (low <= bit < high) } by bits

  bits_from(low) & ~bits_from(high)
}

inline fn bits_from(low: Int) -> u64 {
  if low >= 64 { 0 } else { u64.max_value() <<% max(low, 0) }
}

// The creature has to be able to stand at the spot.
pub fn touches(
  terrain: Terrain,
  creature: Creature,
  spot: Cell,
  target: Cell,
  reach: ArmReach,
) -> Bool {
  claim result == can_touch(terrain, creature, spot, target, reach)

  prove every cell: Cell {
    if arm_gets_to(terrain, cell, target, reach) { distance(cell, target) <= reach }
  } by {
    arm_is_short(terrain, cell, target, reach)
  }

  if gap(creature, spot, target) > reach { return false }
  surroundings = Surroundings.of(terrain, target, reach) else return false
  surroundings.meet(creature, spot)
}

// How far a target is from the nearest cell of a body, along x, y and z together.
pub fn gap(creature: Creature, spot: Cell, target: Cell) -> i128 {
  claim result == rules.gap(creature, spot, target)

  gap_along(spot.x, creature.width, target.x)
    + gap_along(spot.y, creature.height, target.y)
    + gap_along(spot.z, creature.width, target.z)
}

inline fn gap_along(first: i128, length: i128, target: i128) -> i128 {
  max(max(first - target, target - (first + length - 1)), 0)
}
