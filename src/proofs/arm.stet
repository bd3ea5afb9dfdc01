// Why the bits of a target's surroundings are just the cells from which an arm gets to it.
part of arm

spec fn is_set(rows: [Row], x: Int, bit: Int, z: Int) -> Bool {
  0 <= z < rows.size and 0 <= x <= 2 * middle and 0 <= bit < 64 and has_bit(rows[z][x], bit)
}

spec fn is_beside_set(rows: [Row], x: Int, bit: Int, z: Int) -> Bool {
  is_set(rows, x - 1, bit, z)
    or is_set(rows, x + 1, bit, z)
    or is_set(rows, x, bit - 1, z)
    or is_set(rows, x, bit + 1, z)
    or is_set(rows, x, bit, z - 1)
    or is_set(rows, x, bit, z + 1)
}

spec fn has_cell(rows: [Row], target: Cell, cell: Cell) -> Bool {
  is_set(rows, cell.x - target.x + middle, cell.y - base(target), cell.z - target.z + rows.size / 2)
}

spec fn base(target: Cell) -> Int { band_levels * (target.y / band_levels - 1) }

// Whether some rows have just the cells from which an arm gets to a target in some moves.
spec fn are_within(rows: [Row], terrain: Terrain, target: Cell, moves: Int) -> Bool {
  opaque

  every cell: Cell {
    has_cell(rows, target, cell) == arm_gets_to(terrain, cell, target, moves)
  }
}

// Whether they have only open cells, including all that are within reach of the target.
spec fn are_open(rows: [Row], terrain: Terrain, target: Cell, reach: Int) -> Bool {
  opaque

  every cell: Cell {
    if distance(cell, target) <= reach or has_cell(rows, target, cell) {
      has_cell(rows, target, cell) == (terrain.is_solid(cell) == false)
    }
  }
}

// Whether `next` has the open cells beside those of `rows`, in the inner columns that come before
// one.
spec fn is_spread(rows: [Row], open: [Row], next: [Row], end_x: Int, end_z: Int) -> Bool {
  next.size == rows.size and open.size == rows.size and every z in 0..rows.size {
    every x in 0..2 * middle + 1 {
      is_done =
        0 < z < rows.size - 1 and 0 < x < 2 * middle and (z < end_z or z == end_z and x < end_x)
      next[z][x]
        == if is_done {
          open[z][x]
            & beside(rows[z][x], rows[z][x - 1] | rows[z][x + 1] | rows[z - 1][x] | rows[z + 1][x])
        } else {
          0
        }
    }
  }
}

proof fn spread_bit(rows: [Row], open: [Row], next: [Row], x: Int, bit: Int, z: Int) {
  require is_spread(rows, open, next, 0, rows.size), open.size == rows.size
  claim is_set(next, x, bit, z)
    == (0 < z < rows.size - 1
      and 0 < x < 2 * middle
      and is_set(open, x, bit, z)
      and is_beside_set(rows, x, bit, z))
}

proof fn one_more_move(
  terrain: Terrain,
  target: Cell,
  reach: ArmReach,
  moves: Int,
  rows: [Row],
  open: [Row],
  next: [Row],
  cell: Cell,
) {
  require terrain.is_solid(target) is not none, 0 <= moves < reach
  require rows.size == 2 * reach + 3,
    open.size == rows.size,
    is_spread(rows, open, next, 0, rows.size)
  require are_within(rows, terrain, target, moves), are_open(open, terrain, target, reach)
  claim (cell == target or has_cell(next, target, cell))
    == arm_gets_to(terrain, cell, target, moves + 1)

  arm_is_short(terrain, cell, target, moves + 1)
  spread_bit(
    rows,
    open,
    next,
    cell.x - target.x + middle,
    cell.y - base(target),
    cell.z - target.z + reach + 1,
  )
}

pub proof fn arm_is_short(terrain: Terrain, cell: Cell, target: Cell, moves: Int) {
  require moves >= 0
  decreases moves
  claim if arm_gets_to(terrain, cell, target, moves) { distance(cell, target) <= moves }

  if moves > 0 and terrain.is_solid(cell) == false {
    arm_is_short(terrain, Cell { ..cell, x: cell.x - 1 }, target, moves - 1)
    arm_is_short(terrain, Cell { ..cell, x: cell.x + 1 }, target, moves - 1)
    arm_is_short(terrain, Cell { ..cell, y: cell.y - 1 }, target, moves - 1)
    arm_is_short(terrain, Cell { ..cell, y: cell.y + 1 }, target, moves - 1)
    arm_is_short(terrain, Cell { ..cell, z: cell.z - 1 }, target, moves - 1)
    arm_is_short(terrain, Cell { ..cell, z: cell.z + 1 }, target, moves - 1)
  }
}

// Whether they have the open cells of the columns within reach that come before one.
spec fn is_filled(
  rows: [Row],
  terrain: Terrain,
  target: Cell,
  reach: Int,
  dx: Int,
  dz: Int,
) -> Bool {
  every cell: Cell {
    has_cell(rows, target, cell)
      == ((cell.z < target.z + dz or cell.z == target.z + dz and cell.x < target.x + dx)
        and distance(Cell { ..cell, y: target.y }, target) <= reach
        and 0 <= cell.y - base(target) < 3 * band_levels
        and terrain.is_solid(cell) == false)
  }
}

pub proof fn arm_stays_in(terrain: Terrain, room: Set<Cell>, cell: Cell, target: Cell, moves: Int) {
  require moves >= 0
  decreases moves
  claim if rules.is_sealed(terrain, room)
      and room.has(cell)
      and arm_gets_to(terrain, cell, target, moves) {
    any inside in room { distance(inside, target) <= 1 }
  }

  if moves > 0 and terrain.is_solid(cell) == false {
    arm_stays_in(terrain, room, Cell { ..cell, x: cell.x - 1 }, target, moves - 1)
    arm_stays_in(terrain, room, Cell { ..cell, x: cell.x + 1 }, target, moves - 1)
    arm_stays_in(terrain, room, Cell { ..cell, y: cell.y - 1 }, target, moves - 1)
    arm_stays_in(terrain, room, Cell { ..cell, y: cell.y + 1 }, target, moves - 1)
    arm_stays_in(terrain, room, Cell { ..cell, z: cell.z - 1 }, target, moves - 1)
    arm_stays_in(terrain, room, Cell { ..cell, z: cell.z + 1 }, target, moves - 1)
  }
}

spec fn common_bit(a: u64, b: u64) -> Int {
  claim a & b == 0 or 0 <= result < 64 and has_bit(a, result) and has_bit(b, result) by bits

  (a & b).trailing_zeros()
}
