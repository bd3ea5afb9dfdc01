// What a creature can touch. An arm's way is as good in one direction as in the other, so it's
// followed from the target, once for all the spots around it.
import ./geometry { Cell }
import ./movement { Creature }
import ./terrain { Terrain, band_levels }

const longest_arm = 16

// How many faces of cells an arm may cross.
pub type ArmReach = Int where 0 <= it <= longest_arm

// The columns along x, with a bit for each level. The target's is in the middle, and there's an
// empty one at each end.
type Row = [u64; 2 * middle + 1]

const middle = longest_arm + 1

// The cells from which an arm gets to a loaded target. The target is in the middle row, and the
// first and the last are empty.
pub type Surroundings { target: Cell, rows: List<Row> }

// Returns none if the target isn't loaded.
pub fn Surroundings.of(terrain: Terrain, target: Cell, reach: ArmReach) -> Surroundings? {
  if terrain.is_solid(target) is none { return none }
  open = open_rows(terrain, target, reach)
  var rows = List.filled(open.size, [u64(0); 2 * middle + 1]), next = copy rows
  seed = u64(1) << (target.y - lowest_level(target))
  rows[reach + 1][middle] = seed
  for _ in 0..reach {
    spread(rows, open, edit next)
    next[reach + 1][middle] |= seed
    swap(edit rows, edit next)
  }

  Surroundings { target, rows }
}

// The level of bit 0. A word has the target's band, and one on each side of it.
inline fn lowest_level(target: Cell) -> Int { band_levels * (target.y / band_levels - 1) }

// Returns the open cells of the columns that are within reach.
fn open_rows(terrain: Terrain, target: Cell, reach: ArmReach) -> List<Row> {
  var rows = List.filled(2 * reach + 3, [u64(0); 2 * middle + 1])
  for dz in -reach..reach + 1 {
    spare = reach - dz.abs()
    for dx in -spare..spare + 1 {
      rows[reach + 1 + dz][middle + dx] =
        terrain.open_around(target.x + dx, target.z + dz, target.y / band_levels)
    }
  }

  rows
}

// Finds the open cells that share a face with one of `rows`.
simd fn spread(rows: [Row], open: [Row], edit next: [Row]) {
  require open.size == rows.size, next.size == rows.size

  for z in 1..rows.size - 1 {
    for x in 1..2 * middle {
      beside = rows[z][x - 1] | rows[z][x + 1] | rows[z - 1][x] | rows[z + 1][x]
      next[z][x] = open[z][x] & (beside | rows[z][x] <<% 1 | rows[z][x] >> 1)
    }
  }
}

// Whether a body covers any of these cells. Its spot has to be loaded.
pub fn Surroundings.meet(self, creature: Creature, spot: Cell) -> Bool {
  left = spot.x - @target.x + middle
  back = spot.z - @target.z + @rows.size / 2
  feet = spot.y - lowest_level(@target)
  levels = bits_between(feet, feet + creature.height)
  for z in max(back, 0)..min(back + creature.width, @rows.size) {
    for x in max(left, 0)..min(left + creature.width, 2 * middle + 1) {
      if @rows[z][x] & levels != 0 { return true }
    }
  }

  false
}

// Returns a word with those of the bits low..high that it has.
inline fn bits_between(low: Int, high: Int) -> u64 { bits_from(low) & ~bits_from(high) }

inline fn bits_from(low: Int) -> u64 {
  if low >= 64 { 0 } else { u64.max_value() <<% max(low, 0) }
}

// The creature has to be able to stand at the spot.
pub fn touches(
  terrain: Terrain,
  creature: Creature,
  spot: Cell,
  target: Cell,
  reach: ArmReach,
) -> Bool {
  if gap(creature, spot, target) > reach { return false }
  surroundings = Surroundings.of(terrain, target, reach) else return false
  surroundings.meet(creature, spot)
}

// How far a target is from the nearest cell of a body, along x, y and z together.
pub fn gap(creature: Creature, spot: Cell, target: Cell) -> i128 {
  gap_along(spot.x, creature.width, target.x)
    + gap_along(spot.y, creature.height, target.y)
    + gap_along(spot.z, creature.width, target.z)
}

inline fn gap_along(first: i128, length: i128, target: i128) -> i128 {
  max(max(first - target, target - (first + length - 1)), 0)
}
