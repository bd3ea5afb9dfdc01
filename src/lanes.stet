// A chunk is worked on a line at a time. A line is the 16 columns with one z, and a number for each
// of them fits in one vector.
import masks { bitmask_x16 }
import ./geometry { chunk_side }

// A column's x within its chunk, or a line's z.
pub type Lane = Int where 0 <= it < chunk_side

pub type Lanes = [u16; chunk_side]

pub const zeros = [u16(0); chunk_side]

pub inline fn lanes(value: fn(Lane) -> u16) -> Lanes {
  var all = [u16(0); chunk_side]
  for x in 0..chunk_side { all[x] = value(x) }
  all
}

// Gives each lane the value of the next one. The last takes the first of `beyond`.
pub inline fn from_east(line: Lanes, beyond: Lanes) -> Lanes {
  lanes(x => if x + 1 < chunk_side { line[x + 1] } else { beyond[0] })
}

// Gives each lane the value of the one before. The first takes 0.
pub inline fn from_west(line: Lanes) -> Lanes {
  lanes(x => if x > 0 { line[x - 1] } else { 0 })
}

pub inline fn is_zero(line: Lanes) -> Bool {
  claim result == every x in 0..chunk_side { line[x] == 0 }

  bitmask_x16(x => line[x] == 0) == 0xffff
}
