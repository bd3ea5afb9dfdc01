// Joins a chunk's spots into patches, by the steps that go both ways.
//
// Most such steps are between neighbors in a tier, so masks first cut each tier into runs of those.
// Union-find then joins the runs, and looks at a single step only where that could tell it more.
import masks { bitmask_x16 }
import ./geometry { Column, Side, chunk_side }
import ./lanes { Lane }
import ./movement { Creature }
import ./moves { each_landing }
import ./room { Room }
import ./words { blocked, has_move, level, move_at, move_back, opposite_shift, shift_of, unusual }

// The spots first..=last of a tier. Its key orders first spots by column, and then by rank.
pub data Run { tier: u32, key: u32, first: u8, last: u8 }

// A step that can't be taken back, between two runs. Its key orders steps by their later column,
// then with those along x first, and then from the bottom up.
pub data Ledge { key: u32, from: u32, to: u32, to_column: u8 }

// These masks have a bit for each spot of a tier: those that start a run, and those with a step to
// the east or the south that hasn't been dealt with.
type Cut { first_run: u32, starts: u16, east: u16, south: u16 }

// Its lists are kept from chunk to chunk. A run's parent is never after it.
pub type Patches {
  pub readonly runs: List<Run> = [],
  pub readonly ledges: List<Ledge> = [],
  pub readonly parents: List<u32> = [],
  cuts: List<Cut> = [],
}

pub fn Patches.new() -> Patches { Patches {} }

pub simd fn Patches.find(edit self, room: Room, creature: Creature) {
  @runs.clear()
  @ledges.clear()
  @parents.clear()
  @cuts.clear()
  for z in 0..chunk_side {
    for rank in 0..room.depth(z) { @cut(room, z, rank) }
    for rank in 0..room.depth(z) { @join_back(room, z, rank, creature) }
  }

  for z in 0..chunk_side {
    for rank in 0..room.depth(z) {
      cut = @cuts[room.starts[z] + rank]
      each_bit(cut.east, cut.south, (x, is_south) => {
        @try_step(room, chunk_side * z + x, rank, if is_south { :south } else { :east }, creature)
      })
    }
  }
}

// The spots of a tier whose move to one side is, or isn't, a given one.
inline fn with_move(room: Room, tier: Int, side: Side, move: u16) -> u16 {
  bitmask_x16(x => has_move(room.words[tier][x], side, move))
}

// Visits the set bits of two masks, in one loop.
inline fn each_bit(first: u16, second: u16, visit: fn(Lane, Bool)) {
  var bits = u32(first) | u32(second) << chunk_side
  while bits != 0 {
    bit = bits.trailing_zeros()
    visit(bit % chunk_side, bit >= chunk_side)
    bits &= bits - 1
  }
}

inline fn Patches.cut(edit self, room: Room, z: Lane, rank: Int) {
  tier = room.starts[z] + rank
  tops = room.spans(tier).tops
  spots = bitmask_x16(x => tops[x] != 0)
  joined = with_move(room, tier, :west, level) & with_move(room, tier, :east, level) <<% 1
  var starts = spots & ~joined, ends = spots & ~(joined >> 1)
  @cuts.push(Cut {
    first_run: u32(@runs.size),
    starts,
    east: ~with_move(room, tier, :east, blocked) & ends & 0x7fff,
    south: if z < chunk_side - 1 { ~with_move(room, tier, :south, blocked) } else { 0 },
  })

  while starts != 0 {
    first = starts.trailing_zeros()
    key = u32((chunk_side * z + first) << 16 | rank)
    @parents.push(u32(@runs.size))
    @runs.push(Run { tier: u32(tier), key, first: u8(first), last: u8(ends.trailing_zeros()) })
    starts &= starts - 1
    ends &= ends -% 1
  }
}

// Deals with a tier's steps to the west and the north, and with those that undo them.
inline fn Patches.join_back(edit self, room: Room, z: Lane, rank: Int, creature: Creature) {
  tier = room.starts[z] + rank
  starts = @cuts[tier].starts
  west = ~with_move(room, tier, :west, blocked) & starts & 0xfffe
  north_start = if z > 0 { Int(room.starts[z - 1]) } else { 0 }
  var north = if z > 0 { ~with_move(room, tier, :north, blocked) } else { u16(0) }

  // Where two runs lie side by side, the first step between them is enough.
  if north_start + rank < room.starts[z] {
    edit behind = @cuts[north_start + rank]
    both_ways =
      with_move(room, tier, :north, level) & with_move(room, north_start + rank, :south, level)
    north &= ~(both_ways & both_ways <<% 1 & ~starts & ~behind.starts)
    behind.south &= ~both_ways
  }

  each_bit(west, north, (x, is_north) => {
    shift = shift_of(if is_north { :north } else { :west })
    move = move_at(room.words[tier][x], shift)
    next_x = x - 1 + Int(is_north)
    next = (if is_north { north_start + rank } else { tier }) + move - level
    if move != unusual
        and move_at(room.words[next][next_x], opposite_shift(shift)) == move_back(move) {
      @join(@run_at(tier, x), @run_at(next, next_x))
      bit = u32(1) << (next_x + chunk_side * Int(is_north))
      @cuts[next].east &= ~u16.wrap(bit)
      @cuts[next].south &= ~u16(bit >> chunk_side)
    } else {
      @try_step(room, chunk_side * z + x, rank, if is_north { :north } else { :west }, creature)
    }
  })
}

// Deals with any step inside the chunk, by looking at its levels.
fn Patches.try_step(
  edit self,
  room: Room,
  column: Column,
  rank: Int,
  side: Side,
  creature: Creature,
) {
  next_column = column + side.dx + chunk_side * side.dz
  tier = room.tier_of(column, rank)
  floor = room.floor(tier, column % chunk_side)
  from = @run_at(tier, column % chunk_side)
  each_landing(room, room, column, rank, side, creature, landing => {
    next = room.tier_of(next_column, landing)
    next_floor = room.floor(next, next_column % chunk_side)
    to = @run_at(next, next_column % chunk_side)
    if creature.can_rise(floor - next_floor) {
      @join(from, to)
    } else {
      key = u32(max(column, next_column) << 18 | side.dz.abs() << 17 | (floor + next_floor))
      @ledges.push(Ledge { key, from, to, to_column: u8(next_column) })
    }
  })
}

inline fn Patches.run_at(self, tier: Int, x: Lane) -> u32 {
  cut = @cuts[tier]
  cut.first_run + u32((cut.starts <<% (chunk_side - 1 - x)).count_ones()) - 1
}

inline fn Patches.join(edit self, a: u32, b: u32) {
  root_a = @root_of(a)
  root_b = @root_of(b)
  root = min(root_a, root_b)
  @parents[max(root_a, root_b)] = root
  @parents[a] = root
  @parents[b] = root
}

// Two hops are nearly always enough, so it takes those without a test.
inline fn Patches.root_of(edit self, run: u32) -> u32 {
  var at = @parents[@parents[run]]
  while @parents[at] != at {
    @parents[at] = @parents[@parents[at]]
    at = @parents[at]
  }

  at
}
