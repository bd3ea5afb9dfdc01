// Runs the largest sizes that the types allow.
import walkers { Cell, Creature, World }
import /support/creatures { flea, mouse }
import /support/ground { flat_chunk, flat_ground, is_maze_wall }
import /support/plots { Plot }

const most = 0xffff

fn main() {
  climb_the_tallest_tower()
  stand_the_largest_creatures()
  walk_past_the_tallest_towers()
  cut_past_the_tallest_towers()
  approach_a_million_targets()
  cut_a_million_corners()
}

// Every other level is a floor, and neighboring columns take turns, so the chunk has as many spots
// as one can. A flea has no headroom for a jump there, so each spot is a group of its own.
fn climb_the_tallest_tower() {
  var slab = [u64(0); 256]
  for column in 0..256 {
    slab[column] = u64(0x5555_5555_5555_5555) << ((column + column / 16) % 2)
  }

  var slabs = List.filled(1024, slab), world = World(most)
  for edit word in slabs[1023] { word &= u64.max_value() >> 1 }
  world.load_packed(0, 0, slabs)

  bottom = Cell(0, 1, 0)
  top = Cell(1, most - 1, 0)
  if world.can_reach(flea, bottom, top) { panic("the flea got out of its cell") }

  // From the bottom of a shaft, it can jump to any floor.
  for y in 1..most { world.set_solid(Cell(0, y, 0), false) }
  if world.route(flea, bottom, top) != [bottom, top] { panic("the flea didn't jump") }
  if world.route(flea, top, bottom) != [top, bottom] { panic("the flea didn't drop") }
  for limit in [none, some(64)] {
    if world.approach(flea, bottom, [top], reach: 0, limit: limit).route != [bottom, top] {
      panic("the flea didn't jump to its target")
    }
  }

  over_the_top = Cell(1, Int.max_value(), 0)
  if world.approach(flea, bottom, [over_the_top], reach: 16).route != [bottom, top] {
    panic("the flea didn't get as high as it could")
  }
}

fn stand_the_largest_creatures() {
  var world = flat_ground(Plot(2, 2), height: most)
  giant = Creature { width: 30, height: most - 1, max_jump: 0, max_drop: 0 }
  cells = copy world
  route = world.route(giant, Cell(0, 1, 0), Cell(2, 1, 2))
  if route.size != 5 or [world, cells].any(each => each.first_fault(giant, route) is not none) {
    panic("the giant is stuck")
  }

  slant = [route[0], Cell(1, 1, 1), route[4]]
  if world.cut_corners(giant, route) != slant or world.first_fault(giant, slant) is not none {
    panic("the giant didn't go straight there")
  }

  corner = Cell(31, most - 1, 31)
  approach = world.approach(giant, route[0], [Cell(-1, 1, -9), corner], reach: 1)
  if approach.route.size != 4 or approach.outcome is :falls_short or approach.target != 1 {
    panic("the giant didn't reach for the far corner")
  }

  widest = Creature { ..giant, width: most }
  if world.can_reach(widest, route[0], route[0]) { panic("the widest creature found room") }
  world.set_solid(Cell(31, most - 1, 31), true)
  if world.prepare(widest) != 4 {
    panic("the widest creature could cover that cell from any chunk")
  }

  if world.can_reach(giant, route[0], route[4]) { panic("the giant's head went through a block") }
}

// Each chunk is flat, apart from one column with as many floors as can be. If every column on the
// way were that deep, there would be more than 2^32 spots.
fn walk_past_the_tallest_towers() {
  var slabs = flat_chunk(height: most), world = World(most)
  for edit slab in slabs { slab[255] = 0x5555_5555_5555_5555 }
  slabs[1023][255] >>= 2
  chunks = 513
  for x in 0..chunks { world.load_packed(x, 0, slabs) }

  route = world.route(flea, Cell(0, 1, 0), Cell(16 * chunks - 1, 1, 0))
  if route != List.filled_by(16 * chunks, x => Cell(x, 1, 0)) { panic("the flea went astray") }
}

// The short way out of a maze crosses three such chunks, which is more than the board holds. The
// flea can jump to every floor of their towers, and the walls go all the way up.
fn cut_past_the_tallest_towers() {
  var world = World(most)
  for chunk_z in -2..=0 {
    var slab = [u64(0); 256]
    slab[0] = 0x5555_5555_5555_5555
    for column in 0..256 {
      if is_maze_wall(column % 16, 16 * chunk_z + column / 16) { slab[column] = u64.max_value() }
    }

    var slabs = List.filled(1024, slab)
    for edit word in slabs[0] { word |= 1 }
    for edit word in slabs[1023] { word &= u64.max_value() >> 1 }
    world.load_packed(0, chunk_z, slabs)
  }

  route = world.route(flea, Cell(0, 1, 8), Cell(14, 1, 8))
  if route.size - 1 != 64 { panic("the flea took the long way") }
}

// Every cell of a buried block is a target, and so within the longest reach of the ground over it.
fn approach_a_million_targets() {
  var world = flat_ground(Plot(20, 20), height: 64, depth: 32)
  from = Cell(0, 32, 0)
  targets =
    List.filled_by(256 * 256 * 16, n => Cell(60 + n % 256, 15 + n / 65536, 60 + n / 256 % 256))
  buried = world.approach(mouse, from, targets, reach: 16)
  if buried.outcome is :arrives or buried.route.last() != Cell(60, 32, 60) {
    panic("the mouse didn't stop over the nearest target")
  }

  limited = world.approach(mouse, from, targets, reach: 16, limit: 64)
  if limited.route.size != 65 or targets[limited.target].y != 30 {
    panic("the mouse stopped short")
  }

  world.set_solid(Cell(300, 31, 300), false)
  dug = world.approach(mouse, from, targets, reach: 16)
  if dug.outcome is :falls_short or targets[dug.target] != Cell(300, 30, 300) {
    panic("the mouse didn't find the hole")
  }
}

// The route goes round and round the point where the four furthest chunks meet.
fn cut_a_million_corners() {
  last = (1 << 31) - 1
  var world = flat_ground(Plot(2, 2, first: (last - 1, last - 1)), height: 8)
  snail = Creature { ..mouse, max_jump: 0, max_drop: 0 }
  route =
    List.filled_by(2_000_001, n => Cell(16 * last - (n + 1) / 2 % 2, 1, 16 * last - n / 2 % 2))
  for is_prepared in [false, true] {
    if is_prepared { world.prepare(snail) }
    cut = world.cut_corners(snail, route)
    if cut != List.filled_by(1_000_001, n => route[2 * n]) { panic("the snail missed a corner") }
    if world.first_fault(snail, cut) is not none { panic("the snail's cut route has a fault") }
  }
}
