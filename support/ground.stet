// Worlds of flat ground.
import walkers { Cell, Extent, Slab, World }
import ./plots { Plot }

// A chunk in which only the lowest `depth` levels are solid.
pub fn flat_chunk(height: Extent, depth: Int = 1) -> List<Slab> {
  var slabs = List.filled(height.ceil_div(64), [u64(0); 256])
  slabs[0].fill((u64(1) << depth) - 1)
  slabs
}

pub fn flat_ground(plot: Plot, height: Extent, depth: Int = 1) -> World {
  var world = World(height)
  slabs = flat_chunk(height, depth)
  for (x, z) in plot.chunks() { world.load_packed(x, z, slabs) }
  world
}

// Level 0 is solid, and so is whatever is built on it. This asks about every cell, so it's for
// small worlds.
pub fn ground_with(plot: Plot, height: Extent, is_built: fn(Cell) -> Bool) -> World {
  var world = World(height)
  for (x, z) in plot.chunks() { world.load(x, z, cell => cell.y == 0 or is_built(cell)) }
  world
}

// Builds a wall along z, which fills levels 1 and 2.
pub fn add_wall(edit world: World, x: Int, first_z: Int, last_z: Int) {
  for z in first_z..=last_z {
    for y in 1..=2 { world.set_solid(Cell(x, y, z), true) }
  }
}

// The walls of a maze in the chunks (0, -2) to (0, 0). The short way from (0, 8) to (14, 8) crosses
// all three, and has exactly 64 steps.
pub fn is_maze_wall(x: Int, z: Int) -> Bool {
  z == 0 and 1 <= x <= 13
    or x == 8 and -16 <= z <= -1
    or x is (1 | 5 | 9 | 13) and 0 <= z <= 14
    or x is (3 | 7 | 11) and 2 <= z <= 15
}
