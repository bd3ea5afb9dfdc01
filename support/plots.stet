// Rectangles of the map, for the tests, the scripts and the benchmarks to fill with chunks and to
// pick spots in.
import random { Rng }
import walkers { Cell, Creature, World }

// The columns low_x..=high_x by low_z..=high_z.
pub data Plot { low_x: Int, high_x: Int, low_z: Int, high_z: Int }

// Whole chunks, `across` of them along x and `along` of them along z, from the chunk `first` on.
pub fn Plot.new(across: Int, along: Int, first: (Int, Int) = (0, 0)) -> Plot {
  (low_x, low_z) = (16 * first.0, 16 * first.1)
  Plot { low_x, high_x: low_x + 16 * across - 1, low_z, high_z: low_z + 16 * along - 1 }
}

// The columns that are at most some way from a cell's, along each of x and z.
pub fn Plot.around(center: Cell, columns: Int) -> Plot {
  Plot {
    low_x: center.x - columns,
    high_x: center.x + columns,
    low_z: center.z - columns,
    high_z: center.z + columns,
  }
}

pub fn Plot.overlap(self, other: Plot) -> Plot {
  Plot {
    low_x: max(@low_x, other.low_x),
    high_x: min(@high_x, other.high_x),
    low_z: max(@low_z, other.low_z),
    high_z: min(@high_z, other.high_z),
  }
}

// Lists the chunks that it lies in, as x and z.
pub fn Plot.chunks(self) -> List<(Int, Int)> {
  var all = List<(Int, Int)>()
  for x in @low_x.floor_div(16)..=@high_x.floor_div(16) {
    for z in @low_z.floor_div(16)..=@high_z.floor_div(16) { all.push((x, z)) }
  }

  all
}

// Picks a column, and then one of its spots, on the surface or in a tunnel. It returns none if that
// column has none.
pub fn Plot.try_spot(self, edit world: World, creature: Creature, edit rng: Rng) -> Cell? {
  x = rng.between(@low_x, @high_x)
  z = rng.between(@low_z, @high_z)
  rng.choice(world.spots_in_column(creature, x, z))
}

// Tries until it finds one, so the creature has to have room somewhere in the plot.
pub fn Plot.any_spot(self, edit world: World, creature: Creature, edit rng: Rng) -> Cell {
  loop {
    if @try_spot(edit world, creature, edit rng) is some(spot) { return spot }
  }
}
