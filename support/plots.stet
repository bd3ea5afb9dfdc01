// Rectangles of the map, for the tests, the scripts and the benchmarks to fill with chunks.

// The columns low_x..=high_x by low_z..=high_z.
pub data Plot { low_x: Int, high_x: Int, low_z: Int, high_z: Int }

// Whole chunks, `across` of them along x and `along` of them along z, from the chunk `first` on.
pub fn Plot.new(across: Int, along: Int, first: (Int, Int) = (0, 0)) -> Plot {
  (low_x, low_z) = (16 * first.0, 16 * first.1)
  Plot { low_x, high_x: low_x + 16 * across - 1, low_z, high_z: low_z + 16 * along - 1 }
}

// Lists the chunks that it lies in, as x and z.
pub fn Plot.chunks(self) -> List<(Int, Int)> {
  var all = List<(Int, Int)>()
  for x in @low_x.floor_div(16)..=@high_x.floor_div(16) {
    for z in @low_z.floor_div(16)..=@high_z.floor_div(16) { all.push((x, z)) }
  }

  all
}
