// Rules that take a closure or several calls to state. Nothing calls these.
import ./walkers { Cell, ChunkCoordinate, World }

// A claim on a function that takes a closure is proved only for those that the package passes. This
// one can stand for any contents of a chunk.
pub fn load_any_cells(
  edit world: World,
  chunk_x: ChunkCoordinate,
  chunk_z: ChunkCoordinate,
  solid: Set<Cell>,
) {
  claim every cell: Cell {
    if cell.x >> 4 == chunk_x
        and cell.z >> 4 == chunk_z
        and world.is_solid(cell) is some(is_solid) {
      is_solid == solid.has(cell)
    }
  }

  world.load(chunk_x, chunk_z, cell => solid.has(cell))
}
