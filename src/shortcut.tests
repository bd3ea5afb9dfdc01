import /support/creatures { person }
import /support/plots { Plot }
import ./fixtures { flat_terrain, fresh_layer, spot_at }

// A wall at x = 8 runs across a plain, and has a door at one z. It returns the steps of the short
// cut from one side to the other at another z, and how many spots the search visited.
fn search_past_wall(at: Int, door: Int, is_turned: Bool) -> (Int?, Size) {
  var terrain = flat_terrain(Plot(6, 6, first: (-3, -3)), height: 4)
  for z in -48..48 {
    for y in 1..3 {
      _ = terrain.set_solid(turned(Cell(8, y, z), is_turned), z != door)
    }
  }

  layer = fresh_layer(terrain, person)

  // Only the ends and the length of the known route matter.
  known = List.filled(200, turned(Cell(7, 1, at), is_turned)) + [turned(Cell(9, 1, at), is_turned)]
  start = spot_at(terrain, layer, known[0])
  goal = spot_at(terrain, layer, known[200])
  var search = ShortcutSearch.new()
  route = search.find(terrain, layer, start, goal, known)
  (route.map(spots => spots.size - 1), search.trail.visits.size)
}

fn turned(cell: Cell, is_turned: Bool) -> Cell {
  if is_turned { Cell(cell.z, cell.y, cell.x) } else { cell }
}

test "a door that's only just near enough is found, in the first line of a chunk" {
  (at, door) = each((14, -17), (1, 32))
  (steps, _) = search_past_wall(at, door, is_turned: each(false, true))
  expect steps == 64
}

test "a door that's a column too far for a short cut is ruled out without visiting a spot" {
  (at, door) = each((15, -17), (0, 32))
  (steps, visited) = search_past_wall(at, door, is_turned: each(false, true))
  expect steps is none and visited == 0
}
