import /support/creatures { person }
import /support/plots { Plot }
import ./fixtures { flat_terrain, fresh_layer, spot_at }

// Searches a plain of 1,600 chunks, with some pillars that are too high to climb. It returns where
// its destination is, and how many groups the search looked at.
fn pursue(from: Cell, pillars: [Cell], cells: [Cell], limit: Int? = none) -> (Cell, Size) {
  var terrain = flat_terrain(Plot(40, 40), height: 12)
  for top in pillars {
    for y in 1..top.y { _ = terrain.set_solid(Cell { ..top, y }, true) }
  }

  layer = fresh_layer(terrain, person)
  var pursuit = Pursuit.new()
  start = spot_at(terrain, layer, from)
  destination = pursuit.find(terrain, layer, Targets(cells, reach: 3), start, limit)
  (layer.cell_of(terrain, destination.goal), pursuit.corridors.marks.count(mark => mark != 0))
}

const middle = Cell(300, 1, 300)

test "a target on a pillar is given up without searching the world" {
  top = Cell(320, 8, 300)
  (end, reached) = pursue(middle, [top], [top])
  expect end == Cell(319, 1, 300) and reached < 60
}

test "a hundred targets on pillars are given up without searching the world" {
  tops = List.filled_by(100, n => Cell(280 + 5 * (n % 10), 8 + Int(n != 99), 280 + 5 * (n / 10)))
  (end, reached) = pursue(Cell(302, 1, 302), tops, tops)
  expect (end.x - 325).abs() + (end.z - 325).abs() == 1 and reached < 400
}

test "a target that's far outside the world is given up without searching all of it" {
  (end, reached) = pursue(middle, [], [Cell(Int.max_value(), 1, 100)])
  expect end == Cell(639, 1, 100) and reached < 600
}

test "a pursuit with a limit stays near the start" {
  (end, reached) = pursue(middle, [], [Cell(600, 1, 300)], limit: 20)
  expect end == Cell(335, 1, 300) and reached < 30
}
