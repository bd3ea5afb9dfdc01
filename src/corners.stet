// Cuts the corners of a route.
import ./geometry { Cell }
import ./movement { Creature, has_room_at_sides, is_diagonal }
import ./terrain { Terrain }

// The route has to be good.
pub fn cut(terrain: Terrain, creature: Creature, route: [Cell]) -> List<Cell> {
  var spots = List<Cell>(), index = 0
  spots.reserve_exact(route.size)
  while index < route.size {
    spots.push(route[index])
    index += if can_cut(terrain, creature, route, index) { 2 } else { 1 }
  }

  spots
}

// Whether a corner begins at a spot of a good route, and there's room to cut it. Two steps can only
// add up to a diagonal one if one is along x and the other along z.
inline fn can_cut(terrain: Terrain, creature: Creature, route: [Cell], index: Size) -> Bool {
  from = route[index]
  to = route.get(index + 2) else return false
  is_diagonal(from, to)
    and route[index + 1].y == from.y
    and has_room_at_sides(terrain, creature, from, to)
}
