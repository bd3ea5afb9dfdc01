// Cuts the corners of a route.
part proofs/corners

import ./geometry { Cell }
import ./movement { Creature, has_room_at_sides, is_diagonal }
import ./rules { are_good, are_taken_from, is_fully_cut, is_left_out, kept_spots }
import ./terrain { Terrain }

pub fn cut(terrain: Terrain, creature: Creature, route: [Cell]) -> List<Cell> {
  proved require are_good(terrain, creature, route, 0, route.size)
  claim result == kept_spots(terrain, creature, route, route.size)
  claim result.first() == route.first() and result.last() == route.last()
  claim are_taken_from(result, route, route.size)
  claim are_good(terrain, creature, result, 0, result.size)
  claim is_fully_cut(terrain, creature, result)
  claim if is_fully_cut(terrain, creature, route) { result == route }

  var spots = List<Cell>(), index = 0
  spots.reserve_exact(route.size)
  while index < route.size {
    invariant 0 <= index <= route.size and not is_left_out(terrain, creature, route, index)
    invariant spots == kept_spots(terrain, creature, route, index)
    invariant are_taken_from(spots, route, index)

    // The spots so far are a good route with nothing left to cut, and the next one keeps them so.
    invariant are_good(terrain, creature, spots, 0, spots.size)
      and is_fully_cut(terrain, creature, spots)
      and leads_to(terrain, creature, spots, route, index)

    spec before = spots
    spots.push(route[index])
    proof stays_good_and_cut(terrain, creature, before, route, index)
    index += if can_cut(terrain, creature, route, index) { 2 } else { 1 }
  }

  spots
}

// Whether a corner begins at a spot of a good route, and there's room to cut it. Two steps can only
// add up to a diagonal one if one is along x and the other along z.
inline fn can_cut(terrain: Terrain, creature: Creature, route: [Cell], index: Size) -> Bool {
  claim if are_good(terrain, creature, route, 0, route.size) {
    result == rules.can_cut(terrain, creature, route, index)
  }

  from = route[index]
  to = route.get(index + 2) else return false
  is_diagonal(from, to)
    and route[index + 1].y == from.y
    and has_room_at_sides(terrain, creature, from, to)
}
