// Checks a route quickly, by following the moves that a layer already has. The layer only vouches
// for steps. Any that it can't, because a move is unusual or an area is stale or the step is bad,
// is checked against the cells.
import ./area { nowhere }
import ./geometry { Cell, chunk_of, chunk_side, column_of }
import ./layer { Layer }
import ./movement { Fault, fault_at }
import ./moves { level, most_change }
import ./terrain { Terrain }

// The layer needn't have been refreshed.
pub fn first_fault(terrain: Terrain, layer: Layer, route: [Cell]) -> Fault? {
  var index = count_good(terrain, layer, route)
  while index < route.size {
    if fault_at(terrain, layer.creature, route, index) is some(reason) {
      return Fault { index, reason }
    }

    index += max(count_good(terrain, layer, route[index..]), 1)
  }

  none
}

// For dx + 1 + 4 * (dz + 1), where that step's move is in a word. There's none at 16.
const shifts: [u8; 16] = [16, 8, 16, 16, 0, 16, 4, 16, 16, 12, 16, 16, 16, 16, 16, 16]

// Returns how many spots at the start of a route the layer shows to be good.
simd fn count_good(terrain: Terrain, layer: Layer, route: [Cell]) -> Size {
  start = route.first() else return 0
  var position = terrain.chunks.position(chunk_of(start.x, start.z)) else return 0
  var rank = layer.areas[position].room.find(column_of(start.x, start.z), start.y) else return 0
  var good = 0, x = start.x, z = start.z
  loop {
    // Each pass follows the route through one area, from a spot that a move has led to.
    area = layer.areas[position]
    if area.is_stale() { return good }
    var shift = 0
    loop {
      tier = area.room.starts[z & 15] + rank
      if area.room.floor(tier, x & 15) != route[good].y { return good }
      good += 1
      next = route.get(good) else return good

      // A difference that wraps is far from any that's allowed.
      east = u64.wrap(next.x -% x +% 1)
      south = u64.wrap(next.z -% z +% 1)
      if east | south > 3 { return good }
      shift = Int(shifts[east + 4 * south]) & 31
      change = ((Int(area.room.tiers[tier].words[x & 15]) >> shift) & 7) - level
      if change.abs() > most_change { return good }

      rank += change
      is_leaving = u64.wrap((x ^ next.x) | (z ^ next.z)) >= chunk_side
      (x, z) = (next.x, next.z)
      if is_leaving { break }
    }

    if area.nearby[shift / 4] == nowhere { return good }
    position = area.nearby[shift / 4]
  }
}
