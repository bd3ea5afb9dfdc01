// Checks a route quickly, against the spots and the headroom that a layer already has. The layer
// only vouches for steps. Any that it can't, because an area is stale or the step is bad, is
// checked against the cells.
import ./area { Area, nowhere }
import ./geometry { Cell, Side, chunk_of, chunk_side, column_of }
import ./layer { Layer }
import ./movement { Fault, fault_at }
import ./terrain { Terrain }

// The layer needn't have been refreshed.
pub fn first_fault(terrain: Terrain, layer: Layer, route: [Cell]) -> Fault? {
  var index = count_good(terrain, layer, route)
  while index < route.size {
    if fault_at(terrain, layer.creature, route, index) is some(reason) {
      return Fault { index, reason }
    }

    index += max(count_good(terrain, layer, route[index..]), 1)
  }

  none
}

// Returns how many spots at the start of a route the layer shows to be good.
simd fn count_good(terrain: Terrain, layer: Layer, route: [Cell]) -> Size {
  start = route.first() else return 0
  var position = terrain.chunks.position(chunk_of(start.x, start.z)) else return 0
  var scout = Scout { position, x: start.x >> 4, z: start.z >> 4 }
  var good = 0, x = start.x, y = start.y, z = start.z, rank = 0, below = y, roof = y
  max_drop = layer.creature.max_drop
  rises = u64(layer.creature.max_jump + max_drop)
  loop {
    // Each pass follows the route through one area. The step to (x, y, z) came from a spot at the
    // level `below`, whose headroom goes up to `roof`.
    scout.go_to(good + lead, layer.areas, route)
    area = layer.areas[position]
    if area.is_stale() { return good }
    room = area.room
    var dx = 0, dz = 0
    loop {
      var tier = room.starts[z & 15] + rank
      if tier >= room.starts[(z & 15) + 1] or room.floor(tier, x & 15) != y {
        rank = room.find(column_of(x, z), y) else return good
        tier = room.starts[z & 15] + rank
      }

      top = room.top(tier, x & 15)
      if max(y, below) > min(top, roof) { return good }
      good += 1
      next = route.get(good) else return good

      // A difference that wraps is far from any that's allowed.
      (dx, dz) = (next.x -% x, next.z -% z)
      if not is_one_step(dx, dz) or u64.wrap(next.y -% y +% max_drop) > rises { return good }
      is_leaving = u64.wrap((x ^ next.x) | (z ^ next.z)) >= chunk_side
      (below, roof, x, y, z) = (y, top, next.x, next.y, next.z)
      if is_leaving { break }
    }

    position = area.nearby[if dz == 0 { Int(dx > 0) } else { 2 + Int(dz > 0) }]
    if position == nowhere { return good }
  }
}

inline fn is_one_step(dx: Int, dz: Int) -> Bool {
  east = u64.wrap(dx +% 1)
  south = u64.wrap(dz +% 1)
  east | south <= 3 and (0x252 >> (east + 4 * south)) & 1 == 1
}

// A long route is mostly waiting for memory, so a scout goes this many spots ahead to ask for what
// the check will read. It looks at one spot in every `stride`, and a wrong guess only costs time.
const lead = 48
const stride = 4

// It has dealt with the route up to `index`, and is in the chunk (x, z).
type Scout { index: Int = 0, position: Int, x: Int, z: Int }

inline fn Scout.go_to(edit self, end: Int, areas: [Area], route: [Cell]) {
  while @index < min(end, route.size) {
    cell = route[@index]
    key = chunk_of(cell.x, cell.z)
    @index += stride
    if key.x != @x { @position = areas[@position].nearby[Int(key.x > @x)] }
    if key.z != @z and @position != nowhere {
      @position = areas[@position].nearby[2 + Int(key.z > @z)]
    }

    if @position == nowhere {
      @index = route.size
      return
    }

    (@x, @z) = (key.x, key.z)
    room = areas[@position].room
    tier = Int(room.starts[cell.z & 15])
    for near in [-2, 0, 2, 4] { room.levels.prefetch(tier + near) }
  }
}
