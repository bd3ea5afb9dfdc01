// Checks a route quickly, against the spots and the headroom that a layer already has. The layer
// only vouches for steps. Any that it can't, because an area is stale or the step is bad, is
// checked against the cells.
import ./area { Area }
import ./geometry { Cell, ChunkKey, Side, chunk_of, chunk_side }
import ./layer { Layer }
import ./movement { Creature, Fault, fault_at }
import ./room { Room }
import ./tables { tabulate }
import ./terrain { Neighbors, Terrain, nowhere }

// The layer needn't have been refreshed.
pub fn first_fault(terrain: Terrain, layer: Layer, route: [Cell]) -> Fault? {
  layer.traces.check_doubtful(route, (start, end) => {
    fault = try check(terrain, layer, route[start..end])
    Fault { ..fault, index: start + fault.index }
  })
}

fn check(terrain: Terrain, layer: Layer, route: [Cell]) -> Fault? {
  var index = count_good(terrain, layer, route)
  while index < route.size {
    if fault_at(terrain, layer.creature, route, index) is some(reason) {
      return Fault { index, reason }
    }

    index += max(count_good(terrain, layer, route[index..]), 1)
  }

  none
}

// Returns how many spots at the start of a route the layer shows to be good.
simd fn count_good(terrain: Terrain, layer: Layer, route: [Cell]) -> Size {
  start = route.first() else return 0
  var key = chunk_of(start.x, start.z)
  var position = terrain.chunks.position(key) else return 0
  var scout = Scout { position, key }

  // The start has no step before it. No floor is under level 1, so a start that is won't pass.
  var walk = Walk { good: 0, level: max(start.y, 1), top: start.y }
  loop {
    area = layer.areas[position]
    if area.is_stale() { return walk.good }
    scout.keep_ahead(walk.good, terrain.neighbors, layer.areas, route)
    corner = key.cell(0, 0)
    before = walk.good
    walk = walk.through(area.room, corner, layer.creature, route)
    if walk.good == before { return walk.good }
    next = route.get(walk.good) else return walk.good
    side = side_between(route[walk.good - 1], next) else return walk.good
    key = key.beside(side)
    position = terrain.neighbors[position][Int(side)]
    if position == nowhere { return walk.good }
  }
}

// Returns none unless the second cell's column is next to the first's, which has to be loaded.
inline fn side_between(from: Cell, to: Cell) -> Side? {
  // A difference that wraps is far from any that's allowed.
  east = u64.wrap(to.x -% from.x +% 1)
  south = u64.wrap(to.z -% from.z +% 1)
  if east | south > 3 { none } else { sides[east + 4 * south] }
}

const sides: [Side?; 16] =
  tabulate(index => Side.all.first_where(side => side.dx + 4 * side.dz + 5 == index))

// The first `good` spots of a route are good. The last of them is at `level`, with room up to
// `top`.
type Walk { good: Size, level: Int, top: Int }

// Goes on while the route is good and stays in one chunk, whose low corner is given. The next
// spot's column has to be beside the last one's.
fn Walk.through(self, room: Room, corner: Cell, creature: Creature, route: [Cell]) -> Walk {
  var good = @good, level = @level, roof = @top
  rises = u64(creature.max_jump + creature.max_drop)

  // Columns are numbered in lines of 17, so that only those side by side differ by 1 or 17. The
  // first spot's column passes.
  var last = (route[good].x & 15) + 17 * (route[good].z & 15) + 1
  while good < route.size {
    // A difference that wraps is far from any that's allowed.
    spot = route[good]
    x = spot.x -% corner.x
    z = spot.z -% corner.z
    if u64.wrap(x | z) >= chunk_side { break }
    column = (x & 15) + 17 * (z & 15)
    if (column - last).abs() | 16 != 17 { break }
    if u64.wrap(spot.y -% level +% creature.max_drop) > rises { break }
    top = room.top_over(x & 15, z & 15, spot.y)
    if max(spot.y, level) > min(top, roof) { break }
    (good, level, roof, last) = (good + 1, spot.y, top, column)
  }

  Walk { good, level, top: roof }
}

// A long route is mostly waiting for memory, so a scout goes ahead to ask for what the check will
// read. It looks at one spot in every `stride`, and a wrong guess only costs time.
const least_lead = 24
const most_lead = 80
const stride = 4

// It has dealt with the route up to `index`, and has asked for the area of the chunk that it's in.
type Scout { index: Int = 0, position: Int, key: ChunkKey }

// It takes one chunk at a time if it can, so that each area has time to arrive.
inline fn Scout.keep_ahead(
  edit self,
  checked: Size,
  neighbors: [Neighbors],
  areas: [Area],
  route: [Cell],
) {
  var lead = most_lead
  while @index < min(checked + lead, route.size) {
    @cross_chunk(neighbors, areas, route)
    lead = least_lead
  }
}

inline fn Scout.cross_chunk(edit self, neighbors: [Neighbors], areas: [Area], route: [Cell]) {
  room = areas[@position].room
  back = chunk_side * @key.z
  var low = route[max(@index - stride, 0)].z, high = low
  while route.get(@index) is some(cell) {
    (low, high) = (min(low, cell.z), max(high, cell.z))
    key = chunk_of(cell.x, cell.z)
    if (key.x ^ @key.x) | (key.z ^ @key.z) != 0 {
      side = Side.all[if key.x != @key.x { Int(key.x > @key.x) } else { 2 + Int(key.z > @key.z) }]
      @key = @key.beside(side)
      @position = neighbors[@position][Int(side)]
      areas.prefetch(@position)
      if @position == nowhere { @index = route.size }
      break
    }

    @index += stride
  }

  first = Int(room.starts[low.clamp(back, back + chunk_side - 1) - back])
  end = Int(room.starts[high.clamp(back, back + chunk_side - 1) - back + 1])
  room.prefetch_levels(first, end)
}
