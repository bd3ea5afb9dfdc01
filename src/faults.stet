// Checks a route quickly, against the spots and the headroom that a layer already has. The layer
// only vouches for steps. Any that it can't, because an area is stale or the step is bad, is
// checked against the cells.
import ./area { Area }
import ./geometry { Cell, ChunkKey, Side, chunk_of, chunk_side }
import ./layer { Layer, fresh_line_is_true }
import ./movement { Creature, Fault, fault_at, has_room_at_sides, is_diagonal }
import ./room { Room }
import ./rules {
  are_diagonal, are_good, are_side_by_side, can_get_to, can_stand, can_step, has_clear_sides,
  is_clear, is_first_fault, is_in_reach,
}
import ./spans { is_true_line, line_has_standing_room }
import ./tables { tabulate }
import ./terrain { Neighbors, Terrain, neighbor_is_beside, nowhere }
import ./traces { end_of, vouched_is_good }

// The layer needn't have been refreshed.
pub fn first_fault(terrain: Terrain, layer: Layer, route: [Cell]) -> Fault? {
  spec creature = layer.creature

  proved require layer.is_true_to(terrain)
  claim is_first_fault(terrain, creature, route, result)

  parts = layer.traces.doubts(route)
  prove every index in 0..route.size {
    if layer.traces.vouch_for(route, index) { can_get_to(terrain, creature, route, index) }
  } by {
    vouched_is_good(layer.traces, terrain, creature, route, index)
  }

  for number, part in parts {
    invariant are_good(terrain, creature, route, 0, end_of(parts, number))

    proof part_is_alike(terrain, creature, route, part.start, part.end)
    if check(terrain, layer, route[part.start..part.end]) is some(fault) {
      return Fault { ..fault, index: part.start + fault.index }
    }
  }

  none
}

// Checks what a search has found, which mustn't have a diagonal step.
pub fn is_good_along_axes(terrain: Terrain, layer: Layer, route: [Cell]) -> Bool {
  proved require layer.is_true_to(terrain)
  claim if result { rules.is_good_along_axes(terrain, layer.creature, route) }

  for index in 1..route.size {
    if route[index].x != route[index - 1].x and route[index].z != route[index - 1].z {
      return false
    }
  }

  first_fault(terrain, layer, route) is none
}

fn check(terrain: Terrain, layer: Layer, route: [Cell]) -> Fault? {
  claim if layer.is_true_to(terrain) { is_first_fault(terrain, layer.creature, route, result) }

  var index = count_good(terrain, layer, route)
  while index < route.size {
    invariant if layer.is_true_to(terrain) {
      index <= route.size and are_good(terrain, layer.creature, route, 0, index)
    }

    if fault_at(terrain, layer.creature, route, index) is some(reason) {
      return Fault { index, reason }
    }

    proof part_is_alike(terrain, layer.creature, route, index, route.size)
    index += max(count_good(terrain, layer, route[index..]), 1)
  }

  none
}

// After its first spot, a part of a route is good just where the whole is.
proof fn part_is_alike(terrain: Terrain, creature: Creature, route: [Cell], start: Int, end: Int) {
  require 0 <= start <= end <= route.size
  claim every index in start + 1..end {
    can_get_to(terrain, creature, route, index)
      == can_get_to(terrain, creature, route[start..end], index - start)
  }

  claim start == end
    or can_get_to(terrain, creature, route[start..end], 0)
      == (can_get_to(terrain, creature, route, start)
        or start > 0 and can_stand(terrain, creature, route[start]))
}

// Returns how many spots at the start of a route the layer shows to be good. The sides of a
// diagonal step needn't be spots, so those are read from the cells.
simd fn count_good(terrain: Terrain, layer: Layer, route: [Cell]) -> Size {
  claim result <= route.size
  claim if layer.is_true_to(terrain) { are_good(terrain, layer.creature, route, 0, result) }

  start = route.first() else return 0
  var key = chunk_of(start.x, start.z)
  var position = terrain.chunks.position(key) else return 0
  var scout = Scout { position, key }

  // The start has no step before it. No floor is under level 1, so a start that is won't pass.
  var checked = Checked { good: 0, level: max(start.y, 1), top: start.y }
  loop {
    invariant checked.good < route.size
      and 0 <= position < terrain.chunks.size
      and terrain.chunks.key_at(position) == key
    invariant if layer.is_true_to(terrain) {
      checked.is_true(terrain, layer.creature, route)
        and checked.can_cross_to_next(terrain, layer.creature, route)
    }

    area = layer.areas[position]
    if area.is_stale() { return checked.good }
    prove if layer.is_true_to(terrain) {
      is_true_room(area.room, terrain, layer.creature, key)
    } by {
      prove every z in 0..chunk_side {
        is_true_line(terrain, layer.creature, key, z, area.room.line(z))
      }
    }

    scout.keep_ahead(checked.good, terrain.neighbors, layer.areas, route)
    before = checked.good
    checked = checked.through(area.room, key, layer.creature, route, proof_only(terrain))
    if checked.good == before { return checked.good }
    next = route.get(checked.good) else return checked.good
    last = route[checked.good - 1]
    if side_between(last, next) is some(side) {
      proof neighbor_is_beside(terrain, position, side)
      key = key.beside(side)
      position = terrain.neighbors[position][Int(side)]
      if position == nowhere { return checked.good }
    } else if is_diagonal(last, next) and has_room_at_sides(terrain, layer.creature, last, next) {
      key = chunk_of(next.x, next.z)
      position = terrain.chunks.position(key) else return checked.good
    } else {
      return checked.good
    }
  }
}

// Returns none unless the second cell's column is next to the first's, which has to be loaded.
inline fn side_between(from: Cell, to: Cell) -> Side? {
  claim if result is some(side) and chunk_of(from.x, from.z).is_in_range() {
    to.x == from.x + side.dx and to.z == from.z + side.dz
  }

  // A difference that wraps is far from any that's allowed.
  east = u64.wrap(to.x -% from.x +% 1)
  south = u64.wrap(to.z -% from.z +% 1)
  if east | south > 3 { none } else { sides[east + 4 * south] }
}

const sides: [Side?; 16] =
  tabulate(index => Side.all.first_where(side => side.dx + 4 * side.dz + 5 == index))

// How far a check has got. The first `good` spots of a route are good, and the last of them is at
// `level`, with room up to `top`.
type Checked { good: Size, level: Int, top: Int }

spec fn Checked.is_true(self, terrain: Terrain, creature: Creature, route: [Cell]) -> Bool {
  @good <= route.size
    and 0 < route.size
    and are_good(terrain, creature, route, 0, @good)
    and 0 < @level
    and if @good == 0 {
      true
    } else {
      last = route[@good - 1]
      @level == last.y and @level < terrain.height and is_clear(terrain, creature, last, @top)
    }
}

// Whether the next spot is beside the last, or is a diagonal step that only its own room or floor
// could spoil.
spec fn Checked.can_cross_to_next(
  self,
  terrain: Terrain,
  creature: Creature,
  route: [Cell],
) -> Bool {
  if not 0 < @good < route.size { return true }
  last = route[@good - 1]
  next = route[@good]
  are_side_by_side(last, next)
    or are_diagonal(last, next)
      and (not can_stand(terrain, creature, next) or has_clear_sides(terrain, creature, last, next))
}

spec fn is_true_room(room: Room, terrain: Terrain, creature: Creature, key: ChunkKey) -> Bool {
  opaque

  every z in 0..chunk_side { is_true_line(terrain, creature, key, z, room.line(z)) }
}

// Goes on while the route is good, stays in one chunk and has no diagonal step. The next spot's
// column has to be beside the last one's, or diagonal to it with room at the sides.
fn Checked.through(
  self,
  room: Room,
  key: ChunkKey,
  creature: Creature,
  route: [Cell],
  terrain: ProofOnly<Terrain>,
) -> Checked {
  spec is_ready = is_true_room(room, terrain, creature, key)
    and @is_true(terrain, creature, route)
    and @can_cross_to_next(terrain, creature, route)

  proved require key.is_in_range(), @good < route.size
  claim @good <= result.good <= route.size
  claim result.good == @good or chunk_of(route[result.good - 1].x, route[result.good - 1].z) == key
  claim if is_ready { result.is_true(terrain, creature, route) }

  corner = key.cell(0, 0)
  var good = @good, level = @level, roof = @top
  rises = u64(creature.max_jump + creature.max_drop)

  // Columns are numbered in lines of 17, so that only those side by side differ by 1 or 17. The
  // first spot's column passes.
  var last = (route[good].x & 15) + 17 * (route[good].z & 15) + 1
  while good < route.size {
    invariant @good <= good <= route.size
    invariant good == @good
      or chunk_of(route[good - 1].x, route[good - 1].z) == key
        and last == (route[good - 1].x & 15) + 17 * (route[good - 1].z & 15)
    invariant if is_ready {
      Checked { good, level, top: roof }.is_true(terrain, creature, route)
    }

    // A difference that wraps is far from any that's allowed.
    spot = route[good]
    x = spot.x -% corner.x
    z = spot.z -% corner.z
    if u64.wrap(x | z) >= chunk_side { break }
    prove spot.x == corner.x + (x & 15) and spot.z == corner.z + (z & 15)
    column = (x & 15) + 17 * (z & 15)
    if (column - last).abs() | 16 != 17 { break }
    if u64.wrap(spot.y -% level +% creature.max_drop) > rises { break }
    top = room.top_over(x & 15, z & 15, spot.y)
    if max(spot.y, level) > min(top, roof) { break }
    prove if is_ready {
      0 < spot.y < terrain.height
        and is_clear(terrain, creature, spot, top)
        and can_get_to(terrain, creature, route, good)
    } by {
      line_has_standing_room(terrain, creature, spot, room.line(z & 15))
      prove can_stand(terrain, creature, spot) and is_clear(terrain, creature, spot, top)
      prove terrain.is_solid(spot) == false
      if good > 0 { prove is_in_reach(creature, route[good - 1], spot) }
    }

    (good, level, roof, last) = (good + 1, spot.y, top, column)
  }

  Checked { good, level, top: roof }
}

// A long route is mostly waiting for memory, so a scout goes ahead to ask for what the check will
// read. It stays between these numbers of spots ahead, and looks at one in every `stride`. A wrong
// guess only costs time.
const least_ahead = 24
const most_ahead = 80
const stride = 4

// It has dealt with the route up to `index`, and has asked for the area of the chunk that it's in.
// It stops for good at one that isn't loaded.
type Scout { index: Int = 0, position: Int, key: ChunkKey }

// It takes one chunk at a time if it can, so that each area has time to arrive.
inline fn Scout.keep_ahead(
  edit self,
  checked: Size,
  neighbors: [Neighbors],
  areas: [Area],
  route: [Cell],
) {
  // A check starts a new scout after each stale spot, so one that ran far ahead would make a long
  // route take quadratic time.
  claim @index <= max(old @index, checked + most_ahead + stride)

  var ahead = most_ahead
  while @index < min(checked + ahead, route.size) and @position != nowhere {
    @cross_chunk(neighbors, areas, route.first_items(checked + most_ahead))
    ahead = least_ahead
  }
}

inline fn Scout.cross_chunk(edit self, neighbors: [Neighbors], areas: [Area], route: [Cell]) {
  room = areas[@position].room
  back = chunk_side * @key.z
  var low = route[max(@index - stride, 0)].z, high = low
  while route.get(@index) is some(cell) {
    (low, high) = (min(low, cell.z), max(high, cell.z))
    key = chunk_of(cell.x, cell.z)
    if (key.x ^ @key.x) | (key.z ^ @key.z) != 0 {
      side = Side.all[if key.x != @key.x { Int(key.x > @key.x) } else { 2 + Int(key.z > @key.z) }]
      @key = @key.beside(side)
      @position = neighbors[@position][Int(side)]
      areas.prefetch(@position)
      break
    }

    @index += stride
  }

  first = Int(room.starts[low.clamp(back, back + chunk_side - 1) - back])
  end = Int(room.starts[high.clamp(back, back + chunk_side - 1) - back + 1])
  room.prefetch_levels(first, end)
}
