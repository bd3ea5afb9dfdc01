// Looks for a shorter way to a near goal than the one along its corridor.
//
// It's Hadlock's algorithm, as in steps.stet, but over every spot and not just a corridor's. Each
// step away from the goal makes a route two steps longer, so a limit on the length is a limit on
// the rounds.
import ./faults
import ./geometry { Cell, Side }
import ./layer { Layer, Spot }
import ./rules { is_good_along_axes }
import ./spot_set { SpotSet }
import ./terrain { Terrain }

// A goal that's within this many steps gets a shortest route.
pub const near_steps = 64

// The goal is dx and dz columns from the spot. The parent is an index into the trail.
type Visit { spot: Spot, dx: i16, dz: i16, parent: u32 }

// The lists are kept between searches, to save allocating them.
pub type ShortcutSearch {
  nodes: Set<u32> = Set(),
  visited: SpotSet = SpotSet.new(),
  trail: List<Visit> = [],
  toward: List<Visit> = [],
  away: List<Visit> = [],
}

pub fn ShortcutSearch.new() -> ShortcutSearch { ShortcutSearch {} }

// Returns a shortest route, if it's near and has fewer steps than one that's known.
pub fn ShortcutSearch.find(
  edit self,
  terrain: Terrain,
  layer: Layer,
  start: Spot,
  goal: Spot,
  known: [Cell],
) -> List<Cell>? {
  proved require layer.is_true_to(terrain)
  claim if result is some(route) { is_good_along_axes(terrain, layer.creature, route) }

  from = known[0]
  to = known[known.size - 1]
  dx = to.x - from.x
  dz = to.z - from.z
  spare = min(known.size - 2, near_steps) - dx.abs() - dz.abs()
  if spare < 0 { return none }
  most_away = spare / 2
  if not @has_chain(
    terrain,
    layer,
    layer.node_of(start),
    from,
    layer.node_of(goal),
    to,
    most_away,
  ) {
    return none
  }

  first = Visit { spot: start, dx: i16(dx), dz: i16(dz), parent: 0 }
  if not @search(terrain, layer, first, goal, most_away) { return none }

  route = @route(terrain, layer)
  if not faults.is_good_along_axes(terrain, layer, route) { panic("a short cut follows the rules") }

  route
}

// Whether some chain of groups stays close enough for a route with this many steps away from its
// goal. That takes one for each column that it strays from the box between its ends. This is far
// quicker than searching the spots, and rules out most goals that only look near, as in a tunnel
// under the start.
fn ShortcutSearch.has_chain(
  edit self,
  terrain: Terrain,
  layer: Layer,
  start: u32,
  from: Cell,
  goal: u32,
  to: Cell,
  most_away: Int,
) -> Bool {
  @nodes.clear()
  @nodes.add(start)
  var done = 0
  while done < @nodes.size {
    node = copy @nodes.key_at(done)
    if node == goal { return true }
    corner = terrain.chunks.key_at(layer.network.nodes[node].area).cell(0, 0)
    for link in layer.network.links(node) {
      stray = gap(link.ends.low_x, link.ends.high_x, from.x - corner.x, to.x - corner.x)
        + gap(link.ends.low_z, link.ends.high_z, from.z - corner.z, to.z - corner.z)
      if stray <= most_away { @nodes.add(link.to) }
    }

    done += 1
  }

  false
}

// How far the columns low..=high are from those between a and b, along one axis.
inline fn gap(low: Int, high: Int, a: Int, b: Int) -> Int {
  max(max(low - max(a, b), min(a, b) - high), 0)
}

// Leaves a trail to the goal, or returns false if that takes more steps away from it than
// `most_away`.
fn ShortcutSearch.search(
  edit self,
  terrain: Terrain,
  layer: Layer,
  first: Visit,
  goal: Spot,
  most_away: Int,
) -> Bool {
  @visited.reset(layer)
  @trail.clear()
  @toward.clear()
  @away.clear()
  @away.push(first)
  for _ in 0..=most_away {
    swap(edit @toward, edit @away)
    while @toward.pop() is some(visit) {
      if not @visited.add(layer, visit.spot) { continue }
      @trail.push(visit)
      if visit.spot == goal { return true }
      @expand(terrain, layer, visit)
    }
  }

  false
}

// Queues the steps from the last visit of the trail. Those along the longer axis are tried first.
inline fn ShortcutSearch.expand(edit self, terrain: Terrain, layer: Layer, from: Visit) {
  parent = u32(@trail.size - 1)
  sides: [Side; 4] = if from.dx.abs() > from.dz.abs() {
    [:north, :south, :west, :east]
  } else {
    [:west, :east, :north, :south]
  }

  for side in sides {
    layer.each_step(terrain, from.spot, side, spot => {
      visit = Visit { spot, dx: i16(from.dx - side.dx), dz: i16(from.dz - side.dz), parent }
      if side.dx * from.dx + side.dz * from.dz > 0 {
        @toward.push(visit)
      } else {
        @away.push(visit)
      }
    })
  }
}

// Follows the parents back from the last visit of the trail.
fn ShortcutSearch.route(self, terrain: Terrain, layer: Layer) -> List<Cell> {
  var route = List<Cell>(), index = @trail.size - 1
  loop {
    route.push(layer.cell_of(terrain, @trail[index].spot))
    if index == 0 { break }
    index = @trail[index].parent
  }

  route.reverse()
  route
}
