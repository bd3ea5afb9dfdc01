// The spots that a search around a start has visited, and how it got to each. The searches in
// shortcut.stet and nearest.stet both keep one, and differ in which spot they visit next.
import ./faults
import ./geometry { Cell, Side }
import ./layer { Layer, Spot }
import ./rules { is_good_along_axes }
import ./spot_set { SpotSet }
import ./terrain { Terrain }

// The spot is dx and dz columns from the start. The parent is the index in the trail of the visit
// that stepped to it.
pub data Visit { spot: Spot, dx: i16 = 0, dz: i16 = 0, parent: u32 = 0 }

// Calls a function with a visit to each spot that a step to one side lands on. `index` is this
// visit's place in the trail.
pub inline fn Visit.each_step(
  self,
  terrain: Terrain,
  layer: Layer,
  index: u32,
  side: Side,
  visit: fn(Visit),
) {
  (dx, dz) = (i16(@dx + side.dx), i16(@dz + side.dz))
  layer.each_step(terrain, @spot, side, spot => visit(Visit { spot, dx, dz, parent: index }))
}

// The first visit is to the start. The lists are kept between searches, to save allocating them.
pub type Trail { pub readonly visits: List<Visit> = [], visited: SpotSet = SpotSet.new() }

pub fn Trail.new() -> Trail { Trail {} }

pub inline fn Trail.reset(edit self, layer: Layer) {
  @visited.reset(layer)
  @visits.clear()
}

// Returns the visit's index, or none if its spot has been visited already.
pub inline fn Trail.add(edit self, layer: Layer, visit: Visit) -> u32? {
  if not @visited.add(layer, visit.spot) { return none }
  @visits.push(visit)
  u32(@visits.size - 1)
}

// Follows the parents back from a visit. Nothing is proved of the searches, so this checks the
// route, and panics if it breaks the rules or has too many steps.
pub fn Trail.route_to(
  self,
  terrain: Terrain,
  layer: Layer,
  last: Size,
  most_steps: Int,
) -> List<Cell> {
  proved require layer.is_true_to(terrain)
  claim is_good_along_axes(terrain, layer.creature, result) and result.size - 1 <= most_steps

  var route = List<Cell>(), index = last
  loop {
    route.push(layer.cell_of(terrain, @visits[index].spot))
    if index == 0 { break }
    index = @visits[index].parent
  }

  route.reverse()
  if route.size - 1 > most_steps or not faults.is_good_along_axes(terrain, layer, route) {
    panic("a search of the spots follows the rules, and keeps to its limit")
  }

  route
}
