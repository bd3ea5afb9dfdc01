// Searches the spots around the start of an approach, for the nearest that will do as its end.
import ./ends { Ends, Interval }
import ./faults
import ./geometry { Cell, Side, gap_between }
import ./layer { Layer, Spot }
import ./rules { is_good_along_axes }
import ./spot_set { SpotSet }
import ./targets { Region, Targets }
import ./terrain { Terrain }

// The spot is dx and dz columns from the start. The parent is an index into the trail.
type Visit { spot: Spot, dx: i16, dz: i16, parent: u32 }

// The lists are kept between searches, to save allocating them.
pub type NearestSearch {
  nodes: Set<u32> = Set(),
  visited: SpotSet = SpotSet.new(),
  trail: List<Visit> = [],
  stacks: [List<Visit>; 3] = [[], [], []],
}

pub fn NearestSearch.new() -> NearestSearch { NearestSearch {} }

// Returns a shortest route to any of the ends, if there's one within some steps.
//
// It's A*, with the distance to the ends' outline as its estimate. A step adds 0, 1 or 2 to the
// estimated length of a route, so three stacks do the job of a heap.
pub fn NearestSearch.find_end(
  edit self,
  terrain: Terrain,
  layer: Layer,
  start: Spot,
  ends: Ends,
  most_steps: Int,
) -> List<Cell>? {
  proved require layer.is_true_to(terrain)
  claim if result is some(route) {
    is_good_along_axes(terrain, layer.creature, route) and route.size - 1 <= most_steps
  }

  least_steps = ends.outline.distance_from(0, 0)
  if least_steps > most_steps or not @has_chain(terrain, layer, start, ends, most_steps) {
    return none
  }

  @visited.reset(layer)
  @trail.clear()
  for edit stack in @stacks { stack.clear() }
  @stacks[least_steps % 3].push(Visit { spot: start, dx: 0, dz: 0, parent: 0 })
  for length in least_steps..=most_steps {
    while @stacks[length % 3].pop() is some(visit) {
      if not @visited.add(layer, visit.spot) { continue }
      parent = u32(@trail.size)
      @trail.push(visit)
      left = ends.outline.distance_from(visit.dx, visit.dz)
      if left == 0 and ends.spots.has(layer, visit.spot) {
        return @route(terrain, layer, parent, most_steps)
      }

      for side in Side.all {
        (dx, dz) = (i16(visit.dx + side.dx), i16(visit.dz + side.dz))
        longer = length + 1 + ends.outline.distance_from(dx, dz) - left
        if longer > most_steps { continue }
        layer.each_step(terrain, visit.spot, side, spot => {
          @stacks[longer % 3].push(Visit { spot, dx, dz, parent })
        })
      }
    }
  }

  none
}

// Whether some chain of groups to an end stays close enough for a route of some steps. As for a
// short cut, this is far quicker than searching the spots, and rules out most ends that only look
// near.
fn NearestSearch.has_chain(
  edit self,
  terrain: Terrain,
  layer: Layer,
  start: Spot,
  ends: Ends,
  most_steps: Int,
) -> Bool {
  from = layer.cell_of(terrain, start)
  @nodes.clear()
  @nodes.add(layer.node_of(start))
  var done = 0
  while done < @nodes.size {
    node = copy @nodes.key_at(done)
    if ends.nodes.has(node) { return true }
    corner = terrain.chunks.key_at(layer.network.nodes[node].area).cell(0, 0)
    (dx, dz) = (corner.x - from.x, corner.z - from.z)
    for link in layer.network.links(node) {
      xs = Interval { low: dx + link.ends.low_x, high: dx + link.ends.high_x }
      zs = Interval { low: dz + link.ends.low_z, high: dz + link.ends.high_z }
      before = gap_between(xs.low, xs.high, 0, 0) + gap_between(zs.low, zs.high, 0, 0)
      if before + ends.outline.distance(xs, zs) <= most_steps { @nodes.add(link.to) }
    }

    done += 1
  }

  false
}

// Returns a shortest route to a spot with the smallest gap to a target, of those within some steps.
pub fn NearestSearch.find_closest(
  edit self,
  terrain: Terrain,
  layer: Layer,
  start: Spot,
  targets: Targets,
  most_steps: Int,
) -> List<Cell> {
  proved require layer.is_true_to(terrain)
  claim is_good_along_axes(terrain, layer.creature, result) and result.size - 1 <= most_steps

  @visited.reset(layer)
  @trail.clear()
  _ = @visited.add(layer, start)
  @trail.push(Visit { spot: start, dx: 0, dz: 0, parent: 0 })
  var best = 0, least_gap = Int.max_value(), done = 0
  for steps in 0..=most_steps {
    first = replace(edit done, @trail.size)
    for index in first..done {
      visit = copy @trail[index]
      cell = layer.cell_of(terrain, visit.spot)
      if targets.closest(Region.covered(layer.creature, cell, cell), under: least_gap)
          is some(closest) {
        (best, least_gap) = (index, closest.gap)
      }

      if steps == most_steps { continue }
      for side in Side.all {
        (dx, dz) = (i16(visit.dx + side.dx), i16(visit.dz + side.dz))
        layer.each_step(terrain, visit.spot, side, spot => {
          if @visited.add(layer, spot) { @trail.push(Visit { spot, dx, dz, parent: u32(index) }) }
        })
      }
    }
  }

  @route(terrain, layer, best, most_steps)
}

// Follows the parents back from a visit of the trail, and checks the steps.
fn NearestSearch.route(
  self,
  terrain: Terrain,
  layer: Layer,
  last: Size,
  most_steps: Int,
) -> List<Cell> {
  proved require layer.is_true_to(terrain)
  claim is_good_along_axes(terrain, layer.creature, result) and result.size - 1 <= most_steps

  var route = List<Cell>(), index = last
  loop {
    route.push(layer.cell_of(terrain, @trail[index].spot))
    if index == 0 { break }
    index = @trail[index].parent
  }

  route.reverse()
  if route.size - 1 > most_steps or not faults.is_good_along_axes(terrain, layer, route) {
    panic("an approach follows the rules, and keeps to its limit")
  }

  route
}
