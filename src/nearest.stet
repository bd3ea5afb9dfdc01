// Searches the spots around the start of an approach, for the nearest that will do as its end.
import ./ends { Ends }
import ./geometry { Cell, Side }
import ./layer { Layer, Spot }
import ./rules { is_good_along_axes }
import ./targets { Region, Targets }
import ./terrain { Terrain }
import ./trail { Trail, Visit }
import ./vicinity { Vicinity }

// The lists are kept between searches, to save allocating them.
pub type NearestSearch {
  vicinity: Vicinity = Vicinity.new(),
  trail: Trail = Trail.new(),
  stacks: [List<Visit>; 3] = [[], [], []],
}

pub fn NearestSearch.new() -> NearestSearch { NearestSearch {} }

// Returns a shortest route to any of the ends, if there's one within some steps.
//
// It's A*, with the distance to the ends' outline as its estimate. A step adds 0, 1 or 2 to the
// estimated length of a route, so three stacks do the job of a heap.
pub fn NearestSearch.find_end(
  edit self,
  terrain: Terrain,
  layer: Layer,
  start: Spot,
  ends: Ends,
  most_steps: Int,
) -> List<Cell>? {
  proved require layer.is_true_to(terrain)
  claim if result is some(route) {
    is_good_along_axes(terrain, layer.creature, route) and route.size - 1 <= most_steps
  }

  least_steps = ends.outline.distance_from(0, 0)
  if least_steps > most_steps or not @may_reach(terrain, layer, start, ends, most_steps) {
    return none
  }

  @trail.reset(layer)
  for edit stack in @stacks { stack.clear() }
  @stacks[least_steps % 3].push(Visit { spot: start })
  for length in least_steps..=most_steps {
    while @stacks[length % 3].pop() is some(visit) {
      index = @trail.add(layer, visit) else continue
      left = ends.outline.distance_from(visit.dx, visit.dz)
      if left == 0 and ends.spots.has(layer, visit.spot) {
        return @trail.route_to(terrain, layer, index, most_steps)
      }

      for side in Side.all {
        left_after = ends.outline.distance_from(visit.dx + side.dx, visit.dz + side.dz)
        longer = length + 1 + left_after - left
        if longer > most_steps { continue }
        visit.each_step(terrain, layer, index, side, next => @stacks[longer % 3].push(next))
      }
    }
  }

  none
}

// Whether some chain of groups stays close enough. A route has to get from the start to where each
// link lands, and from there to the outline.
fn NearestSearch.may_reach(
  edit self,
  terrain: Terrain,
  layer: Layer,
  start: Spot,
  ends: Ends,
  most_steps: Int,
) -> Bool {
  @vicinity.has_chain(
    terrain,
    layer,
    start,
    node => ends.nodes.has(node),
    (xs, zs) => {
      xs.gap(0, 0) + zs.gap(0, 0) + ends.outline.distance(xs, zs) <= most_steps
    },
  )
}

// Returns a shortest route to a spot with the smallest gap to a target, of those within some steps.
//
// It searches breadth first, with the trail as its queue.
pub fn NearestSearch.find_closest(
  edit self,
  terrain: Terrain,
  layer: Layer,
  start: Spot,
  targets: Targets,
  most_steps: Int,
) -> List<Cell> {
  proved require layer.is_true_to(terrain)
  claim is_good_along_axes(terrain, layer.creature, result) and result.size - 1 <= most_steps

  @trail.reset(layer)
  _ = @trail.add(layer, Visit { spot: start })
  var best = 0, least_gap = Int.max_value(), done = 0
  for steps in 0..=most_steps {
    first = replace(edit done, @trail.visits.size)
    for index in first..done {
      visit = copy @trail.visits[index]
      cell = layer.cell_of(terrain, visit.spot)
      if targets.closest(Region.covered(layer.creature, cell, cell), under: least_gap)
          is some(closest) {
        (best, least_gap) = (index, closest.gap)
      }

      if steps == most_steps { continue }
      for side in Side.all {
        visit.each_step(terrain, layer, u32(index), side, next => { _ = @trail.add(layer, next) })
      }
    }
  }

  @trail.route_to(terrain, layer, best, most_steps)
}
