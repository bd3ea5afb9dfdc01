// Gets a creature within reach of a target, or as close to one as it can.
import ./arm { ArmReach, gap, touches }
import ./ends { Ends }
import ./geometry { Cell, chunk_of }
import ./layer { Layer, Spot }
import ./movement { Creature }
import ./nearest { NearestSearch }
import ./pursuit { Destination, Pursuit }
import ./rules { is_good_along_axes, can_touch }
import ./shortcut { near_steps }
import ./spot_set { SpotSet }
import ./steps { StepSearch }
import ./targets { Targets }
import ./terrain { Terrain }

pub type StepLimit = Int where 0 <= it <= near_steps

pub type Outcome = arrives | falls_short

pub data Approach { route: List<Cell>, outcome: Outcome, target: Size }

// Whether an approach arrives exactly when its end touches a target, and names the first target
// that's touched from there, or else the first with the smallest gap.
pub spec fn is_judged(
  terrain: Terrain,
  creature: Creature,
  targets: [Cell],
  reach: Int,
  approach: Approach,
) -> Bool {
  end = approach.route.last() else return false
  named = targets.get(approach.target) else return false
  match approach.outcome {
    :arrives => can_touch(terrain, creature, end, named, reach)
      and every index in 0..approach.target {
        not can_touch(terrain, creature, end, targets[index], reach)
      }
    :falls_short => every index, target in targets {
      not can_touch(terrain, creature, end, target, reach)
        and rules.gap(creature, end, named) + Int(index < approach.target)
          <= rules.gap(creature, end, target)
    }
  }
}

// Works out from the cells what a route achieves, without relying on the search that found it.
pub fn judge(
  terrain: Terrain,
  creature: Creature,
  take route: List<Cell>,
  targets: [Cell],
  reach: ArmReach,
) -> Approach {
  claim result.route == old route and is_judged(terrain, creature, targets, reach, result)

  end = copy route[route.size - 1]
  var closest = 0, least = gap(creature, end, targets[0])
  for index, target in targets {
    invariant closest < targets.size and least == rules.gap(creature, end, targets[closest])
    invariant every done in 0..index {
      least + Int(done < closest) <= rules.gap(creature, end, targets[done])
    }

    if touches(terrain, creature, end, target, reach) {
      return Approach { route, outcome: :arrives, target: index }
    }

    distance = gap(creature, end, target)
    if distance < least { (closest, least) = (index, distance) }
  }

  Approach { route, outcome: :falls_short, target: closest }
}

// Its sets and lists are kept between searches, to save allocating them.
pub type ApproachSearch {
  pursuit: Pursuit = Pursuit.new(),
  ends_by_goal: SpotSet = SpotSet.new(),
  ends: Ends = Ends.new(),
  spots: NearestSearch = NearestSearch.new(),
}

pub fn ApproachSearch.new() -> ApproachSearch { ApproachSearch {} }

// An end is a spot with the best score that the pursuit can find. The pursuit's corridor gives a
// route to one, and a search of the spots then looks for a shorter route to any. pacing.stet says
// why asking again on the way never leads back.
pub fn ApproachSearch.find(
  edit self,
  terrain: Terrain,
  layer: Layer,
  edit steps: StepSearch,
  start: Spot,
  targets: Targets,
  limit: StepLimit?,
) -> List<Cell> {
  proved require layer.is_true_to(terrain), layer.is_fresh()
  claim is_good_along_axes(terrain, layer.creature, result)
  claim if limit is some(steps_allowed) { result.size - 1 <= steps_allowed }

  most_steps = limit else near_steps
  Destination { corridor, goal } = @pursuit.find(terrain, layer, targets, start, limit)
  var known = steps.find(terrain, layer, corridor, start, goal, layer.cell_of(terrain, goal))

  // Stopping at the first end leaves fewer chunks to rate for a nearer one.
  known_steps = @first_end_on(terrain, layer, known, goal)
  known.truncate(known_steps + 1)
  if @find_shorter(terrain, layer, start, targets, known_steps, most_steps) is some(route) {
    return route
  }

  if limit is none or known_steps <= most_steps { return known }

  // All the ends are past the limit. Any spot that touches would be one, so only gaps matter now.
  @spots.find_closest(terrain, layer, start, targets, most_steps)
}

// Returns the index of the first end on the route along the pursuit's corridor. The corridor's
// other groups have worse scores than the goal's, so only the goal's chunk has to be looked at.
fn ApproachSearch.first_end_on(
  edit self,
  terrain: Terrain,
  layer: Layer,
  route: [Cell],
  goal: Spot,
) -> Size {
  proved require layer.is_true_to(terrain), layer.is_fresh()
  claim result < route.size

  @ends_by_goal.reset(layer)
  @pursuit.each_end(spot => {
    if spot.area == goal.area { _ = @ends_by_goal.add(layer, spot) }
  })

  goal_chunk = terrain.chunks.key_at(goal.area)
  first = route.find_where(cell => {
    chunk_of(cell.x, cell.z) == goal_chunk
      and layer.find(terrain, cell) is some(spot)
      and @ends_by_goal.has(layer, spot)
  })

  first else panic("the goal is an end")
}

// Returns a shortest route to any end, if it's within `most_steps` and beats the one that's known.
fn ApproachSearch.find_shorter(
  edit self,
  terrain: Terrain,
  layer: Layer,
  start: Spot,
  targets: Targets,
  known_steps: Int,
  most_steps: Int,
) -> List<Cell>? {
  proved require layer.is_true_to(terrain)
  claim if result is some(route) {
    is_good_along_axes(terrain, layer.creature, route) and route.size - 1 <= most_steps
  }

  // This takes in the ends that are as far as the known one. Those can't win, but they shape the
  // outline that the search heads for, so leaving them out would change how it breaks ties.
  from = layer.cell_of(terrain, start)
  @pursuit.list_ends(terrain, layer, targets, from, min(known_steps, most_steps), edit @ends)
  @spots.find_end(terrain, layer, start, @ends, min(known_steps - 1, most_steps))
}
