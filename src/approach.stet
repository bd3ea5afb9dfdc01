// Gets a creature within reach of a target, or as close to one as it can.
import ./arm { ArmReach, gap, touches }
import ./ends { Ends }
import ./geometry { Cell, chunk_of }
import ./layer { Layer, Spot }
import ./movement { Creature }
import ./nearest { NearestSearch }
import ./pursuit { Destination, Pursuit }
import ./rules { is_good_along_axes, can_touch }
import ./shortcut { near_steps }
import ./steps { StepSearch }
import ./targets { Targets }
import ./terrain { Terrain }

pub type StepLimit = Int where 0 <= it <= near_steps

pub type Outcome = arrives | falls_short

pub data Approach { route: List<Cell>, outcome: Outcome, target: Size }

// Whether an approach arrives exactly when its end touches a target, and names the first target
// that's touched from there, or else the first with the smallest gap.
pub spec fn is_judged(
  terrain: Terrain,
  creature: Creature,
  targets: [Cell],
  reach: Int,
  approach: Approach,
) -> Bool {
  end = approach.route.last() else return false
  named = targets.get(approach.target) else return false
  match approach.outcome {
    :arrives => can_touch(terrain, creature, end, named, reach)
      and every index in 0..approach.target {
        not can_touch(terrain, creature, end, targets[index], reach)
      }
    :falls_short => every index, target in targets {
      not can_touch(terrain, creature, end, target, reach)
        and rules.gap(creature, end, named) + Int(index < approach.target)
          <= rules.gap(creature, end, target)
    }
  }
}

// Works out from the cells what a route achieves, without relying on the search that found it.
pub fn judge(
  terrain: Terrain,
  creature: Creature,
  take route: List<Cell>,
  targets: [Cell],
  reach: ArmReach,
) -> Approach {
  claim result.route == old route and is_judged(terrain, creature, targets, reach, result)

  end = copy route[route.size - 1]
  var closest = 0, least = gap(creature, end, targets[0])
  for index, target in targets {
    invariant closest < targets.size and least == rules.gap(creature, end, targets[closest])
    invariant every done in 0..index {
      least + Int(done < closest) <= rules.gap(creature, end, targets[done])
    }

    if touches(terrain, creature, end, target, reach) {
      return Approach { route, outcome: :arrives, target: index }
    }

    distance = gap(creature, end, target)
    if distance < least { (closest, least) = (index, distance) }
  }

  Approach { route, outcome: :falls_short, target: closest }
}

pub type ApproachSearch {
  pursuit: Pursuit = Pursuit.new(),
  ends: Ends = Ends.new(),
  spots: NearestSearch = NearestSearch.new(),
}

pub fn ApproachSearch.new() -> ApproachSearch { ApproachSearch {} }

pub fn ApproachSearch.find(
  edit self,
  terrain: Terrain,
  layer: Layer,
  edit steps: StepSearch,
  start: Spot,
  targets: Targets,
  limit: StepLimit?,
) -> List<Cell> {
  proved require layer.is_true_to(terrain), layer.is_fresh()
  claim is_good_along_axes(terrain, layer.creature, result)
  claim if limit is some(steps_allowed) { result.size - 1 <= steps_allowed }

  from = layer.cell_of(terrain, start)
  most_steps = limit else near_steps
  Destination { corridor, goal } = @pursuit.find(terrain, layer, targets, start, limit)
  to = layer.cell_of(terrain, goal)
  var known = steps.find(terrain, layer, corridor, start, goal, to)

  // The corridor's other groups have worse scores, so the first end on the way is in the goal's
  // chunk. Stopping there first leaves fewer chunks to rate for a nearer one.
  @pursuit.list_ends(terrain, layer, targets, from, most_steps: 0, edit @ends)
  first_end = known.find_where(cell => {
    chunk_of(cell.x, cell.z) == chunk_of(to.x, to.z)
      and layer.find(terrain, cell) is some(spot)
      and @ends.spots.has(layer, spot)
  })

  known.truncate((first_end else panic("the goal is an end")) + 1)
  @pursuit.list_ends(terrain, layer, targets, from, min(known.size - 1, most_steps), edit @ends)
  shorter = @spots.find_end(terrain, layer, start, @ends, min(known.size - 2, most_steps))
  if shorter is some(route) { return route }
  if limit is none or known.size - 1 <= most_steps { return known }

  // All the best ends are past the limit. Any spot that touches would be one, so only gaps matter
  // now.
  @spots.find_closest(terrain, layer, start, targets, most_steps)
}
