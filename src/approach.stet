// Gets a creature within reach of a target, or as close to one as it can.
import ./arm { ArmReach, gap, touches }
import ./geometry { Cell }
import ./layer { Layer, Spot }
import ./movement { Creature }
import ./nearest { NearestSearch }
import ./pursuit { Lead, Pursuit }
import ./shortcut { near_steps }
import ./steps { StepSearch }
import ./targets { Region, Targets }
import ./terrain { Terrain }

pub type StepLimit = Int where 0 <= it <= near_steps

pub type Outcome = arrives | falls_short

pub data Approach { route: List<Cell>, outcome: Outcome, target: Size }

// Works out from the cells what a route achieves, without relying on the search that found it.
pub fn judge(
  terrain: Terrain,
  creature: Creature,
  take route: List<Cell>,
  targets: [Cell],
  reach: ArmReach,
) -> Approach {
  end = copy route[route.size - 1]
  var closest = 0, least = gap(creature, end, targets[0])
  for index, target in targets {
    if touches(terrain, creature, end, target, reach) {
      return Approach { route, outcome: :arrives, target: index }
    }

    distance = gap(creature, end, target)
    if distance < least { (closest, least) = (index, distance) }
  }

  Approach { route, outcome: :falls_short, target: closest }
}

pub type ApproachSearch {
  pursuit: Pursuit = Pursuit.new(),
  spots: NearestSearch = NearestSearch.new(),
}

pub fn ApproachSearch.new() -> ApproachSearch { ApproachSearch {} }

pub fn ApproachSearch.find(
  edit self,
  terrain: Terrain,
  layer: Layer,
  edit steps: StepSearch,
  start: Spot,
  targets: Targets,
  limit: StepLimit?,
) -> List<Cell> {
  proved require layer.is_true_to(terrain), layer.is_fresh()

  most_steps: Int = limit else near_steps
  near = @spots.find_lowest(
    terrain,
    layer,
    start,
    most_steps,
    spot => score_at(terrain, layer, targets, spot),
  )
  Lead { score, corridor, goal } = @pursuit.find(terrain, layer, targets, start, limit)
  if limit is not none or score_at(terrain, layer, targets, near[near.size - 1]) == score {
    return near
  }

  var route = steps.find(terrain, layer, corridor, start, goal, layer.cell_of(terrain, goal))
  end = route.find_where(spot => score_at(terrain, layer, targets, spot) == score)
  route.truncate((end else panic("the goal has the best score")) + 1)
  route
}

fn score_at(terrain: Terrain, layer: Layer, targets: Targets, spot: Cell) -> Int {
  body = Region.covered(layer.creature, spot, spot)
  var score = targets.closest(body, under: Int.max_value())?.gap else panic("there's a target")
  targets.each_within(body, targets.reach, target => {
    if touches(terrain, layer.creature, spot, target.cell, targets.reach) { score = 0 }
  })

  score
}
