// Gets a creature within reach of a target, or as close to one as it can.
import ./arm { ArmReach, gap, touches }
import ./geometry { Cell }
import ./layer { Layer, Spot }
import ./movement { Creature }
import ./nearest { NearestSearch }
import ./shortcut { near_steps }
import ./targets { Region, Targets }
import ./terrain { Terrain }

pub type StepLimit = Int where 0 <= it <= near_steps

pub type Outcome = arrives | falls_short

pub data Approach { route: List<Cell>, outcome: Outcome, target: Size }

// Works out from the cells what a route achieves, without relying on the search that found it.
pub fn judge(
  terrain: Terrain,
  creature: Creature,
  take route: List<Cell>,
  targets: [Cell],
  reach: ArmReach,
) -> Approach {
  end = copy route[route.size - 1]
  var closest = 0, least = gap(creature, end, targets[0])
  for index, target in targets {
    if touches(terrain, creature, end, target, reach) {
      return Approach { route, outcome: :arrives, target: index }
    }

    distance = gap(creature, end, target)
    if distance < least { (closest, least) = (index, distance) }
  }

  Approach { route, outcome: :falls_short, target: closest }
}

pub type ApproachSearch { spots: NearestSearch = NearestSearch.new() }

pub fn ApproachSearch.new() -> ApproachSearch { ApproachSearch {} }

// There has to be a target.
pub fn ApproachSearch.find(
  edit self,
  terrain: Terrain,
  layer: Layer,
  start: Spot,
  targets: [Cell],
  reach: ArmReach,
  limit: StepLimit?,
) -> List<Cell> {
  most_steps: Int = limit else Int.max_value()
  tree = Targets(targets)
  @spots.find_lowest(terrain, layer, start, most_steps, spot => {
    body = Region.covered(layer.creature, spot, spot)
    var score = tree.closest(body, under: Int.max_value())?.gap else panic("there's a target")
    tree.each_within(body, reach, target => {
      if touches(terrain, layer.creature, spot, target.cell, reach) { score = 0 }
    })

    score
  })
}
