// Searches the spots around a start, for the nearest one that will do.
import ./faults
import ./geometry { Cell, Side }
import ./layer { Layer, Spot }
import ./spot_set { SpotSet }
import ./terrain { Terrain }

// The parent is an index into the trail.
type Visit { spot: Spot, parent: u32 }

// The lists are kept between searches, to save allocating them.
pub type NearestSearch { visited: SpotSet = SpotSet.new(), trail: List<Visit> = [] }

pub fn NearestSearch.new() -> NearestSearch { NearestSearch {} }

// Returns a shortest route to a spot with the lowest score, of those within some steps. No score is
// under 0.
pub fn NearestSearch.find_lowest(
  edit self,
  terrain: Terrain,
  layer: Layer,
  start: Spot,
  most_steps: Int,
  score_of: fn(Cell) -> Int,
) -> List<Cell> {
  @visited.reset(layer)
  @trail.clear()
  _ = @visited.add(layer, start)
  @trail.push(Visit { spot: start, parent: 0 })
  var best = 0, lowest = score_of(layer.cell_of(terrain, start)), done = 0, steps = 0
  while steps < most_steps and done < @trail.size and lowest > 0 {
    steps += 1
    first = replace(edit done, @trail.size)
    for parent in first..done {
      for side in Side.all {
        layer.each_step(terrain, copy @trail[parent].spot, side, spot => {
          if not @visited.add(layer, spot) { return }
          score = score_of(layer.cell_of(terrain, spot))
          if score < lowest { (best, lowest) = (@trail.size, score) }
          @trail.push(Visit { spot, parent: u32(parent) })
        })
      }
    }
  }

  @route(terrain, layer, best)
}

// Follows the parents back from a visit of the trail, and checks the steps.
fn NearestSearch.route(self, terrain: Terrain, layer: Layer, last: Size) -> List<Cell> {
  var route = List<Cell>(), index = last
  loop {
    route.push(layer.cell_of(terrain, @trail[index].spot))
    if index == 0 { break }
    index = @trail[index].parent
  }

  route.reverse()
  if faults.first_fault(terrain, layer, route) is not none {
    panic("an approach follows the rules")
  }

  route
}
