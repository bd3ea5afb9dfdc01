// The second half of a search, which fills in the steps along a corridor of groups.
//
// Each step goes either one column toward the goal or one away, so the shortest route is the one
// with the fewest steps away. That needs no heap. It follows steps toward the goal depth first, and
// puts off the others until there are none of those left (Hadlock's algorithm).
import ./geometry { Cell, Side }
import ./layer { Layer, Spot }
import ./marks { Marks }
import ./terrain { Terrain }

// A spot is dropped once the search is this many groups past it, so that an obstacle near the end
// of a long corridor doesn't flood all of it. No route is lost, since the furthest group's spots
// are all kept, and they can reach each other and the next group.
const look_back = 6

// A stage is a group's place in the corridor, from 1. The parent is an index into the trail.
type Visit { id: Spot, stage: u32, parent: u32 }

// Its lists are kept between searches, to save allocating them.
pub type StepSearch {
  stages: Marks = Marks.new(),
  seen: Marks = Marks.new(),
  trail: List<Visit> = [],
  toward: List<Visit> = [],
  away: List<Visit> = [],
}

pub fn StepSearch.new() -> StepSearch { StepSearch {} }

// The corridor has to lead from the start's group to the goal's.
pub fn StepSearch.find(
  edit self,
  terrain: Terrain,
  layer: Layer,
  corridor: [u32],
  start: Spot,
  goal: Spot,
) -> List<Cell> {
  @reset(layer, corridor)
  @toward.push(Visit { id: start, stage: 1, parent: 0 })
  to = layer.cell_of(terrain, goal)
  var furthest: u32 = 1
  loop {
    if @toward.is_empty() { swap(edit @toward, edit @away) }
    visit = @toward.pop() else panic("each group of a corridor leads to the next")
    id = visit.id
    if visit.stage + look_back < furthest or @seen.get(id.area, layer.number_of(id)) != 0 {
      continue
    }

    @seen.set(id.area, layer.areas[id.area].room.tiers.size * 16, layer.number_of(id), 1)
    @trail.push(visit)
    if id == goal { return @route(terrain, layer) }
    furthest = max(furthest, visit.stage)

    // The last step to be pushed is the first to be tried, and that's along the longer axis.
    here = layer.cell_of(terrain, id)
    dx = to.x - here.x
    dz = to.z - here.z
    is_x_longer = dx.abs() > dz.abs()
    if is_x_longer { @expand_z(layer, id, dz) }
    @expand(layer, id, :west, dx < 0)
    @expand(layer, id, :east, dx > 0)
    if not is_x_longer { @expand_z(layer, id, dz) }
  }
}

fn StepSearch.reset(edit self, layer: Layer, corridor: [u32]) {
  @stages.reset(layer.areas.size)
  @seen.reset(layer.areas.size)
  @trail.clear()
  @toward.clear()
  @away.clear()
  for index, node in corridor {
    area = layer.network.nodes[node].area
    group = node - layer.areas[area].first_node
    @stages.set(area, layer.areas[area].groups.count, group, u32(index + 1))
  }
}

inline fn StepSearch.expand_z(edit self, layer: Layer, from: Spot, dz: Int) {
  @expand(layer, from, :north, dz < 0)
  @expand(layer, from, :south, dz > 0)
}

// Queues the steps to one side from the last spot of the trail, if they stay in the corridor.
inline fn StepSearch.expand(edit self, layer: Layer, from: Spot, side: Side, is_toward: Bool) {
  layer.each_step(from, side, id => {
    if @seen.get(id.area, layer.number_of(id)) != 0 { return }
    stage = @stages.get(id.area, layer.areas[id.area].group_of(id.column, id.rank))
    if stage == 0 { return }
    visit = Visit { id, stage, parent: u32(@trail.size - 1) }
    if is_toward { @toward.push(visit) } else { @away.push(visit) }
  })
}

fn StepSearch.route(self, terrain: Terrain, layer: Layer) -> List<Cell> {
  var index = @trail.size - 1, route: List<Cell> = [layer.cell_of(terrain, @trail[index].id)]
  while index != 0 {
    index = @trail[index].parent
    route.push(layer.cell_of(terrain, @trail[index].id))
  }

  route.reverse()
  route
}
