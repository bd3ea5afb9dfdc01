// Looks for a shorter way to a near goal than the one along its corridor.
//
// It's Hadlock's algorithm, as in steps.stet, but over every spot and not just a corridor's. Each
// step away from the goal makes a route two steps longer, so a limit on the length is a limit on
// the rounds.
import ./geometry { Cell, sides_to_stack }
import ./layer { Layer, Spot }
import ./rules { is_good_along_axes }
import ./terrain { Terrain }
import ./trail { Trail, Visit }
import ./vicinity { Vicinity }

// A goal that's within this many steps gets a shortest route. pacing.stet relies on that too.
pub const near_steps = 64

// The spot is dx and dz columns from the start, as a visit's is.
type Goal { spot: Spot, dx: i16, dz: i16 }

// The lists are kept between searches, to save allocating them.
pub type ShortcutSearch {
  vicinity: Vicinity = Vicinity.new(),
  trail: Trail = Trail.new(),
  toward: List<Visit> = [],
  away: List<Visit> = [],
}

pub fn ShortcutSearch.new() -> ShortcutSearch { ShortcutSearch {} }

// Returns a shortest route, if it's near and has fewer steps than one that's known.
pub fn ShortcutSearch.find(
  edit self,
  terrain: Terrain,
  layer: Layer,
  start: Spot,
  end: Spot,
  known: [Cell],
) -> List<Cell>? {
  proved require layer.is_true_to(terrain)
  claim if result is some(route) { is_good_along_axes(terrain, layer.creature, route) }

  known_steps = known.size - 1
  (from, to) = (known[0], known[known_steps])
  (dx, dz) = (to.x - from.x, to.z - from.z)
  most_steps = min(known_steps - 1, near_steps)
  spare_steps = most_steps - dx.abs() - dz.abs()
  if spare_steps < 0 { return none }
  most_away = spare_steps / 2
  goal = Goal { spot: end, dx: i16(dx), dz: i16(dz) }
  if not @may_reach(terrain, layer, start, goal, most_away) { return none }
  last = try @search(terrain, layer, start, goal, most_away)
  @trail.route_to(terrain, layer, last, most_steps)
}

// Whether some chain of groups stays close enough. A route takes a step away from its goal for each
// column that it strays from the box between its ends.
fn ShortcutSearch.may_reach(
  edit self,
  terrain: Terrain,
  layer: Layer,
  start: Spot,
  goal: Goal,
  most_away: Int,
) -> Bool {
  goal_node = layer.node_of(goal.spot)
  @vicinity.has_chain(
    terrain,
    layer,
    start,
    node => node == goal_node,
    (xs, zs) => {
      stray_x = xs.gap(min(goal.dx, 0), max(goal.dx, 0))
      stray_z = zs.gap(min(goal.dz, 0), max(goal.dz, 0))
      stray_x + stray_z <= most_away
    },
  )
}

// Returns the goal's index in the trail, or none if it takes more steps away than `most_away`.
fn ShortcutSearch.search(
  edit self,
  terrain: Terrain,
  layer: Layer,
  start: Spot,
  goal: Goal,
  most_away: Int,
) -> u32? {
  @trail.reset(layer)
  @toward.clear()
  @away.clear()
  @away.push(Visit { spot: start })
  for _ in 0..=most_away {
    swap(edit @toward, edit @away)
    while @toward.pop() is some(visit) {
      index = @trail.add(layer, visit) else continue
      if visit.spot == goal.spot { return index }
      (left_x, left_z) = (Int(goal.dx) - visit.dx, Int(goal.dz) - visit.dz)
      for side in sides_to_stack(left_x, left_z) {
        visit.each_step(terrain, layer, index, side, next => {
          if side.faces(left_x, left_z) { @toward.push(next) } else { @away.push(next) }
        })
      }
    }
  }

  none
}
