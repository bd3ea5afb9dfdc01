import random { Rng }
import walkers { Cell, Creature }
import /support/creatures { person }
import /support/ground { flat_ground, ground_with }
import /support/plots { Plot }
import ./model { is_along_axes }
import ./scenes { Scene, random_creature, side_view }

const ledge = """
  ......
  ......
  ###...
  ###...
  ######
  """

test "a drop isn't a way back up, inside a chunk or at its border" {
  left = each(0, 13, -3)
  var world = side_view(ledge, left)
  top = Cell(left, 3, 0)
  bottom = Cell(left + 5, 1, 0)
  expect world.can_reach(person, top, bottom) and not world.can_reach(person, bottom, top)
  expect not world.can_reach(Creature { ..person, max_drop: 1 }, top, bottom)

  world.set_solid(Cell(left + 3, 1, 0), true)
  expect world.can_reach(person, bottom, top)
}

test "a route lists each spot, from the start to the goal" {
  var world = side_view(ledge, left: 14)
  route = world.route(person, Cell(15, 3, 0), Cell(18, 1, 0))
  expect route == [Cell(15, 3, 0), Cell(16, 3, 0), Cell(17, 1, 0), Cell(18, 1, 0)]
  expect world.route(person, route[0], route[0]) == [route[0]]
}

test "a failure says which end is at fault" {
  var world = side_view(ledge)
  top = Cell(0, 3, 0)
  nowhere =
    each(Cell(0, 0, 0), Cell(4, 2, 0), Cell(0, Int.min_value(), 0), Cell(Int.max_value(), 1, 0))
  expect world.route(person, nowhere, top) fails :cannot_stand_at_start
  expect world.route(person, top, nowhere) fails :cannot_stand_at_goal
  expect world.route(person, Cell(5, 1, 0), top) fails :unreachable
  expect not world.can_reach(person, nowhere, top) and not world.can_reach(person, top, nowhere)
}

test "a jump needs headroom over the spot that it starts from" {
  var world = side_view("#.\n..\n.#\n##")
  expect world.route(person, Cell(0, 1, 0), Cell(1, 2, 0)) fails :unreachable
  world.set_solid(Cell(0, 3, 0), false)
  expect world.route(person, Cell(0, 1, 0), Cell(1, 2, 0)).size == 2
}

test "a wide creature goes past the narrow door, and walks over a hole" {
  var world =
    ground_with(Plot(1, 1), height: 4, cell => cell.x == 8 and cell.z is not (0 | 10 | 11))
  world.set_solid(Cell(8, 0, 10), false)
  from = Cell(4, 1, 0)
  to = Cell(12, 1, 0)
  expect world.route(person, from, to).size == 9
  expect world.route(Creature { ..person, width: 2 }, from, to).size == 29
  expect world.route(Creature { ..person, width: 3 }, from, to) fails :unreachable
}

test "a route across open ground is as short as can be, even at the edge of the map" {
  first = each(-3, (1 << 31) - 12, -(1 << 31))
  var world = flat_ground(Plot(12, 12, first: (first, first)), height: 4)
  from = Cell(16 * first + 3, 1, 16 * first + 191)
  expect world.route(person, from, Cell(from.x + 188, 1, from.z - 150)).size == 188 + 150 + 1
}

test "a route may wind through the same chunks many times" {
  // Each wall has its gap at the other end from the one before.
  var world = ground_with(Plot(3, 1), height: 3, cell => {
    gap = if cell.z % 4 == 1 { 47 } else { 0 }
    cell.z % 2 == 1 and cell.x != gap
  })

  expect world.route(person, Cell(0, 1, 0), Cell(0, 1, 14)).size == 8 * 47 + 14 + 1
}

// Asks for routes from one spot to some others.
fn compare_routes(edit scene: Scene, creature: Creature, edit rng: Rng) {
  spots = scene.model.spots(creature)
  from = rng.choice(spots) else return
  distances = scene.model.distances(creature, from)
  for to in rng.sample(spots, min(spots.size, 40)) {
    expect scene.world.can_reach(creature, from, to) == distances.has(to)
    if distances.has(to) {
      route = scene.world.route(creature, from, to)
      expect route.first() == from and route.last() == to
      expect scene.model.first_fault(creature, route) is none and is_along_axes(route)
      expect Set.of(route).size == route.size
      if distances[to] <= 64 { expect route.size - 1 == distances[to] }
    } else {
      expect scene.world.route(creature, from, to) fails :unreachable
    }
  }
}

test "a good route is found exactly when the model has one, as the world changes" (seed: u64) {
  var rng = random.new(seed)
  var scene = Scene(edit rng, radius: [4, 6, 18][rng.below(3)])
  creature = random_creature(edit rng)
  for _ in 0..4 {
    compare_routes(edit scene, creature, edit rng)
    scene.change(edit rng)
  }
}

fn compare_in_warren(creature: Creature, rounds: Int, edit rng: Rng) {
  var scene = Scene.warren(edit rng, creature)
  for _ in 0..rounds {
    compare_routes(edit scene, creature, edit rng)
    scene.change_tunnels(creature, edit rng)
  }
}

test "a good route through long tunnels is found exactly when the model has one" (seed: u64) {
  set_time_limit(120s)
  var rng = random.new(seed)
  creature = Creature {
    ..random_creature(edit rng),
    max_jump: rng.between(1, 2),
    max_drop: rng.between(1, 4),
  }

  compare_in_warren(creature, rounds: 3, edit rng)
}

test "a good route for a creature of up to 18 wide is found exactly when the model has one" {
  set_time_limit(120s)
  width = each(4, 5, 7, 8, 15, 16, 17, 18)
  var rng = random.new(100 * width + each(0..3))
  compare_in_warren(Creature { ..person, width, height: 1 }, rounds: 3, edit rng)
}

test "after a change, an old route is flagged just where the model says it breaks" (seed: u64) {
  var rng = random.new(seed)
  var scene = Scene(edit rng)
  creature = random_creature(edit rng)
  from = rng.choice(scene.model.spots(creature)) else return
  to = scene.model.distances(creature, from).keys().last() else panic("it has the start")
  route = scene.world.route(creature, from, to)
  for _ in 0..10 {
    scene.change(edit rng)
    expect scene.world.first_fault(creature, route)?.index
      == scene.model.first_fault(creature, route)
  }
}
