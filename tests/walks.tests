// A creature that walks a little and asks again gets there, if nothing changes.
import random
import walkers { Cell, Creature }
import /bench/landscape
import /support/creatures { golem, person }
import /support/ground { add_wall, flat_ground }
import /support/plots { Plot }
import ./pacing { find_repeat }
import ./scenes { Scene, random_creature }

const six_by_four = Plot(6, 4)

// Takes some steps of each answer until one has none, and returns where that is. It returns none if
// it asks twice from the same spot.
fn walk<E>(from: Cell, steps: Int, ask: fn(Cell) -> List<Cell> fails E) -> Cell? fails E {
  var at = from, asked = Set<Cell>()
  while not asked.has(at) {
    asked.add(at)
    route = ask(at)
    if route.size == 1 { return at }
    at = route[min(steps, route.size - 1)]
  }

  none
}

test "a creature that asks for a route again and again gets past the end of a wall" {
  var world = flat_ground(six_by_four, height: 8)
  add_wall(edit world, x: 56, first_z: 45, last_z: 50)
  (creature, x, steps) = each((person, 94, 1), (golem, 92, 1), (golem, 92, 2))
  goal = Cell(x, 1, 11)
  expect walk(Cell(0, 1, 50), steps, at => world.route(creature, at, goal)) == goal
}

test "a creature that keeps asking for an approach gets past a wall, and touches a target" {
  var world = flat_ground(six_by_four, height: 8)
  add_wall(edit world, x: 56, first_z: 45, last_z: 50)
  targets = [Cell(95, 1, 2), Cell(94, 1, 11)][each(1, 0)..]
  end = walk(Cell(0, 1, 50), 1, at => world.approach(person, at, targets, reach: 1).route)
  expect end is some(spot) and targets.any(target => world.touches(person, spot, target, 1))
}

test "a creature that keeps asking for an approach gets past a wall, to where it falls short" {
  var world = flat_ground(six_by_four, height: 8)
  add_wall(edit world, x: 56, first_z: 45, last_z: 50)
  (targets, under) = ([Cell(94, 7, 11)], Cell(94, 1, 11))
  expect walk(Cell(0, 1, 50), 1, at => world.approach(person, at, targets, reach: 1).route) == under
  expect world.approach(person, under, targets, reach: 1).outcome is :falls_short
}

test "a creature that takes up to 20 steps between questions gets past a wall, from any spot" {
  set_time_limit(120s)
  var world = flat_ground(six_by_four, height: 8)
  add_wall(edit world, x: 54, first_z: 6, last_z: 16)
  goal = Cell(84, 1, 47)
  expect walk(Cell(15, 1, 10), 6, at => world.route(person, at, goal)) == goal

  var routes = Map<Cell, List<Cell>>()
  for n in 0..96 * 64 {
    spot = Cell(n % 96, 1, n / 96)
    if world.can_stand(person, spot) { routes[spot] = world.route(person, spot, goal) }
  }

  for steps in 1..=20 {
    for from, _ in routes {
      expect walk(from, steps, at => routes[at].first_items(steps + 1)) == goal
    }
  }
}

test "a creature that asks for a route after each step gets to its goal in the landscape" {
  var world = landscape.world(Plot(12, 12, first: (16, 16)))
  for (from, to) in [
    (Cell(389, 65, 318), Cell(331, 67, 387)),
    (Cell(352, 60, 398), Cell(306, 70, 344)),
  ] {
    expect walk(from, 1, at => world.route(person, at, to)) == to
  }
}

test "no way of walking and asking leads back to a spot, in a village or a warren" (seed: u64) {
  set_time_limit(120s)
  var rng = random.new(seed)
  creature = Creature { ..random_creature(edit rng), max_jump: 1, max_drop: rng.between(1, 4) }
  var scene = if rng.chance(0.5) {
    Scene.village(edit rng)
  } else {
    Scene.warren(edit rng, creature)
  }

  from = rng.choice(scene.model.spots(creature)) else return
  to = scene.model.distances(creature, from).keys().last() else panic("it has the start")
  expect find_repeat(from, at => scene.world.route(creature, at, to)) is none

  targets = [to, scene.random_cell(edit rng)][..rng.between(1, 2)]
  reach = rng.below(3)
  expect find_repeat(from, at => scene.world.approach(creature, at, targets, reach).route) is none
}
