import random
import ./support/creatures { person }
import ./support/ground { flat_ground }
import ./support/plots { Plot }
import ./tests/model { is_along_axes }
import ./tests/pacing { find_repeat }
import ./tests/scenes { Scene, random_creature }

// With the real board, only a route past many very deep columns needs more than one stretch.
test "a route is found a stretch at a time on a board that only just fits two chunks" (seed: u64) {
  set_time_limit(120s)
  var rng = random.new(seed)
  creature = Creature { ..random_creature(edit rng), max_jump: 1, max_drop: rng.between(1, 4) }
  var scene = if rng.chance(0.5) {
    Scene(edit rng, radius: 18)
  } else {
    Scene.warren(edit rng, creature)
  }

  scene.world.prepare(creature)
  deepest = scene.world.layers[creature].areas.map(area => area.room.deepest()).max() else return
  scene.world.steps = StepSearch.new(planes: 2 * deepest)

  from = rng.choice(scene.model.spots(creature)) else return
  reached = scene.model.distances(creature, from).keys()
  for to in rng.sample(reached, min(reached.size, 10)) {
    route = scene.world.route(creature, from, to)
    expect route.first() == from and route.last() == to
    expect scene.model.first_fault(creature, route) is none and is_along_axes(route)
    expect Set.of(route).size == route.size
  }

  furthest = reached[reached.size - 1]
  expect find_repeat(from, at => scene.world.route(creature, at, furthest)) is none
}

test "a long approach is remembered, so that checking it looks at none of its spots" {
  var world = flat_ground(Plot(4, 1), height: 8)
  limit: StepLimit? = each(none, some(30))
  route = world.approach(person, Cell(0, 1, 0), [Cell(60, 6, 9)], reach: 3, limit: limit).route
  expect world.layers[person].traces.doubts(route).is_empty()
}
