// A goal within 64 steps gets a shortest route.
import random { Rng }
import walkers { Cell, Creature, Fault, World }
import /bench/landscape
import /support/creatures { person }
import /support/ground { add_wall, flat_ground, ground_with, is_maze_wall }
import /support/plots { Plot }
import ./model { is_along_axes }
import ./scenes { Scene, random_creature }

const a = Cell(7, 1, 0)
const b = Cell(9, 1, 0)

// The near end of the fence is at a chunk's border.
fn fenced(last_z: Int = 14) -> World {
  var world = flat_ground(Plot(1, 2, first: (0, -1)), height: 8)
  add_wall(edit world, x: 8, first_z: 0, last_z: last_z)
  world
}

fn steps(edit world: World, creature: Creature, from: Cell, to: Cell) -> Int {
  var cells = copy world
  cells.forget(creature)
  route = world.route(creature, from, to)
  expect route.first() == from and route.last() == to
  expect cells.first_fault(creature, route) is none and is_along_axes(route)
  route.size - 1
}

test "a route goes around the near end of a fence, though that's in the next chunk" {
  var world = fenced()
  expect world.route(person, a, b) == [a, Cell(7, 1, -1), Cell(8, 1, -1), Cell(9, 1, -1), b]
}

test "a short cut is flagged when it's blocked, and taken again when it's dug out" {
  var world = fenced()
  route = world.route(person, a, b)
  for y in 1..=2 { world.set_solid(Cell(8, y, -1), true) }
  expect world.first_fault(person, route) == Fault { index: 2, reason: :blocked }
  expect steps(edit world, person, a, b) == 6

  for y in 1..=2 { world.set_solid(Cell(8, y, -1), false) }
  expect steps(edit world, person, a, b) == 4
}

test "a short cut is taken only while its chunk is loaded" {
  var world = fenced()
  expect steps(edit world, person, a, b) == 4
  world.unload(0, -1)
  expect steps(edit world, person, a, b) == 32
  world.load(0, -1, cell => cell.y == 0)
  expect steps(edit world, person, a, b) == 4
}

test "a short cut can jump and drop, and its drop isn't a way back" {
  var world = fenced()
  for cell in [Cell(7, 1, -1), Cell(8, 1, -1), Cell(8, 2, -1)] { world.set_solid(cell, true) }
  expect steps(edit world, person, a, b) == 4
  expect steps(edit world, person, b, a) == 6
}

test "a short cut under a beam is only for a creature that's low enough" {
  var world = fenced()
  for z in -16..=-1 { world.set_solid(Cell(8, 2, z), true) }
  expect steps(edit world, person, a, b) == 32
  expect steps(edit world, Creature { ..person, height: 1 }, a, b) == 4
}

test "a wide creature takes a short cut too" {
  var world = fenced(last_z: 13)
  expect steps(edit world, Creature { ..person, width: 2 }, Cell(6, 1, 0), b) == 7
}

test "a short cut of exactly 64 steps is taken" {
  maze = Plot(1, 3, first: (0, -2))
  var world = ground_with(maze, height: 8, cell => cell.y <= 2 and is_maze_wall(cell.x, cell.z))
  expect steps(edit world, person, Cell(0, 1, 8), Cell(14, 1, 8)) == 64
}

test "a near goal in the landscape gets a shortest route" {
  var world = landscape.world(Plot(7, 7, first: (23, 71)))
  expect steps(edit world, person, Cell(420, 73, 1188), Cell(413, 75, 1181)) == 14
}

test "a short cut is found at the edge of the map" {
  chunk = each((1 << 31) - 1, 1 - (1 << 31))
  corner = 16 * chunk
  var world = flat_ground(Plot(1, 2, first: (chunk, chunk - 1)), height: 8)
  add_wall(edit world, x: corner + 8, first_z: corner, last_z: corner + 14)
  expect steps(edit world, person, Cell(corner + 7, 1, corner), Cell(corner + 9, 1, corner)) == 4
}

// Asks for routes from one spot to others that are near, and to more that only just are.
fn compare_lengths(edit scene: Scene, creature: Creature, edit rng: Rng) {
  from = rng.choice(scene.model.spots(creature)) else return
  distances = scene.model.distances(creature, from)
  for least in [0, 63] {
    goals = distances.keys().filter(spot => least <= distances[spot] <= 64)
    for to in rng.sample(goals, min(goals.size, 40)) {
      route = scene.world.route(creature, from, to)
      expect route.size - 1 == distances[to]
      expect route.first() == from and route.last() == to
      expect scene.model.first_fault(creature, route) is none and is_along_axes(route)
    }
  }
}

test "near routes through a changing village are as short as the model's" (seed: u64) {
  set_time_limit(120s)
  var rng = random.new(seed)
  var scene = Scene.village(edit rng)
  creature = random_creature(edit rng)
  for _ in 0..2 {
    compare_lengths(edit scene, creature, edit rng)
    scene.change(edit rng)
  }
}

test "near routes up and down a tower of shelves are as short as the model's" (seed: u64) {
  var rng = random.new(seed)
  var scene = Scene.tower(edit rng)
  creature = Creature { ..random_creature(edit rng), width: 1, max_jump: rng.between(3, 40) }
  for _ in 0..2 {
    compare_lengths(edit scene, creature, edit rng)
    scene.change(edit rng)
  }
}
