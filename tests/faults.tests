import random { Rng }
import walkers { Cell, Creature, Fault, World }
import /support/creatures { person }
import ./model { diagonals, directions }
import ./scenes { Scene, random_creature, side_view }

const stairs = """
  ....
  ....
  ....
  ..##
  ####
  """

// Runs a test with the creature prepared, and without.
fn staircase(depth: Int = 1, creature: Creature = person) -> World {
  var world = side_view(stairs, depth: depth)
  if each(false, true) { world.prepare(creature) }
  world
}

const climb = [Cell(0, 1, 0), Cell(1, 1, 0), Cell(2, 2, 0), Cell(3, 2, 0)]

test "a block on a route flags it, until it's dug out again" {
  var world = staircase()
  cell = each(Cell(3, 2, 0), Cell(3, 3, 0))
  world.set_solid(cell, true)
  expect world.first_fault(person, climb) == Fault { index: 3, reason: :blocked }
  world.set_solid(cell, false)
  expect world.first_fault(person, climb) is none
}

test "a block in the headroom flags a jump and a drop, though both ends have standing room" {
  var world = staircase()
  world.set_solid(Cell(1, 3, 0), true)
  expect climb.all(spot => world.can_stand(person, spot))
  expect world.first_fault(person, climb) == Fault { index: 2, reason: :blocked }
  expect world.first_fault(person, climb.reversed()) == Fault { index: 2, reason: :blocked }
}

test "a block that the body never touches flags nothing" {
  var world = staircase()
  world.set_solid(each(Cell(0, 3, 0), Cell(1, 4, 0), Cell(2, 4, 0)), true)
  expect world.first_fault(person, climb) is none
}

test "digging away the floor flags a route, and so does unloading it" {
  var world = staircase()
  world.set_solid(Cell(1, 0, 0), false)
  expect world.first_fault(person, climb) == Fault { index: 1, reason: :no_floor }
  world.unload(0, 0)
  expect world.first_fault(person, climb) == Fault { index: 0, reason: :blocked }
}

test "a step that's too long or too high is flagged" {
  world = staircase()
  too_far = Fault { index: 1, reason: :out_of_reach }
  expect world.first_fault(person, [climb[0], climb[2]]) == too_far
  expect world.first_fault(person, [climb[0], climb[0]]) == too_far
  expect world.first_fault(Creature { ..person, max_jump: 0 }, climb[1..]) == too_far
  expect world.first_fault(person, []) is none
}

test "a spot at the limits of an Int is only outside the world" {
  far = each(Int.min_value(), Int.max_value())
  spot = each(Cell(far, 1, 0), Cell(0, far, 0), Cell(0, 1, far))
  wide = Creature { ..person, width: 2 }
  fault = staircase(depth: 2, creature: wide).first_fault(wide, [climb[0], spot])
  expect fault == Fault { index: 1, reason: :blocked }
}

test "a route's first spot is blocked at any level that the world doesn't have" {
  y = each(Int.min_value(), -255, -1, 5, 257, Int.max_value())
  expect staircase().first_fault(person, [Cell(0, y, 0)]) == Fault { index: 0, reason: :blocked }
}

test "a body that's taller than a slab needs room in each" {
  var world = World(200)
  world.load(0, 0, cell => cell.y == 9)
  giant = Creature { ..person, height: 190 }
  expect world.can_stand(giant, Cell(0, 10, 0))
  world.set_solid(Cell(0, each(10, 63, 64, 127, 128, 199), 0), true)
  expect not world.can_stand(giant, Cell(0, 10, 0))
}

test "standing and stepping agree with the model" (seed: u64) {
  var rng = random.new(seed)
  scene = Scene(edit rng, radius: 3)
  creature = random_creature(edit rng)
  for _ in 0..100 {
    spot = scene.random_cell(edit rng)
    expect scene.world.can_stand(creature, spot) == scene.model.can_stand(creature, spot)
  }

  for from in scene.model.spots(creature) {
    landings = scene.model.steps_from(creature, from)
    for (dx, dz) in directions {
      for y in scene.bottom..scene.model.height {
        to = Cell(from.x + dx, y, from.z + dz)
        expect (scene.world.first_fault(creature, [from, to]) is none) == landings.has(to)
      }
    }
  }
}

test "diagonal steps agree with the model" (seed: u64) {
  var rng = random.new(seed)
  var scene = Scene(edit rng, radius: 4)
  creature = random_creature(edit rng)
  if rng.chance(0.7) { scene.world.prepare(creature) }
  if rng.chance(0.5) { scene.change(edit rng) }
  for from in scene.model.spots(creature) {
    for (dx, dz) in diagonals {
      for y in from.y - 1..=from.y + 1 {
        to = Cell(from.x + dx, y, from.z + dz)
        expect (scene.world.first_fault(creature, [from, to]) is none)
          == scene.model.can_step_diagonally(creature, from, to)
      }
    }
  }
}

// A world that has prepared a creature checks its routes by other means, unless edits are in the
// way.
test "a route has the same fault whether or not its creature was prepared" (seed: u64) {
  var rng = random.new(seed)
  var scene = if rng.chance(0.2) { Scene.tower(edit rng) } else { Scene(edit rng, radius: 3) }
  creature = random_creature(edit rng)
  for _ in 0..4 {
    spots = scene.model.spots(creature)
    routes = List.filled_by(if spots.is_empty() { 0 } else { 8 }, _ => {
      wander(edit scene.world, creature, spots[rng.below(spots.size)], edit rng)
    })

    for _ in 0..rng.below(3) { scene.change(edit rng) }
    if rng.chance(0.5) { scene.world.prepare(creature) }
    var unprepared = copy scene.world
    unprepared.forget(creature)
    for route in routes {
      expect scene.world.first_fault(creature, route) == unprepared.first_fault(creature, route)
    }
  }
}

// Takes steps at random, and now and then misplaces one.
fn wander(edit world: World, creature: Creature, from: Cell, edit rng: Rng) -> List<Cell> {
  var route: List<Cell> = [from]
  while route.size < 20
      and rng.choice(world.steps_from(creature, route[route.size - 1])) is some(next) {
    slip = if rng.chance(0.05) { 1 } else { 0 }
    x = next.x + slip * rng.between(-2, 2)
    z = next.z + slip * rng.between(-2, 2)
    route.push(Cell(x, next.y + slip * [0, 1, -1, 256][rng.below(4)], z))
  }

  route
}

test "what's left of a long route is flagged as the cells say, as chunks change and move" (
  seed: u64,
) {
  var rng = random.new(seed), world = World(8), routes = List<List<Cell>>()
  var cuts = List<List<Cell>>()
  creature = Creature { ..person, width: rng.between(1, 2) }
  for chunk in 0..6 { load_bumps(edit world, chunk, edit rng) }
  for _ in 0..12 {
    from = rng.choice(world.spots_in_column(creature, rng.between(-16, -1), rng.between(-16, 14)))
    to = rng.choice(world.spots_in_column(creature, rng.between(16, 30), rng.between(-16, 14)))
    if from is some(start) and to is some(goal) and world.can_reach(creature, start, goal) {
      routes.push(world.route(creature, start, goal))
      cuts.push(world.cut_corners(creature, routes[routes.size - 1]))
    }

    chunk = rng.below(6)
    match rng.below(10) {
      0 => world.unload(chunk % 3 - 1, chunk / 3 - 1)
      1 | 2 => load_bumps(edit world, chunk, edit rng)
      else => if rng.choice(rng.choice(routes) else []) is some(spot) {
        cell = Cell(spot.x + rng.below(2), spot.y + rng.between(-1, 2), spot.z + rng.below(2))
        if world.is_solid(cell) is some(was_solid) { world.set_solid(cell, not was_solid) }
      }
    }

    var unprepared = copy world
    unprepared.forget(creature)
    for route in routes.last_items(4) {
      left = route[rng.below(route.size / 2)..]
      expect world.first_fault(creature, left) == unprepared.first_fault(creature, left)
    }

    for cut in cuts.last_items(4) {
      left = cut[rng.below(cut.size / 2)..]
      expect world.first_fault(creature, left) == unprepared.first_fault(creature, left)
    }
  }
}

// Loads one of 3 by 2 chunks around the origin, whose ground is one or two blocks deep.
fn load_bumps(edit world: World, chunk: Int, edit rng: Rng) {
  var slab = [u64(1); 256]
  for _ in 0..20 { slab[rng.below(256)] = 0b11 }
  world.load_packed(chunk % 3 - 1, chunk / 3 - 1, [slab])
}
