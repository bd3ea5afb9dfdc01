import random { Rng }
import walkers { Cell, Creature, Fault, World }
import /support/creatures { golem, person }
import /support/ground { flat_ground }
import /support/plots { Plot }
import ./model { Model, diagonals }
import ./scenes { Scene, random_creature }

// Runs a test on four chunks with the creature prepared, and without.
fn maybe_prepared(creature: Creature = person) -> World {
  var world = flat_ground(Plot(2, 2), height: 12)
  if each(false, true) { world.prepare(creature) }
  world
}

fn on_ground(columns: [(Int, Int)]) -> List<Cell> { columns.map(((x, z)) => Cell(x, 1, z)) }

const slant = on_ground([(2, 2), (3, 3), (4, 4), (5, 4)])

test "a diagonal step passes the check, even where four chunks meet" {
  expect maybe_prepared().first_fault(person, slant) is none
  creature = each(person, golem)
  expect maybe_prepared(creature).first_fault(creature, on_ground([(15, 15), (16, 16)])) is none
}

test "a diagonal step that's too long, or also goes up or down, is out of reach" {
  var world = maybe_prepared()
  too_far = Fault { index: 1, reason: :out_of_reach }
  expect world.first_fault(person, on_ground([(2, 2), each((4, 4), (3, 4), (4, 3))])) == too_far
  world.set_solid(Cell(3, 1, 3), true)
  expect world.first_fault(person, [Cell(2, 1, 2), Cell(3, 2, 3)]) == too_far
  expect world.first_fault(person, [Cell(3, 2, 3), Cell(2, 1, 2)]) == too_far
}

test "a diagonal step needs room and a floor at its ends, and no floor beside it" {
  var world = maybe_prepared()
  (cell, is_solid, fault) = each<(Cell, Bool, Fault?)>(
    (Cell(4, 2, 4), true, Fault { index: 2, reason: :blocked }),
    (Cell(3, 0, 3), false, Fault { index: 1, reason: :no_floor }),
    (Cell(2, 0, 3), false, none),
  )
  world.set_solid(cell, is_solid)
  expect world.first_fault(person, slant) == fault
}

test "a block flags a diagonal step exactly when it's in the square that the body sweeps" {
  creature = each(person, golem)
  var world = maybe_prepared(creature)
  (dx, dz) = diagonals[each(0..4)]
  step = on_ground([(15, 16), (15 + dx, 16 + dz)])
  (left, back) = (min(15, 15 + dx), min(16, 16 + dz))
  for x in 12..21 {
    for z in 13..22 {
      for y in 1..7 {
        world.set_solid(Cell(x, y, z), true)
        is_swept = left <= x <= left + creature.width
          and back <= z <= back + creature.width
          and y <= creature.height
        expect world.first_fault(creature, step)?.reason
          == if is_swept { some(:blocked) } else { none }
        world.set_solid(Cell(x, y, z), false)
      }
    }
  }
}

test "an unloaded chunk beside a diagonal step flags it, but a fault in the spot comes first" {
  var world = maybe_prepared()
  step = on_ground([(15, 15), (16, 16)])
  (x, z) = each((0, 1), (1, 0))
  world.unload(x, z)
  expect world.first_fault(person, step) == Fault { index: 1, reason: :blocked }
  world.set_solid(Cell(16, 0, 16), false)
  expect world.first_fault(person, step) == Fault { index: 1, reason: :no_floor }
}

const zigzag = on_ground([(2, 2), (2, 3), (3, 3), (3, 4), (4, 4), (5, 4)])

test "a zigzag is cut to diagonal steps, and cutting those changes nothing" {
  world = maybe_prepared()
  expect world.cut_corners(person, zigzag) == slant
  expect world.cut_corners(person, slant) == slant
}

test "corners are cut from the start of a route" {
  world = maybe_prepared()
  expect world.cut_corners(person, on_ground([(2, 2), (3, 2), (3, 3), (4, 3)]))
    == on_ground([(2, 2), (3, 3), (4, 3)])
  expect world.cut_corners(person, on_ground([(4, 4), (4, 3), (4, 2), (3, 2), (2, 2)]))
    == on_ground([(4, 4), (4, 3), (3, 2), (2, 2)])
}

test "a route with no corner comes back as it is" {
  route = each(
    on_ground([(2, 2), (3, 2), (2, 2)]),
    on_ground([(2, 2), (3, 3), (3, 2)]),
    on_ground([(2, 2)]),
    on_ground([]),
  )
  expect maybe_prepared().cut_corners(person, route) == route
}

test "a corner is cut where four chunks meet" {
  creature = each(person, golem)
  expect maybe_prepared(creature).cut_corners(creature, on_ground([(15, 15), (16, 15), (16, 16)]))
    == on_ground([(15, 15), (16, 16)])
}

test "a turn that isn't all on one level isn't cut" {
  var world = maybe_prepared()
  world.set_solid(Cell(3, 1, 3), true)
  route = each(
    [Cell(2, 1, 2), Cell(3, 1, 2), Cell(3, 2, 3)],
    [Cell(2, 1, 3), Cell(3, 2, 3), Cell(3, 1, 2)],
  )
  expect world.first_fault(person, route) is none and world.cut_corners(person, route) == route
}

test "a turn that dips into a pit isn't cut, though there's room to step across" {
  var world = World(12)
  world.load(0, 0, cell => cell.y <= 1 and cell != Cell(3, 1, 2))
  route = [Cell(2, 2, 2), Cell(3, 1, 2), Cell(3, 2, 3)]
  expect world.first_fault(person, route) is none and world.cut_corners(person, route) == route
  expect world.first_fault(person, [route[0], route[2]]) is none
}

test "a route with a fault comes back as it is, even if cutting it would mend it" {
  var world = maybe_prepared()
  world.set_solid(Cell(2, 0, 3), false)
  expect world.first_fault(person, zigzag) == Fault { index: 1, reason: :no_floor }
  expect world.cut_corners(person, zigzag) == zigzag

  far = each(Int.min_value(), Int.max_value())
  astray = zigzag[2..] + [each(Cell(far, 1, 4), Cell(5, far, 4), Cell(far, 1, far))]
  expect world.cut_corners(person, astray) == astray
}

test "a corner isn't cut through a block, but the next one may be, and one is cut over a pit" {
  var world = maybe_prepared()
  world.set_solid(Cell(3, each(1, 2), 2), true)
  world.set_solid(Cell(2, 0, 4), false)
  cut = world.cut_corners(person, zigzag)
  expect cut == on_ground([(2, 2), (2, 3), (3, 4), (4, 4), (5, 4)])
  expect world.first_fault(person, cut) is none and world.cut_corners(person, cut) == cut
}

test "a corner isn't cut through a chunk that isn't loaded" {
  var world = maybe_prepared()
  world.unload(0, 1)
  route = on_ground([(15, 15), (16, 15), (16, 16)])
  expect world.cut_corners(person, route) == route
}

test "a route across open ground has no diagonal step until it's cut to a straight line" {
  var world = maybe_prepared()
  route = world.route(person, Cell(2, 1, 2), Cell(12, 1, 12))
  expect route.size - 1 == 20
  expect world.cut_corners(person, route) == List.filled_by(11, n => Cell(2 + n, 1, 2 + n))
  expect world.steps_from(person, Cell(2, 1, 2)).size == 4
}

test "routes are cut and flagged as the model's are, as the world changes" (seed: u64) {
  set_time_limit(120s)
  var rng = random.new(seed)
  var scene = Scene(edit rng, radius: [3, 6][rng.below(2)])
  creature = random_creature(edit rng)
  spots = scene.model.spots(creature)
  var routes = List.filled_by(if spots.is_empty() { 0 } else { 6 }, _ => {
    roam(scene.model, creature, spots[rng.below(spots.size)], edit rng)
  })

  for _ in 0..4 {
    if rng.chance(0.6) { scene.world.prepare(creature) }
    for route in copy routes {
      fault = scene.world.first_fault(creature, route)
      expect fault?.index == scene.model.first_fault(creature, route)
      cut = scene.world.cut_corners(creature, route)
      expect cut == scene.model.cut_corners(creature, route)
      expect scene.world.first_fault(creature, cut) == fault
      expect scene.world.cut_corners(creature, cut) == cut
      routes.push_unique(cut)
    }

    scene.change(edit rng)
  }
}

// Takes steps at random, some of them diagonal.
fn roam(model: Model, creature: Creature, from: Cell, edit rng: Rng) -> List<Cell> {
  var route: List<Cell> = [from]
  for _ in 0..30 {
    at = copy route[route.size - 1]
    (dx, dz) = diagonals[rng.below(4)]
    across = Cell(at.x + dx, at.y, at.z + dz)
    if rng.chance(0.2) and model.can_step_diagonally(creature, at, across) {
      route.push(across)
    } else {
      route.push(rng.choice(model.steps_from(creature, at).keys()) else break)
    }
  }

  route
}
