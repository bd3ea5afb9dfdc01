import walkers { Cell, Creature, Fault, World }
import ./model { diagonals }
import ./scenes { person }

const golem = Creature { ..person, width: 3, height: 4 }

// Flat ground in four chunks. It runs a test with the creature prepared, and without.
fn field(creature: Creature = person) -> World {
  var world = World(12)
  for chunk in 0..4 { world.load(chunk % 2, chunk / 2, cell => cell.y == 0) }
  if each(false, true) { world.prepare(creature) }
  world
}

fn on_ground(columns: [(Int, Int)]) -> List<Cell> { columns.map(((x, z)) => Cell(x, 1, z)) }

const slant = on_ground([(2, 2), (3, 3), (4, 4), (5, 4)])

test "a diagonal step passes the check, even where four chunks meet" {
  expect field().first_fault(person, slant) is none
  creature = each(person, golem)
  expect field(creature).first_fault(creature, on_ground([(15, 15), (16, 16)])) is none
}

test "one that's too long, or also goes up or down, is out of reach" {
  var world = field()
  too_far = Fault { index: 1, reason: :out_of_reach }
  expect world.first_fault(person, on_ground([(2, 2), each((4, 4), (3, 4), (4, 3))])) == too_far
  world.set_solid(Cell(3, 1, 3), true)
  expect world.first_fault(person, [Cell(2, 1, 2), Cell(3, 2, 3)]) == too_far
  expect world.first_fault(person, [Cell(3, 2, 3), Cell(2, 1, 2)]) == too_far
}

test "a diagonal step needs room and a floor at its ends, and no floor beside it" {
  var world = field()
  (cell, is_solid, fault) = each<(Cell, Bool, Fault?)>(
    (Cell(4, 2, 4), true, Fault { index: 2, reason: :blocked }),
    (Cell(3, 0, 3), false, Fault { index: 1, reason: :no_floor }),
    (Cell(2, 0, 3), false, none),
  )
  world.set_solid(cell, is_solid)
  expect world.first_fault(person, slant) == fault
}

test "a block flags a diagonal step exactly when it's in the square that the body sweeps" {
  creature = each(person, golem)
  var world = field(creature)
  (dx, dz) = diagonals[each(0..4)]
  step = on_ground([(15, 16), (15 + dx, 16 + dz)])
  (left, back) = (min(15, 15 + dx), min(16, 16 + dz))
  for x in 12..21 {
    for z in 13..22 {
      for y in 1..7 {
        world.set_solid(Cell(x, y, z), true)
        is_swept = left <= x <= left + creature.width
          and back <= z <= back + creature.width
          and y <= creature.height
        expect world.first_fault(creature, step)?.reason
          == if is_swept { some(:blocked) } else { none }
        world.set_solid(Cell(x, y, z), false)
      }
    }
  }
}

test "so does a chunk beside it that isn't loaded, but a fault in the spot itself comes first" {
  var world = field()
  step = on_ground([(15, 15), (16, 16)])
  (x, z) = each((0, 1), (1, 0))
  world.unload(x, z)
  expect world.first_fault(person, step) == Fault { index: 1, reason: :blocked }
  world.set_solid(Cell(16, 0, 16), false)
  expect world.first_fault(person, step) == Fault { index: 1, reason: :no_floor }
}
