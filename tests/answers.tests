// Exact answers on one small piece of ground, which a change to the package's insides mustn't move.
import walkers { Approach, Cell, Creature, Fault }
import /support/creatures { person }
import /support/ground { add_wall, flat_ground }
import /support/plots { Plot }

const two_chunks = Plot(2, 1)
const start = Cell(2, 1, 8)

fn failure_of<T, E: Shown>(call: fn() -> T fails E) -> Text {
  _ = call() catch problem { return "{problem}" }
  "it didn't fail"
}

test "each failure is printed as a sentence that says what's wrong" {
  var world = flat_ground(two_chunks, height: 12), too_high = [u64(0); 256]
  too_high[0] = 1 << 12
  in_the_air = Cell(2, 2, 8)
  expect failure_of(() => world.route(person, in_the_air, start))
    == "the creature can't stand at the start"
  expect failure_of(() => world.approach(person, in_the_air, [start], reach: 0))
    == "the creature can't stand at the start"
  expect failure_of(() => world.route(person, start, Cell(4, 2, 8)))
    == "the creature can't stand at the goal"
  expect failure_of(() => world.approach(person, start, [], reach: 0))
    == "the creature has no targets to approach"
  expect failure_of(() => world.set_solid(Cell(32, 1, 8), true))
    == "the cell is outside the loaded world"
  expect failure_of(() => world.load_packed(0, 0, []))
    == "a chunk needs one slab for every 64 levels of the world's height"
  expect failure_of(() => world.load_packed(0, 0, [too_high]))
    == "the chunk has a solid cell above the world's height"
}

test "unloading a chunk or forgetting a creature that the world doesn't have rebuilds nothing" {
  var world = flat_ground(two_chunks, height: 12)
  expect world.prepare(person) == 2
  world.unload(5, 5)
  world.forget(Creature { ..person, width: 2 })
  expect world.prepare(person) == 0
}

test "floors that meet only at corners pass the check, but no search steps between them" {
  var world = flat_ground(two_chunks, height: 12)
  for x in 0..32 {
    for z in 0..16 {
      if (x + z) % 2 == 1 { world.set_solid(Cell(x, 0, z), false) }
    }
  }

  (from, to) = (Cell(0, 1, 0), Cell(7, 1, 7))
  expect world.first_fault(person, List.filled_by(8, n => Cell(n, 1, n))) is none
  expect not world.can_reach(person, from, to)
  expect world.route(person, from, to) fails :unreachable
  expect world.approach(person, from, [to], reach: 0)
    == Approach { route: [from], outcome: :falls_short, target: 0 }
}

test "an approach to a target in the floor or under the world ends on top of it" {
  var world = flat_ground(two_chunks, height: 12)
  (floor, under, outside) = (Cell(12, 0, 8), Cell(12, -1, 8), Cell(40, 1, 8))
  route = List.filled_by(11, n => Cell(2 + n, 1, 8))
  expect world.approach(person, start, [floor], reach: 0)
    == Approach { route, outcome: :falls_short, target: 0 }
  expect world.approach(person, start, [floor], reach: 1)
    == Approach { route, outcome: :arrives, target: 0 }
  expect world.approach(person, start, [under], reach: 16)
    == Approach { route, outcome: :falls_short, target: 0 }
  expect world.approach(person, start, [outside, floor, floor], reach: 1)
    == Approach { route, outcome: :arrives, target: 1 }
}

test "a block in a copy of a world changes the copy's answers, and not the original's" {
  var world = flat_ground(two_chunks, height: 12)
  (from, to) = (Cell(0, 1, 8), Cell(31, 1, 8))
  route = world.route(person, from, to)
  expect route.size - 1 == 31

  var other = copy world
  other.set_solid(Cell(20, 2, 8), true)
  expect other.first_fault(person, route) == Fault { index: 20, reason: :blocked }
  expect other.route(person, from, to).size - 1 == 33
  expect world.first_fault(person, route) is none
  expect world.route(person, from, to).size - 1 == 31
}

test "an approach with a limit goes round a wall only if that brings it closer" {
  var world = flat_ground(two_chunks, height: 12)
  add_wall(edit world, x: 8, first_z: 0, last_z: 14)
  (from, beside, target) = (Cell(7, 1, 0), Cell(9, 1, 1), Cell(9, 1, 0))
  expect world.approach(person, from, [target], reach: 0, limit: 30)
    == Approach { route: [from], outcome: :falls_short, target: 0 }
  round = world.approach(person, from, [target], reach: 0, limit: 31)
  expect round.outcome is :falls_short and round.route.size - 1 == 31
  expect round.route.last() == beside
  expect world.approach(person, beside, [target], reach: 0, limit: 31)
    == Approach { route: [beside, target], outcome: :arrives, target: 0 }
}

// Users aren't promised these. They're here to show when a change moves one.
test "an approach chooses the same one of several ends that are equally good" {
  var world = flat_ground(two_chunks, height: 12)
  corner = Cell(2, 1, 2)
  near = world.approach(person, corner, [Cell(12, 1, 12)], reach: 3)
  expect near.outcome is :arrives and near.route.size - 1 == 17
  expect near.route.last() == Cell(12, 1, 9)

  far = world.approach(person, corner, [Cell(30, 1, 14)], reach: 3, limit: 10)
  expect far.outcome is :falls_short and far.route.last() == Cell(12, 1, 2)

  (west, east) = (Cell(4, 1, 8), Cell(12, 1, 8))
  between = world.approach(person, Cell(8, 1, 8), each([west, east], [east, west]), reach: 0)
  expect between.outcome is :arrives and between.route.last() == west
}
