// Getting within reach of a target, or as close as possible, in worlds that are built by hand.
import walkers { Approach, ArmReach, Cell, Creature, Fault, Outcome, StepLimit, World }
import /support/creatures { golem, person }
import /support/ground { add_wall, flat_ground, ground_with }
import /support/plots { Plot }
import ./model { is_along_axes }
import ./scenes { chest, doorway, is_house, lot }

const start = Cell(2, 1, 8)

type Summary { outcome: Outcome, end: Cell, steps: Int, target: Size = 0 }

fn arrives(end: Cell, steps: Int, target: Size = 0) -> Summary {
  Summary { outcome: :arrives, end, steps, target }
}

fn falls_short(end: Cell, steps: Int, target: Size = 0) -> Summary {
  Summary { outcome: :falls_short, end, steps, target }
}

// Approaches some targets, and checks the route against the cells alone.
fn ask(
  edit world: World,
  targets: [Cell],
  reach: ArmReach,
  limit: StepLimit? = none,
  from: Cell = start,
  creature: Creature = person,
) -> Summary {
  Approach { route, outcome, target } = world.approach(creature, from, targets, reach, limit)
  var cells = copy world
  cells.forget(creature)
  expect route[0] == from and cells.first_fault(creature, route) is none and is_along_axes(route)
  Summary { outcome, end: route[route.size - 1], steps: route.size - 1, target }
}

test "a target in mid-air is approached until it's within reach, or the limit is" {
  var world = flat_ground(lot, height: 12)
  player = [Cell(12, 3, 8)]
  expect ask(edit world, player, reach: 1) == arrives(Cell(12, 1, 8), 10)
  expect ask(edit world, player, reach: 3) == arrives(Cell(10, 1, 8), 8)
  expect ask(edit world, player, reach: 0) == falls_short(Cell(12, 1, 8), 10)
  expect ask(edit world, player, reach: 1, limit: 10) == arrives(Cell(12, 1, 8), 10)
  expect ask(edit world, player, reach: 1, limit: 9) == falls_short(Cell(11, 1, 8), 9)
  expect ask(edit world, player, reach: 1, limit: 0) == falls_short(start, 0)
}

test "a chest is approached through the door, unless that's too far" {
  var world = ground_with(lot, height: 12, is_house)
  expect ask(edit world, [chest], reach: 2) == arrives(Cell(11, 1, 8), 19)
  expect ask(edit world, [chest], reach: 2, limit: 10) == falls_short(Cell(7, 1, 8), 5)
}

test "filling the doorway flags the route, and digging through the wall gives another" {
  var world = ground_with(lot, height: 12, is_house)
  outside = Cell(7, 1, 8)
  route = world.approach(person, start, [chest], reach: 2).route
  for cell in doorway { world.set_solid(cell, true) }
  expect world.first_fault(person, route) == Fault { index: 18, reason: :blocked }
  expect ask(edit world, [chest], reach: 2) == falls_short(outside, 5)
  expect ask(edit world, [chest], reach: 2, from: outside) == falls_short(outside, 0)

  world.set_solid(Cell(8, 1, 8), false)
  expect world.touches(person, outside, chest, 2)
  expect ask(edit world, [chest], reach: 2) == arrives(outside, 5)
}

test "a creature that's too big for the doorway reaches in" {
  var world = ground_with(lot, height: 12, is_house)
  expect ask(edit world, [chest], reach: 4, creature: golem) == arrives(Cell(13, 1, 8), 17)
  expect ask(edit world, [chest], reach: 3, creature: golem) == falls_short(Cell(5, 1, 8), 3)
}

test "the target that takes the fewest steps wins, and the first that's touched is named" {
  var world =
    ground_with(lot, height: 12, cell => cell.x == 8 and cell.y <= 2 and 0 <= cell.z <= 14)
  expect ask(edit world, [Cell(9, 1, 7), Cell(1, 1, 7)], reach: 1, from: Cell(7, 1, 7))
    == arrives(Cell(2, 1, 7), 5, target: 1)
  expect ask(edit world, [Cell(1, 1, 0), Cell(9, 1, 0)], reach: 0, from: Cell(7, 1, 0))
    == arrives(Cell(9, 1, 0), 4, target: 1)
  targets = [Cell(1, 1, 7), Cell(7, 3, 7), Cell(7, 0, 7)]
  expect ask(edit world, targets, reach: 1, from: Cell(7, 1, 7))
    == arrives(Cell(7, 1, 7), 0, target: 1)
}

test "a creature drops from a ledge to a target, but can only reach up to one" {
  var world = ground_with(lot, height: 12, cell => cell.x >= 8 and cell.y <= 2)
  expect ask(edit world, [start], reach: 1, from: Cell(12, 3, 8)) == arrives(Cell(3, 1, 8), 9)
  expect ask(edit world, [Cell(9, 3, 8)], reach: 2) == falls_short(Cell(7, 1, 8), 5)
  expect ask(edit world, [Cell(9, 3, 8)], reach: 3) == arrives(Cell(7, 1, 8), 5)
}

test "a distant pillar is approached as far as the loaded chunks go" {
  var world =
    ground_with(Plot(40, 1), height: 12, cell => cell.x == 600 and cell.z == 8 and cell.y <= 6)
  top = [Cell(600, 7, 8)]
  beside = [Cell(599, 1, 8), Cell(601, 1, 8), Cell(600, 1, 7), Cell(600, 1, 9)]
  long = ask(edit world, top, reach: 6)
  expect long.outcome is :arrives and beside.has(long.end)
  short = ask(edit world, top, reach: 5)
  expect short.outcome is :falls_short and beside.has(short.end)

  world.unload(20, 0)
  cut_off = ask(edit world, top, reach: 6)
  expect cut_off.outcome is :falls_short and cut_off.end == Cell(319, 1, 8)
}

test "a target outside the loaded world is never touched, and its gap is exact" {
  var world = flat_ground(lot, height: 12)
  edge = Cell(15, 1, 8)
  expect ask(edit world, [Cell(16, 1, 8)], reach: 16) == falls_short(edge, 13)
  targets = [Cell(Int.min_value(), 1, 8), Cell(Int.max_value(), 1, 8)]
  expect ask(edit world, targets, reach: 16) == falls_short(edge, 13, target: 1)
}

test "an end at exactly 64 steps is found, though it's by the target that looks further" {
  // The first target is just over a wall, whose end is 32 columns away.
  var world = flat_ground(Plot(10, 5, first: (-5, -2)), height: 8)
  add_wall(edit world, x: 1, first_z: -31, last_z: 31)
  from = Cell(0, 1, 0)
  over = Cell(2, 1, 0)
  for far in [Cell(-64, 1, 0), Cell(-30, 1, 34), Cell(-40, 1, -24)] {
    expect ask(edit world, [over, far], reach: 0, from: from) == arrives(far, 64, target: 1)
    expect ask(edit world, [over, far], reach: 0, limit: 64, from: from)
      == arrives(far, 64, target: 1)
    limited = ask(edit world, [over, far], reach: 0, limit: 63, from: from)
    expect limited.outcome is :falls_short and limited.steps == 63 and limited.target == 1
  }
}

test "of two ends that are both far off, the one that only looks nearer isn't taken" {
  // The target over the wall is 4 columns away, but over 300 steps.
  var world = flat_ground(Plot(21, 21, first: (-10, -10)), height: 8)
  add_wall(edit world, x: 4, first_z: -150, last_z: 149)
  over = Cell(6, 1, 8)
  far = Cell(-98, 1, 8)
  expect ask(edit world, [over, far], reach: 0) == arrives(far, 100, target: 1)
  expect ask(edit world, [far, over], reach: 0) == arrives(far, 100, target: 0)
}

test "a target is approached at the edge of the map, and one that's past it is never touched" {
  (chunk, outward) = each(((1 << 31) - 1, 1), (-(1 << 31), -1))
  var world = flat_ground(Plot(1, 1, first: (chunk, chunk)), height: 0xffff)
  middle = Cell(16 * chunk + 8, 1, 16 * chunk + 8)
  last = 16 * chunk + if outward > 0 { 15 } else { 0 }
  corner = Cell(last, 1, last)
  steps = 2 * (last - middle.x).abs()
  expect ask(edit world, [corner], reach: 0, from: middle) == arrives(corner, steps)
  for past in [1, 2, 1 << 40] {
    target = Cell(last + outward * past, 1, last + outward * past)
    expect ask(edit world, [target], reach: 16, from: middle) == falls_short(corner, steps)
  }
}

test "a bad start is reported before an empty list" {
  var world = flat_ground(lot, height: 12)
  expect world.approach(person, start, [], reach: 16) fails :no_targets
  expect world.approach(person, Cell(2, 2, 8), [], reach: 16) fails :cannot_stand_at_start
  expect world.approach(person, Cell(2, 2, 8), [start], reach: 16) fails :cannot_stand_at_start
}
