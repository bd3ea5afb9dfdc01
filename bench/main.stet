// bench [CHUNKS]
//
// Times the package on a square landscape that's CHUNKS chunks on a side. It also checks each
// route, and compares some with a breadth-first search. It panics if they disagree.
import random { Rng }
import walkers { Cell, Creature, World }
import /support/creatures { ogre, person }
import /support/distances { plain_distances }
import /support/plots { Plot }
import /support/timing { summary }
import ./arguments { chunks_asked }
import ./landscape

const queries = 1000
const compared = 3
const near = 24
const near_steps = 64
const origin = Cell(0, 0, 0)

const kinds = [("person", person), ("ogre", ogre)]

fn main() -> u8 {
  chunks = chunks_asked("bench", least: 2) else return 2
  var world = landscape.world(Plot(chunks, chunks)), rng = random.new(1)
  side = 16 * chunks
  Console.print("{side} by {landscape.height} by {side} cells")
  for (name, creature) in kinds {
    // The world trusts the routes that it has just found, so they're also checked in one that has
    // only its cells.
    var cells = copy world
    cells.forget(creature)

    start = Clock.monotonic()
    world.prepare(creature)
    Console.print("{name}: prepared in {(Clock.monotonic() - start).ms()} ms")
    time_routes(edit world, cells, creature, side, reach: near, edit rng)
    time_routes(edit world, cells, creature, side, reach: side, edit rng)
    time_digging(edit world, creature, side, edit rng)
    compare_lengths(edit world, creature, side, edit rng)
    compare_near_lengths(edit world, creature, side, least: 0, most: near_steps, edit rng)
    compare_near_lengths(edit world, creature, side, least: near_steps + 1, most: 80, edit rng)
  }

  0
}

fn time_routes(
  edit world: World,
  cells: World,
  creature: Creature,
  side: Int,
  reach: Int,
  edit rng: Rng,
) {
  var found = List<Duration>(), refused = List<Duration>(), checks = List<Duration>(), steps = 0
  for _ in 0..queries {
    from = Plot.around(origin, side).any_spot(edit world, creature, edit rng)
    to = Plot.around(from, reach).any_spot(edit world, creature, edit rng)
    start = Clock.monotonic()
    route = world.route(creature, from, to) catch :unreachable {
      refused.push(Clock.monotonic() - start)
      continue
    }

    end = Clock.monotonic()
    if world.first_fault(creature, route) is not none { panic("a route has a fault") }
    checks.push(Clock.monotonic() - end)
    if cells.first_fault(creature, route) is not none { panic("a route breaks the rules") }
    found.push(end - start)
    steps += route.size - 1
  }

  Console.print("  goals within {reach} columns, at {steps / max(found.size, 1)} steps a route")
  report("    route", found)
  report("    no route", refused)
  report("    check", checks)
}

fn time_digging(edit world: World, creature: Creature, side: Int, edit rng: Rng) {
  var times = List<Duration>()
  for _ in 0..queries {
    spot = Plot.around(origin, side).any_spot(edit world, creature, edit rng)
    start = Clock.monotonic()
    world.set_solid(Cell(spot.x, spot.y - 1, spot.z), false)
    if world.prepare(creature) > 4 { panic("digging rebuilt a distant chunk") }
    times.push(Clock.monotonic() - start)
  }

  report("  dig and rebuild", times)
}

fn compare_lengths(edit world: World, creature: Creature, side: Int, edit rng: Rng) {
  var lengths = List<Length>()
  for _ in 0..compared {
    from = Plot.around(origin, side).any_spot(edit world, creature, edit rng)
    distances = plain_distances(edit world, creature, from)
    for _ in 0..queries / compared {
      to = Plot.around(from, side).any_spot(edit world, creature, edit rng)
      if world.can_reach(creature, from, to) != distances.has(to) { panic("a wrong answer") }
      shortest = distances.get(to) else continue
      lengths.push(Length { taken: world.route(creature, from, to).size - 1, shortest })
    }
  }

  report_lengths("anywhere", lengths)
}

// One long way round matters far more to a short route. Those are rare, so this takes a larger
// sample.
fn compare_near_lengths(
  edit world: World,
  creature: Creature,
  side: Int,
  least: Int,
  most: Int,
  edit rng: Rng,
) {
  var lengths = List<Length>()
  for _ in 0..queries {
    from = Plot.around(origin, side).any_spot(edit world, creature, edit rng)
    distances = plain_distances(edit world, creature, from, limit: most)
    goals = distances.entry_list().filter(goal => goal.value >= least)
    for _ in 0..100 {
      goal = rng.choice(goals) else break
      taken = world.route(creature, from, goal.key).size - 1
      if goal.value <= near_steps and taken != goal.value {
        panic("a near goal didn't get a shortest route")
      }

      lengths.push(Length { taken, shortest: goal.value })
    }
  }

  report_lengths("{least} to {most} steps away", lengths)
}

// The steps of a route, and of the shortest one between its ends.
type Length { taken: Int, shortest: Int }

fn Length.excess_percent(self) -> Int { 100 * (@taken - @shortest) / max(@shortest, 1) }

fn report_lengths(goals: Str, lengths: [Length]) {
  worst = lengths.max_by(length => length.excess_percent()) else return
  extra = lengths.sum(length => length.taken - length.shortest)
  excess = 100.0 * F64(extra) / F64(max(lengths.sum(length => length.shortest), 1))
  Console.print(
    "  {lengths.size} routes to goals {goals} are {excess.to_fixed(1)}% longer than the shortest"
  )
  Console.print(
    "    {lengths.count(length => length.taken == length.shortest)} are as short, "
      + "{lengths.count(length => length.excess_percent() > 25)} are over 25% longer, "
      + "and the worst has {worst.taken} steps where {worst.shortest} do"
  )
  if excess > 5.0 { panic("routes don't average within 5% of the shortest") }
}

fn report(label: Str, times: [Duration]) {
  if times.is_empty() { return }
  Console.print("{label.pad_end(18)}{times.size} times, {summary(times)}")
}
