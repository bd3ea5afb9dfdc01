// corners [CHUNKS]
//
// Times cutting long routes and checking the cut ones, beside finding them, on a square landscape
// that's CHUNKS chunks on a side. It panics if an answer isn't that of a world with only the cells.
import random { Rng }
import walkers { Cell, Creature, World }
import /support/creatures { golem, ogre, person, spider }
import /support/plots { Plot }
import ./arguments { chunks_asked }
import ./landscape

const queries = 1000
const least_steps = 200

const kinds = [("person", person), ("spider", spider), ("ogre", ogre), ("golem", golem)]

// The later jobs come after all the routes are found, when few are remembered or in the cache.
type Job = finding | cutting | checking | cutting_later | checking_later

type Trip { route: List<Cell>, cut: List<Cell> = [], times: [Duration; 5] = [0s; 5] }

fn main() -> u8 {
  chunks = chunks_asked("corners", least: 32) else return 2
  plot = Plot(chunks, chunks)
  var world = landscape.world(plot), rng = random.new(1)
  cells = copy world
  for (name, creature) in kinds {
    var trips = List<Trip>()
    while trips.size < queries {
      var trip = find_trip(edit world, creature, plot, edit rng) else continue
      trip.cut_route(world, creature, :cutting)
      trip.check_cut(world, creature, :checking)
      trips.push(trip)
    }

    for edit trip in trips { trip.cut_route(world, creature, :cutting_later) }
    for edit trip in trips { trip.check_cut(world, creature, :checking_later) }
    for trip in trips { trip.compare(cells, creature) }
    report(name, trips)
  }

  0
}

// Returns none unless there's a long route between two spots that it picks.
fn find_trip(edit world: World, creature: Creature, plot: Plot, edit rng: Rng) -> Trip? {
  from = try plot.try_spot(edit world, creature, edit rng)
  to = try plot.try_spot(edit world, creature, edit rng)
  start = Clock.monotonic()
  var trip = Trip { route: world.route(creature, from, to) catch _ { return none } }
  trip.times[Int(Job.finding)] = Clock.monotonic() - start
  if trip.route.size > least_steps { trip } else { none }
}

fn Trip.cut_route(edit self, world: World, creature: Creature, job: Job) {
  start = Clock.monotonic()
  @cut = world.cut_corners(creature, @route)
  @times[Int(job)] = Clock.monotonic() - start
}

fn Trip.check_cut(edit self, world: World, creature: Creature, job: Job) {
  start = Clock.monotonic()
  if world.first_fault(creature, @cut) is not none { panic("a cut route has a fault") }
  @times[Int(job)] = Clock.monotonic() - start
}

fn Trip.compare(self, cells: World, creature: Creature) {
  if cells.first_fault(creature, @cut) is not none { panic("a cut route breaks the rules") }
  if cells.cut_corners(creature, @route) != @cut { panic("a route was cut in two ways") }
  if cells.cut_corners(creature, @cut) != @cut { panic("a cut route still had a corner") }
}

fn report(name: Str, trips: [Trip]) {
  steps = trips.sum(trip => trip.route.size - 1) / trips.size
  corners = trips.sum(trip => trip.route.size - trip.cut.size) / trips.size
  Console.print("{name}: {trips.size} routes, at {steps} steps and {corners} cut corners a route")
  for job in Job.all {
    micros = trips.map(trip => trip.times[Int(job)].micros()).sorted()
    slower = trips.count(trip => trip.times[Int(job)] > trip.times[Int(Job.finding)])
    Console.print(
      "  {job.name.pad_end(16)}median {micros[micros.size / 2]} us, "
        + "mean {micros.sum() / micros.size} us, {slower} slower than finding"
    )
  }
}
