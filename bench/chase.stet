// chase [CHUNKS]
//
// Times approaches on a square landscape that's CHUNKS chunks on a side, beside routes to goals
// that are as far off.
import random { Rng }
import walkers { Cell, Creature, StepLimit, World }
import /support/creatures { golem, ogre, person }
import /support/plots { Plot }
import /support/timing { summary }
import ./arguments { chunks_asked }
import ./landscape

const queries = 2000
const near = 24
const reach = 3

const kinds = [("person", person), ("ogre", ogre), ("golem", golem)]

// Where a player is. One who's `anywhere` is at any spot, on the surface or in a tunnel. One who's
// `sealed_in` is in the rock, up to 20 levels under the surface.
type Player = anywhere | on_top | jumping | up_a_tree | sealed_in

type Bench { world: World, plot: Plot, rng: Rng }

fn main() -> u8 {
  chunks = chunks_asked("chase", least: 4) else return 2
  plot = Plot(chunks, chunks)
  var bench = Bench { world: landscape.world(plot), plot, rng: random.new(1) }
  for (name, creature) in kinds {
    Console.print(name)
    bench.world.prepare(creature)
    bench.time_routes(creature)
    for player in Player.all {
      bench.time_approaches(creature, player, count: 1, limit: none)
    }

    for player in Player.all {
      bench.time_approaches(creature, player, count: 100, limit: none)
    }

    for player in Player.all { bench.time_approaches(creature, player, count: 1, limit: 64) }
    bench.time_approaches(creature, :anywhere, count: 1, limit: 16)
    bench.time_far_targets(creature)
  }

  Console.print("person, with the middle row of chunks unloaded")
  for x in 0..chunks { bench.world.unload(x, chunks / 2) }
  bench.time_crossings()

  0
}

// Returns none if it finds no tree.
fn Bench.place(edit self, player: Player, center: Cell) -> Cell? {
  for _ in 0..1000 {
    spot = Plot.around(center, near).any_spot(edit @world, person, edit @rng)
    top = @world.spots_in_column(person, spot.x, spot.z).last() else panic("it has a spot")
    match player {
      :anywhere => return spot
      :on_top => return top
      :jumping => return Cell { ..spot, y: spot.y + 1 }
      :up_a_tree => if landscape.has_tree(top.x, top.z) { return top }
      :sealed_in => return Cell { ..top, y: top.y - @rng.between(4, 20) }
    }
  }

  none
}

fn Bench.time_routes(edit self, creature: Creature) {
  var times = List<Duration>()
  for _ in 0..queries {
    from = @plot.any_spot(edit @world, creature, edit @rng)
    to = Plot.around(from, near).any_spot(edit @world, creature, edit @rng)
    start = Clock.monotonic()
    _ = @world.route(creature, from, to) catch :unreachable { [] }
    times.push(Clock.monotonic() - start)
  }

  report("route", times)
}

fn Bench.time_approaches(
  edit self,
  creature: Creature,
  player: Player,
  count: Size,
  limit: StepLimit?,
) {
  var times = List<Duration>(), arrivals = 0
  while times.size < queries {
    from = @plot.any_spot(edit @world, creature, edit @rng)
    var targets = List<Cell>()
    while targets.size < count { targets.push(@place(player, from) else break) }
    if targets.size < count { continue }

    // A player who's sealed in has a cell to stand in.
    dug = if player is :sealed_in {
      targets.flat_map(feet => [feet, Cell { ..feet, y: feet.y + 1 }])
    } else {
      []
    }

    rock = dug.filter(cell => @world.is_solid(cell) == true)
    for cell in rock { @world.set_solid(cell, false) }
    @world.prepare(creature)

    if @world.can_stand(creature, from) {
      start = Clock.monotonic()
      approach = @world.approach(creature, from, targets, reach, limit)
      times.push(Clock.monotonic() - start)
      arrivals += Int(approach.outcome is :arrives)
    }

    for cell in rock { @world.set_solid(cell, true) }
  }

  within = if limit is some(steps) { " within {steps}" } else { "" }
  report("{count} {player}{within}, {100 * arrivals / queries}% arrive", times)
}

// These can be anywhere, and the last two kinds make it fall short of something far larger than a
// tree.
fn Bench.time_far_targets(edit self, creature: Creature) {
  for count in [1, 100] {
    for (kind, rise, shift) in [("far", 0, 0), ("in the sky", 1000, 0), ("outside", 0, 1 << 60)] {
      var times = List<Duration>()
      for _ in 0..queries / 20 {
        from = @plot.any_spot(edit @world, creature, edit @rng)
        targets = List.filled_by(count, _ => {
          spot = @plot.any_spot(edit @world, person, edit @rng)
          Cell(spot.x + shift, spot.y + rise, spot.z)
        })

        start = Clock.monotonic()
        _ = @world.approach(creature, from, targets, reach)
        times.push(Clock.monotonic() - start)
      }

      report("{count} {kind}", times)
    }
  }
}

// The start and the target are in two halves that aren't joined, which makes the slowest refusals.
fn Bench.time_crossings(edit self) {
  var refusals = List<Duration>(), approaches = List<Duration>()
  middle = (@plot.high_z + 1) / 2
  @world.prepare(person)
  while refusals.size < queries / 20 {
    from = @plot.any_spot(edit @world, person, edit @rng)
    to = @plot.any_spot(edit @world, person, edit @rng)
    if from.z > middle or to.z < middle { continue }
    start = Clock.monotonic()
    _ = @world.route(person, from, to) catch :unreachable { [] }
    refused = Clock.monotonic()
    _ = @world.approach(person, from, [to], reach)
    refusals.push(refused - start)
    approaches.push(Clock.monotonic() - refused)
  }

  report("no route", refusals)
  report("falling short", approaches)
}

fn report(label: Str, times: [Duration]) { Console.print("  {label.pad_end(38)}{summary(times)}") }
