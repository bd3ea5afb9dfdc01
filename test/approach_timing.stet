// Times approaches to very many targets. Where those lie mustn't make one far slower.
import random { Rng }
import walkers { Approach, Cell, StepLimit }
import /support/creatures { person }
import /support/ground { flat_ground }
import /support/plots { Plot }
import /support/timing { timed }

const reach = 3

fn main() {
  var rng = random.new(1)
  for _ in 0..30 {
    level = rng.between(50, 2500)
    compare_with_low((_, _) => level, edit rng)
  }

  for _ in 0..60 {
    (level, along_x, along_z) = (rng.between(1250, 2000), Slope(edit rng), Slope(edit rng))
    compare_with_low((a, b) => level + along_x.rise(a) + along_z.rise(b), edit rng)
  }

  walk_toward_a_million((_, _) => 2010)
  walk_toward_a_million((a, b) => 2010 - a - b)
  stay_under_a_platform()
}

// A target over each column of a square, at a level that depends on where in the square that is.
fn sheet(corner: Int, side: Int, level: fn(Int, Int) -> Int) -> List<Cell> {
  List.filled_by(
    side * side,
    n => Cell(corner + n % side, level(n % side, n / side), corner + n / side),
  )
}

// It rises by some quarters of a level for each column, on both sides of a fold. Most have a level
// a column, since that gives the most targets the same gap.
type Slope { quarters: Int, fold: Int }

fn Slope.new(edit rng: Rng) -> Slope {
  quarters = if rng.chance(0.7) { 4 * rng.between(-1, 1) } else { rng.between(-8, 8) }
  Slope { quarters, fold: [0, 150, 299][rng.below(3)] }
}

fn Slope.rise(self, along: Int) -> Int { @quarters * (along - @fold).abs() / 4 }

// Draws a question about up to 90,000 targets, which fill a square or are scattered over it, and
// are blocks or open cells. It's timed beside the same one with the targets level, and only just
// out of reach.
fn compare_with_low(level: fn(Int, Int) -> Int, edit rng: Rng) {
  height = [256, 2048][rng.below(2)]
  (share, are_blocks) = ([1.0, 1.0, 0.3, 0.05][rng.below(4)], rng.chance(0.5))
  from = Cell(rng.below(400), 1, rng.below(400))
  limit: StepLimit? = if rng.chance(0.7) { none } else { 64 }
  high = sheet(50, 300, level).filter(_ => rng.chance(share))
  times = [high.map(target => Cell { ..target, y: 6 }), high].map(targets => {
    var world = flat_ground(Plot(25, 25), height)
    for target in targets {
      if are_blocks and world.is_solid(target) == false { world.set_solid(target, true) }
    }

    world.prepare(person)
    timed(() => world.approach(person, from, targets, reach, limit)).1
  })

  // The extra second is for a machine that's busy with other scripts.
  if times[1] > times[0] * 5 + 1s {
    Log.line("{high.size} targets from level {high[0].y} took {times[1]}, against {times[0]}")
    panic("where the targets lie made an approach far slower")
  }
}

fn walk_toward_a_million(level: fn(Int, Int) -> Int) {
  var world = flat_ground(Plot(80, 80), height: 2048)
  (from, targets) = (Cell(100, 1, 100), sheet(200, 1000, level))
  (approach, time) = timed(() => world.approach(person, from, targets, reach, limit: 64))
  Approach { route, outcome, target } = approach
  if route.size != 65 or route[64].x + route[64].z != 264 or outcome is :arrives or target != 0 {
    panic("the creature didn't head for the nearest corner")
  }

  Console.print("toward a million targets in {time}")
  if time >= 10s { panic("an approach with a limit took too long") }
}

fn stay_under_a_platform() {
  var world = flat_ground(Plot(64, 64), height: 256)
  targets = sheet(0, 1000, (_, _) => 200)
  for block in targets { world.set_solid(block, true) }
  from = Cell(10, 1, 10)
  (approach, time) = timed(() => world.approach(person, from, targets, reach))
  if approach != (Approach { route: [from], outcome: :falls_short, target: 10_010 }) {
    panic("the creature didn't stay under its target")
  }

  Console.print("under a platform of a million targets in {time}")
  if time >= 10s { panic("an approach with no limit took too long") }
}
