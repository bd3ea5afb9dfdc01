// Times approaches to very many targets. Where those lie mustn't make one far slower.
import walkers { Approach, Cell, Creature, StepLimit, World }

const person = Creature { width: 1, height: 2, max_jump: 1, max_drop: 3 }

fn main() {
  walk_toward_a_million((_, _) => 2010)
  stay_under_a_platform()
}

fn plain(height: Int, chunks: Int) -> World {
  var world = World(height), slabs = List.filled(height.ceil_div(64), [u64(0); 256])
  slabs[0].fill(1)
  for n in 0..chunks * chunks { world.load_packed(n % chunks, n / chunks, slabs) }
  world
}

// A target over each column of a square, at a level that depends on where in the square that is.
fn sheet(corner: Int, side: Int, level: fn(Int, Int) -> Int) -> List<Cell> {
  List.filled_by(
    side * side,
    n => Cell(corner + n % side, level(n % side, n / side), corner + n / side),
  )
}

fn timed(
  edit world: World,
  from: Cell,
  targets: [Cell],
  limit: StepLimit?,
) -> (Approach, Duration) {
  start = Clock.monotonic()
  approach = world.approach(person, from, targets, reach: 3, limit: limit)
  (approach, Clock.monotonic() - start)
}

fn walk_toward_a_million(level: fn(Int, Int) -> Int) {
  var world = plain(2048, 80)
  (approach, time) = timed(edit world, Cell(100, 1, 100), sheet(200, 1000, level), limit: 64)
  Approach { route, outcome, target } = approach
  if route.size != 65 or route[64].x + route[64].z != 264 or outcome is :arrives or target != 0 {
    panic("the creature didn't head for the nearest corner")
  }

  Console.print("toward a million targets in {time}")
  if time >= 10s { panic("an approach with a limit took too long") }
}

fn stay_under_a_platform() {
  var world = plain(256, 64)
  targets = sheet(0, 1000, (_, _) => 200)
  for block in targets { world.set_solid(block, true) }
  from = Cell(10, 1, 10)
  (approach, time) = timed(edit world, from, targets, limit: none)
  if approach != (Approach { route: [from], outcome: :falls_short, target: 10_010 }) {
    panic("the creature didn't stay under its target")
  }

  Console.print("under a platform of a million targets in {time}")
  if time >= 10s { panic("an approach with no limit took too long") }
}
