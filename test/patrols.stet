// Times checking and cutting long routes after edits, which has to be in proportion to their
// length.
import random { Rng }
import walkers { Cell, Creature, Fault }
import /support/creatures { person }
import /support/ground { flat_chunk, flat_ground }
import /support/plots { Plot }
import /support/timing { timed }

// These meet at (16, 16).
const four_chunks = Plot(2, 2)

fn main() {
  var rng = random.new(1)
  for _ in 0..100 { compare_with_cells(edit rng) }
  circle_four_chunks()
}

// Wanders from near where the chunks meet, with some diagonal steps, and then retraces its steps.
fn random_lap(edit rng: Rng) -> List<Cell> {
  var way: List<Cell> = [Cell(rng.between(14, 17), 1, rng.between(14, 17))]
  for _ in 0..rng.between(1, [2, 12][rng.below(2)]) {
    (dx, dz) = [(1, 0), (-1, 0), (0, 1), (0, -1), (1, 1), (-1, 1)][rng.below(6)]
    last = way[way.size - 1]
    way.push(Cell(last.x + dx, 1, last.z + dz))
  }

  way + way[1..way.size - 1].reversed()
}

// Draws a patrol, and changes some chunks without blocking it. It's timed beside a world that has
// only the cells, which checks each spot once.
fn compare_with_cells(edit rng: Rng) {
  lap = random_lap(edit rng)
  patrol = List.filled_by(400_000, n => lap[n % lap.size])
  creature = Creature { ..person, width: rng.between(1, 2) }
  var world = flat_ground(four_chunks, height: 12)
  world.prepare(creature)
  for _ in 0..rng.between(1, 3) {
    if rng.chance(0.7) {
      world.set_solid(Cell(rng.below(32), 5, rng.below(32)), true)
    } else {
      (x, z) = (rng.below(2), rng.below(2))
      if rng.chance(0.5) { world.unload(x, z) }
      world.load_packed(x, z, flat_chunk(height: 12))
    }
  }

  var cells = copy world
  cells.forget(creature)
  times = [cells, world].map(each => {
    (fault, time) = timed(() => each.first_fault(creature, each.cut_corners(creature, patrol)))
    if fault is not none { panic("a good patrol was flagged") }
    time
  })

  // The extra second is for a machine that's busy with other scripts.
  if times[1] > times[0] * 10 + 1s {
    Log.line("a lap of {lap.size} steps took {times[1]}, against {times[0]}")
    panic("an edit made a patrol far slower")
  }
}

fn circle_four_chunks() {
  patrol = List.filled_by(2_000_001, n => Cell(16 - (n + 1) / 2 % 2, 1, 16 - n / 2 % 2))
  for is_blocked in [false, true] {
    block = if is_blocked { Cell(15, 2, 15) } else { Cell(2, 5, 2) }
    expected: Fault? = if is_blocked { Fault { index: 2, reason: :blocked } } else { none }
    var world = flat_ground(four_chunks, height: 12)
    world.prepare(person)
    world.set_solid(block, true)
    (fault, checking) = timed(() => world.first_fault(person, patrol))
    (cut, cutting) = timed(() => world.cut_corners(person, patrol))
    if fault != expected { panic("the patrol has the wrong fault") }
    if cut.size != (if is_blocked { patrol.size } else { 1_000_001 }) {
      panic("the patrol was cut wrongly")
    }

    Console.print("two million spots are checked in {checking}, and cut in {cutting}")
    if max(checking, cutting) >= 1s { panic("the patrol took too long") }
  }
}
