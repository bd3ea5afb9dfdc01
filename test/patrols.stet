// Times checking and cutting long routes after edits, which has to be in proportion to their
// length.
import walkers { Cell, Creature, Fault, World }

const person = Creature { width: 1, height: 2, max_jump: 1, max_drop: 3 }

fn main() { circle_four_chunks() }

// Flat ground in four chunks, which meet at (16, 16).
fn square() -> World {
  var world = World(12)
  for n in 0..4 { world.load_packed(n % 2, n / 2, [[u64(1); 256]]) }
  world
}

fn timed<T>(work: fn() -> T) -> (T, Duration) {
  start = Clock.monotonic()
  result = work()
  (result, Clock.monotonic() - start)
}

fn circle_four_chunks() {
  patrol = List.filled_by(2_000_001, n => Cell(16 - (n + 1) / 2 % 2, 1, 16 - n / 2 % 2))
  for is_blocked in [false, true] {
    block = if is_blocked { Cell(15, 2, 15) } else { Cell(2, 5, 2) }
    expected: Fault? = if is_blocked { Fault { index: 2, reason: :blocked } } else { none }
    var world = square()
    world.prepare(person)
    world.set_solid(block, true)
    (fault, checking) = timed(() => world.first_fault(person, patrol))
    (cut, cutting) = timed(() => world.cut_corners(person, patrol))
    if fault != expected { panic("the patrol has the wrong fault") }
    if cut.size != (if is_blocked { patrol.size } else { 1_000_001 }) {
      panic("the patrol was cut wrongly")
    }

    Console.print("two million spots are checked in {checking}, and cut in {cutting}")
    if max(checking, cutting) >= 1s { panic("the patrol took too long") }
  }
}
