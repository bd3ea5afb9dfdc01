// Draws worlds, creatures and questions, and tries every way to walk and ask again. The worlds have
// to be large, since a goal within 64 steps gets a shortest route, and those never lead back.
import random { Rng }
import walkers { Cell, Creature, StepLimit, World }
import /bench/landscape
import /support/ground { flat_ground }
import /support/plots { Plot }
import /tests/pacing { find_repeat }

// The plot has the chunks that are loaded.
type Ground { world: World, plot: Plot }

fn main() {
  var rng = random.new(1)
  var hills = Ground { world: landscape.world(Plot(16, 16)), plot: Plot(16, 16) }
  for _ in 0..150 { hills.ask(random_jumper([1, 1, 2, 3], edit rng), edit rng) }
  for _ in 0..200 {
    var ground = fields(edit rng)
    creature = random_jumper([1, 1, 1, 2, 3, 6, 20], edit rng)
    for _ in 0..4 { ground.ask(creature, edit rng) }
  }
}

fn random_jumper(widths: [Int], edit rng: Rng) -> Creature {
  width = widths[rng.below(widths.size)]
  Creature { width, height: rng.between(1, 3), max_jump: 1, max_drop: rng.between(2, 4) }
}

// A plain with walls, ledges that can't be climbed, steps that can, and roofs.
fn fields(edit rng: Rng) -> Ground {
  (across, along) = [(16, 3), (3, 16), (8, 8)][rng.below(3)]
  plot = Plot(across, along)
  var world = flat_ground(plot, height: 10)
  for _ in 0..[3, 30, 200][rng.below(3)] {
    (left, back) = (rng.below(16 * across), rng.below(16 * along))
    (long, short) = (rng.between(3, 30), if rng.chance(0.8) { 1 } else { rng.between(2, 12) })
    (width, depth) = if rng.chance(0.5) { (long, short) } else { (short, long) }
    (low, high) = [(1, 1), (1, 2), (1, 2), (1, 9), (1, 9), (3, 3)][rng.below(6)]
    for x in left..min(left + width, 16 * across) {
      for z in back..min(back + depth, 16 * along) {
        for y in low..=high { world.set_solid(Cell(x, y, z), true) }
      }
    }
  }

  Ground { world, plot }
}

// Returns none if it finds no room for the creature.
fn Ground.look_for_room(edit self, creature: Creature, edit rng: Rng) -> Cell? {
  for _ in 0..100 {
    if @plot.try_spot(edit @world, creature, edit rng) is some(spot) { return spot }
  }

  none
}

// Tries a route, and an approach to targets that are near the ground, overhead or out of the world.
fn Ground.ask(edit self, creature: Creature, edit rng: Rng) {
  from = @look_for_room(creature, edit rng) else return
  to = @look_for_room(creature, edit rng) else return
  if @world.can_reach(creature, from, to)
      and find_repeat(from, at => @world.route(creature, at, to)) is some(spot) {
    panic("a creature can keep coming back to {spot} on its routes to {to}")
  }

  rise = [0, 0, 0, -4, 6, 500][rng.below(6)]
  targets = List.filled_by([1, 1, 2, 3, 40][rng.below(5)], _ => {
    Cell(to.x + rng.between(-40, 40), to.y + rise + rng.below(3), to.z + rng.between(-40, 40))
  })

  reach = rng.between(0, 4)
  limit: StepLimit? = if rng.chance(0.9) { none } else { rng.between(1, 20) }
  if find_repeat(from, at => @world.approach(creature, at, targets, reach, limit).route)
      is some(spot) {
    panic("a creature can keep coming back to {spot} as it approaches {targets}")
  }
}
