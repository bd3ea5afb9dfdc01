// Approaches targets in the landscape, and judges each answer by trying every spot that can be
// reached. That's far more groups than the tests' worlds have, so the searches have to stop early.
import random { Rng }
import walkers { ArmReach, Cell, Creature, StepLimit, World }
import /bench/landscape
import /support/creatures { golem, person, spider }
import /support/distances { plain_distances }
import /support/plots { Plot }

const chunks = 20
const plot = Plot(chunks, chunks)

const kinds = [person, spider, golem]

type Question { creature: Creature, targets: List<Cell>, reach: ArmReach, limit: StepLimit? }

fn main() {
  var rng = random.new(1), taken = 0, shortest = 0
  for creature in kinds {
    var world = landscape.world(plot)
    for n in 0..chunks * chunks {
      if rng.chance(0.05) { world.unload(n % chunks, n / chunks) }
    }

    for _ in 0..12 {
      from = plot.any_spot(edit world, creature, edit rng)
      distances = plain_distances(edit world, creature, from)
      for _ in 0..200 {
        (steps, fewest) = check(edit world, ask(edit world, creature, from, edit rng), distances)
        if fewest > 64 { (taken, shortest) = (taken + steps, shortest + fewest) }
      }
    }
  }

  excess = 100.0 * F64(taken - shortest) / F64(shortest)
  Console.print("far approaches are {excess.to_fixed(1)}% longer than the way to the nearest end")
  if excess > 10.0 { panic("far approaches don't favor nearer ends") }
}

// The targets are all near the ground, all buried or all in the air, so that one kind doesn't hide
// the others.
fn ask(edit world: World, creature: Creature, from: Cell, edit rng: Rng) -> Question {
  columns = [24, 24, 70, 16 * chunks][rng.below(4)]
  rise = [0, 0, 0, -8, -25, 8, 40][rng.below(7)]
  targets = List.filled_by([1, 1, 2, 5, 30][rng.below(5)], _ => {
    x = from.x + rng.between(-columns, columns)
    z = from.z + rng.between(-columns, columns)
    level = rng.choice(world.spots_in_column(person, x, z))?.y else from.y
    Cell(x, level + rise + rng.between(-1, 2), z)
  })

  limit: StepLimit? = if rng.chance(0.7) { none } else { rng.between(0, 64) }
  Question { creature, targets, reach: [0, 1, 3, 3, 6, 16][rng.below(6)], limit }
}

// Returns 0 if the spot touches a target, and otherwise its smallest gap.
fn plain_score(world: World, question: Question, spot: Cell) -> Int {
  Question { creature, targets, reach, .. } = question
  var least = Int.max_value()
  for target in targets {
    gap = (target.x - target.x.clamp(spot.x, spot.x + creature.width - 1)).abs()
      + (target.y - target.y.clamp(spot.y, spot.y + creature.height - 1)).abs()
      + (target.z - target.z.clamp(spot.z, spot.z + creature.width - 1)).abs()
    if gap <= reach and world.touches(creature, spot, target, reach) { return 0 }
    least = min(least, gap)
  }

  least
}

// Returns the steps of the approach, and the fewest that would do.
fn check(edit world: World, question: Question, distances: Map<Cell, Int>) -> (Int, Int) {
  var lowest = Int.max_value(), fewest = 0
  for spot, steps in distances {
    if lowest == 0 or question.limit is some(most) and steps > most { break }
    score = plain_score(world, question, spot)
    if score < lowest { (lowest, fewest) = (score, steps) }
  }

  Question { creature, targets, reach, limit } = question
  approach = world.approach(creature, distances.key_at(0), targets, reach, limit)
  steps = approach.route.size - 1
  if approach.route.find_where(spot => plain_score(world, question, spot) == lowest) != steps {
    panic("an approach doesn't stop at the first of the best ends on its way")
  }

  if (approach.outcome is :arrives) != (lowest == 0) { panic("an approach has the wrong outcome") }
  if fewest <= 64 and steps != fewest { panic("a near end didn't get a shortest route") }
  (steps, fewest)
}
