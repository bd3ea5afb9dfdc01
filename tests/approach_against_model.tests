// Approaches in random worlds that change, judged by trying every spot of the model.
import random { Rng }
import walkers { ArmReach, Cell, Creature, Outcome, StepLimit, World }
import ./model { Model, body, is_along_axes }
import ./scenes { Scene, random_creature }

type Question {
  creature: Creature,
  from: Cell,
  targets: List<Cell>,
  reach: ArmReach,
  limit: StepLimit?,
}

// How a route that ends at some spot does. The gap is 0 if it arrives.
type Verdict { outcome: Outcome, gap: i128, target: Size }

fn distance(a: Cell, b: Cell) -> i128 {
  (i128(a.x) - b.x).abs() + (i128(a.y) - b.y).abs() + (i128(a.z) - b.z).abs()
}

fn verdict_at(model: Model, question: Question, spot: Cell) -> Verdict {
  cells = body(question.creature, spot)
  gaps = question.targets.map(target => {
    cells.map(cell => distance(cell, target)).min() else panic("a body has a cell")
  })

  closest = gaps.find_min_by(gap => gap) else panic("there's a target")
  if gaps[closest] <= question.reach {
    touched = model.touched(question.creature, spot, question.reach)
    if question.targets.find_where(target => touched.has(target)) is some(target) {
      return Verdict { outcome: :arrives, gap: 0, target }
    }
  }

  Verdict { outcome: :falls_short, gap: gaps[closest], target: closest }
}

// `distances` has the spots that can be reached from the start, nearest first.
fn check(edit scene: Scene, question: Question, distances: Map<Cell, Int>) {
  Question { creature, from, targets, reach, limit } = question
  var lowest = verdict_at(scene.model, question, from).gap, fewest = 0
  for spot, steps in distances {
    if lowest == 0 or limit is some(most) and steps > most { break }
    gap = verdict_at(scene.model, question, spot).gap
    if gap < lowest { (lowest, fewest) = (gap, steps) }
  }

  answer = scene.world.approach(creature, from, targets, reach, limit)
  steps = answer.route.size - 1
  expect answer.route[0] == from and scene.model.first_fault(creature, answer.route) is none
  expect is_along_axes(answer.route)
  expect verdict_at(scene.model, question, answer.route[steps])
    == Verdict { outcome: answer.outcome, gap: lowest, target: answer.target }
  expect answer.route[..steps].all(spot => verdict_at(scene.model, question, spot).gap > lowest)
  if fewest <= 64 { expect steps == fewest }
}

// Most are near a place where the creature could stand, and some are very far outside the world.
fn random_target(scene: Scene, spots: [Cell], edit rng: Rng) -> Cell {
  spot = spots[rng.below(spots.size)]
  far = [Int.min_value() + rng.below(9), Int.max_value() - rng.below(9), 70_000, -300][rng.below(4)]
  match rng.below(12) {
    0 => [Cell { ..spot, x: far }, Cell { ..spot, y: far }, Cell(far, far, far)][rng.below(3)]
    1 | 2 | 3 => scene.random_cell(edit rng)
    4 | 5 | 6 => spot
    else =>
      Cell(spot.x + rng.between(-3, 3), spot.y + rng.between(-6, 8), spot.z + rng.between(-3, 3))
  }
}

// The same cells, loaded in another order into a world that has never been asked anything.
fn rebuilt(scene: Scene) -> World {
  var fresh = Scene { ..scene, world: World(scene.model.height) }
  for (x, z) in scene.model.chunks.keys().reversed() { fresh.load(x, z) }
  fresh.world
}

// Asks some questions from one start. Targets that can be reached would hide the others, so some
// lists have only those that can't.
fn chase(edit scene: Scene, creature: Creature, longest_reach: ArmReach, edit rng: Rng) {
  spots = scene.model.spots(creature)
  from = rng.choice(spots) else return
  distances = scene.model.distances(creature, from)
  cut_off = spots.filter(spot => not distances.has(spot))
  var fresh = rebuilt(scene)
  for _ in 0..6 {
    chosen = if cut_off.is_empty() or rng.chance(0.6) { spots } else { cut_off }
    count = [1, 1, 1, 2, 3, 12][rng.below(6)]
    targets = List.filled_by(count, _ => random_target(scene, chosen, edit rng))
    reach = rng.between(0, if rng.chance(0.7) { 3 } else { longest_reach })
    limit: StepLimit? = if rng.chance(0.6) { none } else { rng.between(0, [8, 64][rng.below(2)]) }
    check(edit scene, Question { creature, from, targets, reach, limit }, distances)
    expect scene.world.approach(creature, from, targets, reach, limit)
      == fresh.approach(creature, from, targets, reach, limit)
  }
}

test "an approach in a cave is as good as the model's best, and the same as a fresh world's" (
  seed: u64,
) {
  set_time_limit(120s)
  var rng = random.new(seed)
  var scene = Scene(edit rng, radius: rng.between(3, 6))
  creature = random_creature(edit rng)
  for _ in 0..2 {
    chase(edit scene, creature, longest_reach: 16, edit rng)
    scene.change(edit rng)
  }
}

test "an approach in a tower of shelves is the model's best, and a fresh world's" (seed: u64) {
  set_time_limit(120s)
  var rng = random.new(seed)
  var scene = Scene.tower(edit rng)
  creature = Creature { ..random_creature(edit rng), width: 1, max_jump: rng.between(3, 40) }
  chase(edit scene, creature, longest_reach: 16, edit rng)
}

test "an approach in a village is the model's best, and a fresh world's" (seed: u64) {
  set_time_limit(120s)
  var rng = random.new(seed)
  var scene = Scene.village(edit rng)
  chase(edit scene, random_creature(edit rng), longest_reach: 4, edit rng)
}

test "an approach through long tunnels is the model's best, and a fresh world's" (seed: u64) {
  set_time_limit(120s)
  var rng = random.new(seed)
  creature = Creature { ..random_creature(edit rng), max_jump: 1, max_drop: rng.between(1, 4) }
  var scene = Scene.warren(edit rng, creature)
  for _ in 0..2 {
    chase(edit scene, creature, longest_reach: 6, edit rng)
    scene.change_tunnels(creature, edit rng)
  }
}

test "an approach by a creature of up to 17 wide is the model's best, and a fresh world's" {
  set_time_limit(120s)
  width = each(4, 7, 17)
  var rng = random.new(100 * width + each(0..3))
  creature = Creature { width, height: 1, max_jump: 1, max_drop: 3 }
  var scene = Scene.warren(edit rng, creature)
  chase(edit scene, creature, longest_reach: 3, edit rng)
}
