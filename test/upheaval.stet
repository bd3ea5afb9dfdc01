// Changes thousands of chunks of a prepared landscape at once, in an optimized build and on real
// cores. It then compares the answers with those of a world that's built afresh, and with a
// breadth-first search.
import random { Rng }
import walkers { Cell, Creature, World }
import /bench/landscape
import /support/creatures { person, spider }
import /support/plots { Plot }

const kinds = [person, spider, Creature { width: 6, height: 3, max_jump: 2, max_drop: 2 }]

const wide = Creature { width: 19, height: 2, max_jump: 3, max_drop: 5 }

fn main() {
  var rng = random.new(1)
  for creature in kinds { shake(creature, chunks: 56, [3000, 150, 60], edit rng) }
  shake(wide, chunks: 14, [150, 20], edit rng)
}

// The landscape is `chunks` chunks on a side. Each round changes one of the counts of them.
fn shake(creature: Creature, chunks: Int, counts: [Int], edit rng: Rng) {
  plot = Plot(chunks, chunks)
  var world = landscape.world(plot)
  world.prepare(creature)
  for count in counts {
    for _ in 0..count {
      change_chunk(edit world, rng.below(chunks), rng.below(chunks), edit rng)
    }

    var cells = copy world
    cells.forget(creature)
    compare_with_fresh(edit world, cells, creature, plot, edit rng)
    compare_with_cells(edit world, cells, creature, plot, edit rng)
  }
}

fn change_chunk(edit world: World, x: Int, z: Int, edit rng: Rng) {
  if rng.chance(0.03) { return world.unload(x, z) }
  if world.is_solid(Cell(16 * x, 0, 16 * z)) is none or rng.chance(0.1) {
    return world.load_packed(x, z, landscape.chunk(x, z))
  }

  // Digs a pit or builds a wall, from the surface.
  is_wall = rng.chance(0.5)
  line = 16 * z + rng.below(16)
  for along in 16 * x + rng.below(8)..16 * x + 16 {
    var top = Cell(along, landscape.height - 5, line)
    while top.y > 4 and world.is_solid(top) == false { top.y -= 1 }
    for dy in 0..rng.between(1, 4) {
      world.set_solid(Cell { ..top, y: if is_wall { top.y + 1 + dy } else { top.y - dy } }, is_wall)
    }
  }
}

fn compare_with_fresh(
  edit world: World,
  take fresh: World,
  creature: Creature,
  plot: Plot,
  edit rng: Rng,
) {
  for _ in 0..300 {
    from = plot.any_spot(edit world, creature, edit rng)
    to = plot.any_spot(edit world, creature, edit rng)
    route = world.route(creature, from, to) catch :unreachable { [] }
    expected = fresh.route(creature, from, to) catch :unreachable { [] }
    if route != expected { panic("a route differs from a fresh world's") }
  }
}

// `cells` has never prepared the creature, so its checks read nothing but the cells. That's slow,
// so only a sample of the steps is compared with them.
fn compare_with_cells(
  edit world: World,
  cells: World,
  creature: Creature,
  plot: Plot,
  edit rng: Rng,
) {
  start = plot.any_spot(edit world, creature, edit rng)
  var reached = Set.of([start]), done = 0
  while done < reached.size {
    from = copy reached.key_at(done)
    steps = world.steps_from(creature, from)
    if done % 16 == 0 and steps != plain_steps(cells, creature, from) {
      panic("the steps from a spot aren't the cells'")
    }

    reached.extend(steps)
    done += 1
  }

  for _ in 0..1000 {
    to = plot.any_spot(edit world, creature, edit rng)
    if world.can_reach(creature, start, to) != reached.has(to) { panic("can_reach is wrong") }
  }
}

fn plain_steps(cells: World, creature: Creature, from: Cell) -> List<Cell> {
  var steps = List<Cell>()
  for (dx, dz) in [(-1, 0), (1, 0), (0, -1), (0, 1)] {
    for y in from.y - creature.max_drop..=from.y + creature.max_jump {
      to = Cell(from.x + dx, y, from.z + dz)
      if cells.can_stand(creature, to) and cells.first_fault(creature, [from, to]) is none {
        steps.push(to)
      }
    }
  }

  steps
}
