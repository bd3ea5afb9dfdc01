import random { Rng }
import walkers { Cell, Creature, World }
import /support/creatures { flea, ogre, person }
import /support/ground { flat_ground }
import /support/plots { Plot }
import ./scenes { Scene, random_creature, side_view }

test "a column has a spot under an overhang only for those who fit" {
  var world = side_view(
    """
      ..
      ..
      ..
      #.
      ..
      ..
      ##
      """,
    depth: 2,
  )

  expect world.spots_in_column(person, 0, 0) == [Cell(0, 1, 0), Cell(0, 4, 0)]
  expect world.spots_in_column(ogre, 0, 0) == [Cell(0, 4, 0)]
  expect world.spots_in_column(person, Int.max_value(), 0).is_empty()
}

test "a good jumper can choose a shelf" {
  var world = side_view("..\n.#\n..\n.#\n..\n##")
  frog = Creature { width: 1, height: 1, max_jump: 3, max_drop: 3 }
  expect world.steps_from(frog, Cell(0, 1, 0)) == [Cell(1, 1, 0), Cell(1, 3, 0)]
  expect world.steps_from(frog, Cell(0, 2, 0)).is_empty()
}

test "a creature with the largest jump and drop can choose any shelf" {
  var world = side_view("..\n.#\n..\n.#\n..\n##")
  expect world.steps_from(flea, Cell(0, 1, 0)) == [Cell(1, 1, 0), Cell(1, 3, 0), Cell(1, 5, 0)]
  expect world.steps_from(flea, Cell(1, 5, 0)) == [Cell(0, 1, 0)]
}

test "spots and steps agree with the model as the world changes" (seed: u64) {
  var rng = random.new(seed)
  compare_steps(Scene(edit rng, radius: 3), rounds: 8, edit rng)
}

test "spots and steps agree with the model in a tower of shelves" (seed: u64) {
  var rng = random.new(seed)
  compare_steps(Scene.tower(edit rng), rounds: 2, edit rng)
}

fn compare_steps(take scene: Scene, rounds: Int, edit rng: Rng) {
  creatures = [random_creature(edit rng), random_creature(edit rng)]
  for _ in 0..rounds {
    creature = creatures[rng.below(2)]
    var spots = List<Cell>()
    for x in -4..4 {
      for z in -4..4 { spots.append(scene.world.spots_in_column(creature, x, z)) }
    }

    expect Set.of(spots) == Set.of(scene.model.spots(creature))
    for spot in spots {
      steps = scene.world.steps_from(creature, spot)
      expect Set.of(steps) == scene.model.steps_from(creature, spot)
    }

    scene.change(edit rng)
  }
}

test "digging rebuilds only the chunks from which a body can cover the hole" {
  var world = flat_ground(Plot(6, 6), height: 8, depth: 2)
  expect world.prepare(person) == 36 and world.prepare(ogre) == 36
  (x, z, for_ogre) =
    each((40, 40, 1), (47, 47, 1), (33, 33, 1), (32, 40, 2), (32, 32, 4), (0, 0, 1))
  world.set_solid(Cell(x, 1, z), false)
  expect world.prepare(person) == 1 and world.prepare(ogre) == for_ogre

  world.set_solid(Cell(x, 1, z), false)
  expect world.prepare(person) == 0
}

test "a creature that's wider than a chunk notices a change two chunks away" {
  var world = flat_ground(Plot(3, 3), height: 8, depth: 2)
  titan = Creature { ..person, width: 18 }
  expect world.spots_in_column(titan, 15, 15) == [Cell(15, 2, 15)]
  world.set_solid(Cell(32, 2, 32), true)
  expect world.spots_in_column(titan, 15, 15) == [Cell(15, 3, 15)]
  world.unload(2, 2)
  expect world.spots_in_column(titan, 15, 15).is_empty()
}

// At a few microseconds an edit, this is far inside a test's time limit.
test "a question about the widest creature doesn't slow the edits after it" {
  var world = flat_ground(Plot(2, 2), height: 8, depth: 2)
  widest = Creature { ..person, width: 0xffff }
  expect not world.can_reach(widest, Cell(0, 2, 0), Cell(1, 2, 0))
  for edits in 0..5000 { world.set_solid(Cell(20, 5, 20), edits % 2 == 0) }
  expect world.prepare(widest) == 4
}

// Each power of two is tried as a limit on the width, so there are bodies that could reach over
// fewer chunks than are loaded, and over far more.
test "for any creature, changes are quick and rebuild just the chunks within its reach" (
  shape: Creature,
  seed: u64,
) {
  var rng = random.new(seed), world = World(8), chunks = Set<(Int, Int)>()
  for _ in 0..40 { chunks.add((rng.between(-4, 4), rng.between(-4, 4))) }
  chunks.add((-rng.below(5000), -rng.below(5000)))
  for (x, z) in chunks { world.load_packed(x, z, [[u64(0b11); 256]]) }

  for bits in 1..=16 {
    creature = Creature { ..shape, width: rng.between(1 << (bits - 1), (1 << bits) - 1) }
    world.prepare(creature)
    (x, z) = chunks.key_at(rng.below(chunks.size))
    cell = Cell(16 * x + rng.below(16), 5, 16 * z + rng.below(16))
    for edits in 0..200 { world.set_solid(cell, edits % 2 == 0) }
    expect world.prepare(creature) == count_in_reach(chunks, creature, cell)

    for _ in 0..100 {
      world.unload(x, z)
      world.load_packed(x, z, [[u64(0b11); 256]])
    }

    expect world.prepare(creature) == count_in_reach(chunks, creature, Cell(16 * x, 0, 16 * z))
    world.forget(creature)
  }
}

// Counts the chunks that have a column from which the body covers a cell's.
fn count_in_reach(chunks: Set<(Int, Int)>, creature: Creature, cell: Cell) -> Int {
  chunks.count(((x, z)) => {
    16 * x <= cell.x < 16 * x + 15 + creature.width
      and 16 * z <= cell.z < 16 * z + 15 + creature.width
  })
}

test "a creature that's been forgotten is worked out again" {
  var world = flat_ground(Plot(2, 2), height: 8, depth: 2)
  world.prepare(person)
  world.forget(person)
  expect world.prepare(person) == 4
}
