// Of all the good routes, the package has to choose the one that the plain version does.
import random { Rng }
import walkers { Cell, Creature, World }
import /bench/landscape
import /support/creatures { chicken, golem, person, spider }
import /support/plots { Plot }
import ./plain
import ./scenes { Scene, random_creature }

fn compare(edit world: World, creature: Creature, spots: [Cell], routes: Int, edit rng: Rng) {
  for _ in 0..routes {
    from = rng.choice(spots) else return
    to = rng.choice(spots) else return
    if plain.route(edit world, creature, from, to) is some(route) {
      expect world.route(creature, from, to) == route
    } else {
      expect world.route(creature, from, to) fails :unreachable
    }
  }
}

test "routes through changing caves are the plain version's" (seed: u64) {
  var rng = random.new(seed)
  var scene = Scene(edit rng, radius: [4, 6, 10][rng.below(3)])
  creature = random_creature(edit rng)
  for _ in 0..3 {
    compare(edit scene.world, creature, scene.model.spots(creature), routes: 3, edit rng)
    scene.change(edit rng)
  }
}

test "routes up and down a tower of shelves are the plain version's" (seed: u64) {
  var rng = random.new(seed)
  var scene = Scene.tower(edit rng)
  creature = Creature { ..random_creature(edit rng), width: 1, max_jump: rng.between(3, 40) }
  for _ in 0..2 {
    compare(edit scene.world, creature, scene.model.spots(creature), routes: 2, edit rng)
    scene.change(edit rng)
  }
}

test "routes over the landscape are the plain version's" {
  creature = each(person, chicken, spider, golem)
  var world = landscape.world(Plot(8, 6)), spots = List<Cell>()
  var rng = random.new(creature.width + creature.height)
  for _ in 0..100 {
    spots.append(world.spots_in_column(creature, rng.below(128), rng.below(96)))
  }

  compare(edit world, creature, spots, routes: 12, edit rng)
}

test "routes down a hillside of one-way steps, each a group of its own, are the plain version's" {
  // A terrace is `size` columns square, so a route crosses few of a chunk's groups, or many.
  size = each(1, 2, 4)
  var world = World(70), rng = random.new(size)
  for x in 0..2 {
    for z in 0..2 {
      world.load(x, z, cell => cell.y < 64 - cell.x / size - cell.z / size)
    }
  }

  slider = Creature { width: 1, height: 2, max_jump: 0, max_drop: 1 }
  spots = [(0, 0), (1, 3), (15, 15), (20, 17), (31, 31)].flat_map(
    ((x, z)) => world.spots_in_column(slider, x, z)
  )
  compare(edit world, slider, spots, routes: 12, edit rng)
}
