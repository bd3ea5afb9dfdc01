import random
import walkers { Cell, Creature }
import ./scenes { Scene, person, random_creature, side_view }

const ledge = """
  ......
  ......
  ###...
  ###...
  ######
  """

test "a drop isn't a way back up, inside a chunk or at its border" {
  left = each(0, 13, -3)
  var world = side_view(ledge, left)
  top = Cell(left, 3, 0)
  bottom = Cell(left + 5, 1, 0)
  expect world.can_reach(person, top, bottom) and not world.can_reach(person, bottom, top)
  expect not world.can_reach(Creature { ..person, max_drop: 1 }, top, bottom)

  world.set_solid(Cell(left + 3, 1, 0), true)
  expect world.can_reach(person, bottom, top)
}

test "a spot can be reached exactly when the model says so, as the world changes" (seed: u64) {
  var rng = random.new(seed)
  var scene = Scene(edit rng, radius: [4, 6, 18][rng.below(3)])
  creature = random_creature(edit rng)
  for _ in 0..4 {
    spots = scene.model.spots(creature)
    if rng.choice(spots) is some(from) {
      distances = scene.model.distances(creature, from)
      for to in rng.sample(spots, min(spots.size, 40)) {
        expect scene.world.can_reach(creature, from, to) == distances.has(to)
      }
    }

    scene.change(edit rng)
  }
}
