import random
import walkers { Cell, Creature, World }
import /support/creatures { person }
import /support/ground { flat_ground, ground_with }
import ./scenes { Scene, chest, is_house, lot, random_creature }

test "a chest isn't touched through a wall, but is through a hole in it" {
  var world = ground_with(lot, height: 12, is_house)
  outside = Cell(7, 1, 8)
  expect not world.touches(person, outside, chest, 2)
  world.set_solid(Cell(8, 1, 8), false)
  expect world.touches(person, outside, chest, 2) and not world.touches(person, outside, chest, 1)
}

test "an arm bends around a house and in at its door" {
  world = ground_with(lot, height: 12, is_house)
  corner = Cell(12, 1, 5)
  expect world.touches(person, corner, chest, 8) and not world.touches(person, corner, chest, 7)
}

test "a creature touches what's in its body with no reach, but only where it can stand" {
  world = flat_ground(lot, height: 12)
  expect world.touches(person, Cell(2, 1, 8), Cell(2, 2, 8), 0)
  expect not world.touches(person, Cell(2, 1, 8), Cell(2, 3, 8), 0)
  spot = each(Cell(2, 2, 8), Cell(2, 0, 8), Cell(Int.max_value(), Int.min_value(), 8))
  expect not world.touches(person, spot, spot, 16)
}

test "nothing outside the loaded world is touched" {
  far = each(Int.min_value(), Int.max_value())
  target = each(Cell(16, 1, 8), Cell(15, 12, 8), Cell(15, -1, 8), Cell(far, far, far))
  expect not flat_ground(lot, height: 12).touches(person, Cell(15, 1, 8), target, 16)
}

test "an arm doesn't go over the top of the world, or through a chunk that isn't loaded" {
  height = each(3, 15, 16, 17, 32)
  var world = World(height)
  world.load(0, 0, cell => cell.y < height - 2 or cell.x == 8)
  spot = Cell(7, height - 2, 0)
  target = Cell(9, height - 2, 0)
  expect not world.touches(person, spot, target, 16)
  world.load(0, -1, _ => false)
  expect world.touches(person, spot, target, 4)
}

test "the longest arm goes its whole length in each direction" {
  level = each(31, 32)
  (dx, dy, dz) = each((1, 0, 0), (-1, 0, 0), (0, 1, 0), (0, -1, 0), (0, 0, 1), (0, 0, -1))
  var world = World(64)
  for n in 0..9 { world.load(n % 3 - 1, n / 3 - 1, _ => false) }

  // It has one foot on a block, so that its arm can go straight down.
  wide = Creature { ..person, width: 2, height: 1 }
  world.set_solid(Cell(8, level - 1, 8), true)
  hand = if dx < 0 or dz < 0 { Cell(8, level, 8) } else { Cell(9, level, 9) }
  for length in [16, 17] {
    target = Cell(hand.x + length * dx, hand.y + length * dy, hand.z + length * dz)
    expect world.touches(wide, Cell(8, level, 8), target, 16) == (length == 16)
  }
}

test "a target is touched exactly when the model's arm gets to it" (seed: u64) {
  var rng = random.new(seed)
  var scene = if rng.chance(0.3) { Scene.tower(edit rng) } else { Scene(edit rng) }
  creature = random_creature(edit rng)
  scene.change(edit rng)
  spot = rng.choice(scene.model.spots(creature)) else return
  moves = scene.model.touched(creature, spot, 17)
  for _ in 0..40 {
    target = if rng.chance(0.7) {
      moves.key_at(rng.below(moves.size))
    } else {
      scene.random_cell(edit rng)
    }

    needed = moves.get(target) else 17
    for reach in [needed - 1, needed, 16].filter(reach => 0 <= reach <= 16) {
      expect scene.world.touches(creature, spot, target, reach) == (reach >= needed)
    }
  }
}
