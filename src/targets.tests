import random { Rng }
import /support/creatures { ogre }
import ./arm { gap }

fn random_cell(radius: Int, edit rng: Rng) -> Cell {
  Cell(rng.between(-radius, radius), rng.between(0, radius), rng.between(-radius, radius))
}

test "the tree finds the same targets as a look at each one" (seed: u64) {
  var rng = random.new(seed)
  radius = [2, 30, 5000][rng.below(3)]
  cells = List.filled_by(rng.between(1, 200), _ => random_cell(radius, edit rng))
  spot = random_cell(radius, edit rng)
  gaps = cells.map(cell => Int(gap(ogre, spot, cell)))
  least = gaps.min() else panic("there's a cell")

  targets = Targets(cells, reach: 0)
  body = Region.covered(ogre, spot, spot)
  expect targets.closest(body, under: least) is none
  closest =
    targets.closest(body, under: least + rng.between(1, radius)) else panic("none was found")
  expect closest.gap == least and gap(ogre, spot, closest.cell) == least

  most = gaps[0]
  var within = List<Cell>()
  targets.each_within(body, most, target => within.push(target.cell))
  expected = Set.of(cells.filter(cell => gap(ogre, spot, cell) <= most))
  expect Set.of(within) == expected and within.size == expected.size
  expect targets.has_few_within(body, most, few: within.size)
  expect not targets.has_few_within(body, most, few: within.size - 1)
}

test "gaps to targets that were moved differ just as the true ones do" (cells: [Cell; 3]) {
  spots = [
    Cell(-(1 << 35), 1, -(1 << 35)),
    Cell((1 << 35) - 2, 0xfffc, (1 << 35) - 2),
    Cell(0, 9, 0),
  ]
  targets = Targets(cells, reach: 0)
  errors = spots.map(spot => {
    closest = targets.closest(Region.covered(ogre, spot, spot), under: Int.max_value())
    (cells.map(cell => gap(ogre, spot, cell)).min() else panic("there's a cell"))
      - (closest?.gap else panic("none was found"))
  })

  expect errors.min() == errors.max()
}

test "the order of the targets doesn't decide which of the closest is found" (seed: u64) {
  var rng = random.new(seed)
  var cells = List.filled_by(rng.between(1, 200), _ => random_cell(3, edit rng))
  targets = Targets(cells, reach: 0)
  rng.shuffle(edit cells)
  spot = random_cell(6, edit rng)
  body = Region.covered(ogre, spot, spot)
  expect Targets(cells, reach: 0).closest(body, under: 99) == targets.closest(body, under: 99)
}

// This is what lets a search pass over a slope, where all the targets may have the same gap.
test "a branch's gap is exact if no side of the body runs between its targets" (seed: u64) {
  var rng = random.new(seed)
  spot = Cell(0, 100, 0)
  sides = List.filled_by(3, _ => rng.between(-1, 1))
  cells = List.filled_by(rng.between(1, 200), _ => {
    [x, y, z] = sides.map(side => rng.below(2) + side * rng.between(2, 40)) else panic("three")
    Cell(spot.x + x, spot.y + y, spot.z + z)
  })

  sums = Region.covered(ogre, spot, spot).greatest_sums()
  expect Targets(cells, reach: 0).branches[0].gap(sums)
    == cells.map(cell => Int(gap(ogre, spot, cell))).min()
}
