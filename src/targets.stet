// The targets of an approach, in a tree, so that a search pays little for those that are far from
// where it's looking.
import ./arm { ArmReach }
import ./geometry { Cell, gap_between }
import ./movement { Creature }

// A box of cells. It includes both of its corners.
pub data Region { low: Cell, high: Cell }

// The cells that a body could cover from the spots in a box.
pub inline fn Region.covered(creature: Creature, low: Cell, high: Cell) -> Region {
  across = creature.width - 1
  Region { low, high: Cell(high.x + across, high.y + creature.height - 1, high.z + across) }
}

// A target that's outside this box is moved onto it, so that gaps fit in an Int. Its faces can
// never be loaded, so that doesn't bring the target within anyone's reach.
const edge = (1 << 35) + 1
const bounds = Region { low: Cell(-edge, -1, -edge), high: Cell(edge, 1 << 16, edge) }

// No two cells of that box are this far apart.
const span = 1 << 38

// `extra` is how much further the target was moved than the one that was moved least. It counts
// toward the target's gaps, so those differ from the true ones by the same amount for all targets.
pub data Target { cell: Cell, extra: Int }

inline fn Target.gap(self, region: Region) -> Int {
  @extra
    + gap_between(@cell.x, @cell.x, region.low.x, region.high.x)
    + gap_between(@cell.y, @cell.y, region.low.y, region.high.y)
    + gap_between(@cell.z, @cell.z, region.low.z, region.high.z)
}

// A number for each way to sum x, y and z, where each is subtracted, left out or added. The gap
// from a target to a region is the most by which one of its sums exceeds any in the region.
type Sums = [Sum; ways]

const ways = 27

// Three coordinates and an extra are each under `span`.
type Sum = Int where -4 * span <= it <= 4 * span

inline fn Region.greatest_sums(self) -> Sums {
  xs = [-@low.x, 0, @high.x]
  ys = [-@low.y, 0, @high.y]
  zs = [-@low.z, 0, @high.z]
  var sums: Sums = [0; ways]
  for way in 0..ways { sums[way] = xs[way % 3] + ys[way / 3 % 3] + zs[way / 9] }
  sums
}

// A branch has the least of each sum of its targets, with their extras. A box around them wouldn't
// do, since on a slope its corner is far closer than any of them, and a search would have to try
// them all. A leaf's targets are first..last of the list. Any other branch has none of its own, and
// is followed by its two halves. `end` is the index after all that's under it.
type Branch { least_sums: Sums, first: Size, last: Size, end: Size }

inline fn Branch.is_leaf(self) -> Bool { @first < @last }

// None of its targets has a smaller gap to a region that has these sums. One has just this gap, if
// along each axis they're all before the region, all after it or all within it.
inline fn Branch.gap(self, greatest_sums: Sums) -> Int {
  var gap = 0
  for way in 0..ways { gap = max(gap, @least_sums[way] - greatest_sums[way]) }
  gap
}

const leaf_size = 16

// The list has one target for each cell, in the order of the leaves.
pub type Targets { pub readonly reach: ArmReach, list: List<Target>, branches: List<Branch> }

// There has to be a cell.
pub fn Targets.new(cells: [Cell], reach: ArmReach) -> Targets {
  var least = moved(cells[0]).1, kept = List<Target>()
  for cell in cells { least = min(least, moved(cell).1) }
  for cell in cells {
    (inside, distance) = moved(cell)

    // Any other is further from every spot than the one that was moved least.
    if distance - least < span {
      kept.push(Target { cell: inside, extra: Int(distance - least) })
    }
  }

  var targets = Targets { reach, list: [], branches: [] }
  targets.list.reserve(kept.size)
  targets.add_branch(edit kept)
  targets
}

// Returns the nearest cell within the bounds, and how far away that is.
inline fn moved(cell: Cell) -> (Cell, i128) {
  x = cell.x.clamp(bounds.low.x, bounds.high.x)
  y = cell.y.clamp(bounds.low.y, bounds.high.y)
  z = cell.z.clamp(bounds.low.z, bounds.high.z)
  (Cell { x, y, z }, i128((cell.x - x).abs()) + i128((cell.y - y).abs()) + i128((cell.z - z).abs()))
}

// allow(may-not-terminate): each level halves the longest side of a box, so there are under 100.
fn Targets.add_branch(edit self, edit targets: [Target]) {
  var low = targets[0].cell, high = low
  for target in targets {
    cell = target.cell
    low = Cell(min(low.x, cell.x), min(low.y, cell.y), min(low.z, cell.z))
    high = Cell(max(high.x, cell.x), max(high.y, cell.y), max(high.z, cell.z))
  }

  if targets.size <= leaf_size or low == high { return @add_leaf(edit targets) }

  sides = [high.x - low.x, high.y - low.y, high.z - low.z]
  axis = sides.find_max_by(side => side) else panic("there are three")
  middle = [low.x, low.y, low.z][axis] + sides[axis] / 2
  var lower = 0
  for at in 0..targets.size {
    cell = targets[at].cell
    targets.swap(lower, at)
    lower += Int([cell.x, cell.y, cell.z][axis] <= middle)
  }

  index = @branches.size
  @branches.push(Branch { least_sums: [0; ways], first: 0, last: 0, end: 0 })
  @add_branch(edit targets[..lower])
  second = @branches.size
  @add_branch(edit targets[lower..])
  @branches[index].end = @branches.size
  for way in 0..ways {
    @branches[index].least_sums[way] =
      min(@branches[index + 1].least_sums[way], @branches[second].least_sums[way])
  }
}

// Sorting makes the choice among equally close targets the same for any order of the caller's.
fn Targets.add_leaf(edit self, edit targets: [Target]) {
  targets.sort_by(target => (target.cell.z, target.cell.x, target.cell.y, target.extra))
  first = @list.size
  var least_sums: Sums = [4 * span; ways]
  for index, target in targets {
    if index > 0 and targets[index - 1].cell == target.cell { continue }
    @list.push(target)
    sums = Region { low: target.cell, high: target.cell }.greatest_sums()
    for way in 0..ways {
      least_sums[way] = min(least_sums[way], sums[way] + target.extra)
    }
  }

  @branches.push(Branch { least_sums, first, last: @list.size, end: @branches.size + 1 })
}

// How many cells have a target.
pub fn Targets.count(self) -> Size { @list.size }

pub inline fn Targets.each(self, visit: fn(Target)) {
  for target in @list { visit(target) }
}

pub data Closest { cell: Cell, gap: Int }

// Returns a target with the smallest gap to a region, if that's under a limit.
pub inline fn Targets.closest(self, region: Region, under: Int) -> Closest? {
  var best = Closest { cell: region.low, gap: under }
  if @branches[0].is_leaf() {
    best.improve(@list, region)
  } else {
    sums = region.greatest_sums()
    @descend(edit best, region, sums, 0, @branches[0].gap(sums))
  }

  if best.gap < under { best } else { none }
}

inline fn Closest.improve(edit self, targets: [Target], region: Region) {
  for target in targets {
    gap = target.gap(region)
    if gap < @gap { self = Closest { cell: target.cell, gap } }
  }
}

// allow(may-not-terminate): it only goes down the tree.
simd fn Targets.descend(
  self,
  edit best: Closest,
  region: Region,
  sums: Sums,
  index: Size,
  gap: Int,
) {
  if gap >= best.gap { return }
  branch = @branches[index]
  if branch.is_leaf() {
    return best.improve(@list[branch.first..branch.last], region)
  }

  var near = index + 1, far = @branches[near].end
  var near_gap = @branches[near].gap(sums), far_gap = @branches[far].gap(sums)
  if far_gap < near_gap {
    (near, near_gap, far, far_gap) = (far, far_gap, near, near_gap)
  }

  @descend(edit best, region, sums, near, near_gap)
  @descend(edit best, region, sums, far, far_gap)
}

// Visits the targets whose gap to a region is at most `most`. Of several in one cell, it visits
// only the closest.
pub inline fn Targets.each_within(self, region: Region, most: Int, visit: fn(Target)) {
  _ = @all_within(region, most, target => {
    visit(target)
    true
  })
}

// Whether it would visit no more than some number. It stops counting there.
pub fn Targets.has_few_within(self, region: Region, most: Int, few: Size) -> Bool {
  var count = 0
  @count() <= few or @all_within(region, most, _ => {
    count += 1
    count <= few
  })
}

inline fn Targets.all_within(self, region: Region, most: Int, test: fn(Target) -> Bool) -> Bool {
  sums = region.greatest_sums()
  var index = 0
  while @branches.get(index) is some(branch) {
    if branch.gap(sums) > most {
      index = branch.end
      continue
    }

    for target in @list[branch.first..branch.last] {
      if target.gap(region) <= most and not test(target) { return false }
    }

    index += 1
  }

  true
}
