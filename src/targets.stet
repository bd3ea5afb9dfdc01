// The targets of an approach, in a tree of boxes, so that a search pays little for those that are
// far from where it's looking.
import ./arm { ArmReach }
import ./geometry { Cell, gap_between }
import ./movement { Creature }

// A box of cells. It includes both of its corners.
pub data Region { low: Cell, high: Cell }

// The cells that a body could cover from the spots in a box.
pub inline fn Region.covered(creature: Creature, low: Cell, high: Cell) -> Region {
  across = creature.width - 1
  Region { low, high: Cell(high.x + across, high.y + creature.height - 1, high.z + across) }
}

// A target that's outside this box is moved onto it, so that gaps fit in an Int. Its faces can
// never be loaded, so that doesn't bring the target within anyone's reach.
const edge = (1 << 35) + 1
const bounds = Region { low: Cell(-edge, -1, -edge), high: Cell(edge, 1 << 16, edge) }

// No two cells of that box are this far apart.
const span = 1 << 38

// `extra` is how much further the target was moved than the one that was moved least. It counts
// toward the target's gaps, so those differ from the true ones by the same amount for all targets.
pub data Target { cell: Cell, extra: Int }

// A box around some targets, with the least of their extras. A leaf's is one cell. Any other branch
// is followed by its two halves, and `end` is the index after all that's under it.
type Branch { region: Region, extra: Int, end: Size }

inline fn Branch.is_leaf(self) -> Bool { @region.low == @region.high }

// None of its targets has a smaller gap to a cell of the region.
inline fn Branch.gap(self, other: Region) -> Int {
  @extra
    + gap_between(@region.low.x, @region.high.x, other.low.x, other.high.x)
    + gap_between(@region.low.y, @region.high.y, other.low.y, other.high.y)
    + gap_between(@region.low.z, @region.high.z, other.low.z, other.high.z)
}

pub type Targets { pub readonly reach: ArmReach, branches: List<Branch> }

// There has to be a cell.
pub fn Targets.new(cells: [Cell], reach: ArmReach) -> Targets {
  var least = moved(cells[0]).1, kept = List<Target>()
  for cell in cells { least = min(least, moved(cell).1) }
  for cell in cells {
    (inside, distance) = moved(cell)

    // Any other is further from every spot than the one that was moved least.
    if distance - least < span {
      kept.push(Target { cell: inside, extra: Int(distance - least) })
    }
  }

  var targets = Targets { reach, branches: [] }
  targets.branches.reserve(2 * kept.size)
  targets.add_branch(edit kept)
  targets
}

// Returns the nearest cell within the bounds, and how far away that is.
inline fn moved(cell: Cell) -> (Cell, i128) {
  x = cell.x.clamp(bounds.low.x, bounds.high.x)
  y = cell.y.clamp(bounds.low.y, bounds.high.y)
  z = cell.z.clamp(bounds.low.z, bounds.high.z)
  (Cell { x, y, z }, i128((cell.x - x).abs()) + i128((cell.y - y).abs()) + i128((cell.z - z).abs()))
}

// allow(may-not-terminate): each level halves the longest side of a box, so there are under 100.
fn Targets.add_branch(edit self, edit targets: [Target]) {
  var low = targets[0].cell, high = low, extra = targets[0].extra
  for target in targets {
    cell = target.cell
    low = Cell(min(low.x, cell.x), min(low.y, cell.y), min(low.z, cell.z))
    high = Cell(max(high.x, cell.x), max(high.y, cell.y), max(high.z, cell.z))
    extra = min(extra, target.extra)
  }

  index = @branches.size
  @branches.push(Branch { region: Region { low, high }, extra, end: index + 1 })
  if low == high { return }

  sides = [high.x - low.x, high.y - low.y, high.z - low.z]
  axis = sides.find_max_by(side => side) else panic("there are three")
  middle = [low.x, low.y, low.z][axis] + sides[axis] / 2
  var lower = 0
  for at in 0..targets.size {
    cell = targets[at].cell
    targets.swap(lower, at)
    lower += Int([cell.x, cell.y, cell.z][axis] <= middle)
  }

  @add_branch(edit targets[..lower])
  @add_branch(edit targets[lower..])
  @branches[index].end = @branches.size
}

// How many cells have a target.
pub fn Targets.count(self) -> Size { (@branches.size + 1) / 2 }

pub inline fn Targets.each(self, visit: fn(Target)) { @each_within(bounds, span, visit) }

pub data Closest { cell: Cell, gap: Int }

// Returns a target with the smallest gap to a region, if that's under a limit.
pub inline fn Targets.closest(self, region: Region, under: Int) -> Closest? {
  var best = Closest { cell: @branches[0].region.low, gap: under }
  @improve(edit best, region, 0, @branches[0].gap(region))
  if best.gap < under { best } else { none }
}

// allow(may-not-terminate): it only goes down the tree.
fn Targets.improve(self, edit best: Closest, region: Region, index: Size, gap: Int) {
  if gap >= best.gap { return }
  if @branches[index].is_leaf() {
    best = Closest { cell: @branches[index].region.low, gap }
    return
  }

  var near = index + 1, far = @branches[near].end
  var near_gap = @branches[near].gap(region), far_gap = @branches[far].gap(region)
  if far_gap < near_gap {
    (near, near_gap, far, far_gap) = (far, far_gap, near, near_gap)
  }

  @improve(edit best, region, near, near_gap)
  @improve(edit best, region, far, far_gap)
}

// Visits the targets whose gap to a region is at most `most`. Of several in one cell, it visits
// only the closest.
pub inline fn Targets.each_within(self, region: Region, most: Int, visit: fn(Target)) {
  _ = @all_within(region, most, target => {
    visit(target)
    true
  })
}

// Whether it would visit no more than some number. It stops counting there.
pub fn Targets.has_few_within(self, region: Region, most: Int, few: Size) -> Bool {
  var count = 0
  @count() <= few or @all_within(region, most, _ => {
    count += 1
    count <= few
  })
}

inline fn Targets.all_within(self, region: Region, most: Int, test: fn(Target) -> Bool) -> Bool {
  var index = 0
  while @branches.get(index) is some(branch) {
    if branch.gap(region) > most {
      index = branch.end
      continue
    }

    if branch.is_leaf() and not test(Target { cell: branch.region.low, extra: branch.extra }) {
      return false
    }

    index += 1
  }

  true
}
