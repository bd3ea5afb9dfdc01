// The first half of a search, which finds a chain of groups from the start to the goal by A*.
import ./catchment { Catchment }
import ./geometry { Cell, chunk_side }
import ./layer { GroupId, Layer }
import ./marks { Marks }

// A group that's been reached. A group can be as wide as its chunk, so distances are measured from
// the column (x, z) where the creature would enter it. The start is its own parent.
type Node { id: GroupId, x: Int, z: Int, cost: Int, parent: u32, is_expanded: Bool = false }

type Candidate { priority: Int, node: u32 }

// Its lists are kept between searches, to save allocating them. A group's mark is its node's index
// plus 1.
pub type CorridorSearch {
  marks: Marks = Marks.new(),
  nodes: List<Node> = [],
  open: Heap<Candidate> = Heap(),
  catchment: Catchment = Catchment.new(),
}

pub fn CorridorSearch.new() -> CorridorSearch { CorridorSearch {} }

// Returns groups that each have a link to the next, or none if there's no such chain.
pub fn CorridorSearch.find(
  edit self,
  layer: Layer,
  start: GroupId,
  from: Cell,
  goal: GroupId,
  to: Cell,
) -> List<GroupId>? {
  @marks.reset(layer.areas.size)
  @nodes.clear()
  @open.clear()
  @catchment.reset(layer, goal)
  @offer(layer, Node { id: start, x: from.x, z: from.z, cost: 0, parent: 0 }, to)
  while @open.pop(is_sooner) is some(candidate) {
    node = @nodes[candidate.node]
    if node.id == goal { return @chain_to(candidate.node) }
    if node.is_expanded { continue }
    @nodes[candidate.node].is_expanded = true
    if @catchment.rules_out(layer, @marks) { return none }

    key = layer.areas.key_at(node.id.area)
    area = layer.areas.value_at(node.id.area)
    left = chunk_side * key.x
    back = chunk_side * key.z
    for link in area.links.of(node.id.group, :exit) {
      x = node.x.clamp(left + link.ends.low_x, left + link.ends.high_x)
      z = node.z.clamp(back + link.ends.low_z, back + link.ends.high_z)
      cost = node.cost + max((x - node.x).abs() + (z - node.z).abs(), 1)
      @offer(layer, Node { id: area.follow(link), x, z, cost, parent: candidate.node }, to)
    }
  }

  none
}

// Records a way into a group, unless a better one is known. An expanded group is never reopened, so
// the parents can't form a cycle.
inline fn CorridorSearch.offer(edit self, layer: Layer, node: Node, to: Cell) {
  var mark = @marks.get(node.id.area, node.id.group)
  if mark == 0 {
    @nodes.push(node)
    mark = u32(@nodes.size)
    @marks.set(node.id.area, layer.areas.value_at(node.id.area).groups.count, node.id.group, mark)
  } else {
    known = @nodes[mark - 1]
    if known.is_expanded or known.priority(to) <= node.priority(to) { return }
    @nodes[mark - 1] = node
  }

  @open.push(Candidate { priority: node.priority(to), node: mark - 1 }, is_sooner)
}

// The usual sum of the distance so far and the distance that's left, plus an eighth of what's left
// along the longer axis. Without that, one small detour would make the search try every other way
// that's as short. It also steers toward the diagonal, where the most choices stay open.
inline fn Node.priority(self, to: Cell) -> Int {
  dx = (to.x - @x).abs()
  dz = (to.z - @z).abs()
  8 * (@cost + dx + dz) + max(dx, dz)
}

fn is_sooner(a: Candidate, b: Candidate) -> Bool { a.priority < b.priority }

fn CorridorSearch.chain_to(self, last: u32) -> List<GroupId> {
  var index = last, chain: List<GroupId> = [@nodes[last].id]
  while index != 0 {
    index = @nodes[index].parent
    chain.push(@nodes[index].id)
  }

  chain.reverse()
  chain
}
