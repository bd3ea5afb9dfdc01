// The first half of a search, which finds a chain of groups from the start to the goal by A*.
import ./catchment { Catchment }
import ./geometry { Cell, ChunkKey, chunk_of, chunk_side }
import ./layer { Layer }
import ./queue { Queue }
import ./terrain { Terrain }

// A group of a corridor.
pub data Stage { node: u32, chunk: ChunkKey }

// Loaded cells are within 2^35 columns of the origin, and a chain has fewer than 2^32 groups, each
// of which costs at most 31.
type Distance = Int where -(1 << 37) < it < 1 << 37

// The best way into a group so far. A group can be as wide as its chunk, so distances are measured
// from the column (x, z) where the creature would enter it. The parent is an index into the
// entries.
type Entry { priority: Int, x: Distance, z: Distance, cost: Distance, node: u32, parent: u32 }

// No way in is better than this priority. So an expanded group is never reopened, and the parents
// can't form a cycle.
const expanded = Int.min_value()

// The first entry stands for every group that hasn't been reached, and any way in is better.
const unreached = Entry { priority: Int.max_value(), x: 0, z: 0, cost: 0, node: 0, parent: 0 }

// Its lists are kept between searches, to save allocating them. A node's mark is its entry's index.
pub type CorridorSearch {
  pub readonly marks: List<u32> = [],
  entries: List<Entry> = [unreached],
  open: Queue = Queue.new(),
  catchment: Catchment = Catchment.new(),
}

pub fn CorridorSearch.new() -> CorridorSearch { CorridorSearch {} }

// Returns groups that each have a link to the next, or none if there's no such chain.
pub fn CorridorSearch.find(
  edit self,
  terrain: Terrain,
  layer: Layer,
  start: u32,
  from: Cell,
  goal: u32,
  to: Cell,
) -> List<Stage>? {
  @begin(layer, start, from)
  @set_goals(layer, [goal])
  while @next(layer) is some(mark) {
    if @entries[mark].node == goal { return @chain_to(mark) }
    if @is_cut_off(terrain, layer, turns: 1) { return none }
    @expand(layer, mark, to.x, to.z)
  }

  none
}

pub inline fn CorridorSearch.begin(edit self, layer: Layer, start: u32, from: Cell) {
  for entry in @entries[1..] { @marks[entry.node] = 0 }
  @marks.grow_to(layer.network.nodes.size, 0)
  @entries.truncate(1)
  @open.clear()
  @accept(layer, Entry { priority: 0, x: from.x, z: from.z, cost: 0, node: start, parent: 0 })
}

// Starts to search backward from some groups, in case the start leads to none of them.
pub inline fn CorridorSearch.set_goals(edit self, layer: Layer, goals: [u32]) {
  @catchment.reset(layer, goals)
}

// Gives that search some turns, and returns true once it's certain that no goal can be reached.
pub inline fn CorridorSearch.is_cut_off(
  edit self,
  terrain: Terrain,
  layer: Layer,
  turns: Size,
) -> Bool {
  @catchment.rules_out(terrain, layer, @marks, turns)
}

// Returns the mark of the group to expand next. No group comes up twice.
pub inline fn CorridorSearch.next(edit self, layer: Layer) -> u32? {
  while @open.peek() is some(mark) {
    // Most groups have at most this many links, and the queue's work hides the wait for their ends.
    for link in layer.network.nodes[@entries[mark].node].links[..4] {
      @marks.prefetch(link.to)
      layer.network.nodes.prefetch(link.to)
    }

    @open.remove_first()
    if replace(edit @entries[mark].priority, expanded) != expanded { return mark }
  }

  none
}

pub inline fn CorridorSearch.stage_at(self, mark: u32) -> Stage {
  Stage { node: @entries[mark].node, chunk: chunk_of(@entries[mark].x, @entries[mark].z) }
}

// Returns about where the creature would enter a group, as x and z.
pub fn CorridorSearch.entrance_at(self, mark: u32) -> (Int, Int) {
  (@entries[mark].x, @entries[mark].z)
}

// Follows a group's links, and favors those that lead toward a column.
pub inline fn CorridorSearch.expand(
  edit self,
  layer: Layer,
  mark: u32,
  to_x: Distance,
  to_z: Distance,
) {
  here = copy @entries[mark]
  x = here.x & (chunk_side - 1)
  z = here.z & (chunk_side - 1)
  for link in layer.network.links(here.node) {
    dx = min(max(x, link.ends.low_x), link.ends.high_x) - x
    dz = min(max(z, link.ends.low_z), link.ends.high_z) - z
    cost = here.cost + max(dx.abs() + dz.abs(), 1)
    next_x = here.x + dx
    next_z = here.z + dz
    priority = priority_of(cost, (to_x - next_x).abs(), (to_z - next_z).abs())
    if @entries[@marks[link.to]].priority <= priority { continue }
    @accept(layer, Entry { priority, x: next_x, z: next_z, cost, node: link.to, parent: mark })
  }
}

// Records a way into a group that's better than any before.
inline fn CorridorSearch.accept(edit self, layer: Layer, entry: Entry) {
  var mark = @marks[entry.node]
  if mark == 0 {
    layer.network.nodes.prefetch(entry.node)
    mark = u32(@entries.size)
    @marks[entry.node] = mark
    @entries.push(entry)
  } else {
    @entries[mark] = entry
  }

  @open.push(entry.priority, mark)
}

// The usual sum of the distance so far and the distance that's left, plus an eighth of what's left
// along the longer axis. Without that, one small detour would make the search try every other way
// that's as short. It also steers toward the diagonal, where the most choices stay open.
inline fn priority_of(cost: Int, left_x: Int, left_z: Int) -> Int {
  8 * (cost + left_x + left_z) + max(left_x, left_z)
}

pub fn CorridorSearch.chain_to(self, last: u32) -> List<Stage> {
  var mark = last, chain = List<Stage>()
  while mark != 0 {
    chain.push(@stage_at(mark))
    mark = @entries[mark].parent
  }

  chain.reverse()
  chain
}
