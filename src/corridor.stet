// The first half of a search, which finds a chain of groups from the start to the goal by A*.
//
// The chain has the fewest detours, and is the same from anywhere in the start's group. pacing.stet
// says what a detour is, and why both of those matter.
import ./catchment { Catchment }
import ./geometry { Cell, ChunkKey, chunk_of, chunk_side, column_of }
import ./layer { Layer }
import ./pacing { is_detour }
import ./queue { Queue }
import ./terrain { Terrain }

// A group of a corridor.
pub data Stage { node: u32, chunk: ChunkKey }

// Loaded cells are within 2^35 columns of the origin, and a chain has fewer than 2^32 groups, each
// of which costs at most 31.
type Distance = Int where -(1 << 37) < it < 1 << 37

// The best way into a group so far. A group can be as wide as its chunk, so distances are measured
// from the column (x, z) where the creature would enter it. The parent is an index into the
// entries.
type Entry {
  priority: Int,
  x: Distance,
  z: Distance,
  cost: Distance,
  detours: u32,
  node: u32,
  parent: u32,
}

// No later way in has fewer detours, or is better than this priority. So an expanded group is never
// reopened, and the parents can't form a cycle.
const expanded = Int.min_value()

// The first entry stands for every group that hasn't been reached, and any way in is better.
const unreached = Entry {
  priority: 0,
  x: 0,
  z: 0,
  cost: 0,
  detours: u32.max_value(),
  node: 0,
  parent: 0,
}

// Its lists are kept between searches, to save allocating them. A node's mark is its entry's index.
// The groups in `open` all take the same number of detours, and those in `put_off` take one more.
pub type CorridorSearch {
  pub readonly marks: List<u32> = [],
  entries: List<Entry> = [unreached],
  open: Queue = Queue.new(),
  put_off: List<u32> = [],
  catchment: Catchment = Catchment.new(),
}

pub fn CorridorSearch.new() -> CorridorSearch { CorridorSearch {} }

// Returns groups that each have a link to the next, or none if there's no such chain.
pub fn CorridorSearch.find(
  edit self,
  terrain: Terrain,
  layer: Layer,
  start: u32,
  goal: u32,
  to: Cell,
) -> List<Stage>? {
  @chain_to(try @search(terrain, layer, start, goal, to, counts_detours: true))
}

// Whether there's such a chain. Any will do, which saves ruling out those with fewer detours.
pub fn CorridorSearch.has_chain(
  edit self,
  terrain: Terrain,
  layer: Layer,
  start: u32,
  goal: u32,
  to: Cell,
) -> Bool {
  @search(terrain, layer, start, goal, to, counts_detours: false) is not none
}

// Returns the goal's mark.
inline fn CorridorSearch.search(
  edit self,
  terrain: Terrain,
  layer: Layer,
  start: u32,
  goal: u32,
  to: Cell,
  counts_detours: Bool,
) -> u32? {
  @begin(terrain, layer, start)
  @set_goals(layer, [goal])
  while @next(layer) is some(mark) {
    if @entries[mark].node == goal { return mark }
    if @is_cut_off(terrain, layer, turns: 1) { return none }
    @expand(layer, mark, to.x, to.z, counts_detours)
  }

  none
}

// Distances are measured from the middle of the start's chunk, and not from the creature's own spot
// (pacing.stet).
pub inline fn CorridorSearch.begin(edit self, terrain: Terrain, layer: Layer, start: u32) {
  for entry in @entries[1..] { @marks[entry.node] = 0 }
  @marks.grow_to(layer.network.nodes.size, 0)
  @entries.truncate(1)
  @open.clear()
  @put_off.clear()
  chunk = terrain.chunks.key_at(layer.network.nodes[start].area)
  Cell { x, z, .. } = chunk.cell(column_of(chunk_side / 2, chunk_side / 2), 0)
  first = Entry { priority: 0, x, z, cost: 0, detours: 0, node: start, parent: 0 }
  @open.push(first.priority, @accept(layer, first))
}

// Starts to search backward from some groups, in case the start leads to none of them.
pub inline fn CorridorSearch.set_goals(edit self, layer: Layer, goals: [u32]) {
  @catchment.reset(layer, goals)
}

// Gives that search some turns, and returns true once it's certain that no goal can be reached.
pub inline fn CorridorSearch.is_cut_off(
  edit self,
  terrain: Terrain,
  layer: Layer,
  turns: Size,
) -> Bool {
  @catchment.rules_out(terrain, layer, @marks, turns)
}

// Returns the mark of the group to expand next. No group comes up twice, or before one that takes
// fewer detours.
pub inline fn CorridorSearch.next(edit self, layer: Layer) -> u32? {
  loop {
    mark = @open.peek() else {
      if @put_off.is_empty() { return none }
      @allow_another_detour()
      continue
    }

    // Most groups have at most this many links, and the queue's work hides the wait for their ends.
    for link in layer.network.nodes[@entries[mark].node].links[..4] {
      @marks.prefetch(link.to)
      layer.network.nodes.prefetch(link.to)
    }

    @open.remove_first()
    if replace(edit @entries[mark].priority, expanded) != expanded { return mark }
  }
}

fn CorridorSearch.allow_another_detour(edit self) {
  for mark in @put_off {
    if @entries[mark].priority != expanded { @open.push(@entries[mark].priority, mark) }
  }

  @put_off.clear()
}

pub inline fn CorridorSearch.stage_at(self, mark: u32) -> Stage {
  Stage { node: @entries[mark].node, chunk: chunk_of(@entries[mark].x, @entries[mark].z) }
}

// Returns about where the creature would enter a group, as x and z.
pub fn CorridorSearch.entrance_at(self, mark: u32) -> (Int, Int) {
  (@entries[mark].x, @entries[mark].z)
}

// Follows a group's links, and favors those that lead toward a column.
pub inline fn CorridorSearch.expand(
  edit self,
  layer: Layer,
  mark: u32,
  to_x: Distance,
  to_z: Distance,
  counts_detours: Bool,
) {
  here = copy @entries[mark]
  goal = chunk_of(to_x, to_z)
  chunk = chunk_of(here.x, here.z)
  x = here.x & (chunk_side - 1)
  z = here.z & (chunk_side - 1)
  for link in layer.network.links(here.node) {
    dx = min(max(x, link.ends.low_x), link.ends.high_x) - x
    dz = min(max(z, link.ends.low_z), link.ends.high_z) - z
    cost = here.cost + max(dx.abs() + dz.abs(), 1)
    next_x = here.x + dx
    next_z = here.z + dz
    priority = priority_of(cost, (to_x - next_x).abs(), (to_z - next_z).abs())
    is_put_off = counts_detours and is_detour(chunk, chunk_of(next_x, next_z), goal)
    detours = here.detours + u32(Int(is_put_off))
    known = @entries[@marks[link.to]]
    if (known.detours, known.priority) <= (detours, priority) { continue }
    entry = Entry { priority, x: next_x, z: next_z, cost, detours, node: link.to, parent: mark }
    next = @accept(layer, entry)
    if is_put_off { @put_off.push(next) } else { @open.push(priority, next) }
  }
}

// Records a way into a group that's better than any before, and returns its mark.
inline fn CorridorSearch.accept(edit self, layer: Layer, entry: Entry) -> u32 {
  var mark = @marks[entry.node]
  if mark == 0 {
    layer.network.nodes.prefetch(entry.node)
    mark = u32(@entries.size)
    @marks[entry.node] = mark
    @entries.push(entry)
  } else {
    @entries[mark] = entry
  }

  mark
}

// The usual sum of the distance so far and the distance that's left, plus an eighth of what's left
// along the longer axis. Without that, one small obstacle would make the search try every other way
// that's as short. It also steers toward the diagonal, where the most choices stay open.
inline fn priority_of(cost: Int, left_x: Int, left_z: Int) -> Int {
  8 * (cost + left_x + left_z) + max(left_x, left_z)
}

pub fn CorridorSearch.chain_to(self, last: u32) -> List<Stage> {
  var mark = last, chain = List<Stage>()
  while mark != 0 {
    chain.push(@stage_at(mark))
    mark = @entries[mark].parent
  }

  chain.reverse()
  chain
}
