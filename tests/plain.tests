// A plain version of how a route is chosen, which keeps nothing between questions. It asks the
// world only for single spots and steps, which other tests compare with the model.
import graph { Graph, UnionFind }
import walkers { Cell, Creature, World }

type Chunk = (Int, Int)
type Group = (Chunk, Int)

// A chunk's spots, column by column and from the bottom up, with the steps from each and its group.
type Survey { steps: Map<Cell, List<Cell>>, groups: List<Int> }

type Planner { creature: Creature, surveys: Map<Chunk, Survey> = Map() }

// A group, and the column where it's entered.
type Entry { group: Group, x: Int, z: Int, cost: Int, detours: Int, parent: Group }

type Visit { spot: Cell, parent: Cell }

// The creature has to be able to stand at both ends.
pub fn route(edit world: World, creature: Creature, from: Cell, to: Cell) -> List<Cell>? {
  var planner = Planner { creature }
  corridor = try planner.corridor(edit world, from, to)
  along = planner.steps(edit world, corridor, from, to)
  if not is_within(edit world, creature, from, to, min(along.size - 2, 64)) { return along }
  planner.steps(edit world, none, from, to)
}

// Searches breadth first for a route of at most some number of steps.
fn is_within(edit world: World, creature: Creature, from: Cell, to: Cell, most: Int) -> Bool {
  var reached = Set.of([from]), done = 0
  for _ in 0..=most {
    if reached.has(to) { return true }
    edge = copy reached.keys()[done..]
    done = reached.size
    for spot in edge { reached.extend(world.steps_from(creature, spot)) }
  }

  false
}

fn chunk_of(cell: Cell) -> Chunk { (cell.x.floor_div(16), cell.z.floor_div(16)) }

fn Planner.group_of(edit self, edit world: World, spot: Cell) -> Group {
  chunk = chunk_of(spot)
  if not @surveys.has(chunk) { @surveys[chunk] = Survey(edit world, @creature, chunk) }
  survey = @surveys[chunk]
  (chunk, survey.groups[survey.steps.position(spot) else panic("not a spot")])
}

// The order of the groups breaks ties between routes. Two-way steps join spots into patches, which
// are numbered by their first spots, and a depth-first search of the other steps numbers the
// groups.
fn Survey.new(edit world: World, creature: Creature, chunk: Chunk) -> Survey {
  var steps = Map<Cell, List<Cell>>(), patches = UnionFind.new(), ledges = List<(Int, Int)>()
  for column in 0..256 {
    x = 16 * chunk.0 + column % 16
    z = 16 * chunk.1 + column / 16
    for spot in world.spots_in_column(creature, x, z) {
      steps[spot] = world.steps_from(creature, spot)
    }
  }

  for from in 0..steps.size {
    for next in steps.value_at(from) {
      to = steps.position(next) else continue
      if steps[next].has(steps.key_at(from)) {
        _ = patches.union(from, to)
      } else {
        ledges.push((from, to))
      }
    }
  }

  ledges.sort_by(((from, to)) => {
    a = steps.key_at(min(from, to))
    b = steps.key_at(max(from, to))
    (b.z, b.x, a.x, a.y + b.y)
  })

  var roots = Map<Size, Int>()
  patch = patches.labels(steps.size).map(root => roots.position_or_insert(root, 0))
  edges = ledges.map(((from, to)) => (patch[from], patch[to]))
  drops = Graph.from_edges(roots.size, edges) else panic("too many steps")
  labels = drops.strongly_connected_components().labels
  Survey { steps, groups: patch.map(number => Int(labels[number])) }
}

// Returns the spots that steps out of a group land on, by their groups. Those are in the order
// west, east, north, south and inside.
fn Planner.exits(edit self, edit world: World, group: Group) -> List<(Group, List<Cell>)> {
  (chunk, number) = group
  var landings = List<Cell>(), exits = Map<Group, List<Cell>>()
  for index, other in @surveys[chunk].groups {
    if other == number { landings.extend(@surveys[chunk].steps.value_at(index)) }
  }

  for spot in landings {
    other = @group_of(edit world, spot)
    if other != group { exits.get_or_insert(other, []).push(spot) }
  }

  places = [(-1, 0), (1, 0), (0, -1), (0, 1), (0, 0)]
  exits.into_list().sorted_by(((other, _)) => {
    (places.find((other.0.0 - chunk.0, other.0.1 - chunk.1)) else panic("too far"), other.1)
  })
}

fn Entry.priority(self, to: Cell) -> Int {
  dx = (to.x - @x).abs()
  dz = (to.z - @z).abs()
  8 * (@cost + dx + dz) + max(dx, dz)
}

fn is_sooner(a: (Int, Group), b: (Int, Group)) -> Bool { a.0 < b.0 }

fn nearest(value: Int, ends: [Int]) -> Int {
  value.clamp(ends.min() else panic("no ends"), ends.max() else panic("no ends"))
}

fn borders_between(a: Chunk, b: Chunk) -> Int { (a.0 - b.0).abs() + (a.1 - b.1).abs() }

// Searches the groups by A*, from the middle of the start's chunk. It takes a link into a chunk
// that's further from the goal's only when the others have run out.
fn Planner.corridor(edit self, edit world: World, from: Cell, to: Cell) -> List<Group>? {
  start = @group_of(edit world, from)
  goal = @group_of(edit world, to)
  var entries = Map<Group, Entry>(), expanded = Set<Group>(), open = Heap<(Int, Group)>()
  var put_off = List<Group>()
  (middle_x, middle_z) = (16 * start.0.0 + 8, 16 * start.0.1 + 8)
  entries[start] = Entry {
    group: start,
    x: middle_x,
    z: middle_z,
    cost: 0,
    detours: 0,
    parent: start,
  }

  open.push((0, start), is_sooner)
  loop {
    if open.is_empty() {
      for group in replace(edit put_off, []) {
        if not expanded.has(group) { open.push((entries[group].priority(to), group), is_sooner) }
      }
    }

    (_, group) = try open.pop(is_sooner)
    if group == goal { break }
    if expanded.has(group) { continue }
    expanded.add(group)
    here = entries[group]
    for (next, ends) in @exits(edit world, group) {
      x = nearest(here.x, ends.map(end => end.x))
      z = nearest(here.z, ends.map(end => end.z))
      cost = here.cost + max((x - here.x).abs() + (z - here.z).abs(), 1)
      is_detour = borders_between(next.0, goal.0) > borders_between(group.0, goal.0)
      detours = here.detours + Int(is_detour)
      entry = Entry { group: next, x, z, cost, detours, parent: group }
      if expanded.has(next) { continue }
      if entries.get(next) is some(known)
          and (known.detours, known.priority(to)) <= (detours, entry.priority(to)) {
        continue
      }

      entries[next] = entry
      if is_detour { put_off.push(next) } else { open.push((entry.priority(to), next), is_sooner) }
    }
  }

  var chain: List<Group> = [goal]
  while chain[0] != start { chain.insert(0, entries[chain[0]].parent) }
  chain
}

// Follows steps toward the goal depth first, and takes others only when those have run out. With no
// corridor it may go anywhere, and so finds a shortest route.
fn Planner.steps(
  edit self,
  edit world: World,
  corridor: List<Group>?,
  from: Cell,
  to: Cell,
) -> List<Cell> {
  var parents = Map<Cell, Cell>(), furthest = 0
  var toward: List<Visit> = [Visit { spot: from, parent: from }], away = List<Visit>()
  while not parents.has(to) {
    if toward.is_empty() { swap(edit toward, edit away) }
    Visit { spot, parent } = toward.pop() else panic("the corridor is broken")
    group = @group_of(edit world, spot)
    stage = if corridor is some(groups) { groups.find(group) else continue } else { 0 }
    if stage + 6 < furthest or parents.has(spot) { continue }
    parents[spot] = parent

    // The route so far is settled when the first group is left behind.
    if furthest <= 6 < stage { (toward, away) = ([], []) }
    furthest = max(furthest, stage)

    is_x_longer = (to.x - spot.x).abs() > (to.z - spot.z).abs()
    steps = @surveys[chunk_of(spot)].steps[spot]
    for next in steps.sorted_by(step => (step.x != spot.x) == is_x_longer) {
      visit = Visit { spot: next, parent: spot }
      if distance(next, to) < distance(spot, to) { toward.push(visit) } else { away.push(visit) }
    }
  }

  var spots: List<Cell> = [to]
  while spots[0] != from { spots.insert(0, parents[spots[0]]) }
  spots
}

fn distance(a: Cell, b: Cell) -> Int { (a.x - b.x).abs() + (a.z - b.z).abs() }
