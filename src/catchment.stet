// Finds the groups that lead to any of some goals, by working backward from them.
//
// A goal that can't be reached is usually somewhere small, such as a sealed cave or a treetop. A
// forward search would have to visit the whole world to learn that, but this runs out of groups at
// once. Links are only stored forward, so it scans each area beside one where it has found a group.
import ./layer { Layer }
import ./terrain { Terrain, nowhere }

// Most searches succeed, and never need this one. So it waits for the forward search to expand a
// few groups, scans enough nodes for a small pocket, and then takes only a share of the time.
const head_start = 8
const first_nodes = 64
const turns_per_node = 4

// The first `scanned` areas of the queue are done. `turns` counts the forward search's expansions,
// and the next scan is due when that reaches `due`.
pub type Catchment {
  goals: List<u32> = [],
  is_found: List<Bool> = [],
  found: List<u32> = [],
  is_queued: List<Bool> = [],
  queue: List<u32> = [],
  scanned: Size = 0,
  turns: Int = 0,
  due: Int = 0,
}

pub fn Catchment.new() -> Catchment { Catchment {} }

pub fn Catchment.reset(edit self, layer: Layer, goals: [u32]) {
  for node in @found { @is_found[node] = false }
  for area in @queue[@scanned..] { @is_queued[area] = false }
  @is_found.grow_to(layer.network.nodes.size, false)
  @is_queued.grow_to(layer.areas.size, false)
  @found.clear()
  @queue.clear()
  @goals.clear()
  @goals.extend(goals)
  @scanned = 0
  @turns = 0
  @due = head_start
}

// Takes some turns, and returns true once it's certain that there's no route. `reached` isn't 0 for
// the start, or for any node that it's known to lead to.
pub inline fn Catchment.rules_out(
  edit self,
  terrain: Terrain,
  layer: Layer,
  reached: [u32],
  turns: Size,
) -> Bool {
  @turns += turns
  @turns >= @due and @scan(terrain, layer, reached)
}

fn Catchment.scan(edit self, terrain: Terrain, layer: Layer, reached: [u32]) -> Bool {
  if @found.is_empty() {
    @due -= first_nodes * turns_per_node
    for index in 0..@goals.size {
      goal = copy @goals[index]
      if @is_found[goal] { continue }
      @add(goal, reached)
      home = layer.network.nodes[goal].area
      @enqueue([home])
      @enqueue(terrain.neighbors[home])
    }
  }

  while @turns >= @due {
    position = @queue.get(@scanned) else return true
    @scanned += 1
    @is_queued[position] = false
    @prefetch(layer)
    area = layer.areas[position]
    @due += turns_per_node * Int(area.node_count)

    // A link inside an area leads to a lower node, so one pass finds whole chains of them.
    before = @found.size
    for node in area.first_node..area.first_node + area.node_count {
      if not @is_found[node] and layer.network.links(node).any(link => @is_found[link.to]) {
        @add(node, reached)
      }
    }

    if @found.size > before { @enqueue(terrain.neighbors[position]) }
  }

  false
}

// Asks for the nodes of the next area, and for the area after that.
inline fn Catchment.prefetch(self, layer: Layer) {
  if @queue.get(@scanned + 1) is some(position) { layer.areas.prefetch(position) }
  next = layer.areas[@queue.get(@scanned) else return]
  for node in next.first_node..next.first_node + min(next.node_count, 8) {
    layer.network.nodes.prefetch(node)
  }
}

inline fn Catchment.add(edit self, node: u32, reached: [u32]) {
  @is_found[node] = true
  @found.push(node)

  // There's a route, so there's nothing more to do here.
  if reached[node] != 0 { @due = Int.max_value() }
}

inline fn Catchment.enqueue(edit self, areas: [u32]) {
  for area in areas {
    if area != nowhere and not @is_queued[area] {
      @is_queued[area] = true
      @queue.push(area)
    }
  }
}
