// What the world looks like to one kind of creature. It's kept up to date a chunk at a time.
import ./geometry { Cell, ChunkKey, Column, Side, chunk_of, chunk_side, column_beside, column_of }
import ./groups { Grouper, Groups }
import ./links { Exit, Link, Network, add_step, inside, merge }
import ./movement { Creature }
import ./moves { each_landing, find_border_moves, find_inner_moves }
import ./room { Room }
import ./survey { Survey }
import ./terrain { Terrain }

// What's been worked out for one chunk. For each Place, nearby has the position of that area in the
// layer's map, if it's loaded.
pub data Area { room: Room, groups: Groups, first_node: u32, nearby: [u32?; inside + 1] }

pub inline fn Area.group_of(self, column: Column, rank: Int) -> u32 {
  @groups.of(@room, @room.tier_of(column, rank), column % chunk_side)
}

// These name an area by its position in the layer's map, so they last only until the next change.
pub data GroupId { area: u32, group: u32 }
pub data SpotId { area: u32, column: u8, rank: u16 }

// The stale chunks are the loaded ones whose areas are missing or out of date, and the unlinked
// ones have a good area whose neighbors have changed. The methods that read areas need a layer that
// has been refreshed.
pub type Layer {
  pub readonly creature: Creature,
  pub readonly areas: Map<ChunkKey, Area>,
  pub readonly network: Network,
  stale: Set<ChunkKey>,
  unlinked: Set<ChunkKey>,
}

pub fn Layer.new(terrain: Terrain, creature: Creature) -> Layer {
  Layer {
    creature,
    areas: Map(),
    network: Network.new(),
    stale: Set.of(terrain.chunks.keys()),
    unlinked: Set(),
  }
}

// Notes that a column has changed. That affects each chunk where the creature's low corner could be
// while its body covers the column. So for a whole chunk, it's enough to name its low corner.
pub fn Layer.invalidate(edit self, terrain: Terrain, x: Int, z: Int) {
  low = chunk_of(x - @creature.width + 1, z - @creature.width + 1)
  high = chunk_of(x, z)
  for chunk_z in low.z..=high.z {
    for chunk_x in low.x..=high.x {
      key = ChunkKey { x: chunk_x, z: chunk_z }
      if terrain.chunks.has(key) { @stale.add(key) }
    }
  }
}

// Drops the area of a chunk that has been unloaded.
pub fn Layer.remove(edit self, key: ChunkKey) {
  @stale.swap_remove(key)
  @unlinked.swap_remove(key)
  position = @areas.position(key) else return
  if @areas.swap_remove(key) is some(area) { @network.release(area.first_node, area.groups.count) }
  @unlink_around(key)

  // The last area has moved into the gap, so its position has to be looked up again.
  if position < @areas.size { @unlink_around(@areas.key_at(position)) }
}

// Rebuilds the stale chunks, and returns how many there were.
pub fn Layer.refresh(edit self, terrain: Terrain) -> Size {
  stale = replace(edit @stale, Set())
  var survey = Survey.new(), grouper = Grouper.new()
  for key in stale {
    survey.run(terrain, @creature, key, 0, chunk_side)
    var room = Room(survey, terrain.height)
    find_inner_moves(edit room, @creature)
    groups = grouper.group(edit room, @creature)
    if @areas.get(key) is some(area) { @network.release(area.first_node, area.groups.count) }
    first_node = @network.allocate(groups.count)
    @areas[key] = Area { room, groups, first_node, nearby: [none; inside + 1] }
    @unlink_around(key)
  }

  var exits = List<Exit>()
  for key in replace(edit @unlinked, Set()) { @link(key, edit exits) }
  stale.size
}

fn Layer.unlink_around(edit self, key: ChunkKey) {
  if @areas.has(key) { @unlinked.add(key) }
  for side in Side.all {
    if @areas.has(key.beside(side)) { @unlinked.add(key.beside(side)) }
  }
}

// Finds an area's links, from its own ledges and the columns along its borders.
fn Layer.link(edit self, key: ChunkKey, edit exits: List<Exit>) {
  position = @areas.position(key) else panic("only a chunk with an area is unlinked")
  var nearby = [some(u32(position)); inside + 1]
  for place, side in Side.all {
    nearby[place] = @areas.position(key.beside(side)).map(found => u32(found))
    if nearby[place] is none {
      find_border_moves(edit @areas.value_at(position).room, Room.empty(), side, @creature)
    } else {
      creature = @creature
      @areas.edit_two(key, key.beside(side), (edit here, edit there) => {
        find_border_moves(edit here.room, there.room, side, creature)
      })
    }
  }

  here = @areas.value_at(position)
  exits.clear()
  exits.extend(here.groups.exits)
  for place, side in Side.all {
    there = @areas.value_at(nearby[place] else continue)
    for along in 0..chunk_side {
      column = side.border_column(along)
      (next_column, _) = column_beside(column, side)
      for rank in 0..here.room.count(column) {
        each_landing(here.room, there.room, column, rank, side, @creature, landing => {
          theirs = there.group_of(next_column, landing)
          add_step(edit exits, here.group_of(column, rank), place, theirs, next_column)
        })
      }
    }
  }

  merge(edit exits)
  var links = List<Link>(), done = 0
  for group in 0..u32(here.groups.count) {
    links.clear()
    while exits.get(done) is some(exit) and exit.group() == group {
      there = @areas.value_at(nearby[exit.place()] else panic("an exit leads to a loaded chunk"))
      links.push(Link { to: there.first_node + exit.other(), ends: exit.ends })
      done += 1
    }

    @network.set_links(here.first_node + group, u32(position), links)
  }

  @areas.value_at(position).nearby = nearby
}

pub fn Layer.spots_in_column(self, x: Int, z: Int) -> List<Cell> {
  area = @areas.get(chunk_of(x, z)) else return []
  var spots = List<Cell>()
  while area.room.span(column_of(x, z), spots.size) is some(span) {
    spots.push(Cell { x, y: span.floor, z })
  }

  spots
}

pub fn Layer.steps_from(self, from: Cell) -> List<Cell> {
  id = @find(from) else return []
  var landings = List<Cell>()
  for side in Side.all { @each_step(id, side, next => landings.push(@cell_of(next))) }
  landings
}

// Returns none if the creature can't stand there.
pub fn Layer.find(self, cell: Cell) -> SpotId? {
  area = try @areas.position(chunk_of(cell.x, cell.z))
  column = column_of(cell.x, cell.z)
  rank = try @areas.value_at(area).room.find(column, cell.y)
  SpotId { area: u32(area), column: u8(column), rank: u16(rank) }
}

pub inline fn Layer.cell_of(self, id: SpotId) -> Cell {
  room = @areas.value_at(id.area).room
  floor = room.floor(room.tier_of(id.column, id.rank), id.column % chunk_side)
  @areas.key_at(id.area).cell(id.column, floor)
}

pub inline fn Layer.group_of(self, id: SpotId) -> GroupId {
  GroupId { area: id.area, group: @areas.value_at(id.area).group_of(id.column, id.rank) }
}

pub fn Layer.node_of(self, id: SpotId) -> u32 {
  @areas.value_at(id.area).first_node + @group_of(id).group
}

pub fn Layer.group_at(self, node: u32) -> GroupId {
  area = @network.nodes[node].area
  GroupId { area, group: node - @areas.value_at(area).first_node }
}

// Visits each spot that one step to a side can land on.
pub inline fn Layer.each_step(self, from: SpotId, side: Side, visit: fn(SpotId)) {
  here = @areas.value_at(from.area)
  (column, is_outside) = column_beside(from.column, side)
  area = if is_outside { here.nearby[Int(side)] else return } else { from.area }
  there = @areas.value_at(area)
  each_landing(here.room, there.room, from.column, from.rank, side, @creature, rank => {
    visit(SpotId { area, column: u8(column), rank: u16(rank) })
  })
}

// Numbers the spots of an area.
pub inline fn Layer.number_of(self, id: SpotId) -> u32 {
  u32(
    chunk_side * @areas.value_at(id.area).room.tier_of(id.column, id.rank) + id.column % chunk_side
  )
}
