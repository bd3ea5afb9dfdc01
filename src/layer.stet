// What the world looks like to one kind of creature. It's kept up to date a chunk at a time.
import ./geometry { Cell, ChunkKey, Side, chunk_of, chunk_side, column_beside, column_of }
import ./groups { Groups }
import ./links { Link, LinkBuilder, Links, inside }
import ./movement { Creature }
import ./room { Room, each_contact }
import ./terrain { Terrain }

// What's been worked out for one chunk. For each Place, nearby has the position of that area in the
// layer's map, if it's loaded.
pub data Area { room: Room, groups: Groups, links: Links, nearby: [u32?; inside + 1] }

// These name an area by its position in the layer's map, so they last only until the next change.
pub data GroupId { area: u32, group: u32 }
pub data SpotId { area: u32, spot: u32, column: u8 }

pub inline fn Area.follow(self, link: Link) -> GroupId {
  area = @nearby[link.place] else panic("a link leads to a loaded chunk")
  GroupId { area, group: link.group }
}

// The stale chunks are the loaded ones whose areas are missing or out of date, and the unlinked
// ones have a good area whose neighbors have changed. The methods that read areas need a layer that
// has been refreshed.
pub type Layer {
  pub readonly creature: Creature,
  pub readonly areas: Map<ChunkKey, Area>,
  stale: Set<ChunkKey>,
  unlinked: Set<ChunkKey>,
}

pub fn Layer.new(terrain: Terrain, creature: Creature) -> Layer {
  Layer { creature, areas: Map(), stale: Set.of(terrain.chunks.keys()), unlinked: Set() }
}

// Notes that a column has changed. That affects each chunk where the creature's low corner could be
// while its body covers the column. So for a whole chunk, it's enough to name its low corner.
pub fn Layer.invalidate(edit self, terrain: Terrain, x: Int, z: Int) {
  low = chunk_of(x - @creature.width + 1, z - @creature.width + 1)
  high = chunk_of(x, z)
  for chunk_z in low.z..=high.z {
    for chunk_x in low.x..=high.x {
      key = ChunkKey { x: chunk_x, z: chunk_z }
      if terrain.chunks.has(key) { @stale.add(key) }
    }
  }
}

// Drops the area of a chunk that has been unloaded.
pub fn Layer.remove(edit self, key: ChunkKey) {
  @stale.swap_remove(key)
  @unlinked.swap_remove(key)
  position = @areas.position(key) else return
  @areas.swap_remove(key)
  @unlink_around(key)

  // The last area has moved into the gap, so its position has to be looked up again.
  if position < @areas.size { @unlink_around(@areas.key_at(position)) }
}

// Rebuilds the stale chunks, and returns how many there were.
pub fn Layer.refresh(edit self, terrain: Terrain) -> Size {
  stale = replace(edit @stale, Set())
  for key in stale {
    room = Room(terrain, @creature, key)
    groups = Groups(room, @creature)
    @areas[key] = Area { room, groups, links: Links.empty(), nearby: [none; inside + 1] }
    @unlink_around(key)
  }

  var builder = LinkBuilder.new()
  for key in replace(edit @unlinked, Set()) { @link(key, edit builder) }
  stale.size
}

fn Layer.unlink_around(edit self, key: ChunkKey) {
  if @areas.has(key) { @unlinked.add(key) }
  for side in Side.all {
    if @areas.has(key.beside(side)) { @unlinked.add(key.beside(side)) }
  }
}

// Finds an area's links, from its own ledges and the columns along its borders.
fn Layer.link(edit self, key: ChunkKey, edit builder: LinkBuilder) {
  position = @areas.position(key) else panic("only a chunk with an area is unlinked")
  here = @areas.value_at(position)
  var nearby = [some(u32(position)); inside + 1]
  for ledge in here.groups.ledges {
    builder.add(ledge.from, :exit, inside, ledge.to, ledge.to_column)
    builder.add(ledge.to, :entrance, inside, ledge.from, ledge.from_column)
  }

  for place, side in Side.all {
    nearby[place] = @areas.position(key.beside(side)).map(found => u32(found))
    there = @areas.value_at(nearby[place] else continue)
    for along in 0..chunk_side {
      column = side.border_column(along)
      (next_column, _) = column_beside(column, side)
      each_contact(here.room, column, there.room, next_column, (spot, next, rise) => {
        ours = here.groups.of_spot[spot]
        theirs = there.groups.of_spot[next]
        if @creature.can_rise(rise) { builder.add(ours, :exit, place, theirs, next_column) }
        if @creature.can_rise(-rise) { builder.add(ours, :entrance, place, theirs, next_column) }
      })
    }
  }

  links = builder.finish(here.groups.count)
  edit area = @areas.value_at(position)
  area.links = links
  area.nearby = nearby
}

pub fn Layer.spots_in_column(self, x: Int, z: Int) -> List<Cell> {
  area = @areas.get(chunk_of(x, z)) else return []
  area.room.column(column_of(x, z)).map(span => Cell { x, y: span.floor, z })
}

pub fn Layer.steps_from(self, from: Cell) -> List<Cell> {
  id = @find(from) else return []
  var landings = List<Cell>()
  for side in Side.all { @each_step(id, side, next => landings.push(@cell_of(next))) }
  landings
}

// Returns none if the creature can't stand there.
pub fn Layer.find(self, cell: Cell) -> SpotId? {
  area = try @areas.position(chunk_of(cell.x, cell.z))
  column = column_of(cell.x, cell.z)
  spot = try @areas.value_at(area).room.find(column, cell.y)
  SpotId { area: u32(area), spot, column: u8(column) }
}

pub inline fn Layer.cell_of(self, id: SpotId) -> Cell {
  @areas.key_at(id.area).cell(id.column, @areas.value_at(id.area).room.spans[id.spot].floor)
}

pub inline fn Layer.group_of(self, id: SpotId) -> GroupId {
  GroupId { area: id.area, group: @areas.value_at(id.area).groups.of_spot[id.spot] }
}

// Visits each spot that one step to a side can land on.
pub inline fn Layer.each_step(self, from: SpotId, side: Side, visit: fn(SpotId)) {
  here = @areas.value_at(from.area)
  (column, is_outside) = column_beside(from.column, side)
  area = if is_outside { here.nearby[Int(side)] else return } else { from.area }
  @areas.value_at(area).room.each_landing(column, here.room.spans[from.spot], @creature, spot => {
    visit(SpotId { area, spot, column: u8(column) })
  })
}
