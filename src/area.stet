// What's been worked out for one kind of creature in one chunk. A rebuild redoes only the lines
// that edits have touched, and goes on to groups and links only if those could have changed.
import ./geometry { Cell, ChunkKey, Column, Side, chunk_side, column_beside }
import ./groups { Grouper, Groups }
import ./links { Exit, Places, add_step, inside, place_bit }
import ./movement { Creature }
import ./moves { each_landing, find_border_moves, find_inner_moves }
import ./proofs/edits { differ_only_in, is_touched }
import ./proofs/fit { none_fits_beside_gap }
import ./room { Room, are_bytes }
import ./spans { Spans, is_true_line }
import ./survey { Survey }
import ./terrain { Neighbors, Terrain, nowhere }

// An area has its chunk's position in the terrain's map. The lines stale_low..stale_high are out of
// date. `changed` has the places that the last rebuild affected, and `unlinked` has those whose
// moves and links have to be found again.
pub data Area {
  stale_low: u8 = chunk_side,
  stale_high: u8 = 0,
  changed: Places = 0,
  unlinked: Places = 0,
  first_node: u32 = 0,
  node_count: u32 = 0,
  room: Room = Room.empty(),
  groups: Groups = Groups.empty(),
}

// Scratch space, which is kept from chunk to chunk.
pub data Workshop { survey: Survey = Survey.new(), grouper: Grouper = Grouper.new() }

pub inline fn Area.is_stale(self) -> Bool { @stale_high != 0 }

// Whether each line that isn't stale has just the spots that the cells give it.
pub spec fn Area.is_true_to(self, terrain: Terrain, creature: Creature, key: ChunkKey) -> Bool {
  are_true(@room.spots(), @stale_low, @stale_high, terrain, creature, key)
}

pub spec fn are_true(
  spots: [List<Spans>],
  stale_low: Int,
  stale_high: Int,
  terrain: Terrain,
  creature: Creature,
  key: ChunkKey,
) -> Bool {
  opaque

  every z, line in spots {
    stale_low <= z < stale_high or is_true_line(terrain, creature, key, z, line)
  }
}

pub spec fn Area.has_spots_of(self, other: Area) -> Bool {
  identical(@room.spots(), other.room.spots())
    and @stale_low == other.stale_low
    and @stale_high == other.stale_high
}

// Whether it's another area, with at least the same lines stale.
pub spec fn Area.is_staler_than(self, other: Area) -> Bool {
  identical(@room.spots(), other.room.spots())
    and @stale_low <= other.stale_low
    and @stale_high >= other.stale_high
}

pub proof fn area_stays_true(
  before: Terrain,
  after: Terrain,
  corner: Cell,
  lines: Int,
  creature: Creature,
  key: ChunkKey,
  was: Area,
  area: Area,
) {
  require differ_only_in(before, after, corner, lines), was.is_true_to(before, creature, key)
  require area.is_staler_than(was)
  require every z in 0..chunk_side {
    if is_touched(creature, key, z, corner, lines) { area.stale_low <= z < area.stale_high }
  }

  claim area.is_true_to(after, creature, key)

  spots = area.room.spots()
  prove every z in 0..chunk_side {
    if not area.stale_low <= z < area.stale_high { is_true_line(after, creature, key, z, spots[z]) }
  } by {
    edits.line_stays_true(before, after, corner, lines, creature, key, z, spots[z])
  }
}

// A chunk that isn't loaded has no spots.
pub proof fn blank_is_true(terrain: Terrain, creature: Creature, key: ChunkKey, area: Area) {
  require key.is_in_range(), not terrain.chunks.has(key), area.room.tier_count() == 0
  claim area.is_true_to(terrain, creature, key)

  none_fits_beside_gap(terrain, creature, key, 0, 0)
}

pub inline fn Area.group_of(self, column: Column, rank: Int) -> u32 {
  @groups.of(@room, @room.tier_of(column, rank), column % chunk_side)
}

// Brings the spots and the groups of a stale area up to date.
pub fn Area.rebuild(
  edit self,
  terrain: Terrain,
  key: ChunkKey,
  creature: Creature,
  edit workshop: Workshop,
) {
  proved require terrain.chunks.has(key)
  claim not @is_stale()
  claim if (old self).is_true_to(terrain, creature, key) { @is_true_to(terrain, creature, key) }

  low = Int(replace(edit @stale_low, chunk_side))
  high = Int(replace(edit @stale_high, 0))
  workshop.survey.run(terrain, creature, key, low, high)
  @changed = @room.update(workshop.survey, low, high, terrain.height)
  has_new_moves = find_inner_moves(edit @room, max(low - 1, 0), min(high + 1, chunk_side), creature)
  if has_new_moves or @changed & place_bit(inside) != 0 {
    sides = @changed & ~place_bit(inside)
    @changed = sides | workshop.grouper.regroup(edit @groups, edit @room, creature)
  }
}

// Finds the moves across each unlinked side, and lists the exits to each unlinked place. `areas`
// has to have the neighbors, but needn't have this one.
pub fn Area.link(
  edit self,
  areas: [Area],
  nearby: Neighbors,
  creature: Creature,
  edit exits: List<Exit>,
) {
  claim @has_spots_of(old self)

  // The west and east borders touch every line, so those rooms are asked for all at once.
  for place in [Int(Side.west), Int(Side.east)] {
    if @unlinked & place_bit(place) == 0 or nearby[place] == nowhere { continue }
    @room.prefetch_all()
    areas[nearby[place]].room.prefetch_all()
  }

  for place, side in Side.all {
    if @unlinked & place_bit(place) == 0 { continue }
    if nearby[place] == nowhere {
      find_border_moves(edit @room, Room.empty(), side, creature)
    } else {
      find_border_moves(edit @room, areas[nearby[place]].room, side, creature)
      @add_exits(areas[nearby[place]], side, creature, edit exits)
    }
  }

  if @unlinked & place_bit(inside) != 0 {
    for exit in @groups.exits { exits.push(exit.offset_by(@first_node)) }
  }
}

// It goes along the border once for each rank, since those steps mostly belong to the same exit.
fn Area.add_exits(self, there: Area, side: Side, creature: Creature, edit exits: List<Exit>) {
  var rank = 0, depth = 1
  while rank < depth {
    for along in 0..chunk_side {
      column = side.border_column(along)
      depth = max(depth, @room.depth(column / chunk_side))
      if rank >= @room.depth(column / chunk_side) { continue }
      (next_column, _) = column_beside(column, side)
      each_landing(@room, there.room, column, rank, side, creature, landing => {
        node = there.first_node + there.group_of(next_column, landing)
        add_step(edit exits, @group_of(column, rank), Int(side), node, next_column)
      })
    }

    rank += 1
  }
}
