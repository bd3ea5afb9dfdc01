// The chunks along a corridor, laid out so that a search can step between them by adding to an
// index.
//
// Each chunk is a tile, which has a plane of 256 squares for each rank. So the square of a spot is
// its tile's first, plus 256 times its rank, plus its column. No move leads to a square with no
// spot.
//
// A group's words are copied in only when the search comes to it. By then they've had time to
// arrive from memory, since they're asked for a few groups earlier.
import ./area { Area }
import ./corridor { Stage }
import ./geometry { Cell, Side, chunk_columns, chunk_side }
import ./lanes { Lane, Lanes, lanes }
import ./layer { Layer, Spot }
import ./tables { tabulate }
import ./terrain { Neighbors, Terrain, nowhere }
import ./words {
  Shift, closed, field_at, field_values, is_usual, leaving_bits, level, pending, shift_of, spare,
  with_spare,
}

// This is enough for any two chunks, since a column has at most one spot for every two levels.
pub const most_planes = 1 << 16

pub type PlaneCount = Int where 0 <= it <= most_planes

// `left` and `back` are how far the goal is from the chunk's low corner, along x and z. `stages`
// counts the chunk's groups that are in the corridor.
pub data Tile {
  left: Int,
  back: Int,
  area: u32,
  first: u32,
  end: u32,
  stages: u32 = 0,
  has_guide: Bool = false,
}

// How to step from a tile's squares. There's an offset for each side and each value of its field,
// which is 0 if the move leads nowhere.
pub data Guide { offsets: [i32; 64] }

// Each side has 16 offsets, and its shift is 4 times its number.
inline fn first_offset(shift: Shift) -> Int { field_values / 4 * shift }

// Returns the square that a usual move leads to, which is the same square if it leads nowhere.
pub inline fn Guide.beside(self, square: Int, word: u16, shift: Shift) -> Int {
  square + @offsets[first_offset(shift) + field_at(word, shift)]
}

// A square's order says which ways its goal lies, as `sides_to_stack` does for any spot. Its low
// four bits are the shift of the side that faces the goal along the longer axis, and its high four
// are that along the shorter. A shift is a multiple of 4, which leaves bit 0 to say that the
// shorter distance is 0.
inline fn order_for(dx: i8, dz: i8) -> u8 {
  along_x = if dx > 0 { u8(shift_of(:east)) } else { u8(shift_of(:west)) }
  along_z = if dz > 0 { u8(shift_of(:south)) } else { u8(shift_of(:north)) }
  sides = if dx.abs() > dz.abs() { along_x | along_z << 4 } else { along_z | along_x << 4 }
  sides | if (dx == 0) | (dz == 0) { 1 } else { 0 }
}

pub inline fn longer_shift(order: u8) -> Shift { Int(order) & 12 }

pub inline fn shorter_shift(order: u8) -> Shift { (Int(order) >> 4) & 12 }

pub inline fn is_in_line(order: u8) -> Bool { order & 1 != 0 }

// A group of the corridor, whose words are on the board if it's open.
type Slot { tile: u32, node: u32, is_open: Bool = false }

// Each square has a word, which words.stet lays out, and an order. Each tile has the guide with its
// index. A stage is a group's place in the corridor, from 1, and other nodes have 0. The capacity
// is in planes. The lists are kept between searches, to save allocating them.
pub type Board {
  capacity: PlaneCount,
  pub words: List<u16> = [],
  pub readonly orders: List<u8> = [],
  pub readonly tile_of_plane: List<u32> = [],
  pub readonly guides: List<Guide> = [],
  tiles: List<Tile> = [],
  slots: List<Slot> = [],
  tile_of_area: List<u32> = [],
  stage_of_node: List<u32> = [],
}
  // However long the route and however deep its chunks, the squares take at most 48 MB, and their
  // numbers and the offsets between them fit in 32 bits.
  claim @tile_of_plane.size <= most_planes

pub fn Board.new(capacity: PlaneCount) -> Board { Board { capacity } }

// Takes as many of a corridor's first stages as there are planes for, and leaves every square
// pending.
pub fn Board.lay_out(edit self, layer: Layer, corridor: [Stage], goal: Cell) {
  for stage in corridor { layer.areas.prefetch(layer.network.nodes[stage.node].area) }
  for tile in @tiles { @tile_of_area[tile.area] = nowhere }
  for slot in @slots { @stage_of_node[slot.node] = 0 }
  @tiles.clear()
  @slots.clear()
  @tile_of_plane.clear()
  @tile_of_area.grow_to(layer.areas.size, nowhere)
  @stage_of_node.grow_to(layer.network.nodes.size, 0)
  for stage in corridor {
    area = layer.network.nodes[stage.node].area
    if @tile_of_area[area] == nowhere {
      planes = layer.areas[area].room.deepest()
      if @tile_of_plane.size + planes > @capacity { break }
      corner = stage.chunk.cell(0, 0)
      first = u32(chunk_columns * @tile_of_plane.size)
      @tile_of_area[area] = u32(@tiles.size)
      @tile_of_plane.grow_by(planes, u32(@tiles.size))
      end = u32(chunk_columns * @tile_of_plane.size)
      @tiles.push(Tile { left: goal.x - corner.x, back: goal.z - corner.z, area, first, end })
    }

    @tiles[@tile_of_area[area]].stages += 1
    @slots.push(Slot { tile: @tile_of_area[area], node: stage.node })
    @stage_of_node[stage.node] = u32(@slots.size)
  }

  for stage in 1..=stages_ahead { @prefetch(layer.areas, stage) }
  @guides.grow_to(@tiles.size, Guide { offsets: [0; 64] })
  @orders.grow_to(chunk_columns * @tile_of_plane.size, 0)
  @words.clear()
  @words.grow_by(chunk_columns * @tile_of_plane.size, pending)
}

// How many stages ahead of the search their words are asked for.
const stages_ahead = 2

inline fn Board.prefetch(self, areas: [Area], stage: Int) {
  slot = @slots.get(stage - 1) else return
  areas[@tiles[slot.tile].area].room.prefetch_moves()
}

pub inline fn Board.stage_count(self) -> Size { @slots.size }

pub inline fn Board.stage_of(self, node: u32) -> Int { @stage_of_node[node] }

// Opening a group takes a pass over its whole chunk. So one that has more of the corridor's groups
// than this stays pending.
const most_opened = 16

// Copies in a stage's words, and returns false if it doesn't.
pub simd fn Board.open(edit self, terrain: Terrain, areas: [Area], stage: Int) -> Bool {
  slot = @slots[stage - 1]
  tile = @tiles[slot.tile]
  area = areas[tile.area]
  if slot.is_open or tile.stages > most_opened { return false }
  @slots[stage - 1].is_open = true

  // The route will need these levels.
  area.room.prefetch_levels(0, area.room.tier_count())
  if not tile.has_guide { @make_guide(slot.tile, terrain.neighbors[tile.area]) }

  edit words = @words[tile.first..tile.end]
  if tile.stages == 1 {
    paint(
      edit words,
      area,
      slot.node,
      (stored, z, x) => with_spare(stored, leaving[z][x]),
      _ => closed,
    )
  } else {
    paint(
      edit words,
      area,
      slot.node,
      (stored, z, x) => with_spare(stored, leaving[z][x]),
      word => word,
    )
  }

  // There's no step toward the goal from its own column.
  if 0 <= tile.left < chunk_side and 0 <= tile.back < chunk_side {
    for square in chunk_side * tile.back + tile.left..words.size by chunk_columns {
      if words[square] != closed { words[square] = pending }
    }
  }

  @prefetch(areas, stage + stages_ahead)
  true
}

// Closes a stage's squares, if it's open.
pub simd fn Board.close(edit self, areas: [Area], stage: Int) {
  slot = @slots[stage - 1]
  tile = @tiles[slot.tile]
  if not slot.is_open { return }
  edit words = @words[tile.first..tile.end]
  if tile.stages == 1 {
    words.fill(closed)
  } else {
    paint(edit words, areas[tile.area], slot.node, (_, _, _) => closed, word => word)
  }
}

// For each line, the spare bits of the moves that leave the chunk.
const leaving: [Lanes; chunk_side] = tabulate(z => lanes(x => leaving_bits(x, z)))

// Sets the squares of one group, from each spot's stored word and its z and x, and sets the tile's
// other squares from what they are now.
inline fn paint(
  edit words: [u16],
  area: Area,
  node: u32,
  member: fn(u16, Lane, Lane) -> u16,
  other: fn(u16) -> u16,
) {
  group = node - area.first_node
  var z = 0, square = 0
  for tier, stored in area.room.words[..area.room.tier_count()] {
    while tier == area.room.starts[z + 1] {
      z += 1
      square = chunk_side * z
    }

    members = area.groups.members(area.room, tier, group)
    edit line = words[square..square + chunk_side]
    for x in 0..chunk_side {
      line[x] = member(stored[x], z, x) & members[x] | other(line[x]) & ~members[x]
    }

    square += chunk_columns
  }
}

// Works out a tile's guide, and the orders of its squares.
inline fn Board.make_guide(edit self, index: u32, nearby: Neighbors) {
  @tiles[index].has_guide = true
  tile = @tiles[index]
  edit guide = @guides[index]
  for side in Side.all {
    beside = nearby[Int(side)]
    other = if beside == nowhere { nowhere } else { @tile_of_area[beside] }
    gap = Int(@tiles[if other == nowhere { index } else { other }].first) - Int(tile.first)
    set_offsets(edit guide.offsets, side, i32(gap))
  }

  // Only the signs matter, and which distance is longer, so they can be shortened to fit a byte.
  excess = max(min(tile.left.abs(), tile.back.abs()) - 2 * chunk_side, 0)
  left = i8((tile.left - tile.left.sign() * excess).clamp(-96, 96))
  back = i8((tile.back - tile.back.sign() * excess).clamp(-96, 96))
  edit orders = @orders[tile.first..tile.end]
  edit plane = orders[..chunk_columns]
  for column in 0..chunk_columns {
    plane[column] = order_for(left - column_x[column], back - column_z[column])
  }

  for first in chunk_columns..orders.size by chunk_columns {
    for column in 0..chunk_columns { orders[first + column] = orders[column] }
  }
}

const column_x: [i8; chunk_columns] = tabulate(column => i8(column % chunk_side))
const column_z: [i8; chunk_columns] = tabulate(column => i8(column / chunk_side))

// The gap is from this tile's first square to that of the one beside it, or 0 if there's none.
inline fn set_offsets(edit offsets: [i32; 64], side: Side, gap: i32) {
  step = i32(side.dx + chunk_side * side.dz)
  across = gap - (chunk_side - 1) * step
  kept: i32 = if gap == 0 { 0 } else { -1 }
  first = first_offset(shift_of(side))
  for move in 0..spare {
    offsets[first + move] = (rises[move] + step) & if_usual[move]
  }

  for move in 0..spare {
    offsets[first + spare + move] = (rises[move] + across) & if_usual[move] & kept
  }
}

// For each move, the offset between the planes that it joins, and a mask that's all ones if it's
// usual.
const rises: [i32; spare] = tabulate(move => i32(chunk_columns * (move - level)))
const if_usual: [i32; spare] = tabulate(move => i32(if is_usual(move) { -1 } else { 0 }))

// Returns none if the spot's chunk isn't on the board.
pub fn Board.square_of(self, spot: Spot) -> u32? {
  tile = @tile_of_area[spot.area]
  if tile == nowhere { return none }
  @tiles[tile].first + chunk_columns * u32(spot.rank) + spot.column
}

pub inline fn Board.tile_at(self, square: u32) -> read Tile {
  @tiles[@tile_of_plane[square / chunk_columns]]
}

pub inline fn Board.spot_at(self, square: u32) -> Spot {
  tile = @tile_at(square)
  Spot {
    area: tile.area,
    column: u8.wrap(square),
    rank: u16((square - tile.first) / chunk_columns),
  }
}
