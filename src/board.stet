// The chunks along a corridor, laid out so that a search can step between them by adding to an
// index.
//
// Each chunk is a tile, which has a plane of 256 squares for each rank. So the square of a spot is
// its tile's first, plus 256 times its rank, plus its column. A square with no spot holds
// leftovers, but no move leads there.
import arrays
import ./area { Area, nowhere }
import ./geometry { Cell, Side, chunk_columns, chunk_side }
import ./groups { few_groups, group_bits }
import ./lanes { Lane, Lanes, lanes }
import ./layer { Layer, Spot }
import ./moves { level, most_change, move_bits }
import ./terrain { Terrain }

// On the board, the spare bit beside each move says whether it leaves the tile. A tile has an
// offset for each side and each value of those four bits, which is 0 if the move leads nowhere.
pub type Offsets = [i32; 64]

// `left` and `back` are how far the goal is from the chunk's low corner, along x and z.
pub data Tile { offsets: Offsets, left: Int, back: Int, area: u32, first: u32 }

// A stage is a group's place in the corridor, from 1, and a square's is 0 if a search can't go
// there. The lists are kept between searches, to save allocating them.
pub type Board {
  pub readonly tiles: List<Tile> = [],
  pub readonly tile_of_plane: List<u32> = [],
  pub readonly words: List<u16> = [],
  pub stages: List<u32> = [],
  tile_of_area: List<u32> = [],
  stage_of_node: List<u32> = [],
}

pub fn Board.new() -> Board { Board {} }

pub fn Board.lay_out(edit self, terrain: Terrain, layer: Layer, corridor: [u32], goal: Cell) {
  for tile in @tiles { @tile_of_area[tile.area] = nowhere }
  @tiles.clear()
  @tile_of_plane.clear()
  @tile_of_area.grow_to(layer.areas.size, nowhere)
  @stage_of_node.grow_to(layer.network.nodes.size, 0)
  for index, node in corridor {
    @stage_of_node[node] = u32(index + 1)
    area = layer.network.nodes[node].area
    if @tile_of_area[area] != nowhere { continue }
    corner = terrain.chunks.key_at(area).cell(0, 0)
    first = u32(chunk_columns * @tile_of_plane.size)
    @tile_of_area[area] = u32(@tiles.size)
    @tile_of_plane.grow_by(layer.areas[area].room.deepest(), u32(@tiles.size))
    @tiles.push(Tile {
      offsets: [0; 64],
      left: goal.x - corner.x,
      back: goal.z - corner.z,
      area,
      first,
    })
  }

  @words.grow_to(chunk_columns * @tile_of_plane.size, 0)
  @stages.grow_to(chunk_columns * @tile_of_plane.size, 0)
  @fill_tiles(layer.areas)
  for node in corridor { @stage_of_node[node] = 0 }
}

simd fn Board.fill_tiles(edit self, areas: [Area]) {
  for index in 0..@tiles.size {
    area = areas[@tiles[index].area]
    first = @tiles[index].first
    if @tiles.get(index + 1) is some(next) {
      for tier in 0..areas[next.area].room.words.size { areas[next.area].room.words.prefetch(tier) }
    }

    for side in Side.all {
      beside = area.nearby[Int(side)]
      other = if beside == nowhere { nowhere } else { @tile_of_area[beside] }
      gap = if other == nowhere { none } else { some(i32(Int(@tiles[other].first) - Int(first))) }
      set_offsets(edit @tiles[index].offsets, side, gap)
    }

    stages = @stage_of_node[area.first_node..area.first_node + area.node_count]
    fill_tile(edit @words[first..], edit @stages[first..], area, stages)
  }
}

// The gap is from this tile's first square to that of the one beside it, if there's one.
inline fn set_offsets(edit offsets: Offsets, side: Side, gap: i32?) {
  step = i32(side.dx + chunk_side * side.dz)
  across = (gap else 0) - (chunk_side - 1) * step
  kept: i32 = if gap is none { 0 } else { -1 }
  for move in 0..8 {
    offsets[16 * Int(side) + move] = (rises[move] +% step) & is_usual[move]
  }

  for move in 0..8 {
    offsets[16 * Int(side) + 8 + move] = (rises[move] +% across) & is_usual[move] & kept
  }
}

const rises: [i32; 8] = arrays.filled_by(move => i32(chunk_columns * (move - level)))

const is_usual: [i32; 8] =
  arrays.filled_by(move => i32(if (move - level).abs() <= most_change { -1 } else { 0 }))

// For each line, the spare bits of the moves that leave the chunk.
const leaving: [Lanes; chunk_side] = arrays.filled_by(z => lanes(x => {
  last = chunk_side - 1
  u16(Int(x == 0) << 3 | Int(x == last) << 7 | Int(z == 0) << 11 | Int(z == last) << 15)
}))

inline fn fill_tile(edit words: [u16], edit stages: [u32], area: Area, stage_of_group: [u32]) {
  if stage_of_group.size > few_groups {
    each_tier(area, (tier, square, z) => {
      put(edit words, square, area.room.words[tier], leaving[z])
      for x in 0..chunk_side {
        stages[square + x] = stage_of_group[area.groups.of(area.room, tier, x)]
      }
    })

    return
  }

  // There's nearly always just one group of the corridor in a chunk.
  var kept: u32 = 0
  for group, stage in stage_of_group {
    if stage == 0 { continue }
    bits = group_bits(group)
    each_tier(area, (tier, square, z) => {
      stored = area.room.words[tier]
      put(edit words, square, stored, leaving[z])
      edit line = stages[square..square + chunk_side]
      for x in 0..chunk_side {
        line[x] = if stored[x] & ~move_bits == bits { stage } else { line[x] & kept }
      }
    })

    kept = u32.max_value()
  }
}

inline fn put(edit words: [u16], square: Int, stored: Lanes, spare: Lanes) {
  edit line = words[square..square + chunk_side]
  for x in 0..chunk_side { line[x] = stored[x] & move_bits | spare[x] }
}

// Visits each tier, with its first square within the tile and its line.
inline fn each_tier(area: Area, visit: fn(Int, Int, Lane)) {
  var tier = 0
  for z in 0..chunk_side {
    var square = chunk_side * z
    while tier < area.room.starts[z + 1] {
      visit(tier, square, z)
      tier += 1
      square += chunk_columns
    }
  }
}

// Returns none if the spot's chunk isn't on the board.
pub fn Board.square_of(self, spot: Spot) -> u32? {
  tile = @tile_of_area[spot.area]
  if tile == nowhere { return none }
  @tiles[tile].first + chunk_columns * u32(spot.rank) + spot.column
}

pub inline fn Board.tile_at(self, square: u32) -> read Tile {
  @tiles[@tile_of_plane[square / chunk_columns]]
}

pub inline fn Board.spot_at(self, square: u32) -> Spot {
  tile = @tile_at(square)
  Spot {
    area: tile.area,
    column: u8.wrap(square),
    rank: u16((square - tile.first) / chunk_columns),
  }
}
