// The second half of a search, which fills in the steps along a corridor of groups.
//
// Each step goes either one column toward the goal or one away, so the shortest route is the one
// with the fewest steps away. That needs no heap. It follows steps toward the goal depth first, and
// puts off the others until there are none of those left (Hadlock's algorithm).
import ./board { Board, Tile }
import ./geometry { Cell, Side, chunk_columns, chunk_side }
import ./layer { Layer, Spot }
import ./moves { unusual_bits }
import ./terrain { Terrain }

// A spot is dropped once the search is this many groups past it, so that an obstacle near the end
// of a long corridor doesn't flood all of it. No route is lost, since the furthest group's spots
// are all kept, and they can reach each other and the next group.
const look_back = 6

// The parent is an index into the trail.
type Visit { square: u32, parent: u32 }

// The first `size` visits are in use. There's room after them, so that a visit can be written
// before it's known whether it counts, which saves a branch that's hard to predict.
type Stack { visits: List<Visit> = [], size: Size = 0 }

// A square is open if its stage is at least `oldest`, and visiting it sets its stage to 0. The
// lists are kept between searches, to save allocating them.
pub type StepSearch {
  board: Board = Board.new(),
  trail: Stack = Stack {},
  toward: Stack = Stack {},
  away: Stack = Stack {},
  oldest: Int = 1,
  squares: List<u32> = [],
}

pub fn StepSearch.new() -> StepSearch { StepSearch {} }

// The corridor has to lead from the start's node to the goal's.
pub fn StepSearch.find(
  edit self,
  terrain: Terrain,
  layer: Layer,
  corridor: [u32],
  start: Spot,
  goal: Spot,
) -> List<Cell> {
  to = layer.cell_of(terrain, goal)
  @board.lay_out(terrain, layer, corridor, to)
  (@trail.size, @toward.size, @away.size, @oldest) = (0, 0, 0, 1)
  @toward.push(@board.square_of(start) else panic("the corridor has the start"), 0)
  last = @board.square_of(goal) else panic("the corridor has the goal")
  loop {
    if @toward.size == 0 { swap(edit @toward, edit @away) }
    if @toward.size == 0 { panic("each group of a corridor leads to the next") }
    square = @advance() else continue
    if square == last { return @route(layer, to) }
    @expand(layer, square)
  }
}

// How many visits `advance` makes before it looks at the room in the stacks again.
const stint = 256

// Visits squares until there's no step toward the goal left, or for a stint. If it comes to a
// square that has an unusual move or is in the goal's column, it returns that without queuing its
// steps.
simd fn StepSearch.advance(edit self) -> u32? {
  @trail.make_room(stint)
  @toward.make_room(2 * stint)
  @away.make_room(3 * stint)
  edit stages = @board.stages[..]
  edit trail = @trail.visits[..]
  edit toward = @toward.visits[..]
  edit away = @away.visits[..]
  words = @board.words[..stages.size]
  var visited = @trail.size, towards = @toward.size, aways = @away.size, oldest = @oldest
  var stopped_at: u32? = none
  end = visited + stint
  while towards > 0 and visited < end {
    towards -= 1
    var square = Int(toward[towards].square), parent = toward[towards].parent
    while stages[square] >= oldest {
      oldest = max(oldest, Int(stages[square]) - look_back)
      stages[square] = 0
      trail[visited] = Visit { square: u32.wrap(square), parent }
      parent = u32(visited)
      visited += 1

      word = words[square]
      tile = @board.tiles[@board.tile_of_plane[square >> 8]]
      dx = tile.left - (square & 15)
      dz = tile.back - ((square >> 4) & 15)
      if unusual_bits(word) != 0 or dx | dz == 0 {
        stopped_at = u32.wrap(square)
        break
      }

      // These are the sides that face the goal, along the shorter axis and the longer.
      along_x = Int(dx > 0)
      along_z = 2 + Int(dz > 0)
      swapped = (along_x ^ along_z) & -Int(dx.abs() > dz.abs())
      short = along_x ^ swapped
      long = along_z ^ swapped

      sidestep = beside(tile, square, word, short)
      if (dx == 0) | (dz == 0) {
        away[aways] = Visit { square: u32.wrap(sidestep), parent }
        aways += Int(stages[sidestep] >= oldest)
      } else {
        toward[towards] = Visit { square: u32.wrap(sidestep), parent }
        towards += Int(stages[sidestep] >= oldest)
      }

      for side in [short ^ 1, long ^ 1] {
        back = beside(tile, square, word, side)
        away[aways] = Visit { square: u32.wrap(back), parent }
        aways += Int(stages[back] >= oldest)
      }

      square = beside(tile, square, word, long)
      if visited == end {
        toward[towards] = Visit { square: u32.wrap(square), parent }
        towards += 1
        break
      }
    }

    if stopped_at is not none { break }
  }

  (@trail.size, @toward.size, @away.size, @oldest) = (visited, towards, aways, oldest)
  stopped_at
}

// Returns the square that a usual move leads to, which is the same square if it leads nowhere.
inline fn beside(tile: Tile, square: Int, word: u16, side: Int) -> Int {
  require 0 <= side < 4

  square + tile.offsets[16 * side + ((Int(word) >> (4 * side)) & 15)]
}

// Queues the steps from the last square of the trail, whatever its moves are. The last step to be
// pushed is the first to be tried, and that's along the longer axis.
fn StepSearch.expand(edit self, layer: Layer, square: u32) {
  spot = @board.spot_at(square)
  dx = @board.tile_at(square).left - spot.column % chunk_side
  dz = @board.tile_at(square).back - spot.column / chunk_side
  sides: [Side; 4] = if dx.abs() > dz.abs() {
    [:north, :south, :west, :east]
  } else {
    [:west, :east, :north, :south]
  }

  parent = u32(@trail.size - 1)
  for side in sides {
    layer.each_step(spot, side, landing => {
      next = @board.square_of(landing) else return
      if side.dx * dx + side.dz * dz > 0 {
        @toward.push(next, parent)
      } else {
        @away.push(next, parent)
      }
    })
  }
}

// Follows the parents back from the last square of the trail, which is at `to`.
fn StepSearch.route(edit self, layer: Layer, to: Cell) -> List<Cell> {
  @squares.clear()
  var index = @trail.size - 1
  loop {
    @squares.push(@trail.visits[index].square)
    if index == 0 { break }
    index = @trail.visits[index].parent
  }

  List.filled_by(@squares.size, step => {
    square = @squares[@squares.size - 1 - step]
    tile = @board.tile_at(square)
    spot = @board.spot_at(square)
    room = layer.areas[spot.area].room
    x = Int(spot.column) % chunk_side
    y = room.floor(room.tier_of(spot.column, spot.rank), x)
    Cell { x: to.x - tile.left + x, y, z: to.z - tile.back + spot.column / chunk_side }
  })
}

inline fn Stack.make_room(edit self, count: Size) {
  if @visits.size < @size + count {
    @visits.grow_to(@size + 2 * count, Visit { square: 0, parent: 0 })
  }
}

fn Stack.push(edit self, square: u32, parent: u32) {
  @make_room(1)
  @visits[@size] = Visit { square, parent }
  @size += 1
}
