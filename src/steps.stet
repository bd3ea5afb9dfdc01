// The second half of a search, which fills in the steps along a corridor of groups.
//
// Each step goes either one column toward the goal or one away, so the shortest route is the one
// with the fewest steps away. That needs no heap. It follows steps toward the goal depth first, and
// puts off the others until there are none of those left (Hadlock's algorithm).
//
// pacing.stet says why the first leg of a route is searched apart from the rest.
import ./board { Board, PlaneCount, is_in_line, longer_shift, most_planes, shorter_shift }
import ./corridor { Stage }
import ./geometry { Cell, Side, chunk_columns, chunk_side, sides_to_stack }
import ./layer { Layer, Spot, fresh_line_is_true }
import ./movement { Creature }
import ./rules { are_good, can_get_to, is_clear, is_good_along_axes }
import ./spans { line_has_standing_room }
import ./terrain { Terrain, neighbor_is_beside }
import ./words { closed, opposite_shift, unusual_bits }

// A spot is dropped once the search is this many groups past it, so that an obstacle near the end
// of a long corridor doesn't flood all of it. No route is lost, since the furthest group's spots
// are all kept, and they can reach each other and the next group.
const look_back = 6

// The parent is an index into the trail.
type Visit { square: u32, parent: u32 }

// A visit that `advance` couldn't make, with its spot and the stage of that spot's group.
type Unmade { square: u32, parent: u32, spot: Spot, stage: Int }

// The first `size` visits are in use. There's room after them, so that a visit can be written
// before it's known whether it counts, which saves a branch that's hard to predict.
type Stack { visits: List<Visit> = [], size: Size = 0 }

// Visiting a square closes it, and the stages before `oldest` have been dropped. The lists are kept
// between searches, to save allocating them.
pub type StepSearch {
  board: Board,
  trail: Stack = Stack {},
  toward: Stack = Stack {},
  away: Stack = Stack {},
  oldest: Int = 1,
  squares: List<u32> = [],
}

pub fn StepSearch.new(planes: PlaneCount = most_planes) -> StepSearch {
  StepSearch { board: Board.new(planes) }
}

// The corridor has to lead from the start's node to the goal's. If it doesn't all fit on the board,
// it's taken a stretch at a time. Each starts where the one before entered its last group.
pub fn StepSearch.find(
  edit self,
  terrain: Terrain,
  layer: Layer,
  corridor: [Stage],
  start: Spot,
  goal: Spot,
  to: Cell,
) -> List<Cell> {
  proved require layer.is_true_to(terrain), layer.is_fresh()
  claim is_good_along_axes(terrain, layer.creature, result)

  var route = List<Cell>(), from = start, done = 0
  loop {
    @board.lay_out(layer, corridor[done..], to)
    is_last = done + @board.stage_count() == corridor.size
    if not is_last and @board.stage_count() < 2 { panic("any two chunks fit on the board") }
    from = @search(terrain, layer, from, if is_last { some(goal) } else { none })
    route = joined(route, @route(terrain, layer), proof_only(terrain), proof_only(layer.creature))
    if is_last { return route }
    done += @board.stage_count() - 1
  }
}

// Joins a route to one that starts where it ends.
fn joined(
  take route: List<Cell>,
  take rest: List<Cell>,
  terrain: ProofOnly<Terrain>,
  creature: ProofOnly<Creature>,
) -> List<Cell> {
  proved require is_good_along_axes(terrain, creature, route)
  proved require is_good_along_axes(terrain, creature, rest)
  claim is_good_along_axes(terrain, creature, result)

  if route.is_empty() { return rest }
  if route.last() != rest.first() { panic("a stretch starts where the one before ended") }
  route.extend(rest[1..])
  route
}

// Leaves a trail to the goal, or with none to any spot of the board's last stage, and returns the
// spot where it ends.
fn StepSearch.search(edit self, terrain: Terrain, layer: Layer, start: Spot, goal: Spot?) -> Spot {
  (@trail.size, @toward.size, @away.size, @oldest) = (0, 0, 0, 1)
  @toward.push(@board.square_of(start) else panic("the corridor has the start"), 0)

  // The first leg goes on for as long as the first group can be kept.
  var next = @next_unmade(layer)
  while not @is_end(next, goal) and next.stage <= 1 + look_back {
    @visit(terrain, layer, next)
    next = @next_unmade(layer)
  }

  // This settles it, so that no other way out of the first group can win later.
  (@toward.size, @away.size) = (0, 0)
  while not @is_end(next, goal) {
    @drop_stages_before(layer, next.stage - look_back)
    @visit(terrain, layer, next)
    next = @next_unmade(layer)
  }

  @trail.push(next.square, next.parent)
  next.spot
}

// Runs `advance` until it leaves a visit unmade. The steps away get their turn whenever those
// toward the goal run out.
inline fn StepSearch.next_unmade(edit self, layer: Layer) -> Unmade {
  loop {
    if @advance() is some(Visit { square, parent }) {
      spot = @board.spot_at(square)
      return Unmade { square, parent, spot, stage: @board.stage_of(layer.node_of(spot)) }
    }

    if @away.size == 0 { panic("each group of a corridor leads to the next") }
    swap(edit @toward, edit @away)
  }
}

inline fn StepSearch.is_end(self, next: Unmade, goal: Spot?) -> Bool {
  next.stage == @board.stage_count() and (goal is none or goal == next.spot)
}

inline fn StepSearch.drop_stages_before(edit self, layer: Layer, stage: Int) {
  while @oldest < stage {
    @board.close(layer.areas, @oldest)
    @oldest += 1
  }
}

// If the visit's group can be opened, it's handed back to `advance`.
inline fn StepSearch.visit(edit self, terrain: Terrain, layer: Layer, next: Unmade) {
  is_kept = next.stage >= @oldest
  if is_kept and @board.open(terrain, layer.areas, next.stage) {
    return @toward.push(next.square, next.parent)
  }

  @board.words[next.square] = closed
  if not is_kept { return }
  @trail.push(next.square, next.parent)
  @expand(terrain, layer, next.square)
}

// Visits squares until there's no step toward the goal left. If a square is pending or has an
// unusual move, or a stack is full, it returns that visit instead of making it.
simd fn StepSearch.advance(edit self) -> Visit? {
  require @board.words.size < 1 << 32, @trail.visits.size < 1 << 32

  edit words = @board.words[..]
  orders = @board.orders[..words.size]
  edit trail = @trail.visits[..]
  edit toward = @toward.visits[..]
  edit away = @away.visits[..]
  var visited = @trail.size, towards = @toward.size, aways = @away.size
  while towards > 0 {
    towards -= 1
    var square = Int(toward[towards].square), parent = toward[towards].parent
    var word = words[square]
    while word != closed {
      if unusual_bits(word) != 0
          or visited >= trail.size
          or towards >= toward.size
          or aways > away.size - 3 {
        (@trail.size, @toward.size, @away.size) = (visited, towards, aways)
        return Visit { square: u32(square), parent }
      }

      words[square] = closed
      trail[visited] = Visit { square: u32(square), parent }
      parent = u32(visited)
      visited += 1

      guide = @board.guides[@board.tile_of_plane[square >> 8]]
      order = orders[square]
      long = longer_shift(order)
      short = shorter_shift(order)
      ahead = guide.beside(square, word, long)
      sidestep = guide.beside(square, word, short)
      aside = guide.beside(square, word, opposite_shift(short))
      behind = guide.beside(square, word, opposite_shift(long))

      // These loads come before the stores, or each would wait to learn where the last store went.
      word = words[ahead]
      has_sidestep = Int(words[sidestep] != closed)
      has_aside = Int(words[aside] != closed)
      has_behind = Int(words[behind] != closed)
      if not is_in_line(order) {
        toward[towards] = Visit { square: u32(sidestep), parent }
        towards += has_sidestep
      } else {
        away[aways] = Visit { square: u32(sidestep), parent }
        aways += has_sidestep
      }

      away[aways] = Visit { square: u32(aside), parent }
      aways += has_aside
      away[aways] = Visit { square: u32(behind), parent }
      aways += has_behind
      square = ahead
    }
  }

  (@trail.size, @toward.size, @away.size) = (visited, 0, aways)
  none
}

// Queues the steps from the last square of the trail, whatever its moves are.
fn StepSearch.expand(edit self, terrain: Terrain, layer: Layer, square: u32) {
  spot = @board.spot_at(square)
  dx = @board.tile_at(square).left - spot.column % chunk_side
  dz = @board.tile_at(square).back - spot.column / chunk_side
  parent = u32(@trail.size - 1)
  for side in sides_to_stack(dx, dz) {
    layer.each_step(terrain, spot, side, landing => {
      next = @board.square_of(landing) else return
      if @board.words[next] == closed { return }
      if side.faces(dx, dz) { @toward.push(next, parent) } else { @away.push(next, parent) }
    })
  }
}

// Follows the parents back from the last square of the trail.
fn StepSearch.route(edit self, terrain: Terrain, layer: Layer) -> List<Cell> {
  proved require layer.is_true_to(terrain), layer.is_fresh()
  claim is_good_along_axes(terrain, layer.creature, result)

  @squares.clear()
  var index = @trail.size - 1
  loop {
    @squares.push(@trail.visits[index].square)
    if index == 0 { break }
    index = @trail.visits[index].parent
  }

  @squares.reverse()
  checked_route(terrain, layer, @board, @squares)
}

// Returns the cells of some squares, and panics if a step between them breaks the rules. Nothing is
// proved of the search or the board, so this is all that the claims about a route rest on. It costs
// little, since a spot's headroom is stored in the same word as its level.
fn checked_route(terrain: Terrain, layer: Layer, board: Board, squares: [u32]) -> List<Cell> {
  spec creature = layer.creature

  proved require layer.is_true_to(terrain), layer.is_fresh()
  claim is_good_along_axes(terrain, creature, result)

  var route = List<Cell>(), last = Cell(0, 0, 0), roof = 0
  route.reserve_exact(squares.size)
  var area = board.tile_at(squares[0]).area, key = terrain.chunks.key_at(area)
  while route.size < squares.size {
    invariant is_good_so_far(terrain, creature, route, last, roof)
    invariant area < terrain.chunks.size and key == terrain.chunks.key_at(area)

    // The search has just read each chunk's neighbors, but looking up its key would wait for
    // memory.
    tile = board.tile_at(squares[route.size])
    room = layer.areas[tile.area].room
    if tile.area != area {
      side =
        Side.all[terrain.neighbors[area].find(tile.area) else panic("a step crosses one border")]
      proof neighbor_is_beside(terrain, area, side)
      (area, key) = (tile.area, key.beside(side))
    }

    for square in squares[route.size..] {
      if not tile.first <= square < tile.end { break }
      column = Int(square) % chunk_columns
      span = room.span(column, (square - tile.first) / chunk_columns)
        else panic("a route has only spots")
      cell = key.cell(column, span.floor)
      is_good = ((cell.x - last.x).abs() + (cell.z - last.z).abs() == 1)
        and layer.creature.can_rise(cell.y - last.y)
        and max(cell.y, last.y) <= min(span.top, roof)
      if not is_good and not route.is_empty() {
        panic("the search takes only steps that follow the rules")
      }

      proof fresh_line_is_true(layer, terrain, tile.area, column / chunk_side)
      proof line_has_standing_room(terrain, creature, cell, room.line(column / chunk_side))
      spec before = route
      route.push(cell)
      prove can_get_to(terrain, creature, route, before.size)
      prove are_good(terrain, creature, route, 0, before.size)

      (last, roof) = (cell, span.top)
    }
  }

  route
}

// The body has room over the last spot, up to the level `roof`.
spec fn is_good_so_far(
  terrain: Terrain,
  creature: Creature,
  route: [Cell],
  last: Cell,
  roof: Int,
) -> Bool {
  is_good_along_axes(terrain, creature, route)
    and (route.size == 0
      or last == route[route.size - 1] and is_clear(terrain, creature, last, roof))
}

// This leaves room for `advance` to go on.
inline fn Stack.push(edit self, square: u32, parent: u32) {
  if @visits.size < @size + 8 {
    @visits.grow_to(2 * @size + 64, Visit { square: 0, parent: 0 })
  }

  @visits[@size] = Visit { square, parent }
  @size += 1
}
