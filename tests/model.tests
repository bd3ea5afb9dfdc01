// A plain version of the rules, which looks at one cell at a time and uses none of the package's
// code.
import walkers { Cell, Creature }

// In a loaded chunk, each cell that isn't listed as open is solid.
pub data Model { height: Int, chunks: Set<(Int, Int)> = Set(), open: Set<Cell> = Set() }

pub const directions = [(1, 0), (-1, 0), (0, 1), (0, -1)]

pub fn Model.is_loaded(self, cell: Cell) -> Bool {
  0 <= cell.y < @height and @chunks.has((cell.x.floor_div(16), cell.z.floor_div(16)))
}

pub fn Model.fits(self, creature: Creature, spot: Cell) -> Bool {
  for x in spot.x..spot.x + creature.width {
    for y in spot.y..spot.y + creature.height {
      for z in spot.z..spot.z + creature.width {
        cell = Cell { x, y, z }
        if not (@open.has(cell) and @is_loaded(cell)) { return false }
      }
    }
  }

  true
}

pub fn Model.can_stand(self, creature: Creature, spot: Cell) -> Bool {
  if not @fits(creature, spot) { return false }
  for x in spot.x..spot.x + creature.width {
    for z in spot.z..spot.z + creature.width {
      below = Cell { x, y: spot.y - 1, z }
      if @is_loaded(below) and not @open.has(below) { return true }
    }
  }

  false
}

// Acts out each step from a spot: the creature jumps as high as it likes, moves one cell sideways,
// and falls until it lands.
pub fn Model.steps_from(self, creature: Creature, from: Cell) -> Set<Cell> {
  var landings = Set<Cell>()
  if not @can_stand(creature, from) { return landings }
  for y in from.y..=from.y + creature.max_jump {
    if not @fits(creature, Cell { ..from, y }) { break }
    for (dx, dz) in directions {
      var at = Cell { x: from.x + dx, y, z: from.z + dz }
      while @fits(creature, at) and not @can_stand(creature, at) { at.y -= 1 }
      if @fits(creature, at) and from.y - at.y <= creature.max_drop { landings.add(at) }
    }
  }

  landings
}

pub const diagonals = [(1, 1), (1, -1), (-1, 1), (-1, -1)]

// Acts out a diagonal step, an eighth of a cell at a time. The body mustn't overlap any block.
pub fn Model.can_step_diagonally(self, creature: Creature, from: Cell, to: Cell) -> Bool {
  (dx, dz) = (to.x - from.x, to.z - from.z)
  if to.y != from.y or not diagonals.has((dx, dz)) { return false }
  for eighths in 0..=8 {
    (left, back) = (8 * from.x + eighths * dx, 8 * from.z + eighths * dz)
    for x in left.floor_div(8)..(left + 8 * creature.width).ceil_div(8) {
      for z in back.floor_div(8)..(back + 8 * creature.width).ceil_div(8) {
        if not @fits(Creature { ..creature, width: 1 }, Cell(x, from.y, z)) { return false }
      }
    }
  }

  @can_stand(creature, from) and @can_stand(creature, to)
}

const faces = [(1, 0, 0), (-1, 0, 0), (0, 1, 0), (0, -1, 0), (0, 0, 1), (0, 0, -1)]

pub fn body(creature: Creature, spot: Cell) -> List<Cell> {
  var cells = List<Cell>()
  for x in spot.x..spot.x + creature.width {
    for y in spot.y..spot.y + creature.height {
      for z in spot.z..spot.z + creature.width { cells.push(Cell { x, y, z }) }
    }
  }

  cells
}

// Returns the fewest moves to each cell that an arm gets to, which are the targets that it touches.
pub fn Model.touched(self, creature: Creature, spot: Cell, reach: Int) -> Map<Cell, Int> {
  if not @can_stand(creature, spot) { return Map() }
  var moves = Map.of(body(creature, spot), cell => (cell, 0)), done = 0
  while done < moves.size and moves.value_at(done) < reach {
    hand = copy moves.key_at(done)
    done += 1
    if not @open.has(hand) { continue }
    for (dx, dy, dz) in faces {
      next = Cell(hand.x + dx, hand.y + dy, hand.z + dz)
      if @is_loaded(next) and not moves.has(next) { moves[next] = moves[hand] + 1 }
    }
  }

  moves
}

pub fn Model.spots(self, creature: Creature) -> List<Cell> {
  @open.keys().filter(cell => @can_stand(creature, cell))
}

// Returns the fewest steps to each spot that can be reached.
pub fn Model.distances(self, creature: Creature, from: Cell) -> Map<Cell, Int> {
  var distances = Map.of_pairs([(from, 0)]), queue = Deque<Cell>()
  queue.push_back(from)
  while queue.pop_front() is some(spot) {
    for next in @steps_from(creature, spot) {
      if distances.has(next) { continue }
      distances[next] = distances[spot] + 1
      queue.push_back(next)
    }
  }

  distances
}

// Whether each step goes one column along x or z, as those of a route that's found have to.
pub fn is_along_axes(route: [Cell]) -> Bool {
  for index in 1..route.size {
    (from, to) = (route[index - 1], route[index])
    if not directions.has((to.x - from.x, to.z - from.z)) { return false }
  }

  true
}

// Returns the index of the first spot in a route that the creature can't get to.
pub fn Model.first_fault(self, creature: Creature, route: [Cell]) -> Int? {
  for index, spot in route {
    if not @can_stand(creature, spot) { return index }
    if index == 0 or @can_step_diagonally(creature, route[index - 1], spot) { continue }
    if not @steps_from(creature, route[index - 1]).has(spot) { return index }
  }

  none
}

pub fn Model.cut_corners(self, creature: Creature, route: [Cell]) -> List<Cell> {
  var spots = copy route
  if @first_fault(creature, route) is not none { return spots }
  var at = 0
  while at + 2 < spots.size {
    if is_corner(spots[at], spots[at + 1], spots[at + 2])
        and @can_step_diagonally(creature, spots[at], spots[at + 2]) {
      _ = spots.remove(at + 1)
    }

    at += 1
  }

  spots
}

fn is_corner(a: Cell, b: Cell, c: Cell) -> Bool {
  steps = ((b.x - a.x).abs(), (b.z - a.z).abs(), (c.x - b.x).abs(), (c.z - b.z).abs())
  a.y == b.y == c.y and (steps == (1, 0, 0, 1) or steps == (0, 1, 1, 0))
}
