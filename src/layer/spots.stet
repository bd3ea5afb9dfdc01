// Answers questions about spots and steps. The layer has to have been refreshed.
part of layer

pub fn Layer.spots_in_column(self, terrain: Terrain, x: Int, z: Int) -> List<Cell> {
  proved require @is_true_to(terrain), @is_fresh()
  claim every cell: Cell {
    result.has(cell) == (cell.x == x and cell.z == z and can_stand(terrain, @creature, cell))
  }

  claim every index in 1..result.size { result[index - 1].y < result[index].y }

  position = terrain.chunks.position(chunk_of(x, z)) else return []
  room = @areas[position].room
  spec line = room.line(z & 15)
  var spots = List<Cell>()
  while room.span(column_of(x, z), spots.size) is some(span) {
    invariant spots.size <= line.size and every rank, spot in spots {
      spot == Cell(x, line[rank].floors[x & 15], z) and line[rank].tops[x & 15] != 0
    }

    spots.push(Cell { x, y: span.floor, z })
  }

  proof line_has_standing_room(terrain, @creature, Cell(x, 0, z), line)
  prove every cell: Cell {
    if cell.x == x and cell.z == z { spots.has(cell) == can_stand(terrain, @creature, cell) }
  } by {
    line_has_standing_room(terrain, @creature, cell, line)
  }

  spots
}

pub fn Layer.steps_from(self, terrain: Terrain, from: Cell) -> List<Cell> {
  proved require @is_true_to(terrain), @is_fresh()

  spot = @find(terrain, from) else return []
  var landings = List<Cell>()
  for side in Side.all {
    @each_step(terrain, spot, side, next => landings.push(@cell_of(terrain, next)))
  }

  landings
}

// Returns none if the creature can't stand there.
pub fn Layer.find(self, terrain: Terrain, cell: Cell) -> Spot? {
  proved require @is_true_to(terrain), @is_fresh()
  claim (result is not none) == can_stand(terrain, @creature, cell)
  claim if result is some(spot) {
    terrain.chunks.position(chunk_of(cell.x, cell.z)) == Int(spot.area)
  }

  area = try terrain.chunks.position(chunk_of(cell.x, cell.z))
  column = column_of(cell.x, cell.z)
  proof fresh_line_is_true(self, terrain, area, cell.z & 15)
  proof line_has_standing_room(terrain, @creature, cell, @areas[area].room.line(cell.z & 15))
  rank = try @areas[area].room.find(column, cell.y)
  Spot { area: u32(area), column: u8(column), rank: u16(rank) }
}

pub inline fn Layer.cell_of(self, terrain: Terrain, spot: Spot) -> Cell {
  room = @areas[spot.area].room
  floor = room.floor(room.tier_of(spot.column, spot.rank), spot.column % chunk_side)
  terrain.chunks.key_at(spot.area).cell(spot.column, floor)
}

pub fn Layer.node_of(self, spot: Spot) -> u32 {
  @areas[spot.area].first_node + @areas[spot.area].group_of(spot.column, spot.rank)
}

// Visits each spot that one step to a side can land on.
pub inline fn Layer.each_step(self, terrain: Terrain, from: Spot, side: Side, visit: fn(Spot)) {
  here = @areas[from.area]
  (column, is_outside) = column_beside(from.column, side)
  area = if is_outside { terrain.neighbors[from.area][Int(side)] } else { from.area }
  if area == nowhere { return }
  each_landing(here.room, @areas[area].room, from.column, from.rank, side, @creature, rank => {
    visit(Spot { area, column: u8(column), rank: u16(rank) })
  })
}
