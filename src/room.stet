// A creature's standing room in one chunk.
import ./geometry { ChunkKey, Column, chunk_columns, chunk_side }
import ./movement { Creature }
import ./survey { Survey }
import ./terrain { Terrain }

// A spot and the headroom over it. The body fits with its feet at any level from floor to top.
pub data Span { floor: u16, top: u16 }

// A chunk's spots, numbered column by column and from the bottom up. Those of column c are
// starts[c]..starts[c + 1].
pub data Room { starts: [u32; chunk_columns + 1], spans: List<Span> }

// The chunk has to be loaded.
pub fn Room.new(terrain: Terrain, creature: Creature, key: ChunkKey) -> Room {
  var survey = Survey.new(), room = Room { starts: [0; chunk_columns + 1], spans: [] }
  survey.run(terrain, creature, key, 0, chunk_side)
  for column in 0..chunk_columns {
    x = column % chunk_side
    for spans in survey.line(column / chunk_side) {
      if spans.tops[x] != 0 {
        room.spans.push(Span { floor: spans.floors[x], top: spans.tops[x] })
      }
    }

    room.starts[column + 1] = u32(room.spans.size)
  }

  room
}

pub inline fn Room.column(self, column: Column) -> [Span] {
  @spans[@starts[column]..@starts[column + 1]]
}

// Returns the number of the spot at a level, if there's one.
pub fn Room.find(self, column: Column, level: Int) -> u32? {
  @starts[column] + u32(try @column(column).find_where(span => span.floor == level))
}

// Visits each spot in a column that the creature can step to from a spot beside it. There can be
// several, since it can jump onto any shelf that's within its reach.
pub inline fn Room.each_landing(
  self,
  column: Column,
  from: Span,
  creature: Creature,
  visit: fn(u32),
) {
  first = @starts[column] + u32(@column(column).partition_point(span => span.top < from.floor))
  for spot in first..@starts[column + 1] {
    span = @spans[spot]
    if not from.meets(span) { break }
    if creature.can_rise(Int(span.floor) - Int(from.floor)) { visit(spot) }
  }
}

// Whether the body fits over both spots at the higher of their floors, where it would step across.
pub inline fn Span.meets(self, other: Span) -> Bool { @floor <= other.top and other.floor <= @top }

// Visits each pair of spots in two neighboring columns whose spans meet, with the rise from the
// first to the second.
pub inline fn each_contact(
  here: Room,
  column: Column,
  there: Room,
  next_column: Column,
  visit: fn(u32, u32, Int),
) {
  var spot = here.starts[column], next = there.starts[next_column]
  while spot < here.starts[column + 1] and next < there.starts[next_column + 1] {
    a = here.spans[spot]
    b = there.spans[next]
    if a.meets(b) { visit(spot, next, Int(b.floor) - Int(a.floor)) }
    if a.top < b.top { spot += 1 } else { next += 1 }
  }
}
