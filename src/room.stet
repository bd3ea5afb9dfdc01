// Finds a creature's standing room in one chunk, by shifting and ANDing whole columns.
import ./geometry { ChunkKey, Column, Extent, chunk_columns, chunk_side }
import ./movement { Creature }
import ./terrain { Slab, Terrain, slab_levels }

// A spot and the headroom over it. The body fits with its feet at any level from floor to top.
pub data Span { floor: u16, top: u16 }

// A chunk's spots, numbered column by column and from the bottom up. Those of column c are
// starts[c]..starts[c + 1].
pub data Room { starts: [u32; chunk_columns + 1], spans: List<Span> }

// The chunk has to be loaded.
pub fn Room.new(terrain: Terrain, creature: Creature, key: ChunkKey) -> Room {
  var fits = widen(terrain, key, creature.width)
  heighten(edit fits, creature.height)

  var room = Room { starts: [0; chunk_columns + 1], spans: [] }
  for column in 0..chunk_columns {
    add_spans(edit room.spans, fits, column)
    room.starts[column + 1] = u32(room.spans.size)
  }

  room
}

pub inline fn Room.column(self, column: Column) -> [Span] {
  @spans[@starts[column]..@starts[column + 1]]
}

// Returns the number of the spot at a level, if there's one.
pub fn Room.find(self, column: Column, level: Int) -> u32? {
  @starts[column] + u32(try @column(column).find_where(span => span.floor == level))
}

// Visits each spot in a column that the creature can step to from a spot beside it. There can be
// several, since it can jump onto any shelf that's within its reach.
pub inline fn Room.each_landing(
  self,
  column: Column,
  from: Span,
  creature: Creature,
  visit: fn(u32),
) {
  first = @starts[column] + u32(@column(column).partition_point(span => span.top < from.floor))
  for spot in first..@starts[column + 1] {
    span = @spans[spot]
    if not from.meets(span) { break }
    if creature.can_rise(Int(span.floor) - Int(from.floor)) { visit(spot) }
  }
}

// Whether the body fits over both spots at the higher of their floors, where it would step across.
pub inline fn Span.meets(self, other: Span) -> Bool { @floor <= other.top and other.floor <= @top }

// Visits each pair of spots in two neighboring columns whose spans meet, with the rise from the
// first to the second.
pub inline fn each_contact(
  here: Room,
  column: Column,
  there: Room,
  next_column: Column,
  visit: fn(u32, u32, Int),
) {
  var spot = here.starts[column], next = there.starts[next_column]
  while spot < here.starts[column + 1] and next < there.starts[next_column + 1] {
    a = here.spans[spot]
    b = there.spans[next]
    if a.meets(b) { visit(spot, next, Int(b.floor) - Int(a.floor)) }
    if a.top < b.top { spot += 1 } else { next += 1 }
  }
}

const closed_slab = [u64(0); chunk_columns]

// Sets the bit of each cell that's the low corner of an open square of width by width cells. Such a
// square can extend into the chunks at higher x and z.
fn widen(terrain: Terrain, key: ChunkKey, width: Extent) -> List<Slab> {
  var fits = copy terrain.chunks[key]
  if width == 1 { return fits }

  overhang = (width - 1).ceil_div(chunk_side)
  for dz in 0..=overhang {
    for dx in 0..=overhang {
      source = terrain.chunks.get(ChunkKey { x: key.x + dx, z: key.z + dz })
      for index, edit slab in fits {
        if source is some(open) {
          require_open(edit slab, open[index], dx, dz, width)
        } else {
          require_open(edit slab, closed_slab, dx, dz, width)
        }
      }

      // This spares a very wide creature from visiting chunks that can't change the answer.
      if fits.all(slab => slab.all(word => word == 0)) { return fits }
    }
  }

  fits
}

// ANDs each column of fits with the columns that its square covers in the chunk that's (dx, dz)
// away. It combines them along x and then along z, which takes 2 * width passes and not width².
simd fn require_open(edit fits: Slab, open: Slab, dx: Size, dz: Size, width: Extent) {
  var rows = [u64.max_value(); chunk_columns]
  for shift in max(1 - chunk_side, -chunk_side * dx)..min(chunk_side, width - chunk_side * dx) {
    for row in 0..chunk_columns by chunk_side {
      for column in row + max(0, -shift)..row + min(chunk_side, chunk_side - shift) {
        rows[column] &= open[column + shift]
      }
    }
  }

  for shift in max(1 - chunk_side, -chunk_side * dz)..min(chunk_side, width - chunk_side * dz) {
    offset = chunk_side * shift
    for column in max(0, -offset)..min(chunk_columns, chunk_columns - offset) {
      fits[column] &= rows[column + offset]
    }
  }
}

// Keeps only the bits that begin a run of at least height set bits. Each pass doubles the length
// that's been checked, but shifts by less than a slab.
simd fn heighten(edit fits: [Slab], height: Extent) {
  var checked = 1
  while checked < height {
    shift = min(min(checked, height - checked), slab_levels - 1)
    for index in 1..fits.size { and_shifted(edit fits[index - 1], fits[index], shift) }
    and_shifted(edit fits[fits.size - 1], closed_slab, shift)
    checked += shift
  }
}

inline fn and_shifted(edit slab: Slab, above: Slab, shift: Int) {
  require 0 < shift < slab_levels

  for column in 0..chunk_columns {
    slab[column] &= shifted_down(slab[column], above[column], shift)
  }
}

// Moves a column down, and fills the top of its word from the word above.
inline fn shifted_down(word: u64, above: u64, shift: Int) -> u64 {
  require 0 < shift < slab_levels
  claim every bit in 0..64 {
    has_bit(result, bit) == (has_bit(word, bit + shift) or has_bit(above, bit + shift - 64))
  } by bits

  (word >> shift) | (above <<% (slab_levels - shift))
}

// Each run of levels where the body fits has one spot, at its bottom, since a block is what stops
// the body from going lower. The exception is a run from level 0, which has nothing under it.
inline fn add_spans(edit spans: List<Span>, fits: [Slab], column: Column) {
  var below: u64 = 0, floor = 0
  for index, slab in fits {
    word = slab[column]
    var changes = changed_levels(word, below)
    while changes != 0 {
      bit = changes.trailing_zeros()
      level = slab_levels * index + bit
      if (word >> bit) & 1 == 1 {
        floor = level
      } else if floor > 0 {
        spans.push(Span { floor: u16(floor), top: u16(level - 1) })
      }

      changes &= changes - 1
    }

    below = word
  }

  if below >> (slab_levels - 1) == 1 and floor > 0 {
    spans.push(Span { floor: u16(floor), top: u16(slab_levels * fits.size - 1) })
  }
}

// Sets each bit that differs from the one a level lower.
inline fn changed_levels(word: u64, below: u64) -> u64 {
  claim every bit in 0..64 {
    has_bit(result, bit)
      == (has_bit(word, bit) != if bit == 0 { has_bit(below, 63) } else { has_bit(word, bit - 1) })
  } by bits

  word ^ ((word <<% 1) | (below >> (slab_levels - 1)))
}
