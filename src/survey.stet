// Finds a creature's standing room, by shifting and ORing the masks of 16 columns at a time.
import ./geometry { ChunkKey, Extent, chunk_side }
import ./lanes { Lane, Lanes, from_east, is_zero, lanes, zeros }
import ./movement { Creature }
import ./terrain { Terrain, all_solid, band_levels }

// A spot for each column of a line, and the headroom over it. The body fits with its feet at any
// level from the floor to the top. A column that has run out of spots has a floor of 1 and a top of
// 0, which no step can land on or leave.
pub data Spans { floors: Lanes, tops: Lanes }

// The spans of line z are spans[starts[z]..starts[z + 1]], from the bottom up. The other lists are
// scratch space, which is kept from chunk to chunk.
pub type Survey {
  starts: [u32; chunk_side + 1] = [0; chunk_side + 1],
  spans: List<Spans> = [],
  sources: List<Int?> = [],
  blocked: List<Lanes> = [],
  near: List<Lanes> = [],
  far: List<Lanes> = [],
  changes: List<Lanes> = [],
}

const solid = [all_solid; chunk_side]

pub fn Survey.new() -> Survey { Survey {} }

// The line has to be one of those that were last surveyed.
pub inline fn Survey.line(self, z: Lane) -> [Spans] { @spans[@starts[z]..@starts[z + 1]] }

// Surveys the lines low..high of a loaded chunk.
pub simd fn Survey.run(
  edit self,
  terrain: Terrain,
  creature: Creature,
  key: ChunkKey,
  low: Lane,
  high: Int,
) {
  require high <= chunk_side

  @spans.clear()
  @starts.fill(0)
  if not @find_sources(terrain, key, creature.width) { return }

  // Asking for all the lines at once lets the waits for memory overlap.
  for position in @sources.first_items(4) {
    for band in terrain.chunks.value_at(position else continue).bands.first_items(8) {
      for z in low..min(high + creature.width - 1, chunk_side) by 2 {
        band.prefetch(chunk_side * z)
      }
    }
  }

  // The bands run from the chunk's first to the one that has the world's ceiling.
  own = @sources[0] else panic("the chunk is loaded")
  first = terrain.chunks.value_at(own).first
  count = terrain.height / band_levels + 1 - first
  @blocked.grow_to(count, zeros)
  @near.grow_to(count, zeros)
  @far.grow_to(count, zeros)
  for z in low..high {
    edit blocked = @blocked[..count]
    if creature.width == 1 {
      blocked.fill(zeros)
      add_line(edit blocked, first, terrain, own, z)
    } else {
      widen(
        edit blocked,
        edit @near[..count],
        edit @far[..count],
        first,
        terrain,
        @sources,
        z,
        creature.width,
      )
    }

    ceiling = all_solid <<% (terrain.height % band_levels)
    blocked[count - 1] = lanes(x => blocked[count - 1][x] | ceiling)
    heighten(edit blocked, creature.height)
    if first == 0 { block_void(edit blocked) }
    add_spans(edit @spans, edit @changes, blocked, first)
    @starts[z + 1] = u32(@spans.size)
  }
}

// How many chunks a body can reach into along x or z, counting the one that has its low corner.
inline fn chunks_across(width: Extent) -> Size { (width - 1).ceil_div(chunk_side) + 1 }

// Lists the positions of those chunks, a row at a time. It returns false if one is missing that the
// body would cover from every column, which spares a very wide creature from looking for the rest.
fn Survey.find_sources(edit self, terrain: Terrain, key: ChunkKey, width: Extent) -> Bool {
  @sources.clear()
  for dz in 0..chunks_across(width) {
    for dx in 0..chunks_across(width) {
      position = terrain.chunks.position(ChunkKey { x: key.x + dx, z: key.z + dz })
      if position is none and chunk_side * max(dx, dz) < width { return false }
      @sources.push(position)
    }
  }

  true
}

// ORs in a chunk's solid cells along line z, where blocked[0] is the band numbered first.
inline fn add_line(edit blocked: [Lanes], first: Size, terrain: Terrain, position: Int?, z: Lane) {
  chunk = terrain.chunks.value_at(position else return blocked.fill(solid))
  for band in first..chunk.first { blocked[band - first] = solid }
  for band in max(first, chunk.first)..chunk.first + chunk.bands.size {
    words = chunk.bands[band - chunk.first][..]
    blocked[band - first] = lanes(x => blocked[band - first][x] | words[chunk_side * z + x])
  }
}

// Sets the bit of each cell that's the low corner of a square of width by width cells that isn't
// all open. It combines columns along z and then along x, which takes 2 * width passes and not
// width².
inline fn widen(
  edit blocked: [Lanes],
  edit near: [Lanes],
  edit far: [Lanes],
  first: Size,
  terrain: Terrain,
  sources: [Int?],
  z: Lane,
  width: Extent,
) {
  require near.size == blocked.size, far.size == blocked.size

  across = chunks_across(width)
  for dx in 0..=width.ceil_div(chunk_side) {
    far.fill(zeros)
    if dx < across {
      for line in z..z + width {
        add_line(
          edit far,
          first,
          terrain,
          sources[across * (line / chunk_side) + dx],
          line % chunk_side,
        )
      }
    }

    // Slides the columns of this chunk and the one before it westward, one at a time.
    for band in 0..blocked.size {
      var here = near[band], next = far[band], covered = blocked[band]
      if dx == 0 {
        covered = zeros
      } else {
        for _ in 0..min(chunk_side, width - chunk_side * (dx - 1)) {
          covered = lanes(x => covered[x] | here[x])
          here = from_east(here, next)
          next = from_east(next, zeros)
        }
      }

      blocked[band] = covered
      near[band] = far[band]
    }
  }
}

// Also blocks the height - 1 levels under each blocked one. Each pass doubles the length that's
// been checked. The last band has the ceiling, so all that's over it counts as blocked.
inline fn heighten(edit blocked: [Lanes], height: Extent) {
  var checked = 1
  while checked < height {
    shift = min(checked, height - checked)
    bands = shift / band_levels
    bits = shift % band_levels
    for band in 0..blocked.size {
      lower = if band + bands < blocked.size { blocked[band + bands] } else { solid }
      upper = if band + bands + 1 < blocked.size { blocked[band + bands + 1] } else { solid }
      blocked[band] = lanes(x => blocked[band][x] | shifted_down(lower[x], upper[x], bits))
    }

    checked += shift
  }
}

// Moves a column down, and fills the top of its word from the word above.
inline fn shifted_down(word: u16, above: u16, shift: Int) -> u16 {
  require 0 <= shift < band_levels
  claim every bit in 0..16 {
    has_bit(result, bit) == (has_bit(word, bit + shift) or has_bit(above, bit + shift - 16))
  } by bits

  (word >> shift) | (above <<% 1 <<% (band_levels - 1 - shift))
}

// Blocks the open levels from level 0 up, since there's nothing under them to stand on.
inline fn block_void(edit blocked: [Lanes]) {
  var is_void = [u16(1); chunk_side]
  for edit band in blocked {
    words = band
    band = lanes(x => words[x] | (words[x] -% is_void[x]))
    is_void = lanes(x => if words[x] == 0 { is_void[x] } else { 0 })
    if is_zero(is_void) { return }
  }
}

// While there are this few changes, blending into all of them beats storing a lane at a time.
const most_blended = 12

// Each run of levels where the body fits has one spot, at its bottom, since a block is what stops
// the body from going lower. So the levels where a column changes are floors and ends, in turn.
inline fn add_spans(
  edit spans: List<Spans>,
  edit changes: List<Lanes>,
  blocked: [Lanes],
  first: Size,
) {
  var below = solid, counts = zeros, rounds = 0
  for index, words in blocked {
    base = u16(band_levels * (first + index))
    var changed = lanes(x => changed_levels(words[x], below[x]))
    while not is_zero(changed) {
      // A column that has no change left writes a level too, but doesn't count it.
      levels = lanes(x => base +% u16(changed[x].trailing_zeros()))
      rounds += 1
      if changes.size < rounds { changes.push(zeros) }
      if rounds <= most_blended {
        for at in 0..u16(rounds) {
          changes[at] = lanes(x => if counts[x] == at { levels[x] } else { changes[at][x] })
        }
      } else {
        for x in 0..chunk_side { changes[counts[x]][x] = levels[x] }
      }

      counts = lanes(x => counts[x] + u16(Int(changed[x] != 0)))
      changed = lanes(x => changed[x] & (changed[x] -% 1))
    }

    below = words
  }

  var most: u16 = 0
  for count in counts { most = max(most, count) }
  for at in 0..most by 2 {
    floors = changes[at]
    ends = changes[at + 1]
    spans.push(Spans {
      floors: lanes(x => if counts[x] > at { floors[x] } else { 1 }),
      tops: lanes(x => if counts[x] > at { ends[x] -% 1 } else { 0 }),
    })
  }
}

// Sets each bit that differs from the one a level lower.
inline fn changed_levels(word: u16, below: u16) -> u16 {
  claim every bit in 0..16 {
    has_bit(result, bit)
      == (has_bit(word, bit) != if bit == 0 { has_bit(below, 15) } else { has_bit(word, bit - 1) })
  } by bits

  word ^ ((word <<% 1) | (below >> (band_levels - 1)))
}
