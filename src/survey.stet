// Finds a creature's standing room, from the levels that are marked in each line.
import ./fit { has_no_room }
import ./geometry { ChunkKey, chunk_side }
import ./lanes { Lane, Lanes, is_zero, lanes, zeros }
import ./marks { are_sources, chunks_across, mark_line, solid }
import ./movement { Creature }
import ./terrain { Terrain, band_levels }

// A spot for each column of a line, and the headroom over it. The body fits with its feet at any
// level from the floor to the top. A column that has run out of spots has a floor of 1 and a top of
// 0, which no step can land on or leave.
pub data Spans { floors: Lanes, tops: Lanes }

// The spans of line z are spans[starts[z]..starts[z + 1]], from the bottom up. The other lists are
// scratch space, which is kept from chunk to chunk.
pub type Survey {
  starts: [u32; chunk_side + 1] = [0; chunk_side + 1],
  spans: List<Spans> = [],
  sources: List<Int?> = [],
  blocked: List<Lanes> = [],
  near: List<Lanes> = [],
  far: List<Lanes> = [],
  changes: List<Lanes> = [],
}

pub fn Survey.new() -> Survey { Survey {} }

// The line has to be one of those that were last surveyed.
pub inline fn Survey.line(self, z: Lane) -> [Spans] { @spans[@starts[z]..@starts[z + 1]] }

// Surveys the lines low..high of a loaded chunk.
pub simd fn Survey.run(
  edit self,
  terrain: Terrain,
  creature: Creature,
  key: ChunkKey,
  low: Lane,
  high: Int,
) {
  require high <= chunk_side
  proved require terrain.chunks.has(key)

  @spans.clear()
  @starts.fill(0)
  if not @find_sources(terrain, key, creature) { return }

  // Asking for all the lines at once lets the waits for memory overlap.
  for position in @sources.first_items(4) {
    for band in terrain.chunks.value_at(position else continue).bands.first_items(8) {
      for z in low..min(high + creature.width - 1, chunk_side) by 2 {
        band.prefetch(chunk_side * z)
      }
    }
  }

  // The bands run from the chunk's first to the one that has the world's ceiling.
  own = @sources[0] else panic("the chunk is loaded")
  first = terrain.chunks.value_at(own).first
  count = terrain.height / band_levels + 1 - first
  @blocked.grow_to(count, zeros)
  @near.grow_to(count, zeros)
  @far.grow_to(count, zeros)
  for z in low..high {
    edit blocked = @blocked[..count]
    mark_line(
      edit blocked,
      edit @near[..count],
      edit @far[..count],
      first,
      terrain,
      proof_only(key),
      @sources,
      z,
      creature,
    )
    add_spans(edit @spans, edit @changes, blocked, first)
    @starts[z + 1] = u32(@spans.size)
  }
}

// Lists the positions of the chunks that a body can reach into, a row at a time. It returns false
// if one is missing that the body would cover from every column, which spares a very wide creature
// from looking for the rest.
fn Survey.find_sources(edit self, terrain: Terrain, key: ChunkKey, creature: Creature) -> Bool {
  proved require key.is_in_range()
  claim if result {
    are_sources(terrain, key, creature.width, @sources)
  } else {
    has_no_room(terrain, creature, key)
  }

  width = creature.width
  spec across = chunks_across(width)
  @sources.clear()
  for dz in 0..chunks_across(width) {
    invariant @sources.size == across * dz
    invariant every index, listed in @sources {
      listed == terrain.position_from(key, index % across, index / across)
    }

    for dx in 0..chunks_across(width) {
      invariant @sources.size == across * dz + dx
      invariant every index, listed in @sources {
        listed == terrain.position_from(key, index % across, index / across)
      }

      position = terrain.chunks.position(ChunkKey { x: key.x + dx, z: key.z + dz })
      if position is none and chunk_side * max(dx, dz) < width {
        proof fit.none_fits_beside_gap(terrain, creature, key, dx, dz)
        return false
      }

      @sources.push(position)
    }
  }

  true
}

// While there are this few changes, blending into all of them beats storing a lane at a time.
const most_blended = 12

// Each run of levels where the body fits has one spot, at its bottom, since a block is what stops
// the body from going lower. So the levels where a column changes are floors and ends, in turn.
inline fn add_spans(
  edit spans: List<Spans>,
  edit changes: List<Lanes>,
  blocked: [Lanes],
  first: Size,
) {
  var below = solid, counts = zeros, rounds = 0
  for index, words in blocked {
    base = u16(band_levels * (first + index))
    var changed = lanes(x => changed_levels(words[x], below[x]))
    while not is_zero(changed) {
      // A column that has no change left writes a level too, but doesn't count it.
      levels = lanes(x => base +% u16(changed[x].trailing_zeros()))
      rounds += 1
      if changes.size < rounds { changes.push(zeros) }
      if rounds <= most_blended {
        for at in 0..u16(rounds) {
          changes[at] = lanes(x => if counts[x] == at { levels[x] } else { changes[at][x] })
        }
      } else {
        for x in 0..chunk_side { changes[counts[x]][x] = levels[x] }
      }

      counts = lanes(x => counts[x] + u16(Int(changed[x] != 0)))
      changed = lanes(x => changed[x] & (changed[x] -% 1))
    }

    below = words
  }

  var most: u16 = 0
  for count in counts { most = max(most, count) }
  for at in 0..most by 2 {
    floors = changes[at]
    ends = changes[at + 1]
    spans.push(Spans {
      floors: lanes(x => if counts[x] > at { floors[x] } else { 1 }),
      tops: lanes(x => if counts[x] > at { ends[x] -% 1 } else { 0 }),
    })
  }
}

// Sets each bit that differs from the one a level lower.
inline fn changed_levels(word: u16, below: u16) -> u16 {
  claim every bit in 0..16 {
    has_bit(result, bit)
      == (has_bit(word, bit) != if bit == 0 { has_bit(below, 15) } else { has_bit(word, bit - 1) })
  } by bits

  word ^ ((word <<% 1) | (below >> (band_levels - 1)))
}
