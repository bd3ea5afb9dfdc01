// Turns a line's marks into spots, and says what it means for those to be right.
part proofs/spans

import ./geometry { Cell, ChunkKey, chunk_of, chunk_side }
import ./lanes { Lane, Lanes, is_zero, lanes, zeros }
import ./marks { are_marks, is_held, is_marked, lowest_bit, solid }
import ./movement { Creature }
import ./proofs/fit { fits, is_open_box }
import ./rules { can_stand, is_clear, is_swept, is_under }
import ./terrain { Terrain, band_levels }

// A spot for each column of a line, and the headroom over it. The body fits with its feet at any
// level from the floor to the top. A column that has run out of spots has a floor of 1 and a top of
// 0, which no step can land on or leave.
pub data Spans { floors: Lanes, tops: Lanes }

// Whether line z of a chunk has all of its spots and no others, each with all of its headroom.
pub spec fn is_true_line(
  terrain: Terrain,
  creature: Creature,
  key: ChunkKey,
  z: Int,
  line: [Spans],
) -> Bool {
  opaque

  every x in 0..chunk_side { is_true_column(terrain, creature, key, x, z, line) }
}

pub spec fn is_true_column(
  terrain: Terrain,
  creature: Creature,
  key: ChunkKey,
  x: Lane,
  z: Int,
  line: [Spans],
) -> Bool {
  opaque

  has_only_spots = every spans in line {
    spans.floors[x] == 1 and spans.tops[x] == 0
      or is_span(terrain, creature, key, x, z, spans.floors[x], spans.tops[x])
  }

  has_all_spots = every y in 1..terrain.height {
    if is_spot(terrain, creature, key, x, y, z) {
      any spans in line { spans.floors[x] == y and spans.tops[x] != 0 }
    }
  }

  has_only_spots and has_all_spots and is_in_order(line, x)
}

// The spots go from the bottom up, and any blanks come after them.
pub spec fn is_in_order(line: [Spans], x: Lane) -> Bool {
  every upper in 0..line.size {
    every lower in 0..upper {
      line[upper].tops[x] == 0 or 0 < line[lower].tops[x] < line[upper].floors[x]
    }
  }
}

// Each run of levels where the body fits has one spot, at its bottom, since a block is what stops
// the body from going lower.
pub spec fn is_spot(
  terrain: Terrain,
  creature: Creature,
  key: ChunkKey,
  x: Int,
  y: Int,
  z: Int,
) -> Bool {
  y > 0 and fits(terrain, creature, key, x, y, z) and not fits(terrain, creature, key, x, y - 1, z)
}

pub spec fn is_span(
  terrain: Terrain,
  creature: Creature,
  key: ChunkKey,
  x: Int,
  z: Int,
  floor: Int,
  top: Int,
) -> Bool {
  floor <= top < terrain.height
    and is_spot(terrain, creature, key, x, floor, z)
    and (every y in floor..top + 1 { fits(terrain, creature, key, x, y, z) })
    and not fits(terrain, creature, key, x, top + 1, z)
}

// The levels where a column's marks change are floors and ends, in turn. `changes` is scratch
// space.
pub inline fn add_spans(
  edit spans: List<Spans>,
  edit changes: List<Lanes>,
  blocked: [Lanes],
  first: Size,
) {
  proved require first + blocked.size <= 4096
  claim spans.size >= old spans.size and spans[..old spans.size] == old spans
  claim are_runs(blocked, first, spans[old spans.size..])

  counts = find_changes(edit changes, blocked, first)
  var most: u16 = 0
  for count in counts { most = max(most, count) }
  spec start = spans.size
  for pair in 0..(Int(most) + 1) / 2 {
    invariant spans.size == start + pair and spans[..start] == old spans
    invariant every x in 0..chunk_side { are_pairs(spans[start..], changes, x, counts[x]) }

    at = u16(2 * pair)
    floors = changes[at]
    ends = changes[at + 1]
    spans.push(Spans {
      floors: lanes(x => if counts[x] > at { floors[x] } else { 1 }),
      tops: lanes(x => if counts[x] > at { ends[x] -% 1 } else { 0 }),
    })
  }

  prove every x in 0..chunk_side { are_runs_of(blocked, first, spans[start..], x) } by {
    pairs_are_runs(blocked, first, spans[start..], changes, x, counts[x])
  }
}

// While there are this few changes, blending into all of them beats storing a lane at a time.
const most_blended = 12

// Lists the levels where each lane changes, from the bottom up, and returns how many it has.
inline fn find_changes(edit changes: List<Lanes>, blocked: [Lanes], first: Size) -> Lanes {
  proved require first + blocked.size <= 4096
  claim every x in 0..chunk_side {
    is_partway(blocked, first, changes, x, result[x], blocked.size, 0)
  }

  var below = solid, counts = zeros, rounds = 0
  for index, words in blocked {
    invariant below == if index == 0 { solid } else { blocked[index - 1] }
    invariant 0 <= rounds <= changes.size and every x in 0..chunk_side { counts[x] <= rounds }
    invariant every x in 0..chunk_side {
      is_partway(blocked, first, changes, x, counts[x], index, 0)
    }

    base = u16(band_levels * (first + index))
    var changed = lanes(x => changed_levels(words[x], below[x]))
    prove every x in 0..chunk_side {
      is_partway(blocked, first, changes, x, counts[x], index + 1, changed[x])
    } by {
      begin_band(blocked, first, changes, x, counts[x], index, changed[x])
    }

    while not is_zero(changed) {
      invariant 0 <= rounds <= changes.size and every x in 0..chunk_side { counts[x] <= rounds }

      // Each of this band's changes is either listed or still in `changed`.
      invariant every x in 0..chunk_side {
        is_partway(blocked, first, changes, x, counts[x], index + 1, changed[x])
      }

      // A column that has no change left writes a level too, but doesn't count it.
      levels = lanes(x => base +% u16(changed[x].trailing_zeros()))
      rounds += 1
      spec before = changes
      write_levels(edit changes, rounds, counts, levels)
      prove every x in 0..chunk_side {
        is_partway(
          blocked,
          first,
          changes,
          x,
          counts[x] + Int(changed[x] != 0),
          index + 1,
          changed[x] & (changed[x] -% 1),
        )
      } by {
        take_change(blocked, first, before, changes, x, counts[x], index, changed[x])
      }

      counts = lanes(x => counts[x] + u16(Int(changed[x] != 0)))
      changed = lanes(x => changed[x] & (changed[x] -% 1))
    }

    below = words
  }

  counts
}

// Writes each lane's level after the changes that it has.
inline fn write_levels(edit changes: List<Lanes>, rounds: Int, counts: Lanes, levels: Lanes) {
  proved require rounds <= changes.size + 1, every x in 0..chunk_side { counts[x] < rounds }
  claim rounds <= changes.size and old changes.size <= changes.size
  claim every x in 0..chunk_side {
    changes[counts[x]][x] == levels[x]
      and every at in 0..Int(counts[x]) { changes[at][x] == (old changes)[at][x] }
  }

  if changes.size < rounds { changes.push(zeros) }
  if rounds <= most_blended {
    for at in 0..u16(rounds) {
      changes[at] = lanes(x => if counts[x] == at { levels[x] } else { changes[at][x] })
    }
  } else {
    for x in 0..chunk_side { changes[counts[x]][x] = levels[x] }
  }
}

// Sets each bit that differs from the one a level lower.
inline fn changed_levels(word: u16, below: u16) -> u16 {
  claim every bit in 0..16 {
    has_bit(result, bit)
      == (has_bit(word, bit) != if bit == 0 { has_bit(below, 15) } else { has_bit(word, bit - 1) })
  } by bits

  word ^ ((word <<% 1) | (below >> (band_levels - 1)))
}
