// Works out where a step to each side leads from each spot, for 16 spots at a time. Those moves are
// stored in the spot's word, which words.stet lays out.
import ./geometry { Column, Side, chunk_side, column_beside }
import ./lanes { Lane, Lanes, from_east, from_west, is_zero, lanes, zeros }
import ./movement { Creature }
import ./room { Room }
import ./spans { Spans }
import ./tables { tabulate }
import ./words {
  blocked, inner_bits, level, move_for, move_in, move_mask, on_side, unusual, unusual_bits,
}

// Every tier is compared with every tier beside it, so in a line that's deeper than this it's
// quicker to call each move unusual.
const deepest_compared = 32

// Visits the rank of each spot that a step to one side lands on. `there` has the next column.
pub inline fn each_landing(
  here: Room,
  there: Room,
  column: Column,
  rank: Int,
  side: Side,
  creature: Creature,
  visit: fn(Int),
) {
  move = move_in(here.words[here.tier_of(column, rank)][column % chunk_side], side)
  if move == blocked { return }
  var first = rank + move - level, end = first + 1
  if move == unusual {
    from = here.span(column, rank) else panic("only a spot has moves")
    (first, end) = there.landings(column_beside(column, side).0, from, rank, creature)
  }

  for landing in first..end { visit(landing) }
}

// Finds the moves that stay inside the chunk, from the lines low..high. It returns false if they
// all lead to the same ranks as before.
pub simd fn find_inner_moves(edit room: Room, low: Lane, high: Int, creature: Creature) -> Bool {
  claim identical(room.spots(), (old room).spots())

  var news = zeros
  for z in low..high {
    first = Int(room.starts[z])
    depth = room.depth(z)
    north_depth = if z > 0 { room.depth(z - 1) } else { 0 }
    south_depth = if z < chunk_side - 1 { room.depth(z + 1) } else { 0 }
    for rank in 0..depth {
      here = room.spans(first + rank)
      west =
        moves_onto(here, rank, creature, depth, other => { to_the_west(room.spans(first + other)) })

      east =
        moves_onto(here, rank, creature, depth, other => { to_the_east(room.spans(first + other)) })

      north = moves_onto(
        here,
        rank,
        creature,
        north_depth,
        other => room.spans(first - north_depth + other),
      )
      south =
        moves_onto(here, rank, creature, south_depth, other => room.spans(first + depth + other))
      inner = inner_of_line[z]
      moves = lanes(x => {
        along_x = on_side(:west, west[x]) | on_side(:east, east[x])
        (along_x | on_side(:north, north[x]) | on_side(:south, south[x])) & inner[x]
      })

      words = room.words[first + rank]
      room.set_words(first + rank, lanes(x => words[x] & ~inner[x] | moves[x]))
      news = lanes(x => news[x] | (words[x] & inner[x] ^ moves[x]) | unusual_bits(moves[x]))
    }
  }

  not is_zero(news)
}

// For each line, the bits of its words that are moves within the chunk.
const inner_of_line: [Lanes; chunk_side] = tabulate(z => lanes(x => inner_bits(x, z)))

// Finds the moves that leave the chunk by one side. `there` is the room beyond it, which is empty
// if that chunk isn't loaded.
pub simd fn find_border_moves(edit here: Room, there: Room, side: Side, creature: Creature) {
  claim identical(here.spots(), (old here).spots())

  last = chunk_side - 1
  match side {
    :west => for z in 0..chunk_side {
      set_moves(edit here, z, side, creature, west_lane, there, z, spans => {
        Spans { floors: [spans.floors[last]; chunk_side], tops: [spans.tops[last]; chunk_side] }
      })
    }
    :east => for z in 0..chunk_side {
      set_moves(edit here, z, side, creature, east_lane, there, z, spans => {
        Spans { floors: [spans.floors[0]; chunk_side], tops: [spans.tops[0]; chunk_side] }
      })
    }
    :north => set_moves(edit here, 0, side, creature, every_lane, there, last, spans => spans)
    :south => set_moves(edit here, last, side, creature, every_lane, there, 0, spans => spans)
  }
}

const west_lane = lanes(x => if x == 0 { move_mask } else { 0 })
const east_lane = lanes(x => if x == chunk_side - 1 { move_mask } else { 0 })
const every_lane = lanes(_ => move_mask)

// Sets the moves to one side from some lanes of line z, which lead to a line of another room.
inline fn set_moves(
  edit here: Room,
  z: Lane,
  side: Side,
  creature: Creature,
  chosen: Lanes,
  there: Room,
  far_z: Lane,
  align: fn(Spans) -> Spans,
) {
  for rank in 0..here.depth(z) {
    tier = Int(here.starts[z]) + rank
    moves = moves_onto(here.spans(tier), rank, creature, there.depth(far_z), other => {
      align(there.spans(Int(there.starts[far_z]) + other))
    })

    words = here.words[tier]
    here.set_words(
      tier,
      lanes(x => words[x] & ~on_side(side, chosen[x]) | on_side(side, moves[x] & chosen[x])),
    )
  }
}

// These give each lane the span of the column beside it. The lane that has none gets zeros.
inline fn to_the_west(spans: Spans) -> Spans {
  Spans { floors: from_west(spans.floors), tops: from_west(spans.tops) }
}

inline fn to_the_east(spans: Spans) -> Spans {
  Spans { floors: from_east(spans.floors, zeros), tops: from_east(spans.tops, zeros) }
}

// Returns the move from each spot of a tier onto a line of some depth. `there` gives that line's
// spans by rank, with each column in the lane of the one that steps onto it.
inline fn moves_onto(
  here: Spans,
  rank: Int,
  creature: Creature,
  depth: Int,
  there: fn(Int) -> Spans,
) -> Lanes {
  if depth > deepest_compared {
    return lanes(x => if here.tops[x] == 0 { blocked } else { unusual })
  }

  lowest = lanes(x => here.floors[x].saturating_sub(u16(creature.max_drop)))
  highest = lanes(x => min(here.tops[x], here.floors[x].saturating_add(u16(creature.max_jump))))
  var moves = [u16(blocked); chunk_side]
  for other in 0..depth {
    next = there(other)
    move = u16(move_for(other - rank))
    moves = lanes(x => {
      lands = (lowest[x] <= next.floors[x])
        & (next.floors[x] <= highest[x])
        & (here.floors[x] <= next.tops[x])
      if not lands { moves[x] } else if moves[x] == blocked { move } else { unusual }
    })
  }

  moves
}
