// A creature's standing room in one chunk. A spot is named by its column and its rank, which counts
// the spots under it in that column.
import masks { bitmask_x16 }
import ./geometry { Column, Extent, chunk_side }
import ./lanes { Lane, Lanes, lanes, zeros }
import ./links { Places, every_place, inside, place_bit, sides_touching }
import ./movement { Creature }
import ./spans { Spans, is_in_order }
import ./survey { Survey }

// A spot and the headroom over it. The body fits with its feet at any level from floor to top.
pub data Span { floor: Int, top: Int }

// A tier is the spots of one rank along one line, and line z has the tiers starts[z]..starts[z +
// 1], from the bottom up. `words` is in parts, which each have an item for every tier, so that one
// allocation holds all that a route needs from a chunk:
// - each spot's moves and its group, as words.stet lays them out
// - the low bytes of its floor and its top, in that order
// - their high bytes, if the world's levels need those
pub type Room {
  pub readonly starts: [u32; chunk_side + 1] = [0; chunk_side + 1],
  pub readonly words: List<Lanes> = [],
}
  claim @starts[0] == 0 and every high in 0..chunk_side + 1 {
    every low in 0..high { @starts[low] <= @starts[high] }
  }

  claim @words.size == 2 * @starts[chunk_side] or @words.size == 3 * @starts[chunk_side]

// The spots of every line. It's all that a room holds, apart from moves and groups.
pub spec fn Room.spots(self) -> [List<Spans>] {
  opaque

  claim result.size == chunk_side
  claim every z, line in result { identical(line, @line(z)) }

  range_list(0, chunk_side).map(z => @line(z))
}

pub spec fn Room.line(self, z: Lane) -> [Spans] {
  opaque

  claim result.size == @depth(z)
  claim every rank, spans in result { spans == @spans(@starts[z] + rank) }

  range_list(0, @depth(z)).map(rank => @spans(@starts[z] + rank))
}

pub fn Room.empty() -> Room { Room {} }

// Sets the moves and the groups of a tier's spots.
pub inline fn Room.set_words(edit self, tier: Int, words: Lanes) {
  require 0 <= tier < @tier_count()
  claim identical(@spots(), (old self).spots())

  @words[tier] = words
}

pub inline fn Room.tier_count(self) -> Int { @starts[chunk_side] }

inline fn Room.is_tall(self) -> Bool { @words.size > 2 * @tier_count() }

inline fn Room.low_bytes(self, tier: Int) -> read Lanes { @words[@tier_count() + tier] }

inline fn Room.high_bytes(self, tier: Int) -> read Lanes { @words[2 * @tier_count() + tier] }

// Asks for the levels of some tiers, or for their moves, to be brought into the cache.
pub inline fn Room.prefetch_levels(self, first: Int, end: Int) {
  @prefetch(@tier_count() + first, @tier_count() + end)
}

pub inline fn Room.prefetch_moves(self) { @prefetch(0, @tier_count()) }

pub inline fn Room.prefetch_all(self) { @prefetch(0, @words.size) }

// More than 2 KB would take longer than it saves.
inline fn Room.prefetch(self, first: Int, end: Int) {
  for index in first..min(end, first + 64) by 2 { @words.prefetch(index) }
}

// Takes the lines low..high from a survey of them, and keeps the words of the tiers that stay. It
// returns the sides along which a spot has changed, and also `inside` if one has come or gone.
pub simd fn Room.update(
  edit self,
  survey: Survey,
  low: Lane,
  high: Int,
  world_height: Extent,
) -> Places {
  require high <= chunk_side, @tier_count() == 0 or @is_tall() == (world_height > 256)
  proved require every z in low..high {
    survey.has_line(z) and (world_height > 256 or are_bytes(survey.line(z)))
  }

  claim every z in 0..chunk_side {
    identical(@line(z), if low <= z < high { survey.line(z) } else { (old self).line(z) })
  }

  var changed: Places = 0
  for z in low..high {
    invariant changed != 0 or every done in low..z { survey.line(done).size == @depth(done) }

    if survey.line(z).size != @depth(z) { changed = every_place }
  }

  if changed != 0 { @resize(survey, low, high, world_height > 256) }
  spec sized = self
  for z in low..high {
    invariant every tier in 0..@tier_count() {
      @starts[low] <= tier < @starts[z] or @spans(tier) == sized.spans(tier)
    }

    invariant every done in low..z {
      every rank in 0..@depth(done) { @spans(@starts[done] + rank) == survey.line(done)[rank] }
    }

    spec earlier = self
    for rank, spans in survey.line(z) {
      invariant every tier in 0..@tier_count() {
        @spans(tier)
          == if @starts[z] <= tier < @starts[z] + rank {
            survey.line(z)[tier - @starts[z]]
          } else {
            earlier.spans(tier)
          }
      }

      tier = @starts[z] + rank
      before = @spans(tier)
      moved =
        bitmask_x16(x => (before.floors[x] != spans.floors[x]) | (before.tops[x] != spans.tops[x]))
      came_or_went = bitmask_x16(x => (before.tops[x] == 0) != (spans.tops[x] == 0))
      changed |= sides_touching(moved, z) | if came_or_went == 0 { 0 } else { place_bit(inside) }
      @set_spans(tier, spans)
    }
  }

  changed
}

// Whether a line's levels all fit in their low bytes.
pub spec fn are_bytes(line: [Spans]) -> Bool {
  every spans in line {
    every x in 0..chunk_side { spans.floors[x] <= 0xff and spans.tops[x] <= 0xff }
  }
}

spec fn Room.has_shape_of(self, other: Room) -> Bool {
  @starts == other.starts and @words.size == other.words.size
}

inline fn Room.set_spans(edit self, tier: Int, spans: Spans) {
  proved require 0 <= tier < @tier_count()
  proved require @is_tall()
    or every x in 0..chunk_side { spans.floors[x] <= 0xff and spans.tops[x] <= 0xff }
  claim @has_shape_of(old self)
  claim @spans(tier) == spans
  claim every other in 0..@tier_count() {
    other == tier or @spans(other) == (old self).spans(other)
  }

  count = @tier_count()
  @words[count + tier] = lanes(x => spans.floors[x] & 0xff | spans.tops[x] <<% 8)
  if @is_tall() {
    @words[2 * count + tier] = lanes(x => spans.floors[x] >> 8 | spans.tops[x] & 0xff00)
  }
}

// Gives the lines low..high as many blank tiers as the survey found.
fn Room.resize(edit self, survey: Survey, low: Lane, high: Int, is_tall: Bool) {
  proved require low < high <= chunk_side, @tier_count() == 0 or @is_tall() == is_tall
  proved require every z in low..high { survey.has_line(z) }
  claim @tier_count() == 0 or @is_tall() == is_tall
  claim every z in 0..chunk_side {
    if low <= z < high {
      @depth(z) == survey.line(z).size
    } else {
      identical(@line(z), (old self).line(z))
    }
  }

  before = copy @starts
  var starts = before
  for z in low..chunk_side {
    invariant every done in 0..low + 1 { starts[done] == before[done] }
    invariant every done in low..min(z, high) {
      starts[done + 1] - starts[done] == survey.line(done).size
    }

    invariant every done in high..z + 1 {
      starts[done] - starts[high] == before[done] - before[high]
    }

    invariant every upper in 0..z + 1 {
      every lower in 0..upper { starts[lower] <= starts[upper] }
    }

    depth = if z < high { u32(survey.line(z).size) } else { before[z + 1] - before[z] }
    starts[z + 1] = starts[z] + depth
  }

  parts = if is_tall { 3 } else { 2 }
  var words = List<Lanes>()
  words.reserve_exact(parts * starts[chunk_side])
  spec count = starts[chunk_side]
  for part in 0..parts {
    invariant words.size == part * count
    invariant every done in 0..part {
      every tier in 0..count {
        starts[low] <= tier < starts[high]
          or words[done * count + tier]
            == @words[
              done * before[chunk_side]
                + if tier < starts[low] { tier } else { tier - starts[high] + before[high] }
            ]
      }
    }

    kept = @words.chunk(part, before[chunk_side])
    words.extend(kept[..before[low]])
    words.grow_by(starts[high] - starts[low], zeros)
    words.extend(kept[before[high]..])
  }

  self = Room { starts, words }
  prove every tier in 0..starts[low] { @spans(tier) == (old self).spans(tier) }
  prove every tier in starts[high]..count {
    @spans(tier) == (old self).spans(tier - starts[high] + before[high])
  }
}

// The most spots that a column of this line has.
pub inline fn Room.depth(self, z: Lane) -> Int { Int(@starts[z + 1]) - Int(@starts[z]) }

// The most spots that any column has.
pub fn Room.deepest(self) -> Size {
  var most: u32 = 0
  for z in 0..chunk_side { most = max(most, @starts[z + 1] - @starts[z]) }
  most
}

pub inline fn Room.tier_of(self, column: Column, rank: Int) -> Int {
  Int(@starts[column / chunk_side]) + rank
}

pub inline fn Room.spans(self, tier: Int) -> Spans {
  low = @low_bytes(tier)
  high = if @is_tall() { @high_bytes(tier) } else { zeros }
  Spans {
    floors: lanes(x => low[x] & 0xff | high[x] <<% 8),
    tops: lanes(x => low[x] >> 8 | high[x] & 0xff00),
  }
}

pub inline fn Room.floor(self, tier: Int, x: Lane) -> Int {
  low = @low_bytes(tier)[x] & 0xff
  if @is_tall() { low | @high_bytes(tier)[x] <<% 8 } else { low }
}

inline fn Room.top(self, tier: Int, x: Lane) -> Int {
  low = @low_bytes(tier)[x] >> 8
  if @is_tall() { low | @high_bytes(tier)[x] & 0xff00 } else { low }
}

// Returns none if the column has no spot of that rank.
pub inline fn Room.span(self, column: Column, rank: Int) -> Span? {
  claim if rank >= 0 {
    line = @line(column / chunk_side)
    x = column % chunk_side
    if result is some(span) {
      rank < line.size
        and span.floor == line[rank].floors[x]
        and span.top == line[rank].tops[x]
        and span.top != 0
    } else {
      rank >= line.size or line[rank].tops[x] == 0
    }
  }

  if rank >= @depth(column / chunk_side) { return none }
  tier = @tier_of(column, rank)
  top = @top(tier, column % chunk_side)
  if top == 0 { none } else { Span { floor: @floor(tier, column % chunk_side), top } }
}

// Counts the spots at the bottom of a column that are too low. It strides out from a guess, since
// each spot that it tries is in another cache line, and then narrows down by halves.
inline fn Room.count_low(self, column: Column, guess: Int, is_low: fn(Span) -> Bool) -> Int {
  claim 0 <= result <= @depth(column / chunk_side)
  claim result == 0 or @span(column, result - 1) is some(span) and is_low(span)
  claim not (@span(column, result) is some(span) and is_low(span))

  var low = 0, high = @depth(column / chunk_side), probe = guess, stride = 1
  while low < high {
    if not low <= probe < high { (probe, stride) = ((low + high) >> 1, 0) }
    if @span(column, probe) is some(span) and is_low(span) {
      (low, probe) = (probe + 1, probe + stride)
    } else {
      (high, probe) = (probe, probe - stride)
    }

    stride *= 2
  }

  low
}

// Returns the rank of the spot at a level, if there's one.
pub inline fn Room.find(self, column: Column, level: Int) -> Int? {
  spec line = @line(column / chunk_side)
  spec x = column % chunk_side

  claim if result is some(rank) {
    0 <= rank < line.size and line[rank].floors[x] == level and line[rank].tops[x] != 0
  }

  claim if result is none
      and is_in_order(line, x)
      and (every spans in line { spans.tops[x] == 0 or spans.floors[x] <= spans.tops[x] }) {
    every spans in line { spans.floors[x] != level or spans.tops[x] == 0 }
  }

  rank = @count_low(column, 0, span => span.floor < level)
  if @span(column, rank)?.floor == level { rank } else { none }
}

// Returns the top of the span whose floor is at a level. If there's none, the result is 0, which is
// lower than any floor. The first three ranks are tried without a branch, since a route changes
// among them often.
pub inline fn Room.top_over(self, x: Lane, z: Lane, level: Int) -> Int {
  claim result == 0
    or any spans in @line(z) { spans.floors[x] == level and spans.tops[x] == result }

  var tier = Int(@starts[z])
  if tier + 2 < @tier_count() and not @is_tall() {
    tier += Int(@low_bytes(tier)[x] & 0xff != level)
    tier += Int(@low_bytes(tier)[x] & 0xff != level)
    bytes = @low_bytes(tier)[x]
    if tier < @starts[z + 1] and bytes & 0xff == level {
      prove @line(z)[tier - @starts[z]] == @spans(tier)
      return bytes >> 8
    }
  }

  @search_top(chunk_side * z + x, level)
}

fn Room.search_top(self, column: Column, level: Int) -> Int {
  claim result == 0 or any spans in @line(column / chunk_side) {
    spans.floors[column % chunk_side] == level and spans.tops[column % chunk_side] == result
  }

  rank = @find(column, level) else return 0
  @top(@tier_of(column, rank), column % chunk_side)
}

// Returns the ranks first..end of the spots in a column that the creature can step to from a spot
// of some rank beside it. There can be several, since it can jump onto any shelf that's within its
// reach. The body has to fit over both spots at the higher of their floors, where it steps across.
pub fn Room.landings(
  self,
  column: Column,
  from: Span,
  rank: Int,
  creature: Creature,
) -> (Int, Int) {
  first = @count_low(
    column,
    rank,
    span => span.top < from.floor or span.floor < from.floor - creature.max_drop,
  )
  var end = first
  while @span(column, end) is some(span)
      and span.floor <= min(from.top, from.floor + creature.max_jump) {
    end += 1
  }

  (first, end)
}
