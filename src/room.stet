// A creature's standing room in one chunk. A spot is named by its column and its rank, which counts
// the spots under it in that column.
import hint
import masks { bitmask_x16 }
import ./geometry { Column, Extent, chunk_side }
import ./lanes { Lane, Lanes, lanes, zeros }
import ./links { Places, every_place, inside, place_bit, sides_touching }
import ./movement { Creature }
import ./survey { Spans, Survey }

// A spot and the headroom over it. The body fits with its feet at any level from floor to top.
pub data Span { floor: Int, top: Int }

// One byte of each level in some Spans.
pub data Bytes { floors: [u8; chunk_side], tops: [u8; chunk_side] }

// A tier is the spots of one rank along one line, and line z has the tiers starts[z]..starts[z +
// 1], from the bottom up. Each spot has a word for its moves and its group. `levels` has the low
// bytes of every tier, and then their high bytes if the world's levels need those.
pub type Room {
  pub readonly starts: [u32; chunk_side + 1] = [0; chunk_side + 1],
  pub readonly levels: List<Bytes> = [],
  pub words: List<Lanes> = [],
}

pub fn Room.empty() -> Room { Room {} }

inline fn Room.is_tall(self) -> Bool { @levels.size > @words.size }

// Takes the lines low..high from a survey of them, and keeps the words of the tiers that stay. It
// returns the sides along which a spot has changed, and also `inside` if one has come or gone.
pub simd fn Room.update(
  edit self,
  survey: Survey,
  low: Lane,
  high: Int,
  world_height: Extent,
) -> Places {
  var changed: Places = 0
  for z in low..high {
    if survey.line(z).size != @depth(z) { changed = every_place }
  }

  if changed != 0 { @resize(survey, low, high, world_height > 256) }
  for z in low..high {
    for rank, spans in survey.line(z) {
      tier = @starts[z] + rank
      before = @spans(tier)
      moved =
        bitmask_x16(x => (before.floors[x] != spans.floors[x]) | (before.tops[x] != spans.tops[x]))
      came_or_went = bitmask_x16(x => (before.tops[x] == 0) != (spans.tops[x] == 0))
      changed |= sides_touching(moved, z) | if came_or_went == 0 { 0 } else { place_bit(inside) }
      @levels[tier] = bytes_of(spans, 0)
      if @is_tall() { @levels[@words.size + tier] = bytes_of(spans, 8) }
    }
  }

  changed
}

const no_bytes = Bytes { floors: [0; chunk_side], tops: [0; chunk_side] }

// Gives the lines low..high as many blank tiers as the survey found.
fn Room.resize(edit self, survey: Survey, low: Lane, high: Int, is_tall: Bool) {
  before = @starts
  for z in low..chunk_side {
    depth = if z < high { u32(survey.line(z).size) } else { before[z + 1] - before[z] }
    @starts[z + 1] = @starts[z] + depth
  }

  start = Int(before[low])
  end = Int(before[high])
  count = Int(@starts[high]) - start
  var levels = List<Bytes>(), words = List<Lanes>()
  halves = if is_tall { 2 } else { 1 }
  levels.reserve_exact(halves * @starts[chunk_side])
  for half in 0..halves {
    splice(edit levels, @levels.chunk(half, @words.size), start, end, count, no_bytes)
  }

  words.reserve_exact(@starts[chunk_side])
  splice(edit words, @words, start, end, count, zeros)
  (@levels, @words) = (levels, words)
}

// Appends some items, with a number of blanks in place of those from start to end.
inline fn splice<T: Plain>(
  edit all: List<T>,
  items: [T],
  start: Size,
  end: Size,
  count: Size,
  blank: T,
) {
  all.extend(items[..start])
  all.grow_by(count, blank)
  all.extend(items[end..])
}

inline fn bytes_of(spans: Spans, shift: Lane) -> Bytes {
  var bytes = Bytes { floors: [0; chunk_side], tops: [0; chunk_side] }
  for x in 0..chunk_side { bytes.floors[x] = u8.wrap(spans.floors[x] >> shift) }
  for x in 0..chunk_side { bytes.tops[x] = u8.wrap(spans.tops[x] >> shift) }
  bytes
}

// The most spots that a column of this line has.
pub inline fn Room.depth(self, z: Lane) -> Int { Int(@starts[z + 1]) - Int(@starts[z]) }

// The most spots that any column has.
pub fn Room.deepest(self) -> Size {
  var most: u32 = 0
  for z in 0..chunk_side { most = max(most, @starts[z + 1] - @starts[z]) }
  most
}

pub inline fn Room.tier_of(self, column: Column, rank: Int) -> Int {
  Int(@starts[column / chunk_side]) + rank
}

pub inline fn Room.spans(self, tier: Int) -> Spans {
  var floors = lanes(x => @levels[tier].floors[x]), tops = lanes(x => @levels[tier].tops[x])
  if @is_tall() {
    floors = lanes(x => floors[x] | u16(@levels[@words.size + tier].floors[x]) << 8)
    tops = lanes(x => tops[x] | u16(@levels[@words.size + tier].tops[x]) << 8)
  }

  Spans { floors, tops }
}

pub inline fn Room.floor(self, tier: Int, x: Lane) -> Int {
  Int(@levels[tier].floors[x])
    + if not @is_tall() { 0 } else { Int(@levels[@words.size + tier].floors[x]) << 8 }
}

pub inline fn Room.top(self, tier: Int, x: Lane) -> Int {
  Int(@levels[tier].tops[x])
    + if not @is_tall() { 0 } else { Int(@levels[@words.size + tier].tops[x]) << 8 }
}

// Returns none if the column has no spot of that rank.
pub inline fn Room.span(self, column: Column, rank: Int) -> Span? {
  if rank >= @depth(column / chunk_side) { return none }
  tier = @tier_of(column, rank)
  top = @top(tier, column % chunk_side)
  if top == 0 { none } else { Span { floor: @floor(tier, column % chunk_side), top } }
}

// Counts the spots at the bottom of a column that are too low, by a binary search.
inline fn Room.count_low(self, column: Column, is_low: fn(Span) -> Bool) -> Int {
  var low = 0, high = @depth(column / chunk_side)
  while low < high {
    middle = (low + high) >> 1
    if @span(column, middle) is some(span) and is_low(span) {
      low = middle + 1
    } else {
      high = middle
    }
  }

  low
}

// Returns the rank of the spot at a level, if there's one.
pub inline fn Room.find(self, column: Column, level: Int) -> Int? {
  rank = @count_low(column, span => span.floor < level)
  if @span(column, rank)?.floor == level { rank } else { none }
}

// Returns the top of the span whose floor is at a level. If there's none, the result is 0, which is
// lower than any floor. The first three ranks are tried without a branch, since a route changes
// among them often.
pub inline fn Room.top_over(self, x: Lane, z: Lane, level: Int) -> Int {
  var tier = Int(@starts[z])
  if tier + 2 < @levels.size and not @is_tall() {
    tier += Int(@levels[tier].floors[x] != level)
    tier += Int(@levels[tier].floors[x] != level)
    if tier < @starts[z + 1] and @levels[tier].floors[x] == level { return @levels[tier].tops[x] }
  }

  @search_top(chunk_side * z + x, level)
}

fn Room.search_top(self, column: Column, level: Int) -> Int {
  hint.no_inline()
  rank = @find(column, level) else return 0
  @top(@tier_of(column, rank), column % chunk_side)
}

// Returns the ranks first..end of the spots in a column that the creature can step to from a spot
// beside it. There can be several, since it can jump onto any shelf that's within its reach. The
// body has to fit over both spots at the higher of their floors, where it steps across.
pub fn Room.landings(self, column: Column, from: Span, creature: Creature) -> (Int, Int) {
  first =
    @count_low(column, span => span.top < from.floor or span.floor < from.floor - creature.max_drop)
  var end = first
  while @span(column, end) is some(span)
      and span.floor <= min(from.top, from.floor + creature.max_jump) {
    end += 1
  }

  (first, end)
}
