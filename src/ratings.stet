// Rates spots as ends for an approach, an area at a time. A spot's score is 0 if it touches a
// target, and otherwise its smallest gap to one, which is at least 1. A group has its best spot's
// score.
import masks { bitmask_x16, clear_first_set_bit, first_set_bit }
import ./area { Area }
import ./arm { ArmReach, Surroundings }
import ./geometry { Cell, ChunkKey, chunk_columns, chunk_of, chunk_side, gap_between }
import ./layer { Layer, Spot }
import ./movement { Creature }
import ./room { Room }
import ./targets { Closest, Region, Target, Targets }
import ./terrain { Terrain, nowhere }

// A spot that may be the best of its group.
pub data Candidate { spot: Spot, node: u32, score: Int }

// Once an area has been rated, its groups have the scores from `first_score` on.
type Sheet { area: u32, closest: Closest, first_score: u32 = nowhere }

// Stands for any score that was too high to matter.
const poor = Int.max_value()

// Scoring an area by each target that could matter is quickest for up to about this many. A wide
// gap can take in any number, and then each spot looks up its closest instead.
const few_targets = 400

type Scores = [Int; chunk_side]

// An area gets a sheet when it's first looked at. `tiers` has the scores of the spots of the one
// that's being rated, and `work` counts the tiers and the spots that have been gone through. The
// lists are kept between searches, to save allocating them.
pub type Ratings {
  pub readonly candidates: List<Candidate> = [],
  pub readonly work: Int = 0,
  sheet_of_area: List<u32> = [],
  sheets: List<Sheet> = [],
  scores: List<Int> = [],
  tiers: List<Scores> = [],
}

pub fn Ratings.new() -> Ratings { Ratings {} }

pub fn Ratings.reset(edit self, layer: Layer) {
  for sheet in @sheets { @sheet_of_area[sheet.area] = nowhere }
  @sheet_of_area.grow_to(layer.areas.size, nowhere)
  @sheets.clear()
  @scores.clear()
  @candidates.clear()
  @work = 0
}

// The cells that a body could cover from a chunk.
inline fn covered_from(terrain: Terrain, creature: Creature, key: ChunkKey) -> Region {
  Region.covered(
    creature,
    key.cell(0, 0),
    key.cell(chunk_columns - 1, terrain.height - creature.height),
  )
}

// The cells that a body could cover from the tiers first..end, which are in some lines from a
// corner's on. With no tiers, the box is inside out, and there's nothing to score.
simd fn covered_by(
  room: Room,
  creature: Creature,
  corner: Cell,
  first: Int,
  end: Int,
  lines: Int,
) -> Region {
  var low = u16.max_value(), high = u16(0)
  for tier in first..end {
    spans = room.spans(tier)
    for x in 0..chunk_side {
      low = min(low, if spans.tops[x] == 0 { u16.max_value() } else { spans.floors[x] })
      high = max(high, if spans.tops[x] == 0 { 0 } else { spans.floors[x] })
    }
  }

  Region.covered(
    creature,
    Cell { ..corner, y: low },
    Cell(corner.x + chunk_side - 1, high, corner.z + lines - 1),
  )
}

// Returns the target that's closest to an area. None of its spots has a smaller gap.
pub inline fn Ratings.closest(
  edit self,
  terrain: Terrain,
  layer: Layer,
  targets: Targets,
  area: u32,
  key: ChunkKey,
) -> Closest {
  if @sheet_of_area[area] == nowhere {
    closest = targets.closest(covered_from(terrain, layer.creature, key), under: poor)
    @sheet_of_area[area] = u32(@sheets.size)
    @sheets.push(Sheet { area, closest: closest else panic("there's a target") })
  }

  @sheets[@sheet_of_area[area]].closest
}

// Returns a group's score, or a higher number if that's over `most`. That mustn't rise between
// calls, since an area is rated only once.
pub fn Ratings.score_of(
  edit self,
  terrain: Terrain,
  layer: Layer,
  targets: Targets,
  node: u32,
  most: Int,
) -> Int {
  area = layer.network.nodes[node].area
  first = @rate(terrain, layer, targets, area, most, reached: node)
  @scores[first + (node - layer.areas[area].first_node)]
}

// Rates the areas within some columns of a cell, if they could have a score of at most `most`.
pub fn Ratings.rate_around(
  edit self,
  terrain: Terrain,
  layer: Layer,
  targets: Targets,
  center: Cell,
  columns: Int,
  most: Int,
) {
  low = chunk_of(center.x - columns, center.z - columns)
  high = chunk_of(center.x + columns, center.z + columns)
  for z in low.z..=high.z {
    for x in low.x..=high.x {
      key = ChunkKey { x, z }
      if key.columns_from(center) <= columns { @rate_chunk(terrain, layer, targets, key, most) }
    }
  }
}

// Returns the groups that are known to have a score under some number, and forgets the candidates
// that have one over it.
pub fn Ratings.groups_under(edit self, score: Int) -> List<u32> {
  @candidates.retain(candidate => candidate.score <= score)
  var nodes = List<u32>()
  for candidate in @candidates {
    if candidate.score < score and nodes.last() != candidate.node { nodes.push(candidate.node) }
  }

  nodes
}

// Rates a chunk's area, if it's loaded and could have a score of at most `most`.
pub inline fn Ratings.rate_chunk(
  edit self,
  terrain: Terrain,
  layer: Layer,
  targets: Targets,
  key: ChunkKey,
  most: Int,
) {
  region = covered_from(terrain, layer.creature, key)
  if targets.closest(region, under: max(most, targets.reach) + 1) is none { return }
  area = terrain.chunks.position(key) else return
  _ = @rate(terrain, layer, targets, u32(area), most, reached: none)
}

// Rates an area unless that's been done, and returns the index of its first group's score. If one
// of its groups has been reached, no spot that's worse than that matters.
fn Ratings.rate(
  edit self,
  terrain: Terrain,
  layer: Layer,
  targets: Targets,
  area: u32,
  most: Int,
  reached: u32?,
) -> u32 {
  key = terrain.chunks.key_at(area)
  _ = @closest(terrain, layer, targets, area, key)
  edit sheet = @sheets[@sheet_of_area[area]]
  if sheet.first_score != nowhere { return sheet.first_score }
  first = u32(@scores.size)
  sheet.first_score = first
  @scores.grow_by(layer.areas[area].node_count, poor)

  room = layer.areas[area].room
  room.prefetch_all()
  @tiers.clear()
  @tiers.grow_by(room.tier_count(), [poor; chunk_side])
  corner = key.cell(0, 0)
  region = covered_by(room, layer.creature, corner, 0, room.tier_count(), lines: chunk_side)
  is_crowded = most > targets.reach and not targets.has_few_within(region, most, few_targets)
  widest = if is_crowded { targets.reach } else { max(most, targets.reach) }
  targets.each_within(region, widest, target => {
    score_spots(edit @tiers, terrain, layer.creature, room, corner, target, targets.reach, widest)
  })

  if is_crowded {
    look_up_gaps(edit @tiers, layer.creature, room, corner, targets, most)
  }

  best = if reached is some(node) { best_of_group(@tiers, layer.areas[area], node) } else { poor }
  @score_groups(layer, area, first, min(most, best))
  first
}

simd fn best_of_group(tiers: [Scores], area: Area, node: u32) -> Int {
  var best = [poor; chunk_side]
  for tier, scores in tiers {
    members = area.groups.members(area.room, tier, node - area.first_node)
    for x in 0..chunk_side {
      best[x] = min(best[x], if members[x] == 0 { poor } else { scores[x] })
    }
  }

  best.min() else poor
}

// Lowers the scores of a room's spots by one target. It may leave those whose gap is over `widest`.
simd fn score_spots(
  edit tiers: [Scores],
  terrain: Terrain,
  creature: Creature,
  room: Room,
  corner: Cell,
  target: Target,
  reach: ArmReach,
  widest: Int,
) {
  Cell { x: target_x, y: target_y, z: target_z } = target.cell
  across = creature.width - 1
  var along_x = [0; chunk_side], surroundings: Surroundings? = none
  for x in 0..chunk_side {
    along_x[x] = gap_between(corner.x + x, corner.x + x + across, target_x, target_x)
  }

  // This saves following an arm from each of many blocks that are deep in the rock.
  longest = if is_buried(terrain, target.cell) { 0 } else { reach }
  least_x = gap_between(corner.x, corner.x + chunk_side - 1 + across, target_x, target_x)
  for z in 0..chunk_side {
    rest = target.extra + gap_between(corner.z + z, corner.z + z + across, target_z, target_z)
    if least_x + rest > widest { continue }
    for tier in room.starts[z]..room.starts[z + 1] {
      spans = room.spans(tier)
      edit scores = tiers[tier]
      var gaps = [0; chunk_side]
      for x in 0..chunk_side {
        floor = Int(spans.floors[x])
        along_y = gap_between(floor, floor + creature.height - 1, target_y, target_y)
        gaps[x] = if spans.tops[x] == 0 { poor } else { along_x[x] + along_y + rest }
        scores[x] = min(scores[x], gaps[x])
      }

      var close = u64(bitmask_x16(x => (gaps[x] <= longest) & (scores[x] != 0)))
      while close != 0 {
        x = first_set_bit(close)
        close = clear_first_set_bit(close)
        if surroundings is none { surroundings = Surroundings.of(terrain, target.cell, reach) }
        spot = Cell(corner.x + x, spans.floors[x], corner.z + z)
        if surroundings is some(cells) and cells.meet(creature, spot) { scores[x] = 0 }
      }
    }
  }
}

// Scores the spots of a room that have no target within reach, if their gap is at most `most`.
fn look_up_gaps(
  edit tiers: [Scores],
  creature: Creature,
  room: Room,
  corner: Cell,
  targets: Targets,
  most: Int,
) {
  for z in 0..chunk_side {
    first = Cell { ..corner, z: corner.z + z }
    for tier in room.starts[z]..room.starts[z + 1] {
      line = covered_by(room, creature, first, tier, tier + 1, lines: 1)
      if targets.closest(line, under: most + 1) is none { continue }
      spans = room.spans(tier)
      for x, edit score in tiers[tier] {
        if spans.tops[x] == 0 or score <= targets.reach { continue }
        spot = Cell(first.x + x, spans.floors[x], first.z)
        body = Region.covered(creature, spot, spot)
        if targets.closest(body, under: most + 1) is some(closest) { score = closest.gap }
      }
    }
  }
}

// Whether no open cell shares a face with this one.
fn is_buried(terrain: Terrain, cell: Cell) -> Bool {
  faces = [(0, 1, 0), (0, -1, 0), (1, 0, 0), (-1, 0, 0), (0, 0, 1), (0, 0, -1)]
  faces.all(
    ((dx, dy, dz)) => terrain.is_solid(Cell(cell.x + dx, cell.y + dy, cell.z + dz)) != false
  )
}

// Gives an area's groups the scores of their best spots, and lists those as candidates.
simd fn Ratings.score_groups(edit self, layer: Layer, position: u32, first: u32, most: Int) {
  area = layer.areas[position]
  for z in 0..chunk_side {
    for rank in 0..area.room.depth(z) {
      scores = @tiers[area.room.starts[z] + rank]
      var good = u64(bitmask_x16(x => scores[x] <= most))
      @work += 1 + good.count_ones()
      while good != 0 {
        x = first_set_bit(good)
        good = clear_first_set_bit(good)
        spot = Spot { area: position, column: u8(chunk_side * z + x), rank: u16(rank) }
        group = area.group_of(spot.column, rank)
        if scores[x] > @scores[first + group] { continue }
        @scores[first + group] = scores[x]
        @candidates.push(Candidate { spot, node: area.first_node + group, score: scores[x] })
      }
    }
  }
}
