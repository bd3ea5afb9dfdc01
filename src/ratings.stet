// Keeps the scores of the groups that an approach has looked at, and the spots that may be their
// best. A group has its best spot's score, as scores.stet works it out. An area is rated all at
// once, and only once.
import masks { bitmask_x16, clear_first_set_bit, first_set_bit }
import ./area { Area }
import ./geometry { Cell, ChunkKey, chunk_columns, chunk_of, chunk_side }
import ./layer { Layer, Spot }
import ./movement { Creature }
import ./scores { Scores, poor, score_room }
import ./targets { Closest, Region, Targets }
import ./terrain { Terrain, nowhere }

// A spot that may be the best of its group.
pub data Candidate { spot: Spot, node: u32, score: Int }

// Once an area has been rated, its groups have the scores from `first_score` on.
type Sheet { area: u32, closest: Closest, first_score: u32 = nowhere }

// An area gets a sheet when it's first looked at. `tiers` has the scores of the spots of the one
// that's being rated, and `work` counts the tiers and the spots that have been gone through. The
// lists are kept between searches, to save allocating them.
pub type Ratings {
  pub readonly candidates: List<Candidate> = [],
  pub readonly work: Int = 0,
  sheet_of_area: List<u32> = [],
  sheets: List<Sheet> = [],
  scores: List<Int> = [],
  tiers: List<Scores> = [],
}

pub fn Ratings.new() -> Ratings { Ratings {} }

pub fn Ratings.reset(edit self, layer: Layer) {
  for sheet in @sheets { @sheet_of_area[sheet.area] = nowhere }
  @sheet_of_area.grow_to(layer.areas.size, nowhere)
  @sheets.clear()
  @scores.clear()
  @candidates.clear()
  @work = 0
}

// The cells that a body could cover from a chunk.
inline fn covered_from(terrain: Terrain, creature: Creature, key: ChunkKey) -> Region {
  Region.covered(
    creature,
    key.cell(0, 0),
    key.cell(chunk_columns - 1, terrain.height - creature.height),
  )
}

// Returns the target that's closest to an area. None of its spots has a smaller gap.
pub inline fn Ratings.closest(
  edit self,
  terrain: Terrain,
  layer: Layer,
  targets: Targets,
  area: u32,
  key: ChunkKey,
) -> Closest {
  if @sheet_of_area[area] == nowhere {
    closest = targets.closest(covered_from(terrain, layer.creature, key), under: poor)
    @sheet_of_area[area] = u32(@sheets.size)
    @sheets.push(Sheet { area, closest: closest else panic("there's a target") })
  }

  @sheets[@sheet_of_area[area]].closest
}

// Returns a group's score, or a higher number if that's over `most`. That mustn't rise between
// calls, since an area is rated only once.
pub fn Ratings.score_of(
  edit self,
  terrain: Terrain,
  layer: Layer,
  targets: Targets,
  node: u32,
  most: Int,
) -> Int {
  area = layer.network.nodes[node].area
  first = @rate(terrain, layer, targets, area, most, reached: node)
  @scores[first + (node - layer.areas[area].first_node)]
}

// Rates the areas within some columns of a cell, if they could have a score of at most `most`.
pub fn Ratings.rate_around(
  edit self,
  terrain: Terrain,
  layer: Layer,
  targets: Targets,
  center: Cell,
  columns: Int,
  most: Int,
) {
  low = chunk_of(center.x - columns, center.z - columns)
  high = chunk_of(center.x + columns, center.z + columns)
  for z in low.z..=high.z {
    for x in low.x..=high.x {
      key = ChunkKey { x, z }
      if key.columns_from(center) <= columns { @rate_chunk(terrain, layer, targets, key, most) }
    }
  }
}

// Returns the groups that are known to have a score under some number, and forgets the candidates
// that have one over it.
pub fn Ratings.groups_under(edit self, score: Int) -> List<u32> {
  @candidates.retain(candidate => candidate.score <= score)
  var nodes = List<u32>()
  for candidate in @candidates {
    if candidate.score < score and nodes.last() != candidate.node { nodes.push(candidate.node) }
  }

  nodes
}

// Rates a chunk's area, if it's loaded and could have a score of at most `most`.
pub inline fn Ratings.rate_chunk(
  edit self,
  terrain: Terrain,
  layer: Layer,
  targets: Targets,
  key: ChunkKey,
  most: Int,
) {
  region = covered_from(terrain, layer.creature, key)
  if targets.closest(region, under: max(most, targets.reach) + 1) is none { return }
  area = terrain.chunks.position(key) else return
  _ = @rate(terrain, layer, targets, u32(area), most, reached: none)
}

// Rates an area unless that's been done, and returns the index of its first group's score. If one
// of its groups has been reached, no spot that's worse than that matters.
fn Ratings.rate(
  edit self,
  terrain: Terrain,
  layer: Layer,
  targets: Targets,
  area: u32,
  most: Int,
  reached: u32?,
) -> u32 {
  key = terrain.chunks.key_at(area)
  _ = @closest(terrain, layer, targets, area, key)
  edit sheet = @sheets[@sheet_of_area[area]]
  if sheet.first_score != nowhere { return sheet.first_score }
  first = u32(@scores.size)
  sheet.first_score = first
  @scores.grow_by(layer.areas[area].node_count, poor)

  room = layer.areas[area].room
  score_room(edit @tiers, terrain, layer.creature, room, key.cell(0, 0), targets, most)
  best = if reached is some(node) { best_of_group(@tiers, layer.areas[area], node) } else { poor }
  @score_groups(layer, area, first, min(most, best))
  first
}

simd fn best_of_group(tiers: [Scores], area: Area, node: u32) -> Int {
  var best = [poor; chunk_side]
  for tier, scores in tiers {
    members = area.groups.members(area.room, tier, node - area.first_node)
    for x in 0..chunk_side {
      best[x] = min(best[x], if members[x] == 0 { poor } else { scores[x] })
    }
  }

  best.min() else poor
}

// Gives an area's groups the scores of their best spots, and lists those as candidates.
simd fn Ratings.score_groups(edit self, layer: Layer, position: u32, first: u32, most: Int) {
  area = layer.areas[position]
  for z in 0..chunk_side {
    for rank in 0..area.room.depth(z) {
      scores = @tiers[area.room.starts[z] + rank]
      var good = u64(bitmask_x16(x => scores[x] <= most))
      @work += 1 + good.count_ones()
      while good != 0 {
        x = first_set_bit(good)
        good = clear_first_set_bit(good)
        spot = Spot { area: position, column: u8(chunk_side * z + x), rank: u16(rank) }
        group = area.group_of(spot.column, rank)
        if scores[x] > @scores[first + group] { continue }
        @scores[first + group] = scores[x]
        @candidates.push(Candidate { spot, node: area.first_node + group, score: scores[x] })
      }
    }
  }
}
