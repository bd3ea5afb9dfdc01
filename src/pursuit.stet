// The first half of an approach. It searches the groups as a corridor search does, but heads for
// whichever target is closest, and looks for the group with the best score.
//
// Which of those it takes, and its goal there, both matter to the argument in pacing.stet.
import ./corridor { CorridorSearch, Stage }
import ./ends { Ends }
import ./geometry { Cell }
import ./layer { Layer, Spot }
import ./pacing { aim }
import ./queue { Queue }
import ./ratings { Ratings }
import ./rivals { Rivals }
import ./targets { Region, Targets }
import ./terrain { Terrain }

// Rating an area takes as long as expanding dozens of groups, and is wasted if a closer one comes
// next. So those that are out of reach wait until the search has gone this many turns without
// getting closer.
const patience = 8

// A corridor to the first group that was found to have the best score that can be had, and one of
// its spots with that score.
pub data Destination { corridor: List<Stage>, goal: Spot }

// `held` has the marks of the groups that might have the best score, in the order they were found.
// `waiting` has the indexes of those that haven't been rated, by the least gap that they could
// have, and `best` is the index of the first with the lowest score.
pub type Pursuit {
  ratings: Ratings = Ratings.new(),
  corridors: CorridorSearch = CorridorSearch.new(),
  held: List<Held> = [],
  waiting: Queue = Queue.new(),
  best: u32 = 0,
  score: Int = 0,
}

type Held { mark: u32, gap: Int }

pub fn Pursuit.new() -> Pursuit { Pursuit {} }

// With a limit, it stays in the chunks within that many columns. So no spot within that many steps
// has a better score, but the destination may be further.
pub fn Pursuit.find(
  edit self,
  terrain: Terrain,
  layer: Layer,
  targets: Targets,
  start: Spot,
  limit: Int?,
) -> Destination {
  from = layer.cell_of(terrain, start)
  @ratings.reset(layer)
  @held.clear()
  @waiting.clear()
  @best = 0
  @score = targets.closest(Region.covered(layer.creature, from, from), under: Int.max_value())?.gap
    else panic("there's a target")

  var least_gap = Int.max_value(), idle = 0, rivals = Rivals.new()
  @corridors.begin(terrain, layer, layer.node_of(start))
  while @corridors.next(layer) is some(mark) {
    Stage { node, chunk } = @corridors.stage_at(mark)
    if limit is some(columns) and chunk.columns_from(from) > columns { continue }
    closest = @ratings.closest(terrain, layer, targets, layer.network.nodes[node].area, chunk)
    if closest.gap <= max(@score, targets.reach) {
      @waiting.push(closest.gap, u32(@held.size))
      @held.push(Held { mark, gap: closest.gap })
    }

    idle = if closest.gap < least_gap { 0 } else { idle + 1 }
    least_gap = min(least_gap, closest.gap)
    @rate_waiting(terrain, layer, targets, is_hurried: idle < patience)
    if @score == 0 { break }
    if limit is none
        and idle >= patience
        and rivals.are_cut_off(terrain, layer, targets, @score, edit @ratings, edit @corridors) {
      break
    }

    corner = chunk.cell(0, 0)
    to_x = aim(closest.cell.x, corner.x, layer.creature.width)
    to_z = aim(closest.cell.z, corner.z, layer.creature.width)
    @corridors.expand(layer, mark, to_x, to_z, counts_detours: true)
  }

  @rate_waiting(terrain, layer, targets, is_hurried: false)
  @destination(terrain, layer)
}

// Rates the waiting groups that could have the best score, or in a hurry just those that could
// touch.
inline fn Pursuit.rate_waiting(
  edit self,
  terrain: Terrain,
  layer: Layer,
  targets: Targets,
  is_hurried: Bool,
) {
  while @waiting.peek() is some(index) {
    Held { mark, gap } = @held[index]
    if gap > targets.reach and (is_hurried or gap > @score) { return }
    @waiting.remove_first()
    score = @ratings.score_of(terrain, layer, targets, @corridors.stage_at(mark).node, @score)
    if (score, index) < (@score, @best) { (@score, @best) = (score, index) }
  }
}

// The goal is the end that's nearest to where the corridor enters its last group. It mustn't depend
// on the creature's own spot (pacing.stet).
fn Pursuit.destination(self, terrain: Terrain, layer: Layer) -> Destination {
  mark = @held[@best].mark
  node = @corridors.stage_at(mark).node
  (x, z) = @corridors.entrance_at(mark)
  ends = @ratings.candidates.filter(end => end.node == node and end.score == @score)
  goal = ends.min_by(end => {
    cell = layer.cell_of(terrain, end.spot)
    (cell.x - x).abs() + (cell.z - z).abs()
  })

  Destination {
    corridor: @corridors.chain_to(mark),
    goal: goal?.spot else panic("a group's score is that of a candidate"),
  }
}

// Visits the spots that are known to be as good as the last destination's goal. That includes all
// those in its group.
pub inline fn Pursuit.each_end(self, visit: fn(Spot)) {
  for candidate in @ratings.candidates {
    if candidate.score == @score { visit(candidate.spot) }
  }
}

// Lists those ends, after looking for all that are within some steps of the start.
pub fn Pursuit.list_ends(
  edit self,
  terrain: Terrain,
  layer: Layer,
  targets: Targets,
  from: Cell,
  most_steps: Int,
  edit ends: Ends,
) {
  @ratings.rate_around(terrain, layer, targets, from, most_steps, @score)
  ends.reset(layer)
  @each_end(spot => {
    cell = layer.cell_of(terrain, spot)
    ends.add(layer, spot, cell.x - from.x, cell.z - from.z, most_steps)
  })
}
