// Shows that an approach can't do better, by searching backward from the groups that have a better
// score. Those are usually few and small, such as a treetop, so this saves searching the whole
// world.
//
// Finding them means rating every chunk near a target. That could take far longer than the forward
// search, so it gets only a share of the time.
import ./corridor { CorridorSearch }
import ./geometry { ChunkKey, chunk_of, chunk_side }
import ./layer { Layer }
import ./movement { Creature }
import ./ratings { Ratings }
import ./targets { Targets }
import ./terrain { Terrain }

// Work is counted as ratings count it, where one spot is 1. The first credit covers a target that's
// up a tree or not far underground.
const first_credit = 2000
const credit_a_turn = 8
const work_a_chunk = 2

// A route's goal can usually be reached, but these groups usually can't. So here the backward
// search gets this many times the share that it has for a route.
const backward_turns = 8

// `unrated` has the chunks that are left to rate, once they've been listed. The backward search is
// from the groups that are better than `score_to_beat`, once it has begun.
pub type Rivals {
  credit: Int = first_credit,
  unrated: List<ChunkKey>? = none,
  score_to_beat: Int? = none,
}

pub fn Rivals.new() -> Rivals { Rivals {} }

// Takes a turn, and returns true once it's certain that the start leads to no group that's better
// than a score. That mustn't rise between calls.
pub inline fn Rivals.are_cut_off(
  edit self,
  terrain: Terrain,
  layer: Layer,
  targets: Targets,
  score: Int,
  edit ratings: Ratings,
  edit corridors: CorridorSearch,
) -> Bool {
  @credit += credit_a_turn
  if @score_to_beat != score {
    if @credit < 0 or not @rate_all(terrain, layer, targets, score, edit ratings) { return false }
    @score_to_beat = score
    @credit -= ratings.candidates.size
    corridors.set_goals(layer, ratings.groups_under(score))
  }

  corridors.is_cut_off(terrain, layer, backward_turns)
}

// Goes on rating the areas that could have a score of at most `most`, and returns true if it's
// done.
fn Rivals.rate_all(
  edit self,
  terrain: Terrain,
  layer: Layer,
  targets: Targets,
  most: Int,
  edit ratings: Ratings,
) -> Bool {
  if @unrated is none {
    columns = max(most, targets.reach)
    side = (2 * columns + layer.creature.width) / chunk_side + 1
    count = min(i128(targets.count()) * side * side, terrain.chunks.size)
    if count > @credit { return false }
    @unrated = if count == terrain.chunks.size {
      terrain.chunks.keys()
    } else {
      chunks_near(targets, layer.creature, columns)
    }
  }

  edit unrated = @unrated else panic("they've been listed")
  while @credit >= 0 {
    key = unrated.pop() else return true
    before = copy ratings.work
    ratings.rate_chunk(terrain, layer, targets, key, most)
    @credit -= work_a_chunk + ratings.work - before
  }

  false
}

// Lists the chunks from which a body could be within some columns of a target. Some may repeat.
fn chunks_near(targets: Targets, creature: Creature, columns: Int) -> List<ChunkKey> {
  var keys = List<ChunkKey>()
  behind = columns + creature.width - 1
  targets.each(target => {
    low = chunk_of(target.cell.x - behind, target.cell.z - behind)
    high = chunk_of(target.cell.x + columns, target.cell.z + columns)
    for z in low.z..=high.z {
      for x in low.x..=high.x { keys.push(ChunkKey { x, z }) }
    }
  })

  keys
}
