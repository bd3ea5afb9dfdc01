// A set of spots that lasts for one search.
import ./geometry { chunk_side }
import ./layer { Layer, Spot }
import ./terrain { nowhere }

// An area gets a word for each of its tiers when a spot in it is first added, and a spot is the bit
// of its lane there.
pub type SpotSet { areas: List<u32> = [], first_word: List<u32> = [], words: List<u16> = [] }

pub fn SpotSet.new() -> SpotSet { SpotSet {} }

pub fn SpotSet.reset(edit self, layer: Layer) {
  for area in @areas { @first_word[area] = nowhere }
  @first_word.grow_to(layer.areas.size, nowhere)
  @areas.clear()
  @words.clear()
}

// Returns false if it already has the spot.
pub inline fn SpotSet.add(edit self, layer: Layer, spot: Spot) -> Bool {
  room = layer.areas[spot.area].room
  if @first_word[spot.area] == nowhere {
    @first_word[spot.area] = u32(@words.size)
    @areas.push(spot.area)
    @words.grow_by(room.tier_count(), 0)
  }

  edit word = @words[@first_word[spot.area] + room.tier_of(spot.column, spot.rank)]
  bit = u16(1) << (spot.column % chunk_side)
  is_new = word & bit == 0
  word |= bit
  is_new
}

pub inline fn SpotSet.has(self, layer: Layer, spot: Spot) -> Bool {
  first = @first_word[spot.area]
  if first == nowhere { return false }
  word = @words[first + layer.areas[spot.area].room.tier_of(spot.column, spot.rank)]
  word & u16(1) << (spot.column % chunk_side) != 0
}
